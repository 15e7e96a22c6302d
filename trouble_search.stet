// One request that failed, and how far its search has got.

part of troubles

pub data Trouble {
  span: Span,
  // The edges inside the span where a probe may start or end, in order.
  cuts: List<Edge>,
  // Everything from the span's start to here has been accepted in one request.
  good_until: Edge,
  // Everything from here to the span's end has been accepted in one request.
  good_from: Edge,
  // The longest request that has been accepted anywhere since the search began.
  longest_since: Span? = none,
  // The middle of this span, and of each larger failure that led to it if that's inside it or at an
  // end. Values are read on either side of these until the search is over, so that a few halvings
  // get the good ones through.
  fences: List<Span>,
  // When the search began, which is its place in the queue.
  queued_at: SignedMicros,
  first_failed_at: SignedMicros,
  // This is set once the very same request has failed twice.
  retry_at: Int? = none,
  // Parts that were accepted once, and are to be tried again since a retry has failed.
  parts_to_recheck: List<Span> = [],
  // Whether they have ever all been accepted again.
  has_passed_recheck: Bool = false,
} where are_inside(cuts, span)

fn are_inside(cuts: [Edge], span: Span) -> Bool { cuts.all(cut => span.start < cut < span.end) }

fn Trouble.new(span: Span, layout: Layout, now: Micros) -> Trouble {
  claim result.span == span and result.queued_at == now
  claim if layout.permits(span) { result.fits(layout) }

  cuts = layout.cuts_in(span)
  var fences = List<Span>()
  if cuts.get(cuts.size / 2) is some(cut) { fences.push(Span { start: cut - 1, end: cut + 1 }) }

  // allow(slow-guard): the cuts are checked once for each new failure, which costs far more.
  Trouble {
    span,
    cuts,
    good_until: span.start,
    good_from: span.end,
    fences,
    queued_at: now,
    first_failed_at: now,
  }
}

// Carries on the search of a failure that included this one.
fn Trouble.inherit(edit self, larger: Trouble) {
  claim every fence in @fences { (old @fences).has(fence) or larger.fences.has(fence) }
  claim @longest_since == old @longest_since or @longest_since == larger.longest_since
  claim @queued_at <= old @queued_at

  // If all of this span was accepted before it failed, the device has changed, so neither
  // acceptance can be trusted. An old one could make a new hole pass for a very short length limit.
  if larger.good_until < @span.end and larger.good_from > @span.start {
    @good_until = max(@good_until, larger.good_until)
    @good_from = min(@good_from, larger.good_from)
  }

  @queued_at = min(@queued_at, larger.queued_at)
  if size_of(larger.longest_since) > size_of(@longest_since) {
    @longest_since = larger.longest_since
  }

  // A fence further out would only go on splitting the good values beside a bad block into many
  // requests, each of which has to wait for its turn.
  for fence in larger.fences {
    if fence.overlaps(@span) { @fences.push_unique(fence) }
  }
}

fn Trouble.note_repeat(edit self, waits: Waits, now: Micros) {
  // If a hole had opened inside the example of a limit or a boundary, retries would seem to confirm
  // that for ever. So the span has to pass again without its first piece, and without its last.
  if @is_settled() and not @cuts.is_empty() {
    @queued_at = now
    @parts_to_recheck = [
      Span { start: @span.start, end: @cuts[@cuts.size - 1] },
      Span { start: @cuts[0], end: @span.end },
    ]
  }

  @retry_at = waits.next_try(@first_failed_at, now)
}

fn Trouble.note_accepted(edit self, accepted: Span) {
  if accepted.start <= @span.start { @good_until = max(@good_until, accepted.end) }
  if accepted.end >= @span.end { @good_from = min(@good_from, accepted.start) }
  if accepted.size() >= size_of(@longest_since) { @longest_since = accepted }
  if @parts_to_recheck.is_empty() { return }

  @parts_to_recheck.retain(part => not accepted.contains(part))
  if @parts_to_recheck.is_empty() { @has_passed_recheck = true }
}

fn Trouble.probe(self, repeats_first: Bool) -> Span {
  if repeats_first and @retry_at is none { return @span }
  if @parts_to_recheck.first() is some(part) { return part }
  @shorter_probe() else @span
}

// Searches by halves for the shortest start of the span that fails, and then for the shortest end
// of that. Returns none when nothing can be left off.
fn Trouble.shorter_probe(self) -> Span? {
  ends = @cuts[@cuts.partition_point(cut => cut <= @good_until)..]
  if ends.get(ends.size / 2) is some(end) { return Span { start: @span.start, end } }

  // By now the failure needs the last piece. That's usually a hole, so it's tried by itself first.
  starts = @cuts[..@cuts.partition_point(cut => cut < @good_from)]
  start = try starts.get(if starts.size == @cuts.size { starts.size - 1 } else { starts.size / 2 })
  Span { start, end: @span.end }
}

// Whether it's as short as it can be made, and has failed twice.
pub fn Trouble.is_settled(self) -> Bool {
  claim if result and are_rising(@cuts) {
    every cut in @cuts { @good_from <= cut <= @good_until }
  }

  @retry_at is not none and @shorter_probe() is none
}

// A hole narrows to one piece, and a boundary to two. So a failure that needs three or more is
// about length, unless something as long has been accepted. One value never shows a limit, since it
// can't be split to rule out a hole.
pub fn Trouble.shows_length_limit(self, longest_accepted: Int) -> Bool {
  @cuts.size >= 2 and @span.size() > longest_accepted and @is_settled()
}

fn Trouble.due_at(self) -> Int {
  is_resting = @is_settled() and @parts_to_recheck.is_empty()
  if is_resting and @retry_at is some(time) { time } else { @queued_at }
}

// Returns none if its search isn't over.
fn Trouble.saved(self, now: Micros) -> SavedTrouble? {
  if not @is_settled() { return none }

  SavedTrouble {
    span: @span,
    retry: SavedRetry.new(@first_failed_at, try @retry_at, now),
    longest_since: @longest_since,
    was_called_too_long: false,
    parts_to_recheck: @parts_to_recheck,
    queued_for: time_since(@queued_at, now),
    has_passed_recheck: @has_passed_recheck,
  }
}

// Once a search is over, only the first and the last cut matter. Keeping the rest would let a few
// bytes take half a megabyte.
fn Trouble.restored(saved: SavedTrouble, layout: Layout, waits: Waits, now: Micros) -> Trouble {
  claim if layout.permits(saved.span) { result.fits(layout) }
  claim result.is_restored_from(saved, waits, now)

  span = saved.span
  var cuts = layout.cuts_in(span)
  if cuts.size > 2 { cuts = [cuts[0], cuts[cuts.size - 1]] }

  // allow(slow-guard): there are at most two cuts.
  Trouble {
    span,
    good_until: cuts.last() else span.start,
    good_from: cuts.first() else span.end,
    cuts,
    longest_since: saved.longest_since,
    fences: [],
    queued_at: now - saved.queued_for,
    first_failed_at: now - saved.retry.failing_for,
    retry_at: waits.resumed_try(saved.retry, now),
    parts_to_recheck: saved.parts_to_recheck.filter(
      part => span.contains(part) and layout.is_permitted(part)
    ),
    has_passed_recheck: saved.has_passed_recheck,
  }
}
