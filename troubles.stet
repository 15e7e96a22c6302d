// Requests that failed, and the search for the part of each that's to blame.
//
// The reason that a device gives is often wrong, so this assumes just one thing: a request that
// includes a failed one would fail too. That's true of holes, of length limits, and of boundaries
// between banks. Each failed request is narrowed by trying shorter ones, until no part can be left
// off either end, and what remains is tried again now and then in case the device has changed.
//
// A limit or a boundary gives way to a part of it that fails, but comes back once that's served.
// Searching for it again could cut an item, whose parts would fail and start it all over.

part trouble_search

import ./barriers { Barriers }
import ./layout { Layout, are_rising }
import ./setup { Micros, SignedMicros }
import ./snapshot { SavedRetry, SavedTrouble, SavedTroubles, time_since }
import ./spans { Edge, Span }
import ./waits { Waits }

// A request that's made to learn something, and the earliest time for it.
pub data Probe { span: Span, due_at: Int }

pub data Troubles {
  // None of these contains another.
  items: List<Trouble> = [],
  // Limits and boundaries that have given way to a part. They shape no request, and aren't retried.
  set_aside: List<Trouble> = [],
  // Whether a failure is repeated before it's searched, since it's most likely a stray one.
  repeats_first: Bool,
  // The longest request that was accepted, unless a part of it has since been too long.
  longest: Span? = none,
}

// A trouble is on record whether or not it's set aside.
spec fn Troubles.all_on_record(self, holds: fn(Trouble) -> Bool) -> Bool {
  (every trouble in @items { holds(trouble) }) and every trouble in @set_aside { holds(trouble) }
}

spec fn Troubles.any_on_record(self, holds: fn(Trouble) -> Bool) -> Bool {
  (any trouble in @items { holds(trouble) }) or any trouble in @set_aside { holds(trouble) }
}

spec fn Troubles.have_record_of(self, span: Span) -> Bool {
  @any_on_record(trouble => trouble.span == span)
}

// Whether each of these, even if it's set aside, is among the earlier ones or is this request.
pub spec fn Troubles.have_added_only(self, request: Span?, earlier: Troubles) -> Bool {
  (every trouble in @items {
    trouble.span == request or earlier.have_record_of(trouble.span)
  }) and every trouble in @set_aside { earlier.have_record_of(trouble.span) }
}

// Whether these differ from the earlier ones only in that some are no longer set aside.
pub spec fn Troubles.have_only_brought_back(self, earlier: Troubles) -> Bool {
  (every trouble in @items { earlier.items.has(trouble) or earlier.set_aside.has(trouble) })
    and (every trouble in earlier.items { @items.has(trouble) })
    and every trouble in @set_aside { earlier.set_aside.has(trouble) }
}

pub spec fn Troubles.have_none_inside(self, request: Span) -> Bool {
  @all_on_record(trouble => not request.contains(trouble.span))
}

// Whether every probe that these could lead to is permitted, and no single value is set aside.
pub spec fn Troubles.fit(self, layout: Layout) -> Bool {
  @all_on_record(trouble => trouble.fits(layout))
    and every trouble in @set_aside { not trouble.cuts.is_empty() }
}

spec fn Trouble.fits(self, layout: Layout) -> Bool {
  layout.permits(@span)
    and @cuts.is_empty() == layout.is_indivisible(@span)
    and are_rising(@cuts)
    and (every cut in @cuts { layout.is_between_values(cut) })
    and (every fence in @fences {
      fence.end == fence.start + 2 and layout.is_between_values(fence.start + 1)
    })
    and every part in @parts_to_recheck { layout.permits(part) and @span.contains(part) }
}

// Whether all that these say is borne out by the requests that were served, and those that failed.
pub spec fn Troubles.rest_on(self, served: [Span], failed: [Span]) -> Bool {
  @all_on_record(trouble => trouble.rests_on(served, failed))
}

spec fn Trouble.rests_on(self, served: [Span], failed: [Span]) -> Bool {
  failed.count_of(@span) >= (if @retry_at is none { 1 } else { 2 })
    and (@good_until <= @span.start or was_served(@span.start, @good_until, served))
    and (@good_from >= @span.end or was_served(@good_from, @span.end, served))
}

// The requests that must have been served for these to be true.
pub spec fn Troubles.implied_successes(self) -> [Span] {
  @items.filter_map(trouble => span_between(trouble.span.start, trouble.good_until))
    + @items.filter_map(trouble => span_between(trouble.good_from, trouble.span.end))
    + @items.filter_map(trouble => trouble.longest_since)
    + if @longest is some(request) { [request] } else { [] }
}

// Each has failed twice, if its search is over.
pub spec fn Troubles.implied_failures(self) -> [Span] {
  @items.map(trouble => trouble.span) + @items.map(trouble => trouble.span)
}

spec fn span_between(start: Edge, end: Edge) -> Span? {
  if start < end { Span { start, end } } else { none }
}

// Whether it says no more than earlier troubles did, apart from one more failure of its own.
spec fn Trouble.follows_from(self, earlier: [Trouble]) -> Bool {
  (@retry_at is none or any one in earlier { one.span == @span })
    and (@good_until <= @span.start
      or any one in earlier { one.span.contains(@span) and one.good_until == @good_until })
    and (@good_from >= @span.end
      or any one in earlier { one.span.contains(@span) and one.good_from == @good_from })
}

pub spec fn Troubles.were_queued_by(self, time: Int) -> Bool {
  @all_on_record(trouble => trouble.queued_at <= time)
}

pub spec fn Troubles.have_kept_retry_times(
  self,
  before: Troubles,
  request: Span,
  waits: Waits,
  now: Int,
) -> Bool {
  (every trouble in @items {
    if trouble.retry_at is some(time) {
      (trouble.span == request and waits.allow(time - now)) or before.have_retry_of(trouble)
    }
  }) and every trouble in @set_aside { before.have_retry_of(trouble) }
}

spec fn Troubles.have_retry_of(self, trouble: Trouble) -> Bool {
  @any_on_record(one => one.span == trouble.span and one.retry_at == trouble.retry_at)
}

// Whether what's saved is just those whose search is over, with their times.
pub spec fn Troubles.are_saved_as(self, saved: SavedTroubles, now: Int) -> Bool {
  saved.longest == @longest
    and (every one in saved.items {
      any trouble in @items { trouble.is_saved_as(one, now) }
    })
    and every trouble in @items {
      not trouble.is_settled() or any one in saved.items { trouble.is_saved_as(one, now) }
    }
}

spec fn Trouble.is_saved_as(self, saved: SavedTrouble, now: Int) -> Bool {
  @is_settled()
    and saved.span == @span
    and @retry_at is some(time)
    and saved.retry.describes(@first_failed_at, time, now)
}

pub spec fn Troubles.are_restored_from(self, saved: SavedTroubles, waits: Waits, now: Int) -> Bool {
  @longest == saved.longest
    and @set_aside.is_empty()
    and (every one in saved.items { @has(one.span) })
    and every trouble in @items {
      any one in saved.items { trouble.is_restored_from(one, waits, now) }
    }
}

pub spec fn Trouble.is_restored_from(self, saved: SavedTrouble, waits: Waits, now: Int) -> Bool {
  @is_settled()
    and @span == saved.span
    and @retry_at is some(time)
    and waits.have_resumed(saved.retry, @first_failed_at, time, now)
}

// Whether a request is kept as the longest that was accepted, ever or during some search.
pub spec fn Troubles.have_as_longest(self, request: Span) -> Bool {
  @longest == request or @any_on_record(trouble => trouble.longest_since == request)
}

// Whether there's now a length limit that explains a failure inside the longest request, and the
// longest has started again from the search of that failure.
pub spec fn Troubles.have_found_lower_limit(self, before: Troubles) -> Bool {
  before.longest is some(request) and any inside in before.items {
    request.contains(inside.span)
      and not inside.cuts.is_empty()
      and @longest == inside.longest_since
      and @show_limit_of(inside.span.size())
  }
}

spec fn Troubles.show_limit_of(self, at_most: Int) -> Bool {
  any example in @items {
    example.span.size() <= at_most and example.shows_length_limit(@longest_accepted())
  }
}

// Whether the span can be cut in two so that each part was within one of the requests.
pub spec fn was_served_in_parts(span: Span, served: [Span]) -> Bool {
  any cut in span.start + 1..span.end {
    was_served(span.start, cut, served) and was_served(cut, span.end, served)
  }
}

spec fn was_served(start: Int, end: Int, served: [Span]) -> Bool {
  any request in served { request.start <= start and end <= request.end }
}

pub fn Troubles.note_failure(edit self, span: Span, layout: Layout, waits: Waits, now: Micros) {
  claim if (old self).fit(layout) and layout.permits(span) { @fit(layout) }
  claim @has(span)
  claim @have_kept_retry_times(old self, span, waits, now)
  claim @longest == old @longest or @have_found_lower_limit(old self)
  claim if (old self).were_queued_by(now) { @were_queued_by(now) }
  claim every trouble in @items { trouble.span == span or (old self).has(trouble.span) }
  claim every trouble in old @items { @has(trouble.span) or trouble.span.contains(span) }
  claim every trouble in @set_aside { (old self).may_have_set_aside(trouble) }
  claim every request: Span {
    not @have_as_longest(request) or (old self).have_as_longest(request)
  }

  claim every trouble in @items {
    (old @items).has(trouble) or (trouble.span == span and trouble.follows_from(old @items))
  }

  if edit @items.first_where(trouble => trouble.span == span) is some(same) {
    same.note_repeat(waits, now)
    @longest = @longest_still_accepted()
    return
  }

  var found = Trouble.new(span, layout, now)
  for larger in @items {
    invariant if @fit(layout) and layout.permits(span) { found.fits(layout) }
    invariant found.follows_from(@items) and found.queued_at <= now
    invariant found.longest_since is none
      or any trouble in @items { found.longest_since == trouble.longest_since }

    if larger.span.contains(span) and not larger.is_settled() { found.inherit(larger) }
  }

  @set_aside_or_drop_around(span)
  @items.push(found)
}

spec fn Troubles.may_have_set_aside(self, trouble: Trouble) -> Bool {
  @set_aside.has(trouble)
    or any one in @items { not one.cuts.is_empty() and trouble == one.without_recheck() }
}

// Takes out each that includes the span. A limit or a boundary is set aside, and the rest are
// dropped.
pub fn Troubles.set_aside_or_drop_around(edit self, span: Span) {
  claim every trouble in @items {
    (old @items).has(trouble) and not trouble.span.contains(span)
  }

  claim every trouble in old @items { @items.has(trouble) or trouble.span.contains(span) }
  claim every trouble in @set_aside { (old self).may_have_set_aside(trouble) }
  claim every trouble in @set_aside { (old self).have_retry_of(trouble) }
  claim every layout: Layout {
    if (old self).fit(layout) { @fit(layout) }
  }

  claim every time: Int {
    if (old self).were_queued_by(time) { @were_queued_by(time) }
  }

  displaced = @items.filter(trouble => trouble.span.contains(span) and trouble.is_worth_keeping())
  @set_aside.retain(trouble => not displaced.any(one => trouble.span.contains(one.span)))
  @set_aside += displaced.map(trouble => trouble.without_recheck())
  @items.retain(trouble => not trouble.span.contains(span))
}

// Brings back each that was set aside around one of the failures that have just been served, if no
// other is left inside it. They go first, since it's the first example of a limit that's kept.
pub fn Troubles.bring_back(edit self, cleared: [Span], others: Troubles) {
  claim @have_only_brought_back(old self)

  returning = @set_aside.filter(trouble => {
    cleared.any(part => trouble.span.contains(part))
      and @spans_inside(trouble.span).is_empty()
      and others.spans_inside(trouble.span).is_empty()
  })

  if returning.is_empty() { return }

  @set_aside.retain(trouble => not returning.has(trouble))
  @items = returning + @items
}

pub fn Troubles.spans_inside(self, span: Span) -> List<Span> {
  @items.filter_map(trouble => if span.contains(trouble.span) { trouble.span } else { none })
}

pub fn Troubles.note_success(edit self, span: Span) {
  claim if span.size() >= (old self).longest_accepted() {
    @longest == span
  } else {
    @longest == old @longest
  }

  claim every trouble in @items {
    any one in old @items {
      one.span == trouble.span and one.retry_at == trouble.retry_at
    }
  }

  claim every trouble in @set_aside { (old self).have_retry_of(trouble) }
  claim every layout: Layout {
    if (old self).fit(layout) { @fit(layout) }
  }

  claim every time: Int {
    if (old self).were_queued_by(time) { @were_queued_by(time) }
  }

  claim every request: Span {
    not @have_as_longest(request) or request == span or (old self).have_as_longest(request)
  }

  claim @have_none_inside(span)
  claim every trouble in old @items { @has(trouble.span) or span.contains(trouble.span) }

  if span.size() >= @longest_accepted() { @longest = span }
  @items.retain(trouble => not span.contains(trouble.span))
  @set_aside.retain(trouble => not span.contains(trouble.span))
  for edit trouble in @items { trouble.note_accepted(span) }
  for edit trouble in @set_aside { trouble.note_accepted(span) }
}

// A request that was accepted goes on ruling out any lower limit, until one is found inside that
// very request. A hole or a stray failure says nothing about length, and once a limit has been
// inferred, no request is long enough to disprove it.
fn Troubles.longest_still_accepted(self) -> Span? {
  claim result == @longest or any trouble in @items { result == trouble.longest_since }

  longest = try @longest
  example = @items.first_where(trouble => {
    longest.contains(trouble.span) and trouble.shows_length_limit(size_of(trouble.longest_since))
  })

  if example is some(trouble) { trouble.longest_since } else { longest }
}

pub fn Troubles.longest_accepted(self) -> Int { size_of(@longest) }

fn size_of(request: Span?) -> Int { request?.size() else 0 }

// Returns the size from which any request is expected to fail, if there's evidence of one.
pub fn Troubles.shortest_too_long(self) -> Int? {
  claim if result is some(size) { size > @longest_accepted() }

  @shortest_example_where(_ => true)
}

// The same, but only by an example whose parts have passed again since it settled. Until then it
// may be a hole that opened during its search.
pub fn Troubles.rechecked_too_long(self) -> Int? {
  @shortest_example_where(trouble => trouble.has_passed_recheck)
}

fn Troubles.shortest_example_where(self, is_trusted: fn(Trouble) -> Bool) -> Int? {
  longest_accepted = @longest_accepted()
  @items
    .filter_map(trouble => {
      is_example = is_trusted(trouble) and trouble.shows_length_limit(longest_accepted)
      if is_example { trouble.span.size() } else { none }
    })
    .min()
}

// Keeps one example of the length limit, and each value that failed by itself.
pub fn Troubles.drop_explained_by_length(edit self) {
  claim every trouble in old @items {
    if trouble.cuts.is_empty() { @items.has(trouble) }
  }

  claim every limit: Int {
    if (old self).show_limit_of(limit) { @show_limit_of(limit) }
  }

  size = @shortest_too_long() else return
  longest_accepted = @longest_accepted()
  example = @items.first_where(trouble => {
    trouble.span.size() == size and trouble.shows_length_limit(longest_accepted)
  })?.span

  @items.retain(trouble => {
    trouble.span.size() < size or trouble.cuts.is_empty() or trouble.span == example
  })
}

pub fn Troubles.has(self, span: Span) -> Bool { @items.any(trouble => trouble.span == span) }

pub fn Troubles.is_searching(self) -> Bool { @items.any(trouble => not trouble.is_settled()) }

// Returns the spans that a request for values mustn't include whole.
pub fn Troubles.barriers(self) -> List<Span> {
  claim every barrier in result {
    any trouble in @items {
      trouble.span == barrier or (trouble.fences.has(barrier) and not trouble.is_settled())
    }
  }

  var barriers = List<Span>()
  for trouble in @items {
    barriers.push(trouble.span)
    if not trouble.is_settled() { barriers.extend(trouble.fences) }
  }

  barriers
}

// Returns the spans of those whose next probe or retry is due.
pub fn Troubles.due_spans(self, now: Micros) -> List<Span> {
  @items.filter_map(trouble => if trouble.due_at() <= now { trouble.span } else { none })
}

// A trouble that includes one of the barriers waits until that has gone.
pub fn Troubles.next_probe(self, barriers: Barriers) -> Probe? {
  index = try @items.find_min_by(each => {
    (barriers.blocks(each.span), each.due_at(), each.span.size())
  })

  trouble = @items[index]
  if barriers.blocks(trouble.span) { return none }

  Probe { span: trouble.probe(@repeats_first), due_at: trouble.due_at() }
}

pub fn Troubles.saved(self, now: Micros) -> SavedTroubles {
  claim @are_saved_as(result, now)

  SavedTroubles { items: @items.filter_map(trouble => trouble.saved(now)), longest: @longest }
}

pub fn Troubles.restore(
  edit self,
  saved: SavedTroubles,
  layout: Layout,
  waits: Waits,
  now: Micros,
) {
  @items = saved.items.map(one => Trouble.restored(one, layout, waits, now))
  @set_aside = []
  @longest = saved.longest
}
