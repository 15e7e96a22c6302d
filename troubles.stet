// Requests that failed, and the search for the part of each that's to blame.
//
// The reason that a device gives is often wrong, so this assumes just one thing: a request that
// includes a failed one would fail too. That's true of holes, of length limits, and of boundaries
// between banks. Each failed request is narrowed by trying shorter ones, until no part can be left
// off either end, and what remains is tried again now and then in case the device has changed.

part setting_aside, trouble_search, trouble_terms

import ./barriers { Barriers }
import ./layout { Layout, are_rising }
import ./setup { Micros, SignedMicros }
import ./snapshot { SavedRetry, SavedTrouble, SavedTroubles, time_since }
import ./spans { Edge, Span }
import ./waits { Waits }

// A request that's made to learn something, and the earliest time for it.
pub data Probe { span: Span, due_at: Int }

pub data Troubles {
  // None of these contains another.
  items: List<Trouble> = [],
  // Limits and boundaries that have given way to a part. They shape no request, and aren't retried.
  set_aside: List<Trouble> = [],
  // Whether a failure is repeated before it's searched, since it's most likely a stray one.
  repeats_first: Bool,
  // The longest request that was accepted, unless a part of it has since been too long.
  longest: Span? = none,
}

pub fn Troubles.note_failure(edit self, span: Span, layout: Layout, waits: Waits, now: Micros) {
  claim if (old self).fit(layout) and layout.permits(span) { @fit(layout) }
  claim @has(span)
  claim @have_kept_retry_times(old self, span, waits, now)
  claim @longest == old @longest or @have_found_lower_limit(old self)
  claim if (old self).were_queued_by(now) { @were_queued_by(now) }
  claim every trouble in @items { trouble.span == span or (old self).has(trouble.span) }
  claim every trouble in old @items { @has(trouble.span) or trouble.span.contains(span) }
  claim every trouble in @set_aside { (old self).may_have_set_aside(trouble) }
  claim every request: Span {
    not @have_as_longest(request) or (old self).have_as_longest(request)
  }

  claim every trouble in @items {
    (old @items).has(trouble) or (trouble.span == span and trouble.follows_from(old @items))
  }

  if edit @items.first_where(trouble => trouble.span == span) is some(same) {
    same.note_repeat(waits, now)
    @longest = @longest_still_accepted()
    return
  }

  var found = Trouble.new(span, layout, now)
  for larger in @items {
    invariant if @fit(layout) and layout.permits(span) { found.fits(layout) }
    invariant found.follows_from(@items) and found.queued_at <= now
    invariant found.longest_since is none
      or any trouble in @items { found.longest_since == trouble.longest_since }

    if larger.span.contains(span) and not larger.is_settled() { found.inherit(larger) }
  }

  @set_aside_or_drop_around(span)
  @items.push(found)
}

pub fn Troubles.spans_inside(self, span: Span) -> List<Span> {
  @items.filter_map(trouble => if span.contains(trouble.span) { trouble.span } else { none })
}

pub fn Troubles.note_success(edit self, span: Span) {
  claim if span.size() >= (old self).longest_accepted() {
    @longest == span
  } else {
    @longest == old @longest
  }

  claim every trouble in @items {
    any one in old @items {
      one.span == trouble.span and one.retry_at == trouble.retry_at
    }
  }

  claim every trouble in @set_aside { (old self).have_retry_of(trouble) }
  claim every layout: Layout {
    if (old self).fit(layout) { @fit(layout) }
  }

  claim every time: Int {
    if (old self).were_queued_by(time) { @were_queued_by(time) }
  }

  claim every request: Span {
    not @have_as_longest(request) or request == span or (old self).have_as_longest(request)
  }

  claim @have_none_inside(span)
  claim every trouble in old @items { @has(trouble.span) or span.contains(trouble.span) }

  if span.size() >= @longest_accepted() { @longest = span }
  @items.retain(trouble => not span.contains(trouble.span))
  @set_aside.retain(trouble => not span.contains(trouble.span))
  for edit trouble in @items { trouble.note_accepted(span) }
  for edit trouble in @set_aside { trouble.note_accepted(span) }
}

// A request that was accepted goes on ruling out any lower limit, until one is found inside that
// very request. A hole or a stray failure says nothing about length, and once a limit has been
// inferred, no request is long enough to disprove it.
fn Troubles.longest_still_accepted(self) -> Span? {
  claim result == @longest or any trouble in @items { result == trouble.longest_since }

  longest = try @longest
  example = @items.first_where(trouble => {
    longest.contains(trouble.span) and trouble.shows_length_limit(size_of(trouble.longest_since))
  })

  if example is some(trouble) { trouble.longest_since } else { longest }
}

pub fn Troubles.longest_accepted(self) -> Int { size_of(@longest) }

fn size_of(request: Span?) -> Int { request?.size() else 0 }

// Returns the size from which any request is expected to fail, if there's evidence of one.
pub fn Troubles.shortest_too_long(self) -> Int? {
  claim if result is some(size) { size > @longest_accepted() }

  @shortest_example_where(_ => true)
}

// The same, but only by an example whose parts have passed again since it settled. Until then it
// may be a hole that opened during its search.
pub fn Troubles.rechecked_too_long(self) -> Int? {
  @shortest_example_where(trouble => trouble.has_passed_recheck)
}

fn Troubles.shortest_example_where(self, is_trusted: fn(Trouble) -> Bool) -> Int? {
  longest_accepted = @longest_accepted()
  @items
    .filter_map(trouble => {
      is_example = is_trusted(trouble) and trouble.shows_length_limit(longest_accepted)
      if is_example { trouble.span.size() } else { none }
    })
    .min()
}

// Keeps one example of the length limit, and each value that failed by itself.
pub fn Troubles.drop_explained_by_length(edit self) {
  claim every trouble in old @items {
    if trouble.cuts.is_empty() { @items.has(trouble) }
  }

  claim every limit: Int {
    if (old self).show_limit_of(limit) { @show_limit_of(limit) }
  }

  size = @shortest_too_long() else return
  longest_accepted = @longest_accepted()
  example = @items.first_where(trouble => {
    trouble.span.size() == size and trouble.shows_length_limit(longest_accepted)
  })?.span

  @items.retain(trouble => {
    trouble.span.size() < size or trouble.cuts.is_empty() or trouble.span == example
  })
}

pub fn Troubles.has(self, span: Span) -> Bool { @items.any(trouble => trouble.span == span) }

pub fn Troubles.is_searching(self) -> Bool { @items.any(trouble => not trouble.is_settled()) }

// Returns the spans that a request for values mustn't include whole.
pub fn Troubles.barriers(self) -> List<Span> {
  claim every barrier in result {
    any trouble in @items {
      trouble.span == barrier or (trouble.fences.has(barrier) and not trouble.is_settled())
    }
  }

  var barriers = List<Span>()
  for trouble in @items {
    barriers.push(trouble.span)
    if not trouble.is_settled() { barriers.extend(trouble.fences) }
  }

  barriers
}

// Returns the spans of those whose next probe or retry is due.
pub fn Troubles.due_spans(self, now: Micros) -> List<Span> {
  @items.filter_map(trouble => if trouble.due_at() <= now { trouble.span } else { none })
}

// A trouble that includes one of the barriers waits until that has gone.
pub fn Troubles.next_probe(self, barriers: Barriers) -> Probe? {
  index = try @items.find_min_by(each => {
    (barriers.blocks(each.span), each.due_at(), each.span.size())
  })

  trouble = @items[index]
  if barriers.blocks(trouble.span) { return none }

  Probe { span: trouble.probe(@repeats_first), due_at: trouble.due_at() }
}

pub fn Troubles.saved(self, now: Micros) -> SavedTroubles {
  claim @are_saved_as(result, now)

  SavedTroubles { items: @items.filter_map(trouble => trouble.saved(now)), longest: @longest }
}

pub fn Troubles.restore(
  edit self,
  saved: SavedTroubles,
  layout: Layout,
  waits: Waits,
  now: Micros,
) {
  @items = saved.items.map(one => Trouble.restored(one, layout, waits, now))
  @set_aside = []
  @longest = saved.longest
}
