// The terms that the claims about troubles are stated in. None of this is built into the library.

part of troubles

// A trouble is on record whether or not it's set aside.
spec fn Troubles.all_on_record(self, holds: fn(Trouble) -> Bool) -> Bool {
  (every trouble in @items { holds(trouble) }) and every trouble in @set_aside { holds(trouble) }
}

spec fn Troubles.any_on_record(self, holds: fn(Trouble) -> Bool) -> Bool {
  (any trouble in @items { holds(trouble) }) or any trouble in @set_aside { holds(trouble) }
}

spec fn Troubles.have_record_of(self, span: Span) -> Bool {
  @any_on_record(trouble => trouble.span == span)
}

// Whether each of these, even if it's set aside, is among the earlier ones or is this request.
pub spec fn Troubles.have_added_only(self, request: Span?, earlier: Troubles) -> Bool {
  (every trouble in @items {
    trouble.span == request or earlier.have_record_of(trouble.span)
  }) and every trouble in @set_aside { earlier.have_record_of(trouble.span) }
}

spec fn Troubles.may_have_set_aside(self, trouble: Trouble) -> Bool {
  @set_aside.has(trouble)
    or any one in @items { not one.cuts.is_empty() and trouble == one.without_recheck() }
}

// Whether these differ from the earlier ones only in that some are no longer set aside.
pub spec fn Troubles.have_only_brought_back(self, earlier: Troubles) -> Bool {
  (every trouble in @items { earlier.items.has(trouble) or earlier.set_aside.has(trouble) })
    and (every trouble in earlier.items { @items.has(trouble) })
    and every trouble in @set_aside { earlier.set_aside.has(trouble) }
}

pub spec fn Troubles.have_none_inside(self, request: Span) -> Bool {
  @all_on_record(trouble => not request.contains(trouble.span))
}

// Whether every probe that these could lead to is permitted, and no single value is set aside.
pub spec fn Troubles.fit(self, layout: Layout) -> Bool {
  @all_on_record(trouble => trouble.fits(layout))
    and every trouble in @set_aside { not trouble.cuts.is_empty() }
}

spec fn Trouble.fits(self, layout: Layout) -> Bool {
  layout.permits(@span)
    and @cuts.is_empty() == layout.is_indivisible(@span)
    and are_rising(@cuts)
    and (every cut in @cuts { layout.is_between_values(cut) })
    and (every fence in @fences {
      fence.end == fence.start + 2 and layout.is_between_values(fence.start + 1)
    })
    and every part in @parts_to_recheck { layout.permits(part) and @span.contains(part) }
}

// Whether all that these say is borne out by the requests that were served, and those that failed.
pub spec fn Troubles.rest_on(self, served: [Span], failed: [Span]) -> Bool {
  @all_on_record(trouble => trouble.rests_on(served, failed))
}

spec fn Trouble.rests_on(self, served: [Span], failed: [Span]) -> Bool {
  failed.count_of(@span) >= (if @retry_at is none { 1 } else { 2 })
    and (@good_until <= @span.start or was_served(@span.start, @good_until, served))
    and (@good_from >= @span.end or was_served(@good_from, @span.end, served))
}

// The requests that must have been served for these to be true.
pub spec fn Troubles.implied_successes(self) -> [Span] {
  @items.filter_map(trouble => span_between(trouble.span.start, trouble.good_until))
    + @items.filter_map(trouble => span_between(trouble.good_from, trouble.span.end))
    + @items.filter_map(trouble => trouble.longest_since)
    + if @longest is some(request) { [request] } else { [] }
}

// Each has failed twice, if its search is over.
pub spec fn Troubles.implied_failures(self) -> [Span] {
  @items.map(trouble => trouble.span) + @items.map(trouble => trouble.span)
}

spec fn span_between(start: Edge, end: Edge) -> Span? {
  if start < end { Span { start, end } } else { none }
}

// Whether it says no more than earlier troubles did, apart from one more failure of its own.
spec fn Trouble.follows_from(self, earlier: [Trouble]) -> Bool {
  (@retry_at is none or any one in earlier { one.span == @span })
    and (@good_until <= @span.start
      or any one in earlier { one.span.contains(@span) and one.good_until == @good_until })
    and (@good_from >= @span.end
      or any one in earlier { one.span.contains(@span) and one.good_from == @good_from })
}

pub spec fn Troubles.were_queued_by(self, time: Int) -> Bool {
  @all_on_record(trouble => trouble.queued_at <= time)
}

pub spec fn Troubles.have_kept_retry_times(
  self,
  before: Troubles,
  request: Span,
  waits: Waits,
  now: Int,
) -> Bool {
  (every trouble in @items {
    if trouble.retry_at is some(time) {
      (trouble.span == request and waits.allow(time - now)) or before.have_retry_of(trouble)
    }
  }) and every trouble in @set_aside { before.have_retry_of(trouble) }
}

spec fn Troubles.have_retry_of(self, trouble: Trouble) -> Bool {
  @any_on_record(one => one.span == trouble.span and one.retry_at == trouble.retry_at)
}

// Whether what's saved is just those whose search is over, with their times.
pub spec fn Troubles.are_saved_as(self, saved: SavedTroubles, now: Int) -> Bool {
  saved.longest == @longest
    and (every one in saved.items {
      any trouble in @items { trouble.is_saved_as(one, now) }
    })
    and every trouble in @items {
      not trouble.is_settled() or any one in saved.items { trouble.is_saved_as(one, now) }
    }
}

spec fn Trouble.is_saved_as(self, saved: SavedTrouble, now: Int) -> Bool {
  @is_settled()
    and saved.span == @span
    and @retry_at is some(time)
    and saved.retry.describes(@first_failed_at, time, now)
}

pub spec fn Troubles.are_restored_from(self, saved: SavedTroubles, waits: Waits, now: Int) -> Bool {
  @longest == saved.longest
    and @set_aside.is_empty()
    and (every one in saved.items { @has(one.span) })
    and every trouble in @items {
      any one in saved.items { trouble.is_restored_from(one, waits, now) }
    }
}

pub spec fn Trouble.is_restored_from(self, saved: SavedTrouble, waits: Waits, now: Int) -> Bool {
  @is_settled()
    and @span == saved.span
    and @retry_at is some(time)
    and waits.have_resumed(saved.retry, @first_failed_at, time, now)
}

// Whether a request is kept as the longest that was accepted, ever or during some search.
pub spec fn Troubles.have_as_longest(self, request: Span) -> Bool {
  @longest == request or @any_on_record(trouble => trouble.longest_since == request)
}

// Whether there's now a length limit that explains a failure inside the longest request, and the
// longest has started again from the search of that failure.
pub spec fn Troubles.have_found_lower_limit(self, before: Troubles) -> Bool {
  before.longest is some(request) and any inside in before.items {
    request.contains(inside.span)
      and not inside.cuts.is_empty()
      and @longest == inside.longest_since
      and @show_limit_of(inside.span.size())
  }
}

spec fn Troubles.show_limit_of(self, at_most: Int) -> Bool {
  any example in @items {
    example.span.size() <= at_most and example.shows_length_limit(@longest_accepted())
  }
}

// Whether the span can be cut in two so that each part was within one of the requests.
pub spec fn was_served_in_parts(span: Span, served: [Span]) -> Bool {
  any cut in span.start + 1..span.end {
    was_served(span.start, cut, served) and was_served(cut, span.end, served)
  }
}

spec fn was_served(start: Int, end: Int, served: [Span]) -> Bool {
  any request in served { request.start <= start and end <= request.end }
}
