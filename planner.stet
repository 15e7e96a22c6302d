// Groups the values that are due into the requests that take the least time.

import ./setup { Cost }
import ./spans { Edge, Span }

pub data Costs { request: Cost, address: Cost }

// A value that's due, and the farthest end of a request that starts with it. It shares a request
// only with values that have the same `missed_by`, so the parts of a failed request only get
// smaller, and never drag in a good neighbor that's due.
pub data Wanted { span: Span, reach: Int, missed_by: Span? = none } where span.end <= reach

pub spec fn are_in_order(wanted: [Wanted]) -> Bool {
  every later in 0..wanted.size {
    every earlier in 0..later { wanted[earlier].span.end <= wanted[later].span.start }
  }
}

// Returns the request that reads wanted[needed] in the quickest plan for all of them. Any part of
// an allowed request is allowed too, so this assumes that their reaches never decrease.
pub fn request_for(wanted: [Wanted], needed: Size, costs: Costs) -> Span {
  require needed < wanted.size
  proved require are_in_order(wanted)
  claim result.contains(wanted[needed].span)
  claim any one in wanted { one.span.start == result.start and result.end <= one.reach }
  claim any one in wanted { one.span.end == result.end }

  lasts = quickest_groups(wanted, costs)
  var first = 0
  while lasts[first] < needed { first = lasts[first] + 1 }
  Span { start: wanted[first].span.start, end: wanted[lasts[first]].span.end }
}

// Returns a part of the request that still reads wanted[needed], and goes no further once it's
// `size` addresses long.
pub fn trimmed(request: Span, wanted: [Wanted], needed: Size, size: Int) -> Span {
  require needed < wanted.size
  proved require request.contains(wanted[needed].span)
  claim request.contains(result) and result.contains(wanted[needed].span)
  claim result.start == request.start or any one in wanted { one.span.start == result.start }
  claim result.end == request.end or any one in wanted { one.span.end == result.end }

  if request.size() <= size { return request }

  value = wanted[needed].span
  last = wanted.first_where(one => {
    value.end <= one.span.end <= request.end and one.span.end - value.start >= size
  })

  end = last?.span.end else request.end
  first = wanted.last_where(one => {
    request.start <= one.span.start <= value.start and end - one.span.start >= size
  })

  Span { start: first?.span.start else request.start, end }
}

// For each value, returns the last one that shares its request in the quickest plan for it and
// those after it. Taking the longest request each time wouldn't do, since it can pay for a gap
// where a request had to end anyway.
fn quickest_groups(wanted: [Wanted], costs: Costs) -> List<Int> {
  claim result.size == wanted.size
  claim every first, last in result {
    first <= last < wanted.size and wanted[last].span.end <= wanted[first].reach
  }

  var lasts = List.filled(wanted.size, 0)
  var time_from = List.filled(wanted.size + 1, i128(0))

  for first in reverse 0..wanted.size {
    invariant every index, time in time_from { time.abs() <= (wanted.size - index) * (1 << 62) }

    start = wanted[first].span.start
    var best_last = first
    var best_time = time_to_read(start, wanted[first].span.end, costs) + time_from[first + 1]

    for last in first + 1..wanted.size {
      invariant best_time.abs() <= (wanted.size - first) * (1 << 62)

      span = wanted[last].span
      if span.end > wanted[first].reach { break }
      if wanted[last].missed_by != wanted[first].missed_by { break }
      if not is_worth_bridging(wanted[last - 1].span, span, costs) { break }

      time = time_to_read(start, span.end, costs) + time_from[last + 1]
      if time <= best_time { (best_last, best_time) = (last, time) }
    }

    lasts[first] = best_last
    time_from[first] = best_time
  }

  lasts
}

fn time_to_read(start: Edge, end: Edge, costs: Costs) -> i128 {
  costs.request + (end - start) * costs.address
}

fn is_worth_bridging(before: Span, after: Span, costs: Costs) -> Bool {
  gap = after.start - before.end
  gap == 0 or gap * costs.address < costs.request
}
