// A request takes as long as ten addresses.
const costs = Costs { request: 100, address: 10 }

fn singles(addresses: [spans.Edge], max_size: Int) -> List<Wanted> {
  addresses.map(start => Wanted { span: Span { start, end: start + 1 }, reach: start + max_size })
}

// Plans again after each request, as a device does, starting each time from the value that `pick`
// chooses among those that are left.
fn requests(wanted: [Wanted], prices: Costs, pick: Int = 0) -> List<(Int, Int)> {
  var left = copy wanted, made = List<(Int, Int)>()
  while not left.is_empty() {
    needed = pick % left.size
    request = request_for(left, needed, prices)
    expect request.contains(left[needed].span)
    expect left.any(one => one.span.start == request.start and request.end <= one.reach)

    left.retain(one => not request.contains(one.span))
    made.push((request.start, request.end))
  }

  made
}

test "a gap is bridged only if that's quicker than another request" {
  expect requests(singles([0, 10], 125), costs) == [(0, 11)]
  expect requests(singles([0, 11], 125), costs) == [(0, 1), (11, 12)]
}

test "a request that has to end does so at the widest gap" {
  expect requests(singles([0, 1, 9, 10, 11], 10), costs) == [(0, 2), (9, 12)]
}

test "neighbors share a request even if requests are free" {
  expect requests(singles([0, 1, 3], 125), Costs { request: 0, address: 1 }) == [(0, 2), (3, 4)]
}

test "a trimmed request keeps its value, and only just reaches the size" {
  wanted = singles([0, 2, 4, 6, 8, 50], 125)
  request = Span { start: 0, end: 9 }
  expect trimmed(request, wanted, 1, 4) == Span { start: 2, end: 7 }
  expect trimmed(request, wanted, 4, 3) == Span { start: 6, end: 9 }
  expect trimmed(request, wanted, 2, each(8, 9, 100)) == request
}

type Small = Int where 0 <= it <= 12
data Drawn { gap: Small, extra_size: Small, slack: Small }
type DrawnValues = List<Drawn> where it.size <= 9

// Tries every way of cutting the values into requests.
fn least_time(wanted: [Wanted], prices: Costs) -> Int {
  if wanted.is_empty() { return 0 }

  var times = List<Int>()
  for last, one in wanted {
    if one.span.end > wanted[0].reach { continue }
    size = one.span.end - wanted[0].span.start
    times.push(prices.request + size * prices.address + least_time(wanted[last + 1..], prices))
  }

  times.min() else panic("a value can be read alone")
}

test "no other grouping is quicker" (drawn: DrawnValues, request: Small, address: Small, pick: u8) {
  var wanted = List<Wanted>(), end = 0, reach = 0
  for one in drawn {
    start = end + one.gap
    end = start + 1 + one.extra_size % 3
    reach = max(reach, end + 3 * one.slack)
    wanted.push(Wanted { span: Span { start, end }, reach })
  }

  prices = Costs { request: 5 * request, address }
  time = requests(wanted, prices, pick).sum(((from, to)) => prices.request + (to - from) * address)
  expect time == least_time(wanted, prices)
}
