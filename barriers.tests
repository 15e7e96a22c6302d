type Small = Int where 0 <= it <= 15

fn span_of(start: Small, extra: Small) -> Span { Span { start, end: start + extra + 1 } }

test "a request is in reach unless it includes a barrier" (
  drawn: List<(Small, Small)>,
  start: Small,
  extra: Small,
) {
  barriers = drawn.map(pair => span_of(pair.0, pair.1))
  request = span_of(start, extra)
  is_blocked = barriers.any(barrier => request.contains(barrier))
  expect Barriers.new(barriers).blocks(request) == is_blocked
}
