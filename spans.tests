type Small = Int where 0 <= it <= 12
data Change { is_added: Bool, start: Small, extra: Small }

test "a SpanSet agrees with a plain set, and stays merged and in order" (changes: List<Change>) {
  var set = SpanSet.new(), model = List.filled(20, false)
  for change in changes {
    span = Span { start: change.start, end: change.start + 1 + change.extra % 5 }
    if change.is_added { set.add(span) } else { set.remove(span) }
    model[span.start..span.end].fill(change.is_added)

    for address, is_in in model {
      expect set.spans.any(one => one.start <= address < one.end) == is_in
    }

    for index in 1..set.spans.size { expect set.spans[index - 1].end < set.spans[index].start }
  }
}
