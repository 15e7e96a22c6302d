fn value(id: u32, address: u32, size: u16 = 1, period: Int = 1000) -> Value {
  Value { id, address, size, period }
}

test "values are put in order, and those with the same addresses share a place" {
  layout = Layout.new([value(1, 20, 2, 500), value(2, 10), value(3, 20, 2, 300)], [], 125)
  expect layout.places.map(place => (place.span.start, Int(place.period)))
    == [(10, 1000), (20, 300)]
  expect layout.find(1) == 1 and layout.find(2) == 0 and layout.find(3) == 1
  expect layout.find(4) is none
}

test "a request may reach the next unsafe address, or the protocol's limit" {
  unsafe = [Range { first: 30, last: 31 }, Range { first: 8, last: 8 }]
  layout = Layout.new([value(1, 6, 2), value(2, 9), value(3, 25)], unsafe, 10)
  expect layout.places.map(place => place.reach) == [8, 19, 30]
  expect layout.places.all(place => place.is_allowed())
}

test "a value that's partly unsafe, or too long, is kept but isn't allowed" {
  bad = each(value(1, 7, 2), value(1, 8), value(1, 9, 2), value(1, 20, 11))
  layout = Layout.new([bad, value(2, 100)], [Range { first: 8, last: 9 }], 10)
  expect layout.places.map(place => place.is_allowed()) == [false, true]
}

test "the last address can be wanted" {
  expect Layout.new([value(1, 0xffff_ffff)], [], 1).places[0].is_allowed()
}

test "a mistake in a table is named" {
  expect Layout.new([], [], 0) fails :bad_settings
  expect Layout.new(
    [],
    [Range { first: 1, last: 1 }, Range { first: 5, last: 4 }],
    9,
  ) fails :bad_range(1)
  expect Layout.new([value(7, 0, size: 0)], [], 9) fails :bad_value(7)
  expect Layout.new([value(7, 0xffff_ffff, 2)], [], 9) fails :bad_value(7)
  expect Layout.new([value(7, 0, period: 0)], [], 9) fails :bad_value(7)
  expect Layout.new([value(7, 0), value(7, 5)], [], 9) fails :duplicate_id(7)
}

test "values that share only some addresses are rejected" {
  second = each(value(2, 10), value(2, 11), value(2, 11, 2), value(2, 10, 3))
  expect Layout.new([value(1, 10, 2), second], [], 9) fails :overlap(Pair { one: 1, other: 2 })
}

test "a request is cut between values, and a gap only when it's alone" {
  layout = Layout.new([value(1, 0, 2), value(2, 2), value(3, 6, 3)], [], 125)
  expect layout.cuts_in(Span { start: 0, end: 9 }) == [2, 3, 6]
  expect layout.cuts_in(Span { start: 3, end: 6 }) == [4, 5]
  expect layout.cuts_in(Span { start: 6, end: 9 }) == []
}
