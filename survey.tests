import ./bench { Bench, Equipment, NarrowPart, Stray, hour, minute, row, second, slow_line, value }

test "a length limit is learned, whatever error the device gives for it" {
  limit = each(2, 7, 16, 100)
  var bench = Bench(row(300), Equipment { max_size: limit, says_too_long: each(true, false) })
  _ = bench.run(3 * second)
  requests = bench.run(second)
  expect requests.size == Int(300).ceil_div(limit) and bench.failures(since: 3 * second) == 0
}

test "once a limit is known, only one request is spent on checking it" {
  var bench = Bench(row(300), Equipment { max_size: 16 })
  _ = bench.run(4 * second)
  _ = bench.run(4 * second)
  expect bench.log
      .filter(one => one.at >= 4 * second and one.outcome is not :ok)
      .map(one => one.size)
    == [17]
}

test "a device that takes one address at a time costs a retry for each pair of values" {
  var bench = Bench(row(100), Equipment { max_size: 1, says_too_long: true })
  _ = bench.run(4 * second)
  _ = bench.run(4 * second)
  expect bench.failures(since: 4 * second) == 99
}

test "a boundary that's called too long doesn't have every value read singly" {
  slow = row(100)[2..].map(one => value(one.address, period: 10 * second))
  var bench = Bench(row(2) + slow, line: slow_line)
  _ = bench.run(105 * second)
  bench.equipment = Equipment { bank_starts: [1], blames_length_for_banks: true }
  _ = bench.run_until(200 * second)
  expect bench.run(10 * second).size == 20

  map = bench.device.map()
  expect map.refused == [Refusal { range: range(0, 1), finding: :not_together }]
  expect map.longest_accepted == 100 and map.shortest_too_long is none
}

test "a boundary that's called too long from the start doesn't stop a gap from being bridged" {
  equipment = Equipment { bank_starts: [2], blames_length_for_banks: true }
  var bench = Bench([value(0, 2), value(2), value(7)], equipment, line: slow_line)
  _ = bench.run(hour)
  expect bench.run(second) == [(0, 2), (2, 6)]

  map = bench.device.map()
  expect map.refused == [Refusal { range: range(0, 2), finding: :not_together }]
  expect map.shortest_too_long is none
}

test "a real limit that's called too long is on the map" {
  var bench = Bench(row(100), Equipment { max_size: 40, says_too_long: true }, line: slow_line)
  _ = bench.run(hour)
  expect bench.run(second).size == 3
  expect bench.device.map().longest_accepted == 40 and bench.device.map().shortest_too_long == 41
}

test "a device that takes one address at a time is mapped as boundaries" {
  var bench = Bench(row(10), Equipment { max_size: 1, says_too_long: true }, line: slow_line)
  _ = bench.run(2 * hour)
  expect bench.failures(since: hour) <= 60
  for address in 0..10 {
    seconds = Set.of(bench.read_times(address, since: hour).map(time => time / second))
    for each_second in 3600..7200 { expect seconds.has(each_second) }
  }

  map = bench.device.map()
  expect map.shortest_too_long is none
  expect map.refused == List.filled_by(9, first => {
    Refusal { range: range(u32(first), u32(first + 1)), finding: :not_together }
  })
}

test "a hole that's reported as too long doesn't shorten other requests" {
  values = [value(0, 2), value(2)] + row(40).map(one => value(one.address + 100))
  var bench = Bench(values, Equipment { holes: [1], blames_length_for_holes: true })
  _ = bench.run(second)
  expect bench.run(second) == [(2, 1), (100, 40)]
}

test "a hole that's reported as too long doesn't become a limit after a stray refusal" {
  values = row(40) + [value(40, period: second / 2), value(100, 2)]
  var bench = Bench(values, Equipment { holes: [101], blames_length_for_holes: true })
  _ = bench.run(second / 2)
  bench.forced = [:refused]
  _ = bench.run(30 * second + second / 2)
  expect bench.run(second) == [(0, 41), (40, 1)]
  expect bench.device.map().shortest_too_long is none
}

test "one stray refusal doesn't give the whole device the limit of one part" {
  equipment = each(
    Equipment { bank_starts: [1001], blames_length_for_banks: true },
    Equipment { narrow_part: NarrowPart { start: 1000, max_size: 4, outcome: :refused } },
  )

  var bench = Bench(row(100) + row(8).map(one => value(one.address + 1000)), equipment)
  _ = bench.run(2 * second)
  bench.strays = [Stray { address: 0, outcome: :refused }]
  _ = bench.run(120 * second)
  expect bench.run(second).size == 3
  expect bench.device.map().shortest_too_long is none
}

test "a limit that has been learned also holds for a part that's fitted later" {
  narrow_part = NarrowPart { start: 1000, max_size: 4, outcome: :refused }
  equipment = Equipment { narrow_part, holes: List.filled_by(100, address => address) }
  var bench = Bench(row(100) + row(8).map(one => value(one.address + 1000)), equipment)
  _ = bench.run(30 * second)
  bench.equipment.holes = []
  _ = bench.run(120 * second)
  expect bench.run(second).map(request => request.1) == List.filled(27, 4)
}

test "a limit that passes is kept for the whole device, if another part really has it" {
  narrow_part = NarrowPart { start: 1000, max_size: 4, outcome: :refused }
  values = row(100) + row(8).map(one => value(one.address + 1000))
  var bench = Bench(values, Equipment { narrow_part }, line: slow_line)
  _ = bench.run_until(99 * second)
  expect bench.run_until(100 * second).size == 3

  bench.equipment.max_size = 4
  _ = bench.run_until(130 * second)
  bench.equipment = Equipment { narrow_part }
  _ = bench.run_until(hour)
  expect bench.run_until(hour + second).size == 27
  expect bench.device.map().longest_accepted == 4 and bench.device.map().shortest_too_long == 5
}

test "a boundary between two values isn't taken for a length limit" {
  var bench =
    Bench([value(0, 4), value(4, 4), value(99), value(104)], Equipment { bank_starts: [4] })
  _ = bench.run(second)
  expect bench.run(second).sorted() == [(0, 4), (4, 4), (99, 6)]
}

test "a value that's too long for the device is refused, and the rest are read" {
  var bench = Bench([value(0), value(1), value(2, 10), value(12)], Equipment { max_size: 8 })
  _ = bench.run(second)
  expect bench.run(second) == [(0, 2), (12, 1)]
  expect bench.status(2) == :refused
}

test "a limit that changes is followed" {
  (before, after) = each((10, 60), (60, 10))
  var bench = Bench(row(60), Equipment { max_size: before })
  _ = bench.run(2 * second)
  bench.equipment.max_size = after
  _ = bench.run(4 * second)
  expect bench.run(second).size == 60 / after
}

fn range(first: u32, last: u32) -> Range { Range { first, last } }

test "the map shows each kind of refusal" {
  values = [value(0), value(10), value(100, 2), value(102), value(200), value(201)]
  equipment = Equipment { holes: [4, 101], bank_starts: [201], max_size: 12 }
  var bench = Bench(values + row(20).map(one => value(one.address + 300)), equipment)
  _ = bench.run(2 * second)

  map = bench.device.map()
  expect map.accepted
    == [range(0, 3), range(10, 10), range(102, 102), range(200, 201), range(300, 319)]
  expect map.refused == [
    Refusal { range: range(4, 4), finding: :forbidden },
    Refusal { range: range(100, 101), finding: :unreadable_value },
    Refusal { range: range(200, 201), finding: :not_together },
    Refusal { range: range(300, 312), finding: :too_long },
  ]
  expect map.longest_accepted == 12 and map.shortest_too_long == 13
}

test "the longest accepted request stays on the map all through the search for a hole" {
  var bench = Bench(row(100), line: slow_line)
  for (holes, end) in [(List<Int>(), 60 * second), ([50], 30 * minute)] {
    bench.equipment.holes = holes
    while bench.now < end {
      _ = bench.poll(end)
      expect bench.device.map().longest_accepted == 100
    }
  }

  expect bench.device.map().shortest_too_long is none
}

test "one refusal isn't yet a finding" {
  var bench = Bench([value(5)], Equipment { holes: [5] })
  _ = bench.run(1)
  expect bench.device.map().refused == [Refusal { range: range(5, 5), finding: :investigating }]
}

test "the map follows an address that goes and comes back" {
  var bench = Bench(row(5))
  _ = bench.run(second)
  bench.equipment.holes = [2]
  _ = bench.run(second)
  expect bench.device.map().accepted == [range(0, 1), range(3, 4)]

  bench.equipment.holes = []
  _ = bench.run(5 * second)
  expect bench.device.map().accepted == [range(0, 4)] and bench.device.map().refused == []
}

test "a hole that opens inside the example of a limit doesn't keep that limit alive" {
  var bench = Bench(row(12, step: 5), Equipment { max_size: 12 })
  _ = bench.run(2 * second)
  example = bench.device.map().refused[0].range
  bench.equipment = Equipment { holes: [example.last - each(1, 2)] }
  _ = bench.run(7 * second)
  expect bench.device.map().shortest_too_long is none
  expect bench.run(second).size == 2
}

test "a hole that opens beside a boundary isn't mapped as that boundary for ever" {
  var bench = Bench([value(0), value(10)], Equipment { bank_starts: [1] })
  _ = bench.run(2 * second)
  expect bench.device.map().refused == [Refusal { range: range(0, 9), finding: :not_together }]

  bench.equipment = Equipment { holes: [5] }
  _ = bench.run(5 * second)
  expect bench.device.map().refused == [Refusal { range: range(5, 5), finding: :forbidden }]
  expect bench.device.map().accepted == [range(0, 4), range(6, 10)]
}

test "a limit leaves the map while a part of its example is bad, and isn't searched for again" {
  var bench = Bench(row(9), Equipment { max_size: 8 })
  _ = bench.run(3 * second)
  map = bench.device.map()
  expect map.shortest_too_long == 9

  if each(true, false) { bench.equipment.holes = [3] } else { bench.equipment.silent_holes = [3] }
  _ = bench.run(4 * second)
  expect bench.device.map().shortest_too_long is none

  bench.equipment = Equipment { max_size: 8 }
  while bench.status(3) is not :ok { _ = bench.run(1) }
  expect bench.device.map() == map
}
