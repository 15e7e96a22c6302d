import ./bench { Bench, Equipment, row, second, value }

test "a length limit is learned, whatever error the device gives for it" {
  limit = each(2, 7, 16, 100)
  var bench = Bench(row(300), Equipment { max_size: limit, says_too_long: each(true, false) })
  _ = bench.run(3 * second)
  requests = bench.run(second)
  expect requests.size == Int(300).ceil_div(limit) and bench.failures(since: 3 * second) == 0
}

test "once a limit is known, only one request is spent on checking it" {
  var bench = Bench(row(300), Equipment { max_size: 16 })
  _ = bench.run(4 * second)
  _ = bench.run(4 * second)
  expect bench.log
      .filter(one => one.at >= 4 * second and one.outcome is not :ok)
      .map(one => one.size)
    == [17]
}

test "a device that says it takes one address at a time is believed" {
  var bench = Bench(row(100), Equipment { max_size: 1, says_too_long: true })
  _ = bench.run(4 * second)
  _ = bench.run(4 * second)
  expect bench.failures(since: 4 * second) == 1
}

test "a hole that's reported as too long doesn't shorten other requests" {
  values = [value(0, 2), value(2)] + row(40).map(one => value(one.address + 100))
  var bench = Bench(values, Equipment { holes: [1], blames_length_for_holes: true })
  _ = bench.run(second)
  expect bench.run(second) == [(2, 1), (100, 40)]
}

test "a boundary between two values isn't taken for a length limit" {
  var bench =
    Bench([value(0, 4), value(4, 4), value(99), value(104)], Equipment { bank_starts: [4] })
  _ = bench.run(second)
  expect bench.run(second) == [(0, 4), (4, 4), (99, 6)]
}

test "a value that's too long for the device is refused, and the rest are read" {
  var bench = Bench([value(0), value(1), value(2, 10), value(12)], Equipment { max_size: 8 })
  _ = bench.run(second)
  expect bench.run(second) == [(0, 2), (12, 1)]
  expect bench.status(2) == :refused
}

test "a limit that changes is followed" {
  (before, after) = each((10, 60), (60, 10))
  var bench = Bench(row(60), Equipment { max_size: before })
  _ = bench.run(2 * second)
  bench.equipment.max_size = after
  _ = bench.run(4 * second)
  expect bench.run(second).size == 60 / after
}
