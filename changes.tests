import ./bench { Equipment, forbidden, hour, row, second, value }
import ./fixtures { bench_after_two_hours, bench_with_refused_gaps }
import ./setup { Range, Value }
import ./survey { Refusal }

test "a change of tables forgets just the refusals that it touches" {
  var bench = bench_with_refused_gaps()
  accepted = bench.device.map().accepted
  values = row(10, step: 2).filter(one => one.address != 6) + [value(11), value(6, 2)]
  bench.values = values.map(one => Value { ..one, id: one.id + 100 })
  bench.unsafe = [Range { first: 3, last: 3 }]
  bench.restart()
  expect bench.device.map().refused == [1, 5, 9, 13, 15, 17].map(forbidden)
  expect bench.device.map().accepted == accepted and bench.all_have(:waiting)

  _ = bench.run(hour)
  expect not bench.log.any(request => [3, 19, 20].any(address => request.touches(address)))
  wide = Refusal { range: Range { first: 6, last: 7 }, finding: :unreadable_value }
  expect bench.device.map().refused
    == [1, 5].map(forbidden) + [wide] + [9, 11, 13, 15, 17].map(forbidden)
}

test "with no value that may be requested, nothing is refused or retried" {
  var bench = bench_with_refused_gaps()
  if each(true, false) {
    bench.values = []
  } else {
    bench.unsafe = [Range { first: 0, last: u32.max_value() }]
  }

  bench.restart()
  expect bench.device.map().refused == [] and bench.device.map().longest_accepted == 1
  expect bench.run(2 * hour) == []
}

test "other ids, periods and order, and more values at the same addresses, forget nothing" {
  var bench =
    bench_after_two_hours(row(20), Equipment { holes: [3], bank_starts: [6], max_size: 8 })
  map = bench.device.map()
  bench.values =
    (row(20) + row(20).map(one => Value { ..one, id: 99 - one.id, period: 7 })).reversed()
  bench.restart()
  expect bench.device.map() == map and map.refused.size == 3
}

test "a limit is kept just while the protocol allows the request that showed it" {
  var bench = bench_after_two_hours(row(100), Equipment { max_size: 32 })
  (size, limit) = each<(Int, Int?)>((33, 33), (32, none), (10, none))
  bench.line.settings.max_request_size = u16(size)
  bench.restart()
  expect bench.device.map().shortest_too_long == limit and bench.device.map().longest_accepted == 32
  expect bench.run(700 * second).all(request => request.1 <= size)
}
