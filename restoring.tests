// Saving a device and restoring it, with the same tables.

import ./bench { Bench, row, second, slow_line, value }
import ./poller { Reading }
import ./setup { Range }

test "the accepted addresses and the longest request outlast a restart, and readings don't" {
  var bench = Bench([value(0), value(9), value(500, 2)])
  _ = bench.run(3 * second)
  bench.restart()

  map = bench.device.map()
  expect map.accepted == [Range { first: 0, last: 9 }, Range { first: 500, last: 501 }]
  expect map.longest_accepted == 10
  expect bench.device.reading(9, 0) == Reading { status: :waiting, words: [], age: none }
}

test "a device that was offline is asked for everything at once" {
  var bench = Bench(row(100), line: slow_line)
  _ = bench.run(60 * second)
  bench.equipment.is_off = true
  _ = bench.run(60 * second)
  bench.restart()
  bench.equipment.is_off = false

  expect bench.all_have(:waiting)
  _ = bench.poll(second)
  expect bench.all_have(:ok)
}
