// Searches on a line that the retries, the other values or other devices keep busy.

import ./bench { Bench, forbidden, row, second, slow_line }
import ./setup { Value }

test "the neighbor of a bad value is read, though the retries come as often as the rounds" {
  tenth = second / 10
  var line = slow_line
  (line.settings.min_retry_wait, line.settings.max_retry_wait) = (tenth, tenth)
  var bench = Bench(row(100).map(one => Value { ..one, period: tenth }), line: line)
  _ = bench.run(100 * second)
  bench.equipment.holes = [0]
  _ = bench.run(130 * second - bench.now)
  for address in 1..100 {
    expect not bench.read_times(address, since: 100 * second).is_empty()
  }

  _ = bench.run(200 * second - bench.now)
  expect bench.device.map().refused == [forbidden(0)]
}
