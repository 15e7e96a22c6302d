// Equipment that holds several values as one item, and refuses them when they're asked for apart.

import ./bench { Bench, Equipment, Item, row, second, slow_line, value }
import ./poller { Outcome }
import ./setup { Value }

const half_hour = 1800 * second

fn row_at(first: Int, count: Size) -> List<Value> { List.filled_by(count, i => value(first + i)) }

// Returns a bench that has polled for a minute without a failure.
fn sound_bench(values: [Value], items: [Item]) -> Bench {
  var bench = Bench(values, Equipment { items }, line: slow_line)
  _ = bench.run(60 * second)
  expect bench.failures() == 0
  bench
}

// Its manual lists twenty values of one word, and it holds ten items of two.
fn meter() -> Bench {
  sound_bench(row(20), List.filled_by(10, i => Item { address: 2 * i, size: 2 }))
}

fn expect_recovered(edit bench: Bench, values: [Value], round: [(Int, Int)], until: Int) {
  while bench.now < until {
    expect bench.run(second) == round
    expect values.all(one => bench.status(one.id) == :ok) and bench.device.map().refused == []
  }
}

test "one failure doesn't lose values that are only served in pairs" {
  var bench = meter()
  bench.forced = [each(Outcome.timed_out, :failed, :refused)]
  _ = bench.run(60 * second)
  expect_recovered(edit bench, row(20), [(0, 20)], until: half_hour)
  for address in 0..20 { expect bench.longest_wait(address) <= 15 * second }
}

test "one failure doesn't lose a block that's only served whole, or hold up another" {
  block = row_at(100, 10)
  others = row_at(1000, each(0, 10))
  var bench = sound_bench(block + others, [Item { address: 100, size: 10 }])
  bench.forced = [each(Outcome.timed_out, :failed, :refused)]
  _ = bench.run(60 * second)

  round = [(100, 10), (1000, 10)].first_items(if others.is_empty() { 1 } else { 2 })
  expect_recovered(edit bench, block + others, round, until: half_hour)
  for one in block { expect bench.longest_wait(one.address) <= 15 * second }
  for one in others { expect bench.longest_wait(one.address) <= 2 * second }
}

test "values that are only served in pairs are back after an outage, which is still paced" {
  var bench = meter()
  bench.equipment.is_off = true
  _ = bench.run(600 * second)
  unanswered = bench.log.filter(request => request.outcome is :timed_out)
  for i in 3..unanswered.size {
    expect unanswered[i].size == 1 and unanswered[i].at >= unanswered[i - 1].at + 5 * second
  }

  bench.equipment.is_off = false
  _ = bench.run(680 * second - bench.now)
  for address in 0..20 {
    expect not bench.read_times(address, since: 660 * second).is_empty()
  }

  _ = bench.run(720 * second - bench.now)
  expect_recovered(edit bench, row(20), [(0, 20)], until: half_hour)
}

test "values that are only served in pairs are back after a minute of refusals" {
  var bench = meter()
  bench.equipment.holes = List.filled_by(20, address => address)
  _ = bench.run(60 * second)
  bench.equipment.holes = []
  _ = bench.run(200 * second - bench.now)
  for address in 0..20 {
    expect not bench.read_times(address, since: 120 * second).is_empty()
  }

  _ = bench.run(240 * second - bench.now)
  expect_recovered(edit bench, row(20), [(0, 20)], until: half_hour)
}
