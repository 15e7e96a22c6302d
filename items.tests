// Equipment that holds several values as one item, and refuses them when they're asked for apart.

import ./bench { Bench, Equipment, Item, Line, Stray, hour, minute, row, second, slow_line, value }
import ./fixtures { bench_after_two_hours }
import ./results { Outcome }
import ./setup { Range, Value }
import ./survey { Refusal }

fn row_at(first: Int, count: Size) -> List<Value> { List.filled_by(count, i => value(first + i)) }

// Returns a bench that has polled for a minute without a failure.
fn sound_bench(values: [Value], items: [Item]) -> Bench {
  var bench = Bench(values, Equipment { items }, line: slow_line)
  _ = bench.run(60 * second)
  expect bench.failures() == 0
  bench
}

// Its manual lists twenty values of one word, and it holds ten items of two.
fn meter_of_pairs() -> Bench {
  sound_bench(row(20), List.filled_by(10, i => Item { address: 2 * i, size: 2 }))
}

fn expect_recovered(edit bench: Bench, values: [Value], round: [(Int, Int)], until: Int) {
  while bench.now < until {
    expect bench.run(second) == round
    expect values.all(one => bench.status(one.id) == :ok) and bench.device.map().refused == []
  }
}

test "one failure doesn't lose values that are only served in pairs" {
  var bench = meter_of_pairs()
  bench.forced = [each(Outcome.timed_out, :failed, :refused)]
  _ = bench.run(60 * second)
  expect_recovered(edit bench, row(20), [(0, 20)], until: 30 * minute)
  for address in 0..20 { expect bench.longest_wait(address) <= 15 * second }
}

test "one failure doesn't lose a block that's only served whole, or hold up another" {
  block = row_at(100, 10)
  others = row_at(1000, each(0, 10))
  var bench = sound_bench(block + others, [Item { address: 100, size: 10 }])
  bench.forced = [each(Outcome.timed_out, :failed, :refused)]
  _ = bench.run(60 * second)

  round = [(100, 10), (1000, 10)].first_items(if others.is_empty() { 1 } else { 2 })
  expect_recovered(edit bench, block + others, round, until: 30 * minute)
  for one in block { expect bench.longest_wait(one.address) <= 15 * second }
  for one in others { expect bench.longest_wait(one.address) <= 2 * second }
}

test "values that are only served in pairs are back after an outage, which is still paced" {
  var bench = meter_of_pairs()
  bench.equipment.is_off = true
  _ = bench.run(600 * second)
  unanswered = bench.log.filter(request => request.outcome is :timed_out)
  for i in 3..unanswered.size {
    expect unanswered[i].size == 1 and unanswered[i].at >= unanswered[i - 1].at + 5 * second
  }

  bench.equipment.is_off = false
  _ = bench.run_until(680 * second)
  for address in 0..20 {
    expect not bench.read_times(address, since: 660 * second).is_empty()
  }

  _ = bench.run_until(720 * second)
  expect_recovered(edit bench, row(20), [(0, 20)], until: 30 * minute)
}

test "values that are only served in pairs are back after a minute of refusals" {
  var bench = meter_of_pairs()
  bench.equipment.holes = List.filled_by(20, address => address)
  _ = bench.run(60 * second)
  bench.equipment.holes = []
  _ = bench.run_until(200 * second)
  for address in 0..20 {
    expect not bench.read_times(address, since: 120 * second).is_empty()
  }

  _ = bench.run_until(240 * second)
  expect_recovered(edit bench, row(20), [(0, 20)], until: 30 * minute)
}

test "a real hole costs one more failure in each wait, and its neighbors go on being read" {
  (holes, failures_in_each_wait) = each((row_at(50, 1), 2), (row(100), 101))
  values = row(100) + row_at(1000, 10)
  var bench = sound_bench(values, [])
  bench.equipment.holes = holes.map(one => Int(one.address))
  _ = bench.run_until(2 * hour)

  for one in values {
    expect holes.has(one) or bench.longest_wait(one.address) <= 2 * second
  }

  expect bench.failures(since: hour) == 6 * failures_in_each_wait
  expect bench.device.map().refused == holes.map(one => {
    Refusal { range: Range { first: one.address, last: one.address }, finding: :forbidden }
  })
}

test "the old request keeps the usual waits, and changes nothing by failing" {
  var bench = sound_bench(row(10), [])
  bench.equipment.holes = [3]
  _ = bench.run(2 * second)
  bench.equipment.silent_above = each(125, 9)
  map = bench.device.map()
  while bench.now < 30 * minute {
    _ = bench.run(second)
    expect bench.device.map() == map
  }

  for address in 0..10 {
    expect address == 3 or bench.longest_wait(address) <= 2 * second
  }

  for request in bench.log {
    if request.at >= 62 * second and request.outcome is not :ok {
      expect (request.address, request.size) is (3, 1) | (0, 10)
    }
  }

  retries = bench.log.filter(request => request.at > 60 * second and request.size == 10)
  expect retries.map(request => request.at / second - 60)
    == [5, 10, 20, 40, 80, 160, 320, 640, 1240]
}

test "a value that was last delivered by itself is only retried by itself" {
  var bench = sound_bench([value(0), value(1, period: 30 * minute)], [])
  bench.equipment.holes = [0]
  expect bench.run(600 * second).all(request => request == (0, 1))
}

test "the old request isn't retried once its refused value has gone silent instead" {
  var bench = sound_bench(row(10), [])
  bench.equipment.holes = [3]
  _ = bench.run(2 * second)
  bench.equipment = Equipment { silent_holes: [3] }
  _ = bench.run(10 * second)
  expect not bench.run(600 * second).has((0, 10))
}

test "the old request isn't retried while the device is offline" {
  var bench = meter_of_pairs()
  bench.forced = [:refused]
  _ = bench.run(2 * second)
  bench.equipment.is_off = true
  expect bench.run(100 * second)[1..].all(request => request.1 == 1)

  bench.equipment.is_off = false
  _ = bench.run_until(200 * second)
  expect_recovered(edit bench, row(20), [(0, 20)], until: 300 * second)
}

test "a block that's only served whole doesn't wait for the search of another" {
  block = row_at(1000, 40)
  var bench = sound_bench(row(400) + block + [value(2000)], [Item { address: 1000, size: 40 }])
  bench.equipment.silent_holes = List.filled_by(400, address => address)
  _ = bench.run(3 * second)
  bench.strays = [Stray { address: 1000, outcome: each(:timed_out, :refused) }]
  _ = bench.run(240 * second)
  expect bench.strays.is_empty()
  for one in block { expect bench.longest_wait(one.address) <= 15 * second }
}

test "values of one item that aren't due together are read once in each wait" {
  equipment = Equipment { items: [Item { address: 0, size: 2 }] }
  var bench = Bench([value(0), value(1, period: 60 * second)], equipment, line: slow_line)
  _ = bench.run(600 * second)
  expect bench.longest_wait(0) / second == 6
}

test "values that are only served in pairs aren't lost if the first reply after a restart is" {
  var bench = meter_of_pairs()
  _ = bench.run_until(2 * hour)
  for _ in 0..each(1, 2) { bench.restart() }
  bench.forced = [:timed_out]
  _ = bench.run(15 * second)
  expect bench.all_have(:ok)
}

fn meter_of_refused_pairs() -> Bench {
  var bench = meter_of_pairs()
  bench.forced = [:timed_out]
  _ = bench.run(3 * second)
  expect row(20).any(one => bench.status(one.id) is :refused)
  bench
}

test "values that stood refused when they were saved come back by their fallback" {
  var bench = meter_of_refused_pairs()
  bench.restart()
  expect row(20).any(one => bench.status(one.id) is :refused)
  _ = bench.run(15 * second)
  expect bench.all_have(:ok)
}

test "a refusal is forgotten with its fallback" {
  var bench = meter_of_refused_pairs()
  (bench.values, bench.unsafe) = (row(18), [Range { first: 18, last: 19 }])
  bench.restart()
  expect bench.device.map().refused == []
  expect bench.run(second) == [(0, 18)]
}

test "a fallback keeps its waits through restarts" {
  var bench = sound_bench(row(10), []), times = List<Int>()
  bench.equipment.holes = [3]
  for restarts in 0..450 {
    bench.restart()
    _ = bench.run(3 * second)
    times += bench.log.filter(one => one.size == 10).map(one => 3 * restarts + one.at / second)
  }

  expect times == [0, 5, 10, 20, 40, 80, 160, 320, 640, 1240]
}

test "values whose last request was forgotten fare as on a new device until they're read" {
  var bench = meter_of_pairs()
  bench.values = row(18)
  bench.restart()
  var fresh = Bench(row(18), bench.equipment, line: slow_line)
  (bench.forced, fresh.forced) = ([:timed_out], [:timed_out])
  expect bench.run(30 * minute) == fresh.run(30 * minute)
}

// Its rounds are 0 to 7 and 8 to 9, which keep the item whole.
fn settled_beside_limit(period: Int, line: Line = slow_line) -> Bench {
  equipment = Equipment { silent_above: 8, items: [Item { address: 6, size: 2 }] }
  var bench = Bench(row(10).map(one => Value { ..one, period }), equipment, line: line)
  _ = bench.run(100 * second)
  expect bench.run(second / 2) == [(0, 8), (8, 2)]
  bench
}

test "one ask or one lost reply doesn't leave an item beside a length limit failing for good" {
  var bench = settled_beside_limit(period: second)
  if each(true, false) { bench.ask([6]) } else { bench.forced = [:timed_out] }
  _ = bench.run_until(300 * second)
  while bench.now < 2 * hour {
    expect bench.all_have(:ok) and bench.device.map().refused == []
    _ = bench.run(second)
  }

  for address in 0..10 {
    expect bench.longest_wait(address) <= 15 * second
    expect bench.longest_wait(address, since: 300 * second) <= 2 * second
  }

  expect bench.failures(since: hour) <= 14
}

test "an item beside a limit recovers from an ask, if its period is longer than a fallback's wait" {
  var bench = settled_beside_limit(period: 10 * second)
  bench.ask([6])
  _ = bench.run_until(2 * hour)
  expect bench.failures(since: hour) <= 14
}

test "an item beside a limit recovers from an ask that comes before the limit's first retry" {
  var line = slow_line
  line.settings.min_retry_wait = 120 * second
  var bench = settled_beside_limit(period: second, line: line)
  bench.ask([6])
  _ = bench.run_until(2 * hour)
  expect bench.failures(since: hour) <= 14
}

test "a limit whose recheck has come to cut an item does that just once in each wait" {
  var bench = settled_beside_limit(period: second)
  bench.equipment.items = [Item { address: 0, size: 2 }]
  _ = bench.run_until(2 * hour)
  recheck = bench.log.filter(one => one.at >= hour and (one.address, one.size) == (1, 8))
  expect recheck.size == 6
  for address in 0..10 { expect bench.longest_wait(address) <= 15 * second }
}

fn two_hours_with_pair_beside_limit(values: [Value]) -> Bench {
  equipment = Equipment { max_size: 8, items: [Item { address: 0, size: 2 }] }
  bench_after_two_hours(values, equipment)
}

test "the search for a limit may go on cutting an undeclared item, though every value is read" {
  bench = two_hours_with_pair_beside_limit(row(10))
  expect bench.failures(since: hour) == 3930
  for address in 0..10 {
    expect bench.longest_wait(address, since: hour) <= 6 * second
  }
}

test "the search for a limit settles if the item is declared as one value" {
  var bench = two_hours_with_pair_beside_limit([value(0, 2)] + row(10)[2..])
  expect bench.failures(since: hour) == 6
  expect bench.run(second) == [(0, 8), (8, 2)]
}

type Upset = ask(Int) | lose_reply_after(Int) | lose_reply_after_retry(Int)

fn upset(edit bench: Bench, how: Upset) {
  match how {
    :ask(id) => bench.ask([id])
    :lose_reply_after(count) => lose_reply_after(edit bench, count)
    :lose_reply_after_retry(count) => {
      while bench.poll(30 * minute)?.outcome is none | some(:ok) {}
      lose_reply_after(edit bench, count)
    }
  }
}

fn lose_reply_after(edit bench: Bench, count: Int) {
  end = bench.log.size + count
  while bench.log.size < end { _ = bench.poll(30 * minute) }
  bench.forced = [:timed_out]
}

// The limit or the boundary is retried at about 5, 10, 20 and 40 s. Between those, a device that
// has settled makes the same requests in each second.
test "wherever an item and a limit or a boundary lie, a settled device gets its rounds back" {
  count = each(3..=12)
  (first, edge) = (each(0..count - 1), each(1..count))
  var equipment = each(
    Equipment { silent_above: edge },
    Equipment { max_size: edge },
    Equipment { bank_starts: [edge] },
  )

  equipment.items = [Item { address: first, size: 2 }]
  var settled = Bench(row(count), equipment)
  _ = settled.run(18 * second)
  round = settled.run(second)
  if settled.failures(since: 11 * second) > 0 or not settled.all_have(:ok) { return }

  upsets: List<Upset> = [:ask(first), :ask(first + 1)]
  for how in upsets + [0, 1, 2].flat_map(n => [:lose_reply_after(n), :lose_reply_after_retry(n)]) {
    var bench = copy settled
    upset(edit bench, how)
    _ = bench.run_until(45 * second)

    // One of these rounds may have a retry.
    rounds = List.filled_by(10, _ => bench.run(second))
    expect rounds.count(one => one != round) <= 1 and bench.failures(since: 45 * second) <= 1
    expect bench.all_have(:ok)
  }
}
