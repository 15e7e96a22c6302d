// Searches on a line that the retries, the other values or other devices keep busy.

import random
import ./bench { Bench, Equipment, Line, forbidden, row, second, slow_line }
import ./setup { Value, max_time }
import ./sites { Shape, one_of, table_for }

test "the neighbor of a bad value is read, though the retries come as often as the rounds" {
  tenth = second / 10
  var line = slow_line
  (line.settings.min_retry_wait, line.settings.max_retry_wait) = (tenth, tenth)
  var bench = Bench(row(100).map(one => Value { ..one, period: tenth }), line: line)
  _ = bench.run(100 * second)
  bench.equipment.holes = [0]
  _ = bench.run_until(130 * second)
  for address in 1..100 {
    expect not bench.read_times(address, since: 100 * second).is_empty()
  }

  _ = bench.run_until(200 * second)
  expect bench.device.map().refused == [forbidden(0)]
}

fn busy_line(edit rng: random.Rng) -> Line {
  var line = Line { ..slow_line, time_for_others: rng.below(2) * rng.below(4 * second) }
  wait = [1, second / 100, second / 10, second, 5 * second][rng.below(5)]
  line.settings.min_retry_wait = wait
  line.settings.max_retry_wait = wait * [1, 1, 120][rng.below(3)]
  line
}

fn busy_table(edit rng: random.Rng) -> List<Value> {
  var periods: List<Int> = [1, second / 10, second]
  usual = one_of(edit rng, periods)
  if rng.below(2) == 0 { periods = [usual] }

  count = 2 + rng.below(40)
  table_for(edit rng, count, Shape { gaps: [0, 0, 0, 0, 2], sizes: [1, 1, 1, 2], periods })
}

// Refuses or ignores addresses here and there.
fn add_scattered_faults(edit rng: random.Rng, edit equipment: Equipment) {
  (widest_step, tenths_ignored) = (2 + rng.below(40), [0, 0, 5, 10][rng.below(4)])
  var address = rng.below(widest_step)
  while address < 160 {
    edit bad = if rng.below(10) < tenths_ignored { equipment.silent_holes } else { equipment.holes }
    bad.push(address)
    address += 1 + rng.below(widest_step)
  }
}

// Polls until each of these values has been read, and no search is left.
fn expect_read_and_searched(edit bench: Bench, good: [Value], most_requests: Int) {
  var unread = copy good
  for _ in 0..most_requests {
    var made = bench.poll(max_time)
    while made is none { made = bench.poll(max_time) }
    if made is some(request) and request.outcome is :ok {
      unread.retain(one => not request.touches(one.address))
    }

    if unread.is_empty() and not is_investigating(bench) { return }
  }

  expect unread.map(one => one.address) == []
  expect not is_investigating(bench)
}

fn is_investigating(bench: Bench) -> Bool {
  bench.device.map().refused.any(refusal => refusal.finding is :investigating)
}

// The search needs about four turns for each value. Those may be one turn in eight, and each turn
// may be followed by a check.
const requests_for_each_value = 4 * 8 * 2

test "whatever the waits and the line, every good value keeps being read, and the search ends" (
  seed: Int,
) {
  var rng = random.new(seed)
  values = busy_table(edit rng)
  sound = match rng.below(6) {
    0 => Equipment { max_size: 2 + rng.below(30) }
    1 => Equipment { silent_above: 2 + rng.below(30) }
    2 => Equipment { bank_starts: [rng.below(40)] }
    else => Equipment {}
  }

  var bench = Bench(values, sound, line: busy_line(edit rng))
  for _ in 0..rng.below(60) { _ = bench.poll(max_time) }
  add_scattered_faults(edit rng, edit bench.equipment)
  good = values.filter(one => bench.equipment.answer(one.address, one.size) is :ok)
  if good.is_empty() { return }

  // The first pass is through the search, and the others are beside its retries.
  for _ in 0..4 {
    expect_read_and_searched(edit bench, good, requests_for_each_value * values.size)
  }
}
