// No failure is given up on, whatever its size, its kind or its age.

import random
import ./bench { Bench, Equipment, Item, hour, minute, row, second, settings, slow_line, value }

test "a long value that has failed for a minute is read again" {
  bad = List.filled_by(8, address => address)
  var bench = Bench([value(0, 8), value(1000)], line: slow_line)
  _ = bench.run(60 * second)
  bench.equipment = each(Equipment { holes: bad }, Equipment { silent_holes: bad })
  _ = bench.run(60 * second)
  bench.equipment = Equipment {}
  _ = bench.run_until(150 * second)
  expect not bench.read_times(0, since: 120 * second).is_empty()

  while bench.now < 30 * minute {
    expect bench.status(0) == :ok
    _ = bench.run(second)
  }
}

// Returns equipment that fails a request for all the addresses before `end`.
fn equipment_failing_before(edit rng: random.Rng, end: Int) -> Equipment {
  inside = 1 + rng.below(end - 1)
  match rng.below(5) {
    0 => Equipment { holes: [inside], blames_length_for_holes: rng.below(2) == 0 }
    1 => Equipment { silent_holes: [inside] }
    2 => Equipment { bank_starts: [inside] }
    3 => Equipment { max_size: inside, says_too_long: rng.below(2) == 0 }
    else => Equipment { silent_above: inside }
  }
}

test "any fault is tried within each max_retry_wait, and is forgotten once it's over" (seed: Int) {
  var rng = random.new(seed)
  (first_size, last_size) = (1 + rng.below([2, 8, 100][rng.below(3)]), 1 + rng.below(8))
  end = first_size + rng.below(2) * rng.below(15) + last_size
  values = [value(0, u16(first_size)), value(end - last_size, u16(last_size)), value(1000)]
  var bench = Bench(values)
  _ = bench.run(rng.below(2) * second)

  var tried_at = bench.now
  bench.equipment = equipment_failing_before(edit rng, end)
  _ = bench.run((1 + rng.below(30)) * settings.max_retry_wait)

  // What's to blame has to be tried by itself, and not only as a part of its fallback.
  failures = bench.log.filter(request => request.outcome is not :ok)
  shortest = failures.map(request => request.size).min()
  for time in failures.filter(one => one.size == shortest).map(one => one.at) + [bench.now] {
    expect time <= tried_at + settings.max_retry_wait + second
    tried_at = time
  }

  bench.equipment = Equipment {}
  _ = bench.run(settings.max_retry_wait + 2 * second - bench.now % second)
  expect bench.run(second) == [(0, end), (1000, 1)] and bench.device.map().refused == []
}

test "on a line that's never idle, retries and fallbacks still get their turns" {
  (sound, fault) = each(
    (Equipment {}, Equipment { silent_holes: [2] }),
    (Equipment {}, Equipment { bank_starts: [2] }),
    (Equipment { items: [Item { address: 0, size: 4 }] }, Equipment { holes: [0, 1, 2, 3] }),
  )

  var bench = Bench(row(4) + [value(1000, period: 1)], sound, line: slow_line)
  for equipment in [sound, fault, sound] {
    bench.equipment = equipment
    _ = bench.run(30 * second)
  }

  expect bench.run(2 * second).has((0, 4)) and bench.device.map().refused == []
}

test "a failure's waits start again when it changes from refused to ignored" {
  var bench = Bench(row(10), Equipment { holes: [5] }, line: slow_line)
  _ = bench.run_until(hour)
  bench.equipment = Equipment { silent_holes: [5] }
  _ = bench.run_until(3700 * second)
  expect bench.status(5) == :no_answer and bench.device.map().refused == []

  _ = bench.run_until(4800 * second)
  expect bench.log.count(request => request.at >= hour and request.touches(5)) == 10
  for address in 0..10 {
    expect address == 5 or bench.longest_wait(address, since: hour) <= 2 * second
  }
}
