// Saving a device and restoring it, with the same tables.

import ./bench {
  Bench, Equipment, forbidden, hour, minute, odd_addresses, row, second, slow_line, value,
}
import ./fixtures { bench_in_mid_wait, retry_times }
import ./results { Reading, Status }
import ./setup { Range }
import ./survey { Refusal }

test "the accepted addresses and the longest request outlast a restart, and readings don't" {
  var bench = Bench([value(0), value(9), value(500, 2)])
  _ = bench.run(3 * second)
  bench.restart()

  map = bench.device.map()
  expect map.accepted == [Range { first: 0, last: 9 }, Range { first: 500, last: 501 }]
  expect map.longest_accepted == 10
  expect bench.device.reading(9, 0) == Reading { status: :waiting, words: [], age: none }
}

test "a device that was offline is asked for everything at once" {
  var bench = Bench(row(100), line: slow_line)
  _ = bench.run(60 * second)
  bench.equipment.is_off = true
  _ = bench.run(60 * second)
  bench.restart()
  bench.equipment.is_off = false

  expect bench.all_have(:waiting)
  _ = bench.poll(second)
  expect bench.all_have(:ok)
}

fn restored_after_two_hours(take bench: Bench) -> Bench {
  _ = bench.run(2 * hour)
  map = bench.device.map()
  bench.restart()
  expect bench.device.map() == map
  bench
}

// It has a hundred values, and ignores or refuses each gap between them.
fn meter_with_bad_gaps(ignores_gaps: Bool) -> Bench {
  gaps = odd_addresses(99)
  equipment = if ignores_gaps {
    Equipment { silent_holes: gaps }
  } else {
    Equipment { holes: gaps }
  }

  Bench(List.filled_by(100, i => value(2 * i, period: 10 * second)), equipment, line: slow_line)
}

test "a meter's gaps aren't learned again after a restart" {
  ignores_gaps = each(true, false)
  var bench = restored_after_two_hours(meter_with_bad_gaps(ignores_gaps))
  expect bench.all_have(:waiting)
  expect bench.values.all(one => bench.device.reading(one.id, 0).words.is_empty())
  expect bench.device.map().refused == bench.equipment.holes.map(forbidden)

  _ = bench.run(3 * second)
  expect bench.all_have(:ok)
  _ = bench.run_until(hour)
  expect bench.failures() == 594
}

test "a length limit isn't learned again after a restart" {
  (equipment, limit) = each<(Equipment, Int?)>(
    (Equipment { max_size: 32 }, 33),
    (Equipment { silent_above: 32 }, none),
  )
  var bench = restored_after_two_hours(Bench(row(100), equipment, line: slow_line))
  map = bench.device.map()
  expect map.longest_accepted == 32 and map.shortest_too_long == limit
  expect map.refused.is_empty() == (limit is none)

  expect bench.run(second).size == 4 and bench.failures() == 0 and bench.all_have(:ok)
  _ = bench.run_until(hour)
  expect bench.failures() == 6
}

test "a failed value keeps its status, and is retried after what was left of its wait" {
  var (bench, status) = bench_in_mid_wait()
  clock = each(0, 1_000_000 * second)
  bench.restart(clock)
  expect [0, 1, 2].map(id => bench.status(id)) == [Status.waiting, status, :waiting]
  _ = bench.run(1200 * second)
  expect retry_times(bench, since: clock) == [500, 1100]
}

test "a shorter max_retry_wait cuts what was left of a wait" {
  var bench = bench_in_mid_wait().0
  bench.line.settings.max_retry_wait = 60 * second
  bench.restart()
  _ = bench.run(150 * second)
  expect retry_times(bench) == [60, 120]
}

test "restarts that come more often than a retry don't put it off" {
  var bench = bench_in_mid_wait().0, times = List<Int>()
  for restarts in 0..27 {
    bench.restart()
    _ = bench.run(45 * second)
    times += retry_times(bench, since: -restarts * 45 * second)
  }

  expect times == [500, 1100]
}

test "the time until the next start counts toward a retry only if the gateway saves with it" {
  holes = List.filled_by(10, address => address)
  var bench = Bench(row(10), Equipment { holes }, line: slow_line)
  _ = bench.run_until(2 * hour)
  bench.equipment = Equipment {}

  var saved_at_once = Bench { ..bench, now: 2 * hour }
  saved_at_once.restart()
  expect saved_at_once.run(second) == [] and saved_at_once.all_have(:refused)

  var saved_ahead = Bench { ..bench, now: 2 * hour + 10 * minute }
  saved_ahead.restart()
  _ = saved_ahead.run(second)
  expect saved_ahead.all_have(:ok) and saved_ahead.device.map().refused == []
}

test "waits go on growing from where they were" {
  var bench = Bench(row(3), Equipment { holes: [1] }, line: slow_line)
  _ = bench.run(30 * second)
  var unbroken = copy bench
  unbroken.log = []
  _ = unbroken.run(300 * second)
  expect retry_times(unbroken, since: 30 * second) == [10, 51, 131, 292]

  bench.restart()
  _ = bench.run(300 * second)
  expect retry_times(bench) == [10, 51, 131, 292]
}

test "another device's bytes pass for a device that has changed" {
  var bench = restored_after_two_hours(meter_with_bad_gaps(ignores_gaps: each(true, false)))
  bench.equipment = Equipment { holes: [100] }
  _ = bench.run(3 * second)
  expect bench.values.all(one => (bench.status(one.id) is :ok) == (one.id != 100))

  _ = bench.run_until(700 * second)
  while bench.now < hour {
    expect bench.device.map().refused == [forbidden(100)]
    expect bench.run(10 * second).filter(request => request != (100, 1)) == [(0, 99), (102, 97)]
  }
}

test "a search that was under way starts again, and finds the same holes" {
  var bench = meter_with_bad_gaps(ignores_gaps: false)
  _ = bench.run(5 * second)
  expect bench.device.map().refused.any(refusal => refusal.finding is :investigating)
  bench.restart()
  expect bench.device.map().refused.all(refusal => refusal.finding is :forbidden)
  _ = bench.run(60 * second)
  expect bench.device.map().refused == odd_addresses(99).map(forbidden)
}

test "saving after every poll changes no request" {
  goes_off = each(true, false)
  var plain = if goes_off {
    Bench(row(100), line: slow_line)
  } else {
    meter_with_bad_gaps(ignores_gaps: false)
  }

  var saving = copy plain
  while plain.now < 120 * second {
    plain.equipment.is_off = goes_off and plain.now >= 60 * second
    saving.equipment = plain.equipment
    expect saving.poll(120 * second) == plain.poll(120 * second)
    _ = saving.device.save(saving.now)
  }
}

test "restarts that come more often than a round takes starve no retry" {
  set_time_limit(120s)
  var bench = restored_after_two_hours(meter_with_bad_gaps(ignores_gaps: each(true, false)))
  bench.line.settings.max_retry_wait = 5 * second
  (clock, polls) = each((0, 1), (hour, 1), (hour, 20))
  var retried = Set<Int>()
  for _ in 0..400 {
    bench.restart(clock)
    for _ in 0..polls { _ = bench.poll(clock + second) }
    retried.extend(bench.log.map(request => request.address))
  }

  expect odd_addresses(99).all(address => retried.has(address))
}

test "retries that fell due during an outage don't hold up the first round" {
  var bench = restored_after_two_hours(meter_with_bad_gaps(ignores_gaps: true))
  bench.equipment.is_off = true
  _ = bench.run(hour)
  bench.restart()
  bench.equipment.is_off = false
  _ = bench.run(3 * second)
  expect bench.all_have(:ok)
  _ = bench.run(60 * second)
  expect bench.failures() == 99
}

test "a restart just after the retry of a boundary doesn't save its parts from being tried" {
  var bench = Bench([value(0), value(10)], Equipment { bank_starts: [1] })
  _ = bench.run(2 * second)
  bench.equipment = Equipment { holes: [5] }
  while bench.poll(hour)?.outcome != :refused {}
  bench.restart()
  _ = bench.run(second)
  expect bench.device.map().refused == [forbidden(5)]
}

test "a lost reply after a restart isn't checked by values that are known to be silent" {
  silent_holes = List.filled_by(60, address => address).filter(address => address != 10)
  var bench = restored_after_two_hours(Bench(row(60), Equipment { silent_holes }, line: slow_line))
  bench.forced = [:timed_out]
  _ = bench.run(second)
  expect bench.status(10) == :ok
}

test "a restart doesn't turn the limit of one part into a limit for the whole device" {
  var bench = Bench(row(60) + row(50).map(one => value(one.address + 1000)))
  _ = bench.run(second)
  bench.equipment = Equipment { bank_starts: [30], blames_length_for_banks: true }
  _ = bench.run(3 * second)
  bench.restart()
  _ = bench.run(100 * second)
  expect bench.device.map().shortest_too_long is none and bench.run(second).size == 3
}

test "the retry of a restored value doesn't wait for an older search" {
  var bench =
    Bench(row(200) + [value(1000), value(2000)], Equipment { holes: [1000] }, line: slow_line)
  _ = bench.run(30 * second)
  bench.restart()
  _ = bench.run(second)
  bench.equipment = Equipment { silent_holes: List.filled_by(200, address => address) }
  _ = bench.run(20 * second)
  expect bench.status(1000) == :ok
}

test "a limit that's set aside isn't saved, and is searched for again" {
  var bench = Bench(row(9), Equipment { max_size: 8 }, line: slow_line)
  _ = bench.run_until(100 * second)
  map = bench.device.map()
  expect map.refused == [Refusal { range: Range { first: 0, last: 8 }, finding: :too_long }]

  bench.equipment.holes = [3]
  _ = bench.run_until(103 * second)
  expect bench.device.map().refused == [forbidden(3)]

  bench.equipment.holes = []
  bench.restart(clock: bench.now)
  while bench.read_times(3).is_empty() { _ = bench.poll(hour) }
  expect bench.device.map().refused == [] and bench.device.map().shortest_too_long is none

  _ = bench.run_until(120 * second)
  expect bench.device.map() == map
}
