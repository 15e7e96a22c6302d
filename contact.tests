import ./bench { Bench, Equipment, row, second, settings, value }
import ./poller { Device }
import ./results { Outcome }

test "a timeout, or any other failure that isn't a refusal, leaves the map empty" {
  outcome = each(Outcome.timed_out, :failed)
  var device = Device.new(settings, row(10), [])
  for time in 0..50 { _ = device.poll(time * second, (_, edit _words) => outcome) }
  expect device.map().refused == [] and device.map().shortest_too_long is none
  expect device.reading(3, 50 * second).status == :no_answer
}

test "a value that's never answered doesn't hold up its neighbors, and isn't forbidden" {
  hole = each(0..8)
  var bench = Bench(row(8), Equipment { silent_holes: [hole] })
  _ = bench.run(20 * second)
  for id in 0..8 {
    expect if id == hole {
      bench.status(id) == :no_answer
    } else {
      bench.age(id) is some(age) and age <= second
    }
  }

  expect bench.device.map().refused == []
}

test "a value that falls silent costs its neighbors no round" {
  hole = each(0..8)
  var bench = Bench(row(8))
  _ = bench.run(second)
  bench.equipment.silent_holes = [hole]
  _ = bench.run(second)
  for id in 0..8 {
    expect id == hole or (bench.age(id) is some(age) and age <= second)
  }
}

test "a gap or a length that's never answered is avoided, but isn't on the map" {
  equipment = each(Equipment { silent_holes: [25] }, Equipment { silent_above: 21 })
  var bench = Bench(row(6, step: 10), equipment)
  _ = bench.run(4 * second)
  expect bench.run(second) == [(0, 21), (30, 21)]
  expect bench.device.map().refused == [] and bench.device.map().shortest_too_long is none
}

test "a device that starts to ignore long requests has that limit learned" {
  var bench = Bench(row(300))
  _ = bench.run(2 * second)
  bench.equipment.silent_above = 16
  _ = bench.run(300 * second)
  expect bench.failures(since: bench.now - settings.max_retry_wait) == 1
}

test "a device that's off gets one short request in each wait, and keeps its readings" {
  var bench = Bench(row(100))
  _ = bench.run(second)
  map = bench.device.map()
  bench.equipment.is_off = true
  _ = bench.run(second)

  requests = bench.run(50 * second)
  expect requests.size == 10 and requests.all(request => request.1 == 1)
  expect bench.status(50) == :no_answer and bench.age(50) == 52 * second
  expect bench.device.map() == map
}

test "after an outage, values are read in blocks again" {
  var bench = Bench(row(200))
  _ = bench.run(second)
  bench.equipment.is_off = true
  _ = bench.run(100 * second)
  bench.equipment.is_off = false
  expect bench.run(2 * second).size <= 8
  expect bench.run(second) == [(0, 125), (125, 75)]
}

test "a lost reply costs a few requests, and no search" {
  var bench = Bench(row(100))
  _ = bench.run(second)
  bench.equipment.is_off = true
  _ = bench.run(1)
  bench.equipment.is_off = false
  expect bench.run_until(2 * second) == [(0, 1), (1, 49), (50, 50), (0, 100)]
}

test "a refusal whose probes go unanswered isn't searched for ever" {
  // The hole is in the second gap. Once the length is refused, probes of the first go unanswered.
  var bench = Bench([value(0), value(10), value(20)], Equipment { holes: [15] })
  _ = bench.run(1)
  bench.equipment.silent_holes = [5]
  _ = bench.run_until(4 * second)
  expect bench.run(second) == [(0, 1), (10, 1), (20, 1)]
}

test "a silent value that comes back is read with its neighbors again" {
  var bench = Bench(row(3), Equipment { silent_holes: [1] })
  _ = bench.run(2 * second)
  bench.equipment.silent_holes = []
  _ = bench.run(5 * second)
  expect bench.run(second) == [(0, 3)]
}

test "a refusal that can no longer be checked stops splitting requests" {
  var bench = Bench(row(8))
  bench.forced = [:refused]
  bench.equipment.silent_holes = [7]
  _ = bench.run(2 * second)
  expect bench.run(second) == [(0, 7)] and bench.device.map().refused == []
}

test "the second check isn't wasted on a value that's known to be silent" {
  var bench = Bench(row(10), Equipment { silent_holes: [9] })
  _ = bench.run(2 * second)
  bench.forced = [:timed_out, :timed_out]
  expect bench.run(second)[..3] == [(0, 9), (0, 1), (8, 1)]
}

test "a device that only refuses its checks is searched without going offline again" {
  var bench = Bench(row(8))
  _ = bench.run(second)
  bench.equipment = Equipment { silent_holes: [0, 1, 4, 6, 7], holes: [2, 3] }
  _ = bench.run(12 * second)
  expect bench.age(5) is some(age) and age <= second
}
