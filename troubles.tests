import ./bench { Bench, Equipment, row, second, value }

test "the neighbors of a refused value are read in the same round" {
  hole = each(0..20)
  var bench = Bench(row(20), Equipment { holes: [hole] })
  _ = bench.run(second)
  for id in 0..20 {
    expect bench.status(id) == if id == hole { :refused } else { :ok }
  }

  expect bench.failures() <= 7
}

test "a hole in a gap is found, and other gaps are still bridged" {
  var bench = Bench(row(6, step: 10), Equipment { holes: [each(21..30)] })
  _ = bench.run(second)
  expect bench.run(second).sorted() == [(0, 21), (30, 21)]
}

test "a boundary between banks is found" {
  var bench = Bench(row(30), Equipment { bank_starts: [7] })
  _ = bench.run(second)
  expect bench.run(second) == [(0, 7), (7, 23)]
}

test "a value with a hole in it is never taken apart" {
  var bench = Bench([value(0), value(1, 4), value(5)], Equipment { holes: [3] })
  _ = bench.run(20 * second)
  expect bench.log.all(request => request.touches(1) == request.touches(4))
  expect bench.status(0) == :ok and bench.status(1) == :refused and bench.status(5) == :ok
}

test "if every gap is a hole, all the values are read after about one refusal each" {
  var bench = Bench(row(60, step: 2), Equipment { holes: List.filled_by(60, i => 2 * i + 1) })
  while row(60, step: 2).any(one => bench.status(one.id) is :waiting) { _ = bench.run(1) }
  expect bench.failures() == 59
}

test "a hole is tried again less and less often, by itself" {
  var bench = Bench(row(3), Equipment { holes: [1] })
  _ = bench.run(250 * second)
  retries = bench.log.filter(request => request.at > second and request.touches(1))
  expect retries.map(request => request.at / second) == [5, 10, 20, 40, 80, 140, 200]
  expect retries.all(request => request.size == 1)
}

test "a hole that goes away is bridged again" {
  var bench = Bench(row(3), Equipment { holes: [1] })
  _ = bench.run(second)
  bench.equipment = Equipment {}
  _ = bench.run(5 * second)
  expect bench.run(second) == [(0, 3)]
}

test "a single stray refusal changes nothing for long" {
  var bench = Bench(row(8, step: 3), Equipment { holes: [0] })
  _ = bench.run(1)
  bench.equipment = Equipment {}
  _ = bench.run_until(second)
  expect bench.run(second) == [(0, 22)]
}

test "on a line that's never idle, probes get turns, but never two running" {
  values = [value(0, period: 1), value(15, period: 1), value(500, period: 1)]
  var bench = Bench(values, Equipment { holes: [9] })
  requests = bench.run(second)
  expect requests.has((9, 1))

  probes = requests.map(request => 1 <= request.0 < 15 or request == (0, 15))
  for i in 1..probes.size { expect not (probes[i - 1] and probes[i]) }
}
