// Benches that have already learned their devices, for the examples in several files.

import ./bench { Bench, Equipment, hour, odd_addresses, row, second, slow_line }
import ./results { Status }
import ./setup { Value }

pub fn bench_after_two_hours(values: [Value], equipment: Equipment) -> Bench {
  var bench = Bench(values, equipment, line: slow_line)
  _ = bench.run(2 * hour)
  bench
}

// It has a value at each even address up to 20, and refuses each gap between them.
pub fn bench_with_refused_gaps() -> Bench {
  bench_after_two_hours(row(11, step: 2), Equipment { holes: odd_addresses(10) })
}

// Returns a bench whose value at 1 was retried 100 s ago, and the status of that value.
pub fn bench_in_mid_wait() -> (Bench, Status) {
  (equipment, status) = each(
    (Equipment { holes: [1] }, Status.refused),
    (Equipment { silent_holes: [1] }, Status.no_answer),
  )

  var bench = Bench(row(3), equipment, line: slow_line)
  _ = bench.run(hour)
  while bench.poll(2 * hour)?.address != 1 {}
  _ = bench.run_until(bench.log[bench.log.size - 1].at + 100 * second)
  (bench, status)
}

// Returns when address 1 was asked for, to the nearest second after a time.
pub fn retry_times(bench: Bench, since: Int = 0) -> List<Int> {
  bench.log
    .filter(request => request.touches(1))
    .map(request => (request.at - since + second / 2) / second)
}
