// Checks the rules of asks on generated equipment, from the log of requests alone.

import random
import ./bench { Bench, Equipment, Request, second, settings }
import ./expectations { expect_allowed_requests, expect_true_map, expect_true_readings }
import ./setup { Value }
import ./sites {
  equipment_for, is_safe, lay_items_over_round, one_of, poll_through_faults, settled_bench,
  site_for, some_outcomes,
}

fn timeouts_running(log: [Request]) -> Int {
  log.size - 1 - (log.find_last_where(one => one.outcome is not (:timed_out | :failed)) else -1)
}

test "whatever the device answers, each request but a check holds the oldest ask" (seed: Int) {
  var rng = random.new(seed)
  site = site_for(edit rng, has_one_period: false)
  var bench = Bench(site.values, site.equipment, site.unsafe), standing = List<Value>()
  for _ in 0..20 {
    bench.forced = some_outcomes(edit rng, most: 2)
    if rng.below(4) == 0 { bench.equipment = equipment_for(edit rng, 100) }

    for _ in 0..rng.below(6) {
      one = one_of(edit rng, site.values)
      status = bench.status(one.id)
      bench.ask([one.id])
      expect bench.status(one.id) == status
      if is_safe(site, one.address, one.size) { standing.push_unique(one) }
    }

    end = bench.now + 20 * second
    while bench.now < end and standing.first() is some(oldest) {
      timeouts = timeouts_running(bench.log)
      has_failed_alone = bench.status(oldest.id) is :refused | :no_answer
      some(request) = bench.poll(end) else {
        expect timeouts >= 3
        continue
      }

      if timeouts == 0 {
        expect request.touches(oldest.address)
        expect request.size == oldest.size or not has_failed_alone
      } else if timeouts >= 3 {
        expect request.at >= bench.log[bench.log.size - 2].at + settings.min_retry_wait
      }

      is_unanswered_check = timeouts > 0 and request.outcome is :timed_out | :failed
      standing.retain(one => is_unanswered_check or not request.touches(one.address))
    }

    // This ends the run of asks, unless the device is offline.
    while bench.poll(bench.now + 1) is not none {}
    if timeouts_running(bench.log) > 0 { break }
    _ = bench.run(rng.below(2 * second))
    expect_true_readings(site, bench)
  }

  expect_allowed_requests(site, bench.log)
  expect_true_map(bench)
}

test "whatever is asked for during an outage is read as soon as the device is found" (seed: Int) {
  var rng = random.new(seed)
  site = site_for(edit rng, has_one_period: false)
  var bench = Bench(site.values, site.equipment)
  _ = bench.run(rng.below(100 * second))
  bench.equipment = Equipment { is_off: true }
  while timeouts_running(bench.log) == 0 { _ = bench.poll(bench.now + second) }

  asked = List.filled_by(1 + rng.below(4), _ => one_of(edit rng, site.values))
  for one in asked {
    bench.ask([one.id])
    _ = bench.run(rng.below(60 * second))
  }

  // It takes the check that's answered, and a request for each ask.
  (bench.equipment, bench.log) = (Equipment {}, [])
  while bench.log.size <= asked.size { _ = bench.poll(bench.now + second) }
  for one in asked { expect not bench.read_times(one.address).is_empty() }
}

// Asks before most polls, for a few of the values.
fn pester(edit rng: random.Rng, edit bench: Bench, duration: Int) {
  ids = List.filled_by(1 + rng.below(3), _ => Int(one_of(edit rng, bench.values).id))
  end = bench.now + duration
  while bench.now < end {
    if rng.below(20) > 0 or timeouts_running(bench.log) == 0 { bench.ask(ids) }
    _ = bench.poll(end)
  }
}

test "however the gateway asks, each value that the device can deliver keeps being read" (
  seed: Int,
) {
  var rng = random.new(seed)
  site = site_for(edit rng, has_one_period: true)
  var bench = settled_bench(edit rng, site)
  good = site.values.filter(one => bench.status(one.id) is :ok)
  since = bench.now
  pester(edit rng, edit bench, 8 * second)
  for one in good { expect bench.longest_wait(one.address, since) < 3 * second }
}

test "asks lose no value that's only served with others" (seed: Int) {
  var rng = random.new(seed)
  site = site_for(edit rng, has_one_period: true)
  var bench = Bench(site.values, unsafe: site.unsafe)
  round = bench.run(second)
  lay_items_over_round(edit rng, edit bench)

  for _ in 0..3 {
    pester(edit rng, edit bench, rng.below(second))
    if rng.below(3) == 0 { poll_through_faults(edit rng, edit bench) }
    _ = bench.run(rng.below(8 * second))
  }

  _ = bench.run_until(500 * second)
  expect bench.run(second) == round and bench.device.map().refused == []
}
