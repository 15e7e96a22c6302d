// Checks the rules in NOTES.md on generated equipment. Each is judged from the log of requests and
// from what the equipment would answer, and calls nothing inside the library.

import random
import ./bench { Bench, Equipment, NarrowPart, Request, row, second, settings, slow_line, value }
import ./expectations { expect_allowed_requests, expect_true_map, expect_true_readings }
import ./results { Outcome }
import ./setup { Range, Value }
import ./sites {
  Shape, Site, addresses, equipment_for, is_safe, items_for, lay_items_over_round, one_of,
  poll_through_faults, settled_bench, site_for, some_failures, some_outcomes, table_for,
}
import ./survey { DeviceMap, Refusal }

fn can_deliver(site: Site, address: Int, size: Int) -> Bool {
  is_safe(site, address, size) and site.equipment.answer(address, size) is :ok
}

// The least time in which someone who knew the equipment could read all that it can deliver.
fn least_round_time(site: Site) -> Int {
  values = site.values.filter(one => can_deliver(site, one.address, one.size))
  var least: List<Int> = [0]
  for last, final in values {
    var times = List<Int>()
    for first in 0..=last {
      size = Int(final.address) + final.size - values[first].address
      if can_deliver(site, values[first].address, size) {
        times.push(least[first] + settings.request_time + size * settings.address_time)
      }
    }

    least.push(times.min() else panic("the value can be read alone"))
  }

  least[values.size]
}

test "whatever the device answers, requests are safe, and readings and the map are true" (
  seed: Int,
  outcomes: List<Outcome>,
) {
  var rng = random.new(seed)
  site = site_for(edit rng, has_one_period: false)
  var bench = Bench(site.values, site.equipment, site.unsafe)
  for _ in 0..8 {
    bench.forced = outcomes.first_items(rng.below(20))
    _ = bench.run(rng.below(4 * second))
    expect_true_readings(site, bench)
    expect_true_map(bench)
    bench.equipment = equipment_for(edit rng, 100)
  }

  expect_allowed_requests(site, bench.log)
}

test "after every poll, the map has the longest request that was served, until a limit is found" (
  seed: Int,
) {
  var rng = random.new(seed)
  site = site_for(edit rng, has_one_period: false)
  var bench = Bench(site.values, unsafe: site.unsafe), longest = 0
  for _ in 0..6 {
    end = bench.now + rng.below(12 * second)
    while bench.now < end {
      made = bench.poll(end)
      if made is some(request) and request.outcome is :ok { longest = max(longest, request.size) }

      map = bench.device.map()
      if map.longest_accepted == longest { continue }

      expect made?.outcome is some(:refused | :too_long)
      expect map.shortest_too_long is some(limit)
        and map.longest_accepted < limit
        and was_refused_inside(bench.log, longest, at_least: limit)
      longest = map.longest_accepted
    }

    bench.forced = some_failures(edit rng, least: 0, most: 3)
    bench.equipment = equipment_for(edit rng, 100)
  }
}

// Whether a request of this size was served, and a long enough part of it was later refused.
fn was_refused_inside(log: [Request], size: Int, at_least: Int) -> Bool {
  log.filter(one => one.outcome is :ok and one.size == size).any(served => {
    log.any(part => {
      part.at > served.at
        and part.outcome is :refused | :too_long
        and part.size >= at_least
        and served.touches(part.address)
        and served.touches(part.address + part.size - 1)
    })
  })
}

test "every value that the device can deliver is read in each of its periods" (seed: Int) {
  expect_reads_in_each_period(seed)
}

test "a device that ignores all but two of its values has those read once they're found" {
  expect_reads_in_each_period(-78_444_429_983_754)
}

fn expect_reads_in_each_period(seed: Int) {
  var rng = random.new(seed)
  site = site_for(edit rng, has_one_period: false)
  var bench = settled_bench(edit rng, site)

  // A device that delivers under a quarter of its values may still seem to be off. Finding it can
  // take two checks for each value.
  good_count = site.values.count(one => can_deliver(site, one.address, one.size))
  seems_off = 4 * good_count < site.values.size
    and bench.log.last_items(3).all(request => request.outcome is :timed_out)
  from = if seems_off { 240 * second } else { 120 * second }
  _ = bench.run_until(from)

  earlier = bench.log.size
  _ = bench.run_until(from + 60 * second)

  for one in site.values {
    if not can_deliver(site, one.address, one.size) {
      expect bench.status(one.id) is :refused | :no_answer | :unsafe
      continue
    }

    reads = bench.log[earlier..].filter(each => each.outcome is :ok and each.touches(one.address))
    for start in from..from + 60 * second by one.period {
      expect reads.any(request => start <= request.at < start + one.period)
    }

    expect bench.status(one.id) == :ok
  }
}

test "once it has learned, a round is as quick as if the manual had been right" (seed: Int) {
  expect_to_learn_site(seed)
}

test "an old refusal that's now too long to be answered isn't retried without end" {
  expect_to_learn_site(8_192_256)
}

test "a device that calls its holes too long is learned just as well" (seed: Int) {
  expect_to_learn_site(seed, blames_length_for_holes: true)
}

test "whether a refusal is called too long changes no request, and nothing on the map" (seed: Int) {
  var rng = random.new(seed)
  site = site_for(edit rng, has_one_period: false)
  var plain = Bench(site.values, unsafe: site.unsafe)
  var blaming = copy plain
  for _ in 0..4 {
    plain.equipment = Equipment { ..equipment_for(edit rng, 40), says_too_long: false }
    blaming.equipment = blaming_length(plain.equipment)
    end = plain.now + rng.below(12 * second)
    while plain.now < end {
      (one, other) = (plain.poll(end), blaming.poll(end))
      expect one?.address == other?.address and one?.size == other?.size
      expect plain.device.map() == blaming.device.map()
    }
  }
}

test "a device that has no length limit never gets one on its map, whatever it says" (seed: Int) {
  var rng = random.new(seed)
  site = site_for(edit rng, has_one_period: false)
  faults = Equipment { holes: addresses(edit rng, 3, 40), bank_starts: addresses(edit rng, 20, 40) }
  var bench = Bench(site.values, blaming_length(faults), site.unsafe)
  while bench.now < 12 * second {
    _ = bench.poll(12 * second)
    expect bench.device.map().shortest_too_long is none
  }
}

fn blaming_length(equipment: Equipment) -> Equipment {
  Equipment {
    ..equipment,
    says_too_long: true,
    blames_length_for_holes: true,
    blames_length_for_banks: true,
  }
}

// Some rounds also have retries, so this takes the median.
fn usual_round_time(edit bench: Bench) -> Int {
  var times = List<Int>()
  for _ in 0..21 {
    requests = bench.run(second)
    times.push(requests.sum(request => settings.request_time + request.1 * settings.address_time))
  }

  times.sorted()[10]
}

fn expect_to_learn_site(seed: Int, blames_length_for_holes: Bool = false) {
  var rng = random.new(seed)
  var site = site_for(edit rng, has_one_period: true)
  site.equipment.blames_length_for_holes = blames_length_for_holes
  var bench = settled_bench(edit rng, site)
  expect usual_round_time(edit bench) == least_round_time(site)
  expect_true_map(bench)

  // A device that now ignores every value keeps the map that its last answers gave it.
  answers = site.values.any(one => {
    is_safe(site, one.address, one.size)
      and site.equipment.answer(one.address, one.size) != :timed_out
  })

  if not answers { return }

  map = bench.device.map()
  for refusal in map.refused { expect_true_finding(site, refusal) }
  for one in site.values { expect_value_on_map(site, map, one) }

  if map.shortest_too_long is some(size) {
    expect size > min(site.equipment.max_size, site.equipment.silent_above)
  }
}

fn expect_true_finding(site: Site, refusal: Refusal) {
  (equipment, first) = (site.equipment, Int(refusal.range.first))
  size = refusal.range.last - first + 1
  expect equipment.answer(first, size) is :refused | :too_long

  expect match refusal.finding {
    :investigating => false
    :forbidden => size == 1 and equipment.holes.has(first)
    :unreadable_value =>
      size > 1 and site.values.any(one => one.address == first and one.size == size)
    :not_together => List.filled_by(size - 1, i => i + 1).any(cut => {
      equipment.answer(first, cut) is :ok and equipment.answer(first + cut, size - cut) is :ok
    })
    :too_long => size > equipment.max_size
  }
}

// A value that the device serves is among the accepted addresses, and one that it refuses isn't,
// but has a refusal of its own.
fn expect_value_on_map(site: Site, map: DeviceMap, one: Value) {
  if not is_safe(site, one.address, one.size) { return }

  own = Range { first: one.address, last: one.address + one.size - 1 }
  match site.equipment.answer(one.address, one.size) {
    :ok => expect map.accepted.any(range => range.first <= own.first and own.last <= range.last)
    :refused | :too_long => {
      expect map.refused.any(refusal => refusal.range == own)
      expect map.accepted.all(range => range.last < own.first or own.last < range.first)
    }
    :timed_out | :failed => expect not map.refused.any(refusal => refusal.range == own)
  }
}

// Returns equipment that takes only short requests somewhere from address 1000 on.
fn uneven_equipment(edit rng: random.Rng) -> Equipment {
  if rng.below(3) == 0 {
    return Equipment { bank_starts: [1001 + rng.below(3)], blames_length_for_banks: true }
  }

  outcome = [Outcome.refused, :too_long, :timed_out][rng.below(3)]
  Equipment { narrow_part: NarrowPart { start: 1000, max_size: 1 + rng.below(8), outcome } }
}

test "once any fault has passed, a round is as quick as it was before" (seed: Int) {
  var rng = random.new(seed)
  values = row(20 + rng.below(30)) + row(4 + rng.below(12)).map(one => value(one.address + 1000))
  equipment = uneven_equipment(edit rng)
  var bench = Bench(values, equipment)
  _ = bench.run(60 * second)
  before = usual_round_time(edit bench)

  bad = List.filled_by(1 + rng.below(50), i => i)
  match rng.below(5) {
    0 => bench.equipment.holes = bad
    1 => bench.equipment.silent_holes = bad
    2 => bench.equipment.holes = addresses(edit rng, 5, 50)
    3 => bench.equipment.holes = values.map(one => Int(one.address))
    else => bench.forced = some_failures(edit rng, least: 1, most: 3)
  }

  _ = bench.run((1 + rng.below(20)) * second)
  bench.equipment = equipment
  _ = bench.run_until(200 * second)
  expect usual_round_time(edit bench) == before
  expect bench.device.map().shortest_too_long is none
}

test "any value that has been delivered is read again once a fault has passed" (seed: Int) {
  var rng = random.new(seed)
  var site = site_for(edit rng, has_one_period: rng.below(2) == 0)
  site.equipment.items = items_for(edit rng, site.values)
  var bench = Bench(site.values, site.equipment, site.unsafe)
  _ = bench.run(10 * second)
  poll_through_faults(edit rng, edit bench)
  delivered = site.values.filter(one => bench.age(one.id) is not none)
  if delivered.is_empty() { return }

  // A device that seems to be off has to be found first, which can take two checks for each value.
  found_by = bench.now + (2 * site.values.size + 12) * settings.min_retry_wait
  while bench.log.last()?.outcome is some(:timed_out | :failed) and bench.now < found_by {
    _ = bench.run(second)
  }

  passed_at = bench.now
  _ = bench.run(settings.max_retry_wait + 10 * second)
  for one in delivered {
    expect not bench.read_times(one.address, since: passed_at).is_empty()
  }

  expect_allowed_requests(site, bench.log)
  expect_true_readings(site, bench)
  expect_true_map(bench)
}

test "wherever the items lie in a round's requests, a fault that passes leaves no trace" (
  seed: Int,
) {
  expect_items_to_recover(seed)
}

test "the request that tries a former length limit doesn't cut the same item for ever" {
  expect_items_to_recover(190_621_882_864_435)
}

fn expect_items_to_recover(seed: Int) {
  var rng = random.new(seed)
  site = site_for(edit rng, has_one_period: true)
  var bench = Bench(site.values, unsafe: site.unsafe)
  round = bench.run(second)
  lay_items_over_round(edit rng, edit bench)

  poll_through_faults(edit rng, edit bench)
  _ = bench.run_until(300 * second)
  for _ in 0..10 { expect bench.run(second) == round }
  expect bench.device.map().refused == []
}

test "however a limit changes, and however it shows, one retry is all that it goes on costing" (
  seed: Int,
) {
  expect_one_retry_of_limit(seed)
}

test "the example of an ignored limit doesn't keep coming back once a lower one is refused" {
  expect_one_retry_of_limit(41)
}

fn expect_one_retry_of_limit(seed: Int) {
  var rng = random.new(seed)
  var bench = Bench(row(50 + rng.below(30)))
  _ = bench.run(rng.below(2) * second)
  for _ in 0..2 {
    limit = 4 + rng.below(40)
    bench.equipment = match rng.below(3) {
      0 => Equipment { max_size: limit }
      1 => Equipment { max_size: limit, says_too_long: true }
      else => Equipment { silent_above: limit }
    }

    _ = bench.run(3 * settings.max_retry_wait)
    expect bench.failures(since: bench.now - settings.max_retry_wait) <= 1
  }
}

test "a line that loses one reply in ten starves no value, and forbids nothing" (seed: Int) {
  var rng = random.new(seed)
  site = site_for(edit rng, has_one_period: true)
  var bench = Bench(site.values)
  bench.forced = List.filled_by(3000, _ => if rng.below(10) == 0 { :timed_out } else { :ok })
  _ = bench.run(60 * second)

  expect bench.device.map().refused == []
  for one in site.values {
    var read_at = 0, ask_by = 2 * second, timeouts = 0
    for request in bench.log {
      expect request.at <= ask_by
      if request.touches(one.address) {
        if request.outcome is :ok { read_at = request.at }

        // A value that's lost by itself waits no longer than it has been failing.
        is_lost_alone = request.outcome is :timed_out and request.size == one.size
        wait = if is_lost_alone { max(settings.min_retry_wait, request.at - read_at) } else { 0 }
        ask_by = request.at + wait + 2 * second
      }

      // Three timeouts running pause the whole device.
      timeouts = if request.outcome is :ok { 0 } else { timeouts + 1 }
      if timeouts >= 3 { ask_by += settings.min_retry_wait }
    }

    expect bench.now <= ask_by
  }
}

// Returns a longer table, in order of address, in which a status word may hold many of the values.
fn table_with_status_words(edit rng: random.Rng) -> List<Value> {
  most = one_of(edit rng, [8, 80])
  count = 1 + rng.below(most)
  var values = List<Value>()
  for place in table_for(edit rng, count, Shape { gaps: [0, 0, 0, 0, 2, 500], sizes: [1, 2] }) {
    for _ in 0..if rng.below(12) == 0 { 16 } else { 1 } {
      values.push(Value { ..place, id: u32(values.size), period: second * (1 + rng.below(3)) })
    }
  }

  values
}

// Until one is answered, the checks can't depend on which values are good. So a device that's off
// shows how long each part of its table would have had to wait.
test "whatever came before, checks are spread over the table, and reach every value" (seed: Int) {
  var rng = random.new(seed)
  values = table_with_status_words(edit rng)
  unsafe = [Range { first: u32(rng.below(60)), last: 60 }].first_items(rng.below(2))
  site = Site { values, unsafe, equipment: Equipment {} }
  readable = values.filter(one => is_safe(site, one.address, one.size))
  if readable.is_empty() { return }

  var bench = Bench(values, unsafe: unsafe, line: slow_line)
  for _ in 0..rng.below(3) {
    bench.equipment = Equipment { is_off: true }
    _ = bench.run(rng.below(100 * second))
    bench.equipment = equipment_for(edit rng, 100)
    _ = bench.run(rng.below(20 * second))
  }

  bench.equipment = Equipment {}
  while bench.log.last()?.outcome == :timed_out { _ = bench.run(second) }

  earlier = bench.log.size
  bench.equipment = Equipment { is_off: true }
  _ = bench.run((2 * readable.size + 12) * settings.min_retry_wait)
  checks = bench.log[earlier + 1..]
  expect_allowed_requests(site, checks)

  (low, high) =
    (min(checks[0].address, checks[1].address), max(checks[0].address, checks[1].address))
  expect low < high or readable.all(one => one.address == low)
  expect 3 * readable.count(one => low <= one.address <= high) >= readable.size

  quarter = Int(readable.size).ceil_div(4)
  for first in 0..=readable.size - quarter {
    expect readable[first..first + quarter].any(one => {
      checks[..10].any(request => request.touches(one.address))
    })
  }

  for one in readable { expect checks.any(request => request.touches(one.address)) }
  for i, request in checks {
    expect readable.any(one => one.address == request.address and one.size == request.size)
    expect i < 2 or request.at == checks[i - 1].at + settings.min_retry_wait
  }
}

// How a value stands, going by the log alone.
data Standing { due_at: Int = 0, has_failed: Bool = false }

test "while a value that hasn't failed is due, it or another like it gets every other turn" (
  seed: Int,
) {
  var rng = random.new(seed)
  site = site_for(edit rng, has_one_period: false)
  values = site.values.map(one => Value { ..one, period: one.period / [1, 1, 20][rng.below(3)] })
  var bench = Bench(values, site.equipment, site.unsafe, slow_line)
  for _ in 0..4 {
    bench.forced = some_outcomes(edit rng, most: 5)
    _ = bench.run(rng.below(15 * second))
    (start, size) = (rng.below(60), rng.below(40))
    bad = List.filled_by(size, i => start + i)
    bench.equipment = equipment_for(edit rng, 100)
    if rng.below(2) == 0 { bench.equipment.holes = bad } else { bench.equipment.silent_holes = bad }
  }

  readable = values.filter(one => is_safe(site, one.address, one.size))
  var standings = List.filled(readable.size, Standing {})
  var is_check = false, was_passed_over = false
  for request in bench.log {
    var is_any_waiting = false, is_any_served = false
    for i, one in readable {
      if not standings[i].has_failed and standings[i].due_at <= request.at {
        is_any_waiting = true
        if request.touches(one.address) { is_any_served = true }
      }

      if not request.touches(one.address) { continue }
      standings[i].has_failed = request.outcome is not :ok
      if request.outcome is :ok {
        standings[i].due_at = (request.at / one.period + 1) * one.period
      }
    }

    if not is_check {
      expect is_any_served or not (is_any_waiting and was_passed_over)
      was_passed_over = not is_any_served
    }

    is_check = request.outcome is :timed_out | :failed
  }
}
