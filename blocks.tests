// Whole blocks of values that go bad, as when a module fails or isn't fitted, on a slow line.

import random
import ./bench { Bench, Equipment, Stray, minute, row, second, slow_line, value }
import ./survey

fn block(first: Int, last: Int) -> List<Int> { List.filled_by(last - first + 1, i => first + i) }

// Polls a value at each address for half an hour. The device is sound until `at`.
fn poll_through_fault(addresses: [Int], fault: Equipment, at: Int) -> Bench {
  var bench = Bench(addresses.map(address => value(address)), line: slow_line)
  _ = bench.run(at)
  bench.equipment = fault
  _ = bench.run_until(30 * minute)
  bench
}

fn expect_read_between(bench: Bench, addresses: [Int], from: Int, to: Int) {
  for address in addresses {
    expect bench.read_times(address, since: from).first() is some(time) and time <= to
  }
}

// From its first read at or after `since` until now, none goes more than two periods unread.
fn expect_steady_reads(bench: Bench, addresses: [Int], since: Int) {
  for address in addresses {
    times = bench.read_times(address, since) + [bench.now]
    expect times.size > 1
    for i in 1..times.size { expect times[i] - times[i - 1] <= 2 * second }
  }
}

test "the good end of a request is read while the rest of it is searched" {
  (bad, good) = each((block(0, 59), block(60, 79)), (block(20, 79), block(0, 19)))
  bench = poll_through_fault(block(0, 79), Equipment { silent_holes: bad }, at: 60 * second)
  expect_read_between(bench, good, 60 * second, 70 * second)
  expect_steady_reads(bench, good, since: 60 * second)
  expect bad.all(id => bench.status(id) == :no_answer) and bench.device.map().refused == []
}

test "a block that's ignored doesn't hold up another that never shared its request" {
  (bad, good) = each((block(0, 59), block(1000, 1019)), (block(1000, 1059), block(0, 19)))
  bench = poll_through_fault(bad + good, Equipment { silent_holes: bad }, at: 60 * second)
  expect_steady_reads(bench, good, since: 0)
}

test "a block that's refused doesn't hold up another, and ends up on the map" {
  (bad, good) = (block(0, 199), block(1000, 1019))
  bench = poll_through_fault(bad + good, Equipment { holes: bad }, at: 60 * second)
  expect_steady_reads(bench, good, since: 0)
  expect bad.all(id => bench.status(id) == :refused)
  expect bench.device
      .map().refused
      .map(one => (Int(one.range.first), Int(one.range.last), one.finding))
    == bad.map(address => (address, address, survey.Finding.forbidden))
}

test "a block that hides the example of a length limit doesn't hold up another" {
  (bad, good) = (block(0, 39), block(1000, 1099))
  equipment = each(Equipment { max_size: 8 }, Equipment { silent_above: 8 })
  var bench = Bench((bad + good).map(address => value(address)), equipment, line: slow_line)
  _ = bench.run(60 * second)
  expect bench.log.last_where(one => one.outcome is not :ok) is some(retry) and retry.address < 40

  bench.equipment.holes = bad
  _ = bench.run(60 * second)
  expect_steady_reads(bench, good, since: 59 * second)

  // The limit is found again by requests that are only just too long.
  for request in bench.log {
    if request.at >= 60 * second and request.address >= 1000 { expect request.size <= 9 }
  }
}

test "a few ignored values at the start of the table don't take the device offline" {
  fault = Equipment { silent_holes: block(0, 2) }
  bench = poll_through_fault(block(0, 79), fault, at: 60 * second)
  expect_read_between(bench, block(3, 79), 60 * second, 65 * second)
}

test "a block that's ignored from the start doesn't hide a far one" {
  fault = Equipment { silent_holes: block(0, 59) }
  bench = poll_through_fault(block(0, 59) + block(1000, 1019), fault, at: 0)
  expect bench.log[..3].any(request => request.outcome is :ok)
  expect_read_between(bench, block(1000, 1019), 0, 2 * second)
  expect_steady_reads(bench, block(1000, 1019), since: 0)
}

test "a good quarter in the middle of the table is found within ten checks" {
  fault = Equipment { silent_holes: block(0, 29) + block(50, 79) }
  bench = poll_through_fault(block(0, 79), fault, at: 0)
  expect bench.log[1..11].any(request => request.outcome is :ok)
  expect_read_between(bench, block(30, 49), 0, 90 * second)
}

test "a device that's off for ten minutes is paced, and is read as soon as it's back" {
  var bench = Bench(block(0, 79).map(address => value(address)), line: slow_line)
  _ = bench.run(60 * second)
  bench.equipment.is_off = true
  _ = bench.run(600 * second)
  expect bench.device.map().refused == []

  unanswered = bench.log.filter(request => request.outcome is :timed_out)
  for i in 3..unanswered.size {
    expect unanswered[i].size == 1 and unanswered[i].at >= unanswered[i - 1].at + 5 * second
  }

  bench.equipment.is_off = false
  _ = bench.run_until(30 * minute)
  expect_read_between(bench, block(0, 79), 660 * second, 666 * second)
  expect bench.device.map().refused == []
}

test "on a line that's never idle, a lost reply doesn't wait behind the retries of a block" {
  values = row(60) + [value(500), value(501), value(1000, period: 1)]
  var bench = Bench(values, Equipment { silent_holes: block(0, 59) }, line: slow_line)
  _ = bench.run(each(40, 50, 60, 70) * second)
  bench.equipment.silent_holes.push(500)
  while bench.log.last()?.address != 500 or bench.log.last()?.outcome == :ok { _ = bench.run(1) }

  lost_at = bench.now
  _ = bench.equipment.silent_holes.pop()
  _ = bench.run(2 * second)
  expect_read_between(bench, [500, 501], lost_at, bench.now)
}

test "a value that loses one reply by itself doesn't wait for the search of a block" {
  // The checks after each timeout read the last value, so it's the one before that's lost.
  var bench = Bench(row(120) + [value(1000), value(2000)], line: slow_line)
  _ = bench.run(60 * second)
  bench.equipment.silent_holes = block(0, 119)
  _ = bench.run(3 * second)
  bench.strays = [Stray { address: 1000, outcome: each(:timed_out, :refused) }]
  _ = bench.run(120 * second)

  expect bench.strays.is_empty()
  expect_steady_reads(bench, [1000], since: 60 * second)
}

// Returns equipment that ignores or refuses these addresses.
fn equipment_with_bad_addresses(edit rng: random.Rng, bad: [Int]) -> Equipment {
  if rng.below(2) == 0 { Equipment { silent_holes: bad } } else { Equipment { holes: bad } }
}

// Singling out 125 values takes a minute. Finding where they start and end takes a few seconds.
test "wherever a bad block lies, its neighbors are soon read, and keep being read" (seed: Int) {
  var rng = random.new(seed)
  count = 2 + rng.below(124)
  size = 1 + rng.below(count - 1)
  first = [0, count - size, rng.below(count - size + 1)][rng.below(3)]
  bad = block(first, first + size - 1)
  good = block(0, count - 1).filter(address => not bad.has(address))

  var bench = Bench(row(count), line: slow_line)
  _ = bench.run(rng.below(3) * second)
  failed_at = bench.now
  bench.equipment = equipment_with_bad_addresses(edit rng, bad)
  _ = bench.run(120 * second)

  expect_read_between(bench, good, failed_at, failed_at + 6 * second)
  expect_steady_reads(bench, good, since: failed_at)
}

test "on a line that's never idle, the search of a block still finishes" (seed: Int) {
  var rng = random.new(seed)
  first = rng.below(30)
  bad = block(first, first + rng.below(30))
  values = block(0, 59).map(address => value(address, period: [1, second][rng.below(2)]))
  var bench = Bench(
    values + [value(1000, period: 1)],
    equipment_with_bad_addresses(edit rng, bad),
    line: slow_line,
  )
  _ = bench.run(60 * second)

  is_refused = bench.equipment.silent_holes.is_empty()
  for one in values {
    expect bench.status(one.id)
      == if not bad.has(one.address) { :ok } else if is_refused { :refused } else { :no_answer }
  }

  forbidden = bench.device.map().refused.filter(refusal => refusal.finding is :forbidden)
  expect forbidden.map(refusal => Int(refusal.range.first)) == bench.equipment.holes
}
