// Times good values while several faults are searched at once: two bad blocks, each of which is
// ignored or refused, in a table that may have gaps, long values and a length limit. Or one
// long search, during which a good value elsewhere loses some replies.

import random
import ./bench { Bench, Equipment, Stray, second, slow_line, value }
import ./results { Outcome, Status }
import ./setup { Value }
import ./sites { Shape, table_for }

// Returns up to 100 values, in order of address.
fn long_table(edit rng: random.Rng) -> List<Value> {
  is_row = rng.below(3) == 0
  shape = if is_row { Shape {} } else { Shape { gaps: [0, 0, 0, 1, 3, 10], sizes: [1, 2, 3, 4] } }
  count = 3 + rng.below(98)
  table_for(edit rng, count, shape)
}

fn sound_equipment(edit rng: random.Rng) -> Equipment {
  match rng.below(3) {
    0 => Equipment { max_size: 8 + rng.below(60), says_too_long: rng.below(2) == 0 }
    1 => Equipment { silent_above: 8 + rng.below(60) }
    else => Equipment {}
  }
}

// Spoils up to half of the values, and the gaps between them.
fn add_bad_block(edit rng: random.Rng, values: [Value], edit equipment: Equipment) {
  first = rng.below(values.size)
  last = values[min(values.size - 1, first + rng.below(values.size / 2))]
  edit bad = if rng.below(2) == 0 { equipment.holes } else { equipment.silent_holes }
  for address in Int(values[first].address)..last.address + last.size { bad.push(address) }
}

// Counts the requests of a round on a sound device. Every gap in these tables is worth bridging.
fn requests_per_round(values: [Value], sound: Equipment) -> Int {
  var count = 1, start = Int(values[0].address)
  for one in values {
    if sound.answer(start, one.address + one.size - start) is not :ok {
      (count, start) = (count + 1, one.address)
    }
  }

  count
}

// Polls until something is read, and returns when the device was last offline, or else the time at
// the start. It's offline if its first checks fall in ignored blocks, and finding it again may take
// two checks for each value.
fn run_until_read(edit bench: Bench, value_count: Int) -> Int {
  deadline = bench.now + (2 * value_count + 12) * slow_line.settings.min_retry_wait
  var since = bench.now, timeouts = 0, next = bench.log.size
  loop {
    while next == bench.log.size {
      expect bench.now < deadline
      _ = bench.run(second)
    }

    request = bench.log[next]
    if timeouts >= 3 { since = request.at }
    if request.outcome is :ok { return since }
    timeouts = if request.outcome is :timed_out { timeouts + 1 } else { 0 }
    next += 1
  }
}

// A time for which a value went unread, and how many failed requests it was in meanwhile.
data Wait { time: Int, failures: Int }

fn waits_of(bench: Bench, address: Int, since: Int) -> List<Wait> {
  var waits = List<Wait>(), read_at = since, failures = 0
  for request in bench.log {
    if not request.touches(address) { continue }
    if request.outcome is :ok {
      if request.at >= since { waits.push(Wait { time: request.at - read_at, failures }) }
      (read_at, failures) = (max(request.at, since), 0)
    } else {
      failures += 1
    }
  }

  waits + [Wait { time: bench.now - read_at, failures }]
}

fn final_status(equipment: Equipment, one: Value) -> Status {
  match equipment.answer(one.address, one.size) {
    :ok => :ok
    :refused | :too_long => :refused
    :timed_out | :failed => :no_answer
  }
}

// No turn takes longer than a request for 125 addresses. A timeout and its check take a bit less.
const longest_turn = 275_000

// Two blocks have four edges, and it takes up to seven halvings to find each.
const turns_to_find_edges = 4 * 7

test "beside two bad blocks and a length limit, good values keep being read" (seed: Int) {
  expect_reads_through_search(seed)
}

test "a value that was caught by the length limit just before the blocks went bad is found" {
  expect_reads_through_search(7680)
}

test "a few good values are read once a device that seemed to be off has been found" {
  expect_reads_through_search(each(21_134, 67_197))
}

test "a value between the blocks is found though long reads take many of the turns" {
  expect_reads_through_search(35_958)
}

test "a block that goes bad during the search for a limit isn't taken for a very short one" {
  expect_reads_through_search(each(73_848, 115_807, 191_099, 211_165, 220_228))
}

fn expect_reads_through_search(seed: Int) {
  var rng = random.new(seed)
  values = long_table(edit rng)
  var bench = Bench(values, sound_equipment(edit rng), line: slow_line)
  round = requests_per_round(values, bench.equipment)
  _ = bench.run([0, 1, 30][rng.below(3)] * second)

  for _ in 0..2 { add_bad_block(edit rng, values, edit bench.equipment) }
  bad = values.filter(one => final_status(bench.equipment, one) is not :ok)
  if bad.size == values.size { return }

  since = run_until_read(edit bench, values.size)
  _ = bench.run(120 * second)

  // The search takes every other turn, and each block splits a request or two.
  turns_per_round = 2 * (round + 4)
  for one in values {
    if bad.has(one) { continue }

    // A value between the blocks may wait for all the halvings. That's two failures for each bad
    // value, and a routine read may follow each.
    is_between = bad[0].address < one.address < bad[bad.size - 1].address
    turns_to_find = turns_to_find_edges + if is_between { 4 * bad.size } else { 0 }
    for wait in waits_of(bench, one.address, since) {
      turns = turns_per_round + if wait.failures > 0 { turns_to_find } else { 0 }
      expect wait.time <= one.period + turns * longest_turn
    }
  }

  for one in values {
    expect bench.status(one.id) == final_status(bench.equipment, one)
  }

  expect bench.device.map().refused.all(refusal => refusal.finding is not :investigating)
}

// A long table whose search takes hundreds of turns.
type BadPart = block | scattered_values | gaps

test "whatever is being searched, a good value that loses replies is soon asked for again" (
  seed: Int,
) {
  var rng = random.new(seed)
  part = BadPart.all[rng.below(BadPart.all.size)]
  step = match part {
    :block => 1
    :scattered_values => 20
    :gaps => 2
  }

  addresses = List.filled_by(60 + rng.below(100), i => 1000 + i * step)
  bad = addresses.map(address => if part is :gaps { address + 1 } else { address })
  equipment = if rng.below(2) == 0 {
    Equipment { silent_holes: bad }
  } else {
    Equipment { holes: bad }
  }

  // The unlucky value may share its request.
  unlucky = 5000
  good = [0, 6000, unlucky, unlucky + 1].first_items(3 + rng.below(2))
  var bench = Bench((addresses + good).map(address => value(address)), equipment, line: slow_line)
  while bench.status(unlucky) is :waiting { _ = bench.run(second) }
  _ = bench.run(rng.below(20 * second))

  // After a second loss, it would look no better than bad values that are each asked for alone.
  losses = if part is :scattered_values { 1 } else { 1 + rng.below(3) }
  bench.strays = List.filled_by(losses, _ => {
    Stray { address: unlucky, outcome: [Outcome.timed_out, :failed, :refused][rng.below(3)] }
  })

  earlier = bench.log.size
  _ = bench.run(40 * second)
  expect bench.strays.is_empty() and bench.status(unlucky) == :ok

  // A first failure is repeated at once, and a later one after as long as it has been failing.
  requests = bench.log[earlier..].filter(request => request.touches(unlucky))
  var failing_since: Int? = none
  for i, request in requests {
    if request.outcome is :ok {
      failing_since = none
      continue
    }

    rest = match failing_since {
      some(time) => max(slow_line.settings.min_retry_wait, request.at - time)
      none => 0
    }

    expect requests[i + 1].at <= request.at + rest + 12 * longest_turn
    failing_since = failing_since else request.at
  }
}
