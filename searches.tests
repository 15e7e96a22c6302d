// Times good values while several faults are searched at once: two bad blocks, each of which is
// ignored or refused, in a table that may have gaps, long values and a length limit.

import random
import ./bench { Bench, Equipment, second, slow_line, value }
import ./poller { Status }
import ./setup { Value }

// Returns up to 100 values, in order of address.
fn table_for(edit rng: random.Rng) -> List<Value> {
  is_row = rng.below(3) == 0
  var values = List<Value>(), end = 0
  for _ in 0..3 + rng.below(98) {
    address = end + if is_row { 0 } else { [0, 0, 0, 1, 3, 10][rng.below(6)] }
    size = if is_row { 1 } else { 1 + rng.below(4) }
    values.push(value(address, u16(size)))
    end = address + size
  }

  values
}

fn sound_equipment(edit rng: random.Rng) -> Equipment {
  match rng.below(3) {
    0 => Equipment { max_size: 8 + rng.below(60), says_too_long: rng.below(2) == 0 }
    1 => Equipment { silent_above: 8 + rng.below(60) }
    else => Equipment {}
  }
}

// Spoils up to half of the values, and the gaps between them.
fn add_bad_block(edit rng: random.Rng, values: [Value], edit equipment: Equipment) {
  first = rng.below(values.size)
  last = values[min(values.size - 1, first + rng.below(values.size / 2))]
  edit bad = if rng.below(2) == 0 { equipment.holes } else { equipment.silent_holes }
  for address in Int(values[first].address)..last.address + last.size { bad.push(address) }
}

// Counts the requests of a round on a sound device. Every gap in these tables is worth bridging.
fn requests_per_round(values: [Value], sound: Equipment) -> Int {
  var count = 1, start = Int(values[0].address)
  for one in values {
    if sound.answer(start, one.address + one.size - start) is not :ok {
      (count, start) = (count + 1, one.address)
    }
  }

  count
}

// If both of its first checks fall in ignored blocks, a device counts as offline. How soon it's
// found again is tested in rules.tests, so the waits here are timed from then.
fn online_since(bench: Bench, failed_at: Int) -> Int {
  var since = failed_at, timeouts = 0
  for request in bench.log {
    if request.at < failed_at { continue }
    if timeouts >= 3 { since = request.at }
    if request.outcome is :ok { break }
    timeouts = if request.outcome is :timed_out { timeouts + 1 } else { 0 }
  }

  since
}

// A time for which a value went unread, and how many failed requests it was in meanwhile.
data Wait { time: Int, failures: Int }

fn waits_of(bench: Bench, address: Int, since: Int) -> List<Wait> {
  var waits = List<Wait>(), read_at = since, failures = 0
  for request in bench.log {
    if request.at < since or not request.touches(address) { continue }
    if request.outcome is :ok {
      waits.push(Wait { time: request.at - read_at, failures })
      (read_at, failures) = (request.at, 0)
    } else {
      failures += 1
    }
  }

  waits + [Wait { time: bench.now - read_at, failures }]
}

fn final_status(equipment: Equipment, one: Value) -> Status {
  match equipment.answer(one.address, one.size) {
    :ok => :ok
    :refused | :too_long => :refused
    :timed_out | :failed => :no_answer
  }
}

// No turn takes longer than a request for 125 addresses. A timeout and its check take a bit less.
const longest_turn = 275_000

// Two blocks have four edges, and it takes up to seven halvings to find each.
const turns_to_find_edges = 4 * 7

test "beside two bad blocks and a length limit, good values keep being read" (seed: Int) {
  var rng = random.new(seed)
  values = table_for(edit rng)
  var bench = Bench(values, sound_equipment(edit rng), line: slow_line)
  round = requests_per_round(values, bench.equipment)
  _ = bench.run([0, 1, 30][rng.below(3)] * second)

  failed_at = bench.now
  for _ in 0..2 { add_bad_block(edit rng, values, edit bench.equipment) }
  _ = bench.run(120 * second)

  bad = values.filter(one => final_status(bench.equipment, one) is not :ok)
  since = online_since(bench, failed_at)
  if bad.size < values.size { _ = bench.run(since - failed_at) }

  // The search takes every other turn, and each block splits a request or two.
  turns_per_round = 2 * (round + 4)
  for one in values {
    if bad.has(one) { continue }

    // A value between the blocks may wait until each bad one has failed in a pair and by itself.
    is_between = bad[0].address < one.address < bad[bad.size - 1].address
    turns_to_find = turns_to_find_edges + if is_between { 2 * bad.size } else { 0 }
    for wait in waits_of(bench, one.address, since) {
      turns = turns_per_round + if wait.failures > 0 { turns_to_find } else { 0 }
      expect wait.time <= one.period + turns * longest_turn
    }
  }

  if bad.size == values.size { return }

  for one in values {
    expect bench.status(one.id) == final_status(bench.equipment, one)
  }

  expect bench.device.map().refused.all(refusal => refusal.finding is not :investigating)
}
