// Generates tables, equipment and faults. Some tests pin the seed of an old bug, so a change to
// what these draw, or in what order, would leave those testing something else.

import random
import ./bench { Bench, Equipment, Item, second, value }
import ./results { Outcome }
import ./setup { Range, Value }

pub data Site { values: List<Value>, unsafe: List<Range>, equipment: Equipment }

// It draws nothing if there's just one choice.
pub fn one_of<T: Copy>(edit rng: random.Rng, choices: [T]) -> T {
  if choices.size == 1 { choices[0] } else { choices[rng.below(choices.size)] }
}

pub fn addresses(edit rng: random.Rng, most: Int, end: Int) -> List<Int> {
  List.filled_by(rng.below(most + 1), _ => rng.below(end))
}

pub fn some_outcomes(edit rng: random.Rng, most: Int) -> List<Outcome> {
  List.filled_by(rng.below(most + 1), _ => one_of(edit rng, Outcome.all))
}

pub fn some_failures(edit rng: random.Rng, least: Int, most: Int) -> List<Outcome> {
  failures = Outcome.all.filter(outcome => outcome is not :ok)
  List.filled_by(least + rng.below(most - least + 1), _ => one_of(edit rng, failures))
}

pub fn equipment_for(edit rng: random.Rng, end: Int) -> Equipment {
  Equipment {
    holes: addresses(edit rng, 5, end),
    bank_starts: addresses(edit rng, 2, end),
    max_size: if rng.below(2) == 0 { 125 } else { 1 + rng.below(40) },
    says_too_long: rng.below(2) == 0,
    silent_holes: addresses(edit rng, 2, end),
    silent_above: if rng.below(4) > 0 { 125 } else { 1 + rng.below(40) },
  }
}

// What each value of a table is drawn from. A choice that's repeated is that much likelier.
pub data Shape { gaps: List<Int> = [0], sizes: List<u16> = [1], periods: List<Int> = [second] }

// The values are in order of address.
pub fn table_for(edit rng: random.Rng, count: Int, shape: Shape) -> List<Value> {
  var values = List<Value>()
  for _ in 0..count {
    address = end_of(values) + one_of(edit rng, shape.gaps)
    size = one_of(edit rng, shape.sizes)
    values.push(value(address, size, one_of(edit rng, shape.periods)))
  }

  values
}

fn end_of(table: [Value]) -> Int {
  last = table.last() else return 0
  Int(last.address) + last.size
}

pub fn site_for(edit rng: random.Rng, has_one_period: Bool) -> Site {
  var shape = Shape { gaps: [0, 0, 0, 1, 3, 12, 30], sizes: [1, 2, 3, 4] }
  if not has_one_period { shape.periods = [second, 2 * second, 3 * second] }

  count = 1 + rng.below(16)
  values = table_for(edit rng, count, shape)
  end = end_of(values)
  unsafe = addresses(edit rng, 2, end).map(at => Range { first: u32(at), last: u32(at + at % 3) })
  Site { values, unsafe, equipment: equipment_for(edit rng, end) }
}

pub fn is_safe(site: Site, address: Int, size: Int) -> Bool {
  site.unsafe.all(range => range.last < address or address + size <= range.first)
}

// Polls other equipment that also answers at random, and then the site's own for long enough to
// have retried everything and learned it.
pub fn settled_bench(edit rng: random.Rng, site: Site) -> Bench {
  var bench = Bench(site.values, equipment_for(edit rng, 100), site.unsafe)
  bench.forced = some_outcomes(edit rng, most: 29)
  _ = bench.run(rng.below(2) * 6 * second)

  (bench.forced, bench.equipment) = ([], site.equipment)
  _ = bench.run_until(120 * second)
  bench
}

// Returns items that each join a run of the values, with the gaps between them.
pub fn items_for(edit rng: random.Rng, values: [Value]) -> List<Item> {
  most = [2, 4, values.size][rng.below(3)]
  var items = List<Item>(), first = 0
  while first < values.size {
    last = min(first + rng.below(most), values.size - 1)
    address = Int(values[first].address)
    items.push(Item { address, size: values[last].address + values[last].size - address })
    first = last + 1
  }

  items
}

// Gives the equipment items that none of the requests so far has cut.
pub fn lay_items_over_round(edit rng: random.Rng, edit bench: Bench) {
  for request in bench.log {
    held = bench.values.filter(one => request.touches(one.address))
    bench.equipment.items += items_for(edit rng, held)
  }
}

// Polls through some faults of any kind, and then puts the equipment back as it was.
pub fn poll_through_faults(edit rng: random.Rng, edit bench: Bench) {
  sound = copy bench.equipment
  for _ in 0..=rng.below(3) {
    bench.equipment = sound
    start = rng.below(2) * rng.below(60)
    bad = List.filled_by(1 + rng.below(60), i => start + i)
    match rng.below(6) {
      0 => bench.equipment.holes += bad
      1 => bench.equipment.silent_holes += bad
      2 => bench.equipment.is_off = true
      3 => bench.equipment.max_size = min(sound.max_size, rng.below(2) * rng.below(20))
      else => bench.forced = some_failures(edit rng, least: 1, most: 4)
    }

    _ = bench.run((1 + rng.below(30)) * second)
  }

  (bench.forced, bench.equipment) = ([], sound)
}
