// Checks the rules of saving and restoring on generated equipment, tables and histories.

import random
import ./bench { Bench, Request, second, settings, value }
import ./expectations { expect_allowed_requests, expect_true_map, expect_true_readings }
import ./results { Status }
import ./setup { Range, Value }
import ./sites {
  Site, addresses, equipment_for, is_safe, lay_items_over_round, poll_through_faults, settled_bench,
  site_for, some_outcomes,
}
import ./snapshot { Snapshot }
import ./spans { Span }

fn poll_a_while(edit rng: random.Rng, edit bench: Bench) {
  bench.forced = some_outcomes(edit rng, most: 3)
  _ = bench.run(rng.below([second / 10, 12 * second][rng.below(2)]))
  (bench.forced, bench.equipment) = ([], equipment_for(edit rng, 100))
}

test "a restart at any moment keeps the map's findings, and invents nothing" (seed: Int) {
  var rng = random.new(seed)
  site = site_for(edit rng, has_one_period: false)
  var bench = Bench(site.values, site.equipment, site.unsafe), history = List<Request>()
  for _ in 0..8 {
    poll_a_while(edit rng, edit bench)
    expect_true_readings(site, bench)
    history += bench.log

    var map = bench.device.map()
    map.refused.retain(refusal => refusal.finding is not :investigating)
    bench.restart(clock: rng.below(2) * rng.below(1 << 50))
    expect bench.device.map() == map
    expect_true_readings(site, bench)
    expect_true_map(Bench { ..bench, log: history })

    // Nothing more is lost by another, whatever the clock says.
    stored = bench.device.save(bench.now)
    bench.restart(clock: rng.below(1 << 50))
    expect bench.device.save(bench.now) == stored
  }

  expect_allowed_requests(site, history)
}

test "a restored device goes on as if it had learned it all itself" (seed: Int) {
  var rng = random.new(seed)
  var site = site_for(edit rng, has_one_period: true)

  // This value always answers, so the device isn't offline, which wouldn't be saved.
  site.values += [value(2000)]
  var unbroken = settled_bench(edit rng, site)
  while unbroken.poll(unbroken.now.round_up(second)) is not none {}
  _ = unbroken.run_until(unbroken.now.round_up(second))
  var restored = copy unbroken
  restored.restart(clock: rng.below(2) * 1000 * second)

  for _ in 0..130 {
    expect restored.run(second).sorted() == unbroken.run(second).sorted()
  }

  expect restored.device.map() == unbroken.device.map()
}

test "restarts during a fault lose no value that's only served with others" (seed: Int) {
  var rng = random.new(seed)
  site = site_for(edit rng, has_one_period: true)
  var bench = Bench(site.values, unsafe: site.unsafe)
  round = bench.run(second)
  lay_items_over_round(edit rng, edit bench)

  for _ in 0..2 {
    bench.restart()
    poll_through_faults(edit rng, edit bench)
  }

  for _ in 0..40 {
    bench.restart()
    _ = bench.run((2 + rng.below(10)) * second)
  }

  expect bench.run(second) == round and bench.device.map().refused == []
}

fn span_of(one: Value) -> Span {
  Span { start: one.address, end: Int(one.address) + one.size }
}

// Returns the site with some values gone, shortened or added, and with other unsafe addresses.
fn edited(edit rng: random.Rng, site: Site) -> Site {
  var values = site.values.filter(_ => rng.below(10) > 0)
  for edit one in values {
    if rng.below(10) == 0 { one.size = 1 }
  }

  for address in addresses(edit rng, 2, 100) {
    if not values.any(one => one.address <= address < one.address + one.size) {
      values.push(value(address))
    }
  }

  unsafe = addresses(edit rng, 2, 100).map(at => Range { first: u32(at), last: u32(at) })
  Site { ..site, values, unsafe }
}

// A saved request is kept if it's safe, fits the protocol, lies within the range of the values that
// may be requested, and is overlapped by values with the same addresses as before.
fn should_keep(request: Span, before: Site, after: Site, max_size: Int) -> Bool {
  readable = after.values
    .filter(one => one.size <= max_size and is_safe(after, one.address, one.size))
    .map(span_of)
  is_safe(after, request.start, request.size())
    and request.size() <= max_size
    and readable.any(span => span.start <= request.start)
    and readable.any(span => span.end >= request.end)
    and overlapping(before, request) == overlapping(after, request)
}

fn overlapping(site: Site, request: Span) -> Set<Span> {
  Set.of(site.values.map(span_of).filter(span => span.overlaps(request)))
}

fn last_delivery(log: [Request], own: Span) -> Span? {
  request = try log.last_where(one => one.outcome is :ok and one.touches(own.start))
  Span { start: request.address, end: request.address + request.size }
}

fn snapshot_of(bench: Bench) -> Snapshot {
  Snapshot.decode(bench.device.save(bench.now)) else panic("saved bytes are good")
}

test "a change of tables keeps just the requests that the rule says" (seed: Int) {
  var rng = random.new(seed)
  before = site_for(edit rng, has_one_period: false)
  var learned = Bench(before.values, unsafe: before.unsafe)
  for _ in 0..3 { poll_a_while(edit rng, edit learned) }

  for _ in 0..8 {
    after = edited(edit rng, before)
    max_size = if rng.below(3) == 0 { 1 + rng.below(30) } else { Int(settings.max_request_size) }
    var bench = Bench { ..learned, values: after.values, unsafe: after.unsafe }
    bench.line.settings.max_request_size = u16(max_size)
    bench.restart()

    var map = learned.device.map()
    map.refused.retain(refusal => {
      span = refusal.range.span() else never
      delivery = if before.values.map(span_of).has(span) {
        last_delivery(learned.log, span)
      } else {
        none
      }

      refusal.finding is not :investigating
        and [span, delivery else span].all(request => should_keep(request, before, after, max_size))
    })

    limits = map.refused.filter(refusal => refusal.finding is :too_long)
    map.shortest_too_long = limits.map(one => Int(one.range.last) - one.range.first + 1).min()
    expect bench.device.map() == map

    // The map doesn't show the rest, but saving again does.
    kept = snapshot_of(bench)
    silences = kept.silences.items.map(one => one.span)
    expect silences == snapshot_of(learned).silences.items
      .map(one => one.span)
      .filter(span => should_keep(span, before, after, max_size))

    fresh = Bench(after.values, unsafe: after.unsafe, line: bench.line)
    for one in after.values {
      own = span_of(one)
      var delivery = last_delivery(learned.log, own)
      if delivery is some(request) and not should_keep(request, before, after, max_size) {
        delivery = none
      }

      expect kept.values.get(own)?.delivered_by == delivery

      is_refused = map.refused.any(refusal => refusal.range.span() == own)
      expect bench.status(one.id)
        == if silences.has(own) {
          Status.no_answer
        } else if is_refused {
          :refused
        } else {
          fresh.status(one.id)
        }
    }

    _ = bench.run(12 * second)
    expect_allowed_requests(after, bench.log)
    expect bench.log.all(request => request.size <= max_size)
  }
}
