import codec
import random
import ./bench { Bench, Equipment, row, second, settings, slow_line, value }
import ./expectations { expect_allowed_requests, expect_true_readings }
import ./fixtures { bench_with_refused_gaps }
import ./poller { Device }
import ./setup { Range, Settings, max_time }
import ./sites { equipment_for, one_of, site_for, some_outcomes }

fn good_bytes() -> List<u8> {
  bench = bench_with_refused_gaps()
  bench.device.save(bench.now)
}

fn restore(stored: [u8]) -> Device { Device.restore(settings, row(11, step: 2), [], stored, 0) }

fn with_checksum(contents: [u8]) -> List<u8> {
  concat([contents, crc.crc32(0, contents).le_bytes()])
}

test "bytes that are cut short, lengthened or changed in any bit are rejected" {
  var stored = good_bytes()
  _ = restore(stored)
  for size in 0..stored.size { expect restore(stored[..size]) fails :bad_bytes }
  for added in 0..256 { expect restore(stored + [u8(added)]) fails :bad_bytes }
  for at in 0..stored.size {
    for bit in 0..8 {
      stored[at] ^= u8(1) << bit
      expect restore(stored) fails :bad_bytes
      stored[at] ^= u8(1) << bit
    }
  }
}

test "a good checksum doesn't excuse another version, or another length" {
  stored = good_bytes()
  contents = stored[..stored.size - 4]
  expect with_checksum(contents) == stored
  for size in 0..contents.size {
    expect restore(with_checksum(contents[..size])) fails :bad_bytes
  }

  expect restore(with_checksum(contents + [0])) fails :bad_bytes
  for other in [u8(0), 2, 255] {
    expect restore(with_checksum([other] + contents[1..])) fails :bad_bytes
  }
}

test "bad settings, tables and times come before bad bytes" {
  no_wait = Settings { ..settings, min_retry_wait: 0 }
  expect Device.restore(no_wait, [], [], [], -1) fails :bad_settings
  expect Device.restore(settings, [value(7), value(7)], [], [], -1) fails :duplicate_id(7)
  expect Device.restore(settings, [], [Range { first: 1, last: 0 }], [], -1) fails :bad_range(0)
  expect Device.restore(settings, [], [], [], each(-1, max_time + 1)) fails :bad_time
}

test "a device isn't saved before its last poll, or used before it was restored" {
  var device = Device.new(settings, [value(0)], [])
  _ = device.poll(10, (_, edit _words) => :ok)
  expect device.save(each(-1, 9, max_time + 1)) fails :bad_time

  stored = device.save(10)
  expect Device.restore(settings, [value(0)], [], stored, -1) fails :bad_time

  device = Device.restore(settings, [value(0)], [], stored, 5)
  expect device.poll(4, (_, edit _words) => :ok) fails :bad_time
  expect device.reading(0, 4) fails :bad_time
  expect device.save(4) fails :bad_time
  expect device.poll(5, (_, edit _words) => :ok) == 5
}

fn forged_span(edit rng: random.Rng) -> Span {
  start = rng.below(100)
  if rng.below(20) == 0 { return Span { start, end: 1 << 32 } }
  Span { start, end: start + 1 + rng.below([1, 8, 200][rng.below(3)]) }
}

fn forged_time(edit rng: random.Rng) -> Micros { [0, 1, second, max_time][rng.below(4)] }

fn forged_count(edit rng: random.Rng) -> u32 { [u32(0), 1, u32.max_value()][rng.below(3)] }

fn forged_retry(edit rng: random.Rng) -> SavedRetry {
  SavedRetry {
    failing_for: forged_time(edit rng),
    wait_left: forged_time(edit rng) - forged_time(edit rng),
  }
}

fn forged_troubles(edit rng: random.Rng, spans: [Span]) -> SavedTroubles {
  items = List.filled_by(rng.below(20), _ => SavedTrouble {
    span: one_of(edit rng, spans),
    retry: forged_retry(edit rng),
    longest_since: one_of(edit rng, spans),
    was_called_too_long: rng.below(2) == 0,
    parts_to_recheck: List.filled_by(rng.below(8), _ => one_of(edit rng, spans)),
    queued_for: forged_time(edit rng),
    has_passed_recheck: rng.below(2) == 0,
  })

  SavedTroubles { items, longest: one_of(edit rng, spans) }
}

test "bytes that are made to pass for good lead to no crash, bad request or false reading" (
  seed: Int,
) {
  var rng = random.new(seed)
  var site = site_for(edit rng, has_one_period: false)
  if rng.below(4) == 0 {
    site.unsafe.push(Range { first: u32(rng.below(2) * 20), last: 1000 })
  }

  own = site.values.filter_map(one => one.span())
  spans = own + List.filled_by(30, _ => forged_span(edit rng))
  forged = Snapshot {
    values: Map.of(
      own,
      span => (
        span,
        SavedValue { delivered_by: one_of(edit rng, spans), failures: forged_count(edit rng) },
      ),
    ),
    accepted: SpanSet.new(),
    refusals: forged_troubles(edit rng, spans),
    silences: forged_troubles(edit rng, spans),
    fallbacks: Map.of(
      spans.last_items(20),
      span => (
        span,
        SavedFallback { retry: forged_retry(edit rng), failures: forged_count(edit rng) },
      ),
    ),
  }

  var bench = Bench(site.values, site.equipment, site.unsafe)
  late = max_time - 100 * second
  bench.now = rng.below(2) * late
  bench.device = Device.restore(settings, site.values, site.unsafe, forged.encode(), bench.now)
  for _ in 0..3 {
    bench.forced = some_outcomes(edit rng, most: 5)
    _ = bench.run(rng.below(3 * second))
    expect_allowed_requests(site, bench.log)
    expect_true_readings(site, bench)
    _ = bench.device.map()
    bench.equipment = equipment_for(edit rng, 100)
    if rng.below(2) == 0 { bench.now = max_time }
    bench.restart(clock: rng.below(2) * late)
  }
}

test "a byte that's changed under a good checksum is rejected, or does no harm" {
  stored = good_bytes()
  var accepted = 0
  for at in 0..stored.size - 4 {
    for bit in 0..8 {
      var contents = copy stored[..stored.size - 4]
      contents[at] ^= u8(1) << bit
      var bench = Bench(row(11, step: 2), unsafe: [Range { first: 3, last: 3 }], line: slow_line)
      bench.device = Device.restore(
        settings,
        bench.values,
        bench.unsafe,
        with_checksum(contents),
        0,
      ) catch :bad_bytes {
        continue
      }

      accepted += 1
      bench.forced = [:timed_out, :refused]
      _ = bench.run(2 * second)
      expect bench.log.all(
        request => not request.touches(3) and request.address + request.size <= 21
      )
      ranges = bench.device.map().accepted
      for i in 1..ranges.size { expect ranges[i - 1].last + 1 < ranges[i].first }
    }
  }

  expect accepted > 0
}

// A gateway may have these on its disk, so every later version has to read them.
const first_version = """
  0185831d802a813e12587c7882f609bb4ba1073f62f666c0704e9bc0ab95e5e4fc006082987d33851b40d68b031b4001
  7c0182241ff461030282241ff46104031ba0ae8f030082241ff4610400a202241ff461010004026282241ff461040082
  c07010c782987d33851b481090031bb8a334010582f609bb4ba1073f62f666c0704e9bc0ab95e5e4fc006082987d3385
  1b481090031bf80c7c0182241ff461030282241ff46102011b481090030082241ff46104006882241ff461010082816b
  10c782241ff46101000082241ff461020182816b10c782241ff46104000b82241ff461030282816b10c782241ff46103
  020082241ff461040382816b10c782241ff46104000cc5a1186a
  """

test "bytes of the first version are restored, on any processor" {
  var bench = Bench(row(4), line: slow_line)
  _ = bench.run(second)
  bench.equipment = Equipment { holes: [1], silent_holes: [3] }
  _ = bench.run(60 * second)

  stored = codec.from_hex(first_version.replace("\n", "")) else panic("it's hex")
  device = Device.restore(slow_line.settings, row(4), [], stored, 0)
  expect device.map() == bench.device.map() and device.save(0) == bench.device.save(bench.now)
}

// These are from when a boundary that was called too long showed a limit, here of 3.
const limit_by_word_alone = """
  0185831d802a813e12587c7882f609bb4b6082241ff4610200a202241ff461030008076082f609bb4ba1073f62f666c0
  704e9bc0ab95e5e4fc016082987d33851b582593031ba8ec4b0182241ff461020082241ff46103001b589c2301018224
  1ff46102006682241ff461020082816b10c782241ff46102000082241ff461030282816b10c782241ff4610302008224
  1ff461080782816b10c782241ff4610807001bdbc0cc
  """

test "a limit that was saved on the device's word alone is restored as a boundary" {
  equipment = Equipment { bank_starts: [2], blames_length_for_banks: true }
  var bench = Bench([value(0, 2), value(2), value(7)], equipment, line: slow_line)
  stored = codec.from_hex(limit_by_word_alone.replace("\n", "")) else panic("it's hex")
  bench.device = Device.restore(slow_line.settings, bench.values, [], stored, 0)

  map = bench.device.map()
  expect map.refused.map(one => (one.range, one.finding))
    == [(Range { first: 0, last: 2 }, :not_together)]
  expect map.shortest_too_long is none
  expect bench.run(second) == [(0, 2), (2, 6)]
}
