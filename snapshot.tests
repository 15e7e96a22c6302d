import ./bench { Bench, Equipment, odd_addresses, row, second, settings, slow_line, value }
import ./poller { Device }
import ./setup { Range, Settings, max_time }

fn good_bytes() -> List<u8> {
  var bench = Bench(row(11, step: 2), Equipment { holes: odd_addresses(10) }, line: slow_line)
  _ = bench.run(7200 * second)
  bench.device.save(bench.now)
}

fn restore(stored: [u8]) -> Device { Device.restore(settings, row(11, step: 2), [], stored, 0) }

fn with_checksum(contents: [u8]) -> List<u8> {
  concat([contents, crc.crc32(0, contents).le_bytes()])
}

test "bytes that are cut short, lengthened or changed in any bit are rejected" {
  var stored = good_bytes()
  _ = restore(stored)
  for size in 0..stored.size { expect restore(stored[..size]) fails :bad_bytes }
  for added in 0..256 { expect restore(stored + [u8(added)]) fails :bad_bytes }
  for at in 0..stored.size {
    for bit in 0..8 {
      stored[at] ^= u8(1) << bit
      expect restore(stored) fails :bad_bytes
      stored[at] ^= u8(1) << bit
    }
  }
}

test "a good checksum doesn't excuse another version, or another length" {
  stored = good_bytes()
  contents = stored[..stored.size - 4]
  expect with_checksum(contents) == stored
  for size in 0..contents.size {
    expect restore(with_checksum(contents[..size])) fails :bad_bytes
  }

  expect restore(with_checksum(contents + [0])) fails :bad_bytes
  for other in [u8(0), 2, 255] {
    expect restore(with_checksum([other] + contents[1..])) fails :bad_bytes
  }
}

test "bad settings, tables and times come before bad bytes" {
  no_wait = Settings { ..settings, min_retry_wait: 0 }
  expect Device.restore(no_wait, [], [], [], -1) fails :bad_settings
  expect Device.restore(settings, [value(7), value(7)], [], [], -1) fails :duplicate_id(7)
  expect Device.restore(settings, [], [Range { first: 1, last: 0 }], [], -1) fails :bad_range(0)
  expect Device.restore(settings, [], [], [], each(-1, max_time + 1)) fails :bad_time
}

test "a device isn't saved before its last poll, or used before it was restored" {
  var device = Device.new(settings, [value(0)], [])
  _ = device.poll(10, (_, edit _words) => :ok)
  expect device.save(each(-1, 9, max_time + 1)) fails :bad_time

  stored = device.save(10)
  expect Device.restore(settings, [value(0)], [], stored, -1) fails :bad_time

  device = Device.restore(settings, [value(0)], [], stored, 5)
  expect device.poll(4, (_, edit _words) => :ok) fails :bad_time
  expect device.reading(0, 4) fails :bad_time
  expect device.save(4) fails :bad_time
  expect device.poll(5, (_, edit _words) => :ok) == 5
}
