import ./bench { Bench, Equipment, second, settings, value, word_at }

test "near values share a request, and far ones don't" {
  var bench = Bench([value(100), value(0), value(1, 2), value(10)])
  expect bench.run(second) == [(0, 11), (100, 1)]
  expect bench.run(second) == [(0, 11), (100, 1)]
}

test "a reading has its own words, and ages from the start of its request" {
  var bench = Bench([value(0), value(100), value(101, 2)])
  expect bench.device.reading(101, 0) == Reading { status: :waiting, words: [], age: none }

  _ = bench.run(second)
  reading = bench.device.reading(101, second)
  expect reading.status == :ok and reading.words == [word_at(101, 1), word_at(102, 1)]
  expect reading.age == second - 2100
}

test "only values that are due are requested" {
  var bench = Bench([value(0), value(5, period: 2 * second)])
  expect bench.run(3 * second) == [(0, 6), (0, 1), (0, 6)]
}

test "a value in a gap is refreshed though it isn't due" {
  var bench = Bench([value(0), value(3, period: 60 * second), value(5)])
  _ = bench.run(3 * second)
  expect bench.age(3) == second
}

test "an unsafe address isn't bridged, and a value on one is never requested" {
  values = [value(0), value(2), value(3, 2), value(5), value(200, 126)]
  var bench = Bench(values, unsafe: [Range { first: 1, last: 1 }, Range { first: 4, last: 4 }])
  expect bench.run(second) == [(0, 1), (2, 1), (5, 1)]
  expect bench.status(3) == :unsafe and bench.status(200) == :oversized
}

test "a value isn't split at the protocol's limit" {
  var bench = Bench([value(0, 124), value(124, 2)])
  expect bench.run(second) == [(0, 124), (124, 2)]
}

test "on a line that can't keep up, every value gets its turn" {
  var bench = Bench([value(0, period: 1), value(100, period: 1), value(200, period: 1)])
  expect bench.run(6 * 2100).map(request => request.0) == [0, 100, 200, 0, 100, 200]
}

test "periods that were missed aren't made up" {
  var bench = Bench([value(0)])
  _ = bench.run(second)
  bench.now += 100 * second
  expect bench.run(second) == [(0, 1)]
}

test "a failed read leaves the last reading, which goes on aging" {
  var bench = Bench([value(0)])
  _ = bench.run(second)
  bench.equipment = Equipment { holes: [0] }
  _ = bench.run(second)
  expect bench.device.reading(0, bench.now).words == [word_at(0, 0)]
  expect bench.age(0) == 2 * second
}

test "a device with nothing to read is never due" {
  var device = Device.new(settings, [], [])
  expect device.poll(0, (_, edit _words) => :ok) == never_due
}

test "a bad setting, time or id is rejected" {
  expect Device.new(Settings { ..settings, request_time: -1 }, [], []) fails :bad_settings
  expect Device.new(Settings { ..settings, address_time: 1 << 40 }, [], []) fails :bad_settings

  expect Device.new(Settings { ..settings, min_retry_wait: 0 }, [], []) fails :bad_settings
  expect Device.new(Settings { ..settings, max_retry_wait: each(0, 1) }, [], []) fails :bad_settings

  var device = Device.new(settings, [value(0)], [])
  _ = device.poll(10, (_, edit _words) => :ok)
  time = each(-1, 9, setup.max_time + 1)
  expect device.poll(time, (_, edit _words) => :ok) fails :bad_time
  expect device.reading(0, time) fails :bad_time
  expect device.reading(1, 10) fails :unknown_id(1)
}

test describe {
  :bad_settings                             => "a setting is out of range"
  :bad_range(2)                             => "the unsafe range at index 2 ends before it starts"
  :bad_value(7)                             => "value 7 has a size or a period that's out of range"
  :duplicate_id(7)                          => "two values have the id 7"
  :overlap(setup.Pair { one: 1, other: 2 }) => "values 1 and 2 share only some of their addresses"
  :unknown_id(7)                            => "no value has the id 7"
  :bad_time                                 => "the time is out of range, or has gone back"
  :bad_bytes                                => "the saved bytes are damaged, or of an unknown version"
}
