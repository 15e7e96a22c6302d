// Asking for a value now.

import ./bench { Bench, Equipment, Item, forbidden, minute, row, second, slow_line, value, word_at }
import ./fixtures { bench_in_mid_wait, retry_times }
import ./results { Reading }
import ./setup { Range, Value }

fn once_a_minute(addresses: [Int]) -> List<Value> {
  addresses.map(address => value(address, period: minute))
}

fn bench_at_ten_seconds(values: [Value]) -> Bench {
  var bench = Bench(values, line: slow_line)
  _ = bench.run(10 * second)
  bench
}

fn ten_values() -> List<Value> { once_a_minute(List.filled_by(10, address => address)) }

test "an asked value is read by the next poll, and then keeps to its period" {
  var bench = bench_at_ten_seconds(ten_values())
  bench.ask(List.filled(each(1, 3), 4))
  expect bench.device.reading(4, bench.now)
    == Reading { status: :ok, words: [word_at(4, 0)], age: 10 * second }

  expect bench.run(second) == [(4, 1)]
  for id in 0..10 {
    expect bench.age(id) == if id == 4 { second } else { 11 * second }
  }

  expect bench.run(49 * second) == [] and bench.run(1) == [(0, 10)]
}

test "the oldest ask goes first, and asked values share requests" {
  twin = Value { ..value(500, period: minute), id: 501 }
  var bench = bench_at_ten_seconds(once_a_minute([0, 1, 2, 500, 1000]) + [twin])
  bench.ask([1000, 2, 0, 500, 501, 1000])
  expect bench.run(50 * second) == [(1000, 1), (0, 3), (500, 1)]
}

test "an ask goes ahead of a round, and adds nothing to it" {
  var bench = bench_at_ten_seconds(List.filled_by(100, i => value(200 * i, period: 10 * second)))
  bench.ask([19_800])
  expect bench.run(10 * second) == [(19_800, 1)] + List.filled_by(99, i => (200 * i, 1))
  expect bench.read_times(19_800, since: 10 * second) == [10 * second]
}

test "an asked value is grouped with values that are due anyway" {
  var bench = bench_at_ten_seconds([value(0), value(500), value(503, period: minute)])
  bench.ask([503])
  expect bench.run(second) == [(500, 4), (0, 1)]
}

test "a repaired value doesn't wait for its retry" {
  var (bench, status) = bench_in_mid_wait()
  bench.equipment = Equipment {}
  bench.ask([1])
  expect bench.status(1) == status
  expect bench.run(1) == [(1, 1)]
  expect bench.status(1) == :ok and bench.device.map().refused == []

  _ = bench.run_until(bench.now.round_up(second))
  expect bench.run(second) == [(0, 3)]
}

test "an ask for a value that still fails counts as its retry" {
  var (bench, status) = bench_in_mid_wait()
  asked_at = bench.now
  bench.log = []
  bench.ask([1])
  _ = bench.run(700 * second)
  expect retry_times(bench, since: asked_at) == [0, 600] and bench.failures() == 2
  expect bench.status(1) == status

  for id in [0, 2] {
    seconds = Set.of(bench.read_times(id).map(time => time / second))
    for each_second in asked_at / second + 1..bench.now / second { expect seconds.has(each_second) }
  }
}

test "asks aren't saved" {
  var bench = bench_in_mid_wait().0
  stored = bench.device.save(bench.now)
  bench.ask([1])
  expect bench.device.save(bench.now) == stored

  bench.restart()
  _ = bench.run(600 * second)
  expect retry_times(bench) == [500]
}

test "an ask goes ahead of a search, which still finishes" {
  var bench = Bench(row(100) + [value(1000, period: 600 * second)], line: slow_line)
  _ = bench.run(minute)
  bench.equipment.holes = List.filled_by(100, address => address)
  _ = bench.run(second)
  expect bench.device.map().refused.any(refusal => refusal.finding is :investigating)

  bench.ask([1000])
  expect bench.run(1) == [(1000, 1)] and bench.age(1000) == 27_000
  _ = bench.run_until(2 * minute)
  expect bench.device.map().refused == bench.equipment.holes.map(forbidden)
}

test "asked values stay due if their request fails" {
  var bench = bench_at_ten_seconds(once_a_minute([0, 1, 2]))
  bench.equipment.holes = [1]
  bench.ask([0, 2])
  expect bench.run(second).first() == (0, 3) and bench.failures(since: 10 * second) > 0
  for id in [0, 2] { expect bench.age(id) is some(age) and age < second }
}

test "an unknown id is rejected, and changes nothing" {
  var bench = bench_at_ten_seconds(ten_values())
  expect bench.device.ask(10) fails :unknown_id(10)
  expect bench.run(50 * second) == [] and bench.run(1) == [(0, 10)]
}

test "a request from before an ask doesn't meet it, even if the clock hasn't moved" {
  var bench = bench_at_ten_seconds(ten_values())
  for _ in 0..3 {
    bench.now = 10 * second
    bench.ask([4])
    expect bench.run(1) == [(4, 1)]
  }
}

test "a coarse clock that has been counted on for an ask mustn't go back" {
  var bench = Bench(once_a_minute([0, 1, 2]), line: slow_line)
  expect bench.run(1) == [(0, 3)]
  bench.now = 0
  expect bench.poll(0) is none

  bench.ask([1])
  bench.now = 1
  expect bench.run(1) == [(1, 1)]

  var requests = 0
  expect bench.device.poll(0, (_, edit _words) => {
    requests += 1
    :ok
  }) fails :bad_time

  expect requests == 0
  expect bench.device.poll(1, (_, edit _words) => :ok) == minute
  bench.now = 1
  expect bench.age(0) == 1 and bench.age(1) == 0 and bench.age(2) == 1
}

test "an unsafe or oversized value isn't requested for an ask, and holds up no other" {
  values = once_a_minute([0, 1]) + [value(200, 126)]
  var bench = Bench(values, unsafe: [Range { first: 1, last: 1 }])
  _ = bench.run(second)
  bench.ask([1, 200, 0])
  expect bench.run(second) == [(0, 1)]
  expect bench.status(1) == :unsafe and bench.status(200) == :oversized
}

test "asks for ignored values don't take a working device offline" {
  var bench = bench_at_ten_seconds([value(0)] + once_a_minute([500, 1000, 1500]))
  bench.equipment.silent_holes = [500, 1000, 1500]
  bench.ask([500, 1000, 1500])
  expect bench.run(3 * 227_000).map(request => request.0) == [500, 0, 1000, 0, 1500, 0]
  expect bench.status(0) == :ok
}

test "asks don't let a device that's off hog the line" {
  var plain = bench_at_ten_seconds(row(10, step: 200))
  plain.equipment.is_off = true
  _ = plain.run(second)
  var asking = copy plain
  for step in 0..600 {
    asking.ask([200 * (step % 10)])
    expect asking.run(second / 10) == plain.run(second / 10)
  }
}

test "an ask outlasts an outage, and goes first once a check is answered" {
  var bench = Bench(row(10, step: 200), Equipment { holes: [600] }, line: slow_line)
  _ = bench.run(10 * minute)
  bench.equipment = Equipment { is_off: true }
  _ = bench.run(2 * second)
  bench.ask([600])
  bench.equipment = Equipment {}
  expect bench.run(5 * second).get(1) == (600, 1) and bench.status(600) == :ok
}

test "asks that are made during an outage keep their order, ahead of one that a timeout met" {
  var bench = bench_at_ten_seconds(List.filled_by(10, i => value(200 * i, period: 10 * minute)))
  bench.equipment.is_off = true
  bench.ask([0])
  _ = bench.run_until(20 * second)
  bench.ask([1400, 600, 1000])
  _ = bench.run_until(100 * second)

  bench.equipment.is_off = false
  requests = bench.run_until(110 * second)
  expect requests[0].1 == 1 and requests[1..] == [(1400, 1), (600, 1), (1000, 1), (0, 1)]
}

// The device is switched off at 3,700 s, and the value at 1 is asked for at 3,710 s. This returns
// at 3,740 s, with the device still off.
fn bench_asked_while_off(values: [Value], equipment: Equipment) -> Bench {
  var bench = Bench(values, equipment, line: slow_line)
  _ = bench.run(3700 * second)
  bench.equipment.is_off = true
  _ = bench.run_until(3710 * second)
  bench.ask([1])
  _ = bench.run_until(3740 * second)
  bench
}

test "a device that goes offline after an ask is checked, though nothing is due" {
  values = [0, 1, 2].map(address => value(address, period: 10 * minute))
  var bench = bench_asked_while_off(values, Equipment { silent_holes: [1] })
  bench.equipment.is_off = false
  _ = bench.run_until(3751 * second)
  expect bench.status(0) == :ok and bench.status(2) == :ok

  requests = bench.log.filter(request => request.at >= 3710 * second)
  answered = requests.find_where(request => request.outcome is :ok) else panic("none was answered")
  expect requests[0].at == 3710 * second
  for i in 1..=answered { expect requests[i].at <= requests[i - 1].at + 5 * second }
}

test "a value that's asked for while its device is off for a repair is read once it's back" {
  var bench = bench_asked_while_off(row(3), Equipment { holes: [1] })
  checks = bench.log.filter(request => request.at >= 3701 * second)
  for i in 1..checks.size { expect checks[i].at >= checks[i - 1].at + 5 * second }

  bench.equipment = Equipment {}
  _ = bench.run_until(3746 * second)
  expect not bench.read_times(1).is_empty()
}

test "if the repair didn't work, that ask costs one request" {
  var bench = bench_asked_while_off(row(3), Equipment { holes: [1] })
  bench.equipment.is_off = false
  _ = bench.run_until(3800 * second)
  expect bench.log.count(request => request.at >= 3740 * second and request.touches(1)) == 1
  expect bench.status(1) == :refused
}

test "a value that's only served with others is read by its fallback after an ask" {
  var bench = bench_at_ten_seconds(once_a_minute([0, 1, 2]))
  bench.equipment.items = [Item { address: 0, size: 3 }]
  bench.ask([1])
  expect bench.run(6 * second) == [(1, 1), (1, 1), (0, 3)]
  expect bench.all_have(:ok) and bench.device.map().refused == []
}

fn keep_asking(edit bench: Bench, ids: [Int], duration: Int) {
  end = bench.now + duration
  while bench.now < end {
    bench.ask(ids)
    _ = bench.poll(end)
  }
}

test "a gateway that never stops asking doesn't stop the other values" {
  equipment = each(Equipment {}, Equipment { holes: [0] }, Equipment { silent_holes: [0] })
  var bench = Bench(row(4, step: 200), equipment, line: slow_line)
  _ = bench.run(10 * second)
  keep_asking(edit bench, each<List<Int>>([0], [0, 200]), minute)

  for id in [200, 400, 600] {
    seconds = Set.of(bench.read_times(id).map(time => time / second))
    for each_second in 12..70 { expect seconds.has(each_second) }
  }
}

test "asking for an ignored value after each check doesn't stop the other values" {
  var bench = Bench(row(3, step: 200), Equipment { silent_holes: [0] }, line: slow_line)
  _ = bench.run(10 * second)
  while bench.now < minute {
    if bench.log.last()?.outcome == :ok { bench.ask([0]) }
    _ = bench.poll(minute)
  }

  for id in [200, 400] { expect bench.longest_wait(id) < 3 * second }
}

test "asking until a refused value is read doesn't stop its fallback" {
  var bench = bench_at_ten_seconds(once_a_minute([0, 1, 2]))
  bench.equipment.items = [Item { address: 0, size: 3 }]
  keep_asking(edit bench, [1], 6 * second)
  expect bench.read_times(1, since: 10 * second).size == 1
}

test "asks share the line only from the shortest period on, and until they let up" {
  var bench = bench_at_ten_seconds(row(100, step: 200))
  for _ in 0..2 {
    bench.log = []
    keep_asking(edit bench, [19_800], 44 * 27_000)
    expect bench.log.map(request => request.address == 19_800)
      == List.filled(39, true) + [false, true, false, true, false]

    // One poll meets the last ask, and the next finds none.
    _ = bench.run(2 * 27_000)
  }
}

test "asks that were made together all go first, however long they take" {
  var bench = bench_at_ten_seconds([value(0, period: 1)] + row(101, step: 200)[1..])
  asked = List.filled_by(100, i => 20_000 - 200 * i)
  bench.ask(asked)
  expect bench.run(100 * 27_000).map(request => request.0) == asked
}
