// A test bench: a simulated device on a simulated line, with a gateway that polls it.

import ./poller { Device }
import ./results { Outcome, Status }
import ./setup { Range, Settings, Value }
import ./survey { Refusal }

pub const second = 1_000_000
pub const minute = 60 * second
pub const hour = 60 * minute

// A request takes as long as twenty addresses.
pub const settings = Settings {
  max_request_size: 125,
  request_time: 2000,
  address_time: 100,
  min_retry_wait: 5 * second,
  max_retry_wait: 60 * second,
}

// What the gateway is told, and how long a failure takes. A refusal with no time of its own takes
// as long as a success.
pub data Line {
  settings: Settings,
  timeout: Int,
  refusal_time: Int? = none,
  // How long other devices have the line after each request.
  time_for_others: Int = 0,
}

pub const fast_line = Line { settings, timeout: 50_000 }

// On this one, a search takes many periods.
pub const slow_line = Line {
  settings: Settings {
    ..settings,
    request_time: 25_000,
    address_time: 2000,
    max_retry_wait: 600 * second,
  },
  timeout: 200_000,
  refusal_time: 25_000,
}

fn Line.time_for(self, request: Request) -> Int {
  if request.outcome is :timed_out { return @timeout }
  if request.outcome is :refused | :too_long and @refusal_time is some(time) { return time }
  @settings.request_time + request.size * @settings.address_time
}

// Tests use a value's address as its id.
pub fn value(address: Int, size: u16 = 1, period: Int = second) -> Value {
  Value { id: u32(address), address: u32(address), size, period }
}

pub data Request { address: Int, size: Int, at: Int, outcome: Outcome }

pub fn Request.touches(self, address: Int) -> Bool { @address <= address < @address + @size }

// Each word depends on the request that returned it, so a torn or misplaced reading shows.
pub fn word_at(address: Int, request_number: Int) -> u16 {
  u16.wrap(address * 257 + request_number)
}

// From this address on, a request that's longer than max_size ends like this.
pub data NarrowPart { start: Int, max_size: Int, outcome: Outcome }

// Addresses that the equipment holds as one, whatever its manual says.
pub data Item { address: Int, size: Int }

fn Item.is_cut_at(self, edge: Int) -> Bool { @address < edge < @address + @size }

pub data Equipment {
  holes: List<Int> = [],
  // It refuses a request that has both one of these addresses and the one before it.
  bank_starts: List<Int> = [],
  max_size: Int = 125,
  // It ignores a request that has one of these addresses.
  silent_holes: List<Int> = [],
  // It ignores a request that's longer than this.
  silent_above: Int = 125,
  is_off: Bool = false,
  says_too_long: Bool = false,
  blames_length_for_holes: Bool = false,
  blames_length_for_banks: Bool = false,
  narrow_part: NarrowPart? = none,
  // It refuses a request that has only a part of one of these.
  items: List<Item> = [],
}

pub fn Equipment.answer(self, address: Int, size: Int) -> Outcome {
  if @is_off or size > @silent_above { return :timed_out }
  if @silent_holes.any(hole => address <= hole < address + size) { return :timed_out }
  if size > @max_size {
    return if @says_too_long { :too_long } else { :refused }
  }

  if @holes.any(hole => address <= hole < address + size) {
    return if @blames_length_for_holes { :too_long } else { :refused }
  }

  if @bank_starts.any(start => address < start < address + size) {
    return if @blames_length_for_banks { :too_long } else { :refused }
  }

  if @items.any(item => item.is_cut_at(address) or item.is_cut_at(address + size)) {
    return :refused
  }

  if @narrow_part is some(part) and address >= part.start and size > part.max_size {
    return part.outcome
  }

  :ok
}

// One request for this address ends like this, whatever the equipment would have said.
pub data Stray { address: Int, outcome: Outcome }

pub data Bench {
  device: Device,
  // A change to the tables, or to the line's settings, takes effect at the next restart.
  values: List<Value>,
  unsafe: List<Range>,
  equipment: Equipment,
  line: Line,
  // The next requests end like this, last first, whatever the equipment would have said.
  forced: List<Outcome> = [],
  // These befall the next requests for their addresses, last first. They spare the checks.
  strays: List<Stray> = [],
  now: Int = 0,
  log: List<Request> = [],
}

pub fn Bench.new(
  values: [Value],
  equipment: Equipment = Equipment {},
  unsafe: [Range] = [],
  line: Line = fast_line,
) -> Bench {
  Bench { device: Device.new(line.settings, values, unsafe), values, unsafe, equipment, line }
}

// Saves the device and restores it, with the clock at this time and an empty log.
pub fn Bench.restart(edit self, clock: Int = 0) {
  @device = Device.restore(@line.settings, @values, @unsafe, @device.save(@now), clock)
  (@now, @log) = (clock, [])
}

// Polls for this long, and returns the address and the size of each request.
pub fn Bench.run(edit self, duration: Int) -> List<(Int, Int)> { @run_until(@now + duration) }

pub fn Bench.run_until(edit self, end: Int) -> List<(Int, Int)> {
  earlier = @log.size
  while @now < end { _ = @poll(end) }
  @log[earlier..].map(request => (request.address, request.size))
}

// Polls once, and returns the request. If there is none, it sleeps, though not past `end`.
pub fn Bench.poll(edit self, end: Int) -> Request? {
  var made: Request? = none
  is_check = @log.last()?.outcome is some(:timed_out | :failed)
  next = @device.poll(@now, (address, edit words) => {
    // It fills the buffer even if it fails, as a careless driver might.
    for offset in 0..words.size { words[offset] = word_at(address + offset, @log.size) }
    if not is_check and @strays.last() is some(stray) {
      if address <= stray.address < address + words.size {
        @forced.push(stray.outcome)
        _ = @strays.pop()
      }
    }

    outcome = @forced.pop() else @equipment.answer(address, words.size)
    made = Request { address, size: words.size, at: @now, outcome }
    outcome
  })

  if made is some(request) {
    expect next == @now
    @log.push(request)
    @now += @line.time_for(request) + @line.time_for_others
  } else {
    expect next > @now
    @now = min(next, end)
  }

  made
}

pub fn Bench.ask(edit self, ids: [Int]) {
  for id in ids { @device.ask(u32(id)) }
}

pub fn Bench.status(self, id: Int) -> Status { @device.reading(u32(id), @now).status }

pub fn Bench.all_have(self, status: Status) -> Bool {
  @values.all(one => @status(one.id) == status)
}

pub fn Bench.age(self, id: Int) -> Int? { @device.reading(u32(id), @now).age }

// Counts the requests that have failed since a time.
pub fn Bench.failures(self, since: Int = 0) -> Int {
  @log.count(request => request.at >= since and request.outcome is not :ok)
}

// Returns when a value was read, from a time on.
pub fn Bench.read_times(self, address: Int, since: Int = 0) -> List<Int> {
  @log
    .filter(request => request.at >= since and request.outcome is :ok and request.touches(address))
    .map(request => request.at)
}

// Returns the longest that a value has gone unread, from a time until now.
pub fn Bench.longest_wait(self, address: Int, since: Int = 0) -> Int {
  times = [since] + @read_times(address, since) + [@now]
  var longest = 0
  for i in 1..times.size { longest = max(longest, times[i] - times[i - 1]) }
  longest
}

// Returns this many values of one address each, the first of them at address 0.
pub fn row(count: Size, step: Int = 1) -> List<Value> {
  List.filled_by(count, i => value(i * step))
}

pub fn odd_addresses(count: Size) -> List<Int> { List.filled_by(count, i => 2 * i + 1) }

pub fn forbidden(address: Int) -> Refusal {
  Refusal { range: Range { first: u32(address), last: u32(address) }, finding: :forbidden }
}
