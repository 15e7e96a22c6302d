// Polls a device's values in few block reads. The gateway keeps the wire protocol and the clock,
// and makes each request that the library asks for.

import ./layout { Layout }
import ./planner { Costs, Wanted }
import ./setup { Cost, Micros, Problem, Range, Settings, Value }
import ./slots { Slot }
import ./spans { Span }

// What `poll` returns if the device has no value that may be read.
export const never_due = Int.max_value()

// How a request ended.
pub type Outcome =
  // Every word was filled in.
  | ok
  // The device answered that it won't serve this request.
  | refused

// How a value stands now. It may have words from an earlier read in any status.
pub type Status =
  // It hasn't been read yet.
  | waiting
  // Its latest read succeeded.
  | ok
  // It's never requested, because it has an address that was declared unsafe.
  | unsafe
  // It's never requested, because it's longer than max_request_size.
  | oversized

pub data Reading {
  status: Status,
  // The latest words that were read, or no words if it has never been read. They're lent until the
  // device is next polled or dropped.
  words: [u16],
  // Microseconds since the request that returned those words began.
  age: Int?,
}

// One device: its values, their latest readings, and what it has been seen to accept.
pub type Device {
  layout: Layout,
  costs: Costs,
  // There's one for each of the layout's places.
  slots: List<Slot>,
  polled_at: Micros = 0,
}

// Sets up a device. The tables are copied, and may be in any order.
export fn Device.new(settings: Settings, values: [Value], unsafe: [Range]) -> Device fails Problem {
  request = Cost.of(settings.request_time) else fail :bad_settings
  address = Cost.of(settings.address_time) else fail :bad_settings
  layout = Layout.new(values, unsafe, settings.max_request_size)
  slots = List.filled(layout.places.size, Slot {})
  Device { layout, costs: Costs { request, address }, slots }
}

// Makes at most one request, and returns when to call again. That's `now` if it made one. `now` is
// in microseconds, from a clock that never goes back.
//
// `read_block` is given the first address, and room for one word from each address that's wanted.
// It mustn't use this device.
export fn Device.poll(edit self, now: Int, read_block: fn(u32, edit [u16]) -> Outcome) -> Int
    fails Problem {
  time = @checked_time(now)
  @polled_at = time

  match @next_step(time) {
    :wait_until(later) => later
    :request(span) => {
      @record(span, send(span, read_block), time)
      now
    }
  }
}

// Returns a value's latest reading, without making a request.
export fn Device.reading(self, id: u32, now: Int) -> Reading fails Problem {
  time = @checked_time(now)
  index = @layout.find(id) else fail :unknown_id(id)
  status = @status(index)
  some(sample) = @slots[index].sample else return Reading { status, words: [], age: none }
  Reading { status, words: sample.words, age: time - sample.read_at }
}

// Describes a problem in English.
export fn describe(problem: Problem) -> Text { "{problem}" }

fn Device.checked_time(self, now: Int) -> Micros fails Problem {
  if now < @polled_at { fail :bad_time }
  Micros.of(now) else fail :bad_time
}

fn Device.status(self, index: Size) -> Status {
  place = @layout.places[index]
  if @layout.unsafe.any(span => span.overlaps(place.span)) { return :unsafe }
  if not place.is_allowed() { return :oversized }
  if @slots[index].sample is none { :waiting } else { :ok }
}

type Step = request(Span) | wait_until(Int)

// The value that has been due the longest goes first, so that none starves on a busy line.
fn Device.next_step(self, now: Micros) -> Step {
  var wanted = List<Wanted>(), oldest = 0, oldest_due_at = never_due
  for index, place in @layout.places {
    if not place.is_allowed() { continue }

    due_at = @slots[index].due_at
    if due_at < oldest_due_at { (oldest, oldest_due_at) = (wanted.size, due_at) }
    if due_at <= now { wanted.push(Wanted { span: place.span, reach: place.reach }) }
  }

  if oldest_due_at > now { return :wait_until(oldest_due_at) }
  :request(planner.request_for(wanted, oldest, @costs))
}

data Reply { outcome: Outcome, words: List<u16> }

// Every request goes through here. The buffer is a new one, so a read that fails halfway spoils no
// reading.
fn send(span: Span, read_block: fn(u32, edit [u16]) -> Outcome) -> Reply {
  var words = List.filled(span.size(), u16(0))
  outcome = read_block(u32(span.start), edit words)
  Reply { outcome, words }
}

// A value that lay in a gap is refreshed too, though it wasn't due.
fn Device.record(edit self, span: Span, reply: Reply, now: Micros) {
  for index, place in @layout.places {
    if not span.contains(place.span) { continue }

    edit slot = @slots[index]
    match reply.outcome {
      :ok => slot.store(
        place,
        reply.words[place.span.start - span.start..place.span.end - span.start],
        now,
      )
      :refused => slot.due_at = slots.next_multiple(now, place.period)
    }
  }
}
