// What the gateway says about a device before polling it. The fields take any number that C can put
// in them, so that a mistake in a table is reported as a Problem and doesn't stop the gateway.

import ./spans { Span }

// The largest time or length of time, in microseconds. It's over 30,000 years.
export const max_time = 1 << 60

// The largest request_time or address_time, in microseconds. It's ten minutes.
export const max_cost = 600_000_000

pub type Micros = Int where 0 <= it <= max_time

// What happened before a restart may be earlier than the start of the new clock.
pub type SignedMicros = Int where -max_time <= it <= max_time
pub type Period = Int where 1 <= it <= max_time
pub type Cost = Int where 0 <= it <= max_cost

// How a device is reached. All times are in microseconds.
pub data Settings {
  // The most addresses that the protocol allows in one request. The device may accept fewer.
  max_request_size: u16,
  // What a request takes however short it is, counting headers and the device's delay.
  request_time: Int,
  // What each address adds to a request.
  address_time: Int,
  // A request that keeps failing is tried again after as long as it has been failing, but no sooner
  // and no later than these. A device that's offline is checked once every min_retry_wait, counting
  // from the start of the last check, so make that several times the gateway's timeout.
  min_retry_wait: Int,
  max_retry_wait: Int,
}

// A value that the gateway wants.
pub data Value {
  // The gateway's own number for it.
  id: u32,
  address: u32,
  // How many addresses it spans.
  size: u16,
  // It's due at each multiple of this many microseconds.
  period: Int,
}

// The addresses from first to last, including both.
pub data Range { first: u32, last: u32 }

// The ids of two values.
pub data Pair { one: u32, other: u32 }

pub type Problem =
  | bad_settings
  // The unsafe range at this index ends before it starts.
  | bad_range(Int)
  // The value with this id is empty, runs past the last address, or has a period out of range.
  | bad_value(u32)
  | duplicate_id(u32)
  // Two values share some of their addresses, but not all.
  | overlap(Pair)
  | unknown_id(u32)
  // The time is negative, above max_time, or earlier than one that `poll` or `restore` was given.
  | bad_time
  // The saved bytes are empty, cut short, lengthened, damaged or of an unknown version.
  | bad_bytes

Problem is Shown {
  fn text(self) -> Text {
    match self {
      :bad_settings => "a setting is out of range"
      :bad_range(index) => "the unsafe range at index {index} ends before it starts"
      :bad_value(id) => "value {id} has a size or a period that's out of range"
      :duplicate_id(id) => "two values have the id {id}"
      :overlap(pair) => "values {pair.one} and {pair.other} share only some of their addresses"
      :unknown_id(id) => "no value has the id {id}"
      :bad_time => "the time is out of range, or has gone back"
      :bad_bytes => "the saved bytes are damaged, or of an unknown version"
    }
  }
}

// Returns none if the value is empty or runs past the last address.
pub fn Value.span(self) -> Span? {
  end = Int(@address) + @size
  if @size == 0 or end > 1 << 32 { return none }
  Span { start: @address, end }
}

// Returns none if the range ends before it starts.
pub fn Range.span(self) -> Span? {
  if @first > @last { return none }
  Span { start: @first, end: Int(@last) + 1 }
}

pub fn range_of(span: Span) -> Range {
  claim result.first == span.start and result.last == span.end - 1

  Range { first: u32(span.start), last: u32(span.end - 1) }
}
