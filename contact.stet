// Whether a device is answering at all.
//
// Some equipment ignores a bad request instead of refusing it, so a timeout may be the fault of the
// request or of the device. To tell which, a timeout is followed by checks, each of a single value,
// until one is answered. Only a timeout that follows an answer is held against its request.

import ./layout { Layout }
import ./setup { Micros, Period }
import ./slots { Slot }
import ./spans { Span }

// That's the request itself, and two checks that are far apart.
const timeouts_until_offline = 3

pub type Contact {
  // How many requests have gone unanswered since the last answer.
  pub readonly timeouts: Size = 0,
  pub readonly timed_out_at: Micros = 0,
  // A check that was refused, if nothing has been read since. A refusal is an answer too, and the
  // value that was read last may have gone silent. After a restart, it's a value that was being
  // read.
  last_answered: Span? = none,
}

pub fn Contact.new(last_answered: Span? = none) -> Contact { Contact { last_answered } }

pub fn Contact.is_answering(self) -> Bool { @timeouts == 0 }

pub fn Contact.is_offline(self) -> Bool {
  claim result == (@timeouts >= 3)

  @timeouts >= timeouts_until_offline
}

// A device that's offline is left alone between checks, so that it can't hog a shared line.
pub fn Contact.paused_until(self, wait: Period) -> Int {
  if @is_offline() { @timed_out_at + wait } else { 0 }
}

// Every other check is of the value that's likeliest to be answered, if there is one. Values go bad
// in blocks, so the second is far from the first, and the rest are spread over the table.
pub fn Contact.choose_check(self, layout: Layout, slots: [Slot]) -> Span? {
  require slots.size == layout.places.size
  proved require any place in layout.places { place.is_allowed() }
  claim result is some(span)
    and any place in layout.places { place.span == span and place.is_allowed() }

  values = candidates(layout, slots)
  if values.is_empty() { return none }

  likeliest = values.find_where(value => value.span == @last_answered) else latest_read(values)
  first = likeliest else 0
  position = if @timeouts <= 1 or (@timeouts % 2 == 1 and likeliest is not none) {
    first
  } else if @timeouts == 2 {
    try far_from(first, values)
  } else {
    later_checks = @timeouts - timeouts_until_offline
    spread(if likeliest is none { later_checks } else { later_checks / 2 }, values.size)
  }

  values[position].span
}

pub fn Contact.note_success(edit self) { (@timeouts, @last_answered) = (0, none) }

pub fn Contact.note_refusal(edit self, span: Span) {
  if not @is_answering() { @last_answered = span }
  @timeouts = 0
}

pub fn Contact.note_timeout(edit self, now: Micros) {
  @timeouts += 1
  @timed_out_at = now
}

data Candidate { span: Span, read_at: Micros?, failures: Int }

// Returns the values that may be requested, in order of address. Those that share a place each
// count, since one status word may be much of the table.
fn candidates(layout: Layout, slots: [Slot]) -> List<Candidate> {
  require slots.size == layout.places.size
  claim if any place in layout.places { place.is_allowed() } { not result.is_empty() }
  claim every value in result {
    any place in layout.places { place.span == value.span and place.is_allowed() }
  }

  var values = List<Candidate>()
  indexes = layout.place_of_each_value()
  for at, index in indexes {
    invariant not values.is_empty()
      or every earlier in 0..at { not layout.places[indexes[earlier]].is_allowed() }

    place = layout.places[index]
    slot = slots[index]
    if place.is_allowed() {
      values.push(Candidate {
        span: place.span,
        read_at: slot.sample?.read_at,
        failures: slot.failures,
      })
    }
  }

  values
}

fn latest_read(values: [Candidate]) -> Size? {
  latest = try values.filter_map(value => value.read_at).max()
  values.find_where(value => value.read_at == latest)
}

// Of the values that are at least a third of the table away, returns the farthest that has failed
// least. Always taking the very end would waste the check where that value is known to be bad.
fn far_from(first: Size, values: [Candidate]) -> Size? {
  require first < values.size
  claim result is some(found) and found < values.size

  positions = List.filled_by(values.size, position => Size(position))
  positions.min_by(position => {
    value = values[position]
    distance = (position - first).abs()
    (value.span == values[first].span, 3 * distance < values.size, value.failures, -distance)
  })
}

// Any four turns from a multiple of four are a quarter of the table apart, and the next four are
// each one value further on.
fn spread(turn: Int, count: Size) -> Size {
  require turn >= 0 and count > 0

  ((turn % 4 + 1) * count / 4 + turn / 4) % count
}
