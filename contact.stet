// Whether a device is answering at all.
//
// Some equipment ignores a bad request instead of refusing it, so a timeout may be the fault of the
// request or of the device. To tell which, a timeout is followed by checks, each of a single value,
// until one is answered. Only a timeout that follows an answer is held against its request.

import ./layout { Place }
import ./setup { Micros, Period }
import ./slots { Slot }
import ./spans { Span }

// That's the request itself, and one check of each kind.
const timeouts_until_offline = 3

pub type Contact {
  // How many requests have gone unanswered since the last answer.
  timeouts: Int = 0,
  timed_out_at: Micros = 0,
  // Where the checks that take each value in turn have got to.
  next_address: Int = 0,
}

pub fn Contact.new() -> Contact { Contact {} }

pub fn Contact.is_answering(self) -> Bool { @timeouts == 0 }

pub fn Contact.is_offline(self) -> Bool { @timeouts >= timeouts_until_offline }

// A device that's offline is left alone between checks, so that it can't hog a shared line.
pub fn Contact.paused_until(self, wait: Period) -> Int {
  if @is_offline() { @timed_out_at + wait } else { 0 }
}

// Every other check is of the value that was read last, as the likeliest to be answered. The rest
// take the values in turn, in case that one has gone bad.
pub fn Contact.choose_check(edit self, places: [Place], slots: [Slot]) -> Span? {
  require slots.size == places.size

  latest = latest_read(places, slots)
  if @timeouts % 2 == 1 and latest is not none { return latest }

  others = places.filter(place => place.is_allowed() and place.span != latest)
  next = others.first_where(place => place.span.start >= @next_address) else others.first()
  some(place) = next else return latest
  @next_address = place.span.end
  place.span
}

pub fn Contact.note_answer(edit self) { @timeouts = 0 }

pub fn Contact.note_timeout(edit self, now: Micros) {
  @timeouts += 1
  @timed_out_at = now
}

fn latest_read(places: [Place], slots: [Slot]) -> Span? {
  require slots.size == places.size

  var latest: Span? = none, latest_at = -1
  for index, place in places {
    if place.is_allowed() and slots[index].sample is some(sample) and sample.read_at > latest_at {
      (latest, latest_at) = (place.span, sample.read_at)
    }
  }

  latest
}
