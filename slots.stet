// What has been read from each place, and when it's next due.

import ./layout { Place }
import ./setup { Micros, Period }
import ./snapshot { SavedValue, saved_count }
import ./spans { Span }

// The words of one value, and when the request that returned them began.
pub data Sample { words: List<u16>, read_at: Micros }

pub data Slot {
  due_at: Int = 0,
  sample: Sample? = none,
  // The request that last delivered it. Unlike the sample, this outlasts a restart.
  delivered_by: Span? = none,
  // How many failed requests it has been in since it was last read.
  failures: Size = 0,
  // The latest of those that was a request for values, and not a probe or a check.
  missed_by: Span? = none,
}

// Keeps the words that a request has just returned for this place.
pub fn Slot.store(edit self, place: Place, words: [u16], request: Span, now: Micros) {
  @sample = Sample { words, read_at: now }
  @delivered_by = request
  @due_at = next_multiple(now, place.period)
  (@failures, @missed_by) = (0, none)
}

pub fn Slot.saved(self) -> SavedValue {
  SavedValue { delivered_by: @delivered_by, failures: saved_count(@failures) }
}

// Values are due at multiples of their periods, and not a period after each read. Otherwise two
// that were once read apart would never be due together again.
fn next_multiple(now: Micros, period: Period) -> Int {
  claim is_next_multiple(result, period, now)

  now - now % period + period
}

pub spec fn is_next_multiple(time: Int, period: Period, now: Int) -> Bool {
  now < time <= now + period and time % period == 0
}
