// When a request that has failed is tried again, whether it's a trouble or a fallback.

import ./setup { Micros, Period, SignedMicros }
import ./snapshot { SavedRetry }

pub data Waits { shortest: Period, longest: Period } where shortest <= longest

// A request that has just failed is tried again after as long as it has been failing.
pub fn Waits.next_try(self, first_failed_at: SignedMicros, now: Micros) -> Int {
  now + (now - first_failed_at).clamp(@shortest, @longest)
}

pub fn Waits.resumed_try(self, saved: SavedRetry, now: Micros) -> Int {
  now + min(saved.wait_left, @longest)
}

pub spec fn Waits.allow(self, wait: Int) -> Bool { @shortest <= wait <= @longest }

// Whether a retry has what was left of its wait, and has been failing for as long as it had.
pub spec fn Waits.have_resumed(
  self,
  saved: SavedRetry,
  first_failed_at: Int,
  retry_at: Int,
  now: Int,
) -> Bool {
  now - first_failed_at == saved.failing_for and retry_at - now == min(saved.wait_left, @longest)
}
