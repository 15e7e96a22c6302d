// The values that the gateway has asked for, and whose asks no request has met.
//
// Asks go ahead of everything else, so a gateway that never stopped asking would stop every other
// value, retry and fallback for good. Once a run of asks has gone on too long, those that are added
// to it get only every other request.

import ./layout { Layout }
import ./setup { Micros }
import ./spans { Span }

pub data Ask { value: Span, shares_line: Bool }

// The requests that have been made for asks, since the last turn or rest that found none standing.
pub data Run { started_at: Micros, is_too_long: Bool, had_last_request: Bool }

pub data Asks {
  // The oldest is first.
  items: List<Ask> = [],
  run: Run? = none,
}

// Whether each is for a value that may be requested.
pub spec fn Asks.fit(self, layout: Layout) -> Bool {
  every ask in @items {
    any place in layout.places { place.span == ask.value and place.is_allowed() }
  }
}

pub fn Asks.add(edit self, value: Span) {
  if @items.any(ask => ask.value == value) { return }
  @items.push(Ask { value, shares_line: @run is some(run) and run.is_too_long })
}

// Whether anything that's due goes before the oldest ask.
pub fn Asks.owe_turn(self) -> Bool {
  @items.first() is some(oldest)
    and oldest.shares_line
    and @run is some(run)
    and run.had_last_request
}

// Notes a request that's made for the oldest ask.
pub fn Asks.extend_run(edit self, longest_run: Int, now: Micros) {
  started_at = @run?.started_at else now
  @run = Run { started_at, is_too_long: now - started_at >= longest_run, had_last_request: true }
}

// Notes that the line was left to whatever else was due.
pub fn Asks.give_way(edit self) {
  if @items.is_empty() { @run = none }
  if edit @run is some(run) { run.had_last_request = false }
}

// Takes off the ask for each value that a request held.
pub fn Asks.meet(edit self, request: Span) { @items.retain(ask => not request.contains(ask.value)) }
