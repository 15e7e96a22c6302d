// The values that the gateway has asked for, and that no request has held since.

import ./spans { Span }

pub data Ask { value: Span }

// The oldest is first.
pub data Asks { items: List<Ask> = [] }

pub fn Asks.add(edit self, value: Span) {
  if not @items.any(ask => ask.value == value) { @items.push(Ask { value }) }
}

// A request meets the ask for each value that it holds, whatever the answer.
pub fn Asks.note_request(edit self, request: Span) {
  @items.retain(ask => not request.contains(ask.value))
}
