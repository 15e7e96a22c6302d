// What a device has been seen to accept and to refuse.

import ./layout { Layout }
import ./setup { Micros }
import ./spans { Span }
import ./troubles { Troubles, Waits }

pub type Survey {
  pub readonly refusals: Troubles = Troubles {},
  // The longest request that was accepted, unless a part of it has been refused since.
  longest: Span? = none,
}

pub fn Survey.new() -> Survey { Survey {} }

pub fn Survey.longest_accepted(self) -> Int {
  if @longest is some(span) { span.size() } else { 0 }
}

pub fn Survey.note_accepted(edit self, span: Span) {
  if span.size() >= @longest_accepted() { @longest = span }
  @refusals.note_success(span)
}

pub fn Survey.note_refused(
  edit self,
  span: Span,
  was_called_too_long: Bool,
  layout: Layout,
  waits: Waits,
  now: Micros,
) {
  if @longest is some(longest) and longest.contains(span) { @longest = none }
  @refusals.note_failure(span, was_called_too_long, layout, waits, now)
  @refusals.drop_explained_by_length(@longest_accepted())
}
