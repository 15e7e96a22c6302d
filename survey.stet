// What a device has been seen to accept and to refuse.

import ./layout { Layout }
import ./setup { Micros, Range, range_of }
import ./snapshot { SavedTroubles }
import ./spans { Span, SpanSet }
import ./troubles { Trouble, Troubles, was_served_in_parts }
import ./waits { Waits }

// What the refusal of a range of addresses has turned out to mean.
pub type Finding =
  // The search isn't over, or the refusal hasn't been repeated yet.
  | investigating
  // It's one address, which is refused by itself.
  | forbidden
  // It's one value of several addresses, which is refused by itself. Finding which of them is to
  // blame would split it.
  | unreadable_value
  // Its parts are accepted, but not in one request.
  | not_together
  // It shows the device's length limit.
  | too_long

// A request that the device refused, and hasn't accepted since.
pub data Refusal { range: Range, finding: Finding }

// What a device has been seen to accept. Nothing is known of an address that's in neither list.
pub data DeviceMap {
  // The addresses that have been read, and not refused alone or as a value since, in order.
  accepted: List<Range>,
  // These are in order too.
  refused: List<Refusal>,
  // The size of the longest request that was accepted, or 0. It starts again if a part of that
  // request is found to be too long.
  longest_accepted: Int,
  // The size from which requests are no longer tried, if a length limit has been found.
  shortest_too_long: Int?,
}

pub type Survey {
  pub readonly accepted: SpanSet,
  pub readonly refusals: Troubles = Troubles { repeats_first: false },
  // Every request that the device has served, and every one that it has refused. After a restart,
  // they begin with those that the saved findings imply.
  pub readonly served: ProofOnly<List<Span>> = proof_only([]),
  pub readonly refused: ProofOnly<List<Span>> = proof_only([]),
}
  claim @refusals.rest_on(@served, @refused)
  claim every request: Span {
    not @refusals.have_as_longest(request) or @served.has(request)
  }

pub spec fn Survey.accepts(self, address: Int) -> Bool { @accepted.has(address) }

pub spec fn Survey.longest_size(self) -> Int {
  if @refusals.longest is some(request) { request.end - request.start } else { 0 }
}

// Whether a map's list has just the accepted addresses, in order and merged.
pub spec fn Survey.is_listed_by(self, accepted: [Range]) -> Bool {
  (every address: Int {
    @accepts(address) == any range in accepted { range.first <= address <= range.last }
  })
    and every later, range in accepted {
      range.first <= range.last
        and every earlier in 0..later { accepted[earlier].last + 1 < range.first }
    }
}

// Whether the device's own answers bear out each finding on a map, and its bounds on the length.
pub spec fn Survey.bears_out(self, map: DeviceMap, layout: Layout) -> Bool {
  (every refusal in map.refused { @bears_out_finding(refusal, map, layout) })
    and (map.longest_accepted == 0
      or any span in @served { span.end - span.start == map.longest_accepted })
    and match map.shortest_too_long {
      some(size) => any refusal in map.refused {
        refusal.finding is :too_long and refusal.range.last + 1 - refusal.range.first == size
      }
      none => true
    }
}

spec fn Survey.bears_out_finding(self, refusal: Refusal, map: DeviceMap, layout: Layout) -> Bool {
  span = refusal.range.span() else return false
  size = span.end - span.start
  @refused.count_of(span) >= (if refusal.finding is :investigating { 1 } else { 2 })
    and match refusal.finding {
      :investigating => true
      :forbidden => size == 1
      :unreadable_value => size > 1 and layout.is_one_value(span)
      :not_together => was_served_in_parts(span, @served)
      :too_long => was_served_in_parts(span, @served)
        and map.shortest_too_long is some(limit)
        and map.longest_accepted < limit <= size
    }
}

// Whether it differs from an earlier survey only by having forgotten some refusals.
pub spec fn Survey.has_nothing_beyond(self, earlier: Survey) -> Bool {
  @accepted.spans == earlier.accepted.spans
    and @refusals.longest == earlier.refusals.longest
    and every trouble in @refusals.items { earlier.refusals.items.has(trouble) }
}

pub spec fn Survey.has_same_map_as(self, other: Survey) -> Bool {
  @accepted.spans == other.accepted.spans and @refusals == other.refusals
}

pub fn Survey.new() -> Survey { Survey { accepted: SpanSet.new() } }

pub fn Survey.restore(
  edit self,
  accepted: SpanSet,
  refusals: SavedTroubles,
  layout: Layout,
  waits: Waits,
  now: Micros,
) {
  @accepted = accepted
  @refusals.restore(refusals, layout, waits, now)
  @served = proof_only(@refusals.implied_successes())
  @refused = proof_only(@refusals.implied_failures())
}

pub fn Survey.note_accepted(edit self, span: Span) {
  @accepted.add(span)
  @refusals.note_success(span)
  @served = proof_only(@served + [span])
}

pub fn Survey.bring_back(edit self, cleared: [Span], silences: Troubles) {
  claim @refusals.have_only_brought_back(old @refusals)

  @refusals.bring_back(cleared, silences)
}

pub fn Survey.note_refused(edit self, span: Span, layout: Layout, waits: Waits, now: Micros) {
  claim @refusals.have_kept_retry_times(old @refusals, span, waits, now)
  claim @refusals.longest == (old @refusals).longest
    or @refusals.have_found_lower_limit(old @refusals)
  claim every trouble in @refusals.items {
    trouble.span == span or (old @refusals).has(trouble.span)
  }

  claim @refusals.have_added_only(span, old @refusals)
  claim if (old @refusals).fit(layout) and layout.permits(span) { @refusals.fit(layout) }
  claim if (old @refusals).were_queued_by(now) { @refusals.were_queued_by(now) }

  claim if layout.permits(span) {
    every address: Int {
      @accepts(address)
        == ((old self).accepts(address)
          and not (span.start <= address < span.end and layout.is_indivisible(span)))
    }
  }

  claim if (old @refusals).fit(layout) and layout.permits(span) {
    every place in layout.places {
      @refusals.has(place.span) == (place.span == span or (old @refusals).has(place.span))
    }
  }

  if layout.cuts_in(span).is_empty() { @accepted.remove(span) }
  @refused = proof_only(@refused + [span])
  @refusals.note_failure(span, layout, waits, now)
  prove @refusals.rest_on(@served, @refused)
  @refusals.drop_explained_by_length()
}

// Keeps a refusal in the record that claims go by, and adds nothing to the map.
pub fn Survey.log_refusal(edit self, span: Span) { @refused = proof_only(@refused + [span]) }

// A refusal that includes a request that's never answered can't be searched or checked, so it would
// shape the requests for ever, whether or not it still held.
pub fn Survey.set_aside_or_drop_around(edit self, silent: Span) {
  @refusals.set_aside_or_drop_around(silent)
}

pub fn Survey.map(self) -> DeviceMap {
  claim result.refused.size == @refusals.items.size and result.accepted.size == @accepted.spans.size
  claim every refusal in result.refused {
    any trouble in @refusals.items {
      refusal.range == range_of(trouble.span)
        and refusal.finding == finding(trouble, @refusals.longest_accepted())
    }
  }

  claim @is_listed_by(result.accepted)

  longest_accepted = @refusals.longest_accepted()
  var refused = @refusals.items.map(trouble => {
    Refusal { range: range_of(trouble.span), finding: finding(trouble, longest_accepted) }
  })

  refused.sort_by(refusal => refusal.range.first)

  DeviceMap {
    accepted: @accepted.spans.map(range_of),
    refused,
    longest_accepted,
    shortest_too_long: @refusals.shortest_too_long(),
  }
}

fn finding(trouble: Trouble, longest_accepted: Int) -> Finding {
  if not trouble.is_settled() { return :investigating }
  if trouble.shows_length_limit(longest_accepted) { return :too_long }
  if not trouble.cuts.is_empty() { return :not_together }
  if trouble.span.size() == 1 { :forbidden } else { :unreadable_value }
}
