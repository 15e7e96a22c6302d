// The terms that Device's claims are stated in. None of this is built into the library.

part of poller

// Whether some value is due that may be read, and hasn't failed by itself.
spec fn Device.has_sound_value_due(self, now: Int) -> Bool {
  any index, place in @layout.places { @is_sound(place) and @slots[index].due_at <= now }
}

spec fn Device.is_sound(self, place: Place) -> Bool {
  place.span.end <= place.reach and not @has_failed_alone(place)
}

spec fn Device.has_failed_alone(self, place: Place) -> Bool {
  (any trouble in @survey.refusals.items { trouble.span == place.span })
    or any trouble in @silences.items { trouble.span == place.span }
}

spec fn Device.has_unfailed_value_due(self, now: Int) -> Bool {
  any index, place in @layout.places {
    @is_sound(place) and @slots[index].failures == 0 and @slots[index].due_at <= now
  }
}

// Whether a request may go ahead of the turns. It has to hold the oldest ask, and if that owes a
// turn, no sound value or retry may be due.
spec fn Device.may_go_ahead(self, request: Span, now: Int) -> Bool {
  @asks.items.first() is some(oldest)
    and request.contains(oldest.value)
    and (not @asks.owe_turn() or (not @has_sound_value_due(now) and @has_no_retry_before(now + 1)))
}

// The rule of turns. It judges a turn by what the request holds, and not by what the code calls it.
// `after` is what's remembered for the next turn.
spec fn Device.is_fair_turn(self, request: Span, now: Int, after: Turns) -> Bool {
  if @holds_oldest_unfailed_value(request, now) { return true }

  // Anything else is the search, which never takes two turns running from such a value.
  if not after.has_just_searched() { return false }
  if @turns.has_just_searched() and @has_unfailed_value_due(now) { return false }
  if @holds_failed_value(request, now) { return true }

  // That leaves a probe, and those never take two turns running from any sound value.
  @is_probe(request)
    and after.has_just_probed()
    and not (@turns.has_just_probed() and @has_sound_value_due(now))
}

// Whether a request holds a value that's due and hasn't failed, and no other such value is older.
spec fn Device.holds_oldest_unfailed_value(self, request: Span, now: Int) -> Bool {
  any index, place in @layout.places {
    request.contains(place.span)
      and @slots[index].failures == 0
      and @slots[index].due_at <= now
      and not @has_unfailed_value_due(@slots[index].due_at - 1)
  }
}

// Whether a request holds a value that's due, and has been in a failed request since it was read.
spec fn Device.holds_failed_value(self, request: Span, now: Int) -> Bool {
  any index, place in @layout.places {
    request.contains(place.span) and @slots[index].failures > 0 and @slots[index].due_at <= now
  }
}

spec fn Device.may_retry(self, request: Span, now: Int) -> Bool {
  @layout.permits(request) and @holds_failed_value(request, now)
}

// Whether a request is inside one that failed, or is a fallback.
spec fn Device.is_probe(self, request: Span) -> Bool {
  (any trouble in @survey.refusals.items { trouble.span.contains(request) })
    or (any trouble in @silences.items { trouble.span.contains(request) })
    or @fallbacks.has(request)
}

// Whether the request that last delivered each value is permitted, and holds that value.
spec fn have_permitted_requests(slots: [Slot], layout: Layout) -> Bool {
  slots.size == layout.places.size and every index, place in layout.places {
    if slots[index].delivered_by is some(request) {
      layout.permits(request) and request.contains(place.span)
    }
  }
}

// A value has a fallback just while it stands refused by itself, if the request that last delivered
// it was longer. That's then its only one.
spec fn has_right_fallback(
  place: Place,
  slot: Slot,
  refusals: Troubles,
  fallbacks: Fallbacks,
) -> Bool {
  if refusals.has(place.span) and slot.delivered_by is some(request) and request != place.span {
    (any fallback in fallbacks.items { fallback.value == place.span })
      and every fallback in fallbacks.items {
        if fallback.value == place.span { fallback.request == request }
      }
  } else {
    every fallback in fallbacks.items { fallback.value != place.span }
  }
}

// Whether every failure has a time for its retry, and none of those is before this. A refusal may
// wait for the retry of a part that goes unanswered instead.
spec fn Device.has_no_retry_before(self, time: Int) -> Bool {
  (every trouble in @survey.refusals.items {
    (trouble.retry_at is some(retry_at) and time <= retry_at)
      or any silence in @silences.items { trouble.span.contains(silence.span) }
  })
    and (every trouble in @silences.items {
      trouble.retry_at is some(retry_at) and time <= retry_at
    })
    and every fallback in @fallbacks.items { time <= fallback.retry_at }
}

// Whether each retry keeps its earlier time, unless this request has set it to one wait from now.
spec fn Device.keeps_retry_times(self, before: Device, request: Span, now: Int) -> Bool {
  @survey.refusals.have_kept_retry_times(before.survey.refusals, request, @waits, now)
    and @silences.have_kept_retry_times(before.silences, request, @waits, now)
    and @fallbacks.have_kept_retry_times(before.fallbacks, request, @waits, now)
}

spec fn is_standing_of(standing: Standing, slot: Slot) -> Bool {
  standing.due_at == slot.due_at and standing.failures == slot.failures
}

// The status that a value should have. Poll's claims tie what this reads to the device's answers.
spec fn Device.true_status(self, place: Place, slot: Slot) -> Status {
  own = place.span
  if any span in @layout.unsafe { span.start < own.end and own.start < span.end } { return :unsafe }
  if own.end - own.start > @layout.max_size { return :oversized }
  if @contact.timeouts >= 3 or any trouble in @silences.items { trouble.span == own } {
    return :no_answer
  }

  if any trouble in @survey.refusals.items { trouble.span == own } { return :refused }
  if slot.sample is none { :waiting } else { :ok }
}

// Whether a slot has a value's whole share of a request's words, that request, and its time.
spec fn is_filled_from(slot: Slot, value: Span, request: Span, words: [u16], now: Int) -> Bool {
  request.start <= value.start
    and value.end <= request.end
    and words.size == request.end - request.start
    and slot.delivered_by == request
    and slot.sample is some(kept)
    and kept.read_at == now
    and kept.words == words[value.start - request.start..value.end - request.start]
}

spec fn Device.is_mapped_as_served(self, request: Span) -> Bool {
  (every address in request.start..request.end { @survey.accepts(address) })
    and @survey.refusals.have_none_inside(request)
}

// Whether the device refused this address by itself, or the one value that has it.
spec fn rules_out(address: Int, request: Span, outcome: Outcome, layout: Layout) -> Bool {
  outcome is :refused | :too_long
    and request.start <= address < request.end
    and layout.is_indivisible(request)
}

spec fn keeps_longest(after: Survey, before: Survey, request: Span, outcome: Outcome) -> Bool {
  if outcome is :ok and request.end - request.start >= before.longest_size() {
    return after.refusals.longest == request
  }

  after.refusals.longest == before.refusals.longest
    or (outcome is :refused | :too_long and after.refusals.have_found_lower_limit(before.refusals))
}

spec fn has_logged(after: Survey, before: Survey, request: Span, outcome: Outcome) -> Bool {
  match outcome {
    :ok => after.served == before.served + [request] and after.refused == before.refused
    :refused | :too_long =>
      after.served == before.served and after.refused == before.refused + [request]
    :timed_out | :failed => after.served == before.served and after.refused == before.refused
  }
}

spec fn Device.is_set_up_with(self, settings: Settings, values: [Value], unsafe: [Range]) -> Bool {
  @layout.describes(values, unsafe)
    and @layout.max_size == settings.max_request_size
    and @costs.request == settings.request_time
    and @costs.address == settings.address_time
    and @waits.shortest == settings.min_retry_wait
    and @waits.longest == settings.max_retry_wait
}

spec fn Device.is_saved_as(self, saved: Snapshot, now: Int) -> Bool {
  saved.accepted.spans == @survey.accepted.spans
    and @survey.refusals.are_saved_as(saved.refusals, now)
    and @silences.are_saved_as(saved.silences, now)
    and @fallbacks.are_saved_as(saved.fallbacks, now)
    and (every span: Span { saved.values.has(span) == @layout.is_one_value(span) })
    and every index, place in @layout.places {
      saved.values.get(place.span)?.delivered_by == @slots[index].delivered_by
    }
}

// Whether it has all that its tables keep of a snapshot, and nothing else.
spec fn Device.is_restored_from(self, saved: Snapshot, now: Int) -> Bool {
  @survey.accepted.spans == saved.accepted.spans
    and @survey.refusals.longest == saved.refusals.longest
    and @silences.longest == saved.silences.longest
    and @survey.refusals.set_aside.is_empty()
    and @silences.set_aside.is_empty()
    and (every trouble in @survey.refusals.items {
      changes.keeps_refusal(trouble.span, saved, @layout)
        and any one in saved.refusals.items { trouble.is_restored_from(one, @waits, now) }
    })
    and (every one in saved.refusals.items {
      if changes.keeps_refusal(one.span, saved, @layout) { @survey.refusals.has(one.span) }
    })
    and (every trouble in @silences.items {
      changes.keeps(trouble.span, saved, @layout)
        and any one in saved.silences.items { trouble.is_restored_from(one, @waits, now) }
    })
    and (every one in saved.silences.items {
      if changes.keeps(one.span, saved, @layout) { @silences.has(one.span) }
    })
    and (every index, place in @layout.places {
      @slots[index].delivered_by == changes.kept_delivery(place.span, saved, @layout)
    })
    and @fallbacks.have_resumed(saved.fallbacks, @waits, now)
}

// Whether each of its refusals is a finding, and was one on the earlier device's map.
pub spec fn Device.has_only_findings_of(self, earlier: Device) -> Bool {
  every trouble in @survey.refusals.items {
    trouble.is_settled()
      and any one in earlier.survey.refusals.items { one.is_settled() and one.span == trouble.span }
  }
}
