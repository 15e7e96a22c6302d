// Saving what has been learned of a device, and setting one up again from that.

part of poller

// Returns what has been learned, as bytes that `restore` takes on any processor. They hold no
// readings. It makes no request, and changes nothing.
export fn Device.save(self, now: Int) -> List<u8> fails Problem {
  claim succeeds == (@polled_at <= now <= setup.max_time)
  claim if succeeds {
    Snapshot.decode(result) is some(saved) and @is_saved_as(saved, now)
  }

  @snapshot(@checked_time(now)).encode()
}

// Sets up a device as `new` does, and gives it what was saved, as far as that holds for these
// tables. The clock may have started again since.
export fn Device.restore(
  settings: Settings,
  values: [Value],
  unsafe: [Range],
  stored: [u8],
  now: Int,
) -> Device fails Problem {
  claim if succeeds { result.is_set_up_with(settings, values, unsafe) }
  claim if succeeds { result.polled_at == now and result.contact.timeouts == 0 }
  claim if succeeds { result.asks == Asks {} }
  claim if succeeds {
    every slot in result.slots { slot.sample is none and slot.due_at <= now }
  }

  claim if succeeds {
    Snapshot.decode(stored) is some(found) and result.is_restored_from(found, now)
  }

  claim if fails :bad_bytes { Snapshot.decode(stored) is none }

  var device = Device.new(settings, values, unsafe)
  time = device.checked_time(now)
  saved = Snapshot.decode(stored) else fail :bad_bytes
  spec whole = saved
  device.resume(changes.kept_of(saved, device.layout), time)
  prove device.survey.accepted.spans == whole.accepted.spans
  prove device.survey.refusals.longest == whole.refusals.longest
    and device.silences.longest == whole.silences.longest
  prove device.fallbacks.have_resumed(whole.fallbacks, device.waits, now)
  prove device.is_restored_from(whole, now)
  device
}

fn Device.snapshot(self, now: Micros) -> Snapshot {
  claim @is_saved_as(result, now)

  var values = Map<Span, SavedValue>()
  for index, place in @layout.places { values[place.span] = @slots[index].saved() }

  Snapshot {
    values,
    accepted: @survey.accepted,
    refusals: @survey.refusals.saved(now),
    silences: @silences.saved(now),
    fallbacks: @fallbacks.saved(now),
  }
}

fn Device.resume(edit self, saved: Snapshot, now: Micros) {
  proved require @fallbacks.items.is_empty() and every slot in @slots { slot.delivered_by is none }
  proved require every one in saved.refusals.items { @layout.permits(one.span) }
  proved require every one in saved.silences.items { @layout.permits(one.span) }
  proved require every value: Span {
    if saved.values.get(value)?.delivered_by is some(request) {
      @layout.permits(request) and request.contains(value)
    }
  }

  claim @polled_at == now and @contact.timeouts == 0
  claim every index, slot in @slots {
    slot.sample == (old @slots)[index].sample and slot.due_at <= now
  }

  claim @survey.accepted.spans == saved.accepted.spans
  claim @survey.refusals.are_restored_from(saved.refusals, @waits, now)
  claim @silences.are_restored_from(saved.silences, @waits, now)
  claim @fallbacks.have_resumed(saved.fallbacks, @waits, now)
  claim every index, place in @layout.places {
    @slots[index].delivered_by == saved.values.get(place.span)?.delivered_by
  }

  @polled_at = now
  @survey.restore(saved.accepted, saved.refusals, @layout, @waits, now)
  @silences.restore(saved.silences, @layout, @waits, now)

  for index, place in @layout.places {
    invariant have_permitted_requests(@slots, @layout) and @fallbacks.fit(@layout)
    invariant every at in 0..index {
      @slots[at].delivered_by == saved.values.get(@layout.places[at].span)?.delivered_by
    }

    invariant every later in index..@slots.size { @slots[later].delivered_by is none }
    invariant every at, each in @layout.places {
      has_right_fallback(each, @slots[at], @survey.refusals, @fallbacks)
    }

    value = saved.values.get(place.span) else continue
    @slots[index].delivered_by = value.delivered_by
    if @survey.refusals.has(place.span) or @silences.has(place.span) {
      @slots[index].failures = value.failures
      @slots[index].missed_by = place.span
    }

    if @survey.refusals.has(place.span) and value.delivered_by is some(request) {
      @fallbacks.add(place.span, request, @waits, now)
    }
  }

  @fallbacks.resume(saved.fallbacks, @waits, now)
  @contact = Contact.new(@first_accepted_value())

  // If every value went first, a gateway that never finished a round would never make a retry. So
  // the one that's most overdue goes ahead of them, and the others wait for the round.
  due_at = if @next_probe() is some(oldest) and oldest.due_at < now {
    oldest.due_at + 1
  } else {
    now
  }

  for edit slot in @slots { slot.due_at = due_at }
}

// With no reading to go by, the checks after a timeout could all fall on values that are known to
// be silent, and one lost reply would take the device offline.
fn Device.first_accepted_value(self) -> Span? {
  for index, place in @layout.places {
    if not place.is_allowed() or @slots[index].failures > 0 { continue }
    if @survey.accepted.spans.any(span => span.contains(place.span)) { return place.span }
  }

  none
}
