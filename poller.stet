// Polls a device's values in few block reads. The gateway keeps the wire protocol and the clock,
// and makes each request that the library asks for.

// A panic would end the gateway, so each index and sum has to be proved safe.
must only panic explicitly

part choosing, polling, recording, restarts, terms

import ./asks { Ask, Asks }
import ./barriers { Barriers }
import ./changes
import ./contact { Contact }
import ./fallbacks { Fallbacks }
import ./layout { Layout, Place }
import ./limits { FormerLimit, length_limit }
import ./planner { Costs, Wanted }
import ./results { Outcome, Reading, Status }
import ./setup { Cost, Micros, Period, Problem, Range, Settings, Value }
import ./slots { Sample, Slot, is_next_multiple }
import ./snapshot { SavedValue, Snapshot }
import ./spans { Span }
import ./survey { DeviceMap, Survey }
import ./troubles { Probe, Troubles }
import ./turns { Standing, Turn, Turns }
import ./waits { Waits }

// What `poll` returns if the device has no value that may be read.
export const never_due = Int.max_value()

// One device: its values, their latest readings, and what it has been seen to accept.
pub type Device {
  layout: Layout,
  // Only `new` sets this, so a method that changes the layout breaks the last claim below. The C
  // header would list a `claim every method` as not proved, even when it is.
  layout_as_set_up: ProofOnly<Layout>,
  costs: Costs,
  waits: Waits,
  // There's one for each of the layout's places.
  slots: List<Slot>,
  survey: Survey,
  // Requests that went unanswered while the device was answering others. They're avoided as
  // refusals are, but they're kept out of the survey, since they say nothing certain about any
  // address.
  silences: Troubles = Troubles { repeats_first: true },
  fallbacks: Fallbacks = Fallbacks {},
  former_limit: FormerLimit = FormerLimit.new(),
  contact: Contact = Contact.new(),
  turns: Turns = Turns.new(),
  asks: Asks = Asks {},
  polled_at: Micros = 0,
}
  claim @slots.size == @layout.places.size
  claim @survey.refusals.fit(@layout) and @silences.fit(@layout)
  claim @survey.refusals.were_queued_by(@polled_at) and @silences.were_queued_by(@polled_at)
  claim have_permitted_requests(@slots, @layout)
  claim @fallbacks.fit(@layout)
  claim every index, place in @layout.places {
    has_right_fallback(place, @slots[index], @survey.refusals, @fallbacks)
  }
  claim @asks.fit(@layout)
  claim @contact.timeouts == 0 or any place in @layout.places { place.is_allowed() }
  claim identical(@layout, @layout_as_set_up)

// Sets up a device. The tables are copied, and may be in any order.
export fn Device.new(settings: Settings, values: [Value], unsafe: [Range]) -> Device fails Problem {
  claim if succeeds { result.is_set_up_with(settings, values, unsafe) }
  claim if succeeds {
    every slot in result.slots {
      slot.sample is none and slot.delivered_by is none and slot.due_at == 0 and slot.failures == 0
    }
  }

  claim if succeeds {
    result.survey.refusals.items.is_empty()
      and result.survey.refusals.longest is none
      and result.survey.served.is_empty()
      and result.survey.refused.is_empty()
      and every address: Int { not result.survey.accepts(address) }
  }

  claim if succeeds {
    result.contact.timeouts == 0 and result.silences.items.is_empty()
  }

  claim if succeeds {
    result.survey.refusals.set_aside.is_empty() and result.silences.set_aside.is_empty()
  }

  claim if succeeds { result.asks == Asks {} }

  request = Cost.of(settings.request_time) else fail :bad_settings
  address = Cost.of(settings.address_time) else fail :bad_settings
  shortest = Period.of(settings.min_retry_wait) else fail :bad_settings
  longest = Period.of(settings.max_retry_wait) else fail :bad_settings
  if shortest > longest { fail :bad_settings }

  layout = Layout.new(values, unsafe, settings.max_request_size)
  slots = List.filled(layout.places.size, Slot {})
  Device {
    layout_as_set_up: proof_only(layout),
    layout,
    costs: Costs { request, address },
    waits: Waits { shortest, longest },
    slots,
    survey: Survey.new(),
  }
}

// Asks for a value to be read now, without making a request. Poll next, whatever time you were
// told. A value that's unsafe or oversized is still never requested.
export fn Device.ask(edit self, id: u32) fails Problem {
  claim succeeds == (@layout.find(id) is not none)
  claim if fails { identical(self, old self) }

  // It makes the value due, and changes no reading or status.
  claim identical(self, Device { ..old self, slots: @slots, asks: @asks })
  claim every index, slot in @slots {
    before = (old @slots)[index]
    if @layout.find(id) == index and @layout.places[index].is_allowed() {
      slot == Slot { ..before, due_at: min(before.due_at, @polled_at) }
    } else {
      slot == before
    }
  }

  // It joins the end of the queue, unless an ask for the same addresses is there.
  claim @asks.run == (old @asks).run
  claim if @layout.find(id) is some(index) {
    place = @layout.places[index]
    if place.is_allowed() and every ask in (old @asks).items { ask.value != place.span } {
      shares_line = (old @asks).run is some(run) and run.is_too_long
      @asks.items == (old @asks).items + [Ask { value: place.span, shares_line }]
    } else {
      @asks.items == (old @asks).items
    }
  }

  index = @layout.find(id) else fail :unknown_id(id)
  place = @layout.places[index]
  if not place.is_allowed() { return }

  @asks.add(place.span)
  @slots[index].due_at = min(@slots[index].due_at, @polled_at)
}

// Returns a value's latest reading, without making a request.
export fn Device.reading(self, id: u32, now: Int) -> Reading fails Problem {
  claim succeeds == (@polled_at <= now <= setup.max_time and @layout.find(id) is not none)
  claim if succeeds and @layout.find(id) is some(index) {
    match @slots[index].sample {
      some(sample) =>
        result.words == sample.words and result.age is some(age) and age == now - sample.read_at
      none => result.words.is_empty() and result.age is none
    }
  }

  claim if succeeds and @layout.find(id) is some(index) {
    result.status == @true_status(@layout.places[index], @slots[index])
  }

  time = @checked_time(now)
  index = @layout.find(id) else fail :unknown_id(id)
  status = @status(index)
  some(sample) = @slots[index].sample else return Reading { status, words: [], age: none }
  Reading { status, words: sample.words, age: time - sample.read_at }
}

// Returns what the device has been seen to accept and to refuse.
export fn Device.map(self) -> DeviceMap {
  claim @survey.is_listed_by(result.accepted)
  claim @survey.bears_out(result, @layout)
  claim result.longest_accepted == @survey.longest_size()
  claim every trouble in @survey.refusals.items {
    any refusal in result.refused { refusal.range.span() == trouble.span }
  }

  claim every refusal in result.refused {
    any trouble in @survey.refusals.items { refusal.range.span() == trouble.span }
  }

  claim every later in 1..result.refused.size {
    result.refused[later - 1].range.first <= result.refused[later].range.first
  }

  prove every trouble in @survey.refusals.items {
    if trouble.is_settled() and not trouble.cuts.is_empty() {
      troubles.was_served_in_parts(trouble.span, @survey.served)
    }
  }

  @survey.map()
}

// Describes a problem in English.
export fn describe(problem: Problem) -> Text { "{problem}" }

fn Device.checked_time(self, now: Int) -> Micros fails Problem {
  if now < @polled_at { fail :bad_time }
  Micros.of(now) else fail :bad_time
}

fn Device.status(self, index: Size) -> Status {
  require index < @layout.places.size

  place = @layout.places[index]
  if @layout.unsafe.any(span => span.overlaps(place.span)) { return :unsafe }
  if not place.is_allowed() { return :oversized }
  if @contact.is_offline() or @silences.has(place.span) { return :no_answer }
  if @survey.refusals.has(place.span) { return :refused }
  if @slots[index].sample is none { :waiting } else { :ok }
}
