// Polls a device's values in few block reads. The gateway keeps the wire protocol and the clock,
// and makes each request that the library asks for.

// A panic would end the gateway, so each index and sum has to be proved safe.
must only panic explicitly

part choosing, recording, restarts, terms

import ./asks { Ask, Asks }
import ./barriers { Barriers }
import ./changes
import ./contact { Contact }
import ./fallbacks { Fallbacks }
import ./layout { Layout, Place }
import ./limits { FormerLimit, length_limit }
import ./planner { Costs, Wanted }
import ./setup { Cost, Micros, Period, Problem, Range, Settings, Value }
import ./slots { Sample, Slot, is_next_multiple }
import ./snapshot { SavedValue, Snapshot }
import ./spans { Edge, Span }
import ./survey { DeviceMap, Survey }
import ./troubles { Probe, Troubles, Waits }
import ./turns { Standing, Turn, Turns }

// What `poll` returns if the device has no value that may be read.
export const never_due = Int.max_value()

// How a request ended.
pub type Outcome =
  // Every word was filled in.
  | ok
  // The device answered that it won't serve this request, for any reason or none.
  | refused
  // The device answered that the request is too long. It's treated as any other refusal.
  | too_long
  // No answer came in time.
  | timed_out
  // Anything else that isn't a verdict on the request, such as a bad checksum, a lost connection or
  // a busy device. It's treated as a timeout.
  | failed

// How a value stands now. It may have words from an earlier read in any status.
pub type Status =
  // It hasn't been read yet.
  | waiting
  // It has been read, and hasn't failed by itself since. Its age says how long ago that was. A
  // timeout that follows another isn't held against the value.
  | ok
  // The device refused it when it was asked for by itself. It's tried again now and then.
  | refused
  // A request for it alone went unanswered, or the whole device is offline.
  | no_answer
  // It's never requested, because it has an address that was declared unsafe.
  | unsafe
  // It's never requested, because it's longer than max_request_size.
  | oversized

pub data Reading {
  status: Status,
  // The latest words that were read, or no words if it has never been read. They're lent until the
  // device is next polled, asked for a value or dropped.
  words: [u16],
  // Microseconds since the request that returned those words began.
  age: Int?,
}

// One device: its values, their latest readings, and what it has been seen to accept.
pub type Device {
  layout: Layout,
  // Only `new` sets this, so a method that changes the layout breaks the last claim below. The C
  // header would list a `claim every method` as not proved, even when it is.
  layout_as_set_up: ProofOnly<Layout>,
  costs: Costs,
  waits: Waits,
  // There's one for each of the layout's places.
  slots: List<Slot>,
  survey: Survey,
  // Requests that went unanswered while the device was answering others. They're avoided as
  // refusals are, but they're kept out of the survey, since they say nothing certain about any
  // address.
  silences: Troubles = Troubles { repeats_first: true },
  fallbacks: Fallbacks = Fallbacks {},
  former_limit: FormerLimit = FormerLimit.new(),
  contact: Contact = Contact.new(),
  turns: Turns = Turns.new(),
  asks: Asks = Asks {},
  polled_at: Micros = 0,
}
  claim @slots.size == @layout.places.size
  claim @survey.refusals.fit(@layout) and @silences.fit(@layout)
  claim @survey.refusals.were_queued_by(@polled_at) and @silences.were_queued_by(@polled_at)
  claim have_permitted_requests(@slots, @layout)
  claim @fallbacks.fit(@layout)
  claim every index, place in @layout.places {
    has_right_fallback(place, @slots[index], @survey.refusals, @fallbacks)
  }
  claim @asks.fit(@layout)
  claim @contact.timeouts == 0 or any place in @layout.places { place.is_allowed() }
  claim identical(@layout, @layout_as_set_up)

// Sets up a device. The tables are copied, and may be in any order.
export fn Device.new(settings: Settings, values: [Value], unsafe: [Range]) -> Device fails Problem {
  claim if succeeds {
    result.layout.describes(values, unsafe) and result.layout.max_size == settings.max_request_size
  }

  claim if succeeds {
    result.costs.request == settings.request_time
      and result.costs.address == settings.address_time
      and result.waits.shortest == settings.min_retry_wait
      and result.waits.longest == settings.max_retry_wait
  }

  claim if succeeds {
    every slot in result.slots {
      slot.sample is none and slot.delivered_by is none and slot.due_at == 0 and slot.failures == 0
    }
  }

  claim if succeeds {
    result.survey.refusals.items.is_empty()
      and result.survey.refusals.longest is none
      and result.survey.served.is_empty()
      and result.survey.refused.is_empty()
      and every address: Int { not result.survey.accepts(address) }
  }

  claim if succeeds {
    result.contact.timeouts == 0 and result.silences.items.is_empty()
  }

  claim if succeeds {
    result.survey.refusals.set_aside.is_empty() and result.silences.set_aside.is_empty()
  }

  claim if succeeds { result.asks == Asks {} }

  request = Cost.of(settings.request_time) else fail :bad_settings
  address = Cost.of(settings.address_time) else fail :bad_settings
  shortest = Period.of(settings.min_retry_wait) else fail :bad_settings
  longest = Period.of(settings.max_retry_wait) else fail :bad_settings
  if shortest > longest { fail :bad_settings }

  layout = Layout.new(values, unsafe, settings.max_request_size)
  slots = List.filled(layout.places.size, Slot {})
  Device {
    layout_as_set_up: proof_only(layout),
    layout,
    costs: Costs { request, address },
    waits: Waits { shortest, longest },
    slots,
    survey: Survey.new(),
  }
}

// Makes at most one request, and returns when to call again. That's `now` if it made one. `now` is
// in microseconds, from a clock that never goes back.
//
// `read_block` is given the first address, and room for one word from each address that's wanted.
// It mustn't use this device.
export fn Device.poll(edit self, now: Int, read_block: fn(u32, edit [u16]) -> Outcome) -> Int
    fails Problem {
  // The tables and the settings stay as they were set up.
  claim identical(@layout, old @layout) and @costs == old @costs and @waits == old @waits

  // No request has an unsafe address, takes part of a value, or is too long for the protocol.
  claim before send(span, _) { (old @layout).permits(span) }
  claim send.calls.size <= 1

  // It never sits idle while a sound value is due, whatever has happened to the others.
  claim fails == not old @polled_at <= now <= setup.max_time
  claim if succeeds and (old self).has_sound_value_due(now) and not (old @contact).is_offline() {
    send called
  }

  // It asks to be called again at once if it made a request. If not, it names a later time, but
  // none that would have the gateway sleep while a sound value is due.
  claim if succeeds {
    if send called { result == now } else { result > now }
  }

  claim if succeeds and result > now and not @contact.is_offline() {
    not @has_sound_value_due(result - 1)
  }

  // No failure is given up on. The gateway never sleeps through a retry, except to pace a device
  // that's offline, and a retry is put off only by failing again, for at most max_retry_wait.
  claim if succeeds and result > now {
    @has_no_retry_before(result)
      or (@contact.timeouts >= 3 and result == @contact.timed_out_at + @waits.shortest)
  }

  claim if send never called { @silences == old @silences and @fallbacks == old @fallbacks }
  claim every send(span, _) returned _ { @keeps_retry_times(old self, span, now) }

  // Nothing changes for a value that wasn't in the request.
  claim every index, place in @layout.places {
    @slots[index] == (old @slots)[index]
      or any send(span, _) returned _ { span.contains(place.span) }
  }

  // A value stays due until it's read, and is then due at the next multiple of its period.
  claim every index, place in @layout.places {
    @slots[index].due_at == (old @slots)[index].due_at
      or any send(span, _) returned reply { reply.outcome is :ok and span.contains(place.span) }
  }

  claim every send(span, _) returned reply {
    every index, place in @layout.places {
      if reply.outcome is :ok and span.contains(place.span) {
        is_next_multiple(@slots[index].due_at, place.period, now)
      }
    }
  }

  // Each request that isn't a check is for the oldest ask, or is a turn and keeps the rule of
  // turns.
  claim every send(span, _) returned _ {
    if (old @contact).timeouts == 0 {
      (old self).is_fair_turn(span, now, @turns)
        or ((old self).may_go_ahead(span, now) and @turns == old @turns)
    }
  }

  claim if send never called or (old @contact).timeouts > 0 { @turns == old @turns }

  // While an ask stands, only the pause of a device that's offline goes without a request.
  claim if succeeds and not (old @asks).items.is_empty() and send never called {
    @contact.timeouts >= 3 and result == @contact.timed_out_at + @waits.shortest
  }

  // Each request that isn't a check holds the oldest ask, unless that lets one turn go first.
  claim every send(span, _) returned _ {
    if (old @contact).timeouts == 0 and (old @asks).items.first() is some(oldest) {
      span.contains(oldest.value) or ((old @asks).owe_turn() and not @asks.owe_turn())
    }
  }

  // An ask stands, in its place in the queue, just until a request has held its value. A check that
  // goes unanswered doesn't count.
  claim if send never called { @asks.items == (old @asks).items }
  claim every send(span, _) returned reply {
    if (old @contact).timeouts > 0 and reply.outcome is :timed_out | :failed {
      @asks.items == (old @asks).items
    } else {
      @asks.items == (old @asks).items.filter(ask => not span.contains(ask.value))
    }
  }

  // A run of asks ends when a poll finds none, with the device answering. Checks leave it alone.
  claim if fails or (old @contact).timeouts > 0 { @asks.run == (old @asks).run }
  claim if succeeds and (old @asks).items.is_empty() and (old @contact).timeouts == 0 {
    @asks.run is none
  }

  // A value counts as having failed from a failed request that it was in, until it's next read.
  claim every send(span, _) returned reply {
    every index, place in @layout.places {
      if span.contains(place.span) { (@slots[index].failures == 0) == (reply.outcome is :ok) }
    }
  }

  // Timeouts are counted until the device next answers.
  claim if send never called { @contact == old @contact }
  claim every send(_, _) returned reply {
    if reply.outcome is :timed_out | :failed {
      @contact.timeouts == (old @contact).timeouts + 1 and @contact.timed_out_at == now
    } else {
      @contact.timeouts == 0
    }
  }

  // A timeout is followed by a request for one value. After three running, there's one of those
  // after each wait, whether or not anything is due, and no other.
  claim before send(span, _) {
    (old @contact).timeouts == 0 or (old @layout).is_one_value(span)
  }

  claim if succeeds and (old @contact).timeouts >= 3 {
    pause_end = (old @contact).timed_out_at + @waits.shortest
    result == max(now, pause_end) and if now >= pause_end { send called } else { send never called }
  }

  // A reading changes only to words that this call's request returned, and is dated by it.
  claim every index, place in @layout.places {
    (@slots[index].sample == (old @slots)[index].sample
        and @slots[index].delivered_by == (old @slots)[index].delivered_by)
      or any send(span, _) returned reply {
        reply.outcome is :ok and is_filled_from(@slots[index], place.span, span, reply.words, now)
      }
  }

  // A successful request refreshes every value in it.
  claim every send(span, _) returned reply {
    every index, place in @layout.places {
      if reply.outcome is :ok and span.contains(place.span) {
        is_filled_from(@slots[index], place.span, span, reply.words, now)
      }
    }
  }

  // A value is ok once it's read, and has the status of its failure once it fails by itself.
  claim every send(span, _) returned reply {
    every index, place in @layout.places {
      status = @true_status(place, @slots[index])
      match reply.outcome {
        :ok => status is :ok or not span.contains(place.span)
        :refused | :too_long => status is :refused or span != place.span
        :timed_out | :failed =>
          status is :no_answer or span != place.span or (old @contact).timeouts > 0
      }
    }
  }

  // A value that has failed by itself never looks ok again until it has been read.
  claim every place in @layout.places {
    @has_failed_alone(place)
      or not (old self).has_failed_alone(place)
      or any send(span, _) returned reply { reply.outcome is :ok and span.contains(place.span) }
  }

  // A request is avoided as unanswered only if it was, and the one before it was answered.
  claim every send(span, _) returned reply {
    is_held_against = reply.outcome is :timed_out | :failed and (old @contact).timeouts == 0
    @silences.add_only(if is_held_against { span } else { none }, old @silences)
  }

  // Without an answer from the device, nothing is added to its map or confirmed there.
  claim if every send(_, _) returned reply { reply.outcome is :timed_out | :failed } {
    @survey.has_nothing_beyond(old @survey)
  }

  // A fallback that fails changes nothing on the map, and starts no search.
  claim every send(span, _) returned reply {
    if (old @fallbacks).has(span) and reply.outcome is not :ok {
      @survey.has_same_map_as(old @survey) and @silences == old @silences
    }
  }

  // The map gains a refusal, or an accepted address, only by the device's own answer. That may be
  // an earlier answer, if the refusal was set aside.
  claim every send(span, _) returned reply {
    is_refused = reply.outcome is :refused | :too_long
    @survey.refusals.add_only(if is_refused { span } else { none }, (old @survey).refusals)
  }

  claim every address: Int {
    not @survey.accepts(address)
      or (old @survey).accepts(address)
      or any send(span, _) returned reply {
        span.start <= address < span.end and reply.outcome is :ok
      }
  }

  // The answers that the map's findings are judged by are just the ones that the device gave.
  claim if send never called { identical(@survey, old @survey) }
  claim every send(span, _) returned reply { has_logged(@survey, old @survey, span, reply.outcome) }

  // What the device has just served is on the map as accepted, and none of it as refused.
  claim every send(span, _) returned reply {
    if reply.outcome is :ok { @is_mapped_as_served(span) }
  }

  // The longest request that was served stands until a limit is found inside it.
  claim every send(span, _) returned reply {
    keeps_longest(@survey, old @survey, span, reply.outcome)
  }

  // An accepted address leaves the map just when it's refused alone, or as a value.
  claim every address: Int {
    @survey.accepts(address)
      or not (old @survey).accepts(address)
      or any send(span, _) returned reply { rules_out(address, span, reply.outcome, @layout) }
  }

  claim every send(span, _) returned reply {
    every address: Int {
      if rules_out(address, span, reply.outcome, @layout) { not @survey.accepts(address) }
    }
  }

  time = @checked_time(now)
  @polled_at = time

  step = @next_step(time)
  if step is :meet_ask(_) {
    @asks.extend_run(@longest_run_of_asks(), time)
  } else if @contact.is_answering() {
    @asks.give_way()
  }

  span = match step {
    :wait_until(later) => return later
    :take_turn(_, request) | :meet_ask(request) => request
    :check => @contact.choose_check(@layout, @slots) else never
  }

  if step is :take_turn(turn, _) { @turns.note(turn) }
  reply = send(span, read_block)
  is_unanswered_check = step is :check and reply.outcome is :timed_out | :failed
  if not is_unanswered_check { @asks.meet(span) }
  if reply.outcome is not :ok { @count_failure(span, step) }
  @record(span, reply, time)
  now
}

// Asks for a value to be read now, without making a request. Poll next, whatever time you were
// told. A value that's unsafe or oversized is still never requested.
export fn Device.ask(edit self, id: u32) fails Problem {
  claim succeeds == (@layout.find(id) is not none)
  claim if fails { identical(self, old self) }

  // It makes the value due, and changes no reading or status.
  claim identical(self, Device { ..old self, slots: @slots, asks: @asks })
  claim every index, slot in @slots {
    before = (old @slots)[index]
    if @layout.find(id) == index and @layout.places[index].is_allowed() {
      slot == Slot { ..before, due_at: min(before.due_at, @polled_at) }
    } else {
      slot == before
    }
  }

  // It joins the end of the queue, unless an ask for the same addresses is there.
  claim @asks.run == (old @asks).run
  claim if @layout.find(id) is some(index) {
    place = @layout.places[index]
    if place.is_allowed() and every ask in (old @asks).items { ask.value != place.span } {
      shares_line = (old @asks).run is some(run) and run.is_too_long
      @asks.items == (old @asks).items + [Ask { value: place.span, shares_line }]
    } else {
      @asks.items == (old @asks).items
    }
  }

  index = @layout.find(id) else fail :unknown_id(id)
  place = @layout.places[index]
  if not place.is_allowed() { return }

  @asks.add(place.span)
  @slots[index].due_at = min(@slots[index].due_at, @polled_at)
}

// Returns a value's latest reading, without making a request.
export fn Device.reading(self, id: u32, now: Int) -> Reading fails Problem {
  claim succeeds == (@polled_at <= now <= setup.max_time and @layout.find(id) is not none)
  claim if succeeds and @layout.find(id) is some(index) {
    match @slots[index].sample {
      some(sample) =>
        result.words == sample.words and result.age is some(age) and age == now - sample.read_at
      none => result.words.is_empty() and result.age is none
    }
  }

  claim if succeeds and @layout.find(id) is some(index) {
    result.status == @true_status(@layout.places[index], @slots[index])
  }

  time = @checked_time(now)
  index = @layout.find(id) else fail :unknown_id(id)
  status = @status(index)
  some(sample) = @slots[index].sample else return Reading { status, words: [], age: none }
  Reading { status, words: sample.words, age: time - sample.read_at }
}

// Returns what the device has been seen to accept and to refuse.
export fn Device.map(self) -> DeviceMap {
  claim @survey.is_listed_by(result.accepted)
  claim @survey.bears_out(result, @layout)
  claim result.longest_accepted == @survey.longest_size()
  claim every trouble in @survey.refusals.items {
    any refusal in result.refused { refusal.range.span() == trouble.span }
  }

  claim every refusal in result.refused {
    any trouble in @survey.refusals.items { refusal.range.span() == trouble.span }
  }

  claim every later in 1..result.refused.size {
    result.refused[later - 1].range.first <= result.refused[later].range.first
  }

  prove every trouble in @survey.refusals.items {
    if trouble.is_settled() and not trouble.cuts.is_empty() {
      troubles.was_served_in_parts(trouble.span, @survey.served)
    }
  }

  @survey.map()
}

// Describes a problem in English.
export fn describe(problem: Problem) -> Text { "{problem}" }

fn Device.checked_time(self, now: Int) -> Micros fails Problem {
  if now < @polled_at { fail :bad_time }
  Micros.of(now) else fail :bad_time
}

fn Device.status(self, index: Size) -> Status {
  require index < @layout.places.size

  place = @layout.places[index]
  if @layout.unsafe.any(span => span.overlaps(place.span)) { return :unsafe }
  if not place.is_allowed() { return :oversized }
  if @contact.is_offline() or @silences.has(place.span) { return :no_answer }
  if @survey.refusals.has(place.span) { return :refused }
  if @slots[index].sample is none { :waiting } else { :ok }
}

data Reply { outcome: Outcome, words: List<u16> }

// Every request goes through here. The buffer is a new one, so a read that fails halfway spoils no
// reading.
fn send(span: Span, read_block: fn(u32, edit [u16]) -> Outcome) -> Reply {
  var words = List.filled(span.size(), u16(0))
  outcome = read_block(u32(span.start), edit words)
  Reply { outcome, words }
}
