// One poll, and all that's claimed of it. Its request is chosen in choosing.stet, and the answer is
// recorded in recording.stet.

part of poller

// Makes at most one request, and returns when to call again. That's `now` if it made one. `now` is
// in microseconds, from a clock that never goes back.
//
// `read_block` is given the first address, and room for one word from each address that's wanted.
// It mustn't use this device.
export fn Device.poll(edit self, now: Int, read_block: fn(u32, edit [u16]) -> Outcome) -> Int
    fails Problem {
  // The tables and the settings stay as they were set up.
  claim identical(@layout, old @layout) and @costs == old @costs and @waits == old @waits

  // No request has an unsafe address, takes part of a value, or is too long for the protocol.
  claim before send(span, _) { (old @layout).permits(span) }
  claim send.calls.size <= 1

  // It never sits idle while a sound value is due, whatever has happened to the others.
  claim fails == not old @polled_at <= now <= setup.max_time
  claim if succeeds and (old self).has_sound_value_due(now) and not (old @contact).is_offline() {
    send called
  }

  // It asks to be called again at once if it made a request. If not, it names a later time, but
  // none that would have the gateway sleep while a sound value is due.
  claim if succeeds {
    if send called { result == now } else { result > now }
  }

  claim if succeeds and result > now and not @contact.is_offline() {
    not @has_sound_value_due(result - 1)
  }

  // No failure is given up on. The gateway never sleeps through a retry, except to pace a device
  // that's offline, and a retry is put off only by failing again, for at most max_retry_wait.
  claim if succeeds and result > now {
    @has_no_retry_before(result)
      or (@contact.timeouts >= 3 and result == @contact.timed_out_at + @waits.shortest)
  }

  claim if send never called { @silences == old @silences and @fallbacks == old @fallbacks }
  claim every send(span, _) returned _ { @keeps_retry_times(old self, span, now) }

  // Nothing changes for a value that wasn't in the request.
  claim every index, place in @layout.places {
    @slots[index] == (old @slots)[index]
      or any send(span, _) returned _ { span.contains(place.span) }
  }

  // A value stays due until it's read, and is then due at the next multiple of its period.
  claim every index, place in @layout.places {
    @slots[index].due_at == (old @slots)[index].due_at
      or any send(span, _) returned reply { reply.outcome is :ok and span.contains(place.span) }
  }

  claim every send(span, _) returned reply {
    every index, place in @layout.places {
      if reply.outcome is :ok and span.contains(place.span) {
        is_next_multiple(@slots[index].due_at, place.period, now)
      }
    }
  }

  // Each request that isn't a check is for the oldest ask, or is a turn and keeps the rule of
  // turns.
  claim every send(span, _) returned _ {
    if (old @contact).timeouts == 0 {
      (old self).is_fair_turn(span, now, @turns)
        or ((old self).may_go_ahead(span, now) and @turns == old @turns)
    }
  }

  claim if send never called or (old @contact).timeouts > 0 { @turns == old @turns }

  // While an ask stands, only the pause of a device that's offline goes without a request.
  claim if succeeds and not (old @asks).items.is_empty() and send never called {
    @contact.timeouts >= 3 and result == @contact.timed_out_at + @waits.shortest
  }

  // Each request that isn't a check holds the oldest ask, unless that lets one turn go first.
  claim every send(span, _) returned _ {
    if (old @contact).timeouts == 0 and (old @asks).items.first() is some(oldest) {
      span.contains(oldest.value) or ((old @asks).owe_turn() and not @asks.owe_turn())
    }
  }

  // An ask stands, in its place in the queue, just until a request has held its value. A check that
  // goes unanswered doesn't count.
  claim if send never called { @asks.items == (old @asks).items }
  claim every send(span, _) returned reply {
    if (old @contact).timeouts > 0 and reply.outcome is :timed_out | :failed {
      @asks.items == (old @asks).items
    } else {
      @asks.items == (old @asks).items.filter(ask => not span.contains(ask.value))
    }
  }

  // A run of asks ends when a poll finds none, with the device answering. Checks leave it alone.
  claim if fails or (old @contact).timeouts > 0 { @asks.run == (old @asks).run }
  claim if succeeds and (old @asks).items.is_empty() and (old @contact).timeouts == 0 {
    @asks.run is none
  }

  // A value counts as having failed from a failed request that it was in, until it's next read.
  claim every send(span, _) returned reply {
    every index, place in @layout.places {
      if span.contains(place.span) { (@slots[index].failures == 0) == (reply.outcome is :ok) }
    }
  }

  // Timeouts are counted until the device next answers.
  claim if send never called { @contact == old @contact }
  claim every send(_, _) returned reply {
    if reply.outcome is :timed_out | :failed {
      @contact.timeouts == (old @contact).timeouts + 1 and @contact.timed_out_at == now
    } else {
      @contact.timeouts == 0
    }
  }

  // A timeout is followed by a request for one value. After three running, there's one of those
  // after each wait, whether or not anything is due, and no other.
  claim before send(span, _) {
    (old @contact).timeouts == 0 or (old @layout).is_one_value(span)
  }

  claim if succeeds and (old @contact).timeouts >= 3 {
    pause_end = (old @contact).timed_out_at + @waits.shortest
    result == max(now, pause_end) and if now >= pause_end { send called } else { send never called }
  }

  // A reading changes only to words that this call's request returned, and is dated by it.
  claim every index, place in @layout.places {
    (@slots[index].sample == (old @slots)[index].sample
        and @slots[index].delivered_by == (old @slots)[index].delivered_by)
      or any send(span, _) returned reply {
        reply.outcome is :ok and is_filled_from(@slots[index], place.span, span, reply.words, now)
      }
  }

  // A successful request refreshes every value in it.
  claim every send(span, _) returned reply {
    every index, place in @layout.places {
      if reply.outcome is :ok and span.contains(place.span) {
        is_filled_from(@slots[index], place.span, span, reply.words, now)
      }
    }
  }

  // A value is ok once it's read, and has the status of its failure once it fails by itself.
  claim every send(span, _) returned reply {
    every index, place in @layout.places {
      status = @true_status(place, @slots[index])
      match reply.outcome {
        :ok => status is :ok or not span.contains(place.span)
        :refused | :too_long => status is :refused or span != place.span
        :timed_out | :failed =>
          status is :no_answer or span != place.span or (old @contact).timeouts > 0
      }
    }
  }

  // A value that has failed by itself never looks ok again until it has been read.
  claim every place in @layout.places {
    @has_failed_alone(place)
      or not (old self).has_failed_alone(place)
      or any send(span, _) returned reply { reply.outcome is :ok and span.contains(place.span) }
  }

  // A request is avoided as unanswered only if it was, and the one before it was answered.
  claim every send(span, _) returned reply {
    is_held_against = reply.outcome is :timed_out | :failed and (old @contact).timeouts == 0
    @silences.have_added_only(if is_held_against { span } else { none }, old @silences)
  }

  // Without an answer from the device, nothing is added to its map or confirmed there.
  claim if every send(_, _) returned reply { reply.outcome is :timed_out | :failed } {
    @survey.has_nothing_beyond(old @survey)
  }

  // A fallback that fails changes nothing on the map, and starts no search.
  claim every send(span, _) returned reply {
    if (old @fallbacks).has(span) and reply.outcome is not :ok {
      @survey.has_same_map_as(old @survey) and @silences == old @silences
    }
  }

  // The map gains a refusal, or an accepted address, only by the device's own answer. That may be
  // an earlier answer, if the refusal was set aside.
  claim every send(span, _) returned reply {
    is_refused = reply.outcome is :refused | :too_long
    @survey.refusals.have_added_only(if is_refused { span } else { none }, (old @survey).refusals)
  }

  claim every address: Int {
    not @survey.accepts(address)
      or (old @survey).accepts(address)
      or any send(span, _) returned reply {
        span.start <= address < span.end and reply.outcome is :ok
      }
  }

  // The answers that the map's findings are judged by are just the ones that the device gave.
  claim if send never called { identical(@survey, old @survey) }
  claim every send(span, _) returned reply { has_logged(@survey, old @survey, span, reply.outcome) }

  // What the device has just served is on the map as accepted, and none of it as refused.
  claim every send(span, _) returned reply {
    if reply.outcome is :ok { @is_mapped_as_served(span) }
  }

  // The longest request that was served stands until a limit is found inside it.
  claim every send(span, _) returned reply {
    keeps_longest(@survey, old @survey, span, reply.outcome)
  }

  // An accepted address leaves the map just when it's refused alone, or as a value.
  claim every address: Int {
    @survey.accepts(address)
      or not (old @survey).accepts(address)
      or any send(span, _) returned reply { rules_out(address, span, reply.outcome, @layout) }
  }

  claim every send(span, _) returned reply {
    every address: Int {
      if rules_out(address, span, reply.outcome, @layout) { not @survey.accepts(address) }
    }
  }

  time = @checked_time(now)
  @polled_at = time

  step = @next_step(time)
  if step is :meet_ask(_) {
    @asks.extend_run(@longest_run_of_asks(), time)
  } else if @contact.is_answering() {
    @asks.give_way()
  }

  span = match step {
    :wait_until(later) => return later
    :take_turn(_, request) | :meet_ask(request) => request
    :check => @contact.choose_check(@layout, @slots) else never
  }

  if step is :take_turn(turn, _) { @turns.note(turn) }
  reply = send(span, read_block)
  is_unanswered_check = step is :check and reply.outcome is :timed_out | :failed
  if not is_unanswered_check { @asks.meet(span) }
  if reply.outcome is not :ok { @count_failure(span, step) }
  @record(span, reply, time)
  now
}

data Reply { outcome: Outcome, words: List<u16> }

// Every request goes through here. The buffer is a new one, so a read that fails halfway spoils no
// reading.
fn send(span: Span, read_block: fn(u32, edit [u16]) -> Outcome) -> Reply {
  var words = List.filled(span.size(), u16(0))
  outcome = read_block(u32(span.start), edit words)
  Reply { outcome, words }
}
