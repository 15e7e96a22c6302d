// Recording how a request ended, in the readings, the map and what's known to fail.

part of poller

// The values of a request that fails stay due, and are asked for again in smaller requests. A
// fallback that fails isn't searched, since it has a part that's already known to fail.
fn Device.record(edit self, span: Span, reply: Reply, now: Micros) {
  proved require @layout.permits(span) and reply.words.size == span.size() and now == @polled_at
  claim @keeps_retry_times(old self, span, now)
  claim has_logged(@survey, old @survey, span, reply.outcome)
  claim keeps_longest(@survey, old @survey, span, reply.outcome)
  claim if reply.outcome is :timed_out | :failed {
    @contact.timeouts == (old @contact).timeouts + 1 and @contact.timed_out_at == now
  } else {
    @contact.timeouts == 0
  }

  if reply.outcome is :ok {
    @former_limit.note_success(span, @survey.refusals, @silences, @fallbacks)
  } else {
    @former_limit.note_failure(span, @survey.refusals, @silences)
  }

  match reply.outcome {
    :ok => {
      cleared = @survey.refusals.spans_inside(span) + @silences.spans_inside(span)
      @note_success(span)
      @store(span, reply.words, now)
      @bring_back(cleared)
      prove @keeps_retry_times(old self, span, now)
      @contact.note_success()
    }
    :refused | :too_long => {
      if @fallbacks.has(span) {
        @fallbacks.note_failure(span, @waits, now)
        @survey.log_refusal(span)
      } else {
        @note_refusal(span, now)
      }

      @contact.note_refusal(span)
    }
    :timed_out | :failed => {
      if @fallbacks.has(span) {
        @fallbacks.note_failure(span, @waits, now)
      } else if @contact.is_answering() {
        @note_silence(span, now)
      }

      @contact.note_timeout(now)
    }
  }
}

fn Device.count_failure(edit self, span: Span, step: Step) {
  was_for_values = step is :meet_ask(_)
    or (step is :take_turn(turn, _) and turn is not :probe and not @fallbacks.has(span))
  for index, place in @layout.places {
    if span.contains(place.span) {
      @slots[index].failures += 1
      if was_for_values { @slots[index].missed_by = span }
    }
  }
}

fn Device.note_success(edit self, span: Span) {
  claim keeps_longest(@survey, old @survey, span, :ok)
  claim @keeps_retry_times(old self, span, @polled_at)
  claim @survey.refusals.have_added_only(none, (old @survey).refusals)
  claim @silences.have_added_only(none, old @silences)
  claim @survey.refusals.have_none_inside(span) and @silences.have_none_inside(span)

  claim every place in @layout.places {
    @has_failed_alone(place)
      == ((old self).has_failed_alone(place) and not span.contains(place.span))
  }

  claim every address: Int {
    @survey.accepts(address) == ((old @survey).accepts(address) or span.start <= address < span.end)
  }

  @survey.note_accepted(span)
  @silences.note_success(span)
  @fallbacks.note_success(span)
}

fn Device.bring_back(edit self, cleared: [Span]) {
  claim @survey.refusals.have_only_brought_back((old @survey).refusals)
  claim @silences.have_only_brought_back(old @silences)
  claim every place in @layout.places {
    @survey.refusals.has(place.span) == (old @survey).refusals.has(place.span)
      and @silences.has(place.span) == (old @silences).has(place.span)
  }

  @survey.bring_back(cleared, @silences)
  @silences.bring_back(cleared, @survey.refusals)
}

fn Device.note_refusal(edit self, span: Span, now: Micros) {
  proved require @layout.permits(span) and now == @polled_at
  claim @keeps_retry_times(old self, span, now)
  claim keeps_longest(@survey, old @survey, span, :refused)
  claim every trouble in @survey.refusals.items {
    trouble.span == span or (old @survey).refusals.has(trouble.span)
  }

  claim every trouble in @silences.items {
    trouble.span != span and (old @silences).has(trouble.span)
  }

  claim every place in @layout.places {
    @survey.refusals.has(place.span)
      == (place.span == span or (old @survey).refusals.has(place.span))
  }

  claim every place in @layout.places {
    @silences.has(place.span) == (place.span != span and (old @silences).has(place.span))
  }

  claim every address: Int {
    @survey.accepts(address)
      == ((old @survey).accepts(address) and not rules_out(address, span, :refused, @layout))
  }

  @survey.note_refused(span, @layout, @waits, now)
  @silences.set_aside_or_drop_around(span)
  if @layout.find_span(span) is some(index) and @slots[index].delivered_by is some(request) {
    @fallbacks.add(span, request, @waits, now)
  }
}

fn Device.note_silence(edit self, span: Span, now: Micros) {
  proved require @layout.permits(span) and now == @polled_at
  claim every place in @layout.places {
    @silences.has(place.span) == (place.span == span or (old @silences).has(place.span))
  }

  claim every trouble in (old @survey).refusals.items {
    @survey.refusals.has(trouble.span) or trouble.span.contains(span)
  }

  claim every trouble in @silences.items {
    trouble.span == span or (old @silences).has(trouble.span)
  }

  claim @survey.has_nothing_beyond(old @survey)
  claim @keeps_retry_times(old self, span, now)

  is_repeat = @silences.has(span)
  @silences.note_failure(span, @layout, @waits, now)
  @silences.drop_explained_by_length()

  prove every place in @layout.places {
    @silences.has(place.span) == (place.span == span or (old @silences).has(place.span))
  }

  prove @silences.have_kept_retry_times(old @silences, span, @waits, now)

  is_explained = not @silences.has(span)
  if is_repeat or is_explained {
    @survey.set_aside_or_drop_around(span)
    @fallbacks.drop(span)
    prove every place in @layout.places {
      @survey.refusals.has(place.span)
        == (place.span != span and (old @survey).refusals.has(place.span))
    }
  }
}

// A value that lay in a gap is refreshed too, though it wasn't due.
fn Device.store(edit self, span: Span, words: [u16], now: Micros) {
  require words.size == span.size()
  proved require @layout.permits(span)
  proved require every trouble in @survey.refusals.items { not span.contains(trouble.span) }
  claim every index, place in @layout.places {
    if span.contains(place.span) {
      is_filled_from(@slots[index], place.span, span, words, now)
        and is_next_multiple(@slots[index].due_at, place.period, now)
        and @slots[index].failures == 0
    } else {
      @slots[index] == (old @slots)[index]
    }
  }

  for index, place in @layout.places {
    if span.contains(place.span) {
      offset = place.span.start - span.start
      @slots[index].store(place, words[offset..offset + place.span.size()], span, now)
    }
  }
}
