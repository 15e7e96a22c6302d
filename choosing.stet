// Choosing what a poll does: wait, make a check, meet an ask or take a turn. Nothing here changes
// the device.

part of poller

type Step = take_turn(Turn, Span) | meet_ask(Span) | check | wait_until(Int)

fn Device.next_step(self, now: Micros) -> Step {
  proved require @polled_at <= now
  claim if result is :take_turn(_, span) { @layout.permits(span) }
  claim if result is :meet_ask(span) { @layout.permits(span) and @may_go_ahead(span, now) }
  claim if not @asks.items.is_empty() {
    match result {
      :take_turn(_, _) => @asks.owe_turn()
      :wait_until(later) => later == @contact.paused_until(@waits.shortest)
      :meet_ask(_) | :check => true
    }
  }

  claim if @has_sound_value_due(now) and not @contact.is_offline() { result is not :wait_until(_) }
  claim if result is :wait_until(later) {
    later > now
      and (later == @contact.paused_until(@waits.shortest) or not @has_sound_value_due(later - 1))
  }

  claim if result is :wait_until(later) {
    later == @contact.paused_until(@waits.shortest)
      or (not @contact.is_offline() and @has_no_retry_before(later))
  }

  claim if result is :take_turn(turn, span) {
    match turn {
      :routine_read => @holds_oldest_unfailed_value(span, now)
      :read_after_failure | :early_read | :early_retry => @holds_failed_value(span, now)
      :probe => @is_probe(span) and not (@turns.has_just_probed() and @has_sound_value_due(now))
    }
  }

  claim if result is :take_turn(turn, _)
      and @turns.has_just_searched()
      and @has_unfailed_value_due(now) {
    turn is :routine_read
  }

  claim if result is not :wait_until(_) {
    (result is :check) == not @contact.is_answering()
      and now >= @contact.paused_until(@waits.shortest)
  }

  due = @due_values(now)
  probe = @next_probe()

  work_at = min(due.oldest_at, probe?.due_at else never_due)
  can_rest = @asks.items.is_empty() and not @contact.is_offline()
  next_at = max(if can_rest { work_at } else { now }, @contact.paused_until(@waits.shortest))
  if next_at > now { return :wait_until(next_at) }

  // Asks wait for the checks, or a few for ignored values would take a working device offline.
  if not @contact.is_answering() { return :check }
  if @asks.items.first() is some(ask) and not (@asks.owe_turn() and work_at <= now) {
    return :meet_ask(@request_for_ask(ask.value, due))
  }

  next = @turns.next_in_line(due.standings, probe, now)
  if @turns.most_failures_to_retry(next) is some(most) and @early_retry(now) is some(retry) {
    if retry.failures <= most { return :take_turn(:early_retry, retry.span) }
  }

  match next {
    :probe(span) => :take_turn(:probe, span)
    :value(chosen, standing) => :take_turn(standing.turn(due.oldest_at), @request_for(due, chosen))
  }
}

fn Device.request_for(self, due: Due, chosen: Size) -> Span {
  require chosen < due.wanted.size
  proved require planner.are_in_order(due.wanted)

  request = planner.request_for(due.wanted, chosen, @costs)
  planner.trimmed(request, due.wanted, chosen, @former_limit.size)
}

// An asked value is among those that are due, unless it has failed by itself.
fn Device.request_for_ask(self, value: Span, due: Due) -> Span {
  proved require planner.are_in_order(due.wanted)

  position = due.wanted.find_where(one => one.span == value) else return value
  @request_for(due, position)
}

// Any longer, and a run of asks could cost a value more than one period, or a retry its wait.
fn Device.longest_run_of_asks(self) -> Int {
  var longest: Int = @waits.shortest
  for place in @layout.places {
    if place.is_allowed() { longest = min(longest, place.period) }
  }

  longest
}

data Retry { span: Span, failures: Size, due_at: Int }

// Probes go by age, so a value that loses a reply by itself would wait for the whole of any search
// that began before that. This returns one that may have the search's turn instead. The likeliest
// to be good has failed least, and of those fell due last. A fallback goes by its own failures,
// since those of its parts say nothing against it.
fn Device.early_retry(self, now: Micros) -> Retry? {
  claim if result is some(retry) { @may_retry(retry.span, now) }

  var retries = List<Retry>()
  for span in @survey.refusals.due_spans(now) + @silences.due_spans(now) {
    index = @find_failed_value(span, now) else continue
    retries.push(Retry { span, failures: @slots[index].failures, due_at: @slots[index].due_at })
  }

  for fallback in @fallbacks.items {
    invariant every retry in retries { @may_retry(retry.span, now) }

    if fallback.retry_at > now { continue }

    index = @find_failed_value(fallback.value, now) else continue
    due_at = @slots[index].due_at
    retries.push(Retry { span: fallback.request, failures: fallback.failures, due_at })
  }

  retries.max_by(retry => (-retry.failures, retry.due_at))
}

// Returns the index of the value that has just these addresses, if it has failed and is due.
fn Device.find_failed_value(self, span: Span, now: Micros) -> Size? {
  index = try @layout.find_span(span)
  if @slots[index].failures > 0 and @slots[index].due_at <= now { index } else { none }
}

// A refusal isn't searched while a part of it goes unanswered, since its probes would only time
// out.
fn Device.next_probe(self) -> Probe? {
  claim if result is some(probe) { @layout.permits(probe.span) and @is_probe(probe.span) }
  claim every time: Int {
    if @polled_at < time <= (result?.due_at else never_due) { @has_no_retry_before(time) }
  }

  unanswered = Barriers.new(@silences.barriers())
  prove every trouble in @survey.refusals.items {
    if unanswered.blocks(trouble.span) {
      any silence in @silences.items {
        trouble.span.contains(silence.span) or not silence.is_settled()
      }
    }
  }

  of_refusal = @survey.refusals.next_probe(unanswered)
  of_silence = @silences.next_probe(Barriers.new([]))
  earlier(earlier(of_refusal, of_silence), @fallbacks.next_probe())
}

fn earlier(one: Probe?, other: Probe?) -> Probe? {
  second = other else return one
  if one is some(first) and first.due_at <= second.due_at { first } else { second }
}

// The values that are due, how each of them stands, and when the first fell due. If none is due
// yet, it's when one will be.
data Due { wanted: List<Wanted> = [], standings: List<Standing> = [], oldest_at: Int = never_due }

// A value that has failed by itself is left out, since its probes ask for it.
fn Device.due_values(self, now: Micros) -> Due {
  claim if @has_sound_value_due(now) { not result.wanted.is_empty() }
  claim not @has_sound_value_due(result.oldest_at - 1)
  claim planner.are_in_order(result.wanted)
  claim (result.oldest_at <= now) == not result.wanted.is_empty()
  claim result.standings.size == result.wanted.size
  claim every one in result.wanted {
    any place in @layout.places { place.span == one.span and one.reach <= place.reach }
  }

  claim every position, standing in result.standings {
    standing.due_at <= now and any index, place in @layout.places {
      place.span == result.wanted[position].span and is_standing_of(standing, @slots[index])
    }
  }

  claim every index, place in @layout.places {
    if @is_sound(place) and @slots[index].due_at <= now {
      any standing in result.standings { is_standing_of(standing, @slots[index]) }
    }
  }

  barriers = @barriers()
  too_long = length_limit(@former_limit, @survey.refusals, @silences)

  var due = Due {}
  for index, place in @layout.places {
    var reach = min(place.reach, barriers.reach(place.span.start))
    if reach < place.span.end { continue }

    // A limit that was only inferred never stops a value from being asked for by itself.
    reach = min(reach, max(place.span.start + too_long - 1, place.span.end))

    slot = @slots[index]
    due.oldest_at = min(due.oldest_at, slot.due_at)
    if slot.due_at <= now {
      due.wanted.push(Wanted { span: place.span, reach, missed_by: slot.missed_by })
      due.standings.push(@standing(index))
    }
  }

  due
}

fn Device.standing(self, index: Size) -> Standing {
  require index < @slots.size

  is_surrounded = 0 < index < @slots.size - 1
    and @slots[index - 1].missed_by is not none
    and @slots[index + 1].missed_by is not none
  Standing { due_at: @slots[index].due_at, failures: @slots[index].failures, is_surrounded }
}

fn Device.barriers(self) -> Barriers {
  claim every place in @layout.places {
    if @is_sound(place) { result.reach(place.span.start) >= place.span.end }
  }

  Barriers.new(@survey.refusals.barriers() + @silences.barriers())
}
