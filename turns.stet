// Which of a device's due values, or its next probe, has the line.
//
// Whatever has been due the longest goes first, so that nothing starves on a busy line. But a value
// that has failed stays due until it's read or singled out, so it's soon the oldest, and by age
// alone a bad block would take every turn. Within the search, what's likeliest to be good may go
// early, but there can be no end of that, as when a fallback keeps failing. So the kinds of turn
// alternate.

import ./spans { Span }
import ./troubles { Probe }

// Each kind of turn alternates with all those below it, taken together. Once it has gone, it owes
// them a turn, until any of them has had one. All but the first are the search. A check after a
// timeout isn't a turn, and nor is a request for an ask.
pub type Turn =
  // A read of a value that hasn't failed. While it owes a turn it goes by age, and otherwise it
  // goes ahead of the whole search.
  | routine_read
  // The retry of a value that has failed by itself, or its fallback, in place of a turn below.
  // There is none while it owes a turn.
  | early_retry
  // A probe goes by age. While it owes a turn it waits for any value that has failed and is due, or
  // a run of probes could hold up good values that were caught in a failure.
  | probe
  // A read of a value that has failed, ahead of an older one. There is none while it owes a turn.
  | early_read
  // A read of a value that has failed, and has been due the longest.
  | read_after_failure

// A value that's due.
pub data Standing {
  due_at: Int,
  // How many failed requests it has been in since it was last read.
  failures: Int,
  // Whether the values on both sides of it were missed by failed requests, and are still unread.
  is_surrounded: Bool,
}

pub fn Standing.has_failed(self) -> Bool { @failures > 0 }

// Returns the kind of turn that reading this value would be.
pub fn Standing.turn(self, oldest_due_at: Int) -> Turn {
  if not @has_failed() { return :routine_read }
  if @due_at > oldest_due_at { :early_read } else { :read_after_failure }
}

pub type Turns {
  // Whether each kind owes a turn, in their order. The first turn goes by age.
  owed: [Bool; 5] = [true, false, false, false, false],
}

pub fn Turns.new() -> Turns { Turns {} }

pub fn Turns.note(edit self, turn: Turn) {
  for above in 0..Int(turn) { @owed[above] = false }
  @owed[Int(turn)] = true
}

fn Turns.is_owed_by(self, kind: Turn) -> Bool { @owed[Int(kind)] }

pub fn Turns.has_just_searched(self) -> Bool { not @is_owed_by(:routine_read) }

pub spec fn Turns.has_just_probed(self) -> Bool { @has_just_searched() and @is_owed_by(:probe) }

// What has the next turn, unless an early retry takes it. A value comes with its position among
// those that are due.
pub type NextInLine = probe(Span) | value(Size, Standing)

pub fn Turns.next_in_line(self, due: [Standing], probe: Probe?, now: Int) -> NextInLine {
  proved require not due.is_empty() or (probe is some(only) and only.due_at <= now)

  if probe is some(first) and first.due_at <= now and @is_for_probe(due, first.due_at) {
    return :probe(first.span)
  }

  position = @choose_value(due)
  :value(position, due[position])
}

// Returns the most failures with which an early retry may take this turn, or none if no retry may.
// A probe only learns something, so it gives way to any. A value that has failed may well be good
// itself, so it gives way only to a retry that's at least as likely to be.
pub fn Turns.most_failures_to_retry(self, next: NextInLine) -> Int? {
  if @is_owed_by(:early_retry) { return none }

  match next {
    :probe(_) => Int.max_value()
    :value(_, standing) => if standing.has_failed() { standing.failures } else { none }
  }
}

// Whether a probe that's due goes before all of these values.
fn Turns.is_for_probe(self, due: [Standing], probe_due_at: Int) -> Bool {
  claim if result {
    every one in due { probe_due_at < one.due_at and not @has_just_probed() }
  }

  // A probe that's the oldest isn't starved by routine reads.
  claim if not @has_just_searched()
      and (every one in due { probe_due_at < one.due_at and not one.has_failed() }) {
    result
  }

  due.all(one => {
    is_owed_turn = if one.has_failed() { @is_owed_by(:probe) } else { @has_just_searched() }
    probe_due_at < one.due_at and not is_owed_turn
  })
}

// Returns the position of the value that goes next.
fn Turns.choose_value(self, due: [Standing]) -> Size {
  proved require not due.is_empty()
  claim result < due.size
  claim if @has_just_searched() and (any one in due { not one.has_failed() }) {
    not due[result].has_failed()
  }

  // A value that hasn't failed goes before an older one only if that has failed, and the search has
  // just had a turn.
  claim if not due[result].has_failed() {
    every one in due {
      due[result].due_at <= one.due_at or (one.has_failed() and @has_just_searched())
    }
  }

  // After an early read, the next read after a failure is of a value that has been due the longest.
  claim if due[result].has_failed() and @is_owed_by(:early_read) {
    every one in due { due[result].due_at <= one.due_at }
  }

  // Apart from that, the edges go first, and then the one that has failed least.
  claim if due[result].has_failed() {
    every one in due {
      if one.has_failed() and (not @is_owed_by(:early_read) or one.due_at == due[result].due_at) {
        if one.is_surrounded == due[result].is_surrounded {
          due[result].failures <= one.failures
        } else {
          one.is_surrounded
        }
      }
    }
  }

  oldest = due.find_min_by(one => one.due_at) else never
  if not due[oldest].has_failed() { return oldest }

  if @has_just_searched() and due.any(one => not one.has_failed()) {
    return due.find_min_by(one => (one.has_failed(), one.due_at)) else never
  }

  // The parts of a failed request take turns, since the one that has failed least goes first. But
  // those at the edges are narrowed before those in between. Otherwise a good value right beside a
  // bad block would be among the last to be asked for.
  due.find_min_by(one => {
    must_wait =
      not one.has_failed() or (@is_owed_by(:early_read) and one.due_at > due[oldest].due_at)
    (must_wait, one.is_surrounded, one.failures, one.due_at)
  }) else never
}
