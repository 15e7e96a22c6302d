// Which of a device's due values, or its next probe, has the line.
//
// Whatever has been due the longest goes first, so that nothing starves on a busy line. But a value
// that has failed stays due until it's read or singled out, so it's soon the oldest, and by age
// alone a bad block would take every turn. So the search never takes two turns running from values
// that haven't failed.
//
// Within the search, what's likeliest to be good may go early. But there can be no end of that, as
// when a fallback keeps failing, so only every other retry or read goes ahead of an older one.

// A value that's due.
pub data Standing {
  due_at: Int,
  // How many failed requests it has been in since it was last read.
  failures: Int,
  // Whether the values on both sides of it were missed by failed requests, and are still unread.
  is_surrounded: Bool,
}

pub fn Standing.has_failed(self) -> Bool { @failures > 0 }

// All but the first are the search. A check after a timeout isn't a turn. An early read is a read
// after a failure that goes ahead of an older value.
pub type Turn = routine_read | read_after_failure | early_read | probe | early_retry

// Returns the kind of turn that reading this value would be.
pub fn Standing.turn(self, oldest_due_at: Int) -> Turn {
  if not @has_failed() { return :routine_read }
  if @due_at > oldest_due_at { :early_read } else { :read_after_failure }
}

pub type Turns {
  pub readonly has_just_searched: Bool = false,
  // Whether the search last probed, or last read after a failure. The two alternate, or a run of
  // probes could hold up good values that were caught in a failure.
  has_probed_last: Bool = false,
  // Whether an early retry has come since then. Those take at most every other turn of the search.
  pub readonly has_retried_last: Bool = false,
  // Whether the last read after a failure was early.
  has_read_early_last: Bool = false,
}

pub fn Turns.new() -> Turns { Turns {} }

pub spec fn Turns.has_just_probed(self) -> Bool { @has_just_searched and @has_probed_last }

// Whether a probe that's due goes before all of these values.
pub fn Turns.is_for_probe(self, due: [Standing], probe_due_at: Int) -> Bool {
  claim if result {
    every one in due { probe_due_at < one.due_at and not @has_just_probed() }
  }

  // A probe that's the oldest isn't starved by routine reads.
  claim if not @has_just_searched
      and (every one in due { probe_due_at < one.due_at and not one.has_failed() }) {
    result
  }

  due.all(one => {
    is_owed_turn = if one.has_failed() { @has_probed_last } else { @has_just_searched }
    probe_due_at < one.due_at and not is_owed_turn
  })
}

// Returns the position of the value that goes next.
pub fn Turns.choose_value(self, due: [Standing]) -> Size {
  proved require not due.is_empty()
  claim result < due.size
  claim if @has_just_searched and (any one in due { not one.has_failed() }) {
    not due[result].has_failed()
  }

  // A value that hasn't failed goes before an older one only if that has failed, and the search has
  // just had a turn.
  claim if not due[result].has_failed() {
    every one in due {
      due[result].due_at <= one.due_at or (one.has_failed() and @has_just_searched)
    }
  }

  // After an early read, the next read after a failure is of a value that has been due the longest.
  claim if due[result].has_failed() and @has_read_early_last {
    every one in due { due[result].due_at <= one.due_at }
  }

  // Apart from that, the edges go first, and then the one that has failed least.
  claim if due[result].has_failed() {
    every one in due {
      if one.has_failed() and (not @has_read_early_last or one.due_at == due[result].due_at) {
        if one.is_surrounded == due[result].is_surrounded {
          due[result].failures <= one.failures
        } else {
          one.is_surrounded
        }
      }
    }
  }

  oldest = due.find_min_by(one => one.due_at) else never
  if not due[oldest].has_failed() { return oldest }

  if @has_just_searched and due.any(one => not one.has_failed()) {
    return due.find_min_by(one => (one.has_failed(), one.due_at)) else never
  }

  // The parts of a failed request take turns, since the one that has failed least goes first. But
  // those at the edges are narrowed before those in between. Otherwise a good value right beside a
  // bad block would be among the last to be asked for.
  due.find_min_by(one => {
    must_wait = not one.has_failed() or (@has_read_early_last and one.due_at > due[oldest].due_at)
    (must_wait, one.is_surrounded, one.failures, one.due_at)
  }) else never
}

pub fn Turns.note(edit self, turn: Turn) {
  @has_just_searched = turn is not :routine_read
  if @has_just_searched { @has_retried_last = turn is :early_retry }
  if turn is :read_after_failure | :early_read | :probe { @has_probed_last = turn is :probe }
  if turn is :read_after_failure | :early_read { @has_read_early_last = turn is :early_read }
}
