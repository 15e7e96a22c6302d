// The requests that last delivered values which are now refused by themselves.
//
// The search assumes that a request which includes a failed one would fail too. That's false of a
// device that holds several values as one item, and refuses to split it. Nothing says where such
// items lie, so the request that's known to have worked is tried again now and then.

import ./layout { Layout }
import ./setup { Micros, SignedMicros }
import ./snapshot { SavedFallback, SavedRetry, saved_count }
import ./spans { Span }
import ./troubles { Probe }
import ./waits { Waits }

pub data Fallback {
  value: Span,
  request: Span,
  // The request counts as having failed once when the first of its values is refused.
  first_failed_at: SignedMicros,
  failures: Size = 1,
  retry_at: Int,
}

// There's one for each value. Those with the same request keep the same times, so that one retry
// serves them all.
pub data Fallbacks { items: List<Fallback> = [] }

// Whether each request is permitted, and is longer than its value.
pub spec fn Fallbacks.fit(self, layout: Layout) -> Bool {
  every fallback in @items {
    layout.is_one_value(fallback.value)
      and layout.permits(fallback.request)
      and fallback.request.contains(fallback.value)
      and fallback.request != fallback.value
  }
}

// A value's own refusal sets the time only for a request that has none yet.
pub spec fn Fallbacks.have_kept_retry_times(
  self,
  before: Fallbacks,
  request: Span,
  waits: Waits,
  now: Int,
) -> Bool {
  every fallback in @items {
    is_new = fallback.value == request and not before.has(fallback.request)
    ((is_new or fallback.request == request) and waits.allow(fallback.retry_at - now))
      or any one in before.items {
        one.request == fallback.request and one.retry_at == fallback.retry_at
      }
  }
}

pub spec fn Fallbacks.are_saved_as(self, saved: Map<Span, SavedFallback>, now: Int) -> Bool {
  every request: Span {
    match saved.get(request) {
      some(one) => any fallback in @items {
        fallback.request == request
          and one.retry.describes(fallback.first_failed_at, fallback.retry_at, now)
      }
      none => not @has(request)
    }
  }
}

pub spec fn Fallbacks.have_resumed(
  self,
  saved: Map<Span, SavedFallback>,
  waits: Waits,
  now: Int,
) -> Bool {
  every fallback in @items {
    if saved.get(fallback.request) is some(one) {
      waits.have_resumed(one.retry, fallback.first_failed_at, fallback.retry_at, now)
    }
  }
}

// Notes that a value was refused by itself, and which request last delivered it.
pub fn Fallbacks.add(edit self, value: Span, request: Span, waits: Waits, now: Micros) {
  claim @have_kept_retry_times(old self, value, waits, now)

  if request == value or @items.any(each => each.value == value) { return }

  fallback = match @items.first_where(each => each.request == request) {
    some(shared) => Fallback { ..shared, value }
    none => Fallback { value, request, first_failed_at: now, retry_at: waits.next_try(now, now) }
  }

  @items.push(fallback)
}

pub fn Fallbacks.drop(edit self, value: Span) { @items.retain(each => each.value != value) }

pub fn Fallbacks.note_success(edit self, span: Span) {
  @items.retain(each => not span.contains(each.value))
}

pub fn Fallbacks.has(self, request: Span) -> Bool { @items.any(each => each.request == request) }

pub fn Fallbacks.note_failure(edit self, request: Span, waits: Waits, now: Micros) {
  claim @have_kept_retry_times(old self, request, waits, now)

  for edit fallback in @items {
    if fallback.request == request {
      fallback.failures += 1
      fallback.retry_at = waits.next_try(fallback.first_failed_at, now)
    }
  }
}

pub fn Fallbacks.next_probe(self) -> Probe? {
  first = try @items.min_by(each => each.retry_at)
  Probe { span: first.request, due_at: first.retry_at }
}

pub fn Fallbacks.saved(self, now: Micros) -> Map<Span, SavedFallback> {
  claim @are_saved_as(result, now)

  var saved = Map<Span, SavedFallback>()
  for fallback in @items {
    saved[fallback.request] = SavedFallback {
      retry: SavedRetry.new(fallback.first_failed_at, fallback.retry_at, now),
      failures: saved_count(fallback.failures),
    }
  }

  saved
}

// Gives each fallback the times and the count that were saved for its request.
pub fn Fallbacks.resume(edit self, saved: Map<Span, SavedFallback>, waits: Waits, now: Micros) {
  claim @have_resumed(saved, waits, now)
  claim @items.size == (old @items).size and every index, fallback in @items {
    fallback.value == (old @items)[index].value and fallback.request == (old @items)[index].request
  }

  for edit fallback in @items {
    if saved.get(fallback.request) is some(one) {
      fallback.first_failed_at = now - one.retry.failing_for
      fallback.failures = one.failures
      fallback.retry_at = waits.resumed_try(one.retry, now)
    }
  }
}
