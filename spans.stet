// Runs of consecutive addresses.

// A position between two addresses, named by the address after it.
pub type Edge = Int where 0 <= it <= 1 << 32

// The addresses from `start` up to, but not including, `end`.
pub data Span { start: Edge, end: Edge } where start < end

pub fn Span.size(self) -> Int { @end - @start }

pub fn Span.contains(self, other: Span) -> Bool { @start <= other.start and other.end <= @end }

pub fn Span.overlaps(self, other: Span) -> Bool { @start < other.end and other.start < @end }

// A set of addresses.
pub type SpanSet { pub readonly spans: List<Span> = [] }
  claim are_apart(@spans)

// It's saved as its spans. A reader would otherwise test the claim above on every pair of them.
pub SpanSet is StandIn {
  fn stand_in(self) -> List<Span> { copy @spans }

  fn from_stand_in(take spans: List<Span>) -> SpanSet? {
    for later in 1..spans.size {
      if spans[later - 1].end >= spans[later].start { return none }
    }

    SpanSet { spans }
  }
}

// Whether they're in order, with a gap between each and the next.
spec fn are_apart(spans: [Span]) -> Bool {
  every later in 0..spans.size {
    every earlier in 0..later { spans[earlier].end < spans[later].start }
  }
}

pub spec fn SpanSet.has(self, address: Int) -> Bool { covers(@spans, address) }

spec fn covers(spans: [Span], address: Int) -> Bool {
  any span in spans { span.start <= address < span.end }
}

pub fn SpanSet.new() -> SpanSet { SpanSet {} }

pub fn SpanSet.add(edit self, added: Span) {
  claim every address: Int {
    @has(address) == ((old self).has(address) or added.start <= address < added.end)
  }

  var merged = added, apart = List<Span>()
  for index, span in @spans {
    invariant merged.contains(added)
    invariant are_apart(apart)
    invariant every one in apart { one.end < merged.start or merged.end < one.start }

    invariant every address: Int {
      (covers(apart, address) or merged.start <= address < merged.end)
        == (covers(@spans[..index], address) or added.start <= address < added.end)
    }

    if span.end < added.start or added.end < span.start {
      apart.push(span)
    } else {
      merged = Span { start: min(merged.start, span.start), end: max(merged.end, span.end) }
    }
  }

  apart.insert(apart.partition_point(span => span.start < merged.start), merged)
  @spans = apart
}

pub fn SpanSet.remove(edit self, removed: Span) {
  claim every address: Int {
    @has(address) == ((old self).has(address) and not removed.start <= address < removed.end)
  }

  var kept = List<Span>()
  for index, span in @spans {
    invariant every one in kept {
      every later in index..@spans.size { one.end < @spans[later].start }
    }

    if span.start < removed.start {
      kept.push(Span { start: span.start, end: min(span.end, removed.start) })
    }

    if span.end > removed.end {
      kept.push(Span { start: max(span.start, removed.end), end: span.end })
    }
  }

  @spans = kept
}
