// How far a request can go from an address without including all of any barrier.

import ./spans { Edge, Span }

// A request that starts at or before `start` has to end by `reach`.
data Limit { start: Edge, reach: Int }

// Both numbers are in order.
pub type Barriers { limits: List<Limit> }

// Whether each limit is due to one of these barriers.
pub spec fn Barriers.come_from(self, barriers: [Span]) -> Bool { are_due_to(@limits, barriers) }

spec fn are_due_to(limits: [Limit], barriers: [Span]) -> Bool {
  every limit in limits {
    any barrier in barriers {
      limit.start <= barrier.start and limit.reach == barrier.end - 1
    }
  }
}

pub fn Barriers.new(barriers: [Span]) -> Barriers {
  claim result.come_from(barriers)

  var limits = barriers.map(span => Limit { start: span.start, reach: span.end - 1 })
  limits.sort_by_int(limit => limit.start)
  for index in reverse 1..limits.size {
    limits[index - 1].reach = min(limits[index - 1].reach, limits[index].reach)
  }

  Barriers { limits }
}

pub fn Barriers.reach(self, start: Edge) -> Int {
  index = @limits.partition_point(limit => limit.start < start)
  if index < @limits.size { @limits[index].reach } else { 1 << 32 }
}

pub fn Barriers.blocks(self, request: Span) -> Bool { request.end > @reach(request.start) }
