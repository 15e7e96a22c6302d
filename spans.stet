// Runs of consecutive addresses.

// A position between two addresses, named by the address after it.
pub type Edge = Int where 0 <= it <= 1 << 32

// The addresses from `start` up to, but not including, `end`.
pub data Span { start: Edge, end: Edge } where start < end

pub fn Span.size(self) -> Int { @end - @start }

pub fn Span.contains(self, other: Span) -> Bool { @start <= other.start and other.end <= @end }

pub fn Span.overlaps(self, other: Span) -> Bool { @start < other.end and other.start < @end }
