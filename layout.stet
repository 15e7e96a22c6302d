// Where a device's values lie, and how far a request may go from each. None of it ever changes.

import ./setup { Pair, Period, Problem, Range, Value }
import ./spans { Edge, Span }

// The addresses of one value, or of several that have the same ones.
pub data Place {
  span: Span,
  // The shortest of its values' periods.
  period: Period,
  // The farthest end that unsafe addresses and the protocol allow a request that starts here.
  reach: Int,
}

// Whether the place can be read at all.
pub fn Place.is_allowed(self) -> Bool { @span.end <= @reach }

pub type Layout {
  pub readonly places: List<Place>,
  pub readonly unsafe: List<Span>,
  pub readonly max_size: u16,
  // Its entries are in order of address.
  index_by_id: Map<u32, Size>,
}
  claim are_in_order(@places)
  claim every place in @places {
    is_safe_to(place.span.start, place.reach, @unsafe, @max_size)
  }
  claim every place in @places {
    is_farthest(place.span.start, place.reach, @unsafe, @max_size)
  }
  claim every _, index in @index_by_id { index < @places.size }
  claim every at in 0..@places.size {
    any _, index in @index_by_id { index == at }
  }

spec fn are_in_order(places: [Place]) -> Bool {
  every later in 0..places.size {
    every earlier in 0..later { places[earlier].span.end <= places[later].span.start }
  }
}

spec fn is_safe_to(start: Int, end: Int, unsafe: [Span], max_size: Int) -> Bool {
  end - start <= max_size and every span in unsafe { span.end <= start or end <= span.start }
}

spec fn is_farthest(start: Int, end: Int, unsafe: [Span], max_size: Int) -> Bool {
  end == start + max_size or any span in unsafe { span.end > start and span.start == end }
}

// Whether a request can start or end here without splitting a value.
pub spec fn Layout.is_between_values(self, edge: Int) -> Bool {
  every place in @places { edge <= place.span.start or place.span.end <= edge }
}

// Whether a request is safe, fits the protocol, splits no value, and is in the table's range.
pub spec fn Layout.permits(self, request: Span) -> Bool {
  is_safe_to(request.start, request.end, @unsafe, @max_size)
    and @is_between_values(request.start)
    and @is_between_values(request.end)
    and @has_in_range(request)
}

// Whether a request lies within the range from the first to the last value that may be requested.
pub spec fn Layout.has_in_range(self, request: Span) -> Bool {
  opaque
  (any place in @places { place.is_allowed() and place.span.start <= request.start })
    and any place in @places { place.is_allowed() and request.end <= place.span.end }
}

// Whether these are exactly the addresses of some value.
pub spec fn Layout.is_one_value(self, span: Span) -> Bool {
  any place in @places { place.span == span }
}

// Whether a request is as short as one can be made.
pub spec fn Layout.is_indivisible(self, request: Span) -> Bool {
  request.end == request.start + 1 or @is_one_value(request)
}

// Whether it holds these tables.
pub spec fn Layout.describes(self, values: [Value], unsafe_ranges: [Range]) -> Bool {
  (every value in values { is_placed(value, @places, @index_by_id) })
    and (every place in @places {
      any value in values { is_place_of(value, place) and place.period == value.period }
    })
    and @unsafe.size == unsafe_ranges.size
    and every index, range in unsafe_ranges {
      @unsafe[index].start == range.first and @unsafe[index].end == range.last + 1
    }
}

spec fn is_placed(value: Value, places: [Place], index_by_id: Map<u32, Size>) -> Bool {
  index_by_id.get(value.id) is some(index)
    and index < places.size
    and is_place_of(value, places[index])
    and places[index].period <= value.period
}

spec fn is_place_of(value: Value, place: Place) -> Bool {
  place.span.start == value.address and place.span.end == value.address + value.size
}

pub fn Layout.new(values: [Value], unsafe_ranges: [Range], max_size: u16) -> Layout fails Problem {
  claim if succeeds {
    result.describes(values, unsafe_ranges) and result.max_size == max_size
  }

  if max_size == 0 { fail :bad_settings }

  var unsafe = List<Span>()
  for index, range in unsafe_ranges { unsafe.push(range.span() else fail :bad_range(index)) }

  var places = List<Place>(), index_by_id = Map<u32, Size>(), previous_id: u32 = 0
  for value in values.sorted_by(each => each.address) {
    span = value.span() else fail :bad_value(value.id)
    period = Period.of(value.period) else fail :bad_value(value.id)
    if index_by_id.has(value.id) { fail :duplicate_id(value.id) }

    if edit places.last() is some(last) and span.start < last.span.end {
      if span != last.span { fail :overlap(Pair { one: previous_id, other: value.id }) }
      last.period = min(last.period, period)
    } else {
      places.push(Place { span, period, reach: safe_reach(span.start, unsafe, max_size) })
    }

    index_by_id[value.id] = places.size - 1
    previous_id = value.id
  }

  Layout { places, unsafe, max_size, index_by_id }
}

// Returns the index of the value's place.
pub fn Layout.find(self, id: u32) -> Size? { @index_by_id.get(id) }

// Returns the index of the place that has just these addresses.
pub fn Layout.find_span(self, span: Span) -> Size? {
  claim every at, place in @places { (result == at) == (place.span == span) }

  index = @places.partition_point(place => place.span.start < span.start)
  if index < @places.size and @places[index].span == span { index } else { none }
}

pub fn Layout.is_permitted(self, request: Span) -> Bool {
  claim result == @permits(request)

  request.end <= safe_reach(request.start, @unsafe, @max_size)
    and not @splits_value(request.start)
    and not @splits_value(request.end)
    and @is_in_range(request)
}

fn Layout.splits_value(self, edge: Edge) -> Bool {
  claim result == not @is_between_values(edge)

  index = @places.partition_point(place => place.span.end <= edge)
  index < @places.size and @places[index].span.start < edge
}

fn Layout.is_in_range(self, request: Span) -> Bool {
  claim result == @has_in_range(request)

  first = @places.first_where(place => place.is_allowed()) else return false
  last = @places.last_where(place => place.is_allowed()) else return false
  first.span.start <= request.start and request.end <= last.span.end
}

// Returns the index of each value's place, in order of address.
pub fn Layout.place_of_each_value(self) -> List<Size> {
  claim every at in 0..@places.size {
    any index in result { index == at }
  }

  @index_by_id.values()
}

// Returns the edges inside a request where it could be cut without splitting a value, in order.
// A gap is only cut once it has been singled out, since it may hold values that nobody declared.
pub fn Layout.cuts_in(self, request: Span) -> List<Edge> {
  claim every cut in result {
    request.start < cut < request.end and @is_between_values(cut)
  }

  claim are_rising(result)
  claim if @permits(request) { result.is_empty() == @is_indivisible(request) }

  var cuts = List<Edge>(), has_values = false
  for place in @places {
    if not place.span.overlaps(request) { continue }

    has_values = true
    if place.span.start > request.start and cuts.last() != place.span.start {
      cuts.push(place.span.start)
    }

    if place.span.end < request.end { cuts.push(place.span.end) }
  }

  if not has_values {
    for edge in request.start + 1..request.end { cuts.push(edge) }
  }

  cuts
}

pub spec fn are_rising(cuts: [Edge]) -> Bool {
  every later in 0..cuts.size {
    every earlier in 0..later { cuts[earlier] <= cuts[later] }
  }
}

fn safe_reach(start: Edge, unsafe: [Span], max_size: u16) -> Int {
  claim is_safe_to(start, result, unsafe, max_size)
  claim is_farthest(start, result, unsafe, max_size)

  var reach = start + max_size
  for span in unsafe {
    if span.end > start { reach = min(reach, span.start) }
  }

  reach
}
