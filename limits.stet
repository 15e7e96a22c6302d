// The length limit that requests for values keep to.
//
// A limit is shown by its example, a failed request that's only just too long. If a part of the
// example goes bad, it shows nothing any more. Nobody knows whether that part will come back, so
// the limit is remembered in two ways:
//
// - In case it does, `Troubles.set_aside` keeps the example itself, as it does for a boundary. That
//   has no effect until the part is served, and then saves a new search, which could cut an item.
// - Until then, which may be for ever, a `FormerLimit` keeps just the size. Requests stay below it
//   during a search, or one bad block would make those for all the good values fail too. Once the
//   search is over, a request that's trimmed to that size finds a new example, or disproves it.
//
// Neither is on the map, and neither is saved.

import ./fallbacks { Fallbacks }
import ./spans { Edge, Span }
import ./troubles { Troubles }

const no_limit = 1 << 32

pub type FormerLimit {
  // The shortest limit that has passed a recheck, unless as long a request has been served since.
  pub readonly size: Edge = no_limit,
  // Whether a request of that size has failed since an example last showed the limit.
  has_been_tried: Bool = false,
}

pub fn FormerLimit.new() -> FormerLimit { FormerLimit {} }

// This has to come before the failure is added to the troubles, where it may displace the example.
pub fn FormerLimit.note_failure(edit self, request: Span, refusals: Troubles, silences: Troubles) {
  is_try = request.size() >= @size
  @size = min(@size, lower(refusals.rechecked_too_long(), silences.rechecked_too_long()))
  @has_been_tried = (@has_been_tried or is_try) and @size < shown_limit(refusals, silences)
}

// This has to come before the troubles hear of the success, which may end their search.
pub fn FormerLimit.note_success(
  edit self,
  request: Span,
  refusals: Troubles,
  silences: Troubles,
  fallbacks: Fallbacks,
) {
  // A try that's only put right by a fallback has cut an item in two, and so would the next.
  has_cut_item = @has_been_tried and fallbacks.has(request) and not is_searching(refusals, silences)
  if request.size() >= @size or has_cut_item { (@size, @has_been_tried) = (no_limit, false) }
}

// Returns the size from which values aren't grouped.
pub fn length_limit(former: FormerLimit, refusals: Troubles, silences: Troubles) -> Edge {
  shown = shown_limit(refusals, silences)
  if former.size < shown and is_searching(refusals, silences) { former.size } else { shown }
}

fn shown_limit(refusals: Troubles, silences: Troubles) -> Edge {
  lower(refusals.shortest_too_long(), silences.shortest_too_long())
}

fn lower(one: Int?, other: Int?) -> Int { min(one else no_limit, other else no_limit) }

fn is_searching(refusals: Troubles, silences: Troubles) -> Bool {
  refusals.is_searching() or silences.is_searching()
}
