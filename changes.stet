// What's kept of a snapshot, once the tables may have changed.

import ./layout { Layout }
import ./snapshot { Snapshot }
import ./spans { Span }

// Whether a saved request still means what it did.
pub spec fn keeps(request: Span, saved: Snapshot, layout: Layout) -> Bool {
  layout.permits(request)
    and (every place in layout.places {
      saved.values.has(place.span) or not place.span.overlaps(request)
    })
    and every span, _ in saved.values { layout.is_one_value(span) or not span.overlaps(request) }
}

pub spec fn keeps_refusal(request: Span, saved: Snapshot, layout: Layout) -> Bool {
  keeps(request, saved, layout) and match saved.values.get(request)?.delivered_by {
    some(fallback) => keeps(fallback, saved, layout)
    none => true
  }
}

// Returns the request that last delivered a value, if that's kept.
pub spec fn kept_delivery(value: Span, saved: Snapshot, layout: Layout) -> Span? {
  request = try saved.values.get(value)?.delivered_by
  if request.contains(value) and keeps(request, saved, layout) { request } else { none }
}

// Returns the snapshot without the requests that these tables don't keep.
pub fn kept_of(take saved: Snapshot, layout: Layout) -> Snapshot {
  claim every one in result.refusals.items {
    (old saved).refusals.items.has(one) and keeps_refusal(one.span, old saved, layout)
  }

  claim every one in (old saved).refusals.items {
    result.refusals.items.has(one) or not keeps_refusal(one.span, old saved, layout)
  }

  claim every one in result.silences.items {
    (old saved).silences.items.has(one) and keeps(one.span, old saved, layout)
  }

  claim every one in (old saved).silences.items {
    result.silences.items.has(one) or not keeps(one.span, old saved, layout)
  }

  claim result.accepted.spans == (old saved).accepted.spans
    and identical(result.fallbacks, (old saved).fallbacks)
  claim result.refusals.longest == (old saved).refusals.longest
    and result.silences.longest == (old saved).silences.longest

  claim every value: Span {
    result.values.get(value)?.delivered_by == kept_delivery(value, old saved, layout)
  }

  changed = changed_values(saved, layout)
  prove every request: Span {
    is_kept(request, changed, layout) == keeps(request, old saved, layout)
  }

  // Without its fallback, a value that's only served with others would stay refused for good.
  saved.refusals.items.retain(one => {
    delivered_by = saved.values.get(one.span)?.delivered_by
    is_kept(one.span, changed, layout) and is_kept(delivered_by else one.span, changed, layout)
  })

  saved.silences.items.retain(one => is_kept(one.span, changed, layout))
  for span, edit value in saved.values {
    request = value.delivered_by else continue
    if not (request.contains(span) and is_kept(request, changed, layout)) {
      value.delivered_by = none
    }
  }

  saved
}

// Returns the addresses of each value that has been added, or has gone.
fn changed_values(saved: Snapshot, layout: Layout) -> List<Span> {
  claim every span: Span {
    result.has(span) == (saved.values.has(span) != layout.is_one_value(span))
  }

  added = layout.places.map(place => place.span).filter(span => not saved.values.has(span))
  gone = saved.values.keys().filter(span => layout.find_span(span) is none)
  added + gone
}

// The bytes may be wrong about the old tables, so the layout alone says that no value is split.
fn is_kept(request: Span, changed: [Span], layout: Layout) -> Bool {
  layout.is_permitted(request) and not changed.any(value => value.overlaps(request))
}
