// What's kept of a snapshot, once the tables may have changed.

import ./layout { Layout }
import ./snapshot { Snapshot }
import ./spans { Span }

// Returns the snapshot without the requests that these tables don't keep.
pub fn kept_of(take saved: Snapshot, layout: Layout) -> Snapshot {
  changed = changed_values(saved, layout)

  // Without its fallback, a value that's only served with others would stay refused for good.
  saved.refusals.items.retain(one => {
    is_kept(one.span, changed, layout)
      and not (saved.values.get(one.span)?.delivered_by is some(request)
        and not is_kept(request, changed, layout))
  })

  saved.silences.items.retain(one => is_kept(one.span, changed, layout))
  for span, edit value in saved.values {
    if value.delivered_by is some(request)
        and not (request.contains(span) and is_kept(request, changed, layout)) {
      value.delivered_by = none
    }
  }

  saved
}

// Returns the addresses of each value that has been added, or has gone.
fn changed_values(saved: Snapshot, layout: Layout) -> List<Span> {
  added = layout.places.map(place => place.span).filter(span => not saved.values.has(span))
  gone = saved.values.keys().filter(span => layout.find_span(span) is none)
  added + gone
}

// The bytes may be wrong about the old tables, so the layout alone says that no value is split.
fn is_kept(request: Span, changed: [Span], layout: Layout) -> Bool {
  layout.is_permitted(request)
    and layout.is_in_range(request)
    and not changed.any(value => value.overlaps(request))
}
