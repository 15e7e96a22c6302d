// A limit or a boundary gives way to a part of it that fails, but comes back once that's served.
// Searching for it again could cut an item, whose parts would fail and start it all over.
//
// Meanwhile it has no effect on requests. limits.stet says how a limit's size is still kept to.

part of troubles

// Takes out each that includes the span. A limit or a boundary is set aside, and the rest are
// dropped.
pub fn Troubles.set_aside_or_drop_around(edit self, span: Span) {
  claim every trouble in @items {
    (old @items).has(trouble) and not trouble.span.contains(span)
  }

  claim every trouble in old @items { @items.has(trouble) or trouble.span.contains(span) }
  claim every trouble in @set_aside { (old self).may_have_set_aside(trouble) }
  claim every trouble in @set_aside { (old self).have_retry_of(trouble) }
  claim every layout: Layout {
    if (old self).fit(layout) { @fit(layout) }
  }

  claim every time: Int {
    if (old self).were_queued_by(time) { @were_queued_by(time) }
  }

  displaced = @items.filter(trouble => trouble.span.contains(span) and trouble.is_worth_keeping())
  @set_aside.retain(trouble => not displaced.any(one => trouble.span.contains(one.span)))
  @set_aside += displaced.map(trouble => trouble.without_recheck())
  @items.retain(trouble => not trouble.span.contains(span))
}

// Brings back each that was set aside around one of the failures that have just been served, if no
// other is left inside it. They go first, since it's the first example of a limit that's kept.
pub fn Troubles.bring_back(edit self, cleared: [Span], others: Troubles) {
  claim @have_only_brought_back(old self)

  returning = @set_aside.filter(trouble => {
    cleared.any(part => trouble.span.contains(part))
      and @spans_inside(trouble.span).is_empty()
      and others.spans_inside(trouble.span).is_empty()
  })

  if returning.is_empty() { return }

  @set_aside.retain(trouble => not returning.has(trouble))
  @items = returning + @items
}

// Whether it's a limit or a boundary, and isn't in doubt. A request that cuts an item can pass for
// either, and shows that by failing its first recheck.
fn Trouble.is_worth_keeping(self) -> Bool {
  @is_settled() and not @cuts.is_empty() and (@has_passed_recheck or @parts_to_recheck.is_empty())
}

// A part that fails every recheck would otherwise be tried again as soon as this came back.
fn Trouble.without_recheck(self) -> Trouble { Trouble { ..self, parts_to_recheck: [] } }
