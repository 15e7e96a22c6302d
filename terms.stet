// The terms that Device's claims are stated in. None of this is built into the library.

part of poller

// Whether some value is due that may be read, and hasn't failed by itself.
spec fn Device.has_sound_value_due(self, now: Int) -> Bool {
  any index, place in @layout.places { @is_sound(place) and @slots[index].due_at <= now }
}

spec fn Device.is_sound(self, place: Place) -> Bool {
  place.span.end <= place.reach
    and (every trouble in @survey.refusals.items { trouble.span != place.span })
    and every trouble in @silences.items { trouble.span != place.span }
}

// Whether a sample is a value's whole share of a request's words, and has that request's time.
spec fn is_sample_from(
  sample: Sample?,
  value: Span,
  request: Span,
  words: [u16],
  now: Int,
) -> Bool {
  request.start <= value.start
    and value.end <= request.end
    and words.size == request.end - request.start
    and sample is some(kept)
    and kept.read_at == now
    and kept.words == words[value.start - request.start..value.end - request.start]
}

spec fn Device.is_mapped_as_served(self, request: Span) -> Bool {
  (every address in request.start..request.end { @survey.accepts(address) })
    and every trouble in @survey.refusals.items { not request.contains(trouble.span) }
}

// Whether the device refused this address by itself, or the one value that has it.
spec fn rules_out(address: Int, request: Span, outcome: Outcome, layout: Layout) -> Bool {
  outcome is :refused | :too_long
    and request.start <= address < request.end
    and layout.is_indivisible(request)
}
