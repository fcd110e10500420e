// Lemmas about the rule for grouping. In a sorted list, a journey is a *run* of neighbors.
part of trips

// Whether the vehicle could have driven to position `at` from the one before it.
pub spec fn drives_to(roads: Roads, passages: [Passage], at: Int) -> Bool {
  0 < at < passages.size and roads.can_drive(passages[at - 1], passages[at])
}

pub spec fn is_run(roads: Roads, passages: [Passage], start: Int, end: Int) -> Bool {
  0 <= start < end <= passages.size
    and not drives_to(roads, passages, start)
    and not drives_to(roads, passages, end)
    and every i in (start + 1)..end { drives_to(roads, passages, i) }
}

pub proof fn run_is_journey(roads: Roads, passages: [Passage], start: Int, end: Int) {
  require is_run(roads, passages, start, end)
  claim if is_ascending(passages) { is_journey(roads, passages, passages[start..end]) }
}

// Where a journey starts in a sorted list.
pub spec fn start_of(passages: [Passage], journey: [Passage]) -> Int {
  first = journey.first() else return 0
  passages.find(first) else 0
}

pub proof fn journey_is_run(roads: Roads, passages: [Passage], journey: [Passage]) {
  require is_ascending(passages), is_journey(roads, passages, journey)

  spec start = start_of(passages, journey)
  claim is_run(roads, passages, start, start + journey.size)
  claim journey == passages[start..start + journey.size]

  if passages.find(journey[journey.size - 1]) is some(last) {
    run = passages[start..=last]
    same_members_sorted(journey, run, (a, b) => a < b)
  }
}

// The rule takes no notice of order or of repeats.
pub proof fn only_members_matter(roads: Roads, a: [Passage], b: [Passage], journey: [Passage]) {
  require every passage: Passage { a.has(passage) == b.has(passage) }
  claim is_journey(roads, a, journey) == is_journey(roads, b, journey)

  prove every from: Passage, to: Passage { joins(roads, a, from, to) == joins(roads, b, from, to) }
}

// A final journey stays final as the horizon moves on, whatever arrives from beyond the horizon.
pub proof fn final_stays_final(
  roads: Roads,
  seen: [Passage],
  more: [Passage],
  journey: [Passage],
  horizon: Int,
  later: Int,
) {
  require is_final(roads, seen, journey, horizon), horizon <= later
  require every passage in seen { more.has(passage) }
  require every passage in more { seen.has(passage) or passage.time.micros() >= horizon }
  claim is_final(roads, more, journey, later)

  later_reads_keep_journey(roads, seen, more, journey, horizon)
}

proof fn later_reads_keep_journey(
  roads: Roads,
  seen: [Passage],
  more: [Passage],
  journey: [Passage],
  horizon: Int,
) {
  require is_final(roads, seen, journey, horizon)
  require every passage in seen { more.has(passage) }
  require every passage in more { seen.has(passage) or passage.time.micros() >= horizon }
  claim is_journey(roads, more, journey)

  last = journey[journey.size - 1]
  prove every from: Passage, to: Passage {
    if joins(roads, more, from, to) { joins(roads, seen, from, to) }
  }

  prove every new in more { not joins(roads, more, last, new) } by {
    if not seen.has(new) {
      prove is_journey(roads, seen + [new], journey) and (seen + [new]).has(new)
    }
  }
}

// No journey reaches past the end of another, since its next passage would join that one.
pub proof fn journeys_end_apart(roads: Roads, seen: [Passage], a: [Passage], b: [Passage]) {
  require is_journey(roads, seen, a), is_journey(roads, seen, b), not b.is_empty()
  claim not reaches_past(seen, a, b[b.size - 1])

  end = b[b.size - 1]
  if reaches_past(seen, a, end) {
    if a.find(end) is some(at) { prove joins(roads, seen, end, a[at + 1]) }
  }
}

// No passage is in two journeys.
pub proof fn journeys_are_apart(
  roads: Roads,
  seen: [Passage],
  a: [Passage],
  b: [Passage],
  passage: Passage,
) {
  require is_ascending(seen), is_journey(roads, seen, a), is_journey(roads, seen, b)
  require a.has(passage), b.has(passage)
  claim a == b

  journey_is_run(roads, seen, a)
  journey_is_run(roads, seen, b)
}

// A final journey stays final if passages are taken out, so long as one is left in their way.
pub proof fn final_outlasts_removal(
  roads: Roads,
  seen: [Passage],
  fewer: [Passage],
  journey: [Passage],
  horizon: Int,
  kept: Passage,
) {
  require is_final(roads, seen, journey, horizon), not journey.is_empty()
  require journey[journey.size - 1] < kept, fewer.has(kept)
  require (every passage in fewer { seen.has(passage) }),
    every passage in seen { passage > kept or fewer.has(passage) }
  claim is_final(roads, fewer, journey, horizon)

  prove every new: Passage {
    if new.time.micros() >= horizon { is_journey(roads, fewer + [new], journey) }
  } by {
    journey_outlasts_removal(roads, seen + [new], fewer + [new], journey, kept)
  }
}

proof fn journey_outlasts_removal(
  roads: Roads,
  seen: [Passage],
  fewer: [Passage],
  journey: [Passage],
  kept: Passage,
) {
  require is_journey(roads, seen, journey), not journey.is_empty()
  require journey[journey.size - 1] < kept, fewer.has(kept)
  require (every passage in fewer { seen.has(passage) }),
    every passage in seen { passage > kept or fewer.has(passage) }
  claim is_journey(roads, fewer, journey)
}
