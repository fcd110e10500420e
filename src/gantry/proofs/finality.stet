// Lemmas that a stretch's wait is over exactly when its trips are final.
part of timeline

// Whether no read at or after `horizon` could land before position `end` and alter what ends there.
spec fn is_final_end(roads: Roads, passages: [Passage], end: Int, horizon: Int) -> Bool {
  0 < end <= passages.size and passages[end - 1].time.micros() < horizon and every new: Passage {
    if roads.extends(passages[end - 1], passages.get(end), new) { new.time.micros() < horizon }
  }
}

proof fn final_end_makes_run_final(
  roads: Roads,
  passages: [Passage],
  start: Int,
  end: Int,
  horizon: Int,
) {
  require is_ascending(passages), trips.is_run(roads, passages, start, end)
  require is_final_end(roads, passages, end, horizon)
  claim is_final(roads, passages, passages[start..end], horizon)
}

proof fn final_run_has_final_end(
  roads: Roads,
  passages: [Passage],
  start: Int,
  end: Int,
  horizon: Int,
) {
  require is_ascending(passages), 0 <= start < end <= passages.size
  require is_final(roads, passages, passages[start..end], horizon)
  claim is_final_end(roads, passages, end, horizon)
}

// No sooner: each trip of a stretch is final once the stretch's wait is over.
proof fn stretch_is_final(
  timeline: Timeline,
  roads: Roads,
  start: Int,
  end: Int,
  until: Moment,
  trip: [Passage],
  horizon: Int,
) {
  spec passages = timeline.passages

  require 0 <= start < end <= passages.size
  require not drives_to(roads, passages, start), not drives_to(roads, passages, end)
  require is_journey(roads, passages[start..end], trip)
  require roads.is_deadline(passages[end - 1], passages.get(end), until), until.micros() < horizon

  claim is_final(roads, passages, trip, horizon)

  stretch = passages[start..end]
  trips.journey_is_run(roads, stretch, trip)
  from = start + trips.start_of(stretch, trip)

  final_end_makes_run_final(roads, passages, from, from + trip.size, horizon)
}

proof fn new_trips_are_final(
  timeline: Timeline,
  roads: Roads,
  start: Int,
  end: Int,
  until: Moment,
  list: [Trip],
) {
  spec passages = timeline.passages

  require 0 <= start < end <= passages.size
  require not drives_to(roads, passages, start), not drives_to(roads, passages, end)
  require every trip in list { is_journey(roads, passages[start..end], trip.passages) }
  require roads.is_deadline(passages[end - 1], passages.get(end), until)

  claim every trip in list { is_journey(roads, passages, trip.passages) }
  claim every horizon: Int {
    if until.micros() < horizon {
      every trip in list { is_final(roads, passages, trip.passages, horizon) }
    }
  }

  prove every trip in list { is_journey(roads, passages, trip.passages) } by {
    stretch_is_final(timeline, roads, start, end, until, trip.passages, until.micros() + 1)
  }

  prove every horizon: Int {
    if until.micros() < horizon {
      every trip in list { is_final(roads, passages, trip.passages, horizon) }
    }
  } by {
    // Each trip is final by the lemma above.
    prove every trip in list { is_final(roads, passages, trip.passages, horizon) } by {
      stretch_is_final(timeline, roads, start, end, until, trip.passages, horizon)
    }
  }
}

// The first position from `at` on that's issued.
spec fn Timeline.next_issued(self, at: Int) -> Int {
  claim if bridged(@marks, at) {
    at <= result < @marks.size
      and @marks[result].is_issued
      and every i in at..=result { bridged(@marks, i) }
  }

  decreases @marks.size - at

  if not bridged(@marks, at) or @marks[at].is_issued { at } else { @next_issued(at + 1) }
}

// Whether the standing trip of some listed read reaches across the gap after `last`.
pub spec fn Timeline.reaches_past(self, last: Passage, issued: Passage) -> Bool {
  @is_listed(issued) and every trip: List<Passage> {
    if @stands(trip) and trip.has(issued) { trips.reaches_past(@passages, trip, last) }
  }
}

// As soon as it can be: if no wait is over, every journey stands, up to the end of any final one
// that no standing trip reaches past. Nor does any trip still list a repeat from that far back.
pub proof fn final_journeys_stand(
  timeline: Timeline,
  roads: Roads,
  waits: [Wait],
  horizon: Int,
  trip: [Passage],
  closing: [Passage],
) {
  spec passages = timeline.passages

  require timeline.is_watched_by(roads, waits)
  require is_journey(roads, passages, trip), is_final(roads, passages, closing, horizon)
  require not trip.is_empty(),
    not closing.is_empty(),
    trip[trip.size - 1] <= closing[closing.size - 1]
  require every wait in waits {
    wait.last > closing[closing.size - 1] or wait.until.micros() >= horizon
  }

  require every issued: Passage { not timeline.reaches_past(closing[closing.size - 1], issued) }

  claim timeline.holds(trip)
  claim every reading: Passage, passage: Passage {
    if timeline.is_set_aside(reading) and is_part_of(passages, reading, passage) {
      passage > closing[closing.size - 1]
    }
  }

  trips.journey_is_run(roads, passages, closing)
  end = trips.start_of(passages, closing) + closing.size
  final_run_has_final_end(roads, passages, end - closing.size, end, horizon)
  if bridged(timeline.marks, end) { bridge_has_a_trip(timeline, end) }
  if end < passages.size
      and timeline.outdated.first_where(known => known.reaches(passages[end])) is some(known) {
    outdated_trip_reaches_past(timeline, known, end)
  }

  // A passage with something to settle would have a wait, and that wait would be over.
  prove every i in 0..end { not timeline.needs_wait(roads, i) } by {
    prove not timeline.has_wait_at(roads, timeline.end_of(roads, i), waits)
  }

  trips.journey_is_run(roads, passages, trip)
  prove timeline.is_cut(roads, end)
    and every i in 0..=end { bridged(timeline.marks, i) == drives_to(roads, passages, i) }
}

proof fn bridge_has_a_trip(timeline: Timeline, at: Int) {
  require bridged(timeline.marks, at)
  claim timeline.reaches_past(
    timeline.passages[at - 1],
    timeline.passages[timeline.next_issued(at)],
  )

  issued = timeline.passages[timeline.next_issued(at)]
  prove every trip: List<Passage> {
    if timeline.holds(trip) and trip.has(issued) {
      trips.reaches_past(timeline.passages, trip, timeline.passages[at - 1])
    }
  } by {
    prove timeline.is_issued(trip[0]) and is_part_of(timeline.passages, trip[0], trip[0])
  }
}

proof fn outdated_trip_reaches_past(timeline: Timeline, trip: Outdated, at: Int) {
  require 0 < at < timeline.passages.size, timeline.outdated.has(trip)
  require trip.reaches(timeline.passages[at])
  claim timeline.reaches_past(timeline.passages[at - 1], trip.listed[0])

  prove trips.reaches_past(timeline.passages, trip.listed, timeline.passages[at - 1])
}

// Whether the stretches before position `end` have nothing to settle, and no read at or after
// `horizon` could alter or repeat any of them.
pub spec fn Timeline.is_forgettable_up_to(
  self,
  roads: Roads,
  stays: Stays,
  end: Int,
  horizon: Int,
) -> Bool {
  end == 0
    or (is_final_end(roads, @passages, end, horizon)
      and stays.is_quiet(@passages[end - 1], horizon)
      and @is_cut(roads, end)
      and every i in 0..end { not @needs_wait(roads, i) })
}

pub proof fn forgettable_journey_stands(
  timeline: Timeline,
  roads: Roads,
  stays: Stays,
  end: Int,
  horizon: Int,
  trip: [Passage],
) {
  spec passages = timeline.passages

  require 0 < end <= passages.size, timeline.is_forgettable_up_to(roads, stays, end, horizon)
  require is_journey(roads, passages, trip), any passage in trip { passages[..end].has(passage) }

  claim timeline.holds(trip) and is_final(roads, passages, trip, horizon)
  claim every passage in trip { passages[..end].has(passage) }
  claim not trip.is_empty() and stays.is_quiet(trip[trip.size - 1], horizon)

  trips.journey_is_run(roads, passages, trip)
  start = trips.start_of(passages, trip)
  prove start < end and not drives_to(roads, passages, end)
  prove start + trip.size <= end
  prove every i in 0..=end { bridged(timeline.marks, i) == drives_to(roads, passages, i) }
  final_end_makes_run_final(roads, passages, start, start + trip.size, horizon)
}
