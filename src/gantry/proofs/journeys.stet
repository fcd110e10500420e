// Lemmas that the standing trips are the journeys that the rule for grouping asks for.
part of timeline

// Whether neighbors that are both issued are in one trip exactly if the drive is possible.
pub spec fn Timeline.follows(self, roads: Roads) -> Bool {
  opaque
  every i in 1..@marks.size {
    if @marks[i - 1].is_issued and @marks[i].is_issued {
      @marks[i].is_bridged == drives_to(roads, @passages, i)
    }
  }
}

// Whether no passage that's still to be issued is inside a standing trip, or joins one.
pub spec fn Timeline.needs_no_amendment(self, roads: Roads) -> Bool {
  every i, mark in @marks {
    (mark.is_issued or not mark.is_bridged)
      and (i == 0 or @marks[i - 1].is_issued == mark.is_issued or @is_cut(roads, i))
  }
}

pub proof fn standing_trip_is_journey(timeline: Timeline, roads: Roads, trip: [Passage]) {
  require timeline.follows(roads), timeline.needs_no_amendment(roads), timeline.holds(trip)
  claim is_journey(roads, timeline.passages, trip)

  passages = timeline.passages
  prove trip.size > 0 and timeline.is_issued(trip[0]) and timeline.is_issued(trip[trip.size - 1])
  if passages.find(trip[0]) is some(start) and passages.find(trip[trip.size - 1]) is some(last) {
    prove every i in start..=last { timeline.marks[i].is_issued and trip.has(passages[i]) }
    run = passages[start..=last]
    prove every passage in trip { run.has(passage) }
    same_members_sorted(trip, run, (a, b) => a < b)
    trips.run_is_journey(roads, passages, start, last + 1)
  }
}

pub proof fn nothing_waits_at_last(timeline: Timeline, roads: Roads) {
  require timeline.is_watched_by(roads, [])
  claim timeline.outdated.is_empty() and timeline.follows(roads)
  claim every mark in timeline.marks { mark.is_issued }
}

// Once nothing is waiting, the standing trips are exactly the journeys.
pub proof fn journeys_stand_at_last(timeline: Timeline, roads: Roads, trip: [Passage]) {
  require timeline.is_watched_by(roads, [])
  claim timeline.stands(trip) == is_journey(roads, timeline.passages, trip)

  nothing_waits_at_last(timeline, roads)

  if timeline.holds(trip) { standing_trip_is_journey(timeline, roads, trip) }
  if is_journey(roads, timeline.passages, trip) {
    trips.journey_is_run(roads, timeline.passages, trip)
  }
}

// Whether a stretch is one even without any outdated trip.
spec fn Timeline.is_held_together(self, roads: Roads, start: Int, end: Int) -> Bool {
  every i in (start + 1)..end { bridged(@marks, i) or drives_to(roads, @passages, i) }
}

// If a standing trip is still a journey, it's a whole stretch, which has nothing left to issue.
proof fn right_trip_is_left_alone(
  timeline: Timeline,
  roads: Roads,
  start: Int,
  end: Int,
  trip: [Passage],
) {
  spec passages = timeline.passages

  require 0 <= start < end <= passages.size
  require timeline.is_held_together(roads, start, end)
  require any i in start..end { not timeline.is_in_order(roads, i) }
  require timeline.holds(trip), not trip.is_empty(), timeline.is_issued_in(start, end, trip[0])

  claim not is_journey(roads, passages, trip)

  if is_journey(roads, passages, trip) { trips.journey_is_run(roads, passages, trip) }
}

proof fn replaced_trips_are_wrong(
  timeline: Timeline,
  roads: Roads,
  start: Int,
  end: Int,
  replaced: [Trip],
) {
  require 0 <= start < end <= timeline.passages.size
  require timeline.is_held_together(roads, start, end)
  require any i in start..end { not timeline.is_in_order(roads, i) }
  require every trip in replaced { timeline.holds(trip.passages) }
  require every passage: Passage {
    covers(replaced, passage) == timeline.is_issued_in(start, end, passage)
  }

  claim every trip in replaced { not is_journey(roads, timeline.passages, trip.passages) }

  prove every trip in replaced { not is_journey(roads, timeline.passages, trip.passages) } by {
    right_trip_is_left_alone(timeline, roads, start, end, trip.passages)
  }
}

proof fn new_stretch_is_one_trip(
  timeline: Timeline,
  roads: Roads,
  start: Int,
  end: Int,
  revision: Revision,
) {
  require 0 <= start < end <= timeline.passages.size, not bridged(timeline.marks, start)

  spec stretch = timeline.passages[start..end]

  require timeline.is_held_together(roads, start, end)
  require every passage: Passage {
    covers(revision.replaces, passage) == timeline.is_issued_in(start, end, passage)
  }

  require are_apart(revision.trips), not revision.trips.is_empty()
  require every trip in revision.trips { is_journey(roads, stretch, trip.passages) }

  claim if revision.replaces.is_empty() { revision.trips.size == 1 }

  if revision.replaces.is_empty() {
    prove every i in start..end {
      not covers(revision.replaces, timeline.passages[i]) and not timeline.marks[i].is_issued
    }

    prove every i in start..end { not bridged(timeline.marks, i) }
    prove every trip in revision.trips { trip.passages.has(stretch[0]) } by {
      trips.journey_is_run(roads, stretch, trip.passages)
    }
  }
}

// A stretch that's settled while reads keep within the limit was all new, and is now safe too.
proof fn settling_keeps_safety(
  before: Timeline,
  after: Timeline,
  roads: Roads,
  start: Int,
  end: Int,
  deadline: Moment,
  horizon: Int,
) {
  require is_cleared(before, after, roads, start, end), before.is_safe_from(roads, horizon)
  require any i in start..end { before.needs_wait(roads, i) }
  require roads.is_deadline(before.passages[end - 1], before.passages.get(end), deadline)
  require deadline.micros() < horizon
  claim after.is_safe_from(roads, horizon)
  claim every i in start..end { not before.marks[i].is_issued }

  prove every i in start..end { before.marks[i].is_issued == before.marks[start].is_issued }
  prove after.follows(roads)
}
