// Lemmas that the standing trips are the journeys that the rule for grouping asks for.
part of timeline

// Whether neighbors that are both issued are in one trip exactly if the drive is possible.
pub spec fn Timeline.follows(self, roads: Roads) -> Bool {
  opaque
  every i in 1..@marks.size {
    if @marks[i - 1].is_issued and @marks[i].is_issued {
      @marks[i].is_bridged == drives_to(roads, @passages, i)
    }
  }
}

// Whether no passage that's still to be issued is inside a standing trip, or joins one.
pub spec fn Timeline.needs_no_amendment(self, roads: Roads) -> Bool {
  every i, mark in @marks {
    (mark.is_issued or not mark.is_bridged)
      and (i == 0 or @marks[i - 1].is_issued == mark.is_issued or @is_cut(roads, i))
  }
}

pub proof fn standing_trip_is_journey(timeline: Timeline, roads: Roads, trip: [Passage]) {
  require timeline.follows(roads), timeline.needs_no_amendment(roads), timeline.holds(trip)
  claim is_journey(roads, timeline.passages, trip)

  passages = timeline.passages
  prove trip.size > 0 and timeline.is_issued(trip[0]) and timeline.is_issued(trip[trip.size - 1])
  if passages.find(trip[0]) is some(start) and passages.find(trip[trip.size - 1]) is some(last) {
    prove every i in start..=last { timeline.marks[i].is_issued and trip.has(passages[i]) }
    prove not bridged(timeline.marks, start) and not bridged(timeline.marks, last + 1)
    prove every i in (start + 1)..=last { bridged(timeline.marks, i) }
    run = passages[start..=last]
    prove is_ascending(run)
    prove every passage in trip { run.has(passage) }
    same_members_sorted(trip, run, (a, b) => a < b)
    trips.run_is_journey(roads, passages, start, last + 1)
  }
}

proof fn issued_run_stands(timeline: Timeline, roads: Roads, start: Int, end: Int) {
  require timeline.follows(roads), trips.is_run(roads, timeline.passages, start, end)
  require not bridged(timeline.marks, start), not bridged(timeline.marks, end)
  require every i in start..end { timeline.marks[i].is_issued }
  claim timeline.holds(timeline.passages[start..end])

  bridges_make_a_trip(timeline, start, end, timeline.passages[start..end])
}

// Once nothing is waiting, the standing trips are exactly the journeys.
pub proof fn journeys_stand_at_last(timeline: Timeline, roads: Roads, trip: [Passage]) {
  require timeline.follows(roads), timeline.is_watched_by(roads, [])
  claim timeline.holds(trip) == is_journey(roads, timeline.passages, trip)

  prove every mark in timeline.marks { mark.is_issued }

  if timeline.holds(trip) { standing_trip_is_journey(timeline, roads, trip) }
  if is_journey(roads, timeline.passages, trip) {
    trips.journey_is_run(roads, timeline.passages, trip)
    start = trips.start_of(timeline.passages, trip)
    issued_run_stands(timeline, roads, start, start + trip.size)
  }
}
