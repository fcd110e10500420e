// Lemmas about a timeline's marks, and the trips that they show to be standing.
part of timeline

spec fn Timeline.is_issued_in(self, start: Int, end: Int, passage: Passage) -> Bool {
  any i in 0..@passages.size {
    start <= i < end and @passages[i] == passage and @marks[i].is_issued
  }
}

// Whether `after` is `before` with one passage added, at position `at`.
pub spec fn is_added(before: Timeline, after: Timeline, at: Int) -> Bool {
  0 <= at <= before.passages.size
    and after.passages.size == before.passages.size + 1
    and after.passages == before.passages[..at] + [after.passages[at]] + before.passages[at..]
    and after.marks == before.marks[..at] + [after.marks[at]] + before.marks[at..]
    and not after.marks[at].is_issued
}

proof fn adding_keeps_trips(before: Timeline, after: Timeline, at: Int, trip: [Passage]) {
  require is_added(before, after, at)
  claim after.holds(trip) == before.holds(trip)

  prove every passage: Passage { after.is_issued(passage) == before.is_issued(passage) }
  prove if after.holds(trip) { before.holds(trip) }
}

// The issued passages from one gap that isn't bridged to the next are a standing trip.
proof fn bridges_make_a_trip(timeline: Timeline, start: Int, end: Int, trip: [Passage]) {
  require 0 <= start < end <= timeline.passages.size
  require not bridged(timeline.marks, start), not bridged(timeline.marks, end)
  require every i in (start + 1)..end { bridged(timeline.marks, i) }
  require is_ascending(trip), not trip.is_empty()
  require every passage: Passage {
    trip.has(passage) == timeline.is_issued_in(start, end, passage)
  }

  claim timeline.holds(trip)

  prove trip.has(timeline.passages[start]) and trip.has(timeline.passages[end - 1])
}

// No passage is in two standing trips.
pub proof fn standing_trips_are_apart(
  timeline: Timeline,
  a: [Passage],
  b: [Passage],
  passage: Passage,
) {
  require timeline.holds(a), timeline.holds(b), a.has(passage), b.has(passage)
  claim a == b

  prove timeline.is_issued(a[0]) and timeline.is_issued(b[0])
  prove timeline.is_issued(a[a.size - 1]) and timeline.is_issued(b[b.size - 1])
  prove a[0] <= passage <= a[a.size - 1] and b[0] <= passage <= b[b.size - 1]
  prove a[0] == b[0]
  prove every other in a { b.has(other) }
  prove every other in b { a.has(other) }

  same_members_sorted(a, b, (x, y) => x < y)
}

// Whether two timelines differ only in `start..end`, which no standing trip reaches out of.
spec fn differ_only_in(a: Timeline, b: Timeline, start: Int, end: Int) -> Bool {
  a.passages == b.passages
    and 0 <= start < end <= a.passages.size
    and not bridged(a.marks, start)
    and not bridged(a.marks, end)
    and not bridged(b.marks, start)
    and not bridged(b.marks, end)
    and every i in 0..a.passages.size { start <= i < end or a.marks[i] == b.marks[i] }
}

proof fn trips_elsewhere_remain(a: Timeline, b: Timeline, start: Int, end: Int, trip: [Passage]) {
  require differ_only_in(a, b, start, end), a.holds(trip)
  require not trip.is_empty(), not a.passages[start..end].has(trip[0])
  claim b.holds(trip)
}

// Whether `after` is `before` with the stretch `start..end` issued.
spec fn is_settled(before: Timeline, after: Timeline, roads: Roads, start: Int, end: Int) -> Bool {
  differ_only_in(before, after, start, end)
    and not drives_to(roads, before.passages, start)
    and not drives_to(roads, before.passages, end)
    and every i in start..end {
      after.marks[i].is_issued and after.marks[i].is_bridged == drives_to(roads, after.passages, i)
    }
}

proof fn new_trip_stands(
  before: Timeline,
  after: Timeline,
  roads: Roads,
  start: Int,
  end: Int,
  trip: [Passage],
) {
  require is_settled(before, after, roads, start, end)
  require trips.is_journey(roads, after.passages[start..end], trip)
  claim after.holds(trip)

  stretch = after.passages[start..end]
  trips.journey_is_run(roads, stretch, trip)
}

// A list of standing trips that covers a passage has the standing trip that it's in.
proof fn covered_trip_is_listed(
  timeline: Timeline,
  list: [Trip],
  trip: [Passage],
  passage: Passage,
) {
  require every listed in list { timeline.holds(listed.passages) }
  require timeline.holds(trip), trip.has(passage), covers(list, passage)
  claim lists(list, trip)

  if list.first_where(listed => listed.passages.has(passage)) is some(listed) {
    standing_trips_are_apart(timeline, listed.passages, trip, passage)
  }
}

// Whether a revision has all the journeys of a stretch, in place of all that its marks showed.
spec fn Revision.regroups(
  self,
  before: Timeline,
  roads: Roads,
  tag: Name,
  start: Int,
  end: Int,
) -> Bool {
  if not (0 <= start < end <= before.passages.size) { return false }
  stretch = before.passages[start..end]
  @is_well_formed(tag)
    and (every trip in @replaces { before.holds(trip.passages) })
    and (every passage: Passage {
      covers(@replaces, passage) == before.is_issued_in(start, end, passage)
    })
    and (every trip in @trips { is_journey(roads, stretch, trip.passages) })
    and @trips.flat_map(trip => trip.passages) == stretch
}

proof fn settling_swaps_trips(
  before: Timeline,
  after: Timeline,
  roads: Roads,
  start: Int,
  end: Int,
  tag: Name,
  revision: Revision,
) {
  require is_settled(before, after, roads, start, end)
  require revision.regroups(before, roads, tag, start, end)
  claim every trip: List<Passage> {
    after.holds(trip)
      == (lists(revision.trips, trip)
        or (before.holds(trip) and not lists(revision.replaces, trip)))
  }

  claim every standing: List<Passage> {
    if before.holds(standing) and any passage in standing { covers(revision.trips, passage) } {
      lists(revision.replaces, standing)
    }
  }

  prove every trip in revision.trips { after.holds(trip.passages) } by {
    new_trip_stands(before, after, roads, start, end, trip.passages)
  }

  prove every standing: List<Passage> {
    if before.holds(standing) and any passage in standing { covers(revision.trips, passage) } {
      lists(revision.replaces, standing)
    }
  } by {
    if standing.first_where(passage => covers(revision.trips, passage)) is some(passage) {
      prove before.is_issued(passage) and after.passages[start..end].has(passage)
      covered_trip_is_listed(before, revision.replaces, standing, passage)
    }
  }

  prove every trip: List<Passage> {
    after.holds(trip)
      == (lists(revision.trips, trip)
        or (before.holds(trip) and not lists(revision.replaces, trip)))
  } by {
    if trip.first() is some(first) {
      if after.passages[start..end].has(first) {
        prove covers(revision.trips, first)
      } else {
        if before.holds(trip) { trips_elsewhere_remain(before, after, start, end, trip) }
        prove not lists(revision.replaces, trip)
      }
    }
  }
}

// Whether these are the standing trips, each listed once.
pub spec fn Timeline.is_booked_as(self, tag: Name, list: [Trip]) -> Bool {
  are_apart(list)
    and (every trip: Trip {
      list.has(trip) == (trip.tag == tag and trip.has_own_id() and @stands(trip.passages))
    })
    and every reading: Passage { not @is_listed(reading) or covers(list, reading) }
}

// The standing trips. Only the claims need them, so a resumed run doesn't work out their ids again.
pub spec fn Timeline.books(self, tag: Name) -> [Trip] {
  opaque
  @marked_trips(tag, 0) + @outdated.map(trip => trips.trip_of(tag, trip.listed))
}

// The first gap after position `at` that isn't bridged.
spec fn Timeline.bridge_end(self, at: Int) -> Int {
  claim if 0 <= at < @marks.size {
    at < result <= @marks.size
      and not bridged(@marks, result)
      and every i in (at + 1)..result { bridged(@marks, i) }
  }

  decreases @marks.size - at

  if bridged(@marks, at + 1) { @bridge_end(at + 1) } else { at + 1 }
}

// The trips that the marks show, from position `start` on.
spec fn Timeline.marked_trips(self, tag: Name, start: Int) -> [Trip] {
  decreases @marks.size - start

  if start < 0 or start >= @marks.size { return [] }
  end = @bridge_end(start)
  rest = @marked_trips(tag, end)
  if not @marks[start].is_issued { return rest }
  [trips.trip_of(tag, @issued_between(start, end))] + rest
}

proof fn marked_trips_stand(timeline: Timeline, tag: Name, start: Int) {
  spec list = timeline.marked_trips(tag, start)
  spec size = timeline.passages.size

  require 0 <= start <= size, not bridged(timeline.marks, start)

  claim every trip in list {
    trip.tag == tag and trip.has_own_id() and timeline.holds(trip.passages)
  }

  claim every passage: Passage {
    covers(list, passage) == timeline.is_issued_in(start, size, passage)
  }

  claim are_apart(list)

  decreases size - start

  if start < size {
    end = timeline.bridge_end(start)
    marked_trips_stand(timeline, tag, end)
    if timeline.marks[start].is_issued {
      trip = timeline.issued_between(start, end)
      prove trip.has(timeline.passages[start])
      bridges_make_a_trip(timeline, start, end, trip)
    } else {
      prove end == start + 1
    }
  }
}

pub proof fn books_list_what_stands(timeline: Timeline, tag: Name) {
  spec list = timeline.books(tag)

  claim timeline.is_booked_as(tag, list)

  marked = timeline.marked_trips(tag, 0)
  aside = timeline.outdated.map(trip => trips.trip_of(tag, trip.listed))
  marked_trips_stand(timeline, tag, 0)
  prove list == marked + aside
  prove every trip: List<Passage> {
    if timeline.holds(trip) { lists(marked, trip) }
  } by {
    covered_trip_is_listed(timeline, marked, trip, trip[0])
  }

  prove are_apart(aside)
}
