// Lemmas about taking out a repeat, and about the trips that this makes outdated.
part of timeline

// Whether each of its reads is part of the passage that it says.
spec fn Outdated.matches(self, passages: [Passage]) -> Bool {
  is_ascending(@listed)
    and every i, reading in @listed { is_part_of(passages, reading, @current[i]) }
}

// Whether no read of an outdated trip is in another, or is marked as issued.
spec fn share_no_read(passages: [Passage], marks: [Mark], outdated: [Outdated]) -> Bool {
  marks.size == passages.size and every i, trip in outdated {
    (every at, passage in passages { not (marks[at].is_issued and trip.listed.has(passage)) })
      and every j in 0..i {
        every reading in outdated[j].listed { not trip.listed.has(reading) }
      }
  }
}

// ## Setting a trip aside

// Whether `after` is `before` with the trip at position `at` set aside.
spec fn is_moved_aside(before: Timeline, after: Timeline, at: Int) -> Bool {
  if not (0 <= at < before.passages.size and after.passages == before.passages) { return false }
  keeps_trips = (every other: Passage { after.is_listed(other) == before.is_listed(other) })
    and (every trip: List<Passage> { after.stands(trip) == before.stands(trip) })
    and every trip in after.outdated {
      before.outdated.has(trip) or trip.listed.has(before.passages[at])
    }

  keeps_stretches = every roads: Roads {
    every i in 0..=before.passages.size {
      after.is_cut(roads, i) == before.is_cut(roads, i)
        and (before.needs_wait(roads, i)
          or not after.needs_wait(roads, i)
          or before.end_of(roads, i) == before.end_of(roads, at))
    }
  }

  not after.marks[at].is_issued and keeps_trips and keeps_stretches
}

proof fn trip_is_moved_aside(
  before: Timeline,
  after: Timeline,
  at: Int,
  start: Int,
  end: Int,
  listed: List<Passage>,
) {
  spec passages = before.passages

  require differ_only_in(before, after, start, end), start <= at < end, before.marks[at].is_issued
  require every i in (start + 1)..end { bridged(before.marks, i) }
  require every i in start..end {
    not after.marks[i].is_issued and not after.marks[i].is_bridged
  }

  require before.holds(listed), not listed.is_empty()
  require every passage: Passage {
    listed.has(passage) == before.is_issued_in(start, end, passage)
  }

  require after.outdated == before.outdated + [Outdated { listed, current: listed }]

  claim is_moved_aside(before, after, at)

  aside = after.outdated[before.outdated.size]
  prove listed.has(passages[start]) and listed.has(passages[end - 1]) and listed.has(passages[at])
  prove listed.has(listed[0]) and listed.has(listed[listed.size - 1])
  prove listed[0] == passages[start] and listed[listed.size - 1] == passages[end - 1]
  prove every other: Passage { after.is_listed(other) == before.is_listed(other) }
  prove every trip: List<Passage> { after.stands(trip) == before.stands(trip) } by {
    if trip.first() is some(first) {
      if passages[start..end].has(first) {
        prove not after.is_issued(first) and not after.holds(trip)
        if before.holds(trip) { standing_trips_are_apart(before, trip, listed, first) }
      } else {
        if after.holds(trip) { trips_elsewhere_remain(after, before, start, end, trip) }
      }
    }
  }

  prove every i in 0..passages.size { aside.reaches(passages[i]) == (start < i < end) }
  prove every roads: Roads {
    every i in 0..=passages.size { after.is_cut(roads, i) == before.is_cut(roads, i) }
  }

  prove every roads: Roads {
    every i in start..end { before.end_of(roads, i) == before.end_of(roads, at) }
  }
}

proof fn setting_aside_keeps_watch(
  before: Timeline,
  after: Timeline,
  roads: Roads,
  at: Int,
  added: [Wait],
) {
  require is_moved_aside(before, after, at)
  require before.has_wait_at(roads, before.end_of(roads, at), added)
    or before.has_later_unissued(roads, at)
  claim needs_only(before, after, roads, added)

  prove every i in 0..before.passages.size { after.end_of(roads, i) == before.end_of(roads, i) }
  prove every waits: Waits {
    if before.is_watched_by(roads, waits.list) and every wait in added { waits.list.has(wait) } {
      after.is_watched_by(roads, waits.list)
    }
  } by {
    stretch_has_wait(before, roads, at, waits.list)
  }
}

proof fn stretch_has_wait(timeline: Timeline, roads: Roads, at: Int, waits: [Wait]) {
  require 0 <= at < timeline.passages.size, timeline.is_watched_by(roads, waits)
  claim if timeline.has_later_unissued(roads, at) {
    timeline.has_wait_at(roads, timeline.end_of(roads, at), waits)
  }
}

// ## Removing a repeat

// Whether both are passages, and `into` is the one before `repeat` at their gantry.
pub spec fn Timeline.can_merge(self, merge: Merge) -> Bool {
  @passages.has(merge.repeat)
    and @passages.has(merge.into)
    and merge.into.gantry == merge.repeat.gantry
    and merge.into.time < merge.repeat.time
    and not any other in @passages {
      other.gantry == merge.into.gantry and merge.into.time < other.time < merge.repeat.time
    }
}

spec fn Outdated.is_merged(self, was: Outdated, repeat: Passage, into: Passage) -> Bool {
  @listed == was.listed and every i, known in was.current {
    @current[i] == if known == repeat { into } else { known }
  }
}

spec fn are_merged(before: [Outdated], after: [Outdated], repeat: Passage, into: Passage) -> Bool {
  after.size == before.size and every i, trip in after { trip.is_merged(before[i], repeat, into) }
}

// Whether `after` is `before` without the passage at position `at`, which is merged `into` another.
spec fn is_removed(before: Timeline, after: Timeline, at: Int, into: Passage) -> Bool {
  is_added(after, before, at)
    and before.can_merge(Merge { repeat: before.passages[at], into })
    and are_merged(before.outdated, after.outdated, before.passages[at], into)
}

proof fn outdated_trips_follow_merge(
  before: Timeline,
  passages: [Passage],
  marks: [Mark],
  outdated: [Outdated],
  at: Int,
  into: Passage,
) {
  require 0 <= at < before.passages.size
  require passages == before.passages.without(at), marks == before.marks.without(at)
  require before.can_merge(Merge { repeat: before.passages[at], into })
  require are_merged(before.outdated, outdated, before.passages[at], into)
  claim every other: Passage {
    passages.has(other) == (other != before.passages[at] and before.passages.has(other))
  }

  claim every trip in outdated { trip.matches(passages) }
  claim share_no_read(passages, marks, outdated)
}

proof fn removal_keeps_watch(
  before: Timeline,
  after: Timeline,
  roads: Roads,
  at: Int,
  into: Passage,
  added: [Wait],
) {
  require is_removed(before, after, at, into), at > 0
  require after.has_wait_at(roads, after.end_of(roads, at - 1), added)
    or after.has_later_unissued(roads, at - 1)
  claim needs_only(before, after, roads, added)

  prove every waits: Waits {
    if before.is_watched_by(roads, waits.list) and every wait in added { waits.list.has(wait) } {
      after.is_watched_by(roads, waits.list)
    }
  } by {
    watch_outlasts_removal(before, after, roads, at, into, waits.list)
  }
}

// Cuts change only where the repeat was, and back to the passage that it's merged into.
proof fn cuts_outlast_removal(
  before: Timeline,
  after: Timeline,
  roads: Roads,
  at: Int,
  into: Passage,
) {
  spec repeat = before.passages[at]

  require is_removed(before, after, at, into)

  claim every i in (at + 1)..=after.passages.size {
    after.is_cut(roads, i) == before.is_cut(roads, i + 1)
  }

  claim every i in 0..at {
    after.is_cut(roads, i)
      == (before.is_cut(roads, i)
        and not (i > 0 and before.is_in_outdated(repeat) and into < before.passages[i]))
  }

  claim every passage: Passage {
    if after.is_in_outdated(passage) {
      before.is_in_outdated(passage) or (passage == into and before.is_in_outdated(repeat))
    }
  }

  prove every k, trip in before.outdated {
    every passage: Passage {
      after.outdated[k].reaches(passage)
        == (trip.reaches(passage) or (trip.current.has(repeat) and into < passage <= repeat))
    }
  } by {
    prove trip.matches(before.passages) and after.outdated[k].is_merged(trip, repeat, into)
  }
}

proof fn watch_outlasts_removal(
  before: Timeline,
  after: Timeline,
  roads: Roads,
  at: Int,
  into: Passage,
  waits: [Wait],
) {
  require is_removed(before, after, at, into), at > 0, before.is_watched_by(roads, waits)
  require after.has_wait_at(roads, after.end_of(roads, at - 1), waits)
    or after.has_later_unissued(roads, at - 1)
  claim after.is_watched_by(roads, waits)

  cuts_outlast_removal(before, after, roads, at, into)

  // The stretches of later passages end where they did.
  prove every i in at..after.passages.size {
    not before.needs_wait(roads, i + 1) or after.has_wait_at(roads, after.end_of(roads, i), waits)
  } by {
    end = after.end_of(roads, i)
    prove every j in (i + 2)..=end { not before.is_cut(roads, j) }

    prove before.end_of(roads, i + 1) == end + 1
    prove after.passages[end - 1] == before.passages[end]
      and after.passages.get(end) == before.passages.get(end + 1)
  }

  // The stretch where the repeat was has a wait of its own, or shares a later passage's.
  prove every i in at..after.end_of(roads, at - 1) {
    after.end_of(roads, i) == after.end_of(roads, at - 1) and after.marks[i] == before.marks[i + 1]
  }

  prove after.has_wait_at(roads, after.end_of(roads, at - 1), waits)
  prove every i in at..after.passages.size {
    not after.needs_wait(roads, i) or after.has_wait_at(roads, after.end_of(roads, i), waits)
  }

  // An earlier passage's stretch is as it was, or is that one.
  prove every i in 0..at {
    not after.needs_wait(roads, i) or after.has_wait_at(roads, after.end_of(roads, i), waits)
  } by {
    end = after.end_of(roads, i)
    if end < at { prove before.end_of(roads, i) == end }
  }
}

proof fn removal_keeps_safety(
  before: Timeline,
  after: Timeline,
  roads: Roads,
  at: Int,
  into: Passage,
  horizon: Int,
) {
  require is_removed(before, after, at, into), before.is_safe_from(roads, horizon)
  require every passage: Passage { not before.is_issued(passage) or passage < into }
  claim after.is_safe_from(roads, horizon)

  prove every i in (at - 1)..before.passages.size { not before.marks[i].is_issued } by {
    prove not before.is_issued(before.passages[i])
  }
}

// ## Replacing outdated trips

// An outdated trip's passages, and the gaps that it reaches across, are all inside a stretch or all
// outside it.
proof fn outdated_trips_are_in_one_stretch(timeline: Timeline, roads: Roads, start: Int, end: Int) {
  spec passages = timeline.passages

  require timeline.is_stretch(roads, start, end)

  claim every trip in timeline.outdated {
    every known in trip.current {
      passages.has(known)
        and (passages[start] <= known <= passages[end - 1])
          == trip.is_in(passages[start], passages[end - 1])
    }
  }

  claim every trip in timeline.outdated {
    every i in 1..passages.size {
      if trip.reaches(passages[i]) {
        (start < i < end) == trip.is_in(passages[start], passages[end - 1])
      }
    }
  }

  prove every trip in timeline.outdated {
    every known in trip.current {
      passages.has(known) and known <= trip.listed[trip.listed.size - 1]
    }
  }
}

// Whether `kept` and `taken` have the first `done` outdated trips, by whether they're in a stretch.
spec fn is_sorted_out(
  before: Timeline,
  done: Int,
  tag: Name,
  start: Int,
  end: Int,
  kept: [Outdated],
  taken: [Trip],
) -> Bool {
  if not (0 <= start < end <= before.passages.size and 0 <= done <= before.outdated.size) {
    return false
  }

  first = before.passages[start]
  last = before.passages[end - 1]
  (every trip in kept {
    not trip.is_in(first, last) and any i in 0..done { before.outdated[i] == trip }
  })
    and (every trip in taken {
      trip.tag == tag and trip.has_own_id() and any i in 0..done {
        before.outdated[i].is_in(first, last) and before.outdated[i].listed == trip.passages
      }
    })
    and (every i in 0..done {
      if before.outdated[i].is_in(first, last) {
        lists(taken, before.outdated[i].listed)
      } else {
        kept.has(before.outdated[i])
      }
    })
    and share_no_read(before.passages, before.marks, kept)
    and are_apart(taken)
}

// Whether `after` is `before` with the outdated trips of a stretch taken out.
spec fn is_taken(
  before: Timeline,
  after: Timeline,
  tag: Name,
  start: Int,
  end: Int,
  taken: [Trip],
) -> Bool {
  after.passages == before.passages
    and after.marks == before.marks
    and is_sorted_out(before, before.outdated.size, tag, start, end, after.outdated, taken)
}

// Whether `after` is `before` with a stretch issued, and its outdated trips gone.
spec fn is_cleared(before: Timeline, after: Timeline, roads: Roads, start: Int, end: Int) -> Bool {
  before.is_stretch(roads, start, end)
    and is_settled(before, after, roads, start, end)
    and (every trip in after.outdated {
      before.outdated.has(trip) and not trip.is_in(before.passages[start], before.passages[end - 1])
    })
    and every trip in before.outdated {
      after.outdated.has(trip) or trip.is_in(before.passages[start], before.passages[end - 1])
    }
}

// Whether these are the outdated trips of a stretch.
spec fn Timeline.has_outdated(self, tag: Name, start: Int, end: Int, list: [Trip]) -> Bool {
  if not (0 <= start < end <= @passages.size) { return false }
  are_apart(list)
    and (every trip in list {
      trip.tag == tag and trip.has_own_id() and any known in @outdated {
        known.is_in(@passages[start], @passages[end - 1]) and known.listed == trip.passages
      }
    })
    and every known in @outdated {
      not known.is_in(@passages[start], @passages[end - 1]) or lists(list, known.listed)
    }
}

proof fn stretch_has_whole_trips(
  before: Timeline,
  taken: Timeline,
  roads: Roads,
  tag: Name,
  start: Int,
  end: Int,
  outdated: [Trip],
) {
  require before.is_stretch(roads, start, end), is_taken(before, taken, tag, start, end, outdated)
  claim every i in start..end { not taken.is_set_aside(taken.passages[i]) }

  outdated_trips_are_in_one_stretch(before, roads, start, end)
}

proof fn stretch_is_settled(
  before: Timeline,
  taken: Timeline,
  after: Timeline,
  roads: Roads,
  tag: Name,
  start: Int,
  end: Int,
  outdated: [Trip],
  whole: Revision,
) {
  require before.is_stretch(roads, start, end), is_taken(before, taken, tag, start, end, outdated)
  require after.outdated == taken.outdated, is_settled(taken, after, roads, start, end)
  require whole.regroups(taken, roads, tag, start, end)
  claim is_cleared(before, after, roads, start, end)
  claim before.has_outdated(tag, start, end, outdated)
  claim whole.regroups(before, roads, tag, start, end)
  claim every trip in whole.replaces + outdated { not trip.passages.is_empty() }
  claim are_apart(whole.replaces + outdated)
}

// Whether this is `whole` without the trips that it would issue again, and with `outdated`
// replaced.
spec fn Revision.is_net_of(self, whole: Revision, outdated: [Trip]) -> Bool {
  are_apart(@replaces) and are_apart(@trips) and every trip: Trip {
    @replaces.has(trip)
        == (outdated.has(trip) or (whole.replaces.has(trip) and not whole.trips.has(trip)))
      and @trips.has(trip) == (whole.trips.has(trip) and not whole.replaces.has(trip))
  }
}

// What's known once a stretch has been cleared, and its trips grouped again.
spec fn is_regrouped(
  before: Timeline,
  after: Timeline,
  roads: Roads,
  tag: Name,
  start: Int,
  end: Int,
  outdated: [Trip],
  whole: Revision,
) -> Bool {
  before.sets_aside_only_repeats()
    and is_cleared(before, after, roads, start, end)
    and before.has_outdated(tag, start, end, outdated)
    and whole.regroups(before, roads, tag, start, end)
    and every trip in whole.trips { is_journey(roads, before.passages, trip.passages) }
}

// With no outdated trip, all that a stretch's marks showed is wrong, so there's nothing to leave
// out.
proof fn plain_revision_is_net(
  before: Timeline,
  after: Timeline,
  roads: Roads,
  tag: Name,
  start: Int,
  end: Int,
  whole: Revision,
) {
  require is_regrouped(before, after, roads, tag, start, end, [], whole)
  require any i in start..end { before.needs_wait(roads, i) }
  claim whole.is_net_of(whole, [])
  claim if whole.replaces.is_empty() { whole.trips.size == 1 }

  outdated_trips_are_in_one_stretch(before, roads, start, end)
  prove before.is_held_together(roads, start, end)
  replaced_trips_are_wrong(before, roads, start, end, whole.replaces)
  new_stretch_is_one_trip(before, roads, start, end, whole)
}

proof fn revision_is_exact(
  before: Timeline,
  after: Timeline,
  roads: Roads,
  tag: Name,
  start: Int,
  end: Int,
  outdated: [Trip],
  whole: Revision,
  revision: Revision,
) {
  require is_regrouped(before, after, roads, tag, start, end, outdated, whole)
  require any i in start..end { before.needs_wait(roads, i) }
  require if outdated.is_empty() { revision == whole } else { revision.is_net_of(whole, outdated) }
  claim revision.turns(before, after, tag)
  claim every trip in revision.replaces { not is_journey(roads, before.passages, trip.passages) }
  claim every trip in revision.trips { whole.trips.has(trip) }
  claim every passage: Passage {
    not covers(revision.trips, passage) or passage <= before.passages[end - 1]
  } by {
    prove covers(whole.trips, passage) == before.passages[start..end].has(passage)
  }

  claim if revision.replaces.is_empty() { revision.trips.size == 1 }

  if outdated.is_empty() {
    plain_revision_is_net(before, after, roads, tag, start, end, whole)
  }

  net_revision_swaps_trips(before, after, roads, tag, start, end, outdated, whole, revision)
  net_revision_replaces_enough(before, after, roads, tag, start, end, outdated, whole, revision)
  net_revision_keeps_reads(before, after, roads, tag, start, end, outdated, whole, revision)
  prove every trip in revision.replaces {
    not is_journey(roads, before.passages, trip.passages)
  } by {
    if not outdated.has(trip) and is_journey(roads, before.passages, trip.passages) {
      first = trip.passages[0]
      prove trip.passages.has(first)
        and covers(whole.replaces, first)
        and covers(whole.trips, first)
      if whole.trips.first_where(new => new.passages.has(first)) is some(new) {
        trips.journeys_are_apart(roads, before.passages, trip.passages, new.passages, first)
        prove new == trip
      }
    }
  }
}

proof fn covers_less(fewer: [Trip], list: [Trip], passage: Passage) {
  require every trip in fewer { list.has(trip) }
  claim not covers(fewer, passage) or covers(list, passage)
}

// A tag and its passages make only one trip.
pub proof fn listed_by_passages(list: [Trip], trip: Trip) {
  require trip.has_own_id(), every listed in list { listed.tag == trip.tag and listed.has_own_id() }
  claim list.has(trip) == lists(list, trip.passages)
}

proof fn net_revision_lists(whole: Revision, tag: Name, outdated: [Trip], revision: Revision) {
  require whole.is_well_formed(tag), revision.is_net_of(whole, outdated)
  require every trip in outdated { trip.tag == tag and trip.has_own_id() }
  claim revision.is_well_formed(tag)
  claim every trip: List<Passage> {
    lists(revision.replaces, trip)
        == (lists(outdated, trip) or (lists(whole.replaces, trip) and not lists(whole.trips, trip)))
      and lists(revision.trips, trip)
        == (lists(whole.trips, trip) and not lists(whole.replaces, trip))
  }
}

proof fn net_revision_swaps_trips(
  before: Timeline,
  after: Timeline,
  roads: Roads,
  tag: Name,
  start: Int,
  end: Int,
  outdated: [Trip],
  whole: Revision,
  revision: Revision,
) {
  require is_regrouped(before, after, roads, tag, start, end, outdated, whole),
    revision.is_net_of(whole, outdated)
  claim revision.is_well_formed(tag) and revision.swaps_trips(before, after)

  net_revision_lists(whole, tag, outdated, revision)
  settling_swaps_trips(before, after, roads, start, end, tag, whole)
  prove every known in before.outdated {
    not before.holds(known.listed) and not after.holds(known.listed)
  }

  prove every a in before.outdated {
    every b in before.outdated { a.listed != b.listed or a == b }
  } by {
    prove a.listed.has(a.listed[0])
  }
}

proof fn net_revision_replaces_enough(
  before: Timeline,
  after: Timeline,
  roads: Roads,
  tag: Name,
  start: Int,
  end: Int,
  outdated: [Trip],
  whole: Revision,
  revision: Revision,
) {
  require is_regrouped(before, after, roads, tag, start, end, outdated, whole),
    revision.is_net_of(whole, outdated)
  claim revision.replaces_enough(before)

  net_revision_lists(whole, tag, outdated, revision)
  settling_swaps_trips(before, after, roads, start, end, tag, whole)
  outdated_trips_are_in_one_stretch(before, roads, start, end)
  prove every standing: List<Passage>, reading: Passage, passage: Passage {
    if before.stands(standing)
        and standing.has(reading)
        and is_part_of(before.passages, reading, passage)
        and covers(revision.trips, passage) {
      lists(revision.replaces, standing)
    }
  } by {
    covers_less(revision.trips, whole.trips, passage)
    prove before.passages[start..end].has(passage)
    prove before.passages[start] <= passage <= before.passages[end - 1]
    if before.outdated.first_where(known => known.listed == standing) is some(known) {
      prove known.matches(before.passages) and known.current.has(passage)
      prove lists(outdated, standing)
    } else {
      prove before.is_issued(reading) and reading == passage
    }
  }
}

proof fn net_revision_keeps_reads(
  before: Timeline,
  after: Timeline,
  roads: Roads,
  tag: Name,
  start: Int,
  end: Int,
  outdated: [Trip],
  whole: Revision,
  revision: Revision,
) {
  spec passages = before.passages

  require is_regrouped(before, after, roads, tag, start, end, outdated, whole),
    revision.is_net_of(whole, outdated)

  claim revision.keeps_reads(before, after)

  outdated_trips_are_in_one_stretch(before, roads, start, end)

  prove every passage: Passage {
    after.is_issued(passage) == (before.is_issued(passage) or covers(whole.trips, passage))
  }

  prove every reading: Passage {
    if covers(outdated, reading) {
      not before.is_issued(reading)
        and not after.is_set_aside(reading)
        and any passage in passages {
          is_part_of(passages, reading, passage) and covers(whole.trips, passage)
        }
    }
  } by {
    if outdated.first_where(trip => trip.passages.has(reading)) is some(trip)
        and before.outdated.first_where(
          known => known.is_in(passages[start], passages[end - 1]) and known.listed == trip.passages
        ) is some(known)
        and known.listed.find(reading) is some(i) {
      prove known.matches(passages) and known.current.has(known.current[i])
      prove passages[start..end].has(known.current[i])
    }
  }

  // A trip that's left standing shares no read with one that's replaced or issued.
  prove every passage: Passage {
    if covers(whole.trips, passage) and not covers(revision.trips, passage) {
      before.is_issued(passage) and not covers(revision.replaces, passage)
    }
  } by {
    if whole.trips.first_where(trip => trip.passages.has(passage)) is some(kept) {
      prove whole.replaces.has(kept)
        and covers(whole.replaces, passage)
        and before.is_issued(passage)
      prove every trip in whole.replaces { trip == kept or not trip.passages.has(passage) }
      prove every trip in revision.replaces { not trip.passages.has(passage) }
    }
  }

  prove every reading: Passage {
    if covers(revision.replaces, reading) {
      covers(outdated, reading) or covers(whole.replaces, reading)
    }
  }
}
