// Settles a stretch once its wait is over, by issuing its trips in place of any that are wrong.
part of timeline

// The new trips of a stretch, and the standing trips that they replace, if any. There's no new trip
// if all that's replaced has turned out to repeat the passages of trips that still stand.
pub data Revision { replaces: List<Trip>, trips: List<Trip> }

// Issues the stretch that ends at `wait.last`, given that no read at or before `wait.until` is
// expected any more. Returns none if the stretch has since grown, or is already issued as it is.
pub fn Timeline.settle(edit self, roads: Roads, tag: Name, wait: Wait) -> Revision? {
  proved require @sets_aside_only_repeats()
  claim @passages == old @passages and @sets_aside_only_repeats()
  claim every reading: Passage {
    not @is_set_aside(reading) or (old self).is_set_aside(reading)
  }

  claim if result is none { identical(self, old self) }

  // The timeline remembers exactly what has been issued.
  claim if result is some(revision) { revision.turns(old self, self, tag) }
  claim every passage: Passage {
    if @is_issued(passage) and not (old self).is_issued(passage) { passage <= wait.last }
  }

  // Only a standing trip holds several trips together in one stretch.
  claim if result is some(revision) and revision.replaces.is_empty() { revision.trips.size == 1 }

  // It issues only trips that are right, and replaces only trips that have become wrong.
  claim if result is some(revision) {
    @passages.has(wait.last)
      and (every trip in revision.trips { is_feasible(roads, trip.passages) })
      and (every trip in revision.trips { is_journey(roads, @passages, trip.passages) })
      and every trip in revision.replaces { not is_journey(roads, @passages, trip.passages) }
  }

  // It issues only trips that are final once the wait is over, and none beyond its last passage.
  claim if result is some(revision) {
    (every passage: Passage { not covers(revision.trips, passage) or passage <= wait.last })
      and every horizon: Int {
        if wait.until.micros() < horizon {
          every trip in revision.trips { is_final(roads, @passages, trip.passages, horizon) }
        }
      }
  }

  // If the wait was the right one for a stretch, all of that stretch is now issued.
  claim is_spent(old self, self, roads, wait)

  // While reads keep within the limit, nothing is replaced.
  claim every horizon: Int {
    if (old self).is_safe_from(roads, horizon) and wait.until.micros() < horizon {
      @is_safe_from(roads, horizon)
        and (if result is some(revision) { revision.replaces.is_empty() } else { true })
    }
  }

  spec before = self
  (start, end) = @stretch_to_settle(roads, wait) else return none
  spec deadline = @wait_for_cut(roads, end).until
  outdated = @take_outdated(tag, start, end)
  spec taken = self
  proof stretch_has_whole_trips(before, taken, roads, tag, start, end, outdated)
  regrouped = @issue(roads, tag, start, end)
  spec whole = regrouped
  proof new_trips_are_final(self, roads, start, end, deadline, regrouped.trips)
  proof stretch_is_settled(before, taken, self, roads, tag, start, end, outdated, whole)
  revision = if outdated.is_empty() { regrouped } else { regrouped.replacing(outdated) }
  proof revision_is_exact(before, self, roads, tag, start, end, outdated, whole, revision)
  proof settling_spends_wait(before, self, roads, start, end, wait)
  prove every horizon: Int {
    if before.is_safe_from(roads, horizon) and wait.until.micros() < horizon {
      @is_safe_from(roads, horizon) and revision.replaces.is_empty()
    }
  } by {
    settling_keeps_safety(before, self, roads, start, end, deadline, horizon)
  }

  revision
}

// Where the stretch that ends at `wait.last` starts and ends, if it has anything to settle by then.
fn Timeline.stretch_to_settle(self, roads: Roads, wait: Wait) -> (Int, Int)? {
  claim match result {
    some((start, end)) => @is_stretch(roads, start, end)
      and @passages[end - 1] == wait.last
      and @wait_for_cut(roads, end).until <= wait.until
      and any i in start..end { @needs_wait(roads, i) }
    none => is_spent(self, self, roads, wait)
  }

  end = @position(wait.last) + 1
  if end > @passages.size or @passages[end - 1] != wait.last { return none }
  if not @is_cut(roads, end) or @wait_for_cut(roads, end).until > wait.until { return none }

  var start = end - 1
  while not @is_cut(roads, start) { start -= 1 }

  proof outdated_trips_are_in_one_stretch(self, roads, start, end)
  is_done = not @outdated.any(trip => trip.is_in(@passages[start], wait.last))
    and every i in start..end { @is_in_order(roads, i) }
  if is_done { none } else { (start, end) }
}

// Removes the outdated trips of a stretch, and returns them.
fn Timeline.take_outdated(edit self, tag: Name, start: Int, end: Int) -> List<Trip> {
  proved require 0 <= start < end <= @passages.size
  claim is_taken(old self, self, tag, start, end, result)

  spec before = self
  var taken = List<Trip>(), kept = List<Outdated>()
  for done, trip in take replace(edit @outdated, []) {
    invariant is_sorted_out(before, done, tag, start, end, kept, taken)

    if trip.is_in(@passages[start], @passages[end - 1]) {
      taken.push(Trip(tag, trip.listed))
    } else {
      kept.push(trip)
    }
  }

  @outdated = kept
  taken
}

// Marks a stretch as issued. It returns all of its trips, in place of all that the marks showed.
fn Timeline.issue(edit self, roads: Roads, tag: Name, start: Int, end: Int) -> Revision {
  proved require 0 <= start < end <= @passages.size
  proved require not bridged(@marks, start) and not bridged(@marks, end)
  proved require not drives_to(roads, @passages, start) and not drives_to(roads, @passages, end)
  proved require every i in start..end { not @is_set_aside(@passages[i]) }
  claim @outdated == old @outdated and is_settled(old self, self, roads, start, end)
  claim result.regroups(old self, roads, tag, start, end)

  replaces = @standing_trips(tag, start, end)
  for i in start..end {
    is_bridged = i > start and roads.can_drive(@passages[i - 1], @passages[i])
    @marks[i] = Mark { is_issued: true, is_bridged }
  }

  Revision { replaces, trips: trips.group(roads, tag, @passages[start..end]) }
}

// Adds outdated trips to what's replaced. They can reach across trips that are still right, and
// those are left standing.
fn Revision.replacing(self, outdated: [Trip]) -> Revision {
  proved require every trip in @replaces + outdated { not trip.passages.is_empty() }
  proved require are_apart(@replaces + outdated) and are_apart(@trips)
  claim result.is_net_of(self, outdated)

  wrong = @replaces.filter(trip => not @trips.has(trip)) + outdated
  prove are_apart(wrong)
  replaces = wrong.sorted_by(trip => trip.passages[0])
  prove are_apart(replaces)
  Revision { replaces, trips: @trips.filter(trip => not @replaces.has(trip)) }
}

// Rebuilds the trips that stand for a stretch, without the passages that have arrived since.
fn Timeline.standing_trips(self, tag: Name, start: Int, end: Int) -> List<Trip> {
  require 0 <= start < end <= @passages.size
  proved require not bridged(@marks, start) and not bridged(@marks, end)
  claim if (every i in start..end { not @marks[i].is_issued }) { result.is_empty() }
  claim every passage: Passage {
    covers(result, passage) == @is_issued_in(start, end, passage)
  }

  claim every trip in result {
    trip.tag == tag and trip.has_own_id() and @holds(trip.passages)
  }

  claim are_apart(result)

  var standing = List<Trip>(), passages = List<Passage>()
  spec var from = start
  for i in start..end {
    // The trip that's being gathered starts at `from`.
    invariant start <= from <= i and (i < end or from == i)
    invariant not bridged(@marks, from) and every j in (from + 1)..=i { bridged(@marks, j) }
    invariant every other: Passage { passages.has(other) == @is_issued_in(from, i, other) }
    invariant every other: Passage { covers(standing, other) == @is_issued_in(start, from, other) }
    invariant are_apart(standing)

    if @marks[i].is_issued { passages.push(@passages[i]) }
    if @marks.get(i + 1) is some(next) and next.is_bridged { continue }
    if not passages.is_empty() {
      proof bridges_make_a_trip(self, from, i + 1, passages)
      standing.push(Trip(tag, replace(edit passages, [])))
    }

    spec from = i + 1
  }

  standing
}

// ## Words for the claims above

pub spec fn covers(list: [Trip], passage: Passage) -> Bool {
  claim result == any trip in list { trip.passages.has(passage) }

  list.flat_map(trip => trip.passages).has(passage)
}

pub spec fn lists(list: [Trip], passages: [Passage]) -> Bool {
  any trip in list { trip.passages == passages }
}

// Whether a revision says just how the standing trips changed between two states of a timeline.
internal spec fn Revision.turns(self, before: Timeline, after: Timeline, tag: Name) -> Bool {
  @is_well_formed(tag)
    and @swaps_trips(before, after)
    and @replaces_enough(before)
    and @keeps_reads(before, after)
}

// Whether it replaces trips that were standing, whole. The new ones stand instead, and the rest
// remain.
internal spec fn Revision.swaps_trips(self, before: Timeline, after: Timeline) -> Bool {
  opaque
  (every trip in @replaces { before.stands(trip.passages) }) and every trip: List<Passage> {
    after.stands(trip)
      == (lists(@trips, trip) or (before.stands(trip) and not lists(@replaces, trip)))
  }
}

// Whether it replaces each standing trip that shares a passage with a new one, repeats included.
internal spec fn Revision.replaces_enough(self, before: Timeline) -> Bool {
  opaque
  every standing: List<Passage>, reading: Passage, passage: Passage {
    if before.stands(standing)
        and standing.has(reading)
        and is_part_of(before.passages, reading, passage)
        and covers(@trips, passage) {
      lists(@replaces, standing)
    }
  }
}

// Whether it issues each replaced read again, unless that's a repeat of a passage that's listed,
// and no other read comes to be listed.
internal spec fn Revision.keeps_reads(self, before: Timeline, after: Timeline) -> Bool {
  opaque
  every reading: Passage {
    if covers(@trips, reading) {
      true
    } else if covers(@replaces, reading) {
      not after.is_listed(reading)
        and not before.passages.has(reading)
        and any passage in before.passages {
          is_part_of(before.passages, reading, passage) and after.is_listed(passage)
        }
    } else {
      before.is_listed(reading) or not after.is_listed(reading)
    }
  }
}

internal spec fn Revision.is_well_formed(self, tag: Name) -> Bool {
  (every trip in @replaces { trip.tag == tag and trip.has_own_id() })
    and (every trip in @trips { trip.tag == tag and trip.has_own_id() })
    and are_apart(@replaces)
    and are_apart(@trips)
}
