// All of one vehicle's passages, in order, and what has been issued for them.
//
// There's a *cut* between two neighboring passages if the vehicle couldn't have driven from one to
// the other, and no standing trip reaches across them. The passages between two cuts are a
// *stretch*, and what's issued for one stretch never affects another. A stretch is normally one
// trip. After a very late read, it's the standing trips that the read disturbed, together with the
// trips that should replace them.
//
// A passage that turns out to be a repeat is taken out. If it was in a standing trip, that trip is
// *outdated*. It's kept aside until it's replaced, and reaches back to the passage that was
// repeated.
part proofs/timeline, proofs/waits, proofs/journeys, proofs/finality

import ./repeats { Merge, is_part_of }
import ./roads { Name, Passage, Roads }
import ./trips { Trip, are_apart, drives_to, is_ascending, is_feasible, is_final, is_journey }

// What has been issued for a passage, apart from outdated trips. A trip is *standing* from when
// it's issued until it's replaced.
data Mark {
  is_issued: Bool,   // It's in a standing trip.
  is_bridged: Bool,  // A standing trip reaches across the gap before it.
}

// A standing trip that lists a repeat. Each read in `listed` is now part of the passage at the same
// position in `current`.
data Outdated { listed: List<Passage>, current: List<Passage> }
  where current.size == listed.size, listed.size > 0

// Whether it reaches across the gap before a passage.
fn Outdated.reaches(self, passage: Passage) -> Bool {
  passage <= @listed[@listed.size - 1] and @current.any(known => known < passage)
}

// The stretch that ends at `last` can be settled once no read at or before `until` is expected.
pub data Wait { until: Moment, last: Passage }

// The new trips of a stretch, and the standing trips that they replace, if any. There's no new trip
// if all that's replaced has turned out to repeat the passages of trips that still stand.
pub data Revision { replaces: List<Trip>, trips: List<Trip> }

pub type Timeline {
  pub readonly passages: List<Passage> = [],
  marks: List<Mark> = [],
  outdated: List<Outdated> = [],
} where marks.size == passages.size
  // Each passage is there once.
  claim every i in 0..@passages.size {
    every j in 0..i { @passages[j] < @passages[i] }
  }
  // A standing trip starts and ends at passages that are issued.
  claim not bridged(@marks, 0)
  claim every i, mark in @marks { mark.is_issued or mark.is_bridged == bridged(@marks, i + 1) }

spec fn bridged(marks: [Mark], at: Int) -> Bool { 0 <= at < marks.size and marks[at].is_bridged }

// Whether a passage is in a standing trip.
pub spec fn Timeline.is_issued(self, passage: Passage) -> Bool {
  any i in 0..@passages.size { @passages[i] == passage and @marks[i].is_issued }
}

// Whether the marks show a standing trip with exactly these passages.
pub spec fn Timeline.holds(self, trip: [Passage]) -> Bool {
  opaque
  if trip.is_empty() { return false }
  first = trip[0]
  last = trip[trip.size - 1]
  is_ascending(trip)
    and (every passage in trip { @is_issued(passage) })
    and every i, passage in @passages {
      passage < first
        or passage > last
        or (trip.has(passage) == @marks[i].is_issued
          and @marks[i].is_bridged == (passage != first)
          and bridged(@marks, i + 1) == (passage != last))
    }
}

pub fn Timeline.new() -> Timeline {
  claim result.passages.is_empty()

  Timeline {}
}

// Whether nothing that's issued needs amending, and no read at or after `horizon`, in microseconds,
// could change that.
pub spec fn Timeline.is_safe_from(self, roads: Roads, horizon: Int) -> Bool {
  every i, passage in @passages {
    (if i > 0 and @marks[i - 1].is_issued != @marks[i].is_issued {
      @is_cut(roads, i)
    } else {
      true
    })
      and if @marks[i].is_issued {
        passage.time.micros() < horizon and every new: Passage {
          if roads.extends(passage, @passages.get(i + 1), new) { new.time.micros() < horizon }
        }
      } else {
        not @marks[i].is_bridged
      }
  }
}

// Where a passage is, or where it would go.
fn Timeline.position(self, passage: Passage) -> Size {
  claim result <= @passages.size
  claim every i in 0..@passages.size { (i < result) == (@passages[i] < passage) }

  @passages.partition_point(known => known < passage)
}

pub fn Timeline.has(self, passage: Passage) -> Bool {
  claim result == @passages.has(passage)

  @passages.get(@position(passage)) is some(known) and known == passage
}

// Adds a passage and returns its position, or returns none for a duplicate.
pub fn Timeline.add(edit self, passage: Passage) -> Size? {
  claim (result is none) == (old @passages).has(passage)
  claim if result is none { identical(self, old self) }
  claim every other: Passage {
    @passages.has(other) == (other == passage or (old @passages).has(other))
  }

  // The new passage isn't issued, and the others stay as they were.
  claim if result is some(at) {
    at <= old @passages.size
      and @passages == old @passages[..at] + [passage] + old @passages[at..]
      and @marks == old @marks[..at] + [@marks[at]] + old @marks[at..]
      and not @marks[at].is_issued
  }

  claim every roads: Roads {
    if (old self).follows(roads) { @follows(roads) }
  }

  // The same trips stand.
  claim every other: Passage { @is_issued(other) == (old self).is_issued(other) }
  claim every trip: List<Passage> { @holds(trip) == (old self).holds(trip) }

  // A read within the limit disturbs nothing that's issued.
  claim every roads: Roads, horizon: Int {
    if (old self).is_safe_from(roads, horizon) and passage.time.micros() >= horizon {
      @is_safe_from(roads, horizon)
    }
  }

  at = @position(passage)
  if @passages.get(at) is some(known) and known == passage { return none }
  spec before = self
  is_bridged = @marks.get(at) is some(next) and next.is_bridged
  @passages.insert(at, passage)
  @marks.insert(at, Mark { is_issued: false, is_bridged })
  prove every trip: List<Passage> { @holds(trip) == before.holds(trip) } by {
    adding_keeps_trips(before, self, at, trip)
  }

  at
}

// Takes out a passage that has turned out to be a repeat, and returns the waits that this calls
// for.
pub fn Timeline.merge(edit self, roads: Roads, merge: Merge) -> List<Wait> {
  at = @position(merge.repeat)
  var waits = List<Wait>()
  if @marks[at].is_issued {
    if @wait_after(roads, at) is some(wait) { waits.push(wait) }
    @set_aside(at)
  }

  @remove(at, merge.into)
  if @wait_after(roads, at - 1) is some(wait) { waits.push(wait) }
  waits
}

// Moves the standing trip that position `at` is in from the marks to the outdated trips.
fn Timeline.set_aside(edit self, at: Size) {
  var start: Int = at, end = at + 1
  while @marks[start].is_bridged { start -= 1 }
  while @marks.get(end) is some(next) and next.is_bridged { end += 1 }

  var listed = List<Passage>()
  for i in start..end {
    if @marks[i].is_issued { listed.push(@passages[i]) }
    @marks[i] = Mark { is_issued: false, is_bridged: false }
  }

  @outdated.push(Outdated { listed, current: listed })
}

// Removes the passage at position `at`, whose reads are now part of `into`.
fn Timeline.remove(edit self, at: Size, into: Passage) {
  repeat = @passages.remove(at)
  _ = @marks.remove(at)
  for edit trip in @outdated {
    trip.current = trip.current.map(known => if known == repeat { into } else { known })
  }
}

// Whether there's a cut just before position `at`. Both ends of the timeline are cuts.
fn Timeline.is_cut(self, roads: Roads, at: Int) -> Bool {
  if at <= 0 or at >= @passages.size { return true }
  not @marks[at].is_bridged
    and not roads.can_drive(@passages[at - 1], @passages[at])
    and not @outdated.any(trip => trip.reaches(@passages[at]))
}

// Whether a passage is issued, and joins the one before it as it should. Two trips can come to be
// neighbors that should join, when a repeat between them is taken out.
fn Timeline.is_in_order(self, roads: Roads, at: Int) -> Bool {
  @marks[at].is_issued
    and (at == 0
      or not @marks[at - 1].is_issued
      or @marks[at].is_bridged == roads.can_drive(@passages[at - 1], @passages[at]))
}

// The wait of the stretch that a passage is in. It's none if a later passage in that
// stretch is waiting already, which saves walking the length of a long trip for each of its reads.
pub fn Timeline.wait_after(self, roads: Roads, at: Size) -> Wait? {
  require at < @passages.size
  claim match result {
    some(wait) => @is_wait_at(roads, @end_of(roads, at), wait)
    none => @has_later_unissued(roads, at)
  }

  var end = at + 1
  while not @is_cut(roads, end) {
    invariant at < end <= @end_of(roads, at)

    if not @marks[end].is_issued { return none }
    end += 1
  }

  @wait_for_cut(roads, end)
}

// The wait of the stretch that ends just before a newly added passage, if one does. That passage
// may have cut it short, or ruled out some of its ways onward.
pub fn Timeline.wait_before(self, roads: Roads, at: Size) -> Wait? {
  require at < @passages.size
  claim (result is not none) == (at > 0 and @is_cut(roads, at))
  claim if result is some(wait) { @is_wait_at(roads, at, wait) }

  if at > 0 and @is_cut(roads, at) { @wait_for_cut(roads, at) } else { none }
}

fn Timeline.wait_for_cut(self, roads: Roads, end: Int) -> Wait {
  claim @is_wait_at(roads, end, result)

  last = @passages[end - 1]
  Wait { until: roads.last_chance(last, @passages.get(end)), last }
}

pub spec fn covers(list: [Trip], passage: Passage) -> Bool {
  list.flat_map(trip => trip.passages).has(passage)
}

pub spec fn lists(list: [Trip], passages: [Passage]) -> Bool {
  any trip in list { trip.passages == passages }
}

// Whether a revision says just how the standing trips changed between two states of a timeline.
internal spec fn Revision.turns(self, before: Timeline, after: Timeline, tag: Name) -> Bool {
  opaque
  is_well_formed = (every trip in @replaces { trip.tag == tag and trip.has_own_id() })
    and (every trip in @trips { trip.tag == tag and trip.has_own_id() })
    and are_apart(@replaces)
    and are_apart(@trips)

  // It replaces trips that were standing, whole. The new ones stand instead, and the rest remain.
  swaps_trips = (every trip in @replaces { before.holds(trip.passages) })
    and every trip: List<Passage> {
      after.holds(trip)
        == (lists(@trips, trip) or (before.holds(trip) and not lists(@replaces, trip)))
    }

  // It replaces each standing trip that shares a passage with a new one, and drops no passage.
  replaces_enough = every standing: List<Passage> {
    if before.holds(standing) and any passage in standing { covers(@trips, passage) } {
      lists(@replaces, standing)
    }
  }

  loses_nothing = every passage: Passage {
    if covers(@replaces, passage) { covers(@trips, passage) }
  }

  is_well_formed and swaps_trips and replaces_enough and loses_nothing
}

// Issues the stretch that ends at `wait.last`, given that no read at or before `wait.until` is
// expected any more. Returns none if the stretch has since grown, or is already issued as it is.
pub fn Timeline.settle(edit self, roads: Roads, tag: Name, wait: Wait) -> Revision? {
  claim @passages == old @passages
  claim if result is none { identical(self, old self) }
  claim if result is some(revision) {
    every trip in revision.trips { trip.tag == tag and is_feasible(roads, trip.passages) }
  }

  // A passage is issued again only by a revision that replaces it, and a replaced one isn't lost.
  claim if result is some(revision) {
    every i, passage in @passages {
      covers(revision.replaces, passage)
        == (old @marks[i].is_issued and covers(revision.trips, passage))
    }
  }

  // The marks remember exactly what has been issued.
  claim if result is some(revision) {
    every i, passage in @passages {
      @marks[i].is_issued == (old @marks[i].is_issued or covers(revision.trips, passage))
    }
  }

  claim if result is some(revision) {
    every passage: Passage {
      @is_issued(passage) == ((old self).is_issued(passage) or covers(revision.trips, passage))
    }
  }

  claim if result is some(revision) { revision.turns(old self, self, tag) }

  claim if (old self).follows(roads) { @follows(roads) }

  // Only a standing trip holds several trips together in one stretch.
  claim if result is some(revision) and revision.replaces.is_empty() { revision.trips.size == 1 }

  // It issues only trips that are right, and replaces only trips that have become wrong.
  claim if result is some(revision) {
    (every trip in revision.trips { is_journey(roads, @passages, trip.passages) })
      and every trip in revision.replaces { not is_journey(roads, @passages, trip.passages) }
  }

  // It issues only trips that are final once the wait is over.
  claim if result is some(revision) {
    every horizon: Int {
      if wait.until.micros() < horizon {
        every trip in revision.trips { is_final(roads, @passages, trip.passages, horizon) }
      }
    }
  }

  // If the wait was the right one for a stretch, all of that stretch is now issued.
  claim is_spent(old self, self, roads, wait)

  // While reads keep within the limit, nothing is replaced.
  claim every horizon: Int {
    if (old self).is_safe_from(roads, horizon) and wait.until.micros() < horizon {
      @is_safe_from(roads, horizon)
        and (if result is some(revision) { revision.replaces.is_empty() } else { true })
    }
  }

  end = @position(wait.last) + 1
  if end > @passages.size or @passages[end - 1] != wait.last or not @is_cut(roads, end) {
    return none
  }

  deadline = @wait_for_cut(roads, end).until
  if deadline > wait.until { return none }

  var start = end - 1
  while not @is_cut(roads, start) {
    invariant every i in (start + 1)..end { not @is_cut(roads, i) }
    invariant every horizon: Int {
      if @is_safe_from(roads, horizon) {
        every i in start..end { @marks[i].is_issued == @marks[end - 1].is_issued }
      }
    }

    start -= 1
  }

  outdated = @take_outdated(tag, start, end)
  if outdated.is_empty() and every i in start..end { @is_in_order(roads, i) } { return none }

  spec before = self
  replaces = @standing_trips(tag, start, end)
  proof replaced_trips_are_wrong(self, roads, start, end, replaces)
  for i in start..end {
    is_bridged = i > start and roads.can_drive(@passages[i - 1], @passages[i])
    @marks[i] = Mark { is_issued: true, is_bridged }
  }

  revision = Revision { replaces, trips: trips.group(roads, tag, @passages[start..end]) }
  proof settling_swaps_trips(before, self, roads, start, end, tag, revision)
  proof settling_spends_wait(before, self, roads, start, end, wait)
  proof new_stretch_is_one_trip(before, roads, start, end, revision)
  proof new_trips_are_final(self, roads, start, end, deadline, revision.trips)
  if outdated.is_empty() { revision } else { revision.replacing(outdated) }
}

// Removes the outdated trips of a stretch, and returns them.
fn Timeline.take_outdated(edit self, tag: Name, start: Int, end: Int) -> List<Trip> {
  first = @passages[start]
  last = @passages[end - 1]
  taken = @outdated.filter(trip => first <= trip.current[0] <= last)
  @outdated.retain(trip => not (first <= trip.current[0] <= last))
  taken.map(trip => Trip(tag, trip.listed))
}

// Adds outdated trips to what's replaced. They can reach across trips that are still right, and
// those are left standing.
fn Revision.replacing(self, outdated: [Trip]) -> Revision {
  wrong = @replaces.filter(trip => not @trips.has(trip)) + outdated
  Revision {
    replaces: wrong.sorted_by(trip => trip.passages[0]),
    trips: @trips.filter(trip => not @replaces.has(trip)),
  }
}

// Rebuilds the trips that stand for a stretch, without the passages that have arrived since.
fn Timeline.standing_trips(self, tag: Name, start: Int, end: Int) -> List<Trip> {
  require 0 <= start < end <= @passages.size
  proved require not bridged(@marks, start) and not bridged(@marks, end)
  claim if (every i in start..end { not @marks[i].is_issued }) { result.is_empty() }
  claim every passage: Passage {
    covers(result, passage) == @is_issued_in(start, end, passage)
  }

  claim every trip in result {
    trip.tag == tag and trip.has_own_id() and @holds(trip.passages)
  }

  claim are_apart(result)

  var standing = List<Trip>(), passages = List<Passage>()
  spec var from = start
  for i in start..end {
    invariant start <= from <= i and (i < end or from == i)
    invariant not bridged(@marks, from) and every j in (from + 1)..=i { bridged(@marks, j) }
    invariant is_ascending(passages)
    invariant every other: Passage { passages.has(other) == @is_issued_in(from, i, other) }
    invariant every other: Passage { covers(standing, other) == @is_issued_in(start, from, other) }
    invariant every trip in standing {
      trip.tag == tag and trip.has_own_id() and @holds(trip.passages)
    }

    invariant are_apart(standing)

    if @marks[i].is_issued { passages.push(@passages[i]) }
    if @marks.get(i + 1) is some(next) and next.is_bridged { continue }
    if not passages.is_empty() {
      proof bridges_make_a_trip(self, from, i + 1, passages)
      standing.push(Trip(tag, replace(edit passages, [])))
    }

    spec from = i + 1
  }

  standing
}

// Timelines that were given the same passages have them in the same order, however they arrived.
pub proof fn arrival_order_is_forgotten(a: Timeline, b: Timeline) {
  require every passage: Passage { a.passages.has(passage) == b.passages.has(passage) }
  claim a.passages == b.passages

  // Both are sorted without repeats, and there is only one such order.
  same_members_sorted(a.passages, b.passages, (x, y) => x < y)
}
