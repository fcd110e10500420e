// All of one vehicle's passages, in order, and what has been issued for them.
//
// There's a *cut* between two neighboring passages if the vehicle couldn't have driven from one to
// the other, and no standing trip reaches across them. The passages between two cuts are a
// *stretch*, and what's issued for one stretch never affects another. A stretch is normally one
// trip. After a very late read, it's the standing trips that the read disturbed, together with the
// trips that should replace them.
//
// A passage that turns out to be a repeat is taken out. If it was in a standing trip, that trip is
// *outdated*. It's kept aside until it's replaced, and reaches back to the passage that was
// repeated.
//
// Saving, forgetting and restoring are in saved_timeline.stet.
part saved_timeline
part proofs/timeline, proofs/waits, proofs/journeys, proofs/finality, proofs/outdated

import ./repeats { Merge, Stays, is_part_of }
import ./roads { Name, Passage, Roads, earliest_time }
import ./trips { Trip, are_apart, drives_to, is_ascending, is_feasible, is_final, is_journey }

// What has been issued for a passage, apart from outdated trips. A trip is *standing* from when
// it's issued until it's replaced.
pub data Mark {
  is_issued: Bool,   // It's in a standing trip.
  is_bridged: Bool,  // A standing trip reaches across the gap before it.
}

// A standing trip that lists a repeat. Each read in `listed` is now part of the passage at the same
// position in `current`.
data Outdated { listed: List<Passage>, current: List<Passage> }
  where current.size == listed.size, listed.size > 0

// Whether it reaches across the gap before a passage.
fn Outdated.reaches(self, passage: Passage) -> Bool {
  passage <= @listed[@listed.size - 1] and @current.any(known => known < passage)
}

// Whether it belongs to the stretch from `first` to `last`.
fn Outdated.is_in(self, first: Passage, last: Passage) -> Bool { first <= @current[0] <= last }

// The stretch that ends at `last` can be settled once no read at or before `until` is expected.
pub data Wait { until: Moment, last: Passage }

// The new trips of a stretch, and the standing trips that they replace, if any. There's no new trip
// if all that's replaced has turned out to repeat the passages of trips that still stand.
pub data Revision { replaces: List<Trip>, trips: List<Trip> }

pub type Timeline {
  pub readonly passages: List<Passage> = [],
  marks: List<Mark> = [],
  outdated: List<Outdated> = [],
} where marks.size == passages.size
  // Each passage is there once.
  claim every i in 0..@passages.size {
    every j in 0..i { @passages[j] < @passages[i] }
  }
  // A standing trip starts and ends at passages that are issued.
  claim not bridged(@marks, 0)
  claim every i, mark in @marks { mark.is_issued or mark.is_bridged == bridged(@marks, i + 1) }
  // An outdated trip knows its passages, and shares no read with another standing trip.
  claim every trip in @outdated { trip.matches(@passages) }
  claim share_no_read(@passages, @marks, @outdated)

spec fn bridged(marks: [Mark], at: Int) -> Bool { 0 <= at < marks.size and marks[at].is_bridged }

// Whether a passage is in a standing trip.
pub spec fn Timeline.is_issued(self, passage: Passage) -> Bool {
  any i in 0..@passages.size { @passages[i] == passage and @marks[i].is_issued }
}

// Whether the marks show a standing trip with exactly these passages.
pub spec fn Timeline.holds(self, trip: [Passage]) -> Bool {
  opaque
  if trip.is_empty() { return false }
  first = trip[0]
  last = trip[trip.size - 1]
  is_ascending(trip)
    and (every passage in trip { @is_issued(passage) })
    and every i, passage in @passages {
      passage < first
        or passage > last
        or (trip.has(passage) == @marks[i].is_issued
          and @marks[i].is_bridged == (passage != first)
          and bridged(@marks, i + 1) == (passage != last))
    }
}

// Whether a trip with exactly these passages stands, even if it's outdated.
pub spec fn Timeline.stands(self, trip: [Passage]) -> Bool {
  @holds(trip) or any known in @outdated { known.listed == trip }
}

// Whether an outdated trip lists a read.
pub spec fn Timeline.is_set_aside(self, reading: Passage) -> Bool {
  any trip in @outdated { trip.listed.has(reading) }
}

// Whether any standing trip lists a read.
pub spec fn Timeline.is_listed(self, reading: Passage) -> Bool {
  @is_issued(reading) or @is_set_aside(reading)
}

// Whether each outdated trip lists a read that's no longer a passage.
pub spec fn Timeline.sets_aside_only_repeats(self) -> Bool {
  every trip in @outdated {
    any reading in trip.listed { not @passages.has(reading) }
  }
}

// Whether a new passage leaves each read of an outdated trip in the passage that it's part of.
pub spec fn Timeline.has_room_for(self, new: Passage) -> Bool {
  every reading: Passage, passage: Passage {
    if @is_set_aside(reading) and is_part_of(@passages, reading, passage) {
      not (new.gantry == reading.gantry and passage.time < new.time <= reading.time)
    }
  }
}

pub fn Timeline.new() -> Timeline {
  claim result.passages.is_empty() and result.outdated.is_empty()

  Timeline {}
}

// Whether nothing that's issued needs amending, and no read at or after `horizon`, in microseconds,
// could change that.
pub spec fn Timeline.is_safe_from(self, roads: Roads, horizon: Int) -> Bool {
  @outdated.is_empty() and @follows(roads) and every i, passage in @passages {
    (if i > 0 and @marks[i - 1].is_issued != @marks[i].is_issued {
      @is_cut(roads, i)
    } else {
      true
    })
      and if @marks[i].is_issued {
        passage.time.micros() < horizon and every new: Passage {
          if roads.extends(passage, @passages.get(i + 1), new) { new.time.micros() < horizon }
        }
      } else {
        not @marks[i].is_bridged
      }
  }
}

// Where a passage is, or where it would go.
fn Timeline.position(self, passage: Passage) -> Size {
  claim result <= @passages.size
  claim every i in 0..@passages.size { (i < result) == (@passages[i] < passage) }

  @passages.partition_point(known => known < passage)
}

pub fn Timeline.has(self, passage: Passage) -> Bool {
  claim result == @passages.has(passage)

  @passages.get(@position(passage)) is some(known) and known == passage
}

// Adds a passage and returns its position, or returns none for a duplicate.
pub fn Timeline.add(edit self, passage: Passage) -> Size? {
  proved require @has_room_for(passage)
  claim @outdated == old @outdated
  claim if (old self).sets_aside_only_repeats() { @sets_aside_only_repeats() }
  claim (result is none) == (old @passages).has(passage)
  claim if result is none { identical(self, old self) }
  claim every other: Passage {
    @passages.has(other) == (other == passage or (old @passages).has(other))
  }

  // The new passage isn't issued, and the others stay as they were.
  claim if result is some(at) {
    at <= old @passages.size
      and @passages == old @passages[..at] + [passage] + old @passages[at..]
      and @marks == old @marks[..at] + [@marks[at]] + old @marks[at..]
      and not @marks[at].is_issued
  }

  // The same trips stand.
  claim every other: Passage { @is_issued(other) == (old self).is_issued(other) }
  claim every trip: List<Passage> { @holds(trip) == (old self).holds(trip) }

  // A read within the limit disturbs nothing that's issued.
  claim every roads: Roads, horizon: Int {
    if (old self).is_safe_from(roads, horizon) and passage.time.micros() >= horizon {
      @is_safe_from(roads, horizon)
    }
  }

  at = @position(passage)
  if @passages.get(at) is some(known) and known == passage { return none }
  spec before = self
  is_bridged = @marks.get(at) is some(next) and next.is_bridged
  @passages.insert(at, passage)
  @marks.insert(at, Mark { is_issued: false, is_bridged })
  prove every trip: List<Passage> { @holds(trip) == before.holds(trip) } by {
    adding_keeps_trips(before, self, at, trip)
  }

  at
}

// Takes out a passage that has turned out to be a repeat, and returns the waits that this calls
// for.
pub fn Timeline.merge(edit self, roads: Roads, merge: Merge) -> List<Wait> {
  proved require @can_merge(merge)
  claim every other: Passage {
    @passages.has(other) == (other != merge.repeat and (old @passages).has(other))
  }

  // The same trips stand.
  claim every other: Passage { @is_listed(other) == (old self).is_listed(other) }
  claim every trip: List<Passage> { @stands(trip) == (old self).stands(trip) }
  claim if (old self).sets_aside_only_repeats() { @sets_aside_only_repeats() }
  claim needs_only(old self, self, roads, result)

  // Nothing that's issued is disturbed by a merge that comes after it.
  claim every horizon: Int {
    if (old self).is_safe_from(roads, horizon)
        and every passage: Passage { not (old self).is_issued(passage) or passage < merge.into } {
      @is_safe_from(roads, horizon)
        and every passage: Passage { @is_issued(passage) == (old self).is_issued(passage) }
    }
  }

  spec before = self
  at = @position(merge.repeat)
  var waits = List<Wait>()
  if @marks[at].is_issued {
    if @wait_after(roads, at) is some(wait) { waits.push(wait) }
    @set_aside(at)
  }

  spec aside = self
  prove needs_only(before, aside, roads, waits) by {
    if before.marks[at].is_issued { setting_aside_keeps_watch(before, aside, roads, at, waits) }
  }

  spec earlier = waits
  @remove(at, merge.into)
  if @wait_after(roads, at - 1) is some(wait) { waits.push(wait) }
  prove waits == earlier + waits[earlier.size..]
  proof removal_keeps_watch(aside, self, roads, at, merge.into, waits[earlier.size..])
  proof needs_add_up(before, aside, self, roads, earlier, waits[earlier.size..])
  prove every horizon: Int {
    if before.is_safe_from(roads, horizon)
        and every passage: Passage { not before.is_issued(passage) or passage < merge.into } {
      @is_safe_from(roads, horizon)
    }
  } by {
    prove not before.is_issued(merge.repeat) and not before.marks[at].is_issued
    removal_keeps_safety(aside, self, roads, at, merge.into, horizon)
  }

  waits
}

// Moves the standing trip that position `at` is in from the marks to the outdated trips.
fn Timeline.set_aside(edit self, at: Size) {
  proved require at < @marks.size and @marks[at].is_issued
  claim is_moved_aside(old self, self, at)

  spec before = self
  var start: Int = at, end: Int = at + 1
  while @marks[start].is_bridged {
    invariant 0 <= start <= at and every i in (start + 1)..=at { bridged(@marks, i) }
    decreases start

    start -= 1
  }

  while @marks.get(end) is some(next) and next.is_bridged {
    invariant at < end <= @marks.size and every i in (start + 1)..end { bridged(@marks, i) }
    decreases @marks.size - end

    end += 1
  }

  listed = @issued_between(start, end)
  spec trip = listed
  proof bridges_make_a_trip(self, start, end, trip)
  for i in start..end { @marks[i] = Mark { is_issued: false, is_bridged: false } }
  @outdated.push(Outdated { listed, current: listed })
  proof trip_is_moved_aside(before, self, at, start, end, trip)
}

fn Timeline.issued_between(self, start: Int, end: Int) -> List<Passage> {
  proved require 0 <= start <= end <= @passages.size
  claim is_ascending(result)
  claim every passage: Passage { result.has(passage) == @is_issued_in(start, end, passage) }

  var issued = List<Passage>()
  for i in start..end {
    invariant every other: Passage { issued.has(other) == @is_issued_in(start, i, other) }

    if @marks[i].is_issued { issued.push(@passages[i]) }
  }

  issued
}

// Removes the passage at position `at`, whose reads are now part of `into`.
fn Timeline.remove(edit self, at: Size, into: Passage) {
  proved require at < @passages.size and not @marks[at].is_issued
  proved require @can_merge(Merge { repeat: @passages[at], into })
  claim is_removed(old self, self, at, into)
  claim every other: Passage {
    @passages.has(other) == (other != old @passages[at] and (old @passages).has(other))
  }

  claim every other: Passage { @is_issued(other) == (old self).is_issued(other) }
  claim every trip: List<Passage> { @holds(trip) == (old self).holds(trip) } by {
    adding_keeps_trips(self, old self, at, trip)
  }

  spec before = self
  repeat = @passages.remove(at)
  _ = @marks.remove(at)
  for edit trip in @outdated {
    trip.current = trip.current.map(known => if known == repeat { into } else { known })
  }

  proof outdated_trips_follow_merge(before, @passages, @marks, @outdated, at, into)
}

// Whether there's a cut just before position `at`. Both ends of the timeline are cuts.
fn Timeline.is_cut(self, roads: Roads, at: Int) -> Bool {
  if at <= 0 or at >= @passages.size { return true }
  not @marks[at].is_bridged
    and not roads.can_drive(@passages[at - 1], @passages[at])
    and not @outdated.any(trip => trip.reaches(@passages[at]))
}

// Whether a passage is issued, and joins the one before it as it should. Two trips can come to be
// neighbors that should join, when a repeat between them is taken out.
fn Timeline.is_in_order(self, roads: Roads, at: Int) -> Bool {
  @marks[at].is_issued
    and (at == 0
      or not @marks[at - 1].is_issued
      or @marks[at].is_bridged == roads.can_drive(@passages[at - 1], @passages[at]))
}

// The wait of the stretch that a passage is in. It's none if a later passage in that
// stretch is waiting already, which saves walking the length of a long trip for each of its reads.
pub fn Timeline.wait_after(self, roads: Roads, at: Size) -> Wait? {
  require at < @passages.size
  claim match result {
    some(wait) => @is_wait_at(roads, @end_of(roads, at), wait)
    none => @has_later_unissued(roads, at)
  }

  var end = at + 1
  while not @is_cut(roads, end) {
    if not @marks[end].is_issued { return none }
    end += 1
  }

  @wait_for_cut(roads, end)
}

// The wait of the stretch that ends just before a newly added passage, if one does. That passage
// may have cut it short, or ruled out some of its ways onward.
pub fn Timeline.wait_before(self, roads: Roads, at: Size) -> Wait? {
  require at < @passages.size
  claim (result is not none) == (at > 0 and @is_cut(roads, at))
  claim if result is some(wait) { @is_wait_at(roads, at, wait) }

  if at > 0 and @is_cut(roads, at) { @wait_for_cut(roads, at) } else { none }
}

// The wait of each stretch that has something to settle.
pub fn Timeline.open_waits(self, roads: Roads) -> List<Wait> {
  claim never panics
  claim terminates
  claim @is_watched_by(roads, result)

  var waits = List<Wait>()
  for at in 0..@passages.size {
    invariant every i in 0..@passages.size {
      if @needs_wait(roads, i) and @end_of(roads, i) <= at {
        @has_wait_at(roads, @end_of(roads, i), waits)
      }
    }

    if not @is_cut(roads, at + 1) { continue }
    wait = @wait_for_cut(roads, at + 1)
    if @stretch_to_settle(roads, wait) is not none { waits.push(wait) }
  }

  waits
}

fn Timeline.wait_for_cut(self, roads: Roads, end: Int) -> Wait {
  claim @is_wait_at(roads, end, result)

  last = @passages[end - 1]
  Wait { until: roads.last_chance(last, @passages.get(end)), last }
}

pub spec fn covers(list: [Trip], passage: Passage) -> Bool {
  claim result == any trip in list { trip.passages.has(passage) }

  list.flat_map(trip => trip.passages).has(passage)
}

pub spec fn lists(list: [Trip], passages: [Passage]) -> Bool {
  any trip in list { trip.passages == passages }
}

// Whether a revision says just how the standing trips changed between two states of a timeline.
internal spec fn Revision.turns(self, before: Timeline, after: Timeline, tag: Name) -> Bool {
  @is_well_formed(tag)
    and @swaps_trips(before, after)
    and @replaces_enough(before)
    and @keeps_reads(before, after)
}

// Whether it replaces trips that were standing, whole. The new ones stand instead, and the rest
// remain.
internal spec fn Revision.swaps_trips(self, before: Timeline, after: Timeline) -> Bool {
  opaque
  (every trip in @replaces { before.stands(trip.passages) }) and every trip: List<Passage> {
    after.stands(trip)
      == (lists(@trips, trip) or (before.stands(trip) and not lists(@replaces, trip)))
  }
}

// Whether it replaces each standing trip that shares a passage with a new one, repeats included.
internal spec fn Revision.replaces_enough(self, before: Timeline) -> Bool {
  opaque
  every standing: List<Passage>, reading: Passage, passage: Passage {
    if before.stands(standing)
        and standing.has(reading)
        and is_part_of(before.passages, reading, passage)
        and covers(@trips, passage) {
      lists(@replaces, standing)
    }
  }
}

// Whether it issues each replaced read again, unless that's a repeat of a passage that's listed,
// and no other read comes to be listed.
internal spec fn Revision.keeps_reads(self, before: Timeline, after: Timeline) -> Bool {
  opaque
  every reading: Passage {
    if covers(@trips, reading) {
      true
    } else if covers(@replaces, reading) {
      not after.is_listed(reading)
        and not before.passages.has(reading)
        and any passage in before.passages {
          is_part_of(before.passages, reading, passage) and after.is_listed(passage)
        }
    } else {
      before.is_listed(reading) or not after.is_listed(reading)
    }
  }
}

internal spec fn Revision.is_well_formed(self, tag: Name) -> Bool {
  (every trip in @replaces { trip.tag == tag and trip.has_own_id() })
    and (every trip in @trips { trip.tag == tag and trip.has_own_id() })
    and are_apart(@replaces)
    and are_apart(@trips)
}

// Issues the stretch that ends at `wait.last`, given that no read at or before `wait.until` is
// expected any more. Returns none if the stretch has since grown, or is already issued as it is.
pub fn Timeline.settle(edit self, roads: Roads, tag: Name, wait: Wait) -> Revision? {
  proved require @sets_aside_only_repeats()
  claim @passages == old @passages and @sets_aside_only_repeats()
  claim every reading: Passage {
    not @is_set_aside(reading) or (old self).is_set_aside(reading)
  }

  claim if result is none { identical(self, old self) }

  // The timeline remembers exactly what has been issued.
  claim if result is some(revision) { revision.turns(old self, self, tag) }
  claim every passage: Passage {
    if @is_issued(passage) and not (old self).is_issued(passage) { passage <= wait.last }
  }

  // Only a standing trip holds several trips together in one stretch.
  claim if result is some(revision) and revision.replaces.is_empty() { revision.trips.size == 1 }

  // It issues only trips that are right, and replaces only trips that have become wrong.
  claim if result is some(revision) {
    @passages.has(wait.last)
      and (every trip in revision.trips { is_feasible(roads, trip.passages) })
      and (every trip in revision.trips { is_journey(roads, @passages, trip.passages) })
      and every trip in revision.replaces { not is_journey(roads, @passages, trip.passages) }
  }

  // It issues only trips that are final once the wait is over, and none beyond its last passage.
  claim if result is some(revision) {
    (every passage: Passage { not covers(revision.trips, passage) or passage <= wait.last })
      and every horizon: Int {
        if wait.until.micros() < horizon {
          every trip in revision.trips { is_final(roads, @passages, trip.passages, horizon) }
        }
      }
  }

  // If the wait was the right one for a stretch, all of that stretch is now issued.
  claim is_spent(old self, self, roads, wait)

  // While reads keep within the limit, nothing is replaced.
  claim every horizon: Int {
    if (old self).is_safe_from(roads, horizon) and wait.until.micros() < horizon {
      @is_safe_from(roads, horizon)
        and (if result is some(revision) { revision.replaces.is_empty() } else { true })
    }
  }

  spec before = self
  (start, end) = @stretch_to_settle(roads, wait) else return none
  spec deadline = @wait_for_cut(roads, end).until
  outdated = @take_outdated(tag, start, end)
  spec taken = self
  proof stretch_has_whole_trips(before, taken, roads, tag, start, end, outdated)
  regrouped = @issue(roads, tag, start, end)
  spec whole = regrouped
  proof new_trips_are_final(self, roads, start, end, deadline, regrouped.trips)
  proof stretch_is_settled(before, taken, self, roads, tag, start, end, outdated, whole)
  revision = if outdated.is_empty() { regrouped } else { regrouped.replacing(outdated) }
  proof revision_is_exact(before, self, roads, tag, start, end, outdated, whole, revision)
  proof settling_spends_wait(before, self, roads, start, end, wait)
  prove every horizon: Int {
    if before.is_safe_from(roads, horizon) and wait.until.micros() < horizon {
      @is_safe_from(roads, horizon) and revision.replaces.is_empty()
    }
  } by {
    settling_keeps_safety(before, self, roads, start, end, deadline, horizon)
  }

  revision
}

// Where the stretch that ends at `wait.last` starts and ends, if it has anything to settle by then.
fn Timeline.stretch_to_settle(self, roads: Roads, wait: Wait) -> (Int, Int)? {
  claim match result {
    some((start, end)) => @is_stretch(roads, start, end)
      and @passages[end - 1] == wait.last
      and @wait_for_cut(roads, end).until <= wait.until
      and any i in start..end { @needs_wait(roads, i) }
    none => is_spent(self, self, roads, wait)
  }

  end = @position(wait.last) + 1
  if end > @passages.size or @passages[end - 1] != wait.last { return none }
  if not @is_cut(roads, end) or @wait_for_cut(roads, end).until > wait.until { return none }

  var start = end - 1
  while not @is_cut(roads, start) { start -= 1 }

  proof outdated_trips_are_in_one_stretch(self, roads, start, end)
  is_done = not @outdated.any(trip => trip.is_in(@passages[start], wait.last))
    and every i in start..end { @is_in_order(roads, i) }
  if is_done { none } else { (start, end) }
}

// Removes the outdated trips of a stretch, and returns them.
fn Timeline.take_outdated(edit self, tag: Name, start: Int, end: Int) -> List<Trip> {
  proved require 0 <= start < end <= @passages.size
  claim is_taken(old self, self, tag, start, end, result)

  spec before = self
  var taken = List<Trip>(), kept = List<Outdated>()
  for done, trip in take replace(edit @outdated, []) {
    invariant is_sorted_out(before, done, tag, start, end, kept, taken)

    if trip.is_in(@passages[start], @passages[end - 1]) {
      taken.push(Trip(tag, trip.listed))
    } else {
      kept.push(trip)
    }
  }

  @outdated = kept
  taken
}

// Marks a stretch as issued. It returns all of its trips, in place of all that the marks showed.
fn Timeline.issue(edit self, roads: Roads, tag: Name, start: Int, end: Int) -> Revision {
  proved require 0 <= start < end <= @passages.size
  proved require not bridged(@marks, start) and not bridged(@marks, end)
  proved require not drives_to(roads, @passages, start) and not drives_to(roads, @passages, end)
  proved require every i in start..end { not @is_set_aside(@passages[i]) }
  claim @outdated == old @outdated and is_settled(old self, self, roads, start, end)
  claim result.regroups(old self, roads, tag, start, end)

  replaces = @standing_trips(tag, start, end)
  for i in start..end {
    is_bridged = i > start and roads.can_drive(@passages[i - 1], @passages[i])
    @marks[i] = Mark { is_issued: true, is_bridged }
  }

  Revision { replaces, trips: trips.group(roads, tag, @passages[start..end]) }
}

// Adds outdated trips to what's replaced. They can reach across trips that are still right, and
// those are left standing.
fn Revision.replacing(self, outdated: [Trip]) -> Revision {
  proved require every trip in @replaces + outdated { not trip.passages.is_empty() }
  proved require are_apart(@replaces + outdated) and are_apart(@trips)
  claim result.is_net_of(self, outdated)

  wrong = @replaces.filter(trip => not @trips.has(trip)) + outdated
  prove are_apart(wrong)
  replaces = wrong.sorted_by(trip => trip.passages[0])
  prove are_apart(replaces)
  Revision { replaces, trips: @trips.filter(trip => not @replaces.has(trip)) }
}

// Rebuilds the trips that stand for a stretch, without the passages that have arrived since.
fn Timeline.standing_trips(self, tag: Name, start: Int, end: Int) -> List<Trip> {
  require 0 <= start < end <= @passages.size
  proved require not bridged(@marks, start) and not bridged(@marks, end)
  claim if (every i in start..end { not @marks[i].is_issued }) { result.is_empty() }
  claim every passage: Passage {
    covers(result, passage) == @is_issued_in(start, end, passage)
  }

  claim every trip in result {
    trip.tag == tag and trip.has_own_id() and @holds(trip.passages)
  }

  claim are_apart(result)

  var standing = List<Trip>(), passages = List<Passage>()
  spec var from = start
  for i in start..end {
    // The trip that's being gathered starts at `from`.
    invariant start <= from <= i and (i < end or from == i)
    invariant not bridged(@marks, from) and every j in (from + 1)..=i { bridged(@marks, j) }
    invariant every other: Passage { passages.has(other) == @is_issued_in(from, i, other) }
    invariant every other: Passage { covers(standing, other) == @is_issued_in(start, from, other) }
    invariant are_apart(standing)

    if @marks[i].is_issued { passages.push(@passages[i]) }
    if @marks.get(i + 1) is some(next) and next.is_bridged { continue }
    if not passages.is_empty() {
      proof bridges_make_a_trip(self, from, i + 1, passages)
      standing.push(Trip(tag, replace(edit passages, [])))
    }

    spec from = i + 1
  }

  standing
}
