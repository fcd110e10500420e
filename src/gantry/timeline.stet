// All of one vehicle's passages, in order, and what has been issued for them.
//
// There's a *cut* between two neighboring passages if the vehicle couldn't have driven from one to
// the other, and no standing trip reaches across them. The passages between two cuts are a
// *stretch*, and what's issued for one stretch never affects another. A stretch is normally one
// trip. After a very late read, it's the standing trips that the read disturbed, together with the
// trips that should replace them.
//
// A passage that turns out to be a repeat is taken out. If it was in a standing trip, that trip is
// *outdated*. It's kept aside until it's replaced, and reaches back to the passage that was
// repeated.
//
// This file adds and merges passages, and says how long each stretch has to wait. settling.stet
// issues a stretch, and saved_timeline.stet forgets, saves and restores.
part settling, saved_timeline
part proofs/timeline, proofs/waits, proofs/journeys, proofs/finality, proofs/outdated

import ./names { Name }
import ./repeats { Merge, Stays, is_part_of }
import ./roads { Passage, Roads, earliest_time }
import ./trips { Trip, are_apart, drives_to, is_ascending, is_feasible, is_final, is_journey }

// What has been issued for a passage, apart from outdated trips. A trip is *standing* from when
// it's issued until it's replaced.
pub data Mark {
  is_issued: Bool,   // It's in a standing trip.
  is_bridged: Bool,  // A standing trip reaches across the gap before it.
}

// A standing trip that lists a repeat. Each read in `listed` is now part of the passage at the same
// position in `current`.
data Outdated { listed: List<Passage>, current: List<Passage> }
  where current.size == listed.size, listed.size > 0

// Whether it reaches across the gap before a passage.
fn Outdated.reaches(self, passage: Passage) -> Bool {
  passage <= @listed[@listed.size - 1] and @current.any(known => known < passage)
}

// Whether it belongs to the stretch from `first` to `last`.
fn Outdated.is_in(self, first: Passage, last: Passage) -> Bool { first <= @current[0] <= last }

// The stretch that ends at `last` can be settled once no read at or before `until` is expected.
pub data Wait { until: Moment, last: Passage }

pub type Timeline {
  pub readonly passages: List<Passage> = [],
  marks: List<Mark> = [],
  outdated: List<Outdated> = [],
} where marks.size == passages.size
  // Each passage is there once.
  claim every i in 0..@passages.size {
    every j in 0..i { @passages[j] < @passages[i] }
  }
  // A standing trip starts and ends at passages that are issued.
  claim not bridged(@marks, 0)
  claim every i, mark in @marks { mark.is_issued or mark.is_bridged == bridged(@marks, i + 1) }
  // An outdated trip knows its passages, and shares no read with another standing trip.
  claim every trip in @outdated { trip.matches(@passages) }
  claim share_no_read(@passages, @marks, @outdated)

spec fn bridged(marks: [Mark], at: Int) -> Bool { 0 <= at < marks.size and marks[at].is_bridged }

// Whether a passage is in a standing trip.
pub spec fn Timeline.is_issued(self, passage: Passage) -> Bool {
  any i in 0..@passages.size { @passages[i] == passage and @marks[i].is_issued }
}

// Whether the marks show a standing trip with exactly these passages.
pub spec fn Timeline.holds(self, trip: [Passage]) -> Bool {
  opaque
  if trip.is_empty() { return false }
  first = trip[0]
  last = trip[trip.size - 1]
  is_ascending(trip)
    and (every passage in trip { @is_issued(passage) })
    and every i, passage in @passages {
      passage < first
        or passage > last
        or (trip.has(passage) == @marks[i].is_issued
          and @marks[i].is_bridged == (passage != first)
          and bridged(@marks, i + 1) == (passage != last))
    }
}

// Whether a trip with exactly these passages stands, even if it's outdated.
pub spec fn Timeline.stands(self, trip: [Passage]) -> Bool {
  @holds(trip) or any known in @outdated { known.listed == trip }
}

// Whether an outdated trip lists a read.
pub spec fn Timeline.is_set_aside(self, reading: Passage) -> Bool {
  any trip in @outdated { trip.listed.has(reading) }
}

// Whether any standing trip lists a read.
pub spec fn Timeline.is_listed(self, reading: Passage) -> Bool {
  @is_issued(reading) or @is_set_aside(reading)
}

// Whether each outdated trip lists a read that's no longer a passage.
pub spec fn Timeline.sets_aside_only_repeats(self) -> Bool {
  every trip in @outdated {
    any reading in trip.listed { not @passages.has(reading) }
  }
}

// Whether a new passage leaves each read of an outdated trip in the passage that it's part of.
pub spec fn Timeline.has_room_for(self, new: Passage) -> Bool {
  every reading: Passage, passage: Passage {
    if @is_set_aside(reading) and is_part_of(@passages, reading, passage) {
      not (new.gantry == reading.gantry and passage.time < new.time <= reading.time)
    }
  }
}

pub fn Timeline.new() -> Timeline {
  claim result.passages.is_empty() and result.outdated.is_empty()

  Timeline {}
}

// Whether nothing that's issued needs amending, and no read at or after `horizon`, in microseconds,
// could change that.
pub spec fn Timeline.is_safe_from(self, roads: Roads, horizon: Int) -> Bool {
  @outdated.is_empty() and @follows(roads) and every i, passage in @passages {
    (if i > 0 and @marks[i - 1].is_issued != @marks[i].is_issued {
      @is_cut(roads, i)
    } else {
      true
    })
      and if @marks[i].is_issued {
        passage.time.micros() < horizon and every new: Passage {
          if roads.extends(passage, @passages.get(i + 1), new) { new.time.micros() < horizon }
        }
      } else {
        not @marks[i].is_bridged
      }
  }
}

// Where a passage is, or where it would go.
fn Timeline.position(self, passage: Passage) -> Size {
  claim result <= @passages.size
  claim every i in 0..@passages.size { (i < result) == (@passages[i] < passage) }

  @passages.partition_point(known => known < passage)
}

pub fn Timeline.has(self, passage: Passage) -> Bool {
  claim result == @passages.has(passage)

  @passages.get(@position(passage)) is some(known) and known == passage
}

// Adds a passage and returns its position, or returns none for a duplicate.
pub fn Timeline.add(edit self, passage: Passage) -> Size? {
  proved require @has_room_for(passage)
  claim @outdated == old @outdated
  claim if (old self).sets_aside_only_repeats() { @sets_aside_only_repeats() }
  claim (result is none) == (old @passages).has(passage)
  claim if result is none { identical(self, old self) }
  claim every other: Passage {
    @passages.has(other) == (other == passage or (old @passages).has(other))
  }

  // The new passage isn't issued, and the others stay as they were.
  claim if result is some(at) {
    at <= old @passages.size
      and @passages == old @passages[..at] + [passage] + old @passages[at..]
      and @marks == old @marks[..at] + [@marks[at]] + old @marks[at..]
      and not @marks[at].is_issued
  }

  // The same trips stand.
  claim every other: Passage { @is_issued(other) == (old self).is_issued(other) }
  claim every trip: List<Passage> { @holds(trip) == (old self).holds(trip) }

  // A read within the limit disturbs nothing that's issued.
  claim every roads: Roads, horizon: Int {
    if (old self).is_safe_from(roads, horizon) and passage.time.micros() >= horizon {
      @is_safe_from(roads, horizon)
    }
  }

  at = @position(passage)
  if @passages.get(at) is some(known) and known == passage { return none }
  spec before = self
  is_bridged = @marks.get(at) is some(next) and next.is_bridged
  @passages.insert(at, passage)
  @marks.insert(at, Mark { is_issued: false, is_bridged })
  prove every trip: List<Passage> { @holds(trip) == before.holds(trip) } by {
    adding_keeps_trips(before, self, at, trip)
  }

  at
}

// Takes out a passage that has turned out to be a repeat, and returns the waits that this calls
// for.
pub fn Timeline.merge(edit self, roads: Roads, merge: Merge) -> List<Wait> {
  proved require @can_merge(merge)
  claim every other: Passage {
    @passages.has(other) == (other != merge.repeat and (old @passages).has(other))
  }

  // The same trips stand.
  claim every other: Passage { @is_listed(other) == (old self).is_listed(other) }
  claim every trip: List<Passage> { @stands(trip) == (old self).stands(trip) }
  claim if (old self).sets_aside_only_repeats() { @sets_aside_only_repeats() }
  claim needs_only(old self, self, roads, result)

  // Nothing that's issued is disturbed by a merge that comes after it.
  claim every horizon: Int {
    if (old self).is_safe_from(roads, horizon)
        and every passage: Passage { not (old self).is_issued(passage) or passage < merge.into } {
      @is_safe_from(roads, horizon)
        and every passage: Passage { @is_issued(passage) == (old self).is_issued(passage) }
    }
  }

  spec before = self
  at = @position(merge.repeat)
  var waits = List<Wait>()
  if @marks[at].is_issued {
    if @wait_after(roads, at) is some(wait) { waits.push(wait) }
    @set_aside(at)
  }

  spec aside = self
  prove needs_only(before, aside, roads, waits) by {
    if before.marks[at].is_issued { setting_aside_keeps_watch(before, aside, roads, at, waits) }
  }

  spec earlier = waits
  @remove(at, merge.into)
  if @wait_after(roads, at - 1) is some(wait) { waits.push(wait) }
  prove waits == earlier + waits[earlier.size..]
  proof removal_keeps_watch(aside, self, roads, at, merge.into, waits[earlier.size..])
  proof needs_add_up(before, aside, self, roads, earlier, waits[earlier.size..])
  prove every horizon: Int {
    if before.is_safe_from(roads, horizon)
        and every passage: Passage { not before.is_issued(passage) or passage < merge.into } {
      @is_safe_from(roads, horizon)
    }
  } by {
    prove not before.is_issued(merge.repeat) and not before.marks[at].is_issued
    removal_keeps_safety(aside, self, roads, at, merge.into, horizon)
  }

  waits
}

// Moves the standing trip that position `at` is in from the marks to the outdated trips.
fn Timeline.set_aside(edit self, at: Size) {
  proved require at < @marks.size and @marks[at].is_issued
  claim is_moved_aside(old self, self, at)

  spec before = self
  var start: Int = at, end: Int = at + 1
  while @marks[start].is_bridged {
    invariant 0 <= start <= at and every i in (start + 1)..=at { bridged(@marks, i) }
    decreases start

    start -= 1
  }

  while @marks.get(end) is some(next) and next.is_bridged {
    invariant at < end <= @marks.size and every i in (start + 1)..end { bridged(@marks, i) }
    decreases @marks.size - end

    end += 1
  }

  listed = @issued_between(start, end)
  spec trip = listed
  proof bridges_make_a_trip(self, start, end, trip)
  for i in start..end { @marks[i] = Mark { is_issued: false, is_bridged: false } }
  @outdated.push(Outdated { listed, current: listed })
  proof trip_is_moved_aside(before, self, at, start, end, trip)
}

fn Timeline.issued_between(self, start: Int, end: Int) -> List<Passage> {
  proved require 0 <= start <= end <= @passages.size
  claim is_ascending(result)
  claim every passage: Passage { result.has(passage) == @is_issued_in(start, end, passage) }

  var issued = List<Passage>()
  for i in start..end {
    invariant every other: Passage { issued.has(other) == @is_issued_in(start, i, other) }

    if @marks[i].is_issued { issued.push(@passages[i]) }
  }

  issued
}

// Removes the passage at position `at`, whose reads are now part of `into`.
fn Timeline.remove(edit self, at: Size, into: Passage) {
  proved require at < @passages.size and not @marks[at].is_issued
  proved require @can_merge(Merge { repeat: @passages[at], into })
  claim is_removed(old self, self, at, into)
  claim every other: Passage {
    @passages.has(other) == (other != old @passages[at] and (old @passages).has(other))
  }

  claim every other: Passage { @is_issued(other) == (old self).is_issued(other) }
  claim every trip: List<Passage> { @holds(trip) == (old self).holds(trip) } by {
    adding_keeps_trips(self, old self, at, trip)
  }

  spec before = self
  repeat = @passages.remove(at)
  _ = @marks.remove(at)
  for edit trip in @outdated {
    trip.current = trip.current.map(known => if known == repeat { into } else { known })
  }

  proof outdated_trips_follow_merge(before, @passages, @marks, @outdated, at, into)
}

// Whether there's a cut just before position `at`. Both ends of the timeline are cuts.
fn Timeline.is_cut(self, roads: Roads, at: Int) -> Bool {
  if at <= 0 or at >= @passages.size { return true }
  not @marks[at].is_bridged
    and not roads.can_drive(@passages[at - 1], @passages[at])
    and not @outdated.any(trip => trip.reaches(@passages[at]))
}

// Whether a passage is issued, and joins the one before it as it should. Two trips can come to be
// neighbors that should join, when a repeat between them is taken out.
fn Timeline.is_in_order(self, roads: Roads, at: Int) -> Bool {
  @marks[at].is_issued
    and (at == 0
      or not @marks[at - 1].is_issued
      or @marks[at].is_bridged == roads.can_drive(@passages[at - 1], @passages[at]))
}

// The wait of the stretch that a passage is in. It's none if a later passage in that
// stretch is waiting already, which saves walking the length of a long trip for each of its reads.
pub fn Timeline.wait_after(self, roads: Roads, at: Size) -> Wait? {
  require at < @passages.size
  claim match result {
    some(wait) => @is_wait_at(roads, @end_of(roads, at), wait)
    none => @has_later_unissued(roads, at)
  }

  var end = at + 1
  while not @is_cut(roads, end) {
    if not @marks[end].is_issued { return none }
    end += 1
  }

  @wait_for_cut(roads, end)
}

// The wait of the stretch that ends just before a newly added passage, if one does. That passage
// may have cut it short, or ruled out some of its ways onward.
pub fn Timeline.wait_before(self, roads: Roads, at: Size) -> Wait? {
  require at < @passages.size
  claim (result is not none) == (at > 0 and @is_cut(roads, at))
  claim if result is some(wait) { @is_wait_at(roads, at, wait) }

  if at > 0 and @is_cut(roads, at) { @wait_for_cut(roads, at) } else { none }
}

// The wait of each stretch that has something to settle.
pub fn Timeline.open_waits(self, roads: Roads) -> List<Wait> {
  claim never panics
  claim terminates
  claim @is_watched_by(roads, result)

  var waits = List<Wait>()
  for at in 0..@passages.size {
    invariant every i in 0..@passages.size {
      if @needs_wait(roads, i) and @end_of(roads, i) <= at {
        @has_wait_at(roads, @end_of(roads, i), waits)
      }
    }

    if not @is_cut(roads, at + 1) { continue }
    wait = @wait_for_cut(roads, at + 1)
    if @stretch_to_settle(roads, wait) is not none { waits.push(wait) }
  }

  waits
}

fn Timeline.wait_for_cut(self, roads: Roads, end: Int) -> Wait {
  claim @is_wait_at(roads, end, result)

  last = @passages[end - 1]
  Wait { until: roads.last_chance(last, @passages.get(end)), last }
}
