// A timeline in a saved state: what a save may forget, what it keeps, and how a resume checks that.
part of timeline

// A timeline's first `count` passages, and how far back it would remember without them.
pub data Forgettable { count: Size = 0, remembers_from: Moment = earliest_time }

// The passages at the start that are in stretches that are settled, and that no read at or after
// `cutoff_horizon` could alter or repeat. Nothing that comes after them depends on them.
pub fn Timeline.forgettable(
  self,
  roads: Roads,
  stays: Stays,
  cutoff_horizon: Moment,
) -> Forgettable {
  claim result.count <= @passages.size
    and @is_forgettable_up_to(roads, stays, result.count, cutoff_horizon.micros())
  claim result.remembers_from <= cutoff_horizon
    and @is_forgettable_up_to(roads, stays, result.count, result.remembers_from.micros())
  claim result.count > 0 or result.remembers_from == earliest_time

  var count: Size = 0, remembers_from = earliest_time
  for at in 0..@passages.size {
    // `count` is the latest cut, and all before it can be forgotten.
    invariant count <= at and @is_forgettable_up_to(roads, stays, count, cutoff_horizon.micros())
    invariant every i in (count + 1)..=at { not @is_cut(roads, i) }

    // With `remembers_from` as the horizon, as much could be forgotten.
    invariant remembers_from <= cutoff_horizon
      and @is_forgettable_up_to(roads, stays, count, remembers_from.micros())

    if not @is_cut(roads, at + 1) { continue }
    wait = @wait_for_cut(roads, at + 1)
    last_chance = max(wait.until, stays.last_chance(wait.last))
    if last_chance >= cutoff_horizon or @stretch_to_settle(roads, wait) is not none { break }
    count = at + 1
    remembers_from = max(remembers_from, last_chance + 1us)
  }

  Forgettable { count, remembers_from }
}

// A timeline as it's saved. Of an outdated trip, it has just the reads that are listed.
pub data SavedTimeline { passages: List<Passage>, marks: List<Mark>, outdated: List<List<Passage>> }

// Leaves out the first `forgotten` passages, which `forgettable` has to allow.
pub fn Timeline.save(self, forgotten: Size) -> SavedTimeline {
  SavedTimeline {
    passages: @passages[forgotten..],
    marks: @marks[forgotten..],
    outdated: @outdated.map(trip => trip.listed),
  }
}

// Returns none unless what was saved keeps all the rules of a timeline.
pub fn Timeline.restore(saved: SavedTimeline) -> Timeline? {
  claim if result is some(restored) {
    restored.passages == saved.passages
      and restored.marks == saved.marks
      and restored.sets_aside_only_repeats()
      and every reading: Passage {
        restored.is_set_aside(reading) == any listed in saved.outdated { listed.has(reading) }
      }
  }

  if saved.marks.size != saved.passages.size or not ascends(saved.passages) { return none }
  if not bridges_are_whole(saved.marks) { return none }

  var restored = Timeline { passages: saved.passages, marks: saved.marks }, aside = Set<Passage>()
  for done, listed in saved.outdated {
    invariant restored.passages == saved.passages and restored.marks == saved.marks
    invariant restored.sets_aside_only_repeats()
    invariant every reading: Passage { aside.has(reading) == restored.is_set_aside(reading) }
    invariant every reading: Passage {
      aside.has(reading) == any earlier in saved.outdated[..done] { earlier.has(reading) }
    }

    if listed.any(reading => aside.has(reading)) { return none }
    trip = try restored.outdated_trip(listed)
    restored.outdated.push(trip)
    aside.extend(listed)
  }

  restored
}

fn ascends(passages: [Passage]) -> Bool {
  claim result == is_ascending(passages)

  for i in 1..passages.size {
    invariant is_ascending(passages[..min(i, passages.size)])

    if passages[i - 1] >= passages[i] { return false }
  }

  true
}

// Whether every standing trip starts and ends at a passage that's issued.
fn bridges_are_whole(marks: [Mark]) -> Bool {
  if marks.first() is some(first) and first.is_bridged { return false }
  every i, mark in marks {
    mark.is_issued or mark.is_bridged == (marks.get(i + 1) is some(next) and next.is_bridged)
  }
}

// The outdated trip that lists these reads, if there could be one.
fn Timeline.outdated_trip(self, listed: [Passage]) -> Outdated? {
  claim if result is some(trip) {
    trip.listed == listed
      and trip.matches(@passages)
      and (any reading in listed { not @passages.has(reading) })
      and every reading in listed { not @is_issued(reading) }
  }

  if not ascends(listed) or listed.all(reading => @has(reading)) { return none }

  var current = List<Passage>()
  for done, reading in listed {
    invariant current.size == done
    invariant every i in 0..done {
      is_part_of(@passages, listed[i], current[i]) and not @is_issued(listed[i])
    }

    at = @position(reading)
    if @has(reading) {
      if @marks[at].is_issued { return none }
      current.push(reading)
    } else {
      current.push(try @passages[..at].last_where(known => known.gantry == reading.gantry))
    }
  }

  Outdated { listed, current }
}
