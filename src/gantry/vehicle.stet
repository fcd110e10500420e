// Keeps one tag's stays and timeline in step, as it takes in reads or is restored.
part of assembler

// All that's known of one tag. Its stays decide which reads are the passages of its timeline.
type Vehicle { stays: Stays, timeline: Timeline = Timeline() }
  claim every passage: Passage {
    @timeline.passages.has(passage) == @stays.passages().has(passage)
  }
  claim every reading: Passage {
    not @timeline.is_set_aside(reading) or @stays.reads.has(reading)
  }
  claim @timeline.sets_aside_only_repeats()

// Takes in a read, and returns the waits that it calls for.
fn Vehicle.record(edit self, roads: Roads, reading: Passage) -> List<Wait> {
  claim @stays.window == old @stays.window
  claim every other: Passage {
    @stays.reads.has(other) == (other == reading or (old @stays.reads).has(other))
  }

  claim if (old @stays.reads).has(reading) { identical(self, old self) and result.is_empty() }
  claim every other: Passage {
    @timeline.is_listed(other) == (old @timeline).is_listed(other)
  }

  claim every trip: List<Passage> { @timeline.stands(trip) == (old @timeline).stands(trip) }
  claim timeline.needs_only(old @timeline, @timeline, roads, result)
  claim every last: Passage, horizon: Int {
    if @stays.is_quiet(last, horizon) { (old @stays).is_quiet(last, horizon) }
  }

  // A read within the limit disturbs nothing that's issued or final.
  claim every horizon: Int {
    if (old self).is_safe_from(roads, horizon) and reading.time.micros() >= horizon {
      @is_safe_from(roads, horizon)
    }
  }

  claim every trip: List<Passage>, horizon: Int {
    if (old self).is_final(roads, trip, horizon) and reading.time.micros() >= horizon {
      @is_final(roads, trip, horizon)
    }
  }

  spec before = self
  finding = @stays.add(reading)
  var waits = List<Wait>()
  proof new_passage_has_room(before, reading)
  if not finding.is_repeat and @timeline.add(reading) is some(at) {
    if @timeline.wait_before(roads, at) is some(wait) { waits.push(wait) }
    if @timeline.wait_after(roads, at) is some(wait) { waits.push(wait) }
    proof timeline.adding_needs_waits_around(before.timeline, @timeline, roads, at, waits)
  }

  spec added = @timeline
  spec first = waits
  prove every other: Passage {
    added.passages.has(other)
      == (before.timeline.passages.has(other) or (other == reading and not finding.is_repeat))
  }

  if finding.merge is some(merge) {
    more = @timeline.merge(roads, merge)

    // The waits for the new passage and those for the merge are enough together.
    proof timeline.needs_add_up(before.timeline, added, @timeline, roads, first, more)
    waits.append(more)
  }

  prove every trip: List<Passage>, horizon: Int {
    if before.is_final(roads, trip, horizon) and reading.time.micros() >= horizon {
      trips.is_final(roads, @timeline.passages, trip, horizon)
    }
  } by {
    trips.final_stays_final(roads, before.timeline.passages, added.passages, trip, horizon, horizon)
    if finding.merge is some(merge) {
      trips.final_outlasts_removal(
        roads, added.passages, @timeline.passages, trip, horizon, merge.into,
      )
    }
  }

  waits
}

// Returns none unless the parts make up a vehicle.
fn Vehicle.restore(saved: SavedTimeline, stay_ends: [Moment], window: RepeatWindow) -> Vehicle? {
  claim never panics
  claim terminates
  claim if result is some(vehicle) { vehicle.stays.window == window }

  restored = try Timeline.restore(saved)
  var stays = try Stays.restore(window, restored.passages, stay_ends)

  // Each read that an outdated trip lists has to be one that the stays allow for.
  aside = saved.outdated.flat_map(listed => copy listed)
  for done, reading in aside {
    invariant stays.window == window and every known in aside[..done] { stays.reads.has(known) }

    // A read that would change the passages is refused, so the two still agree.
    invariant every passage: Passage {
      stays.passages().has(passage) == restored.passages.has(passage)
    }

    finding = stays.add(reading)
    if finding.merge is not none or not (finding.is_repeat or restored.has(reading)) { return none }
  }

  Vehicle { stays, timeline: restored }
}
