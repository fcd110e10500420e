// The words for the claims about an assembler. None is built, and the code that they judge calls
// none of them.
part of assembler

// Whether the vehicle could have driven every trip that a change issues.
pub spec fn Change.is_believable(self, roads: Roads) -> Bool {
  match self {
    :final(trip) => is_feasible(roads, trip.passages)
    :amendment(revision) => every trip in revision.trips { is_feasible(roads, trip.passages) }
    :too_late(_) => true
  }
}

// Whether the assembler has taken in this read. One that's too late isn't taken in.
pub spec fn Assembler.has_seen(self, reading: Read) -> Bool {
  @reads_of(reading.tag).has(Passage { time: reading.time, gantry: reading.gantry })
}

// The reads of one tag that the assembler has taken in.
pub spec fn Assembler.reads_of(self, tag: Name) -> [Passage] {
  vehicle = @vehicles.get(tag) else return []
  vehicle.stays.reads
}

// Whether it has taken in this read, and that isn't a repeat.
pub spec fn Assembler.has_passage(self, reading: Read) -> Bool {
  @passages_of(reading.tag).has(Passage { time: reading.time, gantry: reading.gantry })
}

// The same reads, with their repeats left out.
pub spec fn Assembler.passages_of(self, tag: Name) -> [Passage] {
  claim every passage: Passage {
    result.has(passage) == repeats.passages_among(@reads_of(tag), @repeat_window).has(passage)
  }

  vehicle = @vehicles.get(tag) else return []
  vehicle.timeline.passages
}

// Whether two assemblers have the same reads.
pub spec fn Assembler.knows_as_much_as(self, other: Assembler) -> Bool {
  every tag: Name {
    @reads_of(tag) == other.reads_of(tag) and @passages_of(tag) == other.passages_of(tag)
  }
}

// Whether two assemblers are the same in all that a build keeps.
pub spec fn Assembler.will_act_like(self, other: Assembler) -> Bool {
  identical(@roads, other.roads)
    and @lateness_limit == other.lateness_limit
    and @repeat_window == other.repeat_window
    and @cutoff == other.cutoff
    and @now == other.now
    and @remembers_from == other.remembers_from
    and identical(@vehicles, other.vehicles)
    and identical(@timers, other.timers)
}

// Whether a notice loses no read and charges none twice, by the reads so far.
pub spec fn Assembler.moves_reads(self, earlier: [Notice], notice: Notice) -> Bool {
  every tag: Name { books.moves_reads(earlier, notice, tag, @passages_of(tag)) }
}

// The same, for each of the `notices` from position `from` on.
pub spec fn Assembler.moves_reads_from(self, notices: [Notice], from: Int) -> Bool {
  every i, notice in notices { i < from or @moves_reads(notices[..i], notice) }
}

// Whether the rule for grouping makes this trip, id and all, out of the reads so far.
pub spec fn Assembler.calls_for(self, trip: Trip) -> Bool {
  trip.has_own_id() and is_journey(@roads, @passages_of(trip.tag), trip.passages)
}

// Whether the reads so far call for all that a change issues, and for nothing that it replaces.
pub spec fn Assembler.justifies(self, change: Change) -> Bool {
  (every trip in books.issued_by(change) { @calls_for(trip) })
    and every trip in books.replaced_by(change) { not @calls_for(trip) }
}

// Whether the reads so far call for this trip, and at `now`, no read within the limit could alter
// it, or repeat one of its passages or an earlier one.
pub spec fn Assembler.is_final(self, trip: Trip, now: Moment) -> Bool {
  limit_horizon = now.micros() - @lateness_limit.micros()
  last = trip.passages.last() else return false
  trip.has_own_id()
    and trips.is_final(@roads, @passages_of(trip.tag), trip.passages, limit_horizon)
    and repeats.is_quiet(@reads_of(trip.tag), @repeat_window, last, limit_horizon)
}

// Whether a tag's books have to be right by `now`, up to the end of a final trip, `closing`. They
// have to unless a standing trip reaches past that, since the amendment that replaces that one has
// to wait for a later trip too.
pub spec fn Assembler.closes_books(self, closing: Trip, now: Moment) -> Bool {
  end = closing.passages.last() else return false
  @is_final(closing, now) and not any standing: Trip {
    books.stands(@issued, standing)
      and standing.tag == closing.tag
      and trips.reaches_past(@passages_of(closing.tag), standing.passages, end)
  }
}

// Whether a trip has to be standing by `now`, given one that closes the books, and that's the same
// trip or a later one of its tag.
pub spec fn Assembler.is_due(self, trip: Trip, closing: Trip, now: Moment) -> Bool {
  end = closing.passages.last() else return false
  @calls_for(trip)
    and @closes_books(closing, now)
    and trip.tag == closing.tag
    and (trip.passages.last() is some(last) and last <= end)
}

// Whether a trip lists a repeat of a passage that's in `closing`, or before it.
pub spec fn Assembler.repeats_up_to(self, trip: Trip, closing: Trip) -> Bool {
  end = closing.passages.last() else return false
  passages = @passages_of(closing.tag)
  trip.tag == closing.tag and any reading in trip.passages {
    any passage in passages {
      passage != reading and passage <= end and is_part_of(passages, reading, passage)
    }
  }
}

// Whether all that's final at `now` has been issued, and what only repeats it has been withdrawn.
pub spec fn Assembler.is_up_to_date(self, now: Moment) -> Bool {
  opaque
  every trip: Trip, closing: Trip {
    if books.stands(@issued, trip) {
      not (@closes_books(closing, now) and @repeats_up_to(trip, closing))
    } else {
      not @is_due(trip, closing, now)
    }
  }
}

// Whether no amendment is due, and no read within the limit could cause one. This holds at first,
// and goes on holding until a read arrives beyond the limit.
pub spec fn Assembler.is_undisturbed(self) -> Bool {
  now = @now else return @vehicles.is_empty()
  @is_safe_from(now.micros() - @lateness_limit.micros())
}

spec fn Assembler.is_safe_from(self, horizon: Int) -> Bool {
  every _, vehicle in @vehicles { vehicle.is_safe_from(@roads, horizon) }
}

pub spec fn has_no_amendment(notices: [Notice]) -> Bool {
  every notice in notices { notice.change is not :amendment(_) }
}

pub spec fn has_nothing_too_late(notices: [Notice]) -> Bool {
  every notice in notices { notice.change is not :too_late(_) }
}

// The rule for the cutoff, in exact arithmetic.
pub spec fn is_too_late(reading: Read, arrived: Moment, cutoff: Cutoff?) -> Bool {
  cutoff is some(longest) and arrived.micros() - reading.time.micros() > longest.micros()
}

// Whether a read is too late, by the cutoff or by what's been forgotten.
pub spec fn Assembler.turns_away(self, reading: Read, arrived: Moment) -> Bool {
  is_too_late(reading, arrived, @cutoff) or reading.time < @remembers_from
}

// Whether the cutoff rules out every read that's yet to come from before `time`.
pub spec fn Assembler.cuts_off(self, time: Moment) -> Bool {
  (some(now), some(cutoff)) = (@now, @cutoff) else return time == earliest_time
  time <= now - cutoff
}
