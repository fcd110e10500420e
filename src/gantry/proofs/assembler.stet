// Lemmas that carry what's proved of one timeline over to the whole assembler.
part of assembler

// Whether nothing that's issued needs amending, and no read at or after `horizon` could change
// that.
spec fn Vehicle.is_safe_from(self, roads: Roads, horizon: Int) -> Bool {
  @timeline.is_safe_from(roads, horizon) and every passage: Passage {
    not @timeline.is_issued(passage) or @stays.is_quiet(passage, horizon)
  }
}

spec fn Vehicle.is_final(self, roads: Roads, trip: [Passage], horizon: Int) -> Bool {
  last = trip.last() else return false
  trips.is_final(roads, @timeline.passages, trip, horizon) and @stays.is_quiet(last, horizon)
}

proof fn new_passage_has_room(vehicle: Vehicle, new: Passage) {
  claim repeats.is_repeat(vehicle.stays.reads, vehicle.stays.window, new)
    or vehicle.timeline.has_room_for(new)

  prove every reading: Passage, passage: Passage {
    if vehicle.timeline.is_set_aside(reading)
        and is_part_of(vehicle.timeline.passages, reading, passage)
        and new.gantry == reading.gantry
        and passage.time < new.time <= reading.time {
      repeats.is_repeat(vehicle.stays.reads, vehicle.stays.window, new)
    }
  } by {
    repeats.read_keeps_its_passage(vehicle.stays, reading)
  }
}

pub proof fn read_has_a_passage(office: Assembler, tag: Name, reading: Passage) {
  require office.reads_of(tag).has(reading)
  claim any passage in office.passages_of(tag) {
    is_part_of(office.passages_of(tag), reading, passage)
  }

  stays = office.vehicles[tag].stays
  repeats.read_keeps_its_passage(stays, reading)
  if stays.passages().first_where(it => is_part_of(stays.passages(), reading, it))
      is some(passage) {
    prove is_part_of(office.passages_of(tag), reading, passage)
  }
}

// If a new read would be a repeat, its passage is after the trip, and stands in its way.
proof fn harmless_read_is_harmless_passage(
  vehicle: Vehicle,
  roads: Roads,
  trip: [Passage],
  horizon: Int,
  new: Passage,
) {
  spec stays = vehicle.stays
  spec seen = vehicle.timeline.passages
  spec more = repeats.passages_among(stays.reads + [new], stays.window)

  require is_journey(roads, seen, trip), is_journey(roads, more, trip), not trip.is_empty()
  require stays.is_quiet(trip[trip.size - 1], horizon), new.time.micros() >= horizon

  claim is_journey(roads, seen + [new], trip)

  last = trip[trip.size - 1]
  if repeats.is_repeat(stays.reads, stays.window, new) {
    repeats.read_keeps_its_passage(stays, new)
    if stays.passages().first_where(it => is_part_of(stays.passages(), new, it)) is some(passage) {
      prove last < passage < new and (seen + [new]).has(passage)
    }
  } else {
    prove more.has(new) and not trips.joins(roads, more, last, new)
    prove every passage in more { passage == new or seen.has(passage) }
  }
}

// Whether a tag's timeline shows this trip to be standing.
spec fn holds(vehicles: Map<Name, Vehicle>, trip: Trip) -> Bool {
  trip.has_own_id()
    and vehicles.get(trip.tag) is some(vehicle)
    and vehicle.timeline.stands(trip.passages)
}

// Whether the trips that stand by the notices are the ones that the timelines show.
spec fn books_agree(notices: [Notice], vehicles: Map<Name, Vehicle>) -> Bool {
  opaque
  every trip: Trip { books.stands(notices, trip) == holds(vehicles, trip) }
}

spec fn is_listed(vehicles: Map<Name, Vehicle>, reading: Read) -> Bool {
  vehicles.get(reading.tag) is some(vehicle)
    and vehicle.timeline.is_listed(Passage { time: reading.time, gantry: reading.gantry })
}

// Whether the notices account for each read that the timelines show to be in a standing trip.
spec fn reads_agree(notices: [Notice], vehicles: Map<Name, Vehicle>) -> Bool {
  opaque
  every reading: Read {
    books.account_for(notices, reading) or not is_listed(vehicles, reading)
  }
}

// Whether two sets of timelines are the same for every other tag.
spec fn differ_only_at(a: Map<Name, Vehicle>, b: Map<Name, Vehicle>, tag: Name) -> Bool {
  every other: Name { other == tag or identical(a.get(other), b.get(other)) }
}

proof fn new_read_leaves_books(
  notices: [Notice],
  before: Map<Name, Vehicle>,
  after: Map<Name, Vehicle>,
  tag: Name,
  was: Vehicle,
) {
  require books_agree(notices, before), differ_only_at(before, after, tag), after.has(tag)
  require if before.get(tag) is some(known) {
    identical(was, known)
  } else {
    was.timeline.passages.is_empty()
  }

  require every trip: List<Passage> {
    after[tag].timeline.stands(trip) == was.timeline.stands(trip)
  }

  claim books_agree(notices, after)

  prove every trip: Trip { holds(after, trip) == holds(before, trip) } by {
    prove before.has(tag) or not was.timeline.stands(trip.passages)
  }
}

proof fn revision_is_booked(
  earlier: [Notice],
  notice: Notice,
  before: Map<Name, Vehicle>,
  after: Map<Name, Vehicle>,
  tag: Name,
  revision: Revision,
) {
  require books_agree(earlier, before), differ_only_at(before, after, tag)
  require before.has(tag),
    after.has(tag),
    revision.turns(before[tag].timeline, after[tag].timeline, tag)
  require is_change_for(notice.change, revision)
  require every passage: Passage {
    not timeline.covers(revision.trips, passage) or before[tag].timeline.passages.has(passage)
  }

  claim books_agree(earlier + [notice], after) and books.fits(earlier, notice.change)

  prove every trip: Trip { books.stands(earlier + [notice], trip) == holds(after, trip) } by {
    prove (earlier + [notice])[..earlier.size] == earlier
    prove books.stands(earlier, trip) == holds(before, trip)
    if trip.tag == tag and trip.has_own_id() { timeline.listed_by_passages(revision.trips, trip) }
  }

  prove every standing: Trip {
    if books.stands(earlier, standing)
        and any trip in revision.trips { books.share_a_read(standing, trip) } {
      revision.replaces.has(standing)
    }
  } by {
    prove holds(before, standing) and standing.tag == tag
    timeline.listed_by_passages(revision.replaces, standing)
    if standing.passages.first_where(it => timeline.covers(revision.trips, it)) is some(passage) {
      prove is_part_of(before[tag].timeline.passages, passage, passage)
    }
  }

  prove every trip in revision.replaces { books.stands(earlier, trip) }
}

spec fn is_change_for(change: Change, revision: Revision) -> Bool {
  books.issued_by(change) == revision.trips
    and books.replaced_by(change) == revision.replaces
    and (change is :final(_)) == revision.replaces.is_empty()
    and change is not :too_late(_)
}

proof fn reads_are_booked(
  earlier: [Notice],
  notice: Notice,
  before: Map<Name, Vehicle>,
  after: Map<Name, Vehicle>,
  tag: Name,
  revision: Revision,
) {
  require reads_agree(earlier, before), differ_only_at(before, after, tag)
  require before.has(tag),
    after.has(tag),
    revision.turns(before[tag].timeline, after[tag].timeline, tag)
  require is_change_for(notice.change, revision)
  claim reads_agree(earlier + [notice], after)

  prove every reading: Read {
    if is_listed(after, reading) { books.account_for(earlier + [notice], reading) }
  } by {
    books.no_read_is_dropped(earlier, notice, reading)
    passage = Passage { time: reading.time, gantry: reading.gantry }
    prove (reading.tag == tag and timeline.covers(revision.trips, passage))
      or (is_listed(before, reading)
        and not (reading.tag == tag and timeline.covers(revision.replaces, passage)))
  }
}

proof fn reads_are_moved(
  was: Assembler,
  notice: Notice,
  after: Map<Name, Vehicle>,
  tag: Name,
  revision: Revision,
) {
  require was.vehicles.has(tag),
    after.has(tag),
    revision.turns(was.vehicles[tag].timeline, after[tag].timeline, tag)
  require is_change_for(notice.change, revision), reads_agree(was.issued + [notice], after)
  require every passage: Passage {
    not timeline.covers(revision.trips, passage) or was.passages_of(tag).has(passage)
  }

  claim was.moves_reads(was.issued, notice)

  passages = was.passages_of(tag)
  prove every standing: Trip, reading: Passage, passage: Passage {
    if books.stands(was.issued, standing)
        and standing.tag == tag
        and standing.passages.has(reading)
        and is_part_of(passages, reading, passage)
        and timeline.covers(revision.trips, passage) {
      revision.replaces.has(standing)
    }
  } by {
    timeline.listed_by_passages(revision.replaces, standing)
  }

  prove every reading: Passage {
    if timeline.covers(revision.replaces, reading) {
      any passage in passages {
        is_part_of(passages, reading, passage)
          and books.account_for(was.issued + [notice], books.read_at(tag, passage))
      }
    }
  } by {
    if timeline.covers(revision.trips, reading) {
      books.no_read_is_dropped(was.issued, notice, books.read_at(tag, reading))
    } else if passages.first_where(
      it => is_part_of(passages, reading, it) and after[tag].timeline.is_listed(it)
    ) is some(passage) {
      // It's a repeat, and its passage is on the books.
      prove is_listed(after, books.read_at(tag, passage))
    }
  }

  prove books.moves_reads(was.issued, notice, tag, passages)
}

spec fn waits_of(timers: [Timer], tag: Name) -> [Wait] {
  opaque

  claim every wait: Wait {
    result.has(wait) == any timer in timers { timer.tag == tag and timer.wait == wait }
  }

  timers.filter(timer => timer.tag == tag).map(timer => timer.wait)
}

// Whether every read that isn't issued has a timer that will issue it.
spec fn are_watched(vehicles: Map<Name, Vehicle>, roads: Roads, timers: [Timer]) -> Bool {
  opaque
  every tag, vehicle in vehicles { vehicle.timeline.is_watched_by(roads, waits_of(timers, tag)) }
}

// One tag's timeline and timers can change without harm to the others.
proof fn others_stay_watched(
  before: Map<Name, Vehicle>,
  after: Map<Name, Vehicle>,
  roads: Roads,
  tag: Name,
  earlier: [Timer],
  timers: [Timer],
) {
  require are_watched(before, roads, earlier), differ_only_at(before, after, tag)
  require every timer in earlier { timer.tag == tag or timers.has(timer) }
  require after.has(tag), after[tag].timeline.is_watched_by(roads, waits_of(timers, tag))
  claim are_watched(after, roads, timers)

  prove every other, kept in after {
    kept.timeline.is_watched_by(roads, waits_of(timers, other))
  } by {
    if other != tag {
      timeline.more_waits_keep_watch(
        kept.timeline,
        roads,
        waits_of(earlier, other),
        waits_of(timers, other),
      )
    }
  }
}

// Whether a timer is for a tag that has been seen, and is put off no further than repeats call for.
spec fn Timer.is_set_rightly(self, vehicles: Map<Name, Vehicle>) -> Bool {
  vehicles.get(@tag) is some(vehicle)
    and (@until == @wait.until
      or (@until > @wait.until and not vehicle.stays.is_quiet(@wait.last, @until.micros())))
}

// Whether `timers` is the `earlier` ones, and one for each of a tag's new waits.
spec fn are_added(earlier: [Timer], timers: [Timer], tag: Name, waits: [Wait]) -> Bool {
  every timer: Timer {
    timers.has(timer)
      == (earlier.has(timer)
        or (timer.tag == tag and waits.has(timer.wait) and timer.until == timer.wait.until))
  }
}

proof fn new_read_is_watched(
  was: Assembler,
  vehicles: Map<Name, Vehicle>,
  timers: [Timer],
  tag: Name,
  before: Vehicle,
  added: [Wait],
) {
  require differ_only_at(was.vehicles, vehicles, tag), vehicles.has(tag)
  require if was.vehicles.get(tag) is some(known) {
    identical(before, known)
  } else {
    before.timeline.passages.is_empty()
  }

  require timeline.needs_only(before.timeline, vehicles[tag].timeline, was.roads, added)
  require are_added(was.timers.items(), timers, tag, added)
  claim are_watched(vehicles, was.roads, timers)

  earlier = was.timers.items()
  prove every wait in added { waits_of(timers, tag).has(wait) } by {
    prove timers.has(Timer { tag, wait, until: wait.until })
  }

  timeline.new_waits_keep_watch(
    before.timeline,
    vehicles[tag].timeline,
    was.roads,
    added,
    waits_of(earlier, tag),
    waits_of(timers, tag),
  )
  others_stay_watched(was.vehicles, vehicles, was.roads, tag, earlier, timers)
}

// A timer fires once, or twice if it has to be put off, unless more reads come.
spec fn firings(vehicles: Map<Name, Vehicle>, timer: Timer) -> Int {
  vehicle = vehicles.get(timer.tag) else return 1
  if vehicle.stays.is_quiet(timer.wait.last, timer.until.micros() + 1) { 1 } else { 2 }
}

spec fn firings_left(vehicles: Map<Name, Vehicle>, timers: [Timer]) -> Int {
  opaque

  claim result >= 0

  timers.sum(timer => firings(vehicles, timer))
}

proof fn timer_is_put_off(
  was: Assembler,
  left: [Timer],
  timers: [Timer],
  timer: Timer,
  until: Moment,
) {
  spec later = Timer { ..timer, until }

  require is_permutation(left + [timer], was.timers.items()), is_permutation(timers, left + [later])
  require firings(was.vehicles, later) < firings(was.vehicles, timer), was.vehicles.has(timer.tag)

  claim are_watched(was.vehicles, was.roads, timers)
  claim firings_left(was.vehicles, timers) < firings_left(was.vehicles, was.timers.items())

  earlier = was.timers.items()
  timeline.more_waits_keep_watch(
    was.vehicles[timer.tag].timeline,
    was.roads,
    waits_of(earlier, timer.tag),
    waits_of(timers, timer.tag),
  )
  others_stay_watched(was.vehicles, was.vehicles, was.roads, timer.tag, earlier, timers)
}

proof fn timer_is_spent(
  was: Assembler,
  vehicles: Map<Name, Vehicle>,
  timers: [Timer],
  spent: Timer,
) {
  spec tag = spent.tag

  require differ_only_at(was.vehicles, vehicles, tag), was.vehicles.has(tag), vehicles.has(tag)
  require timeline.is_spent(
    was.vehicles[tag].timeline,
    vehicles[tag].timeline,
    was.roads,
    spent.wait,
  )
  require identical(vehicles[tag].stays, was.vehicles[tag].stays)
  require is_permutation(timers + [spent], was.timers.items())

  claim are_watched(vehicles, was.roads, timers)
  claim firings_left(vehicles, timers) < firings_left(was.vehicles, was.timers.items())

  earlier = was.timers.items()
  permutation_sum(timers + [spent], earlier, it => firings(was.vehicles, it))
  prove every timer in timers { firings(vehicles, timer) == firings(was.vehicles, timer) }
  prove every timer in earlier { timer == spent or timers.has(timer) }
  timeline.spending_keeps_watch(
    was.vehicles[tag].timeline,
    vehicles[tag].timeline,
    was.roads,
    spent.wait,
    waits_of(earlier, tag),
    waits_of(timers, tag),
  )
  others_stay_watched(was.vehicles, vehicles, was.roads, tag, earlier, timers)
}

proof fn books_are_complete(office: Assembler) {
  require office.timers.items().is_empty()
  claim every trip: Trip { books.stands(office.issued, trip) == office.calls_for(trip) }
  claim every reading: Read {
    books.account_for(office.issued, reading) == office.has_passage(reading)
  }

  // With no timer left, every passage is issued.
  prove every reading: Read {
    not office.has_passage(reading) or is_listed(office.vehicles, reading)
  } by {
    if office.vehicles.get(reading.tag) is some(known) {
      timeline.more_waits_keep_watch(
        known.timeline,
        office.roads,
        waits_of(office.timers.items(), reading.tag),
        [],
      )
    }
  }

  prove every trip: Trip { books.stands(office.issued, trip) == office.calls_for(trip) } by {
    if office.vehicles.get(trip.tag) is some(known) {
      timeline.more_waits_keep_watch(
        known.timeline,
        office.roads,
        waits_of(office.timers.items(), trip.tag),
        [],
      )
      timeline.journeys_stand_at_last(known.timeline, office.roads, trip.passages)
    }
  }
}

proof fn timers_are_ordered() {
  claim every a: Timer, b: Timer { not (is_sooner(a, b) and is_sooner(b, a)) }
  claim every a: Timer, b: Timer, c: Timer {
    not is_sooner(a, c) or is_sooner(a, b) or is_sooner(b, c)
  }
}

spec fn Assembler.has_timer_due(self, now: Moment) -> Bool {
  @timers.peek() is some(timer) and now - timer.until > @lateness_limit
}

proof fn nothing_is_overdue(office: Assembler, now: Moment) {
  require not office.has_timer_due(now)
  claim office.is_up_to_date(now)

  // The first timer is the soonest, so if it isn't due, none is.
  heap_root_is_minimum(office.timers.items(), is_sooner)
  prove every trip: Trip, closing: Trip {
    if office.is_due(trip, closing, now) { books.stands(office.issued, trip) }
  } by {
    books_are_closed(office, now, trip, closing)
  }

  prove every trip: Trip, closing: Trip {
    if office.closes_books(closing, now) and books.stands(office.issued, trip) {
      not office.repeats_up_to(trip, closing)
    }
  } by {
    books_are_closed(office, now, closing, closing)
    prove holds(office.vehicles, trip)
  }
}

proof fn books_are_closed(office: Assembler, now: Moment, trip: Trip, closing: Trip) {
  spec limit_horizon = now.micros() - office.lateness_limit.micros()

  require every timer in office.timers.items() { timer.until.micros() >= limit_horizon }
  require office.is_due(trip, closing, now)

  claim books.stands(office.issued, trip)
  claim every reading: Passage, passage: Passage {
    if office.vehicles[trip.tag].timeline.is_set_aside(reading)
        and is_part_of(office.passages_of(trip.tag), reading, passage) {
      passage > closing.passages[closing.passages.size - 1]
    }
  }

  known = office.vehicles[trip.tag].timeline
  end = closing.passages[closing.passages.size - 1]
  prove every issued: Passage { not known.reaches_past(end, issued) } by {
    prove books.account_for(office.issued, books.read_at(trip.tag, issued))
      or not known.is_listed(issued)
  }

  // No timer up to there has been put off this far, since the repeats are over.
  repeats.quiet_lasts(office.reads_of(trip.tag), office.repeat_window, end, limit_horizon)
  waits = waits_of(office.timers.items(), trip.tag)
  prove every wait in waits { wait.last > end or wait.until.micros() >= limit_horizon }
  timeline.final_journeys_stand(
    known, office.roads, waits, limit_horizon, trip.passages, closing.passages,
  )
}

// A trip that's due before the clock moves on is still due afterward, and so it stands.
proof fn due_trips_are_issued(was: Assembler, office: Assembler, notices: [Notice], now: Moment) {
  require identical(office.roads, was.roads), office.lateness_limit == was.lateness_limit
  require office.repeat_window == was.repeat_window, office.knows_as_much_as(was)
  require office.issued == was.issued + notices, office.is_up_to_date(now)
  require every notice in notices { was.justifies(notice.change) }
  claim every trip: Trip, closing: Trip {
    if was.is_due(trip, closing, now) { books.stands(office.issued, trip) }
  } by {
    end = closing.passages[closing.passages.size - 1]
    prove every standing: Trip {
      if books.stands(office.issued, standing) and standing.tag == trip.tag {
        not trips.reaches_past(was.passages_of(trip.tag), standing.passages, end)
      }
    } by {
      books.only_notices_change_what_stands(was.issued, notices, standing)
      if not books.stands(was.issued, standing) {
        seen = was.passages_of(trip.tag)
        trips.journeys_end_apart(was.roads, seen, standing.passages, closing.passages)
      }
    }
  }
}

proof fn final_trip_stays_final(
  was: Assembler,
  office: Assembler,
  trip: Trip,
  then: Moment,
  now: Moment,
) {
  require identical(office.roads, was.roads), office.lateness_limit == was.lateness_limit
  require office.repeat_window == was.repeat_window, office.knows_as_much_as(was)
  require was.is_final(trip, then), then <= now
  claim office.is_final(trip, now)
}

proof fn admitted_vehicle_is_booked(was: Assembler, vehicles: Map<Name, Vehicle>, tag: Name) {
  require differ_only_at(was.vehicles, vehicles, tag), not was.vehicles.has(tag), vehicles.has(tag)

  spec list = vehicles[tag].timeline.books(tag)
  spec notices = was.issued + books.opening(list)

  claim books.are_sound(notices) and books_agree(notices, vehicles)
  claim reads_agree(notices, vehicles)

  timeline.books_list_what_stands(vehicles[tag].timeline, tag)
  books.opening_adds_its_trips(was.issued, list)

  prove every reading: Read {
    if is_listed(vehicles, reading) { books.account_for(notices, reading) }
  } by {
    if reading.tag == tag {
      if list.first_where(trip => books.has_read(trip, reading)) is some(trip) {
        prove books.stands(notices, trip)
      }
    } else {
      prove is_listed(was.vehicles, reading) and books.account_for(was.issued, reading)
    }
  }
}

proof fn admitted_vehicle_is_watched(
  was: Assembler,
  vehicles: Map<Name, Vehicle>,
  timers: [Timer],
  tag: Name,
  added: [Wait],
) {
  require differ_only_at(was.vehicles, vehicles, tag), vehicles.has(tag)
  require vehicles[tag].timeline.is_watched_by(was.roads, added)
  require are_added(was.timers.items(), timers, tag, added)
  claim are_watched(vehicles, was.roads, timers)

  prove every wait in added { waits_of(timers, tag).has(wait) } by {
    prove timers.has(Timer { tag, wait, until: wait.until })
  }

  others_stay_watched(was.vehicles, vehicles, was.roads, tag, was.timers.items(), timers)
}

proof fn forgettable_trip_is_beyond_amendment(office: Assembler, trip: Trip, end: Int) {
  require office.vehicles.has(trip.tag), office.calls_for(trip)

  spec vehicle = office.vehicles[trip.tag]
  spec passages = vehicle.timeline.passages

  require 0 < end <= passages.size, any passage in trip.passages { passages[..end].has(passage) }
  require office.now is some(now)
    and office.cutoff is some(cutoff)
    and vehicle.timeline.is_forgettable_up_to(
      office.roads,
      vehicle.stays,
      end,
      (now - cutoff).micros(),
    )

  claim books.stands(office.issued, trip) and office.is_beyond_amendment(trip)
  claim every passage in trip.passages { passages[..end].has(passage) }

  if office.now is some(now) and office.cutoff is some(cutoff) {
    cutoff_horizon = (now - cutoff).micros()
    timeline.forgettable_journey_stands(
      vehicle.timeline, office.roads, vehicle.stays, end, cutoff_horizon, trip.passages,
    )
  }
}
