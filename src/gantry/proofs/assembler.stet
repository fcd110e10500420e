// Lemmas that carry what's proved of one timeline over to the whole assembler.
part of assembler

// Whether a tag's timeline shows this trip to be standing.
spec fn holds(vehicles: Map<Name, Vehicle>, trip: Trip) -> Bool {
  trip.has_own_id()
    and vehicles.get(trip.tag) is some(vehicle)
    and vehicle.timeline.holds(trip.passages)
}

// Whether the trips that stand by the notices are the ones that the timelines show.
spec fn books_agree(notices: [Notice], vehicles: Map<Name, Vehicle>) -> Bool {
  opaque
  every trip: Trip { books.stands(notices, trip) == holds(vehicles, trip) }
}

spec fn is_issued(vehicles: Map<Name, Vehicle>, reading: Read) -> Bool {
  vehicles.get(reading.tag) is some(vehicle)
    and vehicle.timeline.is_issued(Passage { time: reading.time, gantry: reading.gantry })
}

// Whether the reads that the notices account for are the ones that the timelines show as issued.
spec fn reads_agree(notices: [Notice], vehicles: Map<Name, Vehicle>) -> Bool {
  opaque
  every reading: Read {
    books.account_for(notices, reading) == is_issued(vehicles, reading)
  }
}

// Whether two sets of timelines are the same for every other tag.
spec fn differ_only_at(a: Map<Name, Vehicle>, b: Map<Name, Vehicle>, tag: Name) -> Bool {
  every other: Name { other == tag or identical(a.get(other), b.get(other)) }
}

proof fn revision_is_booked(
  earlier: [Notice],
  notice: Notice,
  before: Map<Name, Vehicle>,
  after: Map<Name, Vehicle>,
  tag: Name,
  revision: Revision,
) {
  require books_agree(earlier, before), differ_only_at(before, after, tag)
  require before.has(tag),
    after.has(tag),
    revision.turns(before[tag].timeline, after[tag].timeline, tag)
  require is_change_for(notice.change, revision)
  claim books_agree(earlier + [notice], after) and books.fits(earlier, notice.change)

  prove every trip: Trip { books.stands(earlier + [notice], trip) == holds(after, trip) } by {
    prove (earlier + [notice])[..earlier.size] == earlier
    prove books.stands(earlier, trip) == holds(before, trip)
    if trip.tag == tag and trip.has_own_id() {
      listed_by_passages(revision.trips, trip)
      listed_by_passages(revision.replaces, trip)
    }
  }

  prove every standing: Trip {
    if books.stands(earlier, standing)
        and any trip in revision.trips { books.share_a_read(standing, trip) } {
      revision.replaces.has(standing)
    }
  } by {
    prove holds(before, standing) and standing.tag == tag
    listed_by_passages(revision.replaces, standing)
  }

  prove every trip in revision.replaces { books.stands(earlier, trip) }
}

// A tag and its passages make only one trip.
proof fn listed_by_passages(list: [Trip], trip: Trip) {
  require trip.has_own_id(), every listed in list { listed.tag == trip.tag and listed.has_own_id() }
  claim list.has(trip) == timeline.lists(list, trip.passages)
}

spec fn is_change_for(change: Change, revision: Revision) -> Bool {
  books.issued_by(change) == revision.trips
    and books.replaced_by(change) == revision.replaces
    and (change is :final(_)) == revision.replaces.is_empty()
}

proof fn reads_are_booked(
  earlier: [Notice],
  notice: Notice,
  before: Map<Name, Vehicle>,
  after: Map<Name, Vehicle>,
  tag: Name,
) {
  spec issued = books.issued_by(notice.change)

  require reads_agree(earlier, before), books.fits(earlier, notice.change)
  require differ_only_at(before, after, tag), before.has(tag), after.has(tag)
  require every trip in issued { trip.tag == tag }
  require every passage: Passage {
    after[tag].timeline.is_issued(passage)
      == (before[tag].timeline.is_issued(passage) or timeline.covers(issued, passage))
  }

  claim reads_agree(earlier + [notice], after)

  prove every reading: Read {
    books.account_for(earlier + [notice], reading) == is_issued(after, reading)
  } by {
    books.no_read_is_dropped(earlier, notice, reading)
  }
}

spec fn waits_of(timers: [Timer], tag: Name) -> [Wait] {
  opaque

  claim every wait: Wait {
    result.has(wait) == any timer in timers { timer.tag == tag and timer.wait == wait }
  }

  timers.filter(timer => timer.tag == tag).map(timer => timer.wait)
}

// Whether every read that isn't issued has a timer that will issue it.
spec fn are_watched(vehicles: Map<Name, Vehicle>, roads: Roads, timers: [Timer]) -> Bool {
  opaque
  every tag, vehicle in vehicles { vehicle.timeline.is_watched_by(roads, waits_of(timers, tag)) }
}

// One tag's timeline and timers can change without harm to the others.
proof fn others_stay_watched(
  before: Map<Name, Vehicle>,
  after: Map<Name, Vehicle>,
  roads: Roads,
  tag: Name,
  earlier: [Timer],
  timers: [Timer],
) {
  require are_watched(before, roads, earlier), differ_only_at(before, after, tag)
  require every timer in earlier { timer.tag == tag or timers.has(timer) }
  require after.has(tag), after[tag].timeline.is_watched_by(roads, waits_of(timers, tag))
  claim are_watched(after, roads, timers)

  prove every other, kept in after {
    kept.timeline.is_watched_by(roads, waits_of(timers, other))
  } by {
    if other != tag {
      timeline.more_waits_keep_watch(
        kept.timeline,
        roads,
        waits_of(earlier, other),
        waits_of(timers, other),
      )
    }
  }
}

proof fn timer_is_spent(
  was: Assembler,
  vehicles: Map<Name, Vehicle>,
  timers: [Timer],
  spent: Timer,
) {
  spec tag = spent.tag

  require differ_only_at(was.vehicles, vehicles, tag), was.vehicles.has(tag), vehicles.has(tag)
  require timeline.is_spent(
    was.vehicles[tag].timeline,
    vehicles[tag].timeline,
    was.roads,
    spent.wait,
  )
  require every timer in was.timers.items() { timer == spent or timers.has(timer) }

  claim are_watched(vehicles, was.roads, timers)

  earlier = was.timers.items()
  timeline.spending_keeps_watch(
    was.vehicles[tag].timeline,
    vehicles[tag].timeline,
    was.roads,
    spent.wait,
    waits_of(earlier, tag),
    waits_of(timers, tag),
  )
  others_stay_watched(was.vehicles, vehicles, was.roads, tag, earlier, timers)
}

proof fn books_are_complete(office: Assembler) {
  require office.timers.items().is_empty()
  claim every trip: Trip { books.stands(office.issued, trip) == office.calls_for(trip) }
  claim every reading: Read {
    books.account_for(office.issued, reading) == office.has_seen(reading)
  }

  // With no timer left, every read is issued.
  prove every reading: Read {
    is_issued(office.vehicles, reading) == office.has_seen(reading)
  }

  prove every trip: Trip { books.stands(office.issued, trip) == office.calls_for(trip) } by {
    if office.vehicles.get(trip.tag) is some(known) {
      timeline.more_waits_keep_watch(
        known.timeline,
        office.roads,
        waits_of(office.timers.items(), trip.tag),
        [],
      )
      timeline.journeys_stand_at_last(known.timeline, office.roads, trip.passages)
    }
  }
}

proof fn timers_are_ordered() {
  claim every a: Timer, b: Timer { not (is_sooner(a, b) and is_sooner(b, a)) }
  claim every a: Timer, b: Timer, c: Timer {
    not is_sooner(a, c) or is_sooner(a, b) or is_sooner(b, c)
  }
}

spec fn Assembler.has_timer_due(self, now: Moment) -> Bool {
  @timers.peek() is some(timer) and now - timer.until > @lateness_limit
}

proof fn nothing_is_overdue(office: Assembler, now: Moment) {
  require not office.has_timer_due(now)
  claim office.is_up_to_date(now)

  // The first timer is the soonest, so if it isn't due, none is.
  heap_root_is_minimum(office.timers.items(), is_sooner)
  prove every trip: Trip, closing: Trip {
    if office.is_due(trip, closing, now) { books.stands(office.issued, trip) }
  } by {
    due_trip_stands(office, now, trip, closing)
  }
}

proof fn due_trip_stands(office: Assembler, now: Moment, trip: Trip, closing: Trip) {
  spec horizon = now.micros() - office.lateness_limit.micros()

  require every timer in office.timers.items() { timer.until.micros() >= horizon }
  require office.is_due(trip, closing, now)

  claim books.stands(office.issued, trip)

  known = office.vehicles[trip.tag].timeline
  end = closing.passages[closing.passages.size - 1]
  prove every issued: Passage { not known.reaches_past(end, issued) } by {
    reading = Read { tag: trip.tag, gantry: issued.gantry, time: issued.time }
    prove books.account_for(office.issued, reading) == known.is_issued(issued)
  }

  waits = waits_of(office.timers.items(), trip.tag)
  timeline.final_journeys_stand(
    known, office.roads, waits, horizon, trip.passages, closing.passages,
  )
}

// A trip that's due before the clock moves on is still due afterward, and so it stands.
proof fn due_trips_are_issued(was: Assembler, office: Assembler, notices: [Notice], now: Moment) {
  require identical(office.roads, was.roads), office.lateness_limit == was.lateness_limit
  require every tag: Name { office.passages_of(tag) == was.passages_of(tag) }
  require office.issued == was.issued + notices, office.is_up_to_date(now)
  require every notice in notices { was.justifies(notice.change) }
  claim every trip: Trip, closing: Trip {
    if was.is_due(trip, closing, now) { books.stands(office.issued, trip) }
  } by {
    end = closing.passages[closing.passages.size - 1]
    prove every standing: Trip {
      if books.stands(office.issued, standing) and standing.tag == trip.tag {
        not trips.reaches_past(standing.passages, end)
      }
    } by {
      books.only_notices_change_what_stands(was.issued, notices, standing)
      if not books.stands(was.issued, standing) {
        seen = was.passages_of(trip.tag)
        trips.journeys_end_apart(was.roads, seen, standing.passages, closing.passages)
      }
    }
  }
}

proof fn final_trip_is_kept(
  was: Assembler,
  office: Assembler,
  reading: Read,
  arrived: Moment,
  trip: Trip,
  then: Moment,
) {
  require identical(office.roads, was.roads), office.lateness_limit == was.lateness_limit
  require every other: Read {
    office.has_seen(other) == (other == reading or was.has_seen(other))
  }

  require was.is_final(trip, then), then <= arrived
  require reading.tag != trip.tag or arrived - reading.time <= was.lateness_limit
  claim office.is_final(trip, arrived)

  limit = was.lateness_limit.micros()
  trips.final_stays_final(
    was.roads,
    was.passages_of(trip.tag),
    office.passages_of(trip.tag),
    trip.passages,
    then.micros() - limit,
    arrived.micros() - limit,
  )
}
