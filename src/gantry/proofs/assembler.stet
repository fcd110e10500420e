// Lemmas that carry what's proved of one timeline over to the whole assembler.
part of assembler

// Whether a tag's timeline shows this trip to be standing.
spec fn holds(timelines: Map<Name, Timeline>, trip: Trip) -> Bool {
  trip.has_own_id() and timelines.get(trip.tag) is some(timeline) and timeline.holds(trip.passages)
}

// Whether the trips that stand by the notices are the ones that the timelines show.
spec fn books_agree(notices: [Notice], timelines: Map<Name, Timeline>) -> Bool {
  opaque
  every trip: Trip { books.stands(notices, trip) == holds(timelines, trip) }
}

// Whether two sets of timelines are the same for every other tag.
spec fn differ_only_at(a: Map<Name, Timeline>, b: Map<Name, Timeline>, tag: Name) -> Bool {
  every other: Name { other == tag or identical(a.get(other), b.get(other)) }
}

proof fn revision_is_booked(
  earlier: [Notice],
  notice: Notice,
  before: Map<Name, Timeline>,
  after: Map<Name, Timeline>,
  tag: Name,
  revision: Revision,
) {
  require books_agree(earlier, before), differ_only_at(before, after, tag)
  require before.has(tag), after.has(tag), revision.turns(before[tag], after[tag], tag)
  require is_change_for(notice.change, revision)
  claim books_agree(earlier + [notice], after) and books.fits(earlier, notice.change)

  prove every trip: Trip { books.stands(earlier + [notice], trip) == holds(after, trip) } by {
    prove (earlier + [notice])[..earlier.size] == earlier
    prove books.stands(earlier, trip) == holds(before, trip)
    if trip.tag == tag and trip.has_own_id() {
      listed_by_passages(revision.trips, trip)
      listed_by_passages(revision.replaces, trip)
    }
  }

  prove every standing: Trip {
    if books.stands(earlier, standing)
        and any trip in revision.trips { books.share_a_read(standing, trip) } {
      revision.replaces.has(standing)
    }
  } by {
    prove holds(before, standing) and standing.tag == tag
    listed_by_passages(revision.replaces, standing)
  }

  prove every trip in revision.replaces { books.stands(earlier, trip) }
}

// A tag and its passages make only one trip.
proof fn listed_by_passages(list: [Trip], trip: Trip) {
  require trip.has_own_id(), every listed in list { listed.tag == trip.tag and listed.has_own_id() }
  claim list.has(trip) == timeline.lists(list, trip.passages)
}

spec fn is_change_for(change: Change, revision: Revision) -> Bool {
  books.issued_by(change) == revision.trips
    and books.replaced_by(change) == revision.replaces
    and (change is :final(_)) == revision.replaces.is_empty()
}
