// What a billing office holds if it applies every notice in order. These are the words for the
// assembler's claims about its notices. Apart from `moves_reads`, they look at the notices alone.
// None is built.
import ./assembler { Change, Notice, Read }
import ./names { Name }
import ./repeats { is_part_of }
import ./roads { Passage }
import ./trips { Trip, are_apart }

pub spec fn issued_by(change: Change) -> [Trip] {
  match change {
    :final(trip) => [trip]
    :amendment(revision) => revision.trips
    :too_late(_) => []
  }
}

pub spec fn replaced_by(change: Change) -> [Trip] {
  match change {
    :final(_) | :too_late(_) => []
    :amendment(revision) => revision.replaces
  }
}

// Whether a trip, with this very id, has been issued and not since replaced.
pub spec fn stands(notices: [Notice], trip: Trip) -> Bool {
  last = notices.last() else return false
  issued_by(last.change).has(trip)
    or (stands(notices[..notices.size - 1], trip) and not replaced_by(last.change).has(trip))
}

pub spec fn is_replaced_in(notices: [Notice], trip: Trip) -> Bool {
  any notice in notices { replaced_by(notice.change).has(trip) }
}

pub spec fn read_at(tag: Name, passage: Passage) -> Read {
  Read { tag, gantry: passage.gantry, time: passage.time }
}

pub spec fn has_read(trip: Trip, reading: Read) -> Bool {
  trip.tag == reading.tag
    and trip.passages.has(Passage { time: reading.time, gantry: reading.gantry })
}

// Whether a read is listed in a standing trip, or stands as unmatched.
pub spec fn account_for(notices: [Notice], reading: Read) -> Bool {
  any trip: Trip { stands(notices, trip) and has_read(trip, reading) }
}

pub spec fn share_a_read(a: Trip, b: Trip) -> Bool {
  a.tag == b.tag and any passage in a.passages { b.passages.has(passage) }
}

// Whether a change can be applied to the books that the `earlier` notices left.
pub spec fn fits(earlier: [Notice], change: Change) -> Bool {
  opaque
  issued = issued_by(change)
  replaced = replaced_by(change)

  // An amendment names at least one trip, and only trips that stand. Nothing is listed twice.
  names_standing_trips = (change is not :amendment(_) or not replaced.is_empty())
    and (every trip in replaced { stands(earlier, trip) })
    and are_apart(replaced)
    and are_apart(issued)

  // A read is issued again only by an amendment that names the trip that it was in.
  charges_once = every standing: Trip {
    if stands(earlier, standing) and any trip in issued { share_a_read(standing, trip) } {
      replaced.has(standing)
    }
  }

  names_standing_trips and charges_once
}

// Whether a notice leaves each read of a tag on the books, and on them once. A repeat counts as
// part of its passage, so this needs the tag's `passages` as they are at the time.
pub spec fn moves_reads(earlier: [Notice], notice: Notice, tag: Name, passages: [Passage]) -> Bool {
  opaque
  replaced = replaced_by(notice.change)

  // A passage is issued only by a notice that names every standing trip with a read of it.
  charges_once = every standing: Trip, reading: Passage, passage: Passage {
    if stands(earlier, standing)
        and standing.tag == tag
        and standing.passages.has(reading)
        and is_part_of(passages, reading, passage)
        and any trip in issued_by(notice.change) {
          trip.tag == tag and trip.passages.has(passage)
        } {
      replaced.has(standing)
    }
  }

  // Each read of a replaced trip is part of a passage that stands afterward.
  loses_nothing = every gone in replaced {
    gone.tag != tag or every reading in gone.passages {
      any passage in passages {
        is_part_of(passages, reading, passage)
          and account_for(earlier + [notice], read_at(tag, passage))
      }
    }
  }

  charges_once and loses_nothing
}

// Whether each notice fits the ones before it.
pub spec fn are_sound(notices: [Notice]) -> Bool {
  last = notices.last() else return true
  earlier = notices[..notices.size - 1]
  are_sound(earlier) and fits(earlier, last.change)
}

// No read is ever in two standing trips.
pub proof fn nobody_is_charged_twice(notices: [Notice], a: Trip, b: Trip) {
  require are_sound(notices), stands(notices, a), stands(notices, b), share_a_read(a, b)
  claim a == b

  earlier = notices[..notices.size - 1]
  if stands(earlier, a) and stands(earlier, b) { nobody_is_charged_twice(earlier, a, b) }
}

// A notice accounts for the reads that it issues, and takes none off the books that it doesn't
// name.
pub proof fn no_read_is_dropped(earlier: [Notice], notice: Notice, reading: Read) {
  claim if (any trip in issued_by(notice.change) { has_read(trip, reading) })
      or (account_for(earlier, reading)
        and not any trip in replaced_by(notice.change) { has_read(trip, reading) }) {
    account_for(earlier + [notice], reading)
  }
}

// A trip starts to stand only when a notice issues it, and stops only when one replaces it.
pub proof fn only_notices_change_what_stands(earlier: [Notice], later: [Notice], trip: Trip) {
  claim if stands(earlier + later, trip) and not stands(earlier, trip) {
    any notice in later { issued_by(notice.change).has(trip) }
  }

  claim if stands(earlier, trip) and not stands(earlier + later, trip) {
    is_replaced_in(later, trip)
  }

  if not later.is_empty() {
    rest = later[..later.size - 1]
    only_notices_change_what_stands(earlier, rest, trip)
  }
}

// The notices that a resumed assembler's books open with: one for each trip that was standing.
pub spec fn opening(list: [Trip]) -> [Notice] {
  last = list.last() else return []
  opening(list[..list.size - 1]) + [Notice { at: Moment.epoch(), change: :final(last) }]
}

pub proof fn opening_adds_its_trips(earlier: [Notice], list: [Trip]) {
  require are_sound(earlier), are_apart(list)
  require every standing: Trip {
    not stands(earlier, standing) or every trip in list { trip.tag != standing.tag }
  }

  claim are_sound(earlier + opening(list))
  claim every trip: Trip {
    stands(earlier + opening(list), trip) == (stands(earlier, trip) or list.has(trip))
  }

  if list.last() is some(last) {
    rest = list[..list.size - 1]
    opening_adds_its_trips(earlier, rest)
    before = earlier + opening(rest)
    notice = Notice { at: Moment.epoch(), change: :final(last) }
    prove fits(before, notice.change)
  }
}
