// Groups one vehicle's passages into trips, and gives each trip its identifier.
part proofs/trips

import codec
import sha256
import ./names { Name }
import ./repeats { is_part_of }
import ./roads { Passage, Roads }

// An identifier is this many bytes of a SHA-256 hash, in hex.
const id_bytes = 16

// A vehicle's consecutive passages, in order. The id depends on the tag and the passages alone.
pub data Trip { id: Text, tag: Name, passages: List<Passage> }

pub fn Trip.new(tag: Name, take passages: List<Passage>) -> Trip {
  claim result.tag == tag and result.passages == old passages and result.has_own_id()

  Trip { id: trip_id(tag, passages), tag, passages }
}

// Whether the id is the one for this tag and these passages.
pub spec fn Trip.has_own_id(self) -> Bool {
  opaque
  @id == trip_id(@tag, @passages)
}

// What `new` returns, for the claims.
pub spec fn trip_of(tag: Name, passages: List<Passage>) -> Trip {
  opaque

  claim result.tag == tag and result.passages == passages and result.has_own_id()

  Trip { id: trip_id(tag, passages), tag, passages }
}

// Whether this is a lone read that joins nothing, and so shows no drive.
pub fn Trip.is_unmatched(self) -> Bool { @passages.size == 1 }

// Billing keeps these ids, so what's hashed must never change. Each name follows its size, so that
// no two trips have the same text.
fn trip_id(tag: Str, passages: [Passage]) -> Text {
  claim never panics
  claim terminates

  var text = "{tag.size}:{tag}"
  for passage in passages {
    text.add(" {passage.time.micros()} {passage.gantry.size}:{passage.gantry}")
  }

  codec.hex(sha256.sha256(text)[..id_bytes])
}

// Whether there's a passage, and the vehicle could have driven from each one to the next.
pub spec fn is_feasible(roads: Roads, passages: [Passage]) -> Bool {
  passages.size > 0
    and every i in 1..passages.size { roads.can_drive(passages[i - 1], passages[i]) }
}

spec fn could_join(roads: Roads, earlier: Trip, later: Trip) -> Bool {
  earlier.passages.last() is some(from)
    and later.passages.first() is some(to)
    and roads.can_drive(from, to)
}

pub spec fn is_ascending(passages: [Passage]) -> Bool {
  every i in 0..passages.size {
    every j in 0..i { passages[j] < passages[i] }
  }
}

// Whether a vehicle could have made a drive, and wasn't seen anywhere else on the way.
pub spec fn joins(roads: Roads, seen: [Passage], from: Passage, to: Passage) -> Bool {
  roads.can_drive(from, to) and not any other in seen { from < other < to }
}

// The rule for grouping. `seen` is all of a vehicle's passages, in any order and with any repeats.
// A *journey* is a drivable series of them that steps over none, and that no other one joins.
pub spec fn is_journey(roads: Roads, seen: [Passage], journey: [Passage]) -> Bool {
  opaque
  if not (is_feasible(roads, journey) and is_ascending(journey)) { return false }
  first = journey[0]
  last = journey[journey.size - 1]
  (every passage in journey { seen.has(passage) }) and every other in seen {
    (if first <= other <= last { journey.has(other) } else { true })
      and not joins(roads, seen, other, first)
      and not joins(roads, seen, last, other)
  }
}

// The rule for finality. A journey is *final* if no read at or after `horizon`, in microseconds,
// would alter it. Even a lone read waits until the horizon has passed its own time.
pub spec fn is_final(roads: Roads, seen: [Passage], journey: [Passage], horizon: Int) -> Bool {
  opaque
  last = journey.last() else return false
  is_journey(roads, seen, journey) and last.time.micros() < horizon and every new: Passage {
    if new.time.micros() >= horizon { is_journey(roads, seen + [new], journey) }
  }
}

// Whether a trip has a read that's part of `end` or an earlier passage, and goes on as far as a
// later one.
pub spec fn reaches_past(seen: [Passage], trip: [Passage], end: Passage) -> Bool {
  last = trip.last() else return false
  (any later in seen { end < later <= last }) and any reading in trip {
    any passage in seen { passage <= end and is_part_of(seen, reading, passage) }
  }
}

// Whether no passage is in two of the trips, and so no trip is listed twice.
pub spec fn are_apart(list: [Trip]) -> Bool {
  every i in 0..list.size {
    every j in 0..i {
      every passage in list[j].passages { not list[i].passages.has(passage) }
    }
  }
}

// Cuts a vehicle's sorted passages wherever it couldn't have driven from one to the next.
pub fn group(roads: Roads, tag: Name, passages: [Passage]) -> List<Trip> {
  claim every trip in result { trip.tag == tag and is_feasible(roads, trip.passages) }

  // Each passage is used once.
  claim result.flat_map(trip => trip.passages) == passages

  // A journey is never cut where it could have gone on.
  claim every i in 1..result.size { not could_join(roads, result[i - 1], result[i]) }

  // The trips are the ones that the rule asks for.
  claim every trip in result { trip.has_own_id() }
  claim if is_ascending(passages) {
    every trip in result { is_journey(roads, passages, trip.passages) }
  }

  claim if is_ascending(passages) { are_apart(result) }

  var trips = List<Trip>(), start = 0
  for i, passage in passages {
    invariant trips.flat_map(trip => trip.passages) == passages[..start]
    invariant start <= i and (i < passages.size or start == i)
    invariant not drives_to(roads, passages, start)
    invariant every j in (start + 1)..=i { drives_to(roads, passages, j) }

    if passages.get(i + 1) is some(next) and roads.can_drive(passage, next) { continue }
    proof run_is_journey(roads, passages, start, i + 1)
    trips.push(Trip(tag, passages[start..=i]))
    start = i + 1
  }

  trips
}
