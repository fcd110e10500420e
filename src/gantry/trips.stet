// Groups one vehicle's passages into trips, and gives each trip its identifier.
import codec
import sha256
import ./roads { Name, Passage, Roads }

// An identifier is this many bytes of a SHA-256 hash, in hex.
const id_bytes = 16

// A vehicle's consecutive passages, in order. The id depends on the tag and the passages alone.
pub data Trip { id: Text, tag: Name, passages: List<Passage> }

pub fn Trip.new(tag: Name, take passages: List<Passage>) -> Trip {
  claim result.tag == tag and result.passages == old passages

  Trip { id: trip_id(tag, passages), tag, passages }
}

// Whether this is a lone read that joins nothing, and so shows no drive.
pub fn Trip.is_unmatched(self) -> Bool { @passages.size == 1 }

// Billing keeps these ids, so what's hashed must never change. Each name follows its size, so that
// no two trips have the same text.
fn trip_id(tag: Str, passages: [Passage]) -> Text {
  var text = "{tag.size}:{tag}"
  for passage in passages {
    text.add(" {passage.time.micros()} {passage.gantry.size}:{passage.gantry}")
  }

  codec.hex(sha256.sha256(text)[..id_bytes])
}

// Whether there's a passage, and the vehicle could have driven from each one to the next.
pub spec fn is_feasible(roads: Roads, passages: [Passage]) -> Bool {
  passages.size > 0
    and every i in 1..passages.size { roads.can_drive(passages[i - 1], passages[i]) }
}

spec fn could_join(roads: Roads, earlier: Trip, later: Trip) -> Bool {
  earlier.passages.last() is some(from)
    and later.passages.first() is some(to)
    and roads.can_drive(from, to)
}

// Cuts a vehicle's sorted passages wherever it couldn't have driven from one to the next.
pub fn group(roads: Roads, tag: Name, passages: [Passage]) -> List<Trip> {
  claim every trip in result { trip.tag == tag and is_feasible(roads, trip.passages) }

  // Each passage is used once.
  claim result.flat_map(trip => trip.passages) == passages

  // A journey is never cut where it could have gone on.
  claim every i in 1..result.size { not could_join(roads, result[i - 1], result[i]) }

  var trips = List<Trip>(), start = 0
  for i, passage in passages {
    invariant trips.flat_map(trip => trip.passages) == passages[..start]

    if passages.get(i + 1) is some(next) and roads.can_drive(passage, next) { continue }
    trips.push(Trip(tag, passages[start..=i]))
    start = i + 1
  }

  trips
}
