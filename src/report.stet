// Writes each notice as one line of JSON.
import json { Json }
import ./gantry/assembler { Notice }
import ./gantry/roads { Passage }
import ./gantry/trips { Trip }

type Line = trip(Issued) | unmatched(Issued) | amendment(Amended) | too_late(TurnedAway)

Line is Json { tag = :member("type") }

data Issued { at: Moment, tag: Text, id: Text, passages: List<Passage> }

data Amended {
  at: Moment,
  tag: Text,
  replaces: List<Text>,
  trips: List<Part>,
  unmatched: List<Part>,
}

data TurnedAway { at: Moment, tag: Text, gantry: Text, time: Moment }

data Part { id: Text, passages: List<Passage> }

fn part(trip: Trip) -> Part { Part { id: trip.id, passages: trip.passages } }

pub fn line(notice: Notice) -> Text {
  at = notice.at
  content: Line = match notice.change {
    :final(trip) => {
      issued = Issued { at, tag: trip.tag, id: trip.id, passages: trip.passages }
      if trip.is_unmatched() { :unmatched(issued) } else { :trip(issued) }
    }
    :amendment(revision) => :amendment(Amended {
      at,
      tag: revision.replaces[0].tag,
      replaces: revision.replaces.map(trip => trip.id),
      trips: revision.trips.filter(trip => not trip.is_unmatched()).map(part),
      unmatched: revision.trips.filter(trip => trip.is_unmatched()).map(part),
    })
    :too_late(reading) =>
      :too_late(TurnedAway { at, tag: reading.tag, gantry: reading.gantry, time: reading.time })
  }

  json.encode(content) + "\n"
}
