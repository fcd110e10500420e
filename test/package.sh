#!/bin/sh
# Adds the library to another project, as a billing system would, and calls it from there.
set -eu

project=$(cd "$(dirname "$0")/.." && pwd)
mkdir -p billing/src
cd billing
head -n 1 "$project/package.stet" > package.stet
stet add "$project" toll/gantry

cat > src/main.stet <<'END'
import toll/gantry {
  Assembler, BadLink, Cutoff, DamagedState, Link, Notice, OtherSettings, OutOfTurn, Read,
  RepeatWindow, Roads, Trip,
}

fn minute(count: Int) -> Moment { Moment.epoch() + count * 1m }

fn route(trip: Trip) -> Text {
  gantries = trip.passages.map(passage => passage.gantry).join("")
  if trip.is_unmatched() { "{gantries}?" } else { gantries }
}

fn show(notices: [Notice]) {
  for notice in notices {
    Console.print(match notice.change {
      :final(trip) => route(trip)
      :amendment(revision) =>
        "{revision.replaces.map(route).join("+")}>{revision.trips.map(route).join("+")}"
      :too_late(reading) => "{reading.gantry} is too late"
    })
  }
}

fn main() {
  link = Link { from: "A", to: "B", shortest: 1m, longest: 5m }
  _ = Roads([Link { ..link, shortest: 6m }]) catch BadLink(bad) { Console.print(bad.problem.name) }

  window: RepeatWindow = 2s
  cutoff: Cutoff = 1h
  var office = Assembler(Roads([link]), lateness_limit: 10m, repeat_window: window, cutoff: cutoff)
  show(office.receive(Read { tag: "car", gantry: "A", time: minute(0) }, minute(0)))
  show(office.advance(minute(60)))

  state = office.save()
  _ = Assembler.resume(state[1..], Roads([link]), 10m) catch DamagedState(_) {
    Console.print("damaged")
  }

  _ = Assembler.resume(state, Roads([link]), 10m, window) catch OtherSettings(other) {
    Console.print(other.differing[0].name)
  }

  office = Assembler.resume(state, Roads([link]), 10m, window, cutoff)
  late = Read { tag: "car", gantry: "B", time: minute(2) }
  _ = office.receive(late, minute(59)) catch OutOfTurn(_) { Console.print("out of turn") }
  show(office.receive(late, minute(61)))
  show(office.receive(Read { ..late, time: late.time + 1s }, minute(62)))
  show(office.receive(late, minute(63)))

  office = Assembler.resume(office.save(), Roads([link]), 10m, window, 3h, change_cutoff: true)
  show(office.receive(Read { ..late, gantry: "X", time: minute(3) }, minute(180)))
  show(office.finish())
}
END

stet run > out
printf '%s\n' reversed_times 'A?' damaged cutoff 'out of turn' 'A?>AB' 'B is too late' 'X?' |
  diff - out
