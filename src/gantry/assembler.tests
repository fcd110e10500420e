import random
import ./samples { highway, second }

fn start() -> Assembler { Assembler(highway(), lateness_limit: 1000s) }

fn route(trip: Trip) -> Text { trip.passages.map(passage => passage.gantry).join("") }

// Shows a final trip as "ABC", an amendment as "AB+D>ABCD", and a read that's too late as "C!".
fn summary(notices: [Notice]) -> Text {
  notices
    .map(notice => match notice.change {
      :final(trip) => route(trip)
      :amendment(revision) =>
        "{revision.replaces.map(route).join("+")}>{revision.trips.map(route).join("+")}"
      :too_late(reading) => "{reading.gantry}!"
    })
    .join(" ")
}

fn Assembler.see(edit self, gantry: Name, time: Int, arrived: Int, tag: Name = "car") -> Text {
  summary(@receive(Read { tag, gantry, time: second(time) }, second(arrived)))
}

test "reads that are out of order and repeated make one trip" {
  var assembler = start()
  for (gantry, time) in [("C", 200), ("A", 0), ("C", 200), ("B", 100), ("A", 0)] {
    expect assembler.see(gantry, time, arrived: 300) == ""
  }

  expect summary(assembler.finish()) == "ABC"
}

test "different tags never join" {
  var assembler = start()
  expect assembler.see("A", 0, arrived: 0, tag: "van") == ""
  expect assembler.see("B", 100, arrived: 100) == ""
  expect summary(assembler.finish()) == "A B"
}

test "a trip is final just after the last instant at which a read could extend it" {
  var assembler = start()
  expect assembler.see("C", 0, arrived: 0) + assembler.see("D", 100, arrived: 100) == ""
  expect assembler.advance(second(1400)).is_empty()
  notices = assembler.advance(second(1400) + 1us)
  expect summary(notices) == "CD" and notices[0].at == second(1400)
  expect assembler.finish().is_empty()
}

test "a read that's exactly at the limit still counts" {
  var assembler = start()
  expect assembler.see("D", 100, arrived: 100) + assembler.see("E", 400, arrived: 1400) == ""
  expect summary(assembler.finish()) == "DE"
}

test "a read that rules out every way onward makes a trip final sooner" {
  var assembler = start()
  expect assembler.see("A", 0, arrived: 0) + assembler.see("B", 100, arrived: 100) == ""
  expect assembler.see("E", 150, arrived: 1120) == "AB"
}

test "a duplicate adds nothing, however late it is" {
  var assembler = start()
  expect assembler.see("A", 0, arrived: 0) + assembler.see("B", 100, arrived: 100) == ""
  expect assembler.see("B", 100, arrived: 5000) == "AB"
  expect assembler.see("A", 0, arrived: 1_000_000_000) == ""
  expect assembler.finish().is_empty()
}

test "a read from a gantry whose clock is ahead waits for its own time" {
  var assembler = start()
  expect assembler.see("E", 9000, arrived: 0) + assembler.see("D", 8900, arrived: 9900) == ""
  expect summary(assembler.finish()) == "DE"
}

test "trips that become final together come in order of tag and time, however they arrived" (
  seed: u64,
) {
  var rng = random.new(seed), reads = List<(Name, Name)>()
  for tag in ["bus", "car", "van"] {
    for gantry in ["X", "Y", "Z"] { reads.push((tag, gantry)) }
  }

  var assembler = start(), shuffled = copy reads
  rng.shuffle(edit shuffled)
  for (tag, gantry) in shuffled { expect assembler.see(gantry, 0, arrived: 0, tag: tag) == "" }
  issued = assembler.finish().map(notice => match notice.change {
    :final(trip) => "{trip.tag} {route(trip)}"
    :amendment(_) => "amendment"
    :too_late(_) => "too late"
  })

  expect issued == reads.map(((tag, gantry)) => "{tag} {gantry}")
}

test "the clock never goes back" {
  var assembler = start()
  expect assembler.advance(second(50)).is_empty() and assembler.advance(second(10)).is_empty()
  expect assembler.see("A", 0, arrived: 49) fails OutOfTurn { .. }
  expect assembler.now == second(50)
  expect assembler.finish().is_empty()
}

// An assembler that has issued the trips AB and DE, with a gap for C.
fn with_two_trips() -> Assembler {
  var assembler = start()
  for (gantry, time) in [("A", 0), ("B", 100), ("D", 300), ("E", 400)] {
    expect assembler.see(gantry, time, arrived: time) == ""
  }

  expect summary(assembler.advance(second(5000))) == "AB DE"
  assembler
}

test "a very late read merges two trips in one amendment" {
  var assembler = with_two_trips()
  expect assembler.see("C", 200, arrived: 6000) == "AB+DE>ABCDE"
  expect assembler.see("C", 200, arrived: 7000) == ""
}

test "a very late read extends or splits a trip" {
  var assembler = with_two_trips()
  expect assembler.see("C", 290, arrived: 6000) == "AB>ABC"
  expect assembler.see("S", 50, arrived: 6000) == "ABC>A+S+BC"
}

test "a very late read that disturbs nothing amends nothing" {
  var assembler = with_two_trips()
  expect assembler.see("S", 200, arrived: 6000) == "S"
  expect assembler.see("C", 700, arrived: 6000) == "C"
  expect assembler.see("D", 800, arrived: 6000) == "C>CD"
}

// An assembler that issued AB, and then got a late C, which a D within the limit could follow.
fn with_reopened_trip() -> Assembler {
  var assembler = start()
  expect assembler.see("A", 0, arrived: 0) + assembler.see("B", 100, arrived: 100) == ""
  expect assembler.see("C", 390, arrived: 1650) == "AB"
  assembler
}

test "an amendment waits until what it issues is final" {
  var assembler = with_reopened_trip()
  expect assembler.see("D", 680, arrived: 1660) == ""
  expect assembler.advance(second(1980)).is_empty()
  expect summary(assembler.advance(second(1981))) == "AB>ABCD"
}

test "an amendment is dropped if another late read undoes it while it waits" {
  var assembler = with_reopened_trip()
  expect assembler.see("E", 200, arrived: 1660) == "E"
  expect summary(assembler.finish()) == "C"
}

test "no time, travel time, limit or window is too extreme to account for every read" (
  times: List<(Moment, Moment)>,
  longest: Duration,
  limit: LatenessLimit,
  any_window: RepeatWindow,
) {
  window = each(0s, any_window)
  ring = Roads([roads.Link { from: "A", to: "A", shortest: 0s, longest: longest.abs() }])
  var assembler = Assembler(ring, limit, window), notices = List<Notice>()
  for (time, arrived) in times.sorted_by(pair => pair.1) {
    notices.append(assembler.receive(Read { tag: "car", gantry: "A", time }, arrived))
  }

  charged = (notices + assembler.finish()).sum(notice => match notice.change {
    :final(trip) => trip.passages.size
    :amendment(revision) => revision.trips.sum(trip => trip.passages.size)
      - revision.replaces.sum(trip => trip.passages.size)
    :too_late(_) => panic("there's no cutoff")
  })

  passages = times
    .map(pair => pair.0)
    .filter(time => not times.any(other => other.0 < time and time - other.0 <= window))
  expect charged == Set.of(passages).size
}

test "a trip that an amendment replaced can come back, with its old id" {
  var assembler = start()
  expect assembler.see("A", 0, arrived: 0) + assembler.see("B", 100, arrived: 100) == ""
  [Notice { change: :final(first), .. }] = assembler.advance(second(5000)) else panic("one trip")
  expect assembler.see("C", 200, arrived: 6000) == "AB>ABC"
  notices = assembler.receive(Read { tag: "car", gantry: "E", time: second(150) }, second(7000))
  expect notices[0].change is :amendment(revision) and revision.trips[0] == first
}

// An assembler with a window of 2s, that has issued the trips of some reads.
fn with_issued(reads: [(Name, Int)], issued: Str) -> Assembler {
  var assembler = Assembler(highway(), lateness_limit: 1000s, repeat_window: 2s)
  for (gantry, time) in reads { expect assembler.see(gantry, time, arrived: time) == "" }
  expect summary(assembler.advance(second(5000))) == issued
  assembler
}

test "an amendment issues nothing if what it replaces only repeats a trip that stands" {
  var assembler = with_issued([("A", 0), ("B", 100), ("B", 104)], "AB B")
  expect assembler.see("B", 102, arrived: 6000) == "B>"
  expect assembler.finish().is_empty()
}

test "a repeat leaves alone a trip that's between it and its passage" {
  var assembler = with_issued([("A", 0), ("X", 1), ("A", 4), ("B", 100)], "A X AB")
  expect assembler.see("A", 2, arrived: 6000) == "AB>B"
}

test "two trips join when the read between them turns out to be a repeat" {
  var assembler = with_issued([("X", 0), ("A", 1), ("X", 4), ("B", 100)], "X A X B")
  expect assembler.see("X", 2, arrived: 6000) == "A+X+B>AB"
}

test "the library takes names as they're given" {
  var assembler = start()
  expect assembler.see("A", 0, arrived: 0) + assembler.see("B\u{200b}", 100, arrived: 100) == ""
  expect assembler.see("B", 100, arrived: 100, tag: "car\n") == ""
  expect summary(assembler.finish()) == "A B\u{200b} B"
}

fn with_cutoff() -> Assembler {
  Assembler(highway(), lateness_limit: 1000s, repeat_window: 2s, cutoff: 5000s)
}

test "a read that's too late is reported each time, after all that's settled" {
  var assembler = with_cutoff()
  expect assembler.see("A", 0, arrived: 0) + assembler.see("B", 100, arrived: 100) == ""
  expect assembler.see("C", 200, arrived: 5201) == "AB C!"
  expect assembler.see("C", 200, arrived: 5201) == "C!"
  expect assembler.see("A", 0, arrived: 6000) == "A!"
  expect assembler.now == second(6000)
  expect assembler.finish().is_empty()
}

test "no read is a repeat of one that was too late" {
  var assembler = with_cutoff()
  expect assembler.see("A", 0, arrived: 5001) == "A!"
  expect assembler.see("A", 1, arrived: 5001) == "A"
}

test "a read at the cutoff amends a trip that's older than that" {
  var assembler = with_cutoff()
  expect assembler.see("A", 0, arrived: 0) + assembler.see("B", 100, arrived: 100) == ""
  expect assembler.see("C", 200, arrived: 5200) == "AB AB>ABC"
}
