import codec
import ./assembler { Assembler, Change, Read }
import ./roads { Passage, Roads }
import ./samples { at, highway, link, second }

fn resume(encoded: [u8]) -> Assembler { Assembler.resume(encoded, highway(), 1000s, 2s) }

// The car has two trips that stand, and an amendment of the second that's waiting, since its B has
// turned out to be a repeat. The van has an open trip.
fn busy_state() -> List<u8> {
  var assembler = Assembler(highway(), lateness_limit: 1000s, repeat_window: 2s)
  for (tag, gantry, time, arrived) in [
    ("car", "A", 0, 0),
    ("car", "B", 100, 100),
    ("car", "B", 104, 104),
    ("car", "C", 200, 200),
    ("van", "A", 1600, 1600),
    ("car", "D", 490, 1600),
    ("car", "B", 102, 1600),
  ] {
    _ = assembler.receive(Read { tag, gantry, time: second(time) }, second(arrived))
  }

  assembler.save()
}

test "a resumed assembler has the clock, the open trips and the waiting amendments" {
  assembler = resume(busy_state())
  expect assembler.now == second(1600) and assembler.save() == busy_state()
  [amended, open] = assembler.finish() else panic("expected two notices")
  expect amended.change is :amendment(revision)
    and revision.replaces.map(trip => trip.passages)
      == [[at("A", 0), at("B", 100)], [at("B", 104), at("C", 200)]]
    and revision.trips.map(trip => trip.passages)
      == [[at("A", 0), at("B", 100), at("C", 200), at("D", 490)]]
  expect open.change is :final(trip) and trip.tag == "van"
}

test "a state that's cut short, added to or changed in any byte is refused" {
  whole = busy_state()
  expect resume(whole + [0]) fails DamagedState {}
  for i in 0..whole.size {
    expect resume(whole[..i]) fails DamagedState {}
    for bit in 0..8 {
      var changed = copy whole
      changed[i] ^= u8(1 << bit)
      expect resume(changed) fails DamagedState {}
    }
  }
}

test "bytes that aren't a state are refused" (noise: List<u8>) {
  expect resume(noise) fails DamagedState {}
}

test "a changed state with a new checksum is refused, or else runs to the end" {
  whole = busy_state()
  var accepted = 0
  for i in 0..(whole.size - checksum_size) {
    for bit in 0..8 {
      var changed = copy whole[..whole.size - checksum_size]
      changed[i] ^= u8(1 << bit)
      var assembler = resume(concat([changed, sha256.sha256(changed)])) catch _ { continue }
      late = Read { tag: "car", gantry: "B", time: second(99) }
      _ = assembler.receive(late, assembler.now else second(0))
      _ = assembler.finish()
      accepted += 1
    }
  }

  expect accepted >= 100
}

fn expect_refusal(forge: fn(edit SavedVehicle)) {
  var forged = decode(busy_state()) else panic("it's whole")
  forge(edit forged.vehicles[0])
  expect resume(encode(forged)) fails DamagedState {}
}

test "a state that no reads could have left is refused, whatever its checksum" {
  expect_refusal((edit car) => car.tag = "van")
  expect_refusal((edit car) => car.timeline.passages.swap(0, 1))
  expect_refusal((edit car) => car.timeline.marks.truncate(1))
  expect_refusal((edit car) => car.timeline.marks[0].is_bridged = true)
  expect_refusal((edit car) => car.timeline.marks[1].is_issued = false)
  expect_refusal((edit car) => car.timeline.marks[2].is_issued = true)
  expect_refusal((edit car) => car.timeline.outdated.push([]))
  expect_refusal((edit car) => car.timeline.outdated.push([at("D", 490)]))
  expect_refusal((edit car) => car.timeline.outdated.push([at("B", 104)]))
  expect_refusal((edit car) => car.timeline.outdated.push([at("B", 150)]))
  expect_refusal((edit car) => car.timeline.outdated.push([at("X", 150)]))
  expect_refusal((edit car) => car.timeline.outdated[0].reverse())
  expect_refusal((edit car) => car.stay_ends.truncate(1))
  expect_refusal((edit car) => car.stay_ends[0] = second(1))
  expect_refusal((edit car) => car.timeline.passages[3] = at("C", 201))
}

test "a refusal lists just the settings that differ" {
  encoded = busy_state()
  other_roads = Roads(highway().links() + [link("E", "F", 1s, 2s)])
  expect Assembler.resume(encoded, other_roads, 1000s, 2s) fails OtherSettings {
    differing: [:roads],
  }

  expect Assembler.resume(encoded, highway(), 1000s + 1us, 2s) fails OtherSettings {
    differing: [:lateness_limit],
  }

  expect Assembler.resume(encoded, highway(), 1000s, cutoff: 1000s) fails OtherSettings {
    differing: [:repeat_window, :cutoff],
  }
}

test "a table means the same in any order, and with a row repeated" {
  links = highway().links()
  expect Assembler.resume(busy_state(), Roads(links.reversed() + links), 1000s, 2s).now
    == second(1600)
}

// The state that's saved at `now` with a cutoff of 5000s.
fn saved_at(reads: [(Name, Int)], now: Moment) -> List<u8> {
  var assembler = Assembler(highway(), lateness_limit: 1000s, repeat_window: 2s, cutoff: 5000s)
  for (gantry, time) in reads {
    _ = assembler.receive(Read { tag: "car", gantry, time: second(time) }, second(time))
  }

  _ = assembler.advance(now)
  assembler.save()
}

// The gantries of the passages that such a state keeps.
fn kept(reads: [(Name, Int)], now: Moment) -> Text {
  saved = decode(saved_at(reads, now)) else panic("it's whole")
  expect saved.vehicles.all(vehicle => not vehicle.timeline.passages.is_empty())
  saved.vehicles.flat_map(car => car.timeline.passages.map(passage => passage.gantry)).join("")
}

test "a trip is forgotten, whole, just after the last instant at which a read could extend it" {
  expect kept([("A", 0), ("B", 100)], second(5600)) == "AB"
  expect kept([("A", 0), ("B", 100)], second(5600) + 1us) == ""
}

test "a passage is kept for as long as a read could repeat it" {
  reads: List<(Name, Int)> = [("X", 0), ("Y", 1), ("X", 2), ("X", 4)]
  expect kept(reads, second(5006)) == "XY"
  expect kept(reads, second(5006) + 1us) == ""
}

test "a tag's old trips are forgotten while its later ones are kept" {
  expect kept([("A", 0), ("B", 100), ("D", 150), ("E", 250)], second(5200)) == "DE"
}

fn resume_with_cutoff(encoded: [u8]) -> Assembler {
  Assembler.resume(encoded, highway(), 1000s, 2s, 5000s)
}

fn remembered_from(reads: [(Name, Int)], now: Int) -> Moment {
  resume_with_cutoff(saved_at(reads, second(now))).remembers_from
}

test "a state remembers from just after the last read that could touch what it forgot" {
  expect remembered_from([("A", 0), ("B", 100)], now: 5600) == earliest_time
  expect remembered_from([("A", 0), ("B", 100)], now: 9000) == second(600) + 1us
  expect remembered_from([("X", 0), ("Y", 1), ("X", 2), ("X", 4)], now: 9000) == second(6) + 1us
  expect remembered_from([("A", 0), ("B", 100), ("D", 170), ("E", 250)], now: 5200)
    == second(170) + 1us
}

test "a state still knows how far back it remembers after a save that forgets nothing" {
  first = saved_at([("A", 0), ("B", 100)], second(9000))
  expect resume_with_cutoff(first).save() == first
}

test "a state is refused if it says that it forgot what a read within the limit could touch" {
  var forged = decode(busy_state()) else panic("it's whole")
  forged.remembers_from = second(600)
  expect resume(encode(forged)).remembers_from == second(600)
  expect resume(encode(State { ..forged, now: none })) fails DamagedState {}
  forged.remembers_from = second(600) + 1us
  expect resume(encode(forged)) fails DamagedState {}
}

fn resume_old(base64: Str, cutoff: Cutoff?) -> Assembler {
  abcd = Roads([link("A", "B", 1m, 5m), link("B", "C", 1m, 5m), link("C", "D", 1m, 5m)])
  encoded = codec.from_base64(base64) else panic("it's base64")
  Assembler.resume(encoded, abcd, 10m, cutoff: cutoff)
}

test "an older state is taken to have forgotten all that its cutoff allowed" {
  expect resume_old(samples.old_state_with_no_cutoff, none).remembers_from == earliest_time
  resumed = resume_old(each(samples.old_state_with_trip, samples.old_state_without_trip), 1h)
  expect resumed.now == resumed.remembers_from + 1h
}

fn with_new_cutoff(encoded: [u8], cutoff: Cutoff?) -> Assembler {
  Assembler.resume(encoded, highway(), 1000s, 2s, cutoff, change_cutoff: true)
}

test "a change of cutoff lets no other setting differ" {
  expect with_new_cutoff(busy_state(), 2000s).cutoff == 2000s
  expect with_new_cutoff(busy_state(), none).save() == busy_state()
  expect Assembler.resume(
    busy_state(),
    Roads([]),
    999s,
    1s,
    2000s,
    change_cutoff: true,
  ) fails OtherSettings { differing: [:roads, :lateness_limit, :repeat_window] }
}

// A read arrives long after the trip from A to B was forgotten, and the cutoff was then changed.
fn change_after_forgetting(cutoff: Cutoff?, gantry: Name, time: Moment) -> Change {
  changed = with_new_cutoff(saved_at([("A", 0), ("B", 100)], second(9000)), cutoff).save()
  var assembler = Assembler.resume(changed, highway(), 1000s, 2s, cutoff)
  notices = assembler.receive(Read { tag: "car", gantry, time }, second(9000))
  [notice] = (notices + assembler.finish()) else panic("expected one notice")
  notice.change
}

test "a longer cutoff lets in no read that would duplicate, repeat or alter a forgotten trip" {
  cutoff: Cutoff? = each(some(100h), none)
  for (gantry, time) in [("A", 0), ("A", -1), ("B", 101), ("X", 50), ("C", 200), ("S", 600)] {
    expect change_after_forgetting(cutoff, gantry, second(time)) is :too_late(_)
  }

  expect change_after_forgetting(cutoff, "S", second(600) + 1us) is :final(_)
}

test "if nothing was forgotten, a longer cutoff lets in reads that the old one had passed" {
  var assembler = with_new_cutoff(saved_at([("B", 100), ("C", 200)], second(5400)), none)
  notices = assembler.receive(Read { tag: "car", gantry: "A", time: second(0) }, second(5400))
  expect notices is [notice] and notice.change is :amendment(_)
}
