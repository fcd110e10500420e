import ./samples { at, highway }

// The gantries of each trip, as in "AB C".
fn grouped(passages: [Passage]) -> Text {
  group(highway(), "car", passages).map(trip => trip.passages.map(p => p.gantry).join("")).join(" ")
}

test "passages join only where the drive is possible" {
  expect grouped([]) == ""
  expect grouped([at("A", 0), at("B", 100), at("C", 200)]) == "ABC"
  expect grouped([at("A", 0), at("B", 100), at("C", 110), at("D", 200)]) == "AB CD"
  expect grouped([at("A", 0), at("B", 100), at("C", 900)]) == "AB C"
}

test "a trip doesn't step over a passage somewhere else" {
  expect grouped([at("A", 0), at("E", 50), at("B", 100)]) == "A E B"
}

test "a lone read is unmatched" {
  trips = group(highway(), "car", [at("A", 0), at("B", 100), at("E", 200)])
  expect trips.map(trip => trip.is_unmatched()) == [false, true]
}

test "an id is the start of the SHA-256 hash of the trip's text" {
  // The text is "3:car 0 1:A 100000000 1:B", and this hash of it is from sha256sum.
  expect Trip("car", [at("A", 0), at("B", 100)]).id == "d484007975b3e7bd241df55adeca2fbf"
}

test "an id keeps a name's case, counts its bytes, and has the exact time" {
  // The text is "5:Äb-1 -1500001 7:Brücke", and this hash of it is from sha256sum.
  passage = Passage { time: Moment.epoch() - 1_500_001us, gantry: "Brücke" }
  expect Trip("Äb-1", [passage]).id == "b6359bc0c0679a74f8702dfaeb537eb0"
  expect Trip("CAR", [passage]).id != Trip("car", [passage]).id
}

test "different trips have different ids" (a: (Name, List<Passage>), b: (Name, List<Passage>)) {
  expect (Trip(a.0, a.1).id == Trip(b.0, b.1).id) == (a == b)
}

test "a name can't imitate other passages" {
  expect Trip("car", [at("A 0 1:B", 0)]).id != Trip("car", [at("A", 0), at("B", 0)]).id
}
