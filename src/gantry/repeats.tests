import ./samples { at, second }

const passage = Finding {}
const repeat = Finding { is_repeat: true }

test "a vehicle that waits under a gantry makes one passage" {
  var stays = Stays(2s)
  expect stays.add(at("B", 0)) == passage
  for time in [2, 4, 3, 6] { expect stays.add(at("B", time)) == repeat }
  expect stays.add(at("X", 7)) == passage and stays.add(at("B", 8)) == repeat
  expect stays.add(at("B", 11)) == passage
}

test "with no window, nothing is a repeat" {
  var stays = Stays(0s)
  for time in [1, 0, 1, 2] { expect stays.add(at("B", time)) == passage }
  expect stays.last_chance(at("B", 1)) == second(1)
}

test "a read just before a passage takes its place, and its repeats" {
  var stays = Stays(2s)
  expect stays.add(at("B", 10)) == passage and stays.add(at("B", 12)) == repeat
  expect stays.add(at("B", 8)) == Finding { merge: Merge { repeat: at("B", 10), into: at("B", 8) } }
  expect stays.add(at("B", 10)) == repeat and stays.add(at("B", 14)) == repeat
}

test "a read between two passages can make them one" {
  var stays = Stays(2s)
  expect stays.add(at("B", 0)) == passage and stays.add(at("B", 4)) == passage
  expect stays.add(at("B", 1)) == repeat
  expect stays.add(at("B", 2))
    == Finding { is_repeat: true, merge: Merge { repeat: at("B", 4), into: at("B", 0) } }
}

test "a passage can be repeated until the window has passed for it and for all before it" {
  var stays = Stays(10s)
  for reading in [at("A", 0), at("B", 50), at("C", 55), at("B", 60), at("D", 65), at("B", 70)] {
    _ = stays.add(reading)
  }

  expect stays.last_chance(at("A", 0)) == second(10)
  expect [at("B", 50), at("C", 55), at("D", 65)].all(it => stays.last_chance(it) == second(80))
}
