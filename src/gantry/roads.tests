import ./samples { at, highway, link, second }

test "both bounds of a travel time are believable, and nothing beyond them" {
  roads = highway()
  start = at("A", 0)
  expect roads.can_drive(start, at("B", 60)) and roads.can_drive(start, at("B", 300))
  expect not roads.can_drive(start, Passage { time: second(60) - 1us, gantry: "B" })
  expect not roads.can_drive(start, Passage { time: second(300) + 1us, gantry: "B" })
}

test "a drive needs a link in its own direction" {
  roads = highway()
  expect not roads.can_drive(at("B", 0), at("A", 100))
  expect not roads.can_drive(at("B", 100), at("A", 0))
  expect not roads.can_drive(at("A", 0), at("C", 200))
  expect not roads.can_drive(at("unlisted", 0), at("B", 100))
}

test "no drive takes no time" {
  roads = Roads([link("A", "B", 0s, 10s)])
  expect not roads.can_drive(at("A", 5), at("B", 5))
  expect roads.can_drive(at("A", 5), at("B", 6))
}

test "a table that makes no sense is refused" {
  good = link("A", "B", 1s, 2s)
  expect Roads([link("A", "B", -1s, 2s)]) fails BadLink { problem: :negative_time, .. }
  expect Roads([link("A", "B", 3s, 2s)]) fails BadLink { problem: :reversed_times, .. }
  expect Roads([good, link("A", "B", 1s, 3s)]) fails BadLink { problem: :conflict, .. }
  expect Roads([good, good]).can_drive(at("A", 0), at("B", 1))
}

test "passages are ordered by time, and then by gantry" {
  expect at("B", 1) < at("A", 2) and at("A", 2) < at("B", 2)
}
