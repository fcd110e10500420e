import ./samples { at, highway, link, second }

test "both bounds of a travel time are believable, and nothing beyond them" {
  roads = highway()
  start = at("A", 0)
  expect roads.can_drive(start, at("B", 60)) and roads.can_drive(start, at("B", 300))
  expect not roads.can_drive(start, Passage { time: second(60) - 1us, gantry: "B" })
  expect not roads.can_drive(start, Passage { time: second(300) + 1us, gantry: "B" })
}

test "a drive needs a link in its own direction" {
  roads = highway()
  expect not roads.can_drive(at("B", 0), at("A", 100))
  expect not roads.can_drive(at("B", 100), at("A", 0))
  expect not roads.can_drive(at("A", 0), at("C", 200))
  expect not roads.can_drive(at("unlisted", 0), at("B", 100))
}

test "no drive takes no time" {
  roads = Roads([link("A", "B", 0s, 10s)])
  expect not roads.can_drive(at("A", 5), at("B", 5))
  expect roads.can_drive(at("A", 5), at("B", 6))
}

test "a table that makes no sense is refused" {
  good = link("A", "B", 1s, 2s)
  expect Roads([link("A", "B", -1s, 2s)]) fails BadLink { problem: :negative_time, .. }
  expect Roads([link("A", "B", 3s, 2s)]) fails BadLink { problem: :reversed_times, .. }
  expect Roads([good, link("A", "B", 1s, 3s)]) fails BadLink { problem: :conflict, .. }
  expect Roads([good, good]).can_drive(at("A", 0), at("B", 1))
}

// A saved state lists them in this order, and a resume compares the two lists.
test "the links come in order of where they start, and then of where they lead" {
  links: List<Link> = [
    link("G10", "G2", 5s, 6s),
    link("G10", "G9", 1s, 9s),
    link("G2", "G10", 3s, 4s),
    link("G2", "G9", 1s, 2s),
  ]

  expect Roads(links.reversed() + links).links() == links
}

test "passages are ordered by time, and then by gantry" {
  expect at("B", 1) < at("A", 2) and at("A", 2) < at("B", 2)
}

test "a trip can be altered until the slowest drive onward has run out" {
  expect highway().last_chance(at("B", 100), none) == second(600)
}

test "a trip that ends where nothing follows can be altered only up to its own end" {
  expect highway().last_chance(at("E", 100), none) == second(100)
  expect highway().last_chance(at("unlisted", 100), none) == second(100)
}

test "a later passage rules out the drives that would end after it" {
  roads = highway()
  last = at("B", 100)
  expect roads.last_chance(last, at("A", 700)) == second(600)
  expect roads.last_chance(last, at("A", 450)) == second(400)  // S is too far, but C isn't.
  expect roads.last_chance(last, at("A", 110)) == second(100)
}

test "at the very time of a later passage, the gantries' names decide" {
  roads = highway()
  expect roads.last_chance(at("B", 100), at("D", 160)) == second(160)
  expect roads.last_chance(at("B", 100), at("A", 160)) == second(100)
  expect roads.last_chance(at("B", 100), at("A", 200)) == second(200) - 1us
}

test "a trip waits for a drive of any length" {
  longest = forever + 1us
  expect Roads([link("A", "B", 0s, longest)]).last_chance(at("A", 0), none) == second(0) + longest
}

type Tick = Int where 0 <= it <= 12
data Exit { one: Tick, other: Tick }

// It tries every read that could extend the trip, near both ends of time too.
test "with any links, the last chance is the latest read that extends a trip" (exits: [Exit?; 6]) {
  names: List<Text> = ["D", "A", "F", "C", "B", "E"]
  var links = List<Link>()
  for i, exit in exits {
    Exit { one, other } = exit else continue
    links.push(link("C", names[i], min(one, other) * 1us, max(one, other) * 1us))
  }

  roads = Roads(links)
  for start in [second(0), earliest_time, latest_time - 6us] {
    last = Passage { time: start, gantry: "C" }
    reads = List.filled_by(14 * 6, i => Passage { time: start + i / 6 * 1us, gantry: names[i % 6] })
    drives = reads.filter(new => roads.can_drive(last, new))
    expect roads.last_chance(last, none) == (drives.last()?.time else start)
    for next in reads {
      expect roads.last_chance(last, next)
        == (drives.last_where(new => new < next)?.time else start)
    }
  }
}
