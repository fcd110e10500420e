import ./samples { at, highway, second }

test "passages are kept in order, and a duplicate is dropped" {
  var timeline = Timeline()
  expect timeline.add(at("C", 200)) == 0
  expect timeline.add(at("A", 0)) == 0
  expect timeline.add(at("B", 200)) == 1
  expect timeline.add(at("C", 200)) is none
  expect timeline.add(at("C", 201)) == 3
  expect timeline.passages == [at("A", 0), at("B", 200), at("C", 200), at("C", 201)]
}

fn Timeline.add_all(edit self, passages: [Passage]) {
  for passage in passages { _ = @add(passage) }
}

fn Timeline.wait_at(self, position: Size) -> Wait {
  @wait_after(highway(), position) else panic("no later passage is waiting")
}

// Settles the stretch around a position, as if its wait were over.
fn Timeline.settle_at(edit self, position: Size) -> Revision? {
  @settle(highway(), "car", @wait_at(position))
}

test "a stretch is issued once, when its wait is over" {
  var timeline = Timeline()
  timeline.add_all([at("A", 0), at("B", 100)])
  expect timeline.wait_after(highway(), 0) is none  // B's wait covers A.
  wait = timeline.wait_at(1)
  expect wait == Wait { until: second(600), last: at("B", 100) }

  expect timeline.settle(highway(), "car", Wait { ..wait, until: second(599) }) is none
  expect timeline.settle(highway(), "car", wait)
    == Revision { replaces: [], trips: [Trip("car", [at("A", 0), at("B", 100)])] }
  expect timeline.settle(highway(), "car", wait) is none
}

test "a wait is void once its trip has gone further" {
  var timeline = Timeline()
  timeline.add_all([at("A", 0)])
  wait = timeline.wait_at(0)
  timeline.add_all([at("B", 100)])
  expect timeline.settle(highway(), "car", wait) is none
}

test "a passage inside a standing trip revises all of it" {
  var timeline = Timeline()
  timeline.add_all([at("A", 0), at("B", 100), at("C", 200)])
  issued = timeline.settle_at(2) else panic("it's new")
  timeline.add_all([at("E", 150)])
  revision = timeline.settle_at(2) else panic("it has changed")
  expect revision.replaces == issued.trips
  expect revision.trips.map(trip => trip.passages.size) == [2, 1, 1]

  // The pieces are now separate stretches.
  expect timeline.wait_at(0).last == at("B", 100)
}

// Takes out a repeat, and settles each stretch that then has a wait.
fn Timeline.settle_merge(edit self, repeat: Passage, into: Passage) -> List<Revision> {
  var revisions = List<Revision>()
  for wait in @merge(highway(), Merge { repeat, into }) {
    if @settle(highway(), "car", wait) is some(revision) { revisions.push(revision) }
  }

  revisions
}

fn with_issued(passages: [Passage]) -> Timeline {
  var timeline = Timeline()
  timeline.add_all(passages)
  for position in reverse 0..passages.size { _ = timeline.settle_at(position) }
  timeline
}

fn lone(passage: Passage) -> Trip { Trip("car", [passage]) }

test "a passage that moves earlier replaces its old self, and not a trip in between" {
  var timeline = with_issued([at("X", 9), at("B", 10)])
  timeline.add_all([at("B", 8)])
  expect timeline.settle_merge(at("B", 10), into: at("B", 8))
    == [Revision { replaces: [lone(at("B", 10))], trips: [lone(at("B", 8))] }]
  expect timeline.passages == [at("B", 8), at("X", 9)]
}

test "a trip that only repeats another is replaced by nothing" {
  var timeline = with_issued([at("A", 0), at("B", 100), at("B", 103)])
  expect timeline.settle_merge(at("B", 103), into: at("B", 100))
    == [Revision { replaces: [lone(at("B", 103))], trips: [] }]
}

test "the trips on either side of a repeat join when it's taken out" {
  var timeline = with_issued([at("X", 0), at("A", 1), at("X", 3), at("B", 100)])
  expect timeline.settle_merge(at("X", 3), into: at("X", 0)) == [
    Revision {
      replaces: [lone(at("A", 1)), lone(at("X", 3)), lone(at("B", 100))],
      trips: [Trip("car", [at("A", 1), at("B", 100)])],
    },
  ]
}
