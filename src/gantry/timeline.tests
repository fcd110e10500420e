import ./samples { at }

test "passages are kept in order, and a duplicate is dropped" {
  var timeline = Timeline()
  expect timeline.add(at("C", 200)) == 0
  expect timeline.add(at("A", 0)) == 0
  expect timeline.add(at("B", 200)) == 1
  expect timeline.add(at("C", 200)) is none
  expect timeline.add(at("C", 201)) == 3
  expect timeline.passages == [at("A", 0), at("B", 200), at("C", 200), at("C", 201)]
}
