test "a new run begins at the start, and has no history" {
  saves = Saves.new(-5)
  expect saves.best() is none and saves.position() == -5 and saves.history() == []
}

test "the history follows descent, and not times that happen to meet" {
  var saves = Saves.new(0)
  first = saves.add(none, 10)
  twin = saves.add(none, 10)
  tip = saves.add(first, 30)
  _ = saves.add(twin, 20)
  expect saves.history() == [first, tip] and saves.position() == 30
}

test "of two saves at the same time, the newer is chosen" {
  var saves = Saves.new(0)
  _ = saves.add(none, 10)
  newer = saves.add(none, 10)
  expect saves.best() == newer
}
