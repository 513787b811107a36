fn Saves.add_at(edit self, parent: SaveId?, time: Time) -> SaveId {
  file = Seal { name: "file", size: 0, checksum: "" }
  @add(parent, time, Files { restart: file, output: file })
}

// Gives a standing to a save and to all that descend from it, unless theirs is as bad already. It
// spares a test the slots that would lead there.
pub fn demote_branch(edit saves: Saves, root: SaveId, standing: Standing) {
  if standing is :abandoned(reason) { return saves.abandon(root, reason) }
  var branch = Set.of([root])
  for id, edit save in saves.all {
    if save.parent is some(parent) and branch.has(parent) { _ = branch.add(id) }
    if branch.has(id) and severity(save.standing) < severity(standing) { save.standing = standing }
  }
}

test "a new run begins at the start, and has no history" {
  saves = Saves.new(-5)
  expect saves.best() is none and saves.position() == -5 and saves.history() == []
}

test "the history follows descent, and not times that happen to meet" {
  var saves = Saves.new(0)
  first = saves.add_at(none, 10)
  twin = saves.add_at(none, 10)
  tip = saves.add_at(first, 30)
  _ = saves.add_at(twin, 20)
  expect saves.history() == [first, tip] and saves.position() == 30
}

test "of two saves at the same time, the newer is chosen" {
  var saves = Saves.new(0)
  _ = saves.add_at(none, 10)
  newer = saves.add_at(none, 10)
  expect saves.best() == newer
}

// Saves 0, 1 and 2 are one line, at times 10, 20 and 30. Save 3 branches off save 0, at time 15.
fn forked() -> Saves {
  var saves = Saves.new(0)
  first = saves.add_at(none, 10)
  _ = saves.add_at(saves.add_at(first, 20), 30)
  _ = saves.add_at(first, 15)
  saves
}

test "abandoning a save abandons its descendants, and no others" {
  var saves = forked()
  saves.abandon(1, "bad")
  expect saves.all.map(save => save.standing is :usable) == [true, false, false, true]
  expect saves.history() == [0, 3]
}

test "a suspect is passed over until it or a descendant is loaded" {
  var saves = forked()
  demote_branch(edit saves, 0, :suspect("crashed"))
  expect saves.best() is none and saves.history() == []
  saves.acquit(1)
  expect saves.all.map(save => save.standing is :usable) == [true, true, false, false]
  saves.acquit(2)
  expect saves.history() == [0, 1, 2]
}

test "blaming the model brings back nothing that was abandoned" {
  var saves = forked()
  demote_branch(edit saves, 2, :suspect("crashed"))
  saves.abandon_suspects()
  demote_branch(edit saves, 0, :doubted("missing"))
  saves.settle(:broken_model("it crashed from the start"))
  expect saves.all[2].standing == :abandoned("crashed") and saves.history() == [0, 1]
}
