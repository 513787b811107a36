// The family tree of a run's saves: which descends from which, which to restart from, and which of
// them make up the simulated history. It touches no file or process.
part suspects

import json { Json }
import ./seals { Seal }

// Simulated time, in whatever unit the model counts.
pub type Time = Int

// A save's position in `Saves.all`.
pub type SaveId = Size

// A save holds the model's state at `to`, and its output since `from`. One with no parent descends
// from the start of the simulation.
pub data Save {
  parent: SaveId?,
  from: Time,
  to: Time,
  files: Files,
  standing: Standing = :usable,
  // This is set before the restart file is deleted, so after a kill, that may still be there.
  is_pruned: Bool = false,
}

pub data Files { restart: Seal, output: Seal }

pub type Saves { pub readonly start: Time, pub readonly all: List<Save> = [] }
  // Each save begins where its parent ends, and covers some time.
  claim every id, save in @all {
    save.from < save.to and match save.parent {
      some(parent) => parent < id and save.from == @all[parent].to
      none => save.from == @start
    }
  }
  // What befalls a save befalls its whole branch.
  claim every save in @all {
    if save.parent is some(parent) { severity(@all[parent].standing) <= severity(save.standing) }
  }
  claim every method { carries_on(old self, self) }
  claim every method except [acquit] { keeps_suspects(old self, self) }

// No save is forgotten or rewritten, and one that's abandoned stays so.
pub spec fn carries_on(before: Saves, now: Saves) -> Bool {
  now.start == before.start and now.all.size >= before.all.size and every id, was in before.all {
    now.all[id] == Save { ..was, standing: now.all[id].standing, is_pruned: now.all[id].is_pruned }
      and if was.standing is :abandoned(_) { now.all[id].standing is :abandoned(_) }
  }
}

// Every save is as it was, apart from whether it's marked as pruned.
pub spec fn differ_only_in_marks(before: Saves, now: Saves) -> Bool {
  now.start == before.start and now.all.size == before.all.size and every id, was in before.all {
    now.all[id] == Save { ..was, is_pruned: now.all[id].is_pruned }
  }
}

pub Saves is Json

pub fn Saves.new(start: Time) -> Saves { Saves { start } }

// The simulated time of a save, or of the start.
pub fn Saves.time_at(self, point: SaveId?) -> Time {
  if point is some(id) { @all[id].to } else { @start }
}

pub fn Saves.add(edit self, parent: SaveId?, time: Time, files: Files) -> SaveId {
  require if parent is some(id) { id < @all.size and @all[id].standing is :usable }
  require @time_at(parent) < time
  claim result == old @all.size and @all.size == result + 1
  claim @all[..result] == old @all
  claim @all[result].parent == parent and @all[result].to == time
  claim @all[result].files == files and @all[result].standing is :usable

  from = @time_at(parent)
  @all.push(Save { parent, from, to: time, files })
  @all.size - 1
}

// Whether `id` is `root`, or descends from it.
pub spec fn is_in_branch(all: [Save], root: Int, id: Int) -> Bool {
  decreases max(id, 0)
  claim if result { id >= root }

  if id == root { return true }
  0 <= id < all.size
    and all[id].parent is some(parent)
    and parent < id
    and is_in_branch(all, root, parent)
}

proof fn descendants_are_further(saves: Saves, root: Int, id: Int) {
  require 0 <= root < saves.all.size, 0 <= id < saves.all.size
  decreases id
  claim if id != root and is_in_branch(saves.all, root, id) {
    saves.all[root].to < saves.all[id].to
  }

  if saves.all[id].parent is some(parent) { descendants_are_further(saves, root, parent) }
}

// Abandons a save and all that descend from it. One that's abandoned already keeps its reason.
pub fn Saves.abandon(edit self, root: SaveId, reason: Str) {
  require root < @all.size
  claim @all.size == old @all.size
  claim every id, was in old @all {
    if is_in_branch(old @all, root, id) and was.standing is not :abandoned(_) {
      @all[id].standing == :abandoned(reason)
    } else {
      @all[id].standing == was.standing
    }
  }

  // So it spares every other save that's no further on, such as those that it descends from.
  claim every id, was in old @all {
    if id != root and was.to <= old @all[root].to { @all[id].standing == was.standing }
  }

  prove every id, save in @all {
    if id != root and is_in_branch(@all, root, id) { @all[root].to < save.to }
  } by {
    descendants_are_further(self, root, id)
  }

  // A parent comes before its children, so one pass finds the whole branch.
  var in_branch = List<Bool>()
  for id in 0..@all.size {
    invariant every at in 0..id { in_branch[at] == is_in_branch(old @all, root, at) }

    is_in = id == root or (@all[id].parent is some(parent) and in_branch[parent])
    in_branch.push(is_in)
    if is_in and @all[id].standing is not :abandoned(_) { @all[id].standing = :abandoned(reason) }
  }
}

pub fn Saves.set_pruned(edit self, id: SaveId, is_pruned: Bool) {
  require id < @all.size
  claim differ_only_in_marks(old self, self)
  claim every other, was in old @all {
    @all[other].is_pruned == if other == id { is_pruned } else { was.is_pruned }
  }

  @all[id].is_pruned = is_pruned
}

// The furthest save ranks highest. Of two at one time, it's the usable one, or else the newer.
fn Saves.rank(self, id: SaveId) -> (Time, Bool, SaveId) {
  (@all[id].to, @all[id].standing is :usable, id)
}

// The save that ranks highest of those that pass a test. The test may be slow, so it's only given
// a save that would be the best so far.
pub inline fn Saves.furthest_where(self, passes: fn(SaveId, Save) -> Bool) -> SaveId? {
  var found: SaveId? = none
  for id, save in @all {
    if found is some(best) and @rank(id) < @rank(best) { continue }
    if passes(id, save) { found = id }
  }

  found
}

// The usable save that's furthest in simulated time, if there is one.
pub fn Saves.best(self) -> SaveId? {
  claim if result is some(id) { id < @all.size and @all[id].standing is :usable }
  claim every save in @all {
    if save.standing is :usable { result is some(id) and save.to <= @all[id].to }
  }

  claim every other, save in @all {
    if save.standing is :usable and result is some(id) and save.to == @all[id].to { other <= id }
  }

  @furthest_where((_, save) => save.standing is :usable)
}

// Whether this is the furthest save that may be tried, or the start if there's none. A suspect has
// to be further on than every usable save.
pub spec fn is_next_restart(saves: Saves, retries_suspects: Bool, restart: SaveId?) -> Bool {
  id = restart else return every save in saves.all { not save.may_be_tried(retries_suspects) }
  id < saves.all.size and saves.all[id].may_be_tried(retries_suspects) and every save in saves.all {
    chosen = saves.all[id]
    if save.standing is :usable and chosen.standing is not :usable {
      save.to < chosen.to
    } else {
      save.to <= chosen.to or not save.may_be_tried(retries_suspects)
    }
  }
}

// The saves to restart from, in the order to try them.
pub fn Saves.restart_order(self, retries_suspects: Bool) -> List<SaveId> {
  claim every id in result { id < @all.size and @all[id].may_be_tried(retries_suspects) }
  claim every id, save in @all {
    if save.may_be_tried(retries_suspects) { result.has(id) }
  }

  claim every later in 0..result.size {
    every sooner in 0..later { @rank(result[later]) < @rank(result[sooner]) }
  }

  var ids = List<SaveId>()
  for id, save in @all {
    invariant every found in ids { found < id and @all[found].may_be_tried(retries_suspects) }
    invariant every later in 0..ids.size {
      every sooner in 0..later { ids[sooner] < ids[later] }
    }

    invariant every other in 0..id {
      if @all[other].may_be_tried(retries_suspects) { ids.has(other) }
    }

    if save.may_be_tried(retries_suspects) { ids.push(id) }
  }

  ids.sort_by(id => @rank(id))

  ids.reversed()
}

// The furthest save that has failed since the model last loaded.
pub fn Saves.furthest_failure(self) -> SaveId? {
  claim if result is some(id) { id < @all.size and @all[id].has_just_failed() }
  claim every save in @all {
    if save.has_just_failed() { result is some(id) and save.to <= @all[id].to }
  }

  @furthest_where((_, save) => save.has_just_failed())
}

// How far the simulation has got.
pub fn Saves.position(self) -> Time { @time_at(@best()) }

// The furthest time of any save from `first` on, whatever its standing, or else the start.
pub fn Saves.peak_since(self, first: SaveId) -> Time {
  claim every id, save in @all {
    if id >= first { save.to <= result }
  }

  claim result == @start or any id, save in @all { id >= first and save.to == result }

  var peak = @start
  for id in first..@all.size { peak = max(peak, @all[id].to) }
  peak
}

// The saves whose output makes up the history from the start to `position`, oldest first.
pub fn Saves.history(self) -> List<SaveId> {
  claim terminates
  claim never panics
  claim every id in result { id < @all.size and @all[id].standing is :usable }
  claim result.last() == @best()

  // There's no gap and no overlap.
  claim if result.first() is some(first) { @all[first].from == @start }
  claim every i in 1..result.size { @all[result[i]].from == @all[result[i - 1]].to }
  claim every i in 0..result.size {
    every j in 0..i { @all[result[j]].to < @all[result[i]].to }
  }

  // Times that happen to meet aren't enough: the model carried on from that very save.
  claim if result.first() is some(first) { @all[first].parent is none }
  claim every i in 1..result.size { @all[result[i]].parent == result[i - 1] }

  var line = List<SaveId>(), next = @best()
  while next is some(id) {
    decreases if next is some(at) { at + 1 } else { 0 }
    invariant if next is some(at) { line.size + at < @all.size }
    invariant if line.is_empty() {
      next == @best()
    } else {
      line[0] == @best() and next == @all[line[line.size - 1]].parent
    }

    invariant every i in 1..line.size { @all[line[i - 1]].parent == line[i] }

    line.push(id)
    next = @all[id].parent
  }

  line.reversed()
}

// Pruning changes only the marks, so it changes neither the furthest save nor the history.
pub proof fn marks_leave_the_history(before: Saves, now: Saves) {
  require differ_only_in_marks(before, now)
  claim now.best() == before.best() and now.history() == before.history()

  have_same_descent(before, before.history(), now.history())
}

spec fn is_descent(saves: Saves, line: [SaveId]) -> Bool {
  every at, id in line {
    id < saves.all.size and saves.all[id].parent == line.get(at - 1)
  }
}

proof fn have_same_descent(saves: Saves, first: [SaveId], second: [SaveId]) {
  require is_descent(saves, first), is_descent(saves, second), first.last() == second.last()
  decreases first.size
  claim first == second

  if not first.is_empty() {
    have_same_descent(saves, first[..first.size - 1], second[..second.size - 1])
  }
}
