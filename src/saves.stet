// The family tree of a run's saves: which descends from which, which to restart from, and which of
// them make up the simulated history. It touches no file or process.
import json { Json }
import ./seals { Seal }

// Simulated time, in whatever unit the model counts.
pub type Time = Int

// A save's position in `Saves.all`.
pub type SaveId = Size

// Only a usable save is listed. The texts say what went wrong. Between slots, every save is usable,
// suspect or abandoned.
pub type Standing =
  | usable
  | failed(Text)        // It failed in the open slot, and the model hasn't loaded anything since.
  | doubted(Text)       // It failed in the open slot, and the model then got going from the start.
  | suspect(Text)       // It was still doubted when its slot ended.
  | failed_again(Text)  // It's a suspect that failed its retry, and nothing has loaded since.
  | abandoned(Text)

table severity(standing: Standing) -> Int {
  :usable                         => 0
  :failed(_)                      => 1
  :doubted(_)                     => 2
  :suspect(_) or :failed_again(_) => 3
  :abandoned(_)                   => 4
}

// A save holds the model's state at `to`, and its output since `from`. One with no parent descends
// from the start of the simulation.
pub data Save {
  parent: SaveId?,
  from: Time,
  to: Time,
  files: Files,
  standing: Standing = :usable,
  // This is set before the restart file is deleted, so after a kill, that may still be there.
  is_pruned: Bool = false,
}

pub fn Save.has_just_failed(self) -> Bool { @standing is :failed(_) | :failed_again(_) }

pub data Files { restart: Seal, output: Seal }

pub type Saves { pub readonly start: Time, pub readonly all: List<Save> = [] }
  // Each save begins where its parent ends, and covers some time.
  claim every id, save in @all {
    save.from < save.to and match save.parent {
      some(parent) => parent < id and save.from == @all[parent].to
      none => save.from == @start
    }
  }
  // What befalls a save befalls its whole branch.
  claim every save in @all {
    if save.parent is some(parent) { severity(@all[parent].standing) <= severity(save.standing) }
  }
  claim every method { carries_on(old self, self) }
  claim every method except [acquit] { keeps_suspects(old self, self) }

// No save is forgotten or rewritten, and one that's abandoned stays so.
pub spec fn carries_on(before: Saves, now: Saves) -> Bool {
  now.start == before.start and now.all.size >= before.all.size and every id, was in before.all {
    now.all[id] == Save { ..was, standing: now.all[id].standing, is_pruned: now.all[id].is_pruned }
      and if was.standing is :abandoned(_) { now.all[id].standing is :abandoned(_) }
  }
}

// No suspect has become usable, or will when the slot ends.
pub spec fn keeps_suspects(before: Saves, now: Saves) -> Bool {
  now.all.size >= before.all.size and every id, was in before.all {
    if was.standing is :suspect(_) | :failed_again(_) {
      now.all[id].standing is :suspect(_) | :failed_again(_) | :abandoned(_)
    }
  }
}

// Every save is as it was, apart from whether it's marked as pruned.
pub spec fn differ_only_in_marks(before: Saves, now: Saves) -> Bool {
  now.start == before.start and now.all.size == before.all.size and every id, was in before.all {
    now.all[id] == Save { ..was, is_pruned: now.all[id].is_pruned }
  }
}

pub Saves is Json

pub fn Saves.new(start: Time) -> Saves { Saves { start } }

// The simulated time of a save, or of the start.
pub fn Saves.time_at(self, point: SaveId?) -> Time {
  if point is some(id) { @all[id].to } else { @start }
}

pub fn Saves.add(edit self, parent: SaveId?, time: Time, files: Files) -> SaveId {
  require if parent is some(id) { id < @all.size and @all[id].standing is :usable }
  require @time_at(parent) < time
  claim result == old @all.size and @all.size == result + 1
  claim @all[..result] == old @all
  claim @all[result].parent == parent and @all[result].to == time
  claim @all[result].files == files and @all[result].standing is :usable

  from = @time_at(parent)
  @all.push(Save { parent, from, to: time, files })
  @all.size - 1
}

// Whether `id` is `root`, or descends from it.
pub spec fn is_in_branch(all: [Save], root: Int, id: Int) -> Bool {
  decreases max(id, 0)
  claim if result { id >= root }

  if id == root { return true }
  0 <= id < all.size
    and all[id].parent is some(parent)
    and parent < id
    and is_in_branch(all, root, parent)
}

proof fn descendants_are_further(saves: Saves, root: Int, id: Int) {
  require 0 <= root < saves.all.size, 0 <= id < saves.all.size
  decreases id
  claim if id != root and is_in_branch(saves.all, root, id) {
    saves.all[root].to < saves.all[id].to
  }

  if saves.all[id].parent is some(parent) { descendants_are_further(saves, root, parent) }
}

// Gives `standing` to a save and to all that descend from it, unless theirs is as bad already.
pub fn Saves.demote(edit self, root: SaveId, standing: Standing) {
  require root < @all.size
  claim @all.size == old @all.size
  claim every id, was in old @all {
    if is_in_branch(old @all, root, id) and severity(was.standing) < severity(standing) {
      @all[id].standing == standing
    } else {
      @all[id].standing == was.standing
    }
  }

  // So it spares every other save that's no further on, such as those that it descends from.
  claim every id, was in old @all {
    if id != root and was.to <= old @all[root].to { @all[id].standing == was.standing }
  }

  prove every id, save in @all {
    if id != root and is_in_branch(@all, root, id) { @all[root].to < save.to }
  } by {
    descendants_are_further(self, root, id)
  }

  // A parent comes before its children, so one pass finds the whole branch.
  var in_branch = List<Bool>()
  for id in 0..@all.size {
    invariant every at in 0..id { in_branch[at] == is_in_branch(old @all, root, at) }

    is_in = id == root or (@all[id].parent is some(parent) and in_branch[parent])
    in_branch.push(is_in)
    if is_in and severity(@all[id].standing) < severity(standing) { @all[id].standing = standing }
  }
}

// Notes that a save has failed its check, or that the model couldn't load it.
pub fn Saves.note_failure(edit self, id: SaveId, reason: Str) {
  require id < @all.size and @all[id].standing is :usable | :suspect(_)
  proved require every save in @all {
    if save.standing is :usable { save.to <= @all[id].to }
  }

  claim @all.size == old @all.size
  claim every other, was in old @all {
    if other != id { @all[other].standing == was.standing }
  }

  claim @all[id].standing
    == if old @all[id].standing is :usable { :failed(reason) } else { :failed_again(reason) }

  // No usable save is further on, so it has no descendant that this could change.
  @all[id].standing = if @all[id].standing is :usable {
    :failed(reason)
  } else {
    :failed_again(reason)
  }
}

pub table upheld(standing: Standing) -> Standing {
  :failed(why)       => :doubted(why)
  :failed_again(why) => :suspect(why)
  else               => standing
}

// The model has loaded, so the failures before that may have been the saves' own fault.
pub fn Saves.uphold_failures(edit self) {
  claim @all.size == old @all.size
  claim every id, was in old @all { @all[id].standing == upheld(was.standing) }

  for edit save in @all { save.standing = upheld(save.standing) }
}

pub table settled(standing: Standing, is_model_broken: Bool) -> Standing {
  :failed(_)         | _     => :usable
  :doubted(_)        | true  => :usable
  :doubted(why)      | false => :suspect(why)
  :failed_again(why) | _     => :suspect(why)
  _                  | _     => standing
}

// Decides which of the slot's failures outlast it.
pub fn Saves.settle(edit self, is_model_broken: Bool = false) {
  claim @all.size == old @all.size
  claim every id, was in old @all { @all[id].standing == settled(was.standing, is_model_broken) }

  for edit save in @all { save.standing = settled(save.standing, is_model_broken) }
}

// The model has loaded this save, which makes it usable, with all that it descends from.
pub fn Saves.acquit(edit self, loaded: SaveId) {
  require loaded < @all.size and @all[loaded].standing is not :abandoned(_)
  claim @all.size == old @all.size
  claim every id, was in old @all {
    @all[id].standing == if is_in_branch(old @all, id, loaded) { :usable } else { was.standing }
  }

  var next: SaveId? = loaded
  for id in reverse 0..@all.size {
    invariant if next is some(at) { at < id and old @all[at].standing is not :abandoned(_) }
    invariant every root in 0..id {
      is_in_branch(old @all, root, loaded)
        == (next is some(at) and is_in_branch(old @all, root, at))
    }

    invariant every at, was in old @all {
      is_done = at >= id and is_in_branch(old @all, at, loaded)
      @all[at] == if is_done { Save { ..was, standing: :usable } } else { was }
    }

    invariant every at, was in old @all {
      if at >= id and is_in_branch(old @all, at, loaded) and was.parent is some(parent) {
        is_in_branch(old @all, parent, loaded)
      }
    }

    if id == next {
      @all[id].standing = :usable
      next = @all[id].parent
    }
  }
}

pub fn Saves.abandon_suspects(edit self) {
  claim @all.size == old @all.size
  claim every id, was in old @all {
    @all[id].standing
      == if was.standing is :doubted(why) | :suspect(why) | :failed_again(why) {
        :abandoned(why)
      } else {
        was.standing
      }
  }

  for edit save in @all {
    if save.standing is :doubted(why) | :suspect(why) | :failed_again(why) {
      save.standing = :abandoned(why)
    }
  }
}

pub fn Saves.set_pruned(edit self, id: SaveId, is_pruned: Bool) {
  require id < @all.size
  claim differ_only_in_marks(old self, self)
  claim every other, was in old @all {
    @all[other].is_pruned == if other == id { is_pruned } else { was.is_pruned }
  }

  @all[id].is_pruned = is_pruned
}

// The usable save that's furthest in simulated time, if there is one.
pub fn Saves.best(self) -> SaveId? {
  claim if result is some(id) { id < @all.size and @all[id].standing is :usable }
  claim every save in @all {
    if save.standing is :usable { result is some(id) and save.to <= @all[id].to }
  }

  claim every other, save in @all {
    if save.standing is :usable and result is some(id) and save.to == @all[id].to { other <= id }
  }

  var best: SaveId? = none
  for id, save in @all {
    if save.standing is :usable and (best is none or @time_at(best) <= save.to) { best = id }
  }

  best
}

pub fn Save.may_be_tried(self, retries_suspects: Bool) -> Bool {
  @standing is :usable or (retries_suspects and @standing is :suspect(_))
}

// Whether this is the furthest save that may be tried, or the start if there's none. A suspect has
// to be further on than every usable save.
pub spec fn is_next_restart(saves: Saves, retries_suspects: Bool, restart: SaveId?) -> Bool {
  id = restart else return every save in saves.all { not save.may_be_tried(retries_suspects) }
  id < saves.all.size and saves.all[id].may_be_tried(retries_suspects) and every save in saves.all {
    chosen = saves.all[id]
    if save.standing is :usable and chosen.standing is not :usable {
      save.to < chosen.to
    } else {
      save.to <= chosen.to or not save.may_be_tried(retries_suspects)
    }
  }
}

// The saves to restart from, in the order to try them.
pub fn Saves.restart_order(self, retries_suspects: Bool) -> List<SaveId> {
  claim every id in result { id < @all.size and @all[id].may_be_tried(retries_suspects) }
  claim every id, save in @all {
    if save.may_be_tried(retries_suspects) { result.has(id) }
  }

  claim every later in 0..result.size {
    every sooner in 0..later { @rank(result[later]) < @rank(result[sooner]) }
  }

  var ids = List<SaveId>()
  for id, save in @all {
    invariant every found in ids { found < id and @all[found].may_be_tried(retries_suspects) }
    invariant every later in 0..ids.size {
      every sooner in 0..later { ids[sooner] < ids[later] }
    }

    invariant every other in 0..id {
      if @all[other].may_be_tried(retries_suspects) { ids.has(other) }
    }

    if save.may_be_tried(retries_suspects) { ids.push(id) }
  }

  ids.sort_by(id => @rank(id))
  prove every later in 0..ids.size {
    every sooner in 0..later { ids[sooner] != ids[later] }
  }

  ids.reversed()
}

// The furthest save ranks highest. Of two at one time, it's the usable one, or else the newer.
fn Saves.rank(self, id: SaveId) -> (Time, Bool, SaveId) {
  (@all[id].to, @all[id].standing is :usable, id)
}

// The furthest save that has failed since the model last loaded.
pub fn Saves.furthest_failure(self) -> SaveId? {
  claim if result is some(id) { id < @all.size and @all[id].has_just_failed() }
  claim every save in @all {
    if save.has_just_failed() { result is some(id) and save.to <= @all[id].to }
  }

  var found: SaveId? = none
  for id, save in @all {
    if save.has_just_failed() and (found is none or @time_at(found) <= save.to) { found = id }
  }

  found
}

// How far the simulation has got.
pub fn Saves.position(self) -> Time { @time_at(@best()) }

// The furthest time of any save from `first` on, whatever its standing, or else the start.
pub fn Saves.peak_since(self, first: SaveId) -> Time {
  claim every id, save in @all {
    if id >= first { save.to <= result }
  }

  claim result == @start or any id, save in @all { id >= first and save.to == result }

  var peak = @start
  for id in first..@all.size { peak = max(peak, @all[id].to) }
  peak
}

// The saves whose output makes up the history from the start to `position`, oldest first.
pub fn Saves.history(self) -> List<SaveId> {
  claim terminates
  claim never panics
  claim every id in result { id < @all.size and @all[id].standing is :usable }
  claim result.last() == @best()

  // There's no gap and no overlap.
  claim if result.first() is some(first) { @all[first].from == @start }
  claim every i in 1..result.size { @all[result[i]].from == @all[result[i - 1]].to }
  claim every i in 0..result.size {
    every j in 0..i { @all[result[j]].to < @all[result[i]].to }
  }

  // Times that happen to meet aren't enough: the model carried on from that very save.
  claim if result.first() is some(first) { @all[first].parent is none }
  claim every i in 1..result.size { @all[result[i]].parent == result[i - 1] }

  var line = List<SaveId>(), next = @best()
  while next is some(id) {
    decreases if next is some(at) { at + 1 } else { 0 }
    invariant if next is some(at) { line.size + at < @all.size }
    invariant if line.is_empty() {
      next == @best()
    } else {
      line[0] == @best() and next == @all[line[line.size - 1]].parent
    }

    invariant every i in 1..line.size { @all[line[i - 1]].parent == line[i] }

    line.push(id)
    next = @all[id].parent
  }

  line.reversed()
}

// Pruning changes only the marks, so it changes neither the furthest save nor the history.
pub proof fn marks_leave_the_history(before: Saves, now: Saves) {
  require differ_only_in_marks(before, now)
  claim now.best() == before.best() and now.history() == before.history()

  have_same_descent(before, before.history(), now.history())
}

spec fn is_descent(saves: Saves, line: [SaveId]) -> Bool {
  every at, id in line {
    id < saves.all.size and saves.all[id].parent == line.get(at - 1)
  }
}

proof fn have_same_descent(saves: Saves, first: [SaveId], second: [SaveId]) {
  require is_descent(saves, first), is_descent(saves, second), first.last() == second.last()
  decreases first.size
  claim first == second

  if not first.is_empty() {
    have_same_descent(saves, first[..first.size - 1], second[..second.size - 1])
  }
}
