// The family tree of a run's saves: which descends from which, which to restart from, and which of
// them make up the simulated history. It knows nothing about files or processes.

// Simulated time, in whatever unit the model counts.
pub type Time = Int

// A save's position in `Saves.all`.
pub type SaveId = Size

// A save holds the model's state at `to`, and its output since `from`. One with no parent descends
// from the start of the simulation.
pub data Save { parent: SaveId?, from: Time, to: Time }

pub type Saves { pub readonly start: Time, pub readonly all: List<Save> = [] }
  // Each save begins where its parent ends, and covers some time.
  claim every id, save in @all {
    save.from < save.to and match save.parent {
      some(parent) => parent < id and save.from == @all[parent].to
      none => save.from == @start
    }
  }

pub fn Saves.new(start: Time) -> Saves { Saves { start } }

// The simulated time of a save, or of the start.
pub fn Saves.time_at(self, point: SaveId?) -> Time {
  if point is some(id) { @all[id].to } else { @start }
}

pub fn Saves.add(edit self, parent: SaveId?, time: Time) -> SaveId {
  require if parent is some(id) { id < @all.size }
  require @time_at(parent) < time
  claim result == old @all.size and @all.size == result + 1
  claim @all[..result] == old @all
  claim @all[result].parent == parent and @all[result].to == time

  from = @time_at(parent)
  @all.push(Save { parent, from, to: time })
  @all.size - 1
}

// The save to restart from, which is the one that's furthest in simulated time. It's none if the
// model has to begin at the start.
pub fn Saves.best(self) -> SaveId? {
  claim if result is some(id) { id < @all.size }
  claim every save in @all { result is some(id) and save.to <= @all[id].to }

  var best: SaveId? = none
  for id, save in @all {
    if best is none or @time_at(best) <= save.to { best = id }
  }

  best
}

// How far the simulation has got.
pub fn Saves.position(self) -> Time { @time_at(@best()) }

// The saves whose output makes up the history from the start to `position`, oldest first.
pub fn Saves.history(self) -> List<SaveId> {
  claim every id in result { id < @all.size }
  claim result.last() == @best()

  // There's no gap and no overlap.
  claim if result.first() is some(first) { @all[first].from == @start }
  claim every i in 1..result.size { @all[result[i]].from == @all[result[i - 1]].to }

  // Times that happen to meet aren't enough: the model carried on from that very save.
  claim if result.first() is some(first) { @all[first].parent is none }
  claim every i in 1..result.size { @all[result[i]].parent == result[i - 1] }

  var line = List<SaveId>(), next = @best()
  while next is some(id) {
    invariant if next is some(at) { at < @all.size }
    invariant every at in line { at < @all.size }
    invariant if line.is_empty() {
      next == @best()
    } else {
      line[0] == @best() and next == @all[line[line.size - 1]].parent
    }

    invariant every i in 1..line.size { @all[line[i - 1]].parent == line[i] }

    line.push(id)
    next = @all[id].parent
  }

  line.reversed()
}
