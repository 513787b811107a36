// Which restart files pruning keeps, and which may go. It touches no file.
import ./saves { Save, SaveId, Saves, Time }

pub type Positive = Int where it >= 1

// `keep` is a number of restart files, and `every` is a stretch of simulated time.
pub data Policy { keep: Positive, every: Positive? }

// Says for each save whether its restart file may go. `is_there` says for each whether that's a
// plain file of its sealed size.
pub fn Policy.unwanted(self, saves: Saves, is_there: [Bool]) -> List<Bool> {
  require is_there.size == saves.all.size
  claim result.size == saves.all.size

  // Outside the history, just the abandoned saves go.
  claim every id, save in saves.all {
    if not saves.history().has(id) { result[id] == (save.standing is :abandoned(_)) }
  }

  // In it, a save goes unless one of the three rules keeps it.
  claim every at, id in saves.history() {
    result[id]
      == (saves.history()[at + 1..].count(later => is_there[later]) >= @keep
        and id != last_loaded(saves, saves.history())
        and not @is_milestone(saves.start, saves.all[id]))
  }

  // The run is never set back: a save that's not abandoned goes only if a usable one that's further
  // on has its file, and keeps it.
  claim every id, save in saves.all {
    if result[id] and save.standing is not :abandoned(_) {
      any other, better in saves.all {
        better.standing is :usable and better.to > save.to and is_there[other] and not result[other]
      }
    }
  }

  history = saves.history()
  loaded = last_loaded(saves, history)
  var is_unwanted = saves.all.map(save => save.standing is :abandoned(_))
  var further = 0
  spec var kept = 0  // where the furthest save that has its file is in the history
  for at, id in reverse history {
    invariant further == history[at..].count(later => is_there[later])

    invariant every done in at..history.size {
      is_unwanted[history[done]]
        == (history[done + 1..].count(later => is_there[later]) >= @keep
          and history[done] != loaded
          and not @is_milestone(saves.start, saves.all[history[done]]))
    }

    invariant if further > 0 {
      at <= kept < history.size and is_there[history[kept]] and not is_unwanted[history[kept]]
    }

    spec kept = if further == 0 { at } else { kept }
    is_unwanted[id] =
      further >= @keep and id != loaded and not @is_milestone(saves.start, saves.all[id])
    if is_there[id] { further += 1 }
  }

  is_unwanted
}

// The save that the model loaded in the attempt that made the history's furthest one. It's none if
// that attempt began at the start. Each attempt has its own folder, in a ledger of any age.
fn last_loaded(saves: Saves, history: [SaveId]) -> SaveId? {
  folder = saves.all[try history.last()].files.restart.folder()
  history.last_where(id => saves.all[id].files.restart.folder() != folder)
}

// Whether a save is the first in its history at or past some multiple of `every` from the start.
fn Policy.is_milestone(self, start: Time, save: Save) -> Bool {
  claim if result and start <= save.from {
    @every is some(step) and {
      count = (save.to - start) / step
      count >= 1 and save.from < start + count * step <= save.to
    }
  }

  claim every count: Positive {
    if @every is some(step) and start <= save.from < start + count * step <= save.to { result }
  }

  step = @every else return false
  (i128(save.from) - start) / step < (i128(save.to) - start) / step
}
