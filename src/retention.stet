// Which restart files pruning keeps, and which may go. It touches no file.
import ./saves { Save, SaveId, Saves, Time }

pub type Positive = Int where it >= 1

// `keep` is a number of restart files, and `every` is a stretch of simulated time.
pub data Policy { keep: Positive, every: Positive? }

// Says for each save whether its restart file may go. `is_there` says for each whether that's a
// plain file of its sealed size.
pub fn Policy.unwanted(self, saves: Saves, is_there: [Bool]) -> List<Bool> {
  require is_there.size == saves.all.size

  history = saves.history()
  loaded = last_loaded(saves, history)
  var is_unwanted = saves.all.map(save => save.standing is :abandoned(_))
  var further = 0
  for id in reverse history {
    is_unwanted[id] =
      further >= @keep and id != loaded and not @is_milestone(saves.start, saves.all[id])
    if is_there[id] { further += 1 }
  }

  is_unwanted
}

// The save that the model loaded in the attempt that made the history's furthest one. It's none if
// that attempt began at the start. Each attempt has its own folder, in a ledger of any age.
fn last_loaded(saves: Saves, history: [SaveId]) -> SaveId? {
  folder = saves.all[try history.last()].files.restart.folder()
  history.last_where(id => saves.all[id].files.restart.folder() != folder)
}

// Whether a save is the first in its history at or past some multiple of `every` from the start.
fn Policy.is_milestone(self, start: Time, save: Save) -> Bool {
  step = @every else return false
  (i128(save.from) - start) / step < (i128(save.to) - start) / step
}
