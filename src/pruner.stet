// Deletes the restart files that a policy doesn't keep. Their saves are first marked in the ledger,
// so that after a kill, a file that was pruned can be told from one that merely went missing.
import io
import ./ledger { Run }
import ./retention { Policy }
import ./saves { Save, SaveId, Saves }

pub data Failure { id: SaveId, error: io.Error }

// The saves whose restart files are pruned, and those whose files are due to go but can't.
pub data Tally { pruned: List<SaveId> = [], failures: List<Failure> = [] }

// `has_unmarked` says that the latest pruning has taken marks off since it last wrote the ledger.
pub type Pruner { pub readonly policy: Policy, pub readonly has_unmarked: Bool = false }

pub fn Pruner.new(policy: Policy) -> Pruner { Pruner { policy } }

// `failures` has the restart files that couldn't be looked at.
data Survey { is_there: List<Bool> = [], failures: List<Failure> = [] }

fn survey(run: Run) -> Survey {
  var found = Survey {}
  for id, save in run.ledger.saves.all {
    is_there = save.files.restart.is_there(run.dir) catch error {
      if not save.is_pruned { found.failures.push(Failure { id, error }) }
      false
    }

    found.is_there.push(is_there)
  }

  found
}

fn Pruner.plan(self, saves: Saves, found: Survey) -> Tally {
  is_unwanted = @policy.unwanted(saves, found.is_there)
  var plan = Tally { failures: found.failures.filter(failure => is_unwanted[failure.id]) }
  for id, is_there in found.is_there {
    if is_there and is_unwanted[id] { plan.pruned.push(id) }
  }

  plan
}

// What `prune` would do, if every deletion worked.
pub fn Pruner.preview(self, run: Run) -> Tally { @plan(run.ledger.saves, survey(run)) }

// This fails only if the ledger can't be written, and has then deleted nothing.
pub fn Pruner.prune(edit self, edit run: Run) -> Tally {
  found = survey(run)
  plan = @plan(run.ledger.saves, found)

  // A pruning that was killed may have left marks on files that are now to be kept.
  for id, is_there in found.is_there {
    if is_there { @unmark(edit run, id) }
  }

  var tally = Tally { failures: plan.failures }
  if plan.pruned.is_empty() { return tally }
  for id in plan.pruned { run.ledger.saves.set_pruned(id, true) }
  run.commit() catch error {
    for id in plan.pruned { @unmark(edit run, id) }
    fail error
  }

  @has_unmarked = false

  for id in plan.pruned {
    is_deleted = run.ledger.saves.all[id].files.restart.delete(run.dir) catch error {
      tally.failures.push(Failure { id, error })
      false
    }

    if is_deleted { tally.pruned.push(id) } else { @unmark(edit run, id) }
  }

  tally
}

fn Pruner.unmark(edit self, edit run: Run, id: SaveId) {
  if not run.ledger.saves.all[id].is_pruned { return }
  run.ledger.saves.set_pruned(id, false)
  @has_unmarked = true
}

// Makes every deletion outlast a power cut, including those of a pruning that was killed.
pub fn sync_deletions(run: Run) {
  var folders = Set<Text>()
  for save in run.ledger.saves.all {
    file = save.files.restart

    // An old folder may be gone or closed by now. At worst, a file has to be pruned again.
    if save.is_pruned and folders.add(file.folder()) {
      file.sync_folder(run.dir) catch _ {}
    }
  }
}

// The mark alone doesn't tell, since a kill may have spared the file, or the operator put it back.
pub fn has_deleted(save: Save, dir: Path) -> Bool {
  save.is_pruned and not (save.files.restart.is_there(dir) catch _ { false })
}

// Where backing up will stop: at the furthest usable save whose restart file is there, or the newer
// of two. It's none for the start.
pub fn furthest_remaining(run: Run) -> SaveId? {
  saves = run.ledger.saves
  var found: SaveId? = none
  for id, save in saves.all {
    is_better = save.standing is :usable and saves.time_at(found) <= save.to
    if is_better and save.files.restart.flaw(run.dir, :size) is none { found = id }
  }

  found
}

pub fn Failure.message(self) -> Text { "can't prune save {@id}: {@error.unquoted()}" }

// As in "2 restart files, 4096 bytes".
pub fn Tally.totals(self, saves: Saves) -> Text {
  bytes = @pruned.sum(id => i128(saves.all[id].files.restart.size))
  "{@pruned.size.with_noun("restart file", "restart files")}, {bytes} bytes"
}

// Returns a line for each pruned file, with its save, its size and its path, between tabs.
pub fn Tally.list(self, saves: Saves, dir_name: Str) -> Text {
  var lines = ""
  for id in @pruned {
    file = saves.all[id].files.restart
    lines.add("{id}\t{file.size}\t{dir_name.trim_suffix("/")}/{file.name}\n")
  }

  lines
}
