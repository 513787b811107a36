// Deletes the restart files that a policy doesn't keep. Their saves are first marked in the ledger,
// so that after a kill, a file that was pruned can be told from one that merely went missing.
import cores
import io
import tasks
import ./home { Home }
import ./ledger { Ledger, Run }
import ./retention { Policy }
import ./saves { Save, SaveId, Saves }
import ./seals

pub data Failure { id: SaveId, error: io.Error }

// The saves whose restart files are pruned, and those whose files are due to go but can't.
pub data Tally { pruned: List<SaveId> = [], failures: List<Failure> = [] }

pub type Pruner {
  pub readonly policy: Policy,
  // Whether it has taken marks off since it last wrote the ledger.
  pub readonly has_unmarked: Bool = false,
  // The marks are checked against the disk just once, since a long run has thousands.
  has_checked_marks: Bool = false,
  // A cancel came during each of these deletions, so it may have happened, or may yet.
  interrupted: Set<SaveId> = Set(),
}

pub fn Pruner.new(policy: Policy) -> Pruner { Pruner { policy } }

// `failures` has the restart files that couldn't be looked at.
data Survey { is_there: List<Bool> = [], failures: List<Failure> = [] }

fn survey(saves: Saves, root: Path, trusts_marks: Bool) -> Survey {
  var found = Survey {}
  for id, save in saves.all {
    is_known_gone = save.is_pruned and trusts_marks
    is_there = (not is_known_gone and save.files.restart.is_there(root)) catch error {
      if not save.is_pruned { found.failures.push(Failure { id, error }) }
      false
    }

    found.is_there.push(is_there)
  }

  found
}

fn Pruner.plan(self, saves: Saves, found: Survey) -> Tally {
  claim last Policy.unwanted returned is_unwanted
    and every id in result.pruned { id < saves.all.size and is_unwanted.get(id) == true }

  is_unwanted = @policy.unwanted(saves, found.is_there)
  var plan = Tally { failures: found.failures.filter(failure => is_unwanted[failure.id]) }
  for id, is_there in found.is_there {
    if is_unwanted[id] and (is_there or @interrupted.has(id)) { plan.pruned.push(id) }
  }

  plan
}

// What `prune` would do, if every deletion worked.
pub fn Pruner.preview(self, run: Run) -> Tally {
  @plan(run.ledger.saves, survey(run.ledger.saves, run.home.root, @has_checked_marks))
}

pub spec fn changes_only_marks(before: Ledger, now: Ledger) -> Bool {
  now == Ledger { ..before, saves: now.saves }
    and saves.differ_only_in_marks(before.saves, now.saves)
}

// This fails only if the ledger can't be written, and has then deleted nothing. Old files may be on
// a disk that's slow or has hung, so other tasks run meanwhile, and a cancel stops the work short.
pub fn Pruner.prune(edit self, edit run: Run) -> Tally {
  // It changes nothing in the ledger but the marks, wherever it's killed.
  claim changes_only_marks(old run.ledger, run.ledger)
  claim before Run.commit(saved) { changes_only_marks(old run.ledger, saved.ledger) }

  // A file is deleted only if it's the restart file of a save that the policy lets go, and that's
  // marked in the ledger on disk.
  claim before Policy.unwanted(policy, judged, _) {
    policy == old @policy and judged == old run.ledger.saves
  }

  claim before seals.Seal.delete(file, root, _) {
    root == old run.home.root
      and last Run.commit(saved) returned _
      and last Policy.unwanted returned is_unwanted
      and any id, save in saved.ledger.saves.all {
        save.files.restart == file and save.is_pruned and is_unwanted.get(id) == true
      }
  }

  // Nothing is pruned if the survey is cut short, or may have been of another run's files.
  found = run.reading(
    () => cores.without_blocking(() => survey(run.ledger.saves, run.home.root, @has_checked_marks))
  ) catch _ {
    return Tally {}
  }

  plan = @plan(run.ledger.saves, found)

  // A pruning that was killed may have left marks on files that are now to be kept.
  for id, is_there in found.is_there {
    if is_there { @unmark(edit run, [id]) }
  }

  @has_checked_marks = true
  if plan.pruned.is_empty() { return plan }
  mark(edit run, plan.pruned)
  tasks.uncanceled(forever, () => run.commit()) catch error {
    @unmark(edit run, plan.pruned)
    fail error
  }

  @has_unmarked = false
  tally = @delete_files(run, plan)
  deleted = Set.of(tally.pruned)
  @unmark(edit run, plan.pruned.filter(id => not deleted.has(id)))
  tally
}

fn Pruner.delete_files(edit self, run: Run, plan: Tally) -> Tally {
  claim before seals.Seal.delete(file, root, _) {
    root == run.home.root
      and any id in plan.pruned { run.ledger.saves.all.get(id)?.files.restart == file }
  }

  var tally = Tally { failures: plan.failures }
  var held: seals.OpenFolder? = none
  for id in plan.pruned {
    if tasks.is_canceled() { break }
    file = run.ledger.saves.all[id].files.restart
    is_deleted = delete(run, file, edit held) catch e {
      match e {
        cores.Interrupted(_) => _ = @interrupted.add(id)
        io.Error(error) => tally.failures.push(Failure { id, error })
      }

      continue
    }

    was_interrupted = @interrupted.swap_remove(id)
    if is_deleted or was_interrupted { tally.pruned.push(id) }
  }

  tally
}

// An open folder can't turn into another run's. Opening and confirming one takes longer than a
// deletion, so it's held for the next file.
fn delete(run: Run, file: seals.Seal, edit held: seals.OpenFolder?) -> Bool {
  if held?.name != file.folder() {
    held = cores.without_blocking(
      () => some(run.reading(() => file.open_folder(run.home.root)))
    ) catch io.Error { reason: :missing | :not_folder, .. } {
      none
    }
  }

  folder = held else return false
  cores.without_blocking(() => file.delete(run.home.root, folder))
}

fn mark(edit run: Run, ids: [SaveId]) {
  claim changes_only_marks(old run.ledger, run.ledger)
  claim every id in ids {
    id < run.ledger.saves.all.size and run.ledger.saves.all[id].is_pruned
  }

  for id in ids { run.ledger.saves.set_pruned(id, true) }
}

fn Pruner.unmark(edit self, edit run: Run, ids: [SaveId]) {
  claim changes_only_marks(old run.ledger, run.ledger)

  for id in ids {
    if run.ledger.saves.all[id].is_pruned and not @interrupted.has(id) {
      run.ledger.saves.set_pruned(id, false)
      @has_unmarked = true
    }
  }
}

// Makes every deletion outlast a power cut, including those of a pruning that was killed.
pub fn sync_deletions(run: Run) {
  var folders = Set<Text>()
  for save in run.ledger.saves.all {
    file = save.files.restart

    // An old folder may be gone or closed by now. At worst, a file has to be pruned again.
    if save.is_pruned and folders.add(file.folder()) {
      file.sync_folder(run.home.root) catch _ {}
    }
  }
}

// The mark alone doesn't tell, since a kill may have spared the file, or the operator put it back.
pub fn has_deleted(save: Save, root: Path) -> Bool {
  save.is_pruned and not (save.files.restart.is_there(root) catch _ { false })
}

pub fn Failure.message(self) -> Text { "can't prune save {@id}: {@error.unquoted()}" }

// As in "2 restart files, 4096 bytes".
pub fn Tally.totals(self, saves: Saves) -> Text {
  bytes = @pruned.sum(id => i128(saves.all[id].files.restart.size))
  "{@pruned.size.with_noun("restart file", "restart files")}, {bytes} bytes"
}

// Returns a line for each pruned file, with its save, its size and its path, between tabs.
pub fn Tally.list(self, saves: Saves, home: Home) -> Text {
  var lines = ""
  for id in @pruned {
    file = saves.all[id].files.restart
    lines.add("{id}\t{file.size}\t{home.listed_path(file.name)}\n")
  }

  lines
}
