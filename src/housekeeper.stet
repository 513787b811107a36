// Prunes during a slot, if the operator asked for that. Nothing that goes wrong here ends the slot.
import tasks
import ./backlog { Backlog }
import ./ledger { Run }
import ./pruner { Pruner }
import ./recorder { Recorder }
import ./retention { Policy }
import ./saves { SaveId }
import ./views

pub type Housekeeper {
  pruner: Pruner?,
  save_count: Size = 0,  // how many saves there were at the last pruning that got to its end
  mentioned: Set<SaveId> = Set(),  // the saves whose failures have been mentioned
}

pub fn Housekeeper.new(policy: Policy?) -> Housekeeper {
  Housekeeper { pruner: policy.map(given => Pruner.new(given)) }
}

pub fn Housekeeper.is_wanted(self) -> Bool { @pruner is not none }

// Whether this attempt has put a save on disk since the last pruning.
pub fn Housekeeper.is_due(self, run: Run, record: Recorder) -> Bool {
  @is_wanted()
    and record.backlog.is_clear()
    and run.ledger.saves.all.size > max(@save_count, record.first_save)
}

// The marks that this takes off reach the disk with the slot's next write.
pub fn Housekeeper.prune(edit self, edit run: Run, edit backlog: Backlog) {
  edit the_pruner = @pruner else return
  tally = the_pruner.prune(edit run) catch error { return backlog.note_failure(error) }
  if not tasks.is_canceled() { @save_count = run.ledger.saves.all.size }
  for failure in tally.failures {
    if @mentioned.add(failure.id) { views.say(failure.message()) }
  }

  if not tally.pruned.is_empty() { views.say("pruned {tally.totals(run.ledger.saves)}") }
}
