// Prunes during a slot, if the operator asked for that. A file that won't go is only mentioned.
import exec
import tasks
import ./backlog { Backlog }
import ./deadline { Deadline }
import ./ledger { Run }
import ./model { ends_within }
import ./pruner { Pruner }
import ./recorder { Recorder }
import ./report_file { ReportFile, poll_interval }
import ./retention { Policy }
import ./saves { SaveId }
import ./views

pub type Housekeeper {
  pruner: Pruner?,
  save_count: Size = 0,  // how many saves there were at the last pruning that got to its end
  mentioned: Set<SaveId> = Set(),  // the saves whose failures have been mentioned
}

pub fn Housekeeper.new(policy: Policy?) -> Housekeeper {
  Housekeeper { pruner: policy.map(given => Pruner.new(given)) }
}

pub fn Housekeeper.is_wanted(self) -> Bool { @pruner is not none }

// Whether this attempt has put a save on disk since the last pruning.
pub fn Housekeeper.is_due(self, run: Run, record: Recorder) -> Bool {
  @is_wanted()
    and record.has_loaded()
    and record.backlog.is_clear()
    and run.ledger.saves.all.size > max(@save_count, record.first_save)
}

// Prunes while the model runs, and gives way as soon as that has anything new.
pub fn Housekeeper.take_turn(edit self, edit run: Run, edit record: Recorder, child: exec.Child) {
  (report, bytes_read) = (record.report, record.bytes_read)
  tasks.cancel_when(
    () => @prune(edit run, edit record.backlog),
    () => wait_for_news(child, report, bytes_read),
  )
}

// Waits until the model has ended or added to its report, or the task is canceled.
fn wait_for_news(child: exec.Child, report: ReportFile, bytes_read: Size) {
  while not ends_within(child, poll_interval) and not tasks.is_canceled() {
    if not report.is_silent(bytes_read) { return }
  }
}

// The marks that this takes off reach the disk with the slot's next write.
fn Housekeeper.prune(edit self, edit run: Run, edit backlog: Backlog) {
  claim succeeds
  claim pruner.changes_only_marks(old run.ledger, run.ledger)

  edit the_pruner = @pruner else return
  tally = the_pruner.prune(edit run) catch error { return backlog.note_failure(error) }
  if not tasks.is_canceled() { @save_count = run.ledger.saves.all.size }
  for failure in tally.failures {
    if @mentioned.add(failure.id) { views.say(failure.message()) }
  }

  if not tally.pruned.is_empty() { views.say("pruned {tally.totals(run.ledger.saves)}") }
}

// Does any pruning that's due once the model has ended, for as long as the slot allows.
pub fn Housekeeper.finish(edit self, edit run: Run, edit record: Recorder, edit limit: Deadline) {
  claim record.has_loaded() == old record.has_loaded()
  claim if not record.has_loaded() { run.ledger == old run.ledger }
  claim pruner.changes_only_marks(old run.ledger, run.ledger)
  claim before Run.commit(saved) {
    old record.has_loaded() and pruner.changes_only_marks(old run.ledger, saved.ledger)
  }

  while @is_due(run, record) and limit.time_to_prune() is not none {
    (_, limit) =
      tasks.race(() => @prune(edit run, edit record.backlog), () => limit.wait_while_pruning())
    record.backlog.finish(edit run, edit limit)
  }
}
