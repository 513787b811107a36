// The work of one slot: choosing a restart file, and running the model from it.
import ./attempt
import ./deadline { Deadline }
import ./ledger { Run }
import ./model { Model }
import ./views

pub fn use_slot(edit run: Run, the_model: Model, limit: Deadline) {
  if run.ledger.phase() is not :unfinished { return }
  outcome = attempt.make(edit run, the_model, run.ledger.saves.best(), limit)
  views.say(outcome.explanation())
}
