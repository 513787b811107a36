// Once the model has been started, a ledger that can't be written doesn't end the slot. Its changes
// wait in memory, and so do the messages that announce them.
import io
import tasks
import ./deadline { Deadline }
import ./ledger { Run }
import ./views

// `error` is that of the latest write, if it failed.
pub type Backlog { error: io.Error? = none, news: List<Text> = [] }

pub fn Backlog.new() -> Backlog { Backlog {} }

// A save that was sealed in time is recorded, even if the slot's end has since canceled this task.
pub fn Backlog.try_commit(edit self, edit run: Run) {
  tasks.uncanceled(forever, () => run.commit()) catch error { return @note_failure(error) }
  @error = none
  for message in @news { views.say(message) }
  @news.clear()
}

pub fn Backlog.note_failure(edit self, error: io.Error) {
  if @error is none {
    views.say("can't write the ledger, and will keep trying: {error.unquoted()}")
  }

  @error = error
}

pub fn Backlog.is_clear(self) -> Bool { @error is none }

pub fn Backlog.retry(edit self, edit run: Run) {
  if @error is not none { @try_commit(edit run) }
}

// Says something about the latest change, once that's on disk.
pub fn Backlog.announce(edit self, message: Str) {
  if @error is none { views.say(message) } else { @news.push(message) }
}

// Keeps trying until the ledger is on disk, or the deadline allows no more tries.
pub fn Backlog.finish(edit self, edit run: Run, edit limit: Deadline) {
  // It never gives up on an old error, which may have cleared while a save was being sealed.
  claim if fails { Run.commit failed _ }

  @retry(edit run)
  while @error is some(error) {
    if not limit.wait_to_retry() { fail error }
    @try_commit(edit run)
  }
}

// Writes the ledger while no model is running. Trouble is waited out only if one has just ended.
pub fn commit(edit run: Run, edit limit: Deadline) {
  claim if succeeds {
    last Run.commit(saved) returned _ and saved.ledger == run.ledger
  }

  if limit.time_to_retry() == 0s { return run.commit() }
  var backlog = Backlog.new()
  backlog.try_commit(edit run)
  backlog.finish(edit run, edit limit)
}
