// Watches a running model. One task follows its report, while another keeps time.
import exec
import tasks
import ./deadline { Deadline }
import ./housekeeper { Housekeeper }
import ./ledger { Ledger, Run }
import ./losses { loses_only_overwritten }
import ./model { SaveSignal, ends_within, kill }
import ./outcome { Ending }
import ./recorder { BadReport, Recorder }
import ./report_file { poll_interval }
import ./reports
import ./seals
import ./timekeeper { keep_time }

// What stays true from one read of the report to the next.
spec fn has_only_followed(before: Ledger, began: Recorder, now: Ledger, record: Recorder) -> Bool {
  record.has_loaded() == (began.has_loaded() or recorder.has_ever_loaded())
    and record.first_save == began.first_save
    and now.slots == before.slots
    and ledger.carries_on(before, now)
    and loses_only_overwritten(before.saves, now.saves, record.first_save)
    and if not record.has_loaded() { now.saves == before.saves and record.tip == began.tip }
}

// Sees the model to its end, and its saves onto the disk.
pub fn watch(
  edit run: Run,
  edit record: Recorder,
  child: exec.Child,
  signal: SaveSignal,
  edit limit: Deadline,
  edit keeper: Housekeeper,
) -> Ending {
  claim record.has_loaded() == (old record.has_loaded() or recorder.has_ever_loaded())
  claim if not record.has_loaded() { run.ledger.saves == old run.ledger.saves }
  claim ledger.carries_on(old run.ledger, run.ledger)
  claim loses_only_overwritten(old run.ledger.saves, run.ledger.saves, old record.first_save)
  claim before Run.commit(saved) {
    loses_only_overwritten(old run.ledger.saves, saved.ledger.saves, old record.first_save)
  }

  report = record.report

  // Sealing a large save takes a while, so the clock is watched by a task of its own, which cancels
  // the sealing at the slot's end. A task can't edit `limit`, so it hands back a copy.
  (found, (ending, updated)) = tasks.race(
    () => follow(edit run, edit record, child, edit keeper),
    () => {
      var own = limit
      how = tasks.uncanceled(forever, () => keep_time(child, signal, edit own, report))
      own.note_end_of_work(Clock.monotonic())
      (how, own.wait_for_cutoff())
    },
  )
  var bad_report = found
  limit = updated

  // Trouble that has outlasted the model and the sealing gets a little longer to clear. If it was
  // with the report, there may then be more to seal.
  loop {
    invariant has_only_followed(old run.ledger, old record, run.ledger, record)

    if record.sealed_at is some(time) { limit.note_end_of_work(time) }
    added = record.retry_read(run, edit limit) else break
    (bad_report, limit) = tasks.race(
      () => {
        record.catch_up(edit run, added) catch BadReport(bad) { return some(bad.explanation) }
        none
      },
      () => limit.wait_for_cutoff(),
    )
  }

  record.backlog.finish(edit run, edit limit)
  keeper.finish(edit run, edit record, edit limit)

  // Once time is up, nothing that the model said may pass for a failure to load.
  explanation = bad_report else return ending
  if record.has_loaded() or ending is not :stopped(_) { :bad_report(explanation) } else { ending }
}

// Records saves until the model ends. If its report goes wrong, this kills it, and says why.
fn follow(
  edit run: Run,
  edit record: Recorder,
  child: exec.Child,
  edit keeper: Housekeeper,
) -> Text? {
  // No error here can cut the model's time short. It's killed only for a line that breaks the
  // rules, or a reported file that can't be sealed.
  claim succeeds
  claim before kill(_) { reports.Reader.read failed _ or seals.seal failed _ }

  claim record.has_loaded() == (old record.has_loaded() or recorder.has_ever_loaded())
  claim if not record.has_loaded() { run.ledger.saves == old run.ledger.saves }
  claim ledger.carries_on(old run.ledger, run.ledger)
  claim loses_only_overwritten(old run.ledger.saves, run.ledger.saves, old record.first_save)

  var is_behind = false  // whether more of the report may be waiting already
  loop {
    invariant has_only_followed(old run.ledger, old record, run.ledger, record)

    // The report is read after this wait, so the last read has all that the model wrote.
    has_ended = ends_within(child, if is_behind { 0s } else { poll_interval })
    record.backlog.retry(edit run)
    added = record.read_added(run)

    // Pruning gets a turn after each save. But once the model has ended, its saves all come first.
    lines = if keeper.is_wanted() and not has_ended { reports.first_line(added) } else { added[..] }
    is_behind = lines.size < added.size
    record.catch_up(edit run, lines) catch BadReport(bad) {
      kill(child)
      return bad.explanation
    }

    if has_ended { return none }
    if keeper.is_due(run, record) {
      keeper.take_turn(edit run, edit record, child)
      is_behind = true
    }
  }
}
