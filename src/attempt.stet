// An attempt is one start of the model. Each has a new folder, so that it can't overwrite the files
// of another, and what a kill leaves half written is never seen again.
import exec
import io
import serving
import tasks
import ./attempt_files { AttemptFiles }
import ./deadline { Deadline }
import ./housekeeper { Housekeeper }
import ./ledger { Run }
import ./model { Briefing, Model, ends_within, has_model_ended, kill }
import ./outcome { Ending, Outcome }
import ./recorder { BadReport, Recorder }
import ./report_file { ReportFile }
import ./reports
import ./saves { SaveId }
import ./seals
import ./timekeeper { keep_time }
import ./views

// Polling works on a cluster's shared disks, where inotify doesn't.
const poll_interval = 500ms

// Runs the model from a save, or from the start, and records the saves that it makes.
pub fn make(
  edit run: Run,
  the_model: Model,
  restart: SaveId?,
  edit limit: Deadline,
  edit keeper: Housekeeper,
) -> Outcome {
  // Even after an error, the attempt isn't over until the model and all that it started have ended.
  claim Model.start.calls.size <= 1
  claim if succeeds { Model.start called or Deadline.comes_within returned true }
  claim Model.start never returned _ or has_model_ended()

  // Once it has been started, the attempt fails only if trouble outlasts the wait for it to clear.
  claim succeeds or Model.start never returned _ or Deadline.wait_to_retry returned false

  // It's asked to save by its own signal.
  claim before keep_time(_, signal, _, _) { signal == the_model.save_signal }

  // An attempt in which the model never loads changes no save.
  claim if succeeds { result.has_loaded == recorder.has_ever_loaded() }
  claim if succeeds and not result.has_loaded { run.ledger.saves == old run.ledger.saves }
  claim if not recorder.has_ever_loaded() { run.ledger.saves == old run.ledger.saves }
  claim before Run.commit(saved) {
    recorder.has_ever_loaded() or saved.ledger.saves == old run.ledger.saves
  }

  // No attempt touches the slots, or loses anything that the ledger held.
  claim run.ledger.slots == old run.ledger.slots
  claim ledger.carries_on(old run.ledger, run.ledger)
  claim before Run.commit(saved) { saved.ledger.slots == old run.ledger.slots }
  claim before Run.commit(saved) { ledger.carries_on(old run.ledger, saved.ledger) }

  // One in which it does load can spoil only the saves that it makes itself.
  claim recorder.spares_saves(old run.ledger.saves, run.ledger.saves, old run.ledger.saves.all.size)
  claim before Run.commit(saved) {
    recorder.spares_saves(old run.ledger.saves, saved.ledger.saves, old run.ledger.saves.all.size)
  }

  // Suspects are abandoned only once the model has shown that it can load a restart file.
  claim before saves.Saves.abandon_suspects(_) {
    restart is not none and reports.Reader.read returned :loaded
  }

  // A suspect is acquitted only once the model has loaded it.
  claim before saves.Saves.acquit(_, id) { restart == id and reports.Reader.read returned :loaded }

  // It's started only from saves that are on disk.
  claim before Model.start(_, _, _) {
    last Run.commit(saved) returned _ and saved.ledger.saves == old run.ledger.saves
  }

  // The model is given that very save's restart file, and its time.
  claim before model.Model.start(_, told, _) {
    saves = old run.ledger.saves
    told.until == old run.ledger.until and match restart {
      some(id) => id < saves.all.size
        and told.from == saves.all[id].to
        and any io.real_path(root) returned top {
          root == old run.home.root and told.restart == "{top}/{saves.all[id].files.restart.name}"
        }
      none => told.from == saves.start and told.restart == ""
    }
  }

  files = attempt_files.create(edit run, edit limit)
  log = files.name(:log)

  // Waiting for the ledger may have taken the rest of the time.
  if limit.comes_within(0s) {
    return Outcome { has_loaded: false, ending: :cannot_start("time was up"), log }
  }

  briefing = brief(run, restart, files)
  views.say("running the model from {views.origin(run.ledger.saves, restart)}")
  run.confirm()
  child = the_model.start(briefing, files.path(run, :log)) catch e {
    return Outcome { has_loaded: false, ending: :cannot_start(e.reason), log }
  }

  var record = Recorder.new(run, restart, files)

  // A message that nobody reads would block every task, and this has it kept for later instead.
  // It comes after the model's start, since a server's child has fewer rights.
  _serving = serving.begin()
  (bad_report, ending) =
    watch(edit run, edit record, child, the_model.save_signal, edit limit, edit keeper)

  // Once time is up, nothing that the model said may pass for a failure to load.
  has_loaded = record.has_loaded()
  first_dropped = record.first_dropped
  if bad_report is some(explanation) and (has_loaded or ending is not :stopped(_)) {
    return Outcome { has_loaded, ending: :bad_report(explanation), log, first_dropped }
  }

  Outcome { has_loaded, ending, log, first_dropped }
}

fn brief(run: Run, restart: SaveId?, files: AttemptFiles) -> Briefing {
  saves = run.ledger.saves
  top = io.real_path(run.home.root)
  Briefing {
    restart: if restart is some(id) { "{top}/{saves.all[id].files.restart.name}" } else { "" },
    from: saves.time_at(restart),
    until: run.ledger.until,
    folder: "{top}/{files.name(:folder)}",
    report: "{top}/{files.name(:report)}",
  }
}

// Sees the model to its end, and its saves onto the disk. Returns what was wrong with its report,
// if anything, and how it ended.
fn watch(
  edit run: Run,
  edit record: Recorder,
  child: exec.Child,
  signal: model.SaveSignal,
  edit limit: Deadline,
  edit keeper: Housekeeper,
) -> (Text?, Ending) {
  claim record.has_loaded() == (old record.has_loaded() or recorder.has_ever_loaded())
  claim if not record.has_loaded() { run.ledger.saves == old run.ledger.saves }
  claim ledger.carries_on(old run.ledger, run.ledger)
  claim recorder.spares_saves(old run.ledger.saves, run.ledger.saves, old record.first_save)

  report = record.report

  // Sealing a large save takes a while, so the clock is watched by a task of its own, which cancels
  // the sealing at the slot's end. A task can't edit `limit`, so it hands back a copy.
  (found, (ending, updated)) = tasks.race(
    () => follow(edit run, edit record, child, edit keeper),
    () => {
      var own = limit
      how = tasks.uncanceled(forever, () => keep_time(child, signal, edit own, report))
      own.note_end_of_work(Clock.monotonic())
      (how, own.wait_for_cutoff())
    },
  )
  var bad_report = found
  limit = updated
  if record.sealed_at is some(time) { limit.note_end_of_work(time) }

  // Any trouble that has outlasted the model and the sealing gets a little longer to clear.
  if record.retry_read(run, edit limit) is some(added) {
    (bad_report, limit) = tasks.race(
      () => {
        record.catch_up(edit run, added) catch BadReport(bad) { return some(bad.explanation) }
        none
      },
      () => limit.wait_for_cutoff(),
    )
    if record.sealed_at is some(time) { limit.note_end_of_work(time) }
  }

  record.backlog.finish(edit run, edit limit)
  keeper.finish(edit run, edit record, edit limit)
  (bad_report, ending)
}

// Records saves until the model ends. If its report goes wrong, this kills it, and says why.
fn follow(
  edit run: Run,
  edit record: Recorder,
  child: exec.Child,
  edit keeper: Housekeeper,
) -> Text? {
  // No error here can cut the model's time short. It's killed only for a line that breaks the
  // rules, or a reported file that can't be sealed.
  claim succeeds
  claim before kill(_) { reports.Reader.read failed _ or seals.seal failed _ }

  claim record.has_loaded() == (old record.has_loaded() or recorder.has_ever_loaded())
  claim if not record.has_loaded() { run.ledger.saves == old run.ledger.saves }
  claim ledger.carries_on(old run.ledger, run.ledger)
  claim recorder.spares_saves(old run.ledger.saves, run.ledger.saves, old record.first_save)

  var is_behind = false  // whether more of the report may be waiting already
  loop {
    invariant record.has_loaded() == (old record.has_loaded() or recorder.has_ever_loaded())
    invariant run.ledger.slots == old run.ledger.slots
    invariant record.first_save == old record.first_save
    invariant ledger.carries_on(old run.ledger, run.ledger)
    invariant recorder.spares_saves(old run.ledger.saves, run.ledger.saves, record.first_save)
    invariant if not record.has_loaded() {
      run.ledger.saves == old run.ledger.saves and record.tip == old record.tip
    }

    // The report is read after this wait, so the last read has all that the model wrote.
    has_ended = ends_within(child, if is_behind { 0s } else { poll_interval })
    record.backlog.retry(edit run)
    added = record.read_added(run)

    // Pruning gets a turn after each save. But once the model has ended, its saves all come first.
    lines = if keeper.is_wanted() and not has_ended { reports.first_line(added) } else { added[..] }
    is_behind = lines.size < added.size
    record.catch_up(edit run, lines) catch BadReport(bad) {
      kill(child)
      return bad.explanation
    }

    if has_ended { return none }
    if keeper.is_due(run, record) {
      (report, bytes_read) = (record.report, record.bytes_read)
      tasks.cancel_when(
        () => keeper.prune(edit run, edit record.backlog),
        () => wait_for_news(child, report, bytes_read),
      )
      is_behind = true
    }
  }
}

// Waits until the model has ended or added to its report, or the task is canceled.
fn wait_for_news(child: exec.Child, report: ReportFile, bytes_read: Size) {
  while not ends_within(child, poll_interval) and not tasks.is_canceled() {
    if not report.is_silent(bytes_read) { return }
  }
}
