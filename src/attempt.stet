// An attempt is one start of the model. Each has a new folder, so that it can't overwrite the files
// of another, and what a kill leaves half written is never seen again.
import io
import serving
import ./attempt_files { AttemptFiles }
import ./deadline { Deadline }
import ./housekeeper { Housekeeper }
import ./ledger { Run }
import ./losses { loses_only_overwritten }
import ./model { Briefing, CannotStart, Model, has_model_ended }
import ./outcome { Outcome }
import ./recorder { Recorder }
import ./reports
import ./saves { SaveId }
import ./timekeeper
import ./views
import ./watcher

// Runs the model from a save, or from the start, and records the saves that it makes.
pub fn make(
  edit run: Run,
  the_model: Model,
  restart: SaveId?,
  edit limit: Deadline,
  edit keeper: Housekeeper,
) -> Outcome {
  // Even after an error, the attempt isn't over until the model and all that it started have ended.
  claim Model.start.calls.size <= 1
  claim if succeeds { Model.start called or Deadline.comes_within returned true }
  claim Model.start never returned _ or has_model_ended()

  // Once it has been started, the attempt fails only if trouble outlasts the wait for it to clear.
  claim succeeds or Model.start never returned _ or Deadline.wait_to_retry returned false

  // It's asked to save by its own signal.
  claim before timekeeper.keep_time(_, signal, _, _) { signal == the_model.save_signal }

  // An attempt in which the model never loads changes no save.
  claim if succeeds { result.has_loaded == recorder.has_ever_loaded() }
  claim if succeeds and not result.has_loaded { run.ledger.saves == old run.ledger.saves }
  claim if not recorder.has_ever_loaded() { run.ledger.saves == old run.ledger.saves }
  claim before Run.commit(saved) {
    recorder.has_ever_loaded() or saved.ledger.saves == old run.ledger.saves
  }

  // No attempt touches the slots, or loses anything that the ledger held.
  claim run.ledger.slots == old run.ledger.slots
  claim ledger.carries_on(old run.ledger, run.ledger)
  claim before Run.commit(saved) { saved.ledger.slots == old run.ledger.slots }
  claim before Run.commit(saved) { ledger.carries_on(old run.ledger, saved.ledger) }

  // One in which it does load can spoil only the saves that it makes itself.
  claim loses_only_overwritten(
    old run.ledger.saves,
    run.ledger.saves,
    old run.ledger.saves.all.size,
  )
  claim before Run.commit(saved) {
    loses_only_overwritten(old run.ledger.saves, saved.ledger.saves, old run.ledger.saves.all.size)
  }

  // Suspects are abandoned only once the model has shown that it can load a restart file.
  claim before saves.Saves.abandon_suspects(_) {
    restart is not none and reports.Reader.read returned :loaded
  }

  // A suspect is acquitted only once the model has loaded it.
  claim before saves.Saves.acquit(_, id) { restart == id and reports.Reader.read returned :loaded }

  // It's started only from saves that are on disk.
  claim before Model.start(_, _, _) {
    last Run.commit(saved) returned _ and saved.ledger.saves == old run.ledger.saves
  }

  // The model is given that very save's restart file, and its time.
  claim before model.Model.start(_, told, _) {
    saves = old run.ledger.saves
    told.until == old run.ledger.until and match restart {
      some(id) => id < saves.all.size
        and told.from == saves.all[id].to
        and any io.real_path(root) returned top {
          root == old run.home.root and told.restart == "{top}/{saves.all[id].files.restart.name}"
        }
      none => told.from == saves.start and told.restart == ""
    }
  }

  files = attempt_files.create(edit run, edit limit)
  log = files.name(:log)

  // Waiting for the ledger may have taken the rest of the time.
  if limit.comes_within(0s) {
    return Outcome { has_loaded: false, ending: :cannot_start("time was up"), log }
  }

  briefing = brief(run, restart, files)
  views.say("running the model from {views.origin(run.ledger.saves, restart)}")
  child = run.writing(() => the_model.start(briefing, files.path(run, :log))) catch CannotStart(e) {
    return Outcome { has_loaded: false, ending: :cannot_start(e.reason), log }
  }

  var record = Recorder.new(run, restart, files)

  // A message that nobody reads would block every task, and this has it kept for later instead.
  // It comes after the model's start, since a server's child has fewer rights.
  _serving = serving.begin()
  ending =
    watcher.watch(edit run, edit record, child, the_model.save_signal, edit limit, edit keeper)
  Outcome { has_loaded: record.has_loaded(), ending, log, first_dropped: record.first_dropped }
}

fn brief(run: Run, restart: SaveId?, files: AttemptFiles) -> Briefing {
  saves = run.ledger.saves
  top = io.real_path(run.home.root)
  Briefing {
    restart: if restart is some(id) { "{top}/{saves.all[id].files.restart.name}" } else { "" },
    from: saves.time_at(restart),
    until: run.ledger.until,
    folder: "{top}/{files.name(:folder)}",
    report: "{top}/{files.name(:report)}",
  }
}
