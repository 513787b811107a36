// An attempt is one start of the model. Each has a new folder, so that it can't overwrite the files
// of another, and what a kill leaves half written is never seen again.
import exec
import io
import tasks
import ./ledger { Run }
import ./model { Briefing, Model }
import ./recorder { BadReport, Recorder }
import ./saves { SaveId }
import ./views

// Polling works on a cluster's shared disks, where inotify doesn't.
const poll_interval = 500ms

pub type Ending =
  | cannot_start(reason: Text)
  | bad_report(explanation: Text)
  | ended(exec.StopResult)

pub data Outcome { has_loaded: Bool, ending: Ending, log: Text }

pub fn Outcome.explanation(self) -> Text {
  what = match @ending {
    :cannot_start(reason) => return "the model couldn't be started: {reason}"
    :bad_report(explanation) => explanation
    :ended(exit) if @has_loaded => "the model {model.describe(exit)}"
    :ended(exit) => "the model {model.describe(exit)} while loading"
  }

  "{what} (see {@log})"
}

// Runs the model from a save, or from the start, and records the saves that it makes.
pub fn make(edit run: Run, the_model: Model, restart: SaveId?) -> Outcome {
  number = claim_number(edit run)
  folder = "attempts/{number}"
  log = "{folder}.log"
  report: Path = "{run.dir}/attempts/{number}.report"
  io.make_folders("{run.dir}/attempts/{number}")
  io.save(report, "")

  top = io.real_path(run.dir)
  briefing = Briefing {
    restart: if restart is some(id) {
      "{top}/{run.ledger.saves.all[id].files.restart.name}"
    } else {
      ""
    },
    from: run.ledger.saves.time_at(restart),
    until: run.ledger.until,
    folder: "{top}/{folder}",
    report: "{top}/{folder}.report",
  }

  origin = if restart is some(id) { "save {id}" } else { "the start" }
  views.say("running the model from {origin}, at time {briefing.from}")
  child = the_model.start(briefing, "{run.dir}/attempts/{number}.log") catch e {
    return Outcome { has_loaded: false, ending: :cannot_start(e.reason), log }
  }

  var record = Recorder.new(run, restart, report, folder)
  ending = follow(edit run, edit record, child) catch BadReport(bad) {
    _ = exec.stop(child, :kill, 0s)
    Ending.bad_report(bad.explanation)
  }

  Outcome { has_loaded: record.has_loaded(), ending, log }
}

// A folder can be ahead of the ledger, if that was restored from a backup.
fn claim_number(edit run: Run) -> Size {
  run.ledger.attempts += 1
  while io.exists("{run.dir}/attempts/{run.ledger.attempts}") { run.ledger.attempts += 1 }
  run.commit()
  run.ledger.attempts
}

fn follow(edit run: Run, edit record: Recorder, child: exec.Child) -> Ending {
  loop {
    // The report is read after this wait, so the last read has all that the model wrote.
    has_ended = ends_within(child, poll_interval)
    record.catch_up(edit run)
    if has_ended { return :ended(exec.wait_for_end(child)) }
  }
}

fn ends_within(child: exec.Child, time: Duration) -> Bool {
  _ = tasks.limit_waits(time, () => Exec.wait_without_reaping(child))
  Exec.has_ended(child)
}
