// longrun carries one long simulation across many short slots of machine time. README.md has the
// commands, and what the model has to do.
import cli
import io
import sockets
import ./deadline { Deadline }
import ./ledger { Ledger, Refused }
import ./model { Model, SaveSignal }
import ./saves { Time }
import ./slots { MaxStalls }
import ./views
import ./work

// Carries a long simulation across short slots of machine time.
type Longrun =
  | init(dir: cli.File, Plan)  // begin a run in a folder
  | run(dir: cli.File, model: cli.Setting, arguments: List<Text>, Timing)  // use one slot
  | status(dir: cli.File)  // show the run's slots and saves
  | resume(dir: cli.File)  // let a chain that has given up go on

data Plan {
  from: Time = 0,             // the simulated time at which the model starts
  until: Time,                // the simulated time that it has to reach
  max_stalls: MaxStalls = 3,  // give up after this many slots without progress
} where from < until, "--until has to be later than --from"

data Timing {
  slot: Duration,              // how long this slot lasts, from now
  margin: Duration,            // how long before its end the model is asked to save
  signal: SaveSignal = :usr1,  // the signal that asks the model to save and exit
} where 0s < margin < slot, "--margin has to be above zero, and shorter than --slot"

Longrun is cli.Cli
Timing is cli.Cli { signal as "--signal" }
Plan is cli.Cli { from as "--from TIME", until as "--until TIME" }

table exit_code(phase: ledger.Phase) -> u8 {
  :finished   => 0
  :given_up   => 3
  :unfinished => 75  // This is EX_TEMPFAIL, which asks to be run again.
}

fn conclude(ledger: Ledger) -> u8 {
  for line in views.summary(ledger) { views.say(line) }
  exit_code(ledger.phase())
}

fn run_slot(dir: Path, model: Model, timing: Timing) -> u8 {
  sockets.receive_signals(deadline.warnings, signals => {
    limit = Deadline.new(timing.slot, timing.margin, signals)
    var run = ledger.open(dir)
    work.use_slot(edit run, model, limit)
    conclude(run.ledger)
  })
}

fn carry_out(command: Longrun) -> u8 {
  match command {
    :init(dir, plan) =>
      ledger.create(dir.path(), Ledger.new(plan.from, plan.until, plan.max_stalls))
    :run(dir, program, arguments, timing) => {
      model = Model { program, arguments, save_signal: timing.signal }
      return run_slot(dir.path(), model, timing)
    }
    :resume(dir) => {
      var run = ledger.open(dir.path())
      run.ledger.resume()
      run.commit()
    }
    :status(dir) => io.write_stdout(views.status(ledger.load(dir.path())))
  }

  0
}

fn main() -> u8 {
  command = cli.read<Longrun>("longrun") catch e { return cli.report(e) }
  carry_out(command) catch e {
    message = match e {
      Refused(refused) => refused.message
      io.Error(error) => error.unquoted()
    }

    views.say(message)
    1
  }
}
