// longrun carries one long simulation across many short slots of machine time. README.md has the
// commands, and what the model has to do.
import cli
import io
import ./ledger { Ledger, Refused }
import ./model { Model }
import ./saves { Time }
import ./slots { MaxStalls }
import ./views
import ./work

// Carries a long simulation across short slots of machine time.
type Longrun =
  | init(dir: cli.File, Plan)                                      // begin a run in a folder
  | run(dir: cli.File, model: cli.Setting, arguments: List<Text>)  // use one slot
  | status(dir: cli.File)                                          // show the run's slots and saves

data Plan {
  from: Time = 0,             // the simulated time at which the model starts
  until: Time,                // the simulated time that it has to reach
  max_stalls: MaxStalls = 3,  // give up after this many slots without progress
} where from < until, "--until has to be later than --from"

Longrun is cli.Cli
Plan is cli.Cli { from as "--from TIME", until as "--until TIME" }

table exit_code(phase: ledger.Phase) -> u8 {
  :finished   => 0
  :given_up   => 3
  :unfinished => 75  // This is EX_TEMPFAIL, which asks to be run again.
}

fn run_slot(dir: Path, model: Model) -> u8 {
  var run = ledger.open(dir)
  work.use_slot(edit run, model)
  views.say(views.summary(run.ledger))
  exit_code(run.ledger.phase())
}

fn carry_out(command: Longrun) -> u8 {
  match command {
    :init(dir, plan) =>
      ledger.create(dir.path(), Ledger.new(plan.from, plan.until, plan.max_stalls))
    :run(dir, program, arguments) => return run_slot(dir.path(), Model { program, arguments })
    :status(dir) => io.write_stdout(views.status(ledger.load(dir.path())))
  }

  0
}

fn main() -> u8 {
  command = cli.read<Longrun>("longrun") catch e { return cli.report(e) }
  carry_out(command) catch e {
    message = match e {
      Refused(refused) => refused.message
      io.Error(error) => error.unquoted()
    }

    views.say(message)
    1
  }
}
