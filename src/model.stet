// Starts the model's process, waits for it or kills it, and says how it ended.
import exec
import tasks
import unix
import ./saves { Time }

// The signals by which a model can be asked to save and exit.
pub table SaveSignal | kind: unix.SignalKind {
  usr1               | :usr1
  usr2               | :usr2
  term               | :term
  int                | :int
  hup                | :hup
}

pub data Model { program: Text, arguments: List<Text>, save_signal: SaveSignal }

// What the model is told. The paths are absolute, since it may change its working folder. `restart`
// is empty if it has to begin at the start.
pub data Briefing { restart: Text, from: Time, until: Time, folder: Text, report: Text }

pub data CannotStart { reason: Text }

spec fn is_told(start: exec.Start, name: Str, value: Str) -> Bool {
  start.env.any(variable => variable.name.text() == name)
    and start.env.all(variable => variable.name.text() != name or variable.value == value)
}

pub fn Model.start(self, briefing: Briefing, log: Path) -> exec.Child {
  claim before exec.start(_, given) { given.group == :tree(0s) }

  // The restart file and the times reach the model under the names that it looks for.
  claim before exec.start(_, given) {
    is_told(given, "LONGRUN_RESTART", briefing.restart)
      and is_told(given, "LONGRUN_FROM", "{briefing.from}")
      and is_told(given, "LONGRUN_UNTIL", "{briefing.until}")
  }

  options = exec.Start {
    output: :file(log, :append),
    error: :same_as_output,
    // Whatever the model starts dies with it, and with this program, even if it has detached.
    group: :tree(0s),
    env: [
      exec.Variable { name: "LONGRUN_RESTART", value: briefing.restart },
      exec.Variable { name: "LONGRUN_FROM", value: "{briefing.from}" },
      exec.Variable { name: "LONGRUN_UNTIL", value: "{briefing.until}" },
      exec.Variable { name: "LONGRUN_FOLDER", value: briefing.folder },
      exec.Variable { name: "LONGRUN_REPORT", value: briefing.report },
    ],
  }

  match exec.start(exec.any_program(@program, @arguments), options) {
    :started(child) => child
    :not_runnable => fail CannotStart { reason: "{@program}: it isn't a program" }
    :failed(cause) => fail CannotStart { reason: "{@program}: {cause}" }
  }
}

pub spec fn has_model_ended() -> Bool { Exec.has_ended returned true }

pub fn ends_within(child: exec.Child, time: Duration) -> Bool {
  _ = tasks.limit_waits(time, () => Exec.wait_without_reaping(child))
  Exec.has_ended(child)
}

// The signal fails only if the model has just ended. A cancel mustn't cut the wait short.
pub fn kill(child: exec.Child) {
  _ = Exec.signal(child, :kill, true)
  tasks.uncanceled(forever, () => while not ends_within(child, forever) {})
}

// Completes a sentence that begins "the model".
pub fn describe(exit: exec.StopResult) -> Text {
  match exit {
    :exited(code) => "exited with code {code}"
    :killed(signal) => "was killed by signal {signal}"
    :gone | :timed_out => "wasn't seen to end"
  }
}
