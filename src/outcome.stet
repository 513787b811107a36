// How an attempt ended, and how that's put to the operator.
import exec
import ./model
import ./recorder { Dropped }

pub type Ending =
  | cannot_start(reason: Text)
  | bad_report(explanation: Text)
  | ended(exec.StopResult)  // It ended by itself, with time to spare.
  | stopped(Stop)

// What happened when time was up.
pub type Stop = still_loading | obeyed(exec.StopResult) | too_slow

pub data Outcome { has_loaded: Bool, ending: Ending, log: Text, first_dropped: Dropped? = none }

pub fn Outcome.explanation(self) -> Text {
  what = match @ending {
    :cannot_start(reason) => return "the model couldn't be started: {reason}"
    :bad_report(explanation) => explanation
    :ended(exit) if @has_loaded => "the model {model.describe(exit)}"
    :ended(exit) => "the model {model.describe(exit)} while loading"
    :stopped(:still_loading) => "time was up before the model reported that it had loaded"
    :stopped(:obeyed(exit)) => "time was up, and the model {model.describe(exit)}"
    :stopped(:too_slow) => "the model was asked to save and exit, took too long, and was killed"
  }

  ending = "{what} (see {@log})"
  dropped = @first_dropped else return ending
  "{ending}; the save at time {dropped.time} couldn't be sealed " + match dropped.cause {
    :too_late =>
      "before the slot's end, so it was dropped, with any after it: try a larger --margin"
    :displaced => "while the run was out of its place, so it was dropped, with any after it"
  }
}
