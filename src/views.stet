// What the operator reads about a run.
import system
import ./ledger { Ledger }

// Writes one line to standard error.
pub fn say(message: Str) { Log.line("longrun: {system.unquoted_line(message)}") }

// One line on where the run stands.
pub fn summary(ledger: Ledger) -> Text {
  position = ledger.saves.position()
  match ledger.phase() {
    :finished => "finished at time {position}"
    :unfinished => "at time {position} of {ledger.until}, and needs another slot"
    :given_up => {
      stalls = ledger.slots.stalls.with_noun("slot", "slots")
      "gave up at time {position} of {ledger.until}, after {stalls} without progress"
    }
  }
}

pub fn status(ledger: Ledger) -> Text { "{summary(ledger)}\n" }
