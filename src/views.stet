// What the operator reads about a run.
import printf
import system
import time
import unicode
import ./ledger { Ledger }
import ./pruner
import ./saves { Save, SaveId, Saves }
import ./slots { Slots }

// Writes one line to standard error.
pub fn say(message: Str) { Log.line("longrun: {system.unquoted_line(message)}") }

// Names a place to run the model from.
pub fn origin(saves: Saves, restart: SaveId?) -> Text {
  name = if restart is some(id) { "save {id}" } else { "the start" }
  "{name}, at time {saves.time_at(restart)}"
}

// Says where the run stands, and if the chain has ended, why.
pub fn summary(ledger: Ledger) -> List<Text> {
  position = ledger.saves.position()
  match ledger.phase() {
    :finished => ["finished at time {position}"]
    :unfinished => ["at time {position} of {ledger.until}, and needs another slot"]
    :given_up => {
      stalls = ledger.slots.stalls.with_noun("slot", "slots")
      var lines: List<Text> = [
        "gave up at time {position} of {ledger.until}, after {stalls} without progress:",
      ]
      lines.extend(stalled_slots(ledger.slots).last_items(ledger.slots.stalls))
      lines.push("once the cause is mended, `longrun resume` lets the chain go on")
      lines
    }
  }
}

fn stalled_slots(slots: Slots) -> List<Text> {
  var lines = List<Text>()
  for index, slot in slots.past {
    if slot.progress is :stalled {
      lines.push("  slot {index + 1}, from time {slot.from} to {slot.to}: {slot.ending}")
    }
  }

  lines
}

pub fn status(ledger: Ledger, root: Path) -> Text {
  var text = ""
  for line in summary(ledger) { text.add("{printf.replace_control_chars(line)}\n") }
  for rows in [slot_rows(ledger.slots), save_rows(ledger.saves, root)] {
    has_only_heading = rows.size == 1
    if not has_only_heading { text.add("\n{unicode.format_table(rows, [])}") }
  }

  text
}

fn slot_rows(slots: Slots) -> List<List<Text>> {
  var rows: List<List<Text>> = [["SLOT", "BEGAN", "FROM", "TO", "PROGRESS", "ENDING"]]
  for index, slot in slots.past {
    rows.push([
      "{index + 1}",
      date(slot.began),
      "{slot.from}",
      "{slot.to}",
      slot.progress.label,
      slot.ending,
    ])
  }

  if slots.open is some(slot) {
    rows.push([
      "{slots.past.size + 1}",
      date(slot.began),
      "{slot.from}",
      "-",
      "-",
      "still running, or killed",
    ])
  }

  rows
}

fn date(moment: Moment) -> Text {
  time.format(Moment.from_seconds(moment.seconds())).replace(".000Z", "Z")
}

fn save_rows(saves: Saves, root: Path) -> List<List<Text>> {
  history = Set.of(saves.history())
  var rows: List<List<Text>> = [["SAVE", "PARENT", "FROM", "TO", "RESTART", "STANDING"]]
  for id, save in saves.all {
    parent = if save.parent is some(number) { "{number}" } else { "start" }
    standing = describe_standing(save, history.has(id))
    restart: Text = if pruner.has_deleted(save, root) { "pruned" } else { save.files.restart.name }
    rows.push(["{id}", parent, "{save.from}", "{save.to}", restart, standing])
  }

  rows
}

fn describe_standing(save: Save, is_in_history: Bool) -> Text {
  if save.suspicion() is some(reason) { return "suspect: {reason}" }
  if save.standing is :abandoned(reason) { return "abandoned: {reason}" }
  if is_in_history { "in the history" } else { "on a side branch" }
}
