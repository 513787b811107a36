// What the tests share that run the real main on a simulated machine. Their run is in the folder r.
// A name that ends in `command` gives a command line, and one that ends in `slot` runs one.
import file_details
import io
import json
import server/scenarios { CommandResult, main_host, read_file, run_command }
import ./fake_model
import ./ledger { Ledger }
import ./main

pub fn with_tool(scene: fn()) {
  scenarios.run(main.main, autostart: false, other_programs: fake_model.play, scene)
}

// Plays a scene that begins with a new run. `plan` has the options for `init`.
pub fn with_run(plan: Str = "--until 30", scene: fn()) {
  with_tool(() => {
    expect run_command("init r {plan}").exit_code == 0
    scene()
    expect read_file(fake_model.torn_marker) is none
  })
}

pub fn on_machine(action: fn() fails io.Error) {
  main_host().run_function(() => action() catch e { panic("{e}") })
}

pub fn chmod(path: Path, mode: Int) { on_machine(() => file_details.chmod(path, mode)) }

// There's time for the model to reach time 30.
pub fn long_slot(quirks: Str = "") -> CommandResult {
  run_command("run r --slot 1h --margin 1m -- model {quirks}")
}

// The model is asked to save after 15.5 minutes, and is killed 3 minutes later.
pub const short_command: Literal = "run r --slot 19m30s --margin 4m -- model"

// Runs a short slot, which has to end in time.
pub fn short_slot(quirks: Str = "") -> CommandResult {
  began = Clock.monotonic()
  result = run_command("{short_command} {quirks}")
  expect Clock.monotonic() - began < 19m
  result
}

// The list after one slot has taken a run from time 0 to 30.
pub const first_segments: Literal = """
  0\t10\tr/attempts/1/out-10
  10\t20\tr/attempts/1/out-20
  20\t30\tr/attempts/1/out-30

  """

// Leaves the run with saves at 10 and 20.
pub fn save_twice() { expect long_slot("--crash-at 25").exit_code == 75 }

pub fn refusal(message: Str) -> CommandResult {
  CommandResult { exit_code: 1, stderr: "longrun: {message}\n" }
}

// The time and the standing of each save in the ledger, as in "10 usable, 20 abandoned".
pub fn standings() -> Text {
  saved = json.decode<Ledger>(read_file("r/ledger.json") else panic("init wrote it"))
  saved.saves.all.map(save => "{save.to} {"{save.standing}".cut('(').0}").join(", ")
}

pub fn first_status_line() -> Text { run_command("status r").stdout.cut('\n').0 }

// A save, as `status` shows it.
pub data Row { id: Int, parent: Int?, from: Int, to: Int, restart: Text, standing: Text }

pub fn Row.is_usable(self) -> Bool { @standing is "in the history" | "on a side branch" }
pub fn Row.is_pruned(self) -> Bool { @restart == "r/pruned" }
pub fn Row.is_abandoned(self) -> Bool { @standing.starts_with("abandoned: ") }

pub fn save_rows() -> List<Row> {
  status = run_command("status r")
  expect status.exit_code == 0
  (status.stdout.cut_text("STANDING\n").1 else "").lines().map(line => {
    words = line.words().list()
    Row {
      id: words[0].to_int() else panic("a save has a number"),
      parent: words[1].to_int(),
      from: words[2].to_int() else panic("a time is a number"),
      to: words[3].to_int() else panic("a time is a number"),
      restart: "r/{words[4]}",
      standing: words[5..].join(" "),
    }
  })
}
