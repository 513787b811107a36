// A short run that tests put through faults. It's judged only by what an operator would see: the
// list of segments, and the files that it names.
import io
import system
import server/scenarios { main_host, read_file, run_command }
import ./fake_model
import ./scenes { save_rows }

pub const until = 8
pub const plan: Text = "--until {until} --max-stalls 1000"

// There's time for three steps in a slot, and the model saves after every second one.
pub const slot_command: Literal = "run r --slot 4m --margin 30s -- model --every 2"

// A scene's read_file, write_file and remove_file follow no links, so they need this path.
pub fn resolved(path: Str) -> Text {
  main_host().run_function(() => io.real_path(system.any_path(path)) catch _ { path })
}

// The listed files, end to end, have each step once, and are the very steps that led up to the last
// save. Returns the time that they reach.
pub fn check_history() -> Int {
  listing = run_command("segments r --verify")
  expect listing.exit_code is 0 | 75
  pruned = save_rows().filter(row => row.is_pruned() and row.standing == "in the history")
  var reached = 0, output = "", last_restart: Text? = "end"
  for line in listing.stdout.lines() {
    [from, to, path] = line.split('\t').list() else panic("a line has three fields")
    expect from == "{reached}"
    reached = to.to_int() else panic("a time is a number")
    output += read_file(resolved(path)) else panic("a listed file exists")
    last_restart = read_file(resolved(path.replace("out-", "restart-")))
    expect last_restart is not none or pruned.any(row => row.to == reached)
  }

  expect output.lines().map(line => line.cut(' ').0.to_int() else -1)
    == List.filled_by(reached, i => i + 1)
  if last_restart is some(text) { expect text == output + "end" or text == "damaged" }
  expect read_file(fake_model.torn_marker) is none
  reached
}

pub fn finish(command: Str = slot_command) {
  for _ in 0..until {
    if run_command(command).exit_code != 75 { break }
  }

  expect check_history() == until
}
