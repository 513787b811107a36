// Suspects that outlast their slot, through the real main on a simulated machine.
import server/scenarios { CommandResult, kill, run_command, start_command, wait }
import ./fake_model
import ./main

with scenarios

// The model saves after each step, which takes 62 s. There's time for some failures to load too.
fn command(steps: Int, quirks: Str) -> Text {
  "run r --slot {62s * steps + 50s} --margin 10s -- model --every 1 {quirks}"
}

fn slot(steps: Int, quirks: Str = "") -> CommandResult { run_command(command(steps, quirks)) }

// Plays a scene in which the saves at 1, 2 and 3 have crashed the model, and a new branch is at 2.
fn with_suspects(scene: fn()) {
  scenarios.run(main.main, autostart: false, other_programs: fake_model.play, () => {
    expect run_command("init r --until 100 --max-stalls 100").exit_code == 0
    expect slot(3).exit_code == 75 and slot(2, "--reject 1 --reject 2 --reject 3").exit_code == 75
    expect standings() == at_first
    scene()
  })
}

const at_first: Literal = "suspect suspect suspect usable usable"

fn standings() -> Text {
  rows = run_command("status r").stdout.cut_text("STANDING\n").1 else panic("there are saves")
  rows.lines().map(row => row.words().get(5)?.strip_suffix(":") else "usable").join(" ")
}

// Where the model was run from, as in "save 2" or "the start".
fn origins(messages: Str) -> List<Text> {
  messages.lines()
    .filter_map(line => line.strip_prefix("longrun: running the model from "))
    .map(rest => "{rest.cut(',').0}")
}

test "neither resume nor a model that loads nothing brings back a branch that crashed" {
  with_suspects(() => {
    listed = run_command("segments r")
    _ = run_command(each("resume r", command(0, "--defect crashes"), command(0, "--defect hangs")))
    expect standings() == at_first and run_command("segments r") == listed
  })
}

test "loading the new branch abandons every suspect, and not just the one that was retried" {
  with_suspects(() => {
    result = slot(0, "--reject 3")
    expect origins(result.stderr) == ["save 2", "save 4"]
    expect standings() == "abandoned abandoned abandoned usable usable"
    expect result.stderr.contains("abandoned 3 saves")
  })
}

test "a suspect that fails again is named in the explanation, even of a killed slot" {
  with_suspects(() => {
    _ = start_command(command(0, "--defect quits --load-time 30s"))
    wait(35s)
    if each(true, false) { kill() } else { wait(1m) }
    expect run_command("resume r").exit_code == 0 and standings() == at_first
    expect run_command("status r").stdout
      .contains("the furthest save that failed was save 2, at time 3: the model exited with code 0")
  })
}
