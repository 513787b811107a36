// Moving a run's end with `run --until`, through the real main on a simulated machine.
import server/scenarios {
  CommandResult, check_all_or_nothing, check_concurrent, kill, power_loss, read_file, run_command,
  start_command, wait,
}
import ./scenes { first_status_line, refusal, save_twice, with_run }

with scenarios

const plan: Literal = "--until 30 --max-stalls 2"

// There's time for 35 steps, and the model saves after every tenth.
fn slot_command(options: Str, quirks: Str = "") -> Text {
  "run r --slot 36m30s --margin 1m {options} -- model {quirks}"
}

fn slot(options: Str, quirks: Str = "") -> CommandResult {
  run_command(slot_command(options, quirks))
}

const broken: Literal = "--defect crashes"
const too_early: Literal = "--until has to be later than the run's start"

test "a finished run goes on from its last save to a later end, which later slots keep" {
  with_run(plan, () => {
    first = slot(each("", "--keep 1"))
    expect first.exit_code == 0
    moved = slot("--until 68")
    expect moved.exit_code == 75 and moved.stdout == "" and moved.stderr.contains("time 65 of 68")
    expect run_command("segments r").exit_code == 75

    last = slot(each("", "--until 68"))
    expect last.exit_code == 0
    expect last.stdout == first.stdout + """
      30\t40\tr/attempts/2/out-40
      40\t50\tr/attempts/2/out-50
      50\t60\tr/attempts/2/out-60
      60\t65\tr/attempts/2/out-65
      65\t68\tr/attempts/3/out-68

      """
  })
}

test "an end that the history reaches finishes the run, with no model, and all of it is listed" {
  with_run(plan, () => {
    save_twice()
    stalls = each(0, 2)
    for _ in 0..stalls { _ = slot("", broken) }
    history = run_command("segments r").stdout
    finished = CommandResult { stdout: history, stderr: "longrun: finished at time 20\n" }
    expect slot("--until {each(1, 10, 15, 20)}") == finished
    expect run_command("segments r") == finished and slot("") == finished

    if stalls == 2 {
      expect slot("--until 21").exit_code == 3 and run_command("resume r").exit_code == 0
    }

    last = slot("--until 21")
    expect last.stdout.starts_with(history) and last.stderr.ends_with("finished at time 21\n")
  })
}

test "stalls from before a move still count, and a chain that has given up just records its end" {
  with_run(plan, () => {
    save_twice()
    stalls = each(1, 2)
    for _ in 0..stalls { _ = slot("", broken) }
    until = each(25, 60)
    last = slot("--until {until}", broken)
    expect last.exit_code == 3 and last.stderr.contains("running the model") == (stalls == 1)
    expect first_status_line().starts_with("gave up at time 20 of {until}")
  })
}

test "a job script that gives the same end in every slot still gives up, until it's resumed" {
  with_run(plan, () => {
    option = "--until {each(30, 33)}"
    (defect, is_killed) = each(("crashes", false), ("removes-report", false), ("hangs", true))
    for _ in 0..2 {
      _ = start_command(slot_command(option, "--defect {defect}"))
      wait(1m)
      if is_killed { kill() }
    }

    for _ in 0..2 {
      result = slot(option)
      expect result.exit_code == 3 and result.stderr.starts_with("longrun: gave up at time 0")
    }

    expect run_command("resume r").exit_code == 0 and slot(option).exit_code == 0
  })
}

test "a job script that gives a different end in every slot still gives up" {
  with_run(plan, () => {
    for index, code in [75, 3, 3] {
      expect slot("--until {40 + index}", broken).exit_code == code
    }

    expect first_status_line().starts_with("gave up at time 0 of 42")
    expect read_file("r/attempts/3.log") is none
  })
}

test "a move leaves the suspects as they are" {
  with_run(plan, () => {
    save_twice()
    _ = run_command("run r --slot 6m30s --margin 1m -- model --ignore-restart")
    expect first_status_line() == "at time 5 of 30, and needs another slot"
    expect slot("--until 4").stderr == "longrun: finished at time 5\n"
    expect run_command("status r").stdout.count("suspect: ") == 2
  })
}

test "the new end outlasts a slot that's killed before it saves" {
  with_run(plan, () => {
    expect slot("").exit_code == 0
    _ = start_command(slot_command("--until 60", "--defect hangs"))
    wait(1s)
    if each(true, false) { kill() } else { power_loss() }
    expect first_status_line() == "at time 30 of 60, and needs another slot"
    expect slot("").stderr.ends_with("finished at time 60\n")
  })
}

test "a killed slot is judged before the move, and gives back the saves that failed in it" {
  with_run(plan, () => {
    save_twice()
    _ = start_command(slot_command("", "--reject 20 --defect hangs"))
    wait(1m)
    kill()
    expect slot("--until 60", broken).exit_code == 3
    expect first_status_line() == "gave up at time 20 of 60, after 2 slots without progress:"
    expect run_command("status r").stdout.contains("no progress  the wrapper was killed")
  })
}

test "an end that isn't a whole number past the start changes nothing, even after a kill" {
  with_run(plan, () => {
    was_killed = each(true, false)
    if was_killed {
      _ = start_command(slot_command(""))
      wait(1m)
      kill()
    }

    before = read_file("r/ledger.json")
    for time in ["1.5", "soon", "''", "9223372036854775808"] {
      expect slot("--until {time}").exit_code == 2
    }

    for time in [0, -1, Int.min_value()] { expect slot("--until {time}") == refusal(too_early) }
    expect read_file("r/ledger.json") == before
    expect (read_file("r/lock") is not none) == was_killed
  })
}

test "the new end is compared with the run's own start" {
  with_run(plan, () => {
    from = each(-5, 5)
    expect run_command("init q --from {from} --until 30").exit_code == 0
    line = "run q --slot 1h --margin 1m --until"
    expect run_command("{line} {from} model") == refusal(too_early)
    expect run_command("{line} {from + 1} model").stderr.ends_with("finished at time {from + 1}\n")
  })
}

test "the end isn't moved while a slot is running" {
  with_run(plan, () => {
    wrapper = start_command(slot_command(""))
    wait(1m)
    before = read_file("r/ledger.json")
    expect slot("--until 60") == refusal("another longrun is working on r")
    expect read_file("r/ledger.json") == before
    expect wrapper.wait_for_exit(1h) == 0 and first_status_line() == "finished at time 30"
  })
}

test "a move and another command at once don't undo each other" {
  set_time_limit(120s)
  with_run(plan, () => {
    expect slot("", "--every 1 --crash-at 4").exit_code == 75
    other = each("abandon r 2", "resume r", "segments r", slot_command("--until 1"))
    check_concurrent(slot_command("--until 2"), other, reads: ["status r"], busy: [
      "another longrun",
    ])
  })
}

test "whatever fails, the end of a chain that has given up is moved completely or not at all" {
  set_time_limit(120s)
  with_run(plan, () => {
    for code in [75, 75, 3] { expect slot("", "--every 1 --crash-at 3").exit_code == code }
    check_all_or_nothing(slot_command("--until 2"), reads: ["status r"])
  })
}
