// Slots that stall, and chains that end, through the real main on a simulated machine.
import server/scenarios { CommandResult, kill, remove_file, run_command, start_command, wait }
import ./scenes {
  first_segments, first_status_line, long_slot, save_twice, short_command, short_slot, standings,
  with_run,
}

with scenarios

test "repeated slots without progress end the chain, with an explanation" {
  with_run(() => {
    save_twice()
    expect long_slot("--crash-at 25").exit_code == 75
    expect short_slot("--load-time 1h").exit_code == 75
    explanation = """
      longrun: gave up at time 20 of 30, after 3 slots without progress:
      longrun:   slot 2, from time 20 to 20: the model exited with code 8 (see attempts/3.log)
      longrun:   slot 3, from time 20 to 20: time was up before the model reported that it had loaded (see attempts/4.log)
      longrun:   slot 4, from time 20 to 20: the model couldn't be started: absent: no such file or folder
      longrun: once the cause is mended, `longrun resume` lets the chain go on

      """
    Exec.only_scripts = true
    last = run_command("run r --slot 1h --margin 1m absent")
    expect last.exit_code == 3 and last.stderr.ends_with(explanation)
    Exec.only_scripts = false

    expect long_slot() == CommandResult { exit_code: 3, stderr: explanation }
    expect run_command("resume r") == CommandResult {}
    expect long_slot().exit_code == 0
  })
}

test "a slot whose wrapper is killed is judged by what it saved" {
  with_run(() => {
    for time in [12m, 1m, 1m, 1m] {
      wrapper = start_command(short_command)
      wait(time)
      expect wrapper.exit_code() is none
      kill()
    }

    result = long_slot()
    expect result.exit_code == 3
    expect result.stderr.contains("slot 4, from time 10 to 10: the wrapper was killed")
  })
}

test "a slot that ends with an error is judged at once" {
  with_run(() => {
    save_twice()
    expect long_slot("--reject 20 --defect removes-report").exit_code == 1
    expect run_command("status r").stdout
      .contains("20    20  no progress  r/attempts/4.report: no such file or folder")
  })
}

test "a slot that gets its saves back still stalls, however it ends" {
  with_run(() => {
    save_twice()
    end = each("time", "cancel", "kill")
    for _ in 0..3 {
      wrapper = start_command("{short_command} --reject 20 --defect hangs")
      wait(1m)
      expect run_command("status r").stdout.contains("restart-20  suspect: the model exited")
      if end == "cancel" { wrapper.signal(:term) } else if end == "kill" { kill() }
      wait(20m)
    }

    result = long_slot()
    expect result.exit_code == 3 and result.stderr.contains("gave up at time 20 of 30")
    expect result.stderr.count("from time 20 to 20") == 3
    expect run_command("status r").stdout.count("in the history") == 2
  })
}

test "falling back to the start costs one stall, and redoing the work costs none" {
  with_run(() => {
    save_twice()
    for name in ["restart-10", "restart-20"] { remove_file("r/attempts/1/{name}") }
    for _ in 0..2 {
      expect run_command("run r --slot 6m30s --margin 1m -- model").exit_code == 75
    }

    status = run_command("status r").stdout
    expect status.starts_with("at time 10 of 30")
    expect status.count("no progress") == 1 and status.contains("5     10  catching up")
  })
}

test "redoing what one slot both saved and lost doesn't clear the count" {
  with_run(() => {
    _ = run_command("run r --slot 25m30s --margin 1m -- model --crash-at 21 --reject 20")
    expect standings() == "10 usable, 20 abandoned, 13 usable"
    for _ in 0..2 { expect short_slot("--defect hangs").exit_code == 75 }
    expect run_command("run r --slot 4m30s --margin 1m -- model").stderr.contains("at time 16 of")
    expect short_slot("--defect hangs").exit_code == 3
  })
}

test "a model that can only ever begin at the start ends the chain, and loses nothing" {
  with_run(() => {
    save_twice()
    for code in [75, 75, 3] { expect short_slot("--ignore-restart").exit_code == code }
    expect run_command("resume r").exit_code == 0
    expect first_status_line() == "at time 15 of 30, and needs another slot"
    expect long_slot().stdout.starts_with(first_segments.cut_text("20\t30").0)
  })
}

test "a chain that ends because its saves won't load says so" {
  with_run(() => {
    for _ in 0..3 { expect short_slot("--every 100 --reject 15").exit_code == 75 }
    last = short_slot("--every 100 --reject 15")
    expect last.exit_code == 3
    reasons = last.stderr.lines().filter(line => line.contains("from time 15 to 15"))
    expect reasons.size == 3
    for id, line in reasons {
      expect line.contains("save {id}, at time 15: the model exited with code 7 while loading")
    }
  })
}

test "slow crashes on loading end the chain, and the operator is told which save to abandon" {
  with_run(() => {
    save_twice()
    quirks = "--load-time 10m --reject 20"
    _ = start_command("{short_command} {quirks}")
    wait(11m)
    kill()
    expect short_slot(quirks).exit_code == 75
    last = short_slot(quirks)
    expect last.exit_code == 3
    reasons = last.stderr.lines().filter(line => line.contains("from time 20 to 20"))
    expect reasons.size == 3 and reasons.all(line => line.contains("failed was save 1, at time 20"))

    for command in ["abandon r 1", "resume r"] { expect run_command(command) == CommandResult {} }
    expect long_slot(quirks).exit_code == 0
  })
}
