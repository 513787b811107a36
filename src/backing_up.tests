// Backing up from restart files that fail, through the real main on a simulated machine.
// retrying.tests has the suspects that outlast their slot.
import server/scenarios {
  CommandResult, read_file, remove_file, run_command, start_command, wait, write_file,
}
import ./scenes { long_slot, save_twice, short_command, short_slot, standings, with_run }

with scenarios

test "a save that crashes the model on loading is abandoned for an older one" {
  with_run(() => {
    save_twice()
    expect long_slot("--reject 20") == CommandResult {
      stdout: """
        0\t10\tr/attempts/1/out-10
        10\t20\tr/attempts/4/out-20
        20\t30\tr/attempts/4/out-30

        """,
      stderr: """
        longrun: running the model from save 1, at time 20
        longrun: passing over save 1: the model exited with code 7 while loading (see attempts/3.log)
        longrun: running the model from save 0, at time 10
        longrun: abandoned 1 save that couldn't be loaded
        longrun: save 2 is at time 20
        longrun: save 3 is at time 30
        longrun: the model exited with code 0 (see attempts/4.log)
        longrun: finished at time 30

        """,
    }

    expect standings() == "10 usable, 20 abandoned, 20 usable, 30 usable"
  })
}

test "a restart file that has changed or gone is never given to the model" {
  with_run(() => {
    save_twice()
    path = "r/attempts/1/restart-20"
    good = read_file(path) else panic("it was saved")
    damaged: Text? = each(none, good[..9], good.replace("end", "bad"))
    if damaged is some(text) { write_file(path, text) } else { remove_file(path) }
    result = long_slot()
    expect result.exit_code == 0 and not result.stderr.contains("from save 1")
    expect standings() == "10 usable, 20 abandoned, 20 usable, 30 usable"
  })
}

test "a model that can't load anything costs no saves" {
  with_run(() => {
    save_twice()
    expect long_slot("--reject 0 --reject 10 --reject 20").exit_code == 75
    expect standings() == "10 usable, 20 usable"
  })
}

test "a broken model costs no saves when time runs out before it has tried them all" {
  with_run(() => {
    save_twice()
    _ = short_slot("--load-time 10m --reject 0 --reject 10 --reject 20")
    expect long_slot().exit_code == 0
    expect standings() == "10 usable, 20 usable, 30 usable"
  })
}

test "a bad first save is abandoned once a new one loads" {
  with_run(() => {
    expect short_slot("--every 100").exit_code == 75
    expect short_slot("--every 100 --reject 15").exit_code == 75
    expect long_slot("--every 100").exit_code == 0
    expect standings() == "15 abandoned, 15 usable, 30 usable"
  })
}

test "a slow crash on loading is forgotten if its slot loads nothing afterward" {
  with_run(() => {
    save_twice()
    expect short_slot("--load-time 10m --reject 20").exit_code == 75
    expect standings() == "10 usable, 20 usable"
    expect long_slot().stderr.starts_with("longrun: running the model from save 1")
  })
}

test "a save isn't blamed when time runs out, or the job is ended, while it loads" {
  with_run(() => {
    save_twice()
    expect short_slot("--load-time 1h").exit_code == 75
    wrapper = start_command("{short_command} --load-time 1m --reject 20")
    wait(1m + 500ms)
    wrapper.signal(:term)
    expect wrapper.wait_for_exit(1s) == 75
    expect standings() == "10 usable, 20 usable"
  })
}

test "a restart file that's missing in a slot that loads nothing is checked again in the next" {
  with_run(() => {
    save_twice()
    path = "r/attempts/1/restart-20"
    good = read_file(path) else panic("it was saved")
    remove_file(path)
    expect short_slot("--defect hangs").stderr.contains("at time 20 of 30")

    is_back = each(true, false)
    write_file(path, if is_back { good } else { good[..9] })
    expect long_slot().stderr.contains("running the model from save 1") == is_back
  })
}

test "a save that fails after the model has loaded earlier in the slot is kept too" {
  with_run(() => {
    result = short_slot("--crash-at 11 --reject 10 --load-time 2m")
    expect result.stderr.contains("failed was save 0, at time 10")
    expect standings() == "10 usable" and run_command("status r").stdout.contains("advanced")
  })
}

test "a slot that loads nothing after a failure names the furthest save that failed" {
  with_run(() => {
    save_twice()
    result = short_slot(
      "--reject 20 " + each(
        "--defect hangs",           // Time is up while it loads an older save.
        "--defect crashes",         // It fails even from the start.
        "--defect removes-report",  // The slot ends with an error.
        "--load-time 15m29s500ms",  // The only crash comes just before time is up.
      )
    )
    words = "the furthest save that failed was save 1, at time 20: the model exited with code 7"
    expect result.stderr.count(words) == 1 and run_command("status r").stdout.count(words) == 1
  })
}

test "a save that fails as the slot ends isn't said to be passed over" {
  with_run(() => {
    save_twice()
    expect not short_slot("--reject 20 --load-time 15m29s500ms").stderr.contains("passing over")
  })
}
