// Recording the saves that the model reports, through the real main on a simulated machine.
import server/scenarios { CommandResult, read_file, wait, write_file }
import ./scenes { first_segments, first_status_line, long_slot, save_twice, standings, with_run }

with scenarios

test "a model that ends within one slot finishes the run" {
  with_run(() => {
    expect long_slot() == CommandResult {
      stdout: first_segments,
      stderr: """
        longrun: running the model from the start, at time 0
        longrun: save 0 is at time 10
        longrun: save 1 is at time 20
        longrun: save 2 is at time 30
        longrun: the model exited with code 0 (see attempts/1.log)
        longrun: finished at time 30

        """,
    }

    expect long_slot()
      == CommandResult { stdout: first_segments, stderr: "longrun: finished at time 30\n" }
  })
}

test "the next slot carries on from the last save" {
  with_run(() => {
    expect long_slot("--crash-at 25").exit_code == 75
    expect first_status_line() == "at time 20 of 30, and needs another slot"
    result = long_slot()
    expect result.exit_code == 0 and result.stderr.contains("from save 1, at time 20")
  })
}

test "a model that crashes after saving is started again in the same slot, but not for ever" {
  with_run(() => {
    expect long_slot("--crash-at 25").stderr.count("running the model") == 2
  })
}

test "a report that can't be trusted stops the model, and keeps the saves before it" {
  with_run(() => {
    (line, explanation) = each(
      ("saved 15 ghost out", "attempts/1/ghost: no such file or folder"),
      ("saved 5 a b", "went back from time 10 to 5"),
      ("all is well", "makes no sense: all is well"),
    )
    result = long_slot("--say '{line}'")
    expect result.exit_code == 75 and result.stderr.contains(explanation)
    wait(1h)
    expect read_file("r/attempts/1/out-20") is none
    expect first_status_line() == "at time 10 of 30, and needs another slot"
  })
}

test "a save whose file the model writes over is abandoned" {
  with_run(() => {
    result = long_slot("--say 'saved 15 {each("restart-10 other", "other out-10")}'")
    expect result.exit_code == 75 and result.stderr.contains("used a file name twice")
    expect standings() == "10 abandoned"
  })
}

test "writing over a save's file costs none of an earlier attempt's saves" {
  with_run(() => {
    save_twice()
    result = long_slot("--every 2 --say 'saved 23 restart-23 out-22'")
    expect result.exit_code == 75 and result.stderr.contains("used a file name twice: out-22")
    expect standings() == "10 usable, 20 usable, 22 abandoned"
  })
}

test "a ledger that's restored from a backup doesn't lead to old files being written over" {
  with_run(() => {
    backup = read_file("r/ledger.json") else panic("init wrote it")
    save_twice()
    write_file("r/ledger.json", backup)
    expect long_slot().stdout == first_segments.replace("/1/", "/3/")
  })
}
