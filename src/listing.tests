// What `status` and `segments` print, through the real main on a simulated machine.
import server/scenarios {
  CommandResult, read_file, remove_file, run_command, start_command, wait, write_file,
}
import ./scenes {
  first_segments, long_slot, refusal, save_twice, short_command, short_slot, standings, with_run,
}

with scenarios

test "status shows the slots, and which saves descend from which" {
  with_run(() => {
    save_twice()
    _ = start_command("{short_command} --reject 20")
    wait(11m)
    expect run_command("status r").stdout == """
      at time 20 of 30, and needs another slot

      SLOT  BEGAN                 FROM  TO  PROGRESS  ENDING
      1     2027-03-01T09:00:00Z  0     20  advanced  the model exited with code 8 (see attempts/2.log)
      2     2027-03-01T09:30:05Z  20    -   -         still running, or killed

      SAVE  PARENT  FROM  TO  RESTART                STANDING
      0     start   0     10  attempts/1/restart-10  in the history
      1     0       10    20  attempts/1/restart-20  abandoned: the model exited with code 7 while loading (see attempts/3.log)
      2     0       10    20  attempts/4/restart-20  in the history

      """
  })
}

test "the segments so far can be listed, and the exit code says that they aren't all" {
  with_run(() => {
    expect run_command("segments r").stdout == ""
    save_twice()
    expect run_command("segments r/") == CommandResult {
      exit_code: 75,
      stdout: "0\t10\tr/attempts/1/out-10\n10\t20\tr/attempts/1/out-20\n",
      stderr: "longrun: at time 20 of 30, and needs another slot\n",
    }
  })
}

test "a history with a lost segment isn't listed, and can be computed again" {
  with_run(() => {
    expect long_slot().exit_code == 0
    remove_file("r/attempts/1/out-20")
    lost = refusal(
      "the output from time 10 to 20 is lost (r/attempts/1/out-20: no such file or folder). "
        + "Put it back, or have it computed again with `longrun abandon r 1`"
    )
    expect run_command("segments r") == lost and long_slot() == lost

    expect run_command("abandon r 3") == refusal("there's no save 3")
    expect run_command("abandon r 1") == CommandResult {}
    expect long_slot().exit_code == 0
    expect standings() == "10 usable, 20 abandoned, 30 abandoned, 20 usable, 30 usable"
  })
}

test "--verify notices a changed byte in a segment" {
  with_run(() => {
    expect long_slot().exit_code == 0
    expect run_command("segments r --verify").stdout == first_segments
    path = "r/attempts/1/out-10"
    write_file(path, (read_file(path) else panic("it was saved")).replace("5", "6"))
    result = run_command("segments r --verify")
    expect result.exit_code == 1 and result.stdout == "" and result.stderr.contains("has changed")
  })
}

test "old restart files may be deleted, and output moved away for a while" {
  with_run(() => {
    save_twice()
    output = read_file("r/attempts/1/out-20") else panic("it was saved")
    for name in ["restart-10", "out-20"] { remove_file("r/attempts/1/{name}") }
    expect short_slot("--every 100 --crash-at 29").stderr.contains("from save 1")
    write_file("r/attempts/1/out-20", output)
    expect long_slot().exit_code == 0 and standings() == "10 usable, 20 usable, 30 usable"
  })
}
