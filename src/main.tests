// These tests run the real main on a simulated machine.
import server/scenarios {
  CommandResult, check_all_or_nothing, check_concurrent, read_file, remove_file, run_command,
  start_command, wait, write_file,
}
import ./scenes {
  first_segments, first_status_line, long_slot, refusal, save_twice, short_command, short_slot,
  standings, with_run, with_tool,
}

with scenarios

test "init begins a run, and never replaces one" {
  with_tool(() => {
    expect run_command("status r") == refusal("r holds no run: begin one with `longrun init`")
    expect run_command("init r --from -5 --until 100") == CommandResult {}
    expect run_command("init r --until 7") == refusal("r already holds a run")
    expect run_command("status r").stdout == "at time -5 of 100, and needs another slot\n"
  })
}

test "a plan that makes no sense is rejected" {
  with_tool(() => {
    plan = each("", "--until 0", "--from 9 --until 8", "--until 1.5", "--until 9 --max-stalls 0")
    expect run_command("init r {plan}").exit_code == 2
    expect read_file("r/ledger.json") is none
  })
}

test "a damaged ledger is reported" {
  with_tool(() => {
    expect run_command("init r --until 100").exit_code == 0
    good = read_file("r/ledger.json") else panic("init wrote it")
    write_file("r/ledger.json", each(good[..20], good.replace(`"stalls": 0`, `"stalls": 9`)))
    result = run_command("status r")
    expect result.exit_code == 1 and result.stderr.starts_with("longrun: r/ledger.json is damaged")
  })
}

test "of two inits at once, one wins" {
  with_tool(() => check_concurrent("init r --until 5", "init r --until 6", reads: ["status r"]))
}

test "whatever fails, init happens completely or not at all" {
  with_tool(() => check_all_or_nothing("init r --until 5", reads: ["status r"]))
}

test "a model that ends within one slot finishes the run" {
  with_run(() => {
    expect long_slot() == CommandResult {
      stdout: first_segments,
      stderr: """
        longrun: running the model from the start, at time 0
        longrun: save 0 is at time 10
        longrun: save 1 is at time 20
        longrun: save 2 is at time 30
        longrun: the model exited with code 0 (see attempts/1.log)
        longrun: finished at time 30

        """,
    }

    expect long_slot()
      == CommandResult { stdout: first_segments, stderr: "longrun: finished at time 30\n" }
  })
}

test "the next slot carries on from the last save" {
  with_run(() => {
    expect long_slot("--crash-at 25").exit_code == 75
    expect first_status_line() == "at time 20 of 30, and needs another slot"
    result = long_slot()
    expect result.exit_code == 0 and result.stderr.contains("from save 1, at time 20")
  })
}

test "a report that can't be trusted stops the model, and keeps the saves before it" {
  with_run(() => {
    (line, explanation) = each(
      ("saved 15 ghost out", "attempts/1/ghost: no such file or folder"),
      ("saved 5 a b", "went back from time 10 to 5"),
      ("all is well", "makes no sense: all is well"),
    )
    result = long_slot("--say '{line}'")
    expect result.exit_code == 75 and result.stderr.contains(explanation)
    wait(1h)
    expect read_file("r/attempts/1/out-20") is none
    expect first_status_line() == "at time 10 of 30, and needs another slot"
  })
}

test "a second wrapper is turned away while one is running" {
  with_run(() => {
    first = start_command("run r --slot 1h --margin 1m -- model")
    wait(1m)
    expect long_slot() == refusal("another longrun is working on r")
    expect first.wait_for_exit(1h) == 0
  })
}

test "of two commands that change the ledger at once, neither undoes the other" {
  set_time_limit(120s)
  with_run(() => {
    expect long_slot("--every 1 --crash-at 3").exit_code == 75
    (first, second) = each(
      ("resume r", "abandon r 1"),
      ("abandon r 1", "abandon r 0"),
      ("abandon r 1", "segments r"),
      ("abandon r 1", "run r --slot 1h --margin 1m -- model --every 1 --crash-at 4"),
      ("run r --slot 2s --margin 1s -- model", "abandon r 1"),
    )
    check_concurrent(first, second, reads: ["segments r"], busy: ["another longrun"])
  })
}

test "whatever fails, abandoning a save happens completely or not at all" {
  set_time_limit(120s)
  with_run(() => {
    expect long_slot("--every 1 --crash-at 3").exit_code == 75
    check_all_or_nothing("abandon r 0", reads: ["status r"])
  })
}

test "a model that crashes after saving is started again in the same slot, but not for ever" {
  with_run(() => {
    expect long_slot("--crash-at 25").stderr.count("running the model") == 2
  })
}

test "status shows the slots, and which saves descend from which" {
  with_run(() => {
    save_twice()
    _ = start_command("{short_command} --reject 20")
    wait(11m)
    expect run_command("status r").stdout == """
      at time 20 of 30, and needs another slot

      SLOT  BEGAN                 FROM  TO  PROGRESS  ENDING
      1     2027-03-01T09:00:00Z  0     20  advanced  the model exited with code 8 (see attempts/2.log)
      2     2027-03-01T09:30:05Z  20    -   -         still running, or killed

      SAVE  PARENT  FROM  TO  RESTART                STANDING
      0     start   0     10  attempts/1/restart-10  in the history
      1     0       10    20  attempts/1/restart-20  abandoned: the model exited with code 7 while loading (see attempts/3.log)
      2     0       10    20  attempts/4/restart-20  in the history

      """
  })
}

test "the segments so far can be listed, and the exit code says that they aren't all" {
  with_run(() => {
    expect run_command("segments r").stdout == ""
    save_twice()
    expect run_command("segments r/") == CommandResult {
      exit_code: 75,
      stdout: "0\t10\tr/attempts/1/out-10\n10\t20\tr/attempts/1/out-20\n",
      stderr: "longrun: at time 20 of 30, and needs another slot\n",
    }
  })
}

test "a history with a lost segment isn't listed, and can be computed again" {
  with_run(() => {
    expect long_slot().exit_code == 0
    remove_file("r/attempts/1/out-20")
    lost = refusal(
      "the output from time 10 to 20 is lost (r/attempts/1/out-20: no such file or folder). "
        + "Put it back, or have it computed again with `longrun abandon r 1`"
    )
    expect run_command("segments r") == lost and long_slot() == lost

    expect run_command("abandon r 3") == refusal("there's no save 3")
    expect run_command("abandon r 1") == CommandResult {}
    expect long_slot().exit_code == 0
    expect standings() == "10 usable, 20 abandoned, 30 abandoned, 20 usable, 30 usable"
  })
}

test "--verify notices a changed byte in a segment" {
  with_run(() => {
    expect long_slot().exit_code == 0
    expect run_command("segments r --verify").stdout == first_segments
    path = "r/attempts/1/out-10"
    write_file(path, (read_file(path) else panic("it was saved")).replace("5", "6"))
    result = run_command("segments r --verify")
    expect result.exit_code == 1 and result.stdout == "" and result.stderr.contains("has changed")
  })
}

test "old restart files may be deleted, and output moved away for a while" {
  with_run(() => {
    save_twice()
    output = read_file("r/attempts/1/out-20") else panic("it was saved")
    for name in ["restart-10", "out-20"] { remove_file("r/attempts/1/{name}") }
    expect short_slot("--every 100 --crash-at 29").stderr.contains("from save 1")
    write_file("r/attempts/1/out-20", output)
    expect long_slot().exit_code == 0 and standings() == "10 usable, 20 usable, 30 usable"
  })
}

test "a save whose file the model writes over is abandoned" {
  with_run(() => {
    result = long_slot("--say 'saved 15 {each("restart-10 other", "other out-10")}'")
    expect result.exit_code == 75 and result.stderr.contains("used a file name twice")
    expect standings() == "10 abandoned"
  })
}

test "writing over a save's file costs none of an earlier attempt's saves" {
  with_run(() => {
    save_twice()
    result = long_slot("--every 2 --say 'saved 23 restart-23 out-22'")
    expect result.exit_code == 75 and result.stderr.contains("used a file name twice: out-22")
    expect standings() == "10 usable, 20 usable, 22 abandoned"
  })
}

test "a ledger that's restored from a backup doesn't lead to old files being written over" {
  with_run(() => {
    backup = read_file("r/ledger.json") else panic("init wrote it")
    save_twice()
    write_file("r/ledger.json", backup)
    expect long_slot().stdout == first_segments.replace("/1/", "/3/")
  })
}

// Plays a scene whose model just writes its arguments to the file "given", a line for each.
fn with_echo(scene: fn()) {
  scenarios.run(main, autostart: false, other_programs: echo, () => {
    expect run_command("init r --until 30").exit_code == 0
    scene()
  })
}

fn echo(_program: Str) -> u8 {
  io.save("given", Env.args().map(word => Text("{word}\n")).join("")) catch e { panic("{e}") }
  0
}

test "without --, the model's options are still its own" {
  with_echo(() => {
    words = each("--until 50 --keep 1", "-h 0.5")
    expect run_command("run --slot 9s --margin 1s r model {words}").exit_code == 75
    expect read_file("given") == words.replace(" ", "\n") + "\n"
    expect first_status_line() == "at time 0 of 30, and needs another slot"
  })
}

table Word   | spelling: Str {
  dashes     | "--"
  dash       | "-"
  short_help | "-h"
  long_help  | "--help"
  known      | "--until"
  joined     | "--keep=1"
  unknown    | "--rain"
  number     | "-5"
  command    | "run"
  empty      | ""
}

type Words = List<Word> where it.size <= 6

test "every word after MODEL goes to the model unchanged" (words: Words) {
  set_time_limit(120s)
  with_echo(() => {
    start = each(
      "r --slot 9s --margin 1s",
      "--slot=9s r --margin 1s",
      "--slot 9s --margin 1s r",
      "r --slot 9s --margin 1s --",
      "--slot 9s --margin 1s -- r",
    )
    line = "run {start} model {words.map(word => "'{word.spelling}'").join(" ")}"
    expect run_command(line).exit_code == 75
    expect read_file("given") == words.map(word => "{word.spelling}\n").join("")
    expect first_status_line() == "at time 0 of 30, and needs another slot"
  })
}

test "no word after MODEL makes up for a mistake before it" {
  with_echo(() => {
    start = each("r", "r --slot 9s", "r --slot soon --margin 1s", "r --rain")
    expect run_command("run {start} model {each("-h", "--slot 9s --margin 1s")}").exit_code == 2
  })
}

test "every command refuses a DIR with a tab or a newline, and changes nothing" {
  with_run(() => {
    dir = each("a\tb", "a\nb", "a\n")
    saved = if each(true, false) { read_file("r/ledger.json") } else { none }
    if saved is some(text) { write_file("{dir}/ledger.json", text) }

    for line in [
      "init DIR --until 5",
      "run DIR --slot 1h --margin 1m --until 5 model -h",
      "status DIR",
      "segments DIR",
      "prune DIR --keep 1",
      "abandon DIR 0",
      "resume DIR",
    ] {
      expect run_command(line.replace("DIR", "'{dir}'")) == CommandResult {
        exit_code: 2,
        stderr: "longrun: DIR: it can't have a tab or a newline (see --help)\n",
      }
    }

    expect read_file("{dir}/ledger.json") == saved and read_file("{dir}/lock") is none
  })
}
