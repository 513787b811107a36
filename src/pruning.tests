// Pruning, through the real main on a simulated machine.
import file_details
import io
import json
import system
import server/scenarios {
  CommandResult, check_concurrent, kill, read_file, remove_file, run_command, set_disk_fault,
  start_command, wait, write_file,
}
import ./ledger { Ledger }
import ./scenes { chmod, on_machine, refusal, save_rows, with_run }

with scenarios

const plan: Literal = "--until 6"

// The model saves every 62 s, so there's time for three saves.
fn slot_command(options: Str = "") -> Text {
  "run r --slot 4m --margin 30s {options} -- model --every 1"
}

// Plays a scene in which one attempt has saved at times 1 to 3, and another at 4 to 6.
fn with_finished_run(scene: fn()) {
  with_run(plan, () => {
    for code in [75, 0] { expect run_command(slot_command()).exit_code == code }
    scene()
  })
}

// This and `remaining` suit a run whose attempts have made three saves each.
fn restart_file(id: Int) -> Text { "r/attempts/{id / 3 + 1}/restart-{id + 1}" }

fn remaining() -> List<Int> {
  List.filled_by(6, id => id).filter(id => read_file(restart_file(id)) is not none)
}

fn shown_as_pruned() -> List<Int> {
  save_rows().filter(row => row.is_pruned()).map(row => row.id)
}

fn listed(result: CommandResult) -> List<Int> {
  result.stdout.lines().map(line => line.cut('\t').0.to_int() else panic("it names a save"))
}

// Returns the saves that it lists.
fn prune(options: Str) -> List<Int> {
  result = run_command("prune r {options}")
  expect result.exit_code == 0
  listed(result)
}

test "prune lists what it deletes, and status shows it" {
  with_finished_run(() => {
    segments = run_command("segments r --verify")
    expect run_command("prune r/ --keep 2") == CommandResult {
      stdout: """
        0\t7\tr/attempts/1/restart-1
        1\t11\tr/attempts/1/restart-2
        3\t19\tr/attempts/2/restart-4

        """,
      stderr: "longrun: pruned 3 restart files, 37 bytes\n",
    }

    expect remaining() == [2, 4, 5] and shown_as_pruned() == [0, 1, 3]
    expect run_command("status r").stdout.count("in the history") == 6
    expect run_command("segments r --verify") == segments
    expect run_command("prune r --keep 2")
      == CommandResult { stderr: "longrun: pruned 0 restart files, 0 bytes\n" }
  })
}

test "--keep and --every need whole numbers of at least 1, and --every needs --keep" {
  with_run(plan, () => {
    options = each("", "--every 2", "--keep 0", "--keep -1", "--keep 1.5", "--keep 1 --every 0")
    expect run_command("prune r {options}").exit_code == 2
    if options != "" { expect run_command(slot_command(options)).exit_code == 2 }
  })
}

test "--every keeps saves in the history, but none that are abandoned" {
  with_finished_run(() => {
    expect prune("--keep 1 --every 2") == [0, 4]
    expect run_command("abandon r 3").exit_code == 0
    expect prune("--keep 1 --every 2") == [3, 5]
  })
}

// Makes the first attempt's suspects a side branch, as an earlier release's `resume` did.
fn leave_side_branch() {
  on_machine(() => {
    var saved = json.try_decode<Ledger>(io.read_text("r/ledger.json")) else panic("it's a ledger")
    saved.saves.acquit(2)
    io.save("r/ledger.json", json.encode(saved))
  })
}

test "suspects and side branches are left alone" {
  with_run(plan, () => {
    for quirks in ["", "--ignore-restart"] {
      expect run_command("{slot_command()} {quirks}").exit_code == 75
    }

    if each(true, false) { leave_side_branch() }
    expect prune("--keep 1") == [3, 4]
  })
}

test "a file that's missing, resized or not plain is left alone, and isn't counted" {
  with_finished_run(() => {
    fate = each("missing", "resized", "folder", "link")
    for id in [0, 5] {
      path = system.any_path(restart_file(id))
      on_machine(() => {
        io.rename(path, "{path}.moved")
        if fate == "resized" { io.save(path, "cut") }
        if fate == "folder" { io.make_folders(path) }
        if fate == "link" {
          file_details.make_symlink(system.any_path("restart-{id + 1}.moved"), path)
        }
      })
    }

    expect prune("--keep 1") == [1, 3] and shown_as_pruned() == [1, 3]
    on_machine(() => {
      expect io.exists("r/attempts/1/restart-1") == (fate != "missing")
    })
  })
}

test "files that can't be deleted are reported, and the rest go" {
  with_finished_run(() => {
    chmod("r/attempts/1", each(0o555, 0o000))
    result = run_command("prune r --keep 1")
    expect result.exit_code == 1 and listed(result) == [3, 4]
    expect result.stderr == """
      longrun: can't prune save 0: r/attempts/1/restart-1: access is denied
      longrun: can't prune save 1: r/attempts/1/restart-2: access is denied
      longrun: pruned 2 restart files, 42 bytes

      """
    chmod("r/attempts/1", 0o755)
    remove_file(restart_file(0))
    expect shown_as_pruned() == [3, 4] and prune("--keep 1") == [1]
  })
}

test "nothing is deleted if the ledger can't be written" {
  with_finished_run(() => {
    chmod("r/ledger.json", 0o444)
    expect run_command("prune r --keep 1").exit_code == 1 and remaining().size == 6
  })
}

test "prune is refused during a slot, and works once the chain has given up" {
  with_run(plan, () => {
    wrapper = start_command(slot_command())
    wait(200s)
    expect run_command("prune r --keep 1") == refusal("another longrun is working on r")
    expect wrapper.wait_for_exit(1m) == 75
    for code in [75, 75, 3] {
      expect run_command("{slot_command()} --defect hangs").exit_code == code
    }

    expect prune("--keep 1") == [0, 1]
  })
}

test "an earlier release's run can be pruned" {
  with_finished_run(() => {
    saved = read_file("r/ledger.json") else panic("init wrote it")
    older = saved.lines().map(line => line.trim()).join("").replace(`,"is_pruned": false`, "")
    write_file("r/ledger.json", older)
    expect not older.contains("pruned") and prune("--keep 1") == [0, 1, 3, 4]
  })
}

test "a pruned file that's put back is like any other" {
  with_finished_run(() => {
    contents = read_file(restart_file(4)) else panic("it was saved")
    _ = prune("--keep 1")
    write_file(restart_file(4), contents)
    expect shown_as_pruned() == [0, 1, 3] and prune("--keep 1") == [4]
    write_file(restart_file(4), contents)
    expect prune("--keep 2") == []
    remove_file(restart_file(4))
    expect shown_as_pruned() == [0, 1, 3]
  })
}

test "whatever fails, prune costs no kept file, and pruning again finishes the job" {
  set_time_limit(120s)
  with_finished_run(() => {
    segments = run_command("segments r --verify")
    _ = simulate(() => run_command("prune r --keep 2"))
    expect (remaining() + shown_as_pruned()).sorted() == [0, 1, 2, 3, 4, 5]
    expect run_command("segments r --verify") == segments
    _ = prune("--keep 2")
    expect remaining() == [2, 4, 5] and shown_as_pruned() == [0, 1, 3]
  })
}

test "prune can't get in the way of another command" {
  set_time_limit(120s)
  with_run(plan, () => {
    expect run_command(slot_command()).exit_code == 75
    other = each("abandon r 1", "prune r --keep 2", "segments r")
    check_concurrent("prune r --keep 1", other, reads: ["status r"], busy: ["another longrun"])
  })
}

test "a dry run prints the same list, and changes nothing, even after a killed slot" {
  with_run(plan, () => {
    expect run_command(slot_command()).exit_code == 75
    if each(true, false) {
      _ = start_command("{slot_command()} --reject 3 --defect hangs")
      wait(1m)
      expect run_command("prune r --keep 1 --dry-run").stderr.contains("another longrun")
      kill()
    }

    saved = read_file("r/ledger.json")
    dry_run = run_command("prune r --keep 1 --dry-run")
    expect dry_run.exit_code == 0 and listed(dry_run) == [0, 1]
    expect dry_run.stderr == "longrun: would prune 2 restart files, 18 bytes\n"
    expect read_file("r/ledger.json") == saved and remaining() == [0, 1, 2]
    expect run_command("prune r --keep 1").stdout == dry_run.stdout
    expect run_command(slot_command()).stderr.starts_with("longrun: running the model from save 2,")
  })
}

test "backing up passes over pruned saves, and says why" {
  with_finished_run(() => {
    expect prune("--keep 2") == [0, 1, 3]
    expect run_command("abandon r 5") == CommandResult {}
    remove_file(restart_file(4))
    expect run_command("abandon r 5") == CommandResult {}
    result = run_command(slot_command())
    expect result.exit_code == 0 and result.stderr.lines()[..4].join("\n") == """
      longrun: passing over save 4: r/attempts/2/restart-5: no such file or folder
      longrun: passing over save 3: its restart file was pruned
      longrun: running the model from save 2, at time 3
      longrun: abandoned 2 saves that couldn't be loaded
      """
  })
}

test "abandoning back to a pruned save says where the next slot restarts" {
  with_finished_run(() => {
    _ = prune("--keep 1")
    (id, is_resized, origin) = each(
      (5, false, "save 2, at time 3"),
      (5, true, "the start, at time 0"),
      (2, false, "the start, at time 0"),
    )
    if is_resized { write_file(restart_file(2), "cut") }
    expect run_command("abandon r {id}")
      == CommandResult { stderr: "longrun: the next slot restarts from {origin}\n" }
    expect run_command(slot_command()).stderr.contains("running the model from {origin}")
  })
}

test "the restart that abandon names may be on a side branch" {
  with_run(plan, () => {
    for quirks in ["", "--ignore-restart"] { _ = run_command("{slot_command()} {quirks}") }
    leave_side_branch()
    expect prune("--keep 2") == [3]
    for id in [1, 5] { expect run_command("abandon r {id}") == CommandResult {} }
    expect run_command("abandon r 4").stderr.contains("restarts from save 0, at time 1")
    expect run_command(slot_command()).stderr.contains("running the model from save 0, at time 1")
  })
}

test "run --keep prunes at each save, including its last" {
  with_run(plan, () => {
    expect run_command(slot_command("--keep 1")).stderr == """
      longrun: running the model from the start, at time 0
      longrun: save 0 is at time 1
      longrun: save 1 is at time 2
      longrun: pruned 1 restart file, 7 bytes
      longrun: save 2 is at time 3
      longrun: pruned 1 restart file, 11 bytes
      longrun: time was up, and the model exited with code 0 (see attempts/1.log)
      longrun: at time 3 of 6, and needs another slot

      """
    result = run_command(slot_command("--keep 1 --every 4"))
    expect result.exit_code == 0 and result.stdout.lines().size == 6
    expect remaining() == [2, 3, 5] and shown_as_pruned() == [0, 1, 4]
  })
}

test "a slot prunes nothing unless it's asked to, and records a save" {
  with_run(plan, () => {
    expect run_command(slot_command("--keep 2")).exit_code == 75
    expect run_command("{slot_command("--keep 1")} --crash-at 4").exit_code == 75
    for options in ["", "--keep 1"] { expect run_command(slot_command(options)).exit_code == 0 }
    expect shown_as_pruned() == [0] and prune("--keep 1") == [1, 3, 4]
  })
}

test "a save counts only once it's in the ledger on disk" {
  with_run(plan, () => {
    wrapper = start_command(slot_command("--keep 1"))
    wait(70s)
    chmod("r/ledger.json", 0o444)
    wait(each(130s, 150s))
    expect remaining() == [0, 1, 2]
    does_clear = each(true, false)
    if does_clear { chmod("r/ledger.json", 0o644) }
    expect wrapper.wait_for_exit(1m) == if does_clear { 75 } else { 1 }
    expect remaining().size == if does_clear { 1 } else { 3 }
    expect wrapper.stderr().count("can't write the ledger") == 1
  })
}

test "a file that can't be deleted is mentioned once in a slot, and changes nothing else" {
  with_run(plan, () => {
    expect run_command(slot_command()).exit_code == 75
    chmod("r/attempts/1", 0o555)
    result = run_command(slot_command("--keep 1"))
    expect result.exit_code == 0 and remaining() == [0, 1, 2, 5]
    for id in 0..2 {
      expect result.stderr.count("{restart_file(id)}: access is denied") == 1
    }

    chmod("r/attempts/1", 0o755)
    remove_file(restart_file(0))
    expect shown_as_pruned() == [3, 4]
  })
}

test "wherever a slot that prunes is cut off, the next restarts from its furthest save" {
  set_time_limit(120s)
  with_run(plan, () => {
    expect run_command(slot_command()).exit_code == 75
    _ = simulate(
      only: [:crash, :power_loss, :disk_full],
      () => run_command("run r --slot 3m --margin 30s --keep 1 -- model --every 1"),
    )
    furthest = run_command("segments r --verify").stdout.lines().size - 1
    _ = prune("--keep 1")
    unwanted = List.filled_by(furthest, id => id).filter(id => id != 2)
    expect furthest >= 2 and shown_as_pruned() == unwanted and remaining().has(2)
    expect run_command(slot_command()).stderr
      .starts_with("longrun: running the model from save {furthest},")
  })
}

type Seconds = Int where 1 <= it <= 250

test "old files on a disk that hangs hold up no request, save or exit" (
  hangs_at: Seconds,
  clears_after: Seconds?,
  warned_at: Seconds?,
) {
  set_time_limit(120s)
  with_run(plan, () => {
    expect run_command(slot_command()).exit_code == 75
    began = Clock.monotonic()
    wrapper = start_command("run r --slot 3m --margin 30s --keep 1 -- model --every 4")
    end = min(warned_at else 150, 150) + 30
    clears_at = min(hangs_at + (clears_after else end), end)
    for second in 1..=end {
      wait(began + 1s * second - Clock.monotonic())
      is_hung = hangs_at <= second <= clears_at
      set_disk_fault(if is_hung { :stalled("r/attempts/1") } else { :ok }, optional: true)
      if second == warned_at and wrapper.exit_code() is none { wrapper.signal(:term) }
    }

    expect wrapper.exit_code() == 75
    set_disk_fault(:ok)
    expect wrapper.stderr().contains("time was up, and the model exited with code 0")
    reported = read_file("r/attempts/2.report")?.count("saved") else panic("the model was started")
    expect run_command("segments r").stdout.lines().size == 3 + reported

    // What there was no time for is left for a later pruning.
    left = prune("--keep 1")
    if reported > 0 and clears_at < end - 5 { expect left == [] }
    expect shown_as_pruned() == [0, 1, 3].first_items(max(reported + 1, 2))
  })
}

test "saves that are read together are each pruned for, even if the last is slow to seal" {
  with_run(plan, () => {
    wrapper = start_command(slot_command("--keep 1"))
    wait(1s)
    chmod("r/attempts/1.report", 0o200)
    wait(190s)
    set_disk_fault(:stalled("r/attempts/1/restart-3"))
    chmod("r/attempts/1.report", 0o644)
    wait(5s)
    expect shown_as_pruned() == [0]
    set_disk_fault(:ok)
    expect wrapper.wait_for_exit(1m) == 75 and remaining() == [2]
  })
}

test "a long pruning doesn't use up the time for trouble to clear" {
  with_run(plan, () => {
    expect run_command(slot_command()).exit_code == 75
    wrapper = start_command("run r --slot 1h --margin 1m --keep 1 -- model")
    wait(1s)
    set_disk_fault(:stalled("r/attempts/1"))
    wait(5m)
    chmod("r/ledger.json", 0o444)
    set_disk_fault(:ok)
    expect wrapper.wait_for_exit(25s) is none and remaining() == [0, 1, 2, 5]
    chmod("r/ledger.json", 0o644)
    expect wrapper.wait_for_exit(1s) == 0 and remaining() == [2, 5]
  })
}
