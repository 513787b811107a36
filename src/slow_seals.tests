// Slots in which a save takes long to seal, through the real main on a simulated machine.
import io
import server/scenarios { read_file, run_command, start_command, wait, write_file }
import ./scenes { chmod, on_machine, save_rows, with_run }
import ./whole_runs { check_history, finish, plan, slot_command }

with scenarios

// The times of the saves that the first attempt reported.
fn reported_times() -> List<Int> {
  report = read_file("r/attempts/1.report") else panic("the model was started")
  report.lines().filter_map(line => line.strip_prefix("saved ")?.cut(' ').0.to_int())
}

// A simulated disk reads in no time, so a sync that's held up stands in for a huge file. The first
// slot makes 8 syncs before the model starts, and then 4 to seal each save and 2 to record it.
fn slow_seal(save: Int, time: Duration) -> Text {
  "slow(Disk.sync_yielding, {9 + 6 * save}, {time})"
}

type Delay = Int where 1 <= it <= 200

test "however long a seal takes, the slot ends in time, and keeps what it could" (
  delay: Delay,
  warned_at: Delay?,
  is_second_save: Bool,
  does_crash: Bool,
) {
  set_time_limit(120s)
  with_run(plan, () => {
    // The model reports a save every 62 s. Any warning comes after the second.
    slow_save = if is_second_save { 1 } else { 0 }
    sealed_at = 62s * (slow_save + 1) + 1s * delay
    asked_at = min(warned_at.map(seconds => 125s + 1s * seconds) else 210s, 210s)
    quirks = if does_crash { "--crash-at 3" } else { "" }
    messages = simulate(replay: slow_seal(slow_save, 1s * delay), () => {
      wrapper = start_command("run r --slot 4m --margin 30s -- model --every 1 {quirks}")
      wait(asked_at)
      if warned_at is not none and wrapper.exit_code() is none { wrapper.signal(:term) }
      expect wrapper.wait_for_exit(30s) == 75
      wrapper.stderr()
    })

    was_dropped = messages.contains("the save at time {slow_save + 1} ")
    expect messages.contains("--margin") == was_dropped
    expect if was_dropped { sealed_at > asked_at + 27s } else { sealed_at < asked_at + 30s }
    expect save_rows().map(row => row.to)
      == if was_dropped { reported_times()[..slow_save] } else { reported_times()[..] }
    finish()
  })
}

test "a save that was written over is abandoned, even if that's reported after a dropped save" {
  with_run(plan, () => {
    messages = simulate(replay: slow_seal(1, 5m), () => {
      wrapper = start_command("run r --slot 4m --margin 30s -- model --every 1")
      wait(200s)
      path = "r/attempts/1.report"
      report = read_file(path) else panic("the model was started")
      write_file(path, "{report}saved 4 other out-1\n")
      expect wrapper.wait_for_exit(40s) == 75
      wrapper.stderr()
    })

    expect messages.contains("used a file name twice") and messages.contains("the save at time 2 ")
    expect save_rows().map(row => row.is_abandoned()) == [true]
  })
}

test "a model whose run is out of its place during a seal loses saves, but isn't killed" {
  with_run(plan, () => {
    messages = simulate(replay: slow_seal(1, 20s), () => {
      wrapper = start_command("run r --slot 4m --margin 30s -- model --every 1")
      wait(130s)
      on_machine(() => io.rename("r", "aside", false))
      wait(30s)
      on_machine(() => io.rename("aside", "r", false))
      expect wrapper.wait_for_exit(80s) == 75
      wrapper.stderr()
    })

    expect messages.contains("time was up, and the model exited with code 0")
    expect messages.contains("time 2 couldn't be sealed while the run was out of its place")
    expect check_history() == 1
  })
}

test "trouble that clears before or during a slow seal doesn't change how the slot ends" {
  with_run(plan, () => {
    simulate(replay: slow_seal(1, 5m), () => {
      // Both saves are read at once, after the model has ended. The first can't be recorded yet.
      wrapper = start_command(slot_command)
      wait(1s)
      chmod("r/attempts/1.report", 0o200)
      chmod("r/ledger.json", 0o444)
      wait(215s)
      chmod("r/attempts/1.report", 0o644)
      wait(5s)
      chmod("r/ledger.json", 0o644)
      expect wrapper.wait_for_exit(19s) == 75
    })

    expect check_history() == 2 and run_command("status r").stdout.contains("the save at time 3 ")
  })
}

test "trouble gets 30 seconds from the end of a slow seal, unless the slot ends first" {
  with_run(plan, () => {
    // The model saves and ends after 92 s, and that save is sealed a minute later.
    (margin, cleared_at, code) = each((5m, 181s, 75), (5m, 183s, 1), (80s, 170s, 1))
    simulate(replay: slow_seal(0, 1m), () => {
      wrapper = start_command("run r --slot {90s + margin} --margin {margin} -- model")
      wait(1s)
      chmod("r/ledger.json", 0o444)
      expect wrapper.wait_for_exit(cleared_at - 3s) is none
      wait(2s)
      expect wrapper.exit_code() == if code == 1 { some(1) } else { none }
      chmod("r/ledger.json", 0o644)
      expect wrapper.wait_for_exit(1s) == code
    })

    expect check_history() == if code == 75 { 1 } else { 0 }
  })
}
