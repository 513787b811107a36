// Stopping the model before its slot ends, through the real main on a simulated machine.
import server/scenarios { move_clock, read_file, run_command, start_command, wait }
import ./deadline
import ./scenes { first_status_line, long_slot, short_command, short_slot, with_run }

with scenarios

test "the model is asked to save before the slot ends" {
  with_run(() => {
    result = short_slot()
    expect result.exit_code == 75
    expect result.stderr.contains("time was up, and the model exited with code 0")
    expect first_status_line() == "at time 15 of 30, and needs another slot"
    expect short_slot().exit_code == 0
  })
}

test "a model that doesn't stop is killed, and its earlier saves are kept" {
  with_run(() => {
    expect short_slot("--deaf").stderr.contains("took too long, and was killed")
    wait(1h)
    expect read_file("r/attempts/1/out-20") is none
    expect first_status_line() == "at time 10 of 30, and needs another slot"
  })
}

type Seconds = Int where 1 <= it <= 600

test "the model is asked at the margin, and killed three quarters through it" (
  work: Seconds,
  spare: Seconds,
) {
  with_run(() => {
    margin = Duration.from_seconds(spare)
    length = Duration.from_seconds(work) + margin

    // The model ignores SIGUSR1, and dies of SIGUSR2.
    for (signal, left) in [("usr2", margin), ("usr1", margin / 4)] {
      due = Clock.monotonic() + length - left
      command = "run r --slot {length} --margin {margin} --signal {signal} -- model --deaf"
      expect run_command(command).exit_code == 75
      expect (Clock.monotonic() - due).abs() < 50ms
    }
  })
}

test "a save that the kill interrupts is never chosen" {
  with_run(() => {
    expect short_slot("--every 100 --save-time 5m").exit_code == 75
    expect read_file("r/attempts/1/restart-15") is some(text) and not text.ends_with("end")
    expect long_slot().stderr.starts_with("longrun: running the model from the start")
  })
}

test "a model that's still loading when time is up is just killed" {
  with_run(() => {
    expect short_slot("--load-time 17m").stderr.contains("time was up before the model reported")
  })
}

test "a warning from the scheduler brings the save forward" {
  with_run(() => {
    wrapper = start_command(short_command)
    wait(3m + 30s)
    wrapper.signal(each(deadline.warnings))
    wrapper.signal(:term)
    expect wrapper.wait_for_exit(10s) == 75
    expect first_status_line() == "at time 3 of 30, and needs another slot"
  })
}

test "the model is asked by the signal that the operator chose" {
  with_run(() => {
    result = run_command("run r --slot 2m --margin 1m --signal usr2 -- model")
    expect result.stderr.contains("time was up, and the model was killed by signal 12")
  })
}

test "changing the machine's date doesn't move the deadline" {
  with_run(() => {
    wrapper = start_command(short_command)
    wait(1m)
    move_clock(each(-2h, 2h))
    expect wrapper.wait_for_exit(15m) == 75
    expect first_status_line() == "at time 15 of 30, and needs another slot"
  })
}

test "a margin that doesn't fit in the slot is rejected" {
  with_run(() => {
    expect run_command("run r --slot 1h --margin {each("0s", "1h", "2h")} model").exit_code == 2
  })
}
