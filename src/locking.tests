// Commands that run at once, or are cut off, on a simulated machine. None may damage the ledger.
import server/scenarios { check_all_or_nothing, check_concurrent, start_command, wait }
import ./scenes { long_slot, refusal, with_run, with_tool }

with scenarios

test "a second wrapper is turned away while one is running" {
  with_run(() => {
    first = start_command("run r --slot 1h --margin 1m -- model")
    wait(1m)
    expect long_slot() == refusal("another longrun is working on r")
    expect first.wait_for_exit(1h) == 0
  })
}

test "of two inits at once, one wins" {
  with_tool(() => check_concurrent("init r --until 5", "init r --until 6", reads: ["status r"]))
}

test "of two commands that change the ledger at once, neither undoes the other" {
  set_time_limit(120s)
  with_run(() => {
    expect long_slot("--every 1 --crash-at 3").exit_code == 75
    (first, second) = each(
      ("resume r", "abandon r 1"),
      ("abandon r 1", "abandon r 0"),
      ("abandon r 1", "segments r"),
      ("abandon r 1", "run r --slot 1h --margin 1m -- model --every 1 --crash-at 4"),
      ("run r --slot 2s --margin 1s -- model", "abandon r 1"),
    )
    check_concurrent(first, second, reads: ["segments r"], busy: ["another longrun"])
  })
}

test "whatever fails, init happens completely or not at all" {
  with_tool(() => check_all_or_nothing("init r --until 5", reads: ["status r"]))
}

test "whatever fails, abandoning a save happens completely or not at all" {
  set_time_limit(120s)
  with_run(() => {
    expect long_slot("--every 1 --crash-at 3").exit_code == 75
    check_all_or_nothing("abandon r 0", reads: ["status r"])
  })
}
