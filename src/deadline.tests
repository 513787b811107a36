import sockets { FakeSignals }

with Signals = FakeSignals.new()

test "a wait that ends early doesn't make the deadline go unnoticed" {
  sockets.receive_signals(warnings, signals => {
    began = Clock.monotonic()
    var limit = Deadline.new(1h, 20m, signals)
    Signals.received.answer_next(:quiet)
    expect limit.comes_within(forever)
    expect 40m <= Clock.monotonic() - began < 40m + 1s
  })
}

test "a request to save that's late still leaves a quarter of the margin for sealing" {
  sockets.receive_signals(warnings, signals => {
    var limit = Deadline.new(1h, 20m, signals)
    expect not limit.comes_within(1m) and limit.time_to_save() == 15m
    _ = tasks.sleep(49m)
    expect limit.comes_within(0s) and 4m + 59s < limit.time_to_save() <= 5m
    _ = tasks.sleep(1h)
    expect limit.time_to_save() == 0s
  })
}
