// Plays a slot that saves once, and takes the run from one time to another.
fn Slots.play(edit self, from: Time, to: Time) {
  @begin(OpenSlot { began: Moment.epoch(), from, save_count: 0 })
  @end(to, to, 1, "time was up")
}

test "repeated slots without progress end the chain, until it's resumed" {
  var slots = Slots.new(0, 2)
  slots.play(0, 0)
  slots.play(0, 10)
  slots.play(10, 10)
  expect not slots.has_given_up()
  slots.play(10, 5)
  expect slots.has_given_up()
  slots.resume(5)
  slots.play(5, 6)
  expect slots.past.map(slot => slot.progress)
    == [:stalled, :advanced, :stalled, :stalled, :advanced]
}

test "a long stretch of redoing lost work doesn't end the chain" {
  var slots = Slots.new(0, 2)
  slots.play(0, 100)
  slots.play(100, 10)
  for time in 10..100 by 10 { slots.play(time, time + 10) }
  expect slots.stalls == 1
  slots.play(100, 110)
  expect slots.stalls == 0
}

test "a run that keeps falling back and redoing the same stretch does end" {
  var slots = Slots.new(0, 3)
  slots.play(0, 30)
  for _ in 0..2 {
    slots.play(30, 20)
    slots.play(20, 30)
  }

  slots.play(30, 20)
  expect slots.has_given_up()
}

test "getting old saves back isn't progress" {
  var slots = Slots.new(0, 1)
  slots.begin(OpenSlot { began: Moment.epoch(), from: 0, save_count: 4 })
  slots.end(40, 0, 4, "the model crashed")
  expect slots.has_given_up()
}
