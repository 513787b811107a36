// Knows when a slot's work has to stop: at the margin before its end, or at a signal.
import sockets { SignalQueue }
import tasks
import unix

// Schedulers use any of these to warn that a job is about to be killed.
pub const warnings: List<unix.SignalKind> = [:term, :int, :hup, :usr1, :usr2, :xcpu]

// How long the wrapper waits for disk trouble to clear, once an attempt's work has ended.
const patience = 30s
const retry_interval = 100ms

// The slot ends `margin` after `save_at`, which a signal brings forward.
pub type Deadline {
  save_at: MonotonicTime,
  margin: Duration,
  signals: read SignalQueue,
  work_ended_at: MonotonicTime? = none,  // the later of the model's end, and that of its sealing
} where margin > 0s

// This uses the steady clock, so setting the machine's date doesn't move it.
pub fn Deadline.new(slot: Duration, margin: Duration, signals: SignalQueue) -> Deadline {
  claim result.margin == margin
  claim last Clock.monotonic returned now and result.save_at == now + (slot - margin)

  Deadline { save_at: Clock.monotonic() + (slot - margin), margin, signals }
}

// Waits for up to `time`, and returns true as soon as the work has to stop.
pub fn Deadline.comes_within(edit self, time: Duration) -> Bool {
  claim last Clock.monotonic returned now
    and result == (now >= old @save_at or SignalQueue.next returned some(_))

  // It never sets out to wait past the moment at which the model has to be asked.
  claim before SignalQueue.next(_, wait) {
    last Clock.monotonic returned now and wait <= max(old @save_at - now, 0s)
  }

  now = Clock.monotonic()
  until = now + min(time, @save_at - now)

  // A wait is rounded down to whole milliseconds, so it can end just short of its time.
  loop {
    invariant @save_at == old @save_at

    if @is_warned_within(max(until - Clock.monotonic(), 0s)) { return true }
    if Clock.monotonic() >= until or tasks.sleep(1ms) is not :woke { break }
  }

  Clock.monotonic() >= @save_at
}

// Every signal is read here, so that none is forgotten.
fn Deadline.is_warned_within(edit self, time: Duration) -> Bool {
  // A signal brings the slot's end forward to one margin from now, and nothing ever puts it off.
  claim result == (SignalQueue.next returned some(_))
  claim if result {
    last Clock.monotonic returned now and @save_at == min(old @save_at, now)
  } else {
    @save_at == old @save_at
  }

  if @signals.next(wait: time) is none { return false }
  @save_at = min(@save_at, Clock.monotonic())
  true
}

// How long a model that's asked to save now may take. It gets three quarters of the margin, which
// leaves the rest for syncing and sealing what it wrote.
pub fn Deadline.time_to_save(self) -> Duration {
  // The model's time never runs into the last quarter of the margin, let alone past the slot's end.
  claim last Clock.monotonic returned now
    and (result == 0s
      or (now - @save_at).micros() + result.micros() + @margin.micros() / 4 <= @margin.micros())

  // Nor is it cut short, unless the request is late, and then only by that much.
  claim last Clock.monotonic returned now
    and 4 * (result.micros() + max((now - @save_at).micros(), 0)) >= 3 * @margin.micros()

  late_by = max(Clock.monotonic() - @save_at, 0s)
  max(@margin - @margin / 4 - late_by, 0s)
}

// How long the wrapper may go on trying to record saves. It keeps the last moment of the slot for
// judging it, and exiting.
fn Deadline.time_to_record(self, now: MonotonicTime) -> Duration {
  // It stops in the slot's last second, and never in the time that the model is given.
  claim {
    left = @margin.micros() - (now - @save_at).micros()
    reserve = min(1_000_000, @margin.micros() / 4)
    min(left, @margin.micros()) - reserve <= result.micros() <= max(left, 0)
  }

  max(@margin - min(@margin / 10, 1s) - (now - @save_at), 0s)
}

// Waits until there's no more time to record saves, or the task is canceled. Returns the deadline
// as any signal has left it.
pub fn Deadline.wait_for_cutoff(take self) -> Deadline {
  claim before SignalQueue.next(_, wait) {
    last Deadline.time_to_record returned left and wait == left
  }

  while not tasks.is_canceled() {
    left = @time_to_record(Clock.monotonic())
    if left < 1ms { break }
    _ = @is_warned_within(left)
  }

  self
}

// How much longer the wrapper may prune, if at all. Pruning can wait for another slot, so it leaves
// a whole tenth of the margin for winding up.
pub fn Deadline.time_to_prune(self) -> Duration? {
  claim if result is some(time) {
    last Clock.monotonic returned now
      and (now - @save_at).micros() + time.micros() + @margin.micros() / 10 <= @margin.micros()
  }

  left = @margin - @margin / 10 - (Clock.monotonic() - @save_at)
  if left < 1ms { none } else { left }
}

// Waits until there's no more time to prune, or the task is canceled.
pub fn Deadline.wait_while_pruning(take self) -> Deadline {
  began = Clock.monotonic()
  while not tasks.is_canceled() and @time_to_prune() is some(left) { _ = @is_warned_within(left) }

  // Otherwise, one failed write after a long pruning would end the slot with an error.
  if @work_ended_at is some(time) { @work_ended_at = time + (Clock.monotonic() - began) }
  self
}

// Notes when the model ended, or the sealing of its saves did.
pub fn Deadline.note_end_of_work(edit self, at: MonotonicTime) {
  @work_ended_at = max(@work_ended_at else at, at)
}

// How much longer the wrapper waits for trouble to clear, while no model is running.
pub fn Deadline.time_to_retry(self) -> Duration {
  claim if @work_ended_at is none { result == 0s }

  // It's until 30 s after the work's end, or if that's sooner, the last second of the slot.
  claim if @work_ended_at is some(ended_at) {
    last Clock.monotonic returned now and {
      in_slot = @margin.micros() - (now - @save_at).micros()
      after_work = 30_000_000 - max((now - ended_at).micros(), 0)
      min(in_slot - 1_000_000, after_work) <= result.micros() <= max(min(in_slot, after_work), 0)
    }
  }

  ended_at = @work_ended_at else return 0s
  now = Clock.monotonic()
  waited = max(now - ended_at, 0s)
  min(max(patience - waited, 0s), @time_to_record(now))
}

// Pauses before another try, or returns false if it's time to give up.
pub fn Deadline.wait_to_retry(edit self) -> Bool {
  left = @time_to_retry()
  if left < 1ms { return false }  // A shorter wait would be rounded down to none.
  _ = @is_warned_within(min(retry_interval, left))
  true
}
