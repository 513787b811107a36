// Knows when a slot's work has to stop: at the margin before its end, or at a signal.
import sockets { SignalQueue }
import tasks
import unix

// Schedulers use any of these to warn that a job is about to be killed.
pub const warnings: List<unix.SignalKind> = [:term, :int, :hup, :usr1, :usr2, :xcpu]

pub type Deadline { save_at: MonotonicTime, margin: Duration, signals: read SignalQueue }

// This uses the steady clock, so setting the machine's date doesn't move it.
pub fn Deadline.new(slot: Duration, margin: Duration, signals: SignalQueue) -> Deadline {
  claim result.margin == margin
  claim last Clock.monotonic returned now and result.save_at == now + (slot - margin)

  Deadline { save_at: Clock.monotonic() + (slot - margin), margin, signals }
}

// Waits for up to `time`, and returns true as soon as the work has to stop. A signal makes it
// return true just once, so the caller has to act on that.
pub fn Deadline.comes_within(self, time: Duration) -> Bool {
  claim last Clock.monotonic returned now
    and result == (now >= @save_at or SignalQueue.next returned some(_))

  // It never sets out to wait past the moment at which the model has to be asked.
  claim before SignalQueue.next(_, wait) {
    last Clock.monotonic returned now and wait <= max(@save_at - now, 0s)
  }

  now = Clock.monotonic()
  until = now + min(time, @save_at - now)

  // A wait is rounded down to whole milliseconds, so it can end just short of its time.
  loop {
    if @signals.next(wait: max(until - Clock.monotonic(), 0s)) is not none { return true }
    if Clock.monotonic() >= until or tasks.sleep(1ms) is not :woke { break }
  }

  Clock.monotonic() >= @save_at
}

// How long a model that's asked to save now may take. It gets three quarters of the margin, which
// leaves the rest for syncing and sealing what it wrote.
pub fn Deadline.time_to_save(self) -> Duration {
  // The model's time never runs into the last quarter of the margin, let alone past the slot's end.
  claim last Clock.monotonic returned now
    and (result == 0s
      or (now - @save_at).micros() + result.micros() + @margin.micros() / 4 <= @margin.micros())

  // Nor is it cut short, unless the request is late, and then only by that much.
  claim last Clock.monotonic returned now
    and 4 * (result.micros() + max((now - @save_at).micros(), 0)) >= 3 * @margin.micros()

  late_by = max(Clock.monotonic() - @save_at, 0s)
  max(@margin - @margin / 4 - late_by, 0s)
}
