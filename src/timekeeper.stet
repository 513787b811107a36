// Stops the model in time for the slot's end: first by asking it to save, and then by killing it.
import exec
import tasks
import ./deadline { Deadline }
import ./model { SaveSignal, ends_within, has_model_ended, kill }
import ./outcome { Ending }
import ./report_file { ReportFile }

// Waits for the model to end, and sees to it that it does so in time.
pub fn keep_time(
  child: exec.Child,
  signal: SaveSignal,
  edit limit: Deadline,
  report: ReportFile,
) -> Ending {
  claim has_model_ended()

  // The model is left alone until the wait for the deadline is over. Unless its report is empty,
  // it's then asked to save, and is killed only after another wait.
  claim before Exec.signal(_, _, _) { Deadline.comes_within returned _ }
  claim before kill(_) {
    ReportFile.is_silent(report, 0) returned true
      or (Exec.signal(kind: signal.kind) called
        and any Deadline.time_to_save returned time { ends_within(time: time) returned false })
  }

  // An ending that the slot's end may have caused is never taken for the model's own.
  claim if Deadline.comes_within returned true { result is :stopped(_) }

  (is_time_up, has_ended) =
    tasks.race(() => limit.comes_within(forever), () => ends_within(child, forever))
  if has_ended and not is_time_up { return :ended(exec.wait_for_end(child)) }

  // A model that's still loading has nothing to save, and may not be ready for the signal.
  if report.is_silent(0) {
    kill(child)
    return :stopped(:still_loading)
  }

  // Only the command itself gets the signal. A launcher passes it on, as mpirun and srun do.
  _ = Exec.signal(child, signal.kind, false)
  if ends_within(child, limit.time_to_save()) { return :stopped(:obeyed(exec.wait_for_end(child))) }
  kill(child)
  :stopped(:too_slow)
}
