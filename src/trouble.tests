// Slots in which the report can't be read, or the ledger can't be written, for a while.
import io
import server/scenarios { read_file, run_command, start_command, wait }
import ./scenes { chmod, on_machine, with_run }

with scenarios

const plan: Literal = "--until 8"

table File | complaint: Str {
  report   | "longrun: can't read the report, and will keep trying: r/attempts/1.report: access is denied\n"
  ledger   | "longrun: can't write the ledger, and will keep trying: r/ledger.json: access is denied\n"
}

// The model can still append to the report, and `segments` can still read the ledger.
fn set_trouble(file: File, is_on: Bool) {
  match file {
    :report => chmod("r/attempts/1.report", if is_on { 0o200 } else { 0o644 })
    :ledger => chmod("r/ledger.json", if is_on { 0o444 } else { 0o644 })
  }
}

// The model saves unasked after 122 s. It's asked to save after 190 s, and ends 2 s later.
fn slot_command(margin: Duration) -> Text {
  "run r --slot {190s + margin} --margin {margin} -- model --every 2"
}

const model_end = 192

const untroubled: Literal = """
  longrun: running the model from the start, at time 0
  longrun: save 0 is at time 2
  longrun: save 1 is at time 3
  longrun: time was up, and the model exited with code 0 (see attempts/1.log)
  longrun: at time 3 of 8, and needs another slot

  """

type Seconds = Int where 1 <= it <= 120

// It begins `lead` seconds before the model ends.
data Spell { lead: Seconds, length: Seconds }

fn Spell.end(self) -> Int { model_end - @lead + @length }
fn Spell.covers(self, second: Int) -> Bool { model_end - @lead <= second < @end() }

test "trouble never costs the model its save, and once it clears, it costs nothing at all" (
  report: Spell?,
  ledger: Spell?,
  is_margin_short: Bool,
) {
  set_time_limit(120s)
  with_run(plan, () => {
    // The last save is sealed once the report can be read, unless the wrapper has given up by then.
    readable_at = max(report?.end() else 0, model_end)
    work_end = if readable_at <= model_end + 30 { readable_at } else { model_end }
    (margin, last_second) = if is_margin_short { (20s, 210) } else { (2m, work_end + 30) }
    began = Clock.monotonic()
    wrapper = start_command(slot_command(margin))
    for second in 60..=last_second {
      wait(began + 1s * second - Clock.monotonic())
      set_trouble(:report, report?.covers(second) else false)
      set_trouble(:ledger, ledger?.covers(second) else false)
    }

    code = wrapper.wait_for_exit(if is_margin_short { 0s } else { 1s })
    expect read_file("r/attempts/1.report")?.ends_with("saved 3 restart-3 out-3\n") == true
    messages = wrapper.stderr()
    expect messages.count(File.report.complaint) == if report is none { 0 } else { 1 }
    expect messages.count(File.ledger.complaint) <= if ledger is none { 0 } else { 1 }

    // The wrapper keeps the slot's last second for winding up.
    cleared_at = max(report?.end() else 0, ledger?.end() else 0)
    if cleared_at <= if is_margin_short { last_second - 2 } else { last_second } {
      expect code == 75
      expect messages.replace(File.report.complaint, "").replace(File.ledger.complaint, "")
        == untroubled
    } else if cleared_at >= last_second {
      expect code == 1 and not messages.contains("save 1 is at")
      expect not run_command("segments r").stdout.contains("out-3")
    }
  })
}

test "each spell gets one complaint, and its saves are recorded as soon as it clears" {
  with_run(plan, () => {
    file = each(File.all)
    wrapper = start_command("run r --slot 1h --margin 1m -- model --every 1")
    wait(1s)
    for spell in 1..=2 {
      set_trouble(file, true)
      wait(130s)
      expect run_command("segments r").stdout.lines().size == 2 * (spell - 1)
      set_trouble(file, false)
      wait(1s)
      expect run_command("segments r").stdout.lines().size == 2 * spell
      expect wrapper.stderr().count(file.complaint) == spell
    }

    expect wrapper.wait_for_exit(1h) == 0 and wrapper.stdout().lines().size == 8
  })
}

test "a signal shortens the wait for trouble to clear, even once the model has ended" {
  with_run(plan, () => {
    wrapper = start_command("run r --slot 1h --margin 10s -- model --crash-at 2")
    wait(1s)
    set_trouble(each(File.all), true)
    wait(each(100s, 125s))
    wrapper.signal(:term)
    expect wrapper.wait_for_exit(8s) is none
    wrapper.signal(:term)  // A second one doesn't put the end off.
    expect wrapper.wait_for_exit(2s) == 1
  })
}

test "trouble before the model starts ends the slot at once" {
  with_run(plan, () => {
    set_trouble(:ledger, true)
    wrapper = start_command(slot_command(1m))
    expect wrapper.wait_for_exit(1s) == 1
    expect wrapper.stderr() == "longrun: r/ledger.json: access is denied\n"
  })
}

test "trouble between two attempts doesn't change what the slot does" {
  with_run(plan, () => {
    expect run_command(slot_command(1m)).exit_code == 75

    // The model fails to load after 10 s, loads after 20 s, saves after 82 s, and crashes after 142
    // s.
    model = "model --load-time 10s --reject 3 --every 1 --crash-at 4"
    wrapper = start_command("run r --slot 210s --margin 1m -- {model}")
    wait(each(8s, 18s, 80s, 140s))
    set_trouble(:ledger, true)
    wait(6s)
    set_trouble(:ledger, false)
    expect wrapper.wait_for_exit(1h) == 75 and wrapper.stderr().count(File.ledger.complaint) == 1
    expect wrapper.stderr().replace(File.ledger.complaint, "") == """
      longrun: running the model from save 1, at time 3
      longrun: passing over save 1: the model exited with code 7 while loading (see attempts/2.log)
      longrun: running the model from save 0, at time 2
      longrun: abandoned 1 save that couldn't be loaded
      longrun: save 2 is at time 3
      longrun: the model exited with code 8 (see attempts/3.log)
      longrun: running the model from save 2, at time 3
      longrun: time was up before the model reported that it had loaded (see attempts/4.log); it backed up from save 1, at time 3: the model exited with code 7 while loading (see attempts/2.log)
      longrun: at time 3 of 8, and needs another slot

      """
  })
}

test "the model isn't started again if the trouble took the rest of the time" {
  with_run(plan, () => {
    wrapper = start_command("{slot_command(1m)} --crash-at 3")
    wait(180s)
    set_trouble(:ledger, true)
    wait(15s)
    set_trouble(:ledger, false)
    expect wrapper.wait_for_exit(1s) == 75 and wrapper.stderr().count("running the model") == 1
  })
}

test "a report that breaks the rules stops the model, even while the ledger can't be written" {
  with_run(plan, () => {
    wrapper = start_command("{slot_command(1m)} --say 'saved 3 restart-2 other'")
    wait(1s)
    set_trouble(:ledger, true)
    wait(130s)
    set_trouble(:ledger, false)
    expect wrapper.wait_for_exit(1s) == 75 and wrapper.stderr().contains("used a file name twice")
    expect run_command("segments r").stdout == ""
  })
}

test "a model is asked to save even if a folder has taken its report's place" {
  with_run(plan, () => {
    wrapper = start_command(slot_command(1m))
    report: Path = "r/attempts/1.report"
    wait(189s)
    on_machine(() => {
      io.rename(report, "aside")
      io.make_folders(report)
    })

    wait(2s)
    on_machine(() => {
      io.remove(report)
      io.rename("aside", report)
    })

    expect wrapper.wait_for_exit(1m) == 75 and wrapper.stderr().contains("at time 3 of 8")
  })
}
