// Slots in which the report can't be read, or the ledger can't be written, for a while.
import file_details
import server/scenarios { main_host, read_file, run_command, start_command, wait }
import ./fake_model
import ./main

with scenarios

fn with_run(scene: fn()) {
  scenarios.run(main.main, autostart: false, other_programs: fake_model.play, () => {
    expect run_command("init r --until 8").exit_code == 0
    scene()
  })
}

fn chmod(path: Path, mode: Int) {
  main_host().run_function(() => file_details.chmod(path, mode) catch e { panic("{e}") })
}

// The model can still append to it.
fn set_report_trouble(is_on: Bool) {
  chmod("r/attempts/1.report", if is_on { 0o200 } else { 0o644 })
}

fn set_ledger_trouble(is_on: Bool) {
  chmod("r/ledger.json", if is_on { 0o444 } else { 0o644 })
}

const report_complaint: Literal =
  "longrun: can't read the report, and will keep trying: r/attempts/1.report: access is denied\n"

const ledger_complaint: Literal =
  "longrun: can't write the ledger, and will keep trying: r/ledger.json: access is denied\n"

// The model saves unasked after 122 s. It's asked to save after 190 s, and ends 2 s later.
fn slot(margin: Duration) -> Text {
  "run r --slot {190s + margin} --margin {margin} -- model --every 2"
}

const model_end = 192

const untroubled: Literal = """
  longrun: running the model from the start, at time 0
  longrun: save 0 is at time 2
  longrun: save 1 is at time 3
  longrun: time was up, and the model exited with code 0 (see attempts/1.log)
  longrun: at time 3 of 8, and needs another slot

  """

type Seconds = Int where 1 <= it <= 120

// It begins `lead` seconds before the model ends.
data Spell { lead: Seconds, length: Seconds }

fn Spell.end(self) -> Int { model_end - @lead + @length }
fn Spell.covers(self, second: Int) -> Bool { model_end - @lead <= second < @end() }

test "trouble never costs the model its save, and once it clears, it costs nothing at all" (
  report: Spell?,
  ledger: Spell?,
  is_margin_short: Bool,
) {
  set_time_limit(120s)
  with_run(() => {
    (margin, last_second) = if is_margin_short { (20s, 210) } else { (2m, model_end + 30) }
    began = Clock.monotonic()
    wrapper = start_command(slot(margin))
    for second in 60..=last_second {
      wait(began + 1s * second - Clock.monotonic())
      set_report_trouble(report?.covers(second) else false)
      set_ledger_trouble(ledger?.covers(second) else false)
    }

    code = wrapper.wait_for_exit(if is_margin_short { 0s } else { 1s })
    expect read_file("r/attempts/1.report")?.ends_with("saved 3 restart-3 out-3\n") == true
    messages = wrapper.stderr()
    expect messages.count(report_complaint) == if report is none { 0 } else { 1 }
    expect messages.count(ledger_complaint) <= if ledger is none { 0 } else { 1 }

    // The wrapper keeps the slot's last second for winding up.
    cleared_at = max(report?.end() else 0, ledger?.end() else 0)
    if cleared_at <= if is_margin_short { last_second - 2 } else { last_second } {
      expect code == 75
      expect messages.replace(report_complaint, "").replace(ledger_complaint, "") == untroubled
    } else if cleared_at >= last_second {
      expect code == 1 and not messages.contains("save 1 is at")
      expect not run_command("segments r").stdout.contains("out-3")
    }
  })
}
