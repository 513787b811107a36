// A model for the scenes, which takes a minute for each step of simulated time. Each step's output
// is a line with its time and the attempt that computed it. A restart file holds all the lines that
// led up to it, so a test can tell whether some segments really are one history.
import cli
import file_details
import io
import sockets
import tasks

// The ways in which a model can fail to load, whatever it's given.
pub type Defect = crashes | quits | hangs | gives_wrong_time | babbles | removes_report

data Quirks {
  every: Int = 10,           // how many steps there are between its own saves
  reject: List<Int>,         // it crashes on loading at these times, or for 0, at the start
  ignore_restart: Bool,      // it quietly begins at 0, whatever it's given
  crash_at: Int?,            // it crashes on reaching this time
  load_time: Duration = 0s,  // how long it takes to load
  save_time: Duration = 2s,  // how long it takes to save
  deaf: Bool,                // it ignores the request to save
  say: Text?,                // it adds this line to its report after each save
  defect: Defect?,           // it never loads
}

Quirks is cli.Cli { defect as "--defect" }

// The model makes this file if it's ever given a restart file that's incomplete.
pub const torn_marker: Literal = "loaded-a-torn-file"

type State { time: Int, history: Text, unsaved: Text = "" }

fn variable(name: Literal) -> Setting { Env.get(name) else panic("the wrapper sets it") }
fn number(name: Literal) -> Int { variable(name).to_int() else panic("it's a number") }

fn report(line: Str) {
  file_details.append("{variable("LONGRUN_REPORT")}", "{line}\n", 0o644)
}

// Like most models, it writes in place, slowly, and syncs nothing.
fn write_slowly(name: Str, text: Str, time: Duration) {
  file = io.open_to_write("{variable("LONGRUN_FOLDER")}/{name}", durable: false)
  file.resize(0)
  file.add(text[..text.size / 2])
  _ = tasks.sleep(time)
  file.add(text[text.size / 2..])
}

fn load() -> State? {
  restart = variable("LONGRUN_RESTART")
  if restart.is_empty() { return State { time: number("LONGRUN_FROM"), history: "" } }
  text = io.read_text("{restart}")
  history = text.strip_suffix("end") else {
    io.save("./{torn_marker}", "")
    return none
  }

  time = history.lines().last()?.cut(' ').0.to_int() else panic("each line begins with a time")
  State { time, history }
}

// Leaves a file beside the restart file, so that a test needn't take the wrapper's word for it.
fn mark_refused() {
  restart = variable("LONGRUN_RESTART")
  if not restart.is_empty() { io.save("{restart}.refused", "") }
}

fn State.step(edit self) {
  @time += 1
  line = "{@time} {variable("LONGRUN_FOLDER").cut_last('/').1 else ""}\n"
  @history += line
  @unsaved += line
}

fn State.save(edit self, time: Duration) {
  write_slowly("out-{@time}", @unsaved, time / 2)
  write_slowly("restart-{@time}", @history + "end", time / 2)
  report("saved {@time} restart-{@time} out-{@time}")
  @unsaved = ""
}

fn fail_to_load(defect: Defect) -> u8 {
  match defect {
    :crashes => return 7
    :quits => {}
    :hangs => _ = tasks.sleep(24h)
    :gives_wrong_time => report("loaded {number("LONGRUN_FROM") - 1}")
    :babbles => report("no license")
    :removes_report => io.remove("{variable("LONGRUN_REPORT")}")
  }

  0
}

fn simulate_flood(quirks: Quirks) -> u8 {
  _ = tasks.sleep(quirks.load_time)
  var state = load() else return 9
  if quirks.reject.has(state.time) or quirks.ignore_restart { mark_refused() }
  if quirks.reject.has(state.time) { return 7 }
  if quirks.defect is some(defect) { return fail_to_load(defect) }
  if quirks.ignore_restart { state = State { time: 0, history: "" } }
  until = number("LONGRUN_UNTIL")
  sockets.receive_signals([:usr1], signals => {
    report("loaded {state.time}")
    while state.time < until {
      if signals.next(wait: 1m) is not none and not quirks.deaf {
        if state.unsaved != "" { state.save(quirks.save_time) }
        return 0
      }

      state.step()
      if state.time == quirks.crash_at { return 8 }
      if state.time % quirks.every == 0 or state.time == until {
        state.save(quirks.save_time)
        if quirks.say is some(line) { report(line) }
      }
    }

    u8(0)
  })
}

pub fn play(_program: Str) -> u8 {
  quirks = cli.read<Quirks>("model") catch e { panic("{e}") }
  simulate_flood(quirks) catch e { io.report(1, "{e}") }
}
