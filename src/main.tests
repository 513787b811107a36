// The command line and `init`, through the real main on a simulated machine.
import server/scenarios { CommandResult, read_file, run_command, write_file }
import ./scenes { first_status_line, refusal, with_run, with_tool }

with scenarios

test "init begins a run, and never replaces one" {
  with_tool(() => {
    expect run_command("status r") == refusal("r holds no run: begin one with `longrun init`")
    expect run_command("init r --from -5 --until 100") == CommandResult {}
    expect run_command("init r --until 7") == refusal("r already holds a run")
    expect run_command("status r").stdout == "at time -5 of 100, and needs another slot\n"
  })
}

test "a plan that makes no sense is rejected" {
  with_tool(() => {
    plan = each("", "--until 0", "--from 9 --until 8", "--until 1.5", "--until 9 --max-stalls 0")
    expect run_command("init r {plan}").exit_code == 2
    expect read_file("r/ledger.json") is none
  })
}

test "a damaged ledger is reported" {
  with_tool(() => {
    expect run_command("init r --until 100").exit_code == 0
    good = read_file("r/ledger.json") else panic("init wrote it")
    write_file("r/ledger.json", each(good[..20], good.replace(`"stalls": 0`, `"stalls": 9`)))
    result = run_command("status r")
    expect result.exit_code == 1 and result.stderr.starts_with("longrun: r/ledger.json is damaged")
  })
}

// Plays a scene whose model just writes its arguments to the file "given", a line for each.
fn with_echo(scene: fn()) {
  scenarios.run(main, autostart: false, other_programs: echo, () => {
    expect run_command("init r --until 30").exit_code == 0
    scene()
  })
}

fn echo(_program: Str) -> u8 {
  io.save("given", Env.args().map(word => Text("{word}\n")).join("")) catch e { panic("{e}") }
  0
}

test "without --, the model's options are still its own" {
  with_echo(() => {
    words = each("--until 50 --keep 1", "-h 0.5")
    expect run_command("run --slot 9s --margin 1s r model {words}").exit_code == 75
    expect read_file("given") == words.replace(" ", "\n") + "\n"
    expect first_status_line() == "at time 0 of 30, and needs another slot"
  })
}

table Word   | spelling: Str {
  dashes     | "--"
  dash       | "-"
  short_help | "-h"
  long_help  | "--help"
  known      | "--until"
  joined     | "--keep=1"
  unknown    | "--rain"
  number     | "-5"
  command    | "run"
  empty      | ""
}

type Words = List<Word> where it.size <= 6

test "every word after MODEL goes to the model unchanged" (words: Words) {
  set_time_limit(120s)
  with_echo(() => {
    start = each(
      "r --slot 9s --margin 1s",
      "--slot=9s r --margin 1s",
      "--slot 9s --margin 1s r",
      "r --slot 9s --margin 1s --",
      "--slot 9s --margin 1s -- r",
    )
    line = "run {start} model {words.map(word => "'{word.spelling}'").join(" ")}"
    expect run_command(line).exit_code == 75
    expect read_file("given") == words.map(word => "{word.spelling}\n").join("")
    expect first_status_line() == "at time 0 of 30, and needs another slot"
  })
}

test "no word after MODEL makes up for a mistake before it" {
  with_echo(() => {
    start = each("r", "r --slot 9s", "r --slot soon --margin 1s", "r --rain")
    expect run_command("run {start} model {each("-h", "--slot 9s --margin 1s")}").exit_code == 2
  })
}

test "every command refuses a DIR with a tab or a newline, and changes nothing" {
  with_run(() => {
    dir = each("a\tb", "a\nb", "a\n")
    saved = if each(true, false) { read_file("r/ledger.json") } else { none }
    if saved is some(text) { write_file("{dir}/ledger.json", text) }

    for line in [
      "init DIR --until 5",
      "run DIR --slot 1h --margin 1m --until 5 model -h",
      "status DIR",
      "segments DIR",
      "prune DIR --keep 1",
      "abandon DIR 0",
      "resume DIR",
    ] {
      expect run_command(line.replace("DIR", "'{dir}'")) == CommandResult {
        exit_code: 2,
        stderr: "longrun: DIR: it can't have a tab or a newline (see --help)\n",
      }
    }

    expect read_file("{dir}/ledger.json") == saved and read_file("{dir}/lock") is none
  })
}
