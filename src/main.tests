// These tests run the real main on a simulated machine.
import server/scenarios {
  CommandResult, check_all_or_nothing, check_concurrent, read_file, run_command, write_file,
}

with scenarios

fn with_tool(scene: fn()) { scenarios.run(main, autostart: false, scene) }

fn refusal(message: Str) -> CommandResult {
  CommandResult { exit_code: 1, stderr: "longrun: {message}\n" }
}

test "init begins a run, and never replaces one" {
  with_tool(() => {
    expect run_command("status r") == refusal("r holds no run: begin one with `longrun init`")
    expect run_command("init r --from -5 --until 100") == CommandResult {}
    expect run_command("init r --until 7") == refusal("r already holds a run")
    expect run_command("status r").stdout == "at time -5 of 100, and needs another slot\n"
  })
}

test "a plan that makes no sense is rejected" {
  with_tool(() => {
    plan = each("", "--until 0", "--from 9 --until 8", "--until 1.5", "--until 9 --max-stalls 0")
    expect run_command("init r {plan}").exit_code == 2
    expect read_file("r/ledger.json") is none
  })
}

test "a damaged ledger is reported" {
  with_tool(() => {
    expect run_command("init r --until 100").exit_code == 0
    good = read_file("r/ledger.json") else panic("init wrote it")
    write_file("r/ledger.json", each(good[..20], good.replace(`"stalls": 0`, `"stalls": 9`)))
    result = run_command("status r")
    expect result.exit_code == 1 and result.stderr.starts_with("longrun: r/ledger.json is damaged")
  })
}

test "of two inits at once, one wins" {
  with_tool(() => check_concurrent("init r --until 5", "init r --until 6", reads: ["status r"]))
}

test "whatever fails, init happens completely or not at all" {
  with_tool(() => check_all_or_nothing("init r --until 5", reads: ["status r"]))
}
