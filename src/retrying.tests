// Suspects that outlast their slot, through the real main on a simulated machine.
import server/scenarios {
  CommandResult, kill, read_file, remove_file, run_command, start_command, wait, write_file,
}
import ./scenes { long_slot, save_rows, save_twice, short_slot, standings, with_run }

with scenarios

test "saves get another chance after a slot that went back to the start" {
  with_run(() => {
    save_twice()
    expect short_slot(each("--reject 10 --reject 20", "--ignore-restart")).exit_code == 75
    expect standings() == "10 suspect, 20 suspect, 10 usable, 15 usable"
    expect long_slot().stderr.starts_with("longrun: running the model from save 1, at time 20")
  })
}

test "saves get another chance after going back to the start, whatever that slot tried last" {
  with_run(() => {
    save_twice()

    // The model gets going from the start, saves, crashes, and is loading again when time is up.
    _ = short_slot("--reject 10 --reject 20 --every 5 --crash-at 7 --load-time 150s")
    expect standings() == "10 suspect, 20 suspect, 5 usable"
    expect long_slot().exit_code == 0
    expect standings() == "10 usable, 20 usable, 5 usable, 30 usable"
  })
}

test "a broken slot doesn't clear a suspect that a new branch from the start has caught up with" {
  with_run(() => {
    expect short_slot("--every 100").exit_code == 75
    expect short_slot("--every 100 --reject 15").exit_code == 75
    expect short_slot("--reject 15 --defect hangs").exit_code == 75
    expect standings() == "15 suspect, 15 usable"
  })
}

test "the suspects that a broken slot left in an earlier release's ledger are tried again" {
  with_run(() => {
    save_twice()
    saved = read_file("r/ledger.json") else panic("init wrote it")
    (before, after) = saved.cut_text(`"usable"`)
    rest = (after else panic("there are two saves"))
      .replace(`"usable"`, `{"suspect": "it crashed"}`)
      .replace(`"attempts": 2`, `"attempts": 2, "was_cold_start": false`)
    write_file("r/ledger.json", before + `"usable"` + rest)
    expect rest.contains("was_cold_start") and standings() == "10 usable, 20 suspect"
    expect long_slot().exit_code == 0 and standings() == "10 usable, 20 usable, 30 usable"
  })
}

// The model saves after each step, which takes 62 s. There's time for some failures to load too.
fn slot_command(steps: Int, quirks: Str) -> Text {
  "run r --slot {62s * steps + 50s} --margin 10s -- model --every 1 {quirks}"
}

fn slot(steps: Int, quirks: Str = "") -> CommandResult { run_command(slot_command(steps, quirks)) }

// Plays a scene in which the saves at 1, 2 and 3 have crashed the model, and a new branch is at 2.
fn with_suspects(scene: fn()) {
  with_run("--until 100 --max-stalls 100", () => {
    expect slot(3).exit_code == 75 and slot(2, "--reject 1 --reject 2 --reject 3").exit_code == 75
    expect shown_fates() == at_first
    scene()
  })
}

const at_first: Literal = "suspect suspect suspect usable usable"

// What `status` calls each save, as in "suspect usable".
fn shown_fates() -> Text {
  save_rows().map(row => if row.is_usable() { "usable" } else { row.standing.cut(':').0 }).join(" ")
}

// Where the model was run from, as in "save 2" or "the start".
fn origins(messages: Str) -> List<Text> {
  messages.lines()
    .filter_map(line => line.strip_prefix("longrun: running the model from "))
    .map(rest => "{rest.cut(',').0}")
}

test "neither resume nor a model that loads nothing brings back a branch that crashed" {
  with_suspects(() => {
    listed = run_command("segments r")
    _ = run_command(
      each("resume r", slot_command(0, "--defect crashes"), slot_command(0, "--defect hangs"))
    )
    expect shown_fates() == at_first and run_command("segments r") == listed
  })
}

test "loading the new branch abandons every suspect, and not just the one that was retried" {
  with_suspects(() => {
    result = slot(0, "--reject 3")
    expect origins(result.stderr) == ["save 2", "save 4"]
    expect shown_fates() == "abandoned abandoned abandoned usable usable"
    expect result.stderr.contains("abandoned 3 saves")
  })
}

test "a suspect that fails again is named in the explanation, even of a killed slot" {
  with_suspects(() => {
    _ = start_command(slot_command(0, "--defect quits --load-time 30s"))
    wait(35s)
    if each(true, false) { kill() } else { wait(1m) }
    expect run_command("resume r").exit_code == 0 and shown_fates() == at_first
    expect run_command("status r").stdout
      .contains("the furthest save that failed was save 2, at time 3: the model exited with code 0")
  })
}

test "a suspect is retried once the usable saves that were as far on have failed" {
  with_suspects(() => {
    remove_file("r/attempts/5/restart-2")
    expect origins(slot(0, "--reject 3").stderr) == ["save 2", "save 1"]
    expect shown_fates() == "usable usable abandoned usable abandoned"
  })
}

test "no suspect is tried twice in a slot, though the model is started again" {
  with_suspects(() => {
    remove_file("r/attempts/1/restart-1")
    expect run_command("abandon r 3").exit_code == 0
    result = slot(5, "--reject 3 --reject 2 --crash-at 2")
    expect origins(result.stderr) == ["save 2", "save 1", "the start", "save 5"]
    expect result.stderr.count("passing over save 0") == 1
  })
}

type Steps = Int where 0 <= it <= 3

// The model crashes on loading at a time if `rejects[time % 5]`. Otherwise it makes `steps` saves,
// or if that's none, is still loading at the slot's end.
data DrawnSlot { rejects: [Bool; 5], steps: Steps?, is_killed: Bool }

type DrawnSlots = List<DrawnSlot> where it.size <= 4

// A plain version of the rules on backing up.
type Fate = usable | suspect | abandoned
data PlainSave { parent: Int?, time: Int, fate: Fate }
type PlainRun { saves: List<PlainSave> = [] }

fn PlainRun.time_at(self, id: Int?) -> Int { id.map(it => @saves[it].time) else 0 }

fn PlainRun.add_line(edit self, from: Int?, count: Int, fate: Fate) {
  var parent = from
  for _ in 0..count {
    @saves.push(PlainSave { parent, time: @time_at(parent) + 1, fate })
    parent = @saves.size - 1
  }
}

fn PlainRun.furthest(self, fate: Fate, failed: [Int]) -> Int? {
  var found: Int? = none
  for id, save in @saves {
    if save.fate == fate and not failed.has(id) and save.time >= @time_at(found) { found = id }
  }

  found
}

fn PlainRun.load(edit self, restart: Int?, failed: [Int]) {
  for id in failed { @saves[id].fate = :suspect }
  var next = restart
  while next is some(id) {
    @saves[id].fate = :usable
    next = @saves[id].parent
  }

  for edit save in @saves {
    if restart is not none and save.fate is :suspect { save.fate = :abandoned }
  }
}

// Returns where the model is run from.
fn PlainRun.play(edit self, drawn: DrawnSlot) -> List<Text> {
  var failed = List<Int>(), tried = List<Text>()
  loop {
    (suspect, usable) = (@furthest(:suspect, failed), @furthest(:usable, failed))
    restart = if @time_at(suspect) > @time_at(usable) { suspect } else { usable }
    tried.push(if restart is some(id) { "save {id}" } else { "the start" })
    if drawn.rejects[@time_at(restart) % 5] {
      failed.push(restart else return tried)
    } else {
      steps = drawn.steps else return tried
      @load(restart, failed)
      @add_line(restart, steps, :usable)
      return tried
    }
  }
}

test "any slots try, list and abandon the same saves as the plain rules do" (slots: DrawnSlots) {
  set_time_limit(120s)
  with_suspects(() => {
    var plain = PlainRun {}
    plain.add_line(none, 3, :suspect)
    plain.add_line(none, 2, :usable)
    for drawn in slots {
      var quirks: Text = if drawn.steps is none { "--defect hangs" } else { "" }
      for time in 0..=plain.saves.size {
        if drawn.rejects[time % 5] { quirks += " --reject {time}" }
      }

      steps = drawn.steps else 0
      wrapper = start_command(slot_command(steps, quirks))
      wait(62s * steps + 35s)
      if drawn.is_killed {
        kill()
        expect run_command("resume r").exit_code == 0
      } else {
        expect wrapper.wait_for_exit(15s) == 75
      }

      expect origins(wrapper.stderr()) == plain.play(drawn)
      expect shown_fates() == plain.saves.map(save => save.fate.name).join(" ")
      expect run_command("segments r").stdout.lines().size
        == plain.time_at(plain.furthest(:usable, []))
    }
  })
}
