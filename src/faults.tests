// Whole runs, with kills, power cuts, failing disks, moved folders and broken models.
import file_details
import io
import server/scenarios {
  kill, main_host, power_loss, read_file, remove_file, run_command, start_command, wait, write_file,
}
import ./fake_model
import ./scenes { Row, on_machine, save_rows, with_run }
import ./whole_runs { check_history, finish, plan, resolved, slot_command, until }

with scenarios

fn moved_end_command(time: Int) -> Text { slot_command.replace(" -- ", " --until {time} -- ") }

test "a kill, a power cut or a full disk never costs an earlier save" {
  set_time_limit(120s)
  with_run(plan, () => {
    expect run_command(slot_command).exit_code == 75
    _ = simulate(only: [:crash, :power_loss, :disk_full], () => run_command(slot_command))
    expect check_history() >= 3
    finish()
    expect run_command("segments r").stdout.contains("attempts/1/out-3")
  })
}

// The first slot saved at times 2 and 3. A fault may have kept either restart file from being read,
// or crashed the model as it loaded, and nothing else may take a save out of the history. How far
// the history reaches doesn't show that, since a slot that backs up goes on to redo the work.
fn check_reasons_for_backing_up() {
  for row in save_rows()[..2] {
    if row.standing != "in the history" {
      expect row.standing.contains("{row.restart}: ") or row.standing.contains("while loading")
    }
  }
}

test "whatever fails in a slot, the run backs up only from a restart that failed, and can finish" {
  set_time_limit(120s)
  with_run(plan, () => {
    expect run_command(slot_command).exit_code == 75
    _ = simulate(() => run_command(slot_command))
    _ = check_history()
    check_reasons_for_backing_up()
    finish()
    check_reasons_for_backing_up()
  })
}

test "a fault that strikes one restart makes the run back up by one save, and no more" {
  with_run(plan, () => {
    expect run_command(slot_command).exit_code == 75
    is_unreadable = each(true, false)
    result = if is_unreadable {
      main_host().edit_disk(disk => disk.denied = ["r/attempts/1/restart-3"])
      run_command(slot_command)
    } else {
      simulate(replay: "killed(child_halfway, 1)", () => run_command(slot_command))
    }

    expect result.stderr.contains("running the model from save 0, at time 2")
    reason = if is_unreadable {
      "r/attempts/1/restart-3: access is denied"
    } else {
      "the model was killed by signal 9 while loading (see attempts/2.log)"
    }

    expect save_rows()[..2].map(row => row.standing) == ["in the history", "abandoned: {reason}"]
    expect check_history() == 5
  })
}

test "whatever fails while backing up, the bad save isn't in the history" {
  set_time_limit(120s)
  with_run(plan, () => {
    expect run_command(slot_command).exit_code == 75
    write_file("r/attempts/1/restart-3", "damaged")
    _ = simulate(() => run_command(slot_command))
    finish()
    expect not run_command("segments r").stdout.contains("attempts/1/out-3")
  })
}

test "a kill or a power cut in the middle of a save loses that save alone" {
  set_time_limit(120s)
  with_run(plan, () => {
    // The save at time 2 is written from 120 s to 122 s, and recorded within half a second.
    moment = 119s + 250ms * each(0..20)
    _ = start_command(slot_command)
    wait(moment)
    if each(true, false) { kill() } else { power_loss() }
    reached = check_history()
    expect if moment < 122s {
      reached == 0
    } else if moment >= 123s {
      reached == 2
    } else {
      reached is 0 | 2
    }

    finish()
  })
}

type Step = Int where 0 <= it <= until
type Seconds = Int where 0 <= it <= 240

type Mishap =
  | nothing
  | crashes_loading(Step)
  | crashes_at(Step)
  | ignores_restart
  | saves_too_slowly
  | is_deaf
  | killed(Seconds)
  | power_cut(Seconds)
  | damaged_restart
  | abandoned(Step)
  | moved_attempt(Step)
  | moved_all_attempts
  | pruned
  | prunes_as_it_goes(killed_after: Seconds)
  | moved_end(Step)

type Mishaps = List<Mishap> where it.size <= 6

// Moves a folder, if it's there, out of the run, and leaves a link. It may already be a link.
fn move_and_link(folder: Path) {
  on_machine(() => {
    if not io.exists(folder) { return }
    io.make_folders("/big")
    place: Path = "/big/{io.list_names("/big").size}"
    io.rename(folder, place)
    file_details.make_symlink(place.any_links(), folder)
    io.sync_parent(folder)  // Otherwise a power cut could take the link away.
  })
}

fn suffer(mishap: Mishap) {
  match mishap {
    :nothing => _ = run_command(slot_command)
    :crashes_loading(time) => _ = run_command("{slot_command} --reject {time} --reject {time + 1}")
    :crashes_at(time) => _ = run_command("{slot_command} --crash-at {time}")
    :ignores_restart => _ = run_command("{slot_command} --ignore-restart")
    :saves_too_slowly => _ = run_command("{slot_command} --save-time 70s")
    :is_deaf => _ = run_command("{slot_command} --deaf")
    :killed(seconds) | :power_cut(seconds) => {
      _ = start_command(slot_command)
      wait(Duration.from_seconds(seconds))
      if mishap is :killed(_) { kill() } else { power_loss() }
    }
    :damaged_restart => if run_command("segments r").stdout.lines().last() is some(line) {
      write_file(
        resolved(line.cut_last('\t').1?.replace("out-", "restart-") else panic("it has a path")),
        "damaged",
      )
    }
    :abandoned(id) => _ = run_command("abandon r {id}")
    :moved_attempt(number) => move_and_link("r/attempts/{number}")
    :moved_all_attempts => move_and_link("r/attempts")
    :pruned => {
      restart = furthest_intact()
      expect run_command("prune r --keep 1").exit_code == 0 and furthest_intact() == restart
    }
    :prunes_as_it_goes(seconds) => {
      wrapper = start_command(slot_command.replace(" -- ", " --keep 1 -- "))
      if wrapper.wait_for_exit(Duration.from_seconds(seconds)) is none { kill() }
    }
    :moved_end(time) => {
      code = run_command(moved_end_command(time)).exit_code
      expect code == if time == 0 { 1 } else if check_history() >= time { 0 } else { 75 }
    }
  }
}

// The furthest save that a slot could still restart from.
fn furthest_intact() -> Text? {
  rows = save_rows().filter(
    row => not row.is_abandoned() and read_file(resolved(row.restart))?.ends_with("end") == true
  )
  rows.sorted_by(row => row.to).last()?.restart
}

// Since `before`, no good save has been thrown away or computed again, and no abandoned one is
// back.
fn check_losses(before: [Row], mishap: Mishap) {
  now = save_rows()
  expect now.size >= before.size
  position = before.filter(row => row.is_usable()).map(row => row.to).max() else 0
  var is_unwanted = List<Bool>()
  for id, row in now {
    is_unwanted.push(
      (mishap is :abandoned(root) and root == id)
        or (row.parent is some(parent) and is_unwanted[parent])
    )
    restart = resolved(row.restart)
    was = before.get(id)
    is_bad = read_file("{restart}.refused") is not none
      or read_file(restart) == "damaged"
      or was?.is_pruned() == true
    remove_file("{restart}.refused")  // A refusal is no excuse in a later slot.
    if row.is_pruned() and was?.is_pruned() != true {
      expect mishap is :pruned | :prunes_as_it_goes(_)
    }

    if is_unwanted[id] or was?.is_abandoned() == true {
      expect row.is_abandoned()
    } else if not is_bad and was?.is_usable() != false {
      expect row.is_usable()
      if was is not none { expect now[before.size..].all(new => new.from >= row.to) }
    } else if not is_bad and row.to > position {
      expect not row.is_abandoned()  // It's a suspect that's owed another try.
    }
  }
}

// If the slot just run did some work or lost some, and yet stalled, it says what set it back.
fn check_explanation(before: [Row]) {
  slots = run_command("status r").stdout.cut_text("\n\nSAVE").0
  slot_row = slots.lines().last() else panic("status says where the run is")
  if not slot_row.contains("no progress") { return }
  now = save_rows()
  words = slot_row.words().list()
  if now.size == before.size and words[2] == words[3] { return }

  var lost = List<Int>(), named = List<Int>()
  for id, row in now {
    if row.is_usable() { continue }
    if before.get(id)?.is_usable() != false { lost.push(row.to) }
    reason = row.standing.cut(' ').1 else panic("it has a reason")
    if slot_row.contains("save {id}, at time {row.to}: {reason}") { named.push(row.to) }
  }

  expect lost.all(time => named.any(other => other >= time))
}

fn check_mishaps(mishaps: [Mishap]) {
  with_run(plan, () => {
    for mishap in mishaps {
      before = save_rows()
      suffer(mishap)
      check_losses(before, mishap)
      if mishap is not :damaged_restart
          | :abandoned(_)
          | :moved_attempt(_)
          | :moved_all_attempts
          | :pruned {
        check_explanation(before)
      }

      reached = check_history()
      expect save_rows().all(row => row.to <= reached or not row.is_usable())
    }

    before = save_rows()
    finish(
      if mishaps.any(mishap => mishap is :moved_end(_)) {
        moved_end_command(until)
      } else {
        slot_command
      }
    )
    check_losses(before, :nothing)
  })
}

test "after any mishaps, the segments are one history, and no good save is lost" (
  mishaps: Mishaps,
) {
  set_time_limit(120s)
  check_mishaps(mishaps)
}

// Drawn mishaps often come before there's a save to lose, or miss the one that matters.
test "no two mishaps in a row cost a run that's under way a good save" {
  set_time_limit(120s)
  mishaps: List<Mishap> = [
    :crashes_loading(2),
    :crashes_loading(3),
    :crashes_at(5),
    :ignores_restart,
    :saves_too_slowly,
    :killed(70),
    :power_cut(0),
    :damaged_restart,
    :abandoned(1),
  ]
  check_mishaps([:nothing, each(mishaps), each(mishaps)])
}

test "pruning before or after a mishap costs no save that it has kept" {
  set_time_limit(120s)
  pruning = each(Mishap.pruned, :prunes_as_it_goes(240))
  mishap = each(
    Mishap.crashes_loading(3),
    :crashes_loading(6),
    :ignores_restart,
    :damaged_restart,
    :abandoned(1),
  )
  check_mishaps([:nothing, pruning, mishap, pruning])
}

test "moving the end before or after a mishap costs no good save" {
  set_time_limit(120s)
  mishap = each(Mishap.ignores_restart, :killed(70), :damaged_restart, :abandoned(1), :pruned)
  (first, second) = each((3, 7), (7, 2))
  check_mishaps([:nothing, :moved_end(first), mishap, :moved_end(second)])
}

test "saves behind a link outlast a power cut" {
  check_mishaps([:nothing, each(Mishap.moved_all_attempts, :moved_attempt(1)), :power_cut(0)])
}

test "moving folders changes nothing that a run does or prints, even in the middle of a slot" {
  with_run(plan, () => {
    expect run_command(slot_command).exit_code == 75
    moves: List<Mishap> = [:moved_attempt(1), :moved_attempt(2), :moved_all_attempts]
    wrapper = start_command(slot_command)
    wait(each(1m, 5m))
    suffer(each(moves))
    expect wrapper.wait_for_exit(5m) == 75
    suffer(each(moves))
    finish()
    expect save_rows().all(row => row.standing == "in the history")
    expect run_command("segments r").stdout == """
      0\t2\tr/attempts/1/out-2
      2\t3\tr/attempts/1/out-3
      3\t4\tr/attempts/2/out-4
      4\t6\tr/attempts/2/out-6
      6\t8\tr/attempts/3/out-8

      """
  })
}

type SlotEnd = runs_out | canceled | killed | power_cut
type Tenths = Int where 1 <= it <= 80

// A slot in which the model never loads. It crashes on the furthest save, and shows its defect on
// any other. The slot lasts long enough for anything from no failure to one from the start.
data BrokenSlot { defect: fake_model.Defect, is_slow: Bool, end: SlotEnd, lasts: Tenths }

type BrokenSlots = List<BrokenSlot> where 1 <= it.size <= 3

fn BrokenSlot.play(self, furthest: Int) {
  load_time = if @is_slow { 2s } else { 0s }
  model =
    "model --reject {furthest} --defect {@defect.name.replace("_", "-")} --load-time {load_time}"
  time = 100ms * @lasts
  length = if @end is :runs_out { time + 1s } else { 1h }
  wrapper = start_command("run r --slot {length} --margin 1s -- {model}")
  wait(time)
  if wrapper.exit_code() is none {
    match @end {
      :runs_out => {}
      :canceled => wrapper.signal(:term)
      :killed => return kill()
      :power_cut => return power_loss()
    }
  }

  // A report that can't be read ends the slot with an error.
  code = wrapper.wait_for_exit(1s)
  expect code == 75 or (code == 1 and @defect is :removes_report)
}

test "slots in which the model never loads cost no save, however they end" (slots: BrokenSlots) {
  set_time_limit(120s)
  with_run(plan, () => {
    for _ in 0..2 { expect run_command(slot_command).exit_code == 75 }
    furthest = check_history()
    before = run_command("segments r")
    for broken in slots {
      broken.play(furthest)
      if broken.end is :runs_out | :canceled { expect run_command("segments r") == before }
    }

    finish()
    expect run_command("segments r").stdout.starts_with(before.stdout)
  })
}

test "wherever a slot that falls back to the start is cut off, the next tries the furthest save" {
  set_time_limit(120s)
  with_run(plan, () => {
    expect run_command(slot_command).exit_code == 75
    model = "model --reject 2 --reject 3 --every 1 --crash-at 2 --load-time 10s"
    wrapper = start_command("run r --slot 1h --margin 1m -- {model} {each("", "--reject 1")}")
    wait(10s * each(1..=20))
    if each(true, false) { kill() } else { wrapper.signal(:term) }
    wait(1m)

    // The old saves are abandoned only if the model got as far as loading its new one.
    has_loaded_restart = read_file("r/attempts/5.report") == "loaded 1\n"
    origin = if has_loaded_restart { "save 2, at time 1" } else { "save 1, at time 3" }
    expect run_command(slot_command).stderr.starts_with("longrun: running the model from {origin}")
  })
}
