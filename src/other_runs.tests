// Two runs that share a folder or take each other's place, on a simulated machine.
import file_details
import io
import sockets
import system
import server/scenarios { read_file, run_command, set_disk_fault, start_command, wait, write_file }
import ./main
import ./scenes { on_machine, with_tool }

with scenarios

// Plays a scene in which x/attempts and y/attempts both lead to the folder far.
fn with_shared_attempts(scene: fn()) {
  with_tool(() => {
    on_machine(() => io.make_folders("far"))
    for dir in ["x", "y"] {
      expect run_command("init {dir} --until 1").exit_code == 0
      on_machine(() => file_details.make_symlink("../far", system.any_path("{dir}/attempts")))
    }

    scene()
  })
}

const working_command: Literal = "run x --slot 4m --margin 30s -- model"
const hanging_command: Literal = "run y --slot 4m --margin 30s -- model --defect hangs"

test "two runs whose slots start together in one attempts folder don't share an attempt" {
  with_shared_attempts(() => {
    set_disk_fault(:slow(100ms))
    (x, y) = (start_command(working_command), start_command(hanging_command))
    expect x.wait_for_exit(4m) == 0 and y.wait_for_exit(4m) == 75
    expect y.stdout() == ""
  })
}

type Lag = Int where 0 <= it <= 40
type Leftover = folder | report | log
type Leftovers = List<Leftover> where it.size <= 3

test "whatever is there, and whenever another slot starts, an attempt's files are all new" (
  leftovers: Leftovers,
  lag: Lag,
) {
  set_time_limit(120s)
  with_shared_attempts(() => {
    var names = List<Text>()
    for index, leftover in leftovers {
      if leftover is :folder { on_machine(() => io.make_folders("far/{index + 1}")) }
      names.push("far/{index + 1}{if leftover is :folder { "/" } else { "." }}{leftover.name}")
      write_file(names[index], "someone else's")
    }

    set_disk_fault(:slow(100ms))
    y = start_command(hanging_command)
    wait(30ms * lag)
    x = start_command(working_command)
    expect x.wait_for_exit(4m) == 0 and y.wait_for_exit(4m) == 75

    next = leftovers.size + 1
    (of_x, of_y) = if x.stdout().contains("/{next}/") { (next, next + 1) } else { (next + 1, next) }
    expect x.stdout() == "0\t1\tx/attempts/{of_x}/out-1\n"
    expect y.stderr().contains("attempts/{of_y}.log") and read_file("far/{of_y}.report") == ""
    expect names.all(name => read_file(name) == "someone else's")
  })
}

// This model saves every 2 s, and puts its own name in each file. It holds its run's folder open,
// so whatever changes in another run is the wrapper's doing.
fn careful_model(name: Str) -> u8 {
  folder = Env.get("LONGRUN_FOLDER") else panic("the wrapper sets it")
  (dir, some(number)) = folder.cut_text("/attempts/") else panic("it's an attempt's folder")
  var time = Env.get("LONGRUN_FROM")?.to_int() else panic("it's a number")
  {
    top = io.Folder.open_to_edit(system.any_path(dir))
    if top.read_text("owner") != name { return 1 }
    report = top.open_to_write("attempts/{number}.report", create: false)
    sockets.receive_signals([:usr1], signals => {
      report.add("loaded {time}\n")
      io.save("./{name}.state", "loaded", durable: false)
      while signals.next(wait: 2s) is none {
        time += 1
        for kind in ["r", "o"] {
          top.save("attempts/{number}/{kind}{time}", name, durable: false)
        }

        report.add("saved {time} r{time} o{time}\n")
      }

      io.save("./{name}.state", "asked", durable: false)
    })
  } catch _ {
    return 1
  }

  0
}

fn files_in(dir: Path) -> List<(Text, Text)> {
  var files = List<(Text, Text)>()
  on_machine(
    () => for entry in io.walk(dir, _ => true) {
      files.push((entry.name, if entry.stat.kind is :file { io.read_text(entry.path) } else { "" }))
    }
  )

  files
}

// The run a is reached as `dir`, and b is put in its place. They're then at `own` and `other`.
table Swap | dir: Str  | own: Str | other: Str {
  link     | "current" | "a"      | "b"
  folder   | "a"       | "a.old"  | "a"
}

fn Swap.make(self) {
  on_machine(() => match self {
    :link => io.rename("next", "current", durable: false)
    :folder => {
      io.rename("a", "a.old", durable: false)
      io.rename("b", "a", durable: false)
    }
  })
}

fn check_swap(swap: Swap, command: Str, delay: Duration) {
  scenarios.run(main.main, autostart: false, other_programs: careful_model, () => {
    // The two runs' files have the same names and sizes, and b has an attempt more.
    for (name, slots) in [("a", 1), ("b", 2)] {
      expect run_command("init {name} --until 99").exit_code == 0
      write_file("{name}/owner", name)
      for _ in 0..slots {
        expect run_command("run {name} --slot 9s --margin 2s {name}").exit_code == 75
      }
    }

    on_machine(() => {
      file_details.make_symlink("a", "current")
      file_details.make_symlink("b", "next")
    })

    before = files_in("b")
    set_disk_fault(:slow(100ms), optional: true)
    wrapper = start_command(command.replace("DIR", swap.dir))
    wait(150ms + delay)  // By then it has had its first look at DIR, which decides its run.
    printed = wrapper.stdout()
    swap.make()
    code = wrapper.wait_for_exit(1m)
    set_disk_fault(:ok)

    expect files_in("./{swap.other}") == before and wrapper.stdout() == printed
    expect code is some(0 | 75)
      or (code == 1 and wrapper.stderr().contains("no longer holds the run"))
    expect read_file("a.state") == "asked"
    own = run_command("segments {swap.own} --verify").stdout.lines()
    expect own.size >= 3 and own.all(line => read_file(line.cut_last('\t').1 else "") == "a")
    status = run_command("status {swap.own}").stdout
    expect not ["failed", "suspect", "abandoned"].any(word => status.contains(word))
  })
}

test "whenever another run takes DIR's place, a slot keeps to its own, and asks its model to save" {
  set_time_limit(120s)
  command = "run DIR --slot 19s --margin 10s --until 5 --keep 1 a"
  check_swap(each(Swap.all), command, 100ms * each(0..100))
}

test "whenever another run takes DIR's place, the other commands keep to their own" {
  set_time_limit(120s)
  command = each("prune DIR --keep 1", "resume DIR", "segments DIR --verify")
  check_swap(each(Swap.all), command, 100ms * each(0..10))
}
