// Two runs that share a folder or take each other's place, on a simulated machine.
import file_details
import io
import system
import server/scenarios {
  main_host, read_file, run_command, set_disk_fault, start_command, wait, write_file,
}
import ./fake_model
import ./main

with scenarios

fn with_tool(scene: fn()) {
  scenarios.run(main.main, autostart: false, other_programs: fake_model.play, scene)
}

fn on_machine(action: fn() fails io.Error) {
  main_host().run_function(() => action() catch e { panic("{e}") })
}

// Plays a scene in which x/attempts and y/attempts both lead to the folder far.
fn with_shared_attempts(scene: fn()) {
  with_tool(() => {
    on_machine(() => io.make_folders("far"))
    for dir in ["x", "y"] {
      expect run_command("init {dir} --until 1").exit_code == 0
      on_machine(() => file_details.make_symlink("../far", system.any_path("{dir}/attempts")))
    }

    scene()
  })
}

const working: Literal = "run x --slot 4m --margin 30s -- model"
const hanging: Literal = "run y --slot 4m --margin 30s -- model --defect hangs"

test "two runs whose slots start together in one attempts folder don't share an attempt" {
  with_shared_attempts(() => {
    set_disk_fault(:slow(100ms))
    (x, y) = (start_command(working), start_command(hanging))
    expect x.wait_for_exit(4m) == 0 and y.wait_for_exit(4m) == 75
    expect y.stdout() == ""
  })
}

type Lag = Int where 0 <= it <= 40
type Leftover = folder | report | log
type Leftovers = List<Leftover> where it.size <= 3

test "whatever is there, and whenever another slot starts, an attempt's files are all new" (
  leftovers: Leftovers,
  lag: Lag,
) {
  set_time_limit(120s)
  with_shared_attempts(() => {
    var names = List<Text>()
    for index, leftover in leftovers {
      if leftover is :folder { on_machine(() => io.make_folders("far/{index + 1}")) }
      names.push("far/{index + 1}{if leftover is :folder { "/" } else { "." }}{leftover.name}")
      write_file(names[index], "someone else's")
    }

    set_disk_fault(:slow(100ms))
    y = start_command(hanging)
    wait(30ms * lag)
    x = start_command(working)
    expect x.wait_for_exit(4m) == 0 and y.wait_for_exit(4m) == 75

    next = leftovers.size + 1
    (of_x, of_y) = if x.stdout().contains("/{next}/") { (next, next + 1) } else { (next + 1, next) }
    expect x.stdout() == "0\t1\tx/attempts/{of_x}/out-1\n"
    expect y.stderr().contains("attempts/{of_y}.log") and read_file("far/{of_y}.report") == ""
    expect names.all(name => read_file(name) == "someone else's")
  })
}
