// Two runs that share a folder or take each other's place, on a simulated machine.
import file_details
import io
import system
import server/scenarios { main_host, read_file, run_command, set_disk_fault, start_command }
import ./fake_model
import ./main

with scenarios

fn with_tool(scene: fn()) {
  scenarios.run(main.main, autostart: false, other_programs: fake_model.play, scene)
}

fn on_machine(action: fn() fails io.Error) {
  main_host().run_function(() => action() catch e { panic("{e}") })
}

// Plays a scene in which x/attempts and y/attempts both lead to the folder far.
fn with_shared_attempts(scene: fn()) {
  with_tool(() => {
    on_machine(() => io.make_folders("far"))
    for dir in ["x", "y"] {
      expect run_command("init {dir} --until 1").exit_code == 0
      on_machine(() => file_details.make_symlink("../far", system.any_path("{dir}/attempts")))
    }

    scene()
  })
}

const working: Literal = "run x --slot 4m --margin 30s -- model"
const hanging: Literal = "run y --slot 4m --margin 30s -- model --defect hangs"

test "two runs whose slots start together in one attempts folder don't share an attempt" {
  with_shared_attempts(() => {
    set_disk_fault(:slow(100ms))
    (x, y) = (start_command(working), start_command(hanging))
    expect x.wait_for_exit(4m) == 0 and y.wait_for_exit(4m) == 75
    expect y.stdout() == ""
  })
}
