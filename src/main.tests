// These tests run the real main on a simulated machine. So do those in scenes/, which has a file
// for each rule.
import server/scenarios { CommandResult, check_concurrent, run_command, write_file }
import ./scenes/harness { once }
import ./scenes/small_valley { with_valley }

// The scene begins with an empty disk, and the program not yet run.
pub fn with_machine(scene: fn()) { scenarios.run(main, autostart: false, scene) }

test "it can't start without a folder and a river" with scenarios {
  with_valley(() => {
    expect run_command("nowhere").exit_code == 2
    write_file("basin/river.txt", "start 2024-03-01\ngauge a to=b travel=1")
    expect run_command(once) == CommandResult {
      exit_code: 2,
      stderr: "downstream: in river.txt, line 2: there's no station b\n",
    }
  })
}

test "two runs at once act as if one ran after the other" with scenarios {
  with_valley(() => check_concurrent(once, once, busy: ["another copy is using"]))
}
