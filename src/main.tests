// Starting the program. The tests of what it does once it has started are in runs/.
import server/scenarios { run_command }

// Runs the scene on a simulated machine, where it can start the real main.
pub fn on_a_machine(scene: fn()) { scenarios.run(main, autostart: false, scene) }

test "with no terminal, the program says that it needs one" with scenarios {
  on_a_machine(() => {
    refused = run_command("plan.json")
    expect refused.exit_code == 1 and refused.stderr.contains("can't use the terminal")
  })
}
