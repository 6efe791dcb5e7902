// Starting the program. The tests of what it does once it has started are in runs/.
import server/scenarios { run_command }

// Runs the scene on a simulated machine, where it can start the real main.
pub fn on_a_machine(scene: fn()) { scenarios.run(main, autostart: false, scene) }

test "with no file or with two, the program points to --help" with scenarios {
  on_a_machine(() => {
    refused = run_command(each("", "one.json two.json"))
    expect refused.exit_code == 2 and refused.stderr.contains("--help")
  })
}

test "--help begins with the usage" with scenarios {
  on_a_machine(() => {
    help = run_command("--help")
    expect help.exit_code == 0 and help.stdout.starts_with("usage: ladder FILE\n")
  })
}

test "with no terminal, the program says that it needs one" with scenarios {
  on_a_machine(() => {
    refused = run_command("plan.json")
    expect refused.exit_code == 1 and refused.stderr.contains("can't use the terminal")
  })
}
