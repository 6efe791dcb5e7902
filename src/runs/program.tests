// Works the program from outside, as a person at its terminal would. The tests in this folder run
// the real main on a simulated machine.
import file_details
import io
import json
import extra/tui
import server/scenarios {
  HostProcess, becomes_true, read_file, run_command, start_command, write_file,
}
import ../plan { Plan }
import ../saved { Saved }

pub const ctrl_c = "\x03"

pub fn start(path: Str = "plan.json") -> HostProcess {
  program = start_command(path, has_terminal: true)
  press(program, "", "Full quality")
  program
}

pub fn start_with(contents: Str) -> HostProcess {
  write_file("plan.json", contents)
  start()
}

pub fn screen(program: HostProcess) -> Text {
  var pane = tui.Pane.new(80, 24, 0)
  _ = pane.push(program.terminal_output().bytes)
  pane.frame(0).text()
}

// Types the keys, and waits for the screen to show the text.
pub fn press(program: HostProcess, keys: Str, expected: Str) {
  program.type_text(keys)
  expect becomes_true(5s, () => screen(program).contains(expected))
}

// Types the keys, which have to end the run with no further question.
pub fn quit_with(program: HostProcess, keys: Str, exit_code: Int = 0) {
  program.type_text(keys)
  expect program.wait_for_exit(5s) == exit_code
}

// The program won't open a file with these contents, says why, and leaves it alone.
pub fn expect_refusal(contents: Str, reason: Str = "") {
  write_file("plan.json", contents)
  refused = run_command("plan.json")
  expect refused.exit_code == 1 and refused.stderr.contains("can't open that plan")
  expect refused.stderr.contains(reason) and read_file("plan.json") == contents
}

pub fn saved_plan() -> Plan? { Saved.from_json(try read_file("plan.json")).plan }

pub fn saved_margin() -> u8? { saved_plan()?.caution.margin_percent }

// What a calling app reads for one of One-to-one's rungs: its two thresholds, and its speaker.
pub fn saved_speaker(rung: Int) -> (Int, Int, Text) {
  file = json.parse(read_file("plan.json") else panic("nothing was saved"))
  rungs = file.at("thresholds").item(0).at("rungs").items().list()
  found = rungs.first_where(each => each.at("rung").as_int() == rung) else panic("no such rung")
  (
    found.at("down_below_kbps").int(),
    found.at("up_at_kbps").int(),
    found.at("receives").at("speaker").json(),
  )
}

pub type Obstacle = folder | pipe | link_to_itself | no_permission

// Puts the obstacle in the file's place while it acts, and then puts back what was there.
pub fn with_obstacle<E>(chosen: Obstacle?, act: fn() fails E) {
  obstacle = chosen else return act()
  contents = read_file("plan.json")
  io.remove("plan.json")
  match obstacle {
    :folder => io.make_folders("plan.json")
    :pipe => file_details.make_pipe("plan.json", 0x1a4)
    :link_to_itself => file_details.make_symlink("plan.json", "plan.json")
    :no_permission => {
      write_file("plan.json", contents else "")
      file_details.chmod("plan.json", 0)
    }
  }

  act()
  io.remove("plan.json")
  if contents is some(text) { write_file("plan.json", text) }
}
