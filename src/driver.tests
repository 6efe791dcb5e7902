// Runs the interface with no terminal, for the tests of each page.
import extra/term_ui as ui
import extra/tui { Frame }
import ./app { App }
import ./dialogs
import ./fixtures { squeezed }
import ./plan { Plan }
import ./sample
import ./view
import ./words

pub const up = "\x1b[A"
pub const down = "\x1b[B"
pub const right = "\x1b[C"
pub const left = "\x1b[D"
pub const home = "\x1b[H"
pub const end = "\x1b[F"
pub const escape = "\x1b"

pub data Driver { app: App, session: ui.Session }

pub fn Driver.new(plan: Plan = sample.starting_plan, size: (Int, Int) = (80, 24)) -> Driver {
  Driver { app: App(plan), session: ui.Session.new(size) }
}

pub fn Driver.render(edit self) -> Frame {
  edit app = @app
  @session.render((edit provider) => with ui.View = edit provider { view.show(edit app) })
}

// Types the keys, and returns the screen's text with each run of spaces shortened to one.
pub fn Driver.press(edit self, keys: Str) -> Text {
  @session.send_keys(keys, uses_alt: false)
  squeezed(@render().text())
}

// Adds a step from the list, below a rung of the Ladder page.
pub fn Driver.add_step(edit self, name: Str, below: Size) -> Text {
  _ = @press("1{home}{down.repeat(below)}")
  offered = @offered_steps()
  @press("a{down.repeat(offered.find(name) else panic("{name} isn't offered"))}\r")
}

pub fn Driver.offered_steps(self) -> List<Text> {
  dialogs.offered_steps(@app.plan.costs).map(step => words.step_name(@app.plan.costs, step))
}

pub fn screen_after(keys: Str) -> Text {
  var driver = Driver.new()
  driver.press(keys)
}
