// ladder FILE
//
// Shows what a video call gives up as its connection slows. FILE holds the plan, and the thresholds
// that are saved with it.
import cli
import file_changes
import io
import screen_io { ScreenIo }
import terminal
import extra/term_ui as ui
import ./app { App }
import ./plan_file { PlanFile }
import ./view

// Arranges what a video call gives up as its connection slows. If FILE isn't there yet, it starts
// from a sample.
data Options { file: cli.File }

Options is cli.Cli { file as "FILE" }

// The claims on these cover all that the program does to files.
claim never uses files except [file_changes.snapshot, PlanFile.read, PlanFile.write]
claim never uses PlanFile.write except [PlanFile.save]

// Nothing else tells the engineer that the plan is saved.
claim never uses App.finish_save except [PlanFile.save]

type State { file: PlanFile, app: App }

// How long the program has to finish after a signal such as SIGTERM.
const time_to_stop = 5s

// With the mouse off, the terminal can select numbers to copy.
const screen_options = ui.Options { uses_mouse: false, uses_alt: false }

fn show_and_save(edit state: State) {
  view.show(edit state.app)
  if state.app.save_request.take() is some(request) { state.file.save(edit state.app, request) }
  if state.app.quit_request.take() is some(ending) { state.file.quit(edit state.app, ending) }
  if state.app.ending is not none { ui.quit() }
}

// Takes over the terminal, runs the view until it ends, and then puts the terminal back.
fn run_on_screen(edit state: State) -> ui.Ending {
  (ending, received) = terminal.full_screen(time_to_stop, screen => with ScreenIo = screen.io() {
    ui.run(edit state, screen_options, (edit draft, edit provider) => with ui.View = edit provider {
      show_and_save(edit draft)
    })
  })

  // If a signal stopped the program, it exits by that signal once main has returned.
  if received is some(signal) { Signals.exit_with_signal(signal) }
  ending
}

fn main() -> u8 {
  options = cli.read<Options>("ladder") catch e { return cli.report(e) }
  (file, app) = plan_file.open(options.file.path()) catch e {
    return io.report(1, "ladder: can't open that plan: {e}")
  }

  var state = State { file, app }
  ending = run_on_screen(edit state) catch e {
    return io.report(1, "ladder: can't use the terminal: {e}")
  }

  // A shell reports Ctrl-C as 130.
  if ending is :interrupted or state.app.ending == :interrupted { 130 } else { 0 }
}
