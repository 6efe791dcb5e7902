// What the screen shows, and what each key does.
import extra/term_ui as ui
import ./app { App }
import ./words

pub fn show(edit app: App) {
  app.rung = ui.list("ladder", app.plan.steps.size + 1, app.rung, rung => {
    ui.label(if rung == 0 { "Full quality" } else { words.step_name(app.plan.steps[rung - 1]) })
  })

  if ui.is_pressed(:char('q'), help: "quit") { ui.quit() }
  ui.key_help()
}
