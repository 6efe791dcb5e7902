// What the screen shows, and the keys that work on every page.
import extra/term_ui as ui
import ./app { App }
import ./dialogs
import ./pages/ladder_page
import ./sheet

pub fn show(edit app: App) {
  ui.intercept_keys(_ => {
    app.notice.clear()
    false
  })

  ladder_page.show(edit app)
  ui.key_help()
  status_line(app)

  if ui.is_pressed(:char('u')) { app.undo() }
  if ui.is_pressed(:char('q')) { ui.quit() }
  dialogs.show(edit app)
}

// The page's own keys are on the line above this one.
fn status_line(app: App) {
  if not app.notice.is_empty() { return ui.text(app.notice, style: sheet.warning) }
  ui.label("u undo  q quit", style: sheet.muted)
}
