// What the screen shows, and the keys that work on every page.
import extra/term_ui as ui
import ./app { App }
import ./pages/ladder_page

pub fn show(edit app: App) {
  ladder_page.show(edit app)
  if ui.is_pressed(:char('q'), help: "quit") { ui.quit() }
  ui.key_help()
}
