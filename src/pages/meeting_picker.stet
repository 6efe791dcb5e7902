// The top line of a page that's about one meeting. Left and Right turn to another.
import extra/term_ui as ui
import extra/tui { Run, Style }
import ../app { App }
import ../words

pub fn show(edit app: App, subject: Str) {
  name = Run {
    text: "← {words.short_names(app.plan.meetings)[app.meeting]} →",
    style: Style { color: :cyan, bold: true },
  }

  ui.styled_text([name, Run { text: "  {subject}" }], wraps: false)
  if ui.is_pressed(:left) { app.turn_meeting(-1) }
  if ui.is_pressed(:right) { app.turn_meeting(1) }
}
