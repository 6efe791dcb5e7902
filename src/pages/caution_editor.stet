// The line that gives the margin, the wait and the settling time, and the keys that change them.
import extra/term_ui as ui
import ../app { App }

pub fn show(edit app: App) {
  caution = app.plan.caution
  ui.label(
    "A call steps up with a margin of {caution.margin_percent}%, after a wait of {caution.wait_seconds} s."
      + " Settling: {caution.settle_seconds} s."
  )
  if ui.is_pressed(:char('m'), help: "margin") { app.ask_for(:margin) }
  if ui.is_pressed(:char('w'), help: "wait") { app.ask_for(:wait) }
  if ui.is_pressed(:char('t'), help: "settle") { app.ask_for(:settle) }
}
