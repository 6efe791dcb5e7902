// What the screen shows, and the keys that work on every page.
import extra/term_ui as ui
import extra/tui { Event, Run, Style }
import ./app { App, Page, SaveRequest }
import ./dialogs
import ./pages/call_page
import ./pages/costs_page
import ./pages/ladder_page
import ./pages/meetings_page
import ./pages/replay_page
import ./pages/speeds_page
import ./pages/thresholds_page
import ./sheet

pub fn show(edit app: App) {
  ui.intercept_keys(event => intercept(edit app, event))
  app.keep_selection_in_range()

  page_titles(app.page)
  ui.separator()
  ui.component(app.page.name, () => match app.page {
    :ladder => ladder_page.show(edit app)
    :costs => costs_page.show(edit app)
    :meetings => meetings_page.show(edit app)
    :speeds => speeds_page.show(edit app)
    :call => call_page.show(edit app)
    :replay => replay_page.show(edit app)
    :thresholds => thresholds_page.show(edit app)
  })

  footer(app)

  for at, page in Page.all {
    if ui.is_pressed(:char(Char(u8('1' + at)))) { app.page = page }
  }

  if ui.is_pressed(:char('u')) { app.undo() }
  if ui.is_pressed(:char('s')) { app.request_save(SaveRequest {}) }
  if ui.is_pressed(:char('q')) { app.request_quit(:quit) }
  dialogs.show(edit app)
}

// Returns true if it used the key. Tab is taken here, before the library moves the focus with it.
fn intercept(edit app: App, event: Event) -> Bool {
  app.notice.clear()
  match event {
    :key(:tab, mods) if app.dialog is none => app.turn_page(if mods.has_shift { -1 } else { 1 })
    // A second Ctrl-C goes on to the library, which quits.
    :key(:char('c'), :ctrl) if app.dialog is not some(:unsaved(_)) => app.request_quit(:interrupted)
    else => return false
  }

  true
}

fn page_titles(current: Page) {
  titles = Page.all.map(page => Run {
    text: " {Int(page) + 1} {page.title} ",
    style: Style { reverse: page == current, bold: page == current },
  })

  ui.styled_text(titles, wraps: false)
}

fn footer(app: App) {
  ui.column(height: :fixed(2), () => {
    // A dialog shows its own keys and notices.
    if app.dialog is not none { return }
    if not app.notice.is_empty() { return ui.text(app.notice, style: sheet.warning) }
    ui.key_help()
    ui.row(() => {
      ui.label("tab next page  u undo  s save  q quit", style: sheet.muted, width: :fill)
      if app.has_unsaved_changes() { ui.label("unsaved", style: sheet.warning) }
    })
  })
}
