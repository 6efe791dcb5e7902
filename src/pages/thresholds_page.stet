// The speeds at which a call in one meeting steps down and back up.
import extra/term_ui as ui
import extra/tui { Run }
import ../app { App }
import ../sheet { Heading, Scrolling }
import ../thresholds { thresholds_for }
import ../words
import ./caution_editor
import ./meeting_picker

const headings = [
  Heading { title: "#" },
  Heading { title: "Rung", align: :left },
  Heading { title: "  Step down below" },
  Heading { title: "  Come back up at" },
]

pub fn show(edit app: App) {
  meeting_picker.show(edit app, "thresholds, in kbit/s")
  rows = thresholds_for(app.rungs(), app.plan.caution.margin_percent).map(threshold => {
    cells: List<Run> = [
      Run { text: "{threshold.rung}", style: sheet.muted },
      Run { text: words.rung_name(app.plan, threshold.rung) },
      Run { text: threshold.down_below.with_commas() },
      Run { text: threshold.up_at.with_commas() },
    ]

    cells
  })

  app.threshold_row =
    sheet.show(headings, rows, app.threshold_row, Scrolling { pinned: 2, focus: 2 })
  ui.label("Below the last rung there's no call. It comes back as soon as that rung fits.")
  caution_editor.show(edit app)
}
