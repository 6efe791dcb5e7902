// Replays each made-up connection in one meeting, with the thresholds and without them.
import extra/term_ui as ui
import extra/tui { Run, Style }
import ../app { App }
import ../connections { Connection }
import ../replay { Replay }
import ../sheet { Heading }
import ../words
import ./meeting_picker
import ./thresholds_page

const headings = [
  Heading { title: "Connection", align: :left },
  Heading { title: " Changes: plain" },
  Heading { title: " with thresholds" },
  Heading { title: " Held down" },
  Heading { title: " Cut off" },
]

pub fn show(edit app: App) {
  conditions = app.plan.conditions
  limits = "up to {words.speed(conditions.peak_kbps)}, seed {conditions.seed}"
  meeting_picker.show(edit app, "{connections.seconds} s of made-up speeds, {limits}")

  rungs = app.rungs()
  replays =
    Connection.all.map(connection => Replay(rungs, app.plan.caution, connection.speeds(conditions)))
  rows = Connection.all.map(connection => row(connection, replays[Int(connection)]))
  app.connection = sheet.show(headings, rows, app.connection)

  thresholds_page.caution_line(edit app)
  if ui.is_pressed(:char('p'), help: "peak speed") { app.ask_for(:peak) }
  if ui.is_pressed(:char('n'), help: "new seed") { app.next_seed() }
}

fn row(connection: Connection, replayed: Replay) -> List<Run> {
  counted = replayed.tally()
  [
    Run { text: connection.title },
    Run { text: "{replayed.plain_tally().changes}" },
    Run { text: "{counted.changes}", style: Style { bold: true } },
    Run { text: "{counted.seconds_held_down} s" },
    Run { text: "{counted.seconds_cut_off} s" },
  ]
}
