// Replays each made-up connection in one meeting, with the thresholds and without them.
import extra/term_ui as ui
import extra/tui { Run, Style }
import ../app { App }
import ../connections { Connection }
import ../replay { Replay }
import ../sheet { Heading }
import ../timeline
import ../words
import ./caution_editor
import ./meeting_picker

// How long a second of the replay takes to play.
const second_length = 150ms

const headings = [
  Heading { title: "Connection", align: :left },
  Heading { title: " Changes: plain" },
  Heading { title: " with thresholds" },
  Heading { title: " Held down" },
  Heading { title: " Dead air" },
]

pub fn show(edit app: App) {
  conditions = app.plan.conditions
  limits = "up to {words.speed(conditions.peak_kbps)}, seed {conditions.seed}"
  meeting_picker.show(edit app, "{connections.seconds} s of made-up speeds, {limits}")

  rungs = app.rungs()
  replays =
    Connection.all.map(connection => Replay(rungs, app.plan.caution, connection.speeds(conditions)))
  rows = Connection.all.map(connection => row(connection, replays[Int(connection)]))
  app.connection = sheet.show(headings, rows, app.connection, height: :fixed(rows.size + 1))
  ui.label(
    "Dead air is time with nothing received: no call, or every stream off.",
    style: sheet.muted,
  )

  selected = replays[app.connection]
  ui.separator()
  ui.canvas((edit frame) => timeline.draw(edit frame, selected, app.second))
  ui.label(moment(app, selected), style: Style { color: :cyan })
  playback_keys(edit app)

  caution_editor.show(edit app)
  if ui.is_pressed(:char('p'), help: "peak speed") { app.ask_for(:peak) }
  if ui.is_pressed(:char('n'), help: "new seed") { app.next_seed() }
}

fn playback_keys(edit app: App) {
  if ui.is_pressed(:char(' '), help: if app.is_playing { "pause" } else { "play" }) {
    app.toggle_playing()
  }

  if ui.is_pressed(:char(','), help: "back") { app.move_second(-1) }
  if ui.is_pressed(:char('.'), help: "on") { app.move_second(1) }
  if app.is_playing and ui.every("play", second_length) { app.move_second(1) }
}

fn moment(app: App, replayed: Replay) -> Text {
  time = "{app.second / 60}:{(app.second % 60).zero_pad(2)} at {words.speed(replayed.speeds[app.second])}"
  rung = replayed.cautious[app.second] else return "{time}: no rung fits"
  held = if replayed.plain[app.second] is some(fit) and fit != rung {
    ", though {fit} fits"
  } else {
    ""
  }

  "{time}: rung {rung}, {words.rung_name(app.plan, rung)}{held}"
}

fn row(connection: Connection, replayed: Replay) -> List<Run> {
  counted = replayed.tally()
  [
    Run { text: connection.title },
    Run { text: "{replayed.plain_changes()}" },
    Run { text: "{counted.changes}", style: Style { bold: true } },
    Run { text: "{counted.seconds_held_down} s" },
    Run { text: "{counted.seconds_of_dead_air} s" },
  ]
}
