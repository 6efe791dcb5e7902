// The cost of one copy of each stream at each quality.
import extra/term_ui as ui
import extra/tui { Run, Style }
import ../app { App }
import ../fields { Field }
import ../quality { Level, Stream }
import ../sheet { Heading, Scrolling }
import ../words

// A stream has a line for each level of detail, and then one with none, for its overhead.
data Line { stream: Stream, detail: Level? }

const details: List<Level?> = [:high, :medium, :low, none]

const lines: List<Line> =
  Stream.all.flat_map(stream => details.map(detail => Line { stream, detail }))

const pinned = 2

const headings = [
  Heading { title: "Stream", align: :left },
  Heading { title: "Detail", align: :left },
  Heading { title: "Full rate" },
  Heading { title: "Slower" },
  Heading { title: "Slowest" },
]

pub fn show(edit app: App) {
  rows = List.filled_by(lines.size, at => row(app, at))
  scrolling = Scrolling { pinned, focus: pinned + app.cost_column }
  app.cost_row = sheet.show(headings, rows, app.cost_row, scrolling)
  ui.label("Each is in kbit/s, for one copy. The overhead is added to each copy that's sent.")

  if ui.is_pressed(:enter, help: "change the marked cost") {
    app.ask_for(lines[app.cost_row].field(Level.all[app.cost_column]))
  }

  if ui.is_pressed(:left) and app.cost_column > 0 { app.cost_column -= 1 }
  if ui.is_pressed(:right) and app.cost_column + 1 < Level.all.size { app.cost_column += 1 }
}

fn Line.field(self, rate: Level) -> Field {
  if @detail is some(detail) { :media(@stream, detail, rate) } else { :overhead(@stream, rate) }
}

fn row(app: App, at: Size) -> List<Run> {
  Line { stream, detail } = lines[at]
  var cells: List<Run> = [
    Run {
      text: if detail == :high { words.stream_name(stream) } else { "" },
      style: Style { bold: true },
    },
    Run { text: if detail is some(level) { words.detail_name(stream, level) } else { "overhead" } },
  ]

  for column, rate in Level.all {
    is_selected = at == app.cost_row and column == app.cost_column
    cost = words.marked(lines[at].field(rate).value_in(app.plan, app.meeting), is_selected)
    cells.push(Run {
      text: "{cost.pad_start(8)} at {words.rate_name(stream, rate).pad_start(6)}",
      style: Style { bold: is_selected, dim: detail is none and not is_selected },
    })
  }

  cells
}
