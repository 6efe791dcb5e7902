// The cost of one copy of each stream at each quality.
import unicode
import extra/term_ui as ui
import extra/tui { Run, Style }
import ../app { App }
import ../costs { Costs }
import ../fields { Field }
import ../level_edits { Place }
import ../levels { Level, Side }
import ../quality { Stream }
import ../sheet { Heading, Scrolling }
import ../words

// A stream has a line for each level of detail, and then one with none, for its overhead.
data Line { stream: Stream, detail: Level? }

fn lines_of(costs: Costs) -> List<Line> {
  var lines = List<Line>()
  for stream in Stream.all {
    for detail in 0..costs.of(stream).details.size {
      lines.push(Line { stream, detail: Level(detail) })
    }

    lines.push(Line { stream, detail: none })
  }

  lines
}

const pinned = 2

// The marked cost has both a detail and a rate, so each has keys of its own.
data Keys { add: Char, rename: Char, remove: Char, up: Char, down: Char }

table keys_for(side: Side) -> Keys {
  :detail => Keys { add: 'a', rename: 'r', remove: 'x', up: 'K', down: 'J' }
  :rate   => Keys { add: 'A', rename: 'R', remove: 'X', up: 'H', down: 'L' }
}

pub fn show(edit app: App) {
  lines = lines_of(app.plan.costs)
  keep_mark_on_a_cost(edit app, lines)
  headings = headings_for(app.plan.costs)
  rate_width = widest_rate(app.plan.costs)
  rows = List.filled_by(lines.size, at => {
    var cells = row(app, lines[at], at == app.cost_row, rate_width)
    cells.grow_to(headings.size, Run { text: "" })
    cells
  })

  scrolling = Scrolling { pinned, focus: pinned + app.cost_column }
  app.cost_row = sheet.show(headings, rows, app.cost_row, scrolling)
  keep_mark_on_a_cost(edit app, lines)
  ui.label("Each is in kbit/s, for one copy. The overhead is added to each copy that's sent.")

  line = lines[app.cost_row]
  if line.detail is some(level) {
    level_keys(edit app, Place { stream: line.stream, side: :detail, level })
  } else {
    ui.label("{words.stream_name(line.stream)}, overhead", style: Style { bold: true })
  }

  level_keys(edit app, Place { stream: line.stream, side: :rate, level: Level(app.cost_column) })

  if ui.is_pressed(:enter, help: "change the marked cost") {
    app.ask_for(line.field(Level(app.cost_column)))
  }

  if ui.is_pressed(:left) and app.cost_column > 0 { app.cost_column -= 1 }
  if ui.is_pressed(:right) { app.cost_column += 1 }
}

// Streams differ in how many rates they have, and an undo can take a level away.
fn keep_mark_on_a_cost(edit app: App, lines: [Line]) {
  app.cost_row = min(app.cost_row, lines.size - 1)
  rate_count = app.plan.costs.of(lines[app.cost_row].stream).rates.size
  app.cost_column = min(app.cost_column, rate_count - 1)
}

// Says which level is marked, even if the table has scrolled, and what can be done to it.
fn level_keys(edit app: App, place: Place) {
  keys = keys_for(place.side)
  help = "{keys.add} add  {keys.rename} rename  {keys.remove} remove  {keys.up} move up  {keys.down} down"
  ui.row(() => {
    ui.label(words.level(app.plan.costs, place), style: Style { bold: true }, width: :fixed(31))
    ui.label(help, style: sheet.muted)
  })

  if ui.is_pressed(:char(keys.add)) { app.ask_to_copy_level(place) }
  if ui.is_pressed(:char(keys.rename)) { app.ask_for(:level_name(place)) }
  if ui.is_pressed(:char(keys.remove)) { app.ask_to_remove_level(place) }
  if ui.is_pressed(:char(keys.up)) { app.move_level(place, -1) }
  if ui.is_pressed(:char(keys.down)) { app.move_level(place, 1) }
}

fn Line.field(self, rate: Level) -> Field {
  if @detail is some(detail) { :media(@stream, detail, rate) } else { :overhead(@stream, rate) }
}

// Each stream has its own rates, so their names are in the cells.
fn headings_for(costs: Costs) -> List<Heading> {
  var headings: List<Heading> = [
    Heading { title: "Stream", align: :left },
    Heading { title: "Detail", align: :left },
    Heading { title: "Full rate" },
  ]

  var most = 0
  for stream in Stream.all { most = max(most, costs.of(stream).rates.size) }
  for rate in 1..most {
    headings.push(Heading {
      title: if rate > 1 and rate == most - 1 { "Slowest" } else { "Slower" },
    })
  }

  headings
}

fn widest_rate(costs: Costs) -> Int {
  var widest = 0
  for stream in Stream.all {
    for name in costs.of(stream).rates { widest = max(widest, unicode.display_width(name)) }
  }

  widest
}

fn row(app: App, line: Line, is_marked: Bool, rate_width: Int) -> List<Run> {
  costs = app.plan.costs.of(line.stream)
  var cells: List<Run> = [
    Run {
      text: if line.detail == 0 or is_marked { words.stream_name(line.stream) } else { "" },
      style: Style { bold: true },
    },
    Run { text: if line.detail is some(level) { costs.details[level] } else { "overhead" } },
  ]

  for rate, name in costs.rates {
    is_selected = is_marked and rate == app.cost_column
    cost = words.marked(line.field(Level(rate)).value_in(app.plan, app.meeting), is_selected)
    cells.push(Run {
      text: "{cost.pad_start(8)} at {unicode.pad_start(name, rate_width)}",
      style: Style { bold: is_selected, dim: line.detail is none and not is_selected },
    })
  }

  cells
}
