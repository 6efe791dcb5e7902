// The cost of one copy of each stream at each quality.
import unicode
import extra/term_ui as ui
import extra/tui { Run, Style }
import ../app { App }
import ../cost_mark { Line, lines_of }
import ../costs { Costs }
import ../fields { Field }
import ../level_edits { Place }
import ../levels { Level, Side, max_name_columns }
import ../quality { Stream }
import ../sheet { Heading, Scrolling }
import ../words

const pinned = 2

// The marked cost has both a detail and a rate, so each has keys of its own.
data Keys { add: Char, rename: Char, remove: Char, up: Char, down: Char }

table keys_for(side: Side) -> Keys {
  :detail => Keys { add: 'a', rename: 'r', remove: 'x', up: 'K', down: 'J' }
  :rate   => Keys { add: 'A', rename: 'R', remove: 'X', up: 'H', down: 'L' }
}

pub fn show(edit app: App) {
  mark = app.cost_mark
  lines = lines_of(app.plan.costs)
  headings = headings_for(app.plan.costs)
  rate_width = widest_rate(app.plan.costs)
  rows = List.filled_by(lines.size, at => {
    var cells = row(app, lines[at], at == mark.row, rate_width)
    cells.grow_to(headings.size, Run { text: "" })
    cells
  })

  scrolling = Scrolling { pinned, focus: pinned + mark.column }
  app.cost_mark.row = sheet.show(headings, rows, mark.row, scrolling)
  ui.label("Each is in kbit/s, for one copy. The overhead is added to each copy that's sent.")

  (line, rate) = (lines[mark.row], Level(mark.column))
  if line.detail is some(level) {
    level_keys(edit app, Place { stream: line.stream, side: :detail, level })
  } else {
    ui.label("{words.stream_name(line.stream)}, overhead", style: Style { bold: true })
  }

  level_keys(edit app, Place { stream: line.stream, side: :rate, level: rate })

  if ui.is_pressed(:enter, help: "change the marked cost") { app.ask_for(field_at(line, rate)) }
  if ui.is_pressed(:left) and mark.column > 0 { app.cost_mark.column -= 1 }
  if ui.is_pressed(:right) { app.cost_mark.column += 1 }
}

// There's room for the longest that `words.level` gives, and a gap, so that the keys line up.
const level_columns = "Thumbnails' detail ".size + max_name_columns + 2

// Says which level is marked, even if the table has scrolled, and what can be done to it.
fn level_keys(edit app: App, place: Place) {
  keys = keys_for(place.side)
  help = "{keys.add} add  {keys.rename} rename  {keys.remove} remove  {keys.up} move up  {keys.down} down"
  ui.row(() => {
    ui.label(
      words.level(app.plan.costs, place),
      style: Style { bold: true },
      width: :fixed(level_columns),
    )
    ui.label(help, style: sheet.muted)
  })

  if ui.is_pressed(:char(keys.add)) { app.ask_to_copy_level(place) }
  if ui.is_pressed(:char(keys.rename)) { app.ask_for(:level_name(place)) }
  if ui.is_pressed(:char(keys.remove)) { app.ask_to_remove_level(place) }
  if ui.is_pressed(:char(keys.up)) { app.move_level(place, -1) }
  if ui.is_pressed(:char(keys.down)) { app.move_level(place, 1) }
}

fn field_at(line: Line, rate: Level) -> Field {
  detail = line.detail else return :overhead(line.stream, rate)
  :media(line.stream, detail, rate)
}

// Each stream has its own rates, so their names are in the cells.
fn headings_for(costs: Costs) -> List<Heading> {
  var headings: List<Heading> = [
    Heading { title: "Stream", align: :left },
    Heading { title: "Detail", align: :left },
    Heading { title: "Full rate" },
  ]

  var most = 0
  for stream in Stream.all { most = max(most, costs.of(stream).rates.size) }
  for rate in 1..most {
    headings.push(Heading {
      title: if rate > 1 and rate == most - 1 { "Slowest" } else { "Slower" },
    })
  }

  headings
}

fn widest_rate(costs: Costs) -> Int {
  var widest = 0
  for stream in Stream.all {
    for name in costs.of(stream).rates { widest = max(widest, unicode.display_width(name)) }
  }

  widest
}

fn row(app: App, line: Line, is_marked: Bool, rate_width: Int) -> List<Run> {
  costs = app.plan.costs.of(line.stream)
  var cells: List<Run> = [
    Run {
      text: if line.detail == 0 or is_marked { words.stream_name(line.stream) } else { "" },
      style: Style { bold: true },
    },
    Run { text: if line.detail is some(level) { costs.details[level] } else { "overhead" } },
  ]

  for rate, name in costs.rates {
    is_selected = is_marked and rate == app.cost_mark.column
    cost = words.marked(field_at(line, Level(rate)).value_in(app.plan, app.meeting), is_selected)
    cells.push(Run {
      text: "{cost.pad_start(8)} at {unicode.pad_start(name, rate_width)}",
      style: Style { bold: is_selected, dim: line.detail is none and not is_selected },
    })
  }

  cells
}
