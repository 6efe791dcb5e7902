// The kinds of meeting, and how many of each stream one person in them receives.
import extra/term_ui as ui
import extra/tui { Run, Style }
import ../app { App }
import ../costs { total }
import ../quality { Stream, full_quality }
import ../sheet { Heading, Scrolling }
import ../words

pub fn show(edit app: App) {
  var headings: List<Heading> = [Heading { title: "Meeting", align: :left }]
  for stream in Stream.all {
    headings.push(Heading { title: " {words.stream_name(stream)}" })
  }

  headings.push(Heading { title: "  Full quality" })

  names = words.short_names(app.plan.meetings)
  rows = List.filled_by(names.size, at => row(app, at, names[at]))
  app.meeting = sheet.show(headings, rows, app.meeting, Scrolling { focus: 1 + app.count_column })
  ui.label(app.current_meeting().name, style: Style { bold: true })
  ui.label("Each count is how many of that stream one person receives at full quality.")

  if ui.is_pressed(:enter, help: "change the marked count") {
    app.ask_for(:count(Stream.all[app.count_column]))
  }

  if ui.is_pressed(:char('a'), help: "add a copy") { app.ask_for(:name_of_meeting_copy) }
  if ui.is_pressed(:char('r'), help: "rename") { app.ask_for(:meeting_name) }
  if ui.is_pressed(:char('x'), help: "remove") { app.remove_meeting() }
  if ui.is_pressed(:left) and app.count_column > 0 { app.count_column -= 1 }
  if ui.is_pressed(:right) and app.count_column + 1 < Stream.all.size { app.count_column += 1 }
}

fn row(app: App, at: Size, name: Str) -> List<Run> {
  meeting = app.plan.meetings[at]
  var cells: List<Run> = [Run { text: name }]
  for column, stream in Stream.all {
    is_selected = at == app.meeting and column == app.count_column
    cells.push(Run {
      text: words.marked("{meeting.counts.of(stream)}", is_selected),
      style: Style { bold: is_selected },
    })
  }

  cells.push(Run { text: words.speed(total(app.plan.costs, full_quality(meeting.counts))) })
  cells
}
