// The ladder, with each rung's total in every meeting.
import extra/term_ui as ui
import extra/tui { Run, Style }
import ../app { App }
import ../findings { Band, Effect, bands_of, effect_of, first_saving, useless_steps }
import ../ladder { Rung, rungs_for }
import ../plan { Plan }
import ../sheet { Heading, Scrolling }
import ../words

// The columns before the first meeting's.
const pinned = 3

pub fn show(edit app: App) {
  var headings: List<Heading> = [
    Heading { title: "#" },
    Heading { title: "Step, and kbit/s left", align: :left },
    Heading { title: "" },
  ]

  names = words.short_names(app.plan.meetings)
  for at, name in names {
    headings.push(Heading { title: words.marked(name, at == app.meeting) })
  }

  scrolling = Scrolling { pinned, focus: pinned + app.meeting }
  app.rung = sheet.show(headings, rows(app.plan), app.rung, scrolling)
  explain_rung(app, names[app.meeting])

  if ui.is_pressed(:char('K'), help: "move up") { app.move_step(-1) }
  if ui.is_pressed(:char('J'), help: "move down") { app.move_step(1) }
  if ui.is_pressed(:char('a'), help: "add a step") { app.dialog = :new_step(0) }
  if ui.is_pressed(:char('x'), help: "remove") { app.remove_step() }
  if ui.is_pressed(:left) { app.turn_meeting(-1) }
  if ui.is_pressed(:right) { app.turn_meeting(1) }
}

fn rows(plan: Plan) -> List<List<Run>> {
  ladders = plan.meetings.map(meeting => rungs_for(plan, meeting))
  is_useless = useless_steps(plan)
  List.filled_by(plan.steps.size + 1, rung => {
    verdict = if rung > 0 and is_useless[rung - 1] { "useless" } else { "" }
    labels: List<Run> = [
      Run { text: "{rung}", style: sheet.muted },
      Run { text: words.rung_name(plan, rung) },
      Run { text: verdict, style: sheet.warning },
    ]

    labels + ladders.map(rungs => total_cell(plan, rungs, rung))
  })
}

fn total_cell(plan: Plan, rungs: [Rung], rung: Size) -> Run {
  total = rungs[rung].total.with_commas()
  if rung == 0 { return Run { text: total } }
  match effect_of(plan.steps[rung - 1], rungs[rung - 1], rungs[rung]) {
    :saves(_) => Run { text: total }
    :no_stream | :already_lower => Run { text: "= {total}", style: sheet.muted }
    :saves_nothing => Run { text: "= {total}", style: sheet.warning }
    :costs_more(_) => Run { text: "▲ {total}", style: sheet.alarm }
  }
}

fn explain_rung(app: App, meeting_name: Str) {
  rungs = app.rungs()
  effect: Text = if app.rung == 0 {
    "nothing is given up"
  } else {
    effect_words(effect_of(app.plan.steps[app.rung - 1], rungs[app.rung - 1], rungs[app.rung]))
  }

  ui.text("{meeting_name}: {effect}.", style: Style { bold: true })
  if app.rung > 0
      and first_saving(app.plan, rungs, app.rung - 1) is some(saving)
      and saving.rung > app.rung {
    ui.label(
      "Lower down, it saves {words.speed(saving.kbps)} at rung {saving.rung}.",
      style: Style { bold: true },
    )
  }

  ui.label(band_words(bands_of(rungs).first_where(band => band.rung == app.rung)))
}

fn effect_words(effect: Effect) -> Text {
  match effect {
    :saves(saving) => "this step saves {words.speed(saving)}"
    :no_stream => "this step does nothing, as nobody is receiving that stream"
    :already_lower => "this step does nothing, as the stream is already that low"
    :saves_nothing => "this step lowers quality and saves nothing"
    :costs_more(extra) => "this step lowers quality and costs {words.speed(extra)} more"
  }
}

fn band_words(found: Band?) -> Text {
  band = found else return "The ladder never stops here, since a higher rung costs no more."
  waste = band.worst_waste() else return "The ladder stops here at {words.speeds(band)} kbit/s."
  "The ladder stops here at {words.speeds(band)} kbit/s, and wastes up to {waste.with_commas()}."
}
