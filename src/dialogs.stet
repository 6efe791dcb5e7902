// The questions that open over a page.
import extra/term_ui as ui
import ./app { App, FileTrouble, SaveRequest }
import ./costs { Costs, StreamCosts }
import ./fields { Refused }
import ./level_edits { Place, steps_naming }
import ./levels { Level }
import ./quality { Count, Cut, Step, Stream }
import ./sheet
import ./words

pub fn show(edit app: App) {
  match app.dialog {
    none => {}
    some(:unsaved(trouble)) => unsaved(edit app, trouble)
    some(:overwrite(request)) => overwrite(edit app, request)
    some(:new_step(selected)) => new_step(edit app, selected)
    some(:remove_level(place)) => remove_level(edit app, place)
    some(:entry(field)) => {
      title = field.title(app.plan.costs)
      ask(
        edit app,
        title,
        field.value_in(app.plan, app.meeting),
        (edit answered, typed) => answered.enter(field, typed),
      )
    }
    some(:speed) => {
      current = app.speed.with_commas()
      ask(
        edit app,
        "Speed, in kbit/s",
        current,
        (edit answered, typed) => answered.enter_speed(typed),
      )
    }
  }
}

pub fn offered_steps(costs: Costs) -> List<Step> {
  Stream.all.flat_map(stream => steps_for(stream, costs.of(stream)))
}

fn steps_for(stream: Stream, costs: StreamCosts) -> List<Step> {
  var cuts = List<Cut>()
  for level in 1..costs.details.size { cuts.push(:detail(Level(level))) }
  for level in 1..costs.rates.size { cuts.push(:rate(Level(level))) }

  limits: List<Count> = match stream {
    :thumbnails => [16, 9, 6, 4, 2, 1, 0]
    :voices => [2, 1, 0]
    :speaker | :screen => [1, 0]
  }

  for most in limits { cuts.push(:keep(most)) }
  cuts.map(cut => Step { stream, cut })
}

fn new_step(edit app: App, was_selected: Size) {
  offered = offered_steps(app.plan.costs)
  title = "Add a step below rung {app.rung}"
  ui.dialog("new step", title, width: :fixed(56), height: :percent(80), () => {
    selected = ui.list("steps", offered.size, was_selected, at => {
      step = offered[at]
      ui.label(
        words.step_name(app.plan.costs, step)
          + if app.plan.steps.has(step) { "  (in the ladder)" } else { "" }
      )
    })

    app.dialog = :new_step(selected)

    if ui.is_pressed(:enter, help: "add") {
      app.add_step(offered[selected])
      app.dialog = none
    }

    cancel_key(edit app)
  })
}

// Stays open until `accept` takes what's typed. Enter alone leaves the current value as it is.
fn ask(edit app: App, title: Str, current: Str, accept: fn(edit App, Str) fails Refused) {
  ui.dialog("ask", title, width: :fixed(56), () => {
    if ui.text_input("answer", edit app.typed, placeholder: current) {
      typed = app.typed
      {
        if not typed.is_empty() { accept(edit app, typed) }
        app.dialog = none
      } catch refused {
        app.notice = refused.reason
      }
    }

    ui.label(app.notice, style: sheet.warning)
    cancel_key(edit app)
  })
}

fn remove_level(edit app: App, place: Place) {
  title = "Remove {words.level(app.plan.costs, place)}?"
  steps =
    Int(steps_naming(app.plan, place)).with_noun("step names it, and goes", "steps name it, and go")
  ui.dialog("remove level", title, () => {
    ui.text("{steps} too.")
    if ui.is_pressed(:char('y'), help: "remove") { app.remove_level(place) }
    cancel_key(edit app)
  })
}

fn unsaved(edit app: App, trouble: FileTrouble?) {
  ui.dialog("unsaved", "Save your changes?", () => {
    if trouble is some(found) { ui.text(found.message) }
    if ui.is_pressed(:char('s'), help: "save") {
      app.request_save(SaveRequest { then_quits: true })
    }

    if ui.is_pressed(:char('d'), help: "discard") { app.discard_and_quit() }
    cancel_key(edit app)
  })
}

fn overwrite(edit app: App, request: SaveRequest) {
  ui.dialog("overwrite", "Replace it?", () => {
    ui.text("Something else has changed the file, and saving would lose that change.")
    if ui.is_pressed(:char('y'), help: "replace") { app.request_save(request) }
    cancel_key(edit app)
  })
}

fn cancel_key(edit app: App) {
  if ui.is_pressed(:escape, help: "cancel") { app.dialog = none }
  ui.key_help()
}
