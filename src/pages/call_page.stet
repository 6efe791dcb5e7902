// One meeting at one speed: what a person gets, and where the capacity goes.
import extra/term_ui as ui
import extra/tui { Run, Style }
import ../app { App }
import ../costs { Costs }
import ../findings { speed_for_better, waste_at }
import ../ladder { Rung, first_fit }
import ../picture
import ../quality { Feed, Stream }
import ../sheet { Heading }
import ../words
import ./meeting_picker

pub fn show(edit app: App) {
  rungs = app.rungs()
  at_speed = "at {words.speed(app.speed)}"
  if first_fit(rungs, app.speed) is some(rung) {
    meeting_picker.show(edit app, "{at_speed}: rung {rung}, {words.rung_name(app.plan, rung)}")
    picture.show(app.plan.costs, rungs[0].call, rungs[rung].call)
    bill(app.plan.costs, rungs[rung])
    headroom(rungs, rung, app.speed)
  } else {
    meeting_picker.show(edit app, "{at_speed}: no rung fits")
    no_call(rungs, app.speed)
  }

  if ui.is_pressed(:up, help: "faster") { app.speed_up() }
  if ui.is_pressed(:down, help: "slower") { app.slow_down() }
  if ui.is_pressed(:enter, help: "type a speed") { app.ask_for_speed() }
}

fn bill(costs: Costs, rung: Rung) {
  headings = [
    Heading { title: "Stream", align: :left },
    Heading { title: "Copies" },
    Heading { title: "× (media" },
    Heading { title: "+ overhead)" },
    Heading { title: "= kbit/s" },
  ]

  var rows = Stream.all.map(stream => bill_row(costs, stream, rung.call.of(stream)))
  rows.push(["Total", "", "", "", rung.total.with_commas()].map(text => Run {
    text,
    style: Style { bold: true },
  }))

  sheet.show_plain(headings, rows)
}

fn bill_row(costs: Costs, stream: Stream, feed: Feed) -> List<Run> {
  prices = costs.of(stream)
  numbers: List<Int> = [
    feed.count,
    prices.media_of(feed),
    prices.overhead_of(feed),
    prices.subtotal(feed),
  ]
  cells = numbers.map(number => if feed.count == 0 { copy "–" } else { number.with_commas() })
  ([copy words.stream_name(stream)] + cells).map(text => Run {
    text,
    style: Style { dim: feed.count == 0 },
  })
}

fn headroom(rungs: [Rung], rung: Size, speed: Int) {
  if speed_for_better(rungs, speed) is some(needed) {
    waste = words.speed(waste_at(rungs, speed))
    ui.label(
      "{waste} is wasted. Anything better needs {words.speed(needed)}.",
      style: sheet.warning,
    )
  } else {
    ui.label("{words.speed(speed - rungs[rung].total)} is spare.")
  }

  ui.spacer()
}

fn no_call(rungs: [Rung], speed: Int) {
  cheapest = speed_for_better(rungs, speed) else panic("a ladder always has full quality")
  ui.spacer()
  ui.label("Nobody sees or hears anything.", style: sheet.alarm, align: :center)
  ui.label("The cheapest rung needs {words.speed(cheapest)}.", align: :center)
  ui.spacer()
}
