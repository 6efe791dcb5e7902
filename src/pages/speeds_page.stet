// What people see and hear in one meeting at every speed, and the capacity that goes unused.
import extra/term_ui as ui
import extra/tui { Run, Style }
import ../app { App }
import ../costs { Costs }
import ../findings { Band, bands_of, most_waste, waste_at }
import ../ladder { Rung, first_fit }
import ../quality { Call, Stream }
import ../sheet { Heading, Scrolling }
import ../words
import ./meeting_picker

pub fn show(edit app: App) {
  rungs = app.rungs()
  bands = bands_of(rungs)
  meeting_picker.show(edit app, "what's received at every speed, in kbit/s")

  var headings: List<Heading> = [
    Heading { title: "From" },
    Heading { title: "#" },
    Heading { title: "Waste" },
  ]
  for stream in Stream.all {
    headings.push(Heading { title: words.stream_name(stream), align: :left })
  }

  // The row after the last band is for the speeds at which nothing fits.
  was_selected = bands.find_where(band => band.has(app.speed)) else bands.size
  selected = sheet.show(
    headings,
    rows(app.plan.costs, rungs, bands),
    was_selected,
    Scrolling { pinned: 3 },
    summary: received_at(app.plan.costs, rungs, app.speed),
  )
  if selected != was_selected {
    app.speed = if selected < bands.size { bands[selected].total } else { 0 }
  }

  waste_chart(rungs)
}

fn rows(costs: Costs, rungs: [Rung], bands: [Band]) -> List<List<Run>> {
  var rows = List<List<Run>>(), above = rungs[0].call
  for band in bands {
    call = rungs[band.rung].call
    numbers: List<Run> = [
      Run { text: band.total.with_commas() },
      Run { text: "{band.rung}", style: sheet.muted },
      Run { text: if band.worst_waste() is some(waste) { waste.with_commas() } else { "" } },
    ]

    rows.push(
      numbers + Stream.all.map(stream => feed_cell(costs, stream, rungs[0].call, above, call))
    )
    above = call
  }

  if bands.last() is some(slowest) and slowest.total > 0 {
    cells = ["0", "", "", "No rung fits", "", "", ""]
    rows.push(cells.map(text => Run { text, style: sheet.alarm }))
  }

  rows
}

fn received_at(costs: Costs, rungs: [Rung], speed: Int) -> List<Text> {
  rung = first_fit(rungs, speed) else return ["At {words.speed(speed)}, nothing is received."]
  var lines: List<Text> = ["At {words.speed(speed)}, on rung {rung}:"]
  for stream in Stream.all {
    if rungs[0].call.of(stream).count == 0 { continue }
    lines.push(words.feed_in_full(costs, stream, rungs[rung].call.of(stream)))
  }

  lines
}

// What has been given up since the band above stands out.
fn feed_cell(costs: Costs, stream: Stream, full: Call, above: Call, call: Call) -> Run {
  if full.of(stream).count == 0 { return Run { text: "–", style: sheet.muted } }
  style = if call.of(stream) != above.of(stream) { sheet.warning } else { Style {} }
  Run { text: words.feed(costs.of(stream), call.of(stream)), style }
}

fn waste_chart(rungs: [Rung]) {
  worst = most_waste(rungs)
    else return ui.label("No rung costs less than full quality, so it's full quality or no call.")

  ui.label(
    "Waste is capacity left unused below full quality. The most is {words.speed(worst)}.",
    style: Style { bold: true },
  )
  full = rungs[0].total
  ui.with_size(height: :fixed(3), (columns, _) => {
    wastes = List.filled_by(columns, column => waste_at(rungs, Int(i128(full) * column / columns)))
    ui.sparkline(wastes, max_value: Size(worst), style: sheet.warning, height: :fixed(3))
  })

  ui.row(() => {
    ui.label("0", style: sheet.muted, width: :fill)
    ui.label("waste at each speed, up to {words.speed(full)}", style: sheet.muted)
  })
}
