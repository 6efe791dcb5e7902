import ../driver { Driver, down, end, left, right, screen_after }
import ../fixtures { listed_cut, plan_with_full_lists }
import ../plan { Plan }
import ../quality { Cut, Step }
import ../sample

test "each band of speeds says what's received, and the most that's wasted" {
  screen = screen_after("4{right}")
  expect screen.contains("3,644 0 3× rich 20 ms 720p 30 fps 6× 270p 30 fps –")
  expect screen.contains("618 10 115 3× rich 20 ms 360p 15 fps off –")
  expect screen.contains("0 No rung fits")
  expect screen.contains("The most is 899 kbit/s.")
}

test "selecting a band selects its slowest speed" {
  var driver = Driver.new()
  _ = driver.press("4{down}")
  expect driver.app.speed == 506
  _ = driver.press(end)
  expect driver.app.speed == 0
}

test "a ladder with no steps has one band" {
  var driver = Driver.new(Plan { ..sample.starting_plan, steps: [] })
  expect driver.press("4").contains("full quality or no call")
}

test "a step can save something and still leave the call dearer than full quality" {
  var plan = sample.starting_plan
  plan.steps = [
    Step { stream: :speaker, cut: :detail(1) },
    Step { stream: :speaker, cut: :rate(1) },
  ]
  plan.costs.speaker.media[1][0] = 2000
  plan.costs.speaker.media[1][1] = 1600
  var driver = Driver.new(plan)
  expect driver.press("{down}{down}").contains("this step saves 430 kbit/s")
  expect driver.press("4").contains("No rung costs less than full quality")
}

test "a narrow screen says that columns are left out" {
  var driver = Driver.new(size: (50, 24))
  expect driver.press("4").contains("2 more columns")
    and not screen_after("4").contains("more column")
}

test "what's received at the selected speed is given in full when a column has no room" {
  var driver = Driver.new(plan_with_full_lists())
  expect driver.press("5{left}\r7400\r4").contains(
    "At 7,400 kbit/s, on rung 0:\nVoices 3× d0 voices. r0 高清高0\nSpeaker 1× d0 speaker r0 高清高1\n"
      + "Thumbnails 12× d0 thumbna r0 高清高2\nScreen 1× d0 screen. r0 高清高3\n"
  )
  expect driver.press("5{left}{left}\r600\r4").contains(
    "on rung 10:\nVoices 3× d0 voices. r0 高清高0\nSpeaker 1× d1 speaker r1 高清高1\nThumbnails off\nWaste"
  )
  expect driver.press(end).contains("At 0 kbit/s, nothing is received.")
}

test "the chart of waste rises through a band, and is empty where there's no call" {
  var plan = Plan { ..sample.starting_plan, steps: [Step { stream: :speaker, cut: :keep(0) }] }
  plan.costs.voices.media[0][0] = 1564  // The voice is then half of the total.
  var driver = Driver.new(plan, (48, 24))
  _ = driver.press("4")
  expect driver.render().text().lines()[18..21] == [
    "                                         ▁▂▂▄▅▆▇",
    "                                  ▂▃▄▄▅▇████████",
    "                          ▁▂▃▅▆▆▇███████████████",
  ]
}

type Price = u32 where it <= 5  // These are few, so that rungs often tie or cost more.
type Cuts = List<Cut> where it.size <= 4

// A meeting that has nothing but a speaker, with no overhead.
fn speaker_plan(cuts: [Cut], prices: [Price; 9]) -> Plan {
  var plan = sample.starting_plan
  plan.steps = cuts.map(cut => Step { stream: :speaker, cut: listed_cut(plan.costs.speaker, cut) })
  plan.meetings[0].counts.voices = 0
  for rate in 0..3 {
    plan.costs.speaker.overhead[rate] = 0
    for detail in 0..3 {
      plan.costs.speaker.media[detail][rate] = prices[3 * detail + rate]
    }
  }

  plan
}

// The proofs stop before the words, so this tries every speed below full quality for itself.
test "what's said of waste and of where the ladder stops is true of any totals" (
  cuts: Cuts,
  prices: [Price; 9],
) {
  var driver = Driver.new(speaker_plan(cuts, prices))
  totals = driver.app.rungs().map(rung => rung.total)
  stops = List.filled_by(totals[0], speed => totals.find_where(total => total <= speed))

  var wastes = List<Int>()
  for rung in 1..totals.size {
    screen = driver.press(down)
    slowest = stops.find(rung) else {
      expect screen.contains("The ladder never stops here")
      continue
    }

    fastest = slowest + stops.count(stop => stop == rung) - 1
    waste = fastest - totals[rung]
    expect screen.contains("stops here at {slowest} to {fastest} kbit/s, and wastes up to {waste}.")
    wastes.push(waste)
  }

  expect driver.press("4").contains(match wastes.max() {
    some(most) => "The most is {most} kbit/s."
    none => "No rung costs less than full quality"
  })
}
