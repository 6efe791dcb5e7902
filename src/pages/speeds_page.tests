import ../driver { Driver, down, end, right, screen_after }
import ../plan { Plan }
import ../quality { Step }
import ../sample

test "each band of speeds says what's received, and the most that's wasted" {
  screen = screen_after("4{right}")
  expect screen.contains("3,644 0 3× rich 20 ms 720p 30 fps 6× 270p 30 fps –")
  expect screen.contains("618 10 115 3× rich 20 ms 360p 15 fps off –")
  expect screen.contains("0 No rung fits")
  expect screen.contains("The most is 899 kbit/s.")
}

test "selecting a band selects its slowest speed" {
  var driver = Driver.new()
  _ = driver.press("4{down}")
  expect driver.app.speed == 506
  _ = driver.press(end)
  expect driver.app.speed == 0
}

test "a ladder with no steps has one band" {
  var driver = Driver.new(Plan { ..sample.starting_plan, steps: [] })
  expect driver.press("4").contains("full quality or no call")
}

test "a step can save something and still leave the call dearer than full quality" {
  var plan = sample.starting_plan
  plan.steps = [
    Step { stream: :speaker, cut: :detail(:medium) },
    Step { stream: :speaker, cut: :rate(:medium) },
  ]
  plan.costs.speaker.media.medium.high = 2000
  plan.costs.speaker.media.medium.medium = 1600
  var driver = Driver.new(plan)
  expect driver.press("{down}{down}").contains("this step saves 430 kbit/s")
  expect driver.press("4").contains("No rung costs less than full quality")
}

test "a narrow screen says that columns are left out" {
  var driver = Driver.new(size: (50, 24))
  expect driver.press("4").contains("2 more columns")
    and not screen_after("4").contains("more column")
}

test "the chart of waste rises through a band, and is empty where there's no call" {
  var plan = Plan { ..sample.starting_plan, steps: [Step { stream: :speaker, cut: :keep(0) }] }
  plan.costs.voices.media.high.high = 1564  // The voice is then half of the total.
  var driver = Driver.new(plan, (48, 24))
  _ = driver.press("4")
  expect driver.render().text().lines()[18..21] == [
    "                                         ▁▂▂▄▅▆▇",
    "                                  ▂▃▄▄▅▇████████",
    "                          ▁▂▃▅▆▆▇███████████████",
  ]
}
