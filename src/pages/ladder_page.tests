import ../driver { Driver, down, left, right, screen_after }
import ../plan { Meeting }
import ../sample

test "each rung has its total in every meeting, and a step that saves nothing is marked" {
  screen = screen_after("")
  expect screen.contains("0 Full quality 1,636 3,644 3,496 7,400")
  expect screen.contains("1 Thumbnails to 180p = 1,636 2,744 = 3,496 5,600")
  expect screen.contains("5 Thumbnails to 15 fps useless = 736")
  expect screen.count("useless") == 1
}

test "the selected step is explained for the selected meeting" {
  expect screen_after(down).contains("One-to-one: this step does nothing, as nobody is receiving")
  expect screen_after(down).contains("The ladder never stops here")
  team = screen_after("{down}{right}")
  expect team.contains("Team: this step saves 900 kbit/s.")
  expect team.contains("stops here at 2,744 to 3,643 kbit/s, and wastes up to 899.")
}

test "a step that costs more is called out" {
  var plan = sample.starting_plan
  plan.costs.speaker.media.medium.high = 1600
  var driver = Driver.new(plan)
  screen = driver.press(down.repeat(4))
  expect screen.contains("▲ 1,736") and screen.contains("costs 100 kbit/s more")
}

test "the table scrolls sideways to the selected meeting" {
  var plan = sample.starting_plan
  for number in 1..=20 {
    plan.meetings.push(Meeting { ..plan.meetings[0], name: "Extra {number}" })
  }

  var driver = Driver.new(plan)
  expect not driver.press("").contains("Extra 20")
  expect driver.press(left).contains("▸Extra 20")
}
