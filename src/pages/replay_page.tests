import ../driver { Driver, screen_after }
import ../sample

test "the sample's thresholds make fewer changes than its plain ladder on a crowded network" {
  var driver = Driver.new()
  screen = driver.press("6")
  replayed = Replay(
    driver.app.rungs(),
    driver.app.plan.caution,
    Connection.cafe.speeds(sample.starting_plan.conditions),
  )
  (plain, counted) = (replayed.plain_tally(), replayed.tally())
  expect counted.changes < plain.changes
  expect screen.contains(
    "Crowded café {plain.changes} {counted.changes} {counted.seconds_held_down} s"
  )
}

test "a connection that's too slow for any rung is cut off throughout, with no changes" {
  expect screen_after("6p15\r").contains("Home Wi-Fi 0 0 0 s 300 s")
}

test "a new seed can be undone" {
  expect screen_after("6n").contains("seed 2") and screen_after("6nu") == screen_after("6")
}
