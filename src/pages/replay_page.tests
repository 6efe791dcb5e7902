import ../driver { Driver, screen_after }
import ../sample

test "the sample's thresholds make fewer changes than its plain ladder on a crowded network" {
  var driver = Driver.new()
  screen = driver.press("6")
  replayed = Replay(
    driver.app.rungs(),
    driver.app.plan.caution,
    Connection.cafe.speeds(sample.starting_plan.conditions),
  )
  (plain, counted) = (replayed.plain_tally(), replayed.tally())
  expect counted.changes < plain.changes
  expect screen.contains(
    "Crowded café {plain.changes} {counted.changes} {counted.seconds_held_down} s"
  )
}

test "a connection that's too slow for any rung is cut off throughout, with no changes" {
  expect screen_after("6p15\r").contains("Home Wi-Fi 0 0 0 s 300 s")
}

test "a new seed can be undone" {
  expect screen_after("6n").contains("seed 2") and screen_after("6nu") == screen_after("6")
}

test "a replay can be stepped through" {
  expect screen_after("6,").contains("0:00 at") and screen_after("6...,").contains("0:02 at")
}

test "playing stops at the end, and starts again from the beginning" {
  var driver = Driver.new()
  driver.app.second = 297
  _ = driver.press("6 ")
  for _ in 0..4 {
    driver.session.advance(second_length)
    _ = driver.render()
  }

  expect driver.press("").contains("4:59 at") and not driver.app.is_playing
  expect driver.press(" ").contains("0:00 at") and driver.app.is_playing
}
