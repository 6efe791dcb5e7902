import ../driver { Driver, end, escape, left, right, screen_after }

test "each rung that's ever reached has its two thresholds" {
  screen = screen_after("7")
  expect screen.contains("0 Full quality 1,636 1,882\n4 Speaker to 360p 736 847\n")
  expect screen.contains("16 Voices to muffled 16 16\n")
}

test "the selected row only gives way to a shorter table while that's on the screen" {
  var driver = Driver.new()
  _ = driver.press("7{left}{end}")
  last_row = driver.app.threshold_row
  _ = driver.press("1{right}{left}7")
  expect driver.app.threshold_row == last_row
  _ = driver.press("{right}{left}")
  expect driver.app.threshold_row == 6 and last_row > 6
}

test "the margin and the wait can be changed" {
  screen = screen_after("7m50\rw12\r")
  expect screen.contains("0 Full quality 1,636 2,454")
  expect screen.contains("a margin of 50%, after a wait of 12 s")
  expect screen_after("7m256\r").contains("from 0 to 255")
}

test "the settling time is set on either page, shown on both, and undone in one step" {
  (page, other) = each(("6", "7"), ("7", "6"))
  expect screen_after(page).contains("Settling: 0 s.")
  expect screen_after("{page}t").contains("Settling time after a change, in seconds")
  expect screen_after("{page}t10\r").contains("Settling: 10 s.")
  expect screen_after("{page}t10\r{other}").contains("Settling: 10 s.")
  expect screen_after("{page}t10\ru") == screen_after(page)
}

test "a settling time that isn't a whole number up to 255 is refused, and changes nothing" {
  var driver = Driver.new()
  before = driver.press("7")
  expect driver.press("t{each("256", "2.5", "-1")}\r").contains("a whole number from 0 to 255")
  expect driver.press(escape) == before and driver.app.history.is_empty()
}

test "the largest settings and all the keys fit in 80 by 24" {
  (page, keys) = each(
    ("6 ", "space pause , back . on m margin w wait t settle p peak speed n new seed"),
    ("7", "m margin w wait t settle"),
  )
  expect screen_after("7m255\rw255\rt255\r{page}").contains(
    "\nA call steps up with a margin of 255%, after a wait of 255 s. Settling: 255 s.\n{keys}\n"
  )
}
