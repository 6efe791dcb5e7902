import ../driver { Driver, down, left, screen_after, up }

test "the bill lists each stream and its overhead, and what's left over" {
  screen = screen_after("5{left}\r2,000\r")
  expect screen.contains("at 2,000 kbit/s: rung 7, Thumbnails at most 4")
  expect screen.contains(
    "Voices 3 40 16 168\nSpeaker 1 600 80 680\nThumbnails 4 25 4 116\nScreen 1 900 30 930\nTotal 1,894"
  )
  expect screen.contains("106 kbit/s is wasted. Anything better needs 2,126 kbit/s.")
}

test "capacity above full quality is spare, and not wasted" {
  expect screen_after("5\r2000\r").contains("364 kbit/s is spare.")
}

test "it says so when no rung fits" {
  expect screen_after("5\r16\r").contains("rung 16")
  screen = screen_after("5\r15\r")
  expect screen.contains("no rung fits") and screen.contains("cheapest rung needs 16 kbit/s")
}

test "the arrows move the speed between round numbers" {
  var driver = Driver.new()
  for (from, key, to) in [
    (1500, up, 1600),
    (1500, down, 1400),
    (1000, down, 990),
    (990, up, 1000),
    (1234, up, 1300),
    (1234, down, 1200),
    (0, down, 0),
    (0, up, 1),
    (1 << 51, up, 1 << 51),
  ] {
    _ = driver.press("5\r{from}\r{key}")
    expect driver.app.speed == to
  }
}
