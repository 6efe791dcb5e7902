import ../driver { Driver, down, left, screen_after, up }
import ../fixtures { DrawnPlan, plan_with_full_lists, squeezed }
import ../words

test "the bill lists each stream and its overhead, and what's left over" {
  screen = screen_after("5{left}\r2,000\r")
  expect screen.contains("at 2,000 kbit/s: rung 7, Thumbnails at most 4")
  expect screen.contains(
    "Voices 3 40 16 168\nSpeaker 1 600 80 680\nThumbnails 4 25 4 116\nScreen 1 900 30 930\nTotal 1,894"
  )
  expect screen.contains("106 kbit/s is wasted. Anything better needs 2,126 kbit/s.")
}

test "capacity above full quality is spare, and not wasted" {
  expect screen_after("5\r2000\r").contains("364 kbit/s is spare.")
}

test "when no rung fits, the Call page says what the cheapest needs" {
  expect screen_after("5\r16\r").contains("rung 16")
  screen = screen_after("5\r15\r")
  expect screen.contains("no rung fits") and screen.contains("cheapest rung needs 16 kbit/s")
}

test "the arrows move the speed between round numbers" {
  var driver = Driver.new()
  for (from, key, to) in [
    (1500, up, 1600),
    (1500, down, 1400),
    (1000, down, 990),
    (990, up, 1000),
    (1234, up, 1300),
    (1234, down, 1200),
    (0, down, 0),
    (0, up, 1),
    (1 << 51, up, 1 << 51),
  ] {
    _ = driver.press("5\r{from}\r{key}")
    expect driver.app.speed == to
  }
}

test "what has no room in a tile's title is given in full below the sketch" {
  var driver = Driver.new(plan_with_full_lists())
  screen = driver.press("5{left}\r7400\r")
  expect screen.contains(
    "3 voices, d0 voices., at r0 高清高0\nScreen 1× d0 screen. r0 高清高3\n"
      + "Speaker 1× d0 speaker r0 高清高1\nThumbnails 12× d0 thumbna r0 高清高2\nStream"
  )
  expect screen.contains("is spare.") and not screen.contains("…")
  expect not screen_after("5{left}\r7400\r").contains("1×")
}

test "a title is in its tile exactly as long as it fits" {
  var driver = Driver.new()
  expect driver.press("5\r2000\r").contains("Speaker 720p 30 fps")
  expect driver.press("2{down.repeat(4)}r1080p\r5").contains("\nSpeaker 1× 1080p 30 fps\n")
}

test "the Call and Speeds pages show what's received of every stream, whatever it's named" (
  drawn: DrawnPlan,
  choice: u8,
) {
  var driver = Driver.new(drawn.plan())
  rungs = driver.app.rungs()
  driver.app.speed = rungs[choice % rungs.size].total
  call = rungs[first_fit(rungs, driver.app.speed) else panic("its own total fits")].call
  (on_speeds, on_call) = (driver.press("4"), driver.press("5"))
  for stream in Stream.all {
    (feed, costs) = (call.of(stream), driver.app.plan.costs.of(stream))
    if feed.count == 0 { continue }
    in_full = squeezed(words.feed(costs, feed))
    spoken = squeezed("{costs.details[feed.detail]}, at {costs.rates[feed.rate]}")
    expect on_speeds.contains(in_full)
    expect on_call.contains(if stream is :voices { spoken } else { in_full })
  }
}
