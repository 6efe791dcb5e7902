import ../driver { Driver, down, escape, left, right, screen_after }
import ../sample

test "each stream has a cost at each quality, and an overhead at each rate" {
  screen = screen_after("2")
  expect screen.contains("Speaker 720p 1,500 at 30 fps 1,000 at 15 fps 650 at 7 fps")
  expect screen.contains("overhead 16 at 20 ms 8 at 40 ms 6 at 60 ms")
}

test "a cost that's entered goes into the ladder's totals" {
  var driver = Driver.new()
  expect driver.press("2{down.repeat(5)}{right}\r").contains("Speaker, 360p at 15 fps")
  expect driver.press("123\r").contains("▸123 at 15 fps")
  expect driver.press("1").contains("8 Speaker to 15 fps 229 ")
}

test "each cell changes its own cost, and nothing else" {
  (stream, line, column) = (each(Stream.all), each(0..4), each(0..3))
  var expected = sample.starting_plan
  edit prices = expected.costs.of(stream)
  if line == 3 { prices.overhead[column] = 77 } else { prices.media[line][column] = 77 }

  var driver = Driver.new()
  _ = driver.press(
    "2{down.repeat(4 * Int(stream) + line)}{right.repeat(3)}{left.repeat(2 - column)}"
  )
  _ = driver.press("\r77\r")
  expect driver.app.plan == expected
}

test "an overhead is paid once for each copy" {
  expect screen_after("2{down.repeat(3)}\r17\r1").contains("Full quality 1,637 3,647 3,497 7,403")
}

test "a cost that isn't a number is refused, and can be corrected or given up" {
  var driver = Driver.new()
  expect driver.press("2\r4q\r").contains("Enter a whole number")
  expect driver.press("\x7f\r").contains("▸4 at 20 ms")
  _ = driver.press("u\r99{escape}")
  expect driver.app.plan == sample.starting_plan and driver.app.dialog is none
}

test "Enter alone keeps the cost" { expect screen_after("2\r\r") == screen_after("2") }
