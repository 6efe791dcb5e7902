import ../driver { Driver, down, right, screen_after }
import ../sample

test "a count that's entered changes the meeting's totals" {
  expect screen_after("3").contains("Team 3 1 6 0 3,644 kbit/s")
  expect screen_after("3{down}{right}{right}\r7\r").contains("Team 3 1 ▸7 0 3,960 kbit/s")
  expect screen_after("3\r65536\r").contains("from 0 to 65,535")
}

test "a copy goes below its original, and is selected" {
  var driver = Driver.new()
  expect driver.press("3{down}a Café \r").contains("Café ▸3 1 6 0")
  expect driver.app.plan.meetings.map(meeting => meeting.name)
    == ["One-to-one", "Team", "Café", "Lecture", "All hands"]
}

test "a name can't be blank, or another meeting's" {
  var driver = Driver.new()
  expect driver.press("3r \r").contains("can't be blank")
  expect driver.press("Team\r").contains("already a meeting")
  expect driver.app.plan == sample.starting_plan
  expect screen_after("3aOne-to-one\r").contains("already a meeting")
  expect screen_after("3rOne-to-one\r") == screen_after("3")
  expect screen_after("3rPair\r").contains("Pair ▸1 1 0 0")
}

test "a name is another meeting's however its accents and the spaces around it are typed" {
  var driver = Driver.new()
  _ = driver.press("3rCaf\u{e9}\r{down}")
  before = driver.app.plan
  again = each("Cafe\u{301}", "Caf\u{e9}\u{a0}", "\u{3000}Caf\u{e9}")
  expect driver.press(each("a", "r") + again + "\r").contains("already a meeting")
  expect driver.app.plan == before
}

test "a meeting's own name can be typed again in another way" {
  var driver = Driver.new()
  _ = driver.press("3rCafe\u{301}\rrCaf\u{e9}\u{a0}\r")
  expect driver.app.plan.meetings[0].name == "Caf\u{e9}"
}

test "the last meeting can't be removed" {
  var driver = Driver.new()
  expect driver.press("3{down.repeat(3)}xxxx").contains("at least one meeting")
  expect driver.app.plan.meetings == [sample.starting_plan.meetings[0]]
}
