import ./connections { Connection }
import ./driver { Driver, left, right, screen_after }
import ./fixtures { DrawnPlan }
import ./plan { Meeting, Meetings, Name, Plan }
import ./sample

test "Tab goes round the pages in the order of their numbers" {
  for at, _ in Page.all {
    expect screen_after("\t".repeat(at)) == screen_after("{at + 1}")
  }

  expect screen_after("\t".repeat(Page.all.size)) == screen_after("")
  expect screen_after("\x1b[Z") == screen_after("{Page.all.size}")
}

test "no run of keys breaks the interface" (page: Page, choices: List<u8>) {
  var driver = Driver.new()
  driver.app.page = page
  _ = driver.render()
  for choice in choices.first_items(30) {
    events = driver.session.active_events()
    driver.session.send_event(events[choice % events.size])
    _ = driver.render()
    expect driver.app.rung <= driver.app.plan.steps.size
    expect driver.app.meeting < driver.app.plan.meetings.size
  }
}

test "any plan can be drawn at any size" (drawn: DrawnPlan, page: Page, columns: u8, rows: u8) {
  var driver = Driver.new(drawn.plan(), (Int(columns), Int(rows)))
  driver.app.page = page
  _ = driver.render()
}

test "meetings whose long names begin alike can be told apart" {
  var driver = Driver.new()
  _ = driver.press("3rCustomer webinar, 10 people\raCustomer webinar, 50 people\r")
  expect driver.press("").contains("\n2. Customer webina… ▸1 1 0 0")
  expect driver.press("1").contains("1. Customer webina… ▸2. Customer webina…")
  expect driver.press("7").contains("← 2. Customer webina… →")
  expect driver.press(left).contains("← 1. Customer webina… →")
}

// The meetings differ only in how their names end. That's before the place where a long name is
// cut, at it, or after it.
test "any two meetings can be told apart, on each page that's about one" (one: Name, other: Name) {
  start = "m".repeat(each(0, 14, 40))
  names = [start + one, start + other]
  meetings = names.map(name => Meeting { ..sample.starting_plan.meetings[0], name })
  var driver =
    Driver.new(Plan { ..sample.starting_plan, meetings: Meetings.of(meetings) else return })

  for page in "14567".chars {
    (first, second) = (driver.press("{page}"), driver.press(left))
    expect first.replace("▸", "") != second.replace("▸", "")
  }
}

test "a meeting with no streams costs nothing, has one threshold and is all dead air" {
  var driver = Driver.new()
  ladder = driver.press("3\r0\r{right}\r0\r1")
  expect driver.app.rungs().all(rung => rung.total == 0)
  expect ladder.count("useless") == 1 and ladder.contains("5 Thumbnails to 15 fps useless = 0")
  expect driver.press("7").contains("Come back up at\n0 Full quality 0 0\n\n")
  replays = driver.press("6")
  for connection in Connection.all { expect replays.contains("{connection.title} 0 0 0 s 300 s") }
}
