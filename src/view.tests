import ./driver { Driver, left, screen_after }
import ./plan { Plan }

test "Tab goes round the pages in the order of their numbers" {
  for at, _ in Page.all {
    expect screen_after("\t".repeat(at)) == screen_after("{at + 1}")
  }

  expect screen_after("\t".repeat(Page.all.size)) == screen_after("")
  expect screen_after("\x1b[Z") == screen_after("{Page.all.size}")
}

test "no run of keys breaks the interface" (page: Page, choices: List<u8>) {
  var driver = Driver.new()
  driver.app.page = page
  _ = driver.render()
  for choice in choices.first_items(30) {
    events = driver.session.active_events()
    driver.session.send_event(events[choice % events.size])
    _ = driver.render()
    expect driver.app.rung <= driver.app.plan.steps.size
    expect driver.app.meeting < driver.app.plan.meetings.size
  }
}

test "any plan can be drawn at any size" (plan: Plan, page: Page, columns: u8, rows: u8) {
  var driver = Driver.new(plan, (Int(columns), Int(rows)))
  driver.app.page = page
  _ = driver.render()
}

test "meetings whose long names begin alike can be told apart" {
  var driver = Driver.new()
  _ = driver.press("3rCustomer webinar, 10 people\raCustomer webinar, 50 people\r")
  second = driver.press("7").lines()[2]
  first = driver.press(left).lines()[2]
  expect first.contains("Customer") and second.contains("Customer") and first != second
}
