import ../calling_app_model { follow, receives_something }
import ../connections { Conditions }
import ../driver { Driver, down, end, right, screen_after }
import ../fixtures { Silences }
import ../plan { Caution }
import ../sample
import ../saved { Saved, SavedRung }

test "the sample's thresholds make fewer changes than its plain ladder on a crowded network" {
  var driver = Driver.new()
  screen = driver.press("6")
  replayed = Replay(
    driver.app.rungs(),
    driver.app.plan.caution,
    Connection.cafe.speeds(sample.starting_plan.conditions),
  )
  (plain, counted) = (replayed.plain_changes(), replayed.tally())
  expect counted.changes < plain
  expect screen.contains("Crowded café {plain} {counted.changes} {counted.seconds_held_down} s")
}

test "a connection that's too slow for any rung is dead air throughout, with no changes" {
  expect screen_after("6p15\r").contains("Home Wi-Fi 0 0 0 s 300 s")
}

test "with a peak speed of 0, no rung ever fits" {
  screen = screen_after("6p0\r")
  for connection in Connection.all { expect screen.contains("{connection.title} 0 0 0 s 300 s") }
  expect screen.contains("\n0:00 at 0 kbit/s: no rung fits\n")
}

test "the largest seed is followed by 0" {
  var plan = sample.starting_plan
  plan.conditions.seed = 4_294_967_295
  var driver = Driver.new(plan)
  expect driver.press("6n").contains("seed 0\n") and driver.press("u").contains("seed 4294967295\n")
}

test "a new seed can be undone" {
  expect screen_after("6n").contains("seed 2") and screen_after("6nu") == screen_after("6")
}

test "a replay can be stepped through" {
  expect screen_after("6,").contains("0:00 at") and screen_after("6...,").contains("0:02 at")
}

test "playing stops at the end, and starts again from the beginning" {
  var driver = Driver.new()
  driver.app.second = 297
  _ = driver.press("6 ")
  for _ in 0..4 {
    driver.session.advance(second_length)
    _ = driver.render()
  }

  expect driver.press("").contains("4:59 at") and not driver.app.is_playing
  expect driver.press(" ").contains("0:00 at") and driver.app.is_playing
}

// The table's last column, from the top.
fn dead_air(screen: Str) -> List<Text> {
  Connection.all.map(connection => {
    line = screen.lines().first_where(line => line.starts_with(connection.title))
      else panic("there's no row for {connection.title}")
    line.words().list().last_items(2).join(" ")
  })
}

test "the page has each connection's dead air, and says what that is" {
  screen = screen_after("6")
  expect dead_air(screen) == ["0 s", "0 s", "0 s", "1 s", "48 s"]
  expect screen.contains("Held down Dead air\n") and not screen.contains("Cut off")
  expect screen.contains(
    "\nDead air is time with nothing received: no call, or every stream off.\n"
  )
}

test "a rung with every stream off is dead air, and is still a rung that fits" {
  var driver = Driver.new()
  expect driver.press("{end}a{down.repeat(6)}\r").contains("17 Voices off")
  one_to_one = driver.press("6")
  expect dead_air(one_to_one) == ["0 s", "0 s", "0 s", "5 s", "80 s"]
  expect one_to_one.contains("{Connection.train.title} 38 19 81 s 80 s")
  expect driver.press("t30\r").contains("{Connection.train.title} 38 17 122 s 80 s")
  expect dead_air(driver.press(right)) == ["0 s", "0 s", "0 s", "8 s", "80 s"]
  expect Saved(driver.app.plan).thresholds[0].rungs.last()
    is some(SavedRung { rung: 17, down_below_kbps: 0, up_at_kbps: 0, .. })
}

test "a voice that costs nothing isn't dead air" {
  var plan = sample.starting_plan
  plan.costs.voices.media[2][2] = 0
  plan.costs.voices.overhead[2] = 0
  var driver = Driver.new(plan)
  expect driver.app.rungs()[16].total == 0
  expect dead_air(driver.press("6")) == ["0 s", "0 s", "0 s", "0 s", "0 s"]
}

test "the counts and the chart follow the settling time" {
  var driver = Driver.new()
  driver.app.second = 51
  before = driver.press("6{right}{right}{down}{down}")
  expect before.contains("Shared line 12 16 91 s 0 s")
  expect marks(before, "thresholds").contains("▲·▲")

  after = driver.press("t10\r")
  expect after.contains("Shared line 12 14 135 s 0 s")
  expect after.contains("rung 3, Screen to 5 fps, though 0 fits")
  expect marks(after, "thresholds").contains("▲{"·".repeat(13)}▲")
  expect marks(after, "plain") == marks(before, "plain")
}

fn marks(screen: Str, label: Str) -> Text {
  copy (screen.lines().first_where(line => line.starts_with(label)) else panic("no {label} line"))
}

fn count_changes(course: [Size?]) -> Int { course.chunks_by(rung => rung).size - 1 }

// The proofs stop before the pages, which could pass them the wrong plan, meeting or caution.
test "after edits, each meeting's Replay and Thresholds pages show what would be saved" {
  meeting = each(0..sample.starting_plan.meetings.size)
  var driver = Driver.new()
  replay_screen = driver.press("{down.repeat(4)}x6m40\rw7\rt12\rp6000\rn{right.repeat(meeting)}")
  thresholds_screen = driver.press("7")
  plan = driver.app.plan
  in_file = Saved(plan).thresholds[meeting].rungs

  rows = in_file.map(entry => {
    speeds = "{entry.down_below_kbps.with_commas()} {entry.up_at_kbps.with_commas()}"
    "\n{entry.rung} {words.rung_name(plan, entry.rung)} {speeds}"
  })

  expect thresholds_screen.contains("Come back up at" + rows.join("") + "\n")

  for connection in Connection.all {
    speeds = connection.speeds(Conditions { peak_kbps: 6000, seed: 2 })
    plain = speeds.map(speed => in_file.first_where(entry => entry.down_below_kbps <= speed)?.rung)
    followed =
      follow(in_file, Caution { margin_percent: 40, wait_seconds: 7, settle_seconds: 12 }, speeds)
    held = List.filled_by(speeds.size, at => followed[at] != plain[at]).count(is_held => is_held)
    dead_air = followed.count(rung => rung is none)  // Each of these rungs has a voice.
    changes = "{count_changes(plain)} {count_changes(followed)}"
    expect replay_screen.contains("{connection.title} {changes} {held} s {dead_air} s")
  }
}

test "the Replay page counts the seconds in which an app that follows the file gets no stream" (
  drawn: Silences,
) {
  plan = drawn.plan()
  var driver = Driver.new(plan)
  lines = driver.press("6").lines().map(line => copy line)
  in_file = Saved(plan).thresholds[0].rungs
  live = in_file.filter(receives_something)
  for connection in Connection.all {
    followed = follow(in_file, plan.caution, connection.speeds(plan.conditions))
    silent = followed.count(rung => not live.any(entry => entry.rung == rung))
    expect lines.any(line => line.starts_with(connection.title) and line.ends_with(" {silent} s"))
  }
}
