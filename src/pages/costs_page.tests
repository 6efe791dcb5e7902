import ../costs { Kbps, StreamCosts }
import ../driver { Driver, down, end, escape, left, right, screen_after, up }
import ../fixtures { plan_with_full_lists }
import ../plan { Plan }
import ../quality { PerStream }
import ../sample
import ../saved { Saved }
import ../words

test "each stream has a cost at each quality, and an overhead at each rate" {
  screen = screen_after("2")
  expect screen.contains("Speaker 720p 1,500 at 30 fps 1,000 at 15 fps 650 at 7 fps")
  expect screen.contains("overhead 16 at 20 ms 8 at 40 ms 6 at 60 ms")
}

test "a cost that's entered goes into the ladder's totals" {
  var driver = Driver.new()
  expect driver.press("2{down.repeat(5)}{right}\r").contains("Speaker, 360p at 15 fps")
  expect driver.press("123\r").contains("▸123 at 15 fps")
  expect driver.press("1").contains("8 Speaker to 15 fps 229 ")
}

test "each cell changes its own cost, and nothing else" {
  (stream, line, column) = (each(Stream.all), each(0..4), each(0..3))
  var expected = sample.starting_plan
  edit prices = expected.costs.of(stream)
  if line == 3 { prices.overhead[column] = 77 } else { prices.media[line][column] = 77 }

  var driver = Driver.new()
  _ = driver.press(
    "2{down.repeat(4 * Int(stream) + line)}{right.repeat(3)}{left.repeat(2 - column)}"
  )
  _ = driver.press("\r77\r")
  expect driver.app.plan == expected
}

test "an overhead is paid once for each copy" {
  expect screen_after("2{down.repeat(3)}\r17\r1").contains("Full quality 1,637 3,647 3,497 7,403")
}

test "a cost that isn't a number is refused, and can be corrected or given up" {
  var driver = Driver.new()
  expect driver.press("2\r4q\r").contains("Enter a whole number")
  expect driver.press("\x7f\r").contains("▸4 at 20 ms")
  _ = driver.press("u\r99{escape}")
  expect driver.app.plan == sample.starting_plan and driver.app.dialog is none
}

test "Enter alone keeps the cost" { expect screen_after("2\r\r") == screen_after("2") }

// These mark the first cost of each of the sample's Speaker details.
const at_720p: Text = "2" + down.repeat(4)
const at_360p: Text = "2" + down.repeat(5)

fn thresholds_of(driver: Driver) -> List<(Size, Int, Int)> {
  Saved(driver.app.plan).thresholds.flat_map(entry => {
    entry.rungs.map(rung => (rung.rung, Int(rung.down_below_kbps), rung.up_at_kbps))
  })
}

test "a detail is added as a copy, and can then have its own cost and step" {
  var driver = Driver.new()
  expect driver.press("{at_720p}a").contains("A name for the copy of Speaker's detail 720p")
  expect driver.press("540p\r")
    .contains("540p ▸1,500 at 30 fps 1,000 at 15 fps 650 at 7 fps ┃\n360p")
  expect driver.press("1") == screen_after("").replace("q quit", "q quit unsaved")
  expect thresholds_of(driver) == thresholds_of(Driver.new())

  _ = driver.press("2\r1000\r")
  expect driver.add_step("Speaker to 540p", below: 3)
    .contains("4 Speaker to 540p 1,136 1,662 2,066 3,006 ┃\n5 Speaker to 360p")
  expect driver.press("4").contains("The most is 499 kbit/s.")
}

test "a rate is added to one stream, with its original's overhead" {
  var driver = Driver.new()
  screen = driver.press("{at_720p}A24 fps\r")
  expect screen.contains("overhead 80 at 30 fps 80 at 24 fps 50 at 15 fps")
  expect driver.app.plan.costs
    == PerStream { ..sample.starting_plan.costs, speaker: driver.app.plan.costs.speaker }

  _ = driver.press("\r1250\r{down.repeat(3)}\r65\r")
  ladder = driver.add_step("Speaker to 24 fps", below: 0)
  expect ladder.contains("1 Speaker to 24 fps 1,371 ")
    and ladder.contains("5 Speaker to 360p 721 ")
    and ladder.contains("9 Speaker to 15 fps 506 ")
}

test "a renamed level keeps its costs and its steps" {
  expect screen_after("{at_360p}r SD \r").contains("SD ▸600 at 30 fps")
  expect screen_after("{at_360p}rSD\r1").contains("4 Speaker to SD 736 ")
  expect screen_after("{at_360p}{right}Rhalf\r1").contains("8 Speaker to half 506 ")
  expect screen_after("{at_360p}r360p\r") == screen_after(at_360p)
}

test "a name that's refused says why, and changes nothing" {
  (typed, reason) = each(
    (" 360p ", "already a detail with that name"),
    ("   ", "can't be blank"),
    ("1080p60 HDR", "at most ten columns"),
    ("\x1b[200~a\u{202e}b\x1b[201~", "control character"),
  )
  var driver = Driver.new()
  expect driver.press("{at_720p}{each("a", "r")}{typed}\r").contains(reason)
  expect driver.app.plan == sample.starting_plan and driver.app.history.is_empty()
}

test "a name only has to differ within its list, however its accents are typed" {
  expect screen_after("{at_720p}a270p\r").contains("270p ▸1,500")
  expect screen_after("{at_720p}A720p\r").contains("▸1,500 at 720p")
  expect screen_after("{at_720p}Acaf\u{e9}\rAcafe\u{301}\r").contains("already a rate")
}

test "a ninth level is refused" {
  (key, side) = each(("a", "details"), ("A", "rates"))
  var driver = Driver.new()
  for number in 4..=8 { _ = driver.press("2{key}{number}\r") }
  full = driver.app.plan
  expect driver.press(key).contains("at most 8 {side}")
  expect driver.app.plan == full and driver.app.dialog is none
}

test "the overhead isn't a detail, but its rate is a rate" {
  at_overhead = "2" + down.repeat(3)
  expect screen_after(at_overhead + each("a", "r", "x", "K", "J")) == screen_after(at_overhead)
  expect screen_after("{at_overhead}A30 ms\r").contains("overhead 16 at 20 ms ▸16 at 30 ms")
}

test "a level that's moved to the top is full quality" {
  var driver = Driver.new()
  ladder = driver.press("{at_720p}a1080p\rK\r3000\r1")
  expect ladder.contains("0 Full quality 3,136 5,144 4,996 8,900")
    and ladder.contains("4 Speaker to 360p 736 ")
  expect driver.offered_steps().filter(name => name.starts_with("Speaker to"))
    == ["720p", "360p", "180p", "15 fps", "7 fps"].map(name => "Speaker to {name}")
}

test "a step is a ceiling by the order that its list has now" {
  var driver = Driver.new()
  expect driver.press("{at_360p}{down}K")
    .contains("180p ▸200 at 30 fps 130 at 15 fps 90 at 7 fps\n360p")
  ladder = driver.press("1")
  expect ladder.contains("4 Speaker to 360p 736 ")
    and ladder.contains("11 Speaker to 180p useless = 506 = 618 = 1,036 = 1,148")
  expect words.feed(driver.app.plan.costs.speaker, driver.app.rungs()[11].call.speaker)
    == "360p 15 fps"
}

test "a rate moves with its costs, its overhead and its steps" {
  screen = screen_after("{at_720p}{right}L")
  expect screen.contains("720p 1,500 at 30 fps 650 at 7 fps ▸1,000 at 15 fps")
    and screen.contains("overhead 80 at 30 fps 30 at 7 fps 50 at 15 fps")
  expect screen_after("{at_720p}{right}L1").contains("8 Speaker to 15 fps 506 ")
  expect screen_after("{at_720p}{right}LH") == screen_after("{at_720p}{right}")
}

test "nothing moves past either end of a list" {
  keys = each("{at_720p}KH", "{at_360p}{down}{right}{right}JL")
  expect screen_after(keys) == screen_after(keys[..keys.size - 2])
}

test "removing a level asks about its steps, and one undo brings them all back" {
  var driver = Driver.new()
  question = driver.press("{at_360p}x")
  expect question.contains("Remove Speaker's detail 360p?")
    and question.contains("1 step names it, and goes too.")
  expect driver.press(escape) == screen_after(at_360p) and driver.app.history.is_empty()

  expect driver.press("xy1").contains("7 Speaker to 15 fps 1,106 ")
    and driver.app.plan.steps.size == 15
  expect driver.press("u") == screen_after("") and driver.app.plan == sample.starting_plan
}

test "the question counts each step that names the level" {
  var driver = Driver.new()
  _ = driver.add_step("Speaker to 15 fps", below: 16)
  expect driver.press("{at_720p}{right}X").contains("2 steps name it, and go too.")
  expect not driver.press("y1").contains("Speaker to 15 fps") and driver.app.plan.steps.size == 15
}

test "a level that no step names is removed at once, and a step to the new first one stays" {
  ladder = screen_after("{at_720p}x1")
  expect ladder.contains("0 Full quality 736 2,744 2,596 6,500")
    and ladder.contains("4 Speaker to 360p useless ")
}

test "a list's only level can't be removed" {
  var driver = Driver.new(Plan { ..sample.starting_plan, steps: [] })
  expect driver.press("2{down}{down}xxx").contains("at least one detail")
  expect driver.press("{right}{right}XXX").contains("at least one rate")
  expect driver.app.plan.costs.voices
    == StreamCosts { details: ["rich"], rates: ["20 ms"], media: [[40]], overhead: [16] }
}

test "the mark stays on a cost when levels come and go" {
  expect screen_after("2{end}{right}{right}Aslow\r{up.repeat(4)}").contains("▸4 at 7 fps")
  expect screen_after("2{end}{right}{right}Aslow\ru").contains("▸10 at 1 fps")
  expect screen_after("2atiny\r{end}u").contains("overhead ▸60 at 15 fps")
}

test "the mark only gives way to a smaller table while that's on the screen" {
  edits = "2{down}xatiny\r{end}"
  expect screen_after("{edits}1uu2").contains("overhead ▸60 at 15 fps")
  expect screen_after("{edits}uu").contains("540p ▸600 at 15 fps")
}

test "the mark leaves a rate that the next stream lacks, even if keys are typed ahead" {
  at_fourth_rate = "2{down.repeat(3)}{right}{right}Aslow\r"
  expect screen_after("{at_fourth_rate}{down}{up}").contains("▸6 at 60 ms")
  expect screen_after("{at_fourth_rate}{down}{left}").contains("▸1,000 at 15 fps")
  expect screen_after("{at_fourth_rate}X{right}\tu2").contains("▸6 at 60 ms")
}

test "with full lists, the arrows reach every cost, with its stream, detail and rate in view" {
  var plan = plan_with_full_lists()
  if each(false, true) {
    plan.costs.screen.media[7] = List.filled(8, Kbps(4_294_967_295))
  }

  var driver = Driver.new(plan), reached = 0
  _ = driver.press("2")
  for stream in Stream.all {
    costs = plan.costs.of(stream)
    for at, row in costs.media + [costs.overhead] {
      detail: Text = costs.details.get(at) else "overhead"
      for column, cost in row {
        line =
          driver.press("").lines().first_where(line => line.contains("▸")) else panic("no mark")
        expect line.starts_with("{words.stream_name(stream)} {detail} ")
          and line.contains("▸{Int(cost).with_commas()} at {costs.rates[column]}")
        reached += 1
        _ = driver.press(right)
      }

      _ = driver.press(left.repeat(7) + down)
    }
  }

  expect reached == 288
}

test "the keys for the marked detail and rate are in view, with the longest names" {
  var driver = Driver.new(plan_with_full_lists())
  expect driver.press("2{down.repeat(19)}{right}").contains(
    "Thumbnails' detail d1 thumbna a add r rename x remove K move up J down\n"
      + "Thumbnails' rate r1 高清高2 A add R rename X remove H move up L down\n"
  )
}
