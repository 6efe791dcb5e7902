import random
import ../driver { Driver, down, end, escape, left, right, screen_after }
import ../plan { Meeting }
import ../quality { Cut, Step, Stream }
import ../sample

test "each rung has its total in every meeting, and a step that saves nothing is marked" {
  screen = screen_after("")
  expect screen.contains("0 Full quality 1,636 3,644 3,496 7,400")
  expect screen.contains("1 Thumbnails to 180p = 1,636 2,744 = 3,496 5,600")
  expect screen.contains("5 Thumbnails to 15 fps useless = 736")
  expect screen.count("useless") == 1
}

test "the selected step is explained for the selected meeting" {
  expect screen_after(down).contains("One-to-one: this step does nothing, as nobody is receiving")
  expect screen_after(down).contains("The ladder never stops here")
  team = screen_after("{down}{right}")
  expect team.contains("Team: this step saves 900 kbit/s.")
  expect team.contains("stops here at 2,744 to 3,643 kbit/s, and wastes up to 899.")
}

test "a step that costs more is called out" {
  var plan = sample.starting_plan
  plan.costs.speaker.media[1][0] = 1600
  var driver = Driver.new(plan)
  screen = driver.press(down.repeat(4))
  expect screen.contains("▲ 1,736") and screen.contains("costs 100 kbit/s more")
}

test "a step that comes too late is told from one that lowers quality for nothing" {
  expect screen_after(down.repeat(5) + right)
    .contains("Team: this step does nothing, as the stream is already that low.")

  var plan = sample.starting_plan
  plan.costs.speaker.media[1][0] = 1500
  var driver = Driver.new(plan)
  screen = driver.press(down.repeat(4))
  expect screen.contains("4 Speaker to 360p = 1,636")
  expect screen.contains("One-to-one: this step lowers quality and saves nothing.")
}

// The numbers of the steps that are marked useless.
fn marked_useless(screen: Str) -> List<Int> {
  screen.lines()
    .filter(line => line.contains(" useless "))
    .filter_map(line => { line.cut(' ').0.to_int() })
}

test "a step that only pays off lower down isn't useless, until that rung is gone" {
  var plan = sample.starting_plan
  plan.costs.speaker.media[1][0] = 1500
  var driver = Driver.new(plan)
  screen = driver.press(down.repeat(4))
  expect marked_useless(screen) == [5]
  expect screen.contains("4 Speaker to 360p = 1,636 = 2,162 = 2,566 = 3,506")
  expect screen.contains("Lower down, it saves 600 kbit/s at rung 8.")
  expect driver.press(down.repeat(4)).contains("8 Speaker to 15 fps 506 ")
  expect marked_useless(driver.press("x")) == [4, 5]
}

test "a step that costs more can pay off lower down, in the meetings that have its stream" {
  var plan = sample.starting_plan
  plan.costs.screen.media[0][1] = 1900
  var driver = Driver.new(plan)
  var screens = [driver.press(down.repeat(3))] + List.filled_by(3, _ => driver.press(right))
  for screen in screens {
    expect marked_useless(screen) == [5]
    expect screen.contains("3 Screen to 5 fps = 1,636 = 2,162 ▲ 3,566 ▲ 4,506")
  }

  expect screens[2].contains("Lecture: this step lowers quality and costs 70 kbit/s more.")
  expect screens[2].contains("Lower down, it saves 530 kbit/s at rung 9.")
  expect screens[0].contains("One-to-one: this step does nothing")
  expect not screens[0].contains("at rung")
}

test "the longest explanation can be read in 80 by 24, with its step still in view" {
  var plan = sample.starting_plan
  plan.steps = List.filled(20, plan.steps[0]) + plan.steps
  plan.meetings[0].name = "Customer webinar, 10 people"
  plan.meetings[1].name = "Customer webinar, 50 people"
  plan.meetings[0].counts.speaker = 65535
  plan.costs.speaker.media[1][0] = 4_294_967_295
  plan.costs.speaker.media[0][1] = 4_294_967_295
  var driver = Driver.new(plan)
  screen = driver.press(down.repeat(24)).replace("\n", " ")
  expect screen.contains("24 Speaker to 360p ▲ 281,470,686,920,681")
  expect screen.contains("lowers quality and costs 281,470,583,375,325 kbit/s more.")
  expect screen.contains("it saves 281,470,655,463,825 kbit/s at rung 28.")
  expect screen.contains("The ladder never stops here, since a higher rung costs no more.")
}

const cuts: List<Cut> = [:detail(1), :detail(2), :rate(1), :rate(2), :keep(1), :keep(0)]

// Five steps on two streams, one of which only some of the meetings have. There are few prices, so
// that rungs often tie or cost more.
fn drawn_plan(edit rng: random.Rng) -> Plan {
  var plan = sample.starting_plan
  streams: [Stream; 2] = [:speaker, :thumbnails]
  plan.steps =
    List.filled_by(5, _ => Step { stream: streams[rng.below(2)], cut: cuts[rng.below(cuts.size)] })
  for stream in streams {
    edit costs = plan.costs.of(stream)
    for rate in 0..3 {
      costs.overhead[rate] = 0
      for detail in 0..3 { costs.media[detail][rate] = u32(rng.below(3)) }
    }
  }

  plan
}

// The proofs stop before the page, so this removes a step by its key, and sees which totals rise.
test "what's said of a step is what happens when it's removed" {
  var rng = random.new(each(0..400))
  plan = drawn_plan(edit rng)
  step = 1 + rng.below(plan.steps.size)
  selected = rng.below(plan.meetings.size)
  var driver = Driver.new(plan)
  (driver.app.rung, driver.app.meeting) = (step, selected)
  screen = driver.press("")
  _ = driver.press("x")

  var is_needed = false
  for at, meeting in plan.meetings {
    was = rungs_for(plan, meeting).map(rung => rung.total)
    now = rungs_for(driver.app.plan, meeting).map(rung => rung.total)
    saves = was[step] < was[step - 1]
    rises =
      List.filled_by(was.size, rung => if rung > step { now[rung - 1] - was[rung] } else { 0 })
    is_needed = is_needed or saves or rises.any(rise => rise > 0)

    if at != selected { continue }
    if not saves and rises.find_where(rise => rise > 0) is some(rung) {
      expect screen.contains("it saves {rises[rung]} kbit/s at rung {rung}.")
    } else {
      expect not screen.contains("at rung")
    }
  }

  expect marked_useless(screen).has(step) != is_needed
}

test "the table scrolls sideways to the selected meeting" {
  var plan = sample.starting_plan
  for number in 1..=20 {
    plan.meetings.push(Meeting { ..plan.meetings[0], name: "Extra {number}" })
  }

  var driver = Driver.new(plan)
  expect not driver.press("").contains("Extra 20")
  expect driver.press(left).contains("▸Extra 20")
}

test "moving a useless step up makes it useful" {
  screen = screen_after(down.repeat(5) + "KKK")
  expect screen.contains("2 Thumbnails to 15 fps") and screen.contains("3 Thumbnails to 7 fps")
  expect not screen.contains("useless")
}

test "nothing moves past either end of the ladder" {
  var driver = Driver.new()
  _ = driver.press("KJ{down}K{end}J")
  expect driver.app.plan == sample.starting_plan and driver.app.history.is_empty()
}

test "a step is added below the selected rung" {
  var driver = Driver.new()
  expect driver.press("{down}a").contains("Add a step below rung 1")
  screen = driver.press("{down}{down}\r")
  expect screen.contains("2 Voices to 40 ms") and screen.contains("3 Thumbnails to 7 fps")
  expect driver.app.rung == 2 and driver.app.dialog is none
  expect screen_after("a{escape}") == screen_after("")
}

test "every step can be removed, but not full quality" {
  var driver = Driver.new()
  expect driver.press(end + "x".repeat(17)).contains("can't be removed")
  expect driver.app.plan.steps.is_empty()
  expect not driver.press(down).contains("can't be removed")
}

test "undo takes back one change at a time" {
  var driver = Driver.new()
  _ = driver.press("{end}x")
  shorter = driver.app.plan
  _ = driver.press("Ka\ruu")
  expect driver.app.plan == shorter
  expect driver.press("uu").contains("nothing to undo") and driver.app.plan == sample.starting_plan
}
