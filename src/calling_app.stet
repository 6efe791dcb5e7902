// What a calling app does with the saved file, written from README.md's three rules, and the proof
// that it's what the replay did. None of this is built.
part of saved

import ./replay {
  Replay, is_cautious_course, only_one_move_is_right, rung_at, rung_before, steady_speed,
  thresholds_give_the_right_move,
}
import ./plan { Caution }
import ./thresholds { is_next_position }

// The app's place in `rungs` when it has seen these speeds. Below the last rung there's no call.
spec fn place_after(rungs: [SavedRung], wait_seconds: u8, speeds: [Int]) -> Int {
  claim 0 <= result <= rungs.size

  speed = speeds.last() else return 0
  before = place_after(rungs, wait_seconds, speeds[..speeds.size - 1])
  place = come_back(rungs, go_down(rungs, before, speed), speed)
  go_up(rungs, place, speeds[max(speeds.size - 1 - wait_seconds, 0)..])
}

spec fn go_down(rungs: [SavedRung], place: Int, speed: Int) -> Int {
  decreases rungs.size - place
  claim if 0 <= place <= rungs.size {
    place <= result <= rungs.size
      and (result == rungs.size or rungs[result].down_below_kbps <= speed)
      and every passed in place..result { speed < rungs[passed].down_below_kbps }
  }

  rung = rungs.get(place) else return place
  if speed < rung.down_below_kbps { go_down(rungs, place + 1, speed) } else { place }
}

spec fn come_back(rungs: [SavedRung], place: Int, speed: Int) -> Int {
  last = rungs.last() else return place
  if place == rungs.size and speed >= last.up_at_kbps { place - 1 } else { place }
}

spec fn go_up(rungs: [SavedRung], place: Int, recent: [Int]) -> Int {
  decreases place
  claim if 0 <= place <= rungs.size {
    0 <= result <= place
      and (result == place or has_reached(recent, rungs[result]))
      and (result == 0 or not has_reached(recent, rungs[result - 1]))
  }

  above = rungs.get(place - 1) else return place
  if has_reached(recent, above) { go_up(rungs, place - 1, recent) } else { place }
}

spec fn has_reached(recent: [Int], rung: SavedRung) -> Bool {
  every speed in recent { speed >= rung.up_at_kbps }
}

// In every second, an app that follows a meeting's saved thresholds is on the rung that the replay
// was on, or is cut off as it was.
pub proof fn an_app_does_what_was_replayed(plan: Plan, meeting: Size, speeds: [Int], second: Size) {
  require meeting < plan.meetings.size and second < speeds.size

  spec in_file = Saved(plan).thresholds[meeting].rungs
  spec rungs = rungs_for(plan, plan.meetings[meeting])
  spec replayed = Replay(rungs, plan.caution, speeds).cautious
  claim in_file.get(place_after(in_file, plan.caution.wait_seconds, speeds[..second + 1]))?.rung
    == replayed[second]

  keeps_to_the_course(in_file, rungs, plan.caution, speeds, replayed, second + 1)
}

proof fn keeps_to_the_course(
  in_file: [SavedRung],
  rungs: [Rung],
  caution: Caution,
  speeds: [Int],
  course: [Size?],
  seen: Size,
) {
  require rungs.size > 0 and seen <= speeds.size
  require are_thresholds_of(thresholds_in(in_file), rungs, caution.margin_percent)
  require is_cautious_course(course, rungs, caution, speeds)

  claim in_file.get(place_after(in_file, caution.wait_seconds, speeds[..seen]))?.rung
    == rung_before(course, seen)

  if seen == 0 { return }
  second = seen - 1
  keeps_to_the_course(in_file, rungs, caution, speeds, course, second)

  thresholds = thresholds_in(in_file)
  (margin, speed) = (caution.margin_percent, speeds[second])
  steady = steady_speed(speeds, second, caution.wait_seconds)
  current = position_of(in_file, place_after(in_file, caution.wait_seconds, speeds[..second]))
  next = position_of(in_file, place_after(in_file, caution.wait_seconds, speeds[..seen]))

  // The app looks at every recent speed, and the replay only at the slowest.
  prove every rung in in_file {
    has_reached(speeds[..seen][max(second - caution.wait_seconds, 0)..], rung)
      == (rung.up_at_kbps <= steady)
  }

  // The last rung is the cheapest, so a call that's below it meets none of the thresholds.
  prove every each in thresholds { in_file[in_file.size - 1].up_at_kbps <= each.down_below }

  // The app's three rules make one right move, and there's no other.
  prove is_next_position(thresholds, current, speed, steady, next)
  thresholds_give_the_right_move(thresholds, rungs, margin, speed, steady, current, next)
  only_one_move_is_right(
    rungs,
    margin,
    speed,
    steady,
    rung_before(course, second),
    rung_at(thresholds, next),
    course[second],
  )
}

spec fn position_of(rungs: [SavedRung], place: Int) -> Size? {
  if place < rungs.size { Size.of(place) } else { none }
}
