// What a calling app does with the saved file, written from README.md's four rules, and the proof
// that it's what the replay did. None of this is built.
part of saved

import ./replay {
  Replay, is_cautious_course, is_end_of_settling, is_settling, only_one_move_is_right, rung_at,
  rung_before, steady_speed, thresholds_give_the_right_move,
}
import ./plan { Caution }
import ./quality { Stream }
import ./thresholds { is_next_position }

// The app's place in the saved rungs, and the first second in which it's no longer settling. Below
// the last rung there's no call.
spec data CallingApp { place: Int, settled_at: Int }

spec fn app_after(rungs: [SavedRung], caution: Caution, speeds: [Int]) -> CallingApp {
  claim 0 <= result.place <= rungs.size

  speed = speeds.last() else return CallingApp { place: 0, settled_at: 0 }
  second = speeds.size - 1
  before = app_after(rungs, caution, speeds[..second])
  if stays(rungs, before, second, speed) { return before }

  lowered = come_back(rungs, go_down(rungs, before.place, speed), speed)
  place = go_up(rungs, lowered, speeds[max(second - caution.wait_seconds, 0)..])
  is_change = second > 0 and place != before.place
  CallingApp {
    place,
    settled_at: if is_change { second + caution.settle_seconds } else { before.settled_at },
  }
}

spec fn stays(rungs: [SavedRung], app: CallingApp, second: Int, speed: Int) -> Bool {
  second < app.settled_at
    and rungs.get(app.place) is some(rung)
    and speed >= rung.down_below_kbps
    and any stream: Stream { rung.receives.of(stream).count > 0 }
}

spec fn go_down(rungs: [SavedRung], place: Int, speed: Int) -> Int {
  decreases rungs.size - place
  claim if 0 <= place <= rungs.size {
    place <= result <= rungs.size
      and (result == rungs.size or rungs[result].down_below_kbps <= speed)
      and every passed in place..result { speed < rungs[passed].down_below_kbps }
  }

  rung = rungs.get(place) else return place
  if speed < rung.down_below_kbps { go_down(rungs, place + 1, speed) } else { place }
}

spec fn come_back(rungs: [SavedRung], place: Int, speed: Int) -> Int {
  last = rungs.last() else return place
  if place == rungs.size and speed >= last.up_at_kbps { place - 1 } else { place }
}

spec fn go_up(rungs: [SavedRung], place: Int, recent: [Int]) -> Int {
  decreases place
  claim if 0 <= place <= rungs.size {
    0 <= result <= place
      and (result == place or has_reached(recent, rungs[result]))
      and (result == 0 or not has_reached(recent, rungs[result - 1]))
  }

  above = rungs.get(place - 1) else return place
  if has_reached(recent, above) { go_up(rungs, place - 1, recent) } else { place }
}

spec fn has_reached(recent: [Int], rung: SavedRung) -> Bool {
  every speed in recent { speed >= rung.up_at_kbps }
}

// In every second, an app that follows a meeting's saved thresholds is on the rung that the replay
// was on, or is cut off as it was.
pub proof fn an_app_does_what_was_replayed(plan: Plan, meeting: Size, speeds: [Int], second: Size) {
  require meeting < plan.meetings.size and second < speeds.size

  spec in_file = Saved(plan).thresholds[meeting].rungs
  spec rungs = rungs_for(plan, plan.meetings[meeting])
  spec replayed = Replay(rungs, plan.caution, speeds).cautious
  claim in_file.get(app_after(in_file, plan.caution, speeds[..second + 1]).place)?.rung
    == replayed[second]

  keeps_to_the_course(in_file, rungs, plan.caution, speeds, replayed, second + 1)
}

proof fn keeps_to_the_course(
  in_file: [SavedRung],
  rungs: [Rung],
  caution: Caution,
  speeds: [Int],
  course: [Size?],
  seen: Size,
) {
  require rungs.size > 0 and seen <= speeds.size
  require describes(in_file, rungs, caution.margin_percent)
  require is_cautious_course(course, rungs, caution, speeds)

  spec app = app_after(in_file, caution, speeds[..seen])
  claim in_file.get(app.place)?.rung == rung_before(course, seen)
  claim is_end_of_settling(app.settled_at, course, seen, caution.settle_seconds)

  if seen == 0 { return }
  second = seen - 1
  keeps_to_the_course(in_file, rungs, caution, speeds, course, second)

  before = app_after(in_file, caution, speeds[..second])

  // The app is settling exactly when the replay is, so if it stays, so did the replay.
  prove (second < before.settled_at) == is_settling(course, second, caution.settle_seconds)
  if stays(in_file, before, second, speeds[second]) { return }

  thresholds = thresholds_in(in_file)
  (margin, speed) = (caution.margin_percent, speeds[second])
  steady = steady_speed(speeds, second, caution.wait_seconds)
  current = position_of(in_file, before.place)
  next = position_of(in_file, app.place)

  // The app looks at every recent speed, and the replay only at the slowest.
  prove every rung in in_file {
    has_reached(speeds[..seen][max(second - caution.wait_seconds, 0)..], rung)
      == (rung.up_at_kbps <= steady)
  }

  // The last rung is the cheapest, so a call that's below it meets none of the thresholds.
  prove every each in thresholds { in_file[in_file.size - 1].up_at_kbps <= each.down_below }

  // The app's first three rules make one right move, and there's no other.
  prove is_next_position(thresholds, current, speed, steady, next)
  thresholds_give_the_right_move(thresholds, rungs, margin, speed, steady, current, next)
  only_one_move_is_right(
    rungs,
    margin,
    speed,
    steady,
    rung_before(course, second),
    rung_at(thresholds, next),
    course[second],
  )
}

spec fn position_of(rungs: [SavedRung], place: Int) -> Size? {
  if place < rungs.size { Size.of(place) } else { none }
}
