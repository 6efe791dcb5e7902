// What it is for a replay to be right, and the proofs of what follows from that. None of this is
// built.
part of replay

import ./ladder { is_stop, rungs_for }
import ./plan { Meeting, Percent, Plan }
import ./thresholds { are_thresholds_of, is_next_position }

// The rules

// Each second's rung follows from the one before it.
pub spec fn is_cautious_course(
  course: [Size?],
  rungs: [Rung],
  caution: Caution,
  speeds: [Int],
) -> Bool {
  course.size == speeds.size
    and every second in 0..speeds.size { is_right_second(course, rungs, caution, speeds, second) }
}

// A call that's settling stays on its rung if that fits, and it receives something there. Any other
// makes the usual move.
spec fn is_right_second(
  course: [Size?],
  rungs: [Rung],
  caution: Caution,
  speeds: [Int],
  second: Size,
) -> Bool {
  if second >= min(course.size, speeds.size) { return false }
  (from, to, speed) = (rung_before(course, second), course[second], speeds[second])
  can_stay = fits(from, rungs, speed) and streams_received(rungs, from) > 0
  if is_settling(course, second, caution.settle_seconds) and can_stay { return to == from }

  steady = steady_speed(speeds, second, caution.wait_seconds)
  is_right_move(rungs, caution.margin_percent, speed, steady, from, to)
}

pub spec fn is_settling(course: [Size?], second: Int, settle_seconds: u8) -> Bool {
  any earlier in 0..second {
    is_change(course, earlier) and second < earlier + settle_seconds
  }
}

// Starting the call isn't a change.
spec fn is_change(course: [Size?], second: Int) -> Bool {
  0 < second < course.size and course[second] != course[second - 1]
}

spec fn fits(rung: Size?, rungs: [Rung], speed: Int) -> Bool {
  rung is some(at) and at < rungs.size and rungs[at].total <= speed
}

// A call begins by trying full quality.
pub spec fn rung_before(course: [Size?], second: Int) -> Size? {
  if 0 < second <= course.size { course[second - 1] } else { 0 }
}

// The usual move in one second. This is stated from the rungs' totals, and not from the thresholds,
// so that it checks those too.
pub spec fn is_right_move(
  rungs: [Rung],
  margin: Percent,
  speed: Int,
  steady: Int,
  from: Size?,
  to: Size?,
) -> Bool {
  if not is_livable(to, rungs, speed) { return false }
  rung = to else return true
  goes_down = from is some(above) and rung > above
  goes_up = from is not some(below) or rung < below

  is_stop(rungs, rung)
    // It goes down only when it has to, and no further than the first rung that fits.
    and (if goes_down {
      every higher in 0..rung { rungs[higher].total > speed }
    })
    // It goes up only with its margin and its wait, unless it's coming back to the bottom.
    and (if goes_up {
      has_earned(rungs[rung], margin, steady) or is_cheapest(rungs[rung], rungs)
    })
    // It's never left below a rung that it has earned.
    and every higher in 0..rung { not has_earned(rungs[higher], margin, steady) }
}

// The call uses no more than the connection has, and is only cut off if no rung fits.
spec fn is_livable(chosen: Size?, rungs: [Rung], speed: Int) -> Bool {
  match chosen {
    some(rung) => rung < rungs.size and rungs[rung].total <= speed
    none => every rung in rungs { rung.total > speed }
  }
}

spec fn has_earned(rung: Rung, margin: Percent, steady: Int) -> Bool {
  100 * steady >= (100 + margin) * rung.total
}

spec fn is_cheapest(rung: Rung, rungs: [Rung]) -> Bool {
  every other in rungs { rung.total <= other.total }
}

pub spec fn changes_in(course: [Size?]) -> Int {
  range_list(1, course.size).count(second => course[second] != course[second - 1])
}

pub spec fn is_held_down(cautious: Size?, plain: Size?) -> Bool {
  cautious is some(rung) and plain is some(higher) and higher < rung
}

// How many streams reach the person, whatever they cost.
pub spec fn streams_received(rungs: [Rung], rung: Size?) -> Int {
  at = rung else return 0
  call = rungs.get(at)?.call else return 0
  Int(call.voices.count) + call.speaker.count + call.thumbnails.count + call.screen.count
}

// What shows that a call keeps to the rules, in the replay and in a calling app

// `end` is a settling time after the last change in the first `seen` seconds, or 0 if there's none.
pub spec fn is_end_of_settling(end: Int, course: [Size?], seen: Int, settle_seconds: u8) -> Bool {
  last = end - settle_seconds
  (end == 0 or (last < seen and is_change(course, last))) and every second in 0..seen {
    if is_change(course, second) { second <= last }
  }
}

pub spec fn rung_at(thresholds: [Threshold], position: Size?) -> Size? {
  thresholds.get(try position)?.rung
}

pub proof fn thresholds_give_the_right_move(
  thresholds: [Threshold],
  rungs: [Rung],
  margin: Percent,
  speed: Int,
  steady: Int,
  current: Size?,
  next: Size?,
) {
  require are_thresholds_of(thresholds, rungs, margin)
  require is_next_position(thresholds, current, speed, steady, next)
  require thresholds.is_empty() or (current else 0) < thresholds.size

  claim is_right_move(
    rungs,
    margin,
    speed,
    steady,
    rung_at(thresholds, current),
    rung_at(thresholds, next),
  )
}

// The rules for a move leave no choice.
pub proof fn only_one_move_is_right(
  rungs: [Rung],
  margin: Percent,
  speed: Int,
  steady: Int,
  from: Size?,
  one: Size?,
  other: Size?,
) {
  require is_right_move(rungs, margin, speed, steady, from, one)
  require is_right_move(rungs, margin, speed, steady, from, other)

  claim one == other
}

// What follows from the rules

// The picture doesn't flicker: a rung that didn't fit isn't back until a whole wait has passed.
// Only the cheapest comes back sooner.
pub proof fn a_call_does_not_flap(
  rungs: [Rung],
  caution: Caution,
  speeds: [Int],
  dip: Size,
  later: Size,
) {
  require dip <= later <= dip + caution.wait_seconds and later < speeds.size

  claim if Replay(rungs, caution, speeds).cautious[later] is some(rung) {
    rungs[rung].total <= speeds[dip] or is_cheapest(rungs[rung], rungs)
  }

  if later > dip { a_call_does_not_flap(rungs, caution, speeds, dip, later - 1) }
}

// Nobody's call gets worse unless their connection does.
pub proof fn only_slowing_lowers_a_call(
  rungs: [Rung],
  caution: Caution,
  speeds: [Int],
  second: Size,
) {
  require 0 < second < speeds.size and speeds[second] >= speeds[second - 1]

  spec course = Replay(rungs, caution, speeds).cautious
  claim if course[second - 1] is some(was) { course[second] is some(rung) and rung <= was }
}

// Changes don't come in bursts: a second one within the settling time is only ever made to leave a
// rung that no longer fits, or by a call that was receiving nothing.
pub proof fn only_a_forced_change_comes_early(
  rungs: [Rung],
  caution: Caution,
  speeds: [Int],
  first: Size,
  next: Size,
) {
  require 0 < first < next < first + caution.settle_seconds and next < speeds.size

  spec course = Replay(rungs, caution, speeds).cautious
  claim if course[first] != course[first - 1] and course[next] != course[next - 1] {
    streams_received(rungs, course[next - 1]) == 0
      or (course[next - 1] is some(left) and rungs[left].total > speeds[next])
  }
}

// The settling time never adds or removes a second of dead air.
pub proof fn settling_leaves_dead_air_alone(
  plan: Plan,
  meeting: Meeting,
  settle_seconds: u8,
  speeds: [Int],
  second: Size,
) {
  require second < speeds.size

  spec rungs = rungs_for(plan, meeting)
  spec one = Replay(rungs, plan.caution, speeds).cautious
  spec other = Replay(rungs, Caution { ..plan.caution, settle_seconds }, speeds).cautious
  claim (streams_received(rungs, one[second]) == 0) == (streams_received(rungs, other[second]) == 0)

  silence_is_shared(rungs, plan.caution, settle_seconds, speeds, one, other, second + 1)
}

// Only the lowest rung that a call stops at can be silent, since silence costs nothing. So both
// calls drop to it in the same second, and then neither settles, so they leave it together.
proof fn silence_is_shared(
  rungs: [Rung],
  caution: Caution,
  settle_seconds: u8,
  speeds: [Int],
  one: [Size?],
  other: [Size?],
  seen: Size,
) {
  require rungs.size > 0 and seen <= speeds.size
  require every at, rung in rungs { streams_received(rungs, at) > 0 or rung.total == 0 }
  require is_cautious_course(one, rungs, caution, speeds)
  require is_cautious_course(other, rungs, Caution { ..caution, settle_seconds }, speeds)

  spec (a, b) = (rung_before(one, seen), rung_before(other, seen))
  claim (a is not some(at) or is_stop(rungs, at)) and (b is not some(at) or is_stop(rungs, at))
  claim a == b or (streams_received(rungs, a) > 0 and streams_received(rungs, b) > 0)

  if seen > 0 {
    silence_is_shared(rungs, caution, settle_seconds, speeds, one, other, seen - 1)
  }
}

// With a settling time of 0 or 1, every second has the usual move.
pub proof fn a_short_settling_time_puts_nothing_off(
  rungs: [Rung],
  caution: Caution,
  speeds: [Int],
) {
  require caution.settle_seconds <= 1

  spec course = Replay(rungs, caution, speeds).cautious
  claim every second, speed in speeds {
    steady = steady_speed(speeds, second, caution.wait_seconds)
    from = rung_before(course, second)
    is_right_move(rungs, caution.margin_percent, speed, steady, from, course[second])
  }
}

pub proof fn no_caution_is_the_plain_ladder(rungs: [Rung], speeds: [Int]) {
  spec caution = Caution { margin_percent: 0, wait_seconds: 0, settle_seconds: 0 }
  spec replayed = Replay(rungs, caution, speeds)
  claim replayed.cautious == replayed.plain
}
