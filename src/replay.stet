// Runs a call through a list of speeds, one for each second, and counts what happens to it.
part replay_proofs

import ./ladder { Rung, first_fit }
import ./plan { Caution }
import ./quality { Stream }
import ./thresholds { Threshold, next_position, thresholds_for }

// The rung for each second, or none while there's no call.
pub type Course = List<Size?>

pub data Tally { changes: Int, seconds_held_down: Int, seconds_of_dead_air: Int }

// What the ladder alone does with some speeds, and what a call that follows the thresholds does.
pub type Replay {
  pub readonly rungs: List<Rung>,
  pub readonly speeds: List<Int>,
  pub readonly plain: Course,
  pub readonly cautious: Course,
}
  // Caution never puts a call above the plain ladder, and never costs it a second of being
  // connected.
  claim @cautious.size == @plain.size and every second, rung in @cautious {
    rung == @plain[second] or is_held_down(rung, @plain[second])
  }
  claim every rung in @cautious { rung is not some(at) or at < @rungs.size }

pub fn Replay.new(rungs: [Rung], caution: Caution, speeds: [Int]) -> Replay {
  claim result.rungs == rungs and result.speeds == speeds
  claim result.plain.size == speeds.size
  claim every second, speed in speeds { result.plain[second] == first_fit(rungs, speed) }
  claim is_cautious_course(result.cautious, rungs, caution, speeds)

  Replay {
    rungs,
    speeds,
    plain: plain_course(rungs, speeds),
    cautious: cautious_course(rungs, caution, speeds),
  }
}

pub fn Replay.tally(self) -> Tally {
  claim result.changes == changes_in(@cautious)
  claim result.seconds_held_down
    == range_list(0, @plain.size).count(second => is_held_down(@cautious[second], @plain[second]))
  claim result.seconds_of_dead_air == @cautious.count(rung => streams_received(@rungs, rung) == 0)

  tally_of(@rungs, @cautious, @plain)
}

pub fn Replay.plain_changes(self) -> Int {
  claim result == changes_in(@plain)

  count_changes(@plain)
}

// The ladder alone, which follows every twitch of the connection.
fn plain_course(rungs: [Rung], speeds: [Int]) -> Course {
  speeds.map(speed => first_fit(rungs, speed))
}

// A call begins on the first rung that fits, and then follows the thresholds, except while it
// settles.
fn cautious_course(rungs: [Rung], caution: Caution, speeds: [Int]) -> Course {
  claim is_cautious_course(result, rungs, caution, speeds)

  // Today's rules imply this. It's the harm that no change to them may do, so it stands apart.
  claim every second, speed in speeds { is_livable(result[second], rungs, speed) }

  thresholds = thresholds_for(rungs, caution.margin_percent)
  var course = Course(), call = LiveCall {}
  for second, speed in speeds {
    invariant call.position is not some(at) or at < thresholds.size or second == 0
    invariant thresholds.is_empty()
      or rung_at(thresholds, call.position) == rung_before(course, second)
    invariant is_end_of_settling(call.settled_at, course, second, caution.settle_seconds)
    invariant every done in 0..second { is_right_second(course, rungs, caution, speeds, done) }

    if not call.stays_to_settle(rungs, thresholds, second, speed) {
      steady = steady_speed(speeds, second, caution.wait_seconds)
      next = next_position(thresholds, call.position, speed, steady)
      proof thresholds_give_the_right_move(
        thresholds, rungs, caution.margin_percent, speed, steady, call.position, next,
      )
      call.move_to(next, second, caution.settle_seconds)
    }

    course.push(call.position.map(at => thresholds[at].rung))
  }

  course
}

// A call's place in its thresholds, or none while it's cut off, and the first second in which it's
// no longer settling.
data LiveCall { position: Size? = 0, settled_at: Int = 0 }

// A call that's settling keeps its rung for as long as that fits, unless it receives nothing there.
fn LiveCall.stays_to_settle(
  self,
  rungs: [Rung],
  thresholds: [Threshold],
  second: Size,
  speed: Int,
) -> Bool {
  second < @settled_at
    and @position is some(at)
    and thresholds[at].down_below <= speed
    and not is_dead_air(rungs, thresholds[at].rung)
}

// Each change starts the settling time again. Starting the call isn't a change.
fn LiveCall.move_to(edit self, next: Size?, second: Size, settle_seconds: u8) {
  if second > 0 and next != @position { @settled_at = second + settle_seconds }
  @position = next
}

// The slowest that the connection has been in this second, and in the `wait_seconds` before it.
pub fn steady_speed(speeds: [Int], second: Size, wait_seconds: u8) -> Int {
  require second < speeds.size

  spec first = max(second - wait_seconds, 0)
  claim every recent in first..=second { result <= speeds[recent] }
  claim any recent in first..=second { result == speeds[recent] }

  var steady = speeds[second]
  for earlier in speeds[..second].last_items(wait_seconds) { steady = min(steady, earlier) }
  steady
}

// A second is held down if the plain ladder would have been on a higher rung.
fn tally_of(rungs: [Rung], cautious: [Size?], plain: [Size?]) -> Tally {
  require cautious.size == plain.size

  var counted = Tally {
    changes: count_changes(cautious),
    seconds_held_down: 0,
    seconds_of_dead_air: 0,
  }

  for second, rung in cautious {
    if rung != plain[second] { counted.seconds_held_down += 1 }
    if is_dead_air(rungs, rung) { counted.seconds_of_dead_air += 1 }
  }

  counted
}

// A jump of several rungs is one change. So is being cut off, and so is coming back.
fn count_changes(course: [Size?]) -> Int {
  var changes = 0
  for second in 1..course.size {
    if course[second] != course[second - 1] { changes += 1 }
  }

  changes
}

// A total of 0 doesn't mean silence, since a stream can cost nothing.
fn is_dead_air(rungs: [Rung], rung: Size?) -> Bool {
  at = rung else return true
  Stream.all.all(stream => rungs[at].call.of(stream).count == 0)
}
