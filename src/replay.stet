// Runs a call through a list of speeds, one for each second, and counts what happens to it.
import ./ladder { Rung, first_fit }
import ./plan { Caution }
import ./thresholds { next_position, thresholds_for }

// The rung for each second, or none while there's no call.
pub type Course = List<Size?>

pub data Tally { changes: Int, seconds_held_down: Int, seconds_cut_off: Int }

// What the ladder alone does with some speeds, and what a call that follows the thresholds does.
pub data Replay { speeds: List<Int>, plain: Course, cautious: Course }

pub fn Replay.new(rungs: [Rung], caution: Caution, speeds: [Int]) -> Replay {
  Replay {
    speeds,
    plain: plain_course(rungs, speeds),
    cautious: cautious_course(rungs, caution, speeds),
  }
}

pub fn Replay.tally(self) -> Tally { tally_of(@cautious, @plain) }

pub fn Replay.plain_tally(self) -> Tally { tally_of(@plain, @plain) }

// The ladder alone, which follows every twitch of the connection.
fn plain_course(rungs: [Rung], speeds: [Int]) -> Course {
  speeds.map(speed => first_fit(rungs, speed))
}

// A call begins on the first rung that fits, and then follows the thresholds.
fn cautious_course(rungs: [Rung], caution: Caution, speeds: [Int]) -> Course {
  claim result.size == speeds.size
  claim every second, speed in speeds { is_livable(result[second], rungs, speed) }

  thresholds = thresholds_for(rungs, caution.margin_percent)
  var course = Course(), position: Size? = 0
  for second, speed in speeds {
    var steady = speed
    for earlier in speeds[..second].last_items(caution.wait_seconds) {
      steady = min(steady, earlier)
    }

    position = next_position(thresholds, position, speed, steady)
    course.push(position.map(at => thresholds[at].rung))
  }

  course
}

// The call uses no more than the connection has, and is only cut off if no rung fits.
spec fn is_livable(chosen: Size?, rungs: [Rung], speed: Int) -> Bool {
  match chosen {
    some(rung) => rung < rungs.size and rungs[rung].total <= speed
    none => every rung in rungs { rung.total > speed }
  }
}

// A jump of several rungs is one change. So is being cut off, and so is coming back. A second is
// held down if the plain ladder would have been on a higher rung.
fn tally_of(course: [Size?], plain: [Size?]) -> Tally {
  require course.size == plain.size

  var counted = Tally { changes: 0, seconds_held_down: 0, seconds_cut_off: 0 }
  for second, rung in course {
    if second > 0 and rung != course[second - 1] { counted.changes += 1 }
    if rung != plain[second] { counted.seconds_held_down += 1 }
    if rung is none { counted.seconds_cut_off += 1 }
  }

  counted
}
