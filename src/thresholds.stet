// The speeds at which a live call steps down and back up, and the rule that follows them.
import ./costs { Total }
import ./findings { bands_of }
import ./ladder { Rung }
import ./plan { Percent }

// A call leaves this rung as soon as the speed is below `down_below`. It comes back up to it once
// the speed has stayed at `up_at` or more.
pub data Threshold { rung: Size, down_below: Total, up_at: Int }

// Each threshold is its rung's own total, and no call comes up to a rung that it would at once
// leave. The last is the cheapest rung of all.
pub spec fn is_safe_for(thresholds: [Threshold], rungs: [Rung]) -> Bool {
  (every each in thresholds {
    each.rung < rungs.size
      and each.down_below == rungs[each.rung].total
      and each.down_below <= each.up_at
  })
    and match thresholds.last() {
      some(lowest) => every rung in rungs { lowest.down_below <= rung.total }
      none => rungs.size == 0
    }
}

// Returns the thresholds of each rung that the ladder ever stops at, highest first. The lowest has
// no margin, since any call is better than none.
pub fn thresholds_for(rungs: [Rung], margin: Percent) -> List<Threshold> {
  claim is_safe_for(result, rungs)

  var thresholds = bands_of(rungs).map(band => Threshold {
    rung: band.rung,
    down_below: band.total,
    up_at: band.total + (band.total * margin).ceil_div(100),
  })

  if edit thresholds.last() is some(lowest) { lowest.up_at = lowest.down_below }
  thresholds
}

// Returns the position in `thresholds` that a call moves to from `current`, or none for no call.
// `steady` is the slowest that the connection has been for as long as the call has to wait.
pub fn next_position(thresholds: [Threshold], current: Size?, speed: Int, steady: Int) -> Size? {
  require steady <= speed

  claim (result is none) == every each in thresholds { each.down_below > speed }
  claim if result is some(at) {
    at < thresholds.size and (thresholds[at].down_below <= speed or thresholds[at].up_at <= speed)
  }

  first_that_fits = try thresholds.find_where(each => each.down_below <= speed)

  // A call that was cut off starts again from the bottom.
  from = current else thresholds.size - 1
  held = if from < thresholds.size and thresholds[from].down_below <= speed {
    from
  } else {
    first_that_fits
  }

  earned = thresholds.find_where(each => each.up_at <= steady) else return held
  min(held, earned)
}
