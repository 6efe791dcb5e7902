// The speeds at which a live call steps down and back up, and the rule that follows them.
import ./costs { Total }
import ./findings { bands_of }
import ./ladder { Rung, first_fit, is_stop }
import ./plan { Percent }

// A call leaves this rung as soon as the speed is below `down_below`. It comes back up to it once
// the speed has stayed at `up_at` or more.
pub data Threshold { rung: Size, down_below: Total, up_at: Int }

// Each threshold is its rung's own total, and no call comes up to a rung that it would at once
// leave. The last is the cheapest rung of all.
pub spec fn is_safe_for(thresholds: [Threshold], rungs: [Rung]) -> Bool {
  (every each in thresholds {
    each.rung < rungs.size
      and each.down_below == rungs[each.rung].total
      and each.down_below <= each.up_at
  })
    and match thresholds.last() {
      some(lowest) => every rung in rungs { lowest.down_below <= rung.total }
      none => rungs.size == 0
    }
}

// There's a threshold for each rung that the ladder ever stops at, and for no other.
pub spec fn has_the_stops_of(thresholds: [Threshold], rungs: [Rung]) -> Bool {
  (every each in thresholds { is_stop(rungs, each.rung) }) and every at in 0..rungs.size {
    if is_stop(rungs, at) {
      any each in thresholds { each.rung == at }
    }
  }
}

// Each is for a lower rung than those before it, and both of its speeds are slower.
pub spec fn is_descending(thresholds: [Threshold]) -> Bool {
  every at, lower in thresholds {
    every higher in 0..at {
      thresholds[higher].rung < lower.rung
        and thresholds[higher].down_below > lower.down_below
        and thresholds[higher].up_at > lower.up_at
    }
  }
}

// `up_at` is the slowest whole speed that's at least `margin` percent above the rung's total. The
// lowest rung has no margin.
pub spec fn has_margins(thresholds: [Threshold], margin: Percent) -> Bool {
  every at, each in thresholds {
    percent = if at == thresholds.size - 1 { 100 } else { 100 + margin }
    100 * (each.up_at - 1) < percent * each.down_below <= 100 * each.up_at
  }
}

// Only one list of thresholds meets all four.
pub spec fn are_thresholds_of(thresholds: [Threshold], rungs: [Rung], margin: Percent) -> Bool {
  is_safe_for(thresholds, rungs)
    and has_the_stops_of(thresholds, rungs)
    and is_descending(thresholds)
    and has_margins(thresholds, margin)
}

// Returns the thresholds of each rung that the ladder ever stops at, highest first. The lowest has
// no margin, since any call is better than none.
pub fn thresholds_for(rungs: [Rung], margin: Percent) -> List<Threshold> {
  claim are_thresholds_of(result, rungs, margin)

  var thresholds = bands_of(rungs).map(band => Threshold {
    rung: band.rung,
    down_below: band.total,
    up_at: band.total + (band.total * margin).ceil_div(100),
  })

  if edit thresholds.last() is some(lowest) { lowest.up_at = lowest.down_below }
  thresholds
}

// At each speed, the first threshold that's met is for the rung that the ladder stops at.
pub proof fn thresholds_agree_with_the_ladder(rungs: [Rung], margin: Percent, speed: Int) {
  claim thresholds_for(rungs, margin).first_where(each => each.down_below <= speed)?.rung
    == first_fit(rungs, speed)
}

// A call moves to a threshold that it meets. It goes down only past those that it doesn't meet, and
// up exactly as far as the steady speed has earned. One that was cut off starts from the bottom.
pub spec fn is_next_position(
  thresholds: [Threshold],
  current: Size?,
  speed: Int,
  steady: Int,
  next: Size?,
) -> Bool {
  at = next else return every each in thresholds { each.down_below > speed }
  from = current else thresholds.size - 1
  at < thresholds.size
    and thresholds[at].down_below <= speed
    and (at <= from or every higher in 0..at { thresholds[higher].down_below > speed })
    and (at >= from or thresholds[at].up_at <= steady)
    and every higher in 0..at { thresholds[higher].up_at > steady }
}

// Returns the position in `thresholds` that a call moves to from `current`, or none for no call.
// `steady` is the slowest that the connection has been for as long as the call has to wait.
pub fn next_position(thresholds: [Threshold], current: Size?, speed: Int, steady: Int) -> Size? {
  require steady <= speed

  claim (result is none) == every each in thresholds { each.down_below > speed }
  claim if result is some(at) {
    at < thresholds.size and (thresholds[at].down_below <= speed or thresholds[at].up_at <= speed)
  }

  // The replay is proved to meet these conditions.
  spec is_in_order = is_descending(thresholds)
    and every each in thresholds { each.down_below <= each.up_at }
  claim if is_in_order and (current else 0) < thresholds.size {
    is_next_position(thresholds, current, speed, steady, result)
  }

  first_that_fits = try thresholds.find_where(each => each.down_below <= speed)

  // A call that was cut off starts again from the bottom.
  from = current else thresholds.size - 1
  held = if from < thresholds.size and thresholds[from].down_below <= speed {
    from
  } else {
    first_that_fits
  }

  earned = thresholds.find_where(each => each.up_at <= steady) else return held
  min(held, earned)
}
