// Applies a plan's ladder to one meeting.
import ./costs { Total, exact_total, is_listed, total }
import ./plan { Meeting, Plan }
import ./quality { Call, full_quality, is_no_better }

pub data Rung { call: Call, total: Total }

// Returns full quality, and then what's left after each step.
pub fn rungs_for(plan: Plan, meeting: Meeting) -> List<Rung> {
  claim result.size == plan.steps.size + 1
  claim result[0].call == full_quality(meeting.counts)
  claim every at, step in plan.steps { result[at + 1].call == step.applied_to(result[at].call) }
  claim every rung in result { is_listed(plan.costs, rung.call) }
  claim every rung in result { rung.total == exact_total(plan.costs, rung.call) }
  claim every at in 1..result.size { is_no_better(result[at].call, result[at - 1].call) }

  var call = full_quality(meeting.counts)
  var rungs: List<Rung> = [Rung { call, total: total(plan.costs, call) }]
  for step in plan.steps {
    call = step.applied_to(call)
    rungs.push(Rung { call, total: total(plan.costs, call) })
  }

  rungs
}

// Returns the rung that the ladder stops at, or none if no rung fits.
pub fn first_fit(rungs: [Rung], speed: Int) -> Size? {
  claim (result is none) == every rung in rungs { rung.total > speed }
  claim if result is some(chosen) {
    chosen < rungs.size
      and rungs[chosen].total <= speed
      and every higher in 0..chosen { rungs[higher].total > speed }
  }

  rungs.find_where(rung => rung.total <= speed)
}

// The ladder stops at this rung at some speed, as it's cheaper than all those above it.
pub spec fn is_stop(rungs: [Rung], at: Int) -> Bool {
  0 <= at < rungs.size and every higher in 0..at { rungs[at].total < rungs[higher].total }
}

// A faster connection never ends a call, or puts it on a lower rung.
pub proof fn faster_is_never_worse(rungs: [Rung], slower: Int, faster: Int) {
  require slower <= faster

  claim if first_fit(rungs, slower) is some(before) {
    first_fit(rungs, faster) is some(after) and after <= before
  }
}
