// What a ladder does well and badly in one meeting: the speeds that each rung serves, the capacity
// that it leaves unused, and what each step accomplishes.
import ./costs { Total, exact_total, is_listed, total }
import ./ladder { Rung, first_fit, is_stop, rungs_for }
import ./plan { Meeting, Plan }
import ./quality { Call, Step, is_within }

// The speeds at which the ladder stops at one rung: from its total up to, but not including,
// `ceiling`. Full quality has no ceiling.
pub data Band { rung: Size, total: Total, ceiling: Total? }

pub fn Band.has(self, speed: Int) -> Bool {
  @total <= speed and (@ceiling is not some(ceiling) or speed < ceiling)
}

// The most capacity that's left unused while something is being given up.
pub fn Band.worst_waste(self) -> Int? { (try @ceiling) - 1 - @total }

// Returns a band for each rung that the ladder ever stops at, fastest first. It never stops at a
// rung that costs at least as much as one above it.
pub fn bands_of(rungs: [Rung]) -> List<Band> {
  claim result.is_empty() == rungs.is_empty()
  claim every band in result { is_band_of(band, rungs) }
  claim every at in 0..rungs.size {
    if is_stop(rungs, at) {
      any band in result { band.rung == at }
    }
  }

  claim every at, band in result {
    every faster in 0..at { result[faster].rung < band.rung }
  }

  // The bands leave no gap, from any speed down to the cheapest rung's total.
  claim is_unbroken(result)
  claim if result.last() is some(slowest) {
    every rung in rungs { slowest.total <= rung.total }
  }

  var bands = List<Band>()
  for at, rung in rungs {
    ceiling = bands.last()?.total
    if ceiling is some(cheapest) and rung.total >= cheapest { continue }
    bands.push(Band { rung: at, total: rung.total, ceiling })
  }

  bands
}

pub spec fn is_band_of(band: Band, rungs: [Rung]) -> Bool {
  band.rung < rungs.size and band.total == rungs[band.rung].total and match band.ceiling {
    some(ceiling) => band.rung > 0
      and band.total < ceiling
      and every higher in 0..band.rung { ceiling <= rungs[higher].total }
    none => band.rung == 0
  }
}

pub spec fn is_unbroken(bands: [Band]) -> Bool {
  (bands.size == 0 or bands[0].ceiling is none)
    and every at in 1..bands.size { bands[at].ceiling == some(bands[at - 1].total) }
}

// At every speed in a band, the ladder stops at that band's rung.
pub proof fn bands_agree_with_the_ladder(rungs: [Rung], speed: Int) {
  claim every band in bands_of(rungs) {
    if band.has(speed) { first_fit(rungs, speed) == some(band.rung) }
  }
}

// Each speed that has a call is in a band.
pub proof fn every_call_has_a_band(rungs: [Rung], speed: Int) {
  claim if first_fit(rungs, speed) is some(rung) {
    any band in bands_of(rungs) { band.rung == rung and band.has(speed) }
  }
}

// The capacity that's left unused at this speed while something is being given up. What's left at
// full quality is spare, and with no call nothing is counted.
pub fn waste_at(rungs: [Rung], speed: Int) -> Size {
  claim match first_fit(rungs, speed) {
    none | some(0) => result == 0
    some(rung) => rungs[rung].total + result == speed
  }

  if first_fit(rungs, speed) is some(rung) and rung > 0 { speed - rungs[rung].total } else { 0 }
}

// A band's worst waste is what's wasted at its fastest speed, and none of its speeds wastes more.
pub proof fn worst_waste_is_reached(rungs: [Rung], speed: Int) {
  claim every band in bands_of(rungs) {
    match band.worst_waste() {
      some(worst) => band.has(band.total + worst)
        and waste_at(rungs, band.total + worst) == worst
        and (if band.has(speed) { waste_at(rungs, speed) <= worst })
      none => band.rung == 0
    }
  }
}

// The most that's wasted at any speed, or none if the ladder never stops below full quality.
pub fn most_waste(rungs: [Rung]) -> Int? {
  claim (result is none) == every rung in rungs { rung.total >= rungs[0].total }
  claim every speed: Int { waste_at(rungs, speed) <= (result else 0) }
  claim if result is some(most) {
    any speed: Int { waste_at(rungs, speed) == most }
  }

  most = bands_of(rungs).filter_map(band => band.worst_waste()).max()
  prove every speed: Int { waste_at(rungs, speed) <= (most else 0) } by {
    every_call_has_a_band(rungs, speed)
    worst_waste_is_reached(rungs, speed)
  }

  most
}

// The slowest speed that gets more than this one does, or none if this one gets full quality.
pub fn speed_for_better(rungs: [Rung], speed: Int) -> Total? {
  spec higher = rungs[..first_fit(rungs, speed) else rungs.size]
  claim (result is none) == higher.is_empty()
  claim if result is some(needed) {
    needed > speed
      and (any rung in higher { rung.total == needed })
      and every between in speed..needed { first_fit(rungs, between) == first_fit(rungs, speed) }
  }

  rungs[..first_fit(rungs, speed) else rungs.size].min_by(rung => rung.total)?.total
}

pub type Effect =
  | saves(Total)
  | no_stream      // The meeting doesn't have the stream, or an earlier step dropped it.
  | already_lower  // The stream is already at or below what the step asks for.
  | saves_nothing  // Quality falls, and the total stays the same.
  | costs_more(Total)

// What a step accomplishes, given the rungs on either side of it.
pub fn effect_of(step: Step, above: Rung, below: Rung) -> Effect {
  claim (result is :saves(_)) == (below.total < above.total)
  claim if result is :saves(saving) { saving == above.total - below.total }
  claim (result is :costs_more(_)) == (below.total > above.total)
  claim if result is :costs_more(extra) { extra == below.total - above.total }

  if below.total < above.total { return :saves(above.total - below.total) }
  if below.total > above.total { return :costs_more(below.total - above.total) }
  if below.call != above.call { return :saves_nothing }
  if above.call.of(step.stream).count == 0 { :no_stream } else { :already_lower }
}

// The reason that's given for a step is true. No two of these can both hold, so it's the only one
// that could have been given.
pub proof fn reasons_are_true(plan: Plan, meeting: Meeting, at: Size) {
  require at < plan.steps.size

  spec step = plan.steps[at]
  spec above = rungs_for(plan, meeting)[at]
  spec below = rungs_for(plan, meeting)[at + 1]
  spec before = above.call.of(step.stream)
  spec lowers_quality = before.count > 0
    and not is_within(before, step.cut)
    and is_within(below.call.of(step.stream), step.cut)

  claim match effect_of(step, above, below) {
    :no_stream => before.count == 0 and below == above
    :already_lower => before.count > 0 and is_within(before, step.cut) and below == above
    :saves(_) => lowers_quality and below.total < above.total
    :saves_nothing => lowers_quality and below.total == above.total
    :costs_more(_) => lowers_quality and below.total > above.total
  }
}

// This rung's total would be `kbps` higher without some step.
pub data Saving { rung: Size, kbps: Total }

// Returns the first rung where step `at` saves something. That's its own, or else a lower one whose
// total would rise if the step were removed.
pub fn first_saving(plan: Plan, rungs: [Rung], at: Size) -> Saving? {
  proved require is_ladder_of(rungs, plan) and at < plan.steps.size

  claim (result is none) == never_saves(plan, rungs, at)
  claim every rung in at + 1..(result?.rung else rungs.size) {
    saved_at(plan, rungs, at, rung) <= 0
  }

  claim if result is some(found) {
    at < found.rung < rungs.size and 0 < found.kbps == saved_at(plan, rungs, at, found.rung)
  }

  var without = rungs[at].call
  for rung in at + 1..rungs.size {
    invariant without == call_without(plan, rungs[at].call, at, rung - 1)
    invariant every done in at + 1..rung { saved_at(plan, rungs, at, done) <= 0 }

    if rung > at + 1 { without = plan.steps[rung - 1].applied_to(without) }

    // From here down the step makes no difference. Stopping keeps a long ladder quick to draw.
    if without == rungs[rung].call {
      proof no_difference_lasts(plan, rungs, at, rung)
      return none
    }

    kbps = total(plan.costs, without) - rungs[rung].total
    if kbps > 0 { return Saving { rung, kbps } }
  }

  none
}

// Each rung follows from the one above it, and has its call's total.
pub spec fn is_ladder_of(rungs: [Rung], plan: Plan) -> Bool {
  rungs.size == plan.steps.size + 1
    and (every at, step in plan.steps { rungs[at + 1].call == step.applied_to(rungs[at].call) })
    and every rung in rungs {
      is_listed(plan.costs, rung.call) and rung.total == exact_total(plan.costs, rung.call)
    }
}

// How much higher a rung's total would be without step `at`. Its own rung would be the one above.
pub spec fn saved_at(plan: Plan, rungs: [Rung], at: Int, rung: Int) -> Int {
  if not 0 <= at < rung < rungs.size { return 0 }
  exact_total(plan.costs, call_without(plan, rungs[at].call, at, rung)) - rungs[rung].total
}

// The call at a rung if step `at` is skipped, given the call `above` that step.
spec fn call_without(plan: Plan, above: Call, at: Int, rung: Int) -> Call {
  decreases rung - at

  if rung <= at + 1 { return above }
  step = plan.steps.get(rung - 1) else return above
  step.applied_to(call_without(plan, above, at, rung - 1))
}

proof fn no_difference_lasts(plan: Plan, rungs: [Rung], at: Size, from: Size) {
  require is_ladder_of(rungs, plan) and at < from < rungs.size
  require call_without(plan, rungs[at].call, at, from) == rungs[from].call
  decreases rungs.size - from

  claim every rung in from..rungs.size { saved_at(plan, rungs, at, rung) == 0 }

  if from + 1 < rungs.size { no_difference_lasts(plan, rungs, at, from + 1) }
}

// Returns, for each step, whether it saves nothing in any meeting, on its own rung or lower down.
pub fn useless_steps(plan: Plan) -> List<Bool> {
  claim result.size == plan.steps.size
  claim every at in 0..plan.steps.size {
    result[at] == every meeting in plan.meetings { never_saves(plan, rungs_for(plan, meeting), at) }
  }

  ladders = plan.meetings.map(meeting => rungs_for(plan, meeting))
  List.filled_by(plan.steps.size, at => ladders.all(rungs => first_saving(plan, rungs, at) is none))
}

// The step's own rung costs no less than the one above, and no lower one would rise without it.
pub spec fn never_saves(plan: Plan, rungs: [Rung], at: Int) -> Bool {
  0 <= at < rungs.size - 1
    and rungs[at + 1].total >= rungs[at].total
    and every lower in at + 2..rungs.size { saved_at(plan, rungs, at, lower) <= 0 }
}

// The plan once that step has been removed. Each rung below it has moved up by one.
spec fn without_step(plan: Plan, at: Int) -> Plan {
  if not 0 <= at < plan.steps.size { return plan }
  Plan { ..plan, steps: plan.steps[..at] + plan.steps[at + 1..] }
}

// What `saved_at` says is what happens when the step is really removed.
pub proof fn removal_is_as_foreseen(plan: Plan, meeting: Meeting, at: Size, rung: Size) {
  require at < plan.steps.size and rung < plan.steps.size

  spec rungs = rungs_for(plan, meeting)
  spec now = rungs_for(without_step(plan, at), meeting)[rung]
  claim if rung <= at {
    now == rungs[rung]
  } else {
    now.call == call_without(plan, rungs[at].call, at, rung + 1)
      and now.total == rungs[rung + 1].total + saved_at(plan, rungs, at, rung + 1)
  }

  if rung > 0 { removal_is_as_foreseen(plan, meeting, at, rung - 1) }
}

// An engineer who removes a step that's marked useless makes no rung dearer, above it or below.
pub proof fn removing_a_useless_step_is_safe(plan: Plan, meeting: Meeting, at: Size, rung: Size) {
  require plan.meetings.has(meeting) and at < plan.steps.size and rung < plan.steps.size

  spec was = if rung <= at { rung } else { rung + 1 }
  claim if useless_steps(plan)[at] {
    rungs_for(without_step(plan, at), meeting)[rung].total <= rungs_for(plan, meeting)[was].total
  }

  removal_is_as_foreseen(plan, meeting, at, rung)
}
