// What it is for costs and steps to stay with their levels, and the proof that adding or renaming a
// level changes no total. None of this is built.
part of level_edits

import ./costs { Costs, exact_total, is_listed }
import ./ladder { rungs_for }
import ./plan { Meeting }
import ./quality { Call, Feed }

// Wherever a detail and a rate have the names that they had, they have the costs that they had.
pub spec fn keeps_costs(before: Plan, after: Plan, place: Place) -> Bool {
  (was, now) = (before.costs.of(place.stream), after.costs.of(place.stream))
  every rate in 0..now.rates.size {
    every old_rate in 0..was.rates.size {
      if now.rates[rate] == was.rates[old_rate] {
        now.overhead[rate] == was.overhead[old_rate] and every detail in 0..now.details.size {
          every old_detail in 0..was.details.size {
            if now.details[detail] == was.details[old_detail] {
              now.media[detail][rate] == was.media[old_detail][old_rate]
            }
          }
        }
      }
    }
  }
}

// The steps are in the same order, and each names what it named.
pub spec fn are_same_steps(before: Costs, steps: [Step], after: Costs, carried: [Step]) -> Bool {
  carried.size == steps.size
    and every at, step in steps { is_same_step(before, step, after, carried[at]) }
}

spec fn is_same_step(before: Costs, step: Step, after: Costs, carried: Step) -> Bool {
  (was, now) = (before.of(step.stream), after.of(step.stream))
  carried.stream == step.stream and match (step.cut, carried.cut) {
    (:detail(from), :detail(to)) => is_same_level(was.details, from, now.details, to)
    (:rate(from), :rate(to)) => is_same_level(was.rates, from, now.rates, to)
    (:keep(from), :keep(to)) => from == to
    else => false
  }
}

spec fn is_same_level(was: [LevelName], from: Level, now: [LevelName], to: Level) -> Bool {
  from < was.size and to < now.size and was[from] == now[to]
}

// Only the place's list, its stream's costs and the steps may differ.
pub spec fn keeps_the_rest(before: Plan, after: Plan, place: Place) -> Bool {
  (was, now) = (before.costs.of(place.stream), after.costs.of(place.stream))
  (if place.side is :detail {
    now.rates == was.rates and now.overhead == was.overhead
  } else {
    now.details == was.details
  })
    and (every other: Stream {
      other == place.stream or after.costs.of(other) == before.costs.of(other)
    })
    and after.meetings == before.meetings
    and after.caution == before.caution
    and after.conditions == before.conditions
}

// The level `at` in the new list has all the costs that `source` had.
pub spec fn has_costs_of(after: Plan, at: Int, before: Plan, source: Place) -> Bool {
  (was, now) = (before.costs.of(source.stream), after.costs.of(source.stream))
  0 <= at < now.names(source.side).size
    and source.level < was.names(source.side).size
    and match source.side {
      :detail => now.media[at] == was.media[source.level]
      :rate => now.overhead[at] == was.overhead[source.level]
        and now.media.size == was.media.size
        and every detail, row in now.media { row[at] == was.media[detail][source.level] }
    }
}

spec fn is_carried(step: Step, carried: Step, place: Place, sources: [Level]) -> Bool {
  from = place.level_of(step) else return carried == step
  place.level_of(carried) is some(to)
    and to < sources.size
    and sources[to] == from
    and every earlier in 0..to { sources[earlier] != from }
}

pub proof fn renaming_changes_no_rung(
  plan: Plan,
  place: Place,
  name: LevelName,
  meeting: Meeting,
  rung: Size,
) {
  require place.level < place.list_in(plan).size and rung <= plan.steps.size

  claim if with_name(plan, place, name) returns after {
    rungs_for(after, meeting)[rung] == rungs_for(plan, meeting)[rung]
  }

  if rung > 0 {
    renaming_changes_no_rung(plan, place, name, meeting, rung - 1)
  }
}

pub proof fn adding_changes_no_total(
  plan: Plan,
  place: Place,
  name: LevelName,
  meeting: Meeting,
  rung: Size,
) {
  require place.level < place.list_in(plan).size and rung <= plan.steps.size

  claim if with_copy(plan, place, name) returns after {
    rungs_for(after, meeting)[rung].total == rungs_for(plan, meeting)[rung].total
  }

  if with_copy(plan, place, name) returns after {
    calls_move_down(plan, after, place, meeting, rung)
    cost_the_same(
      plan,
      after,
      place,
      rungs_for(plan, meeting)[rung].call,
      rungs_for(after, meeting)[rung].call,
    )
  }
}

// Where a level is once a copy of `place` has been added.
spec fn moved_down(place: Place, stream: Stream, side: Side, level: Int) -> Int {
  if stream == place.stream and side == place.side and level > place.level {
    level + 1
  } else {
    level
  }
}

spec fn is_copy_added(before: Plan, after: Plan, place: Place) -> Bool {
  (was, now) = (place.list_in(before), place.list_in(after))
  keeps_costs(before, after, place)
    and keeps_the_rest(before, after, place)
    and are_same_steps(before.costs, before.steps, after.costs, after.steps)
    and now.size == was.size + 1
    and every at, name in was { now[moved_down(place, place.stream, place.side, at)] == name }
}

spec fn has_moved_down(place: Place, was: Call, now: Call) -> Bool {
  every stream: Stream {
    now.of(stream).count == was.of(stream).count
      and now.of(stream).detail == moved_down(place, stream, :detail, was.of(stream).detail)
      and now.of(stream).rate == moved_down(place, stream, :rate, was.of(stream).rate)
  }
}

proof fn calls_move_down(before: Plan, after: Plan, place: Place, meeting: Meeting, rung: Size) {
  require is_copy_added(before, after, place) and rung <= before.steps.size

  claim has_moved_down(
    place,
    rungs_for(before, meeting)[rung].call,
    rungs_for(after, meeting)[rung].call,
  )

  if rung > 0 {
    calls_move_down(before, after, place, meeting, rung - 1)
    step_moves_down(
      before,
      after,
      place,
      before.steps[rung - 1],
      after.steps[rung - 1],
      rungs_for(before, meeting)[rung - 1].call,
      rungs_for(after, meeting)[rung - 1].call,
    )
  }
}

proof fn step_moves_down(
  before: Plan,
  after: Plan,
  place: Place,
  step: Step,
  carried: Step,
  was: Call,
  now: Call,
) {
  require is_copy_added(before, after, place) and has_moved_down(place, was, now)
  require is_same_step(before.costs, step, after.costs, carried)

  claim has_moved_down(place, step.applied_to(was), carried.applied_to(now))

  prove match (step.cut, carried.cut) {
    (:detail(from), :detail(to)) => to == moved_down(place, step.stream, :detail, from)
    (:rate(from), :rate(to)) => to == moved_down(place, step.stream, :rate, from)
    else => true
  }
}

proof fn cost_the_same(before: Plan, after: Plan, place: Place, was: Call, now: Call) {
  require is_copy_added(before, after, place) and has_moved_down(place, was, now)
  require is_listed(before.costs, was)

  claim exact_total(after.costs, now) == exact_total(before.costs, was)

  feeds_cost_the_same(before, after, place, :voices, was.voices, now.voices)
  feeds_cost_the_same(before, after, place, :speaker, was.speaker, now.speaker)
  feeds_cost_the_same(before, after, place, :thumbnails, was.thumbnails, now.thumbnails)
  feeds_cost_the_same(before, after, place, :screen, was.screen, now.screen)
}

proof fn feeds_cost_the_same(
  before: Plan,
  after: Plan,
  place: Place,
  stream: Stream,
  was: Feed,
  now: Feed,
) {
  require is_copy_added(before, after, place)
  require now.detail == moved_down(place, stream, :detail, was.detail)
  require now.rate == moved_down(place, stream, :rate, was.rate)
  require was.detail < before.costs.of(stream).details.size
    and was.rate < before.costs.of(stream).rates.size

  spec old_costs = before.costs.of(stream)
  spec new_costs = after.costs.of(stream)
  claim now.detail < new_costs.details.size
    and now.rate < new_costs.rates.size
    and new_costs.media[now.detail][now.rate] == old_costs.media[was.detail][was.rate]
    and new_costs.overhead[now.rate] == old_costs.overhead[was.rate]
}
