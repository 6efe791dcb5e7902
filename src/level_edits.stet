// Changes to a stream's lists of levels. Costs and steps refer to a level by its place in its list,
// so each change carries them along.
part level_edit_proofs

import ./costs { StreamCosts }
import ./levels { Level, LevelName, LevelNames, Side }
import ./plan { Plan }
import ./quality { Step, Stream }

// One of a plan's levels.
pub data Place { stream: Stream, side: Side, level: Level }

// The names of all the levels in this one's list.
pub fn Place.list_in(self, plan: Plan) -> read LevelNames { plan.costs.of(@stream).names(@side) }

pub fn Place.name_in(self, plan: Plan) -> read LevelName { @list_in(plan)[@level] }

// Adds a copy just below the level.
pub fn with_copy(plan: Plan, place: Place, name: LevelName) -> Plan {
  require place.level < place.list_in(plan).size

  spec was = place.list_in(plan)
  claim place.list_in(result) == was[..place.level + 1] + [name] + was[place.level + 1..]
  claim has_costs_of(result, Int(place.level) + 1, plan, place)
  claim keeps_costs(plan, result, place) and keeps_the_rest(plan, result, place)
  claim are_same_steps(plan.costs, plan.steps, result.costs, result.steps)

  var names: List<LevelName> = place.list_in(plan), sources = first_levels(names.size)
  names.insert(place.level + 1, name)
  sources.insert(place.level + 1, place.level)
  rearranged(plan, place, names, sources)
}

pub fn with_name(plan: Plan, place: Place, name: LevelName) -> Plan {
  require place.level < place.list_in(plan).size

  spec was = place.list_in(plan)
  claim place.list_in(result) == was[..place.level] + [name] + was[place.level + 1..]
  claim result.costs.of(place.stream).media == plan.costs.of(place.stream).media
    and result.costs.of(place.stream).overhead == plan.costs.of(place.stream).overhead
  claim result.steps == plan.steps and keeps_the_rest(plan, result, place)

  var names: List<LevelName> = place.list_in(plan)
  names[place.level] = name
  rearranged(plan, place, names, first_levels(names.size))
}

// Swaps the level with another in its list.
pub fn with_swap(plan: Plan, place: Place, other: Level) -> Plan {
  require place.level < place.list_in(plan).size and other < place.list_in(plan).size

  spec was = place.list_in(plan)
  claim place.list_in(result).size == was.size and every at, name in place.list_in(result) {
    name == was[if at == other { place.level } else if at == place.level { other } else { at }]
  }

  claim keeps_costs(plan, result, place) and keeps_the_rest(plan, result, place)
  claim are_same_steps(plan.costs, plan.steps, result.costs, result.steps)

  var names: List<LevelName> = place.list_in(plan), sources = first_levels(names.size)
  names.swap(place.level, other)
  sources.swap(place.level, other)
  rearranged(plan, place, names, sources)
}

// Removes the level, and the steps that name it.
pub fn without_level(plan: Plan, place: Place) -> Plan {
  require place.level < place.list_in(plan).size

  spec was = place.list_in(plan)
  claim place.list_in(result) == was[..place.level] + was[place.level + 1..]
  claim keeps_costs(plan, result, place) and keeps_the_rest(plan, result, place)
  claim are_same_steps(plan.costs, other_steps(plan, place), result.costs, result.steps)
  claim result.steps.size == plan.steps.size - steps_naming(plan, place)

  var names: List<LevelName> = place.list_in(plan), sources = first_levels(names.size)
  _ = names.remove(place.level)
  _ = sources.remove(place.level)
  rearranged(Plan { ..copy plan, steps: other_steps(plan, place) }, place, names, sources)
}

pub fn steps_naming(plan: Plan, place: Place) -> Size {
  plan.steps.count(step => place.is_named_by(step))
}

fn other_steps(plan: Plan, place: Place) -> List<Step> {
  plan.steps.filter(step => not place.is_named_by(step))
}

fn Place.is_named_by(self, step: Step) -> Bool {
  claim result
    == (step == Step {
      stream: @stream,
      cut: if @side is :detail { :detail(@level) } else { :rate(@level) },
    })

  @level_of(step) == @level
}

// The level that a step names, if it's in this place's list.
fn Place.level_of(self, step: Step) -> Level? {
  if step.stream != @stream { return none }
  match (step.cut, @side) {
    (:detail(level), :detail) | (:rate(level), :rate) => level
    else => none
  }
}

fn first_levels(count: Size) -> List<Level> { List.filled_by(count, at => Level(at)) }

// Replaces the list that `place` is in. Each new level has the costs of its source in the old list,
// and a step goes to the first level that has its own as a source.
fn rearranged(plan: Plan, place: Place, names: LevelNames, sources: [Level]) -> Plan {
  claim place.list_in(result) == names and keeps_the_rest(plan, result, place)
  claim sources.size == names.size
  claim every at, level in sources { has_costs_of(result, at, plan, Place { ..place, level }) }
  claim result.steps.size == plan.steps.size
  claim every at, step in plan.steps { is_carried(step, result.steps[at], place, sources) }

  var costs = copy plan.costs
  costs.of(place.stream) = rearranged_costs(plan.costs.of(place.stream), place.side, names, sources)
  Plan { ..copy plan, costs, steps: plan.steps.map(step => rearranged_step(step, place, sources)) }
}

fn rearranged_costs(
  costs: StreamCosts,
  side: Side,
  names: LevelNames,
  sources: [Level],
) -> StreamCosts {
  match side {
    :detail => StreamCosts {
      ..copy costs,
      details: names,
      media: sources.map(source => costs.media[source]),
    }
    :rate => StreamCosts {
      ..copy costs,
      rates: names,
      media: costs.media.map(row => sources.map(source => row[source])),
      overhead: sources.map(source => costs.overhead[source]),
    }
  }
}

fn rearranged_step(step: Step, place: Place, sources: [Level]) -> Step {
  claim is_carried(step, result, place, sources)

  was = place.level_of(step) else return step
  level = Level(sources.find(was) else panic("a level's steps are removed before it is"))
  Step { ..step, cut: if place.side is :detail { :detail(level) } else { :rate(level) } }
}
