// Changes to a stream's lists of levels. Costs and steps refer to a level by its place in its list,
// so each change carries them along.
import ./costs { StreamCosts }
import ./levels { Level, LevelName, LevelNames, Side }
import ./plan { Plan }
import ./quality { Cut, Step, Stream }

// One of a plan's levels.
pub data Place { stream: Stream, side: Side, level: Level }

// The names of all the levels in this one's list.
pub fn Place.list_in(self, plan: Plan) -> read LevelNames { plan.costs.of(@stream).names(@side) }

pub fn Place.name_in(self, plan: Plan) -> read LevelName { @list_in(plan)[@level] }

// Adds a copy just below the level.
pub fn with_copy(plan: Plan, place: Place, name: LevelName) -> Plan {
  var names: List<LevelName> = place.list_in(plan), sources = first_levels(names.size)
  names.insert(place.level + 1, name)
  sources.insert(place.level + 1, place.level)
  rearranged(plan, place, names, sources)
}

pub fn with_name(plan: Plan, place: Place, name: LevelName) -> Plan {
  var names: List<LevelName> = place.list_in(plan)
  names[place.level] = name
  rearranged(plan, place, names, first_levels(names.size))
}

// Swaps the level with another in its list.
pub fn with_swap(plan: Plan, place: Place, other: Level) -> Plan {
  var names: List<LevelName> = place.list_in(plan), sources = first_levels(names.size)
  names.swap(place.level, other)
  sources.swap(place.level, other)
  rearranged(plan, place, names, sources)
}

// Removes the level, and the steps that name it.
pub fn without_level(plan: Plan, place: Place) -> Plan {
  var names: List<LevelName> = place.list_in(plan), sources = first_levels(names.size)
  _ = names.remove(place.level)
  _ = sources.remove(place.level)
  rearranged(plan, place, names, sources)
}

pub fn steps_naming(plan: Plan, place: Place) -> Size {
  plan.steps.count(
    step => step == Step { stream: place.stream, cut: cut_to(place.side, place.level) }
  )
}

fn cut_to(side: Side, level: Level) -> Cut {
  match side {
    :detail => :detail(level)
    :rate => :rate(level)
  }
}

fn first_levels(count: Size) -> List<Level> { List.filled_by(count, at => Level(at)) }

// Replaces the list that `place` is in. Each new level has the costs of its source in the old list.
// A step goes to the first level that has its own as a source, and is dropped if there's none.
fn rearranged(plan: Plan, place: Place, names: LevelNames, sources: [Level]) -> Plan {
  var costs = copy plan.costs
  costs.of(place.stream) = rearranged_costs(plan.costs.of(place.stream), place.side, names, sources)
  Plan {
    ..copy plan,
    costs,
    steps: plan.steps.filter_map(step => rearranged_step(step, place, sources)),
  }
}

fn rearranged_costs(
  costs: StreamCosts,
  side: Side,
  names: LevelNames,
  sources: [Level],
) -> StreamCosts {
  match side {
    :detail => StreamCosts {
      ..copy costs,
      details: names,
      media: sources.map(source => costs.media[source]),
    }
    :rate => StreamCosts {
      ..copy costs,
      rates: names,
      media: costs.media.map(row => sources.map(source => row[source])),
      overhead: sources.map(source => costs.overhead[source]),
    }
  }
}

fn rearranged_step(step: Step, place: Place, sources: [Level]) -> Step? {
  if step.stream != place.stream { return step }
  match (step.cut, place.side) {
    (:detail(level), :detail) => Step { ..step, cut: :detail(Level(try sources.find(level))) }
    (:rate(level), :rate) => Step { ..step, cut: :rate(Level(try sources.find(level))) }
    else => step
  }
}
