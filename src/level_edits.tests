import ./driver { Driver }
import ./fixtures { DrawnPlan, listed }
import ./ladder { rungs_for }
import ./saved { Saved }

type Action = add | rename | move_up | move_down | remove
type Edits = List<(Action, Place)> where it.size <= 8

// A plain model of a plan, in which each level has an id that never changes. Costs and steps use
// that id, so they can't be parted from their level.
data Model {
  lists: Map<(Stream, Side), List<Int>> = Map(),
  names: List<Text> = [],
  media: Map<(Int, Int), Int> = Map(),
  overhead: Map<Int, Int> = Map(),
  steps: List<(Step, Int?)> = [],
}

fn Model.new(plan: Plan) -> Model {
  var model = Model {}
  for stream in Stream.all {
    costs = plan.costs.of(stream)
    for side in Side.all {
      model.lists[(stream, side)] = costs.names(side).map(name => model.new_id(name))
    }

    for column, rate in model.list(stream, :rate) {
      model.overhead[rate] = costs.overhead[column]
      for row, detail in model.list(stream, :detail) {
        model.media[(detail, rate)] = costs.media[row][column]
      }
    }
  }

  model.steps = plan.steps.map(
    step => (
      step,
      match step.cut {
        :detail(level) => some(model.list(step.stream, :detail)[level])
        :rate(level) => some(model.list(step.stream, :rate)[level])
        :keep(_) => none
      },
    )
  )

  model
}

fn Model.new_id(edit self, name: Str) -> Int {
  @names.push(name)
  @names.size - 1
}

fn Model.list(self, stream: Stream, side: Side) -> List<Int> {
  @lists.get((stream, side)) else panic("every stream has both lists")
}

fn Model.apply(edit self, action: Action, place: Place, name: Str) {
  var list = @list(place.stream, place.side)
  at = Int(place.level)
  id = list[at]
  match action {
    :add => if list.size < 8 {
      added = @new_id(name)
      list.insert(at + 1, added)
      if @overhead.get(id) is some(cost) { @overhead[added] = cost }
      for (detail, rate), cost in copy @media {
        if detail == id { @media[(added, rate)] = cost }
        if rate == id { @media[(detail, added)] = cost }
      }
    }
    :rename => @names[id] = name
    :move_up => if at > 0 { list.swap(at, at - 1) }
    :move_down => if at + 1 < list.size { list.swap(at, at + 1) }
    :remove => if list.size > 1 {
      _ = list.remove(at)
      @steps.retain(step => step.1 != id)
    }
  }

  @lists[(place.stream, place.side)] = list
}

// The lists, costs and steps, all by name.
fn Model.told(self) -> List<Text> {
  var lines = List<Text>()
  for stream in Stream.all {
    for rate in @list(stream, :rate) {
      lines.push("{stream.name} overhead {@names[rate]} {@overhead[rate]}")
      for detail in @list(stream, :detail) {
        lines.push("{stream.name} {@names[detail]} {@names[rate]} {@media[(detail, rate)]}")
      }
    }
  }

  lines + @steps.map(((step, id)) => match (step.cut, id) {
    (:detail(_), some(level)) => "{step.stream.name} detail {@names[level]}"
    (:rate(_), some(level)) => "{step.stream.name} rate {@names[level]}"
    else => "{step}"
  })
}

table key_for(action: Action, side: Side) -> Str {
  :add       | :detail => "a"
  :add       | :rate   => "A"
  :rename    | :detail => "r"
  :rename    | :rate   => "R"
  :move_up   | :detail => "K"
  :move_up   | :rate   => "H"
  :move_down | :detail => "J"
  :move_down | :rate   => "L"
  :remove    | :detail => "x"
  :remove    | :rate   => "X"
}

fn totals(plan: Plan) -> List<List<Int>> {
  plan.meetings.map(meeting => rungs_for(plan, meeting).map(rung => Int(rung.total)))
}

test "steps and costs stay with their levels, whatever the keys do to the lists" (
  drawn: DrawnPlan,
  edits: Edits,
) {
  var driver = Driver.new(drawn.plan()), model = Model(drawn.plan())
  for number, (action, anywhere) in edits {
    before = driver.app.plan
    place = Place {
      ..anywhere,
      level: listed(before, anywhere.stream, anywhere.side, anywhere.level),
    }

    first_row =
      Stream.all[..Int(place.stream)].sum(stream => before.costs.of(stream).details.size + 1)
    (driver.app.cost_mark.row, driver.app.cost_mark.column) = if place.side is :detail {
      (first_row + place.level, 0)
    } else {
      (first_row, place.level)
    }

    _ = driver.press("2" + key_for(action, place.side))
    name = "new {number}"
    if driver.app.dialog is not none {
      _ = driver.press(if action is :remove { "y" } else { "{name}\r" })
    }

    model.apply(action, place, name)

    after = driver.app.plan
    expect Model(after).told() == model.told()
    if action is :add | :rename { expect totals(after) == totals(before) }

    var undone = copy driver.app
    undone.undo()
    expect after == before or undone.plan == before
  }

  expect Saved.from_json(Saved(driver.app.plan).to_json()).plan == driver.app.plan
}
