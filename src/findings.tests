import ./fixtures { rungs_costing }
import ./ladder { rungs_for }
import ./plan { Plan }
import ./sample

fn effects(plan: Plan, meeting: Size) -> List<Effect> {
  rungs = rungs_for(plan, plan.meetings[meeting])
  List.filled_by(plan.steps.size, at => effect_of(plan.steps[at], rungs[at], rungs[at + 1]))
}

test "a rung has no band unless it's cheaper than all those above it" {
  expect bands_of(rungs_costing([900, 900, 500, 800, 600, 100])) == [
    Band { rung: 0, total: 900, ceiling: none },
    Band { rung: 2, total: 500, ceiling: 900 },
    Band { rung: 5, total: 100, ceiling: 500 },
  ]
}

test "the bands agree with trying every speed" (totals: List<u8>) {
  rungs = rungs_costing(totals.map(total => Total(total)))
  bands = bands_of(rungs)
  var worst = Map<Size, Int>()
  for speed in 0..=256 {
    chosen = first_fit(rungs, speed)
    expect bands.first_where(band => band.has(speed))?.rung == chosen
    if chosen is some(rung) and rung > 0 { worst[rung] = speed - totals[rung] }
  }

  for band in bands { expect band.worst_waste() == worst.get(band.rung) }
}

test "a step that does nothing says why" {
  one_to_one = effects(sample.starting_plan, 0)
  team = effects(sample.starting_plan, 1)
  expect team[0] == :saves(6 * 150) and one_to_one[0] == :no_stream
  expect team[4] == :already_lower
}

test "a step can lower quality and save nothing, or cost more" {
  var plan = sample.starting_plan
  plan.costs.speaker.media[1][0] = 1500
  expect effects(plan, 0)[3] == :saves_nothing
  plan.costs.speaker.media[1][0] = 1507
  expect effects(plan, 0)[3] == :costs_more(7)
}

// The speaker is in every meeting, and thumbnails are in two.
test "a step is useless only if it saves nothing in every meeting" {
  var plan = sample.starting_plan
  plan.steps = [
    Step { stream: :thumbnails, cut: :rate(2) },
    Step { stream: :thumbnails, cut: :rate(1) },
    Step { stream: :speaker, cut: :rate(2) },
    Step { stream: :speaker, cut: :detail(2) },
  ]
  plan.costs.speaker.media[2][2] = 651
  expect useless_steps(plan) == [false, true, false, true]
}

test "of two steps that cover for each other, either is useless until the other is removed" {
  smaller = Step { stream: :speaker, cut: :detail(1) }
  var plan = sample.starting_plan
  plan.steps = [smaller, smaller, Step { stream: :speaker, cut: :rate(1) }]
  plan.costs.speaker.media[1][0] = 1500
  expect useless_steps(plan) == [true, true, false]
  _ = plan.steps.remove(0)
  expect useless_steps(plan) == [false, false]
}
