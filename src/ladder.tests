import ./fixtures { rungs_costing }
import ./sample

test "the sample's one-to-one call goes down as worked out by hand" {
  plan = sample.starting_plan
  expect rungs_for(plan, plan.meetings[0]).map(rung => rung.total)
    == [1636, 1636, 1636, 1636, 736, 736, 736, 736, 506, 506, 506, 236, 236, 56, 56, 42, 16]
}

test "an empty ladder has only full quality" {
  plan = Plan { ..sample.starting_plan, steps: [] }
  expect rungs_for(plan, plan.meetings[0]).map(rung => rung.total) == [1636]
}

test "a total fits a speed that's equal to it, and the higher rung wins a tie" {
  rungs = rungs_costing([900, 500, 500, 100])
  expect [900, 899, 500, 499, 100, 99].map(speed => first_fit(rungs, speed))
    == [some(0), some(1), some(1), some(3), some(3), none]
}

test "the ladder goes past a rung that costs more than the one above" {
  rungs = rungs_costing([500, 900, 100, 300])
  expect [900, 499, 100].map(speed => first_fit(rungs, speed)) == [some(0), some(2), some(2)]
}
