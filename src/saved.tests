import ./fixtures { DrawnPlan, sample_before_settling, sample_file }
import ./sample

test "any plan reads back as it was saved" (drawn: DrawnPlan) {
  plan = drawn.plan()
  read_back = Saved.from_json(Saved(plan).to_json())
  expect read_back.plan == plan and read_back.is_up_to_date()
}

test "a plan that breaks a rule is refused" {
  (was, now) = each(
    (`"Team"`, `"Lecture"`),
    (`"Team"`, `" "`),
    (`"30 fps": 1500`, `"30 fps": -1`),
    (`"thumbnails": 12`, `"thumbnails": 65536`),
    (`"settle_seconds": 0`, `"settle_seconds": 256`),
    (`"settle_seconds": 0`, `"settle_seconds": -1`),
    (`"settle_seconds": 0`, `"settle_seconds": 2.5`),
    (`"seed": 1`, `"seed": 1, "colour": 2`),
    (`"stream": "screen"`, `"stream": "chat"`),
  )
  expect Saved.from_json(sample_file.replace(was, now)) fails json.Error { .. }
}

test "the settling time is always written, and changes nothing else in the file" {
  var plan = sample.starting_plan
  plan.caution.settle_seconds = each(0, 10, 255)
  wait = `"wait_seconds": 4`
  settle = "\"settle_seconds\": {plan.caution.settle_seconds}"
  expect Saved(plan).to_json() == sample_before_settling.replace(wait, "{wait},\n      {settle}")
}

test "thresholds go out of date when a cost is edited by hand" {
  expect not Saved.from_json(sample_file.replace(`"30 fps": 1500`, `"30 fps": 1400`))
    .is_up_to_date()
}
