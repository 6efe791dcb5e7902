import ./fixtures { old_sample }
import ./sample

test "the sample's file has the sample's plan and thresholds" {
  expect Saved.from_json(old_sample) == Saved(sample.starting_plan)
  expect Saved(sample.starting_plan).to_json() == old_sample
}
