import ./fixtures { old_sample, sample_file }
import ./sample

test "the sample's old file has the sample's names, plan and thresholds" {
  expect Saved.from_json(old_sample) == Saved { ..Saved(sample.starting_plan), is_old: true }
}

test "a detail or rate that an old file leaves out matches high" {
  shorter =
    json.parse(old_sample).json().replace(`,"detail":"high"`, "").replace(`,"rate":"high"`, "")
  expect not shorter.contains(`"rate":"high"`) and Saved.from_json(shorter).is_up_to_date()
}

test "an old file that's damaged is refused for what's wrong with it" {
  expect Saved.from_json(old_sample.replace(`"high": 1500`, `"high": -1`)) fails json.Error {
    path: "plan.costs.speaker.media.high.high",
    ..,
  }
}

test "a null level in what's received is refused in an old file, and is left out in a new one" {
  expect Saved.from_json(
    old_sample.replace(`"detail": "high"`, `"detail": null`)
  ) fails json.Error { path: "thresholds[0].rungs[0].receives.voices.detail", .. }
  expect Saved.from_json(sample_file.replace(`"detail": "rich"`, `"detail": null`)).is_up_to_date()
}
