import ./fixtures { sample_file }
import ./sample

// The sample's file, with no spaces between its parts.
const compact_file: Text = json.parse(sample_file).json()

// Why the sample's file is refused once it's been edited.
fn refusal(was: Str, now: Str) -> Text {
  expect compact_file.contains(was)
  _ = Saved.from_json(compact_file.replace(was, now)) catch e { return "{e}" }
  "it opened"
}

const details = `"details":["720p","360p","180p"]`

test "the file has each list in order, and its costs and steps by name" {
  expect compact_file.contains(`"speaker":{` + details + `,"rates":["30 fps","15 fps","7 fps"],`)
  expect compact_file.contains(`"360p":{"30 fps":600,"15 fps":400,"7 fps":260}`)
  expect compact_file.contains(`"overhead":{"30 fps":80,"15 fps":50,"7 fps":30}`)
  expect compact_file.contains(`{"stream":"speaker","cut":{"detail":"360p"}}`)
}

test "costs and steps stay with their levels when a list is reordered by hand" {
  plan = Saved.from_json(compact_file.replace(details, `"details":["720p","180p","360p"]`)).plan
  expect plan.costs.speaker.media[1] == [200, 130, 90] and plan.steps[3].cut == :detail(2)
}

test "a list that breaks a rule is refused" {
  (names, problem) = each(
    ("", `it needs at least one detail`),
    (`"720p"," "`, `the name of the detail " " can't be blank`),
    (`"1080p60 HDR"`, `the name of the detail "1080p60 HDR" can be at most ten columns wide`),
    (`"a\nb"`, `the name of the detail "a\x0ab" can't have a control character`),
    (`"720p","360p","180p"," 360p"`, `the detail " 360p" is listed twice`),
    (`"\u00e9","e\u0301"`, "the detail \"e\u{301}\" is listed twice"),
    (
      `"a","b","c","d","e","f","g","h","i"`,
      `there's no room for the detail "i", as a list holds 8`,
    ),
  )
  expect refusal(details, "\"details\":[{names}]") == "speaker: {problem}"
  expect refusal(`"40 ms","60 ms"]`, `"40 ms","40 ms"]`)
    == `voices: the rate "40 ms" is listed twice`
}

test "a cost that's missing or left over is refused" {
  (was, now, problem) = each(
    (`"15 fps":400,`, "", `the cost of "360p" at "15 fps" is missing`),
    (`"15 fps":400,`, `"15 fps":400,"24 fps":1,`, `the cost of "360p" at "24 fps" is left over`),
    (`"15 fps":400,`, `"15 fps":400," ":1,`, `the cost of "360p" at " " is left over`),
    (`"15 fps":50,`, "", `the overhead at "15 fps" is missing`),
    (`"15 fps":50,`, `"15 fps":50,"24 fps":1,`, `the overhead at "24 fps" is left over`),
    (details, `"details":["720p","540p","360p","180p"]`, `a cost for "540p" is missing`),
    (details, `"details":["720p","180p"]`, `a cost for "360p" is left over`),
  )
  expect refusal(was, now).starts_with("speaker: {problem}")
}

test "a cost that's given twice, or isn't a cost, is refused with its stream and level" {
  message = refusal(`"15 fps":400`, each(`"15 fps":400,"15 fps":1`, `"15 fps":-1`, `"15 fps":null`))
  expect message.contains("speaker") and message.contains("360p")
}

test "a step can only name a level in its own stream's list" {
  step = `{"stream":"speaker","cut":{"detail":"360p"}}`
  name = each("480p", "270p", "15 fps", "medium", "", "1080p60 HDR")
  expect refusal(step, step.replace("360p", name))
    == "speaker: a step names \"{name}\", which isn't one of its details"
}

test "an unknown level in what's received only makes the thresholds out of date" {
  edited = each(`"detail":"480p","rate"`, `"detail":"","rate"`)
  found = Saved.from_json(compact_file.replace(`"detail":"360p","rate"`, edited))
  expect found.plan == sample.starting_plan and not found.is_up_to_date()
}

test "a detail or rate that's left out matches the first in its list" {
  expect Saved.from_json(compact_file.replace(`,"detail":"rich","rate":"20 ms"`, ""))
    .is_up_to_date()
  expect not Saved.from_json(compact_file.replace(`,"detail":"muffled"`, "")).is_up_to_date()
}

test "levels that are named high, medium and low don't make a file an old one" {
  var plan = sample.starting_plan
  for stream in Stream.all {
    plan.costs.of(stream).details = ["low", "medium", "high"]
    plan.costs.of(stream).rates = ["medium", "high", "low"]
  }

  expect Saved.from_json(Saved(plan).to_json()) == Saved(plan)
}

const readme: [u8] = embed "../README.md"

test "the file that README.md shows opens" {
  (_, rest) = readme.cut_bytes("```json\n")
  (shown, _) = (rest else panic("README.md shows no file")).cut_bytes("```")
  rungs = Saved(Saved.from_json(shown).plan).thresholds[0].rungs
  expect rungs.map(rung => rung.down_below_kbps) == [3896, 3381, 1731, 1083]
}
