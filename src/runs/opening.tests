// Opening a file: those that are refused, those whose thresholds are out of date, and older ones.
import server/scenarios { read_file, write_file }
import ../driver { down, escape }
import ../fixtures {
  old_sample, sample_before_settling, sample_file, sample_file_without_thresholds, squeezed,
}
import ../main { on_a_machine }
import ../sample
import ../saved { Saved }
import ./program {
  ctrl_c, expect_refusal, press, quit_with, saved_plan, saved_speaker, screen, start, start_with,
}

// Changes the first place in the file's thresholds that has this text.
fn with_thresholds_edited(contents: Str, was: Str, now: Str) -> Text {
  (plan, thresholds) = contents.cut_text(`"thresholds"`)
  (before, after) = (thresholds else panic("there are no thresholds")).cut_text(was)
  "{plan}\"thresholds\"{before}{now}{after else panic("the thresholds have no {was}")}"
}

test "a file that isn't a plan is refused, and left alone" with scenarios {
  on_a_machine(() => { expect_refusal(each("", "shopping list", `{"plan": {}}`)) })
}

test "thresholds of the wrong shape are refused, as is a wrong count in the plan" with scenarios {
  on_a_machine(() => {
    good = each(sample_file, old_sample)
    contents = each(
      with_thresholds_edited(good, `"down_below_kbps": 1636`, `"down_below_kbps": 1.5`),
      with_thresholds_edited(good, `"up_at_kbps": 1882,`, ""),
      with_thresholds_edited(good, `"rung": 0`, `"rung": 0, "note": ""`),
      good.replace(`"thumbnails": 12`, `"thumbnails": -1`),
    )
    expect_refusal(contents)
  })
}

test "the refusal of an unknown stream, or a rung of 0.0, says where it is" with scenarios {
  on_a_machine(() => {
    (was, now) =
      each((`"voices": {`, `"chat": {"count": 1}, "voices": {`), (`"rung": 0`, `"rung": 0.0`))
    expect_refusal(
      with_thresholds_edited(each(sample_file, old_sample), was, now),
      "thresholds[0].rungs[0]",
    )
  })
}

test "thresholds that don't match their plan are pointed out" with scenarios {
  on_a_machine(() => {
    program = start_with(sample_file_without_thresholds())
    press(program, "", "don't match")
    press(program, "s", "Saved")
    expect read_file("plan.json") == sample_file
  })
}

test "a wrong number in the thresholds gets a notice, and a save mends it" with scenarios {
  on_a_machine(() => {
    speaker = "\"speaker\": \{\n              \"count\": "
    (was, now) = each(
      (`"down_below_kbps": 1636`, `"down_below_kbps": -1`),
      (`"rung": 0`, `"rung": -1`),
      ("{speaker}1", "{speaker}-1"),
      ("{speaker}1", "{speaker}70000"),
    )
    program = start_with(with_thresholds_edited(sample_file, was, now))
    press(program, "", "The file's thresholds don't match its plan.")
    press(program, "q", "Save your changes?")
    press(program, escape, "unsaved")
    press(program, "s", "Saved")
    expect read_file("plan.json") == sample_file
  })
}

test "out-of-date thresholds are unsaved until a save, whatever is undone" with scenarios {
  on_a_machine(() => {
    var by_hand = Saved(sample.starting_plan)
    by_hand.plan.costs.speaker.media[0][0] = 2500
    first = start_with(by_hand.to_json())
    press(first, "", "don't match")
    press(first, down, "unsaved")
    press(first, "J", "1 Thumbnails to 7 fps")
    press(first, "u", "1 Thumbnails to 180p")
    press(first, "", "unsaved")
    press(first, each("q", ctrl_c), "Save your changes?")
    quit_with(first, "s")
    expect read_file("plan.json") == Saved(by_hand.plan).to_json()

    second = start()
    expect not screen(second).contains("don't match") and not screen(second).contains("unsaved")
    quit_with(second, "q")
  })
}

test "an old file opens unsaved with a notice, and only a save rewrites it" with scenarios {
  on_a_machine(() => {
    first = start_with(old_sample)
    press(first, "", "The next save writes the levels' names in place of high, medium and low.")
    expect screen(first).contains("unsaved") and not screen(first).contains("out of date")
    press(first, "7", "Speaker to 360p")
    expect screen(first).contains("unsaved")
    press(first, "q", "Save your changes?")
    quit_with(first, "d")
    expect read_file("plan.json") == old_sample

    second = start()
    press(second, "s", "Saved")
    quit_with(second, "q")
    expect saved_speaker(rung: 8) == (506, 582, `{"count":1,"detail":"360p","rate":"15 fps"}`)

    third = start()
    expect not screen(third).contains("next save") and not screen(third).contains("unsaved")
    quit_with(third, "q")
  })
}

test "an old file's notice also says if its thresholds were out of date" with scenarios {
  on_a_machine(() => {
    program = start_with(old_sample.replace(`"high": 1500`, `"high": 1400`))
    press(program, "", "The plan is unsaved until then. The thresholds are out of date too.")
    expect screen(program).contains("in place of high, medium and low")
  })
}

test "an old file that's written by hand opens with its own steps, and both notices"
    with scenarios {
  on_a_machine(() => {
    (plan, _) = old_sample.cut_text(",\n  \"thresholds\"")
    program = start_with(plan.replace(`"keep": 4`, `"keep": 3`) + "}")
    press(program, "", "The thresholds are out of date too.")
    expect screen(program).contains("in place of high, medium and low")
    expect squeezed(screen(program)).contains("7 Thumbnails at most 3 = 736 935 = 1,666 1,865")
  })
}

test "an unknown level in an old file's thresholds only makes them out of date" with scenarios {
  on_a_machine(() => {
    contents = with_thresholds_edited(old_sample, `"detail": "high"`, `"detail": "720p"`)
    press(start_with(contents), "", "The thresholds are out of date too.")
  })
}

test "a file with no settling time has 0, and isn't unsaved for that" with scenarios {
  on_a_machine(() => {
    write_file("plan.json", sample_before_settling)
    expect saved_plan()?.caution.settle_seconds == 0
    program = start()
    expect screen(program).contains("q quit") and not screen(program).contains("unsaved")
    quit_with(program, "q")
    expect read_file("plan.json") == sample_before_settling
  })
}
