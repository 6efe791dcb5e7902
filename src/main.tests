// These tests run the real main on a simulated machine.
import io
import json
import server/scenarios {
  HostProcess, becomes_true, main_host, read_file, run_command, start_command, write_file,
}
import ./driver { down, escape }
import ./fixtures {
  old_sample, sample_before_settling, sample_file, sample_file_with_margin,
  sample_file_without_thresholds, squeezed,
}
import ./runs/program {
  Obstacle, ctrl_c, expect_refusal, press, quit_with, saved_margin, saved_plan, screen, start,
  start_with, with_obstacle,
}
import ./sample
import ./saved { Saved }

// Runs the scene on a simulated machine, where it can start the real main.
pub fn on_a_machine(scene: fn()) { scenarios.run(main, autostart: false, scene) }

// What a calling app reads for one of One-to-one's rungs: its two thresholds, and its speaker.
fn saved_speaker(rung: Int) -> (Int, Int, Text) {
  file = json.parse(read_file("plan.json") else panic("nothing was saved"))
  rungs = file.at("thresholds").item(0).at("rungs").items().list()
  found = rungs.first_where(each => each.at("rung").as_int() == rung) else panic("no such rung")
  (
    found.at("down_below_kbps").int(),
    found.at("up_at_kbps").int(),
    found.at("receives").at("speaker").json(),
  )
}

test "what's saved comes back in the next run" with scenarios {
  on_a_machine(() => {
    first = start()
    press(first, "", "new file")
    press(first, "{down}x", "unsaved")
    press(first, "s", "Saved")
    press(first, "7m40\rs", "Saved")
    quit_with(first, "q")
    expect saved_plan()?.steps == sample.starting_plan.steps[1..]

    second = start()
    press(second, "", "1 Thumbnails to 7 fps")
    press(second, "7", "margin of 40%")
  })
}

test "quitting asks about unsaved changes" with scenarios {
  on_a_machine(() => {
    (answer, exit_code, margin) =
      each<(Str, Int, u8?)>(("s", 0, 40), ("d", 0, none), (ctrl_c, 130, none))
    program = start()
    press(program, "7m40\r" + each("q", ctrl_c), "Save your changes?")
    quit_with(program, answer, exit_code)
    expect saved_margin() == margin
  })
}

test "when two runs save at once, one wins and the other is asked" with scenarios {
  on_a_machine(() => {
    runs = [start(), start()]
    press(runs[0], "7m0\r", "margin of 0%")
    press(runs[1], "7m1\r", "margin of 1%")
    for program in runs { program.type_text("s") }
    expect becomes_true(5s, () => runs.any(program => screen(program).contains("Replace it?")))

    winner = Int(saved_margin() else panic("neither run saved"))
    press(runs[winner], "", "Saved")
    press(runs[1 - winner], "y", "Saved")
    expect saved_margin() == u8(1 - winner)
  })
}

type Margin = u8 where 14 <= it <= 16  // These are around the sample's, so that plans often match.

table QuitKey | typed: Str | exit_code: Int {
  q           | "q"        | 0
  ctrl_c      | "\x03"     | 130
}

type Action =
  | set_margin(Margin)
  | undo
  | save(agrees: Bool)
  | blocked_save(Obstacle)
  | other_saves(Margin)
  | other_scribbles
  | other_removes
  | quit(key: QuitKey, blocked_by: Obstacle?)

type Actions = List<Action> where it.size <= 12

type FirstFile = missing | as_saved | on_one_line | out_of_date | without_thresholds

// Each of these has the sample's plan.
fn contents_of(first: FirstFile) -> Text? {
  match first {
    :missing => none
    :as_saved => sample_file
    :on_one_line => sample_file.replace("\n", "")
    :out_of_date =>
      sample_file_with_margin(16).replace(`"margin_percent": 16`, `"margin_percent": 15`)
    :without_thresholds => sample_file_without_thresholds()
  }
}

// Takes the actions in the program and in a plain model of it, and compares them after each one.
// A question about quitting is canceled, but for a last one, which is answered by discarding.
fn expect_model_to_match(first: FirstFile, actions: [Action]) {
  var on_disk = contents_of(first), seen = on_disk
  if on_disk is some(contents) { write_file("plan.json", contents) }
  program = start()
  var margins: List<Margin> = [15], kept: Margin = 15
  var needs_a_save = first is :out_of_date | :without_thresholds
  var has_tried_saving = false
  for action in actions + [Action.quit(:q, none)] {
    margin = margins[margins.size - 1]
    if action is :save(_) | :blocked_save(_) { has_tried_saving = true }
    match action {
      :set_margin(typed) => {
        program.type_text("7m{typed}\r")
        if typed != margin { margins.push(typed) }
      }
      :undo => {
        program.type_text("u")
        if margins.size > 1 { _ = margins.pop() }
      }
      :save(agrees) => {
        press(program, "s", if on_disk == seen { "Saved" } else { "Replace it?" })
        if on_disk != seen {
          if agrees { press(program, "y", "Saved") } else { press(program, escape, "q quit") }
        }

        needs_a_save = on_disk != seen and not agrees
        if on_disk == seen or agrees {
          (kept, on_disk, seen) =
            (margin, sample_file_with_margin(margin), sample_file_with_margin(margin))
        }
      }
      :blocked_save(obstacle) => {
        with_obstacle(obstacle, () => press(program, "s", "Not saved"))
        needs_a_save = true
      }
      :other_saves(theirs) => {
        on_disk = sample_file_with_margin(theirs)
        write_file("plan.json", sample_file_with_margin(theirs))
      }
      :other_scribbles => {
        on_disk = "shopping list"
        write_file("plan.json", "shopping list")
      }
      :other_removes => {
        on_disk = none
        io.remove("plan.json")
      }
      :quit(key, blocked_by) => {
        is_unsaved = needs_a_save or margin != kept
        if not is_unsaved and on_disk == seen and blocked_by is none {
          quit_with(program, key.typed, exit_code: key.exit_code)
          expect read_file("plan.json") == on_disk
          is_new = first is :missing and not has_tried_saving
          return expect_nothing_is_lost(margin, is_new)
        }

        with_obstacle(blocked_by, () => press(program, key.typed, "Save your changes?"))
        expect screen(program).contains("The file") == not is_unsaved
        press(program, escape, "q quit")
        if not is_unsaved { needs_a_save = true }
      }
    }

    // Turning the page shows that all the keys so far have been handled.
    press(program, "2", "overhead")
    press(program, "7", "margin of {margins[margins.size - 1]}%")
    expect screen(program).contains("unsaved") == (needs_a_save or margins.last() != kept)
    expect read_file("plan.json") == on_disk
  }

  press(program, "q", "Save your changes?")
  quit_with(program, "d")
  expect read_file("plan.json") == on_disk
}

// After quitting with no question, the file has the plan that was on the screen, and its
// thresholds. Only a new file's untouched sample can do without one.
fn expect_nothing_is_lost(margin_on_screen: Margin, is_new: Bool) {
  if read_file("plan.json") is some(contents) {
    expect Saved.from_json(contents) == Saved.from_json(sample_file_with_margin(margin_on_screen))
  } else {
    expect is_new and margin_on_screen == 15
  }
}

test "only a save changes the file, and neither it nor q loses anything without asking" (
  first: FirstFile,
  actions: Actions,
) with scenarios {
  set_time_limit(120s)
  on_a_machine(() => expect_model_to_match(first, actions))
}

test "an answer about replacing the file is only good for that save" with scenarios {
  on_a_machine(() => expect_model_to_match(each(FirstFile.all), [
    :set_margin(16),
    :other_scribbles,
    :save(false),
    :save(false),
    :save(true),
    :undo,
    :other_saves(14),
    :save(false),
  ]))
}

test "a save that's blocked leaves the plan unsaved, though it hasn't been edited" with scenarios {
  on_a_machine(() => expect_model_to_match(each(:missing, :as_saved), [
    :blocked_save(each(Obstacle.all)),
    :set_margin(16),
    :undo,
  ]))
}

test "quitting asks whatever has become of the file, and again once it's back" with scenarios {
  on_a_machine(() => expect_model_to_match(each(:missing, :as_saved), [
    :quit(each(QuitKey.all), each(Obstacle.all)),
  ]))
}

test "quitting goes by what the file holds then, and not by what it held before" with scenarios {
  on_a_machine(() => expect_model_to_match(each(FirstFile.all), [
    each(:other_removes, :other_scribbles),
    each(:other_removes, :other_saves(15), :other_saves(16)),
  ]))
}

test "y replaces a change that's made while its question is open" with scenarios {
  on_a_machine(() => {
    program = start()
    write_file("plan.json", "shopping list")
    press(program, "s", "Replace it?")
    write_file("plan.json", "longer shopping list")
    press(program, "y", "Saved")
    expect read_file("plan.json") == sample_file
  })
}

test "a save on the way out asks too, and only quits once it's made" with scenarios {
  on_a_machine(() => {
    program = start()
    write_file("plan.json", "shopping list")
    press(program, "7m40\rqs", "Replace it?")
    press(program, escape, "unsaved")
    expect read_file("plan.json") == "shopping list"

    press(program, "qs", "Replace it?")
    quit_with(program, "y")
    expect saved_margin() == 40
  })
}

test "a save that fails says so, and keeps the program open" with scenarios {
  on_a_machine(() => {
    program = start_with(sample_file)
    main_host().edit_disk(disk => disk.free_bytes = 0)
    press(program, "7m40\rqs", "Not saved")
    expect saved_plan() == sample.starting_plan

    main_host().edit_disk(disk => disk.free_bytes = 1 << 30)
    quit_with(program, "qs")
    expect saved_margin() == 40
  })
}

test "a file that isn't a plan is refused, and left alone" with scenarios {
  on_a_machine(() => { expect_refusal(each("", "shopping list", `{"plan": {}}`)) })
}

test "thresholds that don't match their plan are pointed out" with scenarios {
  on_a_machine(() => {
    program = start_with(sample_file_without_thresholds())
    press(program, "", "don't match")
    press(program, "s", "Saved")
    expect read_file("plan.json") == sample_file
  })
}

// Changes the first place in the file's thresholds that has this text.
fn with_thresholds_edited(contents: Str, was: Str, now: Str) -> Text {
  (plan, thresholds) = contents.cut_text(`"thresholds"`)
  (before, after) = (thresholds else panic("there are no thresholds")).cut_text(was)
  "{plan}\"thresholds\"{before}{now}{after else panic("the thresholds have no {was}")}"
}

test "a wrong number in the thresholds gets a notice, and a save mends it" with scenarios {
  on_a_machine(() => {
    speaker = "\"speaker\": \{\n              \"count\": "
    (was, now) = each(
      (`"down_below_kbps": 1636`, `"down_below_kbps": -1`),
      (`"rung": 0`, `"rung": -1`),
      ("{speaker}1", "{speaker}-1"),
      ("{speaker}1", "{speaker}70000"),
    )
    program = start_with(with_thresholds_edited(sample_file, was, now))
    press(program, "", "The file's thresholds don't match its plan.")
    press(program, "q", "Save your changes?")
    press(program, escape, "unsaved")
    press(program, "s", "Saved")
    expect read_file("plan.json") == sample_file
  })
}

test "an unknown level in an old file's thresholds only makes them out of date" with scenarios {
  on_a_machine(() => {
    contents = with_thresholds_edited(old_sample, `"detail": "high"`, `"detail": "720p"`)
    press(start_with(contents), "", "The thresholds are out of date too.")
  })
}

test "thresholds of the wrong shape are refused, as is a wrong count in the plan" with scenarios {
  on_a_machine(() => {
    good = each(sample_file, old_sample)
    contents = each(
      with_thresholds_edited(good, `"down_below_kbps": 1636`, `"down_below_kbps": 1.5`),
      with_thresholds_edited(good, `"up_at_kbps": 1882,`, ""),
      with_thresholds_edited(good, `"rung": 0`, `"rung": 0, "note": ""`),
      good.replace(`"thumbnails": 12`, `"thumbnails": -1`),
    )
    expect_refusal(contents)
  })
}

test "out-of-date thresholds are unsaved until a save, whatever is undone" with scenarios {
  on_a_machine(() => {
    var by_hand = Saved(sample.starting_plan)
    by_hand.plan.costs.speaker.media[0][0] = 2500
    first = start_with(by_hand.to_json())
    press(first, "", "don't match")
    press(first, down, "unsaved")
    press(first, "J", "1 Thumbnails to 7 fps")
    press(first, "u", "1 Thumbnails to 180p")
    press(first, "", "unsaved")
    press(first, each("q", ctrl_c), "Save your changes?")
    quit_with(first, "s")
    expect read_file("plan.json") == Saved(by_hand.plan).to_json()

    second = start()
    expect not screen(second).contains("don't match") and not screen(second).contains("unsaved")
    quit_with(second, "q")
  })
}

test "a level that's added is saved by name, with its thresholds" with scenarios {
  on_a_machine(() => {
    program = start()
    press(program, "2{down.repeat(4)}a540p\r\r1000\r1{down.repeat(3)}a", "Add a step")
    press(program, "{down.repeat(7)}\r", "4 Speaker to 540p")
    press(program, "s", "Saved")
    expect saved_speaker(rung: 4) == (1136, 1307, `{"count":1,"detail":"540p","rate":"30 fps"}`)
  })
}

test "undoing a level's removal gets back to the plan that was saved" with scenarios {
  on_a_machine(() => {
    program = start()
    press(program, "s", "Saved")
    press(program, "2{down.repeat(5)}x", "1 step names it")
    press(program, "y", "unsaved")
    press(program, "u1", "Speaker to 360p")
    expect not screen(program).contains("unsaved")
  })
}

test "levels named low and high come back, and a step to an unknown one is refused" with scenarios {
  on_a_machine(() => {
    first = start()
    ladder = squeezed(screen(first)).lines()[2..20].join("\n")
    press(first, "2{down.repeat(4)}rlow\r{down}{down}rhigh\rs", "Saved")
    quit_with(first, "q")

    second = start()
    expect screen(second).contains("q quit") and not screen(second).contains("unsaved")
    expect squeezed(screen(second)).lines()[2..20].join("\n")
      == ladder.replace("11 Speaker to 180p", "11 Speaker to high")
    quit_with(second, "q")

    contents = read_file("plan.json") else panic("nothing was saved")
    (above, below) = contents.cut_text(`"detail": "high"`)
    expect_refusal(
      above + `"detail": "480p"` + (below else panic("there's no such step")),
      `speaker: a step names "480p"`,
    )
  })
}

test "an old file opens unsaved with a notice, and only a save rewrites it" with scenarios {
  on_a_machine(() => {
    first = start_with(old_sample)
    press(first, "", "The next save writes the levels' names in place of high, medium and low.")
    expect screen(first).contains("unsaved") and not screen(first).contains("out of date")
    press(first, "7", "Speaker to 360p")
    expect screen(first).contains("unsaved")
    press(first, "q", "Save your changes?")
    quit_with(first, "d")
    expect read_file("plan.json") == old_sample

    second = start()
    press(second, "s", "Saved")
    quit_with(second, "q")
    expect saved_speaker(rung: 8) == (506, 582, `{"count":1,"detail":"360p","rate":"15 fps"}`)

    third = start()
    expect not screen(third).contains("next save") and not screen(third).contains("unsaved")
    quit_with(third, "q")
  })
}

test "an old file's notice also says if its thresholds were out of date" with scenarios {
  on_a_machine(() => {
    program = start_with(old_sample.replace(`"high": 1500`, `"high": 1400`))
    press(program, "", "The plan is unsaved until then. The thresholds are out of date too.")
    expect screen(program).contains("in place of high, medium and low")
  })
}

test "a new settling time is unsaved until it's undone, and moves no threshold" with scenarios {
  on_a_machine(() => {
    program = start()
    press(program, "s", "Saved")
    press(program, "7t10\r", "unsaved")
    expect squeezed(screen(program)).contains("4 Speaker to 360p 736 847")
    press(program, "6", "Dead air")
    expect screen(program).contains("Settling: 10 s.")
    press(program, "u", "Settling: 0 s.")
    expect not screen(program).contains("unsaved")
  })
}

test "a settling time is saved and comes back, and a file with 256 is refused" with scenarios {
  on_a_machine(() => {
    first = start()
    press(first, "7t10\rs", "Saved")
    quit_with(first, "q")
    contents = read_file("plan.json") else panic("nothing was saved")
    file = json.parse(contents)
    expect file.at("plan").at("caution").at("settle_seconds").int() == 10
    expect file.at("thresholds").json() == json.parse(sample_file).at("thresholds").json()

    second = start()
    expect screen(second).contains("q quit") and not screen(second).contains("unsaved")
    press(second, "7", "Settling: 10 s.")
    quit_with(second, "q")

    expect_refusal(
      contents.replace(`"settle_seconds": 10`, `"settle_seconds": 256`),
      "plan.caution.settle_seconds",
    )
  })
}

test "a file with no settling time has 0, and isn't unsaved for that" with scenarios {
  on_a_machine(() => {
    write_file("plan.json", sample_before_settling)
    expect saved_plan()?.caution.settle_seconds == 0
    program = start()
    expect screen(program).contains("q quit") and not screen(program).contains("unsaved")
    quit_with(program, "q")
    expect read_file("plan.json") == sample_before_settling
  })
}

test "a plan is unsaved once something else is found to have replaced its file" with scenarios {
  on_a_machine(() => {
    program = start()
    press(program, "s", "Saved")
    write_file("plan.json", "shopping list")
    press(program, "s", "Replace it?")
    press(program, escape, "unsaved")
    press(program, each("q", ctrl_c), "Save your changes?")
    quit_with(program, "d")
    expect read_file("plan.json") == "shopping list"
  })
}

test "Ctrl-C asks too, while the question about replacing the file is open" with scenarios {
  on_a_machine(() => {
    program = start()
    write_file("plan.json", "shopping list")
    press(program, "s", "Replace it?")
    press(program, ctrl_c, "Save your changes?")
  })
}

test "a save that fails doesn't clear what's known of the file" with scenarios {
  on_a_machine(() => {
    program = start_with(sample_file_without_thresholds())
    if each(false, true) {
      write_file("plan.json", "shopping list")
      press(program, "s", "Replace it?")
      main_host().edit_disk(disk => disk.free_bytes = 0)
      press(program, "y", "Not saved")
    } else {
      main_host().edit_disk(disk => disk.free_bytes = 0)
      press(program, "s", "Not saved")
    }

    press(program, "q", "Save your changes?")
  })
}

test "a plan whose folder has gone is unsaved from a failed save until a good one" with scenarios {
  on_a_machine(() => {
    io.make_folders("w")
    program = start("w/plan.json")
    press(program, "7m40\rs", "Saved")
    io.remove_tree("w")
    press(program, "s", `Not saved: "w/plan.json": no such file or folder`)
    press(program, "7", "unsaved")
    press(program, "w9\r", "wait of 9 s")
    press(program, "u", "wait of 4 s")
    expect screen(program).contains("unsaved")
    press(program, "q", "Save your changes?")
    press(program, escape, "unsaved")

    io.make_folders("w")
    press(program, "s", "Replace it?")
    press(program, "y", "Saved")
    quit_with(program, "q")
    expect read_file("w/plan.json") == sample_file_with_margin(40)
  })
}

test "q asks if the file has gone, and a save from there asks before it makes one" with scenarios {
  on_a_machine(() => {
    program = start()
    press(program, "s", "Saved")
    io.remove("plan.json")
    press(program, "q", "Save your changes?")
    expect screen(program).contains("The file has gone.") and not io.exists("plan.json")
    press(program, escape, "unsaved")
    press(program, "qs", "Replace it?")
    quit_with(program, "y")
    expect saved_plan() == sample.starting_plan
  })
}

test "q asks if the file has become a pipe, and leaves the pipe alone" with scenarios {
  on_a_machine(() => {
    program = start()
    press(program, "s", "Saved")
    with_obstacle(:pipe, () => {
      before = io.stat("plan.json")
      press(program, "q", "The file can't be read.")
      quit_with(program, "d")
      expect io.stat("plan.json") == before
    })
  })
}

test "Ctrl-C asks if another run has overwritten the save" with scenarios {
  on_a_machine(() => {
    write_file("plan.json", sample_file)
    (first, second) = (start(), start())
    press(first, "7m40\rs", "Saved")
    press(second, "7m50\rs", "Replace it?")
    press(second, "y", "Saved")
    press(first, ctrl_c, "The file has been changed by something else.")
    quit_with(first, "d")
    expect saved_margin() == 50
    quit_with(second, "q")
  })
}

test "a new file's untouched sample quits at once, and writes nothing" with scenarios {
  on_a_machine(() => {
    program = start()
    quit_with(program, "q")
    expect read_file("plan.json") is none
  })
}

test "it still does if there's no file because its folder has gone or become a file"
    with scenarios {
  on_a_machine(() => {
    io.make_folders("w")
    program = start("w/plan.json")
    io.remove("w")
    if each(false, true) { write_file("w", "shopping list") }
    quit_with(program, "q")
  })
}

test "the terminal is put back however the program ends" with scenarios {
  on_a_machine(() => {
    program = start()
    match each("q", "Ctrl-C", "SIGTERM") {
      "q" => { quit_with(program, "q") }
      "Ctrl-C" => { quit_with(program, ctrl_c, exit_code: 130) }
      else => {
        program.signal(:term)
        expect program.wait_for_exit(10s) == 143
      }
    }

    expect program.terminal_output().contains("\x1b[?1049l") and read_file("plan.json") is none
  })
}

test "it says so if there's no terminal" with scenarios {
  on_a_machine(() => {
    refused = run_command("plan.json")
    expect refused.exit_code == 1 and refused.stderr.contains("can't use the terminal")
  })
}
