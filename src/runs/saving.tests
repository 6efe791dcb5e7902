// Saving: what comes back, when the plan counts as unsaved, and saves that clash or fail.
import io
import json
import server/scenarios { becomes_true, main_host, read_file, write_file }
import ../driver { down, escape }
import ../fixtures {
  sample_file, sample_file_with_margin, sample_file_without_thresholds, squeezed,
}
import ../main { on_a_machine }
import ../sample
import ../saved { Saved }
import ./program {
  ctrl_c, expect_refusal, press, quit_with, saved_margin, saved_plan, saved_speaker, screen, start,
  start_with,
}

test "what's saved comes back in the next run" with scenarios {
  on_a_machine(() => {
    first = start()
    press(first, "", "new file")
    press(first, "{down}x", "unsaved")
    press(first, "s", "Saved")
    press(first, "7m40\rs", "Saved")
    quit_with(first, "q")
    expect saved_plan()?.steps == sample.starting_plan.steps[1..]

    second = start()
    press(second, "", "1 Thumbnails to 7 fps")
    press(second, "7", "margin of 40%")
  })
}

test "a level that's added is saved by name, with its thresholds" with scenarios {
  on_a_machine(() => {
    program = start()
    press(program, "2{down.repeat(4)}a540p\r\r1000\r1{down.repeat(3)}a", "Add a step")
    press(program, "{down.repeat(7)}\r", "4 Speaker to 540p")
    press(program, "s", "Saved")
    expect saved_speaker(rung: 4) == (1136, 1307, `{"count":1,"detail":"540p","rate":"30 fps"}`)
  })
}

test "levels named low and high come back, and a step to an unknown one is refused" with scenarios {
  on_a_machine(() => {
    first = start()
    ladder = squeezed(screen(first)).lines()[2..20].join("\n")
    press(first, "2{down.repeat(4)}rlow\r{down}{down}rhigh\rs", "Saved")
    quit_with(first, "q")

    second = start()
    expect screen(second).contains("q quit") and not screen(second).contains("unsaved")
    expect squeezed(screen(second)).lines()[2..20].join("\n")
      == ladder.replace("11 Speaker to 180p", "11 Speaker to high")
    quit_with(second, "q")

    contents = read_file("plan.json") else panic("nothing was saved")
    (above, below) = contents.cut_text(`"detail": "high"`)
    expect_refusal(
      above + `"detail": "480p"` + (below else panic("there's no such step")),
      `speaker: a step names "480p"`,
    )
  })
}

test "a settling time is saved and comes back, and a file with 256 is refused" with scenarios {
  on_a_machine(() => {
    first = start()
    press(first, "7t10\rs", "Saved")
    quit_with(first, "q")
    contents = read_file("plan.json") else panic("nothing was saved")
    file = json.parse(contents)
    expect file.at("plan").at("caution").at("settle_seconds").int() == 10
    expect file.at("thresholds").json() == json.parse(sample_file).at("thresholds").json()

    second = start()
    expect screen(second).contains("q quit") and not screen(second).contains("unsaved")
    press(second, "7", "Settling: 10 s.")
    quit_with(second, "q")

    expect_refusal(
      contents.replace(`"settle_seconds": 10`, `"settle_seconds": 256`),
      "plan.caution.settle_seconds",
    )
  })
}

test "undoing a level's removal gets back to the plan that was saved" with scenarios {
  on_a_machine(() => {
    program = start()
    press(program, "s", "Saved")
    press(program, "2{down.repeat(5)}x", "1 step names it")
    press(program, "y", "unsaved")
    press(program, "u1", "Speaker to 360p")
    expect not screen(program).contains("unsaved")
  })
}

test "a new settling time is unsaved until it's undone, and moves no threshold" with scenarios {
  on_a_machine(() => {
    program = start()
    press(program, "s", "Saved")
    press(program, "7t10\r", "unsaved")
    expect squeezed(screen(program)).contains("4 Speaker to 360p 736 847")
    press(program, "6", "Dead air")
    expect screen(program).contains("Settling: 10 s.")
    press(program, "u", "Settling: 0 s.")
    expect not screen(program).contains("unsaved")
  })
}

test "when two runs save at once, one wins and the other is asked" with scenarios {
  on_a_machine(() => {
    runs = [start(), start()]
    press(runs[0], "7m0\r", "margin of 0%")
    press(runs[1], "7m1\r", "margin of 1%")
    for program in runs { program.type_text("s") }
    expect becomes_true(5s, () => runs.any(program => screen(program).contains("Replace it?")))

    winner = Int(saved_margin() else panic("neither run saved"))
    press(runs[winner], "", "Saved")
    press(runs[1 - winner], "y", "Saved")
    expect saved_margin() == u8(1 - winner)
  })
}

test "y replaces a change that's made while its question is open" with scenarios {
  on_a_machine(() => {
    program = start()
    write_file("plan.json", "shopping list")
    press(program, "s", "Replace it?")
    write_file("plan.json", "longer shopping list")
    press(program, "y", "Saved")
    expect read_file("plan.json") == sample_file
  })
}

test "a plan is unsaved once something else is found to have replaced its file" with scenarios {
  on_a_machine(() => {
    program = start()
    press(program, "s", "Saved")
    write_file("plan.json", "shopping list")
    press(program, "s", "Replace it?")
    press(program, escape, "unsaved")
    press(program, each("q", ctrl_c), "Save your changes?")
    quit_with(program, "d")
    expect read_file("plan.json") == "shopping list"
  })
}

test "a save that fails says so, and keeps the program open" with scenarios {
  on_a_machine(() => {
    program = start_with(sample_file)
    main_host().edit_disk(disk => disk.free_bytes = 0)
    press(program, "7m40\rqs", "Not saved")
    expect saved_plan() == sample.starting_plan

    main_host().edit_disk(disk => disk.free_bytes = 1 << 30)
    quit_with(program, "qs")
    expect saved_margin() == 40
  })
}

test "a save that fails doesn't clear what's known of the file" with scenarios {
  on_a_machine(() => {
    program = start_with(sample_file_without_thresholds())
    if each(false, true) {
      write_file("plan.json", "shopping list")
      press(program, "s", "Replace it?")
      main_host().edit_disk(disk => disk.free_bytes = 0)
      press(program, "y", "Not saved")
    } else {
      main_host().edit_disk(disk => disk.free_bytes = 0)
      press(program, "s", "Not saved")
    }

    press(program, "q", "Save your changes?")
  })
}

test "a plan whose folder has gone is unsaved from a failed save until a good one" with scenarios {
  on_a_machine(() => {
    io.make_folders("w")
    program = start("w/plan.json")
    press(program, "7m40\rs", "Saved")
    io.remove_tree("w")
    press(program, "s", `Not saved: "w/plan.json": no such file or folder`)
    press(program, "7", "unsaved")
    press(program, "w9\r", "wait of 9 s")
    press(program, "u", "wait of 4 s")
    expect screen(program).contains("unsaved")
    press(program, "q", "Save your changes?")
    press(program, escape, "unsaved")

    io.make_folders("w")
    press(program, "s", "Replace it?")
    press(program, "y", "Saved")
    quit_with(program, "q")
    expect read_file("w/plan.json") == sample_file_with_margin(40)
  })
}
