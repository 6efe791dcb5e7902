// How a run ends: when q and Ctrl-C ask first, and what each answer does.
import io
import server/scenarios { read_file, write_file }
import ../driver { down, escape }
import ../fixtures { sample_file, sample_file_with_margin, squeezed }
import ../main { on_a_machine }
import ../sample
import ./program {
  ctrl_c, press, quit_with, saved_margin, saved_plan, screen, start, start_with, with_obstacle,
}

test "a new file's untouched sample quits at once, and writes nothing" with scenarios {
  on_a_machine(() => {
    program = start()
    quit_with(program, "q")
    expect read_file("plan.json") is none
  })
}

test "the untouched sample quits at once if its folder has gone or become a file" with scenarios {
  on_a_machine(() => {
    io.make_folders("w")
    program = start("w/plan.json")
    io.remove("w")
    if each(false, true) { write_file("w", "shopping list") }
    quit_with(program, "q")
  })
}

test "quitting asks about unsaved changes" with scenarios {
  on_a_machine(() => {
    (answer, exit_code, margin) =
      each<(Str, Int, u8?)>(("s", 0, 40), ("d", 0, none), (ctrl_c, 130, none))
    program = start()
    press(program, "7m40\r" + each("q", ctrl_c), "Save your changes?")
    quit_with(program, answer, exit_code)
    expect saved_margin() == margin
  })
}

test "Ctrl-C quits at once if a change has been typed but not entered" with scenarios {
  on_a_machine(() => {
    program = start_with(sample_file)
    press(program, "7m40", "Margin for stepping up")
    quit_with(program, ctrl_c, exit_code: 130)
    expect read_file("plan.json") == sample_file
  })
}

test "Ctrl-C's question takes the place of an open one, whose answer is dropped" with scenarios {
  on_a_machine(() => {
    program = start_with(sample_file)
    press(program, "7m40\rw9", "Wait before stepping up")
    press(program, ctrl_c, "Save your changes?")
    expect not screen(program).contains("Wait before stepping up")
    press(program, escape, "q quit")
    expect screen(program).contains("wait of 4 s")
    quit_with(program, "{ctrl_c}s")
    expect read_file("plan.json") == sample_file_with_margin(40)
  })
}

test "q quits at once after a meeting's removal is undone, which moves no selection"
    with scenarios {
  on_a_machine(() => {
    program = start_with(sample_file)
    press(program, "3{down.repeat(3)}x", "unsaved")
    expect squeezed(screen(program)).contains("Lecture ▸1")
    press(program, "u", "All hands")
    expect squeezed(screen(program)).contains("Lecture ▸1 1 0 1 3,496 kbit/s\nAll hands 3")
    quit_with(program, "q")
  })
}

test "a save on the way out asks before it replaces a change, and only then quits" with scenarios {
  on_a_machine(() => {
    program = start()
    write_file("plan.json", "shopping list")
    press(program, "7m40\rqs", "Replace it?")
    press(program, escape, "unsaved")
    expect read_file("plan.json") == "shopping list"

    press(program, "qs", "Replace it?")
    quit_with(program, "y")
    expect saved_margin() == 40
  })
}

test "Ctrl-C asks about saving while the question about replacing the file is open" with scenarios {
  on_a_machine(() => {
    program = start()
    write_file("plan.json", "shopping list")
    press(program, "s", "Replace it?")
    press(program, ctrl_c, "Save your changes?")
  })
}

test "q asks if the file has gone, and a save from there asks before it makes one" with scenarios {
  on_a_machine(() => {
    program = start()
    press(program, "s", "Saved")
    io.remove("plan.json")
    press(program, "q", "Save your changes?")
    expect screen(program).contains("The file has gone.") and not io.exists("plan.json")
    press(program, escape, "unsaved")
    press(program, "qs", "Replace it?")
    quit_with(program, "y")
    expect saved_plan() == sample.starting_plan
  })
}

test "q asks again, with no reason, once a changed file has been put back" with scenarios {
  on_a_machine(() => {
    program = start_with(sample_file)
    write_file("plan.json", "{sample_file}\n")
    press(program, "q", "The file has been changed by something else.")
    press(program, escape, "unsaved")
    write_file("plan.json", sample_file)
    press(program, "q", "Save your changes?")
    expect not screen(program).contains("The file")
    quit_with(program, "s")
  })
}

test "q asks if the file has become a pipe, and leaves the pipe alone" with scenarios {
  on_a_machine(() => {
    program = start()
    press(program, "s", "Saved")
    with_obstacle(:pipe, () => {
      before = io.stat("plan.json")
      press(program, "q", "The file can't be read.")
      quit_with(program, "d")
      expect io.stat("plan.json") == before
    })
  })
}

test "Ctrl-C asks if another run has overwritten the save" with scenarios {
  on_a_machine(() => {
    write_file("plan.json", sample_file)
    (first, second) = (start(), start())
    press(first, "7m40\rs", "Saved")
    press(second, "7m50\rs", "Replace it?")
    press(second, "y", "Saved")
    press(first, ctrl_c, "The file has been changed by something else.")
    quit_with(first, "d")
    expect saved_margin() == 50
    quit_with(second, "q")
  })
}

test "the terminal is put back however the program ends" with scenarios {
  on_a_machine(() => {
    program = start()
    match each("q", "Ctrl-C", "SIGTERM") {
      "q" => { quit_with(program, "q") }
      "Ctrl-C" => { quit_with(program, ctrl_c, exit_code: 130) }
      else => {
        program.signal(:term)
        expect program.wait_for_exit(10s) == 143
      }
    }

    expect program.terminal_output().contains("\x1b[?1049l") and read_file("plan.json") is none
  })
}
