// Compares the program with a plain model of when it saves, asks and quits, while other programs
// change its file.
import io
import server/scenarios { read_file, write_file }
import ../driver { escape }
import ../fixtures { sample_file, sample_file_with_margin, sample_file_without_thresholds }
import ../main { on_a_machine }
import ../saved { Saved }
import ./program { Obstacle, ctrl_c, press, quit_with, screen, start, with_obstacle }

type Margin = u8 where 14 <= it <= 16  // These are around the sample's, so that plans often match.

table QuitKey | typed: Str | exit_code: Int {
  q           | "q"        | 0
  ctrl_c      | "\x03"     | 130
}

type Action =
  | set_margin(Margin)
  | undo
  | save(agrees: Bool)
  | blocked_save(Obstacle)
  | other_saves(Margin)
  | other_scribbles
  | other_removes
  | quit(key: QuitKey, blocked_by: Obstacle?)

type Actions = List<Action> where it.size <= 12

type FirstFile = missing | as_saved | on_one_line | out_of_date | without_thresholds

// Each of these has the sample's plan.
fn contents_of(first: FirstFile) -> Text? {
  match first {
    :missing => none
    :as_saved => sample_file
    :on_one_line => sample_file.replace("\n", "")
    :out_of_date =>
      sample_file_with_margin(16).replace(`"margin_percent": 16`, `"margin_percent": 15`)
    :without_thresholds => sample_file_without_thresholds()
  }
}

// Takes the actions in the program and in a plain model of it, and compares them after each one.
// A question about quitting is canceled, but for a last one, which is answered by discarding.
fn expect_model_to_match(first: FirstFile, actions: [Action]) {
  var on_disk = contents_of(first), seen = on_disk
  if on_disk is some(contents) { write_file("plan.json", contents) }
  program = start()
  var margins: List<Margin> = [15], kept: Margin = 15
  var needs_a_save = first is :out_of_date | :without_thresholds
  var has_tried_saving = false
  for action in actions + [Action.quit(:q, none)] {
    margin = margins[margins.size - 1]
    if action is :save(_) | :blocked_save(_) { has_tried_saving = true }
    match action {
      :set_margin(typed) => {
        program.type_text("7m{typed}\r")
        if typed != margin { margins.push(typed) }
      }
      :undo => {
        program.type_text("u")
        if margins.size > 1 { _ = margins.pop() }
      }
      :save(agrees) => {
        press(program, "s", if on_disk == seen { "Saved" } else { "Replace it?" })
        if on_disk != seen {
          if agrees { press(program, "y", "Saved") } else { press(program, escape, "q quit") }
        }

        needs_a_save = on_disk != seen and not agrees
        if on_disk == seen or agrees {
          (kept, on_disk, seen) =
            (margin, sample_file_with_margin(margin), sample_file_with_margin(margin))
        }
      }
      :blocked_save(obstacle) => {
        with_obstacle(obstacle, () => press(program, "s", "Not saved"))
        needs_a_save = true
      }
      :other_saves(theirs) => {
        on_disk = sample_file_with_margin(theirs)
        write_file("plan.json", sample_file_with_margin(theirs))
      }
      :other_scribbles => {
        on_disk = "shopping list"
        write_file("plan.json", "shopping list")
      }
      :other_removes => {
        on_disk = none
        io.remove("plan.json")
      }
      :quit(key, blocked_by) => {
        is_unsaved = needs_a_save or margin != kept
        if not is_unsaved and on_disk == seen and blocked_by is none {
          quit_with(program, key.typed, exit_code: key.exit_code)
          expect read_file("plan.json") == on_disk
          is_new = first is :missing and not has_tried_saving
          return expect_nothing_is_lost(margin, is_new)
        }

        with_obstacle(blocked_by, () => press(program, key.typed, "Save your changes?"))
        expect screen(program).contains("The file") == not is_unsaved
        press(program, escape, "q quit")
        if not is_unsaved { needs_a_save = true }
      }
    }

    // Turning the page shows that all the keys so far have been handled.
    press(program, "2", "overhead")
    press(program, "7", "margin of {margins[margins.size - 1]}%")
    expect screen(program).contains("unsaved") == (needs_a_save or margins.last() != kept)
    expect read_file("plan.json") == on_disk
  }

  press(program, "q", "Save your changes?")
  quit_with(program, "d")
  expect read_file("plan.json") == on_disk
}

// After quitting with no question, the file has the plan that was on the screen, and its
// thresholds. Only a new file's untouched sample can do without one.
fn expect_nothing_is_lost(margin_on_screen: Margin, is_new: Bool) {
  if read_file("plan.json") is some(contents) {
    expect Saved.from_json(contents) == Saved.from_json(sample_file_with_margin(margin_on_screen))
  } else {
    expect is_new and margin_on_screen == 15
  }
}

test "only a save changes the file, and neither it nor q loses anything without asking" (
  first: FirstFile,
  actions: Actions,
) with scenarios {
  set_time_limit(120s)
  on_a_machine(() => expect_model_to_match(first, actions))
}

test "an answer about replacing the file is only good for that save" with scenarios {
  on_a_machine(() => expect_model_to_match(each(FirstFile.all), [
    :set_margin(16),
    :other_scribbles,
    :save(false),
    :save(false),
    :save(true),
    :undo,
    :other_saves(14),
    :save(false),
  ]))
}

test "a save that's blocked leaves the plan unsaved, though it hasn't been edited" with scenarios {
  on_a_machine(() => expect_model_to_match(each(:missing, :as_saved), [
    :blocked_save(each(Obstacle.all)),
    :set_margin(16),
    :undo,
  ]))
}

test "quitting asks whatever has become of the file, and again once it's back" with scenarios {
  on_a_machine(() => expect_model_to_match(each(:missing, :as_saved), [
    :quit(each(QuitKey.all), each(Obstacle.all)),
  ]))
}

test "quitting goes by what the file holds then, and not by what it held before" with scenarios {
  on_a_machine(() => expect_model_to_match(each(FirstFile.all), [
    each(:other_removes, :other_scribbles),
    each(:other_removes, :other_saves(15), :other_saves(16)),
  ]))
}
