// When the plan is unsaved, and how a run ends. A `request_` method leaves work for main, which has
// the file and the terminal. An `ask_` method opens a question.
part of app

import ./saved { Saved }

// The plan is unsaved if it differs from the `kept` one, which was opened or last saved. It's
// unsaved whatever it is while a save is owed, which is from any of these until a save succeeds:
// - The file opened in the old form, or with thresholds that don't match.
// - A save failed, or found that something else had changed the file.
// - A request to quit found trouble with the file.
pub type SaveState = kept(Plan) | save_owed

pub fn App.has_unsaved_changes(self) -> Bool {
  match @save_state {
    :kept(plan) => plan != @plan
    :save_owed => true
  }
}

// No edit or undo can stand in for a save that's owed.
pub proof fn an_owed_save_leaves_any_plan_unsaved(app: App, plan: Plan) {
  claim if app.save_state is :save_owed { App { ..app, plan }.has_unsaved_changes() }
}

// Opening

pub fn App.from_file(found: Saved) -> App {
  notice = reason_to_save(found) else return App(found.plan)
  App { plan: found.plan, save_state: :save_owed, notice }
}

fn reason_to_save(found: Saved) -> Text? {
  if found.is_old {
    also = if found.is_up_to_date() { "" } else { " The thresholds are out of date too." }
    return "The next save writes the levels' names in place of high, medium and low.\n"
      + "The plan is unsaved until then.{also}"
  }

  if found.is_up_to_date() { return none }
  "The file's thresholds don't match its plan. Press s to bring them up to date."
}

// Saving

// `overwrites` replaces the file even if something else has changed it.
pub data SaveRequest { overwrites: Bool = false, then_quits: Bool = false }

// PlanFile.save carries this out, and reports to one of the next three methods.
pub fn App.request_save(edit self, request: SaveRequest) {
  @dialog = none
  @save_request = request
}

pub fn App.finish_save(edit self, request: SaveRequest) {
  @save_state = :kept(@plan)
  @notice = "Saved the plan, and the thresholds for each meeting."
  if request.then_quits { @ending = :quit }
}

// A failure leaves no telling what the file holds.
pub fn App.fail_save(edit self, reason: Str) {
  @save_state = :save_owed
  @notice.add("Not saved: {reason}")
}

// Asks "Replace it?". Something else has changed the file, whatever the answer is.
pub fn App.ask_to_overwrite(edit self, request: SaveRequest) {
  @save_state = :save_owed
  @dialog = :overwrite(SaveRequest { ..request, overwrites: true })
}

// Quitting

// Main ends the run once the app has one of these. `quit_or_ask` gives it one if nothing would be
// lost. Otherwise it's the answer to "Save your changes?" that does, by `finish_save` or by
// `discard_and_quit`. A Ctrl-C at that question, a closed terminal or a signal ends the run without
// the app, and saves nothing.
pub type Ending = quit | interrupted

// Why a plan that counted as saved turned out not to be.
pub table FileTrouble | message: Str {
  gone                | "The file has gone."
  unreadable          | "The file can't be read."
  changed             | "The file has been changed by something else."
}

// PlanFile.quit carries this out, by lending `quit_or_ask` a look at the file.
pub fn App.request_quit(edit self, ending: Ending) { @quit_request = ending }

// Quits if that would lose nothing, and otherwise asks "Save your changes?".
pub fn App.quit_or_ask(edit self, ending: Ending, look_at_file: fn() -> FileTrouble?) {
  if @has_unsaved_changes() {
    @dialog = :unsaved(none)
  } else if look_at_file() is some(trouble) {
    @save_state = :save_owed
    @dialog = :unsaved(trouble)
  } else {
    @ending = ending
  }
}

pub fn App.discard_and_quit(edit self) { @ending = :quit }
