// The saved file. It holds a plan together with the thresholds that follow from it, so that one
// write keeps the two in step.
part calling_app

import json
import system
import ./costs { Total, exact_total }
import ./ladder { Rung, rungs_for }
import ./named_file { NamedFile, a_copy_stands_for_the_same, is_accepted, is_unambiguous }
import ./old_file { OldFile, is_in_old_form }
import ./plan { Meeting, Percent, Plan }
import ./quality { Call }
import ./thresholds { Threshold, are_thresholds_of, thresholds_for }

// What a file means. `is_old` says that it was read from one that has high, medium and low in place
// of the levels' names.
pub data Saved { plan: Plan, thresholds: List<MeetingThresholds> = [], is_old: Bool = false }

pub data MeetingThresholds { meeting: Text, rungs: List<SavedRung> }

// `receives` is here so that a calling app needn't apply the steps itself.
pub data SavedRung { rung: Size, down_below_kbps: Total, up_at_kbps: Int, receives: Call }

pub fn Saved.new(plan: Plan) -> Saved {
  claim result.plan == plan and not result.is_old
  claim result.thresholds.size == plan.meetings.size
  claim every at, meeting in plan.meetings {
    result.thresholds[at].meeting == meeting.name
      and describes(
        result.thresholds[at].rungs,
        rungs_for(plan, meeting),
        plan.caution.margin_percent,
      )
  }

  // An app always has a rung to start on, and that's full quality.
  claim every entry in result.thresholds { entry.rungs.first()?.rung == 0 }

  Saved { plan, thresholds: plan.meetings.map(meeting => meeting_thresholds(plan, meeting)) }
}

// The saved rungs have all of this ladder's thresholds, and what the ladder gives at each.
pub spec fn describes(in_file: [SavedRung], rungs: [Rung], margin: Percent) -> Bool {
  are_thresholds_of(thresholds_in(in_file), rungs, margin)
    and every each in in_file { rungs.get(each.rung)?.call == each.receives }
}

spec fn thresholds_in(in_file: [SavedRung]) -> [Threshold] {
  in_file.map(each => Threshold {
    rung: each.rung,
    down_below: each.down_below_kbps,
    up_at: each.up_at_kbps,
  })
}

fn meeting_thresholds(plan: Plan, meeting: Meeting) -> MeetingThresholds {
  claim result.meeting == meeting.name
  claim describes(result.rungs, rungs_for(plan, meeting), plan.caution.margin_percent)

  // An app that follows the file never asks for more than the speed that it has.
  claim every each in result.rungs {
    exact_total(plan.costs, each.receives) == each.down_below_kbps
      and each.down_below_kbps <= each.up_at_kbps
  }

  rungs = rungs_for(plan, meeting)
  MeetingThresholds {
    meeting: meeting.name,
    rungs: thresholds_for(rungs, plan.caution.margin_percent).map(threshold => SavedRung {
      rung: threshold.rung,
      down_below_kbps: threshold.down_below,
      up_at_kbps: threshold.up_at,
      receives: rungs[threshold.rung].call,
    }),
  }
}

// The settling time changes no total, no threshold and nothing that the plain ladder does.
pub proof fn settling_leaves_the_ladder_alone(plan: Plan, settle_seconds: u8, speeds: [Int]) {
  spec other = Plan { ..plan, caution: Caution { ..plan.caution, settle_seconds } }
  claim Saved(other).thresholds == Saved(plan).thresholds
  claim every meeting in plan.meetings { rungs_for(other, meeting) == rungs_for(plan, meeting) }
  claim every meeting in plan.meetings {
    Replay(rungs_for(other, meeting), other.caution, speeds).plain
      == Replay(rungs_for(plan, meeting), plan.caution, speeds).plain
  }
}

// A plan that was edited outside the program may no longer match its thresholds.
pub fn Saved.is_up_to_date(self) -> Bool { @thresholds == Saved(@plan).thresholds }

// Reading relies on this, since it leaves out thresholds that are wrong.
pub proof fn missing_thresholds_are_out_of_date(saved: Saved) {
  claim if saved.thresholds.is_empty() { not saved.is_up_to_date() }
}

pub fn Saved.to_json(self) -> Text { json.pretty(json.encode(NamedFile(self))) + "\n" }

// A name that this version doesn't know is refused, since the next save would erase it.
pub fn Saved.from_json(contents: [u8]) -> Saved {
  claim if json.decode_saved<NamedFile>(contents) returns named {
    succeeds == named.plan.is_sound() and if succeeds { named.is_read_as(result) }
  } else {
    fails or result.is_old
  }

  file = json.decode_saved<NamedFile>(contents) catch e {
    if is_in_old_form(contents) { return json.decode_saved<OldFile>(contents).to_saved() }

    // The library's own message would hide the levels' names in the path.
    path = system.unquoted_line(e.path)
    fail e.with_logged_path(path)
  }

  file.to_saved()
}

// A save has each level's name wherever the plan or its thresholds have that level.
pub proof fn reads_back(saved: Saved) {
  claim if saved.to_json() returns text {
    json.means_as_saved(text, NamedFile(saved)) and NamedFile(saved).stands_for(saved)
  }
}

// What's saved is never refused, and comes back as it was, whatever the levels are named.
pub proof fn comes_back_as_it_was(saved: Saved) {
  claim if saved.to_json() returns text and Saved.from_json(text) fails _ { false }
  claim if saved.to_json() returns text and Saved.from_json(text) returns found {
    found == Saved { ..saved, is_old: false }
  }

  if saved.to_json() returns text { is_read_as(text, NamedFile(saved), saved) }
}

proof fn is_read_as(text: Str, written: NamedFile, saved: Saved) {
  require json.means_as_saved(text, written) and written.stands_for(saved)

  claim if Saved.from_json(text) fails _ { false }
  claim if Saved.from_json(text) returns found { found == Saved { ..saved, is_old: false } }

  is_decoded(text, written)
  if json.decode_saved<NamedFile>(text) returns file {
    a_copy_stands_for_the_same(file, written, saved)
    is_accepted(file.plan, saved.plan)
    if Saved.from_json(text) returns found { is_unambiguous(file.plan, found.plan, saved.plan) }
  }
}

proof fn is_decoded(text: Str, written: NamedFile) {
  require json.means_as_saved(text, written)

  claim json.is_copy(json.decode_saved<NamedFile>(text), written)
}
