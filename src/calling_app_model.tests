// A calling app that can be run, so it reads the file's real text. It shares no code with the one
// in the proof, or with the replay.
import ./connections { Conditions, Connection }
import ./fixtures { DrawnPlan, Silences }
import ./ladder { rungs_for }
import ./plan { Caution, Plan }
import ./quality { Stream }
import ./replay { Replay }
import ./sample
import ./saved { Saved, SavedRung }

// What a calling app would do with the file, written from README.md's words.
pub fn follow(rungs: [SavedRung], caution: Caution, speeds: [Int]) -> List<Size?> {
  var course = List<Size?>(), at = 0, last_change: Int? = none
  for second, speed in speeds {
    was = at
    is_settling = last_change is some(changed) and second - changed < caution.settle_seconds
    fits = at < rungs.size and speed >= rungs[at].down_below_kbps
    if is_settling and fits and receives_something(rungs[at]) {
      course.push(rungs[at].rung)
      continue
    }

    while at < rungs.size and speed < rungs[at].down_below_kbps { at += 1 }
    if at == rungs.size and speed >= rungs[at - 1].up_at_kbps { at -= 1 }
    recent = speeds[max(second - caution.wait_seconds, 0)..second + 1]
    while at > 0 and recent.all(each => each >= rungs[at - 1].up_at_kbps) { at -= 1 }
    if second > 0 and at != was { last_change = second }
    course.push(rungs.get(at)?.rung)
  }

  course
}

pub fn receives_something(entry: SavedRung) -> Bool {
  Stream.all.any(stream => entry.receives.of(stream).count > 0)
}

fn expect_file_to_match_replay(plan: Plan, speeds: [Int]) {
  in_file = Saved.from_json(Saved(plan).to_json()).thresholds
  expect in_file.map(entry => entry.meeting) == plan.meetings.map(meeting => meeting.name)
  for at, meeting in plan.meetings {
    rungs = rungs_for(plan, meeting)
    expect in_file[at].rungs.all(entry => entry.receives == rungs[entry.rung].call)
    expect follow(in_file[at].rungs, plan.caution, speeds)
      == Replay(rungs, plan.caution, speeds).cautious
  }
}

test "an app that follows the sample's thresholds does what was replayed" (
  connection: Connection,
  seed: u32,
  caution: Caution,
) {
  plan = Plan { ..sample.starting_plan, caution }
  expect_file_to_match_replay(plan, connection.speeds(Conditions { ..plan.conditions, seed }))
}

// Each speed is at or beside one of the plan's own thresholds.
test "an app that follows any plan's thresholds does what was replayed" (
  drawn: DrawnPlan,
  choices: List<(u8, Bool, Bool)>,
) {
  plan = drawn.plan()
  rungs = Saved(plan).thresholds[0].rungs
  speeds = choices.map(((choice, is_up, is_short)) => {
    near = rungs[choice % rungs.size]
    (if is_up { near.up_at_kbps } else { near.down_below_kbps }) - if is_short { 1 } else { 0 }
  })

  expect_file_to_match_replay(plan, speeds)
}

test "an app that settles gets no stream in just the seconds that it would otherwise" (
  drawn: Silences,
  connection: Connection,
  caution: Caution,
) {
  plan = Plan { ..drawn.plan(), caution }
  speeds = connection.speeds(plan.conditions)
  expect_file_to_match_replay(plan, speeds)

  in_file = Saved(plan).thresholds[0].rungs
  live = in_file.filter(receives_something)
  settled = follow(in_file, caution, speeds)
  for second, rung in follow(in_file, Caution { ..caution, settle_seconds: 0 }, speeds) {
    expect live.any(entry => entry.rung == settled[second]) == live.any(entry => entry.rung == rung)
  }
}
