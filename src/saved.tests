import ./connections { Conditions, Connection }
import ./driver { Driver, down, right }
import ./fixtures { DrawnPlan, old_sample, sample_before_settling, sample_file }
import ./plan { Caution }
import ./quality { PerStream, Step, Stream }
import ./replay { Replay }
import ./sample
import ./words

test "any plan reads back as it was saved" (drawn: DrawnPlan) {
  plan = drawn.plan()
  read_back = Saved.from_json(Saved(plan).to_json())
  expect read_back.plan == plan and read_back.is_up_to_date()
}

test "a plan that breaks a rule is refused" {
  (was, now) = each(
    (`"Team"`, `"Lecture"`),
    (`"Team"`, `" "`),
    (`"30 fps": 1500`, `"30 fps": -1`),
    (`"thumbnails": 12`, `"thumbnails": 65536`),
    (`"settle_seconds": 0`, `"settle_seconds": 256`),
    (`"settle_seconds": 0`, `"settle_seconds": -1`),
    (`"settle_seconds": 0`, `"settle_seconds": 2.5`),
    (`"seed": 1`, `"seed": 1, "colour": 2`),
    (`"stream": "screen"`, `"stream": "chat"`),
  )
  expect Saved.from_json(sample_file.replace(was, now)) fails json.Error { .. }
}

test "the settling time is always written, and changes nothing else in the file" {
  var plan = sample.starting_plan
  plan.caution.settle_seconds = each(0, 10, 255)
  wait = `"wait_seconds": 4`
  settle = "\"settle_seconds\": {plan.caution.settle_seconds}"
  expect Saved(plan).to_json() == sample_before_settling.replace(wait, "{wait},\n      {settle}")
}

test "thresholds go out of date when a cost is edited by hand" {
  expect not Saved.from_json(sample_file.replace(`"30 fps": 1500`, `"30 fps": 1400`))
    .is_up_to_date()
}

// The path of each number and name that's in `value`, which is itself at `path`.
fn paths_in(value: json.Tree, path: [Text]) -> List<List<Text>> {
  var paths = List<List<Text>>()
  match value {
    :list(items) => for at, item in items { paths.append(paths_in(item, path + ["{at}"])) }
    :object(fields) => for at, name in fields.names {
      paths.append(paths_in(fields.values[at], path + [name]))
    }
    else => paths.push(copy path)
  }

  paths
}

// The sample's file, with one of the values in its thresholds replaced. Also says if that differs.
fn with_value(is_old: Bool, place: Size, new_value: fn(json.Tree) -> json.Tree) -> (Text, Bool) {
  var file = json.parse(if is_old { old_sample } else { sample_file }).tree()
  paths = paths_in(file.get("thresholds") else panic("there are no thresholds"), ["thresholds"])
  differs = file.edit_at(paths[place % paths.size].map(step => step[..]), value => {
    replace(edit value, new_value(value)) != value
  })

  (file.json(), differs else panic("there's no such place"))
}

fn expect_only_out_of_date(is_old: Bool, place: Size, number: Int, name: Str) {
  (contents, differs) = with_value(is_old, place, was => {
    if was is :number(_) { json.from_int(number) } else { json.from_text(name) }
  })

  found = Saved.from_json(contents)
  expect found.plan == sample.starting_plan and found.is_old == is_old
  expect found.is_up_to_date() == not differs
}

test "a wrong whole number or name anywhere in the thresholds only makes them out of date" (
  is_old: Bool,
  place: u16,
  number: Int,
  name: Text,
) {
  expect_only_out_of_date(is_old, place, number, name)
}

// The first meeting's name, and all that its first rung has.
const first_places = 16

test "so does each of these, in each field" {
  (number, name) = each(
    (Int.min_value(), ""),
    (-1, "720p"),
    (65537, "low"),
    (Int.max_value(), "a\u{0}\nlong name"),
  )
  expect_only_out_of_date(each(false, true), each(0..first_places), number, name)
}

test "a value of the wrong kind in the thresholds is refused, as is a number beyond the limit" {
  written =
    each("1.5", "true", "[]", "the other kind", "9223372036854775808", "-9223372036854775809")
  (contents, _) = with_value(each(false, true), each(0..first_places), was => {
    other_kind = if was is :number(_) { json.from_text("1") } else { json.from_int(1) }
    json.Tree.read_json(written) else other_kind
  })

  expect Saved.from_json(contents) fails json.Error { .. }
}

// What a calling app would do with the file, written from README.md's words.
fn follow(rungs: [SavedRung], caution: Caution, speeds: [Int]) -> List<Size?> {
  var course = List<Size?>(), at = 0, last_change: Int? = none
  for second, speed in speeds {
    was = at
    is_settling = last_change is some(changed) and second - changed < caution.settle_seconds
    fits = at < rungs.size and speed >= rungs[at].down_below_kbps
    if is_settling and fits and receives_something(rungs[at]) {
      course.push(rungs[at].rung)
      continue
    }

    while at < rungs.size and speed < rungs[at].down_below_kbps { at += 1 }
    if at == rungs.size and speed >= rungs[at - 1].up_at_kbps { at -= 1 }
    recent = speeds[max(second - caution.wait_seconds, 0)..second + 1]
    while at > 0 and recent.all(each => each >= rungs[at - 1].up_at_kbps) { at -= 1 }
    if second > 0 and at != was { last_change = second }
    course.push(rungs.get(at)?.rung)
  }

  course
}

fn receives_something(entry: SavedRung) -> Bool {
  Stream.all.any(stream => entry.receives.of(stream).count > 0)
}

fn expect_file_to_match_replay(plan: Plan, speeds: [Int]) {
  in_file = Saved.from_json(Saved(plan).to_json()).thresholds
  expect in_file.map(entry => entry.meeting) == plan.meetings.map(meeting => meeting.name)
  for at, meeting in plan.meetings {
    rungs = rungs_for(plan, meeting)
    expect in_file[at].rungs.all(entry => entry.receives == rungs[entry.rung].call)
    expect follow(in_file[at].rungs, plan.caution, speeds)
      == Replay(rungs, plan.caution, speeds).cautious
  }
}

test "an app that follows the sample's thresholds does what was replayed" (
  connection: Connection,
  seed: u32,
  caution: Caution,
) {
  plan = Plan { ..sample.starting_plan, caution }
  expect_file_to_match_replay(plan, connection.speeds(Conditions { ..plan.conditions, seed }))
}

// Each speed is at or beside one of the plan's own thresholds.
test "so does one that follows any plan's" (drawn: DrawnPlan, choices: List<(u8, Bool, Bool)>) {
  plan = drawn.plan()
  rungs = Saved(plan).thresholds[0].rungs
  speeds = choices.map(((choice, is_up, is_short)) => {
    near = rungs[choice % rungs.size]
    (if is_up { near.up_at_kbps } else { near.down_below_kbps }) - if is_short { 1 } else { 0 }
  })

  expect_file_to_match_replay(plan, speeds)
}

fn count_changes(course: [Size?]) -> Int { course.chunks_by(rung => rung).size - 1 }

// The proofs stop before the pages, which could pass them the wrong plan, meeting or caution.
test "after edits, each meeting's Replay and Thresholds pages show what would be saved" {
  meeting = each(0..sample.starting_plan.meetings.size)
  var driver = Driver.new()
  replay_screen = driver.press("{down.repeat(4)}x6m40\rw7\rt12\rp6000\rn{right.repeat(meeting)}")
  thresholds_screen = driver.press("7")
  plan = driver.app.plan
  in_file = Saved(plan).thresholds[meeting].rungs

  rows = in_file.map(entry => {
    speeds = "{entry.down_below_kbps.with_commas()} {entry.up_at_kbps.with_commas()}"
    "\n{entry.rung} {words.rung_name(plan, entry.rung)} {speeds}"
  })

  expect thresholds_screen.contains("Come back up at" + rows.join("") + "\n")

  for connection in Connection.all {
    speeds = connection.speeds(Conditions { peak_kbps: 6000, seed: 2 })
    plain = speeds.map(speed => in_file.first_where(entry => entry.down_below_kbps <= speed)?.rung)
    followed =
      follow(in_file, Caution { margin_percent: 40, wait_seconds: 7, settle_seconds: 12 }, speeds)
    held = List.filled_by(speeds.size, at => followed[at] != plain[at]).count(is_held => is_held)
    dead_air = followed.count(rung => rung is none)  // Each of these rungs has a voice.
    changes = "{count_changes(plain)} {count_changes(followed)}"
    expect replay_screen.contains("{connection.title} {changes} {held} s {dead_air} s")
  }
}

// Each stream is absent or present, free or paid for, and kept or dropped at any point.
data Silences {
  is_present: PerStream<Bool>,
  is_free: PerStream<Bool>,
  dropped: List<Stream>,
  peak_kbps: u16,
}

fn Silences.plan(self) -> Plan {
  var plan = sample.starting_plan
  plan.steps = @dropped.map(stream => Step { stream, cut: :keep(0) })
  plan.conditions.peak_kbps = @peak_kbps
  for stream in Stream.all {
    plan.meetings[0].counts.of(stream) = if @is_present.of(stream) { 1 } else { 0 }
    if @is_free.of(stream) {
      plan.costs.of(stream).media[0][0] = 0
      plan.costs.of(stream).overhead[0] = 0
    }
  }

  plan
}

test "the Replay page counts the seconds in which an app that follows the file gets no stream" (
  drawn: Silences,
) {
  plan = drawn.plan()
  var driver = Driver.new(plan)
  lines = driver.press("6").lines().map(line => copy line)
  in_file = Saved(plan).thresholds[0].rungs
  live = in_file.filter(receives_something)
  for connection in Connection.all {
    followed = follow(in_file, plan.caution, connection.speeds(plan.conditions))
    silent = followed.count(rung => not live.any(entry => entry.rung == rung))
    expect lines.any(line => line.starts_with(connection.title) and line.ends_with(" {silent} s"))
  }
}

test "an app that settles gets no stream in just the seconds that it would otherwise" (
  drawn: Silences,
  connection: Connection,
  caution: Caution,
) {
  plan = Plan { ..drawn.plan(), caution }
  speeds = connection.speeds(plan.conditions)
  expect_file_to_match_replay(plan, speeds)

  in_file = Saved(plan).thresholds[0].rungs
  live = in_file.filter(receives_something)
  settled = follow(in_file, caution, speeds)
  for second, rung in follow(in_file, Caution { ..caution, settle_seconds: 0 }, speeds) {
    expect live.any(entry => entry.rung == settled[second]) == live.any(entry => entry.rung == rung)
  }
}
