import ./connections { Connection }
import ./costs { Total }
import ./fixtures { rungs_costing }
import ./ladder { rungs_for }
import ./plan { Percent, Plan }
import ./quality { Step }
import ./sample

const three_rungs = rungs_costing([1000, 500, 100])

fn course_of(margin_percent: Percent, wait_seconds: u8, speeds: [Int]) -> Course {
  cautious_course(three_rungs, Caution { margin_percent, wait_seconds }, speeds)
}

test "a margin stops a call flapping around a threshold" {
  speeds = [1010, 990, 1010, 990, 1099, 1100]
  expect plain_course(three_rungs, speeds) == [0, 1, 0, 1, 0, 0]
  expect course_of(10, 0, speeds) == [0, 1, 1, 1, 1, 0]
}

test "a call steps down at once, and a dip starts its wait again" {
  expect course_of(0, 2, [2000, 100, 2000, 2000, 100, 2000, 2000, 2000]) == [0, 2, 2, 2, 2, 2, 2, 0]
}

test "a call climbs only as far as the whole wait has earned" {
  expect course_of(0, 2, [100, 600, 2000, 2000, 2000]) == [2, 2, 2, 1, 0]
}

test "a call that was cut off comes back at the bottom, without waiting" {
  expect course_of(50, 2, [99, 100, 0, 2000, 2000, 2000]) == [none, 2, none, 2, 2, 0]
}

fn settling_course(wait_seconds: u8, settle_seconds: u8, speeds: [Int]) -> Course {
  cautious_course(three_rungs, Caution { margin_percent: 0, wait_seconds, settle_seconds }, speeds)
}

test "a change puts the next climb off, whichever way it went" {
  expect settling_course(0, 3, [1000, 100, 500, 500, 500, 1000, 1000, 1000])
    == [0, 2, 2, 2, 1, 1, 1, 0]
}

test "starting a call isn't a change, on any rung or with none" {
  expect settling_course(0, 9, [100, 1000]) == [2, 0]
  expect settling_course(0, 9, [0, 1000]) == [none, 0]
  expect settling_course(0, 9, []) == []
}

test "a climb that was put off isn't owed" {
  expect settling_course(0, 3, [1000, 100, 1000, 1000, 100, 500]) == [0, 2, 2, 2, 2, 1]
}

test "the wait runs alongside the settling time" {
  speeds = [1000, 100, 1000, 1000, 1000, 1000, 1000]
  expect settling_course(2, 4, speeds) == [0, 2, 2, 2, 2, 0, 0]
  expect settling_course(4, 2, speeds) == [0, 2, 2, 2, 2, 2, 0]
}

test "a settling call still leaves a rung that stops fitting, and then settles again" {
  expect settling_course(0, 3, [1000, 500, 499, 1000, 1000, 1000]) == [0, 1, 2, 2, 2, 0]
  expect settling_course(0, 3, [1000, 500, 99]) == [0, 1, none]
}

test "a settling call that's cut off comes back at once, and then settles again" {
  speeds = [1000, 0, 1000, 1000, 1000, 1000]
  expect settling_course(1, 3, speeds) == [0, none, 2, 2, 2, 0]
  expect settling_course(0, 3, speeds) == [0, none, 0, 0, 0, 0]
}

const one_to_one = 0
const lecture = 2

fn sample_replay(
  meeting: Size,
  connection: Connection,
  caution: Caution,
  plan: Plan = sample.starting_plan,
) -> Replay {
  Replay(rungs_for(plan, plan.meetings[meeting]), caution, connection.speeds(plan.conditions))
}

fn settling_for(settle_seconds: u8) -> Caution {
  Caution { ..sample.starting_plan.caution, settle_seconds }
}

// The Replay page's four counts.
fn Replay.counts(self) -> (Int, Int, Int, Int) {
  counted = @tally()
  (@plain_changes(), counted.changes, counted.seconds_held_down, counted.seconds_of_dead_air)
}

// The start and each change, as in "0:00 on 0, 0:36 on 4".
fn Replay.story(self) -> Text {
  var moves = List<Text>()
  for second, rung in @cautious {
    if second > 0 and rung == @cautious[second - 1] { continue }
    place = if rung is some(at) { "on {at}" } else { "cut off" }
    moves.push("{second / 60}:{(second % 60).zero_pad(2)} {place}")
  }

  moves.join(", ")
}

test "with a settling time of 0 or 1, the Lecture's changes can be a second or two apart" {
  replayed = sample_replay(lecture, :shared_line, settling_for(each(0, 1)))
  expect replayed.counts() == (12, 16, 91, 0)
  expect replayed.story().contains("0:49 on 3, 0:51 on 0")
  expect replayed.story().contains("3:57 on 3, 3:58 on 0")
}

test "settling times of 2 and 10 put the Lecture's climbs off" {
  two = sample_replay(lecture, :shared_line, settling_for(2))
  expect two.story().contains("0:49 on 3, 0:51 on 0")
  expect two.story().contains("3:57 on 3, 4:04 on 0")
  expect two.counts() == (12, 16, 97, 0)

  ten = sample_replay(lecture, :shared_line, settling_for(10))
  expect ten.story().contains("0:49 on 3, 1:03 on 0")
  expect ten.counts() == (12, 14, 135, 0)
}

test "One-to-one climbs in the second that its settling time is up" {
  (settle_seconds, moves, counts) = each(
    (9, "3:15 on 4, 3:24 on 0", (12, 12, 24, 0)),
    (10, "3:15 on 4, 3:25 on 0", (12, 12, 25, 0)),
    (255, "0:36 on 4, 4:51 on 0", (12, 2, 168, 0)),
  )
  replayed = sample_replay(one_to_one, :shared_line, settling_for(u8(settle_seconds)))
  expect replayed.story().contains(moves)
  expect replayed.counts() == counts
}

test "the Lecture on Home Wi-Fi steps down just after it starts, and stays there" {
  replayed = sample_replay(lecture, :home, settling_for(21))
  expect replayed.story() == "0:00 on 0, 0:02 on 3"
  expect replayed.counts() == (91, 1, 146, 0)
  expect sample_replay(lecture, :home, settling_for(0)).counts() == (91, 3, 145, 0)
}

test "a call settles even with no margin and no wait" {
  caution = Caution { margin_percent: 0, wait_seconds: 0, settle_seconds: 10 }
  replayed = sample_replay(one_to_one, :shared_line, caution)
  expect replayed.story().contains("0:36 on 4, 0:46 on 0")
  expect replayed.counts() == (12, 12, 10, 0)
}

fn ending_in_silence() -> Plan {
  var plan = sample.starting_plan
  plan.steps.push(Step { stream: :voices, cut: :keep(0) })
  plan
}

test "a ladder that ends in silence has the same dead air with any settling time" {
  (settle_seconds, counts) = each(
    (0, (38, 19, 81, 80)),
    (10, (38, 19, 91, 80)),
    (30, (38, 17, 122, 80)),
    (255, (38, 16, 129, 80)),
  )
  caution = settling_for(u8(settle_seconds))
  expect sample_replay(one_to_one, :train, caution, ending_in_silence()).counts() == counts
}

test "a call climbs out of silence without settling, and then settles" {
  story = sample_replay(one_to_one, :train, settling_for(30), ending_in_silence()).story()
  expect story.contains("0:30 on 17, 0:44 on 4")
  expect story.contains("1:11 on 17, 1:21 on 4, 1:51 on 0")
}

test "a call settles on its lowest rung after being cut off" {
  replayed = sample_replay(lecture, :train, settling_for(10))
  expect replayed.story().contains("0:40 on 16, 0:50 on 9")
  expect replayed.counts() == (102, 29, 171, 48)
}

test "a call settles on a rung whose voice costs nothing" {
  var plan = sample.starting_plan
  plan.costs.voices.media[2][2] = 0
  plan.costs.voices.overhead[2] = 0
  expect sample_replay(one_to_one, :train, settling_for(10), plan).counts() == (38, 19, 95, 0)
}

test "changes, seconds held down and dead air are counted" {
  expect tally_of(three_rungs, [0, 2, 2, none, none, 2, 0], [0, 2, 1, none, none, 0, 0])
    == Tally { changes: 4, seconds_held_down: 2, seconds_of_dead_air: 2 }
  expect tally_of(three_rungs, [], [])
    == Tally { changes: 0, seconds_held_down: 0, seconds_of_dead_air: 0 }
}

test "there's one change between each stretch on a rung and the next" (drawn: List<u8?>) {
  rungs = rungs_costing(List.filled(256, Total(1)))
  course: Course = drawn.map(rung => rung.map(at => Size(at)))
  stretches = course.chunks_by(rung => rung)
  expect tally_of(rungs, course, course).changes == max(stretches.size - 1, 0)
}

test "with no margin, wait or settling time, a replay is the plain ladder" (
  totals: List<u8>,
  speeds: List<u8>,
) {
  rungs = rungs_costing(totals.map(total => Total(total)))
  replayed = speeds.map(speed => Int(speed))
  expect cautious_course(rungs, Caution { margin_percent: 0, wait_seconds: 0 }, replayed)
    == plain_course(rungs, replayed)
}
