import ./costs { Total }
import ./fixtures { rungs_costing }
import ./plan { Percent }

const three_rungs = rungs_costing([1000, 500, 100])

fn course_of(margin_percent: Percent, wait_seconds: u8, speeds: [Int]) -> Course {
  cautious_course(three_rungs, Caution { margin_percent, wait_seconds }, speeds)
}

test "a margin stops a call flapping around a threshold" {
  speeds = [1010, 990, 1010, 990, 1099, 1100]
  expect plain_course(three_rungs, speeds) == [0, 1, 0, 1, 0, 0]
  expect course_of(10, 0, speeds) == [0, 1, 1, 1, 1, 0]
}

test "a call steps down at once, and a dip starts its wait again" {
  expect course_of(0, 2, [2000, 100, 2000, 2000, 100, 2000, 2000, 2000]) == [0, 2, 2, 2, 2, 2, 2, 0]
}

test "a call climbs only as far as the whole wait has earned" {
  expect course_of(0, 2, [100, 600, 2000, 2000, 2000]) == [2, 2, 2, 1, 0]
}

test "a call that was cut off comes back at the bottom, without waiting" {
  expect course_of(50, 2, [99, 100, 0, 2000, 2000, 2000]) == [none, 2, none, 2, 2, 0]
}

test "changes, seconds held down and dead air are counted" {
  expect tally_of(three_rungs, [0, 2, 2, none, none, 2, 0], [0, 2, 1, none, none, 0, 0])
    == Tally { changes: 4, seconds_held_down: 2, seconds_of_dead_air: 2 }
  expect tally_of(three_rungs, [], [])
    == Tally { changes: 0, seconds_held_down: 0, seconds_of_dead_air: 0 }
}

test "there's one change between each stretch on a rung and the next" (drawn: List<u8?>) {
  rungs = rungs_costing(List.filled(256, Total(1)))
  course: Course = drawn.map(rung => rung.map(at => Size(at)))
  stretches = course.chunks_by(rung => rung)
  expect tally_of(rungs, course, course).changes == max(stretches.size - 1, 0)
}

test "with no margin and no wait, a replay is the plain ladder" (
  totals: List<u8>,
  speeds: List<u8>,
) {
  rungs = rungs_costing(totals.map(total => Total(total)))
  replayed = speeds.map(speed => Int(speed))
  expect cautious_course(rungs, Caution { margin_percent: 0, wait_seconds: 0 }, replayed)
    == plain_course(rungs, replayed)
}
