import ./quality { PerStream, full_quality }
import ./sample

const all_hands = full_quality(PerStream { voices: 3, speaker: 1, thumbnails: 12, screen: 1 })

fn sketch(
  full: Call,
  call: Call,
  beats: Int = 0,
  costs: Costs = sample.starting_plan.costs,
) -> Text {
  var session = ui.Session.new((80, 10))
  session
    .render((edit provider) => with ui.View = edit provider { show_at(costs, full, call, beats) })
    .text()
}

test "each thumbnail that's received is drawn" {
  var call = all_hands
  call.thumbnails.count = each(12, 4, 0)
  expect sketch(all_hands, call).count("_o)") + sketch(all_hands, call).count("_^)")
    == call.thumbnails.count
}

test "a dropped stream leaves an empty tile, and one that the meeting lacks leaves none" {
  var call = all_hands
  call.screen.count = 0
  call.voices.count = 0
  expect sketch(all_hands, call).contains("Screen off")
    and sketch(all_hands, call).contains("Silence")
  expect not sketch(call, call).contains("Screen off")
    and not sketch(call, call).contains("Silence")
}

test "small print is lost first" {
  var call = all_hands
  expect sketch(all_hands, call).contains("dates inside")
  call.screen.detail = 1
  expect sketch(all_hands, call).contains("Ship the beta")
    and not sketch(all_hands, call).contains("dates")
}

test "a lower rate holds each frame for longer" {
  var call = full_quality(PerStream { voices: 0, speaker: 1, thumbnails: 0, screen: 0 })
  expect sketch(call, call, 0) != sketch(call, call, 1)
  call.speaker.rate = 2
  expect sketch(call, call, 0) == sketch(call, call, 8)
    and sketch(call, call, 8) != sketch(call, call, 9)
}

test "a list's first level is drawn at its best, its last at its worst, and none above a higher one" {
  level_count = each(1..=8)
  grades = List.filled_by(level_count, at => grade(Level(at), level_count))
  expect grades[0] is :high and (level_count == 1 or grades.last() == :low)
  expect grades.map(drawn => Int(drawn)).is_sorted()
}

test "the voices' detail and rate are given by name" {
  var call = all_hands
  call.voices.rate = 1
  expect sketch(all_hands, call).contains("3 voices, rich, at 40 ms")
}
