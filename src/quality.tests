const team = full_quality(PerStream { voices: 3, speaker: 1, thumbnails: 8, screen: 0 })

fn after_cuts(stream: Stream, cuts: [Cut]) -> Feed {
  var call = team
  for cut in cuts { call = Step { stream, cut }.applied_to(call) }
  call.of(stream)
}

test "each cut lowers one side of a stream" {
  expect after_cuts(:thumbnails, [:detail(1)]) == Feed { count: 8, detail: 1 }
  expect after_cuts(:thumbnails, [:rate(2)]) == Feed { count: 8, rate: 2 }
  expect after_cuts(:thumbnails, [:keep(4)]) == Feed { count: 4 }
}

test "a milder cut after a harsher one gives nothing back" {
  expect after_cuts(:speaker, [:detail(2), :detail(1)]).detail == 2
  expect after_cuts(:speaker, [:rate(2), :rate(0)]).rate == 2
  expect after_cuts(:thumbnails, [:keep(0), :keep(4)]).count == 0
}

test "a stream that the meeting lacks isn't changed" {
  expect after_cuts(:screen, [:detail(2), :rate(2), :keep(1)]) == team.screen
}
