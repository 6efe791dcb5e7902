const team = full_quality(PerStream { voices: 3, speaker: 1, thumbnails: 8, screen: 0 })

fn after_cuts(stream: Stream, cuts: [Cut]) -> Feed {
  var call = team
  for cut in cuts { call = Step { stream, cut }.applied_to(call) }
  call.of(stream)
}

test "each cut lowers one side of a stream" {
  expect after_cuts(:thumbnails, [:detail(:medium)]) == Feed { count: 8, detail: :medium }
  expect after_cuts(:thumbnails, [:rate(:low)]) == Feed { count: 8, rate: :low }
  expect after_cuts(:thumbnails, [:keep(4)]) == Feed { count: 4 }
}

test "a milder cut after a harsher one gives nothing back" {
  expect after_cuts(:speaker, [:detail(:low), :detail(:medium)]).detail == :low
  expect after_cuts(:speaker, [:rate(:low), :rate(:high)]).rate == :low
  expect after_cuts(:thumbnails, [:keep(0), :keep(4)]).count == 0
}

test "a stream that the meeting lacks isn't changed" {
  expect after_cuts(:screen, [:detail(:low), :rate(:low), :keep(1)]) == team.screen
}
