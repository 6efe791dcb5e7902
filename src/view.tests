import ./sample

test "the ladder's steps are listed" {
  var app = App { plan: sample.starting_plan }, session = ui.Session.new((80, 24))
  frame = session.render((edit provider) => with ui.View = edit provider { show(edit app) })
  expect frame.text().contains("Full quality") and frame.text().contains("Speaker to 360p")
}
