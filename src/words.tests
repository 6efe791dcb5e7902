import ./sample

const prices = sample.starting_plan.costs

expect step_name(prices, Step { stream: :speaker, cut: :detail(2) }) == "Speaker to 180p"
expect step_name(prices, Step { stream: :screen, cut: :rate(1) }) == "Screen to 5 fps"
expect step_name(prices, Step { stream: :thumbnails, cut: :keep(4) }) == "Thumbnails at most 4"
expect step_name(prices, Step { stream: :voices, cut: :keep(0) }) == "Voices off"

test "a step to a detail is told from one to a rate of the same name" {
  var costs = prices
  costs.speaker.details = ["720p", "360p", "low"]
  costs.speaker.rates = ["30 fps", "low", "7 fps"]
  expect step_name(costs, Step { stream: :speaker, cut: :detail(2) }) == "Speaker to low (detail)"
  expect step_name(costs, Step { stream: :speaker, cut: :rate(1) }) == "Speaker to low (rate)"
  expect step_name(costs, Step { stream: :speaker, cut: :rate(2) }) == "Speaker to 7 fps"
}
