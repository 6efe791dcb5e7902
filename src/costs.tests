import ./sample

const prices = sample.starting_plan.costs

test "a total has each copy of each stream, with its overhead" {
  call = PerStream {
    voices: Feed { count: 3, rate: 2 },
    speaker: Feed { count: 1, detail: 1 },
    thumbnails: Feed { count: 8, detail: 2, rate: 1 },
    screen: Feed { count: 0 },
  }

  expect total(prices, call) == 3 * (36 + 6) + (600 + 80) + 8 * (40 + 8)
}

test "the largest numbers that can be entered add up exactly" {
  most: Kbps = 4_294_967_295
  dearest = StreamCosts { details: ["best"], rates: ["best"], media: [[most]], overhead: [most] }
  feed = Feed { count: 65_535 }
  expect total(
    PerStream { voices: dearest, speaker: dearest, thumbnails: dearest, screen: dearest },
    PerStream { voices: feed, speaker: feed, thumbnails: feed, screen: feed },
  ) == 8 * 65_535 * 4_294_967_295
}
