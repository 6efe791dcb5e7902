import ./sample

const prices = sample.starting_plan.costs

test "a total has each copy of each stream, with its overhead" {
  call = PerStream {
    voices: Feed { count: 3, rate: :low },
    speaker: Feed { count: 1, detail: :medium },
    thumbnails: Feed { count: 8, detail: :low, rate: :medium },
    screen: Feed { count: 0 },
  }

  expect total(prices, call) == 3 * (36 + 6) + (600 + 80) + 8 * (40 + 8)
}

test "the largest numbers that can be entered add up exactly" {
  most = PerLevel<Kbps> { high: 4_294_967_295, medium: 0, low: 0 }
  dearest = StreamCosts { media: PerLevel { high: most, medium: most, low: most }, overhead: most }
  feed = Feed { count: 65_535 }
  expect total(
    PerStream { voices: dearest, speaker: dearest, thumbnails: dearest, screen: dearest },
    PerStream { voices: feed, speaker: feed, thumbnails: feed, screen: feed },
  ) == 8 * 65_535 * 4_294_967_295
}
