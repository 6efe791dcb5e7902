import ./fixtures { rungs_costing }

test "a margin is rounded up, and the lowest rung has none" {
  expect thresholds_for(rungs_costing([1000, 1000, 501, 700, 100]), 10) == [
    Threshold { rung: 0, down_below: 1000, up_at: 1100 },
    Threshold { rung: 2, down_below: 501, up_at: 552 },
    Threshold { rung: 4, down_below: 100, up_at: 100 },
  ]
}

test "the widest margin on the largest total is still exact in JavaScript" {
  expect thresholds_for(rungs_costing([1 << 51, 0]), 255)[0].up_at < 1 << 53
}
