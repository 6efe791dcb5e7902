import ../driver { screen_after }

test "each rung that's ever reached has its two thresholds" {
  screen = screen_after("7")
  expect screen.contains("0 Full quality 1,636 1,882\n4 Speaker to 360p 736 847\n")
  expect screen.contains("16 Voices to muffled 16 16\n")
}

test "the margin and the wait can be changed" {
  screen = screen_after("7m50\rw12\r")
  expect screen.contains("0 Full quality 1,636 2,454")
  expect screen.contains("a margin of 50%, after a wait of 12 s")
  expect screen_after("7m256\r").contains("from 0 to 255")
}
