const usual = Conditions { peak_kbps: 5000, seed: 1 }

test "there's a speed for each second, and none is above the peak" (
  connection: Connection,
  conditions: Conditions,
) {
  speeds = connection.speeds(conditions)
  expect speeds.size == seconds and speeds.all(speed => 0 <= speed <= conditions.peak_kbps)
}

test "a seed repeats its speeds, and another seed doesn't" {
  connection = each(Connection.all)
  expect connection.speeds(usual) == connection.speeds(usual)
  expect connection.speeds(usual) != connection.speeds(Conditions { ..usual, seed: 2 })
}

test "a train loses its connection, and a home doesn't" (seed: u32) {
  conditions = Conditions { ..usual, seed }
  expect Connection.train.speeds(conditions).has(0)
  expect Connection.home.speeds(conditions).all(speed => speed >= 2500)
}
