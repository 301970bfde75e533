// Returns the next interval in seconds, for a sensor whose step is 5.
fn after(last_seconds: Int, amount: u32, battery: Percent = 90) -> Int {
  last_ms = last_seconds * 1_000
  next_interval(last_ms, Change { amount, over_ms: last_ms }, 5, battery) / 1_000
}

test "the faster a reading moves, the sooner the sensor wakes" {
  expect [after(600, 0), after(600, 5), after(600, 10), after(600, 25)] == [600, 600, 300, 120]
  expect after(600, each(u32(50), u32.max_value())) == 60
}

test "once things are calm, the interval doubles back up to ten minutes" {
  expect [after(8, 0), after(60, 1), after(240, 0), after(480, 0)] == [16, 120, 480, 600]
}

test "a low battery is spared" {
  expect after(600, 1_000, battery: 21) == 60
  expect after(600, 1_000, battery: 20) == 300
  expect after(1_200, 0, battery: 20) == 1_800
}
