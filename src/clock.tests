import tasks

test "the clock keeps time, whatever offset it carries on from" (centuries: i16) {
  steady = SteadyClock(Int(centuries) * 36_500 * 24h, reached: none)
  start = steady.now()
  _ = tasks.sleep(3s)
  expect steady.now().ms_since(start) == 3_000
}

test "the clock starts by the date, or at a later time that it has reached" (reached: ClockMs) {
  by_date = Clock.now().ms()
  expect SteadyClock(0s, reached).now().ms == max(by_date, reached)
}
