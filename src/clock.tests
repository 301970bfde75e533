import tasks

test "the clock keeps time, whatever offset it carries on from" (centuries: i16) {
  steady = SteadyClock(Int(centuries) * 36_500 * 24h)
  start = steady.now()
  _ = tasks.sleep(3s)
  expect steady.now().ms_since(start) == 3_000
}
