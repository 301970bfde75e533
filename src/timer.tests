const watch_crystal = Rating { tick_ns: 30_518, max_ticks: 0xff_ffff }
const watchdog = Rating { tick_ns: 8_000_000_000, max_ticks: 255 }

test "a count is the whole ticks that fit" {
  expect Timer(watch_crystal).count(1_000) == 32_767
  expect Timer(watchdog).count(8_000) == 1
  expect Timer(watchdog).count(23_999) == 2
}

test "there's no count for less than a tick, or for more than the timer holds" {
  timer = Timer(watchdog)
  expect timer.count(each(Int.min_value(), -8_000, 0, 7_999)) is none
  expect timer.reach_ms() == 2_040_000
  expect timer.count(2_040_000) == 255
  expect timer.count(each(2_048_000, Int.max_value())) is none
}

// Returns the drift after sleeps that should each have taken 80 s.
fn drift_after(sleeps_ms: [Int]) -> Int {
  var timer = Timer(watchdog)
  for ms in sleeps_ms { timer.learn(10, ms) }
  timer.drift_ppm()
}

test "a small drift is learned half at a time" {
  expect drift_after([80_800]) == 5_000
  expect drift_after([80_800, 80_800]) == 7_500
  expect drift_after([79_200]) == -5_000
}

test "a large drift is learned once two sleeps in a row agree" {
  expect drift_after([96_000]) == 0
  expect drift_after([96_000, 96_000]) == 200_000
  expect drift_after([56_000, 56_000]) == -300_000
  expect drift_after([96_000, 80_000, 96_000]) == 0
  expect drift_after([96_000, 88_000]) == 0
}

test "a sleep that no timer could explain is ignored, however often it comes" {
  ms = each(Int.min_value(), 0, 55_999, 104_001, 2 * 56_000, Int.max_value())
  expect drift_after([ms, ms, ms]) == 0
}
