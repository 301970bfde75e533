const watch_crystal = Rating { tick_ns: 30_518, max_ticks: 0xff_ffff }
const watchdog = Rating { tick_ns: 8_000_000_000, max_ticks: 255 }

test "a count is the whole ticks that fit" {
  expect Timer(watch_crystal).count(1_000) == 32_767
  expect Timer(watchdog).count(8_000) == 1
  expect Timer(watchdog).count(23_999) == 2
}

test "there's no count for less than a tick, or for more than the timer holds" {
  timer = Timer(watchdog)
  expect timer.count(each(Int.min_value(), -8_000, 0, 7_999)) is none
  expect timer.reach_ms() == 2_040_000
  expect timer.count(2_040_000) == 255
  expect timer.count(each(2_048_000, Int.max_value())) is none
}
