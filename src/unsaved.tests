import ./helpers { at, request_from }
import ./protocol { Slept }
import ./timer { Rating }

test "a report lapses when a sensor that was learned from while busy is planned with a new timer" {
  narrow = Rating { tick_ns: 1_000_000, max_ticks: 5_000 }
  slept = Slept { ticks: 5_000, lag_ms: 0, awake_ms: 4_950 }
  var state = State(), reports = Reports()
  _ = state.wake(Request { ..request_from("a"), rating: narrow }, at(0))
  _ = state.wake(Request { ..request_from("b"), rating: narrow }, at(10_000))
  expect state.wake(
    Request { ..request_from("a", 1), rating: narrow, slept },
    at(10_000),
  ) fails :busy
  expect state.sensors.get("a")?.pending_timer is not none

  reports.note(request_from("a", 2), at(20_000), Frozen.of(copy state))
  expect reports.current(Frozen.of(copy state)).keys() == ["a"]
  _ = state.wake(request_from("a", 3), at(30_000))
  expect reports.current(Frozen.of(copy state)).is_empty()
}
