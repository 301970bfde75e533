import ./helpers { at, plan_alone, request_from }
import ./protocol { RequestId }
import ./timer { Rating }

// The sensor got its reply at 2 s, slept for 6,000 ticks, and has been awake for 3 s.
fn second_request() -> Request {
  Request { ..request_from("a", 1), slept: Slept { ticks: 6_000, lag_ms: 2_000, awake_ms: 3_000 } }
}

// At 11.06 s, that sleep took 1% too long.
fn drift_after(request: Request, now: Instant = at(11_060)) -> Int {
  first = plan_alone(request_from("a"), none, at(0))
  plan_alone(request, first, now).plan.timer.drift_ppm()
}

test "only the sleep is measured, and not the retries before and after it" {
  expect drift_after(second_request()) == 5_000
  expect drift_after(second_request(), at(11_000)) == 0
}

test "nothing is learned across a missed wakeup or a reboot" {
  id = each(
    RequestId { boot: 1, wakeup: 2 },
    RequestId { boot: 2, wakeup: 0 },
    RequestId { boot: 2, wakeup: 1 },
  )
  expect drift_after(Request { ..second_request(), id }) == 0
}

test "nothing is learned from a sleep that the sensor chose itself" {
  expect drift_after(Request { ..second_request(), slept: none }) == 0
}

test "nothing is learned from a sleep that the sensor chose, and reports as the server's" {
  // Its three tries got no reply. So it missed its wakeup at 8 s, and slept a minute by itself.
  slept = Slept { ticks: 60_000, lag_ms: 0, awake_ms: 0 }
  expect drift_after(Request { ..second_request(), slept }, at(750 + 60_000)) == 0
}

test "nothing is learned across a restart of the server" {
  expect drift_after(second_request(), Instant { run: 2, ms: 11_060 }) == 0
}

test "what's been learned outlasts a reboot, but not a new timer" {
  known = plan_alone(second_request(), plan_alone(request_from("a"), none, at(0)), at(11_060))
  rebooted = Request { ..request_from("a"), id: RequestId { boot: 2, wakeup: 0 } }
  expect plan_alone(rebooted, known, at(200_000)).plan.timer.drift_ppm() == 5_000

  rating = Rating { tick_ns: 2_000_000, max_ticks: 1_000_000 }
  expect plan_alone(Request { ..rebooted, rating }, known, at(200_000)).plan.timer == Timer(rating)
}
