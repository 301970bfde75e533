// Measures the sleep that a request reports, if it was a clean one, for its timer to learn from.
import ./clock { ClockMs, Instant }
import ./plan { Plan }
import ./protocol { Request, Slept }
import ./sensor { Sensor }
import ./timer { Timer, long_sleeps_dilute_a_delay }

// In a sleep this long, the radio's delay is too small to matter, whatever the interval.
const long_sleep_ms = 60_000

// Returns the sensor's timer, with whatever this request shows about its speed.
pub fn timer_for(request: Request, known: Sensor?, now: Instant) -> Timer {
  // A clean sleep is always learned from, once, if it lasted half the interval or a minute.
  claim if known is some(before) and before.plan.timer.rating == request.rating {
    if request.slept is some(slept)
        and before.pending_timer is none
        and is_followed_by(before.plan, request, now)
        and could_have_given(before.plan, slept)
        and asleep_ms(before.plan, slept, now) >= min(before.plan.interval_ms / 2, 60_000) {
      result == before.plan.timer.after_sleep(slept.ticks, asleep_ms(before.plan, slept, now))
    } else {
      result == latest_timer(before)
    }
  } else {
    result.rating == request.rating and result.tick_ps == request.rating.tick_ns * 1_000
  }

  sensor = known else return Timer(request.rating)
  if sensor.plan.timer.rating != request.rating { return Timer(request.rating) }
  learned_timer(request, sensor, now) else sensor.plan.timer
}

// Returns the timer that has learned from the planned sleep, if this request or an earlier one has
// shown that. It's only measured once, or a retry would confirm its own measurement.
pub fn learned_timer(request: Request, known: Sensor, now: Instant) -> Timer? {
  known.pending_timer else measure_sleep(known.plan, request, now)
}

// Returns the timer once it has learned from this plan's sleep, if the request reports a clean one.
fn measure_sleep(planned: Plan, request: Request, now: Instant) -> Timer? {
  if request.rating != planned.timer.rating or not request.id.is_next_after(planned.id) {
    return none
  }

  slept = try request.slept
  if planned.count_at(planned.heard.ms + slept.lag_ms) != slept.ticks { return none }
  since_heard_ms = try now.ms_since(planned.heard)
  ms = since_heard_ms - slept.lag_ms - slept.awake_ms

  // A crowded radio or a late retry can leave a sleep of seconds between two of many minutes. The
  // radio's delay is part of every measurement, and in that one it would pass for drift.
  if ms < min(planned.interval_ms / 2, long_sleep_ms) { return none }
  planned.timer.after_sleep(slept.ticks, ms)
}

// However short a sleep was, timing it 50 ms wrong can't spoil a settled sensor's estimate. That
// gets no worse, or stays within 0.2% of the real speed, and 0.1% for an interval of two minutes.
pub proof fn radio_delay_is_not_drift(
  known: Sensor,
  request: Request,
  slept: Slept,
  now: Instant,
  real_ps: Int,
) {
  require request.rating == known.plan.timer.rating, request.slept == slept
  require request.rating.could_run_at(real_ps)
  require (asleep_ms(known.plan, slept, now) * 1_000_000_000 - slept.ticks * real_ps).abs()
    <= 50 * 1_000_000_000

  spec error_ps = (timer_for(request, known, now).tick_ps - real_ps).abs()
  spec is_worse = error_ps > (latest_timer(known).tick_ps - real_ps).abs()
  claim if is_worse and known.plan.interval_ms >= 60_000 { error_ps * 500 <= real_ps }
  claim if is_worse and known.plan.interval_ms >= 120_000 { error_ps * 1_000 <= real_ps }

  long_sleeps_dilute_a_delay(slept.ticks, asleep_ms(known.plan, slept, now), real_ps)
}

// ## Terms for the claims

spec fn latest_timer(sensor: Sensor) -> Timer { sensor.pending_timer else sensor.plan.timer }

// A sleep runs from the reply until the sensor wakes, so it leaves out the retries at both ends.
spec fn asleep_ms(planned: Plan, slept: Slept, now: Instant) -> Int {
  (now.ms - slept.awake_ms) - (planned.heard.ms + slept.lag_ms)
}

// Whether this plan's reply, at the lag that's reported, has the count that's reported.
spec fn could_have_given(planned: Plan, slept: Slept) -> Bool {
  ms = ClockMs.of(planned.heard.ms + slept.lag_ms) else return false
  planned.answer(Instant { ..planned.heard, ms }) == :sleep(slept.ticks, slept.lag_ms)
}

// Whether the sensor has rebooted, woken unheard or slept on a count of its own since this plan, or
// has slept twice as long as its count takes on a timer that's 30% fast, or the server has
// restarted.
pub spec fn is_interrupted(planned: Plan, request: Request, now: Instant) -> Bool {
  slept = request.slept else return true
  request.id.boot != planned.id.boot
    or request.id.wakeup != planned.id.wakeup + 1
    or not could_have_given(planned, slept)
    or now.run != planned.heard.run
    or asleep_ms(planned, slept, now) * 1_000_000 * 100
      >= 2 * slept.ticks * request.rating.tick_ns * 70
}

// Whether this is the sensor's next wakeup, and neither it nor the server has restarted.
spec fn is_followed_by(planned: Plan, request: Request, now: Instant) -> Bool {
  request.id.boot == planned.id.boot
    and request.id.wakeup == planned.id.wakeup + 1
    and now.run == planned.heard.run
}

// A timer with a new rating starts from that rating.
pub spec fn has_learned_nothing_since(sensor: Sensor, before: Sensor) -> Bool {
  if sensor.plan.timer.rating == before.plan.timer.rating {
    latest_timer(sensor) == latest_timer(before)
  } else {
    latest_timer(sensor).tick_ps == sensor.plan.timer.rating.tick_ns * 1_000
  }
}
