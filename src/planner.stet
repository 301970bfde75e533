// Chooses the interval and the slot for one new request. Nothing here waits, or reads a clock.
import ./clock { ClockMs, Instant, Millis }
import ./deadline { Earlier, LengthMs }
import ./drift
import ./pace { IntervalMs }
import ./plan { Plan, is_in_reach, max_sleep_ms }
import ./protocol { Limits, Name, Percent, Refusal, Request }
import ./radio { Slot, Window }
import ./sensor { Report, Sensor }
import ./stagger { Rhythm }
import ./timer { Timer }

// How long a watched sensor may go unheard, counted from when its request was first heard.
pub data Deadline { start: ClockMs, length_ms: LengthMs }

// Returns the sensor with its next wakeup planned. The `held` slots are taken, but cover no bench.
pub fn plan(request: Request, known: Sensor?, others: [Plan], held: [Slot], now: Instant) -> Sensor
    fails Refusal {
  spec its_timer = drift.timer_for(request, known, now)
  spec its_deadline = deadline_for(request, known, now)

  claim if succeeds {
    every other in others { not result.plan.slot.overlaps(other.slot) }
  }

  claim if succeeds {
    every slot in held { not result.plan.slot.overlaps(slot) }
  }

  // **Refusals.** A request is planned if, and only if, a slot is free within its timer's reach.
  claim every aim: Millis {
    if is_free(aim, its_timer, others, held, now) { succeeds }
  }

  claim if succeeds {
    result.plan.timer == its_timer and is_free(result.plan.slot.aim, its_timer, others, held, now)
  }

  claim if is_too_short(its_timer) { fails :short_timer } else { succeeds or fails :busy }

  claim if succeeds {
    result.plan.id == request.id and result.plan.timer.rating == request.rating
  }

  // A new plan can always be followed, now or in any retry while a whole tick is left.
  claim if succeeds { result.plan.answer(now) is :sleep(_, _) }
  claim if succeeds { result.plan.heard == now and result.plan.can_reach_slot() }

  // **Drift.** A missed wakeup or a reboot is never learned.
  claim if succeeds and known is some(sensor) and drift.is_interrupted(sensor.plan, request, now) {
    drift.has_learned_nothing_since(result, sensor)
  }

  // **The record.** No request changes a sensor's limits, and one that's new has none.
  claim if succeeds {
    result.plan.bench == request.bench
      and result.pending_timer is none
      and result.limits == (known?.limits else Limits { low: none, high: none, margin: 0 })
  }

  claim if succeeds { has_report_of(result, request, known, now) }

  // **Fresh starts.** A name that's not on record has its timer's rated speed, and nothing learned.
  claim if succeeds and known is none {
    result.plan.timer == Timer(request.rating)
      and result.plan.timer.tick_ps == request.rating.tick_ns * 1_000
  }

  // **Intervals.** The next request is compared with this one's reading.
  claim if succeeds {
    is_paced_after(result.plan, known, request.battery, its_deadline)
  }

  claim if succeeds {
    result.plan.interval_ms
        == at_most(min(interval_for(request, known, now), its_timer.reach_ms()), its_deadline)
      and result.plan.reading == request.reading
  }

  // **Deadlines.** A wakeup is only after its deadline if no earlier slot is free.
  claim every aim: Millis {
    if succeeds and is_free(aim, its_timer, others, held, now) and aim < result.plan.slot.aim {
      is_in_time(result.plan.slot.aim, its_deadline)
    }
  }

  // **Staggering.** Of the free slots that are in time, it gets the one nearest to a time that's
  // within a quarter of an interval of when the sensor is due. With nobody else on its bench,
  // that's just when it's due.
  claim if succeeds {
    any target: Millis {
      (target - now.ms - result.plan.interval_ms).abs() * 4 <= result.plan.interval_ms
        and is_nearest_to(result.plan, target, others, held, its_deadline)
    }
  }

  claim if succeeds and every other in others { other.bench != request.bench } {
    is_nearest_to(result.plan, now.ms + result.plan.interval_ms, others, held, its_deadline)
  }

  timer = drift.timer_for(request, known, now)
  window = window_for(timer, now) else fail :short_timer
  due = deadline_for(request, known, now)
  usual_ms = min(interval_for(request, known, now), timer.reach_ms())
  interval_ms = if due is some(limit) { Int(min(limit.length_ms, usual_ms)) } else { usual_ms }
  mates = rhythms_on(request.bench, others, now)
  wanted = now.ms + interval_ms + stagger.shift_ms(now.ms, interval_ms, mates, window.latest)
  taken = others.map(other => other.slot) + held
  free = if due is some(limit) {
    radio.nearest_free_by(taken, timer.tick_ms(), window, wanted, limit.length_ms + limit.start)
  } else {
    radio.nearest_free(taken, timer.tick_ms(), window, wanted)
  }

  slot = free else fail :busy
  Request { id, bench, reading, .. } = request
  Sensor {
    plan: Plan { id, heard: now, bench, reading, timer, interval_ms, slot },
    report: report_for(request, known, now),
    limits: known?.limits else Limits {},
    pending_timer: none,
  }
}

// Returns the sensor as a request that found the radio busy leaves it: with the same plan, but with
// that request's report and what it shows about the planned sleep.
pub fn after_busy(request: Request, known: Sensor, now: Instant) -> Sensor {
  spec its_timer = drift.timer_for(request, known, now)

  claim result.plan == known.plan and result.limits == known.limits
  claim has_report_of(result, request, known, now)

  // A missed wakeup or a reboot is never learned.
  claim if drift.is_interrupted(known.plan, request, now) {
    drift.has_learned_nothing_since(result, known)
  }

  // What a sleep showed isn't lost, and a retry doesn't count that sleep again.
  claim if known.plan.timer.rating == request.rating and known.plan.timer != its_timer {
    every next: Request {
      every later: Instant {
        if next.rating == request.rating { drift.timer_for(next, result, later) == its_timer }
      }
    }
  }

  Sensor {
    ..known,
    report: report_for(request, known, now),
    pending_timer: drift.learned_timer(request, known, now),
  }
}

// Returns the request's report, which a retry leaves as it was.
fn report_for(request: Request, known: Sensor?, now: Instant) -> Report {
  if known?.report is some(latest) and request.id == latest.id { return latest }
  Report(request, now)
}

pub fn interval_for(request: Request, known: Sensor?, now: Instant) -> IntervalMs {
  // It goes by how far the reading has moved, up or down, since the sensor was last heard.
  claim every change: pace.Change {
    if known is some(before)
        and before.plan.timer.rating == request.rating
        and before.plan.heard.run == now.run
        and change.amount == (Int(request.reading) - before.plan.reading).abs()
        and change.over_ms == now.ms - before.plan.heard.ms {
      result == pace.next_interval(before.plan.interval_ms, change, request.step, request.battery)
    }
  }

  sensor = known else return pace.first_interval_ms
  if sensor.plan.timer.rating != request.rating { return pace.first_interval_ms }

  over_ms = reading_age_ms(sensor.plan, now)
  change = pace.Change { amount: u32((Int(request.reading) - sensor.plan.reading).abs()), over_ms }
  pace.next_interval(sensor.plan.interval_ms, change, request.step, request.battery)
}

// Across a restart, the planned interval is the best guess at how long it's been. And requests that
// arrive together may be planned out of order.
fn reading_age_ms(planned: Plan, now: Instant) -> Size {
  max(now.ms_since(planned.heard) else planned.interval_ms, 0)
}

pub fn deadline_for(request: Request, known: Sensor?, now: Instant) -> Deadline? {
  // It goes by the saved limits and the move since the last plan. A changed timer has no rate.
  claim if known is none { result is none }
  claim if known is some(before) and before.plan.timer.rating != request.rating {
    result?.length_ms == deadline.length_ms(before.limits, request.reading, none, request.battery)
  }

  claim every from: Earlier {
    if known is some(before)
        and before.plan.timer.rating == request.rating
        and from.reading == before.plan.reading
        and (if before.plan.heard.run == now.run {
          from.ago_ms == max(now.ms - before.plan.heard.ms, 0)
        })
        and (if before.plan.heard.run != now.run { from.ago_ms == before.plan.interval_ms }) {
      result?.length_ms == deadline.length_ms(before.limits, request.reading, from, request.battery)
    }
  }

  // It counts from now, unless the request was heard earlier.
  claim if result is some(due) and known?.report is some(last) {
    due.start
      == if last.id == request.id and last.heard.ms < now.ms { last.heard.ms } else { now.ms }
  }

  sensor = try known
  earlier: Earlier? = if sensor.plan.timer.rating == request.rating {
    Earlier { reading: sensor.plan.reading, ago_ms: reading_age_ms(sensor.plan, now) }
  } else {
    none
  }

  // This may be a retry of a request that found the radio busy. That can only seem to be in the
  // future if copies were planned out of order.
  report = sensor.report
  Deadline {
    start: if report.id == request.id { min(report.heard.ms, now.ms) } else { now.ms },
    length_ms: try deadline.length_ms(sensor.limits, request.reading, earlier, request.battery),
  }
}

// A sensor that's a whole interval overdue isn't watching its bench any more.
fn rhythms_on(bench: Name, others: [Plan], now: Instant) -> List<Rhythm> {
  others
    .filter(other => other.bench == bench and now.ms <= other.slot.aim + other.interval_ms)
    .map(other => Rhythm { next: other.slot.aim, interval_ms: other.interval_ms })
}

// A new slot begins after the turn that's going on now, and is within the timer's reach.
fn window_for(timer: Timer, now: Instant) -> Window? {
  shortest = radio.turn_ms + radio.lead_ms(timer.tick_ms())
  longest = min(timer.reach_ms(), max_sleep_ms)
  if shortest > longest { return none }
  Window { earliest: now.ms + shortest, latest: now.ms + longest }
}

// ## Terms for the claims

// Whether the request is the sensor's report. A retry of a busy one never replaces or refreshes it.
spec fn has_report_of(sensor: Sensor, request: Request, known: Sensor?, now: Instant) -> Bool {
  if known is some(before) and request.id == before.report.id {
    sensor.report == before.report
  } else {
    sensor.report == Report {
      id: request.id,
      heard: now,
      bench: request.bench,
      reading: request.reading,
      battery: request.battery,
      rating: request.rating,
    }
  }
}

spec fn at_most(ms: Int, due: Deadline?) -> Int {
  if due is some(limit) { min(ms, limit.length_ms) } else { ms }
}

// Whether this plan's interval is within NOTES.md's bounds, given the plan before it.
spec fn is_paced_after(planned: Plan, known: Sensor?, battery: Percent, due: Deadline?) -> Bool {
  reach_ms = planned.timer.reach_ms()
  if known is some(before) and before.plan.timer.rating == planned.timer.rating {
    limit = at_most(min(2 * before.plan.interval_ms, reach_ms), due)
    min(pace.floor_ms(battery), limit)
      <= planned.interval_ms
      <= min(pace.ceiling_ms(battery), limit)
  } else {
    planned.interval_ms == min(8_000, reach_ms)
  }
}

// The next two give README.md's and NOTES.md's numbers themselves, so that a slip in a constant
// can't change the claims along with the code.

// Whether the timer can't count 3 s and one more tick.
pub spec fn is_too_short(timer: Timer) -> Bool {
  timer.rating.max_ticks * timer.tick_ps < (3_000 + timer.tick_ms()) * 1_000_000_000
}

// A slot runs from a tick and 2 s before its aim until 3 s after it.
pub spec fn is_clear_of(aim: Int, timer: Timer, other: Slot) -> Bool {
  aim + 3_000 <= other.aim - other.tick_ms - 2_000
    or other.aim + 3_000 <= aim - timer.tick_ms() - 2_000
}

spec fn is_free(aim: Int, timer: Timer, others: [Plan], held: [Slot], now: Instant) -> Bool {
  is_in_reach(aim, timer, now)
    and (every other in others { is_clear_of(aim, timer, other.slot) })
    and (every slot in held { is_clear_of(aim, timer, slot) })
}

pub spec fn is_in_time(aim: Int, due: Deadline?) -> Bool {
  if due is some(limit) { aim <= limit.start + limit.length_ms }
}

// Whether no free slot that's in time is nearer to `target` than this sensor's is.
spec fn is_nearest_to(
  planned: Plan,
  target: Int,
  others: [Plan],
  held: [Slot],
  due: Deadline?,
) -> Bool {
  every aim: Millis {
    if is_free(aim, planned.timer, others, held, planned.heard) and is_in_time(aim, due) {
      (planned.slot.aim - target).abs() <= (aim - target).abs()
    }
  }
}
