// A planned wakeup, and the count that leads a sensor to it.
import ./clock { Instant, Millis }
import ./pace { IntervalMs }
import ./protocol { Answer, Name, RequestId }
import ./radio { Slot }
import ./timer { Ticks, Timer }

// However crowded the radio is, every sensor is heard from this often.
pub const max_sleep_ms = 3_600_000

// The wakeup that was planned for a request, and what later plans need to know of that request.
pub data Plan {
  id: RequestId,
  heard: Instant,
  bench: Name,
  reading: i32,
  timer: Timer,  // The slot and its counts go by this speed, so it never changes.
  interval_ms: IntervalMs,
  slot: Slot,
} where slot.tick_ms == timer.tick_ms()

// Tells the sensor how to reach its slot, if it starts counting now.
pub fn Plan.answer(self, now: Instant) -> Answer {
  claim if result is :sleep(ticks, _) { ticks <= @timer.rating.max_ticks }

  // **On target.** At the speed that's been learned, the sensor could wake 2 s early or late, use
  // the radio for 1 s, and still be inside its slot.
  claim if result is :sleep(ticks, _) {
    (@slot.start() + 2_000 - now.ms) * 1_000_000_000
      <= ticks * @timer.tick_ps
      <= (@slot.end() - 3_000 - now.ms) * 1_000_000_000
  }

  // **Retries.** There's a count for as long as a whole tick is left, unless the clock has gone
  // back.
  claim if @can_reach_slot() and now.ms >= @heard.ms {
    (result is :sleep(_, _)) == @has_a_tick_left(now)
  }

  claim if result is :refused(reason) { reason == :expired }

  // The sensor sends the lag back, and the next measurement starts from it.
  claim if result is :sleep(_, lag_ms) and now.run == @heard.run { @heard.ms + lag_ms == now.ms }

  // Whatever the clock says, no count lasts more than an hour.
  claim if result is :sleep(ticks, _) { ticks * @timer.tick_ps <= 3_600_000 * 1_000_000_000 }

  ticks = @count_at(now.ms) else return :refused(:expired)
  :sleep(ticks, now.ms_since(@heard) else 0)  // A sleep that spans a restart is never measured.
}

// A slot can only be over an hour away if the server has restarted with an earlier date.
pub fn Plan.count_at(self, time: Millis) -> Ticks? {
  left_ms = @slot.aim - time
  if left_ms > max_sleep_ms { none } else { @timer.count(left_ms) }
}

// ## Terms for the claims

// Whether a new wakeup could be at `aim`: at least 3 s and a tick away, and within both the timer's
// reach and an hour.
pub spec fn is_in_reach(aim: Int, timer: Timer, now: Instant) -> Bool {
  3_000 + timer.tick_ms() <= aim - now.ms <= 3_600_000
    and (aim - now.ms) * 1_000_000_000 <= timer.rating.max_ticks * timer.tick_ps
}

// Whether the slot was within the timer's reach, and an hour, when the request was first heard.
pub spec fn Plan.can_reach_slot(self) -> Bool { is_in_reach(@slot.aim, @timer, @heard) }

// Whether a whole tick is left before the planned wakeup.
pub spec fn Plan.has_a_tick_left(self, now: Instant) -> Bool {
  (@slot.aim - now.ms) * 1_000_000_000 >= @timer.tick_ps
}
