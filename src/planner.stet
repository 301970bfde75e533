// Decides what becomes of one sensor's request. Nothing here waits, or reads a clock.
import ./clock { Instant }
import ./protocol { Answer, Name, Refusal, Request, RequestId }
import ./radio { Slot, Window }
import ./timer { Timer }

// However crowded the radio is, every sensor is heard from this often.
const max_sleep_ms = 3_600_000

const interval_ms = 600_000

// A sensor's latest request, and the plan that was made for it.
pub data Sensor { bench: Name, id: RequestId, heard: Instant, timer: Timer, slot: Slot }

// With a different timer it can't be the same request, and the slot may be out of that one's reach.
pub fn Sensor.is_retried_by(self, request: Request) -> Bool {
  request.id == @id and request.rating == @timer.rating
}

// Returns the sensor with its next wakeup planned.
pub fn plan(request: Request, known: Sensor?, others: [Sensor], now: Instant) -> Sensor
    fails Refusal {
  timer = if known is some(sensor) {
    sensor.timer_after(request, now)
  } else {
    Timer(request.rating)
  }

  window = window_for(timer, now) else fail :short_timer
  taken = others.map(other => other.slot)
  slot = radio.nearest_free(taken, timer.tick_ms(), window, now.ms + interval_ms) else fail :busy
  Sensor { bench: request.bench, id: request.id, heard: now, timer, slot }
}

// Returns the sensor's timer, with whatever this request shows about its speed.
fn Sensor.timer_after(self, request: Request, now: Instant) -> Timer {
  if request.rating != @timer.rating { return Timer(request.rating) }

  var timer = @timer
  if request.id.is_next_after(@id)
      and request.slept is some(slept)
      and now.ms_since(@heard) is some(ms) {
    timer.learn(slept.ticks, ms - slept.lag_ms - slept.awake_ms)
  }

  timer
}

// A new slot begins after the turn that's going on now, and is within the timer's reach.
fn window_for(timer: Timer, now: Instant) -> Window? {
  shortest = radio.turn_ms + radio.lead_ms(timer.tick_ms())
  longest = min(timer.reach_ms(), max_sleep_ms)
  if shortest > longest { return none }
  Window { earliest: now.ms + shortest, latest: now.ms + longest }
}

// Tells the sensor how to reach its slot, if it starts counting now.
pub fn Sensor.answer(self, now: Instant) -> Answer {
  ticks = @timer.count(@slot.aim - now.ms) else return :refused(:expired)
  :sleep(ticks, now.ms_since(@heard) else 0)  // A sleep that spans a restart is never measured.
}
