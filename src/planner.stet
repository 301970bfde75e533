// Decides what becomes of one sensor's request. Nothing here waits, or reads a clock.
import ./clock { Reading }
import ./protocol { Answer, Name, Refusal, Request, RequestId }
import ./radio { Slot, Window }
import ./timer { Timer }

// However crowded the radio is, every sensor is heard from this often.
const max_sleep_ms = 3_600_000

const interval_ms = 600_000

// A sensor's latest request, and the plan that was made for it.
pub data Sensor { bench: Name, id: RequestId, timer: Timer, slot: Slot }

// With a different timer it can't be the same request, and the slot may be out of that one's reach.
pub fn Sensor.is_retried_by(self, request: Request) -> Bool {
  request.id == @id and request.rating == @timer.rating
}

// Returns the sensor with its next wakeup planned.
pub fn plan(request: Request, others: [Sensor], now: Reading) -> Sensor fails Refusal {
  timer = Timer(request.rating)
  window = window_for(timer, now) else fail :short_timer
  taken = others.map(other => other.slot)
  slot = radio.nearest_free(taken, timer.tick_ms(), window, now + interval_ms) else fail :busy
  Sensor { bench: request.bench, id: request.id, timer, slot }
}

// A new slot begins after the turn that's going on now, and is within the timer's reach.
fn window_for(timer: Timer, now: Reading) -> Window? {
  shortest = radio.turn_ms + radio.lead_ms(timer.tick_ms())
  longest = min(timer.reach_ms(), max_sleep_ms)
  if shortest > longest { return none }
  Window { earliest: now + shortest, latest: now + longest }
}

// Tells the sensor how to reach its slot, if it starts counting now.
pub fn Sensor.answer(self, now: Reading) -> Answer {
  :sleep(@timer.count(@slot.aim - now) else return :refused(:expired))
}
