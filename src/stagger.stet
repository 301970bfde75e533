// Spreads the wakeups of sensors on one bench, so that between them they watch it evenly.
import ./clock { ClockMs, Millis }
import ./pace { IntervalMs }

// A wakeup may move by 32 steps either way, which is a quarter of its interval.
const max_steps = 32
const steps_per_interval = 128

// When a sensor wakes next, and how often it's likely to wake after that.
pub data Rhythm { next: Millis, interval_ms: IntervalMs }

// How far a time is from the nearest of these wakeups.
fn Rhythm.distance(self, time: Millis) -> Int {
  if time <= @next { return @next - time }
  since = (time - @next) % @interval_ms
  min(since, @interval_ms - since)
}

// Returns how much later than an interval from now a sensor should wake, which may be negative.
// That's the smallest move that gets it far enough from its bench mates, or else as far as it can
// get.
pub fn shift_ms(now: ClockMs, interval_ms: IntervalMs, mates: [Rhythm], latest: Millis) -> Int {
  // Asking for a little less than an even share lets the bench settle.
  far_enough = interval_ms / (mates.size + 1) * 9 / 10

  var best_shift = 0, best_gap = -1
  for steps in 0..=max_steps {
    size = interval_ms * steps / steps_per_interval
    for shift in [size, -size] {
      time = now + interval_ms + shift
      if time > latest { continue }
      gap = mates.map(mate => mate.distance(time)).min() else far_enough
      if gap >= far_enough { return shift }
      if gap > best_gap {
        best_shift = shift
        best_gap = gap
      }
    }
  }

  best_shift
}
