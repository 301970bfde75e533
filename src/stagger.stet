// Spreads the wakeups of sensors on one bench, so that between them they watch it evenly.
import ./clock { ClockMs, Millis }
import ./pace { IntervalMs }

// A wakeup may move by 32 steps either way, which is a quarter of its interval.
const max_steps = 32
const steps_per_interval = 128

// When a sensor wakes next, and how often it's likely to wake after that.
pub data Rhythm { next: Millis, interval_ms: IntervalMs }

spec fn Rhythm.wakes_at(self, time: Int) -> Bool {
  time >= @next and (time - @next) % @interval_ms == 0
}

// How far a time is from the nearest of these wakeups.
fn Rhythm.distance(self, time: Millis) -> Int {
  claim result >= 0 and (@wakes_at(time - result) or @wakes_at(time + result))
  claim every rounds: Size { result <= (time - (@next + rounds * @interval_ms)).abs() }

  if time <= @next { return @next - time }
  since = (time - @next) % @interval_ms
  min(since, @interval_ms - since)
}

// How far a time is from the nearest wakeup of any mate, up to a distance that's far enough.
fn gap_at(time: Millis, mates: [Rhythm], far_enough: Size) -> Int {
  claim 0 <= result <= far_enough and every mate in mates { result <= mate.distance(time) }
  claim result == far_enough or any mate in mates { result == mate.distance(time) }

  min(mates.map(mate => mate.distance(time)).min() else far_enough, far_enough)
}

// Returns how much later than an interval from now a sensor should wake, which may be negative.
// That's the smallest move that gets it far enough from its bench mates, or else as far as it can
// get.
pub fn shift_ms(now: ClockMs, interval_ms: IntervalMs, mates: [Rhythm], latest: Millis) -> Int {
  spec due = now + interval_ms
  spec share = interval_ms / (mates.size + 1) * 9 / 10

  claim result.abs() * 4 <= interval_ms
  claim if due <= latest { due + result <= latest }

  // A sensor that's alone, or far enough from its mates already, stays put.
  claim if due <= latest and every mate in mates { mate.distance(due) >= share } { result == 0 }

  // No other move, in 128ths of the interval, would keep it further from them. That includes
  // staying put, so staggering never brings it nearer.
  claim every steps in 0..=32 {
    cannot_beat(
      gap_at(due + result, mates, share),
      due,
      interval_ms * steps / 128,
      mates,
      share,
      latest,
    )
  }

  // Asking for a little less than an even share lets the bench settle.
  far_enough = interval_ms / (mates.size + 1) * 9 / 10

  var best_shift = 0, best_gap = -1
  for steps in 0..max_steps + 1 {
    invariant best_shift.abs() * 4 <= interval_ms
    invariant best_gap <= gap_at(due + best_shift, mates, share)
    invariant every tried in 0..steps {
      cannot_beat(best_gap, due, interval_ms * tried / 128, mates, share, latest)
    }

    size = interval_ms * steps / steps_per_interval
    for shift in [size, -size] {
      time = now + interval_ms + shift
      if time > latest { continue }
      gap = gap_at(time, mates, far_enough)
      if gap == far_enough { return shift }
      if gap > best_gap {
        best_shift = shift
        best_gap = gap
      }
    }
  }

  best_shift
}

// Whether a move of this size, either way, would be too late or leave no wider gap than `best`.
spec fn cannot_beat(
  best: Int,
  due: Int,
  size: Int,
  mates: [Rhythm],
  share: Size,
  latest: Millis,
) -> Bool {
  every time in [due + size, due - size] {
    if time <= latest and Millis.of(time) is some(moved) { gap_at(moved, mates, share) <= best }
  }
}
