// A sensor's sleep timer: how fast it really runs, and how a length of time becomes a count.
import bytes { Bytes }
import json { Json }

// A tick's length is kept in picoseconds, so that even a 1 µs tick is known to a part in a million.
const ps_per_ns = 1_000
const ps_per_ms = 1_000_000_000

// A timer may be this far from its rating. It has to be under a third, so that two sleeps on the
// fastest timer take longer than one on the slowest, and a missed wakeup can't pass for drift.
const max_drift_percent = 30

// Measurements that differ by more than this don't agree.
const agreement_percent = 2

pub type TickNs = Int where 1_000 <= it <= 10_000_000_000  // From 1 µs to 10 s.
pub type TickMs = Int where 1 <= it <= 13_000
pub type Ticks = Int where 1 <= it <= 0xffff_ffff

// What a sensor says about its timer: how long a tick is meant to last, and the largest count.
pub data Rating { tick_ns: TickNs, max_ticks: Ticks }

fn Rating.tick_ps(self) -> Int { @tick_ns * ps_per_ns }

// Whether a timer with this rating could really have ticks of that length.
fn Rating.allows(self, tick_ps: Int) -> Bool {
  slack = @tick_ps() / 100 * max_drift_percent
  @tick_ps() - slack <= tick_ps <= @tick_ps() + slack
}

pub type Timer {
  pub readonly rating: Rating,
  pub readonly tick_ps: Int,  // How long a tick really lasts, as far as the server knows.
  unconfirmed_ps: Int?,       // The latest measurement, if it disagreed with that.
} where rating.allows(tick_ps)

pub Timer is Bytes, Json

pub fn Timer.new(rating: Rating) -> Timer {
  Timer { rating, tick_ps: rating.tick_ps(), unconfirmed_ps: none }
}

// ## Learning

spec fn tick_ps_shown_by(ticks: Ticks, ms: Int) -> Int { ms * 1_000_000_000 / ticks }

// Learns from a sleep of `ticks` that took `ms`. A small difference moves the estimate halfway. A
// large one may be a sensor that hung, so it only counts once the next measurement agrees.
pub fn Timer.learn(edit self, ticks: Ticks, ms: Int) {
  spec shown_ps = tick_ps_shown_by(ticks, ms)
  spec is_credible = 700 * old @rating.tick_ns <= shown_ps <= 1_300 * old @rating.tick_ns

  claim @rating == old @rating

  // The estimate only moves toward what the sleep showed, and never past it.
  claim min(old @tick_ps, shown_ps) <= @tick_ps <= max(old @tick_ps, shown_ps)
  claim if not is_credible { self == old self }
  claim if is_credible and (shown_ps - old @tick_ps).abs() * 50 <= old @tick_ps {
    @tick_ps == (old @tick_ps + shown_ps) / 2 and @unconfirmed_ps is none
  }

  // One that's over 2% off is learned if the one before agrees with it, and otherwise has to wait.
  claim if is_credible and (shown_ps - old @tick_ps).abs() * 50 > old @tick_ps {
    if old @unconfirmed_ps is some(earlier) and (shown_ps - earlier).abs() * 50 <= earlier {
      @tick_ps == shown_ps and @unconfirmed_ps is none
    } else {
      @tick_ps == old @tick_ps and @unconfirmed_ps == shown_ps
    }
  }

  // **Missed wakeups.** Even on a timer that runs 30% fast, sleeping twice over teaches nothing.
  claim if ms * 1_000_000 * 100 >= 2 * ticks * @rating.tick_ns * 70 { self == old self }

  // One odd sleep can't move a settled estimate by more than about 1%.
  claim if old @unconfirmed_ps is none {
    (@tick_ps - old @tick_ps).abs() * 100 <= old @tick_ps + 100
  }

  measured = ms.mul_div(ps_per_ms, ticks, :floor) else return
  if not @rating.allows(measured) { return }

  if agree(measured, @tick_ps) {
    @tick_ps = (@tick_ps + measured) / 2
    @unconfirmed_ps = none
  } else if @unconfirmed_ps is some(earlier) and agree(measured, earlier) {
    @tick_ps = measured
    @unconfirmed_ps = none
  } else {
    @unconfirmed_ps = measured
  }
}

pub fn Timer.after_sleep(self, ticks: Ticks, ms: Int) -> Timer {
  var timer = copy self
  timer.learn(ticks, ms)
  timer
}

fn agree(tick_ps: Int, other_ps: Int) -> Bool {
  (i128(tick_ps) - other_ps).abs() * 100 <= i128(other_ps) * agreement_percent
}

// How much longer a tick is than its rating, in parts per million.
pub fn Timer.drift_ppm(self) -> Int {
  (@tick_ps - @rating.tick_ps()) * (1_000_000 / ps_per_ns) / @rating.tick_ns
}

// ## Finding the real speed

// Whether a tick that really lasts `real_ps` is within 29% of this rating, which leaves room for an
// error in timing it.
pub spec fn Rating.could_run_at(self, real_ps: Int) -> Bool {
  710 * @tick_ns <= real_ps <= 1_290 * @tick_ns
}

// Whether `ms` is within 0.25% of how long the ticks really took. That's 20 ms in an 8 s sleep.
pub spec fn is_well_timed(ticks: Ticks, ms: Int, real_ps: Int) -> Bool {
  (ms * 1_000_000_000 - ticks * real_ps).abs() * 400 <= ticks * real_ps
}

// Whether the estimate is within 1.5% of the real speed.
pub spec fn Timer.is_near(self, real_ps: Int) -> Bool {
  (@tick_ps - real_ps).abs() * 200 <= real_ps * 3
}

// Whatever was believed before, two clean sleeps in a row bring the estimate near the real speed.
pub proof fn two_sleeps_find_the_speed(
  timer: Timer,
  real_ps: Int,
  first: (Ticks, Int),
  second: (Ticks, Int),
) {
  require timer.rating.could_run_at(real_ps)
  require is_well_timed(first.0, first.1, real_ps), is_well_timed(second.0, second.1, real_ps)
  claim timer.after_sleep(first.0, first.1).after_sleep(second.0, second.1).is_near(real_ps)

  timing_carries_over(first.0, first.1, real_ps)
  timing_carries_over(second.0, second.1, real_ps)
}

// From then on it stays near, and each sleep halves its error, apart from the error in timing it.
pub proof fn each_sleep_halves_the_error(timer: Timer, real_ps: Int, ticks: Ticks, ms: Int) {
  require timer.rating.could_run_at(real_ps), timer.is_near(real_ps)
  require is_well_timed(ticks, ms, real_ps)
  claim timer.after_sleep(ticks, ms).is_near(real_ps)
  claim 2 * (timer.after_sleep(ticks, ms).tick_ps - real_ps).abs()
    <= (timer.tick_ps - real_ps).abs() + (tick_ps_shown_by(ticks, ms) - real_ps).abs() + 1

  timing_carries_over(ticks, ms, real_ps)
}

proof fn timing_carries_over(ticks: Ticks, ms: Int, real_ps: Int) {
  require real_ps > 0, is_well_timed(ticks, ms, real_ps)
  claim (tick_ps_shown_by(ticks, ms) - real_ps).abs() * 400 <= real_ps + 400
}

// The longer a sleep is, the less an error of 50 ms changes the speed that it shows.
pub proof fn long_sleeps_dilute_a_delay(ticks: Ticks, ms: Int, real_ps: Int) {
  require real_ps >= 700_000, (ms * 1_000_000_000 - ticks * real_ps).abs() <= 50 * 1_000_000_000
  claim if ms >= 30_000 {
    (tick_ps_shown_by(ticks, ms) - real_ps).abs() * 500 <= real_ps
  }

  claim if ms >= 60_000 {
    (tick_ps_shown_by(ticks, ms) - real_ps).abs() * 1_000 <= real_ps
  }
}

// ## Counting

// A tick's length, rounded up.
pub fn Timer.tick_ms(self) -> TickMs {
  claim (result - 1) * 1_000_000_000 < @tick_ps <= result * 1_000_000_000

  @tick_ps.ceil_div(ps_per_ms)
}

// The longest time that the timer can count.
pub fn Timer.reach_ms(self) -> Int {
  claim result * 1_000_000_000 <= @rating.max_ticks * @tick_ps < (result + 1) * 1_000_000_000

  Int(i128(@rating.max_ticks) * @tick_ps / ps_per_ms)
}

// Returns the whole ticks in a length of time, or none if that's no tick or too many.
pub fn Timer.count(self, ms: Int) -> Ticks? {
  claim if result is some(ticks) { ticks <= @rating.max_ticks }
  claim if result is some(ticks) {
    ticks * @tick_ps <= ms * 1_000_000_000 < (ticks + 1) * @tick_ps
  }

  claim if @tick_ms() <= ms <= @reach_ms() { result is not none }

  ticks = i128(ms) * ps_per_ms / @tick_ps
  if 1 <= ticks <= @rating.max_ticks { Int(ticks) } else { none }
}
