// A sensor's sleep timer: how fast it really runs, and how a length of time becomes a count.
import bytes { Bytes }
import json { Json }

// A tick's length is kept in picoseconds, so that even a 1 µs tick is known to a part in a million.
const ps_per_ns = 1_000
const ps_per_ms = 1_000_000_000

// A timer may be this far from its rating. It has to be under a third, so that two sleeps on the
// fastest timer take longer than one on the slowest, and a missed wakeup can't pass for drift.
const max_drift_percent = 30

// Measurements that differ by more than this don't agree.
const agreement_percent = 2

pub type TickNs = Int where 1_000 <= it <= 10_000_000_000  // From 1 µs to 10 s.
pub type TickMs = Int where 1 <= it <= 13_000
pub type Ticks = Int where 1 <= it <= 0xffff_ffff

// What a sensor says about its timer: how long a tick is meant to last, and the largest count.
pub data Rating { tick_ns: TickNs, max_ticks: Ticks }

fn Rating.tick_ps(self) -> Int { @tick_ns * ps_per_ns }

// Whether a timer with this rating could really have ticks of that length.
fn Rating.allows(self, tick_ps: Int) -> Bool {
  slack = @tick_ps() / 100 * max_drift_percent
  @tick_ps() - slack <= tick_ps <= @tick_ps() + slack
}

pub type Timer {
  pub readonly rating: Rating,
  pub readonly tick_ps: Int,  // How long a tick really lasts, as far as the server knows.
  unconfirmed_ps: Int?,       // The latest measurement, if it disagreed with that.
} where rating.allows(tick_ps)

pub Timer is Bytes, Json

pub fn Timer.new(rating: Rating) -> Timer {
  Timer { rating, tick_ps: rating.tick_ps(), unconfirmed_ps: none }
}

// ## Learning

// Learns from a sleep of `ticks` that took `ms`. A small difference moves the estimate halfway. A
// large one may be a sensor that hung, so it only counts once the next measurement agrees.
pub fn Timer.learn(edit self, ticks: Ticks, ms: Int) {
  claim @rating == old @rating

  // **Missed wakeups.** Even on a timer that runs 30% fast, sleeping twice over teaches nothing.
  claim if ms * 1_000_000 * 100 >= 2 * ticks * @rating.tick_ns * 70 { self == old self }

  // One odd sleep can't move a settled estimate by more than about 1%.
  claim if old @unconfirmed_ps is none {
    (@tick_ps - old @tick_ps).abs() * 100 <= old @tick_ps + 100
  }

  measured = ms.mul_div(ps_per_ms, ticks, :floor) else return
  if not @rating.allows(measured) { return }

  if agree(measured, @tick_ps) {
    @tick_ps = (@tick_ps + measured) / 2
    @unconfirmed_ps = none
  } else if @unconfirmed_ps is some(earlier) and agree(measured, earlier) {
    @tick_ps = measured
    @unconfirmed_ps = none
  } else {
    @unconfirmed_ps = measured
  }
}

fn agree(tick_ps: Int, other_ps: Int) -> Bool {
  (i128(tick_ps) - other_ps).abs() * 100 <= i128(other_ps) * agreement_percent
}

// How much longer a tick is than its rating, in parts per million.
pub fn Timer.drift_ppm(self) -> Int {
  (@tick_ps - @rating.tick_ps()) * (1_000_000 / ps_per_ns) / @rating.tick_ns
}

// ## Counting

// A tick's length, rounded up.
pub fn Timer.tick_ms(self) -> TickMs { @tick_ps.ceil_div(ps_per_ms) }

// The longest time that the timer can count.
pub fn Timer.reach_ms(self) -> Int { Int(i128(@rating.max_ticks) * @tick_ps / ps_per_ms) }

// Returns the whole ticks in a length of time, or none if that's no tick or too many.
pub fn Timer.count(self, ms: Int) -> Ticks? {
  claim if result is some(ticks) { ticks <= @rating.max_ticks }
  claim if result is some(ticks) {
    ticks * @tick_ps <= ms * 1_000_000_000 < (ticks + 1) * @tick_ps
  }

  claim if @tick_ms() <= ms <= @reach_ms() { result is not none }

  ticks = i128(ms) * ps_per_ms / @tick_ps
  if 1 <= ticks <= @rating.max_ticks { Int(ticks) } else { none }
}
