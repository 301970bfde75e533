// A sensor's sleep timer, and how a length of time becomes a count of its ticks.

// A tick's length is kept in picoseconds, so that even a 1 µs tick is known to a part in a million.
const ps_per_ns = 1_000
const ps_per_ms = 1_000_000_000

pub type TickNs = Int where 1_000 <= it <= 10_000_000_000  // From 1 µs to 10 s.
pub type TickMs = Int where 1 <= it <= 10_000
pub type Ticks = Int where 1 <= it <= 0xffff_ffff

// What a sensor says about its timer: how long a tick is meant to last, and the largest count.
pub data Rating { tick_ns: TickNs, max_ticks: Ticks }

pub data Timer { rating: Rating }

pub fn Timer.new(rating: Rating) -> Timer { Timer { rating } }

fn Timer.tick_ps(self) -> Int { @rating.tick_ns * ps_per_ns }

// A tick's length, rounded up.
pub fn Timer.tick_ms(self) -> TickMs { @tick_ps().ceil_div(ps_per_ms) }

// The longest time that the timer can count.
pub fn Timer.reach_ms(self) -> Int { Int(i128(@rating.max_ticks) * @tick_ps() / ps_per_ms) }

// Returns the whole ticks in a length of time, or none if that's no tick or too many.
pub fn Timer.count(self, ms: Int) -> Ticks? {
  claim if result is some(ticks) { ticks <= @rating.max_ticks }

  ticks = i128(ms) * ps_per_ms / @tick_ps()
  if 1 <= ticks <= @rating.max_ticks { Int(ticks) } else { none }
}
