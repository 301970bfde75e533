// The server's time, in milliseconds since 1970.

// The first range is wider than a Moment's, and the second leaves room to plan ahead of it.
pub type ClockMs = Int where -(1 << 50) <= it <= 1 << 50
pub type Millis = Int where -(1 << 51) <= it <= 1 << 51

// A reading of the clock, and which run of the server made it.
pub data Instant { run: Int, ms: ClockMs }

// Returns none across a restart, since the date may have been set while the server was down.
pub fn Instant.ms_since(self, earlier: Instant) -> Millis? {
  if @run == earlier.run { @ms - earlier.ms } else { none }
}

// Reads the date once, and goes on by the monotonic clock. If the machine's date is set while the
// server runs, the slots that sensors are already sleeping toward stay where they are.
pub type SteadyClock { run: Int, started_micros: Micros, started_monotonic: MonotonicTime }

// A Moment would stop at the end of its range, and offsets can add up to that.
type Micros = Int where -(1 << 60) <= it <= 1 << 60

// Carries on from an earlier clock, whose `offset` is given. If that would be before a time that
// it's known to have `reached`, the date is wrong, and it takes it that no time has passed since.
pub fn SteadyClock.new(offset: Duration, reached: ClockMs?) -> SteadyClock {
  by_date = (Clock.now() + offset).micros()
  SteadyClock {
    run: Random.below(1 << 52),
    started_micros: if reached is some(ms) { max(by_date, ms * 1_000) } else { by_date },
    started_monotonic: Clock.monotonic(),
  }
}

fn SteadyClock.uptime(self) -> Duration { Clock.monotonic() - @started_monotonic }

pub fn SteadyClock.now(self) -> Instant {
  ms = (@started_micros + @uptime().micros()).floor_div(1_000)
  Instant { run: @run, ms: ClockMs.of(ms) else panic("a run lasts under 17,000 years") }
}

// How far this clock is ahead of the machine's date.
pub fn SteadyClock.offset(self) -> Duration {
  (@started_micros - Clock.now().micros()) * 1us + @uptime()
}
