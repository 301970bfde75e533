// The server's time, in milliseconds since 1970.

// The first range is wider than a Moment's, and the second leaves room to plan ahead of it.
pub type ClockMs = Int where -(1 << 50) <= it <= 1 << 50
pub type Millis = Int where -(1 << 51) <= it <= 1 << 51

// A reading of the clock, and which run of the server made it.
pub data Instant { run: Int, ms: ClockMs }

// Returns none across a restart, since the date may have been set while the server was down.
pub fn Instant.ms_since(self, earlier: Instant) -> Millis? {
  if @run == earlier.run { @ms - earlier.ms } else { none }
}

// Reads the date once, and goes on by the monotonic clock. If the machine's date is set while the
// server runs, the slots that sensors are already sleeping toward stay where they are.
pub type SteadyClock { run: Int, started: Moment, started_monotonic: MonotonicTime }

// Carries on from an earlier clock, whose `offset` is given.
pub fn SteadyClock.new(offset: Duration) -> SteadyClock {
  SteadyClock {
    run: Random.below(1 << 52),
    started: Clock.now() + offset,
    started_monotonic: Clock.monotonic(),
  }
}

fn SteadyClock.uptime(self) -> Duration { Clock.monotonic() - @started_monotonic }

// A Moment would stop at the end of its range, and offsets can add up to that.
pub fn SteadyClock.now(self) -> Instant {
  ms = (@started.micros() + @uptime().micros()).floor_div(1_000)
  Instant { run: @run, ms: ClockMs.of(ms) else panic("a run lasts under 17,000 years") }
}

// How far this clock is ahead of the machine's date.
pub fn SteadyClock.offset(self) -> Duration { (@started - Clock.now()) + @uptime() }
