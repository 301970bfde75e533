// The server's time, in milliseconds since 1970.

// Both ranges are wider than a Moment's, and the second leaves room to plan ahead of any reading.
pub type Reading = Int where -(1 << 50) <= it <= 1 << 50
pub type Millis = Int where -(1 << 51) <= it <= 1 << 51

// Reads the date once, and goes on by the monotonic clock. If the machine's date is set while the
// server runs, the slots that sensors are already sleeping toward stay where they are.
pub type SteadyClock { started: Moment, started_monotonic: MonotonicTime }

// Carries on from an earlier clock, whose `offset` is given.
pub fn SteadyClock.new(offset: Duration) -> SteadyClock {
  SteadyClock { started: Clock.now() + offset, started_monotonic: Clock.monotonic() }
}

fn SteadyClock.moment(self) -> Moment { @started + (Clock.monotonic() - @started_monotonic) }

pub fn SteadyClock.now(self) -> Reading { @moment().ms() }

// How far this clock is ahead of the machine's date.
pub fn SteadyClock.offset(self) -> Duration { @moment() - Clock.now() }
