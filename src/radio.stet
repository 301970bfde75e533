// Turns on the one radio channel that all sensors share.
import ./clock { Millis }
import ./timer { TickMs }

// How long a sensor may use the radio once it's awake.
pub const turn_ms = 1_000

// How early or late a sensor may wake, and still be in its slot.
pub const guard_ms = 2_000

// The time that's reserved for a sensor that should wake at `aim`. Its count is rounded down, so
// the slot begins one tick sooner than it otherwise would.
pub data Slot { aim: Millis, tick_ms: TickMs }

pub fn Slot.start(self) -> Int { @aim - lead_ms(@tick_ms) }

// The first millisecond after the slot.
pub fn Slot.end(self) -> Int { @aim + tail_ms }

// How much of a slot is before its aim, and how much is after.
pub fn lead_ms(tick_ms: TickMs) -> Int { tick_ms + guard_ms }
const tail_ms = guard_ms + turn_ms

pub fn Slot.overlaps(self, other: Slot) -> Bool {
  @start() < other.end() and other.start() < @end()
}

// The times that a slot may be aimed at, including both ends.
pub data Window { earliest: Millis, latest: Millis } where earliest <= latest

// Returns the free slot whose aim is in the window and nearest to `wanted`, if there is one.
pub fn nearest_free(taken: [Slot], tick_ms: TickMs, window: Window, wanted: Millis) -> Slot? {
  // The nearest is either as near as the window allows, or touches a slot that's in the way.
  var aims: List<Int> = [wanted.clamp(window.earliest, window.latest)]
  for other in taken {
    aims.push(other.end() + lead_ms(tick_ms))
    aims.push(other.start() - tail_ms)
  }

  var best: Slot? = none
  for aim in aims {
    if aim < window.earliest or aim > window.latest { continue }
    if best is some(found) and (found.aim - wanted).abs() <= (aim - wanted).abs() { continue }
    slot = Slot { aim, tick_ms }
    if not taken.any(other => slot.overlaps(other)) { best = slot }
  }

  best
}
