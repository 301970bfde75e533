// Turns on the one radio channel that all sensors share.
import ./clock { Millis }
import ./timer { TickMs }

// How long a sensor may use the radio once it's awake.
pub const turn_ms = 1_000

// How early or late a sensor may wake, and still be in its slot.
pub const guard_ms = 2_000

// The time that's reserved for a sensor that should wake at `aim`. Its count is rounded down, so
// the slot begins one tick sooner than it otherwise would.
pub data Slot { aim: Millis, tick_ms: TickMs }

pub fn Slot.start(self) -> Int { @aim - lead_ms(@tick_ms) }

// The first millisecond after the slot.
pub fn Slot.end(self) -> Int { @aim + tail_ms }

// How much of a slot is before its aim, and how much is after.
pub fn lead_ms(tick_ms: TickMs) -> Int { tick_ms + guard_ms }
const tail_ms = guard_ms + turn_ms

pub fn Slot.overlaps(self, other: Slot) -> Bool {
  // Slots that don't overlap have no millisecond in common.
  claim if not result {
    every ms: Int {
      not (@start() <= ms < @end() and other.start() <= ms < other.end())
    }
  }

  @start() < other.end() and other.start() < @end()
}

// The times that a slot may be aimed at, including both ends.
pub data Window { earliest: Millis, latest: Millis } where earliest <= latest

// Whether a slot with this aim would be in the window, and clear of all the taken ones.
spec fn is_open(taken: [Slot], tick_ms: TickMs, window: Window, aim: Int) -> Bool {
  window.earliest <= aim <= window.latest and every other in taken {
    aim + tail_ms <= other.start() or other.end() <= aim - lead_ms(tick_ms)
  }
}

// Returns the free slot whose aim is in the window and nearest to `wanted`, if there is one.
pub fn nearest_free(taken: [Slot], tick_ms: TickMs, window: Window, wanted: Millis) -> Slot? {
  claim if result is some(slot) {
    slot.tick_ms == tick_ms
      and window.earliest <= slot.aim <= window.latest
      and every other in taken { not slot.overlaps(other) }
  }

  // No sensor is turned away while there's room, or moved further than it has to be.
  claim every aim: Int {
    if is_open(taken, tick_ms, window, aim) {
      result is some(slot) and (slot.aim - wanted).abs() <= (aim - wanted).abs()
    }
  }

  // The nearest is either as near as the window allows, or touches a slot that's in the way.
  var aims: List<Int> = [wanted.clamp(window.earliest, window.latest)]
  for other in taken {
    aims.push(other.end() + lead_ms(tick_ms))
    aims.push(other.start() - tail_ms)
  }

  var best: Slot? = none
  for done, aim in aims {
    invariant every tried in aims[..done] {
      if is_open(taken, tick_ms, window, tried) {
        best is some(slot) and (slot.aim - wanted).abs() <= (tried - wanted).abs()
      }
    }

    if aim < window.earliest or aim > window.latest { continue }
    if best is some(found) and (found.aim - wanted).abs() <= (aim - wanted).abs() { continue }
    slot = Slot { aim, tick_ms }
    if not taken.any(other => slot.overlaps(other)) { best = slot }
  }

  prove every aim: Int {
    if is_open(taken, tick_ms, window, aim) {
      any edge in aims {
        is_open(taken, tick_ms, window, edge) and (edge - wanted).abs() <= (aim - wanted).abs()
      }
    }
  } by {
    slide_to_edge(aims, taken, tick_ms, window, wanted, aim)
  }

  best
}

// The same, among the slots that are aimed at or before `deadline`. If none of those is free, it
// returns the earliest that is.
pub fn nearest_free_by(
  taken: [Slot],
  tick_ms: TickMs,
  window: Window,
  wanted: Millis,
  deadline: i128,
) -> Slot? {
  if deadline >= window.earliest {
    in_time = Window { ..window, latest: Int(min(deadline, window.latest)) }
    if nearest_free(taken, tick_ms, in_time, wanted) is some(slot) { return slot }
  }

  nearest_free(taken, tick_ms, window, window.earliest)
}

spec fn has_edges(aims: [Int], taken: [Slot], tick_ms: TickMs) -> Bool {
  every other in taken {
    aims.has(other.end() + lead_ms(tick_ms)) and aims.has(other.start() - tail_ms)
  }
}

// An open aim can slide toward `wanted` until it meets a taken slot or can get no nearer.
proof fn slide_to_edge(
  aims: [Int],
  taken: [Slot],
  tick_ms: TickMs,
  window: Window,
  wanted: Millis,
  aim: Int,
) {
  require has_edges(aims, taken, tick_ms), aims.has(wanted.clamp(window.earliest, window.latest))
  require is_open(taken, tick_ms, window, aim)
  claim any edge in aims {
    is_open(taken, tick_ms, window, edge) and (edge - wanted).abs() <= (aim - wanted).abs()
  }

  decreases (aim - wanted).abs()

  nearer = if aim < wanted { aim + 1 } else { aim - 1 }
  if aim != wanted and is_open(taken, tick_ms, window, nearer) {
    slide_to_edge(aims, taken, tick_ms, window, wanted, nearer)
  }
}
