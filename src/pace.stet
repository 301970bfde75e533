// How often a sensor should wake.
import ./protocol { Percent, Step }

// A new timer may be far from its rating, so its sleeps begin short enough to end near their slots.
pub const first_interval_ms = 8_000

pub type IntervalMs = Int where 1 <= it <= 1_800_000

table Charge | shortest_ms: Int | longest_ms: Int {
  good       | 60_000           | 600_000
  low        | 300_000          | 1_800_000
}

fn Charge.of_battery(battery: Percent) -> Charge {
  if battery <= 20 { :low } else { :good }
}

// How far a reading moved, either way, and in how long.
pub data Change { amount: u32, over_ms: Size }

// Aims to wake once for each step that the reading moves. An interval shrinks at once but at most
// doubles, so one quiet reading doesn't end a close watch.
pub fn next_interval(
  last_ms: IntervalMs,
  change: Change,
  step: Step,
  battery: Percent,
) -> IntervalMs {
  charge = Charge.of_battery(battery)
  ms_per_step = if change.amount == 0 {
    i128(charge.longest_ms)
  } else {
    i128(change.over_ms) * step / change.amount
  }

  Int(min(max(ms_per_step, charge.shortest_ms), min(charge.longest_ms, 2 * last_ms)))
}
