// How often a sensor should wake.
import ./protocol { Percent, Step }

// A new timer may be far from its rating, so its sleeps begin short enough to end near their slots.
pub const first_interval_ms = 8_000

pub type IntervalMs = Int where 1 <= it <= 1_800_000

table Charge | shortest_ms: Int | longest_ms: Int {
  good       | 60_000           | 600_000
  low        | 300_000          | 1_800_000
}

pub fn is_low(battery: Percent) -> Bool { battery <= 20 }

fn Charge.of_battery(battery: Percent) -> Charge {
  if is_low(battery) { :low } else { :good }
}

// How far a reading moved, either way, and in how long.
pub data Change { amount: u32, over_ms: Size }

// NOTES.md's bounds. The claims go by these, so that a slip in the table can't change them too.
pub spec fn floor_ms(battery: Percent) -> Int {
  if battery > 20 { 60_000 } else { 300_000 }
}

pub spec fn ceiling_ms(battery: Percent) -> Int {
  if battery > 20 { 600_000 } else { 1_800_000 }
}

// Aims to wake once for each step that the reading moves. An interval shrinks at once but at most
// doubles, so one quiet reading doesn't end a close watch.
pub fn next_interval(
  last_ms: IntervalMs,
  change: Change,
  step: Step,
  battery: Percent,
) -> IntervalMs {
  spec longest = min(ceiling_ms(battery), 2 * last_ms)

  // It's only under the floor while it's doubling up to it.
  claim min(floor_ms(battery), 2 * last_ms) <= result <= longest

  // Within those bounds, it's the longest in which the reading would move by no more than a step.
  claim if result > floor_ms(battery) { result * change.amount <= step * change.over_ms }
  claim if result < longest { (result + 1) * change.amount > step * change.over_ms }

  charge = Charge.of_battery(battery)
  ms_per_step = if change.amount == 0 {
    i128(charge.longest_ms)
  } else {
    i128(change.over_ms) * step / change.amount
  }

  Int(min(max(ms_per_step, charge.shortest_ms), min(charge.longest_ms, 2 * last_ms)))
}

pub proof fn a_faster_reading_never_waits_longer(
  last_ms: IntervalMs,
  fast: Change,
  slow: Change,
  step: Step,
  battery: Percent,
) {
  require fast.over_ms > 0, fast.amount * slow.over_ms >= slow.amount * fast.over_ms
  require slow.over_ms > 0
  claim next_interval(last_ms, fast, step, battery) <= next_interval(last_ms, slow, step, battery)
}

pub proof fn a_weaker_battery_never_wakes_sooner(
  last_ms: IntervalMs,
  change: Change,
  step: Step,
  weak: Percent,
  strong: Percent,
) {
  require weak <= strong
  claim next_interval(last_ms, change, step, weak) >= next_interval(last_ms, change, step, strong)
}
