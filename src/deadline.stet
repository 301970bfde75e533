// How soon a watched sensor has to be heard from again.
import ./pace
import ./protocol { Limits, Percent }

// A reading that moves slowly can be further from its limit than an Int's milliseconds.
pub type LengthMs = i128 where 1 <= it <= 1 << 88

// The reading that a rate is measured from.
pub data Earlier { reading: i32, ago_ms: Size }

// The claims go by these two, so that a slip in the code can't change them too.
spec fn floor_ms(battery: Percent) -> Int {
  if battery > 20 { 60_000 } else { 120_000 }
}

spec fn is_urgent(limits: Limits, reading: i32) -> Bool {
  (limits.low is some(low) and reading <= Int(low) + limits.margin)
    or (limits.high is some(high) and reading >= Int(high) - limits.margin)
}

// Returns the length of a request's deadline, if it has one.
pub fn length_ms(limits: Limits, reading: i32, earlier: Earlier?, battery: Percent) -> LengthMs? {
  // At, past or near a limit, it's the shortest. However fast a reading moves, it's no shorter.
  claim if is_urgent(limits, reading) { result is some(ms) and ms == floor_ms(battery) }
  claim if result is some(ms) { ms >= floor_ms(battery) }

  // Otherwise, there's one just if the reading has moved toward a limit.
  claim if not is_urgent(limits, reading) {
    (result is not none)
      == (earlier is some(before)
        and ((reading < before.reading and limits.low is not none)
          or (reading > before.reading and limits.high is not none)))
  }

  // That's the longest in which the reading, at this rate, would get no more than halfway there.
  claim if not is_urgent(limits, reading)
      and result is some(ms)
      and earlier is some(before)
      and (if reading < before.reading { limits.low } else { limits.high }) is some(limit) {
    is_halfway(ms, floor_ms(battery), reading, before, limit)
  }

  shortest_ms: i128 = if pace.is_low(battery) { 120_000 } else { 60_000 }
  room_below = limits.low.map(low => Int(reading) - low)
  room_above = limits.high.map(high => Int(high) - reading)
  if room_below is some(room) and room <= limits.margin { return shortest_ms }
  if room_above is some(room) and room <= limits.margin { return shortest_ms }

  from = try earlier
  rise = Int(reading) - from.reading
  if rise == 0 { return none }
  room_ahead = try (if rise < 0 { room_below } else { room_above })
  max(i128(room_ahead) * from.ago_ms / (2 * rise.abs()), shortest_ms)
}

// Whether `ms` is the last millisecond in which the reading is at most halfway to the limit, or is
// the floor and that comes sooner.
spec fn is_halfway(ms: Int, floor: Int, reading: Int, before: Earlier, limit: Int) -> Bool {
  moved = (reading - before.reading).abs()
  whole_way = (limit - reading).abs() * before.ago_ms
  (ms == floor or 2 * ms * moved <= whole_way) and whole_way < 2 * (ms + 1) * moved
}
