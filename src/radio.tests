fn slot_at(aim: Millis) -> Slot { Slot { aim, tick_ms: 1 } }

fn aim_near(wanted: Millis, taken: [Slot], latest: Millis = 100_000) -> Millis? {
  nearest_free(taken, 1, Window { earliest: 0, latest }, wanted)?.aim
}

test "slots that only touch don't overlap" {
  expect not slot_at(0).overlaps(slot_at(each(-5_001, 5_001)))
  expect slot_at(0).overlaps(slot_at(each(-5_000, 0, 5_000)))
}

test "a taken slot moves the aim to whichever side is nearer" {
  expect aim_near(50_000, []) == 50_000
  expect aim_near(50_000, [slot_at(49_000)]) == 54_001
  expect aim_near(50_000, [slot_at(51_000)]) == 45_999
}

test "a gap is used only if the whole slot fits" {
  expect aim_near(5_000, [slot_at(10_002), slot_at(0)], latest: 10_000) == 5_001
  expect aim_near(5_000, [slot_at(10_001), slot_at(0)], latest: 10_000) is none
}

type Second = Int where 0 <= it <= 60
type TickSeconds = Int where 1 <= it <= 8

test "the search agrees with trying every second" (
  others: List<(Second, TickSeconds)>,
  tick: TickSeconds,
  wanted: Second,
) {
  // A slot runs from a tick and 2 s before its aim until 3 s after.
  free = List.filled_by(41, i => 10 + i).filter(aim => others.all(((at, other_tick)) => {
    aim + 3 <= at - other_tick - 2 or at + 3 <= aim - tick - 2
  }))

  taken = others.map(((at, other_tick)) => Slot { aim: at * 1_000, tick_ms: other_tick * 1_000 })
  window = Window { earliest: 10_000, latest: 50_000 }
  found = nearest_free(taken, tick * 1_000, window, wanted * 1_000)
  expect found.map(slot => (slot.aim - wanted * 1_000).abs())
    == free.map(aim => (aim - wanted).abs() * 1_000).min()
}
