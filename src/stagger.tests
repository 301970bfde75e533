fn every_128s(next_second: Int) -> Rhythm {
  Rhythm { next: next_second * 1_000, interval_ms: 128_000 }
}

// Returns the shift in seconds, for a sensor that's due at 128 s.
fn shift_among(mates: [Int], latest: Millis = 1_000_000) -> Int {
  shift_ms(0, 128_000, mates.map(mate => every_128s(mate)), latest) / 1_000
}

test "a sensor that's alone, or already between its mates, stays put" {
  expect shift_among([]) == 0
  expect shift_among([64]) == 0
  expect shift_among([85, 43]) == 0
}

test "a sensor moves away from a mate's planned wakeup, and from the one after it" {
  expect shift_among([88]) == 18
  expect shift_among([40]) == -18
  expect shift_among([168]) == -18
}

test "it moves by a quarter of its interval at most, and never past its timer's reach" {
  expect shift_among([128]) == 32
  expect shift_among([128], latest: 128_000) == -32
}

test "a mate with a shorter or a longer interval is avoided by its own rhythm" {
  // This one wakes at 88 s, 128 s and 168 s, so 20 s from it is as far as there is.
  expect shift_ms(0, 128_000, [Rhythm { next: 8_000, interval_ms: 40_000 }], 1_000_000) == 20_000

  // This one won't wake again until 520 s.
  expect shift_ms(0, 128_000, [Rhythm { next: 8_000, interval_ms: 512_000 }], 1_000_000) == 0
}
