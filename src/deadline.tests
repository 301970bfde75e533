const both = Limits { low: 20, high: 350, margin: 10 }

test "a reading that's past a limit or within its margin needs no rate, and ignores one" {
  reading = i32(each(-99, 20, 30, 340, 350, 999))
  earlier: Earlier? = if each(true, false) {
    Earlier { reading: 25, ago_ms: 600_000 }
  } else {
    none
  }

  expect length_ms(both, reading, earlier, 21) == 60_000
  expect length_ms(both, reading, earlier, 20) == 120_000
}

test "any other has no deadline unless it has moved toward a limit" {
  earlier = Earlier { reading: 100, ago_ms: 600_000 }
  expect length_ms(both, i32(each(31, 339)), none, 90) is none
  expect length_ms(both, 100, earlier, 90) is none
  expect length_ms(Limits { low: 20 }, 101, earlier, 90) is none
  expect length_ms(Limits { high: 350 }, 99, earlier, 90) is none
  expect length_ms(Limits { margin: 2_147_483_647 }, 0, earlier, 90) is none
}

test "half the time to the limit itself is rounded down, but not under the shortest" {
  expect length_ms(both, 40, Earlier { reading: 47, ago_ms: 600_000 }, 90) == 857_142
  expect length_ms(both, 40, Earlier { reading: 900, ago_ms: each(0, 600_000) }, 90) == 60_000
  expect length_ms(both, 40, Earlier { reading: 100, ago_ms: 600_000 }, 20) == 120_000
}

test "the widest limits and the slowest move don't overflow" {
  earlier = Earlier { reading: i32.max_value(), ago_ms: 1 << 51 }
  expect length_ms(Limits { low: i32.min_value() }, i32.max_value() - 1, earlier, 90)
    == i128(4_294_967_294) * (1 << 50)
}
