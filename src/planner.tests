import ./helpers { at, plan_alone, request_from }
import ./protocol { RequestId, Slept }
import ./timer { Rating }

// Returns each sleep in seconds, for a lone sensor that wakes on time with these readings.
fn sleeps_for(readings: [i32]) -> List<Int> {
  var known: Sensor? = none, now = 0, sleeps = List<Int>()
  for wakeup, reading in readings {
    sensor = plan_alone(Request { ..request_from("a", u32(wakeup)), reading }, known, at(now))
    sleeps.push((sensor.plan.slot.aim - now) / 1_000)
    now = sensor.plan.slot.aim
    known = sensor
  }

  sleeps
}

test "a new sensor's sleeps grow, and shorten while its reading rises or falls" {
  expect sleeps_for([0, 0, 0, 0, 0, 0, 0, 0, 25, 15, 15, 15])
    == [8, 16, 32, 64, 128, 256, 512, 600, 120, 60, 120, 240]
  expect sleeps_for([i32.min_value(), i32.max_value()]) == [8, 16]
}

// It was heard at 0, and its interval is ten minutes.
fn calm_sensor() -> Sensor {
  first = plan_alone(request_from("a"), none, at(0))
  Sensor { ..first, plan: Plan { ..first.plan, interval_ms: 600_000 } }
}

test "across a restart of the server, the reading is taken to have moved over one interval" {
  known = calm_sensor()
  two_steps_up = Request { ..request_from("a", 1), reading: 225 }
  now = Instant { run: 2, ms: each(-86_400_000, 1_000, 86_400_000) }
  expect plan_alone(two_steps_up, known, now).plan.interval_ms == 300_000
}

test "a wakeup is moved for a live sensor on the same bench, and for no other" {
  known = calm_sensor()
  for (bench, aim, expected) in [
    ("north", 1_500_000, 1_750_000),
    ("south", 1_500_000, 1_600_000),
    ("north", 300_000, 1_600_000),
    ("north", 399_999, 1_600_000),
    ("north", 400_000, 1_750_000),  // It's overdue, but not by more than its interval.
  ] {
    other = Plan {
      ..known.plan,
      bench: Name.of(bench) else panic("a valid name"),
      slot: Slot { aim, tick_ms: 1 },
    }

    expect plan(request_from("a", 1), known, [other], [], at(1_000_000)).plan.slot.aim == expected
  }
}

test "a retry gets a count until less than a tick is left" {
  rating = Rating { tick_ns: 8_000_000_000, max_ticks: 255 }
  sensor = plan_alone(Request { ..request_from("a"), rating }, none, at(0))
  expect sensor.plan.slot.aim == 11_000
  expect sensor.plan.answer(at(3_000)) == :sleep(1, 3_000)
  expect sensor.plan.answer(at(3_001)) == :refused(:expired)
}

test "the radio's delay in a very short sleep doesn't make a perfect timer miss its next slot" {
  known = calm_sensor()

  // The radio is taken for twenty minutes, apart from the next few seconds.
  others = List.filled_by(240, i => Plan {
    ..known.plan,
    bench: "south",
    slot: Slot { aim: 8_002 + i * 5_001, tick_ms: 1 },
  })

  short = plan(request_from("a", 1), known, others, [], at(0))
  expect short.plan.answer(at(0)) == :sleep(3_001, 0)

  slept = Slept { ticks: 3_001, lag_ms: 0, awake_ms: 0 }
  now = at(3_001 + 40)
  long = plan(Request { ..request_from("a", 2), slept }, short, others, [], now)
  expect long.plan.answer(now) is :sleep(ticks, _) and now.ms + ticks == long.plan.slot.aim
}

// ## Deadlines

// Basil has had this reading until its interval stopped growing, and is then given these limits.
fn settled_at(reading: i32, limits: Limits, battery: Percent = 87) -> Sensor {
  var basil = plan_alone(Request { ..request_from("basil"), reading, battery }, none, at(0))
  for _ in 0..9 { basil = basil.reads(reading, battery) }
  Sensor { ..basil, limits }
}

fn Sensor.next_request(self, reading: i32, battery: Percent = 87) -> Request {
  Request { ..request_from("basil", @plan.id.wakeup + 1), reading, battery, step: 50 }
}

// It wakes when it was told to.
fn Sensor.reads(self, reading: i32, battery: Percent = 87, others: [Plan] = []) -> Sensor {
  plan(@next_request(reading, battery), self, others, [], at(@plan.slot.aim))
}

fn Sensor.sleep_ms(self) -> Int { @plan.slot.aim - @plan.heard.ms }

// The plan of another sensor, which wakes this long after this one.
fn Sensor.neighbor(self, seconds: Int, bench: Name = "south") -> Plan {
  Plan { ..@plan, bench, slot: Slot { ..@plan.slot, aim: @plan.slot.aim + seconds * 1_000 } }
}

test "a sensor that's heading for a limit wakes when it would be halfway there" {
  basil = settled_at(80, Limits { low: 20 })
  expect basil.sleep_ms() == 600_000
  expect basil.reads(50).sleep_ms() == 300_000
  expect basil.reads(50).reads(50).sleep_ms() == 600_000
  expect basil.reads(21).sleep_ms() == 60_000
  expect basil.reads(110).sleep_ms() == 600_000
  expect settled_at(80, Limits { low: 20, high: 130 }).reads(110).sleep_ms() == 200_000
}

test "within the margin, even a low battery wakes in two minutes, and doubles from there" {
  limits = Limits { low: 20, margin: 10 }
  basil = settled_at(30, limits, 15)
  expect basil.reads(30, 15).sleep_ms() == 120_000
  expect basil.reads(30, 15).reads(31, 15).sleep_ms() == 240_000
  expect basil.reads(30, 21).sleep_ms() == 60_000
  expect settled_at(31, limits, 15).reads(31, 15).sleep_ms() == 1_800_000
}

test "on a crowded radio, a slot before the deadline beats a nearer one after it" {
  basil = settled_at(20, Limits { low: 20 })
  expect basil.reads(20, others: [basil.neighbor(52), basil.neighbor(58)]).sleep_ms() == 46_999

  crowd = List.filled_by(10, i => basil.neighbor(4 + 6 * i))
  expect basil.reads(20, others: crowd).sleep_ms() == 63_001
}

test "staggering moves a wakeup as it would, but not past a deadline, even a long one" {
  basil = settled_at(20, Limits { low: 20 })
  expect basil.reads(20, others: [basil.neighbor(70, "north")]).sleep_ms() == 45_000
  expect basil.reads(20, others: [basil.neighbor(54, "north")]).sleep_ms() == 60_000

  falling = settled_at(52, Limits { low: 20 })
  planned = falling.reads(42, others: [falling.neighbor(500, "north")])
  expect planned.plan.interval_ms == 600_000 and planned.sleep_ms() == 660_000
}

test "a rate outlasts a reboot and a restart of the server, but not a change of timer" {
  basil = settled_at(80, Limits { low: 20 })
  rebooted = Request { ..basil.next_request(50), id: RequestId { boot: 2, wakeup: 0 } }
  now = each(at(basil.plan.slot.aim), Instant { run: 2, ms: 0 })
  expect plan_alone(rebooted, basil, now).sleep_ms() == 300_000

  changed = Request { ..rebooted, rating: Rating { tick_ns: 2_000_000, max_ticks: 1_000_000 } }
  expect deadline_for(changed, basil, now) is none
  expect deadline_for(Request { ..changed, reading: 20 }, basil, now)?.length_ms == 60_000
}

test "a deadline counts from the copy that found the radio busy, unless that seems yet to come" {
  basil = settled_at(20, Limits { low: 20 })
  request = basil.next_request(20)
  refused = after_busy(request, basil, at(basil.plan.slot.aim))
  expect plan_alone(request, refused, at(basil.plan.slot.aim + 500)).sleep_ms() == 59_500
  expect plan_alone(request, refused, at(basil.plan.slot.aim + 90_000)).sleep_ms() == 3_001
  expect plan_alone(request, refused, Instant { run: 2, ms: 0 }).sleep_ms() == 60_000
}
