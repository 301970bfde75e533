// Runs whole greenhouses against the planner. The devices follow README.md, and know nothing of the
// server but its replies.
import random
import ./clock { Instant }
import ./helpers { request_from }
import ./protocol { Answer, Limits, Name, Percent, Request, RequestId, Slept }
import ./state { State }
import ./timer { Rating }
import ./radio

const hour_ms = 3_600_000
const retry_ms = 250
const outage_ms = 20_000

const ratings = [
  Rating { tick_ns: 1_000, max_ticks: 0xffff_ffff },  // microseconds
  Rating { tick_ns: 30_518, max_ticks: 0xff_ffff },   // a watch crystal, for up to 512 s
  Rating { tick_ns: 16_000_000, max_ticks: 0xffff },  // a watchdog's shortest period
  Rating { tick_ns: 8_000_000_000, max_ticks: 255 },  // and its longest
]

// How a device changes over the day. By default it doesn't.
data Trends {
  warming: Int = 0,       // How far its reading rises in the sun.
  slowing_ppm: Int = 0,   // How much its timer slows down in the sun.
  battery: Percent = 90,  // What its battery starts with.
  drain_per_hour: Int = 0,
}

// The sun comes out over the fifth hour, and goes in over the sixth. Returns that much of `peak`.
fn in_sun(peak: Int, time: Int) -> Int {
  peak * max(hour_ms - (time - 5 * hour_ms).abs(), 0) / hour_ms
}

data Device {
  request: Request,
  drift_ppm: Int,
  trends: Trends,
  wakes_at: Int,
  // The slot that it's sleeping toward. Only the test's checks look at this.
  slot: radio.Slot? = none,
}

fn Device.sleep_ms(self, ticks: Int) -> Int {
  drift_ppm = @drift_ppm + in_sun(@trends.slowing_ppm, @wakes_at)
  Int(i128(ticks) * @request.rating.tick_ns * (1_000_000 + drift_ppm) / 1_000_000_000_000)
}

fn Device.measure(edit self) {
  @request.reading = i32(215 + in_sun(@trends.warming, @wakes_at))
  @request.battery = @trends.battery - @trends.drain_per_hour * @wakes_at / hour_ms
}

data Wakeup { device: Size, time: Int, was_planned: Bool, is_in_slot: Bool }

type Greenhouse {
  devices: List<Device> = [],
  mishap_percent: Int,       // The chance of each lost datagram, missed wakeup and reboot.
  restarts: List<Int> = [],  // When the server goes down, for `outage_ms` each time.
  rng: random.Rng,
  state: State = State(),
  wakeups: List<Wakeup> = [],
}

// The devices are all switched on within a second.
fn Greenhouse.add(edit self, bench: Str, rating: Rating, trends: Trends = Trends {}) {
  request = Request { ..request_from(name("s{@devices.size}")), bench: name(bench), rating }
  @devices.push(Device {
    request,
    drift_ppm: @rng.below(500_001) - 250_000,
    trends,
    wakes_at: @rng.below(1_000),
  })
}

fn name(text: Str) -> Name { Name.of(text) else panic("a valid name") }

fn Greenhouse.has_mishap(edit self) -> Bool { @rng.below(100) < @mishap_percent }

// Returns the server's clock, or none while it's down.
fn Greenhouse.server_time(self, ms: Int) -> Instant? {
  if @restarts.any(down => down <= ms < down + outage_ms) { return none }
  Instant { run: @restarts.count(down => down <= ms), ms }
}

// Tries three times. Returns the count, the lag and the time when they arrived.
fn Greenhouse.ask(edit self, edit device: Device) -> (Int, Int, Int)? {
  for attempt in 0..3 {
    if @has_mishap() { continue }
    awake_ms = attempt * retry_ms
    now = @server_time(device.wakes_at + awake_ms + @rng.below(20)) else continue
    request = Request {
      ..device.request,
      slept: device.request.slept.map(slept => Slept { ..slept, awake_ms: u32(awake_ms) }),
    }

    plan = @state.wake(request, now) catch refusal {
      expect refusal == :busy
      return none
    }

    if device.slot is some(earlier) { expect plan.slot == earlier }
    device.slot = plan.slot
    :sleep(ticks, lag_ms) = plan.answer(now) else panic("a slot is out of reach")
    expect ticks <= request.rating.max_ticks
    if not @has_mishap() { return (ticks, lag_ms, now.ms + @rng.below(20)) }
  }

  none
}

fn Greenhouse.wake(edit self, index: Size) {
  var device = @devices[index]
  time = device.wakes_at
  is_in_slot =
    device.slot is some(slot) and slot.start() <= time and time + radio.turn_ms <= slot.end()
  @wakeups.push(Wakeup { device: index, time, was_planned: device.slot is not none, is_in_slot })
  device.slot = none

  device.measure()
  reply = @ask(edit device)
  device.request.id.wakeup += 1
  device.request.slept = none
  if reply is some((ticks, lag_ms, arrived)) {
    device.request.slept = Slept { ticks, lag_ms: u32(lag_ms), awake_ms: 0 }
    sleep_ms = device.sleep_ms(ticks)
    device.wakes_at = arrived + sleep_ms
    if @has_mishap() {
      // It sleeps through its alarm and around again, without noticing.
      device.wakes_at += sleep_ms
      device.slot = none
    } else if @has_mishap() {
      // It reboots near the end of its sleep, and its report survives in memory.
      device.wakes_at -= sleep_ms / 100
      device.request.id = RequestId { boot: device.request.id.boot + 1, wakeup: 0 }
      device.slot = none
    }
  } else {
    device.wakes_at += 30_000 + @rng.below(60_000)
    device.slot = none
  }

  @devices[index] = device
}

fn Greenhouse.run_until(edit self, end: Int) {
  while @devices.find_min_by(device => device.wakes_at) is some(index)
      and @devices[index].wakes_at < end {
    @wake(index)
  }
}

// Runs for six hours after the devices have had two to settle, and keeps only those wakeups.
fn Greenhouse.watch(edit self) {
  @run_until(2 * hour_ms)
  @wakeups.clear()
  @run_until(8 * hour_ms)
}

fn gaps(wakeups: [Wakeup]) -> List<Int> {
  List.filled_by(wakeups.size - 1, i => wakeups[i + 1].time - wakeups[i].time)
}

fn Greenhouse.expect_orderly(self) {
  planned = @wakeups.filter(wakeup => wakeup.was_planned)
  expect planned.size > @devices.size * 25
  expect planned.all(wakeup => wakeup.is_in_slot)
  expect gaps(planned).all(gap => gap >= radio.turn_ms)
  for device in @devices {
    known = @state.sensors.get(device.request.sensor) else panic("it was heard")
    expect (known.plan.timer.drift_ppm() - device.drift_ppm).abs() < 500
  }
}

test "despite lost datagrams, missed wakeups and reboots, poor clocks keep to their own slots" {
  var greenhouse = Greenhouse { mishap_percent: each(0, 5), rng: random.new(each(1, 2, 3)) }
  for i in 0..40 { greenhouse.add("bench{i % 7}", ratings[i % ratings.size]) }
  greenhouse.watch()
  greenhouse.expect_orderly()
}

test "they keep to them as readings, batteries and timers change, and the server restarts" {
  var greenhouse = Greenhouse {
    mishap_percent: each(0, 5),
    restarts: List.filled_by(7, hour => hour * hour_ms + hour_ms / 2),
    rng: random.new(each(1, 2, 3)),
  }

  for i in 0..24 {
    trends = Trends {
      warming: i % 5 * 100 - 100,
      slowing_ppm: if i % 2 == 0 { 700 } else { -700 },
      battery: if i % 3 == 0 { 40 } else { 90 },
      drain_per_hour: 4,
    }

    greenhouse.add("bench{i % 7}", ratings[i % ratings.size], trends)
  }

  greenhouse.watch()
  greenhouse.expect_orderly()
}

test "they keep to them on a crowded radio, which makes some sleeps very short" {
  set_time_limit(120s)
  var greenhouse = Greenhouse { mishap_percent: 0, rng: random.new(each(1, 2)) }
  for i in 0..each(80, 120) {
    greenhouse.add("bench{i % 7}", ratings[0], Trends { warming: i % 5 * 100 })
  }

  greenhouse.watch()
  greenhouse.expect_orderly()
}

// Two sleeps bring an estimate within 2%, and three more halve that to under 2 s in ten minutes.
test "a new timer misses five slots at most, even if the radio is often too busy for it" {
  set_time_limit(120s)
  var greenhouse = Greenhouse { mishap_percent: 0, rng: random.new(each(1, 2, 3)) }
  for i in 0..90 { greenhouse.add("bench{i % 7}", ratings[i % ratings.size]) }
  greenhouse.run_until(6 * hour_ms)

  expect greenhouse.wakeups.count(wakeup => not wakeup.was_planned) > 1_000
  misses = greenhouse.wakeups.filter(wakeup => wakeup.was_planned and not wakeup.is_in_slot)
  for device in 0..90 { expect misses.count(miss => miss.device == device) <= 5 }
}

// Returns each sleep, to the nearest second, that a lone device had between these minutes.
fn Greenhouse.sleeps_between(self, from: Int, to: Int) -> Set<Int> {
  wakeups = @wakeups.filter(wakeup => from * 60_000 <= wakeup.time <= to * 60_000)
  Set.of(gaps(wakeups).map(gap => (gap + 500) / 1_000))
}

test "a sensor wakes once a step while the sun moves its reading, unless its battery is low" {
  // The reading moves a step in 120 s. It's a whole number, so its 5 can be seen as 4 or 6.
  (battery, calm, shortest, longest) = each((90, 600, 100, 150), (20, 1_800, 300, 300))
  var greenhouse = Greenhouse { mishap_percent: 0, rng: random.new(each(1, 2, 3)) }
  greenhouse.add("north", ratings[0], Trends { warming: each(150, -150), battery })
  greenhouse.watch()

  expect greenhouse.sleeps_between(120, 240) == Set.of([calm])
  expect greenhouse.sleeps_between(310, 360).all(sleep => shortest <= sleep <= longest)
  expect greenhouse.sleeps_between(400, 480) == Set.of([calm])
}

test "a watched sensor reports frost or overheating within its shortest deadline" {
  // The reading crosses its limit 40 minutes after it starts to move, which is far under a step.
  (battery, deadline_ms) = each((90, 60_000), (20, 120_000))
  var greenhouse = Greenhouse { mishap_percent: 0, rng: random.new(each(1, 2, 3)) }
  greenhouse.add("bench0", ratings[0], Trends { warming: each(150, -150), battery })
  greenhouse.devices[0].request.step = 1_000
  for i in 1..40 { greenhouse.add("bench{i % 7}", ratings[0]) }
  greenhouse.run_until(hour_ms)
  expect greenhouse.state.watch("s0", Limits { low: 115, high: 315 })
  greenhouse.watch()

  crossed_at = 280 * 60_000
  expect greenhouse.wakeups.any(wakeup => {
    wakeup.device == 0 and crossed_at <= wakeup.time <= crossed_at + deadline_ms
  })
}

test "sensors keep to their slots when all forty pass their limits, which overfills the radio" {
  set_time_limit(120s)
  var greenhouse = Greenhouse { mishap_percent: each(0, 5), rng: random.new(each(1, 2)) }
  for i in 0..40 {
    greenhouse.add("bench{i % 7}", ratings[i % ratings.size], Trends { warming: -300 })
  }

  greenhouse.run_until(hour_ms)
  for i in 0..40 {
    expect greenhouse.state.watch(name("s{i}"), Limits { low: 100, margin: 20 })
  }

  greenhouse.watch()
  greenhouse.expect_orderly()

  // Their slots add up to nearly five minutes, so they take turns, and none is left out.
  if greenhouse.mishap_percent > 0 { return }
  in_frost = greenhouse.wakeups.filter(wakeup => (wakeup.time - 5 * hour_ms).abs() < hour_ms / 2)
  sleeps = List.filled_by(40, i => gaps(in_frost.filter(wakeup => wakeup.device == i))).join([])
  expect sleeps.max() is some(longest) and longest < 360_000
}

test "a sensor's sleeps lengthen when its battery runs down to 20%" {
  var greenhouse = Greenhouse { mishap_percent: 0, rng: random.new(each(1, 2, 3)) }
  greenhouse.add("north", ratings[0], Trends { battery: 30, drain_per_hour: 2 })
  greenhouse.watch()

  expect greenhouse.sleeps_between(120, 300) == Set.of([600])
  expect greenhouse.sleeps_between(330, 480) == Set.of([1_800])
}

test "sensors that are switched on together spread out evenly over their bench's interval" {
  count = each(2, 3, 5, 8)
  var greenhouse = Greenhouse { mishap_percent: 0, rng: random.new(each(1, 2, 3)) }
  for i in 0..2 * count { greenhouse.add("bench{i % 2}", ratings[0]) }
  greenhouse.watch()

  even_gap = 600_000 / count
  on_bench = greenhouse.wakeups.filter(wakeup => wakeup.device % 2 == 0)
  expect (on_bench.size - 36 * count).abs() <= count
  expect gaps(on_bench).all(gap => even_gap * 3 / 4 <= gap <= even_gap * 7 / 4)
}

// The timer's reach and the battery that give a device an interval of about 2, 7, 10 or 30 minutes.
table Mate | reach_seconds: Int | battery: Percent {
  quick    | 120                | 90
  narrow   | 420                | 90
  plain    | 4_000              | 90
  weak     | 4_000              | 10
}

const mixed_benches: List<List<Mate>> = [
  [:plain, :weak],
  [:plain, :narrow],
  [:plain, :quick],
  [:plain, :plain, :quick],
  [:plain, :quick, :weak],
  [:plain, :plain, :weak, :weak],
  [:plain, :plain, :narrow, :narrow],
]

test "bench mates with different intervals keep apart, and each keeps to its own pace" {
  mates = mixed_benches[each(0..mixed_benches.size)]
  var greenhouse = Greenhouse { mishap_percent: 0, rng: random.new(each(1, 2, 3)) }
  for mate in mates {
    rating = Rating { tick_ns: 1_000_000, max_ticks: mate.reach_seconds * 1_000 }
    greenhouse.add("north", rating, Trends { battery: mate.battery })
  }

  greenhouse.watch()

  intervals = greenhouse.state.sensors.all().to_list().map(row => row.1.plan.interval_ms)
  even_gap = (intervals.min() else panic("they were heard")) / mates.size
  expect gaps(greenhouse.wakeups).all(gap => gap >= even_gap / 3)
  for index, interval_ms in intervals {
    // A second allows for the radio's delays, and for rounding.
    sleeps = gaps(greenhouse.wakeups.filter(wakeup => wakeup.device == index))
    expect sleeps.all(sleep => (sleep - interval_ms).abs() <= interval_ms / 4 + 1_000)
  }
}
