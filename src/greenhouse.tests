// Runs whole greenhouses against the planner. The devices follow README.md, and know nothing of the
// server but its replies.
import random
import ./helpers { at, request_from }
import ./protocol { Answer, Name, Request, RequestId, Slept }
import ./state { State }
import ./timer { Rating }
import ./radio

const hour_ms = 3_600_000
const retry_ms = 250

const ratings = [
  Rating { tick_ns: 1_000, max_ticks: 0xffff_ffff },  // microseconds
  Rating { tick_ns: 30_518, max_ticks: 0xff_ffff },   // a watch crystal, for up to 512 s
  Rating { tick_ns: 16_000_000, max_ticks: 0xffff },  // a watchdog's shortest period
  Rating { tick_ns: 8_000_000_000, max_ticks: 255 },  // and its longest
]

data Device {
  request: Request,
  drift_ppm: Int,
  wakes_at: Int,
  // The slot that it's sleeping toward. Only the test's checks look at this.
  slot: radio.Slot? = none,
}

fn Device.sleep_ms(self, ticks: Int) -> Int {
  Int(i128(ticks) * @request.rating.tick_ns * (1_000_000 + @drift_ppm) / 1_000_000_000_000)
}

data Wakeup { device: Size, time: Int, was_planned: Bool, is_in_slot: Bool }

type Greenhouse {
  devices: List<Device> = [],
  mishap_percent: Int,  // The chance of each lost datagram, missed wakeup and reboot.
  rng: random.Rng,
  state: State = State(),
  wakeups: List<Wakeup> = [],
}

// The devices are all switched on within a second.
fn Greenhouse.add(edit self, bench: Str, rating: Rating) {
  request = Request { ..request_from(name("s{@devices.size}")), bench: name(bench), rating }
  @devices.push(Device {
    request,
    drift_ppm: @rng.below(500_001) - 250_000,
    wakes_at: @rng.below(1_000),
  })
}

fn name(text: Str) -> Name { Name.of(text) else panic("a valid name") }

fn Greenhouse.has_mishap(edit self) -> Bool { @rng.below(100) < @mishap_percent }

// Tries three times. Returns the count, the lag and the time when they arrived.
fn Greenhouse.ask(edit self, edit device: Device) -> (Int, Int, Int)? {
  for attempt in 0..3 {
    if @has_mishap() { continue }
    awake_ms = attempt * retry_ms
    now = device.wakes_at + awake_ms + @rng.below(20)
    request = Request {
      ..device.request,
      slept: device.request.slept.map(slept => Slept { ..slept, awake_ms: u32(awake_ms) }),
    }

    sensor = @state.wake(request, at(now)) catch refusal {
      expect refusal == :busy
      return none
    }

    if device.slot is some(earlier) { expect sensor.slot == earlier }
    device.slot = sensor.slot
    :sleep(ticks, lag_ms) = sensor.answer(at(now)) else panic("a slot is out of reach")
    expect ticks <= request.rating.max_ticks
    if not @has_mishap() { return (ticks, lag_ms, now + @rng.below(20)) }
  }

  none
}

fn Greenhouse.wake(edit self, index: Size) {
  var device = @devices[index]
  time = device.wakes_at
  is_in_slot =
    device.slot is some(slot) and slot.start() <= time and time + radio.turn_ms <= slot.end()
  @wakeups.push(Wakeup { device: index, time, was_planned: device.slot is not none, is_in_slot })
  device.slot = none

  reply = @ask(edit device)
  device.request.id.wakeup += 1
  device.request.slept = none
  if reply is some((ticks, lag_ms, arrived)) {
    device.request.slept = Slept { ticks, lag_ms: u32(lag_ms), awake_ms: 0 }
    sleep_ms = device.sleep_ms(ticks)
    device.wakes_at = arrived + sleep_ms
    if @has_mishap() {
      // It sleeps through its alarm and around again, without noticing.
      device.wakes_at += sleep_ms
      device.slot = none
    } else if @has_mishap() {
      // It reboots near the end of its sleep, and its report survives in memory.
      device.wakes_at -= sleep_ms / 100
      device.request.id = RequestId { boot: device.request.id.boot + 1, wakeup: 0 }
      device.slot = none
    }
  } else {
    device.wakes_at += 30_000 + @rng.below(60_000)
    device.slot = none
  }

  @devices[index] = device
}

fn Greenhouse.run_until(edit self, end: Int) {
  while @devices.find_min_by(device => device.wakes_at) is some(index)
      and @devices[index].wakes_at < end {
    @wake(index)
  }
}

// Runs for six hours after the devices have had two to settle, and keeps only those wakeups.
fn Greenhouse.watch(edit self) {
  @run_until(2 * hour_ms)
  @wakeups.clear()
  @run_until(8 * hour_ms)
}

fn gaps(wakeups: [Wakeup]) -> List<Int> {
  List.filled_by(wakeups.size - 1, i => wakeups[i + 1].time - wakeups[i].time)
}

test "despite lost datagrams, missed wakeups and reboots, poor clocks keep to their own slots" {
  var greenhouse = Greenhouse { mishap_percent: each(0, 5), rng: random.new(each(1, 2, 3)) }
  for i in 0..40 { greenhouse.add("bench{i % 7}", ratings[i % ratings.size]) }
  greenhouse.watch()

  planned = greenhouse.wakeups.filter(wakeup => wakeup.was_planned)
  expect planned.size > 40 * 25
  expect planned.all(wakeup => wakeup.is_in_slot)
  expect gaps(planned).all(gap => gap >= radio.turn_ms)
  for device in greenhouse.devices {
    known = greenhouse.state.sensors.get(device.request.sensor) else panic("it was heard")
    expect (known.timer.drift_ppm() - device.drift_ppm).abs() < 500
  }
}

test "sensors that are switched on together spread out evenly over their bench's interval" {
  count = each(2, 3, 5, 8)
  var greenhouse = Greenhouse { mishap_percent: 0, rng: random.new(each(1, 2, 3)) }
  for i in 0..2 * count { greenhouse.add("bench{i % 2}", ratings[0]) }
  greenhouse.watch()

  even_gap = 600_000 / count
  on_bench = greenhouse.wakeups.filter(wakeup => wakeup.device % 2 == 0)
  expect (on_bench.size - 36 * count).abs() <= count
  expect gaps(on_bench).all(gap => even_gap * 3 / 4 <= gap <= even_gap * 7 / 4)
}
