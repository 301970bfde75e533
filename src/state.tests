import ./helpers { at, plan_alone, request_from }
import ./timer { Rating }

// A sensor that was first heard at 0, and has been put in the slot at `aim`.
fn sensor_at(aim: Int, interval_ms: Int = 8_000) -> Sensor {
  first = plan_alone(request_from("a"), none, at(0))
  Sensor { ..first, plan: Plan { ..first.plan, interval_ms, slot: Slot { aim, tick_ms: 1 } } }
}

test "the store refuses a slot that overlaps another, whatever planned it" {
  var before = State {}
  first = before.wake(request_from("a"), at(0))

  gap = each(5_000, 5_001)
  var after = copy before, tx = saved_state.fake_tx("", Moment.epoch())
  after.sensors.put("b", sensor_at(first.slot.aim + gap))
  if each(false, true) { expect after.forget("a", at(0)) }
  saved_state.run_rules(before, after, edit tx)
  expect (tx.broken_rule is none) == (gap == 5_001)
}

test "a late copy of an earlier request changes nothing" {
  var state = State {}
  request = Request { ..request_from("a"), id: protocol.RequestId { boot: 4, wakeup: 4 } }
  planned = state.wake(request, at(0))

  (boot, wakeup) = each((u32(4), u32(3)), (u32(3), u32(9)))
  earlier = Request { ..request, id: protocol.RequestId { boot, wakeup } }
  expect state.wake(earlier, at(1_000)) fails :stale(4)
  expect state.wake(request, at(2_000)) == planned
}

test "the same id with a smaller timer isn't a retry" {
  var state = State {}
  _ = state.wake(request_from("a"), at(0))
  rating = Rating { tick_ns: 1_000_000, max_ticks: 4_000 }
  expect state.wake(Request { ..request_from("a"), rating }, at(0)) fails :stale(1)
}

test "a slot stands in another sensor's way, but not in its own sensor's" {
  // Any two slots within this timer's reach would overlap.
  rating = Rating { tick_ns: 1_000_000, max_ticks: 5_000 }
  var state = State {}
  expect state.wake(Request { ..request_from("a"), rating }, at(0)).slot.aim == 5_000
  expect state.wake(Request { ..request_from("b"), rating }, at(1)) fails :busy
  expect state.wake(Request { ..request_from("a", 1), rating }, at(1)).slot.aim == 5_001
}

test "a full table takes a new sensor only in place of one that's been gone for a day" {
  var state = State {}
  first = state.wake(request_from("first"), at(0))
  for i in 1..max_sensors { state.sensors.put("s{i}", sensor_at(8_000 + i * 6_000)) }

  expect state.watch("first", Limits { low: 20 })
  day_later = first.slot.aim + 86_400_000
  expect state.wake(request_from("new"), at(day_later)) fails :full
  _ = state.wake(request_from("s5", 1), at(day_later))
  _ = state.wake(request_from("new"), at(day_later + 1))
  expect state.sensors.size() == max_sensors and not state.sensors.has("first")

  // Its limits went with it.
  expect not state.watch("first", Limits { low: 20 })
  _ = state.wake(request_from("first", 1), at(2 * day_later))
  expect state.sensors.get("first")?.limits == Limits {}
}

// ## Reports

// Any two slots within this timer's reach would overlap.
const narrow = Rating { tick_ns: 1_000_000, max_ticks: 5_000 }

fn reading_from_a(wakeup: u32, reading: i32) -> Request {
  Request { ..request_from("a", wakeup), rating: narrow, reading }
}

fn State.report_of_a(self) -> (i32, Int)? {
  report = try @sensors.get("a")?.report
  (report.reading, report.heard.ms)
}

test "a busy request is the report, whether its retry is then refused or planned" {
  var state = State {}
  _ = state.wake(reading_from_a(4, 80), at(0))
  _ = state.wake(Request { ..request_from("b"), rating: narrow }, at(10_000))
  expect state.wake(reading_from_a(5, 30), at(10_001)) fails :busy
  expect state.report_of_a() == (30, 10_001)
  expect state.wake(reading_from_a(6, 15), at(10_002)) fails :busy

  expect state.wake(reading_from_a(5, 30), at(10_003)) fails :stale(1)
  again = each(reading_from_a(6, 15), reading_from_a(6, 99))
  expect state.wake(again, at(10_003)) fails :busy
  _ = state.wake(again, at(60_000))
  expect state.report_of_a() == (15, 10_002)

  _ = state.wake(reading_from_a(7, 40), at(65_000))
  expect state.report_of_a() == (40, 65_000)
}

test "a busy request with a new timer is retried with that one, and not with the plan's" {
  var state = State {}
  _ = state.wake(request_from("a", 4), at(0))
  _ = state.wake(Request { ..request_from("b"), rating: narrow }, at(10_000))
  expect state.wake(reading_from_a(5, 30), at(10_001)) fails :busy
  expect state.wake(request_from("a", 5), at(60_000)) fails :stale(1)
  expect state.wake(reading_from_a(5, 30), at(60_000)).slot.aim == 65_000
}

test "a request that's refused for its timer is no report" {
  var state = State {}
  _ = state.wake(reading_from_a(4, 80), at(0))
  rating = Rating { ..narrow, max_ticks: 1 }
  expect state.wake(Request { ..reading_from_a(5, 30), rating }, at(5_000)) fails :short_timer
  expect state.report_of_a() == (80, 0)
}

// ## Forgetting

test "forgetting a sensor makes room in a full table for just one more" {
  var state = State {}
  _ = state.wake(request_from("basil"), at(0))
  for i in 1..max_sensors { state.sensors.put("s{i}", sensor_at(8_000 + i * 6_000)) }

  now = at(3 * 3_600_000)
  others = state.sensors_after("basil")
  expect state.wake(request_from("a"), now) fails :full
  expect state.forget("basil", each(now, at(0)))
  expect state.wake(request_from("a"), now).answer(now) == :sleep(8_000, 0)
  expect others.size == 999 and state.sensors_after("a") == others
  expect state.wake(request_from("b"), now) fails :full
}

test "a forgotten sensor doesn't cover its bench" {
  var state = State {}
  state.sensors.put("basil", sensor_at(990_000, interval_ms: 600_000))
  state.sensors.put("mint", sensor_at(1_000_000, interval_ms: 600_000))

  now = at(1_000_000)
  (is_forgotten, ticks) = each((false, 750_000), (true, 600_000))
  if is_forgotten { expect state.forget("basil", each(now, at(900_000))) }
  expect state.wake(request_from("mint", 1), now).answer(now) == :sleep(ticks, 0)
}

// Basil was told to wake at 8 s, and forgotten at once.
fn state_without_basil() -> State {
  var state = State {}
  expect state.wake(request_from("basil", 4), at(0)).slot.aim == 8_000
  expect state.forget("basil", at(0))
  state
}

test "a forgotten sensor's slot stands in another sensor's way, but not in its own name's" {
  (name, aim) = each((Name("mint"), 13_001), (Name("basil"), 8_001))
  var state = state_without_basil()
  expect state.wake(request_from(name, 5), at(1)).slot.aim == aim
}

test "a later request from its own name doesn't free the held slot" {
  var state = state_without_basil()
  rating = Rating { ..narrow, max_ticks: 3_001 }
  expect state.wake(Request { ..request_from("basil", 5), rating }, at(0)).slot.aim == 3_001
  expect state.wake(request_from("mint"), at(2)).slot.aim == 13_001
}

test "a refused request leaves the held slot in place" {
  var state = state_without_basil()
  rating = Rating { ..narrow, max_ticks: 1 }
  expect state.wake(Request { ..request_from("basil", 5), rating }, at(0)) fails :short_timer
  expect state.wake(request_from("mint"), at(1)).slot.aim == 13_001
}

test "a name that's forgotten twice has both its slots held, and goes by the newer plan" {
  var state = state_without_basil()
  expect state.wake(request_from("basil", 5), at(1_000)).slot.aim == 9_000
  expect state.forget("basil", at(1_000))
  expect state.wake(request_from("basil", 4), at(1_000)) fails :stale(1)
  expect state.wake(request_from("basil", 5), at(1_000)).slot.aim == 9_000
  expect state.wake(request_from("mint"), at(1_000)).slot.aim == 14_001
  expect state.wake(Request { ..request_from("sage"), rating: narrow }, at(1_000)) fails :busy
}

test "once the newer of two held slots has passed, the name goes by the older" {
  var state = state_without_basil()
  rating = Rating { ..narrow, max_ticks: 3_001 }
  expect state.wake(Request { ..request_from("basil", 5), rating }, at(0)).slot.end() == 6_001
  expect state.forget("basil", at(0))
  expect state.wake(request_from("basil", 4), at(6_000)) fails :stale(1)
  expect state.wake(request_from("basil", 3), at(6_001)) fails :stale(1)
  expect state.wake(request_from("basil", 4), at(6_001)).slot.aim == 8_000
}

test "a slot is held until it has passed, unless a wrong date puts it over a day ahead" {
  (ms, count) = each((10_999, 1), (11_000, 0), (8_000 - 86_400_000, 1), (7_999 - 86_400_000, 0))
  var state = state_without_basil()
  _ = state.wake(request_from("mint"), at(ms))
  expect state.holds.size == count
}

test "a forgotten sensor's retry keeps its slot and stays off the record, until that has passed" {
  (ms, aim) = each((250, 8_000), (10_999, 8_000), (11_000, 19_000))
  var state = state_without_basil()
  expect state.wake(request_from("basil", 4), at(ms)).slot.aim == aim
  expect state.sensors.has("basil") == (ms == 11_000)
}

test "the same counts from another name or another timer aren't a forgotten sensor's retry" {
  var state = state_without_basil()
  expect state.wake(request_from("mint", 4), at(1)).slot.aim == 13_001
  expect state.wake(Request { ..request_from("basil", 4), rating: narrow }, at(1)) fails :stale(1)
}

test "a late copy doesn't bring the name back until the held slot has passed" {
  var state = state_without_basil()
  expect state.wake(request_from("basil", 3), at(each(100, 10_999))) fails :stale(1)
  expect not state.sensors.has("basil")
  expect state.wake(request_from("basil", 4), at(250)).slot.aim == 8_000
  expect state.wake(request_from("basil", 3), at(11_000)).slot.aim == 19_000
}

test "a new board that takes the next boot gets its own plan for the held plan's wakeup" {
  var state = state_without_basil()
  for wakeup in u32(3)..=4 {
    id = RequestId { boot: 2, wakeup }
    planned = state.wake(Request { ..request_from("basil"), id }, at(0))
    expect planned.slot.aim == if wakeup == 3 { 8_000 } else { 16_000 }
    expect state.sensors.get("basil")?.plan == planned
  }
}
