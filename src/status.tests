import ./helpers { at, plan_alone, request_from, text_in }
import ./old_data { SensorV1 }
import ./plan { Plan }
import ./planner
import ./protocol { Limits, Percent, Request }
import ./state { State }

// Its report was at 0, and its planned wakeup is at 8 s.
fn sensor_with(reading: i32, battery: Percent, limits: Limits) -> Sensor {
  request = Request { ..request_from("a"), reading, battery }
  Sensor { ..plan_alone(request, none, at(0)), limits }
}

test "each alert begins at its own edge, whatever the margin, and they're listed in order" {
  (reading, battery, now, alerts) = each(
    (21, 21, 128_000, "none"),
    (349, 21, 0, "none"),
    (20, 21, 0, "low"),
    (350, 21, 0, "high"),
    (21, 20, 0, "battery"),
    (21, 21, 128_001, "silent"),
    (19, 0, 128_001, "low,battery,silent"),
    (351, 0, 128_001, "high,battery,silent"),
  )
  sensor = sensor_with(i32(reading), battery, Limits { low: 20, high: 350, margin: 10 })
  expect text_in(line_for("a", sensor, at(now), unsaved: none), "alerts") == alerts
}

test "an age is in whole seconds, and never negative, even across a restart" {
  (ms, age) = each((-86_400_000, "0"), (999, "0"), (1_000, "1"), (42_999, "42"))
  now = Instant { run: each(1, 2), ms }
  expect text_in(line_for("a", sensor_with(0, 90, Limits {}), now, unsaved: none), "age_s") == age
}

test "old data shows no battery until the next report, and a retry isn't one" {
  Plan { bench, id, heard, reading, timer, interval_ms, slot } = sensor_with(15, 10, Limits {}).plan
  limits = Limits { low: 20 }
  old_row = SensorV1 { bench, id, heard, reading, timer, interval_ms, slot, limits }.to_sensor()
  expect line_for("a", old_row, at(2_000), unsaved: none)
    == "sensor=a bench=north reading=15 battery=none age_s=2 low=20 high=none margin=0 alerts=low\n"

  (wakeup, battery) = each((u32(0), "none"), (u32(1), "90"))
  reported = planner.after_busy(request_from("a", wakeup), old_row, at(8_000))
  expect text_in(line_for("a", reported, at(8_000), unsaved: none), "battery") == battery
}

// The longest line for a saved report, and MORE, fit in this.
type Room = Int where 220 <= it <= 512

test "the longest line fits in a page" {
  name = Name.of("x".repeat(32)) else panic("a valid name")
  least = i32.min_value()
  request = Request { ..request_from(name), bench: name, reading: least + 1, battery: 20 }
  limits = Limits { low: least, high: least + 1, margin: 2_147_483_647 }
  row = (name, Sensor { ..plan_alone(request, none, at(-(1 << 50))), limits })
  expect page([row, row], at(1 << 50), 220, Map()).ends_with(" alerts=high,battery,silent\nMORE\n")

  unsaved = Map.of_pairs([(name, row.1.report)])
  expect page([row, row], at(1 << 50), 225, unsaved).ends_with(",battery,silent,down\nMORE\n")
}

test "paging shows each drawn sensor once, in byte order, on pages that are as full as can be" (
  sensors: List<(Name, i32, Percent, Limits)>,
  room: Room,
) {
  var state = State(), names = Set<Text>()
  for (name, reading, battery, limits) in sensors {
    _ = state.wake(Request { ..request_from(name), reading, battery }, at(0))
    expect state.watch(name, limits)
    names.add(name)
  }

  var left = names.keys().sorted_by(name => copy name.bytes), after: Name? = none
  loop {
    reply = page(state.sensors_after(after), at(0), room, Map())
    expect reply == plain_page(state, left, room)
    if reply.ends_with("END\n") { break }

    count = reply.count("\n") - 1
    expect count > 0
    after = Name.of(left[count - 1])
    left.remove_range(0, count)
  }
}

// Tries each number of lines, from the most.
fn plain_page(state: State, names: [Text], room: Room) -> Text? {
  lines = names.filter_map(text => {
    name = try Name.of(text)
    line_for(name, try state.sensors.get(name), at(0), unsaved: none)
  })

  for count in reverse 0..lines.size + 1 {
    reply = lines[..count].join("") + if count < names.size { "MORE\n" } else { "END\n" }
    if reply.size <= room { return reply }
  }

  none
}

test "names are in byte order, whatever their length or case" {
  names: List<Name> = ["-", "10", "9", "B", "Z", "_", "a", "a-", "aa", "b"]
  var state = State()
  for name in names.reversed() { _ = state.wake(request_from(name), at(0)) }
  expect state.sensors_after(none).map(row => row.0) == names
  for index, name in names {
    expect state.sensors_after(name).map(row => row.0) == names[index + 1..]
  }
}
