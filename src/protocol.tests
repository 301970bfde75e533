const sample = "WAKE sensor=basil bench=north boot=3 wakeup=7 tick_ns=30518 max_ticks=16777215"
  + " battery=87 reading=-45 step=5"

fn complaint_about(datagram: Str) -> Text? {
  _ = parse(datagram) catch e { return complaint(e) }
  none
}

test "a request's fields come in any order, and it may end with a newline" {
  expected = Request {
    sensor: "basil",
    bench: "north",
    id: RequestId { boot: 3, wakeup: 7 },
    rating: Rating { tick_ns: 30_518, max_ticks: 16_777_215 },
    battery: 87,
    reading: -45,
    step: 5,
  }

  expect parse(sample) == expected
  expect parse("{sample.replace(" boot=3", "")} boot=3\r\n") == expected
}

test "a field that's missing or out of range is named" {
  for (field, wrong) in [
    ("sensor=basil", "sensor="),
    ("sensor=basil", "sensor={"a".repeat(33)}"),
    ("bench=north", "bench=nörd"),
    ("boot=3", "boot=-1"),
    ("wakeup=7", "wakeup=4294967296"),
    ("tick_ns=30518", "tick_ns=999"),
    ("tick_ns=30518", "tick_ns=10000000001"),
    ("max_ticks=16777215", "max_ticks=0"),
    ("battery=87", "battery=101"),
    ("battery=87", ""),
    ("step=5", "step=0"),
    ("reading=-45", "reading=4.5"),
    ("reading=-45", "reading=99999999999999999999"),
  ] {
    expect complaint_about(sample.replace(field, wrong)) == "BAD {field.cut('=').0}\n"
  }
}

test "a report of the last sleep has to be whole" {
  expect parse("{sample} slept=900 lag_ms=4 awake_ms=250").slept
    == Slept { ticks: 900, lag_ms: 4, awake_ms: 250 }
  expect complaint_about("{sample} slept=900 lag_ms=4") == "BAD awake_ms\n"
  expect complaint_about("{sample} lag_ms=4 awake_ms=250") == "BAD extra\n"
}

test "an unknown or repeated field is refused" {
  expect parse("{sample} {each("color=red", "boot=3", "boot")}") fails :unknown_field
}

test "the server's own replies aren't requests" {
  id = RequestId { boot: 1, wakeup: 2 }
  expect reply(id, :refused(:full)) == "REFUSED boot=1 wakeup=2 reason=full\n"
  expect parse(each("", "BAD boot\n", reply(id, :refused(:full)))) fails :not_a_request
}
