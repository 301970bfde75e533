import ./clock { Instant }
import ./planner
import ./protocol { Name, Request, RequestId }
import ./sensor { Sensor }
import ./timer { Rating }

pub fn at(ms: Int) -> Instant { Instant { run: 1, ms } }

// A request from a sensor whose timer is meant to count milliseconds.
pub fn request_from(sensor: Name, wakeup: u32 = 0) -> Request {
  Request {
    sensor,
    bench: "north",
    id: RequestId { boot: 1, wakeup },
    rating: Rating { tick_ns: 1_000_000, max_ticks: 4_000_000 },
    battery: 90,
    reading: 215,
    step: 5,
  }
}

// Plans a request on a radio that no other sensor uses.
pub fn plan_alone(request: Request, known: Sensor?, now: Instant) -> Sensor {
  planner.plan(request, known, [], [], now)
}

// The value of the first `key=value` in a reply or a status line.
pub fn text_in(reply: Str, key: Str) -> Text {
  value = reply.words().filter_map(word => word.strip_prefix("{key}=")).first()
  value else panic("no {key} in \"{reply}\"")
}

pub fn number_in(reply: Str, key: Str) -> Int {
  text_in(reply, key).to_int() else panic("{key} isn't a number in \"{reply}\"")
}
