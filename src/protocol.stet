// The datagrams that the server exchanges with sensors and their owner. README.md describes them.
import ./timer { Rating, TickNs, Ticks }

pub const max_datagram_size = 512

pub type Name = Text where is_name(it)
pub type Percent = Int where 0 <= it <= 100
pub type Step = Int where 1 <= it <= 0x7fff_ffff  // A change in a reading that's worth a wakeup.
pub type Margin = Int where 0 <= it <= 0x7fff_ffff

// A sensor counts its boots, and its wakeups since the last boot.
pub data RequestId { boot: u32, wakeup: u32 }

// Whether an id has a later wakeup in the same boot, or is ahead by under half of all the boots.
pub spec fn is_later(id: RequestId, other: RequestId) -> Bool {
  boots_ahead = (Int(id.boot) - Int(other.boot)).floor_mod(4_294_967_296)
  0 < boots_ahead < 2_147_483_648 or (boots_ahead == 0 and id.wakeup > other.wakeup)
}

// Boots wrap around, as RFC 1982's serial numbers do, so that every one has a later one.
pub fn RequestId.is_after(self, other: RequestId) -> Bool {
  claim result == is_later(self, other)

  if @boot == other.boot { @wakeup > other.wakeup } else { @boot -% other.boot < 0x8000_0000 }
}

// Whether the sensor has slept just once since the other request, with no reboot.
pub fn RequestId.is_next_after(self, other: RequestId) -> Bool {
  @boot == other.boot and Int(@wakeup) == Int(other.wakeup) + 1
}

// The SLEEP reply that a sensor obeyed, and how long ago that sleep ended.
pub data Slept { ticks: Ticks, lag_ms: u32, awake_ms: u32 }

pub data Request {
  sensor: Name,
  bench: Name,
  id: RequestId,
  rating: Rating,
  battery: Percent,
  reading: i32,
  step: Step,
  slept: Slept? = none,
}

// The readings that a sensor should stay between. With neither, it's unwatched.
pub data Limits { low: i32? = none, high: i32? = none, margin: Margin = 0 }

pub type Message =
  | wake(Request)
  | watch(sensor: Name, limits: Limits)
  | forget(sensor: Name)
  | status(after: Name?)

// What became of a WATCH or a FORGET.
pub table Outcome | reply: Str {
  saved           | "OK\n"
  unknown         | "UNKNOWN\n"
  down            | "DOWN\n"
}

pub type Refusal =
  | busy                     // No slot is free within the timer's reach.
  | expired                  // The request has a slot, but no count leads there any more.
  | stale(latest_boot: u32)  // The sensor has used this id, or a later one, for another request.
  | short_timer              // The timer can't count even the shortest sleep.
  | full                     // The server has no room for another sensor.
  | down                     // The server couldn't save the plan.

// `lag_ms` is the time since the request was first heard. The sensor sends it back, which tells the
// server when the sleep began, whichever reply to a retried request got through.
pub type Answer = sleep(ticks: Ticks, lag_ms: Int) | refused(Refusal)

pub type ParseError = not_a_request | unknown_field | bad_field(Text)

fn is_name(text: Str) -> Bool {
  1 <= text.size <= 32 and text.bytes.all(c => c is 'a'..='z' | 'A'..='Z' | '0'..='9' | '-' | '_')
}

// ## Requests

// The fields of a request that haven't been read yet.
type Fields { values: Map<Text, Text> }

fn Fields.new(text: Str) -> Fields fails ParseError {
  var values = Map<Text, Text>()
  for word in text.words() {
    (key, rest) = word.cut('=')
    value = rest else fail :unknown_field
    if values.has(key) { fail :unknown_field }
    values[key] = value
  }

  Fields { values }
}

// Removes a field, and returns what `convert` makes of its value.
fn Fields.field<T: Owned>(edit self, key: Str, convert: fn(Str) -> T?) -> T fails ParseError {
  value = @values.swap_remove(key) else fail :bad_field(key)
  convert(value) else fail :bad_field(key)
}

fn Fields.number<T: Owned>(edit self, key: Str, narrow: fn(Int) -> T?) -> T fails ParseError {
  @field(key, value => narrow(try value.to_int()))
}

fn Fields.optional<T: Owned>(edit self, key: Str, convert: fn(Str) -> T?) -> T? fails ParseError {
  if @values.has(key) { @field(key, convert) } else { none }
}

// These three fields come together or not at all.
fn Fields.slept(edit self) -> Slept? fails ParseError {
  if not @values.has("slept") { return none }
  Slept {
    ticks: @number("slept", n => Ticks.of(n)),
    lag_ms: @number("lag_ms", n => u32.of(n)),
    awake_ms: @number("awake_ms", n => u32.of(n)),
  }
}

// Returns what `reader` makes of a request's fields, unless it leaves any of them unread.
fn read_fields<T: Owned>(body: [u8], reader: fn(edit Fields) -> T fails ParseError) -> T
    fails ParseError {
  var fields = Fields(body.utf8_lossy())
  value = reader(edit fields)
  if not fields.values.is_empty() { fail :unknown_field }
  value
}

pub fn parse(datagram: [u8]) -> Message fails ParseError {
  if datagram.strip_prefix("WATCH ") is some(body) { return parse_watch(body) }
  if datagram.strip_prefix("FORGET ") is some(body) { return parse_forget(body) }

  // This one may have no fields, and so no space.
  if datagram.strip_prefix("STATUS") is some(body) and (body.is_empty() or body[0].is_space()) {
    return parse_status(body)
  }

  :wake(parse_wake(datagram))
}

fn parse_wake(datagram: [u8]) -> Request fails ParseError {
  body = datagram.strip_prefix("WAKE ") else fail :not_a_request
  read_fields(body, fields => Request {
    sensor: fields.field("sensor", value => Name.of(value)),
    bench: fields.field("bench", value => Name.of(value)),
    id: RequestId {
      boot: fields.number("boot", n => u32.of(n)),
      wakeup: fields.number("wakeup", n => u32.of(n)),
    },
    rating: Rating {
      tick_ns: fields.number("tick_ns", n => TickNs.of(n)),
      max_ticks: fields.number("max_ticks", n => Ticks.of(n)),
    },
    battery: fields.number("battery", n => Percent.of(n)),
    reading: fields.number("reading", n => i32.of(n)),
    step: fields.number("step", n => Step.of(n)),
    slept: fields.slept(),
  })
}

fn parse_watch(body: [u8]) -> Message fails ParseError {
  read_fields(body, fields => {
    sensor = fields.field("sensor", value => Name.of(value))
    low = fields.optional("low", value => i32.of(try value.to_int()))
    high = fields.optional("high", value => i32.of(try value.to_int()))
    if low is some(bottom) and high is some(top) and top <= bottom { fail :bad_field("high") }
    margin = fields.optional("margin", value => Margin.of(try value.to_int())) else 0
    :watch(sensor, Limits { low, high, margin })
  })
}

fn parse_forget(body: [u8]) -> Message fails ParseError {
  read_fields(body, fields => :forget(fields.field("sensor", value => Name.of(value))))
}

fn parse_status(body: [u8]) -> Message fails ParseError {
  read_fields(body, fields => :status(fields.optional("after", value => Name.of(value))))
}

// ## Replies

pub fn reply(id: RequestId, answer: Answer) -> Text {
  echo = "boot={id.boot} wakeup={id.wakeup}"
  match answer {
    :sleep(ticks, lag_ms) => "SLEEP {echo} ticks={ticks} lag_ms={lag_ms}\n"
    :refused(refusal) => "REFUSED {echo} reason={reason(refusal)}\n"
  }
}

fn reason(refusal: Refusal) -> Text {
  match refusal {
    :busy => "busy"
    :expired => "expired"
    :stale(latest_boot) => "stale latest_boot={latest_boot}"
    :short_timer => "short_timer"
    :full => "full"
    :down => "down"
  }
}

// Only a request gets a reply, or two servers could answer each other forever.
pub fn complaint(error: ParseError) -> Text? {
  match error {
    :not_a_request => none
    :unknown_field => "BAD extra\n"
    :bad_field(key) => "BAD {key}\n"
  }
}
