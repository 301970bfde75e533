import random

const sample = "WAKE sensor=basil bench=north boot=3 wakeup=7 tick_ns=30518 max_ticks=16777215"
  + " battery=87 reading=-45 step=5"

fn complaint_about(datagram: Str) -> Text? {
  _ = parse(datagram) catch e { return complaint(e) }
  none
}

test "a request's fields come in any order, and it may end with a newline" {
  expected = Request {
    sensor: "basil",
    bench: "north",
    id: RequestId { boot: 3, wakeup: 7 },
    rating: Rating { tick_ns: 30_518, max_ticks: 16_777_215 },
    battery: 87,
    reading: -45,
    step: 5,
  }

  expect parse_wake(sample) == expected
  expect parse_wake("{sample.replace(" boot=3", "")} boot=3\r\n") == expected
}

test "a field that's missing or out of range is named" {
  for (field, wrong) in [
    ("sensor=basil", "sensor="),
    ("sensor=basil", "sensor={"a".repeat(33)}"),
    ("bench=north", "bench=nörd"),
    ("boot=3", "boot=-1"),
    ("wakeup=7", "wakeup=4294967296"),
    ("tick_ns=30518", "tick_ns=999"),
    ("tick_ns=30518", "tick_ns=10000000001"),
    ("max_ticks=16777215", "max_ticks=0"),
    ("battery=87", "battery=101"),
    ("battery=87", ""),
    ("step=5", "step=0"),
    ("reading=-45", "reading=4.5"),
    ("reading=-45", "reading=99999999999999999999"),
  ] {
    expect complaint_about(sample.replace(field, wrong)) == "BAD {field.cut('=').0}\n"
  }
}

test "a report of the last sleep has to be whole" {
  expect parse_wake("{sample} slept=900 lag_ms=4 awake_ms=250").slept
    == Slept { ticks: 900, lag_ms: 4, awake_ms: 250 }
  expect complaint_about("{sample} slept=900 lag_ms=4") == "BAD awake_ms\n"
  expect complaint_about("{sample} lag_ms=4 awake_ms=250") == "BAD extra\n"
}

test "an unknown or repeated field is refused" {
  expect parse_wake("{sample} {each("color=red", "boot=3", "boot")}") fails :unknown_field
}

test "the server's own replies aren't requests" {
  id = RequestId { boot: 1, wakeup: 2 }
  expect reply(id, :refused(:full)) == "REFUSED boot=1 wakeup=2 reason=full\n"
  expect parse(each("", "BAD boot\n", reply(id, :refused(:full)))) fails :not_a_request
}

// ## A plain reader
// This is written from README.md's table, and shares nothing with `parse`.

const u32_max = 4_294_967_295

table Number | low: Int       | high: Int {
  boot       | 0              | u32_max
  wakeup     | 0              | u32_max
  tick_ns    | 1_000          | 10_000_000_000
  max_ticks  | 1              | u32_max
  battery    | 0              | 100
  reading    | -2_147_483_648 | 2_147_483_647
  step       | 1              | 2_147_483_647
  slept      | 1              | u32_max
  lag_ms     | 0              | u32_max
  awake_ms   | 0              | u32_max
}

const name_bytes = "abcdefghijklmnopqrstuvwxyzABCDEFGHIJKLMNOPQRSTUVWXYZ0123456789-_"

// Returns a word as `words_of` would write it, or none if it isn't this field with a valid value.
fn plain_word(word: [u8], key: Str) -> Text? {
  value = try word.strip_prefix("{key}=")
  if Number.from_name(key) is some(field) {
    number = try value.to_int()
    return if field.low <= number <= field.high { "{key}={number}" } else { none }
  }

  if 1 <= value.size <= 32 and value.all(c => name_bytes.bytes.has(c)) {
    word.utf8_lossy()
  } else {
    none
  }
}

// The fields that a datagram has right, and each complaint that would be true of it.
data PlainReading { words: List<Text> = [], complaints: List<Text> = [] }

fn read_plainly(body: [u8]) -> PlainReading {
  words = body.words().list()
  var keys: List<Text> = ["sensor", "bench"] + Number.all.map(field => Text(field.name))
  if not words.any(word => word.starts_with("slept=")) { keys.truncate(keys.size - 3) }

  var reading = PlainReading {}
  for key in keys {
    match words.filter_map(word => plain_word(word, key)).first() {
      some(word) => reading.words.push(word)
      none => reading.complaints.push("BAD {key}\n")
    }
  }

  known = keys.count(key => words.any(word => word.starts_with("{key}=")))
  if words.size > known { reading.complaints.push("BAD extra\n") }
  reading
}

fn words_of(request: Request) -> List<Text> {
  Request { sensor, bench, id, rating, battery, reading, step, slept } = request
  var text = "sensor={sensor} bench={bench} boot={id.boot} wakeup={id.wakeup}"
    + " tick_ns={rating.tick_ns} max_ticks={rating.max_ticks}"
    + " battery={battery} reading={reading} step={step}"
  if slept is some(last) {
    text.add(" slept={last.ticks} lag_ms={last.lag_ms} awake_ms={last.awake_ms}")
  }

  text.words().map(word => Text(word))
}

fn expect_plain_reading(datagram: [u8]) {
  body = datagram.strip_prefix("WAKE ") else {
    expect parse_wake(datagram) fails :not_a_request
    return
  }

  plain = read_plainly(body)
  request = parse_wake(datagram) catch e {
    expect complaint(e) is some(text) and plain.complaints.has(text)
    return
  }

  expect plain == PlainReading { words: words_of(request) }
}

// ## Drawn and damaged datagrams

const full_sample = sample + " slept=900 lag_ms=4 awake_ms=250"

fn with_value(key: Str, value: [u8]) -> List<u8> {
  others = full_sample.words().filter(word => not word.starts_with("{key}=")).join(" ")
  concat([others, " {key}=", value])
}

test "any request reads back the same, whatever the order of its fields" (
  request: Request,
  seed: u32,
) {
  var words = words_of(request), rng = random.new(seed)
  rng.shuffle(edit words)
  datagram = "WAKE {words.join(" ")}\n"
  expect datagram.size <= max_datagram_size
  expect parse_wake(datagram) == request
}

test "each number is accepted up to both ends of its range, and no further" {
  field = each(Number.all)
  value = each(field.low - 1, field.low, field.high, field.high + 1)
  datagram = with_value(field.name, "{value}")
  if field.low <= value <= field.high {
    expect words_of(parse_wake(datagram)).has("{field.name}={value}")
  } else {
    expect complaint_about(datagram.utf8_lossy()) == "BAD {field.name}\n"
  }
}

test "a name is read as the plain reader reads it, whatever its size or its bytes" {
  key = each("sensor", "bench")
  for size in 0..=33 { expect_plain_reading(with_value(key, "x".repeat(size))) }
  for byte in 0..256 { expect_plain_reading(with_value(key, ['a', u8(byte), 'b'])) }
}

test "a datagram that's cut off or has one bad bit is read as the plain reader reads it" {
  for at in 0..full_sample.size {
    expect_plain_reading(full_sample.bytes[..at])
    for bit in 0..8 {
      var datagram = copy full_sample.bytes
      datagram[at] ^= u8(1 << bit)
      expect_plain_reading(datagram)
    }
  }
}

// Each number is a position, which wraps around.
type Damage = set(u8, u8) | insert(u8, u8) | drop(u8) | drop_word(u8) | repeat_word(u8)

fn damage(edit datagram: List<u8>, how: Damage) {
  if datagram.words().count() == 0 { return }
  var words = datagram.words().map(word => copy word)
  match how {
    :set(at, byte) => datagram[Int(at) % datagram.size] = byte
    :insert(at, byte) => datagram.insert(Int(at) % datagram.size, byte)
    :drop(at) => _ = datagram.remove(Int(at) % datagram.size)
    :drop_word(at) => {
      _ = words.remove(Int(at) % words.size)
      datagram = words.join(" ")
    }
    :repeat_word(at) => datagram = concat([datagram, " ", words[Int(at) % words.size]])
  }
}

test "any request is read as the plain reader reads it, after each piece of drawn damage" (
  request: Request,
  damages: List<Damage>,
) {
  var datagram = copy "WAKE {words_of(request).join(" ")}".bytes
  for how in damages {
    damage(edit datagram, how)
    expect_plain_reading(datagram)
  }
}

test "drawn bytes are read as the plain reader reads them" (bytes: List<u8>) {
  for start in ["", "WAKE ", sample] { expect_plain_reading(concat([start, bytes])) }
}

// ## The owner's messages

test "any limits read back the same, in any order, unless high isn't above low" (
  sensor: Name,
  limits: Limits,
  seed: u32,
) {
  var words: List<Text> = ["sensor={sensor}"], rng = random.new(seed)
  if limits.low is some(low) { words.push("low={low}") }
  if limits.high is some(high) { words.push("high={high}") }
  if limits.margin != 0 { words.push("margin={limits.margin}") }
  rng.shuffle(edit words)
  datagram = "WATCH {words.join(" ")}\n"
  if limits.low is some(low) and limits.high is some(high) and low >= high {
    expect complaint_about(datagram) == "BAD high\n"
  } else {
    expect parse(datagram) == :watch(sensor, limits)
  }
}

test "limits and margins are accepted up to both ends of their ranges, and no further" {
  (key, least) = each(("low", -2_147_483_648), ("high", -2_147_483_648), ("margin", 0))
  for value in [least, 2_147_483_647] {
    expect complaint_about("WATCH sensor=a {key}={value}") is none
  }

  for value in ["{least - 1}", "2147483648", "", "none", "1.5"] {
    expect complaint_about("WATCH sensor=a {key}={value}") == "BAD {key}\n"
  }
}

test "FORGET reads back any name, and may be padded or end with a newline" (sensor: Name) {
  for padding in ["", "\n", "\r\n", "   "] {
    expect parse("FORGET sensor={sensor}{padding}") == :forget(sensor)
  }
}

test "FORGET has to be a word of its own, with a space after it" {
  expect parse(each("FORGET", "FORGETsensor=a", "forget sensor=a")) fails :not_a_request
}

test "STATUS may be bare, padded or end with a newline, but has to be a word of its own" {
  padding = each("", " ", "\n", "\r\n", "   \n", "\n   ")
  expect parse("STATUS{padding}") == :status(none)
  expect parse("STATUS after=Mint{padding}") == :status("Mint")
  expect parse(each("STATUSES", "STATUSafter=a", " STATUS", "status")) fails :not_a_request
}

test "a mistaken STATUS is told why" {
  for name in ["", "a.b", "a".repeat(33)] {
    expect complaint_about("STATUS after={name}") == "BAD after\n"
  }

  for fields in ["after", "after=a after=b", "sensor=a"] {
    expect complaint_about("STATUS {fields}") == "BAD extra\n"
  }
}

// ## Replies

test "a reply is one line with README.md's fields" (id: RequestId, ticks: Ticks, number: u32) {
  echo = "boot={id.boot} wakeup={id.wakeup}"
  expect reply(id, :sleep(ticks, number)) == "SLEEP {echo} ticks={ticks} lag_ms={number}\n"
  expect reply(id, :refused(:stale(number))) == "REFUSED {echo} reason=stale latest_boot={number}\n"
  for refusal in [Refusal.busy, :expired, :short_timer, :full, :down] {
    expect reply(id, :refused(refusal)) == "REFUSED {echo} reason={refusal}\n"
  }
}

// The server doesn't send a reply that's longer than its request.
test "no reply is too long for even the shortest valid request" (id: RequestId, answer: Answer) {
  shortest = "WAKE sensor=a bench=a boot={id.boot} wakeup={id.wakeup} tick_ns=1000 max_ticks=1"
    + " battery=0 reading=0 step=1"
  expect reply(parse_wake(shortest).id, answer).size <= shortest.size
}
