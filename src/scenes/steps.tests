// What the scenes share. A scene runs the real main on a simulated network, disk and clock.
import server/scenarios { move_clock, start, udp_connect_to, wait, write_bytes }
import ../helpers { number_in, text_in }
import ../main
import ../protocol { Slept }

pub fn with_server(scenario: fn()) {
  scenarios.run(main.main, settings: ["--listen", "127.0.0.1:8090"], scenario)
}

// Sends a datagram from the named socket. Returns the reply, which is empty if there wasn't one.
pub fn send(client: Str, datagram: Str) -> Text {
  udp_connect_to(client, 8090)
  write_bytes(client, datagram, 5s).bytes().utf8_lossy()
}

// `send` returns this long after its reply has arrived.
pub const send_delay_ms = 3

// The scene's time when the reply that `send` has just returned arrived.
pub fn replied_at() -> Int { scenarios.now() - send_delay_ms }

// A WAKE from a sensor whose timer is meant to count milliseconds.
pub fn request(
  sensor: Str,
  wakeup: Int = 0,
  boot: Int = 1,
  bench: Str = "north",
  reading: Int = 215,
  battery: Int = 87,
  max_ticks: Int = 4_000_000,
  slept: Slept? = none,
) -> Text {
  fields = "WAKE sensor={sensor} bench={bench} boot={boot} wakeup={wakeup} tick_ns=1000000"
    + " max_ticks={max_ticks} battery={battery} reading={reading} step=50"
  sleep = slept else return fields
  "{fields} slept={sleep.ticks} lag_ms={sleep.lag_ms} awake_ms={sleep.awake_ms}"
}

// What a sensor reports once it has slept on this reply.
pub fn slept_on(reply: Str, awake_ms: u32) -> Slept {
  Slept { ticks: number_in(reply, "ticks"), lag_ms: u32(number_in(reply, "lag_ms")), awake_ms }
}

// Sends a request, and returns the scene's time when the sensor will wake.
pub fn wake_time(client: Str, datagram: Str) -> Int {
  ticks = number_in(send(client, datagram), "ticks")
  replied_at() + ticks
}

// Sends a sensor's wakeups 0 to 6, after which it's given sleeps of ten minutes.
pub fn settle(sensor: Str) {
  for wakeup in 0..=6 {
    expect send(sensor, request(sensor, wakeup)).starts_with("SLEEP ")
  }
}

// These sensors' slots are 5 s and a tick long.
pub fn are_apart(wake_times: [Int], slack_ms: Int = 0) -> Bool {
  sorted = wake_times.sorted()
  every i in 1..sorted.size { sorted[i] - sorted[i - 1] >= 5_001 - slack_ms }
}

pub fn wait_until(time: Int) { wait(Duration.from_ms(time - scenarios.now())) }

pub fn start_a_day_behind() {
  move_clock(-24h)
  start([])
}

// Takes all of the radio that a timer which holds 9 s can reach, for the next few seconds.
pub fn fill_radio() {
  wait(1m)
  expect send("a", request("a", max_ticks: 6_000)).starts_with("SLEEP ")
}

pub fn status_page(fields: Str = "", size: Int = 512) -> Text {
  send("owner", "STATUS{fields}".pad_end(size))
}

// Each listed sensor's age and alerts.
pub fn ages_and_alerts() -> List<(Int, Text)> {
  lines = status_page().lines().filter(line => line.starts_with("sensor="))
  lines.map(line => (number_in(line, "age_s"), text_in(line, "alerts")))
}

pub fn watch_basil(fields: Str) {
  expect send("owner", "WATCH sensor=basil {fields}") == "OK\n"
}

pub fn forget_basil() { expect send("owner", "FORGET sensor=basil") == "OK\n" }

pub type Plant = basil | mint | sage
pub type Pause = Int where 1 <= it <= 12
