// Checks the built server on real sockets and a real clock: the longest datagram, a slow timer, a
// full radio, its status, forgetting it all, kills and a clean stop. It runs in an empty folder,
// with the program's path in PROGRAM and a free port in PORT.
import exec
import net
import settings
import tasks

fn start_server(port: net.Port) -> exec.Child {
  program = Env.get("PROGRAM") else panic("PROGRAM isn't set")
  command = exec.any_program(program, ["--listen", "127.0.0.1:{port}"])
  :started(server) =
    exec.start(command, exec.Start { output: :pipe }) else panic("the server didn't start")
  if Exec.stream(server, :output)?.next() is none { panic("the server didn't listen") }
  server
}

fn exchange(port: net.Port, datagram: Str, patience: Duration = 20s) -> Text? {
  :ok(socket) = Udp.connect("127.0.0.1", port) else panic("no socket")
  _ = Udp.write(socket, datagram)
  var reply = List<u8>()
  received = tasks.limit_waits(patience, () => Udp.receive(socket, edit reply, 512))
  if received is :ok(_, _) { reply.utf8_lossy() } else { none }
}

// `fields` has whatever differs between these sensors, whose timers are meant to count
// milliseconds.
fn request(fields: Str) -> Text {
  "WAKE {fields} bench=north boot=1 tick_ns=1000000 battery=90 reading=215 step=5"
}

fn ask(port: net.Port, fields: Str) -> Text {
  exchange(port, request(fields)) else panic("no reply to {fields}")
}

fn number_in(reply: Str, key: Str) -> Int {
  value = reply.words().filter_map(word => word.strip_prefix("{key}=")).first()
  value?.to_int() else panic("no {key} in {reply}")
}

// A real socket could cut a long datagram down to a valid request. This one is refused, so that it
// takes no slot.
fn check_longest_datagram(port: net.Port) {
  datagram = request("sensor=long wakeup=0 max_ticks=1")
  reply = exchange(port, datagram.pad_end(512))
  if reply != "REFUSED boot=1 wakeup=0 reason=short_timer\n" { panic("512 bytes weren't read") }
  if exchange(port, datagram.pad_end(513), 1s) is not none { panic("513 bytes were answered") }
}

// This timer runs 20% slow. Once that's learned, its third sleep, of 32 s, takes 26,667 ticks.
fn check_slow_timer(port: net.Port) {
  var report = ""
  for wakeup in 0..3 {
    reply = ask(port, "sensor=slow wakeup={wakeup} max_ticks=99999 {report}")
    ticks = number_in(reply, "ticks")
    if wakeup == 2 {
      if (ticks - 26_667).abs() > 1_000 { panic("32 s should be about 26,667 ticks: {reply}") }
      return
    }

    _ = tasks.sleep(Duration.from_ms(ticks * 6 / 5))
    report = "slept={ticks} lag_ms={number_in(reply, "lag_ms")} awake_ms=0"
  }
}

// An hour has room for about 720 slots, so the rest of 1,000 sensors are turned away. Returns the
// names of those that were planned.
fn fill_radio(port: net.Port) -> List<Text> {
  replies =
    tasks.map_index(1_000, max_tasks: 50, i => ask(port, "sensor=s{i} wakeup=0 max_ticks=4000000"))
  planned = replies.count(reply => reply.starts_with("SLEEP "))
  busy = replies.count(reply => reply.ends_with(" reason=busy\n"))
  if planned < 700 or planned + busy != 1_000 or busy == 0 {
    panic("{planned} planned, and {busy} busy")
  }

  List.filled_by(1_000, i => i).filter(i => replies[i].starts_with("SLEEP ")).map(i => "s{i}")
}

fn watch_all(port: net.Port, names: [Text]) {
  replies = tasks.map(names, max_tasks: 50, name => {
    exchange(port, "WATCH sensor={name} high=215".pad_end(512))
  })

  if replies.any(reply => reply != "OK\n") { panic("a WATCH wasn't saved") }
}

fn forget_all(port: net.Port, names: [Text]) {
  replies =
    tasks.map(names, max_tasks: 50, name => { exchange(port, "FORGET sensor={name}".pad_end(512)) })

  if replies.any(reply => reply != "OK\n") { panic("a FORGET wasn't saved") }
}

// Pages through STATUS, and returns the sensors that are too hot.
fn hot_sensors(port: net.Port) -> List<Text> {
  var names = List<Text>(), after = ""
  loop {
    page = exchange(port, "STATUS {after}".pad_end(512)) else panic("no page {after}")
    if page == "MORE\n" { panic("no line fits {after}") }
    for line in page.lines() {
      name = line.cut(' ').0.strip_prefix("sensor=") else continue
      if line.contains(" alerts=high") { names.push(name) }
      after = "after={name}"
    }

    if page.ends_with("END\n") { return names }
  }
}

fn wake_time(port: net.Port, fields: Str) -> MonotonicTime {
  ticks = number_in(ask(port, fields), "ticks")
  Clock.monotonic() + Duration.from_ms(ticks)
}

fn main() {
  port = settings.port("PORT") else panic("PORT isn't set")
  server = start_server(port)
  check_longest_datagram(port)
  check_slow_timer(port)
  planned = fill_radio(port)
  watch_all(port, planned)

  // Slots are 5 s apart, so a second's difference can only be the same one.
  retry = "sensor=s500 wakeup=0 max_ticks=4000000"
  before = wake_time(port, retry)
  _ = exec.stop(server, :kill, 10s)
  restarted = start_server(port)
  if (wake_time(port, retry) - before).abs() > 1s { panic("a retry's slot moved") }
  if hot_sensors(port) != planned.sorted() { panic("STATUS didn't show each alert once") }

  forget_all(port, planned + ["slow"])
  _ = exec.stop(restarted, :kill, 10s)
  emptied = start_server(port)
  if (wake_time(port, retry) - before).abs() > 1s { panic("a forgotten sensor's slot moved") }
  if exchange(port, "STATUS".pad_end(512)) != "END\n" { panic("a forgotten sensor is listed") }

  if exec.stop(emptied, :term, 10s) is not :exited(0) { panic("the server didn't stop cleanly") }
}
