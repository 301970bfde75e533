// These tests run the real main on a simulated network, disk and clock.
import server/scenarios { checkpoint, send_sigterm, set_disk_fault, udp_connect_to, write_bytes }

with scenarios

fn with_server(scenario: fn()) {
  scenarios.run(main, settings: ["--listen", "127.0.0.1:8090"], scenario)
}

// Sends a datagram from the named socket. Returns the reply, which is empty if there wasn't one.
fn send(client: Str, datagram: Str) -> Text {
  udp_connect_to(client, 8090)
  write_bytes(client, datagram, 5s).bytes().utf8_lossy()
}

// A request from a sensor whose timer counts milliseconds.
fn request(sensor: Str, wakeup: Int = 0, max_ticks: Int = 4_000_000) -> Text {
  "WAKE sensor={sensor} bench=north boot=1 wakeup={wakeup} tick_ns=1000000 max_ticks={max_ticks}"
    + " battery=90 reading=215"
}

test "a sensor is told how many ticks to sleep, within what its timer holds" {
  with_server(() => {
    expect send("a", request("a")) == "SLEEP boot=1 wakeup=0 ticks=600000\n"
    expect send("b", request("b", max_ticks: 5_000)) == "SLEEP boot=1 wakeup=0 ticks=5000\n"
  })
}

test "a bad request is told why, but never in more bytes than it had" {
  with_server(() => {
    expect send("a", request("a").replace("=90", "=900")) == "BAD battery\n"
    for junk in ["WAKE x", "hello, is anyone there?", "{request("a")}{" ".repeat(512)}"] {
      expect send("a", junk) == ""
    }
  })
}

test "a sensor is refused while its plan can't be saved" {
  with_server(() => {
    expect send("a", request("a")).starts_with("SLEEP ")
    set_disk_fault(:full)
    expect send("b", request("b")) == "REFUSED boot=1 wakeup=0 reason=down\n"
    set_disk_fault(:ok)
    expect send("b", request("b")).starts_with("SLEEP ")
  })
}

test "SIGTERM stops the server at once" {
  with_server(() => {
    expect send("a", request("a")).starts_with("SLEEP ")
    since = checkpoint()
    send_sigterm()
    expect since.exit_codes() == [0] and checkpoint().at - since.at < 1_000
  })
}
