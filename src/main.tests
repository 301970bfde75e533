// The server as a whole: its log, its datagrams and how it stops. scenes/ has the other topics.
import server/scenarios { checkpoint, send_sigterm }
import ./scenes/steps { request, send, with_server }

with scenarios

test "each reading is logged, even if the request is refused" {
  with_server(() => {
    since = checkpoint()
    for sensor in ["a", "b"] { _ = send(sensor, request(sensor, max_ticks: 5_000)) }
    fields = "bench=north boot=1 wakeup=0 battery=87 reading=215"
    expect since.was_logged("sensor=a {fields} drift_ppm=0 sleep=5s")
    expect since.was_logged("sensor=b {fields} refused=busy")
  })
}

test "a bad request is told why, but never in more bytes than it had" {
  with_server(() => {
    expect send("a", request("a", battery: 900)) == "BAD battery\n"
    for junk in ["WAKE x", "hello, is anyone there?", "{request("a")}{" ".repeat(512)}"] {
      expect send("a", junk) == ""
    }
  })
}

test "a request may have 512 bytes, and one with 513 isn't answered or planned" {
  with_server(() => {
    expect send("a", request("a", 1).pad_end(513)) == ""
    expect send("a", request("a").pad_end(512)).starts_with("SLEEP boot=1 wakeup=0 ")
  })
}

test "a complaint is sent if it's exactly as long as the request" {
  with_server(() => {
    expect send("a", "WAKE xxxx") == ""
    expect send("a", "WAKE xxxxx") == "BAD extra\n"
  })
}

test "SIGTERM stops the server at once" {
  with_server(() => {
    expect send("a", request("a")).starts_with("SLEEP ")
    since = checkpoint()
    send_sigterm()
    expect since.exit_codes() == [0] and checkpoint().at - since.at < 1_000
  })
}
