// The server as a whole: its log, its datagrams and how it starts and stops.
// scenes/ has the other topics.
import server/scenarios { checkpoint, send_sigterm, start_command }
import ./scenes/steps { request, send, with_server }

with scenarios

test "each reading is logged, even if the request is refused" {
  with_server(() => {
    since = checkpoint()
    for sensor in ["a", "b"] { _ = send(sensor, request(sensor, max_ticks: 5_000)) }
    fields = "bench=north boot=1 wakeup=0 battery=87 reading=215"
    expect since.was_logged("sensor=a {fields} drift_ppm=0 sleep=5s")
    expect since.was_logged("sensor=b {fields} refused=busy")
  })
}

test "a bad request is told why, but never in more bytes than it had" {
  with_server(() => {
    expect send("a", request("a", battery: 900)) == "BAD battery\n"
    for junk in ["WAKE x", "hello, is anyone there?", "{request("a")}{" ".repeat(512)}"] {
      expect send("a", junk) == ""
    }
  })
}

test "a request with several mistakes is told of the first that's read" {
  with_server(() => {
    for (datagram, reply) in [
      ("WATCH sensor=basil margin=-1 high=5 low=9 color=red", "BAD high\n"),
      ("WATCH sensor=basil color=red margin=-1", "BAD margin\n"),
      ("FORGET sensor=a.b color=red", "BAD sensor\n"),
      ("FORGET sensor=a.b color", "BAD extra\n"),
      ("STATUS color=red after=a.b", "BAD after\n"),
    ] {
      expect send("owner", datagram) == reply
    }
  })
}

test "a request may have 512 bytes, and one with 513 isn't answered or planned" {
  with_server(() => {
    expect send("a", request("a", 1).pad_end(513)) == ""
    expect send("a", request("a").pad_end(512)).starts_with("SLEEP boot=1 wakeup=0 ")
  })
}

test "a complaint is sent if it's exactly as long as the request" {
  with_server(() => {
    expect send("a", "WAKE xxxx") == ""
    expect send("a", "WAKE xxxxx") == "BAD extra\n"
  })
}

test "a second server that can't start says why by its exit code, and the first goes on" {
  with_server(() => {
    for (arguments, code) in [
      ("", 2),
      ("--listen 127.0.0.1:8091", 3),
      ("--listen 127.0.0.1:8090 --data other", 1),
    ] {
      expect start_command(arguments).wait_for_exit(1m) == code
      expect send("owner", "STATUS") == "END\n"
    }
  })
}

test "SIGTERM stops the server at once" {
  with_server(() => {
    expect send("a", request("a")).starts_with("SLEEP ")
    since = checkpoint()
    send_sigterm()
    expect since.exit_codes() == [0] and checkpoint().at - since.at < 1_000
  })
}
