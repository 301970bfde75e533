// Retries, late copies and boot counts.
import sim
import tasks
import server/scenarios { checkpoint, power_loss, start, wait }
import ../helpers { number_in }
import ./steps {
  fill_radio, forget_basil, request, send, status_page, wait_until, wake_time, watch_basil,
  with_server,
}

with scenarios

test "a retry gets a shorter count to the same slot, even from a restarted server" {
  with_server(() => {
    first = wake_time("a", request("a"))
    wait(7s)
    expect wake_time("a", request("a")) == first
    power_loss()
    start([])
    expect wake_time("another port", request("a")) == first
  })
}

test "copies of a request that arrive together get the same slot" {
  with_server(() => {
    wake_times = simulate(only: [], () => {
      sim.set_max_delay(0ms)
      tasks.map(["x", "y", "z"], client => wake_time(client, request("a")))
    })

    expect Set.of(wake_times).size == 1
  })
}

test "a request with another reading is still a retry, even once its sensor is forgotten" {
  with_server(() => {
    asked_at = scenarios.now()
    expect wake_time("basil", request("basil")) == asked_at + 8_000
    again = request("basil", reading: 5)
    wait_until(asked_at + 2_000)
    expect send("basil", again) == "SLEEP boot=1 wakeup=0 ticks=6000 lag_ms=2000\n"
    expect number_in(status_page(), "reading") == 215

    forget_basil()
    wait_until(asked_at + 3_000)
    since = checkpoint()
    expect send("basil", again) == "SLEEP boot=1 wakeup=0 ticks=5000 lag_ms=3000\n"
    expect since.was_logged("reading=5 drift_ppm=0 sleep=8s")

    wait_until(asked_at + 9_000)
    expect send("basil", again).ends_with(" reason=expired\n")
    expect status_page() == "END\n"
  })
}

test "a retry isn't given a new slot once its own has passed" {
  with_server(() => {
    expect send("a", request("a", max_ticks: 5_000)).starts_with("SLEEP ")
    wait(5s)
    expect send("a", request("a", max_ticks: 5_000)) == "REFUSED boot=1 wakeup=0 reason=expired\n"
    expect send("a", request("a", 1, max_ticks: 5_000)).starts_with("SLEEP ")
  })
}

test "after busy requests, only a retry of the latest is planned, and it keeps its age" {
  with_server(() => {
    expect send("basil", request("basil", 4, boot: 0, max_ticks: 9_000)).starts_with("SLEEP ")
    fill_radio()
    for wakeup in 0..=2 {
      expect send("basil", request("basil", wakeup, reading: 100 + wakeup, max_ticks: 9_000))
        .ends_with(" reason=busy\n")
    }

    wait(1m)
    other_timer = request("basil", 2, reading: 5, max_ticks: 9_001)
    for datagram in [
      request("basil", boot: 0, reading: 5, max_ticks: 9_000),
      request("basil", 1, reading: 101, max_ticks: 9_000),
      other_timer,
    ] {
      expect send("basil", datagram).ends_with(" reason=stale latest_boot=1\n")
    }

    expect send("basil", request("basil", 4, boot: 0, max_ticks: 9_000))
      .ends_with(" reason=expired\n")
    expect status_page(" after=a").contains(" reading=102 battery=87 age_s=60 ")
    expect send("basil", request("basil", 2, reading: 102, max_ticks: 9_000)).starts_with("SLEEP ")
    expect status_page(" after=a").contains(" reading=102 battery=87 age_s=60 ")
  })
}

test "a sensor that has lost count of its boots is told how to go on" {
  with_server(() => {
    expect send("a", request("a", 5)).starts_with("SLEEP ")
    expect send("a", request("a")) == "REFUSED boot=1 wakeup=0 reason=stale latest_boot=1\n"
    expect send("a", request("a", boot: 2)).starts_with("SLEEP boot=2 ")
  })
}

test "a sensor whose boot count began in blank flash can go on once the count wraps to 0" {
  with_server(() => {
    expect send("a", request("a", boot: 4_294_967_295)).starts_with("SLEEP ")
    expect send("a", request("a", boot: 0)).starts_with("SLEEP boot=0 ")
  })
}

test "a board that's behind a spare one's busy request gets stale, and its frost then shows" {
  with_server(() => {
    expect send("basil", request("basil", boot: 7, max_ticks: 9_000)).starts_with("SLEEP ")
    watch_basil("low=20")
    fill_radio()
    spare = each(50, 2_147_483_654)
    expect send("spare", request("basil", boot: spare, reading: 200, max_ticks: 9_000))
      .ends_with(" reason=busy\n")

    wait(1m)
    for _ in 0..2 {
      expect send("basil", request("basil", boot: 8, reading: 5, max_ticks: 9_000))
        == "REFUSED boot=8 wakeup=0 reason=stale latest_boot={spare}\n"
      power_loss()
      start([])
    }

    expect send("basil", request("basil", boot: spare + 1, reading: 5, max_ticks: 9_000))
      .starts_with("SLEEP ")
    expect status_page(" after=a")
      == "sensor=basil bench=north reading=5 battery=87 age_s=0"
        + " low=20 high=none margin=0 alerts=low\nEND\n"
  })
}
