// WATCH, and the limits that it sets.
import tasks
import server/scenarios { power_loss, set_disk_fault, start, wait }
import ../helpers { number_in }
import ./steps {
  request, send, settle, status_page, wait_until, wake_time, watch_basil, with_server,
}

with scenarios

test "limits last until they're replaced" {
  with_server(() => {
    _ = send("basil", request("basil"))
    watch_basil("low=20 high=350 margin=10")
    power_loss()
    start([])
    rebooted = request("basil", boot: 2, bench: "south", max_ticks: 99_999)
    expect send("basil", rebooted).starts_with("SLEEP boot=2 ")

    report = "sensor=basil bench=south reading=215 battery=87 age_s=0"
    expect status_page() == "{report} low=20 high=350 margin=10 alerts=none\nEND\n"
    watch_basil("high=300")
    expect status_page() == "{report} low=none high=300 margin=0 alerts=none\nEND\n"
    watch_basil("")
    expect status_page() == "{report} low=none high=none margin=0 alerts=none\nEND\n"
  })
}

test "a limit that's set between a request and its retry shows at once, and moves the next slot" {
  with_server(() => {
    for wakeup in 0..=6 { _ = send("basil", request("basil", wakeup, reading: 80)) }
    asked_at = scenarios.now()
    expect wake_time("basil", request("basil", 7, reading: 80)) == asked_at + 600_000
    watch_basil("low=80")
    expect status_page().ends_with(" age_s=0 low=80 high=none margin=0 alerts=low\nEND\n")

    wait_until(asked_at + 2_000)
    expect send("basil", request("basil", 7, reading: 80))
      == "SLEEP boot=1 wakeup=7 ticks=598000 lag_ms=2000\n"
    expect number_in(status_page(), "age_s") == 2
    expect send("basil", request("basil", 8, reading: 80))
      == "SLEEP boot=1 wakeup=8 ticks=59996 lag_ms=4\n"
  })
}

test "a mistaken WATCH is told why, and changes nothing" {
  with_server(() => {
    expect send("basil", request("basil")).starts_with("SLEEP ")
    watch_basil("low=5")
    for (fields, reply) in [
      ("sensor=basil low=20 high=20", "BAD high\n"),
      ("sensor=basil margin=-1", "BAD margin\n"),
      ("sensor=basil low=2147483648", "BAD low\n"),
      ("low=20", "BAD sensor\n"),
      ("sensor=basil low=1 low=2", "BAD extra\n"),
      ("sensor=basil bench=north", "BAD extra\n"),
      ("sensor=nobody low=20 high=19", "BAD high\n"),
      ("sensor=nobody low=20", "UNKNOWN\n"),
    ] {
      expect send("owner", "WATCH {fields}") == reply
    }

    expect send("owner", "STATUS after=a.b") == "BAD after\n"
    expect status_page().ends_with(" low=5 high=none margin=0 alerts=none\nEND\n")
  })
}

test "a WATCH and a WAKE that arrive together both take effect" {
  with_server(() => {
    _ = send("basil", request("basil"))
    datagrams = [
      Text("WATCH sensor=basil low=20"),
      request("basil", 1, reading: 15),
      "STATUS".pad_end(512),
    ]
    _ = simulate(only: [], () => tasks.map_index(3, i => send("client {i}", datagrams[i])))
    expect status_page().ends_with(" alerts=low\nEND\n")
  })
}

test "a WATCH waits for a first plan that's still being saved, and a FORGET doesn't" {
  with_server(() => {
    set_disk_fault(:slow(1s))
    (datagram, expected) =
      each(("WATCH sensor=basil low=20", "OK\n"), ("FORGET sensor=basil", "UNKNOWN\n"))
    (_, reply) = tasks.all(
      () => send("basil", request("basil")),
      () => {
        wait(500ms)
        send("owner", datagram)
      },
    )

    expect reply == expected and status_page().starts_with("sensor=basil ")
  })
}

test "whatever fails, limits that got OK are saved" {
  with_server(() => {
    _ = send("basil", request("basil"))
    reply = simulate(() => send("watcher", "WATCH sensor=basil low=215"))
    power_loss()
    start([])
    if reply == "OK\n" { expect status_page().contains(" low=215 ") }
  })
}

test "whatever fails, WATCH moves no slot" {
  with_server(() => {
    settle("basil")
    planned = wake_time("basil", request("basil", 7))
    _ = simulate(() => send("watcher", "WATCH sensor=basil low=215"))
    expect wake_time("basil", request("basil", 7)) == planned
  })
}
