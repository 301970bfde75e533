// FORGET, and the slots that are held for forgotten sensors.
import sim
import tasks
import server/scenarios { kill, power_loss, start, wait }
import ../helpers { number_in }
import ./steps {
  are_apart, forget_basil, replied_at, request, send, settle, slept_on, status_page, wait_until,
  wake_time, watch_basil, with_server,
}

with scenarios

test "a retired sensor is off the record, through a restart, and another keeps its limits" {
  with_server(() => {
    wait_until(wake_time("basil", request("basil")) + 600_000)
    _ = send("mint", request("mint"))
    expect send("owner", "WATCH sensor=mint low=20 high=350 margin=10") == "OK\n"
    expect status_page().contains(" alerts=silent\nsensor=mint ")

    forget_basil()
    for _ in 0..2 {
      page = status_page()
      expect page
        == "sensor=mint bench=north reading=215 battery=87 age_s={number_in(page, "age_s")}"
          + " low=20 high=350 margin=10 alerts=none\nEND\n"
      expect send("owner", "WATCH sensor=basil low=20") == "UNKNOWN\n"
      expect send("owner", "FORGET sensor=basil") == "UNKNOWN\n"
      kill()
      start([])
    }
  })
}

test "a mistaken FORGET is told why, and changes nothing" {
  with_server(() => {
    _ = send("basil", request("basil"))
    listed = status_page()
    for (fields, reply) in [
      ("sensor=a.b", "BAD sensor\n"),
      ("sensor=", "BAD sensor\n"),
      ("low=20", "BAD sensor\n"),
      ("sensor=basil low=20", "BAD extra\n"),
      ("sensor=basil sensor=mint", "BAD extra\n"),
      ("sensor=Basil", "UNKNOWN\n"),
    ] {
      expect send("owner", "FORGET {fields}") == reply
    }

    expect listed.starts_with("sensor=basil ") and status_page() == listed
  })
}

test "whatever fails, a sensor whose FORGET got OK stays forgotten" {
  with_server(() => {
    _ = send("basil", request("basil"))
    reply = simulate(() => send("forgetter", "FORGET sensor=basil"))
    power_loss()
    start([])
    if reply == "OK\n" or reply == "UNKNOWN\n" { expect status_page() == "END\n" }
  })
}

test "of two FORGETs and a WATCH that arrive together, one forgets, and no limit is left" {
  with_server(() => {
    _ = send("basil", request("basil"))
    datagrams = ["FORGET sensor=basil", "WATCH sensor=basil low=20", "FORGET sensor=basil"]
    replies = simulate(only: [], () => tasks.map_index(3, i => send("client {i}", datagrams[i])))
    expect [replies[0], replies[2]].sorted() == ["OK\n", "UNKNOWN\n"]
    _ = send("basil", request("basil", 1, reading: 15))
    expect status_page().ends_with(" low=none high=none margin=0 alerts=none\nEND\n")
  })
}

// ## Fresh starts

test "once a forgotten name's slot has passed, a new board starts afresh with any boot and wakeup" {
  with_server(() => {
    planned = wake_time("basil", request("basil", 40, boot: 7))
    watch_basil("low=20 high=350 margin=10")
    wait_until(planned + 600_000)
    expect send("basil", request("basil", boot: 0)).ends_with(" reason=stale latest_boot=7\n")

    forget_basil()
    (boot, wakeup) = each((0, 0), (7, 39), (7, 40), (7, 41), (8, 0))
    expect send("basil", request("basil", wakeup, boot: boot)).ends_with(" ticks=7996 lag_ms=4\n")
    expect status_page()
      == "sensor=basil bench=north reading=215 battery=87 age_s=0"
        + " low=none high=none margin=0 alerts=none\nEND\n"
  })
}

// Basil's ticks really last 1.1 ms. It sleeps on the reply that it has just had, with `halfway` in
// the middle, and then sends the next request.
fn slow_basil_wakes(reply: Str, reading: Int, halfway: fn()) -> Text {
  ticks = number_in(reply, "ticks")
  wakes_at = replied_at() + ticks * 11 / 10
  wait(Duration.from_ms(ticks * 11 / 20))
  halfway()
  wait_until(wakes_at)
  wakeup = number_in(reply, "wakeup") + 1
  send("basil", request("basil", wakeup, reading: reading, slept: slept_on(reply, awake_ms: 0)))
}

test "a sensor that's forgotten in its sleep wakes to a new job, at its timer's rated speed" {
  with_server(() => {
    var reply = send("basil", request("basil"))
    for _ in 0..7 {
      reply = slow_basil_wakes(reply, 215, () => {})
    }

    expect number_in(reply, "ticks") / 100 == 5_454  // That's 600 s.
    watch_basil("low=20")

    expect slow_basil_wakes(reply, 15, () => forget_basil())
      == "SLEEP boot=1 wakeup=8 ticks=7996 lag_ms=4\n"
    expect status_page()
      == "sensor=basil bench=north reading=15 battery=87 age_s=0"
        + " low=none high=none margin=0 alerts=none\nEND\n"
  })
}

test "a sensor that's forgotten before its retry still wakes in its slot, and then starts afresh" {
  with_server(() => {
    var reply = send("basil", request("basil"))
    for _ in 0..7 {
      reply = slow_basil_wakes(reply, 215, () => {})
    }

    planned = replied_at() + number_in(reply, "ticks") * 11 / 10
    forget_basil()
    if each(false, true) {
      power_loss()
      start([])
    }

    wait_until(planned - 550_000)
    again = send("basil", request("basil", 7))
    expect (number_in(again, "ticks") - 500_000).abs() <= 2  // Both counts were rounded.
    expect status_page() == "END\n"
    expect slow_basil_wakes(again, 215, () => {}) == "SLEEP boot=1 wakeup=8 ticks=7996 lag_ms=4\n"
  })
}

// ## Held slots

// Basil is told to sleep for ten minutes, and forgotten at once. Returns when it asked.
fn forget_settled_basil() -> Int {
  settle("basil")
  watch_basil("low=20")
  asked_at = scenarios.now()
  expect wake_time("basil", request("basil", 7)) == asked_at + 600_000
  forget_basil()
  asked_at
}

test "a late copy doesn't undo FORGET or move a retry, while the slot is held" {
  with_server(() => {
    asked_at = forget_settled_basil()
    for _ in 0..2 {
      for late in [request("basil", 6), request("basil", 7, max_ticks: 99_999)] {
        expect send("basil", late).ends_with(" reason=stale latest_boot=1\n")
      }

      expect status_page() == "END\n"
      power_loss()
      start([])
    }

    wait_until(asked_at + 20_000)
    expect number_in(send("basil", request("basil", 7)), "ticks") == 580_000
    expect status_page() == "END\n"

    wait_until(asked_at + 603_000)
    expect send("basil", request("basil", 6)).ends_with(" ticks=7996 lag_ms=4\n")
    expect status_page().starts_with("sensor=basil ")
  })
}

test "a new board is told which boot to use while the slot is held, and then starts afresh" {
  with_server(() => {
    _ = forget_settled_basil()
    expect send("basil", request("basil", boot: 0)).ends_with(" reason=stale latest_boot=1\n")
    expect send("basil", request("basil", boot: 2)).ends_with(" ticks=7996 lag_ms=4\n")
    expect status_page().contains(" low=none ")
  })
}

test "the old board's slot stays held once a new board has taken its name" {
  with_server(() => {
    for wakeup in 0..=6 { _ = send("sage", request("sage", wakeup, bench: "south")) }
    wait(20m)  // Its slot is now out of basil's way.
    asked_at = forget_settled_basil()
    expect send("basil", request("basil", boot: 2)).ends_with(" ticks=7996 lag_ms=4\n")

    wait_until(asked_at + 1_000)
    expect wake_time("sage", request("sage", 7, bench: "south")) == asked_at + 1_000 + 604_001
  })
}

test "a forgotten sensor's slot is held through a power loss" {
  with_server(() => {
    basil = wake_time("basil", request("basil"))
    forget_basil()
    power_loss()
    start([])
    expect wake_time("sage", request("sage")) == basil + 5_001
  })
}

test "whatever fails, nobody is given the slot that a forgotten sensor is sleeping toward" {
  with_server(() => {
    settle("basil")
    basil = wake_time("basil", request("basil", 7))
    _ = simulate(() => send("forgetter", "FORGET sensor=basil"))
    wait(2s)  // If the date jumped, no server could save that and crash at once.
    power_loss()
    start([])
    wait_until(basil - 8_000)

    // A jump of up to 100 ms isn't saved, since a slot has 2 s to spare.
    expect are_apart([basil, wake_time("sage", request("sage"))], slack_ms: 100)
  })
}

test "a FORGET, a retry and another sensor's request that arrive together leave the slots apart" {
  with_server(() => {
    basil = wake_time("basil", request("basil"))
    (_, again, sage) = simulate(only: [], () => {
      sim.set_max_delay(0ms)
      tasks.all(
        () => forget_basil(),
        () => wake_time("basil", request("basil")),
        () => wake_time("sage", request("sage")),
      )
    })

    expect again == basil and are_apart([basil, sage])
    expect not status_page().contains("basil")
  })
}
