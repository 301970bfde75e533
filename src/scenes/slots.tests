// Each sensor gets a slot of its own, and keeps it whatever happens.
import sim
import tasks
import server/scenarios { kill, move_clock, power_loss, send_sigterm, set_disk_fault, start, wait }
import ../helpers { number_in }
import ./steps {
  Pause, Plant, are_apart, replied_at, request, send, settle, wake_time, with_server,
}

with scenarios

// The simulated disk takes 4 ms to save a plan.
test "a sensor is told how many ticks to sleep, within what its timer holds" {
  with_server(() => {
    expect send("a", request("a")) == "SLEEP boot=1 wakeup=0 ticks=7996 lag_ms=4\n"
    wait(1m)
    expect send("b", request("b", max_ticks: 5_000))
      == "SLEEP boot=1 wakeup=0 ticks=4996 lag_ms=4\n"
  })
}

test "the time that saving takes comes off the count" {
  with_server(() => {
    set_disk_fault(:slow(1s))
    asked_at = scenarios.now()
    expect wake_time("a", request("a")) == asked_at + 8_000
  })
}

test "a sensor is refused if no slot is within its timer's reach" {
  with_server(() => {
    expect send("a", request("a", max_ticks: 3_000)).ends_with(" reason=short_timer\n")
    expect send("a", request("a", max_ticks: 5_000)).starts_with("SLEEP ")
    expect send("b", request("b", max_ticks: 5_000)).ends_with(" reason=busy\n")
  })
}

test "sensors that ask at once get separate slots" {
  with_server(() => {
    wake_times = simulate(only: [], () => {
      sim.set_max_delay(0ms)  // The server can't allow for a reply that's held up on its way.
      tasks.map(["a", "b", "c", "d"], name => wake_time(name, request(name)))
    })

    expect are_apart(wake_times)
  })
}

test "slots are kept through a power loss, and when the machine's clock is set" {
  with_server(() => {
    a = wake_time("a", request("a"))
    power_loss()
    start([])
    b = wake_time("b", request("b"))
    move_clock(1h)
    expect are_apart([a, b, wake_time("c", request("c"))])
  })
}

// This runs many times, with a crash, a power loss or a bad disk at each write in turn.
test "whatever fails, a slot that a sensor was told of stays its own" {
  with_server(() => {
    for sensor in ["a", "b", "c"] { settle(sensor) }
    a = wake_time("a", request("a", 7))
    reply = simulate(() => send("b", request("b", 7)))
    c = wake_time("c", request("c", 7))
    if reply.starts_with("SLEEP ") { expect send("late b", request("b", 6)).contains("=stale ") }

    expect wake_time("a", request("a", 7)) == a
    expect are_apart([a, wake_time("b again", request("b", 7)), c])
  })
}

type Event =
  | wake(Plant)
  | retry(Plant)
  | late_copy(Plant)
  | watch(Plant, low: i16)
  | forget(Plant)
  | pause(seconds: Pause)
  | set_date(seconds: i16)
  | crash
  | outage
  | restart

type Events = List<Event> where it.size <= 20

// A sensor's latest request, and when it was told to wake.
data Told { wakeup: Int, time: Int, is_forgotten: Bool = false }

fn Told.reply_to_owner(self) -> Text {
  if @is_forgotten { "UNKNOWN\n" } else { "OK\n" }
}

fn next_wakeup(plant: Plant, told: Told) -> Told {
  wakeup = told.wakeup + 1
  Told { wakeup, time: wake_time(plant.name, request(plant.name, wakeup)) }
}

test "through drawn wakeups, retries, dates and restarts, a sensor keeps the slot it was told of" (
  events: Events,
) {
  with_server(() => {
    var told = Plant.all.map(plant => Told {
      wakeup: 1,
      time: wake_time(plant.name, request(plant.name, 1)),
    })

    // The simulated date gains 10 µs at each reading, which is under 1 ms in an event, and drops
    // back at a restart. Once the date has been set, that gain is part of the saved offset.
    var slack_ms = 0
    for done, event in events {
      match event {
        :wake(plant) => told[Int(plant)] = next_wakeup(plant, told[Int(plant)])
        :retry(plant) => expect_same_slot(plant, told[Int(plant)], slack_ms)
        :late_copy(plant) => {
          earlier = request(plant.name, told[Int(plant)].wakeup - 1)
          left_ms = told[Int(plant)].time + 3_000 - scenarios.now()
          reply = send(plant.name, earlier)
          if told[Int(plant)].is_forgotten and left_ms <= slack_ms and reply.starts_with("SLEEP ") {
            // Its slot has passed, so the copy has brought the name back. The sensor then goes on.
            told[Int(plant)] = next_wakeup(plant, told[Int(plant)])
          } else {
            expect reply.ends_with(" reason=stale latest_boot=1\n")
            expect not told[Int(plant)].is_forgotten or left_ms > -slack_ms
          }
        }
        :watch(plant, low) => {
          expect send("owner", "WATCH sensor={plant.name} low={low} margin=215")
            == told[Int(plant)].reply_to_owner()
        }
        :forget(plant) => {
          expect send("owner", "FORGET sensor={plant.name}") == told[Int(plant)].reply_to_owner()
          told[Int(plant)].is_forgotten = true
        }
        :pause(seconds) => wait(Duration.from_seconds(seconds))
        :set_date(seconds) => {
          move_clock(Duration.from_seconds(seconds))
          wait(2s)  // No server could save the change if it crashed at once.
          slack_ms = done + 1
        }
        :crash => {
          kill()
          start([])
        }
        :outage => {
          power_loss()
          start([])
        }
        :restart => {
          send_sigterm()
          start([])
        }
      }

      expect are_apart(told.map(sensor => sensor.time), slack_ms)
    }

    for plant in Plant.all { expect_same_slot(plant, told[Int(plant)], slack_ms) }
  })
}

fn expect_same_slot(plant: Plant, told: Told, slack_ms: Int) {
  // Once a forgotten sensor's slot has passed, the same counts would start afresh.
  if told.is_forgotten and scenarios.now() >= told.time + 3_000 - slack_ms { return }

  reply = send(plant.name, request(plant.name, told.wakeup))
  left_ms = told.time - replied_at()
  if reply.ends_with(" reason=expired\n") {
    expect left_ms <= slack_ms
  } else {
    ticks = number_in(reply, "ticks")
    expect ticks > 0 and (ticks - left_ms).abs() <= slack_ms
  }
}
