// What a date that's set, or wrong at a start, does to slots, retries and ages.
import server/scenarios { move_clock, power_loss, send_sigterm, start, wait }
import ../helpers { number_in }
import ./steps {
  Plant, ages_and_alerts, forget_basil, request, send, start_a_day_behind, status_page, wait_until,
  wake_time, with_server,
}

with scenarios

test "setting the machine's clock doesn't move the slots at the next restart" {
  with_server(() => {
    expect send("b", request("b")).starts_with("SLEEP ")
    move_clock(each(-1h, -1s, 1s, 24h))
    first = wake_time("a", request("a"))
    send_sigterm()
    start([])
    expect wake_time("a", request("a")) == first
  })
}

test "setting the machine's clock after the last plan, and just before a stop, moves no slot" {
  with_server(() => {
    first = wake_time("a", request("a"))
    move_clock(each(-30s, 1s, 24h))
    send_sigterm()
    start([])
    expect wake_time("a", request("a")) == first
  })
}

test "the clock still runs after a hundred starts with a date that's centuries ahead" {
  with_server(() => {
    for _ in 0..100 {
      send_sigterm()
      move_clock(200 * 365 * 24h)
      start([])
      move_clock(-200 * 365 * 24h)
    }

    first = wake_time("a", request("a"))
    wait(3s)
    expect wake_time("a", request("a")) == first
  })
}

test "the time that the server is stopped counts, if the date is right" {
  with_server(() => {
    _ = send("basil", request("basil"))
    send_sigterm()
    wait(10m)
    start([])
    expect ages_and_alerts() == [(600, "silent")]
  })
}

test "after a start with an early date, ages count on from the newest report" {
  with_server(() => {
    first_at = scenarios.now()
    _ = send("mint", request("mint"))
    wait_until(first_at + 50_000)
    _ = send("basil", request("basil"))
    wait(1m)
    power_loss()
    start_a_day_behind()
    started = scenarios.now()
    expect ages_and_alerts() == [(0, "none"), (50, "none")]

    wait_until(started + 30_000)
    if each(true, false) { move_clock(24h) }
    wait_until(started + 127_000)
    expect ages_and_alerts() == [(127, "none"), (177, "silent")]
    wait_until(started + 129_000)
    expect ages_and_alerts() == [(129, "silent"), (179, "silent")]

    wait(1h)
    send_sigterm()
    start([])
    wait_until(started + 14_400_100)
    expect ages_and_alerts() == [(14_400, "silent"), (14_450, "silent")]
  })
}

test "a dead sensor becomes silent after a start in 1970" {
  with_server(() => {
    _ = send("basil", request("basil"))
    power_loss()
    move_clock(-57 * 365 * 24h)
    start([])
    wait(129s)
    expect ages_and_alerts() == [(129, "silent")]
  })
}

test "after a start with an early date, a retry counts on from the newest report" {
  with_server(() => {
    _ = send("basil", request("basil"))
    send_sigterm()
    start_a_day_behind()
    wait(2s)
    expect (number_in(send("basil", request("basil")), "ticks") - 6_000).abs() <= 100
  })
}

test "a retry isn't sent to sleep for a day by a server that came up with yesterday's date" {
  with_server(() => {
    expect send("a", request("a", max_ticks: 100_000_000)).starts_with("SLEEP ")
    power_loss()
    start_a_day_behind()

    // Starting takes some of the 8 s.
    expect 7_900 <= number_in(send("a", request("a", max_ticks: 100_000_000)), "ticks") <= 8_000
    expect send("a", request("a", 1, max_ticks: 100_000_000))
      == "SLEEP boot=1 wakeup=1 ticks=15996 lag_ms=4\n"
  })
}

test "a forgotten sensor's retry is expired after an early start with nobody else on record" {
  with_server(() => {
    expect send("basil", request("basil", max_ticks: 100_000_000)).starts_with("SLEEP ")
    forget_basil()
    power_loss()
    start_a_day_behind()
    expect send("basil", request("basil", max_ticks: 100_000_000))
      == "REFUSED boot=1 wakeup=0 reason=expired\n"
  })
}

test "after a start with an early date, time counts on from a report that was busy" {
  with_server(() => {
    expect send("basil", request("basil", max_ticks: 9_000)).starts_with("SLEEP ")
    wait(1m)
    asked_at = scenarios.now()
    expect wake_time("mint", request("mint", max_ticks: 6_000)) == asked_at + 6_000
    wait_until(asked_at + 2_000)
    expect send("basil", request("basil", 1, max_ticks: 5_000)).ends_with(" reason=busy\n")

    wait(1m)
    power_loss()
    start_a_day_behind()
    expect ages_and_alerts() == [(0, "none"), (2, "none")]

    // Starting takes some of the 4 s.
    expect 3_900 <= number_in(send("mint", request("mint", max_ticks: 6_000)), "ticks") <= 4_000
  })
}

test "a held slot that seems two days ahead answers for its name, until the next plan drops it" {
  with_server(() => {
    expect send("basil", request("basil", 4)).starts_with("SLEEP ")
    forget_basil()
    power_loss()
    move_clock(-48h)
    start([])
    expect send("basil", request("basil", 3)).ends_with(" reason=stale latest_boot=1\n")
    expect send("basil", request("basil", 4)).ends_with(" reason=expired\n")

    expect send("mint", request("mint")).starts_with("SLEEP ")
    expect send("basil", request("basil", 3)).starts_with("SLEEP ")
    expect status_page().starts_with("sensor=basil ") and status_page().contains("\nsensor=mint ")
  })
}

// How far the machine's date is moved. In all, the simulated disk's dates can't go back 300 years.
table Jump    | by: Duration {
  none_at_all | 0s
  back_a_bit  | -20s
  back_a_day  | -24h
  back_years  | -20 * 365 * 24h
  on_a_bit    | 20s
  on_a_day    | 24h
}

type DateEvent =
  | wake(Plant)
  | pause(seconds: u8)
  | set_date(Jump)
  | restart(is_clean: Bool, down_seconds: u8, jump: Jump)

type DateEvents = List<DateEvent> where it.size <= 12

test "through drawn dates and restarts, ages count on, and dead sensors become silent" (
  events: DateEvents,
) {
  with_server(() => {
    // When each was heard by the server's time, which is `ahead_ms` ahead of the scene's.
    var heard = List<Int>(), ahead_ms = 0
    for plant in Plant.all {
      heard.push(scenarios.now())
      _ = send(plant.name, request(plant.name))
    }

    for done, event in events {
      match event {
        :wake(plant) => {
          heard[Int(plant)] = scenarios.now() + ahead_ms
          expect send(plant.name, request(plant.name, done + 1)).starts_with("SLEEP ")
        }
        :pause(seconds) => wait(Duration.from_seconds(seconds), jumps: 5)
        :set_date(jump) => {
          move_clock(jump.by)
          wait(2s)  // No server could save the change if it crashed at once.
        }
        :restart(is_clean, down_seconds, jump) => {
          if is_clean { send_sigterm() } else { power_loss() }
          wait(Duration.from_seconds(down_seconds))
          move_clock(jump.by)
          start([])
          newest = heard.max() else panic("they were heard")
          ahead_ms = max(ahead_ms + jump.by.ms(), newest - scenarios.now())
        }
      }

      // An age is rounded down, and the steps above take a few milliseconds.
      for index, (age_s, _) in ages_and_alerts() {
        expect -100 <= scenarios.now() + ahead_ms - heard[index] - age_s * 1_000 < 1_100
      }
    }

    wait(20m, jumps: 5)
    expect ages_and_alerts().count(line => line.1 == "silent") == 3
  })
}
