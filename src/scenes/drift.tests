// Learning a timer's speed, through restarts and a busy radio.
import server/scenarios { checkpoint, power_loss, start, wait }
import ../helpers { number_in }
import ../protocol { Slept }
import ./steps { replied_at, request, send, send_delay_ms, slept_on, with_server }

with scenarios

test "a slow timer is given fewer ticks, once two sleeps have shown it" {
  with_server(() => {
    var reply = send("a", request("a", max_ticks: 8_000))
    for wakeup in 1..=2 {
      wait(Duration.from_ms(number_in(reply, "ticks") * 5 / 4))
      slept = slept_on(reply, awake_ms: send_delay_ms)
      reply = send("a", request("a", wakeup, max_ticks: 8_000, slept: slept))
    }

    // A retry's count falls by four ticks for every five milliseconds.
    wait(1s)
    again = send("a", request("a", 2, max_ticks: 8_000))
    waited_ms = number_in(again, "lag_ms") - number_in(reply, "lag_ms")
    expect (number_in(reply, "ticks") - number_in(again, "ticks") - waited_ms * 4 / 5).abs() <= 1
  })
}

test "a learned speed outlasts a restart, and a sleep across one isn't measured" {
  with_server(() => {
    var reply = send("a", request("a", max_ticks: 8_000))
    for wakeup in 1..=3 {
      wait(Duration.from_ms(number_in(reply, "ticks") * 5 / 4))
      if wakeup == 3 {
        // If this sleep were measured, it would seem about 1% longer than the others.
        power_loss()
        start([])
        wait(50ms)
      }

      since = checkpoint()
      slept = slept_on(reply, awake_ms: send_delay_ms)
      reply = send("a", request("a", wakeup, max_ticks: 8_000, slept: slept))
      if wakeup >= 2 { expect since.was_logged("drift_ppm=250000 ") }
    }
  })
}

test "a sleep is learned from once, even if the radio is too busy for the sensor's next one" {
  with_server(() => {
    expect send("a", request("a", max_ticks: 5_004)).ends_with(" ticks=5000 lag_ms=4\n")
    wakes_at = replied_at() + 5_050  // Its timer is 1% slow.
    wait(4s)
    expect send("b", request("b", max_ticks: 6_100)).starts_with("SLEEP ")
    wait(Duration.from_ms(wakes_at - scenarios.now()))
    for _ in 0..3 {
      slept = Slept { ticks: 5_000, lag_ms: 4, awake_ms: u32(scenarios.now() - wakes_at) }
      expect send("a", request("a", 1, max_ticks: 5_004, slept: slept)).ends_with(" reason=busy\n")
    }

    power_loss()
    start([])
    wait(1m)
    since = checkpoint()
    expect send("a", request("a", 2, max_ticks: 5_004)).starts_with("SLEEP ")
    expect since.was_logged("drift_ppm=5000 ")
  })
}
