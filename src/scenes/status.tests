// STATUS's lines and pages.
import server/scenarios { power_loss, start, wait }
import ./steps {
  forget_basil, request, send, status_page, wait_until, wake_time, watch_basil, with_server,
}

with scenarios

test "STATUS gives as many whole lines as fit in its own size" {
  with_server(() => {
    expect send("owner", "STATUS") == "END\n"
    _ = send("basil", request("basil"))
    _ = send("Mint", request("Mint", reading: -5, battery: 20))
    expect send("owner", "WATCH sensor=Mint low=20") == "OK\n"
    wait(2.5s)

    mint = "sensor=Mint bench=north reading=-5 battery=20 age_s=2 low=20 high=none margin=0"
      + " alerts=low,battery\n"
    basil = "sensor=basil bench=north reading=215 battery=87 age_s=2 low=none high=none margin=0"
      + " alerts=none\n"
    expect status_page(size: 199) == "{mint}{basil}END\n"
    expect status_page(size: 198) == "{mint}MORE\n"
    expect status_page(size: mint.size + 5) == "{mint}MORE\n"
    expect status_page(size: mint.size + 4) == "MORE\n"
    expect send("owner", "STATUS") == "MORE\n"
    for name in ["Mint", "Z"] { expect status_page(" after={name}") == "{basil}END\n" }
    expect status_page(" after=basil") == "END\n"
    expect status_page(size: 513) == ""
  })
}

test "a page doesn't say MORE for a forgotten sensor" {
  with_server(() => {
    planned = wake_time("basil", request("basil"))
    wait_until(planned + each(-4_000, 600_000))
    _ = send("Mint", request("Mint"))
    mint = "sensor=Mint bench=north reading=215 battery=87 age_s=0 low=none high=none margin=0"
      + " alerts=none\n"
    expect status_page(size: mint.size + 5) == "{mint}MORE\n"
    forget_basil()
    expect status_page(size: mint.size + 5) == "{mint}END\n"
    expect status_page(" after=Mint") == "END\n"
  })
}

test "a sensor that finds the radio busy shows its latest reading, and then goes silent" {
  with_server(() => {
    expect send("basil", request("basil", 4, reading: 80, max_ticks: 5_000)).starts_with("SLEEP ")
    watch_basil("low=20")
    wait(1m)
    expect send("a", request("a", max_ticks: 5_000)).starts_with("SLEEP ")
    expect send("basil", request("basil", 5, reading: 30, max_ticks: 5_000))
      .ends_with(" reason=busy\n")
    heard_at = scenarios.now()
    expect send("basil", request("basil", 6, reading: 15, max_ticks: 5_000))
      .ends_with(" reason=busy\n")
    wait(2s)
    expect send("basil", request("basil", 6, reading: 15, max_ticks: 5_000))
      .ends_with(" reason=busy\n")
    expect send("basil", request("basil", 5, reading: 30, max_ticks: 5_000))
      .ends_with(" reason=stale latest_boot=1\n")

    for (age_s, alerts) in [(3, "low"), (119, "low"), (121, "low,silent")] {
      wait_until(heard_at + age_s * 1_000 + 10)
      expect status_page(" after=a")
        == "sensor=basil bench=north reading=15 battery=87 age_s={age_s}"
          + " low=20 high=none margin=0 alerts={alerts}\nEND\n"
      power_loss()
      start([])
    }
  })
}

test "STATUS goes by a busy request, while the reading's rate goes by the planned one" {
  with_server(() => {
    for wakeup in 0..=6 { _ = send("basil", request("basil", wakeup, reading: 80)) }
    watch_basil("low=20")
    asked_at = scenarios.now()
    expect wake_time("basil", request("basil", 7, reading: 80)) == asked_at + 600_000

    wait_until(asked_at + 300_000)
    expect send("a", request("a", bench: "east", max_ticks: 6_000)).starts_with("SLEEP ")
    moved = request("basil", 8, bench: "south", reading: 50, max_ticks: 9_000)
    expect send("basil", moved).ends_with(" reason=busy\n")
    expect status_page(" after=a").starts_with("sensor=basil bench=south reading=50 ")

    wait_until(asked_at + 600_000)
    expect wake_time("basil", request("basil", 9, reading: 50)) == asked_at + 900_000
    expect status_page(" after=a").starts_with("sensor=basil bench=north reading=50 ")
  })
}
