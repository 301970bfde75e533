// What's answered and shown while nothing can be saved.
import tasks
import server/scenarios { checkpoint, kill, set_disk_fault, start, wait }
import ../helpers { number_in, text_in }
import ./steps {
  Pause, ages_and_alerts, forget_basil, request, send, status_page, wait_until, wake_time,
  watch_basil, with_server,
}

with scenarios

test "a sensor is refused while its plan can't be saved" {
  with_server(() => {
    expect send("a", request("a")).starts_with("SLEEP ")
    set_disk_fault(:full)
    expect send("b", request("b")) == "REFUSED boot=1 wakeup=0 reason=down\n"
    set_disk_fault(:ok)
    expect send("b", request("b")).starts_with("SLEEP ")
  })
}

test "WATCH gets DOWN while its limits can't be saved, unless the sensor is unknown" {
  with_server(() => {
    expect send("basil", request("basil")).starts_with("SLEEP ")
    set_disk_fault(each(:full, :error))
    for _ in 0..2 {
      expect send("owner", "WATCH sensor=basil low=20") == "DOWN\n"
    }

    expect send("owner", "WATCH sensor=nobody low=20") == "UNKNOWN\n"
  })
}

test "FORGET gets DOWN while it can't be saved, unless the sensor is unknown" {
  with_server(() => {
    _ = send("basil", request("basil"))
    set_disk_fault(each(:full, :error))
    for _ in 0..2 { expect send("owner", "FORGET sensor=basil") == "DOWN\n" }

    expect send("owner", "FORGET sensor=nobody") == "UNKNOWN\n"
    expect status_page().starts_with("sensor=basil ")
  })
}

test "each change that can't be saved is logged, and so is its reading" {
  with_server(() => {
    _ = send("basil", request("basil"))
    set_disk_fault(:full)
    since = checkpoint()
    expect send("owner", "WATCH sensor=basil low=20") == "DOWN\n"
    expect since.was_logged("can't save the limits for basil: ")
    expect send("owner", "FORGET sensor=basil") == "DOWN\n"
    expect since.was_logged("can't forget basil: ")
    expect send("basil", request("basil", 1, reading: 15)).ends_with(" reason=down\n")
    expect since.was_logged("can't save the plan for basil: ")
    expect since.was_logged(
      "sensor=basil bench=north boot=1 wakeup=1 battery=87 reading=15 refused=down"
    )
  })
}

test "STATUS is answered while nothing can be saved" {
  with_server(() => {
    _ = send("basil", request("basil", reading: 15))
    watch_basil("low=20")
    set_disk_fault(each(:full, :error))
    expect send("owner", "WATCH sensor=basil") == "DOWN\n"
    expect status_page().ends_with(" alerts=low\nEND\n")
  })
}

fn basil_line(reading: Int, age_s: Int, alerts: Str) -> Text {
  "sensor=basil bench=north reading={reading} battery=87 age_s={age_s}"
    + " low=20 high=none margin=0 alerts={alerts}\nEND\n"
}

// Basil is watched, and planned at 215. Returns when its next wakeup, a frost, was first refused.
fn frost_on_a_bad_disk(is_full: Bool = true) -> Int {
  planned = wake_time("basil", request("basil"))
  watch_basil("low=20")
  set_disk_fault(if is_full { :full } else { :error })
  for ms in [0, 1_000] {
    wait_until(planned + ms)
    expect send("basil", request("basil", 1, reading: 15))
      == "REFUSED boot=1 wakeup=1 reason=down\n"
  }

  wait(1s)
  planned
}

test "a frost that can't be saved is shown, with an alert for the disk" {
  with_server(() => {
    heard_at = frost_on_a_bad_disk(is_full: each(true, false))
    expect status_page() == basil_line(15, 2, "low,down")

    _ = send("basil", request("basil"))
    expect send("mint", request("mint")).ends_with(" reason=down\n")
    expect status_page() == basil_line(15, 2, "low,down")

    wait_until(heard_at + 119_010)
    expect status_page() == basil_line(15, 119, "low,down")
    wait_until(heard_at + 121_010)
    expect status_page() == basil_line(15, 121, "low,silent,down")
  })
}

test "a reading that got down is shown until the sensor's next report is saved" {
  with_server(() => {
    _ = frost_on_a_bad_disk()
    set_disk_fault(:ok)
    expect send("basil", request("basil")).ends_with(" reason=expired\n")
    watch_basil("low=20")
    expect status_page() == basil_line(15, 2, "low,down")

    expect send("basil", request("basil", 2, reading: 30)).starts_with("SLEEP ")
    expect status_page() == basil_line(30, 0, "none")
  })
}

test "a report that got down is shown with new limits, until the server restarts" {
  with_server(() => {
    planned = wake_time("basil", request("basil"))
    watch_basil("low=20")
    set_disk_fault(:full)
    wait_until(planned)
    frost = request("basil", 1, bench: "south", reading: 15, battery: 12)
    expect send("basil", frost).ends_with(" reason=down\n")
    report = "sensor=basil bench=south reading=15 battery=12 age_s=0"
    expect status_page() == "{report} low=20 high=none margin=0 alerts=low,battery,down\nEND\n"

    set_disk_fault(:ok)
    watch_basil("low=10")
    expect status_page() == "{report} low=10 high=none margin=0 alerts=battery,down\nEND\n"

    start([])
    expect status_page()
      == "sensor=basil bench=north reading=215 battery=87 age_s=8"
        + " low=10 high=none margin=0 alerts=none\nEND\n"
  })
}

test "a reading that got down is forgotten with its sensor" {
  with_server(() => {
    wait_until(frost_on_a_bad_disk() + 121_000)
    set_disk_fault(:ok)
    forget_basil()
    expect status_page() == "END\n"
    expect send("basil", request("basil", boot: 0)).ends_with(" ticks=7996 lag_ms=4\n")
    expect status_page() == basil_line(215, 0, "none").replace("low=20", "low=none")
  })
}

test "only STATUS goes by a request that got down, so its retry is planned like a first copy" {
  with_server(() => {
    _ = frost_on_a_bad_disk()
    expect send("basil", request("basil", 2, reading: 10)).ends_with(" reason=down\n")
    set_disk_fault(:ok)
    wait(5s)
    wakeup = each(1, 2)
    expect send("basil", request("basil", wakeup, reading: 15))
      == "SLEEP boot=1 wakeup={wakeup} ticks=15996 lag_ms=4\n"
    expect status_page() == basil_line(15, 0, "low")
  })
}

test "of requests that arrive together on a bad disk, each sensor's latest is shown" {
  with_server(() => {
    _ = send("basil", request("basil"))
    _ = send("mint", request("mint"))
    watch_basil("low=20")
    set_disk_fault(each(:full, :error))
    datagrams = [
      request("basil", 1, reading: 30),
      request("basil", 2, reading: 15),
      request("mint", 1),
      request("basil", 1, reading: 30),
    ]
    _ = simulate(only: [], () => tasks.map_index(4, i => send("client {i}", datagrams[i])))
    expect ages_and_alerts().map(line => line.1) == ["low,down", "down"]
  })
}

type FewWakeups = Int where 0 <= it <= 4

type DiskEvent =
  | wake(FewWakeups, is_disk_full: Bool)
  | crowd_the_radio
  | watch
  | forget
  | pause(Pause)
  | restart

type DiskEvents = List<DiskEvent> where it.size <= 20

data Heard { wakeup: Int, reading: Int, at: Int }

// What STATUS should go by, worked out from the replies alone.
type Expected { planned: Int? = none, saved: Heard? = none, unsaved: Heard? = none }

fn Expected.shown(self) -> Heard? { @unsaved else @saved }

fn Expected.note(edit self, heard: Heard, reply: Str) {
  is_new_plan = reply.starts_with("SLEEP ") and @planned != heard.wakeup
  is_new_busy = reply.ends_with("=busy\n") and @saved is some(last) and heard.wakeup > last.wakeup
  if is_new_plan { @planned = heard.wakeup }
  if is_new_plan or is_new_busy {
    if @saved?.wakeup != heard.wakeup { @saved = heard }
    @unsaved = none
  } else if reply.ends_with("=down\n") and @shown() is some(last) and heard.wakeup > last.wakeup {
    @unsaved = heard
  }
}

test "through drawn requests on a disk that fills and empties, STATUS shows the latest reading" (
  events: DiskEvents,
) {
  with_server(() => {
    var expected = Expected {}
    expected.note(
      Heard { wakeup: 0, reading: 215, at: scenarios.now() },
      send("basil", request("basil", max_ticks: 9_000)),
    )

    for done, event in events {
      match event {
        :wake(wakeup, is_disk_full) => {
          if is_disk_full { set_disk_fault(:full) }
          heard = Heard { wakeup, reading: done, at: scenarios.now() }
          expected.note(
            heard,
            send("basil", request("basil", wakeup, reading: heard.reading, max_ticks: 9_000)),
          )
          set_disk_fault(:ok)
        }
        :crowd_the_radio => {
          wait(12s)
          _ = send("a", request("a", done, max_ticks: 6_000))
        }
        :watch => _ = send("owner", "WATCH sensor=basil low={done}")
        :forget => {
          if send("owner", "FORGET sensor=basil") == "OK\n" { expected = Expected {} }
          wait(12s)  // Its slot passes.
        }
        :pause(seconds) => wait(Duration.from_seconds(seconds))
        :restart => {
          kill()
          start([])
          expected.unsaved = none
        }
      }

      page = status_page(" after=a")
      if expected.shown() is some(shown) {
        expect number_in(page, "reading") == shown.reading
        expect 0 <= scenarios.now() - shown.at - number_in(page, "age_s") * 1_000 < 1_100
        expect text_in(page, "alerts").ends_with("down") == (expected.unsaved is not none)
      } else {
        expect page == "END\n"
      }
    }
  })
}
