import ./helpers { at, plan_alone, request_from }

const rating = Rating { tick_ns: 1_000_000, max_ticks: 4_000_000 }

// A row as the first build saved it.
fn first_row() -> SensorV1 {
  SensorV1 {
    bench: "north",
    id: RequestId { boot: 1, wakeup: 0 },
    heard: at(0),
    reading: 215,
    timer: Timer(rating),
    interval_ms: 8_000,
    slot: Slot { aim: 8_000, tick_ms: 1 },
  }
}

test "a row with no report is what its request would leave today, apart from the battery" {
  today = plan_alone(request_from("a"), none, at(0))
  expect first_row().to_sensor()
    == Sensor { ..today, report: Report { ..today.report, battery: none } }
}

test "a busy report keeps its timer, or else takes the plan's, and nothing else is lost" {
  other = Rating { tick_ns: 1_000_000, max_ticks: 9_000 }
  (saved, expected) = each<(Rating?, Rating)>((none, rating), (other, other))
  id = RequestId { boot: 1, wakeup: 1 }
  learned = Timer(rating).after_sleep(8_000, 8_080)
  limits = Limits { low: 20, high: 350, margin: 10 }
  report = ReportV1 {
    id,
    heard: at(8_080),
    bench: "south",
    reading: 15,
    battery: 12,
    rating: saved,
  }

  expect SensorV1 { ..first_row(), timer_after: learned, limits, report }.to_sensor() == Sensor {
    plan: plan_alone(request_from("a"), none, at(0)).plan,
    report: Report {
      id,
      heard: at(8_080),
      bench: "south",
      reading: 15,
      battery: 12,
      rating: expected,
    },
    limits,
    pending_timer: learned,
  }
}
