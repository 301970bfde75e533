// The records that earlier builds saved. They're upgraded as they're read, so every allowance for
// old data is here.
import server/store
import ./clock { Instant }
import ./pace { IntervalMs }
import ./plan { Plan }
import ./protocol { Limits, Name, Percent, RequestId }
import ./radio { Slot }
import ./sensor { Report, Sensor }
import ./timer { Rating, Timer }

pub data ReportV1 {
  id: RequestId,
  heard: Instant,
  bench: Name,
  reading: i32,
  battery: Percent?,
  rating: Rating? = none,
}

pub data SensorV1 {
  bench: Name,
  id: RequestId,
  heard: Instant,
  reading: i32,
  timer: Timer,
  interval_ms: IntervalMs,
  slot: Slot,
  timer_after: Timer? = none,
  limits: Limits = Limits {},
  report: ReportV1? = none,
} where slot.tick_ms == timer.tick_ms() and (timer_after else timer).rating == timer.rating

pub data HoldV1 { name: Name, plan: SensorV1 }

pub HoldV1 is store.Row { removed = ["retries_end"] }

pub fn SensorV1.to_plan(self) -> Plan {
  SensorV1 { bench, id, heard, reading, timer, interval_ms, slot, .. } = self
  Plan { id, heard, bench, reading, timer, interval_ms, slot }
}

// Before reports were saved there was only the planned request, without its battery. And before a
// report saved its timer, that was taken to be the plan's.
fn SensorV1.to_report(self) -> Report {
  planned = ReportV1 { id: @id, heard: @heard, bench: @bench, reading: @reading, battery: none }
  ReportV1 { id, heard, bench, reading, battery, rating } = (@report else planned)
  Report { id, heard, bench, reading, battery, rating: rating else @timer.rating }
}

pub fn SensorV1.to_sensor(self) -> Sensor {
  Sensor { plan: @to_plan(), report: @to_report(), limits: @limits, pending_timer: @timer_after }
}
