// What's saved for each sensor.
import server/store
import ./clock { Instant }
import ./old_data { SensorV1 }
import ./plan { Plan }
import ./protocol { Limits, Name, Percent, Request, RequestId }
import ./timer { Rating, Timer }

// Rates, drift and staggering go by a sensor's plan, and STATUS by its report. Those are for the
// same request, unless a later one has found the radio busy.
pub data Sensor {
  plan: Plan,
  report: Report,
  limits: Limits,
  pending_timer: Timer?,  // What the planned sleep taught, if the request after it was busy.
} where (pending_timer else plan.timer).rating == plan.timer.rating

pub Sensor is store.Row {
  version = 2
  fn upgrade(take old: SensorV1) -> Sensor { old.to_sensor() }
}

// What a request said, and when it was first heard.
pub data Report {
  id: RequestId,
  heard: Instant,
  bench: Name,
  reading: i32,
  battery: Percent?,  // Only old data has none.
  rating: Rating,
}

pub fn Report.new(request: Request, heard: Instant) -> Report {
  Request { id, bench, reading, battery, rating, .. } = request
  Report { id, heard, bench, reading, battery, rating }
}
