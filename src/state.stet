// The saved table of sensors, and the one change that's made to it.
import server/saved_state
import server/store
import ./protocol { Name, Refusal, Request }
import ./timer { Timer }

const max_sensors = 1_000

pub data Sensor { bench: Name, timer: Timer }

pub type State { sensors: store.Table<Name, Sensor> = store.Table(max_rows: max_sensors) }

pub State is store.Tables

pub const database = saved_state.Database<State>.new()

pub State is saved_state.Stored {
  fn rules(_before: State, _after: State, edit _tx: saved_state.Tx) {}
}

// Records a sensor's request, and returns its new row.
pub fn State.wake(edit self, request: Request) -> Sensor fails Refusal {
  if not @sensors.has(request.sensor) and @sensors.size() >= max_sensors { fail :full }
  sensor = Sensor { bench: request.bench, timer: Timer(request.rating) }
  @sensors.put(request.sensor, sensor)
  sensor
}
