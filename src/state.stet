// The saved table of sensors, and the one change that's made to it.
import server/saved_state
import server/store
import ./clock { Reading }
import ./planner { Sensor }
import ./protocol { Name, Refusal, Request }

const max_sensors = 1_000

pub type State { sensors: store.Table<Name, Sensor> = store.Table(max_rows: max_sensors) }

pub State is store.Tables

pub const database = saved_state.Database<State>.new()

pub State is saved_state.Stored {
  // This runs after every change, and nothing is saved if a rule is broken.
  fn rules(before: State, after: State, edit tx: saved_state.Tx) {
    slots_are_apart = after.sensors.all_changes(before.sensors, (name, _, row) => {
      sensor = row else return true
      after.others(name).all(other => not other.slot.overlaps(sensor.slot))
    })

    tx.guard_rule("planned radio slots never overlap", slots_are_apart)
  }
}

// Every sensor but the named one.
fn State.others(self, name: Name) -> List<Sensor> {
  @sensors.all().to_list().filter(row => row.0 != name).map(row => row.1)
}

// Plans a sensor's next wakeup in place of its last one, and returns its row.
pub fn State.wake(edit self, request: Request, now: Reading) -> Sensor fails Refusal {
  if @sensors.get(request.sensor) is some(known) {
    if known.is_retried_by(request) { return known }

    // A late copy of an earlier request mustn't take the slot that the sensor is sleeping toward.
    if not request.id.is_after(known.id) { fail :stale(known.id.boot) }
  } else if @sensors.size() >= max_sensors {
    fail :full
  }

  sensor = planner.plan(request, @others(request.sensor), now)
  @sensors.put(request.sensor, sensor)
  sensor
}
