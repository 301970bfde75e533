// What the owner is told about the sensors. README.md describes the lines and the pages.
import ./clock { Instant }
import ./pace
import ./protocol { Name }
import ./sensor { Report, Sensor }

const silent_after_ms = 120_000

// A page's last line.
const more = "MORE\n"
const end = "END\n"

// A line lists them in this order.
type Alert = low | high | battery | silent | down

fn Alert.applies_to(self, sensor: Sensor, now: Instant, unsaved: Report?) -> Bool {
  report = unsaved else sensor.report
  match self {
    :low => sensor.limits.low is some(low) and report.reading <= low
    :high => sensor.limits.high is some(high) and report.reading >= high
    :battery => report.battery is some(battery) and pace.is_low(battery)
    :silent => now.ms - max(sensor.plan.slot.aim, report.heard.ms) > silent_after_ms
    :down => unsaved is not none
  }
}

fn alerts_for(sensor: Sensor, now: Instant, unsaved: Report?) -> List<Alert> {
  spec report = unsaved else sensor.report

  // No alert is hidden, and none is false.
  claim result.has(:low) == (sensor.limits.low is some(low) and report.reading <= low)
  claim result.has(:high) == (sensor.limits.high is some(high) and report.reading >= high)
  claim result.has(:battery) == (report.battery is some(battery) and battery <= 20)
  claim result.has(:silent)
    == (sensor.plan.slot.aim + 120_000 < now.ms and report.heard.ms + 120_000 < now.ms)
  claim result.has(:down) == (unsaved is not none)

  Alert.all.filter(alert => alert.applies_to(sensor, now, unsaved))
}

fn or_none(number: Int?) -> Text {
  if number is some(value) { "{value}" } else { "none" }
}

fn line_for(name: Name, sensor: Sensor, now: Instant, unsaved: Report?) -> Text {
  report = unsaved else sensor.report
  limits = sensor.limits

  age_s = max(now.ms - report.heard.ms, 0) / 1_000
  alerts = alerts_for(sensor, now, unsaved).map(alert => alert.name).join(",")
  "sensor={name} bench={report.bench} reading={report.reading} battery={or_none(report.battery)}"
    + " age_s={age_s} low={or_none(limits.low)} high={or_none(limits.high)} margin={limits.margin}"
    + " alerts={if alerts.is_empty() { "none" } else { alerts }}\n"
}

// Lists as many of the sensors as fit in `room` bytes, from the first, and says whether any remain.
// A sensor with an `unsaved` report is shown by that.
pub fn page(
  sensors: [(Name, Sensor)],
  now: Instant,
  room: Size,
  unsaved: Map<Name, Report>,
) -> Text {
  // The server wouldn't send a longer one. Even a bare STATUS has 6 bytes.
  claim if room >= 6 { result.size <= room }

  var lines = ""
  for index, (name, sensor) in sensors {
    line = line_for(name, sensor, now, unsaved.get(name))
    ending = if index + 1 < sensors.size { more } else { end }
    if lines.size + line.size + ending.size > room { return lines + more }
    lines.add(line)
  }

  lines + end
}
