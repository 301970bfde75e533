// The reports that couldn't be saved. They're kept in memory, and only STATUS goes by them.
import ./clock { Instant }
import ./plan { Plan }
import ./protocol { Name, Request }
import ./sensor { Report }
import ./state { State }

// A report lapses once its sensor has another plan or report than the one that it was `noted_over`.
// So no change has to remember to remove it, and it can't hide one that's saved at the same time.
data Entry { report: Report, noted_over: (Plan, Report) }

pub type Reports { entries: Map<Name, Entry> = Map() }

pub fn Reports.new() -> Reports { Reports {} }

fn Reports.report_of(self, name: Name, state: State) -> Report? {
  entry = try @entries.get(name)
  row = try state.sensors.get(name)
  if (row.plan, row.report) == entry.noted_over { entry.report } else { none }
}

// Keeps a request that got `down`, if its sensor is on record and it's later than the one shown.
pub fn Reports.note(edit self, request: Request, now: Instant, state: Frozen<State>) {
  row = state.sensors.get(request.sensor) else return
  shown = @report_of(request.sensor, state) else row.report
  if not request.id.is_after(shown.id) { return }

  @entries.retain((name, _) => state.sensors.has(name))  // So there are no more than the table has.
  @entries[request.sensor] = Entry {
    report: Report(request, now),
    noted_over: (row.plan, row.report),
  }
}

// The reports that STATUS shows in place of the saved ones.
pub fn Reports.current(self, state: Frozen<State>) -> Map<Name, Report> {
  Map.of_pairs(@entries.filter_map((name, _) => (name, try @report_of(name, state))))
}
