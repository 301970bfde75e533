// The saved table of sensors, and the changes that are made to it.
import server/saved_state
import server/store
import ./clock { ClockMs, Instant, Millis }
import ./drift
import ./old_data { HoldV1 }
import ./plan { Plan, is_in_reach }
import ./planner
import ./protocol { Limits, Name, Refusal, Request, RequestId, is_later }
import ./radio { Slot }
import ./sensor { Sensor }
import ./timer { Rating, Timer }

const max_sensors = 1_000

// A slot that's further than this from now isn't worth keeping. Either its sensor is long gone, or
// the date was wrong when it was planned. A full table may replace such a sensor, and such a held
// slot is dropped.
const abandoned_after_ms = 24 * 3_600_000

fn is_abandoned(slot: Slot, now: Instant) -> Bool { (slot.aim - now.ms).abs() > abandoned_after_ms }

// A forgotten sensor's last plan. Nothing tells the sensor, so it may still wake in that slot.
data Hold { name: Name, plan: Plan }

Hold is store.Row {
  version = 2
  fn upgrade(take old: HoldV1) -> Hold { Hold { name: old.name, plan: old.plan.to_plan() } }
}

fn Hold.has_passed(self, now: Instant) -> Bool { now.ms >= @plan.slot.end() }

fn Hold.is_worth_keeping(self, now: Instant) -> Bool {
  not @has_passed(now) and not is_abandoned(@plan.slot, now)
}

pub type State {
  pub readonly sensors: store.Table<Name, Sensor> = store.Table(max_rows: max_sensors),
  pub readonly clock_offset: Duration = 0s,  // The slots' times are this far ahead of the date.
  holds: List<Hold> = [],  // The oldest is first. Each new plan drops those not worth keeping.
}

pub State is store.Tables

pub fn State.new() -> State {
  claim result.slots_are_apart() and result.slots_are_in_reach()

  State {}
}

pub const database = saved_state.Database<State>.new()

pub State is saved_state.Stored {
  // This runs after every change, and nothing is saved if a rule is broken.
  fn rules(before: State, after: State, edit tx: saved_state.Tx) {
    slots_are_apart = after.sensors.all_changes(before.sensors, (name, _, row) => {
      sensor = row else return true
      after.others(name).all(other => not other.slot.overlaps(sensor.plan.slot))
        and after.held_against(name).all(slot => not slot.overlaps(sensor.plan.slot))
    })

    tx.guard_rule("planned radio slots never overlap", slots_are_apart)

    // Any change that's added later has to prove these too.
    if not tx.skips_proof {
      proved require if before.slots_are_apart() { after.slots_are_apart() and slots_are_apart }
      proved require if before.slots_are_in_reach() { after.slots_are_in_reach() }
    }
  }
}

// ## Changes

// Plans a sensor's next wakeup in place of its last one, and returns the plan. The state has to be
// saved even if the request is refused, since a busy radio loses neither its report nor its sleep.
pub fn State.wake(edit self, request: Request, now: Instant) -> Plan fails Refusal {
  spec before = old self
  spec name = request.sensor
  spec old_row = before.sensors.row(name)
  spec kind = before.kind_of(request, now)
  spec its_timer = drift.timer_for(request, old_row, now)
  spec its_deadline = planner.deadline_for(request, old_row, now)

  // **Slots and rows.** Whatever the request, no slots overlap, and no other sensor's is disturbed.
  claim if before.slots_are_apart() { @slots_are_apart() }
  claim @keeps_slots_of(before, name, now)
  claim @keeps_rows_of(before, name)

  // **Retries and late copies.** `kind_of` claims which requests these are.
  claim if kind is :retry(plan) { succeeds and result == plan and identical(self, before) }
  claim if kind is :late_copy(boot) { fails :stale(boot) }

  // **New requests.** What's saved is just what the planner makes of one, so the planner's claims
  // about intervals, drift, limits, reports and fresh starts hold of the row.
  claim if kind is :new and succeeds {
    @sensors.row(name) is some(saved)
      and saved
        == planner.plan(request, old_row, before.others(name), before.held_against(name), now)
      and saved.plan == result
  }

  claim if fails :busy {
    @sensors.row(name) == old_row.map(known => planner.after_busy(request, known, now))
  }

  // **Service.** While a slot is free, only a full table turns a new request away, and it's never
  // planned to wake after its deadline if that slot is in time.
  claim every aim: Millis {
    if kind is :new and before.is_free_for(name, its_timer, aim, now) { succeeds or fails :full }
  }

  claim every aim: Millis {
    if kind is :new
        and succeeds
        and before.is_free_for(name, its_timer, aim, now)
        and planner.is_in_time(aim, its_deadline) {
      planner.is_in_time(result.slot.aim, its_deadline)
    }
  }

  // **Refusals.** Each has the reason that README.md gives, and only `busy` changes anything.
  claim if kind is :new { succeeds or fails :short_timer or fails :busy or fails :full }
  claim (fails :short_timer) == (kind is :new and planner.is_too_short(its_timer))
  claim if fails :full { old_row is none and before.is_full(now) }
  claim if fails :busy { @holds == before.holds } else if fails { identical(self, before) }

  // **Counts.** The plan is for this request, and gives a count while a whole tick is left.
  claim if succeeds {
    result.id == request.id and result.timer.rating == request.rating
  }

  claim if before.slots_are_in_reach() { @slots_are_in_reach() }
  claim if before.slots_are_in_reach() and succeeds {
    every later: Instant {
      if later.ms >= result.heard.ms and result.has_a_tick_left(later) {
        result.answer(later) is :sleep(_, _)
      }
    }
  }

  match @kind_of(request, now) {
    :retry(plan) => return plan
    :late_copy(latest_boot) => fail :stale(latest_boot)
    :new => {}
  }

  row = @sensors.get(request.sensor)
  held = @held_against(request.sensor)
  sensor = planner.plan(request, row, @others(request.sensor), held, now) catch refusal {
    // A timer that overshoots its slot tends to find the radio busy, and has the most to learn.
    if refusal is :busy and row is some(known) {
      reported = planner.after_busy(request, known, now)
      if reported != known { @sensors.put(request.sensor, reported) }
    }

    fail refusal
  }

  if row is none { @make_room(now) }
  @holds.retain(hold => hold.is_worth_keeping(now))
  @sensors.put(request.sensor, sensor)
  sensor.plan
}

// Replaces a sensor's limits. Returns false if it isn't on record.
pub fn State.watch(edit self, name: Name, limits: Limits) -> Bool {
  claim result == (old @sensors.row(name) is not none)

  // Nothing changes but that sensor's limits, so every slot stays where it is.
  claim @sensors.row(name) == (old @sensors.row(name)).map(sensor => Sensor { ..sensor, limits })
  claim every other: Name {
    if other != name { @sensors.row(other) == (old @sensors).row(other) }
  }

  claim @holds == old @holds

  sensor = @sensors.get(name) else return false
  @sensors.put(name, Sensor { ..sensor, limits })
  true
}

// Takes a sensor off the record, and holds its slot if that's yet to pass. Returns false if it
// isn't on record.
pub fn State.forget(edit self, name: Name, now: Instant) -> Bool {
  claim result == (old @sensors.row(name) is not none)
  claim if not result { identical(self, old self) }

  // Its row goes, which makes room for another, and no other row changes.
  claim @sensors.row(name) is none
  claim if result { @sensors.size() == old @sensors.size() - 1 }
  claim every other: Name {
    if other != name { @sensors.row(other) == (old @sensors).row(other) }
  }

  // No slot that's yet to come is freed, and a retry leads to this one until it ends.
  claim every hold in old @holds { @holds.has(hold) }
  claim if old @sensors.row(name) is some(sensor) and is_to_come(sensor.plan.slot, now) {
    @held_plan(name, now) == sensor.plan
  }

  claim if old @slots_are_apart() { @slots_are_apart() }

  sensor = @sensors.get(name) else return false
  hold = Hold { name, plan: sensor.plan }
  if hold.is_worth_keeping(now) { @holds.push(hold) }
  @sensors.remove(name)
  true
}

// Two readings of the offset always differ a little, which isn't worth a write.
pub fn State.note_clock_offset(edit self, offset: Duration) {
  if (offset - @clock_offset).abs() > 100ms { @clock_offset = offset }
}

// Leaves room in the table for one more sensor.
fn State.make_room(edit self, now: Instant) fails Refusal {
  if @sensors.size() >= max_sensors { @sensors.remove(@most_abandoned(now) else fail :full) }
}

// ## Retries and late copies

type RequestKind =
  | retry(Plan)                  // It already has this plan.
  | late_copy(latest_boot: u32)  // Its counts, or later ones, have been used for another request.
  | new                          // It has yet to be planned, though it may have been busy.

// A name goes by its row, or else by its newest held plan. With neither, every request is new.
fn State.kind_of(self, request: Request, now: Instant) -> RequestKind {
  spec its_row = @sensors.row(request.sensor)
  spec its_plan = its_row?.plan else @held_plan(request.sensor, now)
  spec latest_id = its_row?.report.id else its_plan?.id
  spec repeats_plan =
    its_plan is some(plan) and request.id == plan.id and request.rating == plan.timer.rating
  spec repeats_report = its_row is some(known)
    and request.id == known.report.id
    and request.rating == known.report.rating

  // **The rule.** This alone says when a request is `stale`, and with which boot.
  claim if repeats_plan {
    result is :retry(plan) and its_plan == plan
  } else if latest_id is some(latest) and not repeats_report and not is_later(request.id, latest) {
    result == :late_copy(latest.boot)
  } else {
    result is :new
  }

  // **The harms.** Whatever the rule is, no sensor is locked out, nothing is planned behind a
  // report, and while a forgotten name has a slot to come, only a later request brings it back.
  claim if latest_id is some(latest) and request.id.boot == latest.boot +% 1 {
    result is not :late_copy(_)
  }

  claim if result is :new and its_row is some(known) { not is_later(known.report.id, request.id) }
  claim every held in @holds {
    if result is :new
        and its_row is none
        and held.name == request.sensor
        and is_to_come(held.plan.slot, now) {
      any hold in @holds {
        hold.name == request.sensor and is_later(request.id, hold.plan.id)
      }
    }
  }

  row = @sensors.get(request.sensor)
  last_plan = row?.plan else @held_plan(request.sensor, now)
  plan = last_plan else return :new
  if is_retry(request, plan.id, plan.timer.rating) { return :retry(plan) }
  if row is some(known) and is_retry(request, known.report.id, known.report.rating) { return :new }

  // A late copy mustn't take the slot that the sensor is sleeping toward, or bring back a name
  // that's been forgotten. Nor may it be planned behind the report, where STATUS wouldn't show it.
  latest = row?.report.id else plan.id
  if request.id.is_after(latest) { :new } else { :late_copy(latest.boot) }
}

// With a different timer it can't be the same request, and the slot may be out of that one's reach.
fn is_retry(request: Request, id: RequestId, rating: Rating) -> Bool {
  request.id == id and request.rating == rating
}

// ## Lookups

// The plan of every sensor on record but the named one.
fn State.others(self, name: Name) -> List<Plan> {
  claim every other: Name {
    if other != name and @sensors.row(other) is some(sensor) { result.has(sensor.plan) }
  }

  claim every plan in result {
    any other: Name { other != name and @sensors.row(other)?.plan == plan }
  }

  @sensors.all().to_list().filter(row => row.0 != name).map(row => row.1.plan)
}

// The slots that are held for every name but this one.
fn State.held_against(self, name: Name) -> List<Slot> {
  @holds.filter(hold => hold.name != name).map(hold => hold.plan.slot)
}

// The newest of the plans whose slots are still held for this name. Even one that isn't worth
// keeping counts until it's dropped, since a wrong date is no reason to take a late copy as new.
fn State.held_plan(self, name: Name, now: Instant) -> Plan? {
  claim if result is none {
    every hold in @holds { not hold.is_for(name, now) }
  }

  claim if result is some(plan) {
    any at in 0..@holds.size {
      @holds[at].is_for(name, now)
        and @holds[at].plan == plan
        and every newer in at + 1..@holds.size { not @holds[newer].is_for(name, now) }
    }
  }

  newest = try @holds.last_where(hold => hold.name == name and not hold.has_passed(now))
  newest.plan
}

// The sensor that a full table may replace.
fn State.most_abandoned(self, now: Instant) -> Name? {
  claim if result is none { @are_all_recent(now) }
  claim if result is some(name) {
    @sensors.row(name) is some(sensor) and (sensor.plan.slot.aim - now.ms).abs() > 86_400_000
  }

  rows = @sensors.all().to_list()
  (name, sensor) = try rows.max_by(row => (row.1.plan.slot.aim - now.ms).abs())
  if is_abandoned(sensor.plan.slot, now) { name } else { none }
}

// The sensors whose names come after that one, or else all of them, in byte order of name.
pub fn State.sensors_after(self, after: Name?) -> List<(Name, Sensor)> {
  claim every name: Name {
    if @sensors.row(name) is some(sensor) and (if after is some(last) { name > last }) {
      result.has((name, sensor))
    }
  }

  claim every row in result { @sensors.row(row.0) == row.1 }

  @sensors.all().to_list().filter(row => if after is some(name) { row.0 > name } else { true })
}

// When the newest report on record was first heard.
pub fn State.newest_report_ms(self) -> ClockMs? {
  claim every name: Name {
    if @sensors.row(name) is some(sensor) { result is some(ms) and sensor.report.heard.ms <= ms }
  }

  (_, newest) = try @sensors.all().to_list().max_by(row => row.1.report.heard.ms)
  newest.report.heard.ms
}

// ## Terms for the claims

// Whether no held slot overlaps another name's, be that on record or held too.
spec fn State.holds_are_apart(self) -> Bool {
  every hold in @holds {
    is_clear_of_holds = every other in @holds {
      if other.name != hold.name { not hold.plan.slot.overlaps(other.plan.slot) }
    }

    is_clear_of_holds and every name: Name {
      if name != hold.name and @sensors.row(name) is some(sensor) {
        not hold.plan.slot.overlaps(sensor.plan.slot)
      }
    }
  }
}

spec fn State.slots_are_apart(self) -> Bool {
  @holds_are_apart() and every a: Name {
    every b: Name {
      if a != b and @sensors.row(a) is some(first) and @sensors.row(b) is some(second) {
        not first.plan.slot.overlaps(second.plan.slot)
      }
    }
  }
}

spec fn State.slots_are_in_reach(self) -> Bool {
  (every hold in @holds { hold.plan.can_reach_slot() }) and every name: Name {
    if @sensors.row(name) is some(sensor) { sensor.plan.can_reach_slot() }
  }
}

// Whether the named sensor could wake at `aim`. Its own slot doesn't count against it.
spec fn State.is_free_for(self, name: Name, timer: Timer, aim: Int, now: Instant) -> Bool {
  is_clear_of_holds = every hold in @holds {
    if hold.name != name { planner.is_clear_of(aim, timer, hold.plan.slot) }
  }

  is_in_reach(aim, timer, now) and is_clear_of_holds and every other: Name {
    if other != name and @sensors.row(other) is some(sensor) {
      planner.is_clear_of(aim, timer, sensor.plan.slot)
    }
  }
}

// Whether this is held for that name, and has yet to end.
spec fn Hold.is_for(self, name: Name, now: Instant) -> Bool {
  @name == name and now.ms < @plan.slot.aim + 3_000
}

// Whether a slot has yet to end, and is within a day of now.
spec fn is_to_come(slot: Slot, now: Instant) -> Bool { -3_000 < slot.aim - now.ms <= 86_400_000 }

// Whether every sensor's slot is within a day of now.
spec fn State.are_all_recent(self, now: Instant) -> Bool {
  every name: Name {
    if @sensors.row(name) is some(sensor) { (sensor.plan.slot.aim - now.ms).abs() <= 86_400_000 }
  }
}

spec fn State.is_full(self, now: Instant) -> Bool {
  @sensors.size() >= 1_000 and @are_all_recent(now)
}

// Whether no row has been added or changed but the named sensor's, and no slot has been given up
// that's within a day of now, unless it was held and has passed.
spec fn State.keeps_slots_of(self, before: State, name: Name, now: Instant) -> Bool {
  changes_no_other = every other: Name {
    if other != name and @sensors.row(other) is some(sensor) { before.sensors.row(other) == sensor }
  }

  keeps_recent_rows = every other: Name {
    if before.sensors.row(other) is some(sensor)
        and (sensor.plan.slot.aim - now.ms).abs() <= 86_400_000 {
      @sensors.row(other) is not none
    }
  }

  changes_no_other and keeps_recent_rows and every hold in before.holds {
    if is_to_come(hold.plan.slot, now) { @holds.has(hold) }
  }
}

// Whether the table has stayed within its limit, and has replaced a sensor only to stay there as it
// took the named one.
spec fn State.keeps_rows_of(self, before: State, name: Name) -> Bool {
  (if before.sensors.size() <= 1_000 { @sensors.size() <= 1_000 })
    and @sensors.size() >= before.sensors.size()
    and every other: Name {
      if before.sensors.row(other) is not none and @sensors.row(other) is none {
        before.sensors.row(name) is none and before.sensors.size() >= 1_000
      }
    }
}
