// Receives datagrams, and answers each one once what it changed is on disk.
import net
import tasks
import server/rules
import server/saved_state
import ./clock { Instant, SteadyClock }
import ./plan { Plan }
import ./protocol { Answer, Limits, Name, Refusal, Request, Outcome }
import ./state { State, database }
import ./status
import ./unsaved

// Past this many requests at once, the rest wait in the socket's buffer or are dropped.
const max_open_requests = 256

data Datagram { sender: net.Peer, bytes: List<u8> }

type Decision = planned(Plan) | refused(Refusal)

shared port Unsaved = unsaved.Reports { note, current }

// Returns when it's canceled, or if the socket fails.
pub fn run(socket: net.Socket) {
  steady = SteadyClock(database.state().clock_offset, database.state().newest_report_ms())

  // If the date was too early, the next run has to count on from here, even after a crash.
  save_clock_offset(steady)
  tasks.cancel_when(
    () => answer_requests(socket, steady),
    () => {
      while tasks.sleep(1s) is :woke { save_clock_offset(steady) }
    },
  )

  as_cleanup(() => save_clock_offset(steady))
}

// The date may be set while every sensor is asleep, and the next run needs the offset to find their
// slots. This writes nothing unless it has changed.
fn save_clock_offset(steady: SteadyClock) {
  offset = steady.offset()
  database.change(rules.no_caller(), (state, _) => state.note_clock_offset(offset)) catch failure {
    Log.line("can't save the clock's offset from the date: {failure}")
  }
}

fn answer_requests(socket: net.Socket, steady: SteadyClock) {
  with Unsaved = unsaved.Reports() {
    tasks.workers<Datagram>(
      max_tasks: max_open_requests,
      limits: tasks.request_limits,
      () => receive(socket),
      datagram => respond(socket, datagram, steady),
    )
  }
}

fn receive(socket: net.Socket) -> tasks.Next<Datagram> {
  var bytes = List<u8>()
  match Udp.receive(socket, edit bytes, protocol.max_datagram_size) {
    :ok(_, sender) => :ok(Datagram { sender, bytes })
    :refused | :timed_out => :not_yet
    :closed | :canceled | :malformed => :done
  }
}

fn respond(socket: net.Socket, datagram: Datagram, steady: SteadyClock) {
  claim Udp.reply.calls.size <= 1
  claim before Udp.reply(_, receiver, bytes) {
    receiver == datagram.sender and bytes.size <= datagram.bytes.size
  }

  reply = reply_to(datagram.bytes, steady) else return

  // A sender's address can be forged, so a longer reply would help to flood someone else.
  if reply.size > datagram.bytes.size { return }

  // A reply that can't be sent is like one that's lost: the sensor asks again.
  _ = Udp.reply(socket, datagram.sender, reply)
}

fn reply_to(datagram: [u8], steady: SteadyClock) -> Text? {
  message = protocol.parse(datagram) catch e { return protocol.complaint(e) }
  match message {
    :wake(request) => protocol.reply(request.id, answer(request, steady))
    :watch(sensor, limits) => watch(sensor, limits).reply
    :forget(sensor) => forget(sensor, steady.now()).reply
    :status(after) => {
      state = database.state()
      status.page(state.sensors_after(after), steady.now(), datagram.size, Unsaved.current(state))
    }
  }
}

// This and `forget` both say UNKNOWN without the store's help, since a store that can't save
// doesn't run the change at all. This one only looks once its change has failed, so that it can
// wait its turn behind a sensor's first plan, which isn't in `database.state()` until it's on disk.
fn watch(sensor: Name, limits: Limits) -> Outcome {
  claim if result is :saved {
    saved_state.Database<State>.change<Bool>(_, _, _) returned true
  }

  is_known = database.change(rules.no_caller(), (state, _) => {
    state.watch(sensor, limits)
  }) catch failure {
    if not database.state().sensors.has(sensor) { return :unknown }
    Log.line("can't save the limits for {sensor}: {failure}")
    return :down
  }

  if is_known { :saved } else { :unknown }
}

// Unlike `watch`, this has to look before its change. One that fails may still have removed the
// sensor, which would then pass for one that was never known.
fn forget(sensor: Name, now: Instant) -> Outcome {
  claim if result is :saved {
    saved_state.Database<State>.change<Bool>(_, _, _) returned true
  }

  if not database.state().sensors.has(sensor) { return :unknown }

  was_known = database.change(rules.no_caller(), (state, _) => {
    state.forget(sensor, now)
  }) catch failure {
    Log.line("can't forget {sensor}: {failure}")
    return :down
  }

  if was_known { :saved } else { :unknown }
}

fn answer(request: Request, steady: SteadyClock) -> Answer {
  claim if result is :sleep(ticks, _) { ticks <= request.rating.max_ticks }

  // A count is only given for a plan that the store has saved, and is the count for that plan.
  claim if result is :sleep(_, _) {
    any saved_state.Database<State>.change<Decision>(_, _, _) returned decision {
      decision is :planned(saved)
        and saved.id == request.id
        and last SteadyClock.now returned now
        and result == saved.answer(now)
    }
  }

  arrived = steady.now()
  offset = steady.offset()
  decision = database.change(rules.no_caller(), (state, _) => {
    state.note_clock_offset(offset)

    // A change that fails isn't saved, so a refusal is returned.
    Decision.planned(state.wake(request, arrived)) catch refusal { Decision.refused(refusal) }
  }) catch failure {
    Log.line("can't save the plan for {request.sensor}: {failure}")
    Unsaved.note(request, arrived, database.state())
    Decision.refused(:down)
  }

  match decision {
    :planned(plan) => {
      sleep = Duration.from_ms(plan.slot.aim - plan.heard.ms)
      log_request(request, "drift_ppm={plan.timer.drift_ppm()} sleep={sleep}")

      // Saving takes time, and the sensor can't start counting until it has the reply.
      plan.answer(steady.now())
    }
    :refused(refusal) => {
      log_request(request, "refused={refusal}")
      :refused(refusal)
    }
  }
}

fn log_request(request: Request, outcome: LogLine) {
  Request { sensor, bench, id, battery, reading, .. } = request
  sender: LogLine = "sensor={sensor} bench={bench} boot={id.boot} wakeup={id.wakeup}"
  Log.line("{sender} battery={battery} reading={reading} {outcome}")
}
