// Receives datagrams and answers them.
import error
import keys
import net
import tasks
import server/saved_state
import ./director
import ./notation
import ./protocol { Problem, Request }
import ./refusal { Refusal }
import ./state { database, Outcome, State }
import ./timekeeper
import ./units { Instant }
import ./windows

data Datagram { sender: net.Peer, bytes: List<u8> }

// Runs until it's canceled or the socket fails. Requests are handled one at a time, so that no
// display is told the old count for an instant whose change is still being saved.
pub fn serve(socket: net.Socket, key: keys.Key) {
  tasks.workers<Datagram>(
    max_tasks: 1,
    limits: tasks.request_limits,
    () => receive(socket),
    datagram => handle(socket, key, datagram),
  )
}

fn receive(socket: net.Socket) -> tasks.Next<Datagram> {
  var bytes = List<u8>()
  match Udp.receive(socket, edit bytes, protocol.max_request_size) {
    :ok(_, sender) => :ok(Datagram { sender, bytes })
    :refused | :timed_out => :not_yet
    :closed | :canceled | :malformed => :done
  }
}

fn handle(socket: net.Socket, key: keys.Key, datagram: Datagram) {
  claim Udp.reply.calls.size <= 1
  claim before Udp.reply(_, _, bytes) { bytes.size <= datagram.bytes.size }

  request = protocol.parse_request(datagram.bytes) else return
  reply = respond(key, request, datagram.bytes.size)

  // A client whose reply is lost asks again.
  if reply.size <= datagram.bytes.size { _ = Udp.reply(socket, datagram.sender, reply) }
}

fn respond(key: keys.Key, request: Request, size: Size) -> Text {
  if size < protocol.min_request_size {
    return protocol.error_reply(request.tag, Problem.short.name)
  }

  fields = answer(key, request) catch e {
    match e {
      Problem(problem) => return protocol.error_reply(request.tag, problem.name)
      Refusal(refusal) => return protocol.error_reply(request.tag, refusal.name)
      error.Error(failure) => {
        Log.line("can't save: {failure}")
        return protocol.error_reply(request.tag, Problem.unavailable.name)
      }
    }
  }

  // Only a schedule can be this long. Part of one would hide holds from the crew.
  reply = protocol.ok_reply(request.tag, fields)
  if reply.size > size { protocol.error_reply(request.tag, Problem.short.name) } else { reply }
}

fn answer(key: keys.Key, request: Request) -> Text {
  // Only a settled instant is told, and a schedule is only for the present one.
  claim before describe(view, instant) {
    last timekeeper.now returned now
      and if view is :schedule { instant == now } else { instant <= now }
  }

  // Every answer about the present ends by saying whether the clock is off.
  claim if succeeds and request.verb is not :at | :order {
    last timekeeper.is_off returned is_off
      and result.ends_with(if is_off { "clock=off" } else { "clock=ok" })
  }

  match (request.verb, request.arguments[..]) {
    (:sample, []) => describe_present(:sample)
    (:schedule, []) => describe_present(:schedule)
    (:at, [text]) => {
      instant = notation.parse_instant(text) else fail Problem.malformed
      if instant > timekeeper.now() { fail Problem.future }
      describe(:sample, instant)
    }
    (:status, []) => {
      now = timekeeper.now()
      status = protocol.format_status(now, database.state().next_order())
      protocol.with_clock(status, timekeeper.is_off())
    }
    (:order, words) => match obey(director.authenticate(key, words)) {
      :carried_out(instant) => protocol.format_confirmation(instant)
      :refused(refusal) => fail refusal
    }
    else => fail Problem.malformed
  }
}

// How a launch is shown at an instant.
type View = sample | schedule

fn describe(view: View, instant: Instant) -> Text {
  claim any saved_state.Database<State>.state(_) returned saved {
    if saved.in_force(instant) is some(launch) {
      liftoff = launch.countdown.read(instant).liftoff
      succeeds
        and protocol.has_window_flag(result, windows.is_open(launch.windows, liftoff))
        and match view {
          :sample => result == protocol.format_sample(launch.sample(instant))
          :schedule => result == protocol.format_schedule(launch.schedule(instant))
        }
    } else {
      fails
    }
  }

  launch = database.state().launch_at(instant) else fail Problem.not_started
  match view {
    :sample => protocol.format_sample(launch.sample(instant))
    :schedule => protocol.format_schedule(launch.schedule(instant))
  }
}

fn describe_present(view: View) -> Text {
  // Reading the time saves a reservation, which ties the folder to this clock, right or wrong.
  // Displays ask as soon as the server is up, so they mustn't do that to a new folder, which has no
  // count whatever the time is. `status` and `at` can't skip it, since one gives the time, and the
  // other needs it to choose between `future` and `not_started`.
  if database.state().has_told_no_time() { fail Problem.not_started }

  now = timekeeper.now()
  protocol.with_clock(describe(view, now), timekeeper.is_off())
}

fn obey(signed: director.Signed) -> Outcome {
  // An order takes effect at an instant that nobody has been told about.
  claim before State.receive(_, order, instant) {
    order == signed.order and timekeeper.Time.read_new returned instant
  }

  // The director is only told an outcome that has been saved, or that needs no saving.
  claim if succeeds {
    (timekeeper.change<Outcome>(_) returned result and State.receive(_, _, _) returned result)
      or any saved_state.Database<State>.state(_) returned saved {
        result == saved.answer_if_not_due(signed.order)
          and any timekeeper.now() returned now { not saved.is_due(signed.order, now) }
      }
  }

  // Anyone can send a copy of an old order, so don't let that cost a save.
  now = timekeeper.now()
  if database.state().screen(signed.order, now) is some(outcome) { return outcome }

  order = signed.order
  timekeeper.change((state, instant) => {
    // The outcome is the one in the state that's saved.
    claim result == state.answer_if_not_due(order)

    state.receive(order, instant)
  })
}
