// Receives datagrams and answers them.
import error
import net
import tasks
import ./notation { format_instant }
import ./protocol { Problem, Request }
import ./state { database }
import ./timekeeper
import ./units { Instant }

data Datagram { sender: net.Peer, bytes: List<u8> }

// Runs until it's canceled or the socket fails. Requests are handled one at a time, so that no
// display is told the old count for an instant whose change is still being saved.
pub fn serve(socket: net.Socket) {
  tasks.workers<Datagram>(
    max_tasks: 1,
    limits: tasks.request_limits,
    () => receive(socket),
    datagram => handle(socket, datagram),
  )
}

fn receive(socket: net.Socket) -> tasks.Next<Datagram> {
  var bytes = List<u8>()
  match Udp.receive(socket, edit bytes, protocol.max_request_size) {
    :ok(_, sender) => :ok(Datagram { sender, bytes })
    :refused | :timed_out => :not_yet
    :closed | :canceled | :malformed => :done
  }
}

fn handle(socket: net.Socket, datagram: Datagram) {
  request = protocol.parse_request(datagram.bytes) else return
  reply = respond(request, datagram.bytes.size)

  // A client whose reply is lost asks again.
  if reply.size <= datagram.bytes.size { _ = Udp.reply(socket, datagram.sender, reply) }
}

fn respond(request: Request, size: Size) -> Text {
  if size < protocol.min_request_size { return protocol.error_reply(request.tag, :short) }
  fields = answer(request) catch e {
    match e {
      Problem(problem) => return protocol.error_reply(request.tag, problem)
      error.Error(failure) => {
        Log.line("can't save: {failure}")
        return protocol.error_reply(request.tag, :unavailable)
      }
    }
  }

  protocol.ok_reply(request.tag, fields)
}

fn answer(request: Request) -> Text {
  match (request.verb, request.arguments[..]) {
    (:sample, []) => {
      now = timekeeper.now()
      "{sample_at(now)} {clock_field()}"
    }
    (:status, []) => "time={format_instant(timekeeper.now())} {clock_field()}"
    else => fail Problem.malformed
  }
}

fn sample_at(instant: Instant) -> Text {
  launch = database.state().launch_at(instant) else fail Problem.not_started
  protocol.format_sample(launch.sample(instant))
}

fn clock_field() -> Str { protocol.format_clock(timekeeper.is_off()) }
