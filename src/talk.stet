// Receives datagrams and answers them.
import net
import tasks
import ./protocol { Problem, Request }
import ./state { database }
import ./units { Instant }

data Datagram { sender: net.Peer, bytes: List<u8> }

// Runs until it's canceled or the socket fails.
pub fn serve(socket: net.Socket) {
  tasks.workers<Datagram>(
    max_tasks: 1,
    limits: tasks.request_limits,
    () => receive(socket),
    datagram => handle(socket, datagram),
  )
}

fn receive(socket: net.Socket) -> tasks.Next<Datagram> {
  var bytes = List<u8>()
  match Udp.receive(socket, edit bytes, protocol.max_request_size) {
    :ok(_, sender) => :ok(Datagram { sender, bytes })
    :refused | :timed_out => :not_yet
    :closed | :canceled | :malformed => :done
  }
}

fn handle(socket: net.Socket, datagram: Datagram) {
  request = protocol.parse_request(datagram.bytes) else return
  reply = respond(request, datagram.bytes.size)

  // A client whose reply is lost asks again.
  if reply.size <= datagram.bytes.size { _ = Udp.reply(socket, datagram.sender, reply) }
}

fn respond(request: Request, size: Size) -> Text {
  if size < protocol.min_request_size { return protocol.error_reply(request.tag, :short) }
  fields = answer(request) catch problem { return protocol.error_reply(request.tag, problem) }
  protocol.ok_reply(request.tag, fields)
}

fn answer(request: Request) -> Text fails Problem {
  match request.verb {
    :sample => {
      if not request.arguments.is_empty() { fail :malformed }
      now = Instant.of(Clock.now().ms()) else panic("the clock is outside the years 1970 to 8999")
      launch = database.state().launch_at(now) else fail :not_started
      protocol.format_sample(launch.sample(now))
    }
  }
}
