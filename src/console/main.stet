// The director's console, which asks a countdown server and prints the answer. Each request is sent
// again until it's answered. For an order, it first asks for a status, which gives the number and
// the date, and then signs with DIRECTOR_KEY. A hold that loses its turn is given as a new order.
import cli
import codec
import io
import keys
import net
import settings
import tasks
import ../protocol
import ../refusal { Refusal }

// Only a hold is given as a second order, and only if every one before it was out of turn.
claim before send_order(command: command) {
  send_order never failed and every send_order(command: earlier) returned answer {
    command == "hold" and earlier == "hold" and answer == :error("out_of_turn")
  }
}

claim never uses Keys except [Keys.get_signing_key, send_order]

// Together these stay within the time for which an order is good.
const max_attempts = 10
const attempt_time = 400ms

// A hold isn't given again once the console has run for this long.
const hold_retry_time = 5s

// Sends a request or an order to a countdown server.
data Options {
  server: settings.Peer,  // where the server listens
  words: Words,           // sample, at TIME, schedule, status, or an order such as hold
}

type Words = List<Text> where it.size > 0

Options is cli.Cli { words as "WORD" }

table Failure | exit_code: u8 | message: Literal {
  no_key      | 2             | "set DIRECTOR_KEY to the server's secret"
  too_long    | 2             | "that doesn't fit in one request"
  no_server   | 3             | "the server is unreachable or unavailable, so nothing was done"
  unsure      | 4             | "the order got no answer, and may or may not have been carried out"
}

type Answer = ok(fields: Text) | error(reason: Text)

fn parse_answer(datagram: [u8], tag: Str) -> Answer? {
  text = (try datagram.utf8()).trim_end()
  if text.strip_prefix("ok {tag} ") is some(fields) { return :ok(fields) }
  :error(try text.strip_prefix("error {tag} "))
}

// Returns none if it's time to send the request again.
fn wait_for_answer(socket: net.Socket, tag: Str) -> Answer? {
  tasks.limit_waits(attempt_time, () => {
    loop {
      var bytes = List<u8>()
      match Udp.receive(socket, edit bytes, protocol.max_request_size) {
        :ok(_, _) | :refused => {}
        :closed | :timed_out | :canceled | :malformed => return none
      }

      answer = parse_answer(bytes, tag) else continue
      if answer != :error(protocol.Problem.unavailable.name) { return answer }
    }
  })
}

// Returns none if the server never answered, or was unavailable throughout.
fn ask(socket: net.Socket, verb: protocol.Verb, arguments: Str) -> Answer? fails Failure {
  tag = codec.hex(Random.bytes(8))

  // No reply is larger than its request, and a schedule may be long.
  size = if verb is :schedule { protocol.max_request_size } else { protocol.min_request_size }
  request = "{verb.name} {tag} {arguments}".pad_end(size)
  if request.size > protocol.max_request_size { fail :too_long }
  for _ in 0..max_attempts {
    _ = Udp.write(socket, request)  // A send that fails is like one that's lost.
    if wait_for_answer(socket, tag) is some(answer) { return answer }
  }

  none
}

fn field(fields: Str, name: Str) -> Str? {
  fields.words().first_where(word => word.starts_with("{name}="))?.cut('=').1
}

data Status { next_order: Text, time: Text, is_clock_off: Bool }

fn read_status(socket: net.Socket) -> Status fails Failure {
  some(:ok(fields)) = ask(socket, :status, "") else fail :no_server
  Status {
    next_order: field(fields, "next_order") else fail :no_server,
    time: field(fields, "time") else fail :no_server,
    is_clock_off: field(fields, "clock") == "off",
  }
}

fn send_order(socket: net.Socket, key: keys.Key, status: Status, command: Str) -> Answer
    fails Failure {
  claim Keys.sign.calls.size <= 1

  order = "{status.next_order} {status.time} {command}"
  :ok(signature) = Keys.sign(key, order) else fail :no_key
  ask(socket, :order, "{order} {codec.hex(signature)}") else fail :unsure
}

// Another order has used this one's number, so no copy of it can ever be carried out.
fn lost_its_turn(answer: Answer) -> Bool { answer == :error(Refusal.out_of_turn.name) }

// A hold that loses its turn is given again. For any other command, the director should first look
// at what the other order changed.
fn give_order(socket: net.Socket, words: [Text], started: MonotonicTime) -> Answer fails Failure {
  claim if succeeds { last send_order returned result }

  key = Keys.get_signing_key("DIRECTOR_KEY") else fail :no_key

  // The signature needs this spacing, which also leaves "hold" as the only way to write a hold.
  command = single_spaced(words)
  var has_warned = false, previous: Answer? = none
  loop {
    status = read_status(socket)
    if status.is_clock_off and not has_warned {
      Log.line("console: warning: the server has clock=off, so restarting it may move the count")
      has_warned = true
    }

    // The status may have taken seconds.
    if previous is some(refused) and not can_retry(started) { return refused }
    answer = send_order(socket, key, status, command)
    if not (command == "hold" and lost_its_turn(answer) and can_retry(started)) { return answer }
    previous = answer
  }
}

fn can_retry(started: MonotonicTime) -> Bool { Clock.monotonic() - started < hold_retry_time }

fn single_spaced(words: [Text]) -> Text { words.join(" ").words().list().join(" ") }

fn run(options: Options) -> Answer fails Failure {
  started = Clock.monotonic()
  :ok(socket) = Udp.connect(options.server.host, options.server.port) else fail :no_server
  match protocol.Verb.from_name(options.words[0]) {
    some(:order) | none => give_order(socket, options.words, started)
    some(verb) => ask(socket, verb, options.words[1..].join(" ")) else fail :no_server
  }
}

// The exit code is 1 if the server says no. Failure has the others.
pub fn main() -> u8 {
  options = cli.read<Options>("console") catch e { return cli.report(e) }
  answer = run(options) catch failure {
    return io.report(failure.exit_code, "console: {failure.message}")
  }

  match answer {
    :ok(fields) => {
      for each in fields.words() { Console.print(each) }
      0
    }
    :error(reason) => io.report(1, "console: the server said {reason}")
  }
}
