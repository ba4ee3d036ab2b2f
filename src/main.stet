// DIRECTOR_KEY=SECRET countdown --listen HOST:PORT [--data DIR] [--confirm-time TIME]
//
// A UDP time server for a launch countdown. README.md describes its protocol.
import cli
import keys
import net
import serving
import system
import tasks
import server/config
import server/saved_state
import ./director
import ./notation
import ./protocol
import ./range_clock
import ./state { database, State }
import ./talk
import ./timekeeper { Time }
import ./units { Instant }

// `handle` limits the size of a reply, and nothing else sends a datagram.
claim never uses Udp except [Udp.listen, Udp.receive, Udp.close, talk.handle]

// Every change goes through the timekeeper, and every sample and schedule is of an instant that it
// has settled.
claim never uses saved_state.Database.change except [timekeeper.now, timekeeper.change]
claim never uses Time.set_settled except [timekeeper.now, timekeeper.change]
claim never uses protocol.format_sample except [talk.describe]
claim never uses protocol.format_schedule except [talk.describe]
claim never uses talk.describe except [talk.answer]

// The clock is only set by the function that tests for a leap.
claim never uses range_clock.RangeClock.new except [timekeeper.start]

// Only a signed order is carried out.
claim never uses State.receive except [talk.obey]

// The server only tests signatures. It never makes one, or reads the key's text, so no reply can
// give either away.
claim never uses Keys except [Keys.get_signing_key, keys.verify]

data Options {
  listen: net.Address,  // where displays and the director send their requests
  data: cli.File?,      // the folder that holds the history (data by default)
  confirm_time: Text?,  // the present time by another clock, for a start after a long stop
}

Options is cli.Cli { confirm_time as "--confirm-time TIME" }

fn Options.confirmed_time(self) -> Instant? {
  notation.parse_instant(try @confirm_time)
    else fail config.exit_error(2, "--confirm-time takes a time such as 2040-01-08T15:00:00Z")
}

fn serve_until_stopped(address: net.Address, key: keys.Key) {
  socket = net.listen_udp(address.host, address.port)
  Console.line("listening on {address}")
  was_told_to_stop = tasks.cancel_when(
    () => {
      talk.serve(socket, key)
      tasks.is_canceled()
    },
    () => { _ = Signal.wait_for_term() },
  )
  if not was_told_to_stop { fail config.exit_error(1, "the socket failed") }
}

// The exit code is 2 for a bad setting, 3 if the data is in use, 4 if it's damaged, 5 if the time
// needs confirming, and 1 for any other failure.
fn main() {
  system.private_file_modes()
  options = cli.read<Options>("countdown")
  confirmed = options.confirmed_time()
  key = director.key()
  _serving = serving.begin()
  data: Path = options.data?.path() else "data"
  with saved_state.Store = database.open_in(data, saved_state.Options {}) {
    with Time = timekeeper.start(confirmed) {
      database.upkeep().run(() => serve_until_stopped(options.listen, key))
    }
  }
}
