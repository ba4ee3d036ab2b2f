// The server's time, and the warning that it's off from the machine's.
import sim
import server/scenarios { checkpoint, kill, move_clock, power_loss, start }
import ../protocol
import ./helpers {
  act, direct, field, forward, instant, is_order, other_commands, reply_to, Rival, run_console,
  run_overtaken, run_relayed, sample, schedule, send, start_running, time_of, with_server,
}

with scenarios

// ## Restarts

test "time doesn't go back in a restart, even if the machine's clock does" {
  with_server(() => {
    _ = send("display", "status a")
    before = send("display", "status b")
    power_loss()
    move_clock(-1h)
    start([])
    after = send("display", "status c")
    expect time_of(after) > time_of(before) and field(after, "clock") == "off"
  })
}

test "a quick restart doesn't set the clock ahead" {
  with_server(() => {
    _ = send("display", "status a")
    kill()
    start([])
    expect time_of(send("display", "status b")) <= checkpoint().at
  })
}

// ## The warning in replies

test "when the machine's clock is reset, the server's runs on and is flagged" {
  with_server(() => {
    before = send("display", "status a")
    expect field(before, "clock") == "ok"
    move_clock(each(-1h, 1h))
    after = send("display", "status b")
    expect field(after, "clock") == "off"
    expect 0 <= time_of(after) - time_of(before) <= 200
  })
}

test "a sample says so when the machine's clock is reset, and its count doesn't jump" {
  with_server(() => {
    start_running()
    before = sample()
    move_clock(each(-1h, 1h))
    after = sample()
    expect field(before, "clock") == "ok" and field(after, "clock") == "off"
    expect field(after, "liftoff") == field(before, "liftoff")
    expect 0 <= time_of(after) - time_of(before) <= 200
  })
}

test "a schedule says so when the machine's clock is reset" {
  with_server(() => {
    _ = direct("start T-00:30:00")
    move_clock(10m)
    expect schedule().ends_with(" in_window=no clock=off")
  })
}

// How far the machine's clock is moved: by about the 250 ms that's allowed, or by much more.
type Skew = milliseconds(SkewMs) | minutes(SkewMinutes)
type SkewMs = Int where -500 <= it <= 500
type SkewMinutes = Int where -3000 <= it <= 3000

test "every reply about the present says whether the clock is off" (skew: Skew) {
  with_server(() => {
    start_running()
    skew_ms = match skew {
      :milliseconds(ms) => ms
      :minutes(minutes) => minutes * 60_000
    }

    move_clock(Duration.from_ms(skew_ms))
    for verb in protocol.Verb.all {
      // These two answers are about a fixed instant, and never change.
      if verb is :at | :order { continue }
      expect reply_to(verb).ends_with(if skew_ms.abs() > 250 { " clock=off" } else { " clock=ok" })
    }
  })
}

// ## The console's warning

fn clock_warnings(ended: scenarios.CommandResult) -> Int {
  ended.stderr.lines().count(line => line.contains("clock=off"))
}

test "the console warns of a clock that's off, and still gives the order" {
  with_server(() => {
    started = run_console("start T-00:30:00")
    expect started.exit_code == 0 and started.stderr == ""
    move_clock(10m)

    resumed = run_console("resume")
    expect clock_warnings(resumed) == 1 and resumed.stderr.lines().size == 1
    expect resumed.exit_code == 0 and resumed.stdout == "time={instant(time_of(resumed.stdout))}\n"
    expect field(sample(), "state") == "running"

    refused = run_console("resume")
    expect clock_warnings(refused) == 1
    expect refused.exit_code == 1 and refused.stderr.contains("not_holding")

    held = run_overtaken("hold")
    expect clock_warnings(held) == 1 and held.exit_code == 0
  })
}

// How things stand for one of the console's requests.
data Turn { is_clock_off: Bool, rival: Rival? }
type Turns = List<Turn> where it.size <= 8

test "whatever becomes of an order, the console warns once if any status had the clock off" (
  turns: Turns,
) {
  with_server(() => {
    start_running()
    command = each("hold", sim.one_of(other_commands), "windows {"x".repeat(8192)}")
    var seen = 0, is_clock_off = false, was_told = false
    ended = run_relayed(command, request => {
      turn = turns.get(seen) else return ""  // The server then falls silent.
      seen += 1
      if turn.is_clock_off != is_clock_off {
        move_clock(if is_clock_off { -10m } else { 10m })
      }

      is_clock_off = turn.is_clock_off
      if turn.rival is some(other) { _ = act(other.action) }
      if is_clock_off and not is_order(request) { was_told = true }
      forward(request)
    })

    expect clock_warnings(ended) == if was_told { 1 } else { 0 }
    expect ended.stderr.lines().size == clock_warnings(ended) + min(ended.exit_code, 1)
    expect not ended.stdout.contains("clock")
  })
}

test "the console doesn't warn when it only shows a reply, which has the clock's field itself" {
  with_server(() => {
    start_running()
    move_clock(10m)
    shown = run_console(each("status", "sample", "schedule"))
    expect shown.stdout.ends_with("\nclock=off\n") and shown.stderr == ""
  })
}
