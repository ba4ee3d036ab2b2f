// Starting and stopping the server, and when it refuses to start.
import tasks
import server/scenarios {
  checkpoint, kill, move_clock, power_loss, run_command, send_sigterm, start, wait,
}
import ../main
import ../notation
import ./helpers {
  confirming, direct, expect_unchanged, field, sample, schedule, send, start_running, time_of,
  try_start, with_server,
}

with scenarios

test "SIGTERM stops the server at once" {
  with_server(() => {
    since = checkpoint()
    send_sigterm()
    expect since.exit_codes() == [0] and checkpoint().at - since.at < 1000
  })
}

test "the server won't start without a key" {
  scenarios.run(main.main, autostart: false, () => {
    expect run_command("--listen 127.0.0.1:8090").exit_code == 2
  })
}

// ## A long gap

test "a start with the clock a day fast is refused, and does no harm to the count" {
  with_server(() => {
    start_running()
    before = sample()
    send_sigterm()
    move_clock(24h)
    started_at = checkpoint().at
    refused = try_start()
    expect sample() == "" and refused.exit_code() == 5

    times = refused.stderr()
      .words()
      .filter_map(word => notation.parse_instant(word.trim_chars(ascii_set(",."))))
    expect times.any(time => (time - started_at).abs() < 1000)
    expect times.any(time => (time - time_of(before)).abs() < 2000)
    expect refused.stderr().contains("--confirm-time")

    move_clock(-24h)
    wait(Duration.from_ms(time_of(before) + 60_000 - checkpoint().at))
    start([])
    after = sample()
    expect field(after, "count").starts_with("T-00:08:59")
    expect field(after, "liftoff") == field(before, "liftoff") and field(after, "clock") == "ok"
    expect_unchanged(before)
  })
}

test "a hold lasts through a stop of 29 minutes, but a start after 31 is refused" {
  with_server(() => {
    _ = direct("start T-00:10:00")
    _ = sample()
    send_sigterm()
    wait(29m)
    start([])
    expect sample().contains("count=T-00:10:00.000 state=holding")
    send_sigterm()
    wait(31m)
    expect try_start().exit_code() == 5
  })
}

test "a server that sat unasked counts as stopped" {
  with_server(() => {
    _ = send("display", "status x")
    wait(31m)
    send_sigterm()
    expect try_start().exit_code() == 5
  })
}

test "a folder that has told no time starts after any gap" {
  with_server(() => {
    if each(false, true) { expect sample() == "error x not_started" }
    if each(false, true) { expect schedule() == "error 1 not_started" }
    send_sigterm()
    move_clock(24h)
    expect try_start("--confirm-time yesterday").exit_code() == 2
    _ = try_start()
    expect field(send("display", "status x"), "clock") == "ok"
  })
}

test "a clock that leaps while a start waits out the last reservation is caught" {
  with_server(() => {
    start_running()
    kill()
    (server, _) = tasks.all(
      () => try_start(),
      () => {
        wait(300ms)
        move_clock(24h)
      },
    )

    expect server.exit_code() == 5
  })
}

// How far the machine's clock is past the latest time that was told.
type Gap = seconds_from_limit(Seconds) | minutes(Minutes)
type Seconds = Int where -60 <= it <= 60
type Minutes = Int where -3000 <= it <= 3000

fn Gap.ms(self) -> Int {
  match self {
    :seconds_from_limit(seconds) => 1_800_000 + seconds * 1000
    :minutes(minutes) => minutes * 60_000
  }
}

fn set_clock(ms: Int) { move_clock(Duration.from_ms(ms - checkpoint().at)) }

data Restart { gap: Gap, loses_power: Bool }
type Restarts = List<Restart> where it.size <= 5

test "whatever the clock reads at each start, the time leaps by 30 minutes at most" (
  restarts: Restarts,
) {
  with_server(() => {
    start_running()
    var told: List<Text> = [sample()]
    send_sigterm()
    for restart in restarts {
      latest = time_of(told[told.size - 1])
      set_clock(latest + restart.gap.ms())
      server = try_start()
      reply = sample()
      if reply.is_empty() {
        expect server.exit_code() == 5 and restart.gap.ms() > 1_790_000
      } else {
        expect restart.gap.ms() <= 1_810_000
        expect 0 < time_of(reply) - latest <= max(restart.gap.ms(), 0) + 10_000
        told.push(reply)
        if restart.loses_power { power_loss() } else { server.signal(:term) }
        _ = server.wait_for_exit(1s)
      }
    }

    set_clock(time_of(told[told.size - 1]) + 60_000)
    start([])
    expect field(sample(), "clock") == "ok"
    for each_sample in told { expect_unchanged(each_sample) }
  })
}

// ## Confirming the time

test "after a long stop, the server starts if the time is confirmed to within five minutes" {
  with_server(() => {
    start_running()
    before = sample()
    send_sigterm()
    wait(2h)
    for offset in [-6m, 6m, -301s, 301s] { expect try_start(confirming(offset)).exit_code() == 5 }

    _ = try_start(confirming(each(-4m, -299s, 299s)))
    asked_at = checkpoint().at
    after = sample()
    expect asked_at - 1 <= time_of(after) <= checkpoint().at
    expect field(after, "count").starts_with("T+01:50:0")
    expect_unchanged(before)
  })
}

test "with no long gap the confirmed time is ignored, unless it can't be read" {
  with_server(() => {
    start_running()
    send_sigterm()
    wait(1m)
    for text in ["yesterday", "''", "2027-03-01", "2027-03-01T09:01:00.0001Z"] {
      expect try_start("--confirm-time {text}").exit_code() == 2
    }

    _ = try_start(confirming(-24h * 7))
    expect field(sample(), "clock") == "ok"
  })
}
