// These tests run the real main on a simulated network, disk and clock.
import sim
import tasks
import server/scenarios {
  checkpoint, kill, move_clock, power_loss, run_command, send_sigterm, set_disk_fault, start, wait,
}
import ./notation
import ./scenes/helpers {
  act, confirming, desk, direct, director_key, expect_unchanged, field, fill_disk, forward, instant,
  is_order, liftoff_of, listed, look_up, ms_of, next_order, other_commands, plan_holds,
  restart_after_power_cut, Rival, run_console, run_overtaken, run_relayed, sample, schedule, send,
  start_running, time_of, today, today_ms, try_start, wait_until, with_flexible_count, with_server,
}

with scenarios

test "SIGTERM stops the server at once" {
  with_server(() => {
    since = checkpoint()
    send_sigterm()
    expect since.exit_codes() == [0] and checkpoint().at - since.at < 1000
  })
}

// ## Orders

test "the server won't start without a key" {
  scenarios.run(main, autostart: false, () => {
    expect run_command("--listen 127.0.0.1:8090").exit_code == 2
  })
}

// ## The console

test "the console gives orders and shows samples" {
  with_server(() => {
    expect run_console("start T-00:10:00").exit_code == 0
    expect run_console("sample", key: "").stdout.contains("count=T-00:10:00.000\nstate=holding\n")

    refused = run_console("recycle nowhere")
    expect refused.exit_code == 1 and refused.stderr.contains("no_such_milestone")
    expect run_console("resume", key: "some other long enough key").stderr.contains("forbidden")
    expect run_console("resume", key: "").exit_code == 2

    kill()
    expect run_console("resume").exit_code == 3
  })
}

test "the console flies a count to an aim" {
  with_server(() => {
    commands: List<Text> = [
      "start T-00:10:00",
      "plan T-00:04:00 00:02:00 00:01:00 00:05:00",
      "aim {today("12:00")}",
      "resume aim",
    ]
    for command in commands { expect run_console(command).exit_code == 0 }
    shown = run_console("sample").stdout
    expect shown.contains("next=resume@{today("11:48")}\nliftoff={today("12:00")}\n")
    expect shown.contains("\naim={today("12:00")}\nslack=")

    expect run_console("aim none").exit_code == 0
    refused = run_console("resume aim")
    expect refused.exit_code == 1 and refused.stderr.contains("no_aim")
  })
}

test "the console prints a schedule's fields, one to a line, with no key" {
  with_flexible_count(none, () => {
    wait_until(today_ms("12:05"))
    shown = run_console("schedule", key: "")
    expect shown.exit_code == 0
      and shown.stdout.lines() == [
        "time={today("12:05")}",
        "holds=2",
        "hold1={listed("T-00:20:00", "12:40", "12:50")}",
        "hold2={listed("T-00:04:00", "13:06", "13:21")}",
        "liftoff={today("13:25")}",
        "in_window=yes",
        "clock=ok",
      ]

    refused = run_console("schedule all", key: "")
    expect refused.exit_code == 1 and refused.stderr.contains("malformed")
  })
}

test "the console shows every hold of the largest plan" {
  with_server(() => {
    _ = direct("start T-01:00:00")
    plan_holds(100)
    resumed_at = direct("resume")
    lines = run_console("schedule", key: "").stdout.lines().map(line => Text(line))
    holds = List.filled_by(100, i => {
      count = -500_000 + 5000 * i
      begins = resumed_at + 3_600_000 + count + 60_000 * i
      "hold{i + 1}={notation.format_count(count)}/{instant(begins)}/{instant(begins + 60_000)}"
    })

    liftoff = instant(resumed_at + 9_600_000)
    expect lines[1..] == ["holds=100"] + holds + ["liftoff={liftoff}", "in_window=no", "clock=ok"]
  })
}

test "the console keeps trying an order, and says when it doesn't know the outcome" {
  with_server(() => {
    start_running()
    set_disk_fault(:full)
    expect run_console("hold").exit_code == 4

    set_disk_fault(:ok)
    expect field(sample(), "state") == "running"
    set_disk_fault(:full)
    (retried, _) = tasks.all(
      () => run_console("hold"),
      () => {
        wait(1s)
        set_disk_fault(:ok)
      },
    )
    expect retried.exit_code == 0 and field(sample(), "state") == "holding"
  })
}

test "the console doesn't take a late answer to its status for the answer to its order" {
  with_server(() => {
    start_running()
    wait(2s)

    // The status is sent twice while its reservation is being saved, and both are answered.
    set_disk_fault(:slow(500ms))
    refused = run_console("recycle nowhere")
    expect refused.exit_code == 1 and refused.stderr.contains("no_such_milestone")
  })
}

test "the console refuses an order that doesn't fit in a request" {
  with_server(() => {
    start_running()
    windows = List.filled_by(200, i => "{instant(i)}/{instant(i)}").join(" ")
    refused = run_console("windows {windows}")
    expect refused.exit_code == 2 and refused.stderr.contains("doesn't fit")
  })
}

// ## The console, with other clients about

test "a hold that loses its turn is given again" {
  with_server(() => {
    start_running()
    number = next_order()
    held = run_overtaken(each("hold", "' hold '"))
    expect held.stderr == "" and held.exit_code == 0
    held_at = time_of(held.stdout)
    expect held.stdout == "time={instant(held_at)}\n"
    expect field(look_up(held_at - 1), "state") == "running"
    expect field(look_up(held_at), "state") == "holding"
    expect field(sample(), "state") == "holding" and field(schedule(), "holds") == "1"
    expect next_order() == number + 2
  })
}

test "a resume that loses its turn isn't given again" {
  with_server(() => {
    _ = direct("start T-00:10:00")
    refused = run_overtaken("resume")
    expect refused.exit_code == 1 and refused.stderr.contains("out_of_turn")
    expect field(sample(), "state") == "holding"
  })
}

test "a hold whose reply is lost isn't given again, even if the count has been resumed since" {
  with_server(() => {
    start_running()
    number = next_order()
    var first_reply = ""
    held = run_relayed("hold", request => {
      reply = forward(request)
      if not is_order(request) or not first_reply.is_empty() { return reply }
      first_reply = reply
      _ = direct("resume")
      ""
    })

    expect held.exit_code == 0 and held.stdout == "time={field(first_reply, "time")}\n"
    expect field(sample(), "state") == "running" and next_order() == number + 2
  })
}

test "a hold that always loses its turn is given up after five seconds, by the steady clock" {
  with_server(() => {
    start_running()
    before = sample()
    jump = each(0s, -1h, 1h)
    refused = run_relayed("hold", request => {
      if is_order(request) {
        desk().move_clock(jump)
        wait(100ms)
        _ = direct("milestone top T-00:10:00")
      }

      forward(request)
    })

    after = sample()
    expect refused.exit_code == 1 and refused.stderr.contains("out_of_turn")
    expect 5000 <= time_of(after) - time_of(before) <= 5500
    expect field(after, "state") == "running" and liftoff_of(after) == liftoff_of(before)
  })
}

test "a hold isn't given again if the new status comes after five seconds, or never" {
  with_server(() => {
    start_running()
    (answered_ms, exit_code) = each((4500, 0), (5100, 1), (60_000, 3))
    started_at = checkpoint().at
    var is_overtaken = false
    ended = run_relayed("hold", request => {
      elapsed_ms = checkpoint().at - started_at
      if is_overtaken and elapsed_ms < answered_ms { return "" }
      if is_order(request) and not is_overtaken {
        if elapsed_ms < 3000 { return "" }  // So the new status is still being asked for at 5 s.
        _ = direct("plan T-00:04:00 00:02:00")
        is_overtaken = true
      }

      forward(request)
    })

    expect ended.exit_code == exit_code and ended.stderr.contains("out_of_turn") == (exit_code == 1)
    expect field(sample(), "state") == if exit_code == 0 { "holding" } else { "running" }
  })
}

test "a hold that's refused for another reason isn't given again" {
  with_server(() => {
    start_running()
    wait(11m)
    number = next_order()
    since = checkpoint()
    refused = run_console("hold")
    expect refused.exit_code == 1 and refused.stderr.contains("lifted_off")
    expect checkpoint().at - since.at < 500 and next_order() == number + 1
  })
}

// What happens to one of the console's requests.
type Mishap =
  | lost_request
  | lost_reply
  | outage(OutageMs)  // It's lost, and so are all others for this long.
  | late_copies       // The server first gets every earlier order again.
  | power_cut         // The server loses power before it can reply.

type OutageMs = Int where 0 <= it <= 5000

// There's one for each request in turn, and the rest get through.
type Troubles = List<(Rival?, Mishap?)> where it.size <= 12

// Returns how the console ended, and each different order that it sent.
fn run_troubled(
  words: Str,
  troubles: [(Rival?, Mishap?)],
) -> (scenarios.CommandResult, List<Text>) {
  var orders = List<Text>(), seen = 0, silent_until = 0
  ended = run_relayed(words, request => {
    if is_order(request) { orders.push_unique(request) }
    if checkpoint().at < silent_until { return "" }
    (rival, mishap) = troubles.get(seen) else (none, none)
    seen += 1
    if rival is some(other) { _ = act(other.action) }
    match mishap else return forward(request) {
      :lost_request => {}
      :lost_reply => _ = forward(request)
      :outage(ms) => silent_until = checkpoint().at + ms
      :late_copies => {
        for order in orders { _ = forward(order) }
        return forward(request)
      }
      :power_cut => {
        _ = forward(request)
        restart_after_power_cut()
      }
    }

    ""
  })

  (ended, orders)
}

fn issued_at(order: Str) -> Int { ms_of(order.words().list()[3]) }

fn expect_true_exit_code(ended: scenarios.CommandResult, orders: [Text]) {
  // A copy gets its order's first answer, or is carried out now if it still can be.
  carried_out = orders.map(order => forward(order)).filter(reply => reply.starts_with("ok"))
  match ended.exit_code {
    0 => expect carried_out.map(reply => time_of(reply)) == [time_of(ended.stdout)]
    1 | 3 => expect carried_out.is_empty()
    else => expect ended.exit_code == 4 and carried_out.size <= 1
  }
}

test "whatever gets in a hold's way, it's tried for five seconds and carried out once at most" (
  troubles: Troubles,
) {
  with_server(() => {
    start_running()
    started_at = checkpoint().at
    (held, orders) = run_troubled("hold", troubles)
    took = checkpoint().at - started_at
    expect_true_exit_code(held, orders)

    // A request is sent for four seconds before the console gives up on it.
    if held.exit_code != 0 {
      expect took >= if held.exit_code == 1 { 5000 } else { 4000 }
    }

    for order in orders { expect issued_at(order) - started_at <= 5100 }
  })
}

test "whatever gets in its way, no other command is given as a second order" (troubles: Troubles) {
  with_server(() => {
    start_running()
    (ended, orders) = run_troubled(sim.one_of(other_commands), troubles)
    expect orders.size <= 1
    expect_true_exit_code(ended, orders)
  })
}

// ## A long gap at startup

test "a start with the clock a day fast is refused, and does no harm to the count" {
  with_server(() => {
    start_running()
    before = sample()
    send_sigterm()
    move_clock(24h)
    started_at = checkpoint().at
    refused = try_start()
    expect sample() == "" and refused.exit_code() == 5

    times = refused.stderr()
      .words()
      .filter_map(word => notation.parse_instant(word.trim_chars(ascii_set(",."))))
    expect times.any(time => (time - started_at).abs() < 1000)
    expect times.any(time => (time - time_of(before)).abs() < 2000)
    expect refused.stderr().contains("--confirm-time")

    move_clock(-24h)
    wait(Duration.from_ms(time_of(before) + 60_000 - checkpoint().at))
    start([])
    after = sample()
    expect field(after, "count").starts_with("T-00:08:59")
    expect field(after, "liftoff") == field(before, "liftoff") and field(after, "clock") == "ok"
    expect_unchanged(before)
  })
}

// How far the machine's clock is past the latest time that was told.
type Gap = seconds_from_limit(Seconds) | minutes(Minutes)
type Seconds = Int where -60 <= it <= 60
type Minutes = Int where -3000 <= it <= 3000

fn Gap.ms(self) -> Int {
  match self {
    :seconds_from_limit(seconds) => 1_800_000 + seconds * 1000
    :minutes(minutes) => minutes * 60_000
  }
}

fn set_clock(ms: Int) { move_clock(Duration.from_ms(ms - checkpoint().at)) }

data Restart { gap: Gap, loses_power: Bool }
type Restarts = List<Restart> where it.size <= 5

test "whatever the clock reads at each start, the time leaps by 30 minutes at most" (
  restarts: Restarts,
) {
  with_server(() => {
    start_running()
    var told: List<Text> = [sample()]
    send_sigterm()
    for restart in restarts {
      latest = time_of(told[told.size - 1])
      set_clock(latest + restart.gap.ms())
      server = try_start()
      reply = sample()
      if reply.is_empty() {
        expect server.exit_code() == 5 and restart.gap.ms() > 1_790_000
      } else {
        expect restart.gap.ms() <= 1_810_000
        expect 0 < time_of(reply) - latest <= max(restart.gap.ms(), 0) + 10_000
        told.push(reply)
        if restart.loses_power { power_loss() } else { server.signal(:term) }
        _ = server.wait_for_exit(1s)
      }
    }

    set_clock(time_of(told[told.size - 1]) + 60_000)
    start([])
    expect field(sample(), "clock") == "ok"
    for each_sample in told { expect_unchanged(each_sample) }
  })
}

test "a hold lasts through a stop of 29 minutes, but a start after 31 is refused" {
  with_server(() => {
    _ = direct("start T-00:10:00")
    _ = sample()
    send_sigterm()
    wait(29m)
    start([])
    expect sample().contains("count=T-00:10:00.000 state=holding")
    send_sigterm()
    wait(31m)
    expect try_start().exit_code() == 5
  })
}

test "after a long stop, the server starts if the time is confirmed to within five minutes" {
  with_server(() => {
    start_running()
    before = sample()
    send_sigterm()
    wait(2h)
    for offset in [-6m, 6m, -301s, 301s] { expect try_start(confirming(offset)).exit_code() == 5 }

    _ = try_start(confirming(each(-4m, -299s, 299s)))
    asked_at = checkpoint().at
    after = sample()
    expect asked_at - 1 <= time_of(after) <= checkpoint().at
    expect field(after, "count").starts_with("T+01:50:0")
    expect_unchanged(before)
  })
}

test "with no long gap the confirmed time is ignored, unless it can't be read" {
  with_server(() => {
    start_running()
    send_sigterm()
    wait(1m)
    for text in ["yesterday", "''", "2027-03-01", "2027-03-01T09:01:00.0001Z"] {
      expect try_start("--confirm-time {text}").exit_code() == 2
    }

    _ = try_start(confirming(-24h * 7))
    expect field(sample(), "clock") == "ok"
  })
}

test "a server that sat unasked counts as stopped" {
  with_server(() => {
    _ = send("display", "status x")
    wait(31m)
    send_sigterm()
    expect try_start().exit_code() == 5
  })
}

test "a folder that has told no time starts after any gap" {
  with_server(() => {
    if each(false, true) { expect sample() == "error x not_started" }
    if each(false, true) { expect schedule() == "error 1 not_started" }
    send_sigterm()
    move_clock(24h)
    expect try_start("--confirm-time yesterday").exit_code() == 2
    _ = try_start()
    expect field(send("display", "status x"), "clock") == "ok"
  })
}

test "a clock that leaps while a start waits out the last reservation is caught" {
  with_server(() => {
    start_running()
    kill()
    (server, _) = tasks.all(
      () => try_start(),
      () => {
        wait(300ms)
        move_clock(24h)
      },
    )

    expect server.exit_code() == 5
  })
}

// ## An upgrade

// The first release wrote this folder, and saved the whole launch for every order. It has 160
// windows, a planned hold, a surprise hold and a recycle.
const first_files: [(Str, [u8])] = embed "../test/first_layout/data/"

// Requests that it was sent, each followed by its answer.
const first_answers: Str = embed "../test/first_layout/answers.txt"

// The last release without flexible holds wrote this one, and saved only the count for a hold, a
// resume or a recycle. It ends in a hold at T-00:10:00, with 121 s of planned holds ahead.
const second_files: [(Str, [u8])] = embed "../test/second_layout/data/"
const second_answers: Str = embed "../test/second_layout/answers.txt"

fn with_old_folder(files: [(Str, [u8])], scene: fn()) {
  scenarios.run(
    main,
    autostart: false,
    settings: ["DIRECTOR_KEY={director_key}", "DATA_THERE=1"],
    () => {
      for (name, bytes) in files { scenarios.write_file("data/{name}", bytes) }
      scene()
    },
  )
}

fn expect_old_answers(answers: Str) {
  for pair in answers.lines().chunks(2) { expect send("historian", pair[0]) == pair[1] }
}

test "a folder from the first release has the same past, and gives the same answers to orders" {
  with_old_folder(first_files, () => {
    expect try_start().exit_code() == 5
    _ = try_start(confirming(0s))
    expect field(send("director", "status x"), "next_order") == "9"
    expect_old_answers(first_answers)

    resumed_at = direct("resume")
    power_loss()
    _ = try_start()
    expect field(sample(), "liftoff") == instant(resumed_at + 601_000)
    expect_old_answers(first_answers)
  })
}

fn fill_disk_before_start() {
  // That's the spare room.
  scenarios.write_file("data/state.room", List.filled(1_318_912, u8(0)))
  fill_disk()
}

test "the director can hold if the first start after the upgrade is on a full disk" {
  with_old_folder(first_files, () => {
    fill_disk_before_start()
    _ = try_start(confirming(0s))
    for command in ["resume", "hold", "recycle top"] { _ = direct(command) }

    power_loss()
    _ = try_start()
    expect sample().contains("count=T-00:10:00.000 state=holding")
    expect_old_answers(first_answers)
  })
}

test "a folder from before flexible holds has the same past and answers, on a full disk too" {
  with_old_folder(second_files, () => {
    if each(false, true) { fill_disk_before_start() }
    _ = try_start(confirming(0s))
    expect field(send("director", "status x"), "next_order") == "13"
    expect_old_answers(second_answers)

    resumed_at = direct("resume")
    power_loss()
    _ = try_start()
    expect field(sample(), "liftoff") == instant(resumed_at + 721_000)

    aim = resumed_at + 800_000
    for command in ["hold", "aim {instant(aim)}", "resume aim"] { _ = direct(command) }
    expect field(sample(), "liftoff") == instant(aim)
    expect_old_answers(second_answers)
  })
}
