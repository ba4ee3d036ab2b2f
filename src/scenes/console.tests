// The director's console. Its warning of a clock that's off is in clock.tests.
import sim
import tasks
import server/scenarios { checkpoint, kill, set_disk_fault, wait }
import ../notation
import ./helpers {
  act, desk, direct, field, forward, instant, is_order, liftoff_of, listed, look_up, ms_of,
  next_order, other_commands, plan_holds, restart_after_power_cut, Rival, run_console,
  run_overtaken, run_relayed, sample, schedule, start_running, time_of, today, today_ms, wait_until,
  with_flexible_count, with_server,
}

with scenarios

test "the console gives orders and shows samples" {
  with_server(() => {
    expect run_console("start T-00:10:00").exit_code == 0
    expect run_console("sample", key: "").stdout.contains("count=T-00:10:00.000\nstate=holding\n")

    refused = run_console("recycle nowhere")
    expect refused.exit_code == 1 and refused.stderr.contains("no_such_milestone")
    expect run_console("resume", key: "some other long enough key").stderr.contains("forbidden")
    expect run_console("resume", key: "").exit_code == 2

    kill()
    expect run_console("resume").exit_code == 3
  })
}

test "the console looks up a time with any offset, and prints it in UTC" {
  with_server(() => {
    started = direct("start T-00:10:00")
    shown = run_console("at {instant(started + 7_200_000).replace("Z", "+02:00")}")
    expect shown.exit_code == 0 and not shown.stdout.contains("clock")
    expect shown.stdout.starts_with("time={instant(started)}\ncount=T-00:10:00.000\n")
    expect next_order() == 2
  })
}

test "a command line that the console or the server rejects uses up no order number" {
  with_server(() => {
    _ = direct("start T-00:10:00")
    (words, exit_code, reason) = each(
      ("at 2999-01-01T00:00:00Z", 1, "future"),
      ("HOLD", 1, "malformed"),
      ("order hold", 1, "malformed"),
      ("", 2, "WORD"),
    )
    refused = run_console(words)
    expect refused.exit_code == exit_code and refused.stderr.contains(reason)
    expect next_order() == 2
  })
}

test "the console flies a count to an aim" {
  with_server(() => {
    commands: List<Text> = [
      "start T-00:10:00",
      "plan T-00:04:00 00:02:00 00:01:00 00:05:00",
      "aim {today("12:00")}",
      "resume aim",
    ]
    for command in commands { expect run_console(command).exit_code == 0 }
    shown = run_console("sample").stdout
    expect shown.contains("next=resume@{today("11:48")}\nliftoff={today("12:00")}\n")
    expect shown.contains("\naim={today("12:00")}\nslack=")

    expect run_console("aim none").exit_code == 0
    refused = run_console("resume aim")
    expect refused.exit_code == 1 and refused.stderr.contains("no_aim")
  })
}

test "the console prints a schedule's fields, one to a line, with no key" {
  with_flexible_count(none, () => {
    wait_until(today_ms("12:05"))
    shown = run_console("schedule", key: "")
    expect shown.exit_code == 0
      and shown.stdout.lines() == [
        "time={today("12:05")}",
        "holds=2",
        "hold1={listed("T-00:20:00", "12:40", "12:50")}",
        "hold2={listed("T-00:04:00", "13:06", "13:21")}",
        "liftoff={today("13:25")}",
        "in_window=yes",
        "clock=ok",
      ]

    refused = run_console("schedule all", key: "")
    expect refused.exit_code == 1 and refused.stderr.contains("malformed")
  })
}

test "the console shows every hold of the largest plan" {
  with_server(() => {
    _ = direct("start T-01:00:00")
    plan_holds(100)
    resumed_at = direct("resume")
    lines = run_console("schedule", key: "").stdout.lines().map(line => Text(line))
    holds = List.filled_by(100, i => {
      count = -500_000 + 5000 * i
      begins = resumed_at + 3_600_000 + count + 60_000 * i
      "hold{i + 1}={notation.format_count(count)}/{instant(begins)}/{instant(begins + 60_000)}"
    })

    liftoff = instant(resumed_at + 9_600_000)
    expect lines[1..] == ["holds=100"] + holds + ["liftoff={liftoff}", "in_window=no", "clock=ok"]
  })
}

test "the console keeps trying an order, and says when it doesn't know the outcome" {
  with_server(() => {
    start_running()
    set_disk_fault(:full)
    expect run_console("hold").exit_code == 4

    set_disk_fault(:ok)
    expect field(sample(), "state") == "running"
    set_disk_fault(:full)
    (retried, _) = tasks.all(
      () => run_console("hold"),
      () => {
        wait(1s)
        set_disk_fault(:ok)
      },
    )
    expect retried.exit_code == 0 and field(sample(), "state") == "holding"
  })
}

test "the console doesn't take a late answer to its status for the answer to its order" {
  with_server(() => {
    start_running()
    wait(2s)

    // The status is sent twice while its reservation is being saved, and both are answered.
    set_disk_fault(:slow(500ms))
    refused = run_console("recycle nowhere")
    expect refused.exit_code == 1 and refused.stderr.contains("no_such_milestone")
  })
}

test "the console refuses an order that doesn't fit in a request" {
  with_server(() => {
    start_running()
    windows = List.filled_by(200, i => "{instant(i)}/{instant(i)}").join(" ")
    refused = run_console("windows {windows}")
    expect refused.exit_code == 2 and refused.stderr.contains("doesn't fit")
  })
}

// ## With other clients about

test "a hold that loses its turn is given again" {
  with_server(() => {
    start_running()
    number = next_order()
    held = run_overtaken(each("hold", "' hold '"))
    expect held.stderr == "" and held.exit_code == 0
    held_at = time_of(held.stdout)
    expect held.stdout == "time={instant(held_at)}\n"
    expect field(look_up(held_at - 1), "state") == "running"
    expect field(look_up(held_at), "state") == "holding"
    expect field(sample(), "state") == "holding" and field(schedule(), "holds") == "1"
    expect next_order() == number + 2
  })
}

test "a resume that loses its turn isn't given again" {
  with_server(() => {
    _ = direct("start T-00:10:00")
    refused = run_overtaken("resume")
    expect refused.exit_code == 1 and refused.stderr.contains("out_of_turn")
    expect field(sample(), "state") == "holding"
  })
}

test "a hold whose reply is lost isn't given again, even if the count has been resumed since" {
  with_server(() => {
    start_running()
    number = next_order()
    var first_reply = ""
    held = run_relayed("hold", request => {
      reply = forward(request)
      if not is_order(request) or not first_reply.is_empty() { return reply }
      first_reply = reply
      _ = direct("resume")
      ""
    })

    expect held.exit_code == 0 and held.stdout == "time={field(first_reply, "time")}\n"
    expect field(sample(), "state") == "running" and next_order() == number + 2
  })
}

test "a hold that always loses its turn is given up after five seconds, by the steady clock" {
  with_server(() => {
    start_running()
    before = sample()
    jump = each(0s, -1h, 1h)
    refused = run_relayed("hold", request => {
      if is_order(request) {
        desk().move_clock(jump)
        wait(100ms)
        _ = direct("milestone top T-00:10:00")
      }

      forward(request)
    })

    after = sample()
    expect refused.exit_code == 1 and refused.stderr.contains("out_of_turn")
    expect 5000 <= time_of(after) - time_of(before) <= 5500
    expect field(after, "state") == "running" and liftoff_of(after) == liftoff_of(before)
  })
}

test "a hold isn't given again if the new status comes after five seconds, or never" {
  with_server(() => {
    start_running()
    (answered_ms, exit_code) = each((4500, 0), (5100, 1), (60_000, 3))
    started_at = checkpoint().at
    var is_overtaken = false
    ended = run_relayed("hold", request => {
      elapsed_ms = checkpoint().at - started_at
      if is_overtaken and elapsed_ms < answered_ms { return "" }
      if is_order(request) and not is_overtaken {
        if elapsed_ms < 3000 { return "" }  // So the new status is still being asked for at 5 s.
        _ = direct("plan T-00:04:00 00:02:00")
        is_overtaken = true
      }

      forward(request)
    })

    expect ended.exit_code == exit_code and ended.stderr.contains("out_of_turn") == (exit_code == 1)
    expect field(sample(), "state") == if exit_code == 0 { "holding" } else { "running" }
  })
}

test "a hold that's refused for another reason isn't given again" {
  with_server(() => {
    start_running()
    wait(11m)
    number = next_order()
    since = checkpoint()
    refused = run_console("hold")
    expect refused.exit_code == 1 and refused.stderr.contains("lifted_off")
    expect checkpoint().at - since.at < 500 and next_order() == number + 1
  })
}

// ## With drawn troubles

// What happens to one of the console's requests.
type Mishap =
  | lost_request
  | lost_reply
  | outage(OutageMs)  // It's lost, and so are all others for this long.
  | late_copies       // The server first gets every earlier order again.
  | power_cut         // The server loses power before it can reply.

type OutageMs = Int where 0 <= it <= 5000

// There's one for each request in turn, and the rest get through.
type Troubles = List<(Rival?, Mishap?)> where it.size <= 12

// Returns how the console ended, and each different order that it sent.
fn run_troubled(
  words: Str,
  troubles: [(Rival?, Mishap?)],
) -> (scenarios.CommandResult, List<Text>) {
  var orders = List<Text>(), seen = 0, silent_until = 0
  ended = run_relayed(words, request => {
    if is_order(request) { orders.push_unique(request) }
    if checkpoint().at < silent_until { return "" }
    (rival, mishap) = troubles.get(seen) else (none, none)
    seen += 1
    if rival is some(other) { _ = act(other.action) }
    match mishap else return forward(request) {
      :lost_request => {}
      :lost_reply => _ = forward(request)
      :outage(ms) => silent_until = checkpoint().at + ms
      :late_copies => {
        for order in orders { _ = forward(order) }
        return forward(request)
      }
      :power_cut => {
        _ = forward(request)
        restart_after_power_cut()
      }
    }

    ""
  })

  (ended, orders)
}

fn issued_at(order: Str) -> Int { ms_of(order.words().list()[3]) }

fn expect_true_exit_code(ended: scenarios.CommandResult, orders: [Text]) {
  // A copy gets its order's first answer, or is carried out now if it still can be.
  carried_out = orders.map(order => forward(order)).filter(reply => reply.starts_with("ok"))
  match ended.exit_code {
    0 => expect carried_out.map(reply => time_of(reply)) == [time_of(ended.stdout)]
    1 | 3 => expect carried_out.is_empty()
    else => expect ended.exit_code == 4 and carried_out.size <= 1
  }
}

test "whatever gets in a hold's way, it's tried for five seconds and carried out once at most" (
  troubles: Troubles,
) {
  with_server(() => {
    start_running()
    started_at = checkpoint().at
    (held, orders) = run_troubled("hold", troubles)
    took = checkpoint().at - started_at
    expect_true_exit_code(held, orders)

    // A request is sent for four seconds before the console gives up on it.
    if held.exit_code != 0 {
      expect took >= if held.exit_code == 1 { 5000 } else { 4000 }
    }

    for order in orders { expect issued_at(order) - started_at <= 5100 }
  })
}

test "whatever gets in its way, no other command is given as a second order" (troubles: Troubles) {
  with_server(() => {
    start_running()
    (ended, orders) = run_troubled(sim.one_of(other_commands), troubles)
    expect orders.size <= 1
    expect_true_exit_code(ended, orders)
  })
}
