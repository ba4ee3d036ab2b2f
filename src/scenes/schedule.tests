// The schedule of the holds that are ahead.
import server/scenarios
import ../protocol
import ./helpers {
  direct, direct_at, expect_hold, field, instant, listed, plan_holds, restart_after_power_cut,
  run_console, sample_for, saved_orders, schedule, send, time_of, today, today_ms, wait_until,
  with_flexible_count, with_server,
}

with scenarios

// Waits for that time, and checks every byte of the schedule.
fn expect_schedule(time: Str, holds: [Text], liftoff: Str, in_window: Str = "yes") {
  var expected = "ok 1 time={today(time)} holds={holds.size}"
  for index, hold in holds { expected.add(" hold{index + 1}={hold}") }
  wait_until(today_ms(time))
  flagged = "liftoff={today(liftoff)} in_window={in_window}"
  expect schedule() == "{expected} {flagged} clock=ok"
  expect sample_for(time).contains(flagged)
}

// For a count that has both of its flexible holds ahead.
fn both_holds(first: (Str, Str), second: (Str, Str)) -> List<Text> {
  [listed("T-00:20:00", first.0, first.1), listed("T-00:04:00", second.0, second.1)]
}

// ## What it lists

test "there's no schedule before the count is started, and it takes no argument" {
  with_server(() => {
    expect schedule() == "error 1 not_started"
    expect send("crew", "schedule 1 all") == "error 1 malformed"
    _ = direct("milestone top T-01:00:00")
    expect schedule() == "error 1 not_started"

    _ = direct("start T-01:00:00")
    shown = schedule()
    now = time_of(shown)
    liftoff = instant(now + 3_600_000)
    expect shown == "ok 1 time={instant(now)} holds=0 liftoff={liftoff} in_window=no clock=ok"
    expect send("crew", "schedule 1 all") == "error 1 malformed"
    expect schedule(padded_to: 511) == "error 1 short"
  })
}

test "a schedule gives each hold's count and times, and saves no order" {
  with_flexible_count(none, () => {
    saved = saved_orders()
    wait_until(today_ms("12:05"))
    expect schedule().replace(today("12:00")[..10], "2040-01-08").words().list() == [
      "ok",
      "1",
      "time=2040-01-08T12:05:00.000Z",
      "holds=2",
      "hold1=T-00:20:00.000/2040-01-08T12:40:00.000Z/2040-01-08T12:50:00.000Z",
      "hold2=T-00:04:00.000/2040-01-08T13:06:00.000Z/2040-01-08T13:21:00.000Z",
      "liftoff=2040-01-08T13:25:00.000Z",
      "in_window=yes",
      "clock=ok",
    ]

    expect saved_orders() == saved
  })
}

test "a schedule follows the aim, and is flagged if that takes liftoff out of the window" {
  with_flexible_count("13:30", () => {
    expect_schedule("12:05", both_holds(("12:40", "12:55"), ("13:11", "13:26")), "13:30")
    direct_at("12:06", "aim {today("14:00")}")
    expect_schedule("12:07", both_holds(("12:40", "13:00"), ("13:16", "13:46")), "13:50", "no")
    direct_at("12:08", "aim {today("13:45")}")
    expect_schedule("12:09", both_holds(("12:40", "13:00"), ("13:16", "13:41")), "13:45", "no")
  })
}

test "in a hold with no set end, a schedule is as if the count resumed now" {
  with_flexible_count("13:30", () => {
    direct_at("12:10", "hold")
    expect_schedule("12:20", both_holds(("12:50", "12:55"), ("13:11", "13:26")), "13:30")
    expect_schedule("12:28", both_holds(("12:58", "13:00"), ("13:16", "13:26")), "13:30")
    direct_at("12:29", "resume {today("12:43")}")
    expect_schedule("12:30", both_holds(("13:13", "13:15"), ("13:31", "13:36")), "13:40")
    expect_hold("T-00:20:00", "13:13", "13:15")
    expect_hold("T-00:04:00", "13:31", "13:36")
  })
}

test "a hold leaves the schedule in the millisecond in which the count reaches it" {
  with_flexible_count(none, () => {
    holds = both_holds(("12:40", "12:50"), ("13:06", "13:21"))
    (time, passed) = each(("12:39:59.999", 0), ("12:40", 1), ("13:06", 2), ("13:30", 2))
    expect_schedule(time, holds[passed..], "13:25")
  })
}

test "a schedule follows a changed plan, and is the same after a restart" {
  with_flexible_count(none, () => {
    direct_at("12:05", "plan T-00:30:00 00:03:00")
    _ = direct("cancel T-00:04:00")
    holds = [listed("T-00:30:00", "12:30", "12:33"), listed("T-00:20:00", "12:43", "12:53")]
    expect_schedule("12:06", holds, "13:13", "no")
    restart_after_power_cut()
    expect_schedule("12:07", holds, "13:13", "no")
  })
}

test "after a recycle, the holds after the milestone are ahead again" {
  with_flexible_count(none, () => {
    _ = direct("milestone late T-00:20:00")
    if each(false, true) {
      direct_at("13:00", "recycle late")
      expect_schedule("13:02", [listed("T-00:04:00", "13:18", "13:33")], "13:37")
    } else {
      direct_at("13:00", "recycle top")
      expect_schedule("13:02", both_holds(("13:42", "13:52"), ("14:08", "14:23")), "14:27", "no")
    }
  })
}

// ## Its size

test "a schedule that's larger than its request gets `short`, and is never cut to fit" {
  with_server(() => {
    _ = direct("start T-01:00:00")
    holds = each(7, 100)
    plan_holds(holds)
    whole = schedule(padded_to: protocol.max_request_size)
    expect field(whole, "holds") == "{holds}" and whole.count("=T-") == holds
    expect schedule() == "error 1 short"

    // The reply ends with a newline.
    expect schedule(padded_to: whole.size) == "error 1 short"
    expect schedule(padded_to: whole.size + 1).size == whole.size
  })
}

test "the shortest request has room for five of the longest holds and both warnings" {
  with_server(() => {
    _ = direct("start T-9999:00:00")
    for hour in 9000..9005 { _ = direct("plan T-{hour}:00:00 9999:00:00") }
    tag = "t".repeat(32)
    five = send("crew", "schedule {tag}")
    expect five.count("=T-") == 5 and five.ends_with(" in_window=no clock=ok")
    expect "{five}\n".size == 494

    _ = direct("plan T-9005:00:00 9999:00:00")
    expect send("crew", "schedule {tag}") == "error {tag} short"

    for hour in 9006..9100 { _ = direct("plan T-{hour}:00:00 9999:00:00") }
    shown = run_console("schedule", key: "").stdout
    expect shown.count("=T-") == 100 and shown.ends_with("\nin_window=no\nclock=ok\n")
  })
}
