// The flag on a liftoff that misses every window, and the margins for a hold.
import sim
import server/scenarios { wait }
import ../protocol
import ./helpers {
  act, Actions, direct, field, for_short_count, instant, liftoff_of, reply_to, sample, schedule,
  start_running, today, today_ms, wait_until, with_server,
}

with scenarios

test "a hold that outlasts the window is flagged, with no order given" {
  with_server(() => {
    base = direct("start T-00:01:00")
    _ = direct("windows {instant(base)}/{instant(base + 90_000)}")
    expect sample().contains("in_window=yes can_meet=yes")
    wait(30s)
    expect sample().contains("in_window=no can_meet=no window=none")
  })
}

test "a running count is flagged until it's held for the time that it was given" {
  with_server(() => {
    base = direct("start T-00:01:00") + 1000
    opens = base + 90_000
    _ = direct("windows {instant(opens)}/{instant(opens + 10_000)}")
    _ = direct("resume {instant(base)}")
    wait(5s)
    expect sample().contains("state=running next=liftoff@{instant(base + 60_000)}")
    expect sample().contains("in_window=no can_meet=yes")
    expect sample().contains("hold_min=00:00:30.000 hold_max=00:00:40.000 hold_last=00:00:40.000")

    held_at = direct("hold")
    (length, flag) = each((29_999, "no"), (30_000, "yes"), (40_000, "yes"), (40_001, "no"))
    _ = direct("resume {instant(held_at + length)}")
    expect field(sample(), "in_window") == flag

    wait(2m)
    flown = sample()
    expect field(flown, "count").starts_with("T+")
    expect field(flown, "liftoff") == instant(base + 60_000 + length)
    expect flown.contains("in_window={flag} can_meet={flag} window=none")
  })
}

test "a schedule flags a liftoff that misses every window" {
  sim.set_max_delay(0ms)
  with_server(() => {
    wait_until(today_ms("11:55"))
    _ = direct("start T-01:00:00")
    _ = direct("windows {today("12:00")}/{today("12:30")}")
    _ = direct("resume {today("12:00")}")
    wait_until(today_ms("12:05"))
    expect schedule()
      == "ok 1 time={today("12:05")} holds=0 liftoff={today("13:00")} in_window=no clock=ok"

    _ = direct("windows {today("12:30")}/{today("13:00")}")
    expect field(schedule(), "in_window") == "yes"
    _ = direct("windows {today("12:30")}/{today("12:59:59.999")}")
    expect field(schedule(), "in_window") == "no"
    _ = direct("windows")
    expect field(schedule(), "in_window") == "no"
  })
}

// How long after the projected liftoff a window opens or closes.
type EdgeMs = Int where -500 <= it <= 500

test "every reply that gives a liftoff says whether it's in a window" (
  drawn: Actions,
  edges: (EdgeMs, EdgeMs),
  is_late: Bool,
) {
  with_server(() => {
    start_running()
    for action in for_short_count(drawn) { _ = act(action) }
    if is_late { wait(11m, jumps: 1) }
    projected = liftoff_of(sample())
    (opens, closes) = (projected + min(edges.0, edges.1), projected + max(edges.0, edges.1))
    _ = direct("windows {instant(0)}/{instant(1)} {instant(opens)}/{instant(closes)}")

    for verb in protocol.Verb.all {
      reply = reply_to(verb)
      expect reply.starts_with("ok")
      if not reply.contains("liftoff") { continue }
      flag = if opens <= liftoff_of(reply) <= closes { "yes" } else { "no" }
      expect reply.contains(" liftoff={field(reply, "liftoff")} in_window={flag}")
    }
  })
}
