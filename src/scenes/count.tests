// The count, through holds and returns to a milestone.
import sim
import server/scenarios { kill, power_loss, start, wait }
import ../notation
import ./helpers {
  attempt, direct, direct_at, expect_unchanged, field, instant, liftoff_of, sample, sample_for,
  schedule, start_running, time_of, today, today_ms, wait_until, with_server,
}

with scenarios

test "a launch with a planned hold, a surprise hold and a return to a milestone" {
  with_server(() => {
    base = direct("start T-00:10:00") + 60_000
    _ = direct("milestone terminal T-00:05:00")
    _ = direct("plan T-00:04:00 00:02:00")
    _ = direct("windows {instant(base + 720_000)}/{instant(base + 1_500_000)}")
    _ = direct("resume {instant(base)}")
    expect field(sample(), "next") == "resume@{instant(base)}"

    wait(8m)
    planned = sample()
    expect field(planned, "count") == "T-00:04:00.000" and field(planned, "state") == "holding"
    expect field(planned, "liftoff") == instant(base + 720_000)
    expect field(planned, "in_window") == "yes"

    wait(2m)
    held_at = direct("hold")
    wait(1m)
    held = sample()
    expect field(held, "count") == notation.format_count(held_at - base - 720_000)
    expect field(held, "hold_max") == notation.format_length(780_000 - (time_of(held) - held_at))

    _ = direct("recycle terminal")
    expect field(sample(), "count") == "T-00:05:00.000"
    resumed_at = direct("resume")
    expect field(sample(), "liftoff") == instant(resumed_at + 420_000)

    wait(7m)
    expect field(sample(), "count").starts_with("T+00:00:00")
    expect attempt("hold") == "error x lifted_off"
  })
}

test "a planned hold can be canceled, but no hold can end in the past" {
  with_server(() => {
    base = direct("start T-00:10:00")
    _ = direct("plan T-00:04:00 00:02:00")
    expect attempt("resume {instant(base)}") == "error x in_the_past"
    resumed_at = direct("resume")
    expect field(sample(), "next") == "hold@{instant(resumed_at + 360_000)}"
    _ = direct("cancel T-00:04:00")
    expect field(sample(), "next") == "liftoff@{instant(resumed_at + 600_000)}"
    expect attempt("cancel T-00:04:00") == "error x no_such_hold"
  })
}

test "the count runs on while the server is down" {
  with_server(() => {
    start_running()
    before = sample()
    power_loss()
    wait(1m)
    start([])
    expect field(sample(), "liftoff") == field(before, "liftoff")
    expect_unchanged(before)
  })
}

test "a milestone that's named again moves, outlasts a kill, and has to be spelled exactly" {
  with_server(() => {
    for command in ["start T-00:10:00", "milestone top T-00:20:00", "milestone top T-00:30:00"] {
      _ = direct(command)
    }

    kill()
    start([])
    expect attempt("recycle Top") == "error x no_such_milestone"
    _ = direct("recycle top")
    expect sample().contains("count=T-00:30:00.000 state=holding next=none")
    expect attempt("recycle top") == "error x not_earlier"
  })
}

test "a later `resume` or `hold` takes the place of a hold's set end" {
  sim.set_max_delay(0ms)
  with_server(() => {
    direct_at("12:00", "start T-00:10:00")
    for time in ["12:30", "12:20"] { _ = direct("resume {today(time)}") }
    expect sample().contains("next=resume@{today("12:20")} liftoff={today("12:30")}")
    _ = direct("hold")
    expect sample().contains("count=T-00:10:00.000 state=holding next=none")
  })
}

test "after a misfire, only a recycle brings the count back, and the past keeps its liftoff" {
  sim.set_max_delay(0ms)
  with_server(() => {
    wait_until(today_ms("11:55"))
    _ = direct("milestone top T-00:10:00")
    _ = direct("start T-00:01:00")
    _ = direct("windows {today("12:00")}/{today("12:02")}")
    _ = direct("resume {today("12:00")}")
    wait_until(today_ms("12:01:30"))
    expect schedule().contains("holds=0 liftoff={today("12:01")} in_window=yes")
    expect attempt("plan T-00:04:00 00:02:00") == "error x already_passed"
    expect attempt("resume") == "error x not_holding"

    _ = direct("recycle top")
    recycled = schedule()
    expect liftoff_of(recycled) == time_of(recycled) + 600_000
    expect field(recycled, "in_window") == "no"
    misfire = sample_for("12:01")
    expect field(misfire, "count") == "T+00:00:00.000" and field(misfire, "in_window") == "yes"
  })
}
