// The count, through holds and returns to a milestone.
import server/scenarios { power_loss, start, wait }
import ../notation
import ./helpers {
  attempt, direct, expect_unchanged, field, instant, sample, start_running, time_of, with_server,
}

with scenarios

test "a launch with a planned hold, a surprise hold and a return to a milestone" {
  with_server(() => {
    base = direct("start T-00:10:00") + 60_000
    _ = direct("milestone terminal T-00:05:00")
    _ = direct("plan T-00:04:00 00:02:00")
    _ = direct("windows {instant(base + 720_000)}/{instant(base + 1_500_000)}")
    _ = direct("resume {instant(base)}")
    expect field(sample(), "next") == "resume@{instant(base)}"

    wait(8m)
    planned = sample()
    expect field(planned, "count") == "T-00:04:00.000" and field(planned, "state") == "holding"
    expect field(planned, "liftoff") == instant(base + 720_000)
    expect field(planned, "in_window") == "yes"

    wait(2m)
    held_at = direct("hold")
    wait(1m)
    held = sample()
    expect field(held, "count") == notation.format_count(held_at - base - 720_000)
    expect field(held, "hold_max") == notation.format_length(780_000 - (time_of(held) - held_at))

    _ = direct("recycle terminal")
    expect field(sample(), "count") == "T-00:05:00.000"
    resumed_at = direct("resume")
    expect field(sample(), "liftoff") == instant(resumed_at + 420_000)

    wait(7m)
    expect field(sample(), "count").starts_with("T+00:00:00")
    expect attempt("hold") == "error x lifted_off"
  })
}

test "a planned hold can be canceled, but no hold can end in the past" {
  with_server(() => {
    base = direct("start T-00:10:00")
    _ = direct("plan T-00:04:00 00:02:00")
    expect attempt("resume {instant(base)}") == "error x in_the_past"
    resumed_at = direct("resume")
    expect field(sample(), "next") == "hold@{instant(resumed_at + 360_000)}"
    _ = direct("cancel T-00:04:00")
    expect field(sample(), "next") == "liftoff@{instant(resumed_at + 600_000)}"
    expect attempt("cancel T-00:04:00") == "error x no_such_hold"
  })
}

test "the count runs on while the server is down" {
  with_server(() => {
    start_running()
    before = sample()
    power_loss()
    wait(1m)
    start([])
    expect field(sample(), "liftoff") == field(before, "liftoff")
    expect_unchanged(before)
  })
}
