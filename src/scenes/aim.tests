// Flexible holds, and a count that's flown to an aim.
import server/scenarios { power_loss, start }
import ./helpers {
  attempt, direct, direct_at, expect_hold, field, order_at, sample, sample_for, today, today_ms,
  wait_until, with_flexible_count,
}

with scenarios

test "with no aim, or one that was dropped, flexible holds last their usual lengths" {
  is_dropped = each(false, true)
  with_flexible_count(if is_dropped { "13:30" } else { none }, () => {
    if is_dropped { _ = direct("aim none") }
    noon = sample_for("12:00")
    expect field(noon, "liftoff") == today("13:25")
    expect noon.ends_with("hold_max=00:15:00.000 hold_last=00:15:00.000")
    expect_hold("T-00:20:00", "12:40", "12:50")
    expect_hold("T-00:04:00", "13:06", "13:21")
  })
}

test "the earlier hold stretches to meet an aim" {
  with_flexible_count("13:30", () => {
    noon = sample_for("12:00")
    expect field(noon, "liftoff") == today("13:30")
    expect noon.contains("hold_min=00:00:00.000 hold_max=00:33:00.000")
    expect sample()
      .contains("hold_last=00:33:00.000 aim={today("13:30")} slack=00:23:00.000 clock=")
    expect field(noon, "slack") == "00:23:00.000"
    expect_hold("T-00:20:00", "12:40", "12:55")
    expect_hold("T-00:04:00", "13:11", "13:26")
    expect field(sample_for("13:30"), "count") == "T+00:00:00.000"
    expect sample_for("13:30").ends_with("aim={today("13:30")} slack=none")
  })
}

test "later holds shrink to absorb a surprise hold" {
  with_flexible_count("13:30", () => {
    direct_at("12:10", "hold")
    held = sample_for("12:20")
    expect field(held, "count") == "T-00:50:00.000" and field(held, "liftoff") == today("13:30")
    expect field(held, "slack") == "00:13:00.000" and field(held, "hold_max") == "00:23:00.000"
    _ = direct("resume {today("12:28")}")
    expect_hold("T-00:20:00", "12:58", "13:00")
    expect_hold("T-00:04:00", "13:16", "13:26")
  })
}

test "a hold that outlasts its slack misses the aim, and meets the window up to `hold_max`" {
  with_flexible_count("13:30", () => {
    direct_at("12:10", "hold")
    (end, liftoff, flag) = each(("12:43", "13:40", "yes"), ("12:43:00.001", "13:40:00.001", "no"))
    direct_at("12:20", "resume {today(end)}")
    expect sample().contains("liftoff={today(liftoff)} in_window={flag}")
    expect field(sample_for("12:34"), "slack") == "none"
    expect sample_for(liftoff).contains("count=T+00:00:00.000")
    expect field(sample(), "in_window") == flag
  })
}

test "an aim that's out of reach is accepted, and the holds get as near as they can" {
  with_flexible_count("14:00", () => {
    noon = sample_for("12:00")
    expect noon.contains("liftoff={today("13:50")} in_window=no can_meet=no")
    expect field(noon, "slack") == "00:53:00.000"
  })
}

test "a window at an aim that's out of reach can be met by a hold" {
  with_flexible_count("14:00", () => {
    _ = direct("windows {today("14:00")}/{today("14:00")}")
    noon = sample_for("12:00")
    expect noon.contains("liftoff={today("13:50")} in_window=no can_meet=yes")
    expect noon.contains("hold_min=00:10:00.000 hold_max=00:53:00.000 hold_last=00:53:00.000")
  })
}

test "a new aim leaves the hold that's under way alone, until it's resumed for the aim" {
  with_flexible_count("13:30", () => {
    direct_at("13:15", "aim {today("13:38")}")
    expect sample().contains("next=resume@{today("13:26")} liftoff={today("13:30")}")
    _ = direct("resume aim")
    expect sample().contains("next=resume@{today("13:34")} liftoff={today("13:38")}")
    _ = direct("aim {today("13:18")}")
    expect attempt("resume aim") == "error x out_of_reach"
    expect field(sample(), "next") == "resume@{today("13:34")}"
    expect field(sample_for("13:34"), "state") == "running"
  })
}

test "resuming for the aim leaves the later holds their usual lengths" {
  with_flexible_count("13:30", () => {
    direct_at("12:10", "hold")
    direct_at("12:12", "resume aim")
    expect field(sample(), "next") == "resume@{today("12:15")}"
    expect_hold("T-00:20:00", "12:45", "12:55")
  })
}

test "if it's too late for that, the count resumes at once and they shrink" {
  with_flexible_count("13:30", () => {
    direct_at("12:10", "hold")
    direct_at("12:20", "resume aim")
    expect sample_for("12:20").contains("count=T-00:50:00.000 state=running")
    expect_hold("T-00:20:00", "12:50", "12:55")
    expect_hold("T-00:04:00", "13:11", "13:26")
  })
}

test "holds flex while the server is down, and a recycle drops the aim but not from the past" {
  with_flexible_count("13:30", () => {
    _ = sample_for("12:35")
    power_loss()
    wait_until(today_ms("12:58"))
    start([])
    expect field(sample_for("12:58"), "count") == "T-00:17:00.000"
    held = sample_for("12:45")
    expect held.contains("state=holding next=resume@{today("12:55")}")

    direct_at("13:00", "recycle top")
    recycled = sample_for("13:00")
    expect field(recycled, "liftoff") == today("14:25") and recycled.ends_with("hold_last=none")
    expect attempt("resume aim") == "error x no_aim"
    expect sample_for("12:45") == held
    expect held.ends_with("aim={today("13:30")} slack=00:20:00.000")
  })
}

test "bad limits and aims are refused" {
  with_flexible_count(none, () => {
    malformed = ["plan T-00:10:00 00:05:00 00:06:00 00:10:00", "plan T-00:10:00 00:05:00 00:01:00"]
    for command in malformed { expect attempt(command) == "error x malformed" }

    expect attempt("aim") == "error x malformed"
    expect order_at("12:05", "aim {today("12:04")}") == "error x in_the_past"
    expect attempt("resume aim") == "error x not_holding"
    expect order_at("13:26", "aim {today("14:00")}") == "error x lifted_off"
    expect attempt("aim {today("12:04")}") == "error x lifted_off"
    expect attempt("aim none") == "error x lifted_off"
  })
}
