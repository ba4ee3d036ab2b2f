// What gets through when the disk fails, fills up or is slow.
import tasks
import server/scenarios {
  becomes_true, checkpoint, kill, power_loss, set_disk_fault, start, udp_connect_to, wait,
  write_bytes,
}
import ../notation
import ../protocol
import ./helpers {
  act, Action, Actions, attempt, direct, expect_unchanged, field, fill_disk, instant, plan_holds,
  prepare, restart_after_power_cut, run_console, sample, saved_orders, schedule, send,
  start_running, time_of, WindowCount, windows_command, with_server,
}

with scenarios

// ## A disk that fails

test "no time is told while the disk fails" {
  with_server(() => {
    set_disk_fault(:error)
    expect send("display", "status a") == "error a unavailable"
    set_disk_fault(:ok)
    expect becomes_true(1m, () => send("display", "status b").starts_with("ok b"))
  })
}

test "no schedule is shown while the disk fails" {
  with_server(() => {
    start_running()
    wait(2s)
    set_disk_fault(:error)
    expect schedule() == "error 1 unavailable"
  })
}

test "an order that can't be saved isn't confirmed, and can be sent again" {
  with_server(() => {
    start_running()
    hold = prepare("hold")
    set_disk_fault(:full)
    expect send("director", hold) == "error x unavailable"
    expect sample() == "error x unavailable"

    set_disk_fault(:ok)
    running = sample()
    expect field(running, "state") == "running"
    expect send("director", hold).starts_with("ok")
    expect field(sample(), "state") == "holding"
    expect_unchanged(running)
  })
}

// ## A full disk

test "samples and a hold go on when the disk fills up, by using the store's spare room" {
  with_server(() => {
    start_running()
    windows = List.filled_by(50, i => "{instant(i)}/{instant(i)}").join(" ")
    _ = direct("windows {windows}")
    fill_disk()
    wait(2s)
    expect field(sample(), "state") == "running"
    _ = direct("hold")

    restart_after_power_cut()
    expect field(sample(), "state") == "holding"
  })
}

test "with a large plan and a full disk, the director can hold, resume and recycle" {
  with_server(() => {
    for command in ["start T-01:00:00", "milestone top T-01:00:00"] { _ = direct(command) }
    plan_holds(100)
    _ = direct(windows_command(160))
    resumed_at = direct("resume")
    fill_disk()
    wait(2s)
    before = sample()
    held_at = direct("hold")

    restart_after_power_cut()
    held = sample()
    expect field(held, "state") == "holding"
    expect field(held, "count") == notation.format_count(held_at - resumed_at - 3_600_000)
    expect field(held, "liftoff") == instant(time_of(held) + 9_600_000 - (held_at - resumed_at))
    expect field(held, "window") == field(before, "window")
    expect field(schedule(padded_to: protocol.max_request_size), "holds") == "100"
    expect_unchanged(before)

    _ = direct("resume")
    wait(2s)
    _ = direct("recycle top")
    recycled = sample()
    expect recycled.contains("count=T-01:00:00.000 state=holding")
    expect field(recycled, "liftoff") == instant(time_of(recycled) + 9_600_000)
  })
}

test "with the largest flexible plan and a full disk, the director can aim and resume for it" {
  with_server(() => {
    _ = direct("start T-01:00:00")
    plan_holds(100, is_flexible: true)
    _ = direct(windows_command(192))
    fill_disk()
    aim = direct("aim none") + 10_000_000
    _ = direct("aim {instant(aim)}")
    _ = direct("resume aim")
    aimed = sample()

    restart_after_power_cut()
    expect sample().contains("next=resume@{instant(aim - 9_600_000)} liftoff={instant(aim)}")
    _ = direct("aim none")
    expect not sample().contains("aim=")
    expect_unchanged(aimed)
  })
}

type HoldCount = Int where 0 <= it <= 100

// Takes up to six actions that suit a count with the holds of `plan_holds`.
fn for_large_plan(drawn: Actions) -> List<Action> {
  suited = drawn.filter(action => match action {
    :hold | :resume | :resume_later | :resume_for_aim | :recycle | :aim_far | :drop_aim => true
    :plan_last | :cancel_last | :windows(_) | :crash => true
    else => false
  })

  copy suited.first_items(6)
}

test "whatever the plan and the other orders, the director can stop the count on a full disk" (
  holds: HoldCount,
  is_flexible: Bool,
  windows: WindowCount,
  drawn: Actions,
) {
  with_server(() => {
    name = "n".repeat(64)
    for command in ["start T-01:00:00", "milestone {name} T-02:00:00"] { _ = direct(command) }
    _ = direct(windows_command(windows))
    plan_holds(holds, is_flexible)
    _ = direct("resume")
    fill_disk()

    var told = List<Text>()
    for action in for_large_plan(drawn) + [Action.hold] {
      wait(2s)
      told.push(sample())
      saved = saved_orders()
      if act(action, milestone: name) == "error x unavailable" {
        expect action is :plan_last | :cancel_last | :windows(_)
        expect saved_orders() == saved
      }
    }

    held = sample()
    restart_after_power_cut()
    expect sample().contains("count={field(held, "count")} state=holding next=none")
    for each_sample in told + [held] { expect_unchanged(each_sample) }
  })
}

// The store can't save after this restart until it has room to copy its history. See NOTES.md.
test "a hold outlasts a power cut on a full disk, even if the history is over the spare room" {
  with_server(() => {
    _ = direct("start T-01:00:00")
    for _ in 0..300 { _ = direct(windows_command(192)) }
    _ = direct("resume")
    fill_disk()
    _ = direct("hold")
    held = sample()

    restart_after_power_cut()
    scenarios.main_host().edit_disk(disk => { disk.free_bytes = 1_000_000_000 })
    expect becomes_true(1m, () => sample().starts_with("ok"))
    expect sample().contains("count={field(held, "count")} state=holding")
    expect_unchanged(held)
  })
}

// ## A slow disk

// Runs the scene while displays ask once a second for 15 s, whether or not they've been answered.
fn while_polled<T: Owned>(displays: Size, scene: concurrent fn() -> T) -> T {
  udp_connect_to("wall", 8090)
  (outcome, _) = tasks.all(scene, () => {
    for _ in 0..15 {
      wait(1s)
      for _ in 0..displays {
        _ = write_bytes("wall", "sample x".pad_end(protocol.min_request_size), 0ms)
      }
    }
  })

  outcome
}

test "the director can call a hold when each save takes over a second" {
  with_server(() => {
    start_running()
    set_disk_fault(:slow(1100ms))
    held = while_polled(10, () => {
      wait(3s)
      run_console("hold")
    })

    expect held.exit_code == 0 and field(sample(), "state") == "holding"
  })
}

// The console waits four seconds for an answer, which may take two saves.
type SaveMs = Int where 0 <= it <= 1800
type Displays = Int where 0 <= it <= 10
type PauseMs = Int where 0 <= it <= 4000

test "however many displays ask, a request only waits for two saves, and a hold gets through" (
  save_ms: SaveMs,
  displays: Displays,
  pause_ms: PauseMs,
) {
  with_server(() => {
    start_running()
    set_disk_fault(:slow(Duration.from_ms(save_ms)))
    while_polled(displays, () => {
      wait(Duration.from_ms(pause_ms))
      asked_at = checkpoint().at
      expect sample().starts_with("ok")
      expect checkpoint().at - asked_at <= 2 * save_ms + 200
      expect run_console("hold").exit_code == 0
    })

    expect field(sample(), "state") == "holding"
  })
}

test "a restart after a slow save waits at most five seconds, and doesn't set the clock ahead" {
  with_server(() => {
    start_running()
    set_disk_fault(:slow(each(2s, 1m)))
    _ = attempt("hold")
    set_disk_fault(:ok)
    wait(1m)
    before = sample()
    power_loss()
    restarted_at = checkpoint().at
    start([])
    expect time_of(before) < time_of(sample()) <= checkpoint().at <= restarted_at + 5300
    expect_unchanged(before)
  })
}

// The slow save makes the next reservation a long one, which already covers the saves after it.
test "a hold whose save fails just after a slow spell doesn't contradict a display" {
  with_server(() => {
    start_running()
    set_disk_fault(:slow(2s))
    _ = direct("milestone top T-00:10:00")
    set_disk_fault(:ok)
    _ = direct("milestone top T-00:10:00")
    hold = prepare("hold")
    set_disk_fault(:error)
    expect send("director", hold) == "error x unavailable"
    expect sample() == "error x unavailable"

    set_disk_fault(:ok)
    latest = sample()
    kill()
    start([])
    expect_unchanged(latest)
  })
}
