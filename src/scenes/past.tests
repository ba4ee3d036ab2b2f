// A past instant keeps the sample that displays were told, whatever happens later.
import tasks
import server/scenarios { checkpoint, set_disk_fault }
import ./helpers {
  act, Actions, direct, expect_unchanged, field, for_short_count, look_up, prepare,
  restart_after_power_cut, sample, send, start_running, time_of, with_server,
}

with scenarios

test "there's no count before the start, and none is promised for the future" {
  with_server(() => {
    started = direct("start T-00:10:00")
    expect look_up(started - 1) == "error x not_started"
    expect field(look_up(started), "count") == "T-00:10:00.000"
    expect look_up(started + 5000) == "error x future"
    expect send("historian", "at x yesterday") == "error x malformed"
  })
}

test "the present instant can be looked up, but not the next" {
  with_server(() => {
    start_running()
    expect look_up(checkpoint().at).starts_with("ok x")
    expect look_up(checkpoint().at + 1) == "error x future"
  })
}

test "whatever happens later, the past stays as it was told" (drawn: Actions) {
  with_server(() => {
    start_running()
    var told = List<Text>()
    for action in for_short_count(drawn) {
      told.push(sample())
      _ = act(action)
    }

    for each_sample in told { expect_unchanged(each_sample) }
  })
}

// ## While an order is being saved

// Asks for a few samples, and returns those that came. A reply may be late, so any reply will do.
fn watch(display: Str, times: Int) -> List<Text> {
  List.filled_by(times, _ => send(display, "sample x")).filter(reply => reply.starts_with("ok"))
}

// Sends an order while two displays watch. Returns its answer, and what they were told.
fn order_while_watched(order: Str) -> (Text, List<Text>) {
  tasks.all(
    () => send("racing director", order),
    () => tasks.map(["left", "right"], display => watch(display, 3)).flat_map(told => told),
  )
}

test "displays that ask while a hold is being saved aren't told that the count ran on" {
  with_server(() => {
    start_running()
    hold = prepare("hold")
    set_disk_fault(:slow(400ms))
    (answer, told) = simulate(only: [], () => order_while_watched(hold))
    expect answer.starts_with("ok") and told.size == 6
    for each_sample in told { expect_unchanged(each_sample) }
  })
}

test "a crew that asks while a hold is being saved is shown the liftoff that the past keeps" {
  with_server(() => {
    start_running()
    _ = direct("plan T-00:04:00 00:02:00")
    hold = prepare("hold")
    set_disk_fault(:slow(400ms))
    (answer, shown) = simulate(
      only: [],
      () => tasks.all(
        () => send("racing director", hold),
        () => List.filled_by(3, _ => send("crew", "schedule 1")),
      ),
    )

    expect answer.starts_with("ok")
    for reply in shown {
      expect field(reply, "liftoff") == field(look_up(time_of(reply)), "liftoff")
    }
  })
}

// This runs many times, with a crash, a power loss or a bad disk at each write in turn.
test "whatever fails, a confirmed hold is kept, and no display is contradicted" {
  with_server(() => {
    start_running()
    hold = prepare("hold")
    (answer, told) = simulate(() => order_while_watched(hold))

    latest = sample()
    restart_after_power_cut()
    for each_sample in told + [latest] { expect_unchanged(each_sample) }
    if answer.starts_with("ok") { expect field(latest, "state") == "holding" }
    expect field(sample(), "state") == field(latest, "state")
  })
}
