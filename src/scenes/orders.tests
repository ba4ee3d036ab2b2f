// Who can give an order, and how each is carried out at most once.
import codec
import tasks
import server/scenarios {
  checkpoint, send_sigterm, set_disk_fault, start, udp_connect_to, wait, write_bytes,
}
import ../protocol
import ./helpers {
  attempt, direct, field, instant, next_order, prepare, restart_after_power_cut, sample, send,
  signed, start_running, time_of, with_server,
}

with scenarios

// ## Signatures

test "only an order that's signed with the director's key counts" {
  with_server(() => {
    text = "1 {field(send("director", "status x"), "time")} start T-00:10:00"
    forgeries: List<Text> = [
      "order x",
      "order x {text}",
      "order x {text} 00",
      signed(text, key: "some other long enough key"),
      signed(text).replace("T-00:10", "T-00:01"),
    ]
    for forgery in forgeries { expect send("stranger", forgery) == "error x forbidden" }
    expect sample() == "error x not_started"
    expect send("director", signed("{text} please")) == "error x malformed"
    expect send("director", signed(text)).starts_with("ok x")
  })
}

test "nothing that a stranger is told depends on the key" {
  with_server(() => {
    started = direct("start T-00:10:00")
    text = "2 {instant(started)} resume"
    probes: List<Text> = [
      "order x",
      "order x 00",
      "order x {text}",
      "order x {text} {"00".repeat(32)}",
      signed(text, key: "a stranger's guess at the key"),
      signed("{text} please", key: "a stranger's guess at the key"),
      "at x {instant(started)}",
      "at x {instant(0)}",
      "status x now",
    ]
    first = probes.map(probe => send("stranger", probe))
    send_sigterm()
    start(["DIRECTOR_KEY=another key, which is longer than the first one"])
    expect probes.map(probe => send("stranger", probe)) == first
    expect attempt("resume") == "error x forbidden"
  })
}

test "a key that begins with `hex:` is decoded" {
  with_server(() => {
    bytes = List.filled_by(32, i => u8(i))
    written = "hex:{codec.hex(bytes)}"
    send_sigterm()
    start(["DIRECTOR_KEY={written}"])
    text = "1 {field(send("director", "status x"), "time")} start T-00:10:00"
    expect send("director", signed(text, key: written)) == "error x forbidden"
    expect send("director", signed(text, key: bytes)).starts_with("ok x")
  })
}

// ## Numbers and copies

test "a name of over 64 bytes is malformed, which unlike a refusal uses up no number" {
  with_server(() => {
    _ = direct("milestone {"é".repeat(32)} T-01:00:00")
    for name in ["é".repeat(33), "n".repeat(65)] {
      expect attempt("milestone {name} T-01:00:00") == "error x malformed"
      expect next_order() == 2
    }

    expect attempt("hold") == "error x not_started"
    expect next_order() == 3
  })
}

test "an order that's held up, postdated or misnumbered isn't carried out" {
  with_server(() => {
    now = direct("start T-00:10:00")
    expect send("director", signed("3 {instant(now)} resume")) == "error x out_of_turn"
    expect send("director", signed("1 {instant(now)} resume")) == "error x out_of_turn"
    expect send("director", signed("2 {instant(now + 3000)} resume")) == "error x expired"
    late = prepare("resume")
    wait(5s)
    expect send("director", late) == "error x expired"
    expect field(sample(), "state") == "holding"
  })
}

test "a copy of an order gets the first answer and does nothing, even after a restart" {
  with_server(() => {
    _ = direct("start T-00:10:00")
    hold = prepare("hold")
    answer = send("director", hold)
    _ = direct("resume")
    expect send("stranger", hold) == answer

    restart_after_power_cut()
    wait(1m)
    expect send("stranger", hold) == answer
    expect field(sample(), "state") == "running"
  })
}

test "a copy of an order costs no save" {
  with_server(() => {
    order = prepare("start T-00:10:00")
    answer = send("director", order)
    set_disk_fault(:error, optional: true)
    expect send("stranger", order) == answer
  })
}

test "a late copy of a refused order doesn't end a hold that began since" {
  with_server(() => {
    for command in ["start T-00:10:00", "plan T-00:09:58 00:01:00", "resume"] {
      _ = direct(command)
    }

    resume = prepare("resume")
    expect send("director", resume) == "error x not_holding"
    wait(2s)
    expect send("director", resume) == "error x not_holding"
    expect field(sample(), "state") == "holding"
  })
}

// ## Orders at the same time

test "when two directors give an order at once, one is told that it's out of turn" {
  with_server(() => {
    start_running()
    requests: List<Text> = [prepare("hold"), prepare("recycle top")]
    answers = simulate(only: [], () => tasks.map_index(2, i => send("director {i}", requests[i])))
    expect answers.count(answer => answer == "error x out_of_turn") == 1
    expect answers.count(answer => answer.starts_with("ok")) == 1
    expect (field(sample(), "count") == "T-00:10:00.000") == answers[1].starts_with("ok")
  })
}

test "orders that are sent without waiting are all carried out, and the time stays right" {
  with_server(() => {
    issued = instant(direct("start T-00:10:00"))
    udp_connect_to("director", 8090)
    for number in 2..=200 {
      order = signed("{number} {issued} milestone top T-00:10:00")
      _ = write_bytes("director", order.pad_end(protocol.min_request_size), 0ms)
    }

    status = send("display", "status x")
    expect field(status, "next_order") == "201" and time_of(status) <= checkpoint().at
  })
}
