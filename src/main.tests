// These tests run the real main on a simulated network, disk and clock.
import codec
import sha256
import server/scenarios {
  becomes_true, checkpoint, kill, move_clock, power_loss, run_command, send_sigterm, set_disk_fault,
  start, udp_connect_to, wait, write_bytes,
}
import ./notation
import ./protocol

with scenarios

const director_key = "a key for the tests alone"

fn with_server(scene: fn()) {
  scenarios.run(
    main,
    settings: ["--listen", "127.0.0.1:8090", "DIRECTOR_KEY={director_key}"],
    scene,
  )
}

// Returns the reply, which is empty if there wasn't one.
fn send_unpadded(client: Str, datagram: [u8]) -> Text {
  udp_connect_to(client, 8090)
  write_bytes(client, datagram, 5s).bytes().utf8_lossy().trim_end()
}

fn send(client: Str, request: Str) -> Text {
  send_unpadded(client, request.pad_end(protocol.min_request_size))
}

test "there's no sample before the count is started" {
  with_server(() => {
    expect send("display", "sample a") == "error a not_started"
    expect send("display", "sample b now") == "error b malformed"
  })
}

test "a request that isn't padded gets an error, but only if that's no larger" {
  with_server(() => {
    expect send_unpadded("display", "sample a".pad_end(511)) == "error a short"
    expect send_unpadded("display", "sample a".pad_end(14)) == "error a short"
    expect send_unpadded("display", "sample a".pad_end(13)) == ""
  })
}

test "a datagram that isn't a request gets no reply" {
  with_server(() => {
    for text in ["", "sample", "error a short", "ok a count=T+00:00:00.000", "sample é"] {
      expect send("stranger", text) == ""
    }

    expect send("stranger", "sample {"a".repeat(33)}") == ""
    expect send_unpadded("stranger", [0xff, 0, 1]) == ""
  })
}

test "SIGTERM stops the server at once" {
  with_server(() => {
    since = checkpoint()
    send_sigterm()
    expect since.exit_codes() == [0] and checkpoint().at - since.at < 1000
  })
}

// ## The clock

fn field(reply: Str, name: Str) -> Text {
  reply.words().filter_map(word => word.strip_prefix("{name}=")).first()
    else panic("{reply} has no {name}")
}

fn time_of(reply: Str) -> Int {
  notation.parse_instant(field(reply, "time")) else panic("{reply} has a bad time")
}

test "when the machine's clock is reset, the server's runs on and is flagged" {
  with_server(() => {
    before = send("display", "status a")
    expect field(before, "clock") == "ok"
    move_clock(each(-1h, 1h))
    after = send("display", "status b")
    expect field(after, "clock") == "off"
    expect 0 <= time_of(after) - time_of(before) <= 200
  })
}

test "time doesn't go back in a restart, even if the machine's clock does" {
  with_server(() => {
    _ = send("display", "status a")
    before = send("display", "status b")
    power_loss()
    move_clock(-1h)
    start([])
    after = send("display", "status c")
    expect time_of(after) > time_of(before) and field(after, "clock") == "off"
  })
}

test "a quick restart doesn't set the clock ahead" {
  with_server(() => {
    _ = send("display", "status a")
    kill()
    start([])
    expect time_of(send("display", "status b")) <= checkpoint().at
  })
}

test "no time is told while the disk fails" {
  with_server(() => {
    set_disk_fault(:error)
    expect send("display", "status a") == "error a unavailable"
    set_disk_fault(:ok)
    expect becomes_true(1m, () => send("display", "status b").starts_with("ok b"))
  })
}

// ## Orders

fn signed(text: Str, key: Str = director_key) -> Text {
  "order x {text} {codec.hex(sha256.hmac_bytes(key, text))}"
}

// Returns a request that carries the command as the next order.
fn prepare(command: Str) -> Text {
  status = send("director", "status x")
  signed("{field(status, "next_order")} {field(status, "time")} {command}")
}

// Returns the instant at which the command took effect.
fn direct(command: Str) -> Int { time_of(send("director", prepare(command))) }

fn sample() -> Text { send("display", "sample x") }

fn instant(ms: Int) -> Text { notation.format_instant(ms) }

test "a launch with a planned hold, a surprise hold and a return to a milestone" {
  with_server(() => {
    base = direct("start T-00:10:00") + 60_000
    _ = direct("milestone terminal T-00:05:00")
    _ = direct("plan T-00:04:00 00:02:00")
    _ = direct("windows {instant(base + 720_000)}/{instant(base + 1_500_000)}")
    _ = direct("resume {instant(base)}")
    expect field(sample(), "next") == "resume@{instant(base)}"

    wait(8m)
    planned = sample()
    expect field(planned, "count") == "T-00:04:00.000" and field(planned, "state") == "holding"
    expect field(planned, "liftoff") == instant(base + 720_000)
    expect field(planned, "in_window") == "yes"

    wait(2m)
    held_at = direct("hold")
    wait(1m)
    held = sample()
    expect field(held, "count") == notation.format_count(held_at - base - 720_000)
    expect field(held, "hold_max") == notation.format_length(780_000 - (time_of(held) - held_at))

    _ = direct("recycle terminal")
    expect field(sample(), "count") == "T-00:05:00.000"
    resumed_at = direct("resume")
    expect field(sample(), "liftoff") == instant(resumed_at + 420_000)

    wait(7m)
    expect field(sample(), "count").starts_with("T+00:00:00")
    expect send("director", prepare("hold")) == "error x lifted_off"
  })
}

test "a hold that outlasts the window is flagged, with no order given" {
  with_server(() => {
    base = direct("start T-00:01:00")
    _ = direct("windows {instant(base)}/{instant(base + 90_000)}")
    expect sample().contains("in_window=yes can_meet=yes")
    wait(30s)
    expect sample().contains("in_window=no can_meet=no window=none")
  })
}

test "only an order that's signed with the director's key counts" {
  with_server(() => {
    text = "1 {field(send("director", "status x"), "time")} start T-00:10:00"
    forgeries: List<Text> = [
      "order x",
      "order x {text}",
      "order x {text} 00",
      signed(text, key: "some other long enough key"),
      signed(text).replace("T-00:10", "T-00:01"),
    ]
    for forgery in forgeries { expect send("stranger", forgery) == "error x forbidden" }
    expect sample() == "error x not_started"
    expect send("director", signed("{text} please")) == "error x malformed"
    expect send("director", signed(text)).starts_with("ok x")
  })
}

test "a copy of an order gets the first answer and does nothing, even after a restart" {
  with_server(() => {
    _ = direct("start T-00:10:00")
    hold = prepare("hold")
    answer = send("director", hold)
    _ = direct("resume")
    expect send("stranger", hold) == answer

    power_loss()
    start([])
    wait(1m)
    expect send("stranger", hold) == answer
    expect field(sample(), "state") == "running"
  })
}

test "a late copy of a refused order doesn't end a hold that began since" {
  with_server(() => {
    for command in ["start T-00:10:00", "plan T-00:09:58 00:01:00", "resume"] {
      _ = direct(command)
    }

    resume = prepare("resume")
    expect send("director", resume) == "error x not_holding"
    wait(2s)
    expect send("director", resume) == "error x not_holding"
    expect field(sample(), "state") == "holding"
  })
}

test "an order that's held up, postdated or misnumbered isn't carried out" {
  with_server(() => {
    now = direct("start T-00:10:00")
    expect send("director", signed("3 {instant(now)} resume")) == "error x out_of_turn"
    expect send("director", signed("1 {instant(now)} resume")) == "error x out_of_turn"
    expect send("director", signed("2 {instant(now + 3000)} resume")) == "error x expired"
    late = prepare("resume")
    wait(5s)
    expect send("director", late) == "error x expired"
    expect field(sample(), "state") == "holding"
  })
}

test "the server won't start without a good key" {
  scenarios.run(main, autostart: false, settings: [each("OTHER=1", "DIRECTOR_KEY=short")], () => {
    expect run_command("--listen 127.0.0.1:8090").exit_code == 2
  })
}
