// These tests run the real main on a simulated network, disk and clock.
import server/scenarios {
  becomes_true, checkpoint, kill, move_clock, power_loss, send_sigterm, set_disk_fault, start,
  udp_connect_to, write_bytes,
}
import ./notation
import ./protocol

with scenarios

fn with_server(scene: fn()) {
  scenarios.run(main, settings: ["--listen", "127.0.0.1:8090"], scene)
}

// Returns the reply, which is empty if there wasn't one.
fn send_unpadded(client: Str, datagram: [u8]) -> Text {
  udp_connect_to(client, 8090)
  write_bytes(client, datagram, 5s).bytes().utf8_lossy().trim_end()
}

fn send(client: Str, request: Str) -> Text {
  send_unpadded(client, request.pad_end(protocol.min_request_size))
}

test "there's no sample before the count is started" {
  with_server(() => {
    expect send("display", "sample a") == "error a not_started"
    expect send("display", "sample b now") == "error b malformed"
  })
}

test "a request that isn't padded gets an error, but only if that's no larger" {
  with_server(() => {
    expect send_unpadded("display", "sample a".pad_end(511)) == "error a short"
    expect send_unpadded("display", "sample a".pad_end(14)) == "error a short"
    expect send_unpadded("display", "sample a".pad_end(13)) == ""
  })
}

test "a datagram that isn't a request gets no reply" {
  with_server(() => {
    for text in ["", "sample", "error a short", "ok a count=T+00:00:00.000", "sample é"] {
      expect send("stranger", text) == ""
    }

    expect send("stranger", "sample {"a".repeat(33)}") == ""
    expect send_unpadded("stranger", [0xff, 0, 1]) == ""
  })
}

test "SIGTERM stops the server at once" {
  with_server(() => {
    since = checkpoint()
    send_sigterm()
    expect since.exit_codes() == [0] and checkpoint().at - since.at < 1000
  })
}

// ## The clock

fn field(reply: Str, name: Str) -> Text {
  reply.words().filter_map(word => word.strip_prefix("{name}=")).first()
    else panic("{reply} has no {name}")
}

fn time_of(reply: Str) -> Int {
  notation.parse_instant(field(reply, "time")) else panic("{reply} has a bad time")
}

test "when the machine's clock is reset, the server's runs on and is flagged" {
  with_server(() => {
    before = send("display", "status a")
    expect field(before, "clock") == "ok"
    move_clock(each(-1h, 1h))
    after = send("display", "status b")
    expect field(after, "clock") == "off"
    expect 0 <= time_of(after) - time_of(before) <= 200
  })
}

test "time doesn't go back in a restart, even if the machine's clock does" {
  with_server(() => {
    _ = send("display", "status a")
    before = send("display", "status b")
    power_loss()
    move_clock(-1h)
    start([])
    after = send("display", "status c")
    expect time_of(after) > time_of(before) and field(after, "clock") == "off"
  })
}

test "a quick restart doesn't set the clock ahead" {
  with_server(() => {
    _ = send("display", "status a")
    kill()
    start([])
    expect time_of(send("display", "status b")) <= checkpoint().at
  })
}

test "no time is told while the disk fails" {
  with_server(() => {
    set_disk_fault(:error)
    expect send("display", "status a") == "error a unavailable"
    set_disk_fault(:ok)
    expect becomes_true(1m, () => send("display", "status b").starts_with("ok b"))
  })
}
