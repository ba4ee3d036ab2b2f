// These tests run the real main on a simulated network, disk and clock.
import server/scenarios { checkpoint, send_sigterm, udp_connect_to, write_bytes }
import ./protocol

with scenarios

fn with_server(scene: fn()) {
  scenarios.run(main, settings: ["--listen", "127.0.0.1:8090"], scene)
}

// Returns the reply, which is empty if there wasn't one.
fn send_unpadded(client: Str, datagram: [u8]) -> Text {
  udp_connect_to(client, 8090)
  write_bytes(client, datagram, 5s).bytes().utf8_lossy().trim_end()
}

fn send(client: Str, request: Str) -> Text {
  send_unpadded(client, request.pad_end(protocol.min_request_size))
}

test "there's no sample before the count is started" {
  with_server(() => {
    expect send("display", "sample a") == "error a not_started"
    expect send("display", "sample b now") == "error b malformed"
  })
}

test "a request that isn't padded gets an error, but only if that's no larger" {
  with_server(() => {
    expect send_unpadded("display", "sample a".pad_end(511)) == "error a short"
    expect send_unpadded("display", "sample a".pad_end(14)) == "error a short"
    expect send_unpadded("display", "sample a".pad_end(13)) == ""
  })
}

test "a datagram that isn't a request gets no reply" {
  with_server(() => {
    for text in ["", "sample", "error a short", "ok a count=T+00:00:00.000", "sample é"] {
      expect send("stranger", text) == ""
    }

    expect send("stranger", "sample {"a".repeat(33)}") == ""
    expect send_unpadded("stranger", [0xff, 0, 1]) == ""
  })
}

test "SIGTERM stops the server at once" {
  with_server(() => {
    since = checkpoint()
    send_sigterm()
    expect since.exit_codes() == [0] and checkpoint().at - since.at < 1000
  })
}
