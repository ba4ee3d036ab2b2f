// Which datagrams are requests, and how large a request and its reply can be.
import server/scenarios
import ./helpers { prepare, send, send_unpadded, with_server }

with scenarios

test "there's no sample before the count is started" {
  with_server(() => {
    expect send("display", "sample a") == "error a not_started"
    expect send("display", "sample b now") == "error b malformed"
  })
}

test "a request that isn't padded gets an error, but only if that's no larger" {
  with_server(() => {
    expect send_unpadded("display", "sample a".pad_end(511)) == "error a short"
    expect send_unpadded("display", "sample a".pad_end(14)) == "error a short"
    expect send_unpadded("display", "sample a".pad_end(13)) == ""
  })
}

test "a datagram that isn't a request gets no reply" {
  with_server(() => {
    for text in ["", "sample", "error a short", "ok a count=T+00:00:00.000", "sample é"] {
      expect send("stranger", text) == ""
    }

    expect send("stranger", "sample {"a".repeat(33)}") == ""
    expect send_unpadded("stranger", [0xff, 0, 1]) == ""
  })
}

test "the largest request is read to its last byte" {
  with_server(() => {
    expect send("director", prepare("start T-00:10:00").pad_start(8192)).starts_with("ok x")
  })
}
