// Reads requests and writes replies. README.md describes both.
import ./countdown { Reading }
import ./notation { format_count, format_instant }
import ./units { Instant }

// Every reply fits in this many bytes, and a request has to be padded to as many. So a request
// with a forged sender can't make the server send its victim more than the forger sent.
pub const min_request_size = 512
pub const max_request_size = 8192

// The client chooses this, and the reply repeats it.
pub type Tag = Text where 1 <= it.size <= 32 and it.bytes.all(byte => '!' <= byte <= '~')

pub type Verb = sample

pub data Request { verb: Verb, tag: Tag, arguments: List<Text> }

// Why a request got an error. The client is told the case's name.
pub type Problem =
  | short        // The request wasn't padded.
  | malformed    // Its arguments can't be read.
  | not_started  // There was no count at that instant.

// Returns none for a datagram that isn't a request, which gets no reply. No reply is a request, so
// two servers can't be set answering each other forever.
pub fn parse_request(datagram: [u8]) -> Request? {
  words = (try datagram.utf8()).words().list()
  [verb, tag, ..] = words[..] else return none
  Request {
    verb: try Verb.from_name(verb),
    tag: try Tag.of(tag),
    arguments: words[2..].map(word => Text(word)),
  }
}

pub fn ok_reply(tag: Tag, fields: Str) -> Text { "ok {tag} {fields}\n" }

pub fn error_reply(tag: Tag, problem: Problem) -> Text { "error {tag} {problem.name}\n" }

pub fn format_sample(now: Instant, reading: Reading) -> Text {
  next = reading.next_change.map(change => "{change.kind.name}@{format_instant(change.at)}")
  fields: List<Text> = [
    "time={format_instant(now)}",
    "count={format_count(reading.count)}",
    "state={if reading.is_running { "running" } else { "holding" }}",
    "next={next else "none"}",
    "liftoff={format_instant(reading.liftoff)}",
  ]
  fields.join(" ")
}
