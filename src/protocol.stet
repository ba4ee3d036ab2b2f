// Reads requests and writes replies. README.md describes both.
part protocol_proofs

import ./countdown { Aim, ScheduledHold }
import ./launch { Sample, Schedule }
import ./notation { format_count, format_instant, format_length }
import ./units { Instant }
import ./windows { Margin }

// Every reply but a long schedule fits in this many bytes, and a request has to be padded to as
// many. So a request with a forged sender can't make the server send its victim more than the
// forger sent.
pub const min_request_size = 512

// Every schedule fits in this many.
pub const max_request_size = 8192

// The client chooses this, and the reply repeats it.
pub type Tag = Text where 1 <= it.size <= 32 and it.bytes.all(byte => '!' <= byte <= '~')

pub type Verb = sample | at | schedule | status | order

pub data Request { verb: Verb, tag: Tag, arguments: List<Text> }

// Why a request got an error. The client is told the case's name.
pub type Problem =
  | short        // The request wasn't padded enough.
  | malformed    // Its arguments can't be read.
  | forbidden    // It isn't signed with the director's key.
  | unavailable  // The disk has failed.
  | future       // The instant hasn't come yet, so its count may still change.
  | not_started  // There was no count at that instant.

// Returns none for a datagram that isn't a request, which gets no reply. No reply is a request, so
// two servers can't be set answering each other forever.
pub fn parse_request(datagram: [u8]) -> Request? {
  words = (try datagram.utf8()).words().list()
  [verb, tag, ..] = words[..] else return none
  Request {
    verb: try Verb.from_name(verb),
    tag: try Tag.of(tag),
    arguments: words[2..].map(word => Text(word)),
  }
}

pub fn ok_reply(tag: Tag, fields: Str) -> Text { "ok {tag} {fields}\n" }

pub fn error_reply(tag: Tag, reason: Str) -> Text { "error {tag} {reason}\n" }

pub fn format_sample(sample: Sample) -> Text {
  // The flag isn't lost on its way to the display.
  claim has_window_flag(result, sample.outlook.is_in_window)

  Sample { time, reading, outlook } = sample
  next = reading.next_change.map(change => "{change.kind.name}@{format_instant(change.at)}")
  var fields: List<Text> = [
    "time={format_instant(time)}",
    "count={format_count(reading.count)}",
    "state={if reading.is_running { "running" } else { "holding" }}",
    "next={next else "none"}",
    "liftoff={format_instant(reading.liftoff)}",
    format_window_flag(outlook.is_in_window),
    "can_meet={yes_or_no(outlook.can_meet)}",
    format_margin(outlook.margin),
  ]
  if reading.aim is some(aim) { fields.push(format_aim(aim)) }
  proof joined_has(fields, format_window_flag(outlook.is_in_window))
  fields.join(" ")
}

fn format_margin(known: Margin?) -> Text {
  margin = known else return "window=none hold_min=none hold_max=none hold_last=none"
  fields: List<Text> = [
    "window={format_instant(margin.window.opens)}/{format_instant(margin.window.closes)}",
    "hold_min={format_length(margin.hold_min)}",
    "hold_max={format_length(margin.hold_max)}",
    "hold_last={format_length(margin.hold_last)}",
  ]
  fields.join(" ")
}

fn format_aim(aim: Aim) -> Text {
  "aim={format_instant(aim.at)} slack={aim.slack.map(slack => format_length(slack)) else "none"}"
}

pub fn format_schedule(schedule: Schedule) -> Text {
  claim has_window_flag(result, schedule.is_in_window)

  var fields: List<Text> = ["time={format_instant(schedule.time)}", "holds={schedule.holds.size}"]
  for index, hold in schedule.holds { fields.push(format_hold(index + 1, hold)) }
  fields.push("liftoff={format_instant(schedule.liftoff)}")
  fields.push(format_window_flag(schedule.is_in_window))
  proof joined_has(fields, format_window_flag(schedule.is_in_window))
  fields.join(" ")
}

fn format_hold(number: Int, hold: ScheduledHold) -> Text {
  "hold{number}={format_count(hold.at)}/{format_instant(hold.begins)}/{format_instant(hold.ends)}"
}

pub fn format_status(now: Instant, next_order: Int) -> Text {
  "time={format_instant(now)} next_order={next_order}"
}

pub fn format_confirmation(took_effect: Instant) -> Text { "time={format_instant(took_effect)}" }

// Ends an answer about the present by saying whether the server's clock is off.
pub fn with_clock(fields: Str, is_off: Bool) -> Text {
  "{fields} clock={if is_off { "off" } else { "ok" }}"
}

fn format_window_flag(is_in_window: Bool) -> Text { "in_window={yes_or_no(is_in_window)}" }

fn yes_or_no(flag: Bool) -> Str {
  if flag { "yes" } else { "no" }
}
