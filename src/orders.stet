// What the director can ask for.
import ./countdown { Hold, Limits }
import ./notation { parse_instant, parse_length, parse_mark }
import ./units { Instant, Mark }
import ./windows { Window, Windows }

// A milestone's name.
pub type Name = Text where 1 <= it.size <= 64

pub type Command =
  | start(Mark)
  | milestone(Name, Mark)
  | windows(Windows)
  | plan(Hold)
  | cancel(Mark)
  | hold
  | resume(end: Instant?)
  | recycle(Name)
  | aim(liftoff: Instant?)
  | resume_for_aim

// An order that's held up for longer than this is no longer what the director means.
const lifetime_ms = 5000

// Orders are numbered from 1, and each number is used once, so a copy of one does nothing.
pub data Order { number: Int, issued: Instant, command: Command }

pub fn Order.is_fresh(self, now: Instant) -> Bool { @issued <= now <= @issued + lifetime_ms }

pub fn parse_order(words: [Text]) -> Order? {
  [number, issued, ..] = words else return none
  Order {
    number: try number.parse_digits(10),
    issued: try parse_instant(issued),
    command: try parse_command(words[2..]),
  }
}

fn parse_command(words: [Text]) -> Command? {
  match words {
    ["start", count] => :start(try parse_mark(count))
    ["milestone", name, count] => :milestone(try Name.of(name), try parse_mark(count))
    ["windows", ..] => :windows(try parse_windows(words[1..]))
    ["plan", count, length] =>
      :plan(Hold { at: try parse_mark(count), length: try parse_length(length) })
    ["plan", count, length, shortest, longest] =>
      :plan(try parse_flexible_hold(count, length, shortest, longest))
    ["cancel", count] => :cancel(try parse_mark(count))
    ["hold"] => :hold
    ["resume"] => :resume(none)
    ["resume", "aim"] => :resume_for_aim
    ["resume", end] => :resume(try parse_instant(end))
    ["recycle", name] => :recycle(try Name.of(name))
    ["aim", "none"] => :aim(none)
    ["aim", liftoff] => :aim(try parse_instant(liftoff))
    else => none
  }
}

fn parse_flexible_hold(count: Str, usual: Str, shortest: Str, longest: Str) -> Hold? {
  length = try parse_length(usual)
  limits = Limits { shortest: try parse_length(shortest), longest: try parse_length(longest) }
  if not limits.shortest <= length <= limits.longest { return none }
  Hold { at: try parse_mark(count), length, limits }
}

// Reads words of the form OPENS/CLOSES. They may come in any order, but mustn't overlap.
fn parse_windows(words: [Text]) -> Windows? {
  var windows = List<Window>()
  for word in words {
    (first, second) = word.cut('/')
    opens = try parse_instant(first)
    closes = try parse_instant(try second)
    if closes < opens { return none }
    windows.push(Window { opens, closes })
  }

  Windows.of(windows.sorted_by(window => window.opens))
}
