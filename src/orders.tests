fn parse(text: Str) -> Command? { parse_command(text.words().map(word => Text(word))) }

test parse {
  "start T-00:00:02"            => :start(-2000)
  "milestone arm T-00:00:01"    => :milestone("arm", -1000)
  "plan T-00:00:02 00:00:03"    => :plan(Hold { at: -2000, length: 3000, limits: none })
  "plan T-00:00:02 00:00:00"    => none
  "cancel T-00:00:02"           => :cancel(-2000)
  "hold"                        => :hold
  "hold 00:00:05"               => none
  "resume"                      => :resume(none)
  "resume 1970-01-01T00:00:04Z" => :resume(4000)
  "resume aim"                  => :resume_for_aim
  "resume soon"                 => none
  "recycle arm"                 => :recycle("arm")
  "aim 1970-01-01T00:00:04Z"    => :aim(4000)
  "aim none"                    => :aim(none)
  "aim soon"                    => none
  "aim"                         => none
  "windows"                     => :windows([])
  ""                            => none
}

test "a flexible hold has both limits, and its length is within them" {
  expect parse("plan T-00:00:09 00:00:03 00:00:02 00:00:04")
    == :plan(Hold { at: -9000, length: 3000, limits: Limits { shortest: 2000, longest: 4000 } })
  expect parse("plan T-00:00:09 00:00:03 00:00:03 00:00:03") is not none
  expect parse("plan T-00:00:09 00:00:03 00:00:03.001 00:00:04") is none
  expect parse("plan T-00:00:09 00:00:03 00:00:02 00:00:02.999") is none
  expect parse("plan T-00:00:09 00:00:03 00:00:00 00:00:04") is none
  expect parse("plan T-00:00:09 00:00:03 00:00:02") is none
}

fn window(opens: Int, closes: Int) -> Text {
  "{notation.format_instant(opens)}/{notation.format_instant(closes)}"
}

test "windows are sorted, and can't overlap or end before they begin" {
  expect parse("windows {window(5, 5)} {window(1, 4)}")
    == :windows([Window { opens: 1, closes: 4 }, Window { opens: 5, closes: 5 }])
  expect parse("windows {window(4, 5)} {window(1, 4)}") is none
  expect parse("windows {window(1, 9)} {window(3, 4)}") is none
  expect parse("windows {window(2, 1)}") is none
  expect parse("windows 1970-01-01T00:00:04Z") is none
}

fn lengths_text(hold: Hold) -> Text {
  length = notation.format_length(hold.length)
  limits = hold.limits else return length
  "{length} {notation.format_length(limits.shortest)} {notation.format_length(limits.longest)}"
}

fn command_text(command: Command) -> Text {
  match command {
    :start(mark) => "start {notation.format_count(mark)}"
    :milestone(name, mark) => "milestone {name} {notation.format_count(mark)}"
    :windows(windows) => "windows {windows.map(each => window(each.opens, each.closes)).join(" ")}"
    :plan(hold) => "plan {notation.format_count(hold.at)} {lengths_text(hold)}"
    :cancel(mark) => "cancel {notation.format_count(mark)}"
    :hold => "hold"
    :resume(none) => "resume"
    :resume(some(end)) => "resume {notation.format_instant(end)}"
    :resume_for_aim => "resume aim"
    :recycle(name) => "recycle {name}"
    :aim(none) => "aim none"
    :aim(some(liftoff)) => "aim {notation.format_instant(liftoff)}"
  }
}

// A name is one word of a request, so it can't have a space in it.
fn one_word(name: Name) -> Name { name.words().first() else "top" }

test "an order is read as it was written, and not with a word too many" (
  number: Size,
  issued: Instant,
  drawn: Command,
) {
  command: Command = match drawn {
    :milestone(name, mark) => :milestone(one_word(name), mark)
    :recycle(name) => :recycle(one_word(name))
    else => drawn
  }

  text = "{number} {notation.format_instant(issued)} {command_text(command)}"
  words = text.words().map(word => Text(word))
  expect parse_order(words) == Order { number, issued, command }
  expect parse_order(words + ["please"]) is none
  expect parse_order(words[..each(0..=2)]) is none
}
