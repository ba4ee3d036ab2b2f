// What the scenes in this folder share. Each scene runs the real programs on a simulated network,
// disk and clock. A helper that only one subject needs is in that subject's file.
import codec
import sha256
import sim
import server/scenarios {
  checkpoint, close, move_clock, power_loss, run_command, start, udp_connect_to, udp_listen_at,
  wait, write_bytes,
}
import ../console/main as console
import ../main
import ../notation
import ../protocol
import ../units

// ## The server

pub const director_key = "a key for the tests alone"

pub fn with_server(scene: fn()) {
  scenarios.run(
    main.main,
    settings: ["--listen", "127.0.0.1:8090", "DIRECTOR_KEY={director_key}"],
    other_programs: _ => console.main(),
    scene,
  )
}

pub fn restart_after_power_cut() {
  power_loss()
  start([])
}

// Starts the stopped server, and gives it time to listen or to exit.
pub fn try_start(flags: Str = "") -> scenarios.HostProcess {
  server = scenarios.start_command("--listen 127.0.0.1:8090 {flags}")
  _ = server.wait_for_exit(6s)
  server
}

// The flag that confirms a time this far from the machine's.
pub fn confirming(offset: Duration) -> Text {
  "--confirm-time={instant(checkpoint().at + offset.ms())}"
}

pub fn fill_disk() {
  scenarios.main_host().edit_disk(disk => { disk.free_bytes = 0 })
}

// All that's on the disk, apart from the reservation.
pub fn saved_orders() -> List<scenarios.StoredRow> {
  scenarios.stored_rows().filter(row => row.table != "reserved_through")
}

// ## Times and fields

pub fn instant(ms: Int) -> Text { notation.format_instant(ms) }

pub fn ms_of(time: Str) -> Int {
  notation.parse_instant(time) else panic("{time} isn't a time")
}

// The instant at which the scene's day reads HH:MM or HH:MM:SS.mmm, in UTC.
pub fn today_ms(time: Str) -> Int {
  since_midnight = notation.parse_length(if time.size == 5 { "{time}:00" } else { time })
  checkpoint().at / 86_400_000 * 86_400_000 + (since_midnight else panic("{time} isn't a time"))
}

pub fn today(time: Str) -> Text { instant(today_ms(time)) }

pub fn wait_until(ms: Int) {
  expect checkpoint().at <= ms
  wait(Duration.from_ms(ms - checkpoint().at))
}

pub fn field(reply: Str, name: Str) -> Text {
  reply.words().filter_map(word => word.strip_prefix("{name}=")).first()
    else panic("{reply} has no {name}")
}

pub fn time_of(reply: Str) -> Int { ms_of(field(reply, "time")) }

pub fn liftoff_of(reply: Str) -> Int { ms_of(field(reply, "liftoff")) }

// ## Requests

// Returns the reply, which is empty if there wasn't one.
pub fn send_unpadded(client: Str, datagram: [u8]) -> Text {
  udp_connect_to(client, 8090)
  write_bytes(client, datagram, 5s).bytes().utf8_lossy().trim_end()
}

pub fn send(client: Str, request: Str) -> Text {
  send_unpadded(client, request.pad_end(protocol.min_request_size))
}

pub fn sample() -> Text { send("display", "sample x") }

pub fn look_up(ms: Int) -> Text { send("historian", "at x {instant(ms)}") }

// The sample for that time, which is waited for if it hasn't come.
pub fn sample_for(time: Str) -> Text {
  wait_until(max(today_ms(time), checkpoint().at))
  look_up(today_ms(time))
}

pub fn schedule(padded_to: Size = protocol.min_request_size) -> Text {
  send_unpadded("crew", "schedule 1".pad_end(padded_to))
}

// A hold as a schedule gives it, with its times today.
pub fn listed(count: Str, from: Str, until: Str) -> Text {
  "{count}.000/{today(from)}/{today(until)}"
}

pub fn next_order() -> Int {
  field(send("director", "status x"), "next_order").to_int() else panic("a bad order number")
}

// Checks that the server still says what it told a display, to the letter.
pub fn expect_unchanged(told: Str) {
  expect "{look_up(time_of(told))} clock={field(told, "clock")}" == told
}

pub fn expect_hold(count: Str, from: Str, until: Str) {
  expect sample_for(from).contains("count={count}.000 state=holding next=resume@{today(until)}")
  expect sample_for(until).contains("count={count}.000 state=running")
  expect look_up(today_ms(from) - 1).contains("state=running next=hold@{today(from)}")
}

// ## Orders

pub fn signed(text: Str, key: [u8] = director_key) -> Text {
  "order x {text} {codec.hex(sha256.hmac_bytes(key, text))}"
}

// Returns a request that carries the command as the next order.
pub fn prepare(command: Str) -> Text {
  status = send("director", "status x")
  signed("{field(status, "next_order")} {field(status, "time")} {command}")
}

// Gives the command as the next order, and returns the answer, which may be an error.
pub fn attempt(command: Str) -> Text { send("director", prepare(command)) }

// For a command that has to be carried out. Returns the instant at which it took effect.
pub fn direct(command: Str) -> Int { time_of(attempt(command)) }

// Sends an order so that it's tried at just that time, and returns the answer.
pub fn order_at(time: Str, command: Str) -> Text {
  wait_until(today_ms(time) - 500)
  order = prepare(command)
  wait_until(today_ms(time) - 1)
  send("director", order)
}

pub fn direct_at(time: Str, command: Str) {
  expect time_of(order_at(time, command)) == today_ms(time)
}

// Makes a request with this verb that a started count has an answer for.
pub fn reply_to(verb: protocol.Verb) -> Text {
  match verb {
    :sample | :schedule | :status => send("crew", "{verb.name} x")
    :at => send("crew", "at x {field(sample(), "time")}")
    :order => attempt("milestone top T-00:10:00")
  }
}

// ## Counts to start from

pub fn start_running() {
  for command in ["start T-00:10:00", "milestone top T-00:10:00", "resume"] { _ = direct(command) }
}

// Each is a minute long. They're five seconds apart, and end at T-00:00:05.
pub fn plan_holds(number: Size, is_flexible: Bool = false) {
  limits = if is_flexible { " 00:00:30 9999:59:59.999" } else { "" }
  for i in 1..=number {
    _ = direct("plan {notation.format_count(-5000 * i)} 00:01:00{limits}")
  }
}

// One opens every two minutes from now, for a minute. They're written as briefly as they can be.
pub fn windows_command(number: Size) -> Text {
  base = checkpoint().at / 1000 * 1000
  windows = List.filled_by(number, i => {
    "{instant(base + i * 120_000)}/{instant(base + i * 120_000 + 60_000)}".replace(".000", "")
  })

  "windows {windows.join(" ")}".trim_end()
}

// Runs the scene from just before noon, when an hour's count with two flexible holds begins.
pub fn with_flexible_count(aim: Str?, scene: fn()) {
  sim.set_max_delay(0ms)  // These scenes give orders at exact milliseconds.
  with_server(() => {
    wait_until(today_ms("11:55"))
    commands: List<Text> = [
      "start T-01:00:00",
      "milestone top T-01:00:00",
      "plan T-00:20:00 00:10:00 00:02:00 00:20:00",
      "plan T-00:04:00 00:15:00 00:05:00 00:30:00",
      "windows {today("13:20")}/{today("13:40")}",
      "resume {today("12:00")}",
    ]
    for command in commands { _ = direct(command) }
    if aim is some(time) { _ = direct("aim {today(time)}") }
    scene()
  })
}

// ## Drawn actions

// All that a generated test can have happen.
pub type Action =
  | hold
  | resume
  | resume_later
  | resume_for_aim
  | recycle
  | aim_near
  | aim_far
  | drop_aim
  | plan_soon
  | plan_flexible
  | plan_midway
  | plan_last
  | cancel_last
  | open_window
  | windows(WindowCount)
  | pause
  | crash
  | crash_and_lose_an_hour

pub type WindowCount = Int where 0 <= it <= 192  // No more fit in a request.

// Each test picks the actions that suit its count out of this list. A `where` on Action would do
// that too, but long lists would then seldom be drawn.
pub type Actions = List<Action> where it.size <= 20

// Takes up to ten that suit `start_running`. Their holds come within seconds, and their aim and
// window are near its liftoff.
pub fn for_short_count(drawn: Actions) -> List<Action> {
  suited = drawn.filter(action => match action {
    :hold | :resume | :resume_for_aim | :recycle | :aim_near | :drop_aim | :open_window => true
    :plan_soon | :plan_flexible | :pause | :crash | :crash_and_lose_an_hour => true
    else => false
  })

  copy suited.first_items(10)
}

// Another client's order, which gets in ahead of one of the console's requests.
pub table Rival | action: Action {
  plan          | :plan_midway
  hold          | :hold
  resume        | :resume
  recycle       | :recycle
}

// Returns the server's answer, if the action is an order.
pub fn act(action: Action, milestone: Str = "top") -> Text? {
  command: Text = match action {
    :hold => "hold"
    :resume => "resume"
    :resume_later => "resume {instant(checkpoint().at + 3000)}"
    :resume_for_aim => "resume aim"
    :recycle => "recycle {milestone}"
    :aim_near => "aim {instant(time_of(sample()) + 603_000)}"
    :aim_far => "aim {instant(units.last_instant)}"
    :drop_aim => "aim none"
    :plan_soon => "plan T-00:09:58 00:00:02"
    :plan_flexible => "plan T-00:09:59 00:00:02 00:00:01 00:00:04"
    :plan_midway => "plan T-00:04:00 00:02:00"
    :plan_last => "plan T-00:00:05 00:02:00"
    :cancel_last => "cancel T-00:00:05"
    :open_window => "windows {instant(0)}/{instant(checkpoint().at + 603_000)}"
    :windows(number) => windows_command(number)
    :pause => {
      wait(3s)
      return none
    }
    :crash => {
      restart_after_power_cut()
      return none
    }
    :crash_and_lose_an_hour => {
      power_loss()
      move_clock(-1h)
      start([])
      return none
    }
  }

  answer = attempt(command)

  // Nothing in the tests that draw these is a reason to refuse them.
  if action is :aim_near | :drop_aim | :open_window { expect answer.starts_with("ok") }
  answer
}

// ## The console

pub fn run_console(words: Str, key: Str = director_key) -> scenarios.CommandResult {
  run_command("DIRECTOR_KEY='{key}' --server 127.0.0.1:8090 {words}", program: "console")
}

// The console has a machine of its own, so it outlasts the server's power cuts.
pub fn desk() -> scenarios.TestHost { scenarios.host("desk") }

// Runs the console through a relay. `pass_on` is given each request that the console sends, and
// returns the reply, which is empty if it's lost.
pub fn run_relayed(words: Str, pass_on: fn(Str) -> Text) -> scenarios.CommandResult {
  udp_listen_at("relay", 8091)
  line = "DIRECTOR_KEY='{director_key}' --server server:8091 {words}"
  process = desk().start_command(line, program: "console")
  var reply = ""
  loop {
    request = write_bytes("relay", reply, 50ms).bytes().utf8_lossy()
    if process.exit_code() is some(exit_code) {
      close("relay")
      return scenarios.CommandResult {
        exit_code,
        stdout: process.stdout(),
        stderr: process.stderr(),
      }
    }

    reply = if request.is_empty() { "" } else { pass_on(request) }
  }
}

pub fn forward(request: Str) -> Text { send_unpadded("relayed console", request) }

pub fn is_order(request: Str) -> Bool { request.starts_with("order ") }

// Another client's `plan` is carried out between the console's status and its first order.
pub fn run_overtaken(words: Str) -> scenarios.CommandResult {
  var is_overtaken = false
  run_relayed(words, request => {
    if is_order(request) and not is_overtaken {
      _ = direct("plan T-00:04:00 00:02:00")
      is_overtaken = true
    }

    forward(request)
  })
}

// Commands that the console mustn't take for a `hold`.
pub const other_commands: List<Text> = [
  "start T-00:10:00",
  "windows",
  "plan T-00:05:00 00:01:00",
  "cancel T-00:04:00",
  "aim none",
  "resume",
  "resume aim",
  "milestone hold T-00:20:00",
  "recycle top",
  "hold on",
]
