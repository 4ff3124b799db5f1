// The lines that clients send, and the reasons that they can be given. README.md describes them.
import codec

pub const max_line_size = 2048
pub const max_payload_size = 512
const max_time = 253_402_300_800_000  // the end of the year 9999

// Milliseconds since 1970. A period includes its start, and doesn't include its end.
pub type Time = Int

pub type Client = operator | station(name: Text)
pub type Ability = transmit | listen

// The bytes of a command or a frame.
pub type Payload = List<u8> where 1 <= it.size <= max_payload_size

// The operator's own number for a queued command.
pub type CommandId = u64

// What a station says that it did with a slot.
pub type Outcome = sent | skipped

// What the satellite sent. Two frames are the same only if their bytes match as well.
pub data Frame { number: u64, payload: Payload }

// The last report that the operator received, and the run of the relay that sent it.
pub data Position { run: Size, serial: Size }

// The first line of a connection.
pub type Greeting =
  | operator(token: Text, position: Position?)
  | station(token: Text, ability: Ability)

// The first word of a request. One that's about windows takes longer the more windows there are.
pub table Verb | is_about_windows: Bool {
  ping         | false
  plan         | true
  stations     | true
  window       | true
  withdraw     | true
  clear        | true
  frame        | false
  send         | false
  bar          | false
  unbar        | false
  queue        | false
  cancel       | false
  commands     | false
  sent         | false
  skipped      | false
}

// Every later line.
pub type Request =
  | ping
  | plan
  | stations
  | window(start: Time, end: Time)
  | withdraw(start: Time, end: Time)
  | clear
  | send(Payload)
  | frame(Frame)
  | bar(name: Text)
  | unbar(name: Text)
  | queue(id: CommandId, payload: Payload, until: Time?)
  | cancel(CommandId)
  | cancel_all
  | commands
  | confirm(Outcome, start: Time)

// Why a request was refused. The client is sent `error` and the case's name, and stays signed in.
pub type Refusal =
  | bad_line
  | not_allowed
  | bad_window
  | too_many_windows
  | no_link
  | no_time
  | station_busy
  | queue_full
  | backlog_full
  | unknown_station
  | id_in_use
  | too_many_commands
  | unknown_command
  | stopping

// Why a sign-in was refused, or a connection ends. The client is sent `bye` and the case's name.
pub type Goodbye =
  | bad_line
  | bad_token
  | try_later
  | bad_serial
  | barred
  | replaced
  | silent
  | too_slow
  | too_long
  | full
  | shutdown

pub fn Goodbye.line(self) -> Text { "bye {@name}\n" }

pub fn parse_greeting(line: [u8]) -> Greeting? {
  match (try line.utf8()).words().list() {
    ["operator", token] => :operator(token, none)
    ["operator", token, run, serial] =>
      :operator(token, Position { run: try parse_count(run), serial: try parse_count(serial) })
    ["station", token, ability] => :station(token, try Ability.from_name(ability))
    else => none
  }
}

pub fn parse_verb(line: [u8]) -> Verb? { Verb.from_name(try line.utf8()?.words().first()) }

pub fn parse_request(line: [u8], now: Time) -> Request? {
  words = (try line.utf8()).words().list()
  match (try Verb.from_name(try words.first()), words[1..]) {
    (:ping, []) => :ping
    (:plan, []) => :plan
    (:stations, []) => :stations
    (:window, [start, end]) => :window(try parse_time(start, now), try parse_time(end, now))
    (:withdraw, [start, end]) => :withdraw(try parse_time(start, now), try parse_time(end, now))
    (:clear, []) => :clear
    (:frame, [number, hex]) =>
      :frame(Frame { number: try number.to_u64(), payload: try parse_payload(hex) })
    (:send, [hex]) => :send(try parse_payload(hex))
    (:bar, [name]) => :bar(name)
    (:unbar, [name]) => :unbar(name)
    (:queue, [id, hex]) => :queue(try id.to_u64(), try parse_payload(hex), none)
    (:queue, [id, hex, until]) =>
      :queue(try id.to_u64(), try parse_payload(hex), try parse_time(until, now))
    (:cancel, ["all"]) => :cancel_all
    (:cancel, [id]) => :cancel(try id.to_u64())
    (:commands, []) => :commands
    (:sent, [start]) => :confirm(:sent, try parse_time(start, now))
    (:skipped, [start]) => :confirm(:skipped, try parse_time(start, now))
    else => none
  }
}

fn parse_count(word: Str) -> Size? { Size.of(try word.to_u64()) }

fn parse_payload(hex: Str) -> Payload? { Payload.of(try codec.from_hex(hex)) }

// Reads milliseconds since 1970, or with a `+` in front, milliseconds from now.
fn parse_time(word: Str, now: Time) -> Time? {
  origin = if word.starts_with("+") { now } else { 0 }
  time = origin + try parse_count(word.trim_prefix("+"))
  if time <= max_time { time } else { none }
}

expect parse_verb(each(" window +0 +9", "window soon")) == :window
expect parse_verb(each("", "windows", "WINDOW")) is none
expect parse_request("window 1500 +2000", 1000) == :window(1500, 3000)

expect parse_time(each("", "+", "++1", "-1", "1.5", "+253402300800000", "18446744073709551615"), 1)
  is none

expect parse_payload("aB".repeat(512)) is some(bytes) and bytes == List.filled(512, u8(0xab))
expect parse_payload(each("", "abc", "xy", "ab".repeat(513))) is none
