// Plays the relay's clients in a scene, and sets up the passes that several subjects share.
import server/scenarios { wait, write_bytes }

// The tests write times as seconds after this one, as in `@12.5`.
pub const origin = 2_000_000_000_000

pub fn wait_until(time: Duration) { wait(Moment.from_ms(origin) + time - Clock.now()) }

fn map_words(text: Str, change: fn(Str) -> Text) -> Text {
  text.split('\n').map(line => line.split(' ').map(word => change(word)).join(" ")).join("\n")
}

fn with_real_times(text: Str) -> Text {
  map_words(text, word => {
    seconds = word.strip_prefix("@")?.to_float() else return word
    "{origin + ((seconds * 1000.0).round().to_int() else panic("not a time"))}"
  })
}

// This rounds to 10 ms, since the simulated network takes a varying millisecond or two. The tests
// of the other modules check times exactly.
pub fn with_short_times(text: Str) -> Text {
  map_words(text, word => {
    if word.to_int() is some(ms) and ms >= origin {
      "@{F64((ms - origin + 5) / 10) / 100.0}"
    } else {
      word
    }
  })
}

// These four use the named connection, which stays open. They send just the text that they're
// given, with no newline added, and wait up to `timeout` for an answer. Once one has begun, they
// return all that arrives until it pauses.
pub fn send_exact(connection: Str, text: Str, timeout: Duration = 200ms) -> Text {
  write_bytes(connection, text, timeout).bytes().utf8_lossy()
}

pub fn receive_exact(connection: Str, timeout: Duration = 200ms) -> Text {
  send_exact(connection, "", timeout)
}

// Times are written as in `@12.5`, in the text and in the answer.
pub fn send_rounded(connection: Str, text: Str, timeout: Duration = 200ms) -> Text {
  with_short_times(send_exact(connection, with_real_times(text), timeout))
}

pub fn receive_rounded(connection: Str, timeout: Duration = 200ms) -> Text {
  send_rounded(connection, "", timeout)
}

pub fn expect_goodbye(connection: Str, text: Str, reason: Str) {
  reply = write_bytes(connection, text, 1s)
  expect reply.bytes().utf8_lossy() == "bye {reason}\n"
  expect reply.is_closed()
}

// Signs in on a connection that has the station's name.
pub fn join(name: Str, ability: Str = "transmit") {
  expect send_rounded(name, "station {name}-secret-token-1 {ability}\n") == "welcome {name}\n"
}

// Signs the operator in, and returns the relay's run and what follows the welcome.
pub fn dial_operator(position: Str = "", connection: Str = "operator") -> (Text, Text) {
  reply = send_rounded(connection, "operator operator-secret-token {position}\n")
  (welcome, rest) = reply.cut('\n')
  (welcome.strip_prefix("welcome operator ") else panic("no welcome"), rest else "")
}

pub fn join_operator() { expect dial_operator().1 == "quiet\nplan 0\n" }

// This takes 1.3 s to send: a second for its bits, and 300 ms of overhead.
pub const command = "c0".repeat(150)

// This is the largest command, and takes 3,714 ms.
pub const large = "ab".repeat(512)

// Ann, Bob and Cy see the satellite in turn, and the plan doesn't need Bob.
pub fn declare_pass() {
  for name in ["ann", "bob", "cy"] { join(name) }
  expect send_rounded("ann", "window @10 @100\n") == "ok\n"
  expect send_rounded("bob", "window @20 @95\n") == "ok\n"
  expect send_rounded("cy", "window @90 @200\n") == "ok\n"
  expect dial_operator().1 == "quiet\nplan 2\nturn ann @10 @100\nturn cy @102 @200\n"
}

// Ann has a long turn, Bob is in view, and two large commands are sent at about `@30`. Returns the
// exact time of the first request.
pub fn book_two_large() -> Int {
  for name in ["ann", "bob"] { join(name) }
  _ = send_rounded("ann", "window @10 @300\n")
  _ = send_rounded("bob", "window @20 @290\n")
  wait_until(20s)
  _ = dial_operator()
  wait_until(30s)
  replies = send_exact("operator", "send {large}\nsend {large}\n")
  sent = (replies.words().get(2)?.to_int() else panic("no slot")) - 250
  slots = ["{sent + 250} {sent + 3964}", "{sent + 3964} {sent + 7678}"]
  expect replies == "ok ann {slots[0]}\nok ann {slots[1]}\n"
  expect receive_exact("ann", timeout: 5ms)
    .ends_with("transmit {slots[0]} {large}\ntransmit {slots[1]} {large}\n")
  sent
}
