// These tests run the real main on a simulated network and clock, so a wait takes no time and a
// race can be repeated.
import server/scenarios { checkpoint, send_sigterm, start, wait, write_bytes }

with scenarios

const listen: [Str] = ["--listen", "127.0.0.1:8090"]

const tokens: [Str] = [
  "OPERATOR_TOKEN=operator-secret-token",
  "STATION_TOKENS=ann:ann-secret-token-1,bob:bob-secret-token-1,cy:cy-secret-token-1",
]

fn with_relay(flags: [Str] = [], scenario: fn()) {
  scenarios.run(main, settings: listen + tokens + flags, scenario)
}

// Sends text on the named connection, which stays open, and returns what arrives within 200 ms.
fn send(connection: Str, text: Str) -> Text {
  write_bytes(connection, text, 200ms).bytes().utf8_lossy()
}

fn receive(connection: Str) -> Text { send(connection, "") }

fn expect_goodbye(connection: Str, text: Str, reason: Str) {
  reply = write_bytes(connection, text, 1s)
  expect reply.bytes().utf8_lossy() == "bye {reason}\n"
  expect reply.is_closed()
}

// Signs in on a connection that has the station's name.
fn join(name: Str, ability: Str = "transmit") {
  expect send(name, "station {name}-secret-token-1 {ability}\n") == "welcome {name}\n"
}

fn join_operator() {
  expect send("operator", "operator operator-secret-token\n") == "welcome operator\n"
}

test "a client signs in with its token, and a later bad line doesn't end its session" {
  with_relay(() => {
    join("ann")
    join_operator()
    expect send(each("ann", "operator"), "dance\n\nping\r\n")
      == "error bad_line\nerror bad_line\nok\n"
  })
}

test "a wrong token, or a token for the other role, closes the connection" {
  with_relay(() => {
    expect_goodbye("a", "station guess transmit\nping\n", "bad_token")
    expect_goodbye("b", "operator ann-secret-token-1\nping\n", "bad_token")
    expect_goodbye("c", "station operator-secret-token transmit\nping\n", "bad_token")
    expect_goodbye("d", "ping\nping\n", "bad_line")
    expect_goodbye("e", "station ann-secret-token-1 shout\n", "bad_line")
    expect_goodbye("f", "x".repeat(3000), "too_long")
  })
}

test "signing in again replaces the old session" {
  with_relay(() => {
    join("ann")
    expect send("again", "station ann-secret-token-1 listen\n") == "welcome ann\n"
    expect_goodbye("ann", "", "replaced")
    expect send("again", "ping\n") == "ok\n"
  })
}

test "a silent station is dropped, but a silent operator isn't" {
  with_relay(() => {
    join("ann")
    join_operator()
    wait(25s)
    expect send("ann", "ping\n") == "ok\n"
    wait(25s)
    expect receive("ann") == ""
    wait(5m)
    expect_goodbye("ann", "", "silent")
    expect send("operator", "ping\n") == "ok\n"
  })
}

test "a shutdown doesn't wait for an idle client" {
  with_relay(() => {
    join_operator()
    since = checkpoint()
    send_sigterm()
    expect since.exit_codes() == [0]
    expect checkpoint().at - since.at < 1000
    expect_goodbye("operator", "", "shutdown")
  })
}

test "the relay doesn't start with a bad setting" {
  bad = each(
    "STATION_TOKENS=ann:operator-secret-token",
    "STATION_TOKENS=ann smith:ann-secret-token-1",
    "--station-timeout=0s",
  )
  scenarios.run(main, autostart: false, settings: listen + tokens, () => {
    since = checkpoint()
    start([bad])
    expect since.exit_codes() == [2]
  })
}
