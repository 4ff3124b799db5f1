// Signing in, and the ways in which a connection ends.
import server/scenarios { checkpoint, wait, write_bytes }
import ../main { with_relay }
import ./clients {
  declare_pass, dial_operator, expect_goodbye, join, join_operator, origin, receive_exact,
  receive_rounded, send_exact, send_rounded, wait_until,
}

with scenarios

test "a client signs in with its token, and a later bad line doesn't end its session" {
  with_relay(() => {
    join("ann")
    join_operator()
    expect send_rounded(each("ann", "operator"), "dance\n\nplan\r\n")
      == "error bad_line\nerror bad_line\nplan 0\nok\n"
  })
}

test "a wrong token, or a token for the other role, closes the connection" {
  with_relay(() => {
    expect_goodbye("a", "station guess transmit\nping\n", "bad_token")
    expect_goodbye("b", "operator ann-secret-token-1\nping\n", "bad_token")
    expect_goodbye("c", "station operator-secret-token transmit\nping\n", "bad_token")
    expect_goodbye("d", "ping\nping\n", "bad_line")
    expect_goodbye("e", "station ann-secret-token-1 shout\n", "bad_line")
    expect_goodbye("f", "x".repeat(3000), "too_long")
  })
}

test "a near miss is refused like any other guess, and doesn't disturb whoever is signed in" {
  with_relay(() => {
    join("ann")
    _ = send_rounded("ann", "window @0 @100\n")
    _ = dial_operator()
    guess = each(
      "station ann transmit",
      "station ann-secret-token- transmit",
      "station ann-secret-token-11 transmit",
      "station ANN-SECRET-TOKEN-1 transmit",
      "station ann:ann-secret-token-1 transmit",
      "operator operator",
      "operator operator-secret-toke 0 99",
    )
    expect_goodbye("stranger", "{guess}\nclear\nsend c0ffee\n", "bad_token")
    expect receive_rounded("ann") == "" and receive_rounded("operator") == ""
  })
}

test "no token is logged, or shown to any client" {
  with_relay(() => {
    since = checkpoint()
    requests = "window @0 @100\nframe 7 ab\nsend c0ffee\nplan\nstations\nann-secret-token-1\n"
    var told = ""
    for connection, greeting in [
      "station ann-secret-token-1 transmit",
      "operator operator-secret-token",
      "station bob-secret-token-1 listen",
      "station bob-secret-token-1 transmit",
      "station operator-secret-token transmit",
      "operator ann-secret-token-1",
      "operator operator-secret-token one two",
    ] {
      told.add(send_rounded("{connection}", "{greeting}\n{requests}"))
    }

    for connection in 0..4 { told.add(receive_rounded("{connection}")) }
    expect told.contains("\ntransmit ") and told.contains("bye replaced")
    expect not told.contains("secret") and since.places_reached("secret") == []
  })
}

test "signing in again replaces the old session" {
  with_relay(() => {
    join("ann")
    expect send_rounded("again", "station ann-secret-token-1 listen\n") == "welcome ann\n"
    expect_goodbye("ann", "", "replaced")
    expect send_rounded("again", "plan\n") == "plan 0\nok\n"
  })
}

test "a silent station is dropped, but a silent operator isn't" {
  with_relay(flags: [], () => {
    join("ann")
    join_operator()
    wait_until(25s)
    expect send_rounded("ann", "ping\n") == "ok @25\n"
    wait_until(54s)
    expect receive_rounded("ann") == ""
    wait_until(55s)
    expect_goodbye("ann", "", "silent")
    wait_until(5m)
    expect send_rounded("operator", "ping\n") == "left ann\nok @300\n"
  })
}

// Asks for more than the network can hold, and reads none of it.
fn block_output(connection: Str) { _ = write_bytes(connection, "plan\n".repeat(200), 0s) }

// Ann holds the right for an hour, and the plan is long, at about 3 KB.
fn declare_long_plan() {
  join("ann")
  windows = List.filled_by(99, i => "window @{10 * i + 4000} @{10 * i + 4005}\n").join("")
  expect send_rounded("ann", "window @0 @3600\n{windows}").ends_with("ok\n".repeat(100))
}

test "a station that leaves its output blocked is dropped after its timeout" {
  timeout = each(10, 90)  // either side of the minute that an operator has
  with_relay(flags: ["--station-timeout", "{timeout}s"], () => {
    declare_long_plan()
    _ = dial_operator()
    wait_until(5s)
    block_output("ann")
    wait_until(Duration.from_seconds(timeout) + 4s)
    expect receive_rounded("operator") == ""
    wait(2s)
    expect receive_rounded("operator") == "left ann\nquiet\nplan 0\n"
  })
}

test "an operator who leaves its output blocked is dropped after a minute" {
  with_relay(() => {
    declare_long_plan()
    _ = dial_operator()
    wait_until(5s)
    block_output("operator")
    is_late = each(false, true)
    wait_until(if is_late { 66s } else { 64s })
    expect write_bytes("operator", "", 1s).is_closed() == is_late
  })
}

test "an operator who is dismissed for falling behind is told of every command that went out" {
  with_relay(flags: ["--station-timeout", "1h", "--horizon", "1m"], () => {
    declare_long_plan()
    _ = dial_operator()
    _ = write_bytes("operator", "plan\nsend c0ffee\n".repeat(100), 0s)

    // The operator's output is blocked, and each of these adds a notice to it.
    var ann_told = receive_rounded("ann")
    for batch in 0..8 {
      ends = List.filled_by(1000, i => origin + 3_600_001 + 1000 * batch + i)
      ann_told.add(send_exact("ann", ends.map(end => "window 0 {end}\n").join("")))
    }

    operator_told = receive_exact("operator", timeout: 5ms)
    ann_told.add(receive_exact("ann", timeout: 5ms))
    expect operator_told.ends_with("bye too_slow\n")
    expect 0 < operator_told.count("\nok ann ") == ann_told.count("transmit ")
  })
}

test "a line of 2,048 bytes is only refused, but a longer one costs the holder its turn" {
  with_relay(() => {
    declare_pass()
    wait_until(30s)
    expect send_rounded("ann", "{"x".repeat(2048)}\n") == "grant @10 @100\nerror bad_line\n"
    expect receive_rounded("operator") == "link ann @10 @100\n"
    wait_until(40s)
    expect_goodbye("ann", "{"x".repeat(2049)}\n", "too_long")
    expect receive_rounded("operator")
      == "left ann\nquiet\nplan 2\nturn bob @42 @95\nturn cy @97 @200\n"
  })
}
