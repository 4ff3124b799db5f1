// Barring and unbarring a station.
import sim
import tasks
import server/scenarios { kill, start, write_bytes }
import ../main { with_relay }
import ./clients {
  book_two_large, expect_goodbye, join, join_operator, origin, receive_rounded, send_exact,
  send_rounded, wait_until,
}

with scenarios

test "barring the holder drops it, and keeps it out until it's unbarred" {
  with_relay(() => {
    sent = book_two_large()
    expect send_rounded("ann", "frame 7 beef\nwindow +0 +{origin}\n").ends_with("ok\n")
    _ = receive_rounded("operator")
    wait_until(31s)
    expect send_exact("operator", "bar ann\n")
      == "left ann\nquiet\nok\nplan 1\nturn bob {sent + 9678} {origin + 290_000}\n"
    last = write_bytes("ann", "", 1s)
    expect last.bytes().utf8_lossy() == "release\nbye barred\n" and last.is_closed()

    for ability in ["transmit", "listen"] {
      expect_goodbye(ability, "station ann-secret-token-1 {ability}\nframe 8 ab\n", "barred")
    }

    bob = "station bob 0 transmit @20 @290\nok\n"
    expect send_rounded("operator", "stations\n") == "station ann 1 barred\n{bob}"
    expect send_rounded("operator", "unbar ann\nstations\n") == "ok\nstation ann 1 away\n{bob}"
    expect send_rounded("again", "station ann-secret-token-1 transmit\nstations\n")
      == "welcome ann\nstation ann 1 transmit\n{bob}"
    wait_until(40s)
    expect receive_rounded("bob") == "grant @39.68 @290\n"
  })
}

test "only the operator can bar or unbar, and only a station that has a token" {
  with_relay(() => {
    _ = book_two_large()
    verb = each("bar", "unbar")
    expect send_rounded("bob", "{verb} ann\n{verb} nobody\n") == "error not_allowed\n".repeat(2)
    expect send_rounded("operator", "{verb} nobody\n{verb} ANN\n{verb} operator\n")
      == "error unknown_station\n".repeat(3)
    expect send_rounded("operator", "{verb}\n{verb} ann bob\n") == "error bad_line\n".repeat(2)
    expect send_rounded("operator", "unbar ann\nplan\n") == "ok\nplan 1\nturn ann @10 @300\nok\n"
    expect receive_rounded("ann") == ""
  })
}

test "a station that has never signed in can be barred, until it's unbarred or a restart" {
  with_relay(() => {
    join_operator()
    expect send_rounded("operator", "bar ann\nbar ann\nstations\n")
      == "ok\nok\nstation ann 0 barred\nok\n"
    expect_goodbye("early", "station ann-secret-token-1 transmit\n", "barred")
    if each(false, true) {
      expect send_rounded("operator", "unbar ann\nstations\n") == "ok\nok\n"
    } else {
      kill()
      start([])
    }

    join("ann")
  })
}

test "a barred station's accepted frames still reach the operator" {
  with_relay(() => {
    join("ann", "listen")
    _ = send_rounded("ann", List.filled_by(200, i => "frame {i} ab\n").join(""))
    told = send_rounded("operator", "operator operator-secret-token\nbar ann\nstations\n")
    expect told.count("frame ") == 200 and told.contains("station ann 200 barred\n")
    expect told.ends_with("frame 200 199 ann ab\n")
  })
}

test "a station that dials in again as it's barred ends up with no session" {
  with_relay(() => {
    join("ann")
    join_operator()
    sim.set_max_delay(0s)
    (first, second, operator) = simulate(
      only: [],
      () => tasks.all(
        () => send_rounded("ann", "frame 7 ab\n"),
        () => send_rounded("again", "station ann-secret-token-1 transmit\nframe 8 ab\n"),
        () => send_rounded("operator", "bar ann\n"),
      ),
    )

    accepted = (first + second).count("ok\n")
    expect first.ends_with(
      if second.contains("welcome") { "bye replaced\n" } else { "bye barred\n" }
    )
    expect second.ends_with("bye barred\n") and operator.count("frame ") == accepted
    expect send_rounded("operator", "stations\n") == "station ann {accepted} barred\nok\n"
  })
}
