// Declaring and withdrawing windows, and passing the right to transmit along the plan.
import tasks
import server/scenarios { close, move_clock, wait }
import ../main { with_relay }
import ./clients {
  declare_pass, dial_operator, join, join_operator, receive_exact, receive_rounded, send_rounded,
  wait_until,
}

with scenarios

test "the right passes from station to station, with a quiet gap between" {
  with_relay(() => {
    declare_pass()
    wait_until(9.7s)
    expect receive_rounded("ann") == ""
    wait_until(10s)
    expect receive_rounded("ann") == "grant @10 @100\n"
    wait_until(100s)
    expect receive_rounded("ann") == "release\n"
    wait_until(101.7s)
    expect receive_rounded("cy") == ""
    wait_until(201s)
    expect receive_rounded("cy") == "grant @102 @200\nrelease\n"
    expect receive_rounded("bob") == ""
    expect receive_rounded("operator") == "link ann @10 @100\nquiet\nlink cy @102 @200\nquiet\n"
  })
}

test "a turn starts and ends on time, even if that's before the timer was going to wake" {
  with_relay(() => {
    join("ann")
    wait_until(5.1s)
    expect send_rounded("ann", "window @5.4 @5.7\n") == "ok\n"
    wait_until(5.7s)
    expect receive_rounded("ann") == "grant @5.4 @5.7\nrelease\n"
  })
}

test "with no gap, a station is still released when the next turn starts" {
  with_relay(flags: ["--station-timeout", "1h", "--gap", "0s"], () => {
    for name in ["ann", "bob", "cy"] { join(name) }
    _ = send_rounded("ann", "window @10 @20\n")
    _ = send_rounded("bob", "window @15 @40\n")
    _ = send_rounded("cy", "window @25 @35\n")
    wait_until(21s)
    expect receive_rounded("ann") == "grant @10 @20\nrelease\n"
    wait_until(30s)
    expect send_rounded("bob", "clear\n") == "grant @20 @40\nrelease\nok\n"
    expect receive_rounded("cy") == "grant @30 @35\n"
  })
}

test "the relay replans when the holder hangs up, dials in again or clears its windows" {
  with_relay(() => {
    declare_pass()
    wait_until(30s)
    _ = receive_rounded("operator")
    wait_until(40s)
    notices = match each(0..3) {
      0 => {
        close("ann")
        "left ann\nquiet\n"
      }
      1 => {
        expect send_rounded("again", "station ann-secret-token-1 transmit\n") == "welcome ann\n"
        expect receive_rounded("ann") == "grant @10 @100\nrelease\nbye replaced\n"
        "left ann\nquiet\njoined ann\n"
      }
      else => {
        expect send_rounded("ann", "clear\n") == "grant @10 @100\nrelease\nok\n"
        "quiet\n"
      }
    }

    expect receive_rounded("operator") == "{notices}plan 2\nturn bob @42 @95\nturn cy @97 @200\n"
    wait_until(42s)
    expect receive_rounded("bob") == "grant @42 @95\n"
  })
}

test "a holder that extends its window keeps its turn" {
  with_relay(() => {
    declare_pass()
    wait_until(30s)
    expect send_rounded("ann", "window @100 @200\n") == "grant @10 @100\ngrant @10 @200\nok\n"
    expect receive_rounded("operator")
      == "link ann @10 @100\nlink ann @10 @200\nplan 1\nturn ann @10 @200\n"
  })
}

test "a station that only listens is never given a turn" {
  with_relay(() => {
    join("ann", "listen")
    expect send_rounded("ann", "window +0 +60000\nplan\n") == "ok\nplan 0\nok\n"
  })
}

test "a window is refused if it's empty, over, past the quota or from the operator" {
  with_relay(() => {
    join("ann")
    join_operator()
    expect send_rounded("ann", each("window @20 @20\n", "window @20 @10\n", "window 0 @0\n"))
      == "error bad_window\n"
    expect send_rounded("operator", "window @10 @20\nclear\n") == "error not_allowed\n".repeat(2)

    windows = List.filled_by(101, i => "window @{10 * i + 10} @{10 * i + 15}\n").join("")
    expect send_rounded("ann", windows) == "{"ok\n".repeat(100)}error too_many_windows\n"
    expect send_rounded("ann", "window @15 @16\n") == "ok\n"
  })
}

test "a withdrawal is refused if it's empty, over, malformed or from the operator" {
  with_relay(() => {
    join("ann")
    join_operator()
    expect send_rounded("ann", each("withdraw +5 +5\n", "withdraw @20 @10\n", "withdraw 0 1\n"))
      == "error bad_window\n"
    expect send_rounded("ann", "withdraw +5\nwithdraw +5 soon\n") == "error bad_line\n".repeat(2)
    expect send_rounded("operator", "withdraw +0 +1000\n") == "error not_allowed\n"
  })
}

test "a shortened turn ends on time, even if that's before the timer was going to wake" {
  with_relay(() => {
    declare_pass()
    wait_until(30.1s)
    expect send_rounded("ann", "withdraw @30.5 @100\n") == "grant @10 @100\ngrant @10 @30.5\nok\n"
    wait_until(30.48s)
    expect receive_exact("ann", timeout: 5ms) == ""
    wait_until(30.52s)
    expect receive_exact("ann", timeout: 5ms) == "release\n"
    wait_until(32.5s)
    expect receive_rounded("bob") == "grant @32.5 @95\n"
  })
}

test "a change to the clock is noticed within a second, and doesn't bring a turn back" {
  with_relay(() => {
    declare_pass()
    wait_until(30s)
    move_clock(2m)
    wait(1s)
    expect receive_rounded("ann") == "grant @10 @100\nrelease\n"
    expect receive_rounded("cy").starts_with("grant @15")
    move_clock(-2m)
    wait(5s)
    expect receive_rounded("ann") == "" and receive_rounded("cy") == ""
  })
}

test "an operator who signs in before the timer notices a jump is told who has the right" {
  with_relay(() => {
    join("ann")
    _ = send_rounded("ann", "window @10 @100\n")
    move_clock(30s)
    expect dial_operator().1.starts_with("link ann @30")
  })
}

test "the operator is sent the new plan if a late start changes it" {
  with_relay(() => {
    for name in ["ann", "bob", "cy"] { join(name) }
    _ = send_rounded("ann", "window @10 @100\n")
    _ = send_rounded("bob", "window @20 @150\n")
    _ = send_rounded("cy", "window @101 @200\n")
    expect dial_operator().1 == "quiet\nplan 2\nturn ann @10 @100\nturn cy @102 @200\n"
    wait_until(5s)
    move_clock(25s)
    expect send_rounded("bob", "ping\n") == "grant @30 @150\nok @30\n"
    expect receive_rounded("operator")
      == "link bob @30 @150\nplan 2\nturn bob @30 @150\nturn cy @152 @200\n"
  })
}

// `simulate` runs this many times. With `only: []` just the order of the relay's tasks changes.
test "of stations that offer the same time at once, only one gets the right" {
  with_relay(() => {
    names = ["ann", "bob", "cy"]
    for name in names { join(name) }
    replies =
      simulate(only: [], () => tasks.map(names, name => send_rounded(name, "window @0 @60\n")))
    expect replies.count(reply => reply.starts_with("grant ")) == 1
    expect replies.count(reply => reply == "ok\n") == 2
  })
}
