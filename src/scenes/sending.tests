// The operator's `send`, and the slots that it's given.
import sim
import tasks
import server/scenarios { close }
import ../main { with_relay }
import ./clients {
  book_two_large, command, declare_pass, dial_operator, join, large, origin, receive_exact,
  receive_rounded, send_rounded, wait_until,
}

with scenarios

test "a command goes to the holder alone, and only if it fits in the rest of its window" {
  with_relay(() => {
    declare_pass()
    expect send_rounded("operator", "send {command}\n") == "error no_link\n"
    wait_until(97s)
    expect send_rounded("operator", "send {command}\n".repeat(3) + "send c0ffee\n")
      == "link ann @10 @100\nok ann @97.25 @98.55\nok ann @98.55 @99.85\n"
        + "error no_time\n".repeat(2)
    expect receive_rounded("ann")
      == "grant @10 @100\ntransmit @97.25 @98.55 {command}\ntransmit @98.55 @99.85 {command}\n"
    wait_until(101s)
    expect send_rounded("operator", "send c0ffee\n") == "quiet\nerror no_link\n"
    wait_until(103s)
    expect send_rounded("operator", "send C0FFEE\n") == "link cy @102 @200\nok cy @103.25 @103.57\n"
    expect receive_rounded("cy") == "grant @102 @200\ntransmit @103.25 @103.57 c0ffee\n"
    expect receive_rounded("ann") == "release\n" and receive_rounded("bob") == ""
  })
}

// The timer last woke at @99, and by that time this command would still have fitted.
test "a command is judged by the time at which it arrives" {
  with_relay(() => {
    declare_pass()
    wait_until(50s)
    _ = receive_rounded("operator")
    wait_until(50.6s)
    expect send_rounded("operator", "send c0ffee\n") == "ok ann @50.85 @51.17\n"
    wait_until(99.6s)
    expect send_rounded("operator", "send c0ffee\n") == "error no_time\n"
    wait_until(100s)
    expect receive_rounded("ann") == "grant @10 @100\ntransmit @50.85 @51.17 c0ffee\nrelease\n"
  })
}

test "the next station waits for the commands of one that dropped" {
  with_relay(() => {
    declare_pass()
    wait_until(30s)
    expect send_rounded("operator", "send {command}\n".repeat(2))
      .ends_with("ok ann @31.55 @32.85\n")
    close("ann")
    expect receive_rounded("operator")
      == "left ann\nquiet\nplan 2\nturn bob @34.85 @95\nturn cy @97 @200\n"
  })
}

test "the silence after a holder clears is short, however many commands were sent" {
  with_relay(() => {
    sent = book_two_large()
    replies = send_rounded("operator", "send {large}\n".repeat(48))
    wait_until(31s)
    ann_told = send_rounded("ann", "clear\n")
    expect receive_exact("operator", timeout: 5ms)
      == "quiet\nplan 1\nturn bob {sent + 9678} {origin + 290_000}\n"
    expect replies == "error queue_full\n".repeat(48) and ann_told == "release\nok\n"
  })
}

test "the shortest horizon has room for the largest command" {
  with_relay(flags: ["--station-timeout", "1h", "--horizon", "3964ms"], () => {
    join("ann")
    _ = send_rounded("ann", "window @0 @100\n")
    _ = dial_operator()
    replies = send_rounded("operator", "send {large}\nsend c0ffee\n").lines()
    expect replies[0].starts_with("ok ann ") and replies[1] == "error queue_full"
  })
}

test "a command that races the holder's `clear` is refused, or holds back the next turn" {
  with_relay(() => {
    declare_pass()
    wait_until(30s)
    for connection in ["ann", "operator"] { _ = receive_rounded(connection) }
    wait_until(40s)
    sim.set_max_delay(0s)
    (ann, operator) = simulate(only: [], () => {
      tasks.all(
        () => send_rounded("ann", "clear\n"),
        () => send_rounded("operator", "send {command}\n"),
      )
    })

    wait_until(45s)
    if operator.contains("error no_link\n") {
      expect ann == "release\nok\n" and receive_rounded("bob") == "grant @42 @95\n"
    } else {
      expect operator.starts_with("ok ann @40.25 @41.55\n")
      expect ann == "transmit @40.25 @41.55 {command}\nrelease\nok\n"
      expect receive_rounded("bob") == "grant @43.55 @95\n"
    }
  })
}

test "a command that races a withdrawal of its time is refused, or holds back the next turn" {
  with_relay(() => {
    declare_pass()
    wait_until(30s)
    for connection in ["ann", "operator"] { _ = receive_rounded(connection) }
    wait_until(40s)
    sim.set_max_delay(0s)
    (ann, operator) = simulate(only: [], () => {
      tasks.all(
        () => send_rounded("ann", "withdraw @41 @100\n"),
        () => send_rounded("operator", "send {command}\n"),
      )
    })

    wait_until(45s)
    expect receive_rounded("ann") == "release\n"
    if operator.contains("error no_time\n") {
      expect ann == "grant @10 @41\nok\n" and receive_rounded("bob") == "grant @43 @95\n"
    } else {
      expect operator.starts_with("ok ann @40.25 @41.55\n")
      expect ann == "transmit @40.25 @41.55 {command}\ngrant @10 @41\nok\n"
      expect receive_rounded("bob") == "grant @43.55 @95\n"
    }
  })
}

test "a station can't send a command" {
  with_relay(() => {
    declare_pass()
    wait_until(30s)
    expect send_rounded("ann", "send c0ffee\n") == "grant @10 @100\nerror not_allowed\n"
  })
}

test "commands are refused while the holder isn't reading, and each one that's accepted reaches it" {
  with_relay(flags: ["--bit-rate", "1000000", "--overhead", "0s"], () => {
    join("ann")
    _ = send_rounded("ann", "window @0 @1000\n")
    _ = dial_operator()
    replies = send_rounded("operator", "send {"ab".repeat(512)}\n".repeat(300)).lines()
    accepted = replies.count(reply => reply.starts_with("ok ann "))
    expect 100 < accepted < 300
    expect replies[accepted..] == List.filled(300 - accepted, "error station_busy")
    expect receive_rounded("ann").count("transmit ") == accepted
  })
}
