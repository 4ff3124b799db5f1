// Merging frames, crediting their listeners, and resuming after a lost connection.
import tasks
import server/scenarios { close, kill, start, wait, write_bytes }
import ../main { with_relay }
import ./clients {
  dial_operator, expect_goodbye, join, join_operator, receive_rounded, send_rounded, wait_until,
}

with scenarios

test "a frame reaches the operator once, with a credit for each other listener" {
  with_relay(() => {
    join("ann")
    join("bob", "listen")
    join_operator()
    expect send_rounded("ann", "frame 7 AB\nframe 7 ab\n") == "ok\nok\n"
    expect send_rounded("bob", "frame 8 cd\nframe 7 ab\nframe 7 ab\n") == "ok\nok\nok\n"
    expect receive_rounded("operator") == "frame 1 7 ann ab\nframe 2 8 bob cd\ncredit 3 7 bob 1\n"

    // Dialing in again earns no second credit.
    close("ann")
    join("ann")
    expect send_rounded("ann", "frame 7 ab\n") == "ok\n"
    expect send_rounded("operator", "frame 9 ef\n") == "left ann\njoined ann\nerror not_allowed\n"
  })
}

test "a damaged copy doesn't hide the good one" {
  with_relay(() => {
    join("ann")
    join("bob")
    join_operator()
    expect send_rounded("ann", "frame 7 00\n") == "ok\n"
      and send_rounded("bob", "frame 7 ab\n") == "ok\n"
    expect receive_rounded("operator") == "frame 1 7 ann 00\nframe 2 7 bob ab\n"
  })
}

test "frames wait for an operator who is away" {
  with_relay(() => {
    join("ann")
    join_operator()
    close("operator")
    expect send_rounded("ann", List.filled_by(200, i => "frame {i} ab\n").join(""))
      == "ok\n".repeat(200)
    lines = dial_operator().1.lines()
    expect lines[2..].join("\n") == List.filled_by(200, i => "frame {i + 1} {i} ann ab").join("\n")
  })
}

test "of stations that report a frame at once, one delivers it and the rest are credited" {
  with_relay(() => {
    names = ["ann", "bob", "cy"]
    for name in names { join(name) }
    join_operator()
    replies = simulate(only: [], () => tasks.map(names, name => send_rounded(name, "frame 7 ab\n")))
    expect replies == ["ok\n", "ok\n", "ok\n"]
    lines = receive_rounded("operator").lines().map(line => line.words().map(word => Text(word)))
    expect lines.map(words => "{words[0]} {words[4]}") == ["frame ab", "credit 1", "credit 1"]
    expect lines.map(words => words[3]).sorted().join(" ") == "ann bob cy"
  })
}

test "an operator who says what it last received gets the rest, and nothing twice" {
  with_relay(() => {
    join("ann")
    (run, _) = dial_operator()
    _ = send_rounded("ann", "frame 7 aa\nframe 8 bb\nframe 9 cc\n")

    // All three were written to the old connection, but only the first got through.
    expect dial_operator("{run} 1", "again").1
      == "quiet\nplan 0\nframe 2 8 ann bb\nframe 3 9 ann cc\n"
    expect receive_rounded("operator").ends_with("bye replaced\n")

    // A serial that was never used is refused, and the session that's open carries on.
    expect_goodbye("ahead", "operator operator-secret-token {run} 4\n", "bad_serial")
    _ = send_rounded("ann", "frame 10 dd\n")
    expect receive_rounded("again") == "frame 4 10 ann dd\n"
  })
}

test "a serial from before a restart doesn't hide newer frames" {
  with_relay(() => {
    (run, _) = dial_operator()
    kill()
    start([])
    join("ann")
    _ = send_rounded("ann", "frame 7 aa\n")
    expect dial_operator("{run} 1", "again").1 == "quiet\nplan 0\nframe 1 7 ann aa\n"
  })
}

test "a serial that the operator can't have received doesn't make the relay skip frames" {
  with_relay(() => {
    (run, _) = dial_operator()
    close("operator")
    join("ann")
    _ = send_rounded("ann", "frame 7 aa\nframe 8 bb\n")
    expect_goodbye("ahead", "operator operator-secret-token {run} {each(1, 2)}\n", "bad_serial")
    expect dial_operator("{run} 0").1 == "quiet\nplan 0\nframe 1 7 ann aa\nframe 2 8 ann bb\n"
  })
}

test "an operator who resumes from an early serial, and drops, can still resume from a later one" {
  with_relay(() => {
    join("ann")
    (run, _) = dial_operator()
    _ = send_rounded("ann", List.filled_by(500, i => "frame {i} {"ab".repeat(512)}\n").join(""))
    expect receive_rounded("operator").count("frame ") == 500
    _ = write_bytes("early", "operator operator-secret-token {run} 0\n", 0s)
    wait(1s)
    expect dial_operator("{run} 499", "again").1
      == "quiet\nplan 0\nframe 500 499 ann {"ab".repeat(512)}\n"
  })
}

test "the list of stations shows their credits, and when they're next in view" {
  with_relay(() => {
    join("cy")
    join("bob", "listen")
    join("ann")
    _ = send_rounded("bob", "window @70 @80\nwindow @40 @50\nwindow @10 @20\n")
    _ = send_rounded("bob", "frame 7 aa\nframe 8 bb\nframe 7 aa\n")
    _ = send_rounded("cy", "frame 7 aa\n")
    close("cy")
    _ = dial_operator()
    wait_until(30s)
    expect send_rounded("operator", "stations\n")
      == "station ann 0 transmit\nstation bob 2 listen @40 @50\nstation cy 1 away\nok\n"
    join("cy")
    expect send_rounded("cy", "stations\n").ends_with("station cy 1 transmit\nok\n")
  })
}
