// Stopping the relay, and starting it again.
import tasks
import server/scenarios {
  checkpoint, close, kill, send_sigterm, start, wait, write_bytes, write_bytes_until,
}
import ../main { launch, with_machine, with_relay }
import ./clients {
  book_two_large, dial_operator, expect_goodbye, join, join_operator, large, receive_exact,
  receive_rounded, send_exact, send_rounded, wait_until,
}

with scenarios

// Sends SIGTERM, and runs `meanwhile` as the relay stops, which it has to do in good time.
fn while_stopping(meanwhile: concurrent fn()) {
  since = checkpoint()
  tasks.all(
    () => {
      send_sigterm()
      expect since.exit_codes() == [0] and checkpoint().at - since.at < 5000
    },
    () => {
      wait(10ms)
      meanwhile()
    },
  )
}

fn read_to_end(connection: Str, last_words: Str = "") -> Text {
  write_bytes_until(connection, last_words, 5s, reply => reply.is_closed()).bytes().utf8_lossy()
}

test "a shutdown doesn't wait for an idle client" {
  with_relay(() => {
    join_operator()
    since = checkpoint()
    send_sigterm()
    expect since.exit_codes() == [0]
    expect checkpoint().at - since.at < 1000
    expect_goodbye("operator", "", "shutdown")
  })
}

test "a command that got `ok` reaches the holder before the goodbye, and a later one is refused" {
  (before, after) = each(("", "send c0ffee\n"), ("send c0ff", "ee\n"))
  with_relay(() => {
    join("ann")
    _ = send_rounded("ann", "window @0 @100\n")
    _ = dial_operator()
    _ = send_rounded("stranger", "sta")
    wait_until(5s)
    expect send_rounded("operator", "send aa\n{before}") == "ok ann @5.25 @5.56\n"
    while_stopping(() => {
      wait(1.5s)
      expect send_rounded("operator", after).trim_prefix("error stopping\n") == "bye shutdown\n"
    })

    expect receive_rounded("ann") == "transmit @5.25 @5.56 aa\nbye shutdown\n"
  })
}

test "a first line that's finished after SIGTERM is still judged, but signs nobody in" {
  (line, reason) = each(
    ("station ann-secret-token-1 transmit", "shutdown"),
    ("operator operator-secret-token", "shutdown"),
    ("station guess transmit", "bad_token"),
    ("dance", "bad_line"),
  )
  with_relay(() => {
    expect send_rounded("stranger", line[..2]) == ""
    while_stopping(() => {
      wait(500ms)
      expect read_to_end("stranger", "{line[2..]}\n") == "bye {reason}\n"
    })
  })
}

type Party = ann | bob | operator | stranger

type LineChoice = Int where 0 <= it <= 3
type Tenths = Int where 1 <= it <= 7  // of a second

// The client has written the start of its line when SIGTERM comes. After `delay`, it writes the
// rest or hangs up.
data Straggler { choice: LineChoice, delay: Tenths, hangs_up: Bool }

fn line_of(party: Party, choice: LineChoice) -> Str {
  lines: [Str] = match party {
    :ann => ["clear", "withdraw +0 +9000", "window +0 +900000", "frame 7 ab"]
    :bob => ["window +0 +900000", "clear", "ping", "dance"]
    :operator => ["send c0ffee", "queue 99 ab", "bar ann", "cancel all"]
    :stranger => [
      "station ann-secret-token-1 transmit",
      "station cy-secret-token-1 transmit",
      "operator operator-secret-token",
      "station bob-secret-token-1 listen",
    ]
  }

  lines[choice]
}

// As the relay stops, a queued command is about to be booked, or Ann's turn to pass to Bob.
test "from SIGTERM on, the relay does nothing for anyone" (
  stragglers: [Straggler?; 4],
  has_upload: Bool,
) {
  with_relay(flags: ["--station-timeout", "1h", "--gap", "0s"], () => {
    for name in ["ann", "bob"] { join(name) }
    _ = send_rounded("ann", "window @0 @{if has_upload { 50.0 } else { 9.6 }}\n")
    _ = send_rounded("bob", "window @0 @100\n")
    _ = dial_operator()
    wait_until(9s)
    if has_upload {
      _ = send_rounded("operator", List.filled_by(9, id => "queue {id} ab\n").join(""))
    }

    for at, party in Party.all {
      if stragglers[at] is some(straggler) {
        _ = write_bytes(party.name, line_of(party, straggler.choice)[..2], 0s)
      }
    }

    // Nothing is due in the moment before SIGTERM, so all that's owed can be read first.
    wait_until(9.3s)
    _ = tasks.map(["ann", "bob", "operator"], name => receive_exact(name, timeout: 5ms))
    while_stopping(() => tasks.each_index(4, at => {
      party = Party.all[at]
      var rest = ""
      if stragglers[at] is some(straggler) {
        wait(100ms * straggler.delay)
        if straggler.hangs_up { return close(party.name) }
        rest = "{line_of(party, straggler.choice)[2..]}\n"
      } else if party is :stranger {
        return
      }

      expect read_to_end(party.name, rest).trim_prefix("error stopping\n") == "bye shutdown\n"
    }))
  })
}

// Nobody reads until after SIGTERM. The network holds about 60 of the largest frames or commands,
// and the rest wait in the relay. Ann and the operator may be partway through a line, and Bob
// reports some more frames just as the signal comes.
test "whatever got `ok` is delivered before the goodbye" {
  (frames, commands) = each((0, 0), (1, 1), (250, 0), (0, 250), (250, 250))
  (is_queued, has_half_lines) = (each(false, true), each(false, true))
  with_relay(flags: ["--bit-rate", "10000000", "--overhead", "0s"], () => {
    for name in ["ann", "bob"] { join(name) }
    _ = send_rounded("ann", "window @0 @100\n")
    _ = dial_operator()
    half_line = if has_half_lines { "pi" } else { "" }
    _ = send_rounded("ann", half_line)
    upload =
      List.filled_by(commands, id => "{if is_queued { "queue {id}" } else { "send" }} {large}\n")
    replies = send_rounded("operator", upload.join("") + half_line)
    oks = send_rounded("bob", List.filled_by(frames, n => "frame {n} {large}\n").join(""))
    _ = write_bytes("bob", List.filled_by(20, n => "frame {frames + n} ab\n").join(""), 0s)
    while_stopping(() => {
      wait(0.5s)
      [ann, bob, operator] =
        tasks.map(["ann", "bob", "operator"], name => read_to_end(name)) else panic("not three")
      expect [ann, bob, operator].all(told => told.ends_with("bye shutdown\n"))
      reports = operator.lines().filter(line => line.starts_with("frame "))
      expect reports.map(line => line.words().get(2)?.to_int())
        == List.filled_by((oks + bob).count("ok\n"), n => some(n))
      expect ann.count("transmit ")
        == replies.count("ok ann ") + (replies + operator).count(" booked ann ")
    })
  })
}

test "after a restart, nobody gets a turn for a horizon and a gap, but all else works" {
  with_relay(() => {
    wait_until(10s)
    kill()
    start([])
    join("ann")
    expect send_rounded("ann", "window @0 @100\n") == "ok\n"
    expect dial_operator().1 == "quiet\nplan 1\nturn ann @22 @100\n"
    wait_until(15s)
    expect send_rounded("ann", "frame 7 beef\n") == "ok\n"
    expect send_rounded("operator", "send c0ffee\n") == "frame 1 7 ann beef\nerror no_link\n"
    wait_until(22s)
    expect receive_rounded("ann") == "grant @22 @100\n"
  })
}

test "after a restart, the next turn waits for the slots that were given out before" {
  with_relay(() => {
    sent = book_two_large()
    kill()
    start([])
    close("bob")
    join("bob")
    expect send_rounded("bob", "window +0 @290\n") == "ok\n"
    told = send_exact("again", "operator operator-secret-token\n")
    [started, _, turn_start, _] =
      told.words().filter_map(word => word.to_int()) else panic("not one turn")
    expect turn_start >= sent + 7678 + 2000
    expect turn_start == started + 12_000
  })
}

test "a relay that's still stopping gives no slot, so another can start as soon as the port is free" {
  flags = "--gap 500ms --horizon 4s"
  with_machine(() => {
    stopping = launch(flags)
    wait_until(0.1s)
    join("ann")
    _ = send_rounded("ann", "window +0 +100000\n")
    _ = dial_operator()
    _ = send_rounded("operator", List.filled_by(5, id => "queue {id} {large}\n").join(""))
    wait_until(6.6s)
    expect send_rounded("ann", "frame 7 ab").ends_with("\ntransmit @4.75 @8.46 {large}\n")
    wait_until(6.85s)
    stopping.signal(:term)
    wait_until(6.9s)
    _ = launch(flags)
    wait_until(7s)
    join("bob")
    _ = send_rounded("bob", "window +0 @100\n")
    _ = dial_operator("", "again")
    wait_until(11.41s)
    expect send_rounded("again", "send cd\n") == "link bob @11.4 @100\nok bob @11.66 @11.97\n"
    expect_goodbye("ann", "", "shutdown")
    expect stopping.exit_code() == 0
  })
}
