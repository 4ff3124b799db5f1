// The command queue. Its times are checked to the millisecond in ../relay/booking.tests.
import sim
import tasks
import server/scenarios { close, kill, start, write_bytes }
import ../main { with_relay }
import ./clients {
  command, dial_operator, join, join_operator, large, receive_exact, receive_rounded, send_exact,
  send_rounded, wait_until, with_short_times,
}

with scenarios

test "commands can be queued with no link, and asking again is safe" {
  with_relay(() => {
    join_operator()
    expect send_rounded(
      "operator",
      "commands\nqueue 9 c0ffee\nqueue 18446744073709551615 ab\nqueue 0 ab\n",
    ) == "ok\n".repeat(4)
    expect send_rounded("operator", "queue 09 C0FFEE\nqueue 9 beef\n")
      == "ok waiting\nerror id_in_use\n"
    expect send_rounded("operator", "commands\n")
      == "command 9 waiting\ncommand 18446744073709551615 waiting\ncommand 0 waiting\nok\n"
  })
}

test "repeating a command that's over says so, and doesn't send it" {
  with_relay(() => {
    join_operator()
    wait_until(5.1s)
    expect write_bytes("operator", "queue 1 aa +100\n", 0s).bytes().is_empty()
    wait_until(5.21s)
    expect receive_exact("operator", timeout: 5ms) == "ok\ncommand 1 expired\n"
    expect send_rounded("operator", "queue 1 aa +100000\nqueue 1 bb\n")
      == "ok expired\nerror id_in_use\n"
    expect send_rounded("operator", "queue 2 bb\nqueue 2 bb\n") == "ok\nok waiting\n"
    expect send_rounded("operator", "cancel 2\nqueue 2 bb\n")
      == "command 2 canceled\nok canceled\nok canceled\n"

    join("ann")
    expect send_rounded("ann", "window @10 @20\n") == "ok\n"
    wait_until(21s)
    expect receive_rounded("ann") == "grant @10 @20\nrelease\n"
  })
}

test "repeating a command that has a slot says so, and doesn't give it another" {
  with_relay(() => {
    join("ann")
    _ = send_rounded("ann", "window @0 @100\n")
    _ = dial_operator()
    wait_until(5s)
    expect send_rounded("operator", "queue 3 cc\nqueue 3 cc\n")
      == "ok\ncommand 3 booked ann @5.25 @5.56\nok booked\n"
    ["transmit", slot, _, "cc"] =
      receive_exact("ann", timeout: 5ms).words().list() else panic("not one slot")
    expect send_exact("ann", "sent {slot}\n") == "ok\n"
    expect send_rounded("operator", "queue 3 cc\n") == "command 3 sent ann @5.25 @5.56\nok sent\n"
    wait_until(20s)
    expect receive_rounded("ann") == ""
  })
}

test "a restart empties the queue" {
  with_relay(() => {
    join_operator()
    expect send_rounded("operator", "queue 1 ab\n") == "ok\n"
    kill()
    start([])
    _ = dial_operator("", "again")
    expect send_rounded("again", "commands\nqueue 1 cd\n") == "ok\nok\n"
  })
}

test "a request about the queue is refused if it's malformed, or from the wrong side" {
  with_relay(() => {
    join("ann")
    join_operator()
    for line in [
      "queue x ab",
      "queue 1",
      "queue -1 ab",
      "queue 1 {large}ab",
      "queue 1 ab soon",
      "commands 1",
      "cancel",
      "cancel x",
    ] {
      expect send_rounded("operator", "{line}\n") == "error bad_line\n"
    }

    expect send_rounded("ann", "sent\nskipped\nsent x\n") == "error bad_line\n".repeat(3)
    expect send_rounded("operator", "sent 5\nskipped 5\n") == "error not_allowed\n".repeat(2)
    for line in ["queue 1 ab", "cancel 1", "cancel all", "commands"] {
      expect send_rounded("ann", "{line}\n") == "error not_allowed\n"
    }

    expect send_rounded("operator", "commands\n") == "ok\n"
  })
}

test "the timer books a command that's due before it was going to wake" {
  with_relay(() => {
    join("ann")
    _ = send_rounded("ann", "window @0 @100\n")
    _ = dial_operator()
    wait_until(5.1s)
    expect send_rounded("operator", "queue 1 {command}\nqueue 2 c0ffee\n")
      == "ok\ncommand 1 booked ann @5.35 @6.65\nok\n"
    wait_until(5.38s)
    expect receive_exact("operator", timeout: 5ms) == ""
    wait_until(5.42s)
    expect receive_rounded("operator", timeout: 5ms) == "command 2 booked ann @6.65 @6.97\n"
  })
}

test "the queue waits for a holder that isn't reading, and goes on as soon as it does" {
  with_relay(flags: ["--bit-rate", "10000000", "--overhead", "0s"], () => {
    join("ann")
    _ = send_rounded("ann", "window @0 @1000\n")
    _ = dial_operator()
    told = send_rounded("operator", List.filled_by(600, id => "queue {id} {large}\n").join(""))
    booked = told.count(" booked ")
    expect told.count("ok\n") == 600 and 100 < booked < 300
    wait_until(3.3s)
    expect receive_rounded("operator") == ""
    expect receive_rounded("ann").count("transmit ") == 600
    expect receive_rounded("operator").count(" booked ") == 600 - booked
  })
}

test "when the holder hangs up and there's no gap, the queue goes on at once" {
  with_relay(flags: ["--station-timeout", "1h", "--gap", "0s"], () => {
    for name in ["ann", "bob"] { join(name) }
    _ = send_rounded("ann", "window @0 @7\n")
    _ = send_rounded("bob", "window @0 @100\n")
    _ = dial_operator()
    wait_until(5.1s)
    expect send_rounded("operator", "queue 1 {large}\n") == "ok\n"
    wait_until(5.5s)
    close("ann")
    expect receive_rounded("bob") == "grant @5.5 @100\ntransmit @5.75 @9.46 {large}\n"
  })
}

test "an upload crosses a handover while the operator is away" {
  with_relay(() => {
    for name in ["ann", "bob"] { join(name) }
    _ = send_rounded("ann", "window @10 @19\n")
    _ = send_rounded("bob", "window @11 @300\n")
    _ = dial_operator()
    expect send_rounded(
      "operator",
      "queue 1 {large}\nqueue 2 {large}\nqueue 3 {large}\nqueue 4 c0ffee\n",
    ) == "ok\n".repeat(4)
    close("operator")

    // Each station says `sent` as each of its slots ends.
    var slots = List<Text>()
    for (name, ends) in [("ann", 13.964s), ("ann", 17.678s), ("bob", 24.964s), ("bob", 25.284s)] {
      wait_until(ends)
      for line in receive_exact(name, timeout: 5ms).lines() {
        if line.words().list() is ["transmit", start, _, _] { slots.push(start) }
      }

      expect send_exact(name, "sent {slots.remove(0)}\n") == "ok\n"
    }

    wait_until(26s)
    expect dial_operator("", "again").1 == "link bob @21 @300\nplan 1\nturn bob @21 @300\n"
    expect send_rounded("again", "commands\n")
      == "command 1 sent ann @10.25 @13.96\ncommand 2 sent ann @13.96 @17.68\n"
        + "command 3 sent bob @21.25 @24.96\ncommand 4 sent bob @24.96 @25.28\nok\n"
    expect send_rounded("again", "queue 4 C0FFEE\nqueue 4 beef\n") == "ok sent\nerror id_in_use\n"
    wait_until(60s)
    expect receive_rounded("bob") == "" and receive_rounded("again") == ""
  })
}

test "README.md's upload goes as it shows" {
  with_relay(flags: ["--overhead", "20s", "--horizon", "30s", "--station-timeout", "1h"], () => {
    join_operator()
    expect send_rounded("operator", "queue 1 c0ffee\nqueue 2 beef\n") == "ok\nok\n"
    for (name, time, window) in [("ann", 10s, "+60000 +90000"), ("bob", 20s, "+60000 +130000")] {
      join(name)
      wait_until(time)
      expect send_rounded(name, "window {window}\n") == "ok\n"
    }

    for (name, time, expected) in [
      ("ann", 94s, "grant @70 @100\ntransmit @70.25 @90.27 c0ffee\n"),
      ("bob", 126s, "grant @102 @150\ntransmit @102.25 @122.26 beef\n"),
    ] {
      wait_until(time)
      told = receive_exact(name)
      expect with_short_times(told) == expected
      expect send_exact(name, "sent {told.words().list()[4]}\n") == "ok\n"
    }

    wait_until(151s)
    for name in ["ann", "bob"] { expect receive_rounded(name) == "release\n" }
    expect receive_rounded("operator") == """
      joined ann
      plan 1
      turn ann @70 @100
      joined bob
      plan 2
      turn ann @70 @100
      turn bob @102 @150
      link ann @70 @100
      command 1 booked ann @70.25 @90.27
      command 1 sent ann @70.25 @90.27
      quiet
      link bob @102 @150
      command 2 booked bob @102.25 @122.26
      command 2 sent bob @102.25 @122.26
      quiet

      """
  })
}

test "a skip that races a cancel books the command again only if it came first" {
  with_relay(() => {
    for name in ["ann", "bob"] { join(name) }
    _ = send_rounded("ann", "window @0 @100\n")
    _ = dial_operator()
    wait_until(5s)
    slot = send_exact("operator", "queue 1 c0ffee\n").words().get(5)?.to_int() else panic("no slot")
    _ = receive_rounded("ann")
    sim.set_max_delay(0s)
    (ann, bob, operator) = simulate(
      only: [],
      () => tasks.all(
        () => send_rounded("ann", "skipped {slot}\n"),
        () => send_rounded("bob", "sent {slot}\n"),
        () => send_rounded("operator", "cancel 1\n"),
      ),
    )

    expect bob == "ok\n"
    if operator.starts_with("ok") {
      expect operator == "ok booked\ncommand 1 canceled\n" and ann == "ok\n"
    } else {
      expect operator == "command 1 waiting\ncommand 1 booked ann @5.57 @5.89\nok booked\n"
      expect ann == "ok\ntransmit @5.57 @5.89 c0ffee\n"
      expect send_rounded("ann", "skipped {slot + 320}\n") == "ok\n"
      expect receive_rounded("operator") == "command 1 canceled\n"
    }
  })
}
