// These tests call the relay directly, to check times to the millisecond, and to reach limits that
// a scene would take too long over.

fn with_backlog_of(capacity: downlink.Capacity) -> Relay {
  Relay {
    run: 0,
    radio: Radio { bit_rate: 1200, overhead: 0, lead: 0 },
    standings: all_allowed(["ann"]),
    uplink: Uplink(0, 0, 0),
    downlink: Downlink(capacity),
  }
}

fn frame(number: Int, size: Size = 1) -> Request {
  :frame(Frame { number: u64(number), payload: List.filled(size, u8(0xab)) })
}

fn Relay.drain(edit self, id: SessionId) -> Text {
  var text = ""
  while @has_output(id) { text.add(@take_output(id).text) }
  text
}

test "a long backlog of the largest frames reaches the operator whole and in order" {
  var relay = with_backlog_of(200), tx = Tx.for_test()
  ann = relay.sign_in_station(edit tx, 0, "ann", false)
  for number in 1..=200 { relay.handle(edit tx, 0, ann, frame(number, 512)) }
  expect relay.handle(edit tx, 0, ann, frame(201)) fails :backlog_full

  operator = relay.sign_in_operator(edit tx, 0, none)
  reports = List.filled_by(200, i => "frame {i + 1} {i + 1} ann {"ab".repeat(512)}\n")
  expect relay.drain(operator) == "welcome operator 0\nquiet\nplan 0\n{reports.join("")}"
}

test "an operator who resumes too late is told how many reports it missed" {
  var relay = with_backlog_of(2), tx = Tx.for_test()
  ann = relay.sign_in_station(edit tx, 0, "ann", false)
  operator = relay.sign_in_operator(edit tx, 0, none)
  for number in 1..=4 {
    relay.handle(edit tx, 0, ann, frame(number))
    _ = relay.drain(operator)
  }

  (serial, missed) = each((0, "missed 2\n"), (1, "missed 1\n"), (2, ""))
  again = relay.sign_in_operator(edit tx, 0, Position { run: 0, serial })
  expect relay.drain(again)
    == "welcome operator 0\nquiet\n{missed}plan 0\nframe 3 3 ann ab\nframe 4 4 ann ab\n"
}

test "reports outlast an operator who is dismissed for falling behind" {
  var relay = with_backlog_of(2), tx = Tx.for_test()
  ann = relay.sign_in_station(edit tx, 0, "ann", false)
  operator = relay.sign_in_operator(edit tx, 0, none)
  relay.handle(edit tx, 0, ann, frame(7))
  for _ in 0..300 { relay.sessions.tell_operator(edit tx, "x".repeat(1023)) }
  expect relay.take_output(operator).text.ends_with("bye too_slow\n")

  relay.sign_out(edit tx, 0, operator)
  again = relay.sign_in_operator(edit tx, 0, none)
  expect relay.drain(again) == "welcome operator 0\nquiet\nplan 0\nframe 1 7 ann ab\n"
}

// The options are the defaults, and Ann's turn is from the time 0. Returns her session and the
// operator's too.
fn with_turn_until(end: Time) -> (Relay, SessionId, SessionId) {
  var tx = Tx.for_test()
  var relay = Relay {
    run: 0,
    radio: Radio { bit_rate: 1200, overhead: 300, lead: 250 },
    standings: all_allowed(["ann"]),
    uplink: Uplink(-12_000, 2000, 10_000),
  }

  ann = relay.sign_in_station(edit tx, 0, "ann", true)
  expect relay.ask(0, ann, "window 0 {end}") == "welcome ann\ngrant 0 {end}\nok\n"
  operator = relay.sign_in_operator(edit tx, 0, none)
  _ = relay.drain(operator)
  (relay, ann, operator)
}

fn Relay.ask(edit self, now: Time, id: SessionId, line: Str) -> Text {
  var tx = Tx.for_test()
  request = protocol.parse_request(line, now) else panic("not a request")
  @handle(edit tx, now, id, request) catch refusal { @refuse(id, refusal) }
  @drain(id)
}

const send_large = "send {"ab".repeat(512)}"

test "a slot may end on the horizon, but no later" {
  var (relay, ann, operator) = with_turn_until(300_000)
  expect relay.ask(0, operator, send_large) == "ok ann 250 3964\n"
  expect relay.ask(0, operator, send_large) == "ok ann 3964 7678\n"
  _ = relay.drain(ann)
  for now in [0, 1391] {
    expect relay.ask(now, operator, send_large) == "error queue_full\n"
  }

  expect relay.drain(ann) == ""
  expect relay.ask(1392, operator, send_large) == "ok ann 7678 11392\n"
}

test "a command that would end after both the turn and the horizon gets no_time" {
  var (relay, _, operator) = with_turn_until(9000)
  for _ in 0..2 { _ = relay.ask(0, operator, send_large) }
  expect relay.ask(0, operator, send_large) == "error no_time\n"
  expect relay.ask(0, operator, "send c0ffee") == "ok ann 7678 7998\n"
}

test "the horizon goes by the clock, even if that has been set back" {
  var (relay, _, operator) = with_turn_until(300_000)
  expect relay.ask(60_000, operator, "ping") == "ok 60000\n"
  expect relay.ask(50_569, operator, "send c0ffee") == "error queue_full\n"
  expect relay.ask(50_570, operator, "send c0ffee") == "ok ann 60250 60570\n"
}

test "a barred session stays dead after an unbar, and its end doesn't disturb the next one" {
  var (relay, ann, operator) = with_turn_until(300_000)
  var tx = Tx.for_test()
  expect relay.ask(0, operator, "bar ann") == "left ann\nquiet\nok\nplan 0\n"
  expect relay.ask(0, ann, "frame 7 ab") == "release\nbye barred\n"
  expect relay.ask(0, operator, "unbar ann") == "ok\n"
  again = relay.sign_in_station(edit tx, 0, "ann", true)
  for line in ["frame 7 ab", "window 0 9000"] { expect relay.ask(0, ann, line) == "" }
  relay.sign_out(edit tx, 0, ann)
  expect relay.ask(0, again, "stations") == "welcome ann\nstation ann 0 transmit\nok\n"
  expect relay.drain(operator) == "joined ann\n"
}

test "the queue remembers 1,000 commands" {
  var relay = with_backlog_of(1), tx = Tx.for_test()
  operator = relay.sign_in_operator(edit tx, 0, none)
  _ = relay.drain(operator)
  for id in 1..=1000 { expect relay.ask(0, operator, "queue {id} ab") == "ok\n" }
  expect relay.ask(0, operator, "queue 1001 ab") == "error too_many_commands\n"
  expect relay.ask(0, operator, "queue 3 ab") == "ok\n"
  expect relay.ask(0, operator, "queue 3 cd") == "error id_in_use\n"
}
