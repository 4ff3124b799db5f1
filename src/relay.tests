// These tests call the relay directly, to check times to the millisecond, and to reach limits that
// a scene would take too long over.
import ./queue_model { Model }

const default_radio = Radio { bit_rate: 1200, overhead: 300, lead: 250 }

// Nobody is signed in, RUN is 0, and the wait at the start was over well before the time 0.
fn new_relay(
  gap: Size = 2000,
  horizon: Size = 10_000,
  radio: Radio = default_radio,
  names: [Text] = ["ann", "bob", "cy"],
  backlog: downlink.Capacity = max_reports,
) -> Relay {
  Relay { ..Relay(-20_000, gap, horizon, radio, names), run: 0, downlink: Downlink(backlog) }
}

fn frame(number: Int, size: Size = 1) -> Request {
  :frame(Frame { number: u64(number), payload: List.filled(size, u8(0xab)) })
}

fn Relay.drain(edit self, id: SessionId) -> Text {
  var text = "", tx = Tx.for_test()
  while @has_output(id) { text.add(@take_output(edit tx, id).text) }
  text
}

test "a long backlog of the largest frames reaches the operator whole and in order" {
  var relay = new_relay(backlog: 200), tx = Tx.for_test()
  ann = relay.sign_in_station(edit tx, 0, "ann", false)
  for number in 1..=200 { relay.handle(edit tx, 0, ann, frame(number, 512)) }
  expect relay.handle(edit tx, 0, ann, frame(201)) fails :backlog_full

  operator = relay.sign_in_operator(edit tx, 0, none)
  reports = List.filled_by(200, i => "frame {i + 1} {i + 1} ann {"ab".repeat(512)}\n")
  expect relay.drain(operator) == "welcome operator 0\nquiet\nplan 0\n{reports.join("")}"
}

test "an operator who resumes too late is told how many reports it missed" {
  var relay = new_relay(backlog: 2), tx = Tx.for_test()
  ann = relay.sign_in_station(edit tx, 0, "ann", false)
  operator = relay.sign_in_operator(edit tx, 0, none)
  for number in 1..=4 {
    relay.handle(edit tx, 0, ann, frame(number))
    _ = relay.drain(operator)
  }

  (serial, missed) = each((0, "missed 2\n"), (1, "missed 1\n"), (2, ""))
  again = relay.sign_in_operator(edit tx, 0, Position { run: 0, serial })
  expect relay.drain(again)
    == "welcome operator 0\nquiet\n{missed}plan 0\nframe 3 3 ann ab\nframe 4 4 ann ab\n"
}

test "reports outlast an operator who is dismissed for falling behind" {
  var relay = new_relay(backlog: 2), tx = Tx.for_test()
  ann = relay.sign_in_station(edit tx, 0, "ann", false)
  operator = relay.sign_in_operator(edit tx, 0, none)
  relay.handle(edit tx, 0, ann, frame(7))
  for _ in 0..300 { relay.sessions.tell_operator(edit tx, "x".repeat(1023)) }
  expect relay.take_output(edit tx, operator).text.ends_with("bye too_slow\n")

  relay.sign_out(edit tx, 0, operator)
  again = relay.sign_in_operator(edit tx, 0, none)
  expect relay.drain(again) == "welcome operator 0\nquiet\nplan 0\nframe 1 7 ann ab\n"
}

fn Relay.ask(edit self, now: Time, id: SessionId, line: Str) -> Text {
  var tx = Tx.for_test()
  request = protocol.parse_request(line, now) else panic("not a request")
  carry_out(edit self, edit tx, now, id, request) catch refusal { @refuse(id, refusal) }
  @drain(id)
}

const send_large = "send {"ab".repeat(512)}"

test "a slot may end on the horizon, but no later" {
  var pass = with_turn_until(300_000)
  expect pass.ask(send_large) == "ok ann 250 3964\n"
  expect pass.ask(send_large) == "ok ann 3964 7678\n"
  _ = pass.relay.drain(pass.ann)
  for now in [0, 1391] {
    pass.now = now
    expect pass.ask(send_large) == "error queue_full\n"
  }

  expect pass.relay.drain(pass.ann) == ""
  pass.now = 1392
  expect pass.ask(send_large) == "ok ann 7678 11392\n"
}

test "a command that would end after both the turn and the horizon gets no_time" {
  var pass = with_turn_until(9000)
  for _ in 0..2 { _ = pass.ask(send_large) }
  expect pass.ask(send_large) == "error no_time\n"
  expect pass.ask("send c0ffee") == "ok ann 7678 7998\n"
}

test "the horizon goes by the clock, even if that has been set back" {
  var pass = with_turn_until(300_000)
  pass.now = 60_000
  expect pass.ask("ping") == "ok 60000\n"
  pass.now = 50_569
  expect pass.ask("send c0ffee") == "error queue_full\n"
  pass.now = 50_570
  expect pass.ask("send c0ffee") == "ok ann 60250 60570\n"
}

test "a barred session stays dead after an unbar, and its end doesn't disturb the next one" {
  var pass = with_turn_until(300_000), tx = Tx.for_test()
  expect pass.ask("bar ann") == "left ann\nquiet\nok\nplan 0\n"
  expect pass.ask_as_ann("frame 7 ab") == "release\nbye barred\n"
  expect pass.ask("unbar ann") == "ok\n"
  again = pass.relay.sign_in_station(edit tx, 0, "ann", true)
  for line in ["frame 7 ab", "window 0 9000"] { expect pass.ask_as_ann(line) == "" }
  pass.relay.sign_out(edit tx, 0, pass.ann)
  expect pass.relay.ask(0, again, "stations")
    == "welcome ann\nstation ann 0 transmit\nstation bob 0 transmit\nok\n"
  expect pass.relay.drain(pass.operator) == "joined ann\n"
}

test "the queue remembers 1,000 commands, and forgets the earliest that's finished to make room" {
  var pass = signed_in()
  for id in 1..=1000 { expect pass.ask("queue {id} ab") == "ok\n" }
  expect pass.ask("queue 1001 ab") == "error too_many_commands\n"
  expect pass.ask("queue 3 ab") == "ok waiting\n"
  expect pass.ask("queue 3 cd") == "error id_in_use\n"

  for id in [7, 5] { _ = pass.ask("cancel {id}") }
  expect pass.ask("queue 1001 ab") == "ok\n"
  listed = pass.ask("commands")
  expect listed.contains("command 4 waiting\ncommand 6 waiting\ncommand 7 canceled\n")
  expect listed.count("command ") == 1000 and listed.ends_with("command 1001 waiting\nok\n")
  expect pass.ask("cancel 5") == "error unknown_command\n"

  // The forgotten ID is new again, and goes to the end.
  expect pass.ask("queue 5 cd") == "ok\n"
  expect pass.ask("commands").ends_with("1001 waiting\ncommand 5 waiting\nok\n")
  expect pass.ask("queue 7 ab") == "error too_many_commands\n"
}

// A relay and its clients, around a pass that begins at the time 0. The options are the defaults.
type Pass { relay: Relay, ann: SessionId, bob: SessionId, operator: SessionId, now: Time }

// Everyone but Cy is signed in, and nobody has a window yet.
fn signed_in(horizon: Size = 10_000) -> Pass {
  var relay = new_relay(horizon: horizon), tx = Tx.for_test()
  now = -1000
  ann = relay.sign_in_station(edit tx, now, "ann", true)
  bob = relay.sign_in_station(edit tx, now, "bob", true)
  operator = relay.sign_in_operator(edit tx, now, none)
  for id in [ann, bob, operator] { _ = relay.drain(id) }
  Pass { relay, ann, bob, operator, now }
}

// It's the time 0, and Ann's turn has just begun.
fn with_turn_until(end: Time) -> Pass {
  var pass = signed_in()
  pass.now = 0
  expect pass.ask_as_ann("window 0 {end}") == "grant 0 {end}\nok\n"
  _ = pass.relay.drain(pass.operator)
  pass
}

// Bob's window is a long one from 1000. Nothing is queued yet.
fn before_pass(ann_end: Time = 9000, horizon: Size = 10_000) -> Pass {
  var pass = signed_in(horizon)
  _ = pass.say(pass.ann, "window 0 {ann_end}")
  _ = pass.say(pass.bob, "window 1000 300000")
  pass
}

// Three large commands and a small one are waiting. A large one is made of its id.
fn with_upload(ann_end: Time = 9000, horizon: Size = 10_000) -> Pass {
  var pass = before_pass(ann_end, horizon)
  for id in 1..=3 { expect pass.ask("queue {id} {bytes_of(id)}") == "ok\n" }
  expect pass.ask("queue 4 c0ffee") == "ok\n"
  pass
}

fn bytes_of(id: Int) -> Text { id.hex(2).repeat(512) }

fn Pass.ask(edit self, line: Str) -> Text { @relay.ask(@now, @operator, line) }

// A station makes a request that gets `ok`. Returns what the operator is told.
fn Pass.say(edit self, station: SessionId, line: Str) -> Text {
  expect @relay.ask(@now, station, line).lines().has("ok")
  @relay.drain(@operator)
}

// Acts as the timer does. Returns each notice about a command, after the time at which it was sent.
fn Pass.run_until(edit self, end: Time) -> List<Text> {
  var notices = List<Text>(), tx = Tx.for_test()
  while @relay.next_change() is some(due) and due <= end {
    @now = max(@now, due)
    @relay.catch_up(edit tx, @now)
    told = @relay.drain(@operator)
    for line in told.lines() {
      if line.starts_with("command ") { notices.push("{@now}: {line}") }
    }
  }

  @now = end
  notices
}

test "queued commands are booked in order, each just in time, across a handover" {
  var pass = with_upload()
  expect pass.ask("commands")
    == "command 1 waiting\ncommand 2 waiting\ncommand 3 waiting\ncommand 4 waiting\nok\n"
  expect pass.run_until(2713) == ["0: command 1 booked ann 250 3964"]
  expect pass.ask("ping") == "ok 2713\n"
  expect pass.run_until(30_000) == [
    "2714: command 2 booked ann 3964 7678",
    "8964: command 1 unknown ann 250 3964",
    "11000: command 3 booked bob 11250 14964",
    "12678: command 2 unknown ann 3964 7678",
    "13714: command 4 booked bob 14964 15284",
    "19964: command 3 unknown bob 11250 14964",
    "20284: command 4 unknown bob 14964 15284",
  ]
  expect pass.relay.drain(pass.ann)
    == "grant 0 9000\ntransmit 250 3964 {bytes_of(1)}\ntransmit 3964 7678 {bytes_of(2)}\nrelease\n"
  expect pass.relay.drain(pass.bob)
    == "grant 11000 300000\ntransmit 11250 14964 {bytes_of(3)}\ntransmit 14964 15284 c0ffee\n"
}

test "a send goes ahead of the commands that are still waiting" {
  var pass = with_upload(ann_end: 300_000)
  _ = pass.run_until(3000)
  expect pass.ask(send_large) == "ok ann 7678 11392\n"
  expect pass.run_until(11_000)
    == ["8964: command 1 unknown ann 250 3964", "10142: command 3 booked ann 11392 15106"]
  expect pass.say(pass.ann, "skipped 7678") == ""
}

test "a send doesn't go ahead of a command that was due, even if the timer is late" {
  var pass = with_upload()
  _ = pass.run_until(0)
  pass.now = 2714
  expect pass.ask("send c0ffee") == "command 2 booked ann 3964 7678\nok ann 7678 7998\n"
}

test "a queued command waits until its slot would end within the horizon" {
  var pass = with_upload(horizon: 3964)
  expect pass.run_until(4000)
    == ["0: command 1 booked ann 250 3964", "3714: command 2 booked ann 3964 7678"]
}

test "a command is booked as soon as the holder's window has grown enough for it" {
  var pass = with_upload()
  _ = pass.run_until(7000)
  _ = pass.relay.ask(7000, pass.ann, "window 0 11391")
  expect not pass.relay.drain(pass.operator).contains("command")
  expect pass.relay.ask(7000, pass.ann, "window 0 11392")
    == "grant 0 11392\nok\ntransmit 7678 11392 {bytes_of(3)}\n"
}

test "the queue goes by the clock, even if that has been set back" {
  var pass = before_pass(ann_end: 300_000)
  _ = pass.run_until(60_000)
  _ = pass.ask("ping")
  pass.now = 55_000
  expect pass.ask("queue 1 c0ffee") == "ok\n"
  expect pass.run_until(60_000) == ["59000: command 1 booked ann 60250 60570"]
}

test "a station's word counts once, for its own slot, and only for five seconds" {
  var pass = with_upload()
  _ = pass.run_until(4000)
  expect pass.say(pass.ann, "sent 250") == "command 1 sent ann 250 3964\n"
  expect pass.say(pass.ann, "skipped 250") == "" and pass.say(pass.ann, "sent 5") == ""
  expect pass.say(pass.bob, "skipped 3964") == ""
  expect pass.run_until(12_678)
    == ["11000: command 3 booked bob 11250 14964", "12678: command 2 unknown ann 3964 7678"]
  expect pass.say(pass.ann, each("skipped 3964", "sent 3964")) == ""
}

test "a word that's too late doesn't count, even if the timer is late too" {
  var pass = with_upload()
  _ = pass.run_until(12_677)
  (now, state) = each((12_677, "sent"), (12_678, "unknown"))
  pass.now = now
  expect pass.say(pass.ann, "sent 3964") == "command 2 {state} ann 3964 7678\n"
}

test "an unknown command stays so, whatever the operator or its station says later" {
  var pass = before_pass(ann_end: 300_000)
  _ = pass.run_until(0)
  expect pass.ask("queue 1 aa") == "ok\ncommand 1 booked ann 250 557\n"
  expect pass.run_until(6000) == ["5557: command 1 unknown ann 250 557"]
  for line in ["queue 1 aa", "cancel 1"] { expect pass.ask(line) == "ok unknown\n" }
  expect pass.ask_as_ann("sent 250") == "grant 0 300000\ntransmit 250 557 aa\nok\n"
  expect pass.ask("queue 1 AA") == "ok unknown\n"
  expect pass.run_until(60_000) == [] and pass.relay.drain(pass.ann) == ""
}

test "a command that a dropped station skipped goes to the next, in its old place" {
  var pass = with_upload(), tx = Tx.for_test()
  _ = pass.run_until(3000)
  pass.relay.sign_out(edit tx, 3000, pass.ann)
  again = pass.relay.sign_in_station(edit tx, 3000, "ann", each(true, false))
  _ = pass.relay.drain(pass.operator)
  expect pass.say(again, "skipped 3964") == "command 2 waiting\n"
  expect pass.run_until(13_000) == [
    "8964: command 1 unknown ann 250 3964",
    "9678: command 2 booked bob 9928 13642",
    "12392: command 3 booked bob 13642 17356",
  ]
}

test "a barred station's commands become unknown in their own time, and aren't booked again" {
  var pass = with_upload()
  _ = pass.run_until(3000)
  expect not pass.ask("bar ann").contains("command")
  expect pass.relay.ask(3000, pass.ann, "skipped 3964").ends_with("release\nbye barred\n")
  expect pass.run_until(13_000) == [
    "8964: command 1 unknown ann 250 3964",
    "9678: command 3 booked bob 9928 13642",
    "12392: command 4 booked bob 13642 13962",
    "12678: command 2 unknown ann 3964 7678",
  ]
}

test "a skipped slot isn't reused, so its command may go out after a later one" {
  var pass = with_upload(ann_end: 300_000)
  _ = pass.run_until(3000)
  expect pass.say(pass.ann, "skipped 250") == "command 1 waiting\n"
  expect pass.run_until(7000) == ["6428: command 1 booked ann 7678 11392"]
  expect pass.say(pass.ann, "skipped 250") == ""
}

test "a slot may end on its command's UNTIL" {
  var pass = before_pass()
  expect pass.ask("queue 1 c0ffee 570") == "ok\n" and pass.ask("queue 2 c0ffee") == "ok\n"
  expect pass.run_until(1000)
    == ["0: command 1 booked ann 250 570", "0: command 2 booked ann 570 890"]
}

test "a command that can't end by its UNTIL holds up the next until it expires" {
  var pass = before_pass()
  expect pass.ask("queue 1 c0ffee 569") == "ok\n" and pass.ask("queue 2 c0ffee") == "ok\n"
  expect pass.ask("queue 1 c0ffee 9000") == "ok waiting\n"
  expect pass.ask("queue 2 c0ffee +0") == "ok waiting\n"
  expect pass.run_until(1000) == ["569: command 1 expired", "569: command 2 booked ann 819 1139"]
}

test "a command expires on time, with or without a link, wherever it is in the queue" {
  var pass = with_upload()
  _ = pass.run_until(each(-500, 3000, 10_000))
  expect pass.ask("queue 5 c0ffee +0") == "ok\ncommand 5 expired\n"
  expect pass.ask("queue 6 c0ffee +100") == "ok\n"
  until = pass.now + 100
  expect pass.run_until(until) == ["{until}: command 6 expired"]
}

test "a command that's skipped after its UNTIL expires" {
  var pass = before_pass()
  _ = pass.ask("queue 1 c0ffee 570")
  _ = pass.run_until(570)
  expect pass.say(pass.ann, "skipped 250") == "command 1 waiting\ncommand 1 expired\n"
}

test "a waiting command is canceled at once, and a booked one if it's then skipped" {
  var pass = with_upload()
  _ = pass.run_until(3000)
  expect pass.ask("cancel 3") == "command 3 canceled\nok canceled\n"
  expect pass.ask("cancel 2") == "ok booked\n"
  expect pass.ask("cancel 9") == "error unknown_command\n"
  expect pass.run_until(4000) == []
  expect pass.say(pass.ann, "skipped 3964") == "command 2 canceled\n"
  expect pass.run_until(7000) == ["6428: command 4 booked ann 7678 7998"]
}

test "canceling a booked command doesn't hide that it was sent, or may have been" {
  var pass = with_upload()
  _ = pass.run_until(3000)
  expect pass.ask("cancel all") == "command 3 canceled\ncommand 4 canceled\nok\n"
  expect pass.say(pass.ann, "sent 250") == "command 1 sent ann 250 3964\n"
  expect pass.run_until(60_000) == ["12678: command 2 unknown ann 3964 7678"]
  for (id, word) in [(1, "sent"), (2, "unknown"), (3, "canceled")] {
    expect pass.ask("cancel {id}") == "ok {word}\n"
  }
}

test "a canceled command that's skipped after its UNTIL is canceled, and not expired" {
  var pass = before_pass()
  _ = pass.ask("queue 1 c0ffee 570")
  _ = pass.run_until(1000)
  _ = pass.ask(each("cancel 1", "cancel all"))
  expect pass.ask("queue 1 c0ffee") == "ok booked\n"
  expect pass.say(pass.ann, "skipped 250") == "command 1 canceled\n"
}

test "nothing is transmitted of an upload that's canceled before the pass" {
  var pass = with_upload()
  notices = List.filled_by(4, i => "command {i + 1} canceled\n")
  expect pass.ask("cancel all") == "{notices.join("")}ok\n"
  expect pass.run_until(400_000) == []
  expect pass.relay.drain(pass.ann) == "grant 0 9000\nrelease\n"
  expect pass.relay.drain(pass.bob) == "grant 11000 300000\nrelease\n"
}

test "a booked command isn't forgotten to make room, even if it has been canceled" {
  var pass = before_pass()
  for id in 1..=1000 { _ = pass.ask("queue {id} ab") }
  _ = pass.run_until(0)
  expect pass.ask("cancel 1") == "ok booked\n"
  expect pass.ask("queue 1001 ab") == "error too_many_commands\n"
  _ = pass.say(pass.ann, "sent 250")
  expect pass.ask("queue 1001 ab") == "ok\n"
}

test "a station doesn't wait in line while it has the turn, a notice to read or a word to give" {
  var pass = with_upload(), tx = Tx.for_test()
  expect pass.relay.is_urgent(pass.operator) and not pass.relay.is_urgent(pass.ann)
  _ = pass.run_until(10_000)
  _ = pass.relay.drain(pass.ann)
  expect pass.relay.is_urgent(pass.ann) and not pass.relay.is_urgent(pass.bob)

  again = pass.relay.sign_in_station(edit tx, 10_000, "ann", false)
  _ = pass.relay.drain(again)
  expect pass.relay.is_urgent(again) and pass.relay.is_urgent(pass.ann)
  _ = pass.say(again, "sent 3964")
  expect not pass.relay.is_urgent(again)

  _ = pass.ask("cancel all")
  _ = pass.run_until(11_000)
  _ = pass.relay.drain(pass.bob)
  expect pass.relay.is_urgent(pass.bob)
  _ = pass.run_until(300_000)
  expect pass.relay.is_urgent(pass.bob)
  expect pass.relay.drain(pass.bob) == "release\n" and not pass.relay.is_urgent(pass.bob)
}

// Bob's window lies inside Ann's, so the plan is one turn of hers.
fn with_spare(now: Time = -1000) -> Pass {
  var pass = signed_in()
  expect pass.say(pass.ann, "window 0 100000") == "plan 1\nturn ann 0 100000\n"
  expect pass.say(pass.bob, "window 30000 80000") == ""
  _ = pass.run_until(now)
  _ = pass.relay.drain(pass.ann)
  pass
}

// Returns all that Ann is told, with the reply.
fn Pass.ask_as_ann(edit self, line: Str) -> Text { @relay.ask(@now, @ann, line) }

test "a withdrawal splits a window, and the time can be offered again" {
  var pass = with_spare()
  expect pass.say(pass.ann, "withdraw 40000 60000")
    == "plan 3\nturn ann 0 40000\nturn bob 42000 80000\nturn ann 82000 100000\n"
  expect pass.ask("stations")
    == "station ann 0 transmit 0 40000\nstation bob 0 transmit 30000 80000\nok\n"
  expect pass.say(pass.ann, "window 40000 60000") == "plan 1\nturn ann 0 100000\n"
}

test "a withdrawal may touch no window, or several" {
  var pass = signed_in()
  for start in [0, 20_000, 40_000] { _ = pass.say(pass.ann, "window {start} {start + 10_000}") }
  expect pass.say(pass.ann, "withdraw 10000 20000") == ""
  expect pass.say(pass.bob, "withdraw 0 50000") == ""
  expect pass.say(pass.ann, "withdraw 5000 45000")
    == "plan 2\nturn ann 0 5000\nturn ann 45000 50000\n"
}

test "of two stations with the very same window, the turn stays with the one that signed in first" {
  var pass = signed_in()
  (window, nothing) = ("window 60000 70000", "withdraw +0 +10")
  expect pass.say(pass.ann, window) == "plan 1\nturn ann 60000 70000\n"
  expect pass.say(pass.bob, window) == ""
  var requests = [pass.ann, pass.bob].flat_map(station => [(station, nothing), (station, window)])
  while not requests.is_empty() {
    (station, line) = requests.remove(each(0..requests.size))
    expect pass.say(station, line) == ""
  }

  expect pass.ask("plan") == "plan 1\nturn ann 60000 70000\nok\n"
}

test "a station that signs in again goes to the back in a tie" {
  var pass = signed_in(), tx = Tx.for_test()
  window = "window 60000 70000"
  expect pass.say(pass.bob, window) == "plan 1\nturn bob 60000 70000\n"
  expect pass.say(pass.ann, window) == "plan 1\nturn ann 60000 70000\n"
  again = pass.relay.sign_in_station(edit tx, pass.now, "ann", true)
  expect pass.say(again, window) == "left ann\njoined ann\nplan 1\nturn bob 60000 70000\n"
}

test "a plan shows only its next 500 turns" {
  names = List.filled_by(6, i => "s{i}")
  var relay = new_relay(names: names), tx = Tx.for_test()
  var ids = List<SessionId>(), turns = List<Text>()
  for i, name in names {
    ids.push(relay.sign_in_station(edit tx, 0, name, true))
    for k in 0..100 {
      start = 3_600_000 + (100 * i + k) * 10_000
      _ = relay.ask(0, ids[i], "window {start} {start + 5000}")
      turns.push("turn {name} {start} {start + 5000}\n")
    }
  }

  expect relay.ask(0, ids[0], "plan") == "plan 500\n{turns[..500].join("")}ok\n"
  expect relay.ask(0, ids[0], "clear") == "ok\n"
  expect relay.ask(0, ids[0], "plan") == "plan 500\n{turns[100..].join("")}ok\n"
}

test "a holder keeps its turn up to the period that it withdraws" {
  var pass = with_spare(now: 10_000)
  expect pass.ask_as_ann("withdraw 40000 200000") == "grant 0 40000\nok\n"
  expect pass.relay.drain(pass.operator)
    == "link ann 0 40000\nplan 2\nturn ann 0 40000\nturn bob 42000 80000\n"
  _ = pass.run_until(39_000)
  expect pass.ask(send_large) == "error no_time\n"
  expect pass.ask("send c0ffee") == "ok ann 39250 39570\n"
  _ = pass.run_until(39_999)
  expect pass.ask_as_ann("ping") == "transmit 39250 39570 c0ffee\nok 39999\n"
  _ = pass.run_until(40_000)
  expect pass.relay.drain(pass.ann) == "release\n"
}

test "a holder that withdraws the present moment is released" {
  var pass = with_spare(now: 35_000)
  expect pass.ask_as_ann("withdraw {each("+0", "0", "20000")} +10000") == "release\nok\n"
  expect pass.relay.drain(pass.operator)
    == "quiet\nplan 2\nturn bob 37000 80000\nturn ann 82000 100000\n"
}

test "a holder that withdraws time after its turn doesn't disturb the link" {
  var pass = with_spare(now: 10_000)
  _ = pass.say(pass.ann, "window 500000 600000")
  expect pass.ask_as_ann("withdraw 100000 600000") == "ok\n"
  expect pass.relay.drain(pass.operator) == "plan 1\nturn ann 0 100000\n"
}

// Ann has 100 windows, of which the first is from 0 to 10,000.
fn with_full_quota() -> Pass {
  var pass = signed_in()
  for i in 0..100 {
    _ = pass.say(pass.ann, "window {20_000 * i} {20_000 * i + 10_000}")
  }

  pass
}

test "a withdrawal can't split a window past the quota" {
  var pass = with_full_quota()
  before = pass.ask("plan")
  expect pass.ask_as_ann("withdraw 4000 6000") == "error too_many_windows\n"
  expect pass.ask("plan") == before
  expect pass.say(pass.ann, "withdraw 0 6000").starts_with("plan 100\nturn ann 6000 10000\n")
}

test "what's over doesn't count toward the quota" {
  (now, period) = each((4000, "4000 6000"), (10_000, "24000 26000"))
  var pass = with_full_quota()
  _ = pass.run_until(now - 1)
  expect pass.ask_as_ann("withdraw {period}") == "grant 0 10000\nerror too_many_windows\n"
  pass.now = now
  expect pass.ask_as_ann("withdraw {period}") == "release\nok\n"
}

test "a listener can withdraw time too" {
  var pass = with_spare(), tx = Tx.for_test()
  cy = pass.relay.sign_in_station(edit tx, pass.now, "cy", false)
  expect pass.say(cy, "window 0 50000") == "joined cy\n"
  expect pass.say(cy, "withdraw 0 20000") == ""
  expect pass.ask("stations").ends_with("station cy 0 listen 20000 50000\nok\n")
}

test "after the clock is set back, a withdrawal goes by the latest time that it has shown" {
  var pass = with_spare(now: 60_000)
  _ = pass.ask("ping")
  pass.now = 50_000
  expect pass.ask_as_ann("withdraw +0 60000") == "error bad_window\n"
  expect pass.ask_as_ann("withdraw 60001 70000") == "grant 0 60001\nok\n"
  expect pass.ask_as_ann("withdraw 60000 70000") == "release\nok\n"
}

test "slots in withdrawn time hold back the next turn, and are booked again only if skipped" {
  var pass = with_upload(ann_end: 300_000)
  _ = pass.run_until(3000)
  expect pass.say(pass.ann, "withdraw 5000 300000")
    == "link ann 0 5000\nplan 2\nturn ann 0 5000\nturn bob 9678 300000\n"
  expect pass.ask("send c0ffee") == "error no_time\n"
  is_skipped = each(false, true)
  if is_skipped {
    expect pass.say(pass.ann, "skipped 3964") == "command 2 waiting\n"
  }

  expect pass.run_until(10_000) == [
    "8964: command 1 unknown ann 250 3964",
    "9678: command {if is_skipped { 2 } else { 3 }} booked bob 9928 13642",
  ]
  expect pass.relay.drain(pass.ann) == "release\n"
}

// Windows are whole multiples of 10 s, so that many are the same.
type Offers = List<(Who, Few, Few)> where it.size <= 8

fn Pass.offer(edit self, who: Who, after: Few, extra: Few) -> Text {
  (start, end) = (10_000 * after, 10_000 * (after + extra + 1))
  @say(if who is :ann { @ann } else { @bob }, "window {start} {end}")
}

test "the plan depends on the windows, and not on who spoke last" (offers: Offers) {
  var pass = signed_in(), reversed = signed_in()
  for (who, after, extra) in offers { _ = pass.offer(who, after, extra) }
  for (who, after, extra) in reverse offers { _ = reversed.offer(who, after, extra) }
  expect pass.ask("plan") == reversed.ask("plan")

  for (who, after, extra) in offers {
    expect pass.offer(who, after, extra) == ""
    for station in [pass.ann, pass.bob] { expect pass.say(station, "withdraw +0 +10") == "" }
  }
}

// In a drawn run, every time is a whole number of ticks, and a byte takes one.
const tick = 250

type Who = ann | bob
type Few = Int where 0 <= it <= 3
type Ticks = Int where 1 <= it <= 24
type DrawnId = Int where 0 <= it <= 11

type Move =
  | queue(DrawnId, size: Few, until: Ticks?)
  | queue_several(first: DrawnId, size: Few)
  | send(size: Few)
  | cancel(DrawnId?)
  | confirm(back: Few, is_sent: Bool)
  | skip(back: Few, Who)
  | declare(Who, after: Few, length: Ticks)
  | withdraw(Who, after: Few, length: Ticks)
  | leave(Who, Departure)
  | wait(Ticks, is_jump: Bool)

type Departure = clear | hang_up | dial_again | barred

type Moves = List<Move> where it.size <= 60

type Trial { relay: Relay, model: Model, ids: Map<Text, SessionId> = Map(), now: Time = 0 }

// Makes a request, and compares its reply and the notices that follow with the model's.
fn Trial.check(edit self, name: Str, line: Str, reply: Str) {
  told = @relay.ask(@now, @ids[name], line)
  [got] = told.lines().filter(it => it.starts_with("ok") or it.starts_with("error"))
    else panic("not one reply")
  expect got == reply or (reply == "error" and got.starts_with("error "))
  @compare(name, told)
}

// The relay is only woken if it asked to be. `asker` has already read `answer`.
fn Trial.compare(edit self, asker: Str = "", answer: Str = "") {
  var tx = Tx.for_test(), told = Map<Text, Text>()
  if @relay.next_change() is some(due) and due <= @now { @relay.catch_up(edit tx, @now) }
  expect @relay.next_change() is none or @relay.next_change() is some(due) and due > @now

  for name, id in @ids {
    told[name] = "{if name == asker { answer } else { "" }}{@relay.drain(id)}"
  }

  for line in told["operator"].lines() { @model.follow_link(line) }
  @model.run(@now)
  for name, text in told {
    notices = text.lines().filter(it => it.starts_with("command ") or it.starts_with("transmit "))
    expect notices.join("\n") == @model.take_notices(name).join("\n")
  }
}

fn Trial.dial(edit self, name: Str) {
  var tx = Tx.for_test()
  @ids[name] = @relay.sign_in_station(edit tx, @now, name, true)
  @compare()
}

fn Trial.queue(edit self, id: Int, size: Few, until: Time?) {
  hex = id.hex(2).repeat(size + 1)
  reply = @model.queue(id, hex, until)
  @check("operator", "queue {id} {hex} {until.map(time => "{time}") else ""}", reply)
}

fn Trial.confirm(edit self, name: Str, start: Time, is_sent: Bool) {
  reply = @model.confirm(name, start, is_sent)
  @check(name, "{if is_sent { "sent" } else { "skipped" }} {start}", reply)
}

fn Trial.make(edit self, move: Move) {
  match move {
    :queue(id, size, until) => @queue(id, size, until.map(ticks => @now + (ticks - 1) * tick))
    :queue_several(first, size) => for id in first..first + 4 { @queue(id, size, none) }
    :send(size) => {
      hex = "ff".repeat(size + 1)
      reply = @model.send(hex)
      @check("operator", "send {hex}", reply)
    }
    :cancel(id) => {
      reply = if id is some(one) { @model.cancel(one) } else { @model.cancel_all() }
      @check("operator", "cancel {id.map(one => "{one}") else "all"}", reply)
    }
    :confirm(back, is_sent) => if @model.recent_slot(back) is some((name, start)) {
      @confirm(name, start, is_sent)
    }
    :skip(back, who) => if @model.recent_slot(back) is some((_, start)) {
      @confirm(who.name, start, false)
    }
    :declare(who, after, length) =>
      @check(who.name, "window +{after * tick} +{(after + length) * tick}", "ok")
    :withdraw(who, after, length) =>
      @check(who.name, "withdraw +{after * tick} +{(after + length) * tick}", "ok")
    :leave(who, departure) => @leave(who.name, departure)
    :wait(ticks, is_jump) => for step in 1..=ticks {
      @now += tick
      if step == ticks or not is_jump { @compare() }
    }
  }

  expect @relay.ask(@now, @ids["operator"], "commands") == @model.list()
}

fn Trial.leave(edit self, name: Str, departure: Departure) {
  var tx = Tx.for_test()
  match departure {
    :clear => return @check(name, "clear", "ok")
    :hang_up => @relay.sign_out(edit tx, @now, @ids.swap_remove(name) else panic("not signed in"))
    :dial_again => {}
    :barred => for verb in ["bar", "unbar"] { @check("operator", "{verb} {name}", "ok") }
  }

  @dial(name)
}

test "the queue agrees with a plain model" (moves: Moves, has_gap: Bool, has_short_horizon: Bool) {
  var tx = Tx.for_test()
  gap = if has_gap { 2 * tick } else { 0 }
  horizon = if has_short_horizon { 5 * tick } else { 12 * tick }
  radio = Radio { bit_rate: 8000 / tick, overhead: 0, lead: tick }
  var trial = Trial { relay: new_relay(gap, horizon, radio), model: Model(tick, horizon, tick) }
  trial.ids["operator"] = trial.relay.sign_in_operator(edit tx, 0, none)
  for who in Who.all { trial.dial(who.name) }
  trial.make(:declare(:ann, 1, 12))
  trial.make(:declare(:bob, 3, 24))
  for move in moves { trial.make(move) }

  // Given a long enough turn, every command is finished.
  trial.check("bob", "window +0 +600000", "ok")
  for _ in 0..8 { trial.make(:wait(24, false)) }
  expect not trial.model.list().contains("waiting") and not trial.model.list().contains("booked")
  trial.model.check_gaps(gap)
}
