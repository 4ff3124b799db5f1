// The relay's tests call it directly, to check times to the millisecond, and to reach limits that a
// scene would take too long over. Each part's tests are beside it in relay/. This file has their
// helpers, and the drawn runs that are compared with a model of the queue.
import ./queue_model { Model }

const default_radio = Radio { bit_rate: 1200, overhead: 300, lead: 250 }

// Nobody is signed in, RUN is 0, and the wait at the start was over well before the time 0.
fn new_relay(
  gap: Size = 2000,
  horizon: Size = 10_000,
  radio: Radio = default_radio,
  names: [Text] = ["ann", "bob", "cy"],
  backlog: downlink.Capacity = max_reports,
) -> Relay {
  Relay { ..Relay(-20_000, gap, horizon, radio, names), run: 0, downlink: Downlink(backlog) }
}

fn Relay.drain(edit self, id: SessionId) -> Text {
  var text = "", tx = Tx.for_test()
  while @has_output(id) { text.add(@take_output(edit tx, id).text) }
  text
}

fn Relay.ask(edit self, now: Time, id: SessionId, line: Str) -> Text {
  var tx = Tx.for_test()
  request = protocol.parse_request(line, now) else panic("not a request")
  carry_out(edit self, edit tx, now, id, request) catch refusal { @refuse(id, refusal) }
  @drain(id)
}

// A relay and its clients, around a pass that begins at the time 0. The options are the defaults.
type Pass { relay: Relay, ann: SessionId, bob: SessionId, operator: SessionId, now: Time }

fn Pass.ask(edit self, line: Str) -> Text { @relay.ask(@now, @operator, line) }

// Returns all that Ann is told, with the reply.
fn Pass.ask_as_ann(edit self, line: Str) -> Text { @relay.ask(@now, @ann, line) }

// A station makes a request that gets `ok`. Returns what the operator is told.
fn Pass.say(edit self, station: SessionId, line: Str) -> Text {
  expect @relay.ask(@now, station, line).lines().has("ok")
  @relay.drain(@operator)
}

// Acts as the timer does. Returns each notice about a command, after the time at which it was sent.
fn Pass.run_until(edit self, end: Time) -> List<Text> {
  var notices = List<Text>(), tx = Tx.for_test()
  while @relay.next_change() is some(due) and due <= end {
    @now = max(@now, due)
    @relay.catch_up(edit tx, @now)
    told = @relay.drain(@operator)
    for line in told.lines() {
      if line.starts_with("command ") { notices.push("{@now}: {line}") }
    }
  }

  @now = end
  notices
}

// Everyone but Cy is signed in, and nobody has a window yet.
fn signed_in(horizon: Size = 10_000) -> Pass {
  var relay = new_relay(horizon: horizon), tx = Tx.for_test()
  now = -1000
  ann = relay.sign_in_station(edit tx, now, "ann", true)
  bob = relay.sign_in_station(edit tx, now, "bob", true)
  operator = relay.sign_in_operator(edit tx, now, none)
  for id in [ann, bob, operator] { _ = relay.drain(id) }
  Pass { relay, ann, bob, operator, now }
}

// It's the time 0, and Ann's turn has just begun.
fn with_turn_until(end: Time) -> Pass {
  var pass = signed_in()
  pass.now = 0
  expect pass.ask_as_ann("window 0 {end}") == "grant 0 {end}\nok\n"
  _ = pass.relay.drain(pass.operator)
  pass
}

// Bob's window is a long one from 1000. Nothing is queued yet.
fn before_pass(ann_end: Time = 9000, horizon: Size = 10_000) -> Pass {
  var pass = signed_in(horizon)
  _ = pass.say(pass.ann, "window 0 {ann_end}")
  _ = pass.say(pass.bob, "window 1000 300000")
  pass
}

// Three large commands and a small one are waiting. A large one is made of its id.
fn with_upload(ann_end: Time = 9000, horizon: Size = 10_000) -> Pass {
  var pass = before_pass(ann_end, horizon)
  for id in 1..=3 { expect pass.ask("queue {id} {bytes_of(id)}") == "ok\n" }
  expect pass.ask("queue 4 c0ffee") == "ok\n"
  pass
}

fn bytes_of(id: Int) -> Text { id.hex(2).repeat(512) }

const send_large = "send {"ab".repeat(512)}"

// In a drawn run, every time is a whole number of ticks, and a byte takes one.
const tick = 250

type Who = ann | bob
type Few = Int where 0 <= it <= 3
type Ticks = Int where 1 <= it <= 24
type DrawnId = Int where 0 <= it <= 11

type Move =
  | queue(DrawnId, size: Few, until: Ticks?)
  | queue_several(first: DrawnId, size: Few)
  | send(size: Few)
  | cancel(DrawnId?)
  | confirm(back: Few, is_sent: Bool)
  | skip(back: Few, Who)
  | declare(Who, after: Few, length: Ticks)
  | withdraw(Who, after: Few, length: Ticks)
  | leave(Who, Departure)
  | wait(Ticks, is_jump: Bool)

type Departure = clear | hang_up | dial_again | barred

type Moves = List<Move> where it.size <= 60

type Trial { relay: Relay, model: Model, ids: Map<Text, SessionId> = Map(), now: Time = 0 }

// Makes a request, and compares its reply and the notices that follow with the model's.
fn Trial.check(edit self, name: Str, line: Str, reply: Str) {
  told = @relay.ask(@now, @ids[name], line)
  [got] = told.lines().filter(it => it.starts_with("ok") or it.starts_with("error"))
    else panic("not one reply")
  expect got == reply or (reply == "error" and got.starts_with("error "))
  @compare(name, told)
}

// The relay is only woken if it asked to be. `asker` has already read `answer`.
fn Trial.compare(edit self, asker: Str = "", answer: Str = "") {
  var tx = Tx.for_test(), told = Map<Text, Text>()
  if @relay.next_change() is some(due) and due <= @now { @relay.catch_up(edit tx, @now) }
  expect @relay.next_change() is none or @relay.next_change() is some(due) and due > @now

  for name, id in @ids {
    told[name] = "{if name == asker { answer } else { "" }}{@relay.drain(id)}"
  }

  for line in told["operator"].lines() { @model.follow_link(line) }
  @model.run(@now)
  for name, text in told {
    notices = text.lines().filter(it => it.starts_with("command ") or it.starts_with("transmit "))
    expect notices.join("\n") == @model.take_notices(name).join("\n")
  }
}

fn Trial.dial(edit self, name: Str) {
  var tx = Tx.for_test()
  @ids[name] = @relay.sign_in_station(edit tx, @now, name, true)
  @compare()
}

fn Trial.queue(edit self, id: Int, size: Few, until: Time?) {
  hex = id.hex(2).repeat(size + 1)
  reply = @model.queue(id, hex, until)
  @check("operator", "queue {id} {hex} {until.map(time => "{time}") else ""}", reply)
}

fn Trial.confirm(edit self, name: Str, start: Time, is_sent: Bool) {
  reply = @model.confirm(name, start, is_sent)
  @check(name, "{if is_sent { "sent" } else { "skipped" }} {start}", reply)
}

fn Trial.make(edit self, move: Move) {
  match move {
    :queue(id, size, until) => @queue(id, size, until.map(ticks => @now + (ticks - 1) * tick))
    :queue_several(first, size) => for id in first..first + 4 { @queue(id, size, none) }
    :send(size) => {
      hex = "ff".repeat(size + 1)
      reply = @model.send(hex)
      @check("operator", "send {hex}", reply)
    }
    :cancel(id) => {
      reply = if id is some(one) { @model.cancel(one) } else { @model.cancel_all() }
      @check("operator", "cancel {id.map(one => "{one}") else "all"}", reply)
    }
    :confirm(back, is_sent) => if @model.recent_slot(back) is some((name, start)) {
      @confirm(name, start, is_sent)
    }
    :skip(back, who) => if @model.recent_slot(back) is some((_, start)) {
      @confirm(who.name, start, false)
    }
    :declare(who, after, length) =>
      @check(who.name, "window +{after * tick} +{(after + length) * tick}", "ok")
    :withdraw(who, after, length) =>
      @check(who.name, "withdraw +{after * tick} +{(after + length) * tick}", "ok")
    :leave(who, departure) => @leave(who.name, departure)
    :wait(ticks, is_jump) => for step in 1..=ticks {
      @now += tick
      if step == ticks or not is_jump { @compare() }
    }
  }

  expect @relay.ask(@now, @ids["operator"], "commands") == @model.list()
}

fn Trial.leave(edit self, name: Str, departure: Departure) {
  var tx = Tx.for_test()
  match departure {
    :clear => return @check(name, "clear", "ok")
    :hang_up => @relay.sign_out(edit tx, @now, @ids.swap_remove(name) else panic("not signed in"))
    :dial_again => {}
    :barred => for verb in ["bar", "unbar"] { @check("operator", "{verb} {name}", "ok") }
  }

  @dial(name)
}

test "the queue agrees with a plain model" (moves: Moves, has_gap: Bool, has_short_horizon: Bool) {
  var tx = Tx.for_test()
  gap = if has_gap { 2 * tick } else { 0 }
  horizon = if has_short_horizon { 5 * tick } else { 12 * tick }
  radio = Radio { bit_rate: 8000 / tick, overhead: 0, lead: tick }
  var trial = Trial { relay: new_relay(gap, horizon, radio), model: Model(tick, horizon, tick) }
  trial.ids["operator"] = trial.relay.sign_in_operator(edit tx, 0, none)
  for who in Who.all { trial.dial(who.name) }
  trial.make(:declare(:ann, 1, 12))
  trial.make(:declare(:bob, 3, 24))
  for move in moves { trial.make(move) }

  // Given a long enough turn, every command is finished.
  trial.check("bob", "window +0 +600000", "ok")
  for _ in 0..8 { trial.make(:wait(24, false)) }
  expect not trial.model.list().contains("waiting") and not trial.model.list().contains("booked")
  trial.model.check_gaps(gap)
}
