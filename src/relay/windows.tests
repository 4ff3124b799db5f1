// Bob's window lies inside Ann's, so the plan is one turn of hers.
fn with_spare(now: Time = -1000) -> Pass {
  var pass = signed_in()
  expect pass.say(pass.ann, "window 0 100000") == "plan 1\nturn ann 0 100000\n"
  expect pass.say(pass.bob, "window 30000 80000") == ""
  _ = pass.run_until(now)
  _ = pass.relay.drain(pass.ann)
  pass
}

test "a withdrawal splits a window, and the time can be offered again" {
  var pass = with_spare()
  expect pass.say(pass.ann, "withdraw 40000 60000")
    == "plan 3\nturn ann 0 40000\nturn bob 42000 80000\nturn ann 82000 100000\n"
  expect pass.ask("stations")
    == "station ann 0 transmit 0 40000\nstation bob 0 transmit 30000 80000\nok\n"
  expect pass.say(pass.ann, "window 40000 60000") == "plan 1\nturn ann 0 100000\n"
}

test "a withdrawal may touch no window, or several" {
  var pass = signed_in()
  for start in [0, 20_000, 40_000] { _ = pass.say(pass.ann, "window {start} {start + 10_000}") }
  expect pass.say(pass.ann, "withdraw 10000 20000") == ""
  expect pass.say(pass.bob, "withdraw 0 50000") == ""
  expect pass.say(pass.ann, "withdraw 5000 45000")
    == "plan 2\nturn ann 0 5000\nturn ann 45000 50000\n"
}

test "of two stations with the very same window, the turn stays with the one that signed in first" {
  var pass = signed_in()
  (window, nothing) = ("window 60000 70000", "withdraw +0 +10")
  expect pass.say(pass.ann, window) == "plan 1\nturn ann 60000 70000\n"
  expect pass.say(pass.bob, window) == ""
  var requests = [pass.ann, pass.bob].flat_map(station => [(station, nothing), (station, window)])
  while not requests.is_empty() {
    (station, line) = requests.remove(each(0..requests.size))
    expect pass.say(station, line) == ""
  }

  expect pass.ask("plan") == "plan 1\nturn ann 60000 70000\nok\n"
}

test "a station that signs in again goes to the back in a tie" {
  var pass = signed_in(), tx = Tx.for_test()
  window = "window 60000 70000"
  expect pass.say(pass.bob, window) == "plan 1\nturn bob 60000 70000\n"
  expect pass.say(pass.ann, window) == "plan 1\nturn ann 60000 70000\n"
  again = pass.relay.sign_in_station(edit tx, pass.now, "ann", true)
  expect pass.say(again, window) == "left ann\njoined ann\nplan 1\nturn bob 60000 70000\n"
}

test "a plan shows only its next 500 turns" {
  names = List.filled_by(6, i => "s{i}")
  var relay = new_relay(names: names), tx = Tx.for_test()
  var ids = List<SessionId>(), turns = List<Text>()
  for i, name in names {
    ids.push(relay.sign_in_station(edit tx, 0, name, true))
    for k in 0..100 {
      start = 3_600_000 + (100 * i + k) * 10_000
      _ = relay.ask(0, ids[i], "window {start} {start + 5000}")
      turns.push("turn {name} {start} {start + 5000}\n")
    }
  }

  expect relay.ask(0, ids[0], "plan") == "plan 500\n{turns[..500].join("")}ok\n"
  expect relay.ask(0, ids[0], "clear") == "ok\n"
  expect relay.ask(0, ids[0], "plan") == "plan 500\n{turns[100..].join("")}ok\n"
}

test "a holder keeps its turn up to the period that it withdraws" {
  var pass = with_spare(now: 10_000)
  expect pass.ask_as_ann("withdraw 40000 200000") == "grant 0 40000\nok\n"
  expect pass.relay.drain(pass.operator)
    == "link ann 0 40000\nplan 2\nturn ann 0 40000\nturn bob 42000 80000\n"
  _ = pass.run_until(39_000)
  expect pass.ask(send_large) == "error no_time\n"
  expect pass.ask("send c0ffee") == "ok ann 39250 39570\n"
  _ = pass.run_until(39_999)
  expect pass.ask_as_ann("ping") == "transmit 39250 39570 c0ffee\nok 39999\n"
  _ = pass.run_until(40_000)
  expect pass.relay.drain(pass.ann) == "release\n"
}

test "a holder that withdraws the present moment is released" {
  var pass = with_spare(now: 35_000)
  expect pass.ask_as_ann("withdraw {each("+0", "0", "20000")} +10000") == "release\nok\n"
  expect pass.relay.drain(pass.operator)
    == "quiet\nplan 2\nturn bob 37000 80000\nturn ann 82000 100000\n"
}

test "a holder that withdraws time after its turn doesn't disturb the link" {
  var pass = with_spare(now: 10_000)
  _ = pass.say(pass.ann, "window 500000 600000")
  expect pass.ask_as_ann("withdraw 100000 600000") == "ok\n"
  expect pass.relay.drain(pass.operator) == "plan 1\nturn ann 0 100000\n"
}

// Ann has 100 windows, of which the first is from 0 to 10,000.
fn with_full_quota() -> Pass {
  var pass = signed_in()
  for i in 0..100 {
    _ = pass.say(pass.ann, "window {20_000 * i} {20_000 * i + 10_000}")
  }

  pass
}

test "a withdrawal can't split a window past the quota" {
  var pass = with_full_quota()
  before = pass.ask("plan")
  expect pass.ask_as_ann("withdraw 4000 6000") == "error too_many_windows\n"
  expect pass.ask("plan") == before
  expect pass.say(pass.ann, "withdraw 0 6000").starts_with("plan 100\nturn ann 6000 10000\n")
}

test "what's over doesn't count toward the quota" {
  (now, period) = each((4000, "4000 6000"), (10_000, "24000 26000"))
  var pass = with_full_quota()
  _ = pass.run_until(now - 1)
  expect pass.ask_as_ann("withdraw {period}") == "grant 0 10000\nerror too_many_windows\n"
  pass.now = now
  expect pass.ask_as_ann("withdraw {period}") == "release\nok\n"
}

test "a listener can withdraw time too" {
  var pass = with_spare(), tx = Tx.for_test()
  cy = pass.relay.sign_in_station(edit tx, pass.now, "cy", false)
  expect pass.say(cy, "window 0 50000") == "joined cy\n"
  expect pass.say(cy, "withdraw 0 20000") == ""
  expect pass.ask("stations").ends_with("station cy 0 listen 20000 50000\nok\n")
}

test "after the clock is set back, a withdrawal goes by the latest time that it has shown" {
  var pass = with_spare(now: 60_000)
  _ = pass.ask("ping")
  pass.now = 50_000
  expect pass.ask_as_ann("withdraw +0 60000") == "error bad_window\n"
  expect pass.ask_as_ann("withdraw 60001 70000") == "grant 0 60001\nok\n"
  expect pass.ask_as_ann("withdraw 60000 70000") == "release\nok\n"
}

test "slots in withdrawn time hold back the next turn, and are booked again only if skipped" {
  var pass = with_upload(ann_end: 300_000)
  _ = pass.run_until(3000)
  expect pass.say(pass.ann, "withdraw 5000 300000")
    == "link ann 0 5000\nplan 2\nturn ann 0 5000\nturn bob 9678 300000\n"
  expect pass.ask("send c0ffee") == "error no_time\n"
  is_skipped = each(false, true)
  if is_skipped {
    expect pass.say(pass.ann, "skipped 3964") == "command 2 waiting\n"
  }

  expect pass.run_until(10_000) == [
    "8964: command 1 unknown ann 250 3964",
    "9678: command {if is_skipped { 2 } else { 3 }} booked bob 9928 13642",
  ]
  expect pass.relay.drain(pass.ann) == "release\n"
}

// Windows are whole multiples of 10 s, so that many are the same.
type Offers = List<(Who, Few, Few)> where it.size <= 8

fn Pass.offer(edit self, who: Who, after: Few, extra: Few) -> Text {
  (start, end) = (10_000 * after, 10_000 * (after + extra + 1))
  @say(if who is :ann { @ann } else { @bob }, "window {start} {end}")
}

test "the plan depends on the windows, and not on who spoke last" (offers: Offers) {
  var pass = signed_in(), reversed = signed_in()
  for (who, after, extra) in offers { _ = pass.offer(who, after, extra) }
  for (who, after, extra) in reverse offers { _ = reversed.offer(who, after, extra) }
  expect pass.ask("plan") == reversed.ask("plan")

  for (who, after, extra) in offers {
    expect pass.offer(who, after, extra) == ""
    for station in [pass.ann, pass.bob] { expect pass.say(station, "withdraw +0 +10") == "" }
  }
}
