fn frame(number: Int, size: Size = 1) -> Request {
  :frame(Frame { number: u64(number), payload: List.filled(size, u8(0xab)) })
}

test "a long backlog of the largest frames reaches the operator whole and in order" {
  var relay = new_relay(backlog: 200), tx = Tx.for_test()
  ann = relay.sign_in_station(edit tx, 0, "ann", false)
  for number in 1..=200 { relay.handle(edit tx, 0, ann, frame(number, 512)) }
  expect relay.handle(edit tx, 0, ann, frame(201)) fails :backlog_full

  operator = relay.sign_in_operator(edit tx, 0, none)
  reports = List.filled_by(200, i => "frame {i + 1} {i + 1} ann {"ab".repeat(512)}\n")
  expect relay.drain(operator) == "welcome operator 0\nquiet\nplan 0\n{reports.join("")}"
}

test "an operator who resumes too late is told how many reports it missed" {
  var relay = new_relay(backlog: 2), tx = Tx.for_test()
  ann = relay.sign_in_station(edit tx, 0, "ann", false)
  operator = relay.sign_in_operator(edit tx, 0, none)
  for number in 1..=4 {
    relay.handle(edit tx, 0, ann, frame(number))
    _ = relay.drain(operator)
  }

  (serial, missed) = each((0, "missed 2\n"), (1, "missed 1\n"), (2, ""))
  again = relay.sign_in_operator(edit tx, 0, Position { run: 0, serial })
  expect relay.drain(again)
    == "welcome operator 0\nquiet\n{missed}plan 0\nframe 3 3 ann ab\nframe 4 4 ann ab\n"
}

test "reports outlast an operator who is dismissed for falling behind" {
  var relay = new_relay(backlog: 2), tx = Tx.for_test()
  ann = relay.sign_in_station(edit tx, 0, "ann", false)
  operator = relay.sign_in_operator(edit tx, 0, none)
  relay.handle(edit tx, 0, ann, frame(7))
  for _ in 0..300 { relay.sessions.tell_operator(edit tx, "x".repeat(1023)) }
  expect relay.take_output(edit tx, operator).text.ends_with("bye too_slow\n")

  relay.sign_out(edit tx, 0, operator)
  again = relay.sign_in_operator(edit tx, 0, none)
  expect relay.drain(again) == "welcome operator 0\nquiet\nplan 0\nframe 1 7 ann ab\n"
}
