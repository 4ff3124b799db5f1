test "a client that falls too far behind is dismissed, and gets nothing after its goodbye" {
  var sessions = Sessions(), tx = Tx.for_test()
  id = sessions.add(edit tx, :operator)
  line = "x".repeat(1023)
  for _ in 0..300 { sessions.tell_operator(edit tx, line) }
  output = sessions.take_output(id)
  expect output.is_last and output.text == "{"{line}\n".repeat(257)}bye too_slow\n"

  sessions.tell_operator(edit tx, line)
  expect not sessions.has_output(id) and sessions.is_behind(id)
}

test "a session that was replaced can't act, and its end doesn't sign the new one out" {
  var sessions = Sessions(), tx = Tx.for_test()
  first = sessions.add(edit tx, :station("ann"))
  second = sessions.add(edit tx, :station("ann"))
  expect sessions.client(first) is none
  sessions.remove(first)
  expect sessions.client(second) == :station("ann")
}
