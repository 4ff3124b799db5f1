test "a barred session stays dead after an unbar, and its end doesn't disturb the next one" {
  var pass = with_turn_until(300_000), tx = Tx.for_test()
  expect pass.ask("bar ann") == "left ann\nquiet\nok\nplan 0\n"
  expect pass.ask_as_ann("frame 7 ab") == "release\nbye barred\n"
  expect pass.ask("unbar ann") == "ok\n"
  again = pass.relay.sign_in_station(edit tx, 0, "ann", true)
  for line in ["frame 7 ab", "window 0 9000"] { expect pass.ask_as_ann(line) == "" }
  pass.relay.sign_out(edit tx, 0, pass.ann)
  expect pass.relay.ask(0, again, "stations")
    == "welcome ann\nstation ann 0 transmit\nstation bob 0 transmit\nok\n"
  expect pass.relay.drain(pass.operator) == "joined ann\n"
}

test "a barred station's commands become unknown in their own time, and aren't booked again" {
  var pass = with_upload()
  _ = pass.run_until(3000)
  expect not pass.ask("bar ann").contains("command")
  expect pass.relay.ask(3000, pass.ann, "skipped 3964").ends_with("release\nbye barred\n")
  expect pass.run_until(13_000) == [
    "8964: command 1 unknown ann 250 3964",
    "9678: command 3 booked bob 9928 13642",
    "12392: command 4 booked bob 13642 13962",
    "12678: command 2 unknown ann 3964 7678",
  ]
}
