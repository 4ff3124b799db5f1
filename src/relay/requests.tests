test "a station doesn't wait in line while it has the turn, a notice to read or a word to give" {
  var pass = with_upload(), tx = Tx.for_test()
  expect pass.relay.is_urgent(pass.operator) and not pass.relay.is_urgent(pass.ann)
  _ = pass.run_until(10_000)
  _ = pass.relay.drain(pass.ann)
  expect pass.relay.is_urgent(pass.ann) and not pass.relay.is_urgent(pass.bob)

  again = pass.relay.sign_in_station(edit tx, 10_000, "ann", false)
  _ = pass.relay.drain(again)
  expect pass.relay.is_urgent(again) and pass.relay.is_urgent(pass.ann)
  _ = pass.say(again, "sent 3964")
  expect not pass.relay.is_urgent(again)

  _ = pass.ask("cancel all")
  _ = pass.run_until(11_000)
  _ = pass.relay.drain(pass.bob)
  expect pass.relay.is_urgent(pass.bob)
  _ = pass.run_until(300_000)
  expect pass.relay.is_urgent(pass.bob)
  expect pass.relay.drain(pass.bob) == "release\n" and not pass.relay.is_urgent(pass.bob)
}
