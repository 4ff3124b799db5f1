test "a slot may end on the horizon, but no later" {
  var pass = with_turn_until(300_000)
  expect pass.ask(send_large) == "ok ann 250 3964\n"
  expect pass.ask(send_large) == "ok ann 3964 7678\n"
  _ = pass.relay.drain(pass.ann)
  for now in [0, 1391] {
    pass.now = now
    expect pass.ask(send_large) == "error queue_full\n"
  }

  expect pass.relay.drain(pass.ann) == ""
  pass.now = 1392
  expect pass.ask(send_large) == "ok ann 7678 11392\n"
}

test "a command that would end after both the turn and the horizon gets no_time" {
  var pass = with_turn_until(9000)
  for _ in 0..2 { _ = pass.ask(send_large) }
  expect pass.ask(send_large) == "error no_time\n"
  expect pass.ask("send c0ffee") == "ok ann 7678 7998\n"
}

test "the horizon goes by the clock, even if that has been set back" {
  var pass = with_turn_until(300_000)
  pass.now = 60_000
  expect pass.ask("ping") == "ok 60000\n"
  pass.now = 50_569
  expect pass.ask("send c0ffee") == "error queue_full\n"
  pass.now = 50_570
  expect pass.ask("send c0ffee") == "ok ann 60250 60570\n"
}

test "queued commands are booked in order, each just in time, across a handover" {
  var pass = with_upload()
  expect pass.ask("commands")
    == "command 1 waiting\ncommand 2 waiting\ncommand 3 waiting\ncommand 4 waiting\nok\n"
  expect pass.run_until(2713) == ["0: command 1 booked ann 250 3964"]
  expect pass.ask("ping") == "ok 2713\n"
  expect pass.run_until(30_000) == [
    "2714: command 2 booked ann 3964 7678",
    "8964: command 1 unknown ann 250 3964",
    "11000: command 3 booked bob 11250 14964",
    "12678: command 2 unknown ann 3964 7678",
    "13714: command 4 booked bob 14964 15284",
    "19964: command 3 unknown bob 11250 14964",
    "20284: command 4 unknown bob 14964 15284",
  ]
  expect pass.relay.drain(pass.ann)
    == "grant 0 9000\ntransmit 250 3964 {bytes_of(1)}\ntransmit 3964 7678 {bytes_of(2)}\nrelease\n"
  expect pass.relay.drain(pass.bob)
    == "grant 11000 300000\ntransmit 11250 14964 {bytes_of(3)}\ntransmit 14964 15284 c0ffee\n"
}

test "a send goes ahead of the commands that are still waiting" {
  var pass = with_upload(ann_end: 300_000)
  _ = pass.run_until(3000)
  expect pass.ask(send_large) == "ok ann 7678 11392\n"
  expect pass.run_until(11_000)
    == ["8964: command 1 unknown ann 250 3964", "10142: command 3 booked ann 11392 15106"]
  expect pass.say(pass.ann, "skipped 7678") == ""
}

test "a send doesn't go ahead of a command that was due, even if the timer is late" {
  var pass = with_upload()
  _ = pass.run_until(0)
  pass.now = 2714
  expect pass.ask("send c0ffee") == "command 2 booked ann 3964 7678\nok ann 7678 7998\n"
}

test "a queued command waits until its slot would end within the horizon" {
  var pass = with_upload(horizon: 3964)
  expect pass.run_until(4000)
    == ["0: command 1 booked ann 250 3964", "3714: command 2 booked ann 3964 7678"]
}

test "a command is booked as soon as the holder's window has grown enough for it" {
  var pass = with_upload()
  _ = pass.run_until(7000)
  _ = pass.relay.ask(7000, pass.ann, "window 0 11391")
  expect not pass.relay.drain(pass.operator).contains("command")
  expect pass.relay.ask(7000, pass.ann, "window 0 11392")
    == "grant 0 11392\nok\ntransmit 7678 11392 {bytes_of(3)}\n"
}

test "the queue goes by the clock, even if that has been set back" {
  var pass = before_pass(ann_end: 300_000)
  _ = pass.run_until(60_000)
  _ = pass.ask("ping")
  pass.now = 55_000
  expect pass.ask("queue 1 c0ffee") == "ok\n"
  expect pass.run_until(60_000) == ["59000: command 1 booked ann 60250 60570"]
}

test "a station's word counts once, for its own slot, and only for five seconds" {
  var pass = with_upload()
  _ = pass.run_until(4000)
  expect pass.say(pass.ann, "sent 250") == "command 1 sent ann 250 3964\n"
  expect pass.say(pass.ann, "skipped 250") == "" and pass.say(pass.ann, "sent 5") == ""
  expect pass.say(pass.bob, "skipped 3964") == ""
  expect pass.run_until(12_678)
    == ["11000: command 3 booked bob 11250 14964", "12678: command 2 unknown ann 3964 7678"]
  expect pass.say(pass.ann, each("skipped 3964", "sent 3964")) == ""
}

test "a word that's too late doesn't count, even if the timer is late too" {
  var pass = with_upload()
  _ = pass.run_until(12_677)
  (now, state) = each((12_677, "sent"), (12_678, "unknown"))
  pass.now = now
  expect pass.say(pass.ann, "sent 3964") == "command 2 {state} ann 3964 7678\n"
}

test "an unknown command stays so, whatever the operator or its station says later" {
  var pass = before_pass(ann_end: 300_000)
  _ = pass.run_until(0)
  expect pass.ask("queue 1 aa") == "ok\ncommand 1 booked ann 250 557\n"
  expect pass.run_until(6000) == ["5557: command 1 unknown ann 250 557"]
  for line in ["queue 1 aa", "cancel 1"] { expect pass.ask(line) == "ok unknown\n" }
  expect pass.ask_as_ann("sent 250") == "grant 0 300000\ntransmit 250 557 aa\nok\n"
  expect pass.ask("queue 1 AA") == "ok unknown\n"
  expect pass.run_until(60_000) == [] and pass.relay.drain(pass.ann) == ""
}

test "a command that a dropped station skipped goes to the next, in its old place" {
  var pass = with_upload(), tx = Tx.for_test()
  _ = pass.run_until(3000)
  pass.relay.sign_out(edit tx, 3000, pass.ann)
  again = pass.relay.sign_in_station(edit tx, 3000, "ann", each(true, false))
  _ = pass.relay.drain(pass.operator)
  expect pass.say(again, "skipped 3964") == "command 2 waiting\n"
  expect pass.run_until(13_000) == [
    "8964: command 1 unknown ann 250 3964",
    "9678: command 2 booked bob 9928 13642",
    "12392: command 3 booked bob 13642 17356",
  ]
}

test "a skipped slot isn't reused, so its command may go out after a later one" {
  var pass = with_upload(ann_end: 300_000)
  _ = pass.run_until(3000)
  expect pass.say(pass.ann, "skipped 250") == "command 1 waiting\n"
  expect pass.run_until(7000) == ["6428: command 1 booked ann 7678 11392"]
  expect pass.say(pass.ann, "skipped 250") == ""
}

test "a slot may end on its command's UNTIL" {
  var pass = before_pass()
  expect pass.ask("queue 1 c0ffee 570") == "ok\n" and pass.ask("queue 2 c0ffee") == "ok\n"
  expect pass.run_until(1000)
    == ["0: command 1 booked ann 250 570", "0: command 2 booked ann 570 890"]
}

test "a command that can't end by its UNTIL holds up the next until it expires" {
  var pass = before_pass()
  expect pass.ask("queue 1 c0ffee 569") == "ok\n" and pass.ask("queue 2 c0ffee") == "ok\n"
  expect pass.ask("queue 1 c0ffee 9000") == "ok waiting\n"
  expect pass.ask("queue 2 c0ffee +0") == "ok waiting\n"
  expect pass.run_until(1000) == ["569: command 1 expired", "569: command 2 booked ann 819 1139"]
}

test "a command expires on time, with or without a link, wherever it is in the queue" {
  var pass = with_upload()
  _ = pass.run_until(each(-500, 3000, 10_000))
  expect pass.ask("queue 5 c0ffee +0") == "ok\ncommand 5 expired\n"
  expect pass.ask("queue 6 c0ffee +100") == "ok\n"
  until = pass.now + 100
  expect pass.run_until(until) == ["{until}: command 6 expired"]
}

test "a command that's skipped after its UNTIL expires" {
  var pass = before_pass()
  _ = pass.ask("queue 1 c0ffee 570")
  _ = pass.run_until(570)
  expect pass.say(pass.ann, "skipped 250") == "command 1 waiting\ncommand 1 expired\n"
}

test "a waiting command is canceled at once, and a booked one if it's then skipped" {
  var pass = with_upload()
  _ = pass.run_until(3000)
  expect pass.ask("cancel 3") == "command 3 canceled\nok canceled\n"
  expect pass.ask("cancel 2") == "ok booked\n"
  expect pass.ask("cancel 9") == "error unknown_command\n"
  expect pass.run_until(4000) == []
  expect pass.say(pass.ann, "skipped 3964") == "command 2 canceled\n"
  expect pass.run_until(7000) == ["6428: command 4 booked ann 7678 7998"]
}

test "canceling a booked command doesn't hide that it was sent, or may have been" {
  var pass = with_upload()
  _ = pass.run_until(3000)
  expect pass.ask("cancel all") == "command 3 canceled\ncommand 4 canceled\nok\n"
  expect pass.say(pass.ann, "sent 250") == "command 1 sent ann 250 3964\n"
  expect pass.run_until(60_000) == ["12678: command 2 unknown ann 3964 7678"]
  for (id, word) in [(1, "sent"), (2, "unknown"), (3, "canceled")] {
    expect pass.ask("cancel {id}") == "ok {word}\n"
  }
}

test "a canceled command that's skipped after its UNTIL is canceled, and not expired" {
  var pass = before_pass()
  _ = pass.ask("queue 1 c0ffee 570")
  _ = pass.run_until(1000)
  _ = pass.ask(each("cancel 1", "cancel all"))
  expect pass.ask("queue 1 c0ffee") == "ok booked\n"
  expect pass.say(pass.ann, "skipped 250") == "command 1 canceled\n"
}

test "nothing is transmitted of an upload that's canceled before the pass" {
  var pass = with_upload()
  notices = List.filled_by(4, i => "command {i + 1} canceled\n")
  expect pass.ask("cancel all") == "{notices.join("")}ok\n"
  expect pass.run_until(400_000) == []
  expect pass.relay.drain(pass.ann) == "grant 0 9000\nrelease\n"
  expect pass.relay.drain(pass.bob) == "grant 11000 300000\nrelease\n"
}

test "the queue remembers 1,000 commands, and forgets the earliest that's finished to make room" {
  var pass = signed_in()
  for id in 1..=1000 { expect pass.ask("queue {id} ab") == "ok\n" }
  expect pass.ask("queue 1001 ab") == "error too_many_commands\n"
  expect pass.ask("queue 3 ab") == "ok waiting\n"
  expect pass.ask("queue 3 cd") == "error id_in_use\n"

  for id in [7, 5] { _ = pass.ask("cancel {id}") }
  expect pass.ask("queue 1001 ab") == "ok\n"
  listed = pass.ask("commands")
  expect listed.contains("command 4 waiting\ncommand 6 waiting\ncommand 7 canceled\n")
  expect listed.count("command ") == 1000 and listed.ends_with("command 1001 waiting\nok\n")
  expect pass.ask("cancel 5") == "error unknown_command\n"

  // The forgotten ID is new again, and goes to the end.
  expect pass.ask("queue 5 cd") == "ok\n"
  expect pass.ask("commands").ends_with("1001 waiting\ncommand 5 waiting\nok\n")
  expect pass.ask("queue 7 ab") == "error too_many_commands\n"
}

test "a booked command isn't forgotten to make room, even if it has been canceled" {
  var pass = before_pass()
  for id in 1..=1000 { _ = pass.ask("queue {id} ab") }
  _ = pass.run_until(0)
  expect pass.ask("cancel 1") == "ok booked\n"
  expect pass.ask("queue 1001 ab") == "error too_many_commands\n"
  _ = pass.say(pass.ann, "sent 250")
  expect pass.ask("queue 1001 ab") == "ok\n"
}
