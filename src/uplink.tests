const ann = 1
const bob = 2
const cy = 3

// The gap is 5, the horizon is 100, and the wait at the start is over by the time 0.
fn uplink_with(periods: [(SessionId, Time, Time)]) -> Uplink {
  var uplink = Uplink(-105, 5, 100)
  for (session, start, end) in periods { uplink.offer(session, start, end) }
  uplink.advance(0)
  uplink
}

fn Uplink.offer(edit self, session: SessionId, start: Time, end: Time) {
  @set_windows(session, [Window { session, start, end }])
}

fn Uplink.shown(self) -> Text {
  @turns().map(turn => "{turn.session}:{turn.start}-{turn.end}").join(" ")
}

fn Uplink.holder_at(edit self, now: Time) -> SessionId? {
  @advance(now)
  @right.holder?.session
}

test "the right passes along the plan, and nobody has it during the gap" {
  var uplink = uplink_with([(ann, 0, 100), (bob, 50, 200)])
  expect uplink.holder_at(99) == ann and uplink.next_change() == 100
  expect uplink.holder_at(100) is none and uplink.next_change() == 105
  expect uplink.holder_at(104) is none
  expect uplink.holder_at(105) == bob
  expect uplink.holder_at(200) is none and uplink.next_change() is none
}

test "nobody has the right during the first horizon and gap" {
  var uplink = Uplink(0, 5, 20)
  uplink.offer(ann, 0, 100)
  expect uplink.holder_at(24) is none and uplink.holder_at(25) == ann
}

test "when the holder drops, a spare station takes over after the gap" {
  var uplink = uplink_with([(ann, 0, 100), (bob, 10, 95), (cy, 90, 200)])
  expect uplink.shown() == "1:0-100 3:105-200"
  uplink.advance(30)
  uplink.set_windows(ann, [])
  expect uplink.shown() == "2:35-95 3:100-200"
}

test "a better station waits for the holder, who can extend its own turn" {
  var uplink = uplink_with([(ann, 0, 100)])
  uplink.advance(30)
  uplink.offer(bob, 0, 300)
  expect uplink.shown() == "1:0-100 2:105-300"
  uplink.offer(ann, 0, 300)
  expect uplink.shown() == "1:0-300"
}

test "a clock that jumps skips the turns that it missed, and never repeats one" {
  var uplink = uplink_with([(ann, 0, 100), (bob, 100, 200), (cy, 200, 300)])
  expect uplink.holder_at(250) == cy
  expect uplink.holder_at(50) == cy
  expect uplink.shown() == "3:250-300"
}

// A byte takes a millisecond.
fn Uplink.slot_for(edit self, byte_count: Size) -> (Time, Time) {
  radio = Radio { bit_rate: 8000, overhead: 2, lead: 1 }
  slot = @book(@right.now, radio, byte_count)
  (slot.start, slot.end)
}

test "commands follow one another until the turn is full" {
  var uplink = uplink_with([(ann, 0, 100), (bob, 50, 500)])
  expect uplink.slot_for(47) == (1, 50)
  expect uplink.slot_for(49) fails :no_time
  expect uplink.slot_for(48) == (50, 100)
  expect uplink.slot_for(1) fails :no_time
  uplink.advance(104)
  expect uplink.slot_for(1) fails :no_link
  uplink.advance(105)
  expect uplink.slot_for(1) == (106, 109)
}

test "after a drop, the gap starts when the commands that were booked are over" {
  var uplink = uplink_with([(ann, 0, 100), (bob, 0, 90)])
  expect uplink.slot_for(47) == (1, 50)
  uplink.advance(10)
  uplink.set_windows(ann, [])
  expect uplink.shown() == "2:55-90"
}

test "a holder whose window gets shorter keeps its turn for as long as any of it is left" {
  var uplink = uplink_with([(ann, 0, 100), (bob, 0, 90)])
  uplink.advance(30)
  uplink.offer(ann, 0, 31)
  expect uplink.shown() == "1:0-31 2:36-90"
  uplink.offer(ann, 0, 30)
  expect uplink.shown() == "2:35-90"
}

test "after a turn that was shortened, the gap starts when the commands that were booked are over" {
  var uplink = uplink_with([(ann, 0, 100), (bob, 0, 90)])
  expect uplink.slot_for(47) == (1, 50)
  for (end, next) in [(20, 55), (20, 55), (60, 65), (50, 55), (30, 55)] {
    uplink.offer(ann, 0, end)
    expect uplink.shown() == "1:0-{end} 2:{next}-90"
  }

  expect uplink.slot_for(1) fails :no_time
  expect uplink.holder_at(30) is none and uplink.holder_at(54) is none
  expect uplink.holder_at(55) == bob
}
