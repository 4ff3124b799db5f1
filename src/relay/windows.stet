// Declares and withdraws a station's windows, and passes them on to the planner.
part of relay

const max_windows = 100  // for each station

type WindowChange = declare | withdraw

fn Relay.change_windows(
  edit self,
  edit tx: Tx,
  id: SessionId,
  change: WindowChange,
  start: Time,
  end: Time,
) fails Refusal {
  claim if fails {
    identical(self, old self)
  } else if change is :declare {
    @has_gained(old self, id, start, end)
  } else {
    @has_lost(old self, id, start, end)
  }

  claim if fails and change is :declare {
    end <= max(start, @uplink.right.now) or @stations.at(id).windows.size >= max_windows
  }

  claim every other: SessionId {
    other == id or @stations.get(other) == (old @stations).get(other)
  }

  // Only the holder's own withdrawal costs it any of its turn, and then nothing before the period.
  claim if old @uplink.right.holder is some(turn) {
    if change is :withdraw and turn.session == id {
      @keeps_turn_until(turn, start)
    } else {
      @keeps_turn(turn)
    }
  }

  now = @uplink.right.now
  if end <= max(start, now) { fail Refusal.bad_window }
  windows = match change {
    :declare => visibility.add(@stations.at(id).windows, Window { session: id, start, end }, now)
    :withdraw => visibility.remove(@stations.at(id).windows, start, end, now)
  }

  if windows.size > max_windows { fail Refusal.too_many_windows }
  @set_windows(edit tx, id, windows)
}

fn Relay.set_windows(edit self, edit tx: Tx, id: SessionId, windows: [Window]) {
  proved require every window in windows { window.session == id }
  proved require visibility.are_apart(windows)
  claim @stations.get(id) is some(station)
    and station.windows == windows
    and (old @stations).get(id) is some(before)
    and station.name == before.name
    and station.can_transmit == before.can_transmit
  claim every other: SessionId {
    other == id or @stations.get(other) == (old @stations).get(other)
  }

  claim @uplink.right.now == old @uplink.right.now
  claim if old @uplink.right.holder is some(turn) {
    if turn.session != id or plan.is_offered(turn, windows) { @keeps_turn(turn) }
  }

  claim if old @uplink.right.holder is some(turn) and turn.session == id {
    every window in windows {
      if window.start <= turn.start and @uplink.right.now < window.end {
        @uplink.right.holder == Turn { ..turn, end: window.end }
      }
    }
  }

  edit station = @stations.at_to_edit(id)
  station.windows = windows
  if not station.can_transmit { return }

  previous = @uplink
  @uplink.set_windows(id, windows)
  @orders.hand_over(edit @sessions, edit tx, previous.right.holder, @uplink.right.holder)
  @announce_link(edit tx, previous.right.holder)
  if @uplink.turns() != previous.turns() { @announce_plan(edit tx) }
}

spec fn Relay.keeps_turn(self, turn: Turn) -> Bool {
  @uplink.right.holder is some(held) and right.is_same_turn(held, turn) and turn.end <= held.end
}

spec fn Relay.keeps_turn_until(self, turn: Turn, time: Int) -> Bool {
  if @uplink.right.now < time { @keeps_turn(Turn { ..turn, end: min(turn.end, time) }) }
}

// From now on, the station offers what it did before, and the period from `start` to `end`.
spec fn Relay.has_gained(self, before: Relay, id: SessionId, start: Int, end: Int) -> Bool {
  every time: Int {
    if @uplink.right.now <= time {
      @is_offering(id, time) == (before.is_offering(id, time) or start <= time < end)
    }
  }
}

// From now on, the station offers what it did before, but not the period from `start` to `end`.
spec fn Relay.has_lost(self, before: Relay, id: SessionId, start: Int, end: Int) -> Bool {
  every time: Int {
    if @uplink.right.now <= time {
      @is_offering(id, time) == (before.is_offering(id, time) and not (start <= time < end))
    }
  }
}

// No turn of a station's, present or planned, includes a moment that it isn't offering. So time
// that it has withdrawn is in none of them, until it gains that time again.
pub proof fn has_turns_only_when_offering(relay: Relay, turn: Turn, time: Int) {
  require relay.uplink.right.holder == turn or relay.uplink.upcoming.value.has(turn)
  require turn.start <= time < turn.end
  claim relay.is_offering(turn.session, time)
}

spec fn Relay.is_offering(self, id: SessionId, time: Int) -> Bool {
  @stations.get(id) is some(station) and plan.is_usable(station.windows, time)
}
