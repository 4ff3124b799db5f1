// Signs clients in and out. talk.stet has already checked their tokens.
part of relay

pub fn Relay.sign_in_operator(edit self, edit tx: Tx, now: Time, position: Position?) -> SessionId
    fails Goodbye {
  claim if old @uplink.right.holder is some(turn) and now < turn.end { @keeps_turn(turn) }

  @advance(edit tx, now)
  id = @sessions.add(edit tx, :operator)
  @sessions.tell(edit tx, id, "welcome operator {@run}\n{@link_line()}")
  if position is some(Position { run, serial }) {
    last = if run == @run { serial } else { 0 }
    if last >= @downlink.never_sent { fail Goodbye.bad_serial }
    missed = @downlink.resume_after(last)
    if missed > 0 { @sessions.tell(edit tx, id, "missed {missed}") }
  }

  @is_plan_unsent = true
  id
}

pub fn Relay.sign_in_station(
  edit self,
  edit tx: Tx,
  now: Time,
  name: Str,
  can_transmit: Bool,
) -> SessionId fails Goodbye {
  claim fails == (old self).is_barred(name)
  claim if succeeds {
    @stations.get(result) is some(station)
      and station.name == name
      and station.can_transmit == can_transmit
      and station.windows.is_empty()
  } else {
    identical(self, old self)
  }

  claim @spares_others(old self, (old @sessions).find(:station(name)), now)

  if @is_barred(name) { fail Goodbye.barred }
  @advance(edit tx, now)
  if @sessions.find(:station(name)) is some(previous) { @drop_station(edit tx, previous) }
  id = @sessions.add(edit tx, :station(name))
  @stations.put(id, Station { name, can_transmit })
  if not @credits.has(name) { @credits.put(name, 0) }
  @sessions.tell(edit tx, id, "welcome {name}")
  @sessions.tell_operator(edit tx, "joined {name}")
  id
}

// Forgets a session whose connection has ended.
pub fn Relay.sign_out(edit self, edit tx: Tx, now: Time, id: SessionId) {
  claim not @stations.has(id) and @spares_others(old self, id, now)

  @advance(edit tx, now)
  if @stations.has(id) { @drop_station(edit tx, id) }
  @sessions.remove(id)
}

// Every station but the one that's leaving keeps its windows, and its turn.
spec fn Relay.spares_others(self, before: Relay, leaving: SessionId?, now: Int) -> Bool {
  (every id: SessionId {
    if before.stations.has(id) and leaving != id { @stations.get(id) == before.stations.get(id) }
  })
    and if before.uplink.right.holder is some(turn) and leaving != turn.session and now < turn.end {
      @keeps_turn(turn)
    }
}

fn Relay.drop_station(edit self, edit tx: Tx, id: SessionId) {
  claim not @stations.has(id) and @spares_others(old self, id, old @uplink.right.now)

  @sessions.tell_operator(edit tx, "left {@stations.at(id).name}")
  @set_windows(edit tx, id, [])
  @stations.remove(id)
}

pub fn Relay.session_ids(self) -> List<SessionId> { @sessions.ids() }

pub fn Relay.session_of(self, name: Str) -> SessionId? { @sessions.find(:station(name)) }
