// Bars and unbars stations.
part of relay

type Standing = allowed | barred

fn Relay.is_barred(self, name: Str) -> Bool { @standings.get(name) == :barred }

fn Relay.set_standing(edit self, edit tx: Tx, name: Str, standing: Standing) fails Refusal {
  spec expelled = if succeeds and standing is :barred {
    (old @sessions).find(:station(name))
  } else {
    none
  }

  claim @lost_only(old self, expelled)
  claim @spares_others(old self, expelled, old @uplink.right.now)

  if not @standings.has(name) { fail Refusal.unknown_station }
  if standing is :barred and @sessions.find(:station(name)) is some(id) {
    @drop_station(edit tx, id)
    @sessions.expel(edit tx, id, :barred)
  }

  @standings.put(name, standing)
}

// Nobody has signed in, and only `leaving` has gone.
spec fn Relay.lost_only(self, before: Relay, leaving: SessionId?) -> Bool {
  (every id: SessionId {
    @stations.has(id) == (before.stations.has(id) and leaving != id)
  })
    and every client: Client {
      session = before.sessions.find(client)
      @sessions.find(client) == if session == leaving { none } else { session }
    }
}
