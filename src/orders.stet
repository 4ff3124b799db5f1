// Tells stations when they may transmit. These notices are all that a station acts on.
import codec
import shared_state { Tx }
import ./plan { Turn }
import ./protocol { Payload }
import ./right { Slot }
import ./sessions { SessionId, Sessions }

// What the stations have been told. Only proofs keep this record.
pub type Orders {
  // The latest grant to each station that hasn't been released since.
  pub readonly grants: ProofOnly<SpecMap<SessionId, Turn>> = proof_only(SpecMap()),
  pub readonly slots: ProofOnly<List<Slot>> = proof_only([]),
  pub readonly commands: ProofOnly<List<Payload>> = proof_only([]),  // what went in each slot
}
  claim @commands.size == @slots.size

  // No station is granted the right until the last one has been released.
  claim every one: SessionId {
    every other: SessionId {
      if @grants.has(one) and @grants.has(other) { one == other }
    }
  }

pub fn Orders.new() -> Orders { Orders {} }

// The holder has been told of its turn, and any other station that had one has been released.
pub spec fn Orders.agree_with(self, holder: Turn?) -> Bool {
  every id: SessionId {
    @grants.get(id) == if holder?.session == id { holder } else { none }
  }
}

// Tells the stations concerned if the current turn has ended or started, or its end has moved.
pub fn Orders.hand_over(
  edit self,
  edit sessions: Sessions,
  edit tx: Tx,
  previous: Turn?,
  holder: Turn?,
) {
  proved require @agree_with(previous)
  claim @agree_with(holder)

  if holder == previous { return }
  if previous is some(turn) and not right.is_same_turn(holder, turn) {
    @release(edit sessions, edit tx, turn.session)
  }

  if holder is some(turn) { @grant(edit sessions, edit tx, turn) }
}

fn Orders.release(edit self, edit sessions: Sessions, edit tx: Tx, id: SessionId) {
  claim sessions.was_told(old sessions, id, "release")

  sessions.tell(edit tx, id, "release")
  @grants = proof_only(@grants.without(id))
}

fn Orders.grant(edit self, edit sessions: Sessions, edit tx: Tx, turn: Turn) {
  proved require every id: SessionId {
    if @grants.get(id) is some(held) { id == turn.session and held.start == turn.start }
  }

  claim sessions.was_told(old sessions, turn.session, "grant {turn.start} {turn.end}")

  sessions.tell(edit tx, turn.session, "grant {turn.start} {turn.end}")
  @grants = proof_only(@grants.with_entry(turn.session, turn))
}

pub fn Orders.transmit(
  edit self,
  edit sessions: Sessions,
  edit tx: Tx,
  slot: Slot,
  command: Payload,
) {
  // A slot lies in the turn that its station was last granted, and there's room for the notice.
  proved require @grants.get(slot.session) is some(turn)
    and turn.start <= slot.start
    and slot.end <= turn.end
  proved require not sessions.is_behind(slot.session)
  claim sessions.unsent(slot.session)
    == "{(old sessions).unsent(slot.session)}transmit {slot.start} {slot.end} {codec.hex(command)}\n"

  sessions.tell(edit tx, slot.session, "transmit {slot.start} {slot.end} {codec.hex(command)}")
  @slots = proof_only(@slots + [slot])
  @commands = proof_only(@commands + [command])
}
