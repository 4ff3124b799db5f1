// The state that all connections share: who is signed in, and what each has yet to be sent.
// A change runs on a draft, so one that fails or panics leaves the state as it was.
import shared_state { SharedState, Table, Tx, Visitor }
import tasks
import ./protocol { Client, Request }

const max_outbox_size = 256 << 10
const output_added = tasks.Notify.new()

pub shared port Shared = SharedState<Relay>

// Each connection that signs in gets a new one.
pub type SessionId = Int

// What a client has yet to be sent. If `is_last` is set, its connection ends after that.
pub data Outbox { text: Text = "", is_last: Bool = false }

type Session { client: Client, outbox: Outbox = Outbox {} }

pub type Relay {
  sessions: Table<SessionId, Session> = Table(),
  signed_in: Table<Client, SessionId> = Table(),  // leaves out a session that has been replaced
  last_session: SessionId = 0,
}

fn Relay.visit_tables(edit self, edit visitor: Visitor) {
  @sessions.visit(edit visitor)
  @signed_in.visit(edit visitor)
}

pub fn new() -> SharedState<Relay> { shared_state.new(Relay {}, Relay.visit_tables) }

// A client's new session replaces its old one, whose connection may have died unnoticed.
pub fn Relay.sign_in(edit self, edit tx: Tx, client: Client) -> SessionId {
  if @signed_in.get(client) is some(previous) { @dismiss(edit tx, previous, "replaced") }
  @last_session += 1
  id = @last_session
  @sessions.put(id, Session { client })
  @signed_in.put(client, id)
  @tell(edit tx, id, match client {
    :operator => "welcome operator"
    :station(name) => "welcome {name}"
  })

  id
}

// Forgets a session whose connection has ended.
pub fn Relay.sign_out(edit self, id: SessionId) {
  if @is_signed_in(id) { @signed_in.remove(@sessions.at(id).client) }
  @sessions.remove(id)
}

fn Relay.is_signed_in(self, id: SessionId) -> Bool { @signed_in.get(@sessions.at(id).client) == id }

// Carries out a request, and adds the reply to the session's outbox.
pub fn Relay.handle(edit self, edit tx: Tx, id: SessionId, request: Request) {
  if not @is_signed_in(id) { return }
  match request {
    :ping => @tell(edit tx, id, "ok")
  }
}

pub fn Relay.tell(edit self, edit tx: Tx, id: SessionId, line: Str) {
  edit outbox = @sessions.at_to_edit(id).outbox
  if outbox.is_last { return }
  if outbox.text.size > max_outbox_size { return @dismiss(edit tx, id, "too_slow") }
  outbox.text.add("{line}\n")
  tx.wake_all(output_notify(id))
}

fn Relay.dismiss(edit self, edit tx: Tx, id: SessionId, reason: Str) {
  edit outbox = @sessions.at_to_edit(id).outbox
  if outbox.is_last { return }
  outbox.text.add("bye {reason}\n")
  outbox.is_last = true
  tx.wake_all(output_notify(id))
}

// This is woken whenever the session may have more output.
pub fn output_notify(id: SessionId) -> tasks.Notify { output_added.derive(id) }

pub fn Relay.has_output(self, id: SessionId) -> Bool { @sessions.at(id).outbox.text != "" }

pub fn Relay.take_output(edit self, id: SessionId) -> Outbox {
  edit outbox = @sessions.at_to_edit(id).outbox
  Outbox { text: replace(edit outbox.text, ""), is_last: outbox.is_last }
}
