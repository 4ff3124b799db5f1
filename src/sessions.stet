// Who is signed in, and what each of them has yet to be sent.
import shared_state { Table, Tx, Visitor }
import tasks
import ./protocol { Client, Goodbye }

const max_unsent_size = 256 << 10
const output_added = tasks.Notify.new()

// Each sign-in gets a higher one than any before it, which the planner relies on to settle ties.
pub type SessionId = Int

// A session that's ending is owed a goodbye, which goes after all else, even a reply that's added
// later. It has ended once its connection has taken that.
type Stage = live | ending(Goodbye) | ended

type Session { client: Client, unsent: Text = "", stage: Stage = :live }

// What a connection has taken, to write to its client. If `is_last` is set, it closes after that.
pub data Output { text: Text, is_last: Bool }

pub type Sessions {
  open: Table<SessionId, Session> = Table(),
  signed_in: Table<Client, SessionId> = Table(),  // leaves out a session that's replaced or barred
  pub readonly last_id: SessionId = 0,
}
  claim @last_id >= 0

  // A session belongs to one client, and an id is never used again.
  claim every client: Client {
    if @signed_in.get(client) is some(id) { @open.get(id)?.client == client }
  }

  claim every id: SessionId {
    if @open.has(id) { id <= @last_id }
  }

pub fn Sessions.new() -> Sessions { Sessions {} }

pub fn Sessions.visit_tables(edit self, edit visitor: Visitor) {
  @open.visit(edit visitor)
  @signed_in.visit(edit visitor)
}

// A client's new session replaces its old one, whose connection may have died unnoticed.
pub fn Sessions.add(edit self, edit tx: Tx, client: Client) -> SessionId {
  claim result > old @last_id and @find(client) == result
  claim every other: Client { other == client or @find(other) == (old self).find(other) }

  if @find(client) is some(previous) { @dismiss(edit tx, previous, :replaced) }
  @last_id += 1
  @open.put(@last_id, Session { client })
  @signed_in.put(client, @last_id)
  @last_id
}

// The session can't act from now on, though its connection lasts until it has taken its output.
pub fn Sessions.expel(edit self, edit tx: Tx, id: SessionId, reason: Goodbye) {
  if @client(id) is some(client) { @signed_in.remove(client) }
  @dismiss(edit tx, id, reason)
}

pub fn Sessions.remove(edit self, id: SessionId) {
  if @client(id) is some(client) { @signed_in.remove(client) }
  @open.remove(id)
}

pub fn Sessions.ids(self) -> List<SessionId> { @open.keys() }

pub fn Sessions.find(self, client: Client) -> SessionId? { @signed_in.get(client) }

// Returns none if the session has been replaced or barred, and so may no longer act.
pub fn Sessions.client(self, id: SessionId) -> Client? {
  client = @open.at(id).client
  if @find(client) == id { client } else { none }
}

// Whether a client has so much waiting that it shouldn't be given more work.
pub fn Sessions.is_behind(self, id: SessionId) -> Bool {
  session = @open.at(id)
  session.stage is not :live or session.unsent.size > max_unsent_size / 2
}

pub spec fn Sessions.unsent(self, id: SessionId) -> Text { @open.get(id)?.unsent else "" }

// The line comes after all that was waiting, unless the client has been told `bye`.
pub spec fn Sessions.was_told(self, before: Sessions, id: SessionId, line: Str) -> Bool {
  @open.get(id) is some(session)
    and (session.stage is not :live or session.unsent == "{before.unsent(id)}{line}\n")
}

// Sends a notice, or dismisses the client if it has fallen too far behind.
pub fn Sessions.tell(edit self, edit tx: Tx, id: SessionId, line: Str) {
  claim @was_told(old self, id, line)
  claim every other: SessionId { other == id or @unsent(other) == (old self).unsent(other) }

  edit session = @open.at_to_edit(id)
  if session.stage is not :live { return }
  if session.unsent.size > max_unsent_size { return @dismiss(edit tx, id, :too_slow) }
  session.unsent.add("{line}\n")
  tx.wake_all(output_notify(id))
}

// A reply is never dropped, or the client couldn't tell whether its request was carried out. They
// don't pile up, since a connection takes its output before it reads another request.
pub fn Sessions.reply(edit self, id: SessionId, line: Str) {
  claim @unsent(id) == "{(old self).unsent(id)}{line}\n"

  @open.at_to_edit(id).unsent.add("{line}\n")
}

// If the operator is away, the line is dropped.
pub fn Sessions.tell_operator(edit self, edit tx: Tx, line: Str) {
  if @find(:operator) is some(id) { @tell(edit tx, id, line) }
}

fn Sessions.dismiss(edit self, edit tx: Tx, id: SessionId, reason: Goodbye) {
  edit session = @open.at_to_edit(id)
  if session.stage is not :live { return }
  session.stage = :ending(reason)
  tx.wake_all(output_notify(id))
}

// This is woken whenever the session may have more output.
pub fn output_notify(id: SessionId) -> tasks.Notify { output_added.derive(id) }

pub fn Sessions.has_output(self, id: SessionId) -> Bool {
  session = @open.at(id)
  session.unsent != "" or session.stage is :ending(_)
}

pub fn Sessions.take_output(edit self, id: SessionId) -> Output {
  edit session = @open.at_to_edit(id)
  var text = replace(edit session.unsent, "")
  if session.stage is :ending(goodbye) {
    text.add(goodbye.line())
    session.stage = :ended
  }

  Output { text, is_last: session.stage is :ended }
}
