// Handles one connection: it signs the client in, passes its requests to the relay, and sends it
// what the relay has for it.
import net
import shared_state
import tasks
import server/listener
import ./access
import ./protocol { max_line_size }
import ./relay { SessionId, Shared }

pub fn listener_options(station_timeout: Duration) -> listener.Options {
  listener.Options {
    idle_timeout: station_timeout,
    write_timeout: station_timeout,
    shutdown_timeout: 4s,
    files_per_connection: 0,
    limits: tasks.Limits { cpu: :per_slice(10s), memory: 32 << 20 },
  }
}

// However the connection ends, even in a panic, this is dropped, and that signs the client out.
unique type SignedIn { id: SessionId } cleanup sign_out(id)

fn sign_out(id: SessionId) {
  shared_state.change(Shared, (state, _) => state.sign_out(id))
}

pub fn handle_connection(edit connection: listener.Connection, tokens: access.Tokens) {
  connection.mark_idle()

  // A bad first line closes the connection, since the client may be speaking some other protocol.
  greeting = protocol.parse_greeting(connection.read_line(max_line_size))
    else return connection.send("bye bad_line\n")
  client = tokens.identify(connection.socket, greeting) catch refusal {
    return connection.send("bye {refusal.name}\n")
  }

  // The operator may only listen for hours. TCP keepalive drops one that's dead.
  if client is :operator { connection.idle_timeout = forever }
  session = SignedIn {
    id: shared_state.change(Shared, (state, tx) => state.sign_in(edit tx, client)),
  }

  serve_session(edit connection, session)
}

fn serve_session(edit connection: listener.Connection, session: SignedIn) {
  id = session.id
  loop {
    output = shared_state.change(Shared, (state, _) => state.take_output(id))
    connection.send(output.text)
    if output.is_last { return }

    connection.mark_idle()
    line = connection.read_line_or(
      max_line_size,
      relay.output_notify(id),
      () => shared_state.read(Shared, state => state.has_output(id)),
    ) else continue

    answer(id, line) catch refusal {
      shared_state.change(Shared, (state, tx) => state.tell(edit tx, id, "error {refusal.name}"))
    }
  }
}

fn answer(id: SessionId, line: [u8]) {
  request = protocol.parse_request(line) else fail protocol.Refusal.bad_line
  shared_state.change(Shared, (state, tx) => state.handle(edit tx, id, request))
}

// The listener calls this whenever a connection ends, unless handle_connection returned normally.
pub fn send_goodbye(socket: net.Conn, reason: listener.EndReason) {
  word = match reason {
    :full => "full"
    :idle => "silent"
    :draining => "shutdown"
    :too_long => "too_long"
    :stopped(_) | :closed | :aborted => return
  }

  _ = Net.write(socket, "bye {word}\n")
}
