// Handles one connection: it signs the client in, passes its requests to the relay, and sends it
// what the relay has for it.
import net
import shared_state
import tasks
import server/listener
import ./access
import ./crowd
import ./lifetime
import ./protocol { Goodbye, Refusal, max_line_size }
import ./relay { Shared }
import ./sessions { SessionId }

pub const options: listener.Options = listener.Options {
  shutdown_timeout: 4s,
  files_per_connection: 0,
  // A replan copies everyone's windows a few times, and that counts against the connection.
  limits: tasks.Limits { cpu: :per_slice(10s), memory: 256 << 20 },
}

// However the connection ends, even in a panic, this is dropped, and that signs the client out.
unique type SignedIn { id: SessionId } cleanup sign_out(id)

fn sign_out(id: SessionId) {
  claim before relay.Relay.sign_out { last listener.is_stopping returned false }

  crowd.wait_in_line(id)
  now = lifetime.now_if_serving() else return
  shared_state.change(Shared, (state, tx) => state.sign_out(edit tx, now, id))
}

pub fn handle_connection(
  edit connection: listener.Connection,
  tokens: access.Tokens,
  station_timeout: Duration,
) {
  // A connection makes requests only for the session that it signed in to.
  claim before answer(id, _) {
    any sign_in returned session { session.id == id }
  }

  connection.mark_idle()

  // A bad first line closes the connection, since the client may be speaking some other protocol.
  greeting = protocol.parse_greeting(connection.read_line(max_line_size))
    else return connection.send(Goodbye.bad_line.line())
  session = sign_in(edit connection, tokens, station_timeout, greeting) catch goodbye {
    return connection.send(goodbye.line())
  }

  serve_session(edit connection, session)
}

fn sign_in(
  edit connection: listener.Connection,
  tokens: access.Tokens,
  station_timeout: Duration,
  greeting: protocol.Greeting,
) -> SignedIn {
  // Nobody is signed in until its token has been checked, and then only as that token's owner.
  claim before relay.Relay.sign_in_operator {
    greeting is :operator(token, _) and access.Tokens.check_operator(token: token) returned _
  }

  claim before relay.Relay.sign_in_station(name: name, can_transmit: can_transmit) {
    greeting is :station(token, ability)
      and can_transmit == (ability is :transmit)
      and any access.Tokens.station_name(token: given) returned owner {
        given == token and owner == name
      }
  }

  // Nobody is signed in from SIGTERM on.
  claim before relay.Relay.sign_in_operator { last listener.is_stopping returned false }
  claim before relay.Relay.sign_in_station { last listener.is_stopping returned false }

  claim if succeeds {
    relay.Relay.sign_in_operator returned result.id
      or relay.Relay.sign_in_station returned result.id
  }

  id = match greeting {
    :operator(token, position) => {
      tokens.check_operator(connection.socket, token)
      connection.idle_timeout = forever  // It may only listen for hours. TCP keepalive still runs.
      now = lifetime.now_if_serving() else fail Goodbye.shutdown
      shared_state.change(Shared, (state, tx) => state.sign_in_operator(edit tx, now, position))
    }
    :station(token, ability) => {
      name = tokens.station_name(connection.socket, token)
      connection.idle_timeout = station_timeout
      connection.write_timeout = station_timeout

      // Replacing a session drops its windows.
      if shared_state.read(Shared, state => state.session_of(name)) is some(previous) {
        crowd.wait_in_line(previous)
      }

      now = lifetime.now_if_serving() else fail Goodbye.shutdown
      shared_state.change(Shared, (state, tx) => {
        state.sign_in_station(edit tx, now, name, ability is :transmit)
      })
    }
  }

  SignedIn { id }
}

// This never calls `mark_idle`, since at SIGTERM the listener cuts an idle session off, whatever
// it's still owed. It gives the others until its `shutdown_timeout`.
fn serve_session(edit connection: listener.Connection, session: SignedIn) {
  id = session.id
  loop {
    output = shared_state.change(Shared, (state, tx) => state.take_output(edit tx, id))
    connection.send(output.text)
    connection.flush()  // or a command would wait for all the requests that have already arrived
    if output.is_last { return }
    if listener.is_stopping() {
      if has_output(id) { continue }
      return connection.send(Goodbye.shutdown.line())
    }

    line = connection.read_line_or(
      max_line_size,
      sessions.output_notify(id),
      () => has_output(id) or listener.is_stopping(),
    ) else continue

    // The rest of the line can't be parsed yet, since `+N` counts from the end of the wait.
    if protocol.parse_verb(line) is some(verb) and verb.is_about_windows { crowd.wait_in_line(id) }
    answer(id, line) catch refusal {
      shared_state.change(Shared, (state, _) => state.refuse(id, refusal))
    }
  }
}

fn has_output(id: SessionId) -> Bool { shared_state.read(Shared, state => state.has_output(id)) }

fn answer(id: SessionId, line: [u8]) {
  // A request is carried out for the session that sent it, at a time that has just been read.
  claim before relay.Relay.handle(now: time, id: sender) {
    sender == id and last lifetime.now returned time
  }

  // None is carried out from SIGTERM on.
  claim before relay.carry_out { last listener.is_stopping returned false }

  now = lifetime.now_if_serving() else fail Refusal.stopping
  request = protocol.parse_request(line, now) else fail Refusal.bad_line
  shared_state.change(Shared, (state, tx) => relay.carry_out(edit state, edit tx, now, id, request))
}

// The listener calls this whenever a connection ends, unless handle_connection returned normally.
pub fn send_goodbye(socket: net.Conn, reason: listener.EndReason) {
  goodbye: Goodbye = match reason {
    :full => :full
    :idle => :silent
    :draining => :shutdown
    :too_long => :too_long
    :stopped(_) | :closed | :aborted => return
  }

  _ = Net.write(socket, goodbye.line())
}
