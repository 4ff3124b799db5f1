// Starts and stops the relay. Another run may be serving before this one has the port, or once it
// has had SIGTERM, so it only acts at times between the two.
import shared_state
import server/listener
import ./protocol { Time }
import ./relay { Shared }
import ./sessions

pub fn now() -> Time { Clock.now().ms() }

// Call this once the relay has its port, and before it accepts a connection.
pub fn start() {
  shared_state.change(Shared, (state, _) => state.start_at(now()))
}

// The time at which to change the relay, or none from SIGTERM on. The clock is read first, so the
// time is one at which this relay still had its port, and before any later relay started.
pub fn now_if_serving() -> Time? {
  time = now()
  if listener.is_stopping() { none } else { time }
}

// At SIGTERM, each session has to stop waiting for its client's next line.
pub fn wake_sessions_at_sigterm() {
  _ = Signal.wait_for_term()
  for id in shared_state.read(Shared, state => state.session_ids()) {
    sessions.output_notify(id).wake_all()
  }
}
