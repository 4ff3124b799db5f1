// Keeps a crowd of stations from holding up the link. A replan takes longer the more windows there
// are, and all connections share one core. So stations wait in line for such work, and everything
// else that's ready gets to run between any two of them.
import semaphore { Semaphore }
import shared_state
import tasks
import ./relay { Shared }
import ./sessions { SessionId }

// The station that has its one permit is at the head of the line.
pub shared port Line = Semaphore

pub fn new_line() -> Semaphore { Semaphore(1) }

// Returns when the session may do one piece of work. The caller has to do all of it before its next
// wait, since the station behind it is let through then.
pub fn wait_in_line(id: SessionId) {
  if shared_state.read(Shared, state => state.is_urgent(id)) { return }

  // A station leaves the line as soon as there's something to tell it, such as that it has the
  // turn. That cancels its wait, as the end of its connection does, and it then goes ahead.
  tasks.cancel_on_wake(sessions.output_notify(id), () => {
    semaphore.with_permit(Line, let_others_run) catch tasks.CancelReason(_) {}
  })
}

// Only the station at the head pauses here, so the line moves by one each time that all the other
// tasks have had a chance to run. The work needs no permit, since nothing else runs during it.
fn let_others_run() { _ = tasks.sleep(0s) }
