// Keeps a crowd of stations from holding up the link. A replan takes longer the more windows there
// are, and all connections share one core. So stations wait in line for such work, and everything
// else that's ready gets to run between any two of them.
import semaphore { Semaphore }
import shared_state
import tasks
import ./relay { Shared }
import ./sessions { SessionId }

pub shared port Line = Semaphore

pub fn new_line() -> Semaphore { Semaphore(1) }

// A station leaves the line as soon as there's something to tell it, such as that it has the turn.
pub fn wait_in_line(id: SessionId) {
  if shared_state.read(Shared, state => state.is_urgent(id)) { return }
  tasks.cancel_on_wake(sessions.output_notify(id), () => {
    semaphore.with_permit(Line, () => { _ = tasks.sleep(0s) }) catch _ {}
  })
}
