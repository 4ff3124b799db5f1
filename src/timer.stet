// Starts and ends turns on time, and keeps the command queue moving.
import shared_state
import tasks
import server/listener
import ./lifetime
import ./relay { Shared }

// Windows are in calendar time, so a long sleep could miss a change to the clock.
const max_sleep = 1s

pub fn run() {
  claim before relay.Relay.catch_up { last listener.is_stopping returned false }

  while not tasks.is_canceled() {
    woke_at = lifetime.now_if_serving() else return
    due = shared_state.change(Shared, (state, tx) => {
      state.catch_up(edit tx, woke_at)
      state.next_change()
    })

    sleep = if due is some(time) {
      min(Duration.from_ms(time - lifetime.now()), max_sleep)
    } else {
      max_sleep
    }

    _ = relay.rescheduled.wait_until(
      sleep,
      () => shared_state.read(Shared, state => state.next_change() != due),
    )
  }
}
