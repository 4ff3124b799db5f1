// Keeps the plan up to date as windows come and go, and passes the right to transmit along it.
import ./plan { Turn, Window }
import ./protocol { Refusal, Time }
import ./radio { Radio }
import ./right { Right, Slot }
import ./sessions { SessionId }
import ./visibility

// The lists are frozen because each change to the relay copies this record.
pub type Uplink {
  pub readonly right: Right,
  pub readonly windows: Frozen<List<Window>>,
  pub readonly upcoming: Frozen<List<Turn>>,  // the turns that haven't started yet
}
  claim if @right.holder is some(turn) { plan.is_offered(turn, @windows.value) }
  claim visibility.are_apart(@windows.value)
  claim plan.is_best(@upcoming.value, @windows.value, max(@right.now, @right.free_at), @right.gap)

  // The current turn lasts for as long as its station stays in view.
  claim if @right.holder is some(turn) {
    not visibility.sees(@windows.value, turn.session, turn.end)
  }

  // A turn that's due has been granted.
  claim every turn in @upcoming.value { @right.now < turn.start }

pub fn Uplink.new(now: Time, gap: Size, horizon: Size) -> Uplink {
  Uplink {
    right: Right(now, gap, horizon),
    windows: Frozen.of(List<Window>()),
    upcoming: Frozen.of(List<Turn>()),
  }
}

// The current turn, if there is one, and then those to come.
pub fn Uplink.turns(self) -> List<Turn> {
  if @right.holder is some(turn) { [turn] + @upcoming.value } else { @upcoming.value }
}

// When a turn next starts or ends.
pub fn Uplink.next_change(self) -> Time? { @right.holder?.end else @upcoming.value.first()?.start }

pub fn Uplink.advance(edit self, now: Time) {
  claim @right.now == max(old @right.now, now)
  claim @windows.value == old @windows.value

  // Nobody loses a turn before its end.
  claim if old @right.holder is some(turn) and now < turn.end { @right.holder == turn }

  @right.advance(now)
  if @upcoming.value.first() is some(next) and next.start <= @right.now {
    @upcoming = Frozen.of(replan(edit @right, @windows.value))
  }
}

// Replaces all of one station's windows. The holder keeps its turn for as long as it still offers
// it, since leaving early could never save a handover.
pub fn Uplink.set_windows(edit self, session: SessionId, windows: [Window]) {
  proved require every window in windows { window.session == session }
  proved require visibility.are_apart(windows)

  // The station's windows are the given ones, and no other station loses any time to come.
  claim every window in @windows.value {
    if window.session == session { windows.has(window) } else { (old @windows.value).has(window) }
  }

  claim every window in windows { @windows.value.has(window) }
  claim every window in old @windows.value {
    if window.session != session and @right.now < window.end { @windows.value.has(window) }
  }

  // One station can't end another's turn.
  claim if old @right.holder is some(turn) and turn.session != session { @right.holder == turn }

  // The holder keeps a turn that it still offers.
  claim if old @right.holder is some(turn) and plan.is_offered(turn, windows) {
    @right.holder is some(held) and right.is_same_turn(held, turn) and turn.end <= held.end
  }

  // If it offers only the first part, and some of that is still to come, it keeps that part.
  claim if old @right.holder is some(turn) and turn.session == session {
    every window in windows {
      if window.start <= turn.start and @right.now < window.end {
        @right.holder == Turn { ..turn, end: window.end }
      }
    }
  }

  claim @right.now == old @right.now

  now = @right.now
  if @right.holder is some(turn) and turn.session == session {
    match windows.first_where(window => window.start <= turn.start and now < window.end) {
      some(window) => @right.move_end(window.end)
      none => @right.revoke()
    }
  }

  // They're kept in order because the planner sorts them, which is then far quicker.
  var all = @windows.value.filter(window => window.session != session and now < window.end)
  all.extend(windows)
  all.sort_by(window => window.start)
  @windows = Frozen.of(all)
  @upcoming = Frozen.of(replan(edit @right, @windows.value))
}

// Finds a slot for a command, in the current turn and within a horizon of `asked_at`.
pub fn Uplink.book(edit self, asked_at: Time, radio: Radio, byte_count: Size) -> Slot
    fails Refusal {
  proved require asked_at <= @right.now

  // A command is refused only if there's no room for it.
  claim if @right.holder is some(turn) and fails {
    max(@right.now + radio.lead, @right.busy_until) + radio.airtime(byte_count)
      > min(turn.end, asked_at + @right.horizon)
  }

  // The station can see the satellite until the last bit is out.
  claim if succeeds {
    any window in @windows.value {
      window.session == result.session and window.start <= result.start and result.end <= window.end
    }
  }

  claim if succeeds {
    (result.end - result.start - radio.overhead) * radio.bit_rate >= byte_count * 8 * 1000
  }

  @right.book(asked_at, radio.lead, radio.airtime(byte_count))
}

// Grants the turn that's due, if there is one, and returns the turns that come later.
fn replan(edit right: Right, windows: [Window]) -> List<Turn> {
  turns = plan.make(windows, max(right.now, right.free_at), right.gap)
  if turns.first() is some(first) and first.start == right.now {
    right.grant(first.session, first.end)
    return turns[1..]
  }

  turns
}

// At every moment, no rival has fewer handovers still to come. That includes one that takes the
// right from its holder early, and so has its next turn from an earlier time, and one whose turns
// run on from one of a station's windows into another.
pub proof fn has_fewest_handovers(uplink: Uplink, rival: [Turn], from: Int) {
  require from <= max(uplink.right.now, uplink.right.free_at)
  require every turn in rival {
    plan.is_offered(turn, uplink.windows.value) or visibility.is_in_view(turn, uplink.windows.value)
  }

  require plan.covers_usable_time(rival, uplink.windows.value, from, uplink.right.gap)
  claim uplink.upcoming.value.size <= rival.size

  prove every turn in rival { plan.is_offered(turn, uplink.windows.value) } by {
    if visibility.is_in_view(turn, uplink.windows.value) {
      visibility.is_in_one_window(turn, uplink.windows.value)
    }
  }

  plan.has_fewest_turns(
    uplink.upcoming.value,
    rival,
    uplink.windows.value,
    max(uplink.right.now, uplink.right.free_at),
    uplink.right.gap,
  )
}
