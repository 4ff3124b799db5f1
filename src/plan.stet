// Plans a chain of turns at the transmitter, with as few handovers as the windows allow.
import ./protocol { Time }
import ./sessions { SessionId }

// A period in which a station sees the satellite and can transmit. A station is known here by its
// session, so one that signs in again starts afresh.
pub data Window { session: SessionId, start: Time, end: Time } where start < end

// A period in which a station has the right to transmit.
pub data Turn { session: SessionId, start: Time, end: Time }

// Returns the turns from the time `from` on, with at least `gap` of silence after each.
// Each goes to the station that's in view at its start and will stay in view the longest.
pub fn make(windows: [Window], from: Time, gap: Size) -> List<Turn> {
  claim is_best(result, windows, from, gap)

  sweep(windows.sorted_by(window => window.start), from, gap)
}

fn sweep(windows: [Window], from: Time, gap: Size) -> List<Turn> {
  proved require every i in 0..windows.size {
    every j in i..windows.size { windows[i].start <= windows[j].start }
  }

  claim is_best(result, windows, from, gap)

  var turns = List<Turn>(), free_at = from, next: Size = 0
  while next < windows.size {
    invariant next <= windows.size and from <= free_at
    invariant every i in 0..next { windows[i].end <= free_at }
    invariant every turn in turns { turn.end + gap <= free_at }
    invariant is_safe(turns, windows, from, gap) and lasts_longest(turns, windows)
    invariant settles_ties(turns, windows)
    invariant every time: Int {
      if from <= time < free_at and is_usable(windows, time) { is_covered(turns, gap, time) }
    }

    if windows[next].end <= free_at {
      next += 1
      continue
    }

    start = max(free_at, windows[next].start)
    var best = next
    while next < windows.size and windows[next].start <= start {
      invariant every i in 0..next { not outranks(windows[i], windows[best]) }
      invariant every i in 0..next {
        if windows[i].end == windows[best].end { windows[best].start <= windows[i].start }
      }

      if outranks(windows[next], windows[best]) { best = next }
      next += 1
    }

    turns.push(Turn { session: windows[best].session, start, end: windows[best].end })
    free_at = windows[best].end + gap
  }

  turns
}

// `later` didn't open before `best`. Of two sessions, the one with the lower id signed in first.
fn outranks(later: Window, best: Window) -> Bool {
  later.end > best.end
    or (later.end == best.end and later.start == best.start and later.session < best.session)
}

pub spec fn is_best(turns: [Turn], windows: [Window], from: Int, gap: Int) -> Bool {
  is_safe(turns, windows, from, gap)
    and covers_usable_time(turns, windows, from, gap)
    and lasts_longest(turns, windows)
    and settles_ties(turns, windows)
}

// Each turn is in a window of its own station, and a quiet gap separates any two.
pub spec fn is_safe(turns: [Turn], windows: [Window], from: Int, gap: Int) -> Bool {
  (every turn in turns { from <= turn.start < turn.end and is_offered(turn, windows) })
    and every i in 0..turns.size {
      every j in i + 1..turns.size { turns[i].end + gap <= turns[j].start }
    }
}

pub spec fn is_offered(turn: Turn, windows: [Window]) -> Bool {
  any window in windows {
    window.session == turn.session and window.start <= turn.start and turn.end <= window.end
  }
}

// Whenever some station could transmit, it's someone's turn or the quiet gap that follows one.
pub spec fn covers_usable_time(turns: [Turn], windows: [Window], from: Int, gap: Int) -> Bool {
  every time: Int {
    if from <= time and is_usable(windows, time) { is_covered(turns, gap, time) }
  }
}

pub spec fn is_usable(windows: [Window], time: Int) -> Bool {
  any window in windows { window.start <= time < window.end }
}

pub spec fn is_covered(turns: [Turn], gap: Int, time: Int) -> Bool {
  any turn in turns { turn.start <= time < turn.end + gap }
}

// No window that has opened by the start of a turn outlasts that turn.
pub spec fn lasts_longest(turns: [Turn], windows: [Window]) -> Bool {
  every turn in turns {
    every window in windows {
      if window.start <= turn.start { window.end <= turn.end }
    }
  }
}

// Of windows that last equally long, the one that opened first gets the turn, and if several did,
// the one whose session signed in first. So the order of the list never matters.
pub spec fn settles_ties(turns: [Turn], windows: [Window]) -> Bool {
  every turn in turns {
    any own in windows {
      own.session == turn.session
        and own.start <= turn.start
        and own.end == turn.end
        and every other in windows {
          if other.end == own.end and other.start <= own.start {
            other.start == own.start and own.session <= other.session
          }
        }
    }
  }
}

// No rival that keeps to the windows and covers the usable time has fewer turns. It has to cover
// the start of each of our turns, and none of its own turns can reach two of those.
pub proof fn has_fewest_turns(
  turns: [Turn],
  rival: [Turn],
  windows: [Window],
  from: Int,
  gap: Int,
) {
  require gap >= 0, is_best(turns, windows, from, gap)
  require every turn in rival { is_offered(turn, windows) }
  require covers_usable_time(rival, windows, from, gap)
  claim turns.size <= rival.size

  pigeonhole_in_range(turns, turn => covering(rival, gap, turn.start), 0, rival.size)
}

// The position of a turn that covers `time`, if there is one.
spec fn covering(turns: [Turn], gap: Int, time: Int) -> Int {
  claim if is_covered(turns, gap, time) {
    0 <= result < turns.size and turns[result].start <= time < turns[result].end + gap
  }

  turns.find_where(turn => turn.start <= time < turn.end + gap) else -1
}
