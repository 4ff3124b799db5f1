// Keeps one station's windows.
import ./plan { Turn, Window }
import ./protocol { Time }

// Adds a window, and forgets those that are over. Windows that overlap or touch become one, so that
// a station never hands over to itself in the middle of a pass.
pub fn add(windows: [Window], added: Window, now: Time) -> List<Window> {
  proved require are_apart(windows)
  proved require every window in windows { window.session == added.session }
  claim are_apart(result) and result.size <= windows.size + 1
  claim every window in result { window.session == added.session }

  // A window that isn't over may grow, but it's never cut or split.
  claim every window in windows {
    if now < window.end {
      any kept in result { kept.start <= window.start and window.end <= kept.end }
    }
  }

  // No time is made up, and no time to come is lost.
  claim every time: Int {
    if now <= time {
      plan.is_usable(result, time)
        == (plan.is_usable(windows, time) or added.start <= time < added.end)
    }
  }

  var apart = List<Window>(), start = added.start, end = added.end
  for window in windows {
    invariant every kept in apart {
      windows.has(kept) and not touches(kept, added.start, added.end)
    }

    invariant every other in windows {
      touches(other, start, end) == touches(other, added.start, added.end)
    }

    if window.start <= added.end and added.start <= window.end {
      start = min(start, window.start)
      end = max(end, window.end)
    } else if now < window.end {
      apart.push(window)
    }
  }

  apart + [Window { ..added, start, end }]
}

// Takes out the period from `start` to `end`, and forgets what's over. A window may get shorter,
// vanish or split in two.
pub fn remove(windows: [Window], start: Time, end: Time, now: Time) -> List<Window> {
  proved require are_apart(windows) and start < end
  claim are_apart(result)

  // What's left is each part before or after the period that isn't over, and nothing else.
  claim every part in result {
    now < part.end and any window in windows { is_part_left(part, window, start, end) }
  }

  claim every window in windows {
    if max(window.start, now) < min(window.end, start) {
      any part in result {
        part.start == window.start and part.end == min(window.end, start)
      }
    }
  }

  // None of the period is left, and no other time to come is lost or made up.
  claim every time: Int {
    if now <= time {
      plan.is_usable(result, time) == (plan.is_usable(windows, time) and not (start <= time < end))
    }
  }

  var left = List<Window>()
  for window in windows {
    (before_end, after_start) = (min(window.end, start), max(window.start, end))
    if max(window.start, now) < before_end { left.push(Window { ..window, end: before_end }) }
    if max(after_start, now) < window.end { left.push(Window { ..window, start: after_start }) }
  }

  left
}

spec fn is_part_left(part: Window, window: Window, start: Int, end: Int) -> Bool {
  part.session == window.session
    and ((part.start == window.start and part.end == min(window.end, start))
      or (part.start == max(window.start, end) and part.end == window.end))
}

// No two windows of one station overlap or touch.
pub spec fn are_apart(windows: [Window]) -> Bool {
  every one in windows {
    every other in windows {
      if one.session == other.session and touches(one, other.start, other.end) { one == other }
    }
  }
}

spec fn touches(window: Window, start: Int, end: Int) -> Bool {
  window.start <= end and start <= window.end
}

// The station offered each moment of the turn, though perhaps not all of them in one window.
pub spec fn is_in_view(turn: Turn, windows: [Window]) -> Bool {
  turn.start < turn.end and every time in turn.start..turn.end { sees(windows, turn.session, time) }
}

pub spec fn sees(windows: [Window], session: Int, time: Int) -> Bool {
  any window in windows {
    window.session == session and window.start <= time < window.end
  }
}

// So the planner, which gives each turn a single window, overlooks no turn that's possible.
pub proof fn is_in_one_window(turn: Turn, windows: [Window]) {
  require are_apart(windows), is_in_view(turn, windows)
  claim plan.is_offered(turn, windows)

  // Nothing touches the end of the window that the turn starts in, so the turn can't go past it.
  prove every window in windows {
    if window.session == turn.session and window.start <= turn.start < window.end {
      not sees(windows, turn.session, window.end) and turn.end <= window.end
    }
  }
}

fn after_adding(periods: [(Time, Time)], now: Time) -> List<(Time, Time)> {
  var windows = List<Window>()
  for (start, end) in periods {
    windows = add(windows, Window { session: 1, start, end }, now)
  }

  windows.map(window => (window.start, window.end)).sorted()
}

expect after_adding([(30, 40), (10, 20), (21, 29)], 0) == [(10, 20), (21, 29), (30, 40)]
expect after_adding([(30, 40), (10, 20), (20, 30)], 0) == [(10, 40)]
expect after_adding([(10, 40), (20, 30), (10, 40)], 0) == [(10, 40)]
expect after_adding([(10, 20), (30, 40)], 20) == [(30, 40)]

fn after_removing(start: Time, end: Time, now: Time) -> List<(Time, Time)> {
  require start < end

  windows = [Window { session: 1, start: 10, end: 20 }, Window { session: 1, start: 30, end: 40 }]
  remove(windows, start, end, now).map(window => (window.start, window.end))
}

expect after_removing(20, 30, 0) == [(10, 20), (30, 40)]
expect after_removing(15, 35, 0) == [(10, 15), (35, 40)]
expect after_removing(10, 20, 0) == [(30, 40)]
expect after_removing(0, 50, 0) == []
expect after_removing(12, 13, 11) == [(10, 12), (13, 20), (30, 40)]
expect after_removing(12, 13, 12) == [(13, 20), (30, 40)]
expect after_removing(50, 60, 20) == [(30, 40)]
