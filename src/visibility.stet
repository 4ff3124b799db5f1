// Keeps one station's windows.
import ./plan { Time, Window }

// Adds a window, and forgets those that are over. Windows that overlap or touch become one, so that
// a station never hands over to itself in the middle of a pass.
pub fn add(windows: [Window], added: Window, now: Time) -> List<Window> {
  // No time is made up, and no time to come is lost.
  claim every time: Int {
    if now <= time {
      plan.is_usable(result, time)
        == (plan.is_usable(windows, time) or added.start <= time < added.end)
    }
  }

  var apart = List<Window>(), start = added.start, end = added.end
  for window in windows {
    invariant start <= added.start and added.end <= end

    if window.start <= added.end and added.start <= window.end {
      start = min(start, window.start)
      end = max(end, window.end)
    } else if now < window.end {
      apart.push(window)
    }
  }

  apart + [Window { ..added, start, end }]
}

fn after_adding(periods: [(Time, Time)], now: Time) -> List<(Time, Time)> {
  var windows = List<Window>()
  for (start, end) in periods {
    windows = add(windows, Window { station: 1, start, end }, now)
  }

  windows.map(window => (window.start, window.end)).sorted()
}

expect after_adding([(30, 40), (10, 20), (21, 29)], 0) == [(10, 20), (21, 29), (30, 40)]
expect after_adding([(30, 40), (10, 20), (20, 30)], 0) == [(10, 40)]
expect after_adding([(10, 40), (20, 30), (10, 40)], 0) == [(10, 40)]
expect after_adding([(10, 20), (30, 40)], 20) == [(30, 40)]
