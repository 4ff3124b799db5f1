fn window(session: SessionId, start: Time, end: Time) -> Window { Window { session, start, end } }

fn shown(turns: [Turn]) -> Text {
  turns.map(turn => "{turn.session}:{turn.start}-{turn.end}").join(" ")
}

expect shown(make([], 0, 5)) == ""

test "a station that isn't needed is skipped" {
  windows = [window(3, 90, 300), window(2, 50, 150), window(1, 0, 100)]
  expect shown(make(windows, 0, 5)) == "1:0-100 3:105-300"
}

test "a station that comes into view during the gap saves a handover" {
  windows = [window(1, 0, 100), window(2, 50, 150), window(3, 105, 300)]
  expect shown(make(windows, 0, 5)) == "1:0-100 3:105-300"
  expect shown(make(windows, 0, 4)) == "1:0-100 2:104-150 3:154-300"
}

test "a plan starts no earlier than it's asked to, and goes on after a spell with nobody in view" {
  windows = [window(1, 0, 40), window(2, 0, 100), window(1, 5000, 5100)]
  expect shown(make(windows, 40, 5)) == "2:40-100 1:5000-5100"
}

test "a window that ends during the gap is of no use" {
  expect shown(make([window(1, 0, 100), window(2, 50, 105)], 0, 5)) == "1:0-100"
}

test "a tie goes to the window that opened first, and then to the lowest id" {
  windows = [window(1, 5, 100), window(2, 0, 100), window(3, 0, 100)]
  expect shown(make(windows, 10, 5)) == "2:10-100"
  expect shown(make(windows.reversed(), 10, 5)) == "2:10-100"
}

type Tick = Int where 0 <= it <= 12
type Length = Int where 1 <= it <= 8
type SmallGap = Int where 0 <= it <= 3

const last_tick = 20

// Tries every way to choose turns, and returns the fewest that leave no usable time uncovered.
fn fewest_by_search(windows: [Window], gap: Int) -> List<Int> {
  var fewest = List.filled(last_tick + gap + 2, 0)
  for time in reverse 0..=last_tick {
    var counts = List<Int>()
    for open in windows.filter(it => it.start <= time < it.end) {
      for end in time + 1..=open.end { counts.push(1 + fewest[end + gap]) }
    }

    fewest[time] = counts.min() else fewest[time + 1]
  }

  fewest
}

test "a plan is as short as the best that a search finds" (
  periods: List<(Tick, Length)>,
  from: Tick,
  gap: SmallGap,
) {
  var windows = List<Window>()
  for session, (start, length) in periods { windows.push(window(session, start, start + length)) }
  expect make(windows, from, gap).size == fewest_by_search(windows, gap)[from]
}
