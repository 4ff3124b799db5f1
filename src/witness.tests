// Follows a run of the relay from outside, and checks the rules in NOTES.md on the lines that the
// clients were sent. It shares no code with the relay. Times are in milliseconds.

// The simulated network makes anything up to this much later than it was meant to be.
const slack = 20

// A window, just as it was declared, less any part that was already over or has been withdrawn.
data Offer { name: Text, start: Int, end: Int }

data Held { name: Text, start: Int, end: Int }

data Hearing { name: Text, number: Int, hex: Text }

pub type Witness {
  gap: Int,
  lead: Int,
  horizon: Int,
  now: Int,  // when the latest request was sent
  free_at: Int,  // when the gap after the last turn is over
  excused_until: Int = 0,  // The relay may be this late with a turn, since its clock jumped.
  busy_until: Int = 0,  // when the last command is over
  offers: List<Offer> = [],  // those of the stations that can transmit
  holder: Held? = none,  // as the operator was last told
  withdrawn: Offer? = none,  // the time that was given up in the latest request
  owed: Map<Text, List<Text>> = Map(),  // the notices that each station should get next
  planned: List<Held> = [],  // the last plan that the operator was sent without asking
  hearings: List<Hearing> = [],
  reports_owed: List<Text> = [],
}

pub fn Witness.new(now: Int, gap: Int, lead: Int, horizon: Int) -> Witness {
  Witness { gap, lead, horizon, now, free_at: now }
}

pub fn Witness.begin_step(edit self, now: Int, has_jumped: Bool) {
  @now = now
  if has_jumped { @excused_until = now + 1000 }
}

pub fn Witness.offer(edit self, name: Str, start: Int, end: Int) {
  @offers.push(Offer { name, start: max(start, @now), end })
}

pub fn Witness.withdraw(edit self, name: Str, start: Int, end: Int) {
  @withdrawn = Offer { name, start, end }
}

pub fn Witness.withdraw_all(edit self, name: Str) { @withdraw(name, 0, Int.max_value()) }

fn Offer.without(self, gone: Offer) -> List<Offer> {
  if @name != gone.name { return [self] }
  before = Offer { ..self, end: min(@end, gone.start) }
  after = Offer { ..self, start: max(@start, gone.end) }
  [before, after].filter(part => part.start < part.end)
}

pub fn Witness.hear(edit self, name: Str, number: Int, hex: Str) {
  hearing = Hearing { name, number, hex }
  if @hearings.has(hearing) { return }
  @hearings.push(hearing)
  serial = @hearings.size
  first = 1 + (@hearings.find_where(it => it.number == number and it.hex == hex) else panic("lost"))
  @reports_owed.push(
    if first == serial {
      "frame {serial} {number} {name} {hex}"
    } else {
      "credit {serial} {number} {name} {first}"
    }
  )
}

pub fn Witness.credits(self, name: Str) -> Int { @hearings.count(it => it.name == name) }

// The operator hears of every turn and slot in order, so the rules are checked on its lines, and
// each station's notices then have to match. `command` is what it has just sent, if anything.
pub fn Witness.check_operator(edit self, lines: [Str], command: Str, airtime: Int) {
  for line in lines {
    match line.words().list() {
      ["link", name, start, end] => @link(Held { name, start: time_of(start), end: time_of(end) })
      ["quiet"] => @end_turn()
      ["ok", name, start, end] => {
        @slot(name, time_of(start), time_of(end), airtime)
        @owe(name, "transmit {start} {end} {command}")
      }
      ["plan", _] => @planned.clear()
      ["turn", ..] => @planned.push(parse_turn(line) else panic("not a turn"))
      ["frame" | "credit", ..] => expect @reports_owed.pop() == line
      else => {}
    }
  }

  expect @reports_owed.is_empty()
  if @withdrawn.take() is some(gone) { @offers = @offers.flat_map(offer => offer.without(gone)) }

  // A command is refused only for a true reason, and a turn lasts as long as its station's offer.
  if @holder is some(turn) {
    expect @now < turn.end and turn.end == @in_view_until(turn.name, turn.start)
    if lines.has("error no_link") { expect @now < turn.start }
    if lines.has("error no_time") { expect @earliest_slot() + slack + airtime > turn.end }
    if lines.has("error queue_full") {
      expect @now + @horizon < @earliest_slot() + airtime <= turn.end
    }
  } else {
    expect not lines.has("error no_time") and not lines.has("error queue_full")
    @check_unusable_before(@now)
  }
}

// Returns the notices that a station should have had since the last call.
pub fn Witness.take_notices(edit self, name: Str) -> List<Text> { @owed.swap_remove(name) else [] }

fn Witness.owe(edit self, name: Str, notice: Str) { @owed.get_or_insert(name, []).push(notice) }

fn Witness.link(edit self, turn: Held) {
  is_same_turn = @holder is some(held) and held.name == turn.name and held.start == turn.start
  if not is_same_turn {
    if @holder is not none { @end_turn() }
    expect @free_at <= turn.start
    @check_unusable_before(turn.start)
  }

  expect turn.start < turn.end <= @in_view_until(turn.name, turn.start)
  @holder = turn
  @owe(turn.name, "grant {turn.start} {turn.end}")
}

fn Witness.end_turn(edit self) {
  turn = @holder.take() else panic("nobody had the right")
  expect turn.end <= @now
    or @withdrawn is some(gone) and gone.name == turn.name and gone.start <= @now < gone.end
  @free_at = max(min(turn.end, @now), @busy_until) + @gap
  @owe(turn.name, "release")
}

fn Witness.slot(edit self, name: Str, start: Int, end: Int, airtime: Int) {
  expect @holder is some(turn) and turn.name == name and turn.start <= start and end <= turn.end
  expect @earliest_slot() <= start <= @earliest_slot() + slack and end - start == airtime
  expect end <= @now + @horizon
  @busy_until = end
}

fn Witness.earliest_slot(self) -> Int { max(@now + @lead, @busy_until) }

// Nobody has had the right since the last gap, so nobody may have been able to use it.
fn Witness.check_unusable_before(self, time: Int) {
  if @next_usable(max(@free_at, @excused_until)) is some(usable) { expect time <= usable + slack }
}

// Checks a reply to `plan` against the windows as they were declared. They all end on a `tick`.
pub fn Witness.check_plan(self, lines: [Str], tick: Int) {
  var turns = lines.filter_map(line => parse_turn(line)), from = max(@now, @free_at)
  expect lines[0] == "plan {turns.size}" and lines.size == turns.size + 2

  // The operator already knew this plan, though a turn may have started late.
  expect @planned.last_items(turns.size).map(turn => (turn.name, turn.end))
    == turns.map(turn => (turn.name, turn.end))

  if @holder is some(turn) {
    expect turns.remove(0) == turn
    from = max(turn.end, @busy_until) + @gap
  }

  expect turns.size == @fewest_turns(from, tick)
  for turn in turns {
    expect @next_usable(from) is some(time) and time <= turn.start <= time + slack
    expect turn.start < turn.end <= @in_view_until(turn.name, turn.start)
    from = turn.end + @gap
  }

  expect @next_usable(from) is none
}

fn parse_turn(line: Str) -> Held? {
  ["turn", name, start, end] = line.words().list() else return none
  Held { name, start: time_of(start), end: time_of(end) }
}

// Tries every tick on which some station's turn could end.
fn Witness.fewest_turns(self, from: Int, tick: Int) -> Int {
  start = @next_usable(from) else return 0
  latest = @offers.map(offer => @in_view_until(offer.name, start)).max() else panic("no offers")
  var counts = List<Int>()
  for end in (start + 1).round_up(tick)..=latest by tick {
    counts.push(1 + @fewest_turns(end + @gap, tick))
  }

  counts.min() else panic("a window is open")
}

fn Witness.next_usable(self, from: Int) -> Int? {
  @offers.filter(offer => from < offer.end).map(offer => max(offer.start, from)).min()
}

// The first moment, from `time` on, that's in none of a station's windows.
fn Witness.in_view_until(self, name: Str, time: Int) -> Int {
  var until = time
  while @offers.first_where(it => it.name == name and it.start <= until < it.end) is some(offer) {
    until = offer.end
  }

  until
}

fn time_of(word: Str) -> Int { word.to_int() else panic("not a time") }
