// Follows a run of the relay from outside, and checks the rules in NOTES.md on the lines that the
// clients were sent. It shares no code with the relay. Times are in milliseconds.

// The simulated network makes anything up to this much later than it was meant to be.
const slack = 20

// A window, just as it was declared, less any part that was already over.
data Offer { name: Text, start: Int, end: Int }

data Held { name: Text, start: Int, end: Int }

pub type Witness {
  gap: Int,
  lead: Int,
  now: Int,  // when the latest request was sent
  free_at: Int,  // when the gap after the last turn is over
  excused_until: Int = 0,  // The relay may be this late with a turn, since its clock jumped.
  busy_until: Int = 0,  // when the last command is over
  offers: List<Offer> = [],  // those of the stations that can transmit
  holder: Held? = none,  // as the operator was last told
  leaving: Text? = none,  // who gave up its windows in the latest request
  owed: Map<Text, List<Text>> = Map(),  // the notices that each station should get next
}

pub fn Witness.new(now: Int, gap: Int, lead: Int) -> Witness {
  Witness { gap, lead, now, free_at: now }
}

pub fn Witness.begin_step(edit self, now: Int, has_jumped: Bool) {
  @now = now
  if has_jumped { @excused_until = now + 1000 }
}

pub fn Witness.offer(edit self, name: Str, start: Int, end: Int) {
  @offers.push(Offer { name, start: max(start, @now), end })
}

pub fn Witness.withdraw(edit self, name: Str) { @leaving = Text(name) }

// The operator hears of every turn and slot in order, so the rules are checked on its lines, and
// each station's notices then have to match. `command` is what it has just sent, if anything.
pub fn Witness.check_operator(edit self, lines: [Str], command: Str, airtime: Int) {
  for line in lines {
    match line.words().list() {
      ["link", name, start, end] => @link(Held { name, start: number(start), end: number(end) })
      ["quiet"] => @end_turn()
      ["ok", name, start, end] => {
        @slot(name, number(start), number(end), airtime)
        @owe(name, "transmit {start} {end} {command}")
      }
      else => {}
    }
  }

  if @leaving.take() is some(name) { @offers.retain(offer => offer.name != name) }

  // A command is refused only for a true reason, and a turn lasts as long as its station's offer.
  if @holder is some(turn) {
    expect @now < turn.end and turn.end == @in_view_until(turn.name, turn.start)
    if lines.has("error no_link") { expect @now < turn.start }
    if lines.has("error no_time") { expect @earliest_slot() + slack + airtime > turn.end }
  } else {
    expect not lines.has("error no_time")
    @check_unusable_before(@now)
  }
}

// Returns the notices that a station should have had since the last call.
pub fn Witness.take_notices(edit self, name: Str) -> List<Text> { @owed.swap_remove(name) else [] }

fn Witness.owe(edit self, name: Str, notice: Str) { @owed.get_or_insert(name, []).push(notice) }

fn Witness.link(edit self, turn: Held) {
  is_extension = @holder is some(held) and held.name == turn.name and held.start == turn.start
  if not is_extension {
    if @holder is not none { @end_turn() }
    expect @free_at <= turn.start
    @check_unusable_before(turn.start)
  }

  expect turn.start < turn.end <= @in_view_until(turn.name, turn.start)
  @holder = turn
  @owe(turn.name, "grant {turn.start} {turn.end}")
}

fn Witness.end_turn(edit self) {
  turn = @holder.take() else panic("nobody had the right")
  expect turn.end <= @now or @leaving == turn.name
  @free_at = min(turn.end, max(@now, @busy_until)) + @gap
  @owe(turn.name, "release")
}

fn Witness.slot(edit self, name: Str, start: Int, end: Int, airtime: Int) {
  expect @holder is some(turn) and turn.name == name and turn.start <= start and end <= turn.end
  expect @earliest_slot() <= start <= @earliest_slot() + slack and end - start == airtime
  @busy_until = end
}

fn Witness.earliest_slot(self) -> Int { max(@now + @lead, @busy_until) }

// Nobody has had the right since the last gap, so nobody may have been able to use it.
fn Witness.check_unusable_before(self, time: Int) {
  from = max(@free_at, @excused_until)
  expect @offers.all(offer => min(offer.end, time) <= max(offer.start, from) + slack)
}

// The first moment, from `time` on, that's in none of a station's windows.
fn Witness.in_view_until(self, name: Str, time: Int) -> Int {
  var until = time
  while @offers.first_where(it => it.name == name and it.start <= until < it.end) is some(offer) {
    until = offer.end
  }

  until
}

fn number(word: Str) -> Int { word.to_int() else panic("not a number") }
