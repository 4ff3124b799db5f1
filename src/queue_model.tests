// A slow, plain version of the command queue, written from its rules. It shares no code with the
// relay. It learns whose turn it is from the operator's notices, which witness.tests checks.

data Slot { name: Text, start: Int, end: Int }

data Entry {
  id: Int,
  hex: Text,
  until: Int?,
  state: Text = "waiting",
  slot: Slot? = none,
  was_canceled: Bool = false,
}

pub type Model {
  lead: Int,
  horizon: Int,
  time_per_byte: Int,
  now: Int = 0,
  turn: Slot? = none,
  slots: List<Slot> = [],
  entries: List<Entry> = [],
  owed: Map<Text, List<Text>> = Map(),  // the notices that each client should get next
}

pub fn Model.new(lead: Int, horizon: Int, time_per_byte: Int) -> Model {
  Model { lead, horizon, time_per_byte }
}

pub fn Model.follow_link(edit self, line: Str) {
  match line.words().list() {
    ["link", name, start, end] => @turn = Slot { name, start: time_of(start), end: time_of(end) }
    ["quiet"] => @turn = none
    else => {}
  }
}

// Looks at every command, to see whether its rules have anything for it at this moment.
pub fn Model.run(edit self, now: Int) {
  @now = now
  for at in 0..@entries.size {
    entry = @entries[at]
    if entry.state == "waiting" and entry.until is some(until) and now >= until {
      @set_state(at, "expired", none)
    } else if entry.state == "booked" and entry.slot is some(slot) and now >= slot.end + 5000 {
      @set_state(at, "unknown", slot)
    }
  }

  for at in 0..@entries.size {
    entry = @entries[at]
    if entry.state != "waiting" { continue }
    slot = @slot_for(entry.hex) else return
    if slot.start > now + @lead + 1000 or (entry.until is some(until) and slot.end > until) {
      return
    }

    @transmit(slot, entry.hex)
    @set_state(at, "booked", slot)
  }
}

// The slot that a `send` would get.
fn Model.slot_for(self, hex: Str) -> Slot? {
  turn = try @turn
  start = max(@now + @lead, @slots.last()?.end else 0)
  end = start + hex.size / 2 * @time_per_byte
  if end <= turn.end and end <= @now + @horizon { Slot { ..turn, start, end } } else { none }
}

fn Model.transmit(edit self, slot: Slot, hex: Str) {
  @slots.push(slot)
  @owe(slot.name, "transmit {slot.start} {slot.end} {hex}")
}

// Each of these requests returns its reply. For a refused `send`, that's just the first word.
pub fn Model.send(edit self, hex: Str) -> Text {
  slot = @slot_for(hex) else return "error"
  @transmit(slot, hex)
  "ok {slot.name} {slot.start} {slot.end}"
}

pub fn Model.queue(edit self, id: Int, hex: Str, until: Int?) -> Text {
  if @entries.any(entry => entry.id == id and entry.hex != hex) { return "error id_in_use" }
  if @entries.first_where(entry => entry.id == id) is some(known) { return "ok {known.state}" }
  @entries.push(Entry { id, hex, until })
  "ok"
}

pub fn Model.cancel(edit self, id: Int) -> Text {
  at = @entries.find_where(entry => entry.id == id) else return "error unknown_command"
  @entries[at].was_canceled = true
  if @entries[at].state == "waiting" { @set_state(at, "canceled", none) }
  "ok {@entries[at].state}"
}

pub fn Model.cancel_all(edit self) -> Text {
  for id in @entries.map(entry => entry.id) { _ = @cancel(id) }
  "ok"
}

pub fn Model.confirm(edit self, name: Str, start: Int, is_sent: Bool) -> Text {
  at = @entries.find_where(it => it.state == "booked" and it.slot?.start == start) else return "ok"
  entry = @entries[at]
  if entry.slot?.name != name { return "ok" }
  if is_sent {
    @set_state(at, "sent", entry.slot)
  } else {
    @set_state(at, if entry.was_canceled { "canceled" } else { "waiting" }, none)
  }

  "ok"
}

pub fn Model.list(self) -> Text { @entries.map(entry => "{entry.line()}\n").join("") + "ok\n" }

// The station and the start of a slot that was given out, counting back from the latest.
pub fn Model.recent_slot(self, back: Size) -> (Text, Int)? {
  slot = try @slots.get(@slots.size - 1 - back)
  (slot.name, slot.start)
}

// The model follows whatever turns it's told of, so it wouldn't notice one that came too soon.
pub fn Model.check_gaps(self, gap: Int) {
  for at in 1..@slots.size {
    (one, next) = (@slots[at - 1], @slots[at])
    expect one.name == next.name or one.end + gap + @lead <= next.start
  }
}

pub fn Model.take_notices(edit self, name: Str) -> List<Text> { @owed.swap_remove(name) else [] }

fn Model.set_state(edit self, at: Int, state: Str, slot: Slot?) {
  @entries[at].state = state
  @entries[at].slot = slot
  @owe("operator", @entries[at].line())
}

fn Model.owe(edit self, name: Str, notice: Str) { @owed.get_or_insert(name, []).push(notice) }

fn Entry.line(self) -> Text {
  start = "command {@id} {@state}"
  if @slot is some(slot) { "{start} {slot.name} {slot.start} {slot.end}" } else { start }
}

fn time_of(word: Str) -> Int { word.to_int() else panic("not a time") }
