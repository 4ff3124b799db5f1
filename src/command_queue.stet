// Remembers the commands that the operator has queued, and what has become of each.
import ./plan { Time }
import ./protocol { CommandId, Outcome, Payload, Refusal }

const max_commands = 1000
const patience = 5000  // how long after a slot's end its station's word still counts

// A slot, and the name of its station, which outlasts that station's session.
pub data Booking { station: Text, start: Time, end: Time }

pub type State = waiting | booked(Booking) | sent(Booking) | unknown(Booking) | expired | canceled

// All that can happen to a command, apart from being booked.
pub type Event =
  | time(now: Time)
  | confirm(Outcome, station: Text, start: Time)
  | cancel(CommandId)
  | cancel_all

pub data Command {
  id: CommandId,
  payload: Frozen<Payload>,
  until: Time?,  // when its slot has to end by
  state: State = :waiting,
  is_withdrawn: Bool = false,  // It was canceled while it was booked, so it mustn't wait again.
}

// The list is frozen because each change to the relay copies this record. Every request also asks
// what's due, so the answer is kept beside the list, and only `of` works it out.
pub type CommandQueue {
  pub readonly commands: Frozen<List<Command>>,  // in the order queued
  first_waiting: Size?,
  pub readonly next_deadline: Time?,
}

pub fn CommandQueue.new() -> CommandQueue { CommandQueue.of([]) }

fn CommandQueue.of(take commands: List<Command>) -> CommandQueue {
  CommandQueue {
    first_waiting: commands.find_where(command => command.state is :waiting),
    next_deadline: commands.filter_map(command => command.deadline()).min(),
    commands: Frozen.of(commands),
  }
}

pub fn CommandQueue.find(self, id: CommandId) -> read Command? {
  @commands.value.first_where(command => command.id == id)
}

// A repeat changes nothing, so that the operator can ask again after a lost reply.
pub fn CommandQueue.add(edit self, id: CommandId, payload: Payload, until: Time?) fails Refusal {
  if @find(id) is some(known) {
    if known.payload.value != payload { fail Refusal.id_in_use }
    return
  }

  var commands = @commands.value
  if commands.size == max_commands {
    finished =
      commands.find_where(command => command.is_finished()) else fail Refusal.too_many_commands
    _ = commands.remove(finished)
  }

  commands.push(Command { id, payload: Frozen.of(payload), until })
  self = CommandQueue.of(commands)
}

// The only command that may be booked, since none overtakes another.
pub fn CommandQueue.next(self) -> read Command? { @commands.value[try @first_waiting] }

// Returns the command as it now is.
pub fn CommandQueue.book_next(edit self, booking: Booking) -> Command {
  at = @first_waiting else panic("a command is waiting")
  var commands = @commands.value
  commands[at].state = :booked(booking)
  self = CommandQueue.of(commands)
  @commands.value[at]
}

// Returns the commands whose state has changed, as they now are.
pub fn CommandQueue.apply(edit self, event: Event) -> List<Command> {
  var commands = List<Command>(), changed = List<Command>()
  for command in @commands.value {
    updated = command.after(event)
    if updated.state != command.state { changed.push(updated) }
    commands.push(updated)
  }

  self = CommandQueue.of(commands)
  changed
}

fn Command.after(self, event: Event) -> Command {
  is_canceling = event is :cancel_all or event == :cancel(@id)
  state: State = match (@state, event) {
    (:waiting, _) if is_canceling => :canceled
    (:waiting, :time(now)) if @is_overdue(now) => :expired
    (:booked(slot), :time(now)) if @is_overdue(now) => :unknown(slot)
    (:booked(slot), :confirm(outcome, station, start))
      if slot.station == station and slot.start == start => match outcome {
        :sent => :sent(slot)
        :skipped => if @is_withdrawn { :canceled } else { :waiting }
      }
    else => @state
  }

  Command { ..self, state, is_withdrawn: @is_withdrawn or (is_canceling and state is :booked(_)) }
}

fn Command.is_finished(self) -> Bool { @state is not :waiting | :booked(_) }

// When its state will change, if nothing else happens first.
fn Command.deadline(self) -> Time? {
  match @state {
    :waiting => @until
    :booked(slot) => slot.end + patience
    else => none
  }
}

fn Command.is_overdue(self, now: Time) -> Bool { @deadline() is some(time) and time <= now }

pub fn Command.line(self) -> Text {
  line = "command {@id} {@state.word()}"
  match @state {
    :booked(slot) | :sent(slot) | :unknown(slot) => "{line} {slot.station} {slot.start} {slot.end}"
    :waiting | :expired | :canceled => line
  }
}

pub table State.word(self) -> Str {
  :waiting    => "waiting"
  :booked(_)  => "booked"
  :sent(_)    => "sent"
  :unknown(_) => "unknown"
  :expired    => "expired"
  :canceled   => "canceled"
}
