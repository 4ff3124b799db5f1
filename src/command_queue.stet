// Remembers the commands that the operator has queued, and what has become of each.
import ./protocol { CommandId, Outcome, Payload, Refusal, Time }

const max_commands = 1000
const patience = 5000  // how long after a slot's end its station's word still counts

// A slot, and the name of its station, which outlasts that station's session.
pub data Booking { station: Text, start: Time, end: Time }

pub type State = waiting | booked(Booking) | sent(Booking) | unknown(Booking) | expired | canceled

// All that can happen to a command, apart from being booked.
pub type Event =
  | time(now: Time)
  | confirm(Outcome, station: Text, start: Time)
  | cancel(CommandId)
  | cancel_all

pub data Command {
  id: CommandId,
  payload: Frozen<Payload>,
  until: Time?,  // when its slot has to end by
  state: State = :waiting,
  was_canceled_while_booked: Bool = false,  // If so, it mustn't wait again.
}

// The list is frozen because each change to the relay copies this record. Every request also asks
// what's due, so the answer is kept beside the list, and only `of` works it out.
pub type CommandQueue {
  pub readonly commands: Frozen<List<Command>>,  // in the order queued
  first_waiting: Size?,
  pub readonly next_deadline: Time?,
}
  claim is_sound(@commands.value)

  // What's kept beside the list is never stale.
  claim if @first_waiting is some(at) {
    is_first_waiting(@commands.value, at)
  } else {
    every command in @commands.value { command.state is not :waiting }
  }

  claim every command in @commands.value {
    if deadline_of(command) is some(time) { @next_deadline is some(next) and next <= time }
  }

// An ID names one command, a canceled command never waits, and no slot ends after its UNTIL.
spec fn is_sound(commands: [Command]) -> Bool {
  commands.size <= 1000
    and (every i in 0..commands.size {
      every j in i + 1..commands.size { commands[i].id != commands[j].id }
    })
    and every command in commands {
      not (command.was_canceled_while_booked and command.state is :waiting)
        and if command.state is :booked(slot) and command.until is some(until) { slot.end <= until }
    }
}

pub spec fn is_first_waiting(commands: [Command], at: Int) -> Bool {
  0 <= at < commands.size
    and commands[at].state is :waiting
    and every i in 0..at { commands[i].state is not :waiting }
}

pub spec fn deadline_of(command: Command) -> Int? {
  match command.state {
    :waiting => command.until
    :booked(slot) => some(slot.end + 5000)
    else => none
  }
}

pub spec fn is_same_command(one: Command, other: Command) -> Bool {
  one.id == other.id and one.payload.value == other.payload.value and one.until == other.until
}

pub fn CommandQueue.new() -> CommandQueue { CommandQueue.of([]) }

fn CommandQueue.of(take commands: List<Command>) -> CommandQueue {
  proved require is_sound(commands)

  CommandQueue {
    first_waiting: commands.find_where(command => command.state is :waiting),
    next_deadline: commands.filter_map(command => command.deadline()).min(),
    commands: Frozen.of(commands),
  }
}

pub fn CommandQueue.find(self, id: CommandId) -> read Command? {
  @commands.value.first_where(command => command.id == id)
}

pub fn CommandQueue.is_booked_to(self, station: Str) -> Bool {
  @commands.value.any(command => command.state is :booked(slot) and slot.station == station)
}

// A repeat changes nothing, so that the operator can ask again after a lost reply.
pub fn CommandQueue.add(edit self, id: CommandId, payload: Payload, until: Time?) fails Refusal {
  claim if succeeds { @has_added(old self, id, payload, until) } else { identical(self, old self) }
  claim fails
    == if (old self).find(id) is some(known) {
      known.payload.value != payload
    } else {
      old @commands.value.size == 1000
        and every command in old @commands.value { is_pending(command) }
    }

  if @find(id) is some(known) {
    if known.payload.value != payload { fail Refusal.id_in_use }
    return
  }

  var commands = @commands.value
  if commands.size == max_commands {
    finished =
      commands.find_where(command => command.is_finished()) else fail Refusal.too_many_commands
    _ = commands.remove(finished)
  }

  commands.push(Command { id, payload: Frozen.of(payload), until })
  self = CommandQueue.of(commands)
}

// A repeat changed nothing. A new command is last, and the others are as they were and in the same
// order, except that a full queue has forgotten the earliest of its finished ones.
pub spec fn CommandQueue.has_added(
  self,
  before: CommandQueue,
  id: CommandId,
  payload: Payload,
  until: Time?,
) -> Bool {
  (earlier, later) = (before.commands.value, @commands.value)
  if any known in earlier { known.id == id } { return identical(later, earlier) }
  later.last() is some(added)
    and added.id == id
    and added.payload.value == payload
    and added.until == until
    and added.state is :waiting
    and if earlier.size < 1000 {
      later.size == earlier.size + 1 and every i in 0..earlier.size { later[i] == earlier[i] }
    } else {
      later.size == earlier.size and any gone in 0..earlier.size {
        not is_pending(earlier[gone])
          and (every i in 0..gone { is_pending(earlier[i]) and later[i] == earlier[i] })
          and every i in gone + 1..earlier.size { later[i - 1] == earlier[i] }
      }
    }
}

spec fn is_pending(command: Command) -> Bool { command.state is :waiting | :booked(_) }

// The only command that may be booked, since none overtakes another.
pub fn CommandQueue.next(self) -> read Command? {
  claim if result is some(command) {
    any at in 0..@commands.value.size {
      is_first_waiting(@commands.value, at) and @commands.value[at] == command
    }
  } else {
    every command in @commands.value { command.state is not :waiting }
  }

  @commands.value[try @first_waiting]
}

// Returns the command as it now is.
pub fn CommandQueue.book_next(edit self, booking: Booking) -> Command {
  proved require @next() is some(next) and if next.until is some(until) { booking.end <= until }
  claim @commands.value.size == old @commands.value.size
  claim every i in 0..@commands.value.size {
    before = old @commands.value[i]
    @commands.value[i]
      == if is_first_waiting(old @commands.value, i) {
        Command { ..before, state: :booked(booking) }
      } else {
        before
      }
  }

  at = @first_waiting else panic("a command is waiting")
  var commands = @commands.value
  commands[at].state = :booked(booking)
  self = CommandQueue.of(commands)
  @commands.value[at]
}

// Returns the commands whose state has changed, as they now are.
pub fn CommandQueue.apply(edit self, event: Event) -> List<Command> {
  claim @follows(old self, event)

  var commands = List<Command>(), changed = List<Command>()
  for at, command in @commands.value {
    invariant commands.size == at
    invariant every i in 0..at { is_effect(@commands.value[i], event, commands[i]) }

    updated = command.after(event)
    if updated.state != command.state { changed.push(updated) }
    commands.push(updated)
  }

  self = CommandQueue.of(commands)
  changed
}

pub spec fn CommandQueue.follows(self, before: CommandQueue, event: Event) -> Bool {
  @commands.value.size == before.commands.value.size and every i in 0..@commands.value.size {
    is_effect(before.commands.value[i], event, @commands.value[i])
  }
}

// What each event does to a command.
pub spec fn is_effect(before: Command, event: Event, after: Command) -> Bool {
  is_overdue = event is :time(now) and deadline_of(before) is some(time) and time <= now
  is_canceling = event is :cancel_all or event == :cancel(before.id)
  is_same_command(before, after)
    and after.was_canceled_while_booked
      == (before.was_canceled_while_booked or (is_canceling and before.state is :booked(_)))
    and match before.state {
      :waiting => after.state
        == if is_canceling { :canceled } else if is_overdue { :expired } else { :waiting }
      :booked(slot) => after.state
        == if is_overdue {
          :unknown(slot)
        } else if event == :confirm(:sent, slot.station, slot.start) {
          :sent(slot)
        } else if event == :confirm(:skipped, slot.station, slot.start) {
          if before.was_canceled_while_booked { :canceled } else { :waiting }
        } else {
          before.state
        }
      else => after.state == before.state
    }
}

fn Command.after(self, event: Event) -> Command {
  claim is_effect(self, event, result)

  // Only a waiting command is ever booked. One that may have gone on the air never waits again.
  claim if result.state is :waiting and @state is not :waiting {
    @state is :booked(slot) and event == :confirm(:skipped, slot.station, slot.start)
  }

  // Once a command is canceled, no event can make it wait.
  claim if event is :cancel_all or event == :cancel(@id) or is_stopped(self) { is_stopped(result) }

  is_canceling = event is :cancel_all or event == :cancel(@id)
  state: State = match (@state, event) {
    (:waiting, _) if is_canceling => :canceled
    (:waiting, :time(now)) if @is_overdue(now) => :expired
    (:booked(slot), :time(now)) if @is_overdue(now) => :unknown(slot)
    (:booked(slot), :confirm(outcome, station, start))
      if slot.station == station and slot.start == start => match outcome {
        :sent => :sent(slot)
        :skipped => if @was_canceled_while_booked { :canceled } else { :waiting }
      }
    else => @state
  }

  Command {
    ..self,
    state,
    was_canceled_while_booked: @was_canceled_while_booked or (is_canceling and state is :booked(_)),
  }
}

spec fn is_stopped(command: Command) -> Bool {
  not is_pending(command) or (command.state is :booked(_) and command.was_canceled_while_booked)
}

fn Command.is_finished(self) -> Bool { @state is not :waiting | :booked(_) }

// When its state will change, if nothing else happens first.
fn Command.deadline(self) -> Time? {
  match @state {
    :waiting => @until
    :booked(slot) => slot.end + patience
    else => none
  }
}

fn Command.is_overdue(self, now: Time) -> Bool { @deadline() is some(time) and time <= now }

pub fn Command.line(self) -> Text {
  line = "command {@id} {@state.word()}"
  match @state {
    :booked(slot) | :sent(slot) | :unknown(slot) => "{line} {slot.station} {slot.start} {slot.end}"
    :waiting | :expired | :canceled => line
  }
}

pub table State.word(self) -> Str {
  :waiting    => "waiting"
  :booked(_)  => "booked"
  :sent(_)    => "sent"
  :unknown(_) => "unknown"
  :expired    => "expired"
  :canceled   => "canceled"
}
