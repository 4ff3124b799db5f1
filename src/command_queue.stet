// Remembers the commands that the operator has queued, and what has become of each.
import ./protocol { CommandId, Payload, Refusal }

const max_commands = 1000

pub type State = waiting

pub data Command { id: CommandId, payload: Frozen<Payload>, state: State = :waiting }

// The list is frozen because each change to the relay copies this record.
pub type CommandQueue {
  pub readonly commands: Frozen<List<Command>>,  // in the order queued
}

pub fn CommandQueue.new() -> CommandQueue { CommandQueue.of([]) }

fn CommandQueue.of(take commands: List<Command>) -> CommandQueue {
  CommandQueue { commands: Frozen.of(commands) }
}

pub fn CommandQueue.find(self, id: CommandId) -> read Command? {
  @commands.value.first_where(command => command.id == id)
}

// A repeat changes nothing, so that the operator can ask again after a lost reply.
pub fn CommandQueue.add(edit self, id: CommandId, payload: Payload) fails Refusal {
  if @find(id) is some(known) {
    if known.payload.value != payload { fail Refusal.id_in_use }
    return
  }

  var commands = @commands.value
  if commands.size == max_commands { fail Refusal.too_many_commands }
  commands.push(Command { id, payload: Frozen.of(payload) })
  self = CommandQueue.of(commands)
}

pub fn Command.line(self) -> Text { "command {@id} {@state.name}" }
