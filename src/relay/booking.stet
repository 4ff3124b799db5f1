// Gives slots to commands, whether they come from `send` or from the queue.
part of relay

// A queued command is booked no more than this long before it has to be, to leave room for a
// `send`.
const max_early = 1000

fn Relay.send_command(edit self, edit tx: Tx, now: Time, command: Payload) -> right.Slot
    fails Refusal {
  proved require now <= @uplink.right.now
  claim if succeeds { @can_send(result, command, now) }

  holder = @uplink.right.holder else fail Refusal.no_link
  if @sessions.is_behind(holder.session) { fail Refusal.station_busy }
  slot = @uplink.book(now, @radio, command.size)
  @orders.transmit(edit @sessions, edit tx, slot, command)
  slot
}

fn Relay.update_queue(edit self, edit tx: Tx, event: Event) {
  claim @queue.follows(old @queue, event)

  changed = @queue.apply(event)
  for command in changed { @sessions.tell_operator(edit tx, command.line()) }
}

// From when the first waiting command may be booked, or none if time alone won't help it.
fn Relay.booking_time(self) -> Time? {
  claim every now: Time {
    (result is some(time) and time <= now)
      == (@queue.next() is some(command) and @may_book(command, now))
  }

  command = try @queue.next()
  holder = try @uplink.right.holder
  start = @uplink.right.next_start(@radio.lead)
  end = start + @radio.airtime(command.payload.value.size)
  if @sessions.is_behind(holder.session) or end > holder.end { return none }
  if command.until is some(until) and end > until { return none }
  max(start - @radio.lead - max_early, end - @uplink.right.horizon)
}

fn Relay.book_next(edit self, edit tx: Tx, now: Time) {
  proved require now <= @uplink.right.now
  proved require @queue.next() is some(command) and @may_book(command, now)
  claim @booked_as_send_would(old self, now)
  claim @orders.slots.size == old @orders.slots.size + 1
  claim every at in 0..old @orders.slots.size {
    @orders.slots[at] == old @orders.slots[at] and @orders.commands[at] == old @orders.commands[at]
  }

  claim @queue.commands.value.size == old @queue.commands.value.size
  claim every i in 0..@queue.commands.value.size {
    (earlier, later) = (old @queue.commands.value[i], @queue.commands.value[i])
    if command_queue.is_first_waiting(old @queue.commands.value, i) {
      later == Command { ..earlier, state: later.state }
        and @is_booked_in(later, old @orders.slots.size)
    } else {
      later == earlier
    }
  }

  payload = copy (@queue.next() else panic("a command is waiting")).payload
  slot = @send_command(edit tx, now, payload.value) catch _ { panic("it's due to be booked") }
  booking = Booking { station: @stations.at(slot.session).name, start: slot.start, end: slot.end }
  booked = @queue.book_next(booking)
  @sessions.tell_operator(edit tx, booked.line())
}

// The station has time to get the command, and offered to transmit until the last bit is out,
// which is within the horizon.
spec fn Relay.can_send(self, slot: right.Slot, command: Payload, now: Int) -> Bool {
  now + @radio.lead <= slot.start
    and slot.end <= now + @uplink.right.horizon
    and (slot.end - slot.start - @radio.overhead) * @radio.bit_rate >= command.size * 8 * 1000
    and @stations.get(slot.session) is some(station)
    and station.can_transmit
    and any window in station.windows { window.start <= slot.start and slot.end <= window.end }
}

// No command should have expired, become unknown or been booked by now.
spec fn Relay.has_nothing_due(self, now: Int) -> Bool {
  @has_nothing_overdue(now) and not (@queue.next() is some(command) and @may_book(command, now))
}

spec fn Relay.has_nothing_overdue(self, now: Int) -> Bool {
  every command in @queue.commands.value {
    if command_queue.deadline_of(command) is some(time) { now < time }
  }
}

// `send` would accept it, and its slot would start within the lead plus a second and end in time.
spec fn Relay.may_book(self, command: Command, now: Int) -> Bool {
  start = max(@uplink.right.now + @radio.lead, @uplink.right.busy_until)
  end = start + @radio.overhead + (command.payload.value.size * 8000).ceil_div(@radio.bit_rate)
  @uplink.right.holder is some(turn)
    and not @sessions.is_behind(turn.session)
    and end <= min(turn.end, now + @uplink.right.horizon)
    and start <= now + @radio.lead + 1000
    and if command.until is some(until) { end <= until }
}

// Each command has just got older, or else it has been booked in a new slot, with none left waiting
// ahead of it.
spec fn Relay.booked_in_order(self, before: Relay, now: Time) -> Bool {
  (earlier, later) = (before.queue.commands.value, @queue.commands.value)
  later.size == earlier.size and every i in 0..later.size {
    command_queue.is_effect(earlier[i], :time(now), later[i])
      or (earlier[i].state is :waiting
        and later[i] == Command { ..earlier[i], state: later[i].state }
        and (every ahead in 0..i { later[ahead].state is not :waiting })
        and any at in before.orders.slots.size..@orders.slots.size { @is_booked_in(later[i], at) })
  }
}

// Each new slot is for a command that was waiting, and is now booked in it.
spec fn Relay.booked_only_waiting(self, before: Relay) -> Bool {
  (earlier, later) = (before.queue.commands.value, @queue.commands.value)
  later.size == earlier.size and every at in before.orders.slots.size..@orders.slots.size {
    any i in 0..later.size { earlier[i].state is :waiting and @is_booked_in(later[i], at) }
  }
}

// Each new slot is one that `send` could have given, and starts soon enough to leave room for one.
spec fn Relay.booked_as_send_would(self, before: Relay, now: Time) -> Bool {
  before.orders.slots.size <= @orders.slots.size
    and every at in before.orders.slots.size..@orders.slots.size {
      @can_send(@orders.slots[at], @orders.commands[at], now)
        and @orders.slots[at].start <= now + @radio.lead + 1000
    }
}

// The command's state names the station and the slot in which its bytes were ordered to be sent.
spec fn Relay.is_booked_in(self, command: Command, at: Int) -> Bool {
  @orders.slots.get(at) is some(slot)
    and @orders.commands.get(at) == command.payload.value
    and @stations.get(slot.session) is some(station)
    and command.state
      == :booked(Booking { station: station.name, start: slot.start, end: slot.end })
}
