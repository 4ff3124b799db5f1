// Carries out the requests of clients that are signed in.
part of relay

// The queue runs before a request, in case the timer is late, and again after it, since the request
// may have let a command go.
pub fn carry_out(edit state: Relay, edit tx: Tx, now: Time, id: SessionId, request: Request) {
  claim if succeeds { state.has_nothing_due(now) }

  due = state.next_change()
  state.catch_up(edit tx, now)
  state.handle(edit tx, now, id, request)
  state.catch_up(edit tx, now)
  if state.next_change() != due { tx.wake_all(rescheduled) }
}

// Carries out a request, and adds the reply to what the session has yet to be sent.
fn Relay.handle(edit self, edit tx: Tx, now: Time, id: SessionId, request: Request) fails Refusal {
  spec sender = old @sessions.client(id)
  spec expelled = if succeeds and sender == :operator and request is :bar(name) {
    (old @sessions).find(:station(name))
  } else {
    none
  }

  // No request but the operator's `send` gives out a slot. It has the operator's command, and it's
  // judged by the time of the request, however long ago the timer last woke.
  claim if succeeds and sender == :operator and request is :send(command) {
    @orders.commands == old @orders.commands + [command]
      and @orders.slots.size == old @orders.slots.size + 1
      and @orders.slots.last() is some(slot)
      and @can_send(slot, command, now)
  } else {
    @orders.commands == old @orders.commands and @orders.slots == old @orders.slots
  }

  // A request that changes something is answered, however far behind its sender is.
  claim if succeeds and sender is not none {
    match request {
      :send(_) => @orders.slots.last() is some(slot)
        and @stations.get(slot.session) is some(station)
        and @sessions.unsent(id).ends_with("ok {station.name} {slot.start} {slot.end}\n")
      :window(_, _)
        | :withdraw(_, _)
        | :clear
        | :frame(_)
        | :bar(_)
        | :unbar(_)
        | :confirm(..)
        | :cancel_all => @sessions.unsent(id).ends_with("ok\n")
      // Plain `ok` means that the command is new.
      :queue(command_id, ..) => if (old @queue).find(command_id) is some(known) {
        @sessions.unsent(id).ends_with("ok {known.state.word()}\n")
      } else {
        @sessions.unsent(id).ends_with("ok\n")
      }
      :cancel(command_id) => @queue.find(command_id) is some(command)
        and @sessions.unsent(id).ends_with("ok {command.state.word()}\n")
      :ping | :plan | :stations | :commands => true
    }
  }

  // A command is refused only if there's no holder, it's behind, or the command would end after
  // the turn or the horizon.
  claim if fails and sender == :operator and request is :send(command) {
    @uplink.right.now == max(old @uplink.right.now, now)
      and if @uplink.right.holder is some(turn) {
        @sessions.is_behind(turn.session)
          or max(@uplink.right.now + @radio.lead, @uplink.right.busy_until)
              + @radio.airtime(command.size)
            > min(turn.end, now + @uplink.right.horizon)
      }
  }

  // The only request that cuts a turn short is its holder's `clear` or `withdraw`, or a `bar` of
  // its holder.
  claim if old @uplink.right.holder is some(turn) and now < turn.end {
    if succeeds and turn.session == id and request is :withdraw(start, _) {
      @keeps_turn_until(turn, start)
    } else {
      @keeps_turn(turn) or (request is :clear and turn.session == id) or expelled == turn.session
    }
  }

  // A station's windows hold all the time that it has declared and not given up, and no more.
  claim if succeeds and sender is not none and request is :window(start, end) {
    @has_gained(old self, id, start, end)
  } else if succeeds and sender is not none and request is :withdraw(start, end) {
    @has_lost(old self, id, start, end)
  } else if succeeds and sender is not none and request is :clear {
    @stations.get(id) is some(station) and station.windows.is_empty()
  } else {
    @stations.get(id) == (old @stations).get(id)
  }

  // A frame is reported in the name of the station that sent it, unless the backlog is full.
  claim if sender is some(:station(name)) and request is :frame(frame) {
    if succeeds { @downlink.has_report(name, frame) } else { @downlink.is_full() }
  } else {
    identical(@downlink, old @downlink)
  }

  // Its sender gets a credit for each new report, and nobody else gets any.
  claim every name: Text {
    if (old @credits).get(name) is some(before) {
      gained = if sender == :station(name) { @downlink.next - old @downlink.next } else { 0 }
      @credits.get(name) is some(after) and after == before + gained
    }
  }

  // Only the operator queues and cancels, and a station's word is taken in its own name alone.
  claim match (sender, request) {
    (some(:operator), :queue(command_id, payload, until)) if succeeds =>
      @queue.has_added(old @queue, command_id, payload, until)
    (some(:operator), :cancel(command_id)) => @queue.follows(old @queue, :cancel(command_id))
      and succeeds == (@queue.find(command_id) is not none)
    (some(:operator), :cancel_all) => succeeds and @queue.follows(old @queue, :cancel_all)
    (some(:station(name)), :confirm(outcome, start)) =>
      succeeds and @queue.follows(old @queue, :confirm(outcome, name, start))
    else => identical(@queue, old @queue)
  }

  // The operator can always bar or unbar a station that has a token, and nobody else can.
  claim if sender == :operator and request is :bar(name) | :unbar(name) {
    succeeds == (old @standings).has(name)
  }

  claim every name: Text {
    if succeeds and sender == :operator and request == :bar(name) {
      @standings.get(name) == :barred
    } else if succeeds and sender == :operator and request == :unbar(name) {
      @standings.get(name) == :allowed
    } else {
      @standings.get(name) == (old @standings).get(name)
    }
  }

  // A `bar` drops its station. Otherwise nobody comes or goes, or changes another's windows.
  claim @lost_only(old self, expelled)
  claim every other: SessionId {
    other == id or expelled == other or @stations.get(other) == (old @stations).get(other)
  }

  // A session that has been replaced or barred can do nothing.
  claim if sender is none { identical(self, old self) }

  client = @sessions.client(id) else return
  if not may_request(client, request) { fail Refusal.not_allowed }
  @advance(edit tx, now)
  reply = match request {
    :ping => "ok {now}"
    :plan => "{@plan_lines()}\nok"
    :stations => (@listed_names().map(name => @station_line(name)) + ["ok"]).join("\n")
    :window(start, end) => {
      @change_windows(edit tx, id, :declare, start, end)
      "ok"
    }
    :withdraw(start, end) => {
      @change_windows(edit tx, id, :withdraw, start, end)
      "ok"
    }
    :clear => {
      @set_windows(edit tx, id, [])
      "ok"
    }
    :frame(frame) => {
      @hear(edit tx, id, frame)
      "ok"
    }
    :send(command) => {
      slot = @send_command(edit tx, now, command)
      "ok {@stations.at(slot.session).name} {slot.start} {slot.end}"
    }
    :bar(name) => {
      @set_standing(edit tx, name, :barred)
      "ok"
    }
    :unbar(name) => {
      @set_standing(edit tx, name, :allowed)
      "ok"
    }
    :queue(command_id, payload, until) => {
      answer = if @queue.find(command_id) is some(known) { "ok {known.state.word()}" } else { "ok" }
      @queue.add(command_id, payload, until)
      answer
    }
    :confirm(outcome, start) => {
      @update_queue(edit tx, :confirm(outcome, @stations.at(id).name, start))
      "ok"
    }
    :cancel(command_id) => {
      @update_queue(edit tx, :cancel(command_id))
      command = @queue.find(command_id) else fail Refusal.unknown_command
      "ok {command.state.word()}"
    }
    :cancel_all => {
      @update_queue(edit tx, :cancel_all)
      "ok"
    }
    :commands => (@queue.commands.value.map(command => command.line()) + ["ok"]).join("\n")
  }

  @sessions.reply(id, reply)
}

table may_request(client: Client, request: Request) -> Bool {
  _           | :ping or :plan or :stations          => true
  :station(_) | :window(_, _) or :clear or :frame(_) => true
  :station(_) | :withdraw(_, _) or :confirm(..)      => true
  :operator   | :send(_) or :bar(_) or :unbar(_)     => true
  :operator   | :queue(..) or :commands              => true
  :operator   | :cancel(_) or :cancel_all            => true
  _           | _                                    => false
}

pub fn Relay.refuse(edit self, id: SessionId, refusal: Refusal) {
  @sessions.reply(id, "error {refusal.name}")
}

fn Relay.hear(edit self, edit tx: Tx, id: SessionId, frame: Frame) fails Refusal {
  name = @stations.at(id).name
  is_news = @downlink.hear(name, frame) catch _ { fail Refusal.backlog_full }
  if not is_news { return }
  @credits.at_to_edit(name) += 1
  @wake_operator(edit tx)
}

// Whether the session goes ahead of the stations that are waiting in line. A station does if a
// slot, or its word on one, could be lost. Its `sent` may be behind its other requests, and counts
// even after its turn.
pub fn Relay.is_urgent(self, id: SessionId) -> Bool {
  match @sessions.client(id) {
    some(:operator) => true
    some(:station(name)) =>
      @has_output(id) or @uplink.right.holder?.session == id or @queue.is_booked_to(name)
    none => true  // It has been replaced or barred, so it has no work on windows to do.
  }
}
