// What `Relay.handle` claims of every request. Only proofs use these.
part of relay

// One call of `Relay.handle`, for the session `id`. Each rule compares it with the relay `after`
// it.
spec type Call { before: Relay, now: Time, id: SessionId, request: Request, succeeded: Bool }

// This is none if the session has been replaced or barred.
spec fn Call.sender(self) -> Client? { @before.sessions.client(@id) }

// The session that the request bars, if there is one.
spec fn Call.expelled(self) -> SessionId? {
  if @succeeded and @sender() == :operator and @request is :bar(name) {
    @before.sessions.find(:station(name))
  } else {
    none
  }
}

// A request that changes something is answered, however far behind its sender is.
spec fn Call.is_answered(self, after: Relay) -> Bool {
  if @succeeded and @sender() is not none {
    match @request {
      :send(_) => after.orders.slots.last() is some(slot)
        and after.stations.get(slot.session) is some(station)
        and after.sessions.unsent(@id).ends_with("ok {station.name} {slot.start} {slot.end}\n")
      :window(_, _)
        | :withdraw(_, _)
        | :clear
        | :frame(_)
        | :bar(_)
        | :unbar(_)
        | :confirm(..)
        | :cancel_all => after.sessions.unsent(@id).ends_with("ok\n")
      // Plain `ok` means that the command is new.
      :queue(command_id, ..) => if @before.queue.find(command_id) is some(known) {
        after.sessions.unsent(@id).ends_with("ok {known.state.word()}\n")
      } else {
        after.sessions.unsent(@id).ends_with("ok\n")
      }
      :cancel(command_id) => after.queue.find(command_id) is some(command)
        and after.sessions.unsent(@id).ends_with("ok {command.state.word()}\n")
      :ping | :plan | :stations | :commands => true
    }
  }
}

// A session that has been replaced or barred can do nothing.
spec fn Call.does_nothing_if_replaced_or_barred(self, after: Relay) -> Bool {
  if @sender() is none { identical(after, @before) }
}

// No request but the operator's `send` gives out a slot. It has the operator's command, and it's
// judged by the time of the request, however long ago the timer last woke.
spec fn Call.gives_a_slot_only_for_send(self, after: Relay) -> Bool {
  if @succeeded and @sender() == :operator and @request is :send(command) {
    after.orders.commands == @before.orders.commands + [command]
      and after.orders.slots.size == @before.orders.slots.size + 1
      and after.orders.slots.last() is some(slot)
      and after.can_send(slot, command, @now)
  } else {
    after.orders.commands == @before.orders.commands and after.orders.slots == @before.orders.slots
  }
}

// A command is refused only if there's no holder, it's behind, or the command would end after the
// turn or the horizon.
spec fn Call.refuses_send_only_for_cause(self, after: Relay) -> Bool {
  if not @succeeded and @sender() == :operator and @request is :send(command) {
    after.uplink.right.now == max(@before.uplink.right.now, @now)
      and if after.uplink.right.holder is some(turn) {
        after.sessions.is_behind(turn.session)
          or max(after.uplink.right.now + after.radio.lead, after.uplink.right.busy_until)
              + after.radio.airtime(command.size)
            > min(turn.end, @now + after.uplink.right.horizon)
      }
  }
}

// Only the operator queues and cancels, and a station's word is taken in its own name alone.
spec fn Call.changes_queue_as_asked(self, after: Relay) -> Bool {
  match (@sender(), @request) {
    (some(:operator), :queue(command_id, payload, until)) if @succeeded =>
      after.queue.has_added(@before.queue, command_id, payload, until)
    (some(:operator), :cancel(command_id)) => after.queue.follows(
      @before.queue,
      :cancel(command_id),
    ) and @succeeded == (after.queue.find(command_id) is not none)
    (some(:operator), :cancel_all) => @succeeded and after.queue.follows(@before.queue, :cancel_all)
    (some(:station(name)), :confirm(outcome, start)) =>
      @succeeded and after.queue.follows(@before.queue, :confirm(outcome, name, start))
    else => identical(after.queue, @before.queue)
  }
}

// A station's windows hold all the time that it has declared and not given up, and no more.
spec fn Call.changes_own_windows_as_asked(self, after: Relay) -> Bool {
  is_done = @succeeded and @sender() is not none
  if is_done and @request is :window(start, end) {
    after.has_gained(@before, @id, start, end)
  } else if is_done and @request is :withdraw(start, end) {
    after.has_lost(@before, @id, start, end)
  } else if is_done and @request is :clear {
    after.stations.get(@id) is some(station) and station.windows.is_empty()
  } else {
    after.stations.get(@id) == @before.stations.get(@id)
  }
}

// Only a `bar` changes another station's windows.
spec fn Call.spares_others_windows(self, after: Relay) -> Bool {
  every other: SessionId {
    other == @id or @expelled() == other or after.stations.get(other) == @before.stations.get(other)
  }
}

// The only request that cuts a turn short is its holder's `clear` or `withdraw`, or a `bar` of its
// holder.
spec fn Call.spares_the_turn(self, after: Relay) -> Bool {
  if @before.uplink.right.holder is some(turn) and @now < turn.end {
    if @succeeded and turn.session == @id and @request is :withdraw(start, _) {
      after.keeps_turn_until(turn, start)
    } else {
      after.keeps_turn(turn)
        or (@request is :clear and turn.session == @id)
        or @expelled() == turn.session
    }
  }
}

// A frame is reported in the name of the station that sent it, unless the backlog is full.
spec fn Call.reports_its_frame(self, after: Relay) -> Bool {
  if @sender() is some(:station(name)) and @request is :frame(frame) {
    if @succeeded { after.downlink.has_report(name, frame) } else { after.downlink.is_full() }
  } else {
    identical(after.downlink, @before.downlink)
  }
}

// The sender gets a credit for each new report, and nobody else gets any.
spec fn Call.credits_only_its_sender(self, after: Relay) -> Bool {
  every name: Text {
    if @before.credits.get(name) is some(had) {
      gained = if @sender() == :station(name) {
        after.downlink.next - @before.downlink.next
      } else {
        0
      }

      after.credits.get(name) is some(has) and has == had + gained
    }
  }
}

// The operator can always bar or unbar a station that has a token.
spec fn Call.can_bar_any_known_station(self) -> Bool {
  if @sender() == :operator and @request is :bar(name) | :unbar(name) {
    @succeeded == @before.standings.has(name)
  }
}

// Only the operator's `bar` or `unbar` changes a standing, and only that of the station it names.
spec fn Call.changes_standings_as_asked(self, after: Relay) -> Bool {
  every name: Text {
    if @succeeded and @sender() == :operator and @request == :bar(name) {
      after.standings.get(name) == :barred
    } else if @succeeded and @sender() == :operator and @request == :unbar(name) {
      after.standings.get(name) == :allowed
    } else {
      after.standings.get(name) == @before.standings.get(name)
    }
  }
}

// A `bar` drops its station. Otherwise nobody comes or goes.
spec fn Call.drops_only_the_barred(self, after: Relay) -> Bool {
  after.lost_only(@before, @expelled())
}
