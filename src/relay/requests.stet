// Carries out the requests of clients that are signed in.
part of relay

// The queue runs before a request, in case the timer is late, and again after it, since the request
// may have let a command go.
pub fn carry_out(edit state: Relay, edit tx: Tx, now: Time, id: SessionId, request: Request) {
  claim if succeeds { state.has_nothing_due(now) }

  due = state.next_change()
  state.catch_up(edit tx, now)
  state.handle(edit tx, now, id, request)
  state.catch_up(edit tx, now)
  if state.next_change() != due { tx.wake_all(rescheduled) }
}

// Carries out a request, and adds the reply to what the session has yet to be sent. The claims are
// spelled out in request_rules.stet.
fn Relay.handle(edit self, edit tx: Tx, now: Time, id: SessionId, request: Request) fails Refusal {
  spec call = Call { before: old self, now, id, request, succeeded: succeeds }
  claim call.is_answered(self)
  claim call.does_nothing_if_replaced_or_barred(self)
  claim call.gives_a_slot_only_for_send(self)
  claim call.refuses_send_only_for_cause(self)
  claim call.changes_queue_as_asked(self)
  claim call.changes_own_windows_as_asked(self)
  claim call.spares_others_windows(self)
  claim call.spares_the_turn(self)
  claim call.reports_its_frame(self)
  claim call.credits_only_its_sender(self)
  claim call.can_bar_any_known_station()
  claim call.changes_standings_as_asked(self)
  claim call.drops_only_the_barred(self)

  client = @sessions.client(id) else return
  if not may_request(client, request) { fail Refusal.not_allowed }
  @advance(edit tx, now)
  reply = match request {
    :ping => "ok {now}"
    :plan => "{@plan_lines()}\nok"
    :stations => (@listed_names().map(name => @station_line(name)) + ["ok"]).join("\n")
    :window(start, end) => {
      @change_windows(edit tx, id, :declare, start, end)
      "ok"
    }
    :withdraw(start, end) => {
      @change_windows(edit tx, id, :withdraw, start, end)
      "ok"
    }
    :clear => {
      @set_windows(edit tx, id, [])
      "ok"
    }
    :frame(frame) => {
      @hear(edit tx, id, frame)
      "ok"
    }
    :send(command) => {
      slot = @send_command(edit tx, now, command)
      "ok {@stations.at(slot.session).name} {slot.start} {slot.end}"
    }
    :bar(name) => {
      @set_standing(edit tx, name, :barred)
      "ok"
    }
    :unbar(name) => {
      @set_standing(edit tx, name, :allowed)
      "ok"
    }
    :queue(command_id, payload, until) => {
      answer = if @queue.find(command_id) is some(known) { "ok {known.state.word()}" } else { "ok" }
      @queue.add(command_id, payload, until)
      answer
    }
    :confirm(outcome, start) => {
      @update_queue(edit tx, :confirm(outcome, @stations.at(id).name, start))
      "ok"
    }
    :cancel(command_id) => {
      @update_queue(edit tx, :cancel(command_id))
      command = @queue.find(command_id) else fail Refusal.unknown_command
      "ok {command.state.word()}"
    }
    :cancel_all => {
      @update_queue(edit tx, :cancel_all)
      "ok"
    }
    :commands => (@queue.commands.value.map(command => command.line()) + ["ok"]).join("\n")
  }

  @sessions.reply(id, reply)
}

table may_request(client: Client, request: Request) -> Bool {
  _           | :ping or :plan or :stations          => true
  :station(_) | :window(_, _) or :clear or :frame(_) => true
  :station(_) | :withdraw(_, _) or :confirm(..)      => true
  :operator   | :send(_) or :bar(_) or :unbar(_)     => true
  :operator   | :queue(..) or :commands              => true
  :operator   | :cancel(_) or :cancel_all            => true
  _           | _                                    => false
}

pub fn Relay.refuse(edit self, id: SessionId, refusal: Refusal) {
  @sessions.reply(id, "error {refusal.name}")
}

fn Relay.hear(edit self, edit tx: Tx, id: SessionId, frame: Frame) fails Refusal {
  name = @stations.at(id).name
  is_news = @downlink.hear(name, frame) catch _ { fail Refusal.backlog_full }
  if not is_news { return }
  @credits.at_to_edit(name) += 1
  @wake_operator(edit tx)
}

// Whether the session goes ahead of the stations that are waiting in line. A station does if a
// slot, or its word on one, could be lost. Its `sent` may be behind its other requests, and counts
// even after its turn.
pub fn Relay.is_urgent(self, id: SessionId) -> Bool {
  match @sessions.client(id) {
    some(:operator) => true
    some(:station(name)) =>
      @has_output(id) or @uplink.right.holder?.session == id or @queue.is_booked_to(name)
    none => true  // It has been replaced or barred, so it has no work on windows to do.
  }
}
