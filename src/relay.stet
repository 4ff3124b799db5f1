// The state that all connections share. It carries out requests, and tells clients what changed.
// A change runs on a draft, so one that fails or panics leaves the state as it was.
part relay/signing_in, relay/barring, relay/windows, relay/booking, relay/output, relay/wording

import codec
import shared_state { SharedState, Table, Tx, Visitor }
import tasks
import ./command_queue { Booking, Command, CommandQueue, Event }
import ./downlink { Downlink, Report }
import ./orders { Orders }
import ./plan { Turn, Window }
import ./protocol { Client, Frame, Goodbye, Payload, Position, Refusal, Request, Time }
import ./radio { Radio }
import ./right
import ./sessions { Output, SessionId, Sessions }
import ./uplink { Uplink }
import ./visibility

const max_reports = 100_000

// This is woken whenever `next_change` may have a new answer.
pub const rescheduled = tasks.Notify.new()

pub shared port Shared = SharedState<Relay>

type Station { name: Text, can_transmit: Bool, windows: List<Window> = [] }

pub type Relay {
  run: Time,  // when the relay started, which tells its serials from those before a restart
  radio: Radio,
  standings: Table<Text, Standing>,  // for each station that has a token
  sessions: Sessions = Sessions(),
  stations: Table<SessionId, Station> = Table(),
  credits: Table<Text, Int> = Table(),  // the frames heard by each station that has ever signed in
  uplink: Uplink,
  orders: Orders = Orders(),
  queue: CommandQueue = CommandQueue(),
  downlink: Downlink = Downlink(max_reports),
  is_plan_unsent: Bool = false,  // An operator that's behind gets only the latest of several plans.
}
  // The stations are told of every turn and every slot, and of no others.
  claim @orders.agree_with(@uplink.right.holder)
  claim @orders.slots == @uplink.right.slots

  // Until the first sign-in there's no station or slot, so `start_at` can keep these claims too.
  claim if @sessions.last_id == 0 {
    @orders.slots.is_empty() and every id: SessionId { not @stations.has(id) }
  }

  // There's no other way to give out a slot.
  claim every method except [handle, send_command, catch_up, book_next] {
    @orders.slots == old @orders.slots
  }
  claim every method { @radio == old @radio }

  // Nothing else changes a queued command.
  claim every method except [handle, update_queue, catch_up, book_next] {
    identical(@queue, old @queue)
  }

  // Nothing else counts a report as sent, or changes the windows of a station that stays.
  claim every method except [take_output] { @downlink.never_sent == old @downlink.never_sent }
  claim every method except [take_output, sign_in_operator] {
    @downlink.unsent == old @downlink.unsent
  }

  claim every method except [handle, add_window, withdraw, set_windows] {
    every id: SessionId {
      if @stations.has(id) and (old @stations).has(id) {
        @stations.get(id) == (old @stations).get(id)
      }
    }
  }

  // Nothing else changes who is signed in.
  claim every method except [sign_in_operator, sign_in_station, sign_out, handle, set_standing] {
    every client: Client { @sessions.find(client) == (old @sessions).find(client) }
  }

  // Nothing else adds or drops a station, or changes whose turn it is.
  claim every method except [sign_in_station, sign_out, drop_station, handle, set_standing] {
    every id: SessionId { @stations.has(id) == (old @stations).has(id) }
  }

  claim every method except [
    advance,
    catch_up,
    sign_in_operator,
    sign_in_station,
    sign_out,
    drop_station,
    set_standing,
    handle,
    add_window,
    withdraw,
    set_windows,
  ] { @uplink.right.holder == old @uplink.right.holder }

  // A station has one session at a time, so one that has been replaced has no windows or turns.
  claim every id: SessionId {
    if @stations.get(id) is some(station) { @sessions.find(:station(station.name)) == id }
  }

  // A barred station has no session, and so no windows, no turn and no way to make a request.
  claim every name: Text {
    if @standings.get(name) == :barred { @sessions.find(:station(name)) is none }
  }

  // Nothing else bars or unbars a station.
  claim every method except [handle, set_standing] {
    every name: Text { @standings.get(name) == (old @standings).get(name) }
  }

  // The planner has the windows of the stations that are signed in to transmit, and no others.
  claim every window in @uplink.windows.value {
    @stations.get(window.session) is some(station)
      and station.can_transmit
      and station.windows.has(window)
  }

  // It has all of those that aren't over, and each station's are merged.
  claim every id: SessionId {
    if @stations.get(id) is some(station) {
      id <= @sessions.last_id
        and visibility.are_apart(station.windows)
        and every window in station.windows {
          window.session == id
            and if station.can_transmit and @uplink.right.now < window.end {
              @uplink.windows.value.has(window)
            }
        }
    }
  }

fn Relay.visit_tables(edit self, edit visitor: Visitor) {
  @standings.visit(edit visitor)
  @sessions.visit_tables(edit visitor)
  @stations.visit(edit visitor)
  @credits.visit(edit visitor)
  @downlink.visit_tables(edit visitor)
}

fn Relay.new(now: Time, gap: Size, horizon: Size, radio: Radio, names: [Text]) -> Relay {
  var standings = Table<Text, Standing>()
  for name in names { standings.put(name, :allowed) }
  Relay { run: now, radio, standings, uplink: Uplink(now, gap, horizon) }
}

pub fn new(now: Time, gap: Size, horizon: Size, radio: Radio, names: [Text]) -> SharedState<Relay> {
  shared_state.new(Relay(now, gap, horizon, radio, names), Relay.visit_tables)
}

// Counts RUN and the wait at the start from `now`. The listener needs the relay before it asks for
// the port, and until it has that, an earlier run may be giving out slots.
pub fn Relay.start_at(edit self, now: Time) {
  require @sessions.last_id == 0  // Nobody has signed in, so the uplink has nothing to lose.
  claim @run == now
    and @uplink.right.free_at == now + old @uplink.right.horizon + old @uplink.right.gap

  @run = now
  @uplink = Uplink(now, @uplink.right.gap, @uplink.right.horizon)
}

pub fn Relay.advance(edit self, edit tx: Tx, now: Time) {
  claim if old @uplink.right.holder is some(turn) and now < turn.end { @keeps_turn(turn) }

  previous = @uplink.right.holder
  planned = @uplink.upcoming.value.first()
  @uplink.advance(now)
  @orders.hand_over(edit @sessions, edit tx, previous, @uplink.right.holder)
  @announce_link(edit tx, previous)

  // If the relay is late for a turn, it may miss it, or find a better station in view by then.
  if planned is some(turn) and turn.start <= @uplink.right.now {
    holder = @uplink.right.holder
    if holder?.session != turn.session or holder?.end != turn.end { @announce_plan(edit tx) }
  }
}

// When the relay next has something to do without being asked.
pub fn Relay.next_change(self) -> Time? {
  claim every now: Time {
    if not (result is some(due) and due <= now) { @has_nothing_due(now) }
  }

  soonest(@uplink.next_change(), soonest(@queue.next_deadline, @booking_time()))
}

fn soonest(one: Time?, other: Time?) -> Time? {
  if one is some(a) and other is some(b) { min(a, b) } else { one else other }
}

// Does all that's due by `now`.
pub fn Relay.catch_up(edit self, edit tx: Tx, now: Time) {
  claim @has_nothing_due(now)
  claim @booked_in_order(old self, now)
  claim @booked_only_waiting(old self)
  claim @booked_as_send_would(old self, now)
  claim if old @uplink.right.holder is some(turn) and now < turn.end { @keeps_turn(turn) }

  spec before = self
  @advance(edit tx, now)
  if @queue.next_deadline is some(time) and time <= now { @update_queue(edit tx, :time(now)) }
  while @booking_time() is some(time) and time <= now {
    invariant now <= @uplink.right.now and @has_nothing_overdue(now)
    invariant @booked_as_send_would(before, now)
    invariant @booked_in_order(before, now)
    invariant @booked_only_waiting(before)

    @book_next(edit tx, now)
  }
}

// Carries out a request, and adds the reply to what the session has yet to be sent.
pub fn Relay.handle(edit self, edit tx: Tx, now: Time, id: SessionId, request: Request)
    fails Refusal {
  spec sender = old @sessions.client(id)
  spec expelled = if succeeds and sender == :operator and request is :bar(name) {
    (old @sessions).find(:station(name))
  } else {
    none
  }

  // No request but the operator's `send` gives out a slot. It has the operator's command, and it's
  // judged by the time of the request, however long ago the timer last woke.
  claim if succeeds and sender == :operator and request is :send(command) {
    @orders.commands == old @orders.commands + [command]
      and @orders.slots.size == old @orders.slots.size + 1
      and @orders.slots.last() is some(slot)
      and @can_send(slot, command, now)
  } else {
    @orders.commands == old @orders.commands and @orders.slots == old @orders.slots
  }

  // A request that changes something is answered, however far behind its sender is.
  claim if succeeds and sender is not none {
    match request {
      :send(_) => @orders.slots.last() is some(slot)
        and @stations.get(slot.session) is some(station)
        and @sessions.unsent(id).ends_with("ok {station.name} {slot.start} {slot.end}\n")
      :window(_, _)
        | :withdraw(_, _)
        | :clear
        | :frame(_)
        | :bar(_)
        | :unbar(_)
        | :confirm(..)
        | :cancel_all => @sessions.unsent(id).ends_with("ok\n")
      // Plain `ok` means that the command is new.
      :queue(command_id, ..) => if (old @queue).find(command_id) is some(known) {
        @sessions.unsent(id).ends_with("ok {known.state.word()}\n")
      } else {
        @sessions.unsent(id).ends_with("ok\n")
      }
      :cancel(command_id) => @queue.find(command_id) is some(command)
        and @sessions.unsent(id).ends_with("ok {command.state.word()}\n")
      :ping | :plan | :stations | :commands => true
    }
  }

  // A command is refused only if there's no holder, it's behind, or the command would end after
  // the turn or the horizon.
  claim if fails and sender == :operator and request is :send(command) {
    @uplink.right.now == max(old @uplink.right.now, now)
      and if @uplink.right.holder is some(turn) {
        @sessions.is_behind(turn.session)
          or max(@uplink.right.now + @radio.lead, @uplink.right.busy_until)
              + @radio.airtime(command.size)
            > min(turn.end, now + @uplink.right.horizon)
      }
  }

  // The only request that cuts a turn short is its holder's `clear` or `withdraw`, or a `bar` of
  // its holder.
  claim if old @uplink.right.holder is some(turn) and now < turn.end {
    if succeeds and turn.session == id and request is :withdraw(start, _) {
      @keeps_turn_until(turn, start)
    } else {
      @keeps_turn(turn) or (request is :clear and turn.session == id) or expelled == turn.session
    }
  }

  // A station's windows hold all the time that it has declared and not given up, and no more.
  claim if succeeds and sender is not none and request is :window(start, end) {
    @has_gained(old self, id, start, end)
  } else if succeeds and sender is not none and request is :withdraw(start, end) {
    @has_lost(old self, id, start, end)
  } else if succeeds and sender is not none and request is :clear {
    @stations.get(id) is some(station) and station.windows.is_empty()
  } else {
    @stations.get(id) == (old @stations).get(id)
  }

  // A frame is reported in the name of the station that sent it, unless the backlog is full.
  claim if sender is some(:station(name)) and request is :frame(frame) {
    if succeeds { @downlink.has_report(name, frame) } else { @downlink.is_full() }
  } else {
    identical(@downlink, old @downlink)
  }

  // Its sender gets a credit for each new report, and nobody else gets any.
  claim every name: Text {
    if (old @credits).get(name) is some(before) {
      gained = if sender == :station(name) { @downlink.next - old @downlink.next } else { 0 }
      @credits.get(name) is some(after) and after == before + gained
    }
  }

  // Only the operator queues and cancels, and a station's word is taken in its own name alone.
  claim match (sender, request) {
    (some(:operator), :queue(command_id, payload, until)) if succeeds =>
      @queue.has_added(old @queue, command_id, payload, until)
    (some(:operator), :cancel(command_id)) => @queue.follows(old @queue, :cancel(command_id))
      and succeeds == (@queue.find(command_id) is not none)
    (some(:operator), :cancel_all) => succeeds and @queue.follows(old @queue, :cancel_all)
    (some(:station(name)), :confirm(outcome, start)) =>
      succeeds and @queue.follows(old @queue, :confirm(outcome, name, start))
    else => identical(@queue, old @queue)
  }

  // The operator can always bar or unbar a station that has a token, and nobody else can.
  claim if sender == :operator and request is :bar(name) | :unbar(name) {
    succeeds == (old @standings).has(name)
  }

  claim every name: Text {
    if succeeds and sender == :operator and request == :bar(name) {
      @standings.get(name) == :barred
    } else if succeeds and sender == :operator and request == :unbar(name) {
      @standings.get(name) == :allowed
    } else {
      @standings.get(name) == (old @standings).get(name)
    }
  }

  // A `bar` drops its station. Otherwise nobody comes or goes, or changes another's windows.
  claim @lost_only(old self, expelled)
  claim every other: SessionId {
    other == id or expelled == other or @stations.get(other) == (old @stations).get(other)
  }

  // A session that has been replaced or barred can do nothing.
  claim if sender is none { identical(self, old self) }

  client = @sessions.client(id) else return
  if not may_request(client, request) { fail Refusal.not_allowed }
  @advance(edit tx, now)
  reply = match request {
    :ping => "ok {now}"
    :plan => "{@plan_lines()}\nok"
    :stations => (@listed_names().map(name => @station_line(name)) + ["ok"]).join("\n")
    :window(start, end) => {
      @add_window(edit tx, id, start, end)
      "ok"
    }
    :withdraw(start, end) => {
      @withdraw(edit tx, id, start, end)
      "ok"
    }
    :clear => {
      @set_windows(edit tx, id, [])
      "ok"
    }
    :frame(frame) => {
      @hear(edit tx, id, frame)
      "ok"
    }
    :send(command) => {
      slot = @send_command(edit tx, now, command)
      "ok {@stations.at(slot.session).name} {slot.start} {slot.end}"
    }
    :bar(name) => {
      @set_standing(edit tx, name, :barred)
      "ok"
    }
    :unbar(name) => {
      @set_standing(edit tx, name, :allowed)
      "ok"
    }
    :queue(command_id, payload, until) => {
      answer = if @queue.find(command_id) is some(known) { "ok {known.state.word()}" } else { "ok" }
      @queue.add(command_id, payload, until)
      answer
    }
    :confirm(outcome, start) => {
      @update_queue(edit tx, :confirm(outcome, @stations.at(id).name, start))
      "ok"
    }
    :cancel(command_id) => {
      @update_queue(edit tx, :cancel(command_id))
      command = @queue.find(command_id) else fail Refusal.unknown_command
      "ok {command.state.word()}"
    }
    :cancel_all => {
      @update_queue(edit tx, :cancel_all)
      "ok"
    }
    :commands => (@queue.commands.value.map(command => command.line()) + ["ok"]).join("\n")
  }

  @sessions.reply(id, reply)
}

table may_request(client: Client, request: Request) -> Bool {
  _           | :ping or :plan or :stations          => true
  :station(_) | :window(_, _) or :clear or :frame(_) => true
  :station(_) | :withdraw(_, _) or :confirm(..)      => true
  :operator   | :send(_) or :bar(_) or :unbar(_)     => true
  :operator   | :queue(..) or :commands              => true
  :operator   | :cancel(_) or :cancel_all            => true
  _           | _                                    => false
}

pub fn Relay.refuse(edit self, id: SessionId, refusal: Refusal) {
  @sessions.reply(id, "error {refusal.name}")
}

fn Relay.hear(edit self, edit tx: Tx, id: SessionId, frame: Frame) fails Refusal {
  name = @stations.at(id).name
  is_news = @downlink.hear(name, frame) catch _ { fail Refusal.backlog_full }
  if not is_news { return }
  @credits.at_to_edit(name) += 1
  @wake_operator(edit tx)
}

// Whether the session goes ahead of the stations that are waiting in line. A station does if a
// slot, or its word on one, could be lost. Its `sent` may be behind its other requests, and counts
// even after its turn.
pub fn Relay.is_urgent(self, id: SessionId) -> Bool {
  match @sessions.client(id) {
    some(:operator) => true
    some(:station(name)) =>
      @has_output(id) or @uplink.right.holder?.session == id or @queue.is_booked_to(name)
    none => true  // It has been replaced or barred, so it has no work on windows to do.
  }
}
