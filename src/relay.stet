// The state that all connections share, the rules that it always keeps, and what time does to it.
// The parts in relay/ have what clients do to it. A change runs on a draft, so one that fails or
// panics leaves the state as it was.
part relay/signing_in
part relay/requests
part relay/request_rules
part relay/windows
part relay/booking
part relay/barring
part relay/output
part relay/wording

import codec
import shared_state { SharedState, Table, Tx, Visitor }
import tasks
import ./command_queue { Booking, Command, CommandQueue, Event }
import ./downlink { Downlink, Report }
import ./orders { Orders }
import ./plan { Turn, Window }
import ./protocol { Client, Frame, Goodbye, Payload, Position, Refusal, Request, Time }
import ./radio { Radio }
import ./right
import ./sessions { Output, SessionId, Sessions }
import ./uplink { Uplink }
import ./visibility

const max_reports = 100_000

// This is woken whenever `next_change` may have a new answer.
pub const rescheduled = tasks.Notify.new()

pub shared port Shared = SharedState<Relay>

type Station { name: Text, can_transmit: Bool, windows: List<Window> = [] }

pub type Relay {
  run: Time,  // when the relay started, which tells its serials from those before a restart
  radio: Radio,
  standings: Table<Text, Standing>,  // for each station that has a token
  sessions: Sessions = Sessions(),
  stations: Table<SessionId, Station> = Table(),
  credits: Table<Text, Int> = Table(),  // the frames heard by each station that has ever signed in
  uplink: Uplink,
  orders: Orders = Orders(),
  queue: CommandQueue = CommandQueue(),
  downlink: Downlink = Downlink(max_reports),
  is_plan_unsent: Bool = false,  // An operator that's behind gets only the latest of several plans.
}
  // The stations are told of every turn and every slot, and of no others.
  claim @orders.agree_with(@uplink.right.holder)
  claim @orders.slots == @uplink.right.slots

  // Until the first sign-in there's no station or slot, so `start_at` can keep these claims too.
  claim if @sessions.last_id == 0 {
    @orders.slots.is_empty() and every id: SessionId { not @stations.has(id) }
  }

  // There's no other way to give out a slot.
  claim every method except [handle, send_command, catch_up, book_next] {
    @orders.slots == old @orders.slots
  }
  claim every method { @radio == old @radio }

  // Nothing else changes a queued command.
  claim every method except [handle, update_queue, catch_up, book_next] {
    identical(@queue, old @queue)
  }

  // Nothing else counts a report as sent, or changes the windows of a station that stays.
  claim every method except [take_output] { @downlink.never_sent == old @downlink.never_sent }
  claim every method except [take_output, sign_in_operator] {
    @downlink.unsent == old @downlink.unsent
  }

  claim every method except [handle, change_windows, set_windows] {
    every id: SessionId {
      if @stations.has(id) and (old @stations).has(id) {
        @stations.get(id) == (old @stations).get(id)
      }
    }
  }

  // Nothing else changes who is signed in.
  claim every method except [sign_in_operator, sign_in_station, sign_out, handle, set_standing] {
    every client: Client { @sessions.find(client) == (old @sessions).find(client) }
  }

  // Nothing else adds or drops a station, or changes whose turn it is.
  claim every method except [sign_in_station, sign_out, drop_station, handle, set_standing] {
    every id: SessionId { @stations.has(id) == (old @stations).has(id) }
  }

  claim every method except [
    advance,
    catch_up,
    sign_in_operator,
    sign_in_station,
    sign_out,
    drop_station,
    set_standing,
    handle,
    change_windows,
    set_windows,
  ] { @uplink.right.holder == old @uplink.right.holder }

  // A station has one session at a time, so one that has been replaced has no windows or turns.
  claim every id: SessionId {
    if @stations.get(id) is some(station) { @sessions.find(:station(station.name)) == id }
  }

  // A barred station has no session, and so no windows, no turn and no way to make a request.
  claim every name: Text {
    if @standings.get(name) == :barred { @sessions.find(:station(name)) is none }
  }

  // Nothing else bars or unbars a station.
  claim every method except [handle, set_standing] {
    every name: Text { @standings.get(name) == (old @standings).get(name) }
  }

  // The planner has the windows of the stations that are signed in to transmit, and no others.
  claim every window in @uplink.windows.value {
    @stations.get(window.session) is some(station)
      and station.can_transmit
      and station.windows.has(window)
  }

  // It has all of those that aren't over, and each station's are merged.
  claim every id: SessionId {
    if @stations.get(id) is some(station) {
      id <= @sessions.last_id
        and visibility.are_apart(station.windows)
        and every window in station.windows {
          window.session == id
            and if station.can_transmit and @uplink.right.now < window.end {
              @uplink.windows.value.has(window)
            }
        }
    }
  }

fn Relay.visit_tables(edit self, edit visitor: Visitor) {
  @standings.visit(edit visitor)
  @sessions.visit_tables(edit visitor)
  @stations.visit(edit visitor)
  @credits.visit(edit visitor)
  @downlink.visit_tables(edit visitor)
}

fn Relay.new(now: Time, gap: Size, horizon: Size, radio: Radio, names: [Text]) -> Relay {
  var standings = Table<Text, Standing>()
  for name in names { standings.put(name, :allowed) }
  Relay { run: now, radio, standings, uplink: Uplink(now, gap, horizon) }
}

pub fn new(now: Time, gap: Size, horizon: Size, radio: Radio, names: [Text]) -> SharedState<Relay> {
  shared_state.new(Relay(now, gap, horizon, radio, names), Relay.visit_tables)
}

// Counts RUN and the wait at the start from `now`. The listener needs the relay before it asks for
// the port, and until it has that, an earlier run may be giving out slots.
pub fn Relay.start_at(edit self, now: Time) {
  require @sessions.last_id == 0  // Nobody has signed in, so the uplink has nothing to lose.
  claim @run == now
    and @uplink.right.free_at == now + old @uplink.right.horizon + old @uplink.right.gap

  @run = now
  @uplink = Uplink(now, @uplink.right.gap, @uplink.right.horizon)
}

// Starts and ends the turns that are due by `now`.
fn Relay.advance(edit self, edit tx: Tx, now: Time) {
  claim if old @uplink.right.holder is some(turn) and now < turn.end { @keeps_turn(turn) }

  previous = @uplink.right.holder
  planned = @uplink.upcoming.value.first()
  @uplink.advance(now)
  @orders.hand_over(edit @sessions, edit tx, previous, @uplink.right.holder)
  @announce_link(edit tx, previous)

  // If the relay is late for a turn, it may miss it, or find a better station in view by then.
  if planned is some(turn) and turn.start <= @uplink.right.now {
    holder = @uplink.right.holder
    if holder?.session != turn.session or holder?.end != turn.end { @announce_plan(edit tx) }
  }
}

// When the relay next has something to do without being asked.
pub fn Relay.next_change(self) -> Time? {
  claim every now: Time {
    if not (result is some(due) and due <= now) { @has_nothing_due(now) }
  }

  soonest(@uplink.next_change(), soonest(@queue.next_deadline, @booking_time()))
}

fn soonest(one: Time?, other: Time?) -> Time? {
  if one is some(a) and other is some(b) { min(a, b) } else { one else other }
}

// Does all that's due by `now`.
pub fn Relay.catch_up(edit self, edit tx: Tx, now: Time) {
  claim @has_nothing_due(now)
  claim @booked_in_order(old self, now)
  claim @booked_only_waiting(old self)
  claim @booked_as_send_would(old self, now)
  claim if old @uplink.right.holder is some(turn) and now < turn.end { @keeps_turn(turn) }

  spec before = self
  @advance(edit tx, now)
  if @queue.next_deadline is some(time) and time <= now { @update_queue(edit tx, :time(now)) }
  while @booking_time() is some(time) and time <= now {
    invariant now <= @uplink.right.now and @has_nothing_overdue(now)
    invariant @booked_as_send_would(before, now)
    invariant @booked_in_order(before, now)
    invariant @booked_only_waiting(before)

    @book_next(edit tx, now)
  }
}
