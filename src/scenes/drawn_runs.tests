// Draws runs of what clients may do, and has the witness check all that they're told.
import server/scenarios { close, move_clock, wait }
import ../main { with_relay }
import ../witness { Witness }
import ./clients { join_operator, origin, receive_exact, send_exact }

with scenarios

// In a drawn run, windows, gaps and commands are whole ticks, and each tick has one step. A step
// comes early in its tick, and the clients read later in it, when no turn can start or end.
const tick = 4000
const lead = 100
const bytes_per_tick = 170
const horizon = 3 * tick + 1000

type Who = ann | bob | cy
type Soon = Int where 0 <= it <= 3
type Length = Int where 1 <= it <= 7
type Airtime = Int where 1 <= it <= 3

type Action =
  | declare(Who, after: Soon, length: Length)
  | withdraw(Who, after: Soon, length: Length)
  | command(Airtime)
  | leave(Who, Departure)
  | hear(Who, is_second: Bool, is_damaged: Bool)
  | bar(Who)
  | unbar(Who)
  | idle

type Departure = clear | hang_up | dial_again | dial_to_listen

// The clock may jump to a step's time, and over some more ticks. The request then gets there before
// the timer does.
data Step { action: Action, skipped_ticks: Soon? }

type Steps = List<Step> where it.size <= 40

data Caller { connection: Text, can_transmit: Bool }

// Every station has a caller, unless it's barred.
type Run { witness: Witness, callers: Map<Text, Caller> = Map(), call_count: Int = 0 }

fn Run.dial(edit self, name: Str, ability: Str) {
  @call_count += 1
  connection = "call {@call_count}"
  expect send_exact(connection, "station {name}-secret-token-1 {ability}\n") == "welcome {name}\n"
  @callers[name] = Caller { connection, can_transmit: ability == "transmit" }
}

// Takes the step in the tick that begins at `start`, and checks all that anyone is told.
fn Run.take_step(edit self, step: Step, start: Int) {
  delay = Moment.from_ms(start + 300) - Clock.now()
  is_jump = step.skipped_ticks is not none
  if is_jump { move_clock(delay) } else { wait(delay) }
  @witness.begin_step(Clock.now().ms(), is_jump)

  var told = Map<Text, Text>(), operator_told = "", hex = "", airtime = 0
  var ended: (Text, Text)? = none
  match step.action {
    :declare(who, ..) | :withdraw(who, ..) | :leave(who, _) | :hear(who, ..)
        if not @callers.has(who.name) => {
      attempt = "station {who.name}-secret-token-1 transmit\nwindow +0 +9000\nframe 9 ab\n"
      expect send_exact("barred at {start}", attempt) == "bye barred\n"
    }
    :declare(who, after, length) => {
      (opens, closes) = (start + after * tick, start + (after + length) * tick)
      caller = @callers[who.name]
      told[who.name] = send_exact(caller.connection, "window {opens} {closes}\n")
      if caller.can_transmit { @witness.offer(who.name, opens, closes) }
    }
    :withdraw(who, after, length) => {
      (from, until) = (start + after * tick, start + (after + length) * tick)
      told[who.name] = send_exact(@callers[who.name].connection, "withdraw {from} {until}\n")
      @witness.withdraw(who.name, from, until)
    }
    :command(ticks) => {
      hex = (start / tick % 256).hex(2).repeat(ticks * bytes_per_tick)
      airtime = ticks * tick
      operator_told = send_exact("operator", "send {hex}\n")
    }
    :leave(who, departure) => {
      connection = @callers[who.name].connection
      @witness.withdraw_all(who.name)
      match departure {
        :clear => told[who.name] = send_exact(connection, "clear\n")
        :hang_up => close(connection)
        :dial_again => @dial(who.name, "transmit")
        :dial_to_listen => @dial(who.name, "listen")
      }

      if departure is not :clear { ended = (who.name, connection) }
    }
    :hear(who, is_second, is_damaged) => {
      (number, bytes) = (Int(is_second), if is_damaged { "00" } else { "ab" })
      told[who.name] = send_exact(@callers[who.name].connection, "frame {number} {bytes}\n")
      @witness.hear(who.name, number, bytes)
    }
    :bar(who) => {
      operator_told = send_exact("operator", "bar {who.name}\n")
      @witness.withdraw_all(who.name)
      if @callers.swap_remove(who.name) is some(caller) { ended = (who.name, caller.connection) }
    }
    :unbar(who) => {
      operator_told = send_exact("operator", "unbar {who.name}\n")
      if not @callers.has(who.name) { @dial(who.name, "transmit") }
    }
    :idle => {}
  }

  wait(Moment.from_ms(start + 2000) - Clock.now())
  operator_told.add(receive_exact("operator", timeout: 5ms))
  @witness.check_operator(operator_told.lines(), hex, airtime)
  replies = operator_told.lines().filter(line => is_reply(line))
  if step.action is :bar(_) | :unbar(_) {
    expect replies == ["ok"]
  } else {
    expect replies.size == Int(step.action is :command(_))
  }

  if ended is some((name, connection)) {
    notices = @witness.take_notices(name)
    if step.action is :leave(_, :hang_up) {
      @dial(name, "transmit")
      expect receive_exact("operator", timeout: 5ms) == "joined {name}\n"
    } else {
      reason = if step.action is :bar(_) { "barred" } else { "replaced" }
      expect receive_exact(connection, timeout: 5ms) == (notices + ["bye {reason}\n"]).join("\n")
    }
  }

  for name, caller in @callers {
    text = (told.get(name) else "") + receive_exact(caller.connection, timeout: 5ms)
    expect text.lines().filter(line => is_reply(line)).join("") == "ok".repeat(Int(told.has(name)))
    expect text.lines().filter(line => not is_reply(line)).join("\n")
      == @witness.take_notices(name).join("\n")
  }

  @witness.check_plan(send_exact("operator", "plan\n").lines(), tick)
  listed = send_exact("operator", "stations\n")
  for who in Who.all {
    line = "station {who.name} {@witness.credits(who.name)} "
    expect listed.contains(line) and listed.contains("{line}barred") != @callers.has(who.name)
  }
}

fn is_reply(line: Str) -> Bool { line.starts_with("ok") or line.starts_with("error") }

test "what the clients are told keeps the rules, whatever they do" (steps: Steps, has_gap: Bool) {
  gap = if has_gap { tick } else { 0 }
  flags = [
    "--station-timeout=1h",
    "--gap={gap}ms",
    "--lead={lead}ms",
    "--overhead=0s",
    "--bit-rate={bytes_per_tick * 8000 / tick}",
    "--horizon={horizon}ms",
  ]
  with_relay(flags: flags.map(flag => flag[..]), () => {
    var run = Run { witness: Witness(origin, gap, lead, horizon) }
    for who in Who.all { run.dial(who.name, "transmit") }
    join_operator()

    // The idle steps at the end let every turn run out.
    var start = origin
    for step in steps + List.filled(10, Step { action: :idle, skipped_ticks: none }) {
      start += (1 + (step.skipped_ticks else 0)) * tick
      run.take_step(step, start)
    }
  })
}
