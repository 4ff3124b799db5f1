// A scene runs the real main on a simulated network and clock, so a wait takes no time and a race
// can be repeated. This file starts the relay for them all, and tests its settings. The other
// scenes are in scenes/, by subject.
import sim
import tasks
import server/scenarios { checkpoint, close, kill, move_clock, start, wait, write_bytes }
import ./witness { Witness }
import ./scenes/clients {
  command, dial_operator, join, join_operator, large, origin, receive_exact, receive_rounded,
  send_exact, send_rounded, wait_until,
}

with scenarios

const listen: [Str] = ["--listen", "127.0.0.1:8090"]

const tokens: [Str] = [
  "OPERATOR_TOKEN=operator-secret-token",
  "STATION_TOKENS=ann:ann-secret-token-1,bob:bob-secret-token-1,cy:cy-secret-token-1",
]

// Starts the relay, and runs `scenario` from the time `@0`.
pub fn with_relay(flags: [Str] = ["--station-timeout", "1h"], scenario: fn()) {
  scenarios.run(main, settings: listen + tokens + flags, () => {
    move_clock(Moment.from_ms(origin - 2000) - Clock.now())
    wait_until(0s)
    scenario()
  })
}

// Runs `scenario` from the time `@0`, on a machine where the relay hasn't been started.
pub fn with_machine(scenario: fn()) {
  scenarios.run(main, autostart: false, settings: tokens, () => {
    move_clock(Moment.from_ms(origin) - Clock.now())
    scenario()
  })
}

// Starts a relay on that machine, even if another is still running.
pub fn launch(flags: Str) -> scenarios.HostProcess {
  scenarios.start_command("{listen.join(" ")} {flags}")
}

test "the relay doesn't start with a bad setting" {
  bad = each(
    "STATION_TOKENS=ann:operator-secret-token",
    "STATION_TOKENS=ann:ann-secret-token-1,bob:ann-secret-token-1",
    "STATION_TOKENS=ann smith:ann-secret-token-1",
    "--station-timeout=0s",
    "--gap=-1s",
    "--lead=0.5ms",
    "--horizon=10000.5ms",
    "--bit-rate=0",
  )
  scenarios.run(main, autostart: false, settings: listen + tokens, () => {
    since = checkpoint()
    start([bad])
    expect since.exit_codes() == [2]
  })
}

test "the relay doesn't start with too short a horizon, and says what would do" {
  (flag, least) = each(
    ("--horizon=3963ms", 3964),
    ("--horizon=3963.5ms", 3964),
    ("--horizon=0s", 3964),
    ("--bit-rate=300", 14_204),
    ("--lead=6287ms", 10_001),
  )
  scenarios.run(main, autostart: false, settings: tokens, () => {
    ended = scenarios.run_command("{listen.join(" ")} {flag}")
    expect ended.exit_code == 2
    expect ended.stderr.contains("--horizon") and ended.stderr.contains("at least {least}ms")
  })
}

test "commands can be queued with no link, and asking again is safe" {
  with_relay(() => {
    join_operator()
    expect send_rounded(
      "operator",
      "commands\nqueue 9 c0ffee\nqueue 18446744073709551615 ab\nqueue 0 ab\n",
    ) == "ok\n".repeat(4)
    expect send_rounded("operator", "queue 09 C0FFEE\nqueue 9 beef\n")
      == "ok waiting\nerror id_in_use\n"
    expect send_rounded("operator", "commands\n")
      == "command 9 waiting\ncommand 18446744073709551615 waiting\ncommand 0 waiting\nok\n"
  })
}

test "repeating a command that's over says so, and doesn't send it" {
  with_relay(() => {
    join_operator()
    wait_until(5.1s)
    expect write_bytes("operator", "queue 1 aa +100\n", 0s).bytes().is_empty()
    wait_until(5.21s)
    expect receive_exact("operator", timeout: 5ms) == "ok\ncommand 1 expired\n"
    expect send_rounded("operator", "queue 1 aa +100000\nqueue 1 bb\n")
      == "ok expired\nerror id_in_use\n"
    expect send_rounded("operator", "queue 2 bb\nqueue 2 bb\n") == "ok\nok waiting\n"
    expect send_rounded("operator", "cancel 2\nqueue 2 bb\n")
      == "command 2 canceled\nok canceled\nok canceled\n"

    join("ann")
    expect send_rounded("ann", "window @10 @20\n") == "ok\n"
    wait_until(21s)
    expect receive_rounded("ann") == "grant @10 @20\nrelease\n"
  })
}

test "repeating a command that has a slot says so, and doesn't give it another" {
  with_relay(() => {
    join("ann")
    _ = send_rounded("ann", "window @0 @100\n")
    _ = dial_operator()
    wait_until(5s)
    expect send_rounded("operator", "queue 3 cc\nqueue 3 cc\n")
      == "ok\ncommand 3 booked ann @5.25 @5.56\nok booked\n"
    ["transmit", slot, _, "cc"] =
      receive_exact("ann", timeout: 5ms).words().list() else panic("not one slot")
    expect send_exact("ann", "sent {slot}\n") == "ok\n"
    expect send_rounded("operator", "queue 3 cc\n") == "command 3 sent ann @5.25 @5.56\nok sent\n"
    wait_until(20s)
    expect receive_rounded("ann") == ""
  })
}

test "a restart empties the queue" {
  with_relay(() => {
    join_operator()
    expect send_rounded("operator", "queue 1 ab\n") == "ok\n"
    kill()
    start([])
    _ = dial_operator("", "again")
    expect send_rounded("again", "commands\nqueue 1 cd\n") == "ok\nok\n"
  })
}

test "a request about the queue is refused if it's malformed, or from the wrong side" {
  with_relay(() => {
    join("ann")
    join_operator()
    for line in [
      "queue x ab",
      "queue 1",
      "queue -1 ab",
      "queue 1 {large}ab",
      "queue 1 ab soon",
      "commands 1",
      "cancel",
      "cancel x",
    ] {
      expect send_rounded("operator", "{line}\n") == "error bad_line\n"
    }

    expect send_rounded("ann", "sent\nskipped\nsent x\n") == "error bad_line\n".repeat(3)
    expect send_rounded("operator", "sent 5\nskipped 5\n") == "error not_allowed\n".repeat(2)
    for line in ["queue 1 ab", "cancel 1", "cancel all", "commands"] {
      expect send_rounded("ann", "{line}\n") == "error not_allowed\n"
    }

    expect send_rounded("operator", "commands\n") == "ok\n"
  })
}

test "the timer books a command that's due before it was going to wake" {
  with_relay(() => {
    join("ann")
    _ = send_rounded("ann", "window @0 @100\n")
    _ = dial_operator()
    wait_until(5.1s)
    expect send_rounded("operator", "queue 1 {command}\nqueue 2 c0ffee\n")
      == "ok\ncommand 1 booked ann @5.35 @6.65\nok\n"
    wait_until(5.38s)
    expect receive_exact("operator", timeout: 5ms) == ""
    wait_until(5.42s)
    expect receive_rounded("operator", timeout: 5ms) == "command 2 booked ann @6.65 @6.97\n"
  })
}

test "the options set the wait at the start, each slot, and when it's booked" {
  with_machine(() => {
    _ = launch("--bit-rate 9600 --overhead 50ms --lead 100ms --gap 1s --horizon 2s")
    wait_until(0.1s)
    welcome = send_exact("operator", "operator operator-secret-token\n")
    run = welcome.words().get(2)?.to_int() else panic("no welcome")
    join("ann")
    _ = send_exact("ann", "window {run} {run + 60_000}\n")
    expect send_exact("operator", List.filled_by(4, id => "queue {id + 1} {large}\n").join(""))
      == "joined ann\nplan 1\nturn ann {run + 3000} {run + 60_000}\n{"ok\n".repeat(4)}"

    wait_until(3.01s)
    (link, notices) = receive_exact("operator", timeout: 5ms).cut('\n')
    start = link.words().get(2)?.to_int() else panic("no link")
    booked = [(1, 100, 577), (2, 577, 1054), (3, 1054, 1531), (4, 1531, 2008)].map(
      ((id, begins, ends)) => "command {id} booked ann {start + begins} {start + ends}\n"
    )
    expect notices == booked[..3].join("")
    wait(Moment.from_ms(start + 420) - Clock.now())
    expect receive_exact("operator", timeout: 5ms) == ""
    wait(Moment.from_ms(start + 435) - Clock.now())
    expect receive_exact("operator", timeout: 5ms) == booked[3]
  })
}

test "the queue waits for a holder that isn't reading, and goes on as soon as it does" {
  with_relay(flags: ["--bit-rate", "10000000", "--overhead", "0s"], () => {
    join("ann")
    _ = send_rounded("ann", "window @0 @1000\n")
    _ = dial_operator()
    told = send_rounded("operator", List.filled_by(600, id => "queue {id} {large}\n").join(""))
    booked = told.count(" booked ")
    expect told.count("ok\n") == 600 and 100 < booked < 300
    wait_until(3.3s)
    expect receive_rounded("operator") == ""
    expect receive_rounded("ann").count("transmit ") == 600
    expect receive_rounded("operator").count(" booked ") == 600 - booked
  })
}

test "when the holder hangs up and there's no gap, the queue goes on at once" {
  with_relay(flags: ["--station-timeout", "1h", "--gap", "0s"], () => {
    for name in ["ann", "bob"] { join(name) }
    _ = send_rounded("ann", "window @0 @7\n")
    _ = send_rounded("bob", "window @0 @100\n")
    _ = dial_operator()
    wait_until(5.1s)
    expect send_rounded("operator", "queue 1 {large}\n") == "ok\n"
    wait_until(5.5s)
    close("ann")
    expect receive_rounded("bob") == "grant @5.5 @100\ntransmit @5.75 @9.46 {large}\n"
  })
}

test "an upload crosses a handover while the operator is away" {
  with_relay(() => {
    for name in ["ann", "bob"] { join(name) }
    _ = send_rounded("ann", "window @10 @19\n")
    _ = send_rounded("bob", "window @11 @300\n")
    _ = dial_operator()
    expect send_rounded(
      "operator",
      "queue 1 {large}\nqueue 2 {large}\nqueue 3 {large}\nqueue 4 c0ffee\n",
    ) == "ok\n".repeat(4)
    close("operator")

    // Each station says `sent` as each of its slots ends.
    var slots = List<Text>()
    for (name, ends) in [("ann", 13.964s), ("ann", 17.678s), ("bob", 24.964s), ("bob", 25.284s)] {
      wait_until(ends)
      for line in receive_exact(name, timeout: 5ms).lines() {
        if line.words().list() is ["transmit", start, _, _] { slots.push(start) }
      }

      expect send_exact(name, "sent {slots.remove(0)}\n") == "ok\n"
    }

    wait_until(26s)
    expect dial_operator("", "again").1 == "link bob @21 @300\nplan 1\nturn bob @21 @300\n"
    expect send_rounded("again", "commands\n")
      == "command 1 sent ann @10.25 @13.96\ncommand 2 sent ann @13.96 @17.68\n"
        + "command 3 sent bob @21.25 @24.96\ncommand 4 sent bob @24.96 @25.28\nok\n"
    expect send_rounded("again", "queue 4 C0FFEE\nqueue 4 beef\n") == "ok sent\nerror id_in_use\n"
    wait_until(60s)
    expect receive_rounded("bob") == "" and receive_rounded("again") == ""
  })
}

test "a skip that races a cancel books the command again only if it came first" {
  with_relay(() => {
    for name in ["ann", "bob"] { join(name) }
    _ = send_rounded("ann", "window @0 @100\n")
    _ = dial_operator()
    wait_until(5s)
    slot = send_exact("operator", "queue 1 c0ffee\n").words().get(5)?.to_int() else panic("no slot")
    _ = receive_rounded("ann")
    sim.set_max_delay(0s)
    (ann, bob, operator) = simulate(
      only: [],
      () => tasks.all(
        () => send_rounded("ann", "skipped {slot}\n"),
        () => send_rounded("bob", "sent {slot}\n"),
        () => send_rounded("operator", "cancel 1\n"),
      ),
    )

    expect bob == "ok\n"
    if operator.starts_with("ok") {
      expect operator == "ok booked\ncommand 1 canceled\n" and ann == "ok\n"
    } else {
      expect operator == "command 1 waiting\ncommand 1 booked ann @5.57 @5.89\nok booked\n"
      expect ann == "ok\ntransmit @5.57 @5.89 c0ffee\n"
      expect send_rounded("ann", "skipped {slot + 320}\n") == "ok\n"
      expect receive_rounded("operator") == "command 1 canceled\n"
    }
  })
}

// In a drawn run, windows, gaps and commands are whole ticks, and each tick has one step. A step
// comes early in its tick, and the clients read later in it, when no turn can start or end.
const tick = 4000
const lead = 100
const bytes_per_tick = 170
const horizon = 3 * tick + 1000

type Who = ann | bob | cy
type Soon = Int where 0 <= it <= 3
type Length = Int where 1 <= it <= 7
type Airtime = Int where 1 <= it <= 3

type Action =
  | declare(Who, after: Soon, length: Length)
  | withdraw(Who, after: Soon, length: Length)
  | command(Airtime)
  | leave(Who, Departure)
  | hear(Who, is_second: Bool, is_damaged: Bool)
  | bar(Who)
  | unbar(Who)
  | idle

type Departure = clear | hang_up | dial_again | dial_to_listen

// The clock may jump to a step's time, and over some more ticks. The request then gets there before
// the timer does.
data Step { action: Action, skipped_ticks: Soon? }

type Steps = List<Step> where it.size <= 40

data Caller { connection: Text, can_transmit: Bool }

// Every station has a caller, unless it's barred.
type Run { witness: Witness, callers: Map<Text, Caller> = Map(), call_count: Int = 0 }

fn Run.dial(edit self, name: Str, ability: Str) {
  @call_count += 1
  connection = "call {@call_count}"
  expect send_exact(connection, "station {name}-secret-token-1 {ability}\n") == "welcome {name}\n"
  @callers[name] = Caller { connection, can_transmit: ability == "transmit" }
}

// Takes the step in the tick that begins at `start`, and checks all that anyone is told.
fn Run.take_step(edit self, step: Step, start: Int) {
  delay = Moment.from_ms(start + 300) - Clock.now()
  is_jump = step.skipped_ticks is not none
  if is_jump { move_clock(delay) } else { wait(delay) }
  @witness.begin_step(Clock.now().ms(), is_jump)

  var told = Map<Text, Text>(), operator_told = "", hex = "", airtime = 0
  var ended: (Text, Text)? = none
  match step.action {
    :declare(who, ..) | :withdraw(who, ..) | :leave(who, _) | :hear(who, ..)
        if not @callers.has(who.name) => {
      attempt = "station {who.name}-secret-token-1 transmit\nwindow +0 +9000\nframe 9 ab\n"
      expect send_exact("barred at {start}", attempt) == "bye barred\n"
    }
    :declare(who, after, length) => {
      (opens, closes) = (start + after * tick, start + (after + length) * tick)
      caller = @callers[who.name]
      told[who.name] = send_exact(caller.connection, "window {opens} {closes}\n")
      if caller.can_transmit { @witness.offer(who.name, opens, closes) }
    }
    :withdraw(who, after, length) => {
      (from, until) = (start + after * tick, start + (after + length) * tick)
      told[who.name] = send_exact(@callers[who.name].connection, "withdraw {from} {until}\n")
      @witness.withdraw(who.name, from, until)
    }
    :command(ticks) => {
      hex = (start / tick % 256).hex(2).repeat(ticks * bytes_per_tick)
      airtime = ticks * tick
      operator_told = send_exact("operator", "send {hex}\n")
    }
    :leave(who, departure) => {
      connection = @callers[who.name].connection
      @witness.withdraw_all(who.name)
      match departure {
        :clear => told[who.name] = send_exact(connection, "clear\n")
        :hang_up => close(connection)
        :dial_again => @dial(who.name, "transmit")
        :dial_to_listen => @dial(who.name, "listen")
      }

      if departure is not :clear { ended = (who.name, connection) }
    }
    :hear(who, is_second, is_damaged) => {
      (number, bytes) = (Int(is_second), if is_damaged { "00" } else { "ab" })
      told[who.name] = send_exact(@callers[who.name].connection, "frame {number} {bytes}\n")
      @witness.hear(who.name, number, bytes)
    }
    :bar(who) => {
      operator_told = send_exact("operator", "bar {who.name}\n")
      @witness.withdraw_all(who.name)
      if @callers.swap_remove(who.name) is some(caller) { ended = (who.name, caller.connection) }
    }
    :unbar(who) => {
      operator_told = send_exact("operator", "unbar {who.name}\n")
      if not @callers.has(who.name) { @dial(who.name, "transmit") }
    }
    :idle => {}
  }

  wait(Moment.from_ms(start + 2000) - Clock.now())
  operator_told.add(receive_exact("operator", timeout: 5ms))
  @witness.check_operator(operator_told.lines(), hex, airtime)
  replies = operator_told.lines().filter(line => is_reply(line))
  if step.action is :bar(_) | :unbar(_) {
    expect replies == ["ok"]
  } else {
    expect replies.size == Int(step.action is :command(_))
  }

  if ended is some((name, connection)) {
    notices = @witness.take_notices(name)
    if step.action is :leave(_, :hang_up) {
      @dial(name, "transmit")
      expect receive_exact("operator", timeout: 5ms) == "joined {name}\n"
    } else {
      reason = if step.action is :bar(_) { "barred" } else { "replaced" }
      expect receive_exact(connection, timeout: 5ms) == (notices + ["bye {reason}\n"]).join("\n")
    }
  }

  for name, caller in @callers {
    text = (told.get(name) else "") + receive_exact(caller.connection, timeout: 5ms)
    expect text.lines().filter(line => is_reply(line)).join("") == "ok".repeat(Int(told.has(name)))
    expect text.lines().filter(line => not is_reply(line)).join("\n")
      == @witness.take_notices(name).join("\n")
  }

  @witness.check_plan(send_exact("operator", "plan\n").lines(), tick)
  listed = send_exact("operator", "stations\n")
  for who in Who.all {
    line = "station {who.name} {@witness.credits(who.name)} "
    expect listed.contains(line) and listed.contains("{line}barred") != @callers.has(who.name)
  }
}

fn is_reply(line: Str) -> Bool { line.starts_with("ok") or line.starts_with("error") }

test "what the clients are told keeps the rules, whatever they do" (steps: Steps, has_gap: Bool) {
  gap = if has_gap { tick } else { 0 }
  flags = [
    "--station-timeout=1h",
    "--gap={gap}ms",
    "--lead={lead}ms",
    "--overhead=0s",
    "--bit-rate={bytes_per_tick * 8000 / tick}",
    "--horizon={horizon}ms",
  ]
  with_relay(flags: flags.map(flag => flag[..]), () => {
    var run = Run { witness: Witness(origin, gap, lead, horizon) }
    for who in Who.all { run.dial(who.name, "transmit") }
    join_operator()

    // The idle steps at the end let every turn run out.
    var start = origin
    for step in steps + List.filled(10, Step { action: :idle, skipped_ticks: none }) {
      start += (1 + (step.skipped_ticks else 0)) * tick
      run.take_step(step, start)
    }
  })
}
