// A scene runs the real main on a simulated network and clock, so a wait takes no time and a race
// can be repeated. This file starts the relay for them all, and tests its settings. The other
// scenes are in scenes/, by subject.
import sim
import tasks
import server/scenarios { checkpoint, close, kill, move_clock, start, wait, write_bytes }
import ./witness { Witness }
import ./scenes/clients {
  book_two_large, command, dial_operator, expect_goodbye, join, join_operator, large, origin,
  receive_exact, receive_rounded, send_exact, send_rounded, wait_until,
}

with scenarios

const listen: [Str] = ["--listen", "127.0.0.1:8090"]

const tokens: [Str] = [
  "OPERATOR_TOKEN=operator-secret-token",
  "STATION_TOKENS=ann:ann-secret-token-1,bob:bob-secret-token-1,cy:cy-secret-token-1",
]

// Starts the relay, and runs `scenario` from the time `@0`.
pub fn with_relay(flags: [Str] = ["--station-timeout", "1h"], scenario: fn()) {
  scenarios.run(main, settings: listen + tokens + flags, () => {
    move_clock(Moment.from_ms(origin - 2000) - Clock.now())
    wait_until(0s)
    scenario()
  })
}

// Runs `scenario` from the time `@0`, on a machine where the relay hasn't been started.
pub fn with_machine(scenario: fn()) {
  scenarios.run(main, autostart: false, settings: tokens, () => {
    move_clock(Moment.from_ms(origin) - Clock.now())
    scenario()
  })
}

// Starts a relay on that machine, even if another is still running.
pub fn launch(flags: Str) -> scenarios.HostProcess {
  scenarios.start_command("{listen.join(" ")} {flags}")
}

test "the relay doesn't start with a bad setting" {
  bad = each(
    "STATION_TOKENS=ann:operator-secret-token",
    "STATION_TOKENS=ann:ann-secret-token-1,bob:ann-secret-token-1",
    "STATION_TOKENS=ann smith:ann-secret-token-1",
    "--station-timeout=0s",
    "--gap=-1s",
    "--lead=0.5ms",
    "--horizon=10000.5ms",
    "--bit-rate=0",
  )
  scenarios.run(main, autostart: false, settings: listen + tokens, () => {
    since = checkpoint()
    start([bad])
    expect since.exit_codes() == [2]
  })
}

test "the relay doesn't start with too short a horizon, and says what would do" {
  (flag, least) = each(
    ("--horizon=3963ms", 3964),
    ("--horizon=3963.5ms", 3964),
    ("--horizon=0s", 3964),
    ("--bit-rate=300", 14_204),
    ("--lead=6287ms", 10_001),
  )
  scenarios.run(main, autostart: false, settings: tokens, () => {
    ended = scenarios.run_command("{listen.join(" ")} {flag}")
    expect ended.exit_code == 2
    expect ended.stderr.contains("--horizon") and ended.stderr.contains("at least {least}ms")
  })
}

test "a frame reaches the operator once, with a credit for each other listener" {
  with_relay(() => {
    join("ann")
    join("bob", "listen")
    join_operator()
    expect send_rounded("ann", "frame 7 AB\nframe 7 ab\n") == "ok\nok\n"
    expect send_rounded("bob", "frame 8 cd\nframe 7 ab\nframe 7 ab\n") == "ok\nok\nok\n"
    expect receive_rounded("operator") == "frame 1 7 ann ab\nframe 2 8 bob cd\ncredit 3 7 bob 1\n"

    // Dialing in again earns no second credit.
    close("ann")
    join("ann")
    expect send_rounded("ann", "frame 7 ab\n") == "ok\n"
    expect send_rounded("operator", "frame 9 ef\n") == "left ann\njoined ann\nerror not_allowed\n"
  })
}

test "a damaged copy doesn't hide the good one" {
  with_relay(() => {
    join("ann")
    join("bob")
    join_operator()
    expect send_rounded("ann", "frame 7 00\n") == "ok\n"
      and send_rounded("bob", "frame 7 ab\n") == "ok\n"
    expect receive_rounded("operator") == "frame 1 7 ann 00\nframe 2 7 bob ab\n"
  })
}

test "frames wait for an operator who is away" {
  with_relay(() => {
    join("ann")
    join_operator()
    close("operator")
    expect send_rounded("ann", List.filled_by(200, i => "frame {i} ab\n").join(""))
      == "ok\n".repeat(200)
    lines = dial_operator().1.lines()
    expect lines[2..].join("\n") == List.filled_by(200, i => "frame {i + 1} {i} ann ab").join("\n")
  })
}

test "of stations that report a frame at once, one delivers it and the rest are credited" {
  with_relay(() => {
    names = ["ann", "bob", "cy"]
    for name in names { join(name) }
    join_operator()
    replies = simulate(only: [], () => tasks.map(names, name => send_rounded(name, "frame 7 ab\n")))
    expect replies == ["ok\n", "ok\n", "ok\n"]
    lines = receive_rounded("operator").lines().map(line => line.words().map(word => Text(word)))
    expect lines.map(words => "{words[0]} {words[4]}") == ["frame ab", "credit 1", "credit 1"]
    expect lines.map(words => words[3]).sorted().join(" ") == "ann bob cy"
  })
}

test "an operator who says what it last received gets the rest, and nothing twice" {
  with_relay(() => {
    join("ann")
    (run, _) = dial_operator()
    _ = send_rounded("ann", "frame 7 aa\nframe 8 bb\nframe 9 cc\n")

    // All three were written to the old connection, but only the first got through.
    expect dial_operator("{run} 1", "again").1
      == "quiet\nplan 0\nframe 2 8 ann bb\nframe 3 9 ann cc\n"
    expect receive_rounded("operator").ends_with("bye replaced\n")

    // A serial that was never used is refused, and the session that's open carries on.
    expect_goodbye("ahead", "operator operator-secret-token {run} 4\n", "bad_serial")
    _ = send_rounded("ann", "frame 10 dd\n")
    expect receive_rounded("again") == "frame 4 10 ann dd\n"
  })
}

test "a serial from before a restart doesn't hide newer frames" {
  with_relay(() => {
    (run, _) = dial_operator()
    kill()
    start([])
    join("ann")
    _ = send_rounded("ann", "frame 7 aa\n")
    expect dial_operator("{run} 1", "again").1 == "quiet\nplan 0\nframe 1 7 ann aa\n"
  })
}

test "a serial that the operator can't have received doesn't make the relay skip frames" {
  with_relay(() => {
    (run, _) = dial_operator()
    close("operator")
    join("ann")
    _ = send_rounded("ann", "frame 7 aa\nframe 8 bb\n")
    expect_goodbye("ahead", "operator operator-secret-token {run} {each(1, 2)}\n", "bad_serial")
    expect dial_operator("{run} 0").1 == "quiet\nplan 0\nframe 1 7 ann aa\nframe 2 8 ann bb\n"
  })
}

test "an operator who resumes from an early serial, and drops, can still resume from a later one" {
  with_relay(() => {
    join("ann")
    (run, _) = dial_operator()
    _ = send_rounded("ann", List.filled_by(500, i => "frame {i} {"ab".repeat(512)}\n").join(""))
    expect receive_rounded("operator").count("frame ") == 500
    _ = write_bytes("early", "operator operator-secret-token {run} 0\n", 0s)
    wait(1s)
    expect dial_operator("{run} 499", "again").1
      == "quiet\nplan 0\nframe 500 499 ann {"ab".repeat(512)}\n"
  })
}

test "the list of stations shows their credits, and when they're next in view" {
  with_relay(() => {
    join("cy")
    join("bob", "listen")
    join("ann")
    _ = send_rounded("bob", "window @70 @80\nwindow @40 @50\nwindow @10 @20\n")
    _ = send_rounded("bob", "frame 7 aa\nframe 8 bb\nframe 7 aa\n")
    _ = send_rounded("cy", "frame 7 aa\n")
    close("cy")
    _ = dial_operator()
    wait_until(30s)
    expect send_rounded("operator", "stations\n")
      == "station ann 0 transmit\nstation bob 2 listen @40 @50\nstation cy 1 away\nok\n"
    join("cy")
    expect send_rounded("cy", "stations\n").ends_with("station cy 1 transmit\nok\n")
  })
}

test "barring the holder drops it, and keeps it out until it's unbarred" {
  with_relay(() => {
    sent = book_two_large()
    expect send_rounded("ann", "frame 7 beef\nwindow +0 +{origin}\n").ends_with("ok\n")
    _ = receive_rounded("operator")
    wait_until(31s)
    expect send_exact("operator", "bar ann\n")
      == "left ann\nquiet\nok\nplan 1\nturn bob {sent + 9678} {origin + 290_000}\n"
    last = write_bytes("ann", "", 1s)
    expect last.bytes().utf8_lossy() == "release\nbye barred\n" and last.is_closed()

    for ability in ["transmit", "listen"] {
      expect_goodbye(ability, "station ann-secret-token-1 {ability}\nframe 8 ab\n", "barred")
    }

    bob = "station bob 0 transmit @20 @290\nok\n"
    expect send_rounded("operator", "stations\n") == "station ann 1 barred\n{bob}"
    expect send_rounded("operator", "unbar ann\nstations\n") == "ok\nstation ann 1 away\n{bob}"
    expect send_rounded("again", "station ann-secret-token-1 transmit\nstations\n")
      == "welcome ann\nstation ann 1 transmit\n{bob}"
    wait_until(40s)
    expect receive_rounded("bob") == "grant @39.68 @290\n"
  })
}

test "only the operator can bar or unbar, and only a station that has a token" {
  with_relay(() => {
    _ = book_two_large()
    verb = each("bar", "unbar")
    expect send_rounded("bob", "{verb} ann\n{verb} nobody\n") == "error not_allowed\n".repeat(2)
    expect send_rounded("operator", "{verb} nobody\n{verb} ANN\n{verb} operator\n")
      == "error unknown_station\n".repeat(3)
    expect send_rounded("operator", "{verb}\n{verb} ann bob\n") == "error bad_line\n".repeat(2)
    expect send_rounded("operator", "unbar ann\nplan\n") == "ok\nplan 1\nturn ann @10 @300\nok\n"
    expect receive_rounded("ann") == ""
  })
}

test "a station that has never signed in can be barred, until it's unbarred or a restart" {
  with_relay(() => {
    join_operator()
    expect send_rounded("operator", "bar ann\nbar ann\nstations\n")
      == "ok\nok\nstation ann 0 barred\nok\n"
    expect_goodbye("early", "station ann-secret-token-1 transmit\n", "barred")
    if each(false, true) {
      expect send_rounded("operator", "unbar ann\nstations\n") == "ok\nok\n"
    } else {
      kill()
      start([])
    }

    join("ann")
  })
}

test "a barred station's accepted frames still reach the operator" {
  with_relay(() => {
    join("ann", "listen")
    _ = send_rounded("ann", List.filled_by(200, i => "frame {i} ab\n").join(""))
    told = send_rounded("operator", "operator operator-secret-token\nbar ann\nstations\n")
    expect told.count("frame ") == 200 and told.contains("station ann 200 barred\n")
    expect told.ends_with("frame 200 199 ann ab\n")
  })
}

test "a station that dials in again as it's barred ends up with no session" {
  with_relay(() => {
    join("ann")
    join_operator()
    sim.set_max_delay(0s)
    (first, second, operator) = simulate(
      only: [],
      () => tasks.all(
        () => send_rounded("ann", "frame 7 ab\n"),
        () => send_rounded("again", "station ann-secret-token-1 transmit\nframe 8 ab\n"),
        () => send_rounded("operator", "bar ann\n"),
      ),
    )

    accepted = (first + second).count("ok\n")
    expect first.ends_with(
      if second.contains("welcome") { "bye replaced\n" } else { "bye barred\n" }
    )
    expect second.ends_with("bye barred\n") and operator.count("frame ") == accepted
    expect send_rounded("operator", "stations\n") == "station ann {accepted} barred\nok\n"
  })
}

test "commands can be queued with no link, and asking again is safe" {
  with_relay(() => {
    join_operator()
    expect send_rounded(
      "operator",
      "commands\nqueue 9 c0ffee\nqueue 18446744073709551615 ab\nqueue 0 ab\n",
    ) == "ok\n".repeat(4)
    expect send_rounded("operator", "queue 09 C0FFEE\nqueue 9 beef\n")
      == "ok waiting\nerror id_in_use\n"
    expect send_rounded("operator", "commands\n")
      == "command 9 waiting\ncommand 18446744073709551615 waiting\ncommand 0 waiting\nok\n"
  })
}

test "repeating a command that's over says so, and doesn't send it" {
  with_relay(() => {
    join_operator()
    wait_until(5.1s)
    expect write_bytes("operator", "queue 1 aa +100\n", 0s).bytes().is_empty()
    wait_until(5.21s)
    expect receive_exact("operator", timeout: 5ms) == "ok\ncommand 1 expired\n"
    expect send_rounded("operator", "queue 1 aa +100000\nqueue 1 bb\n")
      == "ok expired\nerror id_in_use\n"
    expect send_rounded("operator", "queue 2 bb\nqueue 2 bb\n") == "ok\nok waiting\n"
    expect send_rounded("operator", "cancel 2\nqueue 2 bb\n")
      == "command 2 canceled\nok canceled\nok canceled\n"

    join("ann")
    expect send_rounded("ann", "window @10 @20\n") == "ok\n"
    wait_until(21s)
    expect receive_rounded("ann") == "grant @10 @20\nrelease\n"
  })
}

test "repeating a command that has a slot says so, and doesn't give it another" {
  with_relay(() => {
    join("ann")
    _ = send_rounded("ann", "window @0 @100\n")
    _ = dial_operator()
    wait_until(5s)
    expect send_rounded("operator", "queue 3 cc\nqueue 3 cc\n")
      == "ok\ncommand 3 booked ann @5.25 @5.56\nok booked\n"
    ["transmit", slot, _, "cc"] =
      receive_exact("ann", timeout: 5ms).words().list() else panic("not one slot")
    expect send_exact("ann", "sent {slot}\n") == "ok\n"
    expect send_rounded("operator", "queue 3 cc\n") == "command 3 sent ann @5.25 @5.56\nok sent\n"
    wait_until(20s)
    expect receive_rounded("ann") == ""
  })
}

test "a restart empties the queue" {
  with_relay(() => {
    join_operator()
    expect send_rounded("operator", "queue 1 ab\n") == "ok\n"
    kill()
    start([])
    _ = dial_operator("", "again")
    expect send_rounded("again", "commands\nqueue 1 cd\n") == "ok\nok\n"
  })
}

test "a request about the queue is refused if it's malformed, or from the wrong side" {
  with_relay(() => {
    join("ann")
    join_operator()
    for line in [
      "queue x ab",
      "queue 1",
      "queue -1 ab",
      "queue 1 {large}ab",
      "queue 1 ab soon",
      "commands 1",
      "cancel",
      "cancel x",
    ] {
      expect send_rounded("operator", "{line}\n") == "error bad_line\n"
    }

    expect send_rounded("ann", "sent\nskipped\nsent x\n") == "error bad_line\n".repeat(3)
    expect send_rounded("operator", "sent 5\nskipped 5\n") == "error not_allowed\n".repeat(2)
    for line in ["queue 1 ab", "cancel 1", "cancel all", "commands"] {
      expect send_rounded("ann", "{line}\n") == "error not_allowed\n"
    }

    expect send_rounded("operator", "commands\n") == "ok\n"
  })
}

test "the timer books a command that's due before it was going to wake" {
  with_relay(() => {
    join("ann")
    _ = send_rounded("ann", "window @0 @100\n")
    _ = dial_operator()
    wait_until(5.1s)
    expect send_rounded("operator", "queue 1 {command}\nqueue 2 c0ffee\n")
      == "ok\ncommand 1 booked ann @5.35 @6.65\nok\n"
    wait_until(5.38s)
    expect receive_exact("operator", timeout: 5ms) == ""
    wait_until(5.42s)
    expect receive_rounded("operator", timeout: 5ms) == "command 2 booked ann @6.65 @6.97\n"
  })
}

test "the options set the wait at the start, each slot, and when it's booked" {
  with_machine(() => {
    _ = launch("--bit-rate 9600 --overhead 50ms --lead 100ms --gap 1s --horizon 2s")
    wait_until(0.1s)
    welcome = send_exact("operator", "operator operator-secret-token\n")
    run = welcome.words().get(2)?.to_int() else panic("no welcome")
    join("ann")
    _ = send_exact("ann", "window {run} {run + 60_000}\n")
    expect send_exact("operator", List.filled_by(4, id => "queue {id + 1} {large}\n").join(""))
      == "joined ann\nplan 1\nturn ann {run + 3000} {run + 60_000}\n{"ok\n".repeat(4)}"

    wait_until(3.01s)
    (link, notices) = receive_exact("operator", timeout: 5ms).cut('\n')
    start = link.words().get(2)?.to_int() else panic("no link")
    booked = [(1, 100, 577), (2, 577, 1054), (3, 1054, 1531), (4, 1531, 2008)].map(
      ((id, begins, ends)) => "command {id} booked ann {start + begins} {start + ends}\n"
    )
    expect notices == booked[..3].join("")
    wait(Moment.from_ms(start + 420) - Clock.now())
    expect receive_exact("operator", timeout: 5ms) == ""
    wait(Moment.from_ms(start + 435) - Clock.now())
    expect receive_exact("operator", timeout: 5ms) == booked[3]
  })
}

test "the queue waits for a holder that isn't reading, and goes on as soon as it does" {
  with_relay(flags: ["--bit-rate", "10000000", "--overhead", "0s"], () => {
    join("ann")
    _ = send_rounded("ann", "window @0 @1000\n")
    _ = dial_operator()
    told = send_rounded("operator", List.filled_by(600, id => "queue {id} {large}\n").join(""))
    booked = told.count(" booked ")
    expect told.count("ok\n") == 600 and 100 < booked < 300
    wait_until(3.3s)
    expect receive_rounded("operator") == ""
    expect receive_rounded("ann").count("transmit ") == 600
    expect receive_rounded("operator").count(" booked ") == 600 - booked
  })
}

test "when the holder hangs up and there's no gap, the queue goes on at once" {
  with_relay(flags: ["--station-timeout", "1h", "--gap", "0s"], () => {
    for name in ["ann", "bob"] { join(name) }
    _ = send_rounded("ann", "window @0 @7\n")
    _ = send_rounded("bob", "window @0 @100\n")
    _ = dial_operator()
    wait_until(5.1s)
    expect send_rounded("operator", "queue 1 {large}\n") == "ok\n"
    wait_until(5.5s)
    close("ann")
    expect receive_rounded("bob") == "grant @5.5 @100\ntransmit @5.75 @9.46 {large}\n"
  })
}

test "an upload crosses a handover while the operator is away" {
  with_relay(() => {
    for name in ["ann", "bob"] { join(name) }
    _ = send_rounded("ann", "window @10 @19\n")
    _ = send_rounded("bob", "window @11 @300\n")
    _ = dial_operator()
    expect send_rounded(
      "operator",
      "queue 1 {large}\nqueue 2 {large}\nqueue 3 {large}\nqueue 4 c0ffee\n",
    ) == "ok\n".repeat(4)
    close("operator")

    // Each station says `sent` as each of its slots ends.
    var slots = List<Text>()
    for (name, ends) in [("ann", 13.964s), ("ann", 17.678s), ("bob", 24.964s), ("bob", 25.284s)] {
      wait_until(ends)
      for line in receive_exact(name, timeout: 5ms).lines() {
        if line.words().list() is ["transmit", start, _, _] { slots.push(start) }
      }

      expect send_exact(name, "sent {slots.remove(0)}\n") == "ok\n"
    }

    wait_until(26s)
    expect dial_operator("", "again").1 == "link bob @21 @300\nplan 1\nturn bob @21 @300\n"
    expect send_rounded("again", "commands\n")
      == "command 1 sent ann @10.25 @13.96\ncommand 2 sent ann @13.96 @17.68\n"
        + "command 3 sent bob @21.25 @24.96\ncommand 4 sent bob @24.96 @25.28\nok\n"
    expect send_rounded("again", "queue 4 C0FFEE\nqueue 4 beef\n") == "ok sent\nerror id_in_use\n"
    wait_until(60s)
    expect receive_rounded("bob") == "" and receive_rounded("again") == ""
  })
}

test "a skip that races a cancel books the command again only if it came first" {
  with_relay(() => {
    for name in ["ann", "bob"] { join(name) }
    _ = send_rounded("ann", "window @0 @100\n")
    _ = dial_operator()
    wait_until(5s)
    slot = send_exact("operator", "queue 1 c0ffee\n").words().get(5)?.to_int() else panic("no slot")
    _ = receive_rounded("ann")
    sim.set_max_delay(0s)
    (ann, bob, operator) = simulate(
      only: [],
      () => tasks.all(
        () => send_rounded("ann", "skipped {slot}\n"),
        () => send_rounded("bob", "sent {slot}\n"),
        () => send_rounded("operator", "cancel 1\n"),
      ),
    )

    expect bob == "ok\n"
    if operator.starts_with("ok") {
      expect operator == "ok booked\ncommand 1 canceled\n" and ann == "ok\n"
    } else {
      expect operator == "command 1 waiting\ncommand 1 booked ann @5.57 @5.89\nok booked\n"
      expect ann == "ok\ntransmit @5.57 @5.89 c0ffee\n"
      expect send_rounded("ann", "skipped {slot + 320}\n") == "ok\n"
      expect receive_rounded("operator") == "command 1 canceled\n"
    }
  })
}

// In a drawn run, windows, gaps and commands are whole ticks, and each tick has one step. A step
// comes early in its tick, and the clients read later in it, when no turn can start or end.
const tick = 4000
const lead = 100
const bytes_per_tick = 170
const horizon = 3 * tick + 1000

type Who = ann | bob | cy
type Soon = Int where 0 <= it <= 3
type Length = Int where 1 <= it <= 7
type Airtime = Int where 1 <= it <= 3

type Action =
  | declare(Who, after: Soon, length: Length)
  | withdraw(Who, after: Soon, length: Length)
  | command(Airtime)
  | leave(Who, Departure)
  | hear(Who, is_second: Bool, is_damaged: Bool)
  | bar(Who)
  | unbar(Who)
  | idle

type Departure = clear | hang_up | dial_again | dial_to_listen

// The clock may jump to a step's time, and over some more ticks. The request then gets there before
// the timer does.
data Step { action: Action, skipped_ticks: Soon? }

type Steps = List<Step> where it.size <= 40

data Caller { connection: Text, can_transmit: Bool }

// Every station has a caller, unless it's barred.
type Run { witness: Witness, callers: Map<Text, Caller> = Map(), call_count: Int = 0 }

fn Run.dial(edit self, name: Str, ability: Str) {
  @call_count += 1
  connection = "call {@call_count}"
  expect send_exact(connection, "station {name}-secret-token-1 {ability}\n") == "welcome {name}\n"
  @callers[name] = Caller { connection, can_transmit: ability == "transmit" }
}

// Takes the step in the tick that begins at `start`, and checks all that anyone is told.
fn Run.take_step(edit self, step: Step, start: Int) {
  delay = Moment.from_ms(start + 300) - Clock.now()
  is_jump = step.skipped_ticks is not none
  if is_jump { move_clock(delay) } else { wait(delay) }
  @witness.begin_step(Clock.now().ms(), is_jump)

  var told = Map<Text, Text>(), operator_told = "", hex = "", airtime = 0
  var ended: (Text, Text)? = none
  match step.action {
    :declare(who, ..) | :withdraw(who, ..) | :leave(who, _) | :hear(who, ..)
        if not @callers.has(who.name) => {
      attempt = "station {who.name}-secret-token-1 transmit\nwindow +0 +9000\nframe 9 ab\n"
      expect send_exact("barred at {start}", attempt) == "bye barred\n"
    }
    :declare(who, after, length) => {
      (opens, closes) = (start + after * tick, start + (after + length) * tick)
      caller = @callers[who.name]
      told[who.name] = send_exact(caller.connection, "window {opens} {closes}\n")
      if caller.can_transmit { @witness.offer(who.name, opens, closes) }
    }
    :withdraw(who, after, length) => {
      (from, until) = (start + after * tick, start + (after + length) * tick)
      told[who.name] = send_exact(@callers[who.name].connection, "withdraw {from} {until}\n")
      @witness.withdraw(who.name, from, until)
    }
    :command(ticks) => {
      hex = (start / tick % 256).hex(2).repeat(ticks * bytes_per_tick)
      airtime = ticks * tick
      operator_told = send_exact("operator", "send {hex}\n")
    }
    :leave(who, departure) => {
      connection = @callers[who.name].connection
      @witness.withdraw_all(who.name)
      match departure {
        :clear => told[who.name] = send_exact(connection, "clear\n")
        :hang_up => close(connection)
        :dial_again => @dial(who.name, "transmit")
        :dial_to_listen => @dial(who.name, "listen")
      }

      if departure is not :clear { ended = (who.name, connection) }
    }
    :hear(who, is_second, is_damaged) => {
      (number, bytes) = (Int(is_second), if is_damaged { "00" } else { "ab" })
      told[who.name] = send_exact(@callers[who.name].connection, "frame {number} {bytes}\n")
      @witness.hear(who.name, number, bytes)
    }
    :bar(who) => {
      operator_told = send_exact("operator", "bar {who.name}\n")
      @witness.withdraw_all(who.name)
      if @callers.swap_remove(who.name) is some(caller) { ended = (who.name, caller.connection) }
    }
    :unbar(who) => {
      operator_told = send_exact("operator", "unbar {who.name}\n")
      if not @callers.has(who.name) { @dial(who.name, "transmit") }
    }
    :idle => {}
  }

  wait(Moment.from_ms(start + 2000) - Clock.now())
  operator_told.add(receive_exact("operator", timeout: 5ms))
  @witness.check_operator(operator_told.lines(), hex, airtime)
  replies = operator_told.lines().filter(line => is_reply(line))
  if step.action is :bar(_) | :unbar(_) {
    expect replies == ["ok"]
  } else {
    expect replies.size == Int(step.action is :command(_))
  }

  if ended is some((name, connection)) {
    notices = @witness.take_notices(name)
    if step.action is :leave(_, :hang_up) {
      @dial(name, "transmit")
      expect receive_exact("operator", timeout: 5ms) == "joined {name}\n"
    } else {
      reason = if step.action is :bar(_) { "barred" } else { "replaced" }
      expect receive_exact(connection, timeout: 5ms) == (notices + ["bye {reason}\n"]).join("\n")
    }
  }

  for name, caller in @callers {
    text = (told.get(name) else "") + receive_exact(caller.connection, timeout: 5ms)
    expect text.lines().filter(line => is_reply(line)).join("") == "ok".repeat(Int(told.has(name)))
    expect text.lines().filter(line => not is_reply(line)).join("\n")
      == @witness.take_notices(name).join("\n")
  }

  @witness.check_plan(send_exact("operator", "plan\n").lines(), tick)
  listed = send_exact("operator", "stations\n")
  for who in Who.all {
    line = "station {who.name} {@witness.credits(who.name)} "
    expect listed.contains(line) and listed.contains("{line}barred") != @callers.has(who.name)
  }
}

fn is_reply(line: Str) -> Bool { line.starts_with("ok") or line.starts_with("error") }

test "what the clients are told keeps the rules, whatever they do" (steps: Steps, has_gap: Bool) {
  gap = if has_gap { tick } else { 0 }
  flags = [
    "--station-timeout=1h",
    "--gap={gap}ms",
    "--lead={lead}ms",
    "--overhead=0s",
    "--bit-rate={bytes_per_tick * 8000 / tick}",
    "--horizon={horizon}ms",
  ]
  with_relay(flags: flags.map(flag => flag[..]), () => {
    var run = Run { witness: Witness(origin, gap, lead, horizon) }
    for who in Who.all { run.dial(who.name, "transmit") }
    join_operator()

    // The idle steps at the end let every turn run out.
    var start = origin
    for step in steps + List.filled(10, Step { action: :idle, skipped_ticks: none }) {
      start += (1 + (step.skipped_ticks else 0)) * tick
      run.take_step(step, start)
    }
  })
}
