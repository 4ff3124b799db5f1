// A scene runs the real main on a simulated network and clock, so a wait takes no time and a race
// can be repeated. This file starts the relay for them all, and tests its settings. The other
// scenes are in scenes/, by subject.
import server/scenarios { checkpoint, move_clock, start, wait }
import ./scenes/clients { join, large, origin, receive_exact, send_exact, wait_until }

with scenarios

const listen: [Str] = ["--listen", "127.0.0.1:8090"]

const tokens: [Str] = [
  "OPERATOR_TOKEN=operator-secret-token",
  "STATION_TOKENS=ann:ann-secret-token-1,bob:bob-secret-token-1,cy:cy-secret-token-1",
]

// Starts the relay, and runs `scenario` from the time `@0`.
pub fn with_relay(flags: [Str] = ["--station-timeout", "1h"], scenario: fn()) {
  scenarios.run(main, settings: listen + tokens + flags, () => {
    move_clock(Moment.from_ms(origin - 2000) - Clock.now())
    wait_until(0s)
    scenario()
  })
}

// Runs `scenario` from the time `@0`, on a machine where the relay hasn't been started.
pub fn with_machine(scenario: fn()) {
  scenarios.run(main, autostart: false, settings: tokens, () => {
    move_clock(Moment.from_ms(origin) - Clock.now())
    scenario()
  })
}

// Starts a relay on that machine, even if another is still running.
pub fn launch(flags: Str) -> scenarios.HostProcess {
  scenarios.start_command("{listen.join(" ")} {flags}")
}

test "the relay doesn't start with a bad setting" {
  bad = each(
    "STATION_TOKENS=ann:operator-secret-token",
    "STATION_TOKENS=ann:ann-secret-token-1,bob:ann-secret-token-1",
    "STATION_TOKENS=ann smith:ann-secret-token-1",
    "--station-timeout=0s",
    "--gap=-1s",
    "--lead=0.5ms",
    "--horizon=10000.5ms",
    "--bit-rate=0",
  )
  scenarios.run(main, autostart: false, settings: listen + tokens, () => {
    since = checkpoint()
    start([bad])
    expect since.exit_codes() == [2]
  })
}

test "the relay doesn't start with too short a horizon, and says what would do" {
  (flag, least) = each(
    ("--horizon=3963ms", 3964),
    ("--horizon=3963.5ms", 3964),
    ("--horizon=0s", 3964),
    ("--bit-rate=300", 14_204),
    ("--lead=6287ms", 10_001),
  )
  scenarios.run(main, autostart: false, settings: tokens, () => {
    ended = scenarios.run_command("{listen.join(" ")} {flag}")
    expect ended.exit_code == 2
    expect ended.stderr.contains("--horizon") and ended.stderr.contains("at least {least}ms")
  })
}

test "the options set the wait at the start, each slot, and when it's booked" {
  with_machine(() => {
    _ = launch("--bit-rate 9600 --overhead 50ms --lead 100ms --gap 1s --horizon 2s")
    wait_until(0.1s)
    welcome = send_exact("operator", "operator operator-secret-token\n")
    run = welcome.words().get(2)?.to_int() else panic("no welcome")
    join("ann")
    _ = send_exact("ann", "window {run} {run + 60_000}\n")
    expect send_exact("operator", List.filled_by(4, id => "queue {id + 1} {large}\n").join(""))
      == "joined ann\nplan 1\nturn ann {run + 3000} {run + 60_000}\n{"ok\n".repeat(4)}"

    wait_until(3.01s)
    (link, notices) = receive_exact("operator", timeout: 5ms).cut('\n')
    start = link.words().get(2)?.to_int() else panic("no link")
    booked = [(1, 100, 577), (2, 577, 1054), (3, 1054, 1531), (4, 1531, 2008)].map(
      ((id, begins, ends)) => "command {id} booked ann {start + begins} {start + ends}\n"
    )
    expect notices == booked[..3].join("")
    wait(Moment.from_ms(start + 420) - Clock.now())
    expect receive_exact("operator", timeout: 5ms) == ""
    wait(Moment.from_ms(start + 435) - Clock.now())
    expect receive_exact("operator", timeout: 5ms) == booked[3]
  })
}
