# Ground station handover relay

An amateur satellite is in view of each volunteer's antenna for only a few minutes. This TCP server
keeps one operator linked to it through a succession of such stations. The operator hands the relay its
commands, and the relay passes each to a station that can send it. It also merges the frames that the
stations hear, so that the operator gets each one once.

Each station declares its *windows*, which are the periods when it can see the satellite. From those the
relay plans a chain of *turns* with the fewest handovers, leaves a quiet *gap* after each, and plans
again when a station drops. Only the station whose turn it is, the *holder*, may transmit, and it's
given a *slot* of time for each command.

It's proved that no two stations have a turn at once, that a command is only given a slot that fits in
its station's window, and that no plan could have fewer handovers. The network, the timer and the wording
of lines are only tested. [A later section](#whats-proved-and-whats-tested) has the whole list.

## An upload that crosses a handover

Build the relay and start it. The last three options slow things down so that you can play the clients
by hand: each command takes 20 seconds, and a quiet station isn't dropped.

    stet build
    export OPERATOR_TOKEN=change-me-operator
    export STATION_TOKENS=ann:change-me-ann-please,bob:change-me-bob-please
    tmp/main --listen 127.0.0.1:9000 --overhead 20s --horizon 30s --station-timeout 1h

Clients send lines of text over plain TCP, so netcat will do. Open three more terminals, for the operator
and the stations Ann and Bob. Run `nc 127.0.0.1 9000` in each when you come to it, and type the lines
that are marked `>`, without that mark. The times here are shortened, and yours will be milliseconds
since 1970.

First the operator queues two commands, which are written in hex. Nobody is in view yet, so they wait.

    > operator change-me-operator
    welcome operator 1000
    quiet
    plan 0
    > queue 1 c0ffee
    ok
    > queue 2 beef
    ok

Ann declares a window that opens in a minute, and has room for just one command. Before that minute is
up, Bob declares a longer one. Each is then granted a turn and given a command. Answer each `transmit`
within 25 seconds, with `sent` and the first of its times.

    Ann                                        Bob
    > station change-me-ann-please transmit
    welcome ann
    > window +60000 +90000
    ok
                                               > station change-me-bob-please transmit
                                               welcome bob
                                               > window +60000 +130000
                                               ok
    grant 70000 100000
    transmit 70250 90270 c0ffee
    > sent 70250
    ok
    release
                                               grant 102000 150000
                                               transmit 102250 122264 beef
                                               > sent 102250
                                               ok
                                               release

Meanwhile the operator sees the plan take shape, and then the upload go out on both sides of the handover.

    joined ann
    plan 1
    turn ann 70000 100000
    joined bob
    plan 2
    turn ann 70000 100000
    turn bob 102000 150000
    link ann 70000 100000
    command 1 booked ann 70250 90270
    command 1 sent ann 70250 90270
    quiet
    link bob 102000 150000
    command 2 booked bob 102250 122264
    command 2 sent bob 102250 122264
    quiet

## Tokens and options

Make each real token from 16 random bytes, written in hex. One with a space in it can't sign in. A
station's name has up to 32 letters, digits, dashes or slashes. Traffic isn't encrypted, so use a
tunnel or a VPN between machines. Nothing is saved: after a restart, stations have to declare their
windows again, and the command queue and any frames that were waiting are gone.

| Option | Default | Meaning |
|-|-|-|
| `--gap` | 2s | The silence after each turn |
| `--horizon` | 10s | How long after a command is booked its slot may end, in whole milliseconds. The relay exits with 2 if that's less than the lead plus the airtime of 512 bytes |
| `--bit-rate` | 1200 | The uplink's bits each second |
| `--overhead` | 300ms | The airtime that each command needs beyond its own bits, for keying up and framing |
| `--lead` | 250ms | The time allowed for a command to reach the station |
| `--station-timeout` | 30s | How long a station may be silent before it's dropped |

## Starting and stopping

After each start, nobody has a turn for one horizon plus one gap, since a station may still be sending
what the last run gave it. Plans show that wait, and everything else works meanwhile. **If you restart
with a shorter horizon or gap, you have to wait out the difference first,** with the relay stopped.

**From SIGTERM on,** the relay carries out no request, gives no slot and starts no turn, so another can
be started as soon as the port is free. A request that's answered at all gets `error stopping`. Each
client is sent all that it was already owed, including reports and `transmit`s, and then `bye shutdown`.
The relay exits with 0 within five seconds, whatever its clients do. **A client has about three seconds
to read what it's owed, so an operator who is away or too slow loses what's left.**

## The protocol

A time is in milliseconds since 1970, and in a request `+N` means N milliseconds from now. A period
includes its start but not its end. HEX is 1 to 512 bytes, and a line has at most 2,048.

The first line is `station TOKEN transmit`, `station TOKEN listen` or `operator TOKEN`. The answer is
`welcome NAME` or `welcome operator RUN`. Signing in again replaces the earlier session.

Each later line gets one reply, which starts with `ok` or `error`, unless a `bye` comes first. Notices
may come before it.

| Request | From | Reply |
|-|-|-|
| `window START END` | a station | `ok`, or `error bad_window` if it's empty or over, or `error too_many_windows` past 100 |
| `withdraw START END` | a station | `ok`, even if none of its windows is in that period. Or `error bad_window` if it's empty or over, or `error too_many_windows` if a split would leave more than 100 that aren't over, and then nothing changes |
| `clear` | a station | `ok`. It withdraws all of the station's windows, and ends its turn |
| `frame NUMBER HEX` | a station | `ok`, or `error backlog_full` if 100,000 reports are waiting for the operator |
| `send HEX` | the operator | `ok NAME START END`, with its slot. Or `error no_link` between turns, `error station_busy` if over 128 KB is waiting to be written to the station, `error no_time` if it doesn't fit in the turn, or else `error queue_full` if it would end more than a horizon from now. A refused command isn't kept |
| `queue ID HEX [UNTIL]` | the operator | `ok`, with or without a link. A repeat gets `ok` and the first word of its state. Or `error id_in_use` if ID is remembered with other bytes, or `error too_many_commands` if 1,000 are unfinished |
| `cancel ID` | the operator | `ok` and the first word of its state afterwards, or `error unknown_command` |
| `cancel all` | the operator | `ok` |
| `commands` | the operator | `command ID STATE` for each remembered command, in the order queued, and then `ok` |
| `sent START`, `skipped START` | a station | `ok`, even if nothing changes. START is that of a slot that it was given |
| `bar NAME`, `unbar NAME` | the operator | `ok`, even if nothing changes, or `error unknown_station` if no station's token has that name |
| `plan` | anyone | `plan COUNT`, that many of `turn NAME START END` (the next 500 at most), and `ok` |
| `stations` | anyone | For each, `station NAME FRAMES_HEARD transmit\|listen\|away\|barred` with the `START END` of its current or next window, and then `ok` |
| `ping` | anyone | `ok TIME`, by the relay's clock |

Anything else gets `error bad_line` or `error not_allowed`.

| Notice | To | Meaning |
|-|-|-|
| `grant START END` | a station | It has the right to transmit. This comes again if a `window` or a `withdraw` moves the end of its turn |
| `transmit START END HEX` | a station | Send this command in this slot |
| `release` | a station | Its turn is over |
| `link NAME START END`, `quiet` | the operator | Who has the right now |
| `plan COUNT` and its turns | the operator | The plan has changed |
| `command ID STATE` | the operator | A queued command's state has changed. It has no serial, and is dropped if the operator is away |
| `joined NAME`, `left NAME` | the operator | A station signed in, or dropped |
| `frame SERIAL NUMBER NAME HEX` | the operator | A new frame, and who reported it first |
| `credit SERIAL NUMBER NAME FIRST` | the operator | NAME also heard the frame whose serial is FIRST |
| `missed COUNT` | the operator | It resumed too late for that many reports |
| `bye REASON` | anyone | The connection ends: `bad_line`, `bad_token`, `try_later`, `bad_serial`, `barred`, `replaced`, `silent`, `too_slow`, `too_long`, `full` or `shutdown` |

**A station has to** keep its clock well within a gap of the relay's, and send something, such as
`ping`, within each timeout. It transmits only in the slots that it's given, and skips one that it's
too late for. It stops at `release`, or when it loses its connection. After each `transmit` it should
say `sent`, or `skipped` if none of the command went on the air. The relay can't see a radio, so an
`ok` to a `send`, or `booked`, says that the command is on its way to the station, and not that it
arrived or went on the air. A holder that has hung or lost its network is still given commands until it's dropped.

**A station that withdraws a period** no longer offers it, until a later `window` does. Each of its
windows may get shorter, vanish or split in two, and the relay plans with what's left. A holder keeps
its turn up to the period's start, or is released at once if the period includes the present moment.
Slots that it was already given aren't taken back, and the next turn waits until a gap after the last of
them. It should skip any that no longer fits in its grant, and say `skipped`, so that a queued command
is booked again.

**A barred station** is dropped with `bye barred`, and gets that at each sign-in until it's unbarred or
the relay restarts. Its accepted frames still reach the operator, and it keeps its credit.

**An operator who loses the connection** signs in with `operator TOKEN RUN SERIAL`, and then gets
every later report once. SERIAL is the last one that it received, and RUN is from the welcome *before
that report*, since serials start again when the relay does. If it has received none, it gives any RUN
and 0. A serial that the relay has never sent gets `bye bad_serial`. Without RUN and SERIAL, the relay
goes on from where it left off, so reports that were lost with a connection aren't sent again.

## The command queue

The operator can hand over a whole upload with `queue`, even before the pass, and then go away. **It has
to read every `ok` before it hangs up,** or the commands that weren't answered may never be queued. ID is
its own number for a command, from 0 to 2^64 - 1. Repeating a remembered ID with the same bytes changes
nothing, whatever UNTIL says, so it's safe to ask again after a lost reply. Only a new command gets plain
`ok`. After `ok expired` or `ok canceled` nothing will be sent, so a retry needs a new ID. The relay
remembers 1,000 commands. To make room it forgets the earliest queued of the finished ones, whose ID is
then new again.

Waiting commands are booked in the order queued, and none overtakes another. The first is booked as
soon as `send` would accept it, and its slot would start within the lead plus one second and end by its
UNTIL. A `send` goes ahead of whatever is still waiting, and has no state.

| State | Meaning |
|-|-|
| `waiting` | It has no slot yet, or its station said `skipped` and it's back in its old place |
| `booked NAME START END` | That station has been given it, by the usual `transmit` |
| `sent NAME START END` | Its station said `sent` |
| `unknown NAME START END` | Its station had said nothing by five seconds after the slot's end |
| `expired` | It was waiting at or after its UNTIL |
| `canceled` | It was canceled while it was waiting, or canceled while booked and then skipped |

The last four are finished, and never change. A station's word counts while the command is `booked` to
its name, even after its turn or a new sign-in. The queue never waits for one.

## Limits

- **A skipped command may go out after later ones,** which may be booked by the time the relay hears.
- **A skipped `send` brings no notice.** To learn what became of a command, use `queue`.
- **A holder that hangs uses up queued commands.** They're booked to it until it's dropped, end as
  `unknown`, and aren't booked again.
- **Repeating an upload of over 1,000 commands may send all of it again,** since each repeat makes the
  relay forget the next ID.
- **In a crowd, stations wait for their replies.** The largest that's tested is 400 stations that each
  write 100 windows at once, which takes about 15 s. The holder and the operator go ahead of them, and
  nobody is dropped for waiting. A run by hand with 1,000 stations held too, and took two minutes.
- **`sent` is only the station's word,** and so is `skipped`. If a station says `skipped` of a command
  that went on the air, it goes out twice.
- **A turn can be too short to use.** The plan covers all the usable time, and doesn't aim for the most
  time on the air. With Ann in view from 0 to 100 s, Bob until 102.1 and Cy from 102.5, Bob gets 0.1 s,
  which is too short for any command, and Cy waits until 104.1.
- **A frame that the satellite repeats exactly is delivered once.** If its counter wraps or restarts, a
  new frame with the number and bytes of a remembered one is taken for a copy. A frame is remembered
  while its first report is among the latest 100,000, and not across a restart.
- **The relay's clock is trusted.** If it's wrongly put a day ahead and then set right, there's no link
  for that day unless the relay is restarted. If it jumps ahead, a gap or the wait at the start is cut
  short by as much, so two stations may be on the air at once.
- **A station is trusted until it's barred.** It can hold the right for years with one window, fill the
  backlog while the operator is away, or get an operator on a slow link disconnected as `too_slow`.

## What's proved, and what's tested

These rules are proved for any run of sign-ins, requests, drops and changes of the clock. Under each
is the part that's only tested. Three things apply to all of them:
- Times are by the relay's clock. If that jumps ahead, a gap is shorter in real time (see Limits).
- A station is "told" something when the line is added to its output, which doesn't happen once it has
  been told `bye`. Delivering that line is only tested, and so are the notices to the operator.
- Reading the options and the clock, starting the relay with them, and parsing and wording lines are
  only tested. Overflow and lookups by id are checked at run time.

**One station at a time.** No two turns overlap, and a full gap separates them. Stations are told of
each turn, and one is released before the next is granted the right.

**Restarts.** Nobody has a turn for a horizon and a gap after the relay starts. So each slot of one run
ends at least a gap before any slot of a later run, if the options are the same, the clock hasn't gone
back, and the old relay gave its last slot before the new one started. Each sign-in, sign-out, request and
run of the timer first sees that SIGTERM hasn't come, and nothing else starts a turn or gives a slot.
- That a relay keeps its port until it has seen SIGTERM, and that the next one's wait counts from when it
  has that port, are tested. Nothing protects two relays on different ports from each other.
- That clients get what they're owed before `bye shutdown`, and the five seconds, are tested.

**Commands.** Only the operator's `send` and the queue give out a slot, and the holder is told of it,
with the command's bytes. A slot has time for every bit. When it's given, it starts at least `--lead`
later, ends within `--horizon`, and lies in the holder's turn and in one of its windows. No two slots
overlap, and those of different stations are a gap apart. A `send` is refused only if there's no holder,
the holder is behind with its reading, or the next free slot would end past the turn or the horizon.
- A slot is never taken back. It can end up outside the turn if its station then withdraws that time,
  clears, drops or is barred. The gap before another station's slot still holds.
- Which error a `send` gets, and what counts as behind, are tested. So is that a command reaches the
  holder before its slot, and its word is read in time, while it or a crowd of others is busy.

**The queue.** Only the operator queues or cancels a command. A command keeps its bytes, its UNTIL and
its place, and is forgotten only when it's the earliest finished one and room is needed. Only a waiting
command is booked, with none left waiting ahead of it, in a slot that ends by its UNTIL and starts within
the lead plus a second. It waits again only if the station that it's booked to says `skipped` of that
slot, and never once it has been canceled. Each time that the queue runs, it books, expires or marks as
unknown every command that's due. A repeat changes nothing, and its reply gives the command's state.
- That it runs whenever it should is tested: around each request, on time between requests, and once a
  holder has caught up with its reading. So is which error a refused `queue` gets.

**Windows.** Of the time to come, a station's windows hold just what it has declared since it signed
in or last cleared them, less what it has withdrawn and not declared again. Those that overlap or touch
are one. The planner has the windows of the stations that are signed in to transmit, and no others. A
turn lasts until its station's windows run out, unless that station clears them, withdraws the present
moment, drops, signs in again or is barred.
- That a good window is accepted, and that a lost connection is noticed, are tested.

**Withdrawing.** No turn, present or planned, includes time to come that its station has withdrawn and
not declared again. A withdrawal takes no time to come from outside its period, and changes no other
station's windows. A holder keeps its turn up to the start of a period that's still to come. A
withdrawal that's refused changes no windows.
- Which withdrawals are refused, and with which error, is tested.

**The plan.** It gives a station only time that's in its windows. The transmitter is free one gap after
the last turn and its slots are over. From then on, each moment in a transmitting station's window is in
a turn or in the gap after one, and no plan that does the same has fewer turns. Of windows that last
equally long, the turn goes to the one that opened first, and then to the session that signed in first.
When a holder drops, clears or is barred, the transmitter is free within a horizon and a gap of the latest
time that the clock has shown.
- That the timer starts and ends turns on time is tested. A turn that starts late loses that time.
- That a request that changes no window brings no new plan is tested.

**Frames.** A station's frame gets a report in that station's name, unless the backlog is full. Each
new report adds one to that station's total, and to nobody else's. Reports leave the backlog in order,
for the operator's session alone, and none is dropped before that while the relay runs. As long as a
frame's first report is among the latest 100,000, a copy with the same number and bytes isn't reported
as a new frame, and no station is credited for it twice.
- That a report then reaches the operator is tested. So are resuming, keeping the totals between
  sessions, and that the limit is 100,000.

**Signing in.** Nobody is signed in until its token has passed the check for that role, and a station
then has the name that goes with its token. A connection makes requests only for its own session. A
request other than `bar` changes no other station's windows, and one from a replaced session does
nothing.
- The check itself is the library's. That no token reaches a client or the log is tested.

**Barring.** Only the operator's `bar` and `unbar` change who is barred, and they work for every name
that the relay knows. A barred station has no session, windows or turn, it can't sign in, and a request
on its old connection does nothing. A bar changes no frame or credit, and costs no other station its
windows or its turn.
- That the relay knows the name of every token, and that a barred station gets `bye barred`, are tested.

To check all of this, run `stet prove --thorough` and then `stet test --thorough --scripts`. The tests
are of three kinds.
- The scenes in src/scenes/ and src/main.tests run the whole relay on a simulated network and clock. One
  plays the example above. Another draws runs of sign-ins, windows, withdrawals, drops, bars, commands,
  frames and jumps of the clock, and src/witness.tests checks the rules on what the clients were told.
- The .tests file beside a module calls it directly. src/relay.tests draws runs with queued commands too,
  and compares them with the plain model in src/queue_model.tests.
- The scripts in test/ run the built program. live.py gives it a full backlog of the largest frames,
  which takes about 130 MB, 10,000 windows that are declared and withdrawn, and a full queue of the
  largest commands. crowd.py runs an upload beside 400 busy stations, and stopping.py stops and starts
  the relay with real signals.

## The code

The code is in src/. These modules deal with the network and the clock.

| File | What it does |
|-|-|
| main.stet | It reads the options, and listens |
| lifetime.stet | It starts the relay once it has its port, and stops it at SIGTERM |
| talk.stet, access.stet | They handle a connection, and check its token |
| crowd.stet | It keeps stations in line, so that they don't hold up the link |
| timer.stet | It starts and ends turns on time, and keeps the queue moving |

They share one state, which is in relay.stet. Its parts in relay/ sign clients in, carry out their
requests and word what they're told, and relay/request_rules.stet has what's proved of every request. The
state is built from these modules, none of which ever waits.

| File | What it does |
|-|-|
| protocol.stet | It parses the clients' lines, and lists the reasons for `error` and `bye` |
| sessions.stet | It keeps who is signed in, and what each has yet to be sent |
| visibility.stet | It merges and cuts a station's windows |
| plan.stet, right.stet, uplink.stet | They make a plan, guard the right to transmit, and keep the two in step |
| radio.stet, orders.stet | They work out a command's airtime, and tell stations when to transmit |
| command_queue.stet | It keeps each queued command's state |
| downlink.stet | It merges the frames that stations hear |

The spec functions, the witness and the queue's model look like copies of the code that they check. Keep
them apart from it, or one slip would change both.
