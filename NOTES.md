# Notes

## Open questions about the spec
None.

## Rules that must always hold
1. Only one station has the right to transmit at any moment, and there's a quiet gap at each
   handover, even when a station drops out.
2. My command is sent only if all of it fits in the station's remaining window, and never on top of
   another command.
3. The plan gives a station only time that it offered to transmit in, and wastes no usable time.
4. No other plan could do that with fewer handovers.
5. A frame that the relay accepted reaches me once, however many stations heard it.
6. Each station that heard a frame is credited for it once.
7. Only the operator can send, queue or cancel a command, and nobody can act in a station's name
   without its token.
8. When the holder drops, clears or is barred, the transmitter is free within one horizon plus one gap.
9. Two stations' slots are always a gap apart, even across a kill and a restart with the same options
   and a true clock. That holds even if the old relay is still stopping, since from SIGTERM on it gives
   no slot, starts no turn and carries out no request.
10. A barred station can do nothing, and only I can bar or unbar one.
11. A queued command is booked again only if its station said `skipped`, and is never booked after I
    cancel it.
12. No queued command vanishes or stalls. It's remembered until it's finished, and booked as soon as
    the queue's rules allow.
13. Every rule about slots, gaps, the horizon and restarts holds for queued commands too.
14. Once a station has withdrawn time that is still to come, no turn of its own includes that time,
    unless it offers it again.
15. A withdrawal takes nothing from the station's windows outside the period, and nothing from any other
    station's.
16. If I'm connected and keeping up, every frame that got `ok` reaches me, even when the relay stops.
17. Other stations' windows never make a holder that keeps up miss a slot or lose its word on one.

## Other rules that a user would notice
The owner has settled these:
- Usable time is every moment in a transmitting station's window, apart from the wait at the start and
  the one quiet gap after each turn. A very short turn is acceptable.
- Every new turn is a handover, even after a spell with nobody in view, and even if it goes to the
  station that had the last one. So the fewest handovers are the fewest turns.
- A `send` that doesn't fit is refused, and not kept for the next station.
- A frame is known by its number and bytes together. Two with one number but different bytes both
  reach the operator, and a remembered frame that the satellite repeats exactly is a copy.
- A holder may withdraw the time of slots that it was already given, and they aren't taken back. Rule 2
  is about the moment when a slot is given.
- An operator who signs in again without RUN and SERIAL isn't told what was lost with its connection.
- The relay's clock is trusted.
- A station is trusted until the operator bars it. There are no quotas, and no longest window.
- Nothing is saved across a restart.
- `stations` lists a barred station that has never signed in, with 0 frames, until it's unbarred.
- After the clock is set back, the horizon counts from what the clock now says. Slots still wait until
  it has caught up, so a `send` may get `queue_full` with nothing booked.
- The queue goes by what the clock now says, too. So nothing is booked until the clock is within a
  second of catching up, and a command doesn't expire until the clock shows its UNTIL.
- A command that's skipped at or after its UNTIL gives two notices, `waiting` and then `expired`.

These are the program's own choices:
- A station keeps its turn to the end of its window, even if a better one turns up.
- Of stations that would last equally long, the one whose window opened first gets the turn. If their
  windows are the very same, it goes to the one whose present session signed in first.
- A station's windows that overlap or touch count as one.
- A station's windows end with its connection, so it has to declare them again when it dials back in.
- When the holder drops, clears, withdraws time or is barred, the gap starts only after the last slot
  that it was given, since it may still be transmitting. Those commands aren't sent again, unless they
  were queued and it says `skipped`.
- The queue does whatever is due before each request. So a `send` or a `cancel` that arrives just as a
  command is due to be booked comes after that booking.
- A command that can't end by its UNTIL, or is too long for every turn, holds up those behind it until
  it expires or is canceled.
- Canceling a booked command sends no notice, since its state hasn't changed. It can still end as `sent`
  or `unknown`.
- A station's `sent` or `skipped` counts even before the slot starts, or if it has signed in to listen.
- A holder that's barred gets `release` before `bye barred`. A station that has already been told
  `bye` for another reason isn't told again.
- `bar` and `unbar` take a station's exact name, capitals included. The operator isn't a station.
- If the relay is late for a turn, as after a jump of its clock, it plans afresh from that moment. The
  operator is sent the plan again unless the turn still has the same station and end.
- If the relay's clock is set back, turns wait until it has caught up, and a window or a withdrawal
  that ends before then is refused. A holder that withdraws the latest time that the clock has shown
  is released at once. A restart ends that wait.
- A frame is accepted from any station at any time, whatever its windows say.
- The relay keeps the latest 100,000 reports, counting frames and credits alike. A copy of a frame
  whose first report is older than that is taken for a new frame.
- An operator who resumes with the RUN from before a restart gets this run's reports from the start.
- Stations wait in one line, a request at a time, for `window`, `withdraw`, `clear`, `plan` and
  `stations`, and to sign in again or be signed out. The operator, the holder and a station with a booked
  command don't wait. The wait doesn't count as silence, and `+N` counts from the end of it.
- The wait at the start, and RUN, count from the moment when the relay has its port.
- From SIGTERM on, a sign-in with a good token gets `bye shutdown`. Nobody is told of the turns or
  sessions that the stop ends, so there's no `release`, `quiet` or `left`.
- Only frames and credits wait for an operator who is away. Other notices are dropped.
- A client with over 256 KB of unsent replies and notices is disconnected. So is an operator who
  leaves its output blocked for a minute, and a station that does so for its timeout.
