# Notes

## Open questions about the spec
None.

## Rules that must always hold
A command is one from `send` or one from the queue, unless a rule says which.

1. Only one station has the right to transmit at any moment, and there's a quiet gap at each handover,
   even when a station drops out.
2. A command is given a slot only if all of it then fits in the station's remaining window and within
   the horizon, and never on top of another command.
3. Two stations' slots are always a gap apart, even across a kill and a restart with the same options
   and a true clock. That holds even if the old relay is still stopping, since from SIGTERM on it gives
   no slot, starts no turn and carries out no request.
4. When the holder drops, clears or is barred, the transmitter is free within one horizon plus one gap.
5. A turn includes only time that its station has offered to transmit in. Time to come that it has
   withdrawn is in no turn of its own, unless it offers that time again.
6. The plan wastes no usable time, and no other plan could do that with fewer handovers. Every new turn
   counts as a handover, even after a spell with nobody in view, and even if it goes to the station that
   had the last one.
7. A withdrawal takes nothing from the station's windows outside the period, and nothing from any other
   station's.
8. A frame that got `ok` reaches the operator once, however many stations heard it, and each of them is
   credited for it once. That holds even when the relay stops, if the operator is connected and keeping up.
9. Only the operator can send, queue or cancel a command, or bar or unbar a station.
10. Nobody can act in a station's name without its token, and a barred station can do nothing.
11. A queued command is booked again only if its station said `skipped`, and is never booked after the
    operator cancels it.
12. No queued command vanishes or stalls. It's remembered until it's finished, and booked as soon as the
    queue's rules allow.
13. Other stations' windows never make a holder that keeps up miss a slot or lose its word on one.

## Other rules that a user would notice
The owner has settled these:
- Two frames with one number but different bytes both reach the operator.
- `stations` lists a barred station that has never signed in, with 0 frames, until it's unbarred.
- After the clock is set back, the horizon and the queue go by what it now says, but slots wait until it
  has caught up. So a `send` may get `queue_full` with nothing booked, nothing is booked from the queue
  until the clock is within a second of catching up, and a command doesn't expire until it shows its UNTIL.
- A command that's skipped at or after its UNTIL gives two notices, `waiting` and then `expired`.

These are the program's own choices:
- A `send` is never given out a second time, even if its station drops before its slot.
- The queue does whatever is due before each request. So a `send` or a `cancel` that arrives just as a
  command is due to be booked comes after that booking.
- A command that can't end by its UNTIL, or is too long for every turn, holds up those behind it until
  it expires or is canceled.
- Canceling a booked command sends no notice, since its state hasn't changed. It can still end as `sent`
  or `unknown`.
- A station's `sent` or `skipped` counts even before the slot starts, or if it has signed in to listen.
- A holder that's barred gets `release` before `bye barred`. A station that has already been told
  `bye` for another reason isn't told again.
- `bar` and `unbar` take a station's exact name, capitals included. The operator isn't a station.
- If the relay is late for a turn, as after a jump of its clock, it plans afresh from that moment. The
  operator is sent the plan again unless the turn still has the same station and end.
- Until a clock that was set back has caught up, a window or a withdrawal is refused if it ends by the
  latest time that the clock has shown. A holder that withdraws that time is released at once.
- A frame is accepted from any station at any time, whatever its windows say.
- Frames and credits count alike toward the 100,000 reports that the relay keeps. Only they wait for an
  operator who is away, and other notices are dropped.
- RUN is the time at which the relay got its port. An operator who resumes with the RUN from before a
  restart gets this run's reports from the start.
- Stations wait in one line, a request at a time, for `window`, `withdraw`, `clear`, `plan` and
  `stations`, and to sign in again or be signed out. A station with a booked command goes ahead, as the
  holder does. `+N` counts from the end of the wait.
- From SIGTERM on, a sign-in with a good token gets `bye shutdown`. Nobody is told of the turns or
  sessions that the stop ends, so there's no `release`, `quiet` or `left`.
- A client with over 256 KB of unsent replies and notices is disconnected. So is an operator who
  leaves its output blocked for a minute, and a station that does so for its timeout.
