# Notes

## Open questions about the spec
- **What is "usable time", given that handovers are quiet?** Taken as every moment in a transmitting
  station's window, apart from the one quiet gap after each turn. So a station gets even a very short
  turn if, without it, the link would be silent for longer than a gap while that station could send.
  That can cost both a handover and time on the air. With Ann in view from 0 to 100 s, Bob until 102.1
  and Cy from 102.5, Bob gets 0.1 s, which is too short for any command, and Cy waits until 104.1. The
  alternative is to plan for the most time on the air, and only then for the fewest handovers.
- **What counts as a handover?** Taken as every new turn, even after a spell with nobody in view, and
  even if it goes to the station that had the last one. So the fewest handovers are the fewest turns.
- **What happens to a command that doesn't fit?** It's refused, and not kept for the next station,
  since a command that goes out later than the operator expects could do harm.
- **Are two frames with one number but different bytes the same frame?** Taken as no, and both reach
  the operator. The relay can't tell which is damaged, and a bad copy mustn't hide a good one.
- **Does the satellite ever use a number again?** Taken as no. If its counter wraps or restarts, a new
  frame with the number and bytes of a remembered one is taken for a copy, and isn't delivered. The
  alternative is to forget a frame after some time, and so deliver a very late copy twice.
- **Is a station with a token trusted?** Taken as yes. So one that's faulty or hostile can hold the
  right for years with one window, or fill the backlog while the operator is away, so that the others'
  frames are refused. With thousands of requests, it can get an operator on a slow link disconnected
  as `too_slow`. The only remedy is a restart without its token. The alternatives are a longest window
  and quotas for each station, or a request with which the operator removes one.
- **Can the relay's clock be trusted?** Taken as yes. If it's wrongly put a day ahead and then set
  right, there's no link for that day unless the relay is restarted. The alternative is to follow the
  clock back, and wait only for the slots that were given out.

## Rules that must always hold
1. Only one station has the right to transmit at any moment, and there's a quiet gap at each
   handover, even when a station drops out.
2. My command is sent only if all of it fits in the station's remaining window, and never on top of
   another command.
3. The plan gives a station only time that it offered to transmit in, and wastes no usable time.
4. No other plan could do that with fewer handovers.
5. A frame that the relay accepted reaches me once, however many stations heard it.
6. Each station that heard a frame is credited for it once.
7. Only the operator can send a command, and nobody can act in a station's name without its token.
8. When the holder drops, clears or is barred, the transmitter is free within one horizon plus one gap.
9. Two stations' slots are always a gap apart, even across a kill and a restart with the same options
   and a true clock.
10. A barred station can do nothing, and only I can bar or unbar one.

## Other rules that a user would notice
- A station keeps its turn to the end of its window, even if a better one turns up.
- Of stations that would last equally long, the one whose window opened first gets the turn.
- A station's windows that overlap or touch count as one. A window may be of any length.
- A station's windows end with its connection, so it has to declare them again when it dials back in.
- When the holder drops, clears or is barred, the gap starts only after the last slot that it was
  given, since it may still be transmitting. Those commands aren't sent again.
- A holder that's barred gets `release` before `bye barred`. A station that has already been told
  `bye` for another reason isn't told again.
- `bar` and `unbar` take a station's exact name, capitals included. The operator isn't a station.
- A station that has never signed in is in `stations` only while it's barred.
- If the relay is late for a turn, as after a jump of its clock, it plans afresh from that moment. The
  operator is sent the plan again unless the turn still has the same station and end.
- If the relay's clock is set back, turns wait until it has caught up, and a window that ends before
  then is refused. Slots wait too, but the horizon is counted from what the clock says, so a command
  may get `queue_full` with nothing booked. A restart ends that wait.
- A frame is accepted from any station at any time, whatever its windows say.
- The relay keeps the latest 100,000 reports, counting frames and credits alike. A copy of a frame
  whose first report is older than that is taken for a new frame.
- An operator who resumes with the RUN from before a restart gets this run's reports from the start.
- Only frames and credits wait for an operator who is away. Other notices are dropped.
- A client with over 256 KB of unsent replies and notices is disconnected. So is an operator who
  leaves its output blocked for a minute, and a station that does so for its timeout.
