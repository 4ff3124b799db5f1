# Reviews

Both bugs below have since been fixed, and the owner has settled each question. README.md and NOTES.md
say what holds today.

## 2027-01-07, second review, at 8259baf

One new bug, which takes about 200 stations. The code hasn't changed since the review below, so its bug
is still open.

### Bug: commands are lost while many stations declare their windows at once
**Input.** The options are the defaults, and the wait at the start is over.
1. The operator queues 200 commands of two bytes, and from then on says `send c0ffee` every 3 s.
2. 200 stations sign in to transmit, as they might after a break in the relay's network. Then each writes
   100 `window` lines in one go, for passes of 5 to 10 minutes, about 95 minutes apart.
3. The sixth of them to write is in view now, and so gets the turn. It reads all the time. It answers each
   `transmit` at once, with `sent`, or with `skipped` if the slot has already begun.

**Right answer.** Each `transmit` reaches the holder before its slot, as README.md says of a busy holder,
or else the `send` is refused. A command is `unknown` only if its station "had said nothing by five
seconds after the slot's end", and one that's skipped is booked again (rule 12).

**What it did.** The relay went on giving out slots, but told the holder of them late.

| Stations | Runs | Time to take the windows | Latest `transmit`, after its slot began |
|-|-|-|-|
| 120, 150 | 1 each | 2 s, 5 s | none was late |
| 200 | 6 | 9 to 10 s | 0.3 to 4.9 s, and late in every run |
| 300 | 2 | 19 s | 4.8 and 8.3 s |
| 500 | 1 | 63 s | 6.4 s |

- In seven of those nine larger runs, one to three `send`s got `ok` within 5 ms, and reached the holder too
  late to go on the air. The operator wasn't told.
- Queued commands became `unknown` though the holder had answered. In one run with 300 stations, 18 did,
  and nine of those had never gone on the air. They weren't booked again, and the rest of the upload went
  out without them. With 500 stations, three were lost that way.
- If a station that already held the turn was the last of 201 to write its windows, its `transmit`s were
  on time. But 5 and 10 commands, in two runs, became `unknown` though it said `sent` at each slot's end.

Nothing was late with 200 stations that waited for each `ok`, with 400 that declared 30 windows each, or
when the holder only reported frames. Nor was it when 300 or 500 wrote their windows as soon as the relay
had started, though with 300 that then waited for each `ok`, one `transmit` was 149 ms late.

### For the owner to decide
Each of these was seen, and could hurt a user. None is counted as a bug, since README.md allows it.
- **Queuing an expired or canceled command again gets `ok`, and does nothing.** `queue 1 aa +100` expired.
  `queue 1 aa +100000` then got `ok` and no notice, and wasn't sent in the pass that followed. The same
  happened after a `cancel`. A retry needs a new ID. Should the reply give the state, as `cancel`'s does?
- **The operator isn't told when a `send` is skipped.** The station said `skipped` and got `ok`, and the
  operator had only its own `ok ann …`. So the relay knew that the command was lost, and didn't say.
- **An operator that hangs up without reading its replies loses most of its upload.** It wrote its sign-in
  and 500 `queue` lines, and closed the connection. One command was queued. README.md says that it can
  "hand over a whole upload … and then go away", and doesn't say to wait for each `ok` first. One that
  closed only its sending side had all 1,000 queued.

### What else was tried, and held
All of this was on the built relay.
- Twelve random runs of 25 s, mixing windows, withdrawals, drops, bars, frames and the queue, with an
  operator who kept dropping and resuming. About 11,700 slots kept to their grants and gaps. No command was
  booked again without a skip, and about 16,000 reports came once each, with the right totals.
- Strangers who filled every connection slot, silently or with one byte. The holder and the operator kept
  their sessions, and another station could still sign in.
- The relay frozen for 7 s in an upload, with `--station-timeout 2s`. No station that had kept pinging was
  dropped, and the queue went on.
- `--station-timeout 90s`, which dropped a station at 90 s, even partway through a line. An operator who
  paused that long in a line was kept.
- Half-closed connections whose last line was cut short, which wasn't carried out. A bad serial didn't
  disturb the operator who was signed in.
- Tokens that look like a path or a URL, or have colons, accents or 1,900 bytes, and a station named
  `operator`. 18,000 sign-ins in a row left the relay at 3 MB.

## 2027-01-07, at c30483a

One bug, with a narrow trigger.

### Bug: two stations can be on the air at once if the relay is restarted while it's still stopping
**Input.** Run with `--gap 500ms --horizon 4s`. Times are in milliseconds from the start.
1. Ann says `window +0 +100000`, and the operator queues five commands of 512 bytes. Her turn starts at
   4500, and her first slot is 4750 to 8464.
2. At 6800 Ann sends `frame 7 ab` with no newline, as when her network stalls partway through a line.
3. At 6850 the relay gets SIGTERM. At 6900 it's started again, with the same port and options.
4. Bob signs in to the new relay and says `window +0 +100000`. At his `grant`, the operator says `send cd`.

**Right answer.** Bob's slot starts at least a gap after Ann's last one ends. SPEC.md allows one
transmitter at a time, and rule 9 in NOTES.md says that this holds across a kill and a restart.

**What it did.** The new relay started and listened. At 8180 the old one gave Ann `transmit 8464 12178`,
and the new one then gave Bob `transmit 11657 11964`, inside her slot. Nobody was warned.

With the default options, the same half line from Ann, and `send`s that reached the old relay 1.5 s after
SIGTERM, the two stations' slots were 798 ms apart, where the gap is 2 s. The gap held after SIGKILL, and
when the old relay had exited before the new one started. A holder that wasn't partway through a line got
no `transmit` after SIGTERM.

### For the owner to decide
Each of these was seen, and could hurt a user. None is counted as a bug, since README.md or NOTES.md
allows it.
- **A relay that's stopping still says `ok` to what it then loses.** SIGTERM came as a station began a
  burst of 50,000 frames. All got `ok`, but the operator, who was connected, got 4,056 and then
  `bye shutdown`. And while a stranger was partway through a line, three `send`s that came 1.5 s after
  SIGTERM got `ok ann …`, but Ann got only `bye shutdown`. Should it refuse work once it's stopping?
- **A slot can be left in withdrawn time** (the open question in NOTES.md). Ann had slots from 12.5 s to
  20.0 s, and withdrew 14.3 s to 21.3 s. She got `release` in the middle of the first. The operator, who
  had `ok` for both `send`s, got only the new `link` and plan. Skipping doesn't free the time either: in
  another run Ann withdrew the present and skipped her only slot, and Bob still waited 5.9 s.
- **A holder that hangs uses up the queue.** In the 30 s before it was dropped, 24 of 40 queued commands
  of 150 bytes were booked to it. They became `unknown`, and so are never booked again.
- **Repeating an upload of over 1,000 commands sends all of it again.** 1,001 commands were queued and
  sent, and then queued again with the same IDs and bytes. All 1,001 went out twice, since each repeat
  makes the relay forget the next ID.
- **An operator who signs in again without RUN and SERIAL isn't told what it lost.** Two frames that had
  been written to its dead connection didn't come, and nor did `missed`. Resuming did bring them.
- **A skipped command goes out after later ones.** Commands 1 and 2 were booked, 1 was skipped, and the
  order on the air was 2, 1.

The owner has already settled these, and they behave as README.md says: a turn of 0.1 s, a frame that's
repeated exactly, and a clock that jumps a day ahead, which put two stations on the air at once.

### What else was tried, and held
All of this was on the built relay. Only the jump of the clock was on the simulated one.
- 6,000 random windows, withdrawals, clears and sign-ins by four stations. Each plan that the operator
  was sent kept to the windows, covered them, and had as few turns as a full search found.
- Exact ties. A `withdraw` that touches no window can pass a planned turn to a station with the very same
  window. The plan is as good, and the operator is sent it.
- Lines that are blank, cut short, not ASCII, or of 2,048 and 2,049 bytes; the largest numbers and times;
  odd options; two tokens for one name; 300 wrong tokens before a right one; and bad serials.
- A holder that goes silent partway through a line while it's given commands, a second relay on a port
  that's in use, and SIGKILL with a full horizon of slots.
- 40,000 queued commands, which went out once each and in order, and 600,000 reports of the largest
  frames, in a steady 100 MB. With 20,000 windows, turns started within 2 ms of their time.
- An operator reading a backlog at 10 KB/s. Each `send` was carried out within 2 s, though its `ok` came
  about 29 s later, behind the frames.
