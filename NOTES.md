# Notes

## Open questions about the spec
- **What is "usable time", given that handovers are quiet?** Taken as every moment in a transmitting
  station's window, apart from the one quiet gap after each turn. So a station gets even a very short
  turn if, without it, the link would be silent for longer than a gap while that station could send.
- **What counts as a handover?** Taken as every new turn, even after a spell with nobody in view, and
  even if it goes to the station that had the last one. So the fewest handovers are the fewest turns.
- **What happens to a command that doesn't fit?** It's refused, and not kept for the next station,
  since a command that goes out later than the operator expects could do harm.
- **Are two frames with one number but different bytes the same frame?** Taken as no, and both reach
  the operator. The relay can't tell which is damaged, and a bad copy mustn't hide a good one.
- **Does anything have to survive a restart?** Taken as no.

## Rules that must always hold
1. Only one station has the right to transmit at any moment, and there's a quiet gap at each
   handover, even when a station drops out.
2. My command is sent only if all of it fits in the station's remaining window, and never on top of
   another command.
3. The plan gives a station only time that it offered to transmit in, and wastes no usable time.
4. No other plan could do that with fewer handovers.
5. A frame that the relay accepted reaches me once, however many stations heard it.
6. Each station that heard a frame is credited for it once.
7. Only the operator can send a command, and nobody can act in a station's name without its token.
