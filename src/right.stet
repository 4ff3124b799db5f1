// The right to transmit, which one station holds at a time.
import ./plan { StationId, Time, Turn }

pub type Right {
  pub readonly gap: Size,
  pub readonly now: Time,
  pub readonly holder: Turn? = none,
  pub readonly free_at: Time,  // the earliest time at which the next turn may start
  past_turns: ProofOnly<List<Turn>> = proof_only([]),
}
  claim if @holder is some(turn) {
    turn.start <= @now < turn.end and @free_at == turn.end + @gap
  }

  // No two turns, past or present, overlap or are closer together than the gap.
  claim every i in 0..@past_turns.size {
    every j in i + 1..@past_turns.size { @past_turns[i].end + @gap <= @past_turns[j].start }
  }
  claim every past in @past_turns {
    past.end + @gap <= if @holder is some(turn) { turn.start } else { @free_at }
  }

  // A turn that's over is on record, for all the time that it was held.
  claim every method {
    if old @holder is some(turn) and not is_same_turn(@holder, turn) {
      any past in @past_turns { is_same_turn(past, turn) and past.end >= min(turn.end, @now) }
    }
  }
  claim every method { only_grew(old @past_turns, @past_turns) }
  claim every method { @gap == old @gap and @now >= old @now }

spec fn only_grew(before: [Turn], after: [Turn]) -> Bool {
  before.size <= after.size and after[..before.size] == before
}

// A turn is still the same one after its end has moved.
pub fn is_same_turn(one: Turn?, other: Turn) -> Bool {
  one is some(turn) and turn.station == other.station and turn.start == other.start
}

// This starts with a gap, since a station may have been transmitting until the relay restarted.
pub fn Right.new(now: Time, gap: Size) -> Right { Right { gap, now, free_at: now + gap } }

// If the clock is set back, time stands still here until it has caught up.
pub fn Right.advance(edit self, now: Time) {
  @now = max(@now, now)
  if @holder is some(turn) and turn.end <= @now {
    @past_turns = proof_only(@past_turns + [turn])
    @holder = none
  }
}

pub fn Right.grant(edit self, station: StationId, end: Time) {
  proved require @holder is none and @free_at <= @now < end

  @holder = Turn { station, start: @now, end }
  @free_at = end + @gap
}

pub fn Right.extend(edit self, end: Time) {
  proved require @holder is some(held) and held.end <= end

  turn = @holder else panic("there is a holder")
  @holder = Turn { ..turn, end }
  @free_at = end + @gap
}

// Ends the current turn early.
pub fn Right.revoke(edit self) {
  turn = @holder else return
  @past_turns = proof_only(@past_turns + [Turn { ..turn, end: @now }])
  @holder = none
  @free_at = @now + @gap
}
