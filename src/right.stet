// The right to transmit, which one station holds at a time, and the commands that are sent with it.
import ./plan { Turn }
import ./protocol { Refusal, Time }
import ./sessions { SessionId }

// The period in which a station transmits one command.
pub data Slot { session: SessionId, start: Time, end: Time }

pub type Right {
  pub readonly gap: Size,
  pub readonly horizon: Size,  // how far ahead a command may be booked
  pub readonly now: Time,
  pub readonly holder: Turn? = none,
  pub readonly free_at: Time,     // the earliest time at which the next turn may start
  pub readonly busy_until: Time,  // when the last command that was booked is over
  started: ProofOnly<Time>,
  past_turns: ProofOnly<List<Turn>> = proof_only([]),
  pub readonly slots: ProofOnly<List<Slot>> = proof_only([]),  // every one that was ever booked
}
  claim if @holder is some(turn) {
    turn.start <= @now < turn.end and @free_at == max(turn.end, @busy_until) + @gap
  }

  claim @busy_until + @gap <= @free_at
  claim @busy_until <= @now + @horizon

  // However a turn ended, the transmitter is free within a horizon and a gap.
  claim if @holder is none { @free_at <= @now + @horizon + @gap }

  // Nobody transmits until a gap after the last slot that an earlier run could have given out.
  claim @started + @horizon + @gap <= if @holder is some(turn) { turn.start } else { @free_at }
  claim every slot in @slots { @started + @horizon + @gap <= slot.start }
  claim every method { @started == old @started }

  // No two turns, past or present, overlap or are closer together than the gap.
  claim every i in 0..@past_turns.size {
    every j in i + 1..@past_turns.size { @past_turns[i].end + @gap <= @past_turns[j].start }
  }
  claim every past in @past_turns {
    past.end + @gap <= if @holder is some(turn) { turn.start } else { @free_at }
  }

  // No two commands overlap, and there's a gap between those of different stations, even if the
  // first station dropped out after its command was booked.
  claim every i in 0..@slots.size {
    every j in i + 1..@slots.size {
      is_clear_of(@slots[i], @slots[j].session, @slots[j].start, @gap)
    }
  }
  claim every slot in @slots { slot.end <= @busy_until }
  claim if @holder is some(turn) {
    every slot in @slots {
      slot.session == turn.session or slot.end + @gap <= turn.start
    }
  }

  // A turn that's over is on record, for all the time that it was held.
  claim every method {
    if old @holder is some(turn) and not is_same_turn(@holder, turn) {
      any past in @past_turns { is_same_turn(past, turn) and past.end >= min(turn.end, @now) }
    }
  }
  claim every method {
    only_grew(old @past_turns, @past_turns) and only_grew(old @slots, @slots)
  }
  claim every method {
    @gap == old @gap and @horizon == old @horizon and @now >= old @now
  }

  // Nothing holds up the next turn but the gap after the last, or a command but those before it.
  claim every method {
    if @holder is none {
      @free_at
        == if old @holder is some(turn) {
          max(min(turn.end, @now), @busy_until) + @gap
        } else {
          old @free_at
        }
    }
  }
  claim every method except [book] { @busy_until == old @busy_until }

spec fn is_clear_of(earlier: Slot, session: Int, start: Int, gap: Int) -> Bool {
  earlier.end + (if earlier.session == session { 0 } else { gap }) <= start
}

spec fn only_grew<T: Exact>(before: [T], after: [T]) -> Bool {
  before.size <= after.size and identical(after[..before.size], before)
}

// A turn is still the same one after its end has moved.
pub fn is_same_turn(one: Turn?, other: Turn) -> Bool {
  one is some(turn) and turn.session == other.session and turn.start == other.start
}

// The first gap comes after a horizon, since a station may still have slots from before a restart.
pub fn Right.new(now: Time, gap: Size, horizon: Size) -> Right {
  claim result.gap == gap and result.horizon == horizon and result.started == now
  claim result.free_at == now + horizon + gap and result.busy_until == now

  Right {
    gap,
    horizon,
    now,
    free_at: now + horizon + gap,
    busy_until: now,
    started: proof_only(now),
  }
}

// If the clock is set back, time stands still here until it has caught up.
pub fn Right.advance(edit self, now: Time) {
  @now = max(@now, now)
  if @holder is some(turn) and turn.end <= @now {
    @past_turns = proof_only(@past_turns + [turn])
    @holder = none
  }
}

pub fn Right.grant(edit self, session: SessionId, end: Time) {
  proved require @holder is none and @free_at <= @now < end

  @holder = Turn { session, start: @now, end }
  @free_at = end + @gap
}

// A turn may now end before the slots that its station was given. It may still send those, so the
// gap starts after them.
pub fn Right.move_end(edit self, end: Time) {
  proved require @holder is not none and @now < end

  turn = @holder else panic("there is a holder")
  @holder = Turn { ..turn, end }
  @free_at = max(end, @busy_until) + @gap
}

// Ends the current turn early. A station that has been cut off may still send the commands that it
// was given, so the gap starts after those.
pub fn Right.revoke(edit self) {
  claim @holder is none
  claim if old @holder is not none { @free_at == max(@now, @busy_until) + @gap }

  turn = @holder else return
  end = max(@now, @busy_until)
  @past_turns = proof_only(@past_turns + [Turn { ..turn, end }])
  @holder = none
  @free_at = end + @gap
}

pub fn Right.next_start(self, lead: Size) -> Time { max(@now + lead, @busy_until) }

// Books the holder's earliest free slot that's at least `lead` from now. It has to end in the turn,
// and within a horizon of `asked_at`, which is before `@now` if the clock has been set back.
pub fn Right.book(edit self, asked_at: Time, lead: Size, airtime: Size) -> Slot fails Refusal {
  proved require asked_at <= @now
  spec earliest_end = max(old @now + lead, old @busy_until) + airtime
  claim succeeds == (@holder is some(turn) and earliest_end <= min(turn.end, asked_at + @horizon))
  claim if succeeds {
    result.end - result.start == airtime
      and result.start == max(@now + lead, old @busy_until)
      and @busy_until == result.end
      and @slots == old @slots + [result]
      and @holder is some(turn)
      and result.session == turn.session
      and turn.start <= result.start
      and result.end <= turn.end
  } else {
    identical(self, old self)
  }

  turn = @holder else fail Refusal.no_link
  start = @next_start(lead)
  slot = Slot { session: turn.session, start, end: start + airtime }
  if slot.end > turn.end { fail Refusal.no_time }
  if slot.end > asked_at + @horizon { fail Refusal.queue_full }
  @busy_until = slot.end
  @slots = proof_only(@slots + [slot])
  slot
}

// Whenever a run was killed, each of its slots is a gap before each slot of any later run, so long
// as the options are the same and the clock hasn't gone back.
pub proof fn is_safe_to_restart(killed: Right, restarted: Right) {
  require killed.gap == restarted.gap, killed.horizon == restarted.horizon
  require killed.now <= restarted.started
  claim every earlier in killed.slots {
    every later in restarted.slots { earlier.end + killed.gap <= later.start }
  }
}
