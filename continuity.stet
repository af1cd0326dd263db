// Tells continuous play and jitter from a jump, and keeps the allowance for slow actions.

pub type Step = Duration where it >= 0s

// The timecode runs on while actions keep the host waiting. If that gap were a jump, a slow action
// would lose the cues after it, and a slow merged recall would set off another without end. So a
// step may be longer by `amount`. `since` is when the last call that ran an action ended.
internal data Allowance { amount: Step, since: MonotonicTime }

internal fn Allowance.new() -> Allowance {
  Allowance { amount: 0s, since: MonotonicTime.distant_past() }
}

// What there is of the allowance for a call that begins at `now`. It lapses if the host was idle,
// or an operator's later skip could be taken for the gap.
internal fn Allowance.at(self, now: MonotonicTime, longest_step: Step) -> Step {
  claim result == if now <= @since + longest_step { @amount } else { 0s }

  if now - @since > longest_step { 0s } else { @amount }
}

// The allowance as a call that begins at `now` finds it.
internal fn Allowance.as_of(self, now: MonotonicTime, longest_step: Step) -> Allowance {
  Allowance { amount: @at(now, longest_step), since: @since }
}

// A step of play uses up its own length.
internal fn Allowance.after_play(self, step: Duration) -> Allowance {
  Allowance { amount: max(@amount - step, 0s), since: @since }
}

// A jump clears it.
internal fn Allowance.after_jump(self) -> Allowance { Allowance { amount: 0s, since: @since } }

// A call that ran an action, or stopped a move by hand, adds to it and keeps it alive.
internal fn Allowance.after_acting(
  self,
  started: MonotonicTime,
  ended: MonotonicTime,
) -> Allowance {
  Allowance { amount: @amount + allowance_for(ended - started), since: ended }
}

// What a call that ran an action adds to the allowance. The extra quarter is for fast play.
internal fn allowance_for(time_taken: Duration) -> Step {
  // A Duration stops at 2^60 microseconds.
  claim if time_taken >= 0s { result.micros() == min(time_taken.micros() * 5 / 4, 1 << 60) }

  // A host may provide its own Clock. If that goes back, it mustn't make jumps of short steps.
  if time_taken < 0s { return 0s }
  time_taken + time_taken / 4
}

// Whether the timecode got from one reading to the next by playing.
internal fn is_continuous(step: Duration, longest_step: Step, allowance: Step) -> Bool {
  claim if step < 0s { not result }
  claim if step >= 0s {
    result == (step.micros() <= longest_step.micros() + allowance.micros())
  }

  0s <= step <= longest_step + allowance
}

// Whether a reading has only slipped behind the player's position. If this were measured from the
// reading before, a rewind that's made a frame at a time would never be a jump.
internal fn is_jitter(reading: Duration, position: Duration, tolerance: Step) -> Bool {
  claim result == (0 < position.micros() - reading.micros() <= tolerance.micros())

  position - tolerance <= reading < position
}
