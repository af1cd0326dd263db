// Tells continuous play from a jump.

pub type Step = Duration where it >= 0s

// When the player's last call began and ended. Its host couldn't give it readings in between.
internal data Busy { started: MonotonicTime, ended: MonotonicTime }

// Whether the timecode got from one reading to the next by playing.
internal fn is_continuous(
  step: Duration,
  longest_step: Step,
  busy: Busy?,
  now: MonotonicTime,
) -> Bool {
  claim if step < 0s { not result }
  claim if 0s <= step <= longest_step { result }

  // A skip is never played through, unless it's no longer than the last call took, plus one step.
  claim if result and step > longest_step {
    busy is some(last) and step - longest_step <= last.ended - last.started
  }

  // A longer step is play just when it's within one step of the wait, and comes within one step of
  // the wait's end.
  claim if step > longest_step {
    result
      == (busy is some(last)
        and last.ended - last.started - longest_step
          <= step
          <= last.ended - last.started + longest_step
        and now <= last.ended + longest_step)
  }

  if step < 0s { return false }
  if step <= longest_step { return true }

  // The timecode runs on while actions wait. If that gap were a jump, a slow action would lose the
  // cues after it, and a slow merged recall would set off another without end. But the gap has to
  // match the wait, and be seen promptly, or an operator's skip could be taken for it.
  last = busy else return false
  (step - (last.ended - last.started)).abs() <= longest_step and now - last.ended <= longest_step
}
