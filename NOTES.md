# Notes

## Open questions about the spec
- **Has a host carried on "at once" if its source has no reading for it yet?** Here it hasn't, since the allowance lapses after `longest_step` whatever the reason. That matters only if readings were lost during a slow action, and the source then sends none for longer than `longest_step`: one reading a frame at under 8% speed (25 fps, 500 ms), or a source that's silent while it's stopped. The gap is then a jump. Keeping the allowance for longer would play through later skips too.

## Rules that must always hold
1. After any jump, each scope is recalled once, to its latest cue at or before the new position, or to its starting state if it has none.
2. In continuous play, every cue's recall runs exactly once, in timecode order.
3. A cue that a jump skipped doesn't run separately as play goes on.
4. A backward jump restores earlier values, just as a forward one does.
5. Nothing is ever recalled from a cue that the timecode hasn't reached.
6. The stage ends up the same at a position, whether it was played to or jumped to.
7. In steady play at up to 125% speed, every cue's recall runs exactly once and in order, however slow the actions are, and whichever readings are lost while they run, so long as the host then carries on at once.
8. A step longer than `longest_step` plus the allowance is always a jump, and its skipped cues don't run separately.
9. Text that's marked as drop-frame is never given a position at a rate that doesn't drop.

## Other rules
- Times may be negative, as in a pre-roll.
- A cue with nothing attached does nothing.
- Whether the allowance has lapsed is judged as a call begins. So what's left of it outlasts a second slow action, which adds to it.
- A call adds nothing to the allowance if a host's own Clock goes backward during it.
