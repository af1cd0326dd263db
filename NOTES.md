# Notes

## Open questions about the spec
- **Does a skipped cue run after a rewind?** The spec says that it "never runs separately afterward", and also that continuous play runs every cue. Here it runs again once the timecode has gone back before it and plays through it. Otherwise skipping a scene once would silence it for the rest of the rehearsal.
- **What tells a jump from play?** The spec doesn't say. Here any step backward is a jump, however small, and so is a step forward of more than the player's `longest_step` plus its allowance. So a source that jitters backward has to be smoothed by the host, or a cue runs twice, and a long dropout is a jump.
- **What happens at the first reading?** Here it's a jump, since nothing is known about the stage yet. So the cues at or before it are merged, even one that's exactly on it.
- **Should a jump stop a move that an action left running?** Here it doesn't, so the move can end after the jump's recall and leave its scope in the wrong state. The alternative is for the package to run each scope's moves, and stop the last one at each recall.
- **Can a show run past midnight?** Here timecode that wraps goes backward, so it's a jump to the start, and each scope with no cue by then returns to its starting state. The alternative is to count a short step across midnight as play. A host can do that by adding 24 hours to later cues and readings.

## Rules that must always hold
1. After any jump, each scope is recalled once, to its latest cue at or before the new position, or to its starting state if it has none.
2. In continuous play, every cue's recall runs exactly once, in timecode order.
3. A cue that a jump skipped doesn't run separately as play goes on.
4. A backward jump restores earlier values, just as a forward one does.
5. Nothing is ever recalled from a cue that the timecode hasn't reached.
6. The stage ends up the same at a position, whether it was played to or jumped to.
7. In steady play at up to 125% speed, every cue's recall runs exactly once and in order, however slow the actions are, and whichever readings are lost while they run, so long as the host then carries on at once.
8. A step longer than `longest_step` plus the allowance is always a jump, and its skipped cues don't run separately.
9. Text that's marked as drop-frame is never given a position at a rate that doesn't drop.

## Other rules
- Times may be negative, as in a pre-roll.
- A cue with nothing attached does nothing.
- Whether the allowance has lapsed is judged as a call begins. So what's left of it outlasts a second slow action, which adds to it.
- A call adds nothing to the allowance if a host's own Clock goes backward during it.
