# Notes

## Open questions about the spec
- **Does a skipped cue run after a rewind?** The spec says that it "never runs separately afterward", and also that continuous play runs every cue. Here it runs again once the timecode has gone back before it and plays through it. Otherwise skipping a scene once would silence it for the rest of the rehearsal.
- **What tells a jump from play?** The spec doesn't say. Here any step backward is a jump, however small, and so is a step forward of more than the player's `longest_step`. So a source that jitters backward has to be smoothed by the host, and a long dropout is a jump. The exception is a step that matches how long the player's last call took, which is play. An operator's skip of just that length, at just that moment, can't be told from it. If playback stops partway through a slow action, the shorter step looks like a skip, so the cues in it are merged.
- **What happens at the first reading?** Here it's a jump, since nothing is known about the stage yet. So the cues at or before it are merged, even one that's exactly on it.

## Rules that must always hold
1. After any jump, each scope is recalled once, to its latest cue at or before the new position, or to its starting state if it has none.
2. In continuous play, every cue's recall runs exactly once, in timecode order.
3. A cue that a jump skipped doesn't run separately as play goes on.
4. A backward jump restores earlier values, just as a forward one does.
5. Nothing is ever recalled from a cue that the timecode hasn't reached.
6. The stage ends up the same at a position, whether it was played to or jumped to.

## Other rules
- Only the very next reading gets the allowance for slow actions. So a host that passes on some of its queued readings, and then skips to the newest, makes a jump.
- Times may be negative, as in a pre-roll.
- A cue with nothing attached does nothing.
- Timecode that wraps at midnight goes backward, so that is a jump to the start.
