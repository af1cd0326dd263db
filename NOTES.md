# Notes

## Open questions about the spec
None.

## Rules that must always hold
1. After any jump, forward or back, each scope is recalled once, to its latest cue at or before the new position, or to its starting state if it has none. Rules 12 and 14 outrank this.
2. In continuous play, every cue's recall runs exactly once, in timecode order. Steady play at up to 125% speed is continuous, however slow the actions are and whichever readings are lost while they run, so long as a fresh reading then comes in time, as README.md's limits say. A slip isn't fresh. If the host's call is canceled or late, other scopes' actions may run ahead of a move that's waiting for its turn. Rules 12 and 14 outrank this too.
3. A step forward from the position that's longer than `longest_step` plus the allowance is always a jump, and a cue that any jump skipped doesn't run separately as play goes on.
4. Nothing is ever recalled from a cue that the timecode hasn't reached.
5. Once the moves have ended, the stage is the same at a position, whether it was played to or jumped to, unless the host stopped one by hand.
6. In steady play, a single slip within the jitter tolerance never runs an action or stops a move, and the same cues run in the same order as they would without it.
7. After a reading, the position is never more than the jitter tolerance ahead of it. So with no tolerance, which is the default, every step backward is a jump.
8. Text that's marked as drop-frame is never given a position at a rate that doesn't drop.
9. A player never has two moves running for one scope, even in a canceled session, so a replaced move never acts after its replacement starts.
10. A move holds up the player only until its first wait, and while a cue, a jump or a stop by hand waits for it to end.
11. In a program that imports the package, a move of a scope with `can_stop: false` runs to its end, however long that takes, unless the whole session is canceled. Its replacement doesn't start before then. Nor does a stop by hand return, unless the host's own call is canceled or late.
12. No move that was asked for before a jump, or before a stop by hand of its scope or of all scopes, starts after it. That holds even if the call that jumps or stops is late.
13. One move's panic on hearing a stop never keeps another from being told to stop, or from running to its end.
14. In a program that imports the package, no move starts once the session has been canceled for 5 s.

## Other rules
- Times may be negative, as in a pre-roll.
- A cue with nothing attached does nothing.
- Whether the allowance has lapsed is judged as a call begins. So what's left of it outlasts a second slow action, which adds to it.
- A call adds nothing to the allowance if a host's own Clock goes backward during it.
- A move that's waiting for its turn counts as running, for `moving_scopes` and for a stop by hand.
- Stopping a scope that the player's show doesn't have does nothing.
- If timecode text is wrong in several ways, `parse` fails with the first of `:malformed`, `:drop_frame_at_wrong_rate` and `:no_such_frame`.
