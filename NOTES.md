# Notes

## Open questions about the spec
None.

## Rules that must always hold
1. After any jump, each scope is recalled once, to its latest cue at or before the new position, or to its starting state if it has none. Rules 16 and 18 outrank this.
2. In continuous play, every cue's recall runs exactly once, in timecode order. If the host's call is canceled or late, other scopes' actions may run ahead of a move that's waiting for its turn, and rule 16 may call that off. Rule 18 outranks this too.
3. A cue that a jump skipped doesn't run separately as play goes on.
4. A backward jump restores earlier values, just as a forward one does.
5. Nothing is ever recalled from a cue that the timecode hasn't reached.
6. Once the moves have ended, the stage is the same at a position, whether it was played to or jumped to, unless the host stopped one by hand.
7. In steady play at up to 125% speed, every cue's recall runs exactly once and in order, however slow the actions are, and whichever readings are lost while they run, so long as the host then carries on at once, with a fresh reading within `longest_step` of the last action's end, and the timecode has moved on by no more than `longest_step` since then. A slip isn't fresh.
8. A step forward from the position that's longer than `longest_step` plus the allowance is always a jump, and its skipped cues don't run separately.
9. Text that's marked as drop-frame is never given a position at a rate that doesn't drop.
10. A player never has two moves running for one scope, even in a canceled session, so a replaced move never acts after its replacement starts.
11. A move holds up the player only until its first wait, and while a cue, a jump or a stop by hand waits for it to end.
12. In a program that imports the package, a move of a scope with `can_stop: false` runs to its end, however long that takes, unless the whole session is canceled.
13. Its replacement doesn't start before then, and a stop by hand doesn't return, unless the host's own call is canceled or late.
14. In steady play, a single slip within the jitter tolerance never runs an action or stops a move, and the same cues run in the same order as they would without it.
15. After a reading, the position is never more than the jitter tolerance ahead of it. So with no tolerance, which is the default, every step backward is a jump.
16. No move that was asked for before a jump, or before a stop by hand of its scope or of all scopes, starts after it. That holds even if the call that jumps or stops is late.
17. One move's panic on hearing a stop never keeps another from being told to stop, or from running to its end.
18. In a program that imports the package, no move starts once the session has been canceled for 5 s.

## Other rules
- Times may be negative, as in a pre-roll.
- A cue with nothing attached does nothing.
- Whether the allowance has lapsed is judged as a call begins. So what's left of it outlasts a second slow action, which adds to it.
- A call adds nothing to the allowance if a host's own Clock goes backward during it.
- Every action of a moving scope is a move. It starts where an ordinary action would run, and runs on by itself from its first wait. A session waits for it.
- A move that's told to stop learns of it in its wait, and counts as running until it has ended.
- In play, a cue stops its scope's move, waits for it to end, and starts its own, even if the same reading then replaces that.
- A jump first tells every move that can stop to do so, in the order of the scopes. Each recall then waits only for its own scope's move, and starts afresh.
- Starting a move counts toward the allowance as running an action does, and so does waiting for one to stop. Time that it runs on after the call doesn't.
- The host can ask which scopes are moving, in the order that they were added. A move that's waiting for its turn counts as running, here and for a stop by hand.
- The host can stop one scope's move or all of them, and waits until they've ended. That recalls nothing and keeps the position. It counts toward the allowance as a call that ran an action, unless it found no move running.
- Stopping a scope that the player's show doesn't have does nothing, like any stop that finds no move.
- A reading that's behind the position by no more than the jitter tolerance is jitter, even straight after a jump. It recalls nothing, tells no move to stop and keeps the position. A reported jump and the first reading are never jitter.
- A slip is measured from the position, and not from the reading before, so slips that add up to more than the tolerance are a jump.
- Nothing runs while the readings catch up, and the step of the one that passes the position is measured from the position.
- Jitter and catching up don't use the allowance, clear it, or keep it from lapsing.
