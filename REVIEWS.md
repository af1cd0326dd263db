# Reviews

## 2027-01-07, at cb5ab33

Everything was tried from a program that imports the package, in tests and in builds with a real
clock.

**Tried, with nothing wrong beyond what's below:** README.md's three examples; a dozen ways to write
a move's braking, with a host that's on time, late or shielded; a stop that comes just as the old
move ends, and two players at once, in many orders of tasks; moves that begin with file work or a
yield; a host that waits on its input, fails, or gets SIGTERM; the edges of the jitter tolerance;
the largest and smallest times; and odd SMPTE text. Optimized builds took time about in proportion
to size, up to a million cues (tied or not), a million scopes, 40,000 moves at once and 300,000 in a
row.

### Bugs

**1. Braking in tasks that a move starts after the stop is cut off at 5 s.**

A lift brakes its two motors together, and each takes 8 s:

```stet
import shows/timecue { Player, Show }
import tasks

fn raise_lift() {
  if tasks.sleep(1m) is :woke { return }
  tasks.each_index(2, f: motor => {
    Console.print("motor {motor} {tasks.uncanceled(forever, () => tasks.sleep(8s))}")
  })
}

fn main() {
  timecue.session(() => {
    var show = Show.new()
    lift = show.add_moving_scope(() => Console.print("down"))
    show.attach(show.add_cue(10s), lift, raise_lift)

    var player = Player.new(show)
    player.follow(10s)
    _ = tasks.sleep(400ms)
    player.follow(5s)
  })
}
```

- **Right:** both motors print `woke` at 8.4 s, and then "down" starts. README.md says that a move
  "may then take time to finish safely" inside `uncanceled`. Its limit names only a shield that had
  begun, or a task that was started, *before* the stop. Here both come after it.
- **It did:** both printed `canceled` at 5.4 s, and "down" started, with 3 s of braking to go.
  With `stop_all_moves` in place of the rewind, that returned at 5.4 s. `stet run` logs a line
  about running out of time, but an optimized build logs nothing.
- `tasks.map_index` does the same, and `tasks.all` cuts off one of the two. Braking lasts in full
  under `runs.scope`, or with one `uncanceled` around both tasks.

**2. In play at 125% speed, a fresh reading that comes within `longest_step` can lose a cue.**

Use the defaults and one ordinary scope. Its cue at 10 s takes 1 s, and it has "thunder" at 10.5 s
and "rain" at 11 s. Call `jump_to(9.96s)` and `follow(10s)`. Then, 440 ms after that returns, give
the true position at 125% speed, which is 11.8 s.

- **Right:** "thunder", "rain". NOTES.md's rule 7 and README.md's Slow actions promise each cue once
  at up to 125%, given "a fresh reading within `longest_step`", and 440 ms is within 500 ms.
- **It did:** took it for a jump, and ran only "rain". A wait of 400 ms is play, and 401 ms isn't.
  At 100% speed, the whole 500 ms works.
- This is minor. The player keeps the five rules of the allowance, so it may be the promise that
  should change. README.md also called it proved, which is corrected in the next commit.

### For the owner to decide

README.md or NOTES.md names each of these. Each was seen, and could hurt a show.

- **The allowance has no cap, so a long skip can fire the cues that it skips.** After 10 minutes of
  200 ms actions back to back, at normal speed, an unreported skip from 600 s to 720 s ran a "pyro"
  cue at 650 s. A 35 s skip did the same, straight after a jump that had waited 30 s for a revolve.
- **A move can start during a stop by hand.** A revolve with `can_stop: false` is on an 8 s turn.
  A `follow` with a 1 s deadline reaches its next cue. `stop_all_moves`, called at 6 s with no
  deadline, let the next turn start at 8 s, and returned at 16 s.
- **Other braking is cut off at 5 s too,** when it's in a task that began before the stop, or once
  the session is canceled, even if the host then shields its `stop_all_moves`.
- **One move's panic on hearing a stop ends the program,** during `stop_all_moves`. A later scope's
  move never braked, and one with `can_stop: false` was abandoned part-way.
- **A slip within the tolerance can still run a cue twice.** With a `longest_step` of 60 ms and a
  tolerance of 100 ms, the readings 9.96, 10, 9.96, 10.08 sounded the 10 s thunder twice. With the
  default step, so did 9.96, 10, 9.92, 9.88, 9.96, 10, which is NOTES.md's open question.
- **Midnight resets the stage.** A reading of 0 after 23:59:59:24 recalled the starting state.
- **Another show's id stops the wrong thing.** `stop_move`, given one show's lights, stopped the
  other show's lift.
- **A development build is slow to load a large show:** 15 s for 100,000 actions and 57 s for
  200,000, where an optimized one takes 0.7 s for a million.

## 2027-01-07, second review, at e9a60dc

This looked where the review above didn't, again from a program that imports the package. The code
hasn't changed since then, so that review's bugs still stand.

**Tried, with nothing wrong beyond what's below:** moves queued behind one another when the session
is canceled, in many orders of tasks; a session inside an action or a move; a move that's stopped
in a child process, an isolated call, its own deadline or a short shield; braking in 5,000 small
steps; a panic after braking; a provider swapped inside the session, which doesn't compile; a jump
among queued readings; and a release of an importing program. In optimized builds, 400,000 actions
loaded in under 0.3 s when attached in reverse, to one cue or in a full grid, and memory stayed
flat over 400,000 jumps with moves.

### Bugs

**1. Moves that can't stop still start over 5 s after the session is canceled, even two at once.**

A revolve is on a 20 s turn, a reading has reached three more of its cues, and the session is
canceled at 1 s:

```stet
import shows/timecue { Player, Show }
import tasks

fn turn(side: Str) {
  Console.print("start {side}")
  if tasks.sleep(20s) is not :woke { _ = tasks.uncanceled(forever, () => tasks.sleep(1s)) }
  Console.print("end {side}")
}

fn main() {
  _ = tasks.within(1s, () => timecue.session(() => {
    var show = Show.new()
    revolve = show.add_moving_scope(() => turn("front"), can_stop: false)
    for i in 1..=3 { show.attach(show.add_cue(100ms * i), revolve, () => turn("{i}")) }
    var player = Player.new(show)
    player.follow(0s)
    player.follow(300ms)
  }))
}
```

- **Right:** "start front", "end front", and nothing more. README.md says that 5 s after the
  cancel, "no more moves start". And NOTES.md's rule 10, which has no exception, says that a scope
  never has two moves running.
- **It did:** at 6 s, it cut the turn short and printed "end front", "start 1", "start 3", "end 1",
  "end 3". So a revolve that had just been abandoned part-way was given new turns as the program
  shut down. Move 3 began before move 1 had ended, and move 2 was left out. The new moves' waits all
  ended at once, so the harm is in what a move does without waiting.
- SIGTERM, with `sockets.until_signal` around the session, does the same. One waiting cue is enough
  for the late start, and three for the overlap.
- It isn't only at the 5 s mark. A host that played on inside `tasks.uncanceled` started a turn at
  each of its cues, 5, 7, 9 and 11 s after the cancel. A scope that can stop started none after 5 s.
- Under `runs.scope`, the program above prints the right answer.

### For the owner to decide

Each of these was seen, follows the rules as they're written, and could hurt a show.

- **A jump during a slow action can lose cues that were played after it.** A cue at 10 s takes 2 s,
  and meanwhile the operator skips to 100 s and plays on. The host's queue kept 10.04, 100, 100.04
  and 100.08, and its next fresh reading is 101.92. The jump cleared the allowance, so the gap was a
  second jump, and "thunder" at 101 s was merged into "rain" at 101.5 s. Reporting the jump doesn't
  help. README.md says that "the cues that fell in the wait run late", and doesn't list this limit.
- **Rewinding by shuttle costs a whole move for each reading.** A host passed on 50 readings, each
  200 ms before the last, with no cue among them. A revolve with `can_stop: false` ran its 8 s
  starting move 50 times, which took 400 s. With 1 s of braking in place of that, it took 57 s.
- **With `longest_step: forever`, one stale reading after a reported rewind plays the whole scene.**
  `follow(100s)`, `jump_to(10s)` and a leftover `follow(100.04s)` fired a "pyro" cue at 20 s.
  README.md suggests that setting, and doesn't say to drop the readings from before a jump.
- **Under a deadline, one dead desk does spoil the other scopes' recalls.** With 1 s for a `follow`,
  the lights used it all, the sound's wait was canceled at once, and later play didn't recall it.
  README.md suggests deadlines inside the session, and only says what they do to moves.
- **A reading that's wrong forward runs a cue early, and then again.** With a tolerance of 100 ms,
  the readings 9.64, 10.04, 9.72, 9.96, 10 sounded the 10 s thunder twice.
- **Work that a move starts with `runs.start` outlives the move,** even if the move waits for it. It
  ran on for 2.6 s after the replacement had started. README.md's cure for work that's left running
  is a moving scope.
