# Reviews

## 2027-01-07, at cb5ab33

Everything was tried from a program that imports the package, in tests and in builds with a real
clock.

**Tried, with nothing wrong beyond what's below:** README.md's three examples; a dozen ways to write
a move's braking, with a host that's on time, late or shielded; a stop that comes just as the old
move ends, and two players at once, in many orders of tasks; moves that begin with file work or a
yield; a host that waits on its input, fails, or gets SIGTERM; the edges of the jitter tolerance;
the largest and smallest times; and odd SMPTE text. Optimized builds took time about in proportion
to size, up to a million cues (tied or not), a million scopes, 40,000 moves at once and 300,000 in a
row.

### Bugs

**1. Braking in tasks that a move starts after the stop is cut off at 5 s.**

A lift brakes its two motors together, and each takes 8 s:

```stet
import shows/timecue { Player, Show }
import tasks

fn raise_lift() {
  if tasks.sleep(1m) is :woke { return }
  tasks.each_index(2, f: motor => {
    Console.print("motor {motor} {tasks.uncanceled(forever, () => tasks.sleep(8s))}")
  })
}

fn main() {
  timecue.session(() => {
    var show = Show.new()
    lift = show.add_moving_scope(() => Console.print("down"))
    show.attach(show.add_cue(10s), lift, raise_lift)

    var player = Player.new(show)
    player.follow(10s)
    _ = tasks.sleep(400ms)
    player.follow(5s)
  })
}
```

- **Right:** both motors print `woke` at 8.4 s, and then "down" starts. README.md says that a move
  "may then take time to finish safely" inside `uncanceled`. Its limit names only a shield that had
  begun, or a task that was started, *before* the stop. Here both come after it.
- **It did:** both printed `canceled` at 5.4 s, and "down" started, with 3 s of braking to go.
  With `stop_all_moves` in place of the rewind, that returned at 5.4 s. `stet run` logs a line
  about running out of time, but an optimized build logs nothing.
- `tasks.map_index` does the same, and `tasks.all` cuts off one of the two. Braking lasts in full
  under `runs.scope`, or with one `uncanceled` around both tasks.

**2. In play at 125% speed, a fresh reading that comes within `longest_step` can lose a cue.**

Use the defaults and one ordinary scope. Its cue at 10 s takes 1 s, and it has "thunder" at 10.5 s
and "rain" at 11 s. Call `jump_to(9.96s)` and `follow(10s)`. Then, 440 ms after that returns, give
the true position at 125% speed, which is 11.8 s.

- **Right:** "thunder", "rain". NOTES.md's rule 7 and README.md's Slow actions promise each cue once
  at up to 125%, given "a fresh reading within `longest_step`", and 440 ms is within 500 ms.
- **It did:** took it for a jump, and ran only "rain". A wait of 400 ms is play, and 401 ms isn't.
  At 100% speed, the whole 500 ms works.
- This is minor. The player keeps the five rules of the allowance, so it may be the promise that
  should change. README.md also called it proved, which is corrected in the next commit.

### For the owner to decide

README.md or NOTES.md names each of these. Each was seen, and could hurt a show.

- **The allowance has no cap, so a long skip can fire the cues that it skips.** After 10 minutes of
  200 ms actions back to back, at normal speed, an unreported skip from 600 s to 720 s ran a "pyro"
  cue at 650 s. A 35 s skip did the same, straight after a jump that had waited 30 s for a revolve.
- **A move can start during a stop by hand.** A revolve with `can_stop: false` is on an 8 s turn.
  A `follow` with a 1 s deadline reaches its next cue. `stop_all_moves`, called at 6 s with no
  deadline, let the next turn start at 8 s, and returned at 16 s.
- **Other braking is cut off at 5 s too,** when it's in a task that began before the stop, or once
  the session is canceled, even if the host then shields its `stop_all_moves`.
- **One move's panic on hearing a stop ends the program,** during `stop_all_moves`. A later scope's
  move never braked, and one with `can_stop: false` was abandoned part-way.
- **A slip within the tolerance can still run a cue twice.** With a `longest_step` of 60 ms and a
  tolerance of 100 ms, the readings 9.96, 10, 9.96, 10.08 sounded the 10 s thunder twice. With the
  default step, so did 9.96, 10, 9.92, 9.88, 9.96, 10, which is NOTES.md's open question.
- **Midnight resets the stage.** A reading of 0 after 23:59:59:24 recalled the starting state.
- **Another show's id stops the wrong thing.** `stop_move`, given one show's lights, stopped the
  other show's lift.
- **A development build is slow to load a large show:** 15 s for 100,000 actions and 57 s for
  200,000, where an optimized one takes 0.7 s for a million.
