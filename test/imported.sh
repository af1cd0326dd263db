#!/bin/sh
# Stet only limits a package's code where a program has imported it, so tests that are run here
# can't see those limits. This adds the package to a new program as README.md says, and runs all of
# tests/ again there.
set -eu

package=$PWD
host=$(mktemp -d)
trap 'rm -rf "$host"' EXIT
cd "$host"

stet new . tool empty >/dev/null
stet add "$package" shows/timecue >/dev/null
echo "  may use Clock, tasks" >>package.stet

mkdir src/support
for file in "$package"/tests/*.tests "$package"/tests/support/*.tests; do
  sed 's|^import timecue|import shows/timecue|' "$file" >"src/${file#"$package"/tests/}"
done
echo "pub const is_imported = true" >src/support/importing.tests

# What README.md says of a move that shields itself in a scope that can stop.
cat >src/shielded.tests <<'END'
import runs
import shows/timecue { Action, Player, Show }
import sim
import tasks

fn turn_shielded() { _ = tasks.uncanceled(forever, () => tasks.sleep(8s)) }

fn brake_in_a_task() {
  tasks.each_index(2, f: _ => if tasks.sleep(1m) is not :woke { turn_shielded() })
}

fn brake_in_new_tasks() {
  if tasks.sleep(1m) is not :woke { tasks.each_index(2, f: _ => turn_shielded()) }
}

fn brake_in_new_tasks_inside_a_shield() {
  if tasks.sleep(1m) is :woke { return }
  tasks.uncanceled(forever, () => tasks.each_index(2, f: _ => turn_shielded()))
}

// Tells the move to stop after 0.4 s, and returns how long it ran.
fn running_time(take move: Action) -> Duration {
  var show = Show.new()
  _ = show.add_moving_scope(move)
  var player = Player.new(show)
  start = Clock.monotonic()
  player.follow(0s)
  _ = tasks.sleep(400ms)
  player.stop_all_moves()
  Clock.monotonic() - start
}

expect timecue.session(() => running_time(turn_shielded)) == 5.4s
expect timecue.session(() => running_time(brake_in_a_task)) == 5.4s
expect timecue.session(() => running_time(brake_in_new_tasks)) == 5.4s
expect timecue.session(() => running_time(brake_in_new_tasks_inside_a_shield)) == 8.4s
expect runs.scope(() => running_time(turn_shielded)) == 8s
expect runs.scope(() => running_time(brake_in_a_task)) == 8.4s
expect runs.scope(() => running_time(brake_in_new_tasks)) == 8.4s

unique type SafetyBrake { is_shielded: Bool } cleanup brake_for_an_hour(is_shielded)

fn brake_for_an_hour(is_shielded: Bool) {
  _ = if is_shielded { tasks.uncanceled(forever, () => tasks.sleep(1h)) } else { tasks.sleep(1h) }
}

test "the cleanup of a move that panicked gets 5 s, or 10 s if it shields itself" {
  (is_shielded, expected) = each((false, 5.4s), (true, 10.4s))
  sim.allow_panics(1)
  time = timecue.session(() => running_time(() => {
    _brake = SafetyBrake { is_shielded }
    if tasks.sleep(1m) is not :woke { panic("a bad driver") }
  }))

  expect time == expected
}
END
stet test src

# In real time, one move brakes for over 5 s after a stop, and another turns on for longer still.
# A third panics on hearing the stop, which is reported and ends just that move.
cat >src/main.stet <<'END'
import shows/timecue { Player, Show }
import tasks

fn move_lift() {
  if tasks.sleep(1m) is :woke { return }
  Console.print("braking: {tasks.uncanceled(forever, () => tasks.sleep(6s))}")
}

fn main() {
  timecue.session(() => {
    var show = Show.new()
    lift = show.add_moving_scope(move_lift)
    _ = show.add_moving_scope(() => if tasks.sleep(1m) is not :woke { panic("a bad driver") })
    _ = show.add_moving_scope(() => Console.print("turning: {tasks.sleep(10s)}"), can_stop: false)
    var player = Player.new(show)
    player.follow(0s)
    player.stop_move(lift)
    Console.print("moving: {player.moving_scopes().size}")
    player.stop_all_moves()
    Console.print("moving: {player.moving_scopes().size}")
  })
}
END

stet run src/main.stet >printed 2>logged || { cat logged; exit 1; }
grep 'Panic.*a bad driver' logged
printf 'braking: woke\nmoving: 2\nturning: woke\nmoving: 0\n' | diff - printed
