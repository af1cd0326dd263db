#!/bin/sh
# Stet only limits a package's code where a program has imported it, so tests that are run here
# can't see those limits. This adds the package to a new program as README.md says, and runs all of
# tests/ again there.
set -eu

package=$PWD
host=$(mktemp -d)
trap 'rm -rf "$host"' EXIT
cd "$host"

stet new . tool empty >/dev/null
stet add "$package" shows/timecue >/dev/null
echo "  may use Clock, tasks" >>package.stet

for file in "$package"/tests/*.tests; do
  sed 's|^import timecue|import shows/timecue|' "$file" >"src/${file##*/}"
done
stet test src

# In real time, a move brakes for over 5 s.
cat >src/main.stet <<'END'
import shows/timecue { Player, Show }
import tasks

fn move_lift() {
  if tasks.sleep(1m) is :woke { return }
  Console.print("braking: {tasks.uncanceled(forever, () => tasks.sleep(6s))}")
}

fn main() {
  timecue.session(() => {
    var show = Show.new()
    lift = show.add_moving_scope(move_lift)
    var player = Player.new(show)
    player.follow(0s)
    player.stop_move(lift)
    Console.print("moving: {player.moving_scopes().size}")
  })
}
END

stet run src/main.stet >printed
printf 'braking: woke\nmoving: 0\n' | diff - printed
