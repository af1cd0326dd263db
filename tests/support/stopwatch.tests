// Times a move that's written by hand, where the usual Machine won't do.

import tasks
import timecue { Action, Player, Show }

// Tells the move to stop after 0.4 s, and returns how long it ran.
pub fn running_time(take move: Action) -> Duration {
  var show = Show.new()
  _ = show.add_moving_scope(move)
  var player = Player.new(show)
  start = Clock.monotonic()
  player.follow(0s)
  _ = tasks.sleep(400ms)
  player.stop_all_moves()
  Clock.monotonic() - start
}
