// On a real clock, one move brakes for over 5 s after a stop, and another turns on for longer
// still. A third panics on hearing the stop, which is logged and ends just that move.
//
// test/real_clock.sh runs this as a program that imports the package, and checks what it prints.

import tasks
import timecue { Player, Show }

fn move_lift() {
  if tasks.sleep(1m) is :woke { return }
  Console.print("braking: {tasks.uncanceled(forever, () => tasks.sleep(6s))}")
}

fn main() {
  timecue.session(() => {
    var show = Show.new()
    lift = show.add_moving_scope(move_lift)
    _ = show.add_moving_scope(() => if tasks.sleep(1m) is not :woke { panic("a bad driver") })
    _ = show.add_moving_scope(() => Console.print("turning: {tasks.sleep(10s)}"), can_stop: false)
    var player = Player.new(show)
    player.follow(0s)
    player.stop_move(lift)
    Console.print("moving: {player.moving_scopes().size}")
    player.stop_all_moves()
    Console.print("moving: {player.moving_scopes().size}")
  })
}
