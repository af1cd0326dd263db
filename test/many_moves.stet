// Keeps many scopes moving at once, and replaces their moves in play, by a jump and by hand.
//
// Two arguments set the numbers of scopes and cues. An optimized build can take 1000 and 100000.

import tasks
import timecue { Player, Show }

const scopes_per_cue = 10

shared port Stage = Machinery { start, halt, halt_count }

type Machinery { is_moving: List<Bool>, halts: Int = 0 }

fn Machinery.start(edit self, scope: Int) {
  if @is_moving[scope] { panic("scope {scope} has two moves") }
  @is_moving[scope] = true
}

fn Machinery.halt(edit self, scope: Int) {
  @is_moving[scope] = false
  @halts += 1
}

fn Machinery.halt_count(self) -> Int { @halts }

fn move_until_stopped(scope: Int) {
  Stage.start(scope)
  _ = tasks.sleep(1h)
  _ = as_cleanup(() => tasks.sleep(0s))
  Stage.halt(scope)
}

fn play_jump_and_stop(scope_count: Int, cue_count: Int) {
  var show = Show.new()
  scopes = List.filled_by(scope_count, at => show.add_moving_scope(() => move_until_stopped(at)))
  for number in 1..=cue_count {
    cue = show.add_cue(number * 40ms)
    for offset in 0..scopes_per_cue {
      at = (number * scopes_per_cue + offset) % scope_count
      show.attach(cue, scopes[at], () => move_until_stopped(at))
    }
  }

  var player = Player.new(show)
  start = Clock.monotonic()
  for frame in 0..=cue_count { player.follow(frame * 40ms) }
  Console.print("played by {Clock.monotonic() - start}")
  player.jump_to(0s)
  Console.print("jumped by {Clock.monotonic() - start}")
  if player.moving_scopes() != scopes { panic("a scope isn't moving") }
  player.stop_all_moves()
  Console.print("stopped by {Clock.monotonic() - start}")

  if Stage.halt_count() != 2 * scope_count + cue_count * scopes_per_cue {
    panic("{Stage.halt_count()} moves halted")
  }
}

fn main() {
  (scope_count, cue_count) = match Env.args().filter_map(argument => argument.to_int()) {
    [scopes, cues] => (scopes, cues)
    else => (1000, 2000)
  }

  with Stage = Machinery { is_moving: List.filled(scope_count, false) } {
    timecue.session(() => play_jump_and_stop(scope_count, cue_count))
  }
}
