// Plays a show whose lift has a bug: its move panics as soon as it's told to stop.

import runs
import sim
import tasks
import timecue { Player, ScopeId, Show }
import ./support/diary { Diary, Entries }

with Diary = Entries {}

fn move_lift() {
  Diary.note("start lift")
  if tasks.sleep(5s) is not :woke { panic("the lift's driver has a bug") }
}

fn travel(name: Str, time: Duration) {
  Diary.note("start {name}")
  if tasks.sleep(time) is not :woke { _ = tasks.uncanceled(forever, () => tasks.sleep(1s)) }
  Diary.note("end {name}")
}

type Theatre { player: Player, lift: ScopeId }

// Returns once all three have been moving for 1 s.
fn Theatre.new(take lift_move: later fn()) -> Theatre {
  var show = Show.new()
  lift = show.add_moving_scope(lift_move)
  _ = show.add_moving_scope(() => travel("truck", 5s))
  _ = show.add_moving_scope(() => travel("revolve", 8s), can_stop: false)
  show.attach(show.add_cue(100ms), lift, () => Diary.note("lower lift"))

  var player = Player.new(show)
  Diary.set_clock(0s)
  player.follow(0s)
  _ = tasks.sleep(1s)
  expect Diary.take_log() == "start lift (0s), start truck (0s), start revolve (0s)"
  sim.allow_panics(1)
  Theatre { player, lift }
}

test "a stop by hand carries on past a move that panics on hearing it" {
  timecue.session(() => {
    var theatre = Theatre.new(move_lift)
    theatre.player.stop_all_moves()
    expect Diary.take_log() == "end truck (2s), end revolve (8s)" and Diary.now() == 8s
    expect theatre.player.moving_scopes() == [] and sim.panic_count() == 1
  })
}

test "so does a jump" {
  timecue.session(() => {
    var theatre = Theatre.new(move_lift)
    if each(true, false) { theatre.player.jump_to(0s) } else { theatre.player.follow(-1s) }
    expect Diary.take_log()
      == "start lift (1s), end truck (2s), start truck (2s), end truck (7s), "
        + "end revolve (8s), start revolve (8s)"
    expect sim.panic_count() == 1
  })
}

test "so do a cue and a stop of just that scope, and the other moves run to their ends" {
  (is_cue, recall) = each((true, "lower lift (1s), "), (false, ""))
  timecue.session(() => {
    var theatre = Theatre.new(move_lift)
    if is_cue { theatre.player.follow(100ms) } else { theatre.player.stop_move(theatre.lift) }
    expect Diary.now() == 1s and sim.panic_count() == 1
  })

  expect Diary.take_log() == "{recall}end truck (5s), end revolve (8s)"
}

test "the panic doesn't reach whoever started the host's run, even if a cleanup panics too" {
  (panics, has_bad_cleanup) = each((1, false), (2, true))
  sim.allow_panics(panics)
  timecue.session(() => {
    _ = runs.start(() => {
      var show = Show.new()
      _ = show.add_moving_scope(() => {
        _exit = runs.on_exit(() => if has_bad_cleanup { panic("so has its cleanup") })
        move_lift()
      })

      var player = Player.new(show)
      Diary.set_clock(0s)
      player.follow(0s)
      player.stop_all_moves()
      Diary.note("stopped")
    })
  })

  expect Diary.take_log() == "start lift (0s), stopped (0s)"
}

unique type Power {} cleanup switch_off()

fn switch_off() {
  _ = tasks.sleep(3s)
  Diary.note("switch off")
}

test "the panicked move's cleanup holds up its own recall, and no other move's braking" {
  timecue.session(() => {
    var theatre = Theatre.new(() => {
      _power = Power {}
      move_lift()
    })

    theatre.player.jump_to(0s)
    expect Diary.take_log()
      == "end truck (2s), switch off (4s), start lift (4s), start truck (4s), "
        + "end revolve (8s), start revolve (8s)"
  })
}

test "a move that panics before its first wait still panics the player's call" {
  sim.allow_panics(1)
  expect tasks.isolated(() => timecue.session(() => {
    var show = Show.new()
    _ = show.add_moving_scope(() => panic("the lift's driver has a bug"), each(true, false))
    var player = Player.new(show)
    player.follow(0s)
  })) fails tasks.StopReport { reason: :panic, .. }
}
