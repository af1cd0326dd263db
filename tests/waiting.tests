// A call that runs past its deadline leaves the revolve's next move waiting for its turn.

import tasks
import timecue { Player, ScopeId, Show }
import ./support/diary { Diary, Entries }

with Diary = Entries {}

// A turn that can't stop takes 8 s. One that can takes 20 s, and brakes for 8 s.
fn turn(side: Str, can_stop: Bool) {
  Diary.note("start {side}")
  if tasks.sleep(if can_stop { 20s } else { 8s }) is not :woke {
    _ = tasks.uncanceled(forever, () => tasks.sleep(8s))
  }

  Diary.note("end {side}")
}

type Theatre { player: Player, lights: ScopeId, revolve: ScopeId }

// Returns at 6 s. "front" will end at 8 s, and the cues up to the position are waiting for it.
fn Theatre.new(can_stop: Bool, position: Duration = 100ms) -> Theatre {
  var show = Show.new()
  lights = show.add_scope(() => {})
  revolve = show.add_moving_scope(() => turn("front", can_stop), can_stop)
  show.attach(show.add_cue(100ms), revolve, () => turn("back", can_stop))
  show.attach(show.add_cue(200ms), revolve, () => turn("side", can_stop))

  var player = Player.new(show)
  Diary.set_clock(0s)
  player.follow(0s)
  _ = tasks.within(1s, () => player.follow(position))
  expect Diary.take_log() == "start front (0s)" and Diary.now() == 6s
  Theatre { player, lights, revolve }
}

fn Theatre.stop(edit self) {
  if each(true, false) { @player.stop_all_moves() } else { @player.stop_move(@revolve) }
}

test "a waiting move never starts after a stop by hand" {
  position = each(100ms, 200ms)
  timecue.session(() => {
    var theatre = Theatre.new(can_stop: each(true, false), position)
    theatre.stop()
    expect Diary.now() == 8s
    expect theatre.player.position == position and theatre.player.moving_scopes() == []
  })

  expect Diary.take_log() == "end front (8s)"
}

test "nor does it after a stop that's late itself" {
  timecue.session(() => {
    var theatre = Theatre.new(can_stop: each(true, false), position: each(100ms, 200ms))
    _ = tasks.within(0s, () => {
      _ = tasks.sleep(1s)
      theatre.stop()
    })
  })

  expect Diary.take_log() == "end front (8s)"
}

test "a waiting move never starts after a jump, whether it's reported or not, late or not" {
  can_stop = each(true, false)
  timecue.session(() => {
    var theatre = Theatre.new(can_stop, position: each(100ms, 200ms))
    _ = tasks.within(each(0s, forever), () => {
      if each(true, false) { theatre.player.jump_to(0s) } else { theatre.player.follow(0s) }
    })
  })

  end = if can_stop { 28s } else { 16s }
  expect Diary.take_log() == "end front (8s), start front (8s), end front ({end})"
}

test "a stop by hand waits for a move whose turn has come, and calls off the one behind it" {
  timecue.session(() => {
    var theatre = Theatre.new(can_stop: each(true, false), position: 200ms)
    _ = tasks.sleep(4s)
    theatre.stop()
    expect Diary.now() == 16s
  })

  expect Diary.take_log() == "end front (8s), start back (8s), end back (16s)"
}

test "with no jump, and no stop of their scope, waiting moves start in order" {
  timecue.session(() => {
    var theatre = Theatre.new(can_stop: false, position: 200ms)
    if each(true, false) { theatre.player.stop_move(theatre.lights) }
  })

  expect Diary.take_log()
    == "end front (8s), start back (8s), end back (16s), start side (16s), end side (24s)"
}
