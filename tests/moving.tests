// Plays and jumps through a scene with a lift and a revolve, whose actions are moves.

import clock { Timer }
import runs
import tasks
import timecue { Player, Show }
import ./support/diary { Diary, Entries }
import ./support/machine { Machine, usual_lift }
import ./support/theatre { Theatre }

with Diary = Entries {}

test "moves run beside the cues, and a cue stops only its own scope's move" {
  timecue.session(() => {
    var theatre = Theatre.before_the_scene()
    expect theatre.play_to(25s)
      == "start up (10s), red (11s), blue (12s), start side (12s), brake up (13s), halt up (14s), "
        + "start half (14s), green (14.04s), reach half (19s), reach side (20s)"
  })
}

test "a move is started even if the same reading replaces it" {
  timecue.session(() => {
    var theatre = Theatre.before_the_scene(longest_step: 5s)
    Diary.set_clock(14s)
    theatre.player.follow(14s)
    expect Diary.take_log()
      == "start up (14s), red (14s), blue (14s), start side (14s), brake up (14s), halt up (15s), "
        + "start half (15s), green (15s)"
    expect Diary.now() == 15s
  })
}

test "a move may brake for as long as it needs" {
  timecue.session(() => {
    var theatre = Theatre.before_the_scene(Machine { ..usual_lift, braking: 30s })
    _ = theatre.play_to(12.96s)
    expect theatre.play_to(13s)
      == "brake up (13s), reach side (20s), halt up (43s), start half (43s)"
  })
}

test "a jump brakes every move together, and each recall waits only for its own scope's" {
  timecue.session(() => {
    var theatre = Theatre.before_the_scene()
    _ = theatre.play_to(12.4s)
    if each(true, false) { theatre.player.follow(5s) } else { theatre.player.jump_to(5s) }
    expect Diary.take_log()
      == "brake up (12.4s), brake side (12.4s), dark (12.4s), halt up (13.4s), "
        + "start down (13.4s), halt side (14.4s), start front (14.4s)"
    expect Diary.now() == 14.4s
  })
}

test "waiting for moves to stop adds to the allowance" {
  jump = "brake down (14.4s), brake front (14.4s), dark (14.4s), halt down (15.4s), "
    + "start down (15.4s), halt front (16.4s), start front (16.4s)"
  (position, expected) = each((8s, ""), (8s + 1us, jump[..]))
  timecue.session(() => {
    var theatre = Theatre.before_the_scene()
    _ = theatre.play_to(12.4s)
    theatre.player.follow(5s)
    _ = Diary.take_log()
    theatre.player.follow(position)
    expect Diary.take_log() == expected
  })
}

test "a running move adds nothing to the allowance, and a jump starts it afresh" {
  timecue.session(() => {
    var theatre = Theatre.before_the_scene()
    _ = theatre.play_to(10.4s)
    theatre.player.follow(11.4s)
    expect Diary.take_log()
      == "brake up (10.4s), red (10.4s), halt up (11.4s), start up (11.4s), start front (11.4s)"
  })
}

test "a move that shields itself from the stop holds up the player" {
  timecue.session(() => {
    var theatre = Theatre.before_the_scene(Machine { ..usual_lift, is_shielded: true })
    _ = theatre.play_to(10.4s)
    theatre.player.jump_to(5s)
    expect Diary.take_log() == "dark (10.4s), reach up (15s), start down (15s), start front (15s)"
  })
}

test "the host can ask which scopes have a move running" {
  timecue.session(() => {
    var theatre = Theatre.before_the_scene()
    expect theatre.moving() == []
    _ = theatre.play_to(10.4s)
    expect theatre.moving() == [:lift]
    _ = theatre.play_to(12.4s)
    expect theatre.moving() == [:lift, :revolve]

    // The lift's move is now the newer one, but its scope still comes first.
    _ = theatre.play_to(14.4s)
    expect theatre.moving() == [:lift, :revolve]
    _ = theatre.play_to(19.4s)
    expect theatre.moving() == [:revolve]
    _ = theatre.play_to(20.4s)
    expect theatre.moving() == []
  })
}

test "a session waits for running moves to finish" {
  timecue.session(() => {
    var theatre = Theatre.before_the_scene()
    _ = theatre.play_to(12.4s)
  })

  expect Diary.take_log() == "reach up (15s), reach side (20s)" and Diary.now() == 20s
}

type Wait = timer | task | no_time | run | group | deadline | notify

// Returns whether the wait was ended by a stop.
fn is_stopped_in(wait: Wait) -> Bool {
  match wait {
    :timer => Timer.sleep(1h) is :canceled
    :task => tasks.sleep(1h) is :canceled
    :no_time => tasks.sleep(0s) is :canceled or tasks.is_canceled()
    :run => {
      runs.sleep(1h) catch _ { return true }
      false
    }
    :group => tasks.map_index(2, f: _ => Timer.sleep(1h)).all(end => end is :canceled)
    :deadline => tasks.limit_waits(1m, () => Timer.sleep(1h)) is :canceled
    :notify => tasks.Notify.new().wait() is :canceled
  }
}

test "a move learns of a stop in whatever wait it's in, however soon the stop comes" {
  wait = each(Wait.all)
  timecue.session(() => {
    var show = Show.new()
    _ = show.add_moving_scope(() => Diary.note("{is_stopped_in(wait)}"))
    var player = Player.new(show)
    Diary.set_clock(0s)
    player.jump_to(0s)
    player.stop_all_moves()
    expect Diary.take_log() == "true (0s)"
  })
}

test "a move that ends without waiting isn't left running" {
  timecue.session(() => {
    var show = Show.new()
    _ = show.add_moving_scope(() => Diary.note("there already"))
    var player = Player.new(show)
    Diary.set_clock(0s)
    player.jump_to(0s)
    expect Diary.take_log() == "there already (0s)" and player.moving_scopes() == []
  })
}
