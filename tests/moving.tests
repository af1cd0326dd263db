// Plays a show with a lift and a revolve, whose actions are moves.

import clock { Timer }
import runs
import sim
import tasks
import timecue { Player, Show }
import ./support/diary { Diary, Entries }
import ./support/machine { Machine, usual_lift, usual_revolve }
import ./support/theatre { Department, Theatre }

with Diary = Entries {}

test "moves run beside the cues, and a cue stops only its own scope's move" {
  timecue.session(() => {
    var theatre = Theatre.before_the_scene()
    expect theatre.play_to(25s)
      == "start up (10s), red (11s), blue (12s), start side (12s), brake up (13s), halt up (14s), "
        + "start half (14s), green (14.04s), reach half (19s), reach side (20s)"
  })
}

test "a move is started even if the same reading replaces it" {
  timecue.session(() => {
    var theatre = Theatre.before_the_scene(longest_step: 5s)
    Diary.set_clock(14s)
    theatre.player.follow(14s)
    expect Diary.take_log()
      == "start up (14s), red (14s), blue (14s), start side (14s), brake up (14s), halt up (15s), "
        + "start half (15s), green (15s)"
    expect Diary.now() == 15s
  })
}

test "a move may brake for as long as it needs" {
  timecue.session(() => {
    var theatre = Theatre.before_the_scene(Machine { ..usual_lift, braking: 30s })
    _ = theatre.play_to(12.96s)
    expect theatre.play_to(13s)
      == "brake up (13s), reach side (20s), halt up (43s), start half (43s)"
  })
}

test "a jump brakes every move together, and each recall waits only for its own scope's" {
  timecue.session(() => {
    var theatre = Theatre.before_the_scene()
    _ = theatre.play_to(12.4s)
    if each(true, false) { theatre.player.follow(5s) } else { theatre.player.jump_to(5s) }
    expect Diary.take_log()
      == "brake up (12.4s), brake side (12.4s), dark (12.4s), halt up (13.4s), "
        + "start down (13.4s), halt side (14.4s), start front (14.4s)"
    expect Diary.now() == 14.4s
  })
}

test "waiting for moves to stop adds to the allowance" {
  jump = "brake down (14.4s), brake front (14.4s), dark (14.4s), halt down (15.4s), "
    + "start down (15.4s), halt front (16.4s), start front (16.4s)"
  (position, expected) = each((8s, ""), (8s + 1us, jump[..]))
  timecue.session(() => {
    var theatre = Theatre.before_the_scene()
    _ = theatre.play_to(12.4s)
    theatre.player.follow(5s)
    _ = Diary.take_log()
    theatre.player.follow(position)
    expect Diary.take_log() == expected
  })
}

test "a running move adds nothing to the allowance, and a jump starts it afresh" {
  timecue.session(() => {
    var theatre = Theatre.before_the_scene()
    _ = theatre.play_to(10.4s)
    theatre.player.follow(11.4s)
    expect Diary.take_log()
      == "brake up (10.4s), red (10.4s), halt up (11.4s), start up (11.4s), start front (11.4s)"
  })
}

test "a move that shields itself from the stop holds up the player" {
  timecue.session(() => {
    var theatre = Theatre.before_the_scene(Machine { ..usual_lift, is_shielded: true })
    _ = theatre.play_to(10.4s)
    theatre.player.jump_to(5s)
    expect Diary.take_log() == "dark (10.4s), reach up (15s), start down (15s), start front (15s)"
  })
}

test "the host can ask which scopes have a move running" {
  timecue.session(() => {
    var theatre = Theatre.before_the_scene()
    expect theatre.moving() == []
    _ = theatre.play_to(10.4s)
    expect theatre.moving() == [:lift]
    _ = theatre.play_to(12.4s)
    expect theatre.moving() == [:lift, :revolve]

    // The lift's move is now the newer one, but its scope still comes first.
    _ = theatre.play_to(14.4s)
    expect theatre.moving() == [:lift, :revolve]
    _ = theatre.play_to(19.4s)
    expect theatre.moving() == [:revolve]
    _ = theatre.play_to(20.4s)
    expect theatre.moving() == []
  })
}

test "stopping all moves recalls nothing, and play goes on after the braking" {
  timecue.session(() => {
    var theatre = Theatre.before_the_scene()
    _ = theatre.play_to(12.4s)
    theatre.player.stop_all_moves()
    expect Diary.take_log()
      == "brake up (12.4s), brake side (12.4s), halt up (13.4s), halt side (14.4s)"
    expect Diary.now() == 14.4s
    expect theatre.moving() == [] and theatre.player.position == 12.4s

    theatre.player.follow(14.4s)
    expect Diary.take_log() == "start half (14.4s), green (14.4s)"
    expect theatre.play_to(25s) == "reach half (19.4s)"
  })
}

test "stopping one scope's move leaves the others running" {
  timecue.session(() => {
    var theatre = Theatre.before_the_scene()
    _ = theatre.play_to(12.4s)
    theatre.stop(:revolve)
    expect Diary.take_log() == "brake side (12.4s), halt side (14.4s)"
    theatre.player.follow(14.4s)
    expect Diary.take_log()
      == "brake up (14.4s), halt up (15.4s), start half (15.4s), green (15.4s)"
  })
}

test "stopping a scope that isn't moving does nothing" {
  timecue.session(() => {
    var theatre = Theatre.before_the_scene()
    _ = theatre.play_to(10.4s)
    theatre.stop(each(Department.revolve, :lights))
    expect Diary.take_log() == "" and Diary.now() == 10.4s
    expect theatre.moving() == [:lift]
  })
}

test "stopping a scope that was added after the player was made does nothing" {
  timecue.session(() => {
    var show = Show.new()
    _ = show.add_moving_scope(() => usual_lift.move_to("down"))
    var player = Player.new(show)
    added = show.add_moving_scope(() => usual_revolve.move_to("front"))
    Diary.set_clock(0s)
    player.jump_to(0s)
    player.stop_move(added)
    expect Diary.take_log() == "start down (0s)"
  })
}

// Stopping the lift leaves 1.25 s, and stopping the revolve adds 2.5 s.
test "a stop adds to what's left of the allowance, unless that has lapsed" {
  (pause, longest) = each((500ms, 4.25s), (501ms, 3s))
  extra = each(0s, 1us)
  timecue.session(() => {
    var theatre = Theatre.before_the_scene()
    _ = theatre.play_to(12.4s)
    theatre.stop(:lift)
    _ = Timer.sleep(pause)
    theatre.stop(:revolve)
    _ = Diary.take_log()

    // Only a jump starts the revolve again.
    theatre.player.follow(12.4s + longest + extra)
    expect Diary.take_log().contains("start side") == (extra > 0s)
  })
}

test "a stop that finds no move neither clears the allowance nor keeps it alive" {
  (pause, is_jump) = each((200ms, false), (201ms, true))
  timecue.session(() => {
    var theatre = Theatre.before_the_scene()
    _ = theatre.play_to(12.4s)
    theatre.player.stop_all_moves()
    _ = Timer.sleep(300ms)
    if each(true, false) { theatre.player.stop_all_moves() } else { theatre.stop(:lift) }

    _ = Timer.sleep(pause)
    _ = Diary.take_log()
    theatre.player.follow(14.4s)
    expect Diary.take_log().contains("start side") == is_jump
  })
}

test "a session waits for running moves to finish" {
  timecue.session(() => {
    var theatre = Theatre.before_the_scene()
    _ = theatre.play_to(12.4s)
  })

  expect Diary.take_log() == "reach up (15s), reach side (20s)" and Diary.now() == 20s
}

test "a move outlasts the deadline and the task of the call that started it" {
  timecue.session(() => {
    tasks.each_index(1, f: _ => {
      var theatre = Theatre.before_the_scene()
      _ = tasks.within(100ms, () => theatre.play_to(10s))
    })
  })

  expect Diary.take_log() == "reach up (15s)"
}

test "a host whose deadline has passed still waits for moves to brake" {
  timecue.session(() => {
    var theatre = Theatre.before_the_scene()
    _ = theatre.play_to(12.4s)
    _ = tasks.within(each(0s, 100ms), () => {
      theatre.player.jump_to(5s)
      theatre.player.stop_all_moves()
    })

    expect Diary.take_log()
      == "brake up (12.4s), brake side (12.4s), dark (12.4s), halt up (13.4s), "
        + "start down (13.4s), halt side (14.4s), start front (14.4s), "
        + "brake down (14.4s), brake front (14.4s), halt down (15.4s), halt front (16.4s)"
  })
}

// Stet lets the player wait for 5 s past a deadline, and this lift takes 30 s to brake.
fn Theatre.with_an_interrupted_host() -> Theatre {
  var theatre = Theatre.before_the_scene(Machine { ..usual_lift, braking: 30s })
  _ = theatre.play_to(10.4s)
  _ = tasks.within(100ms, () => theatre.player.jump_to(5s))
  expect Diary.take_log() == "brake up (10.4s), dark (10.4s), start front (15.5s)"
  expect theatre.moving() == [:lift, :revolve]
  theatre
}

test "if the player can't wait for a move to end, its replacement does" {
  timecue.session(() => _ = Theatre.with_an_interrupted_host())
  expect Diary.take_log()
    == "reach front (23.5s), halt up (40.4s), start down (40.4s), reach down (45.4s)"
}

test "a move that a cue replaces while it waits for its turn is still started, and then stopped" {
  timecue.session(() => {
    var theatre = Theatre.with_an_interrupted_host()
    if each(true, false) {
      theatre.player.follow(10s)
    } else {
      _ = tasks.within(0s, () => theatre.player.follow(10s))
    }
  })

  lift_events = Diary.take_log()
    .split_text(", ")
    .filter(event => { event.contains(" up ") or event.contains(" down ") })

  expect lift_events.join(", ")
    == "halt up (40.4s), start down (40.4s), brake down (40.4s), halt down (70.4s), "
      + "start up (70.4s), reach up (75.4s)"
}

// Stet ends a run that tries to wait some 1,000 times once it's 5 s past its deadline.
test "a very late host that's in a run still tells every move to stop" {
  timecue.session(() => {
    _ = runs.start(() => {
      var show = Show.new()
      for _ in 0..1200 { _ = show.add_moving_scope(() => _ = Timer.sleep(1h)) }
      var player = Player.new(show)
      player.follow(0s)
      _ = tasks.within(0s, () => {
        _ = Timer.sleep(1s)
        _ = tasks.uncanceled(forever, () => Timer.sleep(6s))
        player.stop_all_moves()
      })

      Diary.note("{player.moving_scopes().size} moving")
    })
  })

  expect Diary.take_log().starts_with("0 moving")
}

test "a session that's canceled stops its moves, and waits for them to brake" {
  _ = tasks.within(62s, () => timecue.session(() => {
    var theatre = Theatre.before_the_scene()
    _ = theatre.play_to(10.4s)
  }))

  expect Diary.take_log() == "brake up (11.96s), halt up (12.96s)"
}

type Wait = timer | task | no_time | run | group | deadline | notify

// Returns whether the wait was ended by a stop.
fn is_stopped_in(wait: Wait) -> Bool {
  match wait {
    :timer => Timer.sleep(1h) is :canceled
    :task => tasks.sleep(1h) is :canceled
    :no_time => tasks.sleep(0s) is :canceled or tasks.is_canceled()
    :run => {
      runs.sleep(1h) catch _ { return true }
      false
    }
    :group => tasks.map_index(2, f: _ => Timer.sleep(1h)).all(end => end is :canceled)
    :deadline => tasks.limit_waits(1m, () => Timer.sleep(1h)) is :canceled
    :notify => tasks.Notify.new().wait() is :canceled
  }
}

test "a move learns of a stop in whatever wait it's in, however soon the stop comes" {
  wait = each(Wait.all)
  timecue.session(() => {
    var show = Show.new()
    _ = show.add_moving_scope(() => Diary.note("{is_stopped_in(wait)}"))
    var player = Player.new(show)
    Diary.set_clock(0s)
    player.jump_to(0s)
    player.stop_all_moves()
    expect Diary.take_log() == "true (0s)"
  })
}

test "a move that ends without waiting isn't left running" {
  timecue.session(() => {
    var show = Show.new()
    _ = show.add_moving_scope(() => Diary.note("there already"))
    var player = Player.new(show)
    Diary.set_clock(0s)
    player.jump_to(0s)
    expect Diary.take_log() == "there already (0s)" and player.moving_scopes() == []
  })
}

test "a move that panics after its first wait ends alone" {
  sim.allow_panics(1)
  timecue.session(() => {
    var show = Show.new()
    lift = show.add_moving_scope(() => {
      _ = Timer.sleep(1s)
      panic("the lift's driver has a bug")
    })

    show.attach(show.add_cue(100ms), lift, () => Diary.note("start up"))
    var player = Player.new(show)
    Diary.set_clock(0s)
    player.jump_to(0s)
    _ = Timer.sleep(2s)
    expect player.moving_scopes() == []
    player.follow(100ms)
    expect Diary.take_log() == "start up (2s)"
  })
}
