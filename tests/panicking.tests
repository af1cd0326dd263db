// Plays a show whose lift has a bug: its move panics as soon as it's told to stop.

import runs
import sim
import tasks
import timecue { Player, Show }
import ./support/diary { Diary, Entries }
import ./support/machine { Machine }
import ./support/theatre { Part, Theatre }

with Diary = Entries {}

const faulty_lift = Machine { travel: 5s, has_bug: true }

// Returns once the lift, a truck and a revolve that can't stop have all been moving for 1 s.
fn with_three_moving(lift: Machine = faulty_lift) -> Theatre {
  revolve = Machine { travel: 8s, braking: 1s, can_stop: false }
  var theatre = Theatre.new([
    Part {
      department: :lift,
      machine: lift,
      start: "up",
      cues: [(100ms, "down")],
      at_once: ["down"],
    },
    Part { department: :truck, machine: Machine { travel: 5s, braking: 1s }, start: "on" },
    Part { department: :revolve, machine: revolve, start: "side" },
  ])

  theatre.player.follow(0s)
  _ = tasks.sleep(1s)
  expect Diary.take_log() == "start up (0s), start on (0s), start side (0s)"
  sim.allow_panics(1)
  theatre
}

test "a stop by hand carries on past a move that panics on hearing it" {
  timecue.session(() => {
    var theatre = with_three_moving()
    theatre.player.stop_all_moves()
    expect Diary.take_log() == "brake on (1s), halt on (2s), reach side (8s)" and Diary.now() == 8s
    expect theatre.moving() == [] and sim.panic_count() == 1
  })
}

test "so does a jump" {
  timecue.session(() => {
    var theatre = with_three_moving()
    if each(true, false) { theatre.player.jump_to(0s) } else { theatre.player.follow(-1s) }
    expect Diary.take_log()
      == "brake on (1s), start up (1s), halt on (2s), start on (2s), reach up (6s), "
        + "reach on (7s), reach side (8s), start side (8s)"
    expect sim.panic_count() == 1
  })
}

test "so do a cue and a stop of just that scope, and the other moves run to their ends" {
  (is_cue, recall) = each((true, "start down (1s), "), (false, ""))
  timecue.session(() => {
    var theatre = with_three_moving()
    if is_cue { theatre.player.follow(100ms) } else { theatre.stop(:lift) }
    expect Diary.now() == 1s and sim.panic_count() == 1
  })

  expect Diary.take_log() == "{recall}reach on (5s), reach side (8s)"
}

test "the panic doesn't reach whoever started the host's run, even if a cleanup panics too" {
  (panics, has_bad_cleanup) = each((1, false), (2, true))
  sim.allow_panics(panics)
  timecue.session(() => {
    _ = runs.start(() => {
      var show = Show.new()
      _ = show.add_moving_scope(() => {
        _exit = runs.on_exit(() => if has_bad_cleanup { panic("so has its cleanup") })
        faulty_lift.move_to("up")
      })

      var player = Player.new(show)
      Diary.set_clock(0s)
      player.follow(0s)
      player.stop_all_moves()
      Diary.note("stopped")
    })
  })

  expect Diary.take_log() == "start up (0s), stopped (0s)"
}

test "the panicked move's cleanup holds up its own recall, and no other move's braking" {
  timecue.session(() => {
    var theatre = with_three_moving(Machine { ..faulty_lift, switching_off: 3s })
    theatre.player.jump_to(0s)
    expect Diary.take_log()
      == "brake on (1s), halt on (2s), switch off (4s), start up (4s), start on (4s), "
        + "reach side (8s), start side (8s)"
  })
}

test "a move that panics before its first wait still panics the player's call" {
  sim.allow_panics(1)
  expect tasks.isolated(() => timecue.session(() => {
    var show = Show.new()
    _ = show.add_moving_scope(() => panic("the lift's driver has a bug"), each(true, false))
    var player = Player.new(show)
    player.follow(0s)
  })) fails tasks.StopReport { reason: :panic, .. }
}
