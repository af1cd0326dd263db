// Plays moves that panic: before their first wait, after it, or on hearing a stop.

import runs
import sim
import tasks
import timecue { Player, Show }
import ./support/diary { Diary, Entries }
import ./support/importing { is_imported }
import ./support/machine { Machine }
import ./support/stopwatch { running_time }
import ./support/theatre { Part, Theatre }

with Diary = Entries {}

const faulty_lift = Machine { travel: 5s, has_bug: true }

// Returns once the lift, a truck and a revolve that can't stop have all been moving for 1 s.
fn with_three_moving(lift: Machine = faulty_lift) -> Theatre {
  revolve = Machine { travel: 8s, braking: 1s, can_stop: false }
  var theatre = Theatre.new([
    Part {
      department: :lift,
      machine: lift,
      start: "up",
      cues: [(100ms, "down")],
      at_once: ["down"],
    },
    Part { department: :truck, machine: Machine { travel: 5s, braking: 1s }, start: "on" },
    Part { department: :revolve, machine: revolve, start: "side" },
  ])

  theatre.player.follow(0s)
  _ = tasks.sleep(1s)
  expect Diary.take_log() == "start up (0s), start on (0s), start side (0s)"
  sim.allow_panics(1)
  theatre
}

test "a stop by hand carries on past a move that panics on hearing it" {
  timecue.session(() => {
    var theatre = with_three_moving()
    theatre.player.stop_all_moves()
    expect Diary.take_log() == "brake on (1s), halt on (2s), reach side (8s)" and Diary.now() == 8s
    expect theatre.moving() == [] and sim.panic_count() == 1
  })
}

test "a jump carries on past a move that panics on hearing the stop" {
  timecue.session(() => {
    var theatre = with_three_moving()
    if each(true, false) { theatre.player.jump_to(0s) } else { theatre.player.follow(-1s) }
    expect Diary.take_log()
      == "brake on (1s), start up (1s), halt on (2s), start on (2s), reach up (6s), "
        + "reach on (7s), reach side (8s), start side (8s)"
    expect sim.panic_count() == 1
  })
}

test "a cue or a stop of one scope carries on past its move's panic, and other moves run on" {
  (is_cue, recall) = each((true, "start down (1s), "), (false, ""))
  timecue.session(() => {
    var theatre = with_three_moving()
    if is_cue { theatre.player.follow(100ms) } else { theatre.stop(:lift) }
    expect Diary.now() == 1s and sim.panic_count() == 1
  })

  expect Diary.take_log() == "{recall}reach on (5s), reach side (8s)"
}

test "a move's panic doesn't reach whoever started the host's run, even if a cleanup panics too" {
  (panics, has_bad_cleanup) = each((1, false), (2, true))
  sim.allow_panics(panics)
  timecue.session(() => {
    _ = runs.start(() => {
      var show = Show.new()
      _ = show.add_moving_scope(() => {
        _exit = runs.on_exit(() => if has_bad_cleanup { panic("so has its cleanup") })
        faulty_lift.move_to("up")
      })

      var player = Player.new(show)
      Diary.set_clock(0s)
      player.follow(0s)
      player.stop_all_moves()
      Diary.note("stopped")
    })
  })

  expect Diary.take_log() == "start up (0s), stopped (0s)"
}

test "a panicked move's cleanup holds up its own recall, and no other move's braking" {
  timecue.session(() => {
    var theatre = with_three_moving(Machine { ..faulty_lift, switching_off: 3s })
    theatre.player.jump_to(0s)
    expect Diary.take_log()
      == "brake on (1s), halt on (2s), switch off (4s), start up (4s), start on (4s), "
        + "reach side (8s), start side (8s)"
  })
}

unique type SafetyBrake { is_shielded: Bool } cleanup brake_for_an_hour(is_shielded)

fn brake_for_an_hour(is_shielded: Bool) {
  _ = if is_shielded { tasks.uncanceled(forever, () => tasks.sleep(1h)) } else { tasks.sleep(1h) }
}

test "the cleanup of a move that panicked gets 5 s, or 10 s if it shields itself" {
  // The 10 s is Stet's limit on a package, so it doesn't apply in the package's own tests.
  shielded_end = if is_imported { 10.4s } else { 1h + 400ms }
  (is_shielded, expected) = each((false, 5.4s), (true, shielded_end))
  sim.allow_panics(1)
  time = timecue.session(() => running_time(() => {
    _brake = SafetyBrake { is_shielded }
    if tasks.sleep(1m) is not :woke { panic("a bad driver") }
  }))

  expect time == expected
}

test "a move that panics after its first wait ends alone" {
  sim.allow_panics(1)
  timecue.session(() => {
    var show = Show.new()
    lift = show.add_moving_scope(() => {
      _ = tasks.sleep(1s)
      panic("the lift's driver has a bug")
    })

    show.attach(show.add_cue(100ms), lift, () => Diary.note("start up"))
    var player = Player.new(show)
    Diary.set_clock(0s)
    player.jump_to(0s)
    _ = tasks.sleep(2s)
    expect player.moving_scopes() == []
    player.follow(100ms)
    expect Diary.take_log() == "start up (2s)"
  })
}

test "a move that panics before its first wait still panics the player's call" {
  sim.allow_panics(1)
  expect tasks.isolated(() => timecue.session(() => {
    var show = Show.new()
    _ = show.add_moving_scope(() => panic("the lift's driver has a bug"), each(true, false))
    var player = Player.new(show)
    player.follow(0s)
  })) fails tasks.StopReport { reason: :panic, .. }
}
