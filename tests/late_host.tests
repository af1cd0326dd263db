// Calls the player past a deadline. It can then only wait 5 s more for a move to end, so the next
// move may be left waiting for its turn.

import clock { Timer }
import runs
import tasks
import timecue { Player, Show }
import ./support/diary { Diary, Entries }
import ./support/machine { Machine, usual_lift }
import ./support/theatre { Theatre }

with Diary = Entries {}

test "a move outlasts the deadline and the task of the call that started it" {
  timecue.session(() => {
    tasks.each_index(1, f: _ => {
      var theatre = Theatre.before_the_scene()
      _ = tasks.within(100ms, () => theatre.play_to(10s))
    })
  })

  expect Diary.take_log() == "reach up (15s)"
}

test "a host whose deadline has passed still waits for moves to brake" {
  timecue.session(() => {
    var theatre = Theatre.before_the_scene()
    _ = theatre.play_to(12.4s)
    _ = tasks.within(each(0s, 100ms), () => {
      theatre.player.jump_to(5s)
      theatre.player.stop_all_moves()
    })

    expect Diary.take_log()
      == "brake up (12.4s), brake side (12.4s), dark (12.4s), halt up (13.4s), "
        + "start down (13.4s), halt side (14.4s), start front (14.4s), "
        + "brake down (14.4s), brake front (14.4s), halt down (15.4s), halt front (16.4s)"
  })
}

// Stet lets the player wait for 5 s past a deadline, and this lift takes 30 s to brake.
fn with_an_interrupted_host() -> Theatre {
  var theatre = Theatre.before_the_scene(Machine { ..usual_lift, braking: 30s })
  _ = theatre.play_to(10.4s)
  _ = tasks.within(100ms, () => theatre.player.jump_to(5s))
  expect Diary.take_log() == "brake up (10.4s), dark (10.4s), start front (15.5s)"
  expect theatre.moving() == [:lift, :revolve]
  theatre
}

test "if the player can't wait for a move to end, its replacement does" {
  timecue.session(() => _ = with_an_interrupted_host())
  expect Diary.take_log()
    == "reach front (23.5s), halt up (40.4s), start down (40.4s), reach down (45.4s)"
}

test "a move that a cue replaces while it waits for its turn is still started, and then stopped" {
  timecue.session(() => {
    var theatre = with_an_interrupted_host()
    if each(true, false) {
      theatre.player.follow(10s)
    } else {
      _ = tasks.within(0s, () => theatre.player.follow(10s))
    }
  })

  lift_events = Diary.take_log()
    .split_text(", ")
    .filter(event => { event.contains(" up ") or event.contains(" down ") })

  expect lift_events.join(", ")
    == "halt up (40.4s), start down (40.4s), brake down (40.4s), halt down (70.4s), "
      + "start up (70.4s), reach up (75.4s)"
}

// Stet ends a run that tries to wait some 1,000 times once it's 5 s past its deadline.
test "a very late host that's in a run still tells every move to stop" {
  timecue.session(() => {
    _ = runs.start(() => {
      var show = Show.new()
      for _ in 0..1200 { _ = show.add_moving_scope(() => _ = Timer.sleep(1h)) }
      var player = Player.new(show)
      player.follow(0s)
      _ = tasks.within(0s, () => {
        _ = Timer.sleep(1s)
        _ = tasks.uncanceled(forever, () => Timer.sleep(6s))
        player.stop_all_moves()
      })

      Diary.note("{player.moving_scopes().size} moving")
    })
  })

  expect Diary.take_log().starts_with("0 moving")
}

test "a late host stops waiting, but the turn goes on and its replacement waits for it" {
  (then_stops, replacement) = each((false, ", start side ({24h})"), (true, ""))
  timecue.session(() => {
    var theatre = Theatre.on_a_long_turn()
    _ = tasks.within(1s, () => {
      theatre.player.jump_to(10s)
      if then_stops { theatre.player.stop_all_moves() }
    })

    expect Diary.take_log() == "dark (0s)" and Diary.now() == 6s
    expect theatre.moving() == [:revolve]
  })

  expect Diary.take_log() == "reach front ({24h}){replacement}"
}

test "a late host waits in full if it shields its call" {
  timecue.session(() => {
    var theatre = Theatre.on_a_long_turn()
    _ = tasks.within(
      each(0s, 1s),
      () => tasks.uncanceled(forever, () => theatre.player.stop_all_moves()),
    )
    expect Diary.take_log() == "reach front ({24h})"
  })
}

// Returns at 6 s. "front" will end at 8 s, and the cues up to the position are waiting for it.
fn with_moves_waiting(can_stop: Bool, position: Duration) -> Theatre {
  revolve = Machine { travel: if can_stop { 20s } else { 8s }, braking: 8s, can_stop }
  var theatre = Theatre.with_a_revolve(revolve, [(100ms, "back"), (200ms, "side")])
  _ = tasks.within(1s, () => theatre.player.follow(position))
  expect Diary.take_log() == (if can_stop { "brake front (0s)" } else { "" }) and Diary.now() == 6s
  theatre
}

fn end_of_front(can_stop: Bool) -> Str {
  if can_stop { "halt front (8s)" } else { "reach front (8s)" }
}

fn stop_either_way(edit theatre: Theatre) {
  if each(true, false) { theatre.player.stop_all_moves() } else { theatre.stop(:revolve) }
}

test "a waiting move never starts after a stop by hand" {
  can_stop = each(true, false)
  position = each(100ms, 200ms)
  timecue.session(() => {
    var theatre = with_moves_waiting(can_stop, position)
    stop_either_way(edit theatre)
    expect Diary.now() == 8s
    expect theatre.player.position == position and theatre.moving() == []
  })

  expect Diary.take_log() == end_of_front(can_stop)
}

test "a waiting move never starts after a stop by hand that's late itself" {
  can_stop = each(true, false)
  timecue.session(() => {
    var theatre = with_moves_waiting(can_stop, position: each(100ms, 200ms))
    _ = tasks.within(0s, () => {
      _ = tasks.sleep(1s)
      stop_either_way(edit theatre)
    })
  })

  expect Diary.take_log() == end_of_front(can_stop)
}

test "a waiting move never starts after a jump, whether it's reported or not, late or not" {
  can_stop = each(true, false)
  timecue.session(() => {
    var theatre = with_moves_waiting(can_stop, position: each(100ms, 200ms))
    _ = tasks.within(each(0s, forever), () => {
      if each(true, false) { theatre.player.jump_to(0s) } else { theatre.player.follow(0s) }
    })
  })

  end = if can_stop { 28s } else { 16s }
  expect Diary.take_log()
    == "dark (6s), {end_of_front(can_stop)}, start front (8s), reach front ({end})"
}

test "a stop by hand waits for a move whose turn has come, and calls off the one behind it" {
  can_stop = each(true, false)
  timecue.session(() => {
    var theatre = with_moves_waiting(can_stop, position: 200ms)
    _ = tasks.sleep(4s)
    stop_either_way(edit theatre)
    expect Diary.now() == 16s
  })

  end = if can_stop { "brake back (8s), halt back (16s)" } else { "reach back (16s)" }
  expect Diary.take_log() == "{end_of_front(can_stop)}, start back (8s), {end}"
}

test "with no jump, and no stop of their scope, waiting moves start in order" {
  timecue.session(() => {
    var theatre = with_moves_waiting(can_stop: false, position: 200ms)
    if each(true, false) { theatre.stop(:lights) }
  })

  expect Diary.take_log()
    == "reach front (8s), start back (8s), reach back (16s), start side (16s), reach side (24s)"
}
