// A call that runs past its deadline leaves the revolve's next move waiting for its turn.

import tasks
import timecue
import ./support/diary { Diary, Entries }
import ./support/machine { Machine }
import ./support/theatre { Theatre }

with Diary = Entries {}

// Returns at 6 s. "front" will end at 8 s, and the cues up to the position are waiting for it.
fn with_moves_waiting(can_stop: Bool, position: Duration) -> Theatre {
  revolve = Machine { travel: if can_stop { 20s } else { 8s }, braking: 8s, can_stop }
  var theatre = Theatre.with_a_revolve(revolve, [(100ms, "back"), (200ms, "side")])
  _ = tasks.within(1s, () => theatre.player.follow(position))
  expect Diary.take_log() == (if can_stop { "brake front (0s)" } else { "" }) and Diary.now() == 6s
  theatre
}

fn end_of_front(can_stop: Bool) -> Str {
  if can_stop { "halt front (8s)" } else { "reach front (8s)" }
}

fn stop_either_way(edit theatre: Theatre) {
  if each(true, false) { theatre.player.stop_all_moves() } else { theatre.stop(:revolve) }
}

test "a waiting move never starts after a stop by hand" {
  can_stop = each(true, false)
  position = each(100ms, 200ms)
  timecue.session(() => {
    var theatre = with_moves_waiting(can_stop, position)
    stop_either_way(edit theatre)
    expect Diary.now() == 8s
    expect theatre.player.position == position and theatre.moving() == []
  })

  expect Diary.take_log() == end_of_front(can_stop)
}

test "nor does it after a stop that's late itself" {
  can_stop = each(true, false)
  timecue.session(() => {
    var theatre = with_moves_waiting(can_stop, position: each(100ms, 200ms))
    _ = tasks.within(0s, () => {
      _ = tasks.sleep(1s)
      stop_either_way(edit theatre)
    })
  })

  expect Diary.take_log() == end_of_front(can_stop)
}

test "a waiting move never starts after a jump, whether it's reported or not, late or not" {
  can_stop = each(true, false)
  timecue.session(() => {
    var theatre = with_moves_waiting(can_stop, position: each(100ms, 200ms))
    _ = tasks.within(each(0s, forever), () => {
      if each(true, false) { theatre.player.jump_to(0s) } else { theatre.player.follow(0s) }
    })
  })

  end = if can_stop { 28s } else { 16s }
  expect Diary.take_log()
    == "dark (6s), {end_of_front(can_stop)}, start front (8s), reach front ({end})"
}

test "a stop by hand waits for a move whose turn has come, and calls off the one behind it" {
  can_stop = each(true, false)
  timecue.session(() => {
    var theatre = with_moves_waiting(can_stop, position: 200ms)
    _ = tasks.sleep(4s)
    stop_either_way(edit theatre)
    expect Diary.now() == 16s
  })

  end = if can_stop { "brake back (8s), halt back (16s)" } else { "reach back (16s)" }
  expect Diary.take_log() == "{end_of_front(can_stop)}, start back (8s), {end}"
}

test "with no jump, and no stop of their scope, waiting moves start in order" {
  timecue.session(() => {
    var theatre = with_moves_waiting(can_stop: false, position: 200ms)
    if each(true, false) { theatre.stop(:lights) }
  })

  expect Diary.take_log()
    == "reach front (8s), start back (8s), reach back (16s), start side (16s), reach side (24s)"
}
