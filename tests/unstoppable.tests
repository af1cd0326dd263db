// Plays a show whose revolve can't be stopped part-way. Times are since it began to turn.

import tasks
import timecue
import ./support/diary { Diary, Entries }
import ./support/machine { Machine }
import ./support/theatre { Theatre }

with Diary = Entries {}

// Jumps to 9.96 s, and gives the reading that starts the turn.
fn turning_to_the_side(can_stop: Bool = false) -> Theatre {
  revolve = Machine { travel: 8s, braking: 8s, can_stop }
  var theatre = Theatre.with_a_revolve(revolve, [(10s, "side"), (11s, "back")], ["front", "back"])
  theatre.player.jump_to(9.96s)
  theatre.player.follow(10s)
  expect Diary.take_log() == "dark (0s), start front (0s), start side (0s)"
  theatre
}

test "a rewind waits for the revolve to finish its turn" {
  timecue.session(() => {
    var theatre = turning_to_the_side()
    _ = tasks.sleep(400ms)
    theatre.player.follow(5s)
    expect Diary.take_log() == "dark (400ms), reach side (8s), start front (8s)"
    expect Diary.now() == 8s
  })
}

test "the wait for the revolve adds to the allowance" {
  (position, expected) = each(
    (15s, "start side (8s), reach side (16s), start back (16s)"),
    (15s + 1us, "dark (8s), start back (8s)"),
  )
  timecue.session(() => {
    var theatre = turning_to_the_side()
    _ = tasks.sleep(400ms)
    theatre.player.follow(5s)
    _ = Diary.take_log()
    theatre.player.follow(position)
    expect Diary.take_log() == expected
  })
}

test "the next cue waits for the revolve to finish its turn" {
  timecue.session(() => {
    var theatre = turning_to_the_side()
    for frame in 1..=25 {
      expect Diary.take_log() == ""
      _ = tasks.sleep(40ms)
      theatre.player.follow(10s + frame * 40ms)
    }

    expect Diary.take_log() == "reach side (8s), start back (8s)"
  })
}

test "a stop by hand returns once the revolve has finished its turn" {
  timecue.session(() => {
    var theatre = turning_to_the_side()
    _ = tasks.sleep(400ms)
    if each(true, false) { theatre.stop(:revolve) } else { theatre.player.stop_all_moves() }

    expect Diary.take_log() == "reach side (8s)" and Diary.now() == 8s
    expect theatre.moving() == [] and theatre.player.position == 10s
  })
}

test "a jump late in the turn waits for the rest of it" {
  timecue.session(() => {
    var theatre = turning_to_the_side()
    _ = tasks.sleep(3.4s)
    theatre.player.jump_to(5s)
    expect Diary.take_log() == "dark (3.4s), reach side (8s), start front (8s)"
  })
}

test "a revolve that can stop brakes in full" {
  timecue.session(() => {
    var theatre = turning_to_the_side(can_stop: true)
    _ = tasks.sleep(400ms)
    theatre.player.follow(5s)
    expect Diary.take_log()
      == "brake side (400ms), dark (400ms), halt side (8.4s), start front (8.4s)"
  })
}

test "a starting move runs to its end too, however long, and whether or not it's shielded" {
  is_shielded = each(true, false)
  timecue.session(() => {
    var theatre = Theatre.on_a_long_turn(is_shielded)
    theatre.player.jump_to(10s)
    expect Diary.take_log() == "dark (0s), reach front ({24h}), start side ({24h})"
  })
}
