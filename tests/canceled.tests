// Cancels a session from outside, while a revolve is turning.

import runs
import tasks
import timecue { Player, Show }
import ./support/diary { Diary, Entries }
import ./support/importing { is_imported }

with Diary = Entries {}

fn turn(side: Str, time: Duration) {
  Diary.note("start {side}")
  if tasks.sleep(time) is not :woke { _ = tasks.uncanceled(forever, () => tasks.sleep(1s)) }
  Diary.note("end {side}")
}

// Gives the first reading, which starts "front".
fn with_a_turning_revolve(time: Duration, can_stop: Bool = false) -> Player {
  var show = Show.new()
  revolve = show.add_moving_scope(() => turn("front", time), can_stop)
  for cue in 1..=3 {
    show.attach(show.add_cue(cue * 100ms), revolve, () => turn("{cue}", time))
  }

  var player = Player.new(show)
  Diary.set_clock(0s)
  player.follow(0s)
  player
}

fn sleep_until(time: Duration) { _ = tasks.sleep(time - Diary.now()) }

test "moves that are waiting for their turns never start" {
  _ = tasks.within(1s, () => timecue.session(() => {
    var player = with_a_turning_revolve(20s)
    player.follow(300ms)
  }))

  end = if is_imported { 6s } else { 7s }
  expect Diary.take_log() == "start front (0s), end front ({end})"
}

test "nor do they if the host has returned, and the move ahead ends as soon as it's canceled" {
  can_stop = each(true, false)
  simulate(except: [:task_panic], () => {
    _ = tasks.within(6s, () => timecue.session(() => {
      var show = Show.new()
      revolve = show.add_moving_scope(() => wait_to_be_cut_short(can_stop), can_stop)
      for cue in 1..=3 {
        show.attach(show.add_cue(cue * 100ms), revolve, () => turn("{cue}", 1s))
      }

      var player = Player.new(show)
      player.follow(0s)
      _ = tasks.within(0s, () => player.follow(300ms))
    }))

    expect Diary.take_log() == ""
  })
}

fn wait_to_be_cut_short(can_stop: Bool) {
  _ = tasks.sleep(1m)
  if can_stop { _ = tasks.uncanceled(forever, () => tasks.sleep(1m)) }
}

test "a host that shields itself and plays on starts no move once 5 s have passed" {
  _ = tasks.within(1s, () => timecue.session(() => {
    var player = with_a_turning_revolve(1s, can_stop: each(true, false))
    _ = tasks.sleep(2s)
    tasks.uncanceled(
      forever,
      () => for (time, cue) in [(4s, 100ms), (7s, 200ms), (10s, 300ms)] {
        sleep_until(time)
        player.follow(cue)
      },
    )
  }))

  later = if is_imported { "" } else { ", start 2 (7s), end 2 (8s), start 3 (10s), end 3 (11s)" }
  expect Diary.take_log() == "start front (0s), end front (1s), start 1 (4s), end 1 (5s){later}"
}
