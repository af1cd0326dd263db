// Cancels a session from outside, while moves are running.

import tasks
import timecue
import ./support/diary { Diary, Entries }
import ./support/importing { is_imported }
import ./support/machine { Machine }
import ./support/theatre { Theatre }

with Diary = Entries {}

test "a session that's canceled stops its moves, and waits for them to brake" {
  _ = tasks.within(62s, () => timecue.session(() => {
    var theatre = Theatre.before_the_scene()
    _ = theatre.play_to(10.4s)
  }))

  expect Diary.take_log() == "brake up (11.96s), halt up (12.96s)"
}

test "a session that's canceled stops even a move that can't stop" {
  _ = tasks.within(1s, () => timecue.session(() => _ = Theatre.on_a_long_turn()))
  expect Diary.take_log() == "cut short front (1s)"
}

const cues: List<(Duration, Text)> = [(100ms, "1"), (200ms, "2"), (300ms, "3")]

fn sleep_until(time: Duration) { _ = tasks.sleep(time - Diary.now()) }

test "in a canceled session, moves that are waiting for their turns never start" {
  _ = tasks.within(1s, () => timecue.session(() => {
    var theatre =
      Theatre.with_a_revolve(Machine { travel: 20s, braking: 1s, can_stop: false }, cues)
    theatre.player.follow(300ms)
  }))

  end = if is_imported { "cut short front (6s)" } else { "halt front (7s)" }
  expect Diary.take_log() == "brake front (6s), {end}"
}

test "waiting moves never start if the session is canceled after its host has returned" {
  revolve = each(Machine { travel: 1m, braking: 1m }, Machine { travel: 1m, can_stop: false })
  simulate(except: [:task_panic], () => {
    _ = tasks.within(6s, () => timecue.session(() => {
      var theatre = Theatre.with_a_revolve(revolve, cues)
      _ = tasks.within(0s, () => theatre.player.follow(300ms))
    }))

    expect not Diary.take_log().contains("start")
  })
}

test "a host that shields itself and plays on starts no move 5 s after the session is canceled" {
  _ = tasks.within(1s, () => timecue.session(() => {
    revolve = Machine { travel: 1s, braking: 1s, can_stop: each(true, false) }
    var theatre = Theatre.with_a_revolve(revolve, cues)
    _ = tasks.sleep(2s)
    tasks.uncanceled(
      forever,
      () => for (time, cue) in [(4s, 100ms), (7s, 200ms), (10s, 300ms)] {
        sleep_until(time)
        theatre.player.follow(cue)
      },
    )
  }))

  // Where Stet's limit doesn't apply, the last move is stopped when the host returns.
  unlimited = ", start 2 (7s), reach 2 (8s), start 3 (10s), brake 3 (10s), halt 3 (11s)"
  later = if is_imported { "" } else { unlimited }
  expect Diary.take_log() == "reach front (1s), start 1 (4s), reach 1 (5s){later}"
}
