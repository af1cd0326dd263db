// Brakes a lift's two motors together, in the way that README.md shows.

import tasks
import timecue { Player, Show }
import ./support/diary { Diary, Entries }

with Diary = Entries {}

fn raise_lift(braking: Duration) {
  Diary.note("start up")
  if tasks.sleep(1m) is :woke { return }

  tasks.uncanceled(forever, () => tasks.each_index(2, f: _ => {
    Diary.note(if tasks.sleep(braking) is :woke { "halt motor" } else { "cut short" })
  }))
}

// Gives the reading that starts the lift, and lets it rise for 0.4 s.
fn with_a_rising_lift(braking: Duration) -> Player {
  var show = Show.new()
  lift = show.add_moving_scope(() => Diary.note("start down"))
  show.attach(show.add_cue(10s), lift, () => raise_lift(braking))
  show.attach(show.add_cue(10.2s), lift, () => raise_lift(braking))
  show.attach(show.add_cue(10.4s), lift, () => Diary.note("start down"))

  var player = Player.new(show)
  Diary.set_clock(0s)
  player.follow(10s)
  _ = tasks.sleep(400ms)
  expect Diary.take_log() == "start up (0s)"
  player
}

test "a rewind waits for both motors to brake in full" {
  timecue.session(() => {
    var player = with_a_rising_lift(braking: 8s)
    player.follow(5s)
    expect Diary.take_log() == "halt motor (8.4s), halt motor (8.4s), start down (8.4s)"
  })
}

test "a stop by hand returns once both motors have braked in full, however long they take" {
  (braking, end) = each((8s, 8.4s), (1h, 1h + 400ms))
  timecue.session(() => {
    var player = with_a_rising_lift(braking)
    player.stop_all_moves()
    expect Diary.take_log() == "halt motor ({end}), halt motor ({end})" and Diary.now() == end
  })
}

test "both motors brake in full for a cue, even in a move that was replaced before its turn" {
  timecue.session(() => {
    var player = with_a_rising_lift(braking: 8s)
    _ = tasks.within(each(0s, forever), () => player.follow(10.4s))
  })

  expect Diary.take_log()
    == "halt motor (8.4s), halt motor (8.4s), start up (8.4s), "
      + "halt motor (16.4s), halt motor (16.4s), start down (16.4s)"
}
