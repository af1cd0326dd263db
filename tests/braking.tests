// Brakes a lift's two motors together, in the way that README.md shows.

import tasks
import timecue
import ./support/diary { Diary, Entries }
import ./support/machine { Machine }
import ./support/theatre { Part, Theatre }

with Diary = Entries {}

// Gives the reading that starts the lift, and lets it rise for 0.4 s.
fn with_a_rising_lift(braking: Duration) -> Theatre {
  lift = Part {
    department: :lift,
    machine: Machine { travel: 1m, braking, motors: 2 },
    start: "down",
    cues: [(10s, "up"), (10.2s, "up"), (10.4s, "down")],
    at_once: ["down"],
  }

  var theatre = Theatre.new([lift])
  theatre.player.follow(10s)
  _ = tasks.sleep(400ms)
  expect Diary.take_log() == "start up (0s)"
  theatre
}

test "a rewind waits for both motors to brake in full" {
  timecue.session(() => {
    var theatre = with_a_rising_lift(braking: 8s)
    theatre.player.follow(5s)
    expect Diary.take_log() == "brake up (400ms), halt up (8.4s), halt up (8.4s), start down (8.4s)"
  })
}

test "a stop by hand returns once both motors have braked in full, however long they take" {
  (braking, end) = each((8s, 8.4s), (1h, 1h + 400ms))
  timecue.session(() => {
    var theatre = with_a_rising_lift(braking)
    theatre.player.stop_all_moves()
    expect Diary.take_log() == "brake up (400ms), halt up ({end}), halt up ({end})"
      and Diary.now() == end
  })
}

test "both motors brake in full for a cue, even in a move that was replaced before its turn" {
  timecue.session(() => {
    var theatre = with_a_rising_lift(braking: 8s)
    _ = tasks.within(each(0s, forever), () => theatre.player.follow(10.4s))
  })

  expect Diary.take_log()
    == "brake up (400ms), halt up (8.4s), halt up (8.4s), start up (8.4s), "
      + "brake up (8.4s), halt up (16.4s), halt up (16.4s), start down (16.4s)"
}
