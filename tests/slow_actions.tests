// Plays shows whose ordinary actions keep the host waiting.

import clock { Timer }
import runs
import tasks
import timecue { Player, Show }
import ./support/stage { FakeStage, Stage }

with Stage = FakeStage {}

// Unlike `tasks.sleep`, a Timer waits for exactly as long as it's asked to.
fn set_slowly(state: Str) {
  _ = Timer.sleep(5s)
  Stage.set(state)
}

// The lift is an ordinary scope here. Its actions take five seconds, and two lighting cues fall
// while it's rising.
fn slow_show() -> Show {
  var show = Show.new()
  lights = show.add_scope(() => Stage.set("dark"))
  lift = show.add_scope(() => set_slowly("lift down"))
  show.attach(show.add_cue(10s), lift, () => set_slowly("lift up"))
  show.attach(show.add_cue(11s), lights, () => Stage.set("red"))
  show.attach(show.add_cue(12s), lights, () => Stage.set("blue"))
  show.attach(show.add_cue(17s), lights, () => Stage.set("green"))
  show
}

const whole_show: List<Text> = ["dark", "lift down", "lift up", "red", "blue", "green"]

// Returns a player that has just played to 10 s, and waited five seconds there for the lift.
fn after_the_lift() -> Player {
  var player = Player.new(slow_show())
  player.jump_to(9.96s)
  _ = Timer.sleep(1s)
  player.follow(10s)
  expect Stage.take_log() == ["dark", "lift down", "lift up"]
  player
}

test "the cues in a wait run late, whether play was slow, fast or stopped during it" {
  timecue.session(() => {
    var player = after_the_lift()
    player.follow(each(14.25s, 15.75s, 12s))
    expect Stage.take_log() == ["red", "blue"]
  })
}

test "a stale reading doesn't make a jump of the gap after it" {
  timecue.session(() => {
    var player = after_the_lift()
    player.follow(10.04s)
    expect Stage.take_log().is_empty()
    player.follow(15s)
    expect Stage.take_log() == ["red", "blue"]
  })
}

test "slow actions don't turn continuous play into jumps" {
  timecue.session(() => {
    var player = Player.new(slow_show())
    start = Clock.monotonic()
    while Clock.monotonic() - start < 20s {
      player.follow(Clock.monotonic() - start)
      _ = tasks.sleep(40ms)
    }

    expect Stage.take_log() == whole_show
  })
}

test "after a slow action, a host may pass on every reading that queued up" {
  timecue.session(() => {
    var player = Player.new(slow_show())
    for frame in 0..=20s / 40ms { player.follow(frame * 40ms) }
    expect Stage.take_log() == whole_show
  })
}

test "the gap that a slow merged recall leaves is play, whichever call made the jump" {
  timecue.session(() => {
    var player = Player.new(slow_show())
    if each(true, false) { player.jump_to(10.5s) } else { player.follow(10.5s) }
    expect Stage.take_log() == ["dark", "lift up"]
    player.follow(15.5s)
    expect Stage.take_log() == ["red", "blue"]
  })
}

test "a step of longest_step plus the allowance is play, and a longer one is a jump" {
  (position, expected) = each((16.75s, "red, blue"), (16.75s + 1us, "blue, lift up"))
  timecue.session(() => {
    var player = after_the_lift()
    player.follow(position)
    expect Stage.take_log().join(", ") == expected
  })
}

test "each step of play uses up its own length of the allowance" {
  (position, expected) =
    each((16.75s, ""), (16.75s + 1us, "blue, lift up"), (17s, "green, lift up"))
  timecue.session(() => {
    var player = after_the_lift()
    player.follow(15s)
    expect Stage.take_log() == ["red", "blue"]
    player.follow(position)
    expect Stage.take_log().join(", ") == expected
  })
}

test "the allowance lapses longest_step after the last action, whatever readings come between" {
  (extra_pause, expected) = each((0s, "red, blue"), (1us, "blue, lift up"))
  timecue.session(() => {
    var player = after_the_lift()
    _ = Timer.sleep(300ms)
    player.follow(10s)
    expect Stage.take_log().is_empty()

    // In a test, a Timer only waits for whole milliseconds.
    Clock.monotonic.answer_next(Clock.monotonic() + 200ms + extra_pause)
    _ = Timer.sleep(200ms + extra_pause)
    player.follow(15s)
    expect Stage.take_log().join(", ") == expected
  })
}

test "a jump clears the allowance before it adds its own time" {
  (position, expected) = each((17.25s, "red, blue, green"), (17.25s + 1us, "green, lift up"))
  timecue.session(() => {
    var player = after_the_lift()
    if each(true, false) {
      player.jump_to(10.5s)
    } else {
      player.follow(30s)
      _ = Stage.take_log()
      player.follow(10.5s)
    }

    expect Stage.take_log() == ["dark", "lift up"]
    player.follow(position)
    expect Stage.take_log().join(", ") == expected
  })
}

// The first jump leaves 6.25 s, the step uses up 40 ms of it, and the lift adds another 6.25 s.
test "in play, a slow action adds to what's left of the allowance" {
  (position, expected) = each((22.96s, "red, blue, green"), (22.96s + 1us, "green, lift up"))
  timecue.session(() => {
    var player = Player.new(slow_show())
    player.jump_to(9.96s)
    player.follow(10s)
    expect Stage.take_log() == ["dark", "lift down", "lift up"]
    player.follow(position)
    expect Stage.take_log().join(", ") == expected
  })
}

test "a skip that's made during a slow action is still a jump if it goes back or far ahead" {
  (position, expected) = each((10s - 1us, "dark, lift down"), (60s, "green, lift up"))
  timecue.session(() => {
    var player = after_the_lift()
    player.follow(position)
    expect Stage.take_log().join(", ") == expected
  })
}

test "a skip that fits in the allowance is a jump if the host reports it" {
  timecue.session(() => {
    var player = after_the_lift()
    player.jump_to(12s)
    expect Stage.take_log() == ["blue", "lift up"]
  })
}

test "an action can leave its slow work running while later cues play" {
  timecue.session(() => {
    var show = Show.new()
    lights = show.add_scope(() => Stage.set("dark"))
    lift = show.add_scope(() => Stage.set("lift down"))
    show.attach(show.add_cue(100ms), lift, () => _ = runs.start(() => set_slowly("lift up")))
    show.attach(show.add_cue(200ms), lights, () => Stage.set("red"))

    var player = Player.new(show)
    for position in [0s, 100ms, 200ms] { player.follow(position) }
  })

  expect Stage.take_log() == ["dark", "lift down", "red", "lift up"]
}

// Working out a large show's merged recall takes real time, but none in a test. So the clock's
// first answer is set back, as if some had gone by between that and the first action. The call then
// takes 6.000007 s, and a quarter of that rounds down to 1.500001 s.
test "the time that the player takes to work out a recall counts toward the wait" {
  (position, expected) = each((18.5s + 8us, "red, blue, green"), (18.5s + 9us, "green, lift up"))
  timecue.session(() => {
    var player = Player.new(slow_show())
    Clock.monotonic.answer_next(Clock.monotonic() - 1s - 7us)
    player.follow(10.5s)
    expect Stage.take_log() == ["dark", "lift up"]
    player.follow(position)
    expect Stage.take_log().join(", ") == expected
  })
}

// Plays from 0 s to 30 s, at a percentage of normal speed. Readings wait in a queue of 32, which
// loses its oldest or its newest when it's full. Like a real host's, it fills during a slow action.
fn play_through_queue(edit player: Player, speed: Int, loses_oldest: Bool) {
  start = Clock.monotonic()
  var queue = Deque<Duration>(), next_frame = 0s
  while next_frame <= 30s or not queue.is_empty() {
    while next_frame <= min((Clock.monotonic() - start) * speed / 100, 30s) {
      queue.push_back(next_frame)
      if queue.size > 32 {
        _ = if loses_oldest { queue.pop_front() } else { queue.pop_back() }
      }

      next_frame += 40ms
    }

    if queue.pop_front() is some(position) {
      player.follow(position)
    } else {
      _ = Timer.sleep(40ms)
    }
  }
}

test "a full queue may lose readings, at up to 125% speed" {
  timecue.session(() => {
    var player = Player.new(slow_show())
    play_through_queue(edit player, speed: each(85, 100, 125), loses_oldest: each(true, false))
    expect Stage.take_log() == whole_show
  })
}

// The timecode is at 11.25 s when the slow action ends, and goes on at 125% speed.
test "in fast play, the timecode mustn't move on by more than longest_step after the last action" {
  (longest_step, pause, position, expected) = each(
    (500ms, 400ms, 11.75s, "thunder, rain"),
    (500ms, 440ms, 11.8s, "rain"),
    (625ms, 500ms, 11.875s, "thunder, rain"),
  )
  timecue.session(() => {
    var show = Show.new()
    sound = show.add_scope(() => {})
    show.attach(show.add_cue(10s), sound, () => _ = Timer.sleep(1s))
    show.attach(show.add_cue(10.5s), sound, () => Stage.set("thunder"))
    show.attach(show.add_cue(11s), sound, () => Stage.set("rain"))

    var player = Player.new(show, longest_step)
    player.jump_to(9.96s)
    player.follow(10s)
    _ = Timer.sleep(pause)
    player.follow(position)
    expect Stage.take_log().join(", ") == expected
  })
}

test "with a longest_step of forever, a host may lose readings at any speed" {
  timecue.session(() => {
    var player = Player.new(slow_show(), longest_step: forever)
    play_through_queue(edit player, speed: each(85, 100, 115, 200), loses_oldest: each(true, false))
    expect Stage.take_log() == whole_show
  })
}

test "players in tasks of their own don't take each other's slow actions for jumps" {
  timecue.session(() => {
    start = Clock.monotonic()
    tasks.each_index(2, f: _ => {
      var player = Player.new(slow_show())
      while Clock.monotonic() - start < 20s {
        player.follow(Clock.monotonic() - start)
        _ = Timer.sleep(40ms)
      }
    })
  })

  expect Stage.take_log().sorted() == (whole_show + whole_show).sorted()
}
