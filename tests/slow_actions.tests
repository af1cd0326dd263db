import clock { Timer }
import runs
import tasks
import timecue { Player, Show }
import ./stage { FakeStage, Stage }

with Stage = FakeStage {}

// Unlike `tasks.sleep`, a Timer waits for exactly as long as it's asked to.
fn move_lift(state: Str) {
  _ = Timer.sleep(5s)
  Stage.set(state)
}

// The lift takes five seconds to move, and two lighting cues fall while it's rising.
fn slow_show() -> Show {
  var show = Show.new()
  lights = show.add_scope(() => Stage.set("dark"))
  lift = show.add_scope(() => move_lift("lift down"))
  show.attach(show.add_cue(10s), lift, () => move_lift("lift up"))
  show.attach(show.add_cue(11s), lights, () => Stage.set("red"))
  show.attach(show.add_cue(12s), lights, () => Stage.set("blue"))
  show.attach(show.add_cue(17s), lights, () => Stage.set("green"))
  show
}

const whole_show: List<Text> = ["dark", "lift down", "lift up", "red", "blue", "green"]

// Returns a player that has just played to 10 s, and waited five seconds there for the lift.
fn after_the_lift() -> Player {
  var player = Player.new(slow_show())
  player.jump_to(9.96s)
  _ = Timer.sleep(1s)
  player.follow(10s)
  expect Stage.take_log() == ["dark", "lift down", "lift up"]
  player
}

test "the cues in a wait run late, whether play was slow, fast or stopped during it" {
  timecue.session(() => {
    var player = after_the_lift()
    player.follow(each(14.25s, 15.75s, 12s))
    expect Stage.take_log() == ["red", "blue"]
  })
}

test "a stale reading doesn't make a jump of the gap after it" {
  timecue.session(() => {
    var player = after_the_lift()
    player.follow(10.04s)
    expect Stage.take_log().is_empty()
    player.follow(15s)
    expect Stage.take_log() == ["red", "blue"]
  })
}

test "slow actions don't turn continuous play into jumps" {
  timecue.session(() => {
    var player = Player.new(slow_show())
    start = Clock.monotonic()
    while Clock.monotonic() - start < 20s {
      player.follow(Clock.monotonic() - start)
      _ = tasks.sleep(40ms)
    }

    expect Stage.take_log() == whole_show
  })
}

test "after a slow action, a host may pass on every reading that queued up" {
  timecue.session(() => {
    var player = Player.new(slow_show())
    for frame in 0..=20s / 40ms { player.follow(frame * 40ms) }
    expect Stage.take_log() == whole_show
  })
}

test "the gap that a slow merged recall leaves is play, whichever call made the jump" {
  timecue.session(() => {
    var player = Player.new(slow_show())
    if each(true, false) { player.jump_to(10.5s) } else { player.follow(10.5s) }
    expect Stage.take_log() == ["dark", "lift up"]
    player.follow(15.5s)
    expect Stage.take_log() == ["red", "blue"]
  })
}

test "a gap is play if it's within longest_step of the wait, on either side" {
  timecue.session(() => {
    var player = Player.new(slow_show())
    player.follow(10.5s)
    _ = Stage.take_log()
    player.follow(each(15s, 16s))
    expect Stage.take_log() == ["red", "blue"]
  })
}

test "a gap is play if it's seen within longest_step of the wait's end" {
  timecue.session(() => {
    var player = Player.new(slow_show())
    player.follow(10.5s)
    _ = Stage.take_log()
    _ = Timer.sleep(500ms)
    player.follow(15.5s)
    expect Stage.take_log() == ["red", "blue"]
  })
}

test "only the next reading gets the allowance, even if it runs nothing" {
  timecue.session(() => {
    var player = Player.new(slow_show())
    player.follow(10.5s)
    _ = Stage.take_log()
    player.follow(10.54s)
    player.follow(15.54s)
    expect Stage.take_log() == ["blue", "lift up"]
  })
}

test "a skip that's made during a slow action is still a jump" {
  timecue.session(() => {
    var player = Player.new(slow_show())
    player.follow(10.5s)
    _ = Stage.take_log()
    position = each(12s, 14.9s, 15s - 1us, 16s + 1us, 16.1s, 60s)
    player.follow(position)
    expect Stage.take_log() == [if position < 17s { "blue" } else { "green" }, "lift up"]
  })
}

test "after a pause, a skip is a jump even if it's as long as the last action took" {
  timecue.session(() => {
    var player = Player.new(slow_show())
    player.follow(10.5s)
    _ = Stage.take_log()
    _ = Timer.sleep(each(500ms + 1us, 1s))
    player.follow(15.5s)
    expect Stage.take_log() == ["blue", "lift up"]
  })
}

test "an action can leave its slow work running while later cues play" {
  timecue.session(() => {
    var show = Show.new()
    lights = show.add_scope(() => Stage.set("dark"))
    lift = show.add_scope(() => Stage.set("lift down"))
    show.attach(show.add_cue(100ms), lift, () => _ = runs.start(() => move_lift("lift up")))
    show.attach(show.add_cue(200ms), lights, () => Stage.set("red"))

    var player = Player.new(show)
    for position in [0s, 100ms, 200ms] { player.follow(position) }
  })

  expect Stage.take_log() == ["dark", "lift down", "red", "lift up"]
}

// Working out a large show's merged recall takes real time, but none in a test. So the clock's
// first answer is set back, as if a second had gone by between that and the first action.
test "the time that the player takes to work out a recall counts toward the wait" {
  timecue.session(() => {
    var player = Player.new(slow_show())
    start = Clock.monotonic()
    _ = Timer.sleep(1s)
    Clock.monotonic.answer_next(start)
    player.follow(10.5s)
    expect Stage.take_log() == ["dark", "lift up"]
    player.follow(16.5s)
    expect Stage.take_log() == ["red", "blue"]
  })
}

// Plays from 0 s to 30 s, at a percentage of normal speed. Readings wait in a queue of 32, which
// loses its oldest or its newest when it's full. Like a real host's, it fills during a slow action.
fn play_through_queue(edit player: Player, speed: Int, loses_oldest: Bool) {
  start = Clock.monotonic()
  var queue = Deque<Duration>(), next_frame = 0s
  while next_frame <= 30s or not queue.is_empty() {
    while next_frame <= min((Clock.monotonic() - start) * speed / 100, 30s) {
      queue.push_back(next_frame)
      if queue.size > 32 {
        _ = if loses_oldest { queue.pop_front() } else { queue.pop_back() }
      }

      next_frame += 40ms
    }

    if queue.pop_front() is some(position) {
      player.follow(position)
    } else {
      _ = Timer.sleep(40ms)
    }
  }
}

test "a full queue may lose readings, at up to 125% speed" {
  timecue.session(() => {
    var player = Player.new(slow_show())
    play_through_queue(edit player, speed: each(85, 100, 125), loses_oldest: each(true, false))
    expect Stage.take_log() == whole_show
  })
}

test "with a longest_step of forever, a host may lose readings at any speed" {
  timecue.session(() => {
    var player = Player.new(slow_show(), longest_step: forever)
    play_through_queue(edit player, speed: each(85, 100, 115), loses_oldest: each(true, false))
    expect Stage.take_log() == whole_show
  })
}

test "players in tasks of their own don't take each other's slow actions for jumps" {
  timecue.session(() => {
    start = Clock.monotonic()
    tasks.each_index(2, f: _ => {
      var player = Player.new(slow_show())
      while Clock.monotonic() - start < 20s {
        player.follow(Clock.monotonic() - start)
        _ = Timer.sleep(40ms)
      }
    })
  })

  expect Stage.take_log().sorted() == (whole_show + whole_show).sorted()
}
