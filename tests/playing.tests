import timecue { Player, Show }
import ./support/stage { FakeStage, Stage, tempest }

with Stage = FakeStage {}

const frame = 40ms
const starting_states: List<Text> = ["dark", "silence", "lift down"]

// Gives the player a reading for each frame, from where it is to `end`.
fn play_until(edit player: Player, end: Duration) {
  while player.position is some(position) and position < end {
    player.follow(min(position + frame, end))
  }
}

test "continuous play runs each action once, by time and then by scope" {
  timecue.session(() => {
    var player = Player.new(tempest())
    player.follow(0s)
    expect Stage.take_log() == starting_states
    play_until(edit player, 60s)
    expect Stage.take_log() == ["amber", "strobe", "thunder", "blue", "lift up"]
  })
}

test "a cue runs as its time is reached, and not again while the timecode rests there" {
  timecue.session(() => {
    var player = Player.new(tempest())
    player.follow(9.9s)
    player.follow(10s - 1us)
    expect Stage.take_log() == starting_states
    player.follow(10s)
    expect Stage.take_log() == ["amber"]
    player.follow(10s)
    player.follow(10.1s)
    expect Stage.take_log().is_empty()
  })
}

test "the first reading is a jump" {
  timecue.session(() => {
    var player = Player.new(tempest(), longest_step: forever)
    player.follow(20s)
    expect Stage.take_log() == ["strobe", "thunder", "lift down"]
  })
}

test "skipped cues don't run as play goes on, and nor does the one that a jump lands on" {
  timecue.session(() => {
    var player = Player.new(tempest())
    player.follow(0s)
    player.follow(20s)
    expect Stage.take_log() == starting_states + ["strobe", "thunder", "lift down"]
    play_until(edit player, 60s)
    expect Stage.take_log() == ["blue", "lift up"]
  })
}

test "after a rewind, the cues ahead run again, even those that were once skipped" {
  timecue.session(() => {
    var player = Player.new(tempest())
    player.follow(45s)
    _ = Stage.take_log()
    player.follow(15s)
    expect Stage.take_log() == ["amber", "silence", "lift down"]
    play_until(edit player, 25s)
    expect Stage.take_log() == ["strobe", "thunder"]
  })
}

test "the smallest step backward is a jump" {
  timecue.session(() => {
    var player = Player.new(tempest(), longest_step: forever)
    player.follow(10s)
    _ = Stage.take_log()
    player.follow(10s - 1us)
    expect Stage.take_log() == starting_states
  })
}

test "a step of longest_step is play, and a longer one is a jump" {
  timecue.session(() => {
    var player = Player.new(tempest(), longest_step: 25s)
    player.follow(0s)
    player.follow(25s)
    expect Stage.take_log() == starting_states + ["amber", "strobe", "thunder"]
    player.follow(50s + 1us)
    expect Stage.take_log() == ["blue", "thunder", "lift up"]
  })
}

test "by default, a step of 500 ms is play, and a longer one is a jump" {
  timecue.session(() => {
    var player = Player.new(tempest())
    player.follow(9.5s)
    player.follow(10s)
    expect Stage.take_log() == starting_states + ["amber"]
    player.follow(10.5s + 1us)
    expect Stage.take_log() == ["amber", "silence", "lift down"]
  })
}

test "cues at the same time all run, in the order that they were added" {
  timecue.session(() => {
    var show = Show.new()
    lights = show.add_scope(() => Stage.set("dark"))
    sound = show.add_scope(() => Stage.set("silence"))
    first = show.add_cue(5s)
    second = show.add_cue(5s)
    show.attach(second, lights, () => Stage.set("second"))
    show.attach(first, sound, () => Stage.set("bell"))
    show.attach(first, lights, () => Stage.set("first"))

    var player = Player.new(show)
    player.follow(4.9s)
    player.follow(5s)
    expect Stage.take_log() == ["dark", "silence", "first", "bell", "second"]
  })
}

test "an empty show recalls nothing" {
  timecue.session(() => {
    var player = Player.new(Show.new())
    for position in [0s, 40ms, -forever, forever] { player.follow(position) }
    expect Stage.take_log().is_empty()
  })
}
