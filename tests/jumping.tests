import timecue { Player, Show }
import ./support/stage { FakeStage, Stage, tempest }

with Stage = FakeStage {}

test "a jump recalls each scope once, to its latest cue" {
  timecue.session(() => {
    var player = Player.new(tempest())
    expect player.position is none and Stage.take_log().is_empty()
    player.jump_to(45s)
    expect player.position == 45s
    expect Stage.take_log() == ["blue", "thunder", "lift up"]
  })
}

test "a cue counts from exactly its own time" {
  timecue.session(() => {
    var player = Player.new(tempest())
    player.jump_to(20s - 1us)
    expect Stage.take_log() == ["amber", "silence", "lift down"]
    player.jump_to(20s)
    expect Stage.take_log() == ["strobe", "thunder", "lift down"]
  })
}

test "a backward jump restores earlier values, and then the starting states" {
  timecue.session(() => {
    var player = Player.new(tempest())
    player.jump_to(45s)
    _ = Stage.take_log()
    player.jump_to(15s)
    expect Stage.take_log() == ["amber", "silence", "lift down"]
    player.jump_to(-5s)
    expect Stage.take_log() == ["dark", "silence", "lift down"]
  })
}

test "a jump recalls even the scopes that it doesn't change" {
  timecue.session(() => {
    var player = Player.new(tempest())
    for _ in 0..2 {
      player.jump_to(25s)
      expect Stage.take_log() == ["strobe", "thunder", "lift down"]
    }
  })
}

test "of two cues at the same time, the one that was added later wins" {
  timecue.session(() => {
    var show = Show.new()
    lights = show.add_scope(() => Stage.set("dark"))
    first = show.add_cue(5s)
    second = show.add_cue(5s)
    show.attach(second, lights, () => Stage.set("second"))
    show.attach(first, lights, () => Stage.set("first"))

    var player = Player.new(show)
    player.jump_to(5s)
    expect Stage.take_log() == ["second"]
  })
}
