// Plays a thunderclap and a lift from a source whose readings slip back.

import clock { Timer }
import timecue { Player, Show }
import timecue/smpte { FrameRate }
import ./support/machine { Event, usual_lift }
import ./support/stage { FakeStage, Stage }

with Stage = FakeStage {}

fn report_rise(event: Event) { Stage.set("{event.words} up") }

fn storm(thunder_time: Duration = 0s) -> Show {
  var show = Show.new()
  sound = show.add_scope(() => Stage.set("quiet"))
  lift = show.add_moving_scope(() => Stage.set("start down"))
  show.attach(show.add_cue(10s), sound, () => {
    Stage.set("thunder")
    if thunder_time > 0s { _ = Timer.sleep(thunder_time) }
  })

  show.attach(show.add_cue(10.04s), lift, () => usual_lift.move(report_rise))
  show
}

// Returns a player with a tolerance of 80 ms, just before the thunder.
fn before_the_storm(thunder_time: Duration = 0s) -> Player {
  var player = Player.new(storm(thunder_time), jitter_tolerance: 80ms)
  player.jump_to(9.96s)
  _ = Stage.take_log()
  player
}

// Gives the player each reading, and returns what was logged.
fn give(edit player: Player, readings: [Duration]) -> Text {
  for reading in readings { player.follow(reading) }
  Stage.take_log().join(", ")
}

const slipping = [10s, 9.96s, 10.04s, 10.08s, 10.04s, 10.12s]

test "jitter recalls nothing, stops no move and keeps the position" {
  timecue.session(() => {
    var player = before_the_storm(), positions = List<Duration?>()
    for reading in slipping {
      player.follow(reading)
      positions.push(player.position)
    }

    expect Stage.take_log() == ["thunder", "start up"]
    expect positions == [10s, 10s, 10.04s, 10.08s, 10.08s, 10.12s]
    expect player.moving_scopes().size == 1
  })
}

test "with no tolerance, each slip is a jump" {
  timecue.session(() => {
    var player = Player.new(storm())
    player.jump_to(9.96s)
    _ = Stage.take_log()
    expect give(edit player, slipping)
      == "thunder, quiet, start down, thunder, start up, brake up, thunder, halt up, start up"
  })
}

test "a slip of the tolerance is jitter, and a longer one is a jump" {
  (slip, expected, position) =
    each((9.92s, "thunder", 10s), (9.919999s, "thunder, quiet, start down", 9.919999s))
  timecue.session(() => {
    var player = before_the_storm()
    expect give(edit player, [10s, slip]) == expected
    expect player.position == position
  })
}

test "nothing runs while the readings catch up" {
  timecue.session(() => {
    var player = before_the_storm()
    expect give(edit player, [10s]) == "thunder"
    expect give(edit player, [9.92s, 9.96s, 10s]) == ""
    expect give(edit player, [10.04s]) == "start up"
  })
}

test "a reported jump is a jump, however short" {
  timecue.session(() => {
    var player = before_the_storm()
    player.follow(10s)
    player.jump_to(9.96s)
    expect give(edit player, [10s]) == "thunder, quiet, start down, thunder"
  })
}

test "a slip straight after a jump is jitter" {
  timecue.session(() => {
    var player = before_the_storm()
    player.jump_to(10s)
    expect Stage.take_log() == ["thunder", "start down"]
    expect give(edit player, [9.96s]) == "" and player.position == 10s
    expect give(edit player, [10.04s]) == "start up"
  })
}

test "the first reading is a jump, whatever the tolerance" {
  timecue.session(() => {
    var player = Player.new(storm(), jitter_tolerance: forever)
    expect give(edit player, [-40ms]) == "quiet, start down" and player.position == -40ms
  })
}

test "the step after a slip is measured from the position" {
  (reading, expected) = each(
    (10.44s, "thunder, start up"),
    (10.5s, "thunder, start up"),
    (10.500001s, "thunder, thunder, start up"),
  )
  timecue.session(() => {
    var player = before_the_storm()
    expect give(edit player, [10s, 9.96s, reading]) == expected
  })
}

test "jitter and catching up neither use the allowance nor clear it" {
  (readings, expected) = each<(List<Duration>, Str)>(
    ([10s, 9.96s, 11.7s], "thunder, start up"),
    ([10s, 9.92s, 9.96s, 10s, 11.75s], "thunder, start up"),
    ([10s, 9.92s, 9.96s, 10s, 11.750001s], "thunder, thunder, start up"),
  )
  timecue.session(() => {
    var player = before_the_storm(thunder_time: 1s)
    expect give(edit player, readings) == expected
  })
}

test "jitter doesn't keep the allowance from lapsing" {
  timecue.session(() => {
    var player = before_the_storm(thunder_time: 1s)
    player.follow(10s)
    _ = Timer.sleep(400ms)
    player.follow(9.96s)
    _ = Timer.sleep(200ms)
    expect give(edit player, [11.7s]) == "thunder, thunder, start up"
  })
}

test "slips that add up to more than the tolerance are a jump" {
  timecue.session(() => {
    var player = before_the_storm()
    expect give(edit player, [10s, 9.96s, 9.92s]) == "thunder"
    expect give(edit player, [9.88s]) == "quiet, start down" and player.position == 9.88s
  })
}

test "a rewind that's made a frame at a time restores the stage, and the scene plays again" {
  timecue.session(() => {
    var player = before_the_storm()
    expect give(edit player, [10s, 10.04s]) == "thunder, start up"
    expect give(edit player, List.filled_by(25, frame => 10s - frame * 40ms))
      .ends_with("quiet, start down")
    expect give(edit player, List.filled_by(50, frame => 9.08s + frame * 40ms))
      == "thunder, start up"
  })
}

test "the tolerance that README.md suggests covers two frames at every rate" {
  rate = each(FrameRate.all)
  timecue.session(() => {
    var player = Player.new(storm(), jitter_tolerance: 100ms)
    player.jump_to(rate.parse("00:00:20:02"))
    _ = Stage.take_log()
    expect give(edit player, [rate.parse("00:00:20:00")]) == ""
  })
}
