// Pins down limits that the owner has accepted, and that README.md gives. Each could hurt a show,
// so none of them should change by accident.

import runs
import tasks
import timecue { Player, Show }
import timecue/smpte { FrameRate }
import ./support/diary { Diary, Entries }
import ./support/stage { FakeStage, Stage }

with Diary = Entries {}, Stage = FakeStage {}

// Returns a show with one ordinary scope, whose actions take no time.
fn show_of(start: Str, cues: [(Duration, Str)]) -> Show {
  var show = Show.new()
  scope = show.add_scope(() => Stage.set(start))
  for (at, state) in cues { show.attach(show.add_cue(at), scope, () => Stage.set(state)) }
  show
}

test "a jump during a slow action clears the allowance, so cues played after it are merged" {
  timecue.session(() => {
    var show = Show.new()
    sound = show.add_scope(() => Stage.set("quiet"))
    show.attach(show.add_cue(10s), sound, () => {
      Stage.set("slow")
      _ = tasks.sleep(2s)
    })

    for (at, state) in [(50s, "quick"), (101s, "thunder"), (101.5s, "rain")] {
      show.attach(show.add_cue(at), sound, () => Stage.set(state))
    }

    var player = Player.new(show)
    for reading in [9.96s, 10s, 10.04s, 100s, 100.04s, 100.08s, 101.92s] { player.follow(reading) }
  })

  expect Stage.take_log() == ["quiet", "slow", "quick", "rain"]
}

test "a shuttle rewind costs a whole move for each reading" {
  Diary.set_clock(0s)
  timecue.session(() => {
    var show = Show.new()
    _ = show.add_moving_scope(can_stop: false, start: () => {
      Diary.note("start")
      _ = tasks.sleep(1s)
    })

    var player = Player.new(show)
    for reading in [100s, 99.8s, 99.6s, 99.4s, 99.2s] { player.follow(reading) }
  })

  expect Diary.take_log() == "start (0s), start (1s), start (2s), start (3s), start (4s)"
  expect Diary.now() == 5s
}

test "with a longest_step of forever, a stale reading after a rewind plays every cue in between" {
  timecue.session(() => {
    var player = Player.new(show_of("dark", [(20s, "pyro"), (90s, "calm")]), longest_step: forever)
    player.follow(100s)
    player.jump_to(10s)
    player.follow(100.04s)
  })

  expect Stage.take_log() == ["calm", "dark", "pyro", "calm"]
}

fn wait_and_note(name: Str, time: Duration) {
  Diary.note(if tasks.sleep(time) is :woke { "{name} done" } else { "{name} cut short" })
}

test "under one deadline, a slow action uses up the time of the other scopes' recalls" {
  timecue.session(() => {
    var show = Show.new()
    _ = show.add_scope(() => wait_and_note("lights", 10s))
    _ = show.add_scope(() => wait_and_note("sound", 10ms))

    var player = Player.new(show)
    Diary.set_clock(0s)
    _ = tasks.within(1s, () => player.follow(0s))
    expect Diary.take_log() == "lights cut short (1s), sound cut short (1s)" and Diary.now() == 1s
    player.follow(40ms)
    expect Diary.take_log() == ""
  })
}

test "a reading that's wrong forward runs a cue early, and then again" {
  timecue.session(() => {
    var player = Player.new(show_of("quiet", [(10s, "thunder")]), jitter_tolerance: 100ms)
    for reading in [9.64s, 10.04s, 9.72s, 9.96s, 10s] { player.follow(reading) }
  })

  expect Stage.take_log() == ["quiet", "thunder", "quiet", "thunder"]
}

test "work that a move starts with runs.start outlives the move" {
  timecue.session(() => {
    var show = Show.new()
    lift = show.add_moving_scope(() => Diary.note("down"))
    show.attach(show.add_cue(10s), lift, () => {
      work = runs.start(() => wait_and_note("work", 3s))
      work.wait() catch _ {}
    })

    var player = Player.new(show)
    Diary.set_clock(0s)
    player.follow(10s)
    _ = tasks.sleep(400ms)
    player.follow(5s)
  })

  expect Diary.take_log() == "down (400ms), work done (3s)"
}

test "timecode that wraps at midnight is a jump backward" {
  rate = FrameRate.fps_25
  timecue.session(() => {
    var player = Player.new(show_of("dark", [(rate.parse("23:59:00:00"), "fireworks")]))
    for text in ["23:59:59:24", "00:00:00:00"] { player.follow(rate.parse(text)) }
  })

  expect Stage.take_log() == ["fireworks", "dark"]
}
