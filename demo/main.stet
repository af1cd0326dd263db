// Rehearses a short show against a pretend playback system. The actions print what a real host
// would send to its lighting desk, its mixer and its stage machinery. It runs at ten times real
// speed.

import clock { Timer }
import tasks
import timecue { Player, Show }
import timecue/smpte { FrameRate }

const rate = FrameRate.fps_25
const frame = 40ms
const speedup = 10

fn set(scope: Str, state: Str) { Console.print("  {scope}: {state}") }

// The lift takes 15 s to arrive, or 2 s to brake if it's told to stop on the way.
fn move_lift(level: Str) {
  set("lift", "going {level}")
  if Timer.sleep(15s / speedup) is :woke {
    set("lift", level)
    return
  }

  set("lift", "braking")
  _ = tasks.uncanceled(forever, () => Timer.sleep(2s / speedup))
  set("lift", "halted")
}

fn tempest() -> Show {
  var show = Show.new()
  lights = show.add_scope(() => set("lights", "house"))
  sound = show.add_scope(() => set("sound", "silent"))
  lift = show.add_moving_scope(() => move_lift("down"))

  dawn = show.add_cue(rate.parse("00:00:10:00"))
  show.attach(dawn, lights, () => set("lights", "amber"))

  storm = show.add_cue(rate.parse("00:01:00:00"))
  show.attach(storm, lights, () => set("lights", "strobe"))
  show.attach(storm, sound, () => set("sound", "thunder"))

  wreck = show.add_cue(rate.parse("00:01:30:12"))
  show.attach(wreck, lights, () => set("lights", "blackout"))
  show.attach(wreck, lift, () => move_lift("up"))

  island = show.add_cue(rate.parse("00:02:00:00"))
  show.attach(island, lights, () => set("lights", "sunrise"))
  show.attach(island, sound, () => set("sound", "gulls"))
  show
}

// The playback system only ever reports where it is. The player works out that it has jumped.
fn roll(edit player: Player, from: Str, to: Str) {
  Console.print("Playing from {from} to {to}")
  var position = rate.parse(from)
  end = rate.parse(to)
  while position <= end {
    player.follow(position)
    position += frame
    _ = Timer.sleep(frame / speedup)
  }
}

fn main() {
  timecue.session(() => {
    var player = Player.new(tempest())
    roll(edit player, "00:00:00:00", "00:00:20:00")
    roll(edit player, "00:01:50:00", "00:02:02:00")  // Skips the storm and the wreck.
    roll(edit player, "00:00:55:00", "00:01:05:00")  // Goes back, while the lift is rising.
  })
}
