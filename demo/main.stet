// Rehearses a short show against a pretend playback system. The actions print what a real host
// would send to its lighting desk, its mixer and its stage machinery.

import timecue { Player, Show }
import timecue/smpte { FrameRate }

const rate = FrameRate.fps_25
const frame = 40ms

fn set(scope: Str, state: Str) { Console.print("  {scope}: {state}") }

fn tempest() -> Show {
  var show = Show.new()
  lights = show.add_scope(() => set("lights", "house"))
  sound = show.add_scope(() => set("sound", "silent"))
  lift = show.add_scope(() => set("lift", "down"))

  dawn = show.add_cue(rate.parse("00:00:10:00"))
  show.attach(dawn, lights, () => set("lights", "amber"))

  storm = show.add_cue(rate.parse("00:01:00:00"))
  show.attach(storm, lights, () => set("lights", "strobe"))
  show.attach(storm, sound, () => set("sound", "thunder"))

  wreck = show.add_cue(rate.parse("00:01:30:12"))
  show.attach(wreck, lights, () => set("lights", "blackout"))
  show.attach(wreck, lift, () => set("lift", "up"))

  island = show.add_cue(rate.parse("00:02:00:00"))
  show.attach(island, lights, () => set("lights", "sunrise"))
  show.attach(island, sound, () => set("sound", "gulls"))
  show
}

// The playback system only ever reports where it is. The player works out that it has jumped.
fn roll(edit player: Player, from: Str, to: Str) {
  Console.print("Playing from {from} to {to}")
  var position = rate.parse(from)
  end = rate.parse(to)
  while position <= end {
    player.follow(position)
    position += frame
  }
}

fn main() {
  timecue.session(() => {
    var player = Player.new(tempest())
    roll(edit player, "00:00:00:00", "00:00:20:00")
    roll(edit player, "00:01:50:00", "00:02:10:00")  // Skips the storm and the wreck.
    roll(edit player, "00:00:55:00", "00:01:05:00")  // Goes back to rehearse the storm.
  })
}
