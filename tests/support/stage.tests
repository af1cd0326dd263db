// A stage that records what's recalled on it, and a short show to play there.

import timecue { Show }

pub port Stage {
  set(state: Str)
  take_log() -> List<Text>
}

pub shared type FakeStage { pub log: List<Text> = [] }

pub FakeStage is Stage {
  fn set(edit self, state: Str) { @log.push(state) }
  fn take_log(edit self) -> List<Text> { replace(edit @log, []) }
}

// The cues are added out of order on purpose.
pub fn tempest() -> Show {
  var show = Show.new()
  lights = show.add_scope(() => Stage.set("dark"))
  sound = show.add_scope(() => Stage.set("silence"))
  lift = show.add_scope(() => Stage.set("lift down"))

  calm = show.add_cue(30s)
  show.attach(calm, lift, () => Stage.set("lift up"))
  show.attach(calm, lights, () => Stage.set("blue"))

  dawn = show.add_cue(10s)
  show.attach(dawn, lights, () => Stage.set("amber"))

  storm = show.add_cue(20s)
  show.attach(storm, sound, () => Stage.set("thunder"))
  show.attach(storm, lights, () => Stage.set("strobe"))
  show
}
