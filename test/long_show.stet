// Plays a whole day of timecode, frame by frame, through a large show, and then scrubs back. The
// source slips back two frames once a second.
//
// An argument sets the number of cues. The default is small because a development build checks all
// of an idmap each time that it grows. An optimized build can take 100000.

import timecue { Player, Show }

const scope_count = 1000
const default_cue_count = 5000
const scopes_per_cue = 10

port Stage {
  set(scope: Int, cue: Int)
  state_of(scope: Int) -> Int
  recall_count() -> Int
}

shared type CountingStage { states: List<Int>, recalls: Int = 0 }

CountingStage is Stage {
  fn set(edit self, scope: Int, cue: Int) {
    @states[scope] = cue
    @recalls += 1
  }

  fn state_of(self, scope: Int) -> Int { @states[scope] }
  fn recall_count(self) -> Int { @recalls }
}

// Cues are numbered from 1, and take turns at the groups of scopes. 0 is the starting state.
const group_count = scope_count / scopes_per_cue

fn large_show(cue_count: Int, cue_spacing: Duration) -> Show {
  var show = Show.new()
  scopes = List.filled_by(scope_count, scope => show.add_scope(() => Stage.set(scope, 0)))
  for number in reverse 1..=cue_count {
    cue = show.add_cue(cue_spacing * number)
    first = number % group_count * scopes_per_cue
    for scope in first..first + scopes_per_cue {
      show.attach(cue, scopes[scope], () => Stage.set(scope, number))
    }
  }

  show
}

fn check_stage(latest_cue: Int) {
  for scope in 0..scope_count {
    cues_ago = (latest_cue - scope / scopes_per_cue).floor_mod(group_count)
    if Stage.state_of(scope) != max(latest_cue - cues_ago, 0) {
      panic("scope {scope} is in the wrong state at cue {latest_cue}")
    }
  }
}

fn timed<E>(job: Str, work: fn() fails E) {
  start = Clock.monotonic()
  work()
  Console.print("{job}: {Clock.monotonic() - start}")
}

fn play_and_scrub(cue_count: Int) {
  cue_spacing = 24h / cue_count
  var player = Player.new(Show.new())
  timed(
    "storing and sorting the actions",
    () => player = Player.new(large_show(cue_count, cue_spacing), jitter_tolerance: 80ms),
  )
  timed("a day of frames", () => {
    for frame in 0..=24h / 40ms {
      player.follow(frame * 40ms)
      if frame % 25 == 0 { player.follow((frame - 2) * 40ms) }
    }
  })

  check_stage(cue_count)
  timed("100 jumps", () => {
    for step in reverse 0..100 {
      cue = cue_count * step / 100
      player.follow(cue_spacing * cue)
      check_stage(cue)
    }
  })

  if Stage.recall_count() != cue_count * scopes_per_cue + 101 * scope_count {
    panic("{Stage.recall_count()} actions ran")
  }
}

fn main() {
  cue_count = match Env.args().first() {
    some(argument) => argument.to_int() else panic("the argument is the number of cues")
    none => default_cue_count
  }

  with Stage = CountingStage { states: List.filled(scope_count, -1) } {
    timecue.session(() => play_and_scrub(cue_count))
  }
}
