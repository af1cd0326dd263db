// Compares the player with a plain model of the spec, on generated shows and calls.

import clock { Timer }
import timecue { CueId, Player, ScopeId, Show }
import ./support/stage { FakeStage, Stage }

with Stage = FakeStage {}

// There are few times and scopes, so that cues often tie and readings often land on them.
type Second = Int where -2 <= it <= 8
type Department = lights | sound | lift
data ModelCue { at: Second, departments: List<Department> }

// `catch_up` steps as far as the allowance, give or take its slip. In a `pause`, the host lets time
// pass and gives no reading.
type Call = nudge(Nudge) | read_at(Second) | jump_to(Second) | catch_up(Slip) | pause(Wait)
type Nudge = Int where -1 <= it <= 3
type Slip = Int where -3 <= it <= 3
type LongestStep = Int where 0 <= it <= 2
type Tolerance = Int where 0 <= it <= 3

// How many seconds each department's actions take.
type Waits = [Wait; 3]
type Wait = Int where 0 <= it <= 4

fn state_name(department: Department, cue: Int?) -> Text {
  "{department} {cue.map(number => "cue {number}") else "start"}"
}

fn recall(state: Str, wait: Wait) {
  _ = Timer.sleep(wait * 1s)
  Stage.set(state)
}

fn programmed(cues: [ModelCue], waits: Waits) -> Show {
  var show = Show.new(), scopes = List<ScopeId>(), ids = List<CueId>()
  for department in Department.all {
    wait = waits[Int(department)]
    scopes.push(show.add_scope(() => recall(state_name(department, none), wait)))
  }

  for cue in cues { ids.push(show.add_cue(cue.at * 1s)) }

  // The order of attaching shouldn't matter, so it's the opposite of the cues'.
  for number, cue in reverse cues {
    for department in Set.of(cue.departments).keys() {
      wait = waits[Int(department)]
      show.attach(
        ids[number],
        scopes[Int(department)],
        () => recall(state_name(department, number), wait),
      )
    }
  }

  show
}

// What runs as the timecode ticks through each second after `from`.
fn played(cues: [ModelCue], from: Int, to: Int) -> List<Text> {
  var states = List<Text>()
  for second in from + 1..=to {
    for number, cue in cues {
      for department in Department.all {
        if cue.at == second and cue.departments.has(department) {
          states.push(state_name(department, number))
        }
      }
    }
  }

  states
}

// The state that each department would be left in by playing the show from before its first cue.
fn merged(cues: [ModelCue], position: Int) -> List<Text> {
  history = played(cues, -3, position)
  Department.all.map(department => {
    history.last_where(state => state.starts_with(department.name))
      else state_name(department, none)
  })
}

fn time_taken(states: [Text], waits: Waits) -> Int {
  Department.all.sum(department => {
    waits[Int(department)] * states.count(state => state.starts_with(department.name))
  })
}

fn compare(
  cues: [ModelCue],
  calls: [Call],
  waits: Waits,
  longest_step: LongestStep,
  tolerance: Tolerance = 0,
) {
  timecue.session(() => {
    var player = Player.new(programmed(cues, waits), longest_step * 1s, tolerance * 1s)
    var previous: Int? = none

    // `idle` is how long ago the last action ended.
    var allowance = 0s, idle = 0
    for call in calls {
      position = match call {
        :nudge(seconds) => (previous else -3) + seconds
        :catch_up(slip) => (previous else -3) + allowance.seconds() + slip
        :read_at(second) | :jump_to(second) => second
        :pause(seconds) => {
          _ = Timer.sleep(seconds * 1s)
          idle += seconds
          if idle > longest_step { allowance = 0s }
          continue
        }
      }

      if call is :jump_to(_) { player.jump_to(position * 1s) } else { player.follow(position * 1s) }

      // Jitter changes nothing.
      if previous is some(held) and call is not :jump_to(_) and 0 < held - position <= tolerance {
        expect Stage.take_log().is_empty() and player.position == held * 1s
        continue
      }

      var expected = merged(cues, position)
      if previous is some(from)
          and call is not :jump_to(_)
          and from <= position
          and (position - from - longest_step) * 1s <= allowance {
        expected = played(cues, from, position)
        allowance = max(allowance - (position - from) * 1s, 0s)
      } else {
        allowance = 0s
      }

      expect Stage.take_log() == expected and player.position == position * 1s
      previous = position
      if not expected.is_empty() {
        allowance += time_taken(expected, waits) * 1.25s
        idle = 0
      }
    }
  })
}

test "the player agrees with a plain model" (cues: List<ModelCue>, calls: List<Call>) {
  compare(cues, calls, [0, 0, 0], longest_step: 2)
}

test "the player agrees with a plain model when actions are slow" (
  cues: List<ModelCue>,
  calls: List<Call>,
  waits: Waits,
  longest_step: LongestStep,
) {
  compare(cues, calls, waits, longest_step)
}

test "the player agrees with a plain model when it has a jitter tolerance" (
  cues: List<ModelCue>,
  calls: List<Call>,
  waits: Waits,
  longest_step: LongestStep,
  tolerance: Tolerance,
) {
  compare(cues, calls, waits, longest_step, tolerance)
}

// A stretch of playback at a percentage of normal speed, where 0 is stopped. If it's lossy, the
// host loses each of its readings that arrives while an action is running.
data Stretch { readings: ReadingCount, speed: Speed, is_lossy: Bool }
type ReadingCount = Int where 1 <= it <= 150
type Speed = Int where 0 <= it <= 125

// This knows nothing of how the player tells play from a jump. Nobody jumps, so no cue may be lost.
test "steady play runs each cue once and in order, whatever is slow or lost" (
  cues: List<ModelCue>,
  waits: Waits,
  stretches: List<Stretch>,
) {
  // At 125% speed, each of the longer intervals is a step of exactly its `longest_step`.
  (interval, longest_step) = each((40ms, 500ms), (400ms, 500ms), (500ms, 625ms))
  timecue.session(() => {
    var player = Player.new(programmed(cues, waits), longest_step)
    var position = -3s, arrival = Clock.monotonic(), last_given = position
    player.follow(position)
    for stretch in stretches {
      for _ in 0..stretch.readings {
        arrival += interval
        position += interval * stretch.speed / 100
        if arrival >= Clock.monotonic() {
          _ = Timer.sleep(arrival - Clock.monotonic())
        } else if stretch.is_lossy {
          continue
        }

        player.follow(position)
        last_given = position
      }
    }

    last_second = last_given.round_down(1s).seconds()
    expect Stage.take_log() == merged(cues, -3) + played(cues, -3, last_second)
  })
}
