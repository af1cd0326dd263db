// Compares the player with a plain model of the spec, on generated shows and moves.

import timecue { CueId, Player, ScopeId, Show }
import ./stage { FakeStage, Stage }

with Stage = FakeStage {}

// There are few times and scopes, so that cues often tie and readings often land on them.
type Second = Int where -2 <= it <= 8
type Department = lights | sound | lift
data ModelCue { at: Second, departments: List<Department> }
type Move = nudge(Nudge) | read_at(Second) | jump_to(Second)
type Nudge = Int where -1 <= it <= 3

const longest_step = 2

fn state_name(department: Department, cue: Int?) -> Text {
  "{department} {cue.map(number => "cue {number}") else "start"}"
}

fn programmed(cues: [ModelCue]) -> Show {
  var show = Show.new(), scopes = List<ScopeId>(), ids = List<CueId>()
  for department in Department.all {
    scopes.push(show.add_scope(() => Stage.set(state_name(department, none))))
  }

  for cue in cues { ids.push(show.add_cue(cue.at * 1s)) }

  // The order of attaching shouldn't matter, so it's the opposite of the cues'.
  for number, cue in reverse cues {
    for department in Set.of(cue.departments).keys() {
      show.attach(
        ids[number],
        scopes[Int(department)],
        () => Stage.set(state_name(department, number)),
      )
    }
  }

  show
}

// What runs as the timecode ticks through each second after `from`.
fn played(cues: [ModelCue], from: Int, to: Int) -> List<Text> {
  var states = List<Text>()
  for second in from + 1..=to {
    for number, cue in cues {
      for department in Department.all {
        if cue.at == second and cue.departments.has(department) {
          states.push(state_name(department, number))
        }
      }
    }
  }

  states
}

// The state that each department would be left in by playing the show from before its first cue.
fn merged(cues: [ModelCue], position: Int) -> List<Text> {
  history = played(cues, -3, position)
  Department.all.map(department => {
    history.last_where(state => state.starts_with(department.name))
      else state_name(department, none)
  })
}

test "the player agrees with a plain model" (cues: List<ModelCue>, moves: List<Move>) {
  timecue.session(() => {
    var player = Player.new(programmed(cues), longest_step * 1s), previous: Int? = none
    for move in moves {
      position = match move {
        :nudge(seconds) => (previous else -3) + seconds
        :read_at(second) | :jump_to(second) => second
      }

      if move is :jump_to(_) { player.jump_to(position * 1s) } else { player.follow(position * 1s) }
      if previous is some(from)
          and move is not :jump_to(_)
          and 0 <= position - from <= longest_step {
        expect Stage.take_log() == played(cues, from, position)
      } else {
        expect Stage.take_log() == merged(cues, position)
      }

      previous = position
    }
  })
}
