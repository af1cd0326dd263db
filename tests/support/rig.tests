// The shows and calls that are drawn for the tests of moves, and what such a show's cues call for.
// This is plain data, and uses nothing of the package.

pub type Unit = Int where 0 <= it <= 2
pub type Second = Int where 0 <= it <= 8
pub type Wait = Int where 0 <= it <= 7
pub type Nudge = Int where -1 <= it <= 4
pub type Kind = ordinary | brakes | cannot_stop | panics_on_stop

// Each unit is a scope. Its states are its cues' numbers from 1, and 0 is the starting state.
pub data ModelMachine { kind: Kind, travel: Wait, braking: Wait }
pub data ModelCue { at: Second, unit: Unit }
pub data Rig { machines: [ModelMachine; 3], cues: List<ModelCue> }
pub type Call = nudge(Nudge) | jump_to(Second) | stop(Unit) | stop_all | pause(Wait)

// A call with a limit has that long before its deadline.
pub data TimedCall { call: Call, limit: Wait? = none }

// With this much extra, moves that brake arrive on odd milliseconds and are stopped on even ones,
// so there are no ties. Braking always takes time too, since a test's clock ticks by itself after
// some 8,000 task switches in one instant.
pub const tick = 1ms

// The units and states of the cues that the timecode passes after `from`.
pub fn Rig.played(self, from: Int, to: Int) -> List<(Unit, Int)> {
  var recalls = List<(Unit, Int)>()
  for second in from + 1..=to {
    for index, cue in @cues {
      if cue.at == second { recalls.push((cue.unit, index + 1)) }
    }
  }

  recalls
}

pub fn Rig.state_at(self, unit: Unit, position: Int) -> Int {
  @played(-1, position).last_where(recall => recall.0 == unit)?.1 else 0
}
