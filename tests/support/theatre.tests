// The theatre that the tests of moves play in. It builds a show from each department's part, and
// writes all that happens in the Diary.

import clock { Timer }
import timecue { CueId, Player, ScopeId, Show }
import ./diary { Diary }
import ./machine { Machine, usual_lift, usual_revolve }

pub type Department = lights | lift | truck | revolve

// A department's starting state, and its state at each of its cues. With a machine, it's a moving
// scope, and without one it's an ordinary scope whose actions take no time.
pub data Part {
  department: Department,
  machine: Machine? = none,
  start: Text,
  cues: List<(Duration, Text)> = [],

  // The moves to these states end as soon as they've started, without waiting.
  at_once: List<Text> = [],
}

fn Part.recall(self, state: Str) {
  machine = @machine else return Diary.note(state)
  if @at_once.has(state) { Diary.note("start {state}") } else { machine.move_to(state) }
}

pub type Theatre { pub player: Player, scopes: Map<Department, ScopeId> }

// Adds the scopes in the order of the parts, with one cue for each time. It sets the Diary's clock
// to zero, and gives the player no reading.
pub fn Theatre.new(parts: [Part], longest_step: Duration = 500ms) -> Theatre {
  var show = Show.new(), scopes = Map<Department, ScopeId>(), cues = Map<Duration, CueId>()
  for part in parts {
    scope = match part.machine {
      some(machine) => show.add_moving_scope(() => part.recall(part.start), machine.can_stop)
      none => show.add_scope(() => part.recall(part.start))
    }

    scopes[part.department] = scope
    for (at, state) in part.cues {
      cue = cues.get_or_insert_by(at, () => show.add_cue(at))
      show.attach(cue, scope, () => part.recall(state))
    }
  }

  Diary.set_clock(0s)
  Theatre { player: Player.new(show, longest_step), scopes }
}

// Most tests play this scene. It jumps to 9.96 s, and sets the Diary's clock to that once the
// starting moves have ended.
pub fn Theatre.before_the_scene(
  lift: Machine = usual_lift,
  longest_step: Duration = 500ms,
) -> Theatre {
  parts = [
    Part {
      department: :lights,
      start: "dark",
      cues: [(11s, "red"), (12s, "blue"), (13.4s, "green")],
    },
    Part { department: :lift, machine: lift, start: "down", cues: [(10s, "up"), (13s, "half")] },
    Part { department: :revolve, machine: usual_revolve, start: "front", cues: [(12s, "side")] },
  ]

  var theatre = Theatre.new(parts, longest_step)
  theatre.player.jump_to(9.96s)
  expect Diary.take_log() == "dark (0s), start down (0s), start front (0s)" and Diary.now() == 0s
  _ = Timer.sleep(1m)
  expect Diary.take_log() == "reach down ({lift.travel}), reach front (8s)"
  Diary.set_clock(9.96s)
  theatre
}

// Has lights with no cues, and a revolve. It gives the first reading, which starts "front".
pub fn Theatre.with_a_revolve(
  machine: Machine,
  cues: [(Duration, Text)],
  at_once: [Text] = [],
) -> Theatre {
  var theatre = Theatre.new([
    Part { department: :lights, start: "dark" },
    Part { department: :revolve, machine, start: "front", cues, at_once },
  ])

  theatre.player.follow(0s)
  expect Diary.take_log() == "dark (0s), start front (0s)"
  theatre
}

// The revolve can't stop, and its starting turn takes a day. Its move at 10 s ends at once.
pub fn Theatre.on_a_long_turn(is_shielded: Bool = false) -> Theatre {
  revolve = Machine { travel: 24h, can_stop: false, is_shielded }
  Theatre.with_a_revolve(revolve, [(10s, "side")], at_once: ["side"])
}

// Gives the newest reading every 40 ms, and returns what was logged.
pub fn Theatre.play_to(edit self, end: Duration) -> Text {
  while Diary.now() < end {
    _ = Timer.sleep(40ms)
    @player.follow(Diary.now())
  }

  Diary.take_log()
}

pub fn Theatre.stop(edit self, department: Department) {
  @player.stop_move(@scopes.get(department) else panic("{department} has no part"))
}

// Returns the departments that the player says are moving, in its order.
pub fn Theatre.moving(self) -> List<Department> {
  @player.moving_scopes().map(scope => {
    @scopes.entry_list().first_where(entry => entry.value == scope)?.key
      else panic("the scope isn't in the show")
  })
}
