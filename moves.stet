// The moves that a player has started. Each runs on by itself, until it ends or is told to stop.

import runs { Gate, Run }
import ./show { Action, ScopeId }

// The latest move of each moving scope.
internal type Moves { latest: Map<ScopeId, Move> = Map() }

internal fn Moves.new() -> Moves { Moves {} }

// Starts a move in place of the scope's last, once that has stopped. It returns when the new one
// first waits or ends.
internal fn Moves.start(edit self, scope: ScopeId, action: Action) uses tasks {
  if @latest.get(scope) is some(replaced) {
    replaced.tell_to_stop()
    replaced.wait()
  }

  @latest[scope] = Move.start(action)
}

// A move is told to stop by ending its `permit`, a run that only waits. Stopping its own run would
// cut its braking short, since a package's runs only get 5 s after a stop.
type Move { run: Run, permit: Run }

fn Move.start(action: Action) -> Move {
  permit = runs.start(() => Gate.new().wait())
  run = runs.start(() => runs.race(() => action(), () => permit.wait()), at_end: _ => permit.stop())
  Move { run, permit }
}

// Returns once the move has heard, and has ended or has to wait.
fn Move.tell_to_stop(self) { @permit.stop() }

fn Move.wait(self) {
  as_cleanup(() => @run.wait()) catch _ {}
}
