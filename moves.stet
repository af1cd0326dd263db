// The moves that a player has started. Each runs on by itself, until it ends or is told to stop.

import runs { Gate, Run }
import ./show { Action, ScopeId }

// The latest move of each moving scope. A player starts by recalling every scope, so they're in the
// order that they were added.
internal type Moves { latest: Map<ScopeId, Move> = Map() }

internal fn Moves.new() -> Moves { Moves {} }

// Starts a move in place of the scope's last, once that has stopped. It returns when the new one
// first waits or ends.
internal fn Moves.start(edit self, scope: ScopeId, action: Action, launch: Launcher) uses tasks {
  _ = @stop([scope])
  @latest[scope] = launch(action, @latest.get(scope)?.run)
}

// Tells every move to stop, so that they all brake together. It doesn't wait for them.
internal fn Moves.tell_all_to_stop(self) uses tasks {
  for _, move in @latest { move.tell_to_stop() }
}

internal fn Moves.running(self) -> List<ScopeId> uses tasks {
  var scopes = List<ScopeId>()
  for scope, move in @latest {
    if move.run.is_running() { scopes.push(scope) }
  }

  scopes
}

// Stops the scopes' moves together, and waits for them. Returns false if none was running.
internal fn Moves.stop(self, scopes: [ScopeId]) -> Bool uses tasks {
  var found = List<Move>()
  for scope in scopes {
    if @latest.get(scope) is some(move) and move.run.is_running() { found.push(move) }
  }

  for move in found { move.tell_to_stop() }
  for move in found { move.wait() }
  not found.is_empty()
}

// A move that can stop is told to by opening its gate, which wins a race against it. Stopping its
// run would cut its braking short, since a package's runs only get 5 s after a stop.
internal type Move { run: Run, tell_to_stop: later fn() }

// Holds `Move.start` or `Move.start_unstoppable`. The prover won't try a claim about the calls of a
// function that starts or wakes a run. So the player does both by stored functions, which it treats
// as it does an action.
internal type Launcher = later fn(Action, Run?) -> Move

internal fn Move.start(action: Action, replaced: Run?) -> Move uses tasks {
  stop = Gate.new()
  run = runs.start(() => {
    // The replaced move is only still running if the player's wait for it was cut short.
    is_told = replaced is some(earlier) and earlier.is_running() and outwait(earlier, stop)
    runs.race(() => action(), () => if not is_told { stop.wait() })
  })

  // Opening the gate returns once the move has heard, and has ended or has to wait.
  Move { run, tell_to_stop: () => stop.open() }
}

// Starts a move that's never told to stop. It couldn't ignore that by itself, since in a package's
// scope, Stet ends a `tasks.uncanceled` 5 s after a cancel that comes during it.
internal fn Move.start_unstoppable(action: Action, replaced: Run?) -> Move uses tasks {
  run = runs.start(() => {
    if replaced is some(earlier) and earlier.is_running() { earlier.wait() }
    action()
  })

  Move { run, tell_to_stop: () => {} }
}

// Waits for the run to end. Returns whether the gate was opened meanwhile, since a gate forgets.
fn outwait(run: Run, gate: Gate) -> Bool {
  was_opened = runs.race(
    () => {
      run.wait()
      false
    },
    () => {
      gate.wait()
      true
    },
  )
  run.wait()
  was_opened
}

// If the host's task is canceled or late, Stet ends this wait 5 s after that.
fn Move.wait(self) {
  as_cleanup(() => @run.wait()) catch _ {}
}
