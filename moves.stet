// The moves that a player has started. Each runs on by itself, until it ends or is told to stop.

import runs { Gate, Run }
import ./show { Action, ScopeId }

// Each moving scope's moves, oldest first. It only has several that haven't ended if a late host
// couldn't wait for one, and then the rest are waiting for their turns. A player starts by
// recalling every scope, so the scopes are in the order that they were added.
internal type Moves { queues: Map<ScopeId, Deque<Move>> = Map() }

internal fn Moves.new() -> Moves { Moves {} }

// Starts a move in place of the scope's last, once that has stopped. It returns when the new one
// first waits or ends.
internal fn Moves.start(edit self, scope: ScopeId, action: Action, launch: Launcher) uses tasks {
  edit queue = @queues.get_or_insert(scope, Deque())
  if latest(edit queue) is some(replaced) {
    replaced.tell(:stop)
    replaced.wait()
  }

  ahead = latest(edit queue)?.run
  queue.push_back(launch(action, ahead))
}

// Forgets the moves that have ended, and returns the last of the rest.
fn latest(edit queue: Deque<Move>) -> Move? {
  while queue.first() is some(move) and not move.run.is_running() { queue.pop_front() }
  while queue.last() is some(move) and not move.run.is_running() { queue.pop_back() }
  queue.last()
}

// Tells every move to stop, so that they all brake together. It doesn't wait for them.
internal fn Moves.tell_all_to_stop(self) uses tasks { halt(@unfinished(@queues.keys())) }

internal fn Moves.running(self) -> List<ScopeId> uses tasks {
  var scopes = List<ScopeId>()
  for scope, queue in @queues {
    if queue.any(move => move.run.is_running()) { scopes.push(scope) }
  }

  scopes
}

// Stops the scopes' moves together, and waits for them. Returns false if none was running.
internal fn Moves.stop(self, scopes: [ScopeId]) -> Bool uses tasks {
  found = @unfinished(scopes)
  halt(found)
  for move in found { move.wait() }
  not found.is_empty()
}

fn Moves.unfinished(self, scopes: [ScopeId]) -> List<Move> {
  var found = List<Move>()
  for scope in scopes {
    queue = @queues.get(scope) else continue
    for move in queue {
      if move.run.is_running() { found.push(move) }
    }
  }

  found
}

// Calls off the moves that are waiting for their turns, and tells the others to stop.
fn halt(moves: [Move]) {
  // The last goes first, since the end of one move gives the next its turn.
  for move in reverse moves { move.tell(:call_off) }
  for move in moves { move.tell(:stop) }
}

// A move that can stop is told to by opening a gate, which wins a race against it. Stopping its run
// would cut its braking short, since a package's runs only get 5 s after a stop.
internal type Move { run: Run, tell: later fn(Order) }

// Calling off ends a move that's waiting for its turn, and does nothing to one that has begun.
type Order = stop | call_off

// Calls `Move.start` for one scope. The prover won't try a claim about the calls of a function that
// starts or wakes a run. So the player does both by stored functions, which it treats as it does an
// action.
internal type Launcher = later fn(Action, Run?) -> Move

// Starts a move, which first waits for any run that's `ahead` of it.
internal fn Move.start(action: Action, ahead: Run?, can_stop: Bool) -> Move uses tasks {
  (stop, call_off) = (Gate.new(), Gate.new())
  run = runs.start(() => {
    turn = if ahead is some(earlier) { wait_for_turn(earlier, stop, call_off) } else { Turn.go }
    if turn is :called_off { return }

    // In a canceled session, a run still begins, and a wait for one that has ended still succeeds.
    runs.end_if_stopped()

    // A move couldn't ignore a stop by itself, since in a package's scope, Stet ends a
    // `tasks.uncanceled` 5 s after a cancel that comes during it.
    if not can_stop { return action() }
    runs.race(() => action(), () => if turn is :go { stop.wait() })
  })

  Move { run, tell: order => if order is :stop { open_isolated(stop) } else { call_off.open() } }
}

// Returns once the move behind the gate has heard, and has ended or has to wait. If it panics by
// then, so does whoever opened the gate, so a run of its own does that. Stet logs the panic.
//
// `runs.call` is cheaper, but counts as a wait, and Stet only allows a late host so many of those.
fn open_isolated(gate: Gate) {
  _ = runs.try_start(() => gate.open()) catch runs.Panicked(_) {
    // If the host is in a run, a panic that isn't dealt with would go on to whoever woke that.
    // Dealing with one runs the move's cleanups, which may panic too.
    while not runs.after_undo().is_empty() {}
  }
}

// A gate forgets that it was opened, so a waiting move has to remember what it heard.
type Turn = go | go_and_stop | called_off

fn wait_for_turn(ahead: Run, stop: Gate, call_off: Gate) -> Turn {
  runs.race(
    () => if outwait(ahead, stop) { Turn.go_and_stop } else { Turn.go },
    () => {
      call_off.wait()
      Turn.called_off
    },
  )
}

// Waits for the run to end, and returns whether the gate was opened meanwhile.
fn outwait(run: Run, gate: Gate) -> Bool {
  was_opened = runs.race(
    () => {
      run.wait()
      false
    },
    () => {
      gate.wait()
      true
    },
  )
  run.wait()
  was_opened
}

// If the host's task is canceled or late, Stet ends this wait 5 s after that.
fn Move.wait(self) {
  if not @run.is_running() { return }
  as_cleanup(() => @run.wait()) catch _ {}
}
