// The moves that a player has started. Each runs on by itself, and its life goes in this order:
//
// 1. Waiting. Usually a move skips this, since the player waits for the scope's last move to end.
//    A late host can't, so it leaves the new move waiting for its turn.
// 2. Called off. A jump or a stop by hand ends a waiting move, and its action never starts.
// 3. Running. Once its turn has come, the move runs its action.
// 4. Told to stop. The action learns of that in its wait, and may take time to brake. If a cue told
//    it while it was waiting, it learns in its first wait. A move that can't stop never learns.
// 5. Ended. The action has returned or panicked, and its cleanups have run.
//
// `live` takes one move through those stages, and `Moves` keeps each scope's moves in order.

import runs { Gate, Run }
import ./show { Action, ScopeId }

// The player calls `launch` and `deliver` through stored functions, which the prover treats as it
// does an action. It won't try a claim about the calls of a function that starts or wakes a run.
internal type Launcher = later fn(Action, Run?) -> Move
internal type Move { run: Run, tell: later fn(Order) }

// `call_off` ends a move that's waiting, and does nothing to one that's running. One function takes
// both orders, since with an action's type, it would look to the prover as if it might call itself.
type Order = call_off | stop

// A move hears each order through a gate. Stopping its run would cut its braking short, since a
// package's runs only get 5 s after a stop.
type Gates { call_off: Gate, stop: Gate }

// Begins a move's life, behind any run that's `ahead` of it. It returns when the move first waits
// or ends.
internal fn launch(action: Action, ahead: Run?, can_stop: Bool) -> Move uses tasks {
  gates = Gates { call_off: Gate.new(), stop: Gate.new() }
  run = runs.start(() => live(action, ahead, can_stop, gates))
  Move { run, tell: order => deliver(order, gates) }
}

fn live(action: Action, ahead: Run?, can_stop: Bool, gates: Gates) {
  heard = if ahead is some(earlier) { wait_for_turn(earlier, gates) } else { none }
  if heard is some(:call_off) { return }

  // In a canceled session, a run still begins, and a wait for one that has ended still succeeds.
  runs.end_if_stopped()

  // A move couldn't ignore a stop by itself, since in a package's scope, Stet ends a
  // `tasks.uncanceled` 5 s after a cancel that comes during it. So nothing listens for one here.
  if not can_stop { return action() }

  // A stop wins this race, which cancels the action's wait. The race then lasts while it brakes.
  runs.race(() => action(), () => if heard is not some(:stop) { gates.stop.wait() })
}

// Waits until the run ahead has ended, or until the move is called off. It returns the order that
// the move heard meanwhile, since a gate forgets that it was opened.
fn wait_for_turn(ahead: Run, gates: Gates) -> Order? {
  runs.race(
    () => {
      heard = wait_for_end_or_stop(ahead, gates.stop)

      // A stop ends that wait early, but the move still mustn't start before its turn.
      ahead.wait()
      heard
    },
    () => wait_for(:call_off, gates.call_off),
  )
}

fn wait_for_end_or_stop(ahead: Run, stop: Gate) -> Order? {
  runs.race(
    () => {
      ahead.wait()
      none
    },
    () => wait_for(:stop, stop),
  )
}

fn wait_for(order: Order, gate: Gate) -> Order? {
  gate.wait()
  order
}

// Returns once the move has heard the order, and has ended or has to wait.
fn deliver(order: Order, gates: Gates) {
  match order {
    :call_off => gates.call_off.open()
    :stop => open_isolated(gates.stop)
  }
}

// If an action panics on hearing a stop, so does whoever opened the gate. So a run of its own does
// that, and Stet logs the panic.
//
// `runs.call` is cheaper, but counts as a wait, and Stet only allows a late host so many of those.
fn open_isolated(gate: Gate) {
  _ = runs.try_start(() => gate.open()) catch runs.Panicked(_) {
    // If the host is in a run, a panic that isn't dealt with would go on to whoever woke that.
    // Dealing with one runs the move's cleanups, which may panic too.
    while not runs.after_undo().is_empty() {}
  }
}

fn Move.has_ended(self) -> Bool { not @run.is_running() }

// If the host's task is canceled or late, Stet ends this wait 5 s after that.
fn Move.wait_for_end(self) {
  // Even a wait that's over at once would count against a late host's limit.
  if @has_ended() { return }
  as_cleanup(() => @run.wait()) catch _ {}
}

// Each moving scope's moves, oldest first. Of those that haven't ended, all but the first are
// waiting. A player starts by recalling every scope, so the scopes are in the order that they were
// added.
internal type Moves { queues: Map<ScopeId, Deque<Move>> = Map() }

internal fn Moves.new() -> Moves { Moves {} }

// Tells the scope's last move to stop, waits for it to end, and launches another in its place.
internal fn Moves.replace(edit self, scope: ScopeId, action: Action, launcher: Launcher)
    uses tasks {
  edit queue = @queues.get_or_insert(scope, Deque())
  forget_ended(edit queue)
  if queue.last() is some(replaced) {
    replaced.tell(:stop)
    replaced.wait_for_end()
  }

  // A move is only left ahead of the new one if the host was too late to wait.
  forget_ended(edit queue)
  ahead = queue.last()?.run
  queue.push_back(launcher(action, ahead))
}

// Moves end at the front of a queue, and are called off from the back.
fn forget_ended(edit queue: Deque<Move>) {
  while queue.first() is some(move) and move.has_ended() { queue.pop_front() }
  while queue.last() is some(move) and move.has_ended() { queue.pop_back() }
}

// Tells every move to stop, so that they all brake together. It doesn't wait for them.
internal fn Moves.tell_all_to_stop(self) uses tasks { tell_to_stop(@unfinished(@queues.keys())) }

// Tells the scopes' moves to stop, and waits for them to end. Returns false if there were none.
internal fn Moves.stop_and_wait(self, scopes: [ScopeId]) -> Bool uses tasks {
  found = @unfinished(scopes)
  tell_to_stop(found)
  for move in found { move.wait_for_end() }
  not found.is_empty()
}

// Calls off the moves that are waiting, and tells the others to stop.
fn tell_to_stop(moves: [Move]) {
  // The last goes first, since the end of one move gives the next its turn.
  for move in reverse moves { move.tell(:call_off) }
  for move in moves { move.tell(:stop) }
}

// Returns the scopes that have a move that hasn't ended.
internal fn Moves.moving_scopes(self) -> List<ScopeId> uses tasks {
  var scopes = List<ScopeId>()
  for scope, queue in @queues {
    if queue.any(move => not move.has_ended()) { scopes.push(scope) }
  }

  scopes
}

fn Moves.unfinished(self, scopes: [ScopeId]) -> List<Move> {
  var found = List<Move>()
  for scope in scopes {
    queue = @queues.get(scope) else continue
    for move in queue {
      if not move.has_ended() { found.push(move) }
    }
  }

  found
}
