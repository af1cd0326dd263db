// Attaches recall actions to timecode cues, and runs them as the timecode advances. When it jumps,
// the cues in between are folded into one recall for each scope.

pub module

must only panic explicitly

import runs
import ./continuity { Allowance, allowance_for, is_continuous, is_jitter }
import ./moves { Moves }
import ./show as shows { Recall }
import ./timeline { Timeline }

pub type Action = shows.Action
pub type AlreadyAttached = shows.AlreadyAttached
pub type Cue = shows.Cue
pub type CueId = shows.CueId
pub type Scope = shows.Scope
pub type ScopeId = shows.ScopeId
pub type Show = shows.Show
pub type Step = continuity.Step

// Runs `body`, inside which shows are programmed and played. Actions only last as long as this
// call, and they use the providers that surround it. It returns once the running moves have ended.
pub fn session<R: Owned, E>(body: scope fn() -> R fails E) -> R fails E uses tasks {
  runs.scope(body)
}

// Plays one show. It can't be copied, since each copy would run the same cues.
pub unique type Player {
  internal readonly timeline: Timeline,
  internal readonly longest_step: Step,
  internal readonly jitter_tolerance: Step,
  internal readonly allowance: Allowance,
  moves: Moves = Moves.new(),

  // The latest position on the timecode, or none before the first. Jitter doesn't move it back.
  pub readonly position: Duration? = none,
}

// Returns a player of the show as it is now. It recalls nothing until it's given a position.
//
// `longest_step` is the furthest that the timecode moves between two readings in continuous play.
// If you call `jump_to` for every jump yourself, pass `forever`.
//
// `jitter_tolerance` is the furthest that a reading may slip behind the position and not be a jump.
pub fn Player.new(
  take show: Show,
  longest_step: Step = 500ms,
  jitter_tolerance: Step = 0s,
) -> Player uses nothing {
  claim identical(result.timeline.show, old show) and result.longest_step == longest_step
  claim result.jitter_tolerance == jitter_tolerance
  claim result.position is none and result.allowance.amount == 0s

  allowance = Allowance { amount: 0s, since: MonotonicTime.distant_past() }
  Player { timeline: Timeline.new(show), longest_step, jitter_tolerance, allowance }
}

// Takes the next reading of the timecode. In continuous play, it runs the actions of the cues that
// have been reached since the last one. The first reading is a jump. So is one that's more than
// `jitter_tolerance` behind the position, or ahead of it by more than `longest_step` plus the
// allowance for slow actions (see README.md).
pub fn Player.follow(edit self, position: Duration) uses Clock, tasks {
  spec target = (old self).without_jitter(position)

  claim @position == target and @has_same_setup_as(old self)
  claim before Player.carry_out(_, _, plan) {
    last Clock.monotonic returned now and plan == (old self).plan_for(target, now).0
  }

  claim Player.carry_out.calls.size == 1
  claim never uses Show.run except [Player.carry_out]
  claim never uses Show.perform except [Show.run]
  claim before Show.run(_, recall) { not is_early(old @timeline.show, recall, position) }
  claim first_clock_reading() is some(now)
    and @has_allowance_after(old self, (old self).plan_for(target, now).1)

  claim before Show.merged_recall { Clock.monotonic called }
  claim before Timeline.due { Clock.monotonic called }

  // Only a jump tells every move to stop, and it does so before it recalls anything.
  claim never uses Moves.stop_and_wait
  claim before Moves.tell_all_to_stop { Player.carry_out never called }
  claim before Player.carry_out {
    last Clock.monotonic returned now
      and (Moves.tell_all_to_stop returned _) == (old self).plan_for(target, now).2
  }

  // What ran is the plan, in the form that the laws in proved_runs.stet need.
  claim last Player.carry_out(_, _, plan) returned _
    and every recall: Recall { (Show.run(_, recall) called) == plan.has(recall) }

  started = Clock.monotonic()
  steadied = @without_jitter(position)
  (plan, unused, is_jump) = @plan_for(steadied, started)
  if is_jump { @moves.tell_all_to_stop() }
  @carry_out(steadied, plan, started, unused)
}

// Moves to a position, forward or back, and recalls each scope once: to its latest cue at or before
// that position, or to its starting state if it has none. Moves that can stop are first told to,
// and those that are waiting for their turns never start.
pub fn Player.jump_to(edit self, position: Duration) uses Clock, tasks {
  claim @position == position and @has_same_setup_as(old self)
  claim before Player.carry_out(_, _, plan) { plan == (old @timeline.show).merged_recall(position) }
  claim Player.carry_out.calls.size == 1
  claim never uses Show.run except [Player.carry_out]
  claim never uses Show.perform except [Show.run]
  claim before Show.run(_, recall) { not is_early(old @timeline.show, recall, position) }
  claim @has_allowance_after(old self, unused: 0s)
  claim before Show.merged_recall { Clock.monotonic called }
  claim before Player.carry_out { Moves.tell_all_to_stop returned _ }
  claim before Moves.tell_all_to_stop { Clock.monotonic called }

  started = Clock.monotonic()
  @moves.tell_all_to_stop()
  @carry_out(position, @timeline.show.merged_recall(position), started, unused: 0s)
}

// Returns the scopes that have a move running, in the order that they were added. A move that's
// stopping counts until it has ended.
pub fn Player.moving_scopes(self) -> List<ScopeId> uses tasks { @moves.moving_scopes() }

// Stops the scope's move, if it has one running, and returns once that has ended. The scope stays
// as it was left until its next recall, so a move that's waiting for its turn never starts.
pub fn Player.stop_move(edit self, scope: ScopeId) uses Clock, tasks {
  claim @is_after_a_stop(old self)
  claim before Moves.stop_and_wait { Clock.monotonic called }
  claim never uses Moves.replace
  claim never uses Show.run

  started = Clock.monotonic()
  @stop_by_hand([scope], started)
}

// Tells every running move to stop, as a jump does, and returns once they've ended.
pub fn Player.stop_all_moves(edit self) uses Clock, tasks {
  claim @is_after_a_stop(old self)
  claim before Moves.stop_and_wait { Clock.monotonic called }
  claim never uses Moves.replace
  claim never uses Show.run

  started = Clock.monotonic()
  @stop_by_hand(@moves.moving_scopes(), started)
}

// The timecode runs on while moves brake, just as it does during a slow action.
fn Player.stop_by_hand(edit self, scopes: [ScopeId], started: MonotonicTime) {
  claim after Moves.stop_and_wait returned true { Clock.monotonic called }

  if not @moves.stop_and_wait(scopes) { return }

  ended = Clock.monotonic()
  unused = @allowance.at(started, @longest_step)
  @allowance = Allowance { amount: unused + allowance_for(ended - started), since: ended }
}

// Jitter counts as another reading of the position. That's a step of play with no length, so it
// runs nothing, and neither uses the allowance nor keeps it alive.
internal fn Player.without_jitter(self, reading: Duration) -> Duration {
  claim if @position is some(held)
      and 0 <= held.micros() - reading.micros() <= @jitter_tolerance.micros() {
    result == held
  } else {
    result == reading
  }

  if @position is some(held) and is_jitter(reading, held, @jitter_tolerance) { return held }
  reading
}

// Returns what a reading of the timecode calls for, how much of the allowance it leaves unused, and
// whether it's a jump.
fn Player.plan_for(self, position: Duration, now: MonotonicTime) -> (List<Recall>, Step, Bool) {
  spec available = @allowance.at(now, @longest_step)

  claim if @position is some(previous)
      and is_continuous(position - previous, @longest_step, available) {
    @timeline.show.is_play(result.0, previous, position)
      and result.1 == available - min(position - previous, available)
      and not result.2
  } else {
    result.0 == @timeline.show.merged_recall(position) and result.1 == 0s and result.2
  }

  // The laws in proved_runs.stet tell a jump by the answer that `is_continuous` gave.
  claim if @position is some(previous) {
    (is_continuous returned false) != is_continuous(position - previous, @longest_step, available)
  }

  // Either way, the last recall of a scope is of its state at the new position.
  claim every scope: ScopeId {
    if result.0.last_where(recall => recall.scope == scope) is some(latest) {
      @timeline.show.is_state_at(latest, position)
    }
  }

  allowance = @allowance.at(now, @longest_step)
  if @position is some(previous) and is_continuous(position - previous, @longest_step, allowance) {
    (@timeline.due(previous, position), max(allowance - (position - previous), 0s), false)
  } else {
    (@timeline.show.merged_recall(position), 0s, true)
  }
}

// `started` is from before the plan was worked out, since the host waits for that too.
fn Player.carry_out(
  edit self,
  position: Duration,
  plan: [Recall],
  started: MonotonicTime,
  unused: Step,
) {
  proved require every recall in plan { @timeline.show.has_action(recall) }

  claim before Show.run(_, recall) { plan.get(Show.run.calls.size) == recall }
  claim Show.run.calls.size == plan.size

  // What follows from those, in the forms that the laws in proved_runs.stet need.
  claim every recall: Recall { (Show.run(_, recall) called) == plan.has(recall) }
  claim before Show.run(_, _) {
    every Show.run(_, earlier) returned _ { plan[..Show.run.calls.size].has(earlier) }
  }

  claim leaves_each_scope_by(plan)

  // Whether this is a jump has already been decided.
  claim is_continuous never called and Moves.tell_all_to_stop never called

  // The wait ends after the last action, even if there are none.
  claim after Show.run(_, _) returned _ { Clock.monotonic called }

  @position = position
  for done, recall in plan {
    // The recalls that have run are the part of the plan that's done.
    invariant every each: Recall { (Show.run(_, each) called) == plan[..done].has(each) }
    invariant leaves_each_scope_by(plan[..done])

    @timeline.show.run(recall, edit @moves)
  }

  ended = Clock.monotonic()
  if plan.is_empty() {
    @allowance.amount = unused
  } else {
    @allowance = Allowance { amount: unused + allowance_for(ended - started), since: ended }
  }
}

internal spec fn Player.has_same_setup_as(self, other: Player) -> Bool {
  identical(@timeline, other.timeline)
    and @longest_step == other.longest_step
    and @jitter_tolerance == other.jitter_tolerance
}

// The recall is of a cue that the timecode hasn't reached.
spec fn is_early(show: Show, recall: Recall, position: Duration) -> Bool {
  recall.cue is some(cue) and not (show.has_cue(cue) and show.time_of(cue) <= position)
}

internal spec fn first_clock_reading() -> MonotonicTime? { Clock.monotonic.calls.first()?.result }

// Only a call that runs an action adds to the allowance that it leaves unused, or keeps it alive.
// It's timed from its first reading of the clock to its last.
spec fn Player.has_allowance_after(self, earlier: Player, unused: Step) -> Bool {
  Clock.monotonic.calls.size >= 2
    and first_clock_reading() is some(started)
    and last Clock.monotonic returned ended
    and @allowance
      == if Show.run called {
        Allowance { amount: unused + allowance_for(ended - started), since: ended }
      } else {
        Allowance { amount: unused, since: earlier.allowance.since }
      }
}

// A stop by hand changes only the allowance, and that only if it found a move running.
spec fn Player.is_after_a_stop(self, earlier: Player) -> Bool {
  @position == earlier.position
    and @has_same_setup_as(earlier)
    and first_clock_reading() is some(started)
    and last Clock.monotonic returned ended
    and @allowance
      == if Moves.stop_and_wait returned true {
        unused = earlier.allowance.at(started, @longest_step)
        Allowance { amount: unused + allowance_for(ended - started), since: ended }
      } else {
        earlier.allowance
      }
}

// The last action that each scope has had is its last one in the list.
spec fn leaves_each_scope_by(recalls: [Recall]) -> Bool {
  every scope: ScopeId {
    match recalls.last_where(recall => recall.scope == scope) {
      some(recall) => last Show.perform(_, scope, cue, _) returned _ and cue == recall.cue
      none => Show.perform(_, scope, _, _) never called
    }
  }
}
