// Attaches recall actions to timecode cues, and runs them as the timecode advances. When it jumps,
// the cues in between are folded into one recall for each scope.

pub module

must only panic explicitly

import runs
import ./continuity { Allowance, allowance_for, is_continuous, is_jitter }
import ./moves { Moves }
import ./show as shows { Recall }
import ./timeline { Timeline }

pub type Action = shows.Action
pub type AlreadyAttached = shows.AlreadyAttached
pub type Cue = shows.Cue
pub type CueId = shows.CueId
pub type Scope = shows.Scope
pub type ScopeId = shows.ScopeId
pub type Show = shows.Show
pub type Step = continuity.Step

// Runs `body`, inside which shows are programmed and played. Actions only last as long as this
// call, and they use the providers that surround it. It returns once the running moves have ended.
pub fn session<R: Owned, E>(body: scope fn() -> R fails E) -> R fails E uses tasks {
  runs.scope(body)
}

// Plays one show. It can't be copied, since each copy would run the same cues.
pub unique type Player {
  internal readonly timeline: Timeline,
  internal readonly longest_step: Step,
  internal readonly jitter_tolerance: Step,
  internal readonly allowance: Allowance,
  moves: Moves = Moves.new(),

  // The latest position on the timecode, or none before the first. Jitter doesn't set it back.
  pub readonly position: Duration? = none,
}

// What a reading or a reported jump calls for. `allowance` is what's left of the player's, before
// the call adds its own time.
internal data Plan { recalls: List<Recall>, allowance: Allowance, is_jump: Bool }

// Returns a player of the show as it is now. It recalls nothing until it's given a position.
//
// `longest_step` is the furthest that the timecode advances between two readings in continuous
// play. If you call `jump_to` for every jump yourself, pass `forever`.
//
// `jitter_tolerance` is the furthest that a reading may slip behind the position and not be a jump.
pub fn Player.new(
  take show: Show,
  longest_step: Step = 500ms,
  jitter_tolerance: Step = 0s,
) -> Player uses nothing {
  claim identical(result.timeline.show, old show) and result.longest_step == longest_step
  claim result.jitter_tolerance == jitter_tolerance
  claim result.position is none and result.allowance.amount == 0s

  allowance = Allowance.new()
  Player { timeline: Timeline.new(show), longest_step, jitter_tolerance, allowance }
}

// Takes the next reading of the timecode. In continuous play, it runs the actions of the cues that
// have been reached since the last one. The first reading is a jump. So is one that's more than
// `jitter_tolerance` behind the position, or ahead of it by more than `longest_step` plus the
// allowance for slow actions (see README.md).
pub fn Player.follow(edit self, position: Duration) uses Clock, tasks {
  spec target = (old self).without_jitter(position)

  // The position becomes the reading, unless that's jitter. The show and the settings stay.
  claim @position == target and @has_same_setup_as(old self)

  // It recalls what `plan_for` calls for at that position, and does so just once.
  claim before Player.carry_out(_, _, plan) {
    last Clock.monotonic returned now and plan == (old self).plan_for(target, now)
  }

  claim Player.carry_out.calls.size == 1

  // No action runs except as part of that plan.
  claim never uses Show.run except [Player.carry_out]
  claim never uses Show.perform except [Show.run]

  // Nothing is recalled from a cue that the timecode hasn't reached.
  claim before Show.run(_, recall) { not is_early(old @timeline.show, recall, position) }

  // The allowance is what the plan left of it, plus the call's time if it ran an action.
  claim first_clock_reading() is some(now)
    and @has_allowance_after(old self, (old self).plan_for(target, now).allowance.amount)

  // That time includes working out the recalls, both for a jump and in play.
  claim before Show.merged_recall { Clock.monotonic called }
  claim before Timeline.due { Clock.monotonic called }

  // A reading never stops moves as a stop by hand does, which would wait for all of them.
  claim never uses Moves.stop_and_wait

  // Only a jump tells every move to stop, and it does so before it recalls anything.
  claim before Moves.tell_all_to_stop { Player.carry_out never called }
  claim before Player.carry_out {
    last Clock.monotonic returned now
      and (Moves.tell_all_to_stop returned _) == (old self).plan_for(target, now).is_jump
  }

  // What ran is the plan, in the form that the laws in proved_player.stet need.
  claim last Player.carry_out(_, _, plan) returned _
    and every recall: Recall { (Show.run(_, recall) called) == plan.recalls.has(recall) }

  started = Clock.monotonic()
  steadied = @without_jitter(position)
  plan = @plan_for(steadied, started)
  if plan.is_jump { @moves.tell_all_to_stop() }
  @carry_out(steadied, plan, started)
}

// Jumps to a position, forward or back, and recalls each scope once: to its latest cue at or before
// that position, or to its starting state if it has none. Moves that can stop are first told to,
// and those that are waiting for their turns never start.
pub fn Player.jump_to(edit self, position: Duration) uses Clock, tasks {
  // It goes to exactly that position. The show and the settings stay.
  claim @position == position and @has_same_setup_as(old self)

  // It carries out the merged recall just once, and no action runs except as part of that.
  claim before Player.carry_out(_, _, plan) {
    plan.recalls == (old @timeline.show).merged_recall(position)
  }

  claim Player.carry_out.calls.size == 1
  claim never uses Show.run except [Player.carry_out]
  claim never uses Show.perform except [Show.run]

  // Nothing is recalled from a cue that the timecode hasn't reached.
  claim before Show.run(_, recall) { not is_early(old @timeline.show, recall, position) }

  // It clears the allowance and adds its own time, which includes all that it does.
  claim @has_allowance_after(old self, unused: 0s)
  claim before Show.merged_recall { Clock.monotonic called }
  claim before Moves.tell_all_to_stop { Clock.monotonic called }

  // It tells every move to stop before it recalls anything.
  claim before Player.carry_out { Moves.tell_all_to_stop returned _ }

  started = Clock.monotonic()
  @moves.tell_all_to_stop()
  @carry_out(position, @plan_jump(position), started)
}

// Returns the scopes that have a move running, in the order that they were added. A move that's
// stopping counts until it has ended.
pub fn Player.moving_scopes(self) -> List<ScopeId> uses tasks { @moves.moving_scopes() }

// Stops the scope's move, if it has one running, and returns once that has ended. The scope stays
// as it was left until its next recall, so a move that's waiting for its turn never starts.
pub fn Player.stop_move(edit self, scope: ScopeId) uses Clock, tasks {
  claim @is_after_a_stop(old self)
  claim before Moves.stop_and_wait { Clock.monotonic called }
  claim never uses Moves.replace
  claim never uses Show.run

  started = Clock.monotonic()
  @stop_by_hand([scope], started)
}

// Tells every running move to stop, as a jump does, and returns once they've ended.
pub fn Player.stop_all_moves(edit self) uses Clock, tasks {
  claim @is_after_a_stop(old self)
  claim before Moves.stop_and_wait { Clock.monotonic called }
  claim never uses Moves.replace
  claim never uses Show.run

  started = Clock.monotonic()
  @stop_by_hand(@moves.moving_scopes(), started)
}

// The timecode runs on while moves brake, just as it does during a slow action.
fn Player.stop_by_hand(edit self, scopes: [ScopeId], started: MonotonicTime) {
  claim after Moves.stop_and_wait returned true { Clock.monotonic called }

  if not @moves.stop_and_wait(scopes) { return }

  ended = Clock.monotonic()
  @allowance = @allowance.as_of(started, @longest_step).after_acting(started, ended)
}

// Jitter counts as another reading of the position. That's a step of play with no length, so it
// runs nothing, and neither uses the allowance nor keeps it alive.
internal fn Player.without_jitter(self, reading: Duration) -> Duration {
  claim if @position is some(held)
      and 0 <= held.micros() - reading.micros() <= @jitter_tolerance.micros() {
    result == held
  } else {
    result == reading
  }

  if @position is some(held) and is_jitter(reading, held, @jitter_tolerance) { return held }
  reading
}

// Decides whether a reading is play or a jump, and what it calls for.
fn Player.plan_for(self, position: Duration, now: MonotonicTime) -> Plan {
  spec available = @allowance.at(now, @longest_step)

  // Play runs the cues that are due, and uses up its own length of the allowance. A jump recalls
  // every scope, and clears the allowance.
  claim if @position is some(previous)
      and is_continuous(position - previous, @longest_step, available) {
    @timeline.show.is_play(result.recalls, previous, position)
      and result.allowance.amount == available - min(position - previous, available)
      and not result.is_jump
  } else {
    result.recalls == @timeline.show.merged_recall(position)
      and result.allowance.amount == 0s
      and result.is_jump
  }

  // The laws in proved_player.stet tell a jump by the answer that `is_continuous` gave.
  claim if @position is some(previous) {
    (is_continuous returned false) != is_continuous(position - previous, @longest_step, available)
  }

  // Either way, the last recall of a scope is of its state at the new position.
  claim every scope: ScopeId {
    if result.recalls.last_where(recall => recall.scope == scope) is some(latest) {
      @timeline.show.is_state_at(latest, position)
    }
  }

  previous = @position else return @plan_jump(position)
  step = position - previous
  allowance = @allowance.as_of(now, @longest_step)
  if not is_continuous(step, @longest_step, allowance.amount) { return @plan_jump(position) }

  recalls = @timeline.due(previous, position)
  Plan { recalls, allowance: allowance.after_play(step), is_jump: false }
}

fn Player.plan_jump(self, position: Duration) -> Plan {
  recalls = @timeline.show.merged_recall(position)
  Plan { recalls, allowance: @allowance.after_jump(), is_jump: true }
}

// `started` is from before the plan was worked out, since the host waits for that too.
fn Player.carry_out(edit self, position: Duration, plan: Plan, started: MonotonicTime) {
  proved require every recall in plan.recalls { @timeline.show.has_action(recall) }

  // It runs the plan's recalls in order, and no others.
  claim before Show.run(_, recall) { plan.recalls.get(Show.run.calls.size) == recall }
  claim Show.run.calls.size == plan.recalls.size

  // What follows from those, in the forms that the laws in proved_player.stet need.
  claim every recall: Recall { (Show.run(_, recall) called) == plan.recalls.has(recall) }
  claim before Show.run(_, _) {
    every Show.run(_, earlier) returned _ { plan.recalls[..Show.run.calls.size].has(earlier) }
  }

  claim leaves_each_scope_by(plan.recalls)

  // Whether this is a jump has already been decided.
  claim is_continuous never called and Moves.tell_all_to_stop never called

  // The wait ends after the last action, even if there are none.
  claim after Show.run(_, _) returned _ { Clock.monotonic called }

  @position = position
  for done, recall in plan.recalls {
    // The recalls that have run are the part of the plan that's done.
    invariant every each: Recall { (Show.run(_, each) called) == plan.recalls[..done].has(each) }
    invariant leaves_each_scope_by(plan.recalls[..done])

    @timeline.show.run(recall, edit @moves)
  }

  ended = Clock.monotonic()
  @allowance = if plan.recalls.is_empty() {
    plan.allowance
  } else {
    plan.allowance.after_acting(started, ended)
  }
}

// The claims are written in terms of these definitions. They spell out the allowance for
// themselves, and don't use its `after_` methods, so that they check those.

internal spec fn Player.has_same_setup_as(self, other: Player) -> Bool {
  identical(@timeline, other.timeline)
    and @longest_step == other.longest_step
    and @jitter_tolerance == other.jitter_tolerance
}

// The recall is of a cue that the timecode hasn't reached.
spec fn is_early(show: Show, recall: Recall, position: Duration) -> Bool {
  recall.cue is some(cue) and not (show.has_cue(cue) and show.time_of(cue) <= position)
}

internal spec fn first_clock_reading() -> MonotonicTime? { Clock.monotonic.calls.first()?.result }

// Only a call that runs an action adds to the allowance that it leaves unused, or keeps it alive.
// It's timed from its first reading of the clock to its last.
spec fn Player.has_allowance_after(self, earlier: Player, unused: Step) -> Bool {
  Clock.monotonic.calls.size >= 2
    and first_clock_reading() is some(started)
    and last Clock.monotonic returned ended
    and @allowance
      == if Show.run called {
        Allowance { amount: unused + allowance_for(ended - started), since: ended }
      } else {
        Allowance { amount: unused, since: earlier.allowance.since }
      }
}

// A stop by hand changes only the allowance, and that only if it found a move running.
spec fn Player.is_after_a_stop(self, earlier: Player) -> Bool {
  @position == earlier.position
    and @has_same_setup_as(earlier)
    and first_clock_reading() is some(started)
    and last Clock.monotonic returned ended
    and @allowance
      == if Moves.stop_and_wait returned true {
        unused = earlier.allowance.at(started, @longest_step)
        Allowance { amount: unused + allowance_for(ended - started), since: ended }
      } else {
        earlier.allowance
      }
}

// The last action that each scope has had is its last one in the list.
spec fn leaves_each_scope_by(recalls: [Recall]) -> Bool {
  every scope: ScopeId {
    match recalls.last_where(recall => recall.scope == scope) {
      some(recall) => last Show.perform(_, scope, cue, _) returned _ and cue == recall.cue
      none => Show.perform(_, scope, _, _) never called
    }
  }
}
