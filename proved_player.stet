// Proves what a player recalls over any series of calls, whatever the clock says: play runs each
// cue once and outlasts slow actions, jitter does nothing, skipped cues stay skipped, and the stage
// matches the position. This file is only here for its proofs, and users can't import it.

import ./continuity { is_continuous }
import ./moves { Moves }
import ./show { CueId, Recall, ScopeId, Show }
import ./timecue { Player, Step, first_clock_reading }

// A call that gives a player a position: `jump_to`, or else `follow`.
internal data Call { position: Duration, is_jump_to: Bool }

fn make(edit player: Player, call: Call) {
  if call.is_jump_to { player.jump_to(call.position) } else { player.follow(call.position) }
}

// In continuous play, each cue's action for each scope runs exactly once, and in order. Nothing
// else runs, so if the player got to `from` by a jump, the cues that it skipped stay skipped.
// Jitter makes no difference to that.
internal fn play_runs_each_cue_once(edit player: Player, from: Duration, readings: [Duration])
    uses Clock, tasks {
  require player.position == from

  spec show = old player.timeline.show

  claim if not has_jumped() { has_played(show, from, furthest(from, readings)) }
  claim before Show.run(_, recall) { has_jumped() or is_next(show, recall) }

  // Short steps and slips are never jumps. Longer steps needn't be, by `is_continuous`'s claims.
  claim if are_short_steps(old player, from, readings) { not has_jumped() }

  var previous = from
  for done, reading in readings {
    // After jitter, this is still the reading that it slipped from.
    invariant player.position == previous
    invariant if are_short_steps(old player, from, readings) { not has_jumped() }
    invariant if not has_jumped() { previous == furthest(from, readings[..done]) }
    invariant if not has_jumped() { from <= previous and has_played(show, from, previous) }

    next = player.without_jitter(reading)
    read_once(edit player, previous, reading)
    previous = next
  }
}

// The same law, for one reading.
fn read_once(edit player: Player, from: Duration, reading: Duration) uses Clock, tasks {
  proved require player.position == from

  spec show = old player.timeline.show
  spec to = (old player).without_jitter(reading)

  claim player.position == to and player.has_same_setup_as(old player)
  claim if not has_jumped() { to == max(from, reading) and has_played(show, from, to) }
  claim if is_short_step(old player, from, reading) { not has_jumped() }
  claim before Show.run(_, recall) {
    has_jumped() or (show.is_due(recall, from, to) and is_next(show, recall))
  }

  player.follow(reading)

  // What ran is the plan that was carried out, and in play that's what was due.
  prove last Player.carry_out(_, _, plan) returned _
    and (every recall: Recall { (Show.run(_, recall) called) == plan.recalls.has(recall) })
    and if not has_jumped() { show.is_play(plan.recalls, from, to) }
}

// A reading that slips back within the tolerance, or is catching up, runs nothing and stops no
// move. It leaves the player as it was, except that the allowance lapses when it would have anyway.
internal fn jitter_does_nothing(edit player: Player, reading: Duration) uses Clock, tasks {
  require player.position is some(held) and held - player.jitter_tolerance <= reading <= held

  claim Show.run never called and Moves.tell_all_to_stop never called
  claim never uses Moves.stop_and_wait
  claim player.position == old player.position and player.has_same_setup_as(old player)
  claim player.allowance.since == old player.allowance.since
  claim first_clock_reading() is some(now)
    and player.allowance.amount == (old player.allowance).at(now, player.longest_step)

  player.follow(reading)
}

// A player that's ready for wherever the timecode has really got to takes the next reading for
// play, whichever were lost before it, if that's no more than `longest_step` further on. It's then
// ready for wherever the timecode gets to while that reading's actions run, so the law applies
// again to the reading after.
internal fn steady_play_goes_on(edit player: Player, timecode: Duration, reading: Duration)
    uses Clock, tasks {
  proved require is_ready_for(player, timecode)
  require player.position is some(from) and from <= reading <= timecode + player.longest_step

  // A host that's behind has to carry on at once.
  spec deadline = old player.allowance.since + old player.longest_step
  claim first_clock_reading() is some(now)
    and if now <= deadline or old player.position == timecode {
      not has_jumped() and has_kept_up(player, max(timecode, reading))
    }

  player.follow(reading)
}

// Where that law starts: a player is ready for the play that goes on during any call's actions.
internal fn steady_play_starts(edit player: Player, call: Call) uses Clock, tasks {
  claim has_kept_up(player, call.position)

  make(edit player, call)
}

// Braking doesn't turn play into a jump. A player that was ready for the timecode is, after a stop
// by hand, ready for wherever the timecode has got to in the meantime, at up to 125% speed.
internal fn steady_play_outlasts_a_stop(
  edit player: Player,
  timecode: Duration,
  scope: ScopeId?,
  reached: Duration,
) uses Clock, tasks {
  proved require is_ready_for(player, timecode)
  require player.position is some(position) and reached - position <= forever

  spec deadline = old player.allowance.since + old player.longest_step
  claim first_clock_reading() is some(started) and last Clock.monotonic returned ended and {
    wait = if Moves.stop_and_wait returned true { (ended - started).micros() } else { 0 }
    is_in_reach = (reached.micros() - timecode.micros()) * 100 <= wait * 125
    is_prompt = started <= deadline or old player.position == timecode
    if is_prompt and is_in_reach { is_ready_for(player, reached) }
  }

  if scope is some(only) { player.stop_move(only) } else { player.stop_all_moves() }
}

// Once a player has passed a point, by a jump or by play, no cue up to there runs separately unless
// the timecode goes back before it. That holds through any further jumps, forward or back.
internal fn skipped_cues_stay_skipped(edit player: Player, passed: Duration, calls: [Call])
    uses Clock, tasks {
  require player.position is some(start) and passed <= start
  require calls.all(call => passed <= call.position)

  spec show = old player.timeline.show

  claim before Player.carry_out(_, position, plan) {
    plan.recalls == show.merged_recall(position)
      or every recall in plan.recalls { show.is_due(recall, passed, position) }
  }

  claim never uses Show.run except [Player.carry_out]

  for call in calls {
    invariant player.has_same_setup_as(old player)
    invariant player.position is some(previous) and passed <= previous

    make(edit player, call)
  }
}

// Whatever positions a new player is given, it leaves each scope in the state for where it ends up.
// That's never far from the last reading, however slowly the timecode was wound back.
internal fn stage_matches_the_position(
  take show: Show,
  longest_step: Step,
  tolerance: Step,
  calls: [Call],
  scope: ScopeId,
) -> Duration? uses Clock, tasks {
  require show.has_scope(scope)

  claim if calls.last() is some(call) {
    result is some(position)
      and has_followed(call, position, tolerance)
      and is_left_at(old show, scope, position)
  }

  var player = Player.new(show, longest_step, tolerance)
  for done, call in calls {
    invariant match calls[..done].last() {
      some(latest) => player.position is some(at) and has_followed(latest, at, tolerance)
      none => player.position is none
    }

    invariant if player.position is some(position) { is_left_at(old show, scope, position) }

    call_once(edit player, call, scope)
  }

  player.position
}

// The same law, for one call. If it leaves the scope alone, then it played past none of its cues.
fn call_once(edit player: Player, call: Call, scope: ScopeId) {
  proved require player.timeline.show.has_scope(scope)

  spec show = old player.timeline.show
  spec to = if call.is_jump_to { call.position } else { (old player).without_jitter(call.position) }

  claim player.position == to and player.has_same_setup_as(old player)
  claim if Show.perform(_, scope, _, _) called {
    is_left_at(show, scope, to)
  } else {
    old player.position is some(from)
      and from <= to
      and every cue: CueId { not show.is_due(Recall { scope, cue }, from, to) }
  }

  make(edit player, call)

  // The scope's last action is its last in the plan.
  prove last Player.carry_out(_, _, plan) returned _
    and match plan.recalls.last_where(recall => recall.scope == scope) {
      some(latest) => last Show.perform(_, scope, cue, _) returned _ and cue == latest.cue
      none => Show.perform(_, scope, _, _) never called
    }

  // That's of its state at the new position, and the plan only leaves it out in play.
  prove last Player.carry_out(_, _, plan) returned _
    and match plan.recalls.last_where(recall => recall.scope == scope) {
      some(latest) => show.is_state_at(latest, to)
      none =>
        old player.position is some(from) and from <= to and show.is_play(plan.recalls, from, to)
    }
}

// The claims are written in terms of these definitions.

// The player has taken some reading for a jump.
spec fn has_jumped() -> Bool { is_continuous returned false }

// The recalls that have run are those of the cues after `from`, and at or before `to`.
spec fn has_played(show: Show, from: Duration, to: Duration) -> Bool {
  every recall: Recall {
    (Show.run(_, recall) called) == show.is_due(recall, from, to)
  }
}

// The recall belongs strictly after all those that have run, so it isn't one of them.
spec fn is_next(show: Show, recall: Recall) -> Bool {
  every Show.run(_, earlier) returned _ { show.runs_before(earlier, recall) }
}

// The furthest that the timecode has got.
spec fn furthest(from: Duration, readings: [Duration]) -> Duration {
  latest = readings.last() else return from
  max(furthest(from, readings[..readings.size - 1]), latest)
}

spec fn are_short_steps(player: Player, from: Duration, readings: [Duration]) -> Bool {
  every i in 0..readings.size {
    is_short_step(player, furthest(from, readings[..i]), readings[i])
  }
}

spec fn is_short_step(player: Player, from: Duration, to: Duration) -> Bool {
  from - player.jitter_tolerance <= to and to - from <= player.longest_step
}

// The position is the call's own, or after a reading, ahead of that by at most the tolerance.
spec fn has_followed(call: Call, position: Duration, tolerance: Duration) -> Bool {
  lead = position.micros() - call.position.micros()
  0 <= lead <= if call.is_jump_to { 0 } else { tolerance.micros() }
}

// The player's allowance covers the gap from its position to the timecode's.
spec fn is_ready_for(player: Player, timecode: Duration) -> Bool {
  player.position is some(position)
    and timecode.micros() <= position.micros() + player.allowance.amount.micros()
}

// The player is ready for wherever the timecode gets to from `from`, at up to 125% speed, in a call
// that runs actions. That leaves out gaps of more than `forever`, which is 31 years.
spec fn has_kept_up(player: Player, from: Duration) -> Bool {
  first_clock_reading() is some(started)
    and last Clock.monotonic returned ended
    and player.position is some(position)
    and every timecode: Duration {
      wait = if Show.run called { (ended - started).micros() } else { 0 }
      is_in_reach = (timecode.micros() - from.micros()) * 100 <= wait * 125
      if is_in_reach and timecode - position <= forever { is_ready_for(player, timecode) }
    }
}

// The last action that the scope has had is that of its state at the position.
spec fn is_left_at(show: Show, scope: ScopeId, position: Duration) -> Bool {
  last Show.perform(_, scope, cue, _) returned _
    and show.is_state_at(Recall { scope, cue }, position)
}
