// Attaches recall actions to timecode cues, and runs them as the timecode advances. When it jumps,
// the cues in between are folded into one recall for each scope.

pub module

must only panic explicitly

import runs
import ./show as shows

pub type Scope = shows.Scope

pub type Cue = shows.Cue

pub type Action = shows.Action
pub type AlreadyAttached = shows.AlreadyAttached
pub type CueId = shows.CueId
pub type ScopeId = shows.ScopeId
pub type Show = shows.Show

// Runs `body`, inside which shows are programmed and played. Actions only last as long as this
// call, and they use the providers that surround it.
pub fn session<R: Owned, E>(body: scope fn() -> R fails E) -> R fails E uses tasks {
  runs.scope(body)
}

// Plays one show. It can't be copied, since each copy would run the same cues.
pub unique type Player {
  show: Show,

  // The latest position on the timecode, or none before the first.
  pub readonly position: Duration? = none,
}

// Returns a player of the show as it is now. It recalls nothing until it's given a position.
pub fn Player.new(take show: Show) -> Player { Player { show } }

// Moves to a position, forward or back, and recalls each scope once: to its latest cue at or before
// that position, or to its starting state if it has none.
pub fn Player.jump_to(edit self, position: Duration) uses tasks {
  spec plan = (old @show).merged_recall(position)
  claim @position == position
  claim before Show.run(_, recall) {
    Show.run.calls.size < plan.size and recall == plan[Show.run.calls.size]
  }

  claim Show.run.calls.size == plan.size

  @position = position
  for recall in @show.merged_recall(position) { @show.run(recall) }
}
