// Attaches recall actions to timecode cues, and runs them as the timecode advances. When it jumps,
// the cues in between are folded into one recall for each scope.

pub module

must only panic explicitly

import runs
import ./show

pub type Scope = show.Scope

pub type Cue = show.Cue

pub type Action = show.Action
pub type AlreadyAttached = show.AlreadyAttached
pub type CueId = show.CueId
pub type ScopeId = show.ScopeId
pub type Show = show.Show

// Runs `body`, inside which shows are programmed and played. Actions only last as long as this
// call, and they use the providers that surround it.
pub fn session<R: Owned, E>(body: scope fn() -> R fails E) -> R fails E uses tasks {
  runs.scope(body)
}
