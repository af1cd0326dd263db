// A show as it's programmed: its scopes, its cues, and the action that each cue has for a scope.

pub module

import idmap { Id, IdMap, ManyToMany }
import ./moves { Launcher, Moves, launch }

// Puts one scope into one state. It has to set all of that state, and not adjust what's there,
// because a jump runs it without the actions that come before it.
pub type Action = later fn()

// Only a moving scope has a launcher.
pub type Scope { start: Action, launcher: Launcher? = none }

pub type Cue { at: Duration }
pub type ScopeId = Id<Scope>
pub type CueId = Id<Cue>

// Names an action: the one that a cue has for a scope, or with no cue, the scope's starting state.
internal data Recall { scope: ScopeId, cue: CueId? }

// A cue and a scope that it has an action for.
internal data Link { cue: CueId, scope: ScopeId }

// Where a link comes in continuous play: its cue's time, its cue's number and its scope's number.
internal type Place = (Duration, Size, Size)

pub type Show {
  scopes: IdMap<Scope> = IdMap.new(),
  cues: IdMap<Cue> = IdMap.new(),
  actions: ManyToMany<Cue, Scope, Action> = ManyToMany.new(),

  // The same pairs as in `actions`, which can only list them for one cue or one scope at a time.
  internal readonly links: List<Link> = [],
}
  claim @actions.joins(@cues, @scopes)
  claim every link: Link { @links.has(link) == @actions.has(link.cue, link.scope) }
  claim every j in 0..@links.size {
    every i in 0..j { @links[i] != @links[j] }
  }

  // Programming more of a show never changes what it already has.
  claim every method { @extends(old self) }

// The cue already has an action for the scope.
pub data AlreadyAttached {}

AlreadyAttached is Shown {
  fn text(self) -> Text { "the cue already has an action for that scope" }
}

// Returns a show with no scopes or cues.
pub fn Show.new() -> Show { Show {} }

// Adds a scope, such as the lights. `start` recalls the state that it has before any of its cues.
pub fn Show.add_scope(edit self, take start: Action) -> ScopeId {
  claim @has_added_scope(old self, result, old start) and not @is_moving(result)

  @scopes.add(Scope { start })
}

// Adds a scope whose actions, `start` included, are moves. A move runs beside later cues from its
// first wait, and is told to stop when it's replaced (see README.md).
//
// If `can_stop` is false, none of the scope's moves is told to stop. Each runs to its end, and the
// player waits for that wherever it would have waited for the move to brake.
pub fn Show.add_moving_scope(edit self, take start: Action, can_stop: Bool = true) -> ScopeId
    uses tasks {
  claim @has_added_scope(old self, result, old start) and @is_moving(result)

  launcher: Launcher = launch(_, _, can_stop)
  @scopes.add(Scope { start, launcher })
}

// Adds a cue at a position on the timecode. Cues can be added in any order.
pub fn Show.add_cue(edit self, at: Duration) -> CueId {
  claim not (old self).has_cue(result) and @has_cue(result) and @time_of(result) == at
  claim every cue: CueId {
    if (old self).has_cue(cue) { @has_cue(cue) and @time_of(cue) == (old self).time_of(cue) }
  }

  claim @cues.ids() == (old @cues).ids() + [result]
  claim identical(self, Show { ..old self, cues: @cues })

  @cues.add(Cue { at })
}

// Stores the action that a cue runs for a scope. Both ids have to come from this show.
//
// A second action for the pair is refused, since a jump could only recall one of the two.
pub fn Show.attach(edit self, cue: CueId, scope: ScopeId, take action: Action)
    fails AlreadyAttached {
  require @has_cue(cue) and @has_scope(scope)

  claim fails == (old self).is_attached(cue, scope)
  claim every c: CueId {
    every s: ScopeId {
      @is_attached(c, s) == ((c == cue and s == scope) or (old self).is_attached(c, s))
    }
  }

  claim if succeeds { @stores(Recall { scope, cue }, old action) }
  claim identical(@scopes, old @scopes) and identical(@cues, old @cues)

  if not @actions.add(cue, scope, action) { fail AlreadyAttached {} }
  @links.push(Link { cue, scope })
}

pub fn Show.has_scope(self, scope: ScopeId) -> Bool { @scopes.has(scope) }
pub fn Show.has_cue(self, cue: CueId) -> Bool { @cues.has(cue) }
pub fn Show.is_attached(self, cue: CueId, scope: ScopeId) -> Bool { @actions.has(cue, scope) }

pub fn Show.time_of(self, cue: CueId) -> Duration {
  require @has_cue(cue)

  @cues.at(cue).at
}

// Returns the recalls that bring every scope to its state at a position: one for each scope, in the
// order that they were added.
internal fn Show.merged_recall(self, position: Duration) -> List<Recall> {
  claim every scope: ScopeId {
    if @has_scope(scope) {
      any recall in result { recall.scope == scope }
    }
  }

  claim every j in 0..result.size {
    every i in 0..j { result[i].scope != result[j].scope }
  }

  claim result.map(recall => recall.scope) == @scopes.ids()
  claim every recall in result { @has_action(recall) and @is_state_at(recall, position) }

  @scopes.ids().map(scope => Recall { scope, cue: @latest_cue(scope, position) })
}

fn Show.latest_cue(self, scope: ScopeId, position: Duration) -> CueId? {
  claim @is_state_at(Recall { scope, cue: result }, position)

  cues = @actions.lefts_of(scope)
  var latest: CueId? = none
  for done, cue in cues {
    invariant match latest {
      some(best) => @is_reached(best, scope, position) and every other in cues[..done] {
        other == best or not @is_reached(other, scope, position) or @is_earlier(other, best)
      }
      none => every other in cues[..done] { not @is_reached(other, scope, position) }
    }

    if @time_of(cue) > position { continue }
    if latest is some(best) and @rank_of(cue) < @rank_of(best) { continue }
    latest = cue
  }

  latest
}

// Cues are in order of time, and those at the same time are in the order that they were added.
fn Show.rank_of(self, cue: CueId) -> (Duration, Size) {
  proved require @has_cue(cue)

  (@time_of(cue), @cues.position_of(cue))
}

// Links run in the order of their cues, and within a cue, in the order that the scopes were added.
internal fn Show.place_of(self, link: Link) -> Place {
  proved require @is_attached(link.cue, link.scope)

  (@time_of(link.cue), @cues.position_of(link.cue), @scopes.position_of(link.scope))
}

internal fn Show.run(self, recall: Recall, edit moves: Moves) uses tasks {
  proved require @has_action(recall)

  claim Show.perform.calls.size == 1
  claim before Show.perform(_, scope, cue, _) { Recall { scope, cue } == recall }

  match recall.cue {
    some(cue) => @perform(recall.scope, cue, @actions.at(cue, recall.scope), edit moves)
    none => @perform(recall.scope, none, @scopes.at(recall.scope).start, edit moves)
  }
}

// A claim can't name a call of an action. So this is the one place that makes such a call or starts
// a move, and its callers have to prove that they pass the right one.
fn Show.perform(self, scope: ScopeId, cue: CueId?, action: Action, edit moves: Moves) uses tasks {
  proved require @stores(Recall { scope, cue }, action)

  claim Moves.replace.calls.size == if @is_moving(scope) { 1 } else { 0 }
  claim before Moves.replace(_, moved) { moved == scope }

  match @scopes.at(scope).launcher {
    some(launcher) => moves.replace(scope, action, launcher)
    none => action()
  }
}

// The claims are written in terms of these definitions.

internal spec fn Show.has_action(self, recall: Recall) -> Bool {
  @has_scope(recall.scope) and if recall.cue is some(cue) { @is_attached(cue, recall.scope) }
}

internal spec fn Show.is_moving(self, scope: ScopeId) -> Bool {
  @scopes.get(scope)?.launcher is not none
}

// The show is the earlier one with one more scope, which comes last and has that starting state.
spec fn Show.has_added_scope(self, earlier: Show, added: ScopeId, start: Action) -> Bool {
  not earlier.has_scope(added)
    and (every scope: ScopeId {
      @has_scope(scope) == (scope == added or earlier.has_scope(scope))
    })
    and @stores(Recall { scope: added, cue: none }, start)
    and @scopes.ids() == earlier.scopes.ids() + [added]
    and identical(self, Show { ..earlier, scopes: @scopes })
}

// The action is the one that the show has for the recall.
internal spec fn Show.stores(self, recall: Recall, action: Action) -> Bool {
  @has_action(recall) and identical(action, @action_of(recall))
}

spec fn Show.action_of(self, recall: Recall) -> Action? {
  match recall.cue {
    some(cue) => @actions.get(cue, recall.scope)
    none => @scopes.get(recall.scope)?.start
  }
}

// The show has every scope, cue and action that the earlier one had, with the same times and order.
spec fn Show.extends(self, earlier: Show) -> Bool {
  keeps_scopes = every scope in earlier.scopes.ids() {
    @has_scope(scope)
      and @scopes.position_of(scope) == earlier.scopes.position_of(scope)
      and @is_moving(scope) == earlier.is_moving(scope)
  }

  keeps_cues = every cue in earlier.cues.ids() {
    @has_cue(cue)
      and @time_of(cue) == earlier.time_of(cue)
      and @cues.position_of(cue) == earlier.cues.position_of(cue)
  }

  keeps_actions = every recall: Recall {
    if earlier.has_action(recall) { identical(@action_of(recall), earlier.action_of(recall)) }
  }

  keeps_scopes and keeps_cues and keeps_actions
}

// The recall is of its scope's latest cue at or before the position, or of the starting state if
// there's no such cue.
internal spec fn Show.is_state_at(self, recall: Recall, position: Duration) -> Bool {
  match recall.cue {
    some(latest) => @is_reached(latest, recall.scope, position) and every cue: CueId {
      if @is_reached(cue, recall.scope, position) { cue == latest or @is_earlier(cue, latest) }
    }
    none => every cue: CueId { not @is_reached(cue, recall.scope, position) }
  }
}

internal spec fn Show.is_reached(self, cue: CueId, scope: ScopeId, position: Duration) -> Bool {
  @has_cue(cue) and @is_attached(cue, scope) and @cues.at(cue).at <= position
}

internal spec fn Show.is_earlier(self, a: CueId, b: CueId) -> Bool {
  if not (@has_cue(a) and @has_cue(b)) { return false }
  if @cues.at(a).at != @cues.at(b).at { return @cues.at(a).at < @cues.at(b).at }
  @cues.position_of(a) < @cues.position_of(b)
}

// The recalls are those of the cues after `from` and at or before `to`, each once and in order.
internal spec fn Show.is_play(self, recalls: [Recall], from: Duration, to: Duration) -> Bool {
  (every recall: Recall { recalls.has(recall) == @is_due(recall, from, to) })
    and every j in 0..recalls.size {
      every i in 0..j { @runs_before(recalls[i], recalls[j]) }
    }
}

internal spec fn Show.is_due(self, recall: Recall, from: Duration, to: Duration) -> Bool {
  recall.cue is some(cue) and @is_reached(cue, recall.scope, to) and from < @cues.at(cue).at
}

internal spec fn Show.runs_before(self, a: Recall, b: Recall) -> Bool {
  first = a.cue else return false
  second = b.cue else return false
  if first != second { return @is_earlier(first, second) }
  if not (@has_scope(a.scope) and @has_scope(b.scope)) { return false }
  @scopes.position_of(a.scope) < @scopes.position_of(b.scope)
}
