// Plays generated shows that have moving scopes. Two tests compare the player with a plain model of
// the rules, and the others look only for harm on the stage.

import clock { Timer }
import runs
import sim
import tasks
import timecue { Player, ScopeId, Show }
import ./support/importing { is_imported }

type Unit = Int where 0 <= it <= 2
type Second = Int where 0 <= it <= 8
type Wait = Int where 0 <= it <= 7
type Nudge = Int where -1 <= it <= 4
type Kind = ordinary | brakes | ignores_stop | panics_on_stop

// Each unit is a scope. Its states are its cues' numbers from 1, and 0 is the starting state.
data Machine { kind: Kind, travel: Wait, braking: Wait }
data ModelCue { at: Second, unit: Unit }
data Rig { machines: [Machine; 3], cues: List<ModelCue> }
type Call = nudge(Nudge) | jump_to(Second) | stop(Unit) | stop_all | pause(Wait)

// What the machinery sees. A unit's state is none from when it sets off until it arrives.
shared port Floor = Units { ask_for, call_off, set_off, brake, cut_short, end, take_log, state_of }

type Units {
  log: List<Text> = [],
  is_busy: [Bool; 3] = [false; 3],
  states: [Int?; 3] = [none; 3],
  last_starts: [MonotonicTime; 3] = [MonotonicTime.distant_past(); 3],
  overlaps: Int = 0,
  cuts: Int = 0,

  // The states that the operator still wants each unit to set off for, in order. Any other start
  // is a surprise.
  wanted: [List<Int>; 3] = [[], [], []],
  surprises: Int = 0,
}

fn Units.ask_for(edit self, unit: Unit, state: Int) { @wanted[unit].push(state) }
fn Units.call_off(edit self, unit: Unit) { @wanted[unit].clear() }

fn Units.set_off(edit self, unit: Unit, state: Int) {
  if @wanted[unit].first() == state { _ = @wanted[unit].remove(0) } else { @surprises += 1 }
  if @is_busy[unit] { @overlaps += 1 }
  @is_busy[unit] = true
  @states[unit] = none
  @last_starts[unit] = Clock.monotonic()
  @log.push("{unit} starts {state}")
}

fn Units.brake(edit self, unit: Unit) { @log.push("{unit} brakes") }
fn Units.cut_short(edit self) { @cuts += 1 }

fn Units.end(edit self, unit: Unit, state: Int?) {
  @is_busy[unit] = false
  @states[unit] = state
}

fn Units.take_log(edit self) -> List<Text> { replace(edit @log, []) }
fn Units.state_of(self, unit: Unit) -> Int? { @states[unit] }

with Floor = Units {}

fn wait_in_full(time: Duration) {
  if tasks.uncanceled(forever, () => Timer.sleep(time)) is not :woke { Floor.cut_short() }
}

// A machine whose driver has panicked is halted by this cleanup.
unique type SafetyBrake { unit: Unit } cleanup halt(unit, tick * 2)

fn halt(unit: Unit, braking: Duration) {
  wait_in_full(braking)
  Floor.end(unit, none)
}

fn travel(unit: Unit, state: Int, machine: Machine, extra: Duration) {
  Floor.set_off(unit, state)
  match machine.kind {
    :ordinary => wait_in_full(machine.travel * 1s)
    :ignores_stop => if Timer.sleep(machine.travel * 1s + extra * 2) is not :woke {
      Floor.cut_short()
    }
    :brakes => if Timer.sleep(machine.travel * 1s + extra) is not :woke {
      Floor.brake(unit)
      return halt(unit, machine.braking * 1s + extra * 2)
    }
    :panics_on_stop => if Timer.sleep(machine.travel * 1s + extra) is not :woke {
      Floor.brake(unit)
      _brake = SafetyBrake { unit }
      sim.allow_panics(1)
      panic("the driver has a bug")
    }
  }

  Floor.end(unit, state)
}

type Host { player: Player, scopes: List<ScopeId> }

// Each move takes `extra` longer than its machine says to arrive, and twice that longer to brake
// or to arrive if it ignores the stop.
fn Host.new(rig: Rig, extra: Duration, longest_step: Duration, tolerance: Duration = 0s) -> Host {
  var show = Show.new(), scopes = List<ScopeId>()
  for unit in 0..3 {
    machine = rig.machines[unit]
    scopes.push(match machine.kind {
      :ordinary => show.add_scope(() => travel(unit, 0, machine, extra))
      :brakes | :panics_on_stop => show.add_moving_scope(() => travel(unit, 0, machine, extra))
      :ignores_stop => show.add_moving_scope(() => travel(unit, 0, machine, extra), can_stop: false)
    })
  }

  for index, ModelCue { at, unit } in rig.cues {
    machine = rig.machines[unit]
    show.attach(show.add_cue(at * 1s), scopes[unit], () => travel(unit, index + 1, machine, extra))
  }

  Host { player: Player.new(show, longest_step, tolerance), scopes }
}

fn Host.make(edit self, call: Call) {
  match call {
    :nudge(seconds) => @player.follow((@player.position else 0s) + seconds * 1s)
    :jump_to(second) => @player.jump_to(second * 1s)
    :stop(unit) => @player.stop_move(@scopes[unit])
    :stop_all => @player.stop_all_moves()
    :pause(seconds) => _ = Timer.sleep(seconds * 1s)
  }
}

// The units and states of the cues that the timecode passes after `from`.
fn Rig.played(self, from: Int, to: Int) -> List<(Unit, Int)> {
  var recalls = List<(Unit, Int)>()
  for second in from + 1..=to {
    for index, cue in @cues {
      if cue.at == second { recalls.push((cue.unit, index + 1)) }
    }
  }

  recalls
}

fn Rig.state_at(self, unit: Unit, position: Int) -> Int {
  @played(-1, position).last_where(recall => recall.0 == unit)?.1 else 0
}

// The model has no tasks. It only keeps the time at which each unit's move will end.
type Model {
  rig: Rig,
  now: Duration = 0s,
  ends: [Duration; 3] = [0s; 3],
  is_braking: [Bool; 3] = [false; 3],
  position: Int? = none,
  allowance: Duration = 0s,
  last_acted: Duration = 0s,
  log: List<Text> = [],
}

// With this much extra, moves that brake arrive on odd milliseconds and are stopped on even ones,
// so there are no ties. Braking always takes time too, since a test's clock ticks by itself after
// some 8,000 task switches in one instant.
const tick = 1ms
const step_limit = 1s

fn Model.moving(self) -> List<Int> { [0, 1, 2].filter(unit => @ends[unit] > @now) }

fn Model.tell(edit self, unit: Unit) {
  if @ends[unit] <= @now or @is_braking[unit] or @rig.machines[unit].kind is :ignores_stop {
    return
  }

  @log.push("{unit} brakes")
  @is_braking[unit] = true
  machine = @rig.machines[unit]
  @ends[unit] = @now + tick * 2 + if machine.kind is :brakes { machine.braking * 1s } else { 0s }
}

fn Model.stop(edit self, units: [Unit]) {
  for unit in units { @tell(unit) }
  for unit in units { @now = max(@now, @ends[unit]) }
}

fn Model.recall(edit self, unit: Unit, state: Int) {
  @stop([unit])
  @log.push("{unit} starts {state}")
  machine = @rig.machines[unit]
  @is_braking[unit] = false
  match machine.kind {
    :ordinary => @now += machine.travel * 1s
    :brakes | :panics_on_stop => @ends[unit] = @now + machine.travel * 1s + tick
    :ignores_stop => @ends[unit] = @now + machine.travel * 1s + tick * 2
  }
}

fn Model.jump(edit self, to: Int) {
  @allowance = 0s
  for unit in 0..3 { @tell(unit) }
  for unit in 0..3 { @recall(unit, @rig.state_at(unit, to)) }
  @position = to
}

fn Model.make(edit self, call: Call) {
  started = @now
  if @now - @last_acted > step_limit { @allowance = 0s }
  @log = []
  match call {
    :nudge(step) => if @position is some(from) and 0s <= step * 1s <= step_limit + @allowance {
      @allowance = max(@allowance - step * 1s, 0s)
      for (unit, state) in @rig.played(from, from + step) { @recall(unit, state) }
      @position = from + step
    } else {
      @jump((@position else 0) + step)
    }
    :jump_to(second) => @jump(second)
    :stop(unit) => @stop([unit])
    :stop_all => @stop([0, 1, 2])
    :pause(seconds) => @now += seconds * 1s
  }

  found_a_move = call is :stop(_) | :stop_all and @now > started
  if not @log.is_empty() or found_a_move {
    @allowance += (@now - started) * 5 / 4
    @last_acted = @now
  }
}

// After the call, the source may give a reading that's this many milliseconds behind.
data NoisyCall { call: Call, slip: Slip? = none }
type Slip = Int where 1 <= it <= 80

// The model is never told of the slips, so they must make no difference.
fn compare(rig: Rig, calls: [NoisyCall], tolerance: Duration) {
  timecue.session(() => {
    var host = Host.new(rig, tick, step_limit, tolerance), model = Model { rig }
    start = Clock.monotonic()
    for NoisyCall { call, slip } in calls {
      host.make(call)
      model.make(call)
      if slip is some(ms) and model.position is some(second) {
        host.player.follow(second * 1s - ms * 1ms)
      }

      expect Floor.take_log() == model.log
      expect Clock.monotonic() - start == model.now
      expect host.player.position == model.position.map(second => second * 1s)
      expect host.player.moving_scopes() == model.moving().map(unit => host.scopes[unit])
    }
  })
}

test "the player agrees with a plain model when scopes move" (rig: Rig, calls: List<Call>) {
  compare(rig, calls.map(call => NoisyCall { call }), tolerance: 0s)
}

test "a show runs just as it would without its slips" (rig: Rig, calls: List<NoisyCall>) {
  compare(rig, calls, tolerance: 80ms)
}

// A call with a limit has that long before its deadline.
data TimedCall { call: Call, limit: Wait? = none }

// Tells the Floor what the operator wants of a call that's about to be made. With a longest step of
// `forever`, every step forward is play.
fn Rig.announce(self, call: Call, position: Duration?) {
  from = position?.seconds() else 0
  match call {
    :nudge(step) if position is not none and step >= 0 => for (unit, state) in @played(
      from,
      from + step,
    ) {
      Floor.ask_for(unit, state)
    }
    :nudge(step) => @announce_jump(from + step)
    :jump_to(second) => @announce_jump(second)
    :stop(unit) => Floor.call_off(unit)
    :stop_all => for unit in 0..3 { Floor.call_off(unit) }
    :pause(_) => {}
  }
}

fn Rig.announce_jump(self, to: Int) {
  for unit in 0..3 {
    Floor.call_off(unit)
    Floor.ask_for(unit, @state_at(unit, to))
  }
}

// Here moves may arrive just as they're stopped, and the host's waits may be cut short.
fn expect_no_harm(rig: Rig, calls: [TimedCall], extra: Duration = 0s) {
  var was_stopped = [false; 3]
  position = timecue.session(() => {
    var host = Host.new(rig, extra, longest_step: forever)
    for TimedCall { call, limit } in calls {
      time = limit.map(seconds => seconds * 1s) else forever
      from = host.player.position
      rig.announce(call, from)
      _ = tasks.within(time, () => host.make(call))

      // Unless the host was late, it's safe to step on whatever it has stopped.
      if limit is none and call is :stop(unit) { expect not Floor.is_busy[unit] }
      if limit is none and call is :stop_all { expect Floor.is_busy == [false; 3] }

      match call {
        :nudge(step) if from is not none and step >= 0 => {}
        :nudge(_) | :jump_to(_) => was_stopped = [false; 3]
        :stop(unit) => was_stopped[unit] = true
        :stop_all => was_stopped = [true; 3]
        :pause(_) => {}
      }
    }

    host.player.position
  })

  expect Floor.overlaps == 0 and Floor.cuts == 0 and Floor.is_busy == [false; 3]
  expect Floor.surprises == 0 and Floor.wanted.all(states => states.is_empty())
  for unit in 0..3 {
    if position is some(at) and not was_stopped[unit] {
      expect Floor.state_of(unit) == rig.state_at(unit, at.seconds())
    }
  }
}

// With the extra time, every move outlasts a late host's wait, so others often wait behind it.
test "a unit starts just the moves that are wanted, one at a time, and the stage ends up right" (
  rig: Rig,
  calls: List<TimedCall>,
  are_moves_long: Bool,
) {
  expect_no_harm(rig, calls, extra: if are_moves_long { 7s } else { 0s })
}

test "no order of the tasks lets a late host double a move or leave the stage wrong" {
  rig = Rig {
    machines: [
      Machine { kind: :brakes, travel: 1, braking: 1 },
      Machine { kind: :brakes, travel: 2, braking: 0 },
      Machine { kind: each(Kind.brakes, :ignores_stop, :panics_on_stop), travel: 7, braking: 6 },
    ],
    cues: [ModelCue { at: 1, unit: 0 }, ModelCue { at: 1, unit: 2 }, ModelCue { at: 2, unit: 2 }],
  }

  limit = each(0, 1)
  calls: List<Call> = [:jump_to(0), :pause(1), :nudge(1), :pause(1), :nudge(1), :jump_to(1)]

  // An injected panic would end a move before it tells the Floor, which would then still count it
  // as running.
  simulate(except: [:task_panic], () => {
    expect_no_harm(rig, calls.map(call => TimedCall { call, limit }))
  })
}

// The late call returns at 5 s, and leaves two moves waiting. The first one's turn comes at 7 s.
test "a stop or a jump may come just as a waiting move's turn does, in any order of the tasks" {
  machine = Machine { kind: each(Kind.brakes, :ignores_stop), travel: 7, braking: 7 }
  rig = Rig { machines: [machine; 3], cues: [ModelCue { at: 1, unit: 0 }; 2].list() }
  late: List<Call> = [:jump_to(0), :nudge(1)]
  prompt: List<Call> = [:pause(2), each(Call.stop(0), :stop_all, :jump_to(0))]
  calls = late.map(call => TimedCall { call, limit: 0 }) + prompt.map(call => TimedCall { call })
  simulate(except: [:task_panic], () => expect_no_harm(rig, calls))
}

// How a session is canceled from outside, and how its host carries on.
data Shutdown { at: Second, is_deadline: Bool, is_host_shielded: Bool, is_host_in_a_run: Bool }

fn Shutdown.play(self, rig: Rig, calls: [TimedCall], extra: Duration) {
  var host = Host.new(rig, extra, longest_step: forever)
  for TimedCall { call, limit } in calls {
    time = limit.map(seconds => seconds * 1s) else forever
    if @is_host_shielded {
      tasks.uncanceled(forever, () => _ = tasks.within(time, () => host.make(call)))
    } else {
      _ = tasks.within(time, () => host.make(call))
    }
  }
}

fn Shutdown.run_session(self, rig: Rig, calls: [TimedCall], extra: Duration) {
  timecue.session(() => if @is_host_in_a_run {
    _ = runs.start(() => @play(rig, calls, extra) catch _ { panic("each cue has one action") })
  } else {
    @play(rig, calls, extra)
  })
}

fn Shutdown.expect_no_harm(self, rig: Rig, calls: [TimedCall], extra: Duration) {
  var canceled = Clock.monotonic() + @at * 1s
  if @is_deadline {
    _ = tasks.within(@at * 1s, () => @run_session(rig, calls, extra))
  } else {
    (_, canceled) = tasks.race(
      () => @run_session(rig, calls, extra),
      () => {
        _ = Timer.sleep(@at * 1s)
        Clock.monotonic()
      },
    )
  }

  expect Floor.overlaps == 0 and Floor.is_busy == [false; 3]
  for unit, machine in rig.machines {
    if is_imported and machine.kind is not :ordinary {
      expect Floor.last_starts[unit] < canceled + 5s
    }
  }
}

test "in a canceled session, no unit has two moves at once, or starts one once 5 s have passed" (
  shutdown: Shutdown,
  rig: Rig,
  calls: List<TimedCall>,
  are_moves_long: Bool,
) {
  shutdown.expect_no_harm(rig, calls, extra: if are_moves_long { 7s } else { 0s })
}

// Three moves are waiting when the cancel comes, and a fourth is asked for after it.
test "no order of the tasks doubles a move or starts one late in a canceled session" {
  shutdown = Shutdown {
    at: 6,
    is_deadline: each(true, false),
    is_host_shielded: true,
    is_host_in_a_run: each(true, false),
  }

  machine = Machine { kind: each(Kind.brakes, :ignores_stop), travel: 7, braking: 7 }
  rig = Rig { machines: [machine; 3], cues: [1, 1, 1, 2].map(at => ModelCue { at, unit: 0 }) }
  calls: List<Call> = [:jump_to(0), :nudge(1), :pause(2), :nudge(1)]
  timed = calls.map(call => TimedCall { call, limit: if call is :pause(_) { none } else { 0 } })
  simulate(except: [:task_panic], () => shutdown.expect_no_harm(rig, timed, extra: 7s))
}
