// Plays a drawn show on a real player, and watches its machinery.

import clock { Timer }
import sim
import tasks
import timecue { Player, ScopeId, Show }
import ./machine { Machine }
import ./rig { Call, ModelCue, ModelMachine, Rig, TimedCall, Unit, tick }

// What the machinery sees. A unit's state is none from when it sets off until it arrives.
pub shared port Floor = Units {
  ask_for,
  call_off,
  set_off,
  brake,
  cut_short,
  end,
  take_log,
  state_of,
}

pub data Units {
  log: List<Text> = [],
  is_busy: [Bool; 3] = [false; 3],
  states: [Int?; 3] = [none; 3],
  last_starts: [MonotonicTime; 3] = [MonotonicTime.distant_past(); 3],
  overlaps: Int = 0,
  cuts: Int = 0,

  // The states that the operator still wants each unit to set off for, in order. Any other start
  // is a surprise.
  wanted: [List<Int>; 3] = [[], [], []],
  surprises: Int = 0,
}

fn Units.ask_for(edit self, unit: Unit, state: Int) { @wanted[unit].push(state) }
fn Units.call_off(edit self, unit: Unit) { @wanted[unit].clear() }

fn Units.set_off(edit self, unit: Unit, state: Int) {
  if @wanted[unit].first() == state { _ = @wanted[unit].remove(0) } else { @surprises += 1 }
  if @is_busy[unit] { @overlaps += 1 }
  @is_busy[unit] = true
  @states[unit] = none
  @last_starts[unit] = Clock.monotonic()
  @log.push("{unit} starts {state}")
}

fn Units.brake(edit self, unit: Unit) { @log.push("{unit} brakes") }
fn Units.cut_short(edit self) { @cuts += 1 }

fn Units.end(edit self, unit: Unit, state: Int?) {
  @is_busy[unit] = false
  @states[unit] = state
}

fn Units.take_log(edit self) -> List<Text> { replace(edit @log, []) }
fn Units.state_of(self, unit: Unit) -> Int? { @states[unit] }

// A machine whose driver has panicked is halted by this cleanup.
unique type SafetyBrake { unit: Unit } cleanup apply_safety_brake(unit)

fn apply_safety_brake(unit: Unit) {
  if tasks.uncanceled(forever, () => Timer.sleep(tick * 2)) is not :woke { Floor.cut_short() }
  Floor.end(unit, none)
}

// Each move takes `extra` longer than was drawn to arrive, and twice that longer to brake or to
// arrive if it can't stop.
fn build(drawn: ModelMachine, extra: Duration) -> Machine {
  (travel, braking) = (drawn.travel * 1s, drawn.braking * 1s)
  match drawn.kind {
    :ordinary => Machine { travel, is_shielded: true }
    :cannot_stop => Machine { travel: travel + extra * 2, can_stop: false }
    :brakes | :panics_on_stop => Machine { travel: travel + extra, braking: braking + extra * 2 }
  }
}

fn recall(unit: Unit, state: Int, drawn: ModelMachine, extra: Duration) {
  build(drawn, extra).move(event => match event {
    :start => Floor.set_off(unit, state)
    :reach => Floor.end(unit, state)
    :brake => {
      Floor.brake(unit)
      if drawn.kind is :panics_on_stop {
        _brake = SafetyBrake { unit }
        sim.allow_panics(1)
        panic("the driver has a bug")
      }
    }
    :halt => Floor.end(unit, none)
    :cut_short => {
      Floor.cut_short()
      Floor.end(unit, none)
    }
  })
}

pub data Host { player: Player, scopes: List<ScopeId> }

pub fn Host.new(
  rig: Rig,
  extra: Duration,
  longest_step: Duration,
  tolerance: Duration = 0s,
) -> Host {
  var show = Show.new(), scopes = List<ScopeId>()
  for unit, machine in rig.machines {
    scopes.push(
      if machine.kind is :ordinary {
        show.add_scope(() => recall(unit, 0, machine, extra))
      } else {
        show.add_moving_scope(() => recall(unit, 0, machine, extra), build(machine, extra).can_stop)
      }
    )
  }

  for index, ModelCue { at, unit } in rig.cues {
    machine = rig.machines[unit]
    show.attach(show.add_cue(at * 1s), scopes[unit], () => recall(unit, index + 1, machine, extra))
  }

  Host { player: Player.new(show, longest_step, tolerance), scopes }
}

pub fn Host.make(edit self, call: Call) {
  match call {
    :nudge(seconds) => @player.follow((@player.position else 0s) + seconds * 1s)
    :jump_to(second) => @player.jump_to(second * 1s)
    :stop(unit) => @player.stop_move(@scopes[unit])
    :stop_all => @player.stop_all_moves()
    :pause(seconds) => _ = Timer.sleep(seconds * 1s)
  }
}

pub fn Host.make_timed(edit self, timed: TimedCall) {
  time = timed.limit.map(seconds => seconds * 1s) else forever
  _ = tasks.within(time, () => @make(timed.call))
}
