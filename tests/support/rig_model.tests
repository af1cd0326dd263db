// A plain model of the rules for moves. It's written from the rules alone, and has to stay apart
// from the package's code, or one slip could change both.

import ./rig { Call, Rig, Unit, tick }

pub const step_limit = 1s

// The model has no tasks. It only keeps the time at which each unit's move will end.
pub data Model {
  rig: Rig,
  now: Duration = 0s,
  ends: [Duration; 3] = [0s; 3],
  is_braking: [Bool; 3] = [false; 3],
  position: Int? = none,
  allowance: Duration = 0s,
  last_acted: Duration = 0s,
  log: List<Text> = [],
}

pub fn Model.moving(self) -> List<Int> { [0, 1, 2].filter(unit => @ends[unit] > @now) }

fn Model.tell(edit self, unit: Unit) {
  if @ends[unit] <= @now or @is_braking[unit] or @rig.machines[unit].kind is :cannot_stop { return }

  @log.push("{unit} brakes")
  @is_braking[unit] = true
  machine = @rig.machines[unit]
  @ends[unit] = @now + tick * 2 + if machine.kind is :brakes { machine.braking * 1s } else { 0s }
}

fn Model.stop(edit self, units: [Unit]) {
  for unit in units { @tell(unit) }
  for unit in units { @now = max(@now, @ends[unit]) }
}

fn Model.recall(edit self, unit: Unit, state: Int) {
  @stop([unit])
  @log.push("{unit} starts {state}")
  machine = @rig.machines[unit]
  @is_braking[unit] = false
  match machine.kind {
    :ordinary => @now += machine.travel * 1s
    :brakes | :panics_on_stop => @ends[unit] = @now + machine.travel * 1s + tick
    :cannot_stop => @ends[unit] = @now + machine.travel * 1s + tick * 2
  }
}

fn Model.jump(edit self, to: Int) {
  @allowance = 0s
  for unit in 0..3 { @tell(unit) }
  for unit in 0..3 { @recall(unit, @rig.state_at(unit, to)) }
  @position = to
}

pub fn Model.make(edit self, call: Call) {
  started = @now
  if @now - @last_acted > step_limit { @allowance = 0s }
  @log = []
  match call {
    :nudge(step) => if @position is some(from) and 0s <= step * 1s <= step_limit + @allowance {
      @allowance = max(@allowance - step * 1s, 0s)
      for (unit, state) in @rig.played(from, from + step) { @recall(unit, state) }
      @position = from + step
    } else {
      @jump((@position else 0) + step)
    }
    :jump_to(second) => @jump(second)
    :stop(unit) => @stop([unit])
    :stop_all => @stop([0, 1, 2])
    :pause(seconds) => @now += seconds * 1s
  }

  found_a_move = call is :stop(_) | :stop_all and @now > started
  if not @log.is_empty() or found_a_move {
    @allowance += (@now - started) * 5 / 4
    @last_acted = @now
  }
}
