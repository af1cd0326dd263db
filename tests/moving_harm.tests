// Looks for harm on the stage, on drawn shows whose host may be late. It has no model of the
// player's timing, and only knows what the operator has asked for.

import timecue
import ./support/host { Floor, Host, Units }
import ./support/rig { Call, Kind, ModelCue, ModelMachine, Rig, TimedCall }

with Floor = Units {}

// Tells the Floor what the operator wants of a call that's about to be made. With a longest step of
// `forever`, every step forward is play.
fn announce(rig: Rig, call: Call, position: Duration?) {
  from = position?.seconds() else 0
  match call {
    :nudge(step) if position is not none and step >= 0 => {
      for (unit, state) in rig.played(from, from + step) { Floor.ask_for(unit, state) }
    }
    :nudge(step) => announce_jump(rig, from + step)
    :jump_to(second) => announce_jump(rig, second)
    :stop(unit) => Floor.call_off(unit)
    :stop_all => for unit in 0..3 { Floor.call_off(unit) }
    :pause(_) => {}
  }
}

fn announce_jump(rig: Rig, to: Int) {
  for unit in 0..3 {
    Floor.call_off(unit)
    Floor.ask_for(unit, rig.state_at(unit, to))
  }
}

// Here moves may arrive just as they're stopped, and the host's waits may be cut short.
fn expect_no_harm(rig: Rig, calls: [TimedCall], extra: Duration = 0s) {
  var was_stopped = [false; 3]
  position = timecue.session(() => {
    var host = Host.new(rig, extra, longest_step: forever)
    for TimedCall { call, limit } in calls {
      from = host.player.position
      announce(rig, call, from)
      host.make_timed(TimedCall { call, limit })

      // Unless the host was late, it's safe to step on whatever it has stopped.
      if limit is none and call is :stop(unit) { expect not Floor.is_busy[unit] }
      if limit is none and call is :stop_all { expect Floor.is_busy == [false; 3] }

      match call {
        :nudge(step) if from is not none and step >= 0 => {}
        :nudge(_) | :jump_to(_) => was_stopped = [false; 3]
        :stop(unit) => was_stopped[unit] = true
        :stop_all => was_stopped = [true; 3]
        :pause(_) => {}
      }
    }

    host.player.position
  })

  expect Floor.overlaps == 0 and Floor.cuts == 0 and Floor.is_busy == [false; 3]
  expect Floor.surprises == 0 and Floor.wanted.all(states => states.is_empty())
  for unit in 0..3 {
    if position is some(at) and not was_stopped[unit] {
      expect Floor.state_of(unit) == rig.state_at(unit, at.seconds())
    }
  }
}

// With the extra time, every move outlasts a late host's wait, so others often wait behind it.
test "a unit starts just the moves that are wanted, one at a time, and the stage ends up right" (
  rig: Rig,
  calls: List<TimedCall>,
  are_moves_long: Bool,
) {
  expect_no_harm(rig, calls, extra: if are_moves_long { 7s } else { 0s })
}

test "no order of the tasks lets a late host double a move or leave the stage wrong" {
  rig = Rig {
    machines: [
      ModelMachine { kind: :brakes, travel: 1, braking: 1 },
      ModelMachine { kind: :brakes, travel: 2, braking: 0 },
      ModelMachine {
        kind: each(Kind.brakes, :cannot_stop, :panics_on_stop),
        travel: 7,
        braking: 6,
      },
    ],
    cues: [ModelCue { at: 1, unit: 0 }, ModelCue { at: 1, unit: 2 }, ModelCue { at: 2, unit: 2 }],
  }

  limit = each(0, 1)
  calls: List<Call> = [:jump_to(0), :pause(1), :nudge(1), :pause(1), :nudge(1), :jump_to(1)]

  // An injected panic would end a move before it tells the Floor, which would then still count it
  // as running.
  simulate(except: [:task_panic], () => {
    expect_no_harm(rig, calls.map(call => TimedCall { call, limit }))
  })
}

// The late call returns at 5 s, and leaves two moves waiting. The first one's turn comes at 7 s.
test "a stop or a jump may come just as a waiting move's turn does, in any order of the tasks" {
  machine = ModelMachine { kind: each(Kind.brakes, :cannot_stop), travel: 7, braking: 7 }
  rig = Rig { machines: [machine; 3], cues: [ModelCue { at: 1, unit: 0 }; 2].list() }
  late: List<Call> = [:jump_to(0), :nudge(1)]
  prompt: List<Call> = [:pause(2), each(Call.stop(0), :stop_all, :jump_to(0))]
  calls = late.map(call => TimedCall { call, limit: 0 }) + prompt.map(call => TimedCall { call })
  simulate(except: [:task_panic], () => expect_no_harm(rig, calls))
}
