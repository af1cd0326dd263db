// Compares the player with a plain model, on drawn shows that have moving scopes.

import timecue
import ./support/host { Floor, Host, Units }
import ./support/rig { Call, Rig, tick }
import ./support/rig_model { Model, step_limit }

with Floor = Units {}

// After the call, the source may give a reading that's this many milliseconds behind.
data NoisyCall { call: Call, slip: Slip? = none }
type Slip = Int where 1 <= it <= 80

// The model is never told of the slips, so they must make no difference.
fn compare(rig: Rig, calls: [NoisyCall], tolerance: Duration) {
  timecue.session(() => {
    var host = Host.new(rig, tick, step_limit, tolerance), model = Model { rig }
    start = Clock.monotonic()
    for NoisyCall { call, slip } in calls {
      host.make(call)
      model.make(call)
      if slip is some(ms) and model.position is some(second) {
        host.player.follow(second * 1s - ms * 1ms)
      }

      expect Floor.take_log() == model.log
      expect Clock.monotonic() - start == model.now
      expect host.player.position == model.position.map(second => second * 1s)
      expect host.player.moving_scopes() == model.moving().map(unit => host.scopes[unit])
    }
  })
}

test "the player agrees with a plain model when scopes move" (rig: Rig, calls: List<Call>) {
  compare(rig, calls.map(call => NoisyCall { call }), tolerance: 0s)
}

test "a show runs just as it would without its slips" (rig: Rig, calls: List<NoisyCall>) {
  compare(rig, calls, tolerance: 80ms)
}
