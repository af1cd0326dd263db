// Cancels the sessions of drawn shows, and looks for moves that overlap or start too late.

import clock { Timer }
import runs
import tasks
import timecue
import ./support/host { Floor, Host, Units }
import ./support/importing { is_imported }
import ./support/rig { Call, Kind, ModelCue, ModelMachine, Rig, Second, TimedCall }

with Floor = Units {}

// How a session is canceled from outside, and how its host carries on.
data Shutdown { at: Second, is_deadline: Bool, is_host_shielded: Bool, is_host_in_a_run: Bool }

fn Shutdown.play(self, rig: Rig, calls: [TimedCall], extra: Duration) {
  var host = Host.new(rig, extra, longest_step: forever)
  for call in calls {
    if @is_host_shielded {
      tasks.uncanceled(forever, () => host.make_timed(call))
    } else {
      host.make_timed(call)
    }
  }
}

fn Shutdown.run_session(self, rig: Rig, calls: [TimedCall], extra: Duration) {
  timecue.session(() => if @is_host_in_a_run {
    _ = runs.start(() => @play(rig, calls, extra) catch _ { panic("each cue has one action") })
  } else {
    @play(rig, calls, extra)
  })
}

fn Shutdown.expect_no_doubled_or_late_move(self, rig: Rig, calls: [TimedCall], extra: Duration) {
  var canceled = Clock.monotonic() + @at * 1s
  if @is_deadline {
    _ = tasks.within(@at * 1s, () => @run_session(rig, calls, extra))
  } else {
    (_, canceled) = tasks.race(
      () => @run_session(rig, calls, extra),
      () => {
        _ = Timer.sleep(@at * 1s)
        Clock.monotonic()
      },
    )
  }

  expect Floor.overlaps == 0 and Floor.is_busy == [false; 3]
  for unit, machine in rig.machines {
    if is_imported and machine.kind is not :ordinary {
      expect Floor.last_starts[unit] < canceled + 5s
    }
  }
}

test "in a canceled session, no unit has two moves at once, or starts one once 5 s have passed" (
  shutdown: Shutdown,
  rig: Rig,
  calls: List<TimedCall>,
  are_moves_long: Bool,
) {
  shutdown.expect_no_doubled_or_late_move(rig, calls, extra: if are_moves_long { 7s } else { 0s })
}

// Three moves are waiting when the cancel comes, and a fourth is asked for after it.
test "no order of the tasks doubles a move or starts one late in a canceled session" {
  shutdown = Shutdown {
    at: 6,
    is_deadline: each(true, false),
    is_host_shielded: true,
    is_host_in_a_run: each(true, false),
  }

  machine = ModelMachine { kind: each(Kind.brakes, :cannot_stop), travel: 7, braking: 7 }
  rig = Rig { machines: [machine; 3], cues: [1, 1, 1, 2].map(at => ModelCue { at, unit: 0 }) }
  calls: List<Call> = [:jump_to(0), :nudge(1), :pause(2), :nudge(1)]
  timed = calls.map(call => TimedCall { call, limit: if call is :pause(_) { none } else { 0 } })
  simulate(
    except: [:task_panic],
    () => shutdown.expect_no_doubled_or_late_move(rig, timed, extra: 7s),
  )
}
