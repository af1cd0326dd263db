// The machine that the tests of moves drive. It travels, and brakes if it hears a stop on the way.

import clock { Timer }
import tasks
import ./diary { Diary }

pub data Machine {
  travel: Duration,

  // With no brake, a move that's interrupted is cut short.
  braking: Duration? = none,

  // The motors brake together, in the way that README.md shows.
  motors: Int = 1,

  // This is what its scope is added with.
  can_stop: Bool = true,

  // It travels inside `tasks.uncanceled`.
  is_shielded: Bool = false,

  // Its driver panics as soon as it hears a stop.
  has_bug: Bool = false,

  // However a move ends, a cleanup then takes this long to switch off the power.
  switching_off: Duration? = none,
}

pub const usual_lift = Machine { travel: 5s, braking: 1s }
pub const usual_revolve = Machine { travel: 8s, braking: 2s }

pub table Event | words: Str {
  start         | "start"
  reach         | "reach"
  brake         | "brake"
  halt          | "halt"
  cut_short     | "cut short"
}

// Makes one move, and writes what happens in the Diary.
pub fn Machine.move_to(self, target: Str) {
  _power = @switching_off.map(time => Power { time })
  @move(event => Diary.note("{event.words} {target}"))
}

pub fn Machine.move(self, report: concurrent fn(Event)) {
  report(:start)
  end = if @is_shielded {
    tasks.uncanceled(forever, () => Timer.sleep(@travel))
  } else {
    Timer.sleep(@travel)
  }

  if end is :woke { return report(:reach) }
  if @has_bug { panic("the machine's driver has a bug") }
  braking = @braking else return report(:cut_short)

  report(:brake)
  tasks.uncanceled(forever, () => if @motors == 1 {
    report(brake_for(braking))
  } else {
    tasks.each_index(@motors, f: _ => report(brake_for(braking)))
  })
}

fn brake_for(time: Duration) -> Event {
  if Timer.sleep(time) is :woke { :halt } else { :cut_short }
}

unique type Power { time: Duration } cleanup switch_off(time)

fn switch_off(time: Duration) {
  _ = Timer.sleep(time)
  Diary.note("switch off")
}
