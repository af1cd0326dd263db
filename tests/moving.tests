// Plays a show with a lift and a revolve, whose actions are moves.

import clock { Timer }
import tasks
import timecue { Player, ScopeId, Show }

// Records what happens on stage, and when by the play's clock.
shared port Diary = Entries { note, take_log, set_clock, now }

type Entries { log: List<Text> = [], zero: MonotonicTime = MonotonicTime.distant_past() }

fn Entries.note(edit self, event: Str) { @log.push("{event} ({@now()})") }
fn Entries.take_log(edit self) -> Text { replace(edit @log, []).join(", ") }
fn Entries.set_clock(edit self, time: Duration) { @zero = Clock.monotonic() - time }
fn Entries.now(self) -> Duration { Clock.monotonic() - @zero }

with Diary = Entries {}

data Machine { travel: Duration, braking: Duration, ignores_stop: Bool = false }

const usual_lift = Machine { travel: 5s, braking: 1s }
const usual_revolve = Machine { travel: 8s, braking: 2s }

fn Machine.move_to(self, target: Str) {
  Diary.note("start {target}")
  end = if @ignores_stop {
    tasks.uncanceled(forever, () => Timer.sleep(@travel))
  } else {
    Timer.sleep(@travel)
  }

  if end is :woke {
    Diary.note("reach {target}")
    return
  }

  Diary.note("brake {target}")
  _ = tasks.uncanceled(forever, () => Timer.sleep(@braking))
  Diary.note("halt {target}")
}

type Theatre { player: Player, lights: ScopeId, lift: ScopeId, revolve: ScopeId }

// Jumps to 9.96 s, and sets the play's clock to that once the starting moves have ended.
fn Theatre.new(machine: Machine = usual_lift, longest_step: Duration = 500ms) -> Theatre {
  var show = Show.new()
  lights = show.add_scope(() => Diary.note("dark"))
  lift = show.add_moving_scope(() => machine.move_to("down"))
  revolve = show.add_moving_scope(() => usual_revolve.move_to("front"))
  show.attach(show.add_cue(10s), lift, () => machine.move_to("up"))
  show.attach(show.add_cue(11s), lights, () => Diary.note("red"))
  turn = show.add_cue(12s)
  show.attach(turn, lights, () => Diary.note("blue"))
  show.attach(turn, revolve, () => usual_revolve.move_to("side"))
  show.attach(show.add_cue(13s), lift, () => machine.move_to("half"))
  show.attach(show.add_cue(13.4s), lights, () => Diary.note("green"))

  var player = Player.new(show, longest_step)
  Diary.set_clock(0s)
  player.jump_to(9.96s)
  expect Diary.take_log() == "dark (0s), start down (0s), start front (0s)" and Diary.now() == 0s
  _ = Timer.sleep(1m)
  expect Diary.take_log() == "reach down ({machine.travel}), reach front (8s)"
  Diary.set_clock(9.96s)
  Theatre { player, lights, lift, revolve }
}

// Gives the newest reading every 40 ms, and returns what was logged.
fn Theatre.play_to(edit self, end: Duration) -> Text {
  while Diary.now() < end {
    _ = Timer.sleep(40ms)
    @player.follow(Diary.now())
  }

  Diary.take_log()
}

test "moves run beside the cues, and a cue stops only its own scope's move" {
  timecue.session(() => {
    var theatre = Theatre.new()
    expect theatre.play_to(25s)
      == "start up (10s), red (11s), blue (12s), start side (12s), brake up (13s), halt up (14s), "
        + "start half (14s), green (14.04s), reach half (19s), reach side (20s)"
  })
}

test "a move is started even if the same reading replaces it" {
  timecue.session(() => {
    var theatre = Theatre.new(longest_step: 5s)
    Diary.set_clock(14s)
    theatre.player.follow(14s)
    expect Diary.take_log()
      == "start up (14s), red (14s), blue (14s), start side (14s), brake up (14s), halt up (15s), "
        + "start half (15s), green (15s)"
    expect Diary.now() == 15s
  })
}

test "a move may brake for as long as it needs" {
  timecue.session(() => {
    var theatre = Theatre.new(Machine { ..usual_lift, braking: 30s })
    _ = theatre.play_to(12.96s)
    expect theatre.play_to(13s)
      == "brake up (13s), reach side (20s), halt up (43s), start half (43s)"
  })
}

test "a jump brakes every move together, and each recall waits only for its own scope's" {
  timecue.session(() => {
    var theatre = Theatre.new()
    _ = theatre.play_to(12.4s)
    if each(true, false) { theatre.player.follow(5s) } else { theatre.player.jump_to(5s) }
    expect Diary.take_log()
      == "brake up (12.4s), brake side (12.4s), dark (12.4s), halt up (13.4s), "
        + "start down (13.4s), halt side (14.4s), start front (14.4s)"
    expect Diary.now() == 14.4s
  })
}

test "waiting for moves to stop adds to the allowance" {
  jump = "brake down (14.4s), brake front (14.4s), dark (14.4s), halt down (15.4s), "
    + "start down (15.4s), halt front (16.4s), start front (16.4s)"
  (position, expected) = each((8s, ""), (8s + 1us, jump[..]))
  timecue.session(() => {
    var theatre = Theatre.new()
    _ = theatre.play_to(12.4s)
    theatre.player.follow(5s)
    _ = Diary.take_log()
    theatre.player.follow(position)
    expect Diary.take_log() == expected
  })
}

test "a running move adds nothing to the allowance, and a jump starts it afresh" {
  timecue.session(() => {
    var theatre = Theatre.new()
    _ = theatre.play_to(10.4s)
    theatre.player.follow(11.4s)
    expect Diary.take_log()
      == "brake up (10.4s), red (10.4s), halt up (11.4s), start up (11.4s), start front (11.4s)"
  })
}

test "a move that ignores the stop holds up the player" {
  timecue.session(() => {
    var theatre = Theatre.new(Machine { ..usual_lift, ignores_stop: true })
    _ = theatre.play_to(10.4s)
    theatre.player.jump_to(5s)
    expect Diary.take_log() == "dark (10.4s), reach up (15s), start down (15s), start front (15s)"
  })
}

test "the host can ask which scopes have a move running" {
  timecue.session(() => {
    var theatre = Theatre.new()
    (lift, revolve) = (theatre.lift, theatre.revolve)
    expect theatre.player.moving_scopes() == []
    _ = theatre.play_to(10.4s)
    expect theatre.player.moving_scopes() == [lift]
    _ = theatre.play_to(12.4s)
    expect theatre.player.moving_scopes() == [lift, revolve]

    // The lift's move is now the newer one, but its scope still comes first.
    _ = theatre.play_to(14.4s)
    expect theatre.player.moving_scopes() == [lift, revolve]
    _ = theatre.play_to(19.4s)
    expect theatre.player.moving_scopes() == [revolve]
    _ = theatre.play_to(20.4s)
    expect theatre.player.moving_scopes() == []
  })
}

test "stopping all moves recalls nothing, and play goes on after the braking" {
  timecue.session(() => {
    var theatre = Theatre.new()
    _ = theatre.play_to(12.4s)
    theatre.player.stop_all_moves()
    expect Diary.take_log()
      == "brake up (12.4s), brake side (12.4s), halt up (13.4s), halt side (14.4s)"
    expect Diary.now() == 14.4s
    expect theatre.player.moving_scopes() == [] and theatre.player.position == 12.4s

    theatre.player.follow(14.4s)
    expect Diary.take_log() == "start half (14.4s), green (14.4s)"
    expect theatre.play_to(25s) == "reach half (19.4s)"
  })
}

test "stopping one scope's move leaves the others running" {
  timecue.session(() => {
    var theatre = Theatre.new()
    _ = theatre.play_to(12.4s)
    theatre.player.stop_move(theatre.revolve)
    expect Diary.take_log() == "brake side (12.4s), halt side (14.4s)"
    theatre.player.follow(14.4s)
    expect Diary.take_log()
      == "brake up (14.4s), halt up (15.4s), start half (15.4s), green (15.4s)"
  })
}

test "stopping a scope that isn't moving does nothing" {
  timecue.session(() => {
    var theatre = Theatre.new()
    _ = theatre.play_to(10.4s)
    theatre.player.stop_move(each(theatre.revolve, theatre.lights))
    expect Diary.take_log() == "" and Diary.now() == 10.4s
    expect theatre.player.moving_scopes() == [theatre.lift]
  })
}

// Stopping the lift leaves 1.25 s, and stopping the revolve adds 2.5 s.
test "a stop adds to what's left of the allowance, unless that has lapsed" {
  (pause, longest) = each((500ms, 4.25s), (501ms, 3s))
  extra = each(0s, 1us)
  timecue.session(() => {
    var theatre = Theatre.new()
    _ = theatre.play_to(12.4s)
    theatre.player.stop_move(theatre.lift)
    _ = Timer.sleep(pause)
    theatre.player.stop_move(theatre.revolve)
    _ = Diary.take_log()

    // Only a jump starts the revolve again.
    theatre.player.follow(12.4s + longest + extra)
    expect Diary.take_log().contains("start side") == (extra > 0s)
  })
}

test "a stop that finds no move neither clears the allowance nor keeps it alive" {
  (pause, is_jump) = each((200ms, false), (201ms, true))
  timecue.session(() => {
    var theatre = Theatre.new()
    _ = theatre.play_to(12.4s)
    theatre.player.stop_all_moves()
    _ = Timer.sleep(300ms)
    if each(true, false) {
      theatre.player.stop_all_moves()
    } else {
      theatre.player.stop_move(theatre.lift)
    }

    _ = Timer.sleep(pause)
    _ = Diary.take_log()
    theatre.player.follow(14.4s)
    expect Diary.take_log().contains("start side") == is_jump
  })
}

test "a session waits for running moves to finish" {
  timecue.session(() => {
    var theatre = Theatre.new()
    _ = theatre.play_to(12.4s)
  })

  expect Diary.take_log() == "reach up (15s), reach side (20s)" and Diary.now() == 20s
}
