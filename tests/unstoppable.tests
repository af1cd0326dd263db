// Plays a show whose revolve can't be stopped part-way. Times are since it began to turn.

import tasks
import timecue { Player, ScopeId, Show }
import ./support/diary { Diary, Entries }

with Diary = Entries {}

fn turn_to_side(heeds_stop: Bool) {
  Diary.note("start side")
  if tasks.sleep(8s) is :woke {
    Diary.note("reach side")
  } else if heeds_stop {
    Diary.note("brake side")
    end = tasks.uncanceled(forever, () => tasks.sleep(8s))
    Diary.note(if end is :woke { "halt side" } else { "cut short" })
  } else {
    Diary.note("cut short")
  }
}

type Theatre { player: Player, revolve: ScopeId }

// Jumps to 9.96 s, and gives the reading that starts the turn.
fn Theatre.new(heeds_stop: Bool = false) -> Theatre {
  var show = Show.new()
  _ = show.add_scope(() => Diary.note("dark"))
  revolve = show.add_moving_scope(() => Diary.note("start front"), can_stop: heeds_stop)
  show.attach(show.add_cue(10s), revolve, () => turn_to_side(heeds_stop))
  show.attach(show.add_cue(11s), revolve, () => Diary.note("start back"))

  var player = Player.new(show)
  Diary.set_clock(0s)
  player.jump_to(9.96s)
  player.follow(10s)
  expect Diary.take_log() == "dark (0s), start front (0s), start side (0s)"
  Theatre { player, revolve }
}

test "a rewind waits for the revolve to finish its turn" {
  timecue.session(() => {
    var theatre = Theatre.new()
    _ = tasks.sleep(400ms)
    theatre.player.follow(5s)
    expect Diary.take_log() == "dark (400ms), reach side (8s), start front (8s)"
    expect Diary.now() == 8s
  })
}

test "the wait for the revolve adds to the allowance" {
  (position, expected) = each(
    (15s, "start side (8s), reach side (16s), start back (16s)"),
    (15s + 1us, "dark (8s), start back (8s)"),
  )
  timecue.session(() => {
    var theatre = Theatre.new()
    _ = tasks.sleep(400ms)
    theatre.player.follow(5s)
    _ = Diary.take_log()
    theatre.player.follow(position)
    expect Diary.take_log() == expected
  })
}

test "the next cue waits for the revolve to finish its turn" {
  timecue.session(() => {
    var theatre = Theatre.new()
    for frame in 1..=25 {
      expect Diary.take_log() == ""
      _ = tasks.sleep(40ms)
      theatre.player.follow(10s + frame * 40ms)
    }

    expect Diary.take_log() == "reach side (8s), start back (8s)"
  })
}

test "a stop by hand returns once the revolve has finished its turn" {
  timecue.session(() => {
    var theatre = Theatre.new()
    _ = tasks.sleep(400ms)
    if each(true, false) {
      theatre.player.stop_move(theatre.revolve)
    } else {
      theatre.player.stop_all_moves()
    }

    expect Diary.take_log() == "reach side (8s)" and Diary.now() == 8s
    expect theatre.player.moving_scopes() == [] and theatre.player.position == 10s
  })
}

test "a jump late in the turn waits for the rest of it" {
  timecue.session(() => {
    var theatre = Theatre.new()
    _ = tasks.sleep(3.4s)
    theatre.player.jump_to(5s)
    expect Diary.take_log() == "dark (3.4s), reach side (8s), start front (8s)"
  })
}

test "a revolve that heeds the stop brakes in full" {
  timecue.session(() => {
    var theatre = Theatre.new(heeds_stop: true)
    _ = tasks.sleep(400ms)
    theatre.player.follow(5s)
    expect Diary.take_log()
      == "brake side (400ms), dark (400ms), halt side (8.4s), start front (8.4s)"
  })
}

// Starts a turn that takes a day. Its next move ends at once.
fn start_a_long_turn(is_shielded: Bool = false) -> Player {
  var show = Show.new()
  revolve = show.add_moving_scope(can_stop: false, start: () => {
    end = if is_shielded {
      tasks.uncanceled(forever, () => tasks.sleep(24h))
    } else {
      tasks.sleep(24h)
    }

    Diary.note(if end is :woke { "reach front" } else { "cut short" })
  })

  show.attach(show.add_cue(10s), revolve, () => Diary.note("start side"))
  var player = Player.new(show)
  Diary.set_clock(0s)
  player.jump_to(0s)
  player
}

test "a starting move runs to its end too, however long, and whether or not it's shielded" {
  is_shielded = each(true, false)
  timecue.session(() => {
    var player = start_a_long_turn(is_shielded)
    player.jump_to(10s)
    expect Diary.take_log() == "reach front ({24h}), start side ({24h})"
  })
}

test "a late host stops waiting, but the turn goes on and its replacement waits for it" {
  (then_stops, replacement) = each((false, ", start side ({24h})"), (true, ""))
  timecue.session(() => {
    var player = start_a_long_turn()
    _ = tasks.within(1s, () => {
      player.jump_to(10s)
      if then_stops { player.stop_all_moves() }
    })

    expect Diary.take_log() == "" and Diary.now() == 6s
    expect player.moving_scopes().size == 1
  })

  expect Diary.take_log() == "reach front ({24h}){replacement}"
}

test "a late host waits in full if it shields its call" {
  timecue.session(() => {
    var player = start_a_long_turn()
    _ = tasks.within(each(0s, 1s), () => tasks.uncanceled(forever, () => player.stop_all_moves()))
    expect Diary.take_log() == "reach front ({24h})"
  })
}

test "a session that's canceled stops even a move that can't stop" {
  _ = tasks.within(1s, () => timecue.session(() => _ = start_a_long_turn()))
  expect Diary.take_log() == "cut short (1s)"
}
