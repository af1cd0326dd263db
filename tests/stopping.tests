// Stops moves by hand.

import clock { Timer }
import timecue { Player, Show }
import ./support/diary { Diary, Entries }
import ./support/machine { usual_lift, usual_revolve }
import ./support/theatre { Department, Theatre }

with Diary = Entries {}

test "stopping all moves recalls nothing, and play goes on after the braking" {
  timecue.session(() => {
    var theatre = Theatre.before_the_scene()
    _ = theatre.play_to(12.4s)
    theatre.player.stop_all_moves()
    expect Diary.take_log()
      == "brake up (12.4s), brake side (12.4s), halt up (13.4s), halt side (14.4s)"
    expect Diary.now() == 14.4s
    expect theatre.moving() == [] and theatre.player.position == 12.4s

    theatre.player.follow(14.4s)
    expect Diary.take_log() == "start half (14.4s), green (14.4s)"
    expect theatre.play_to(25s) == "reach half (19.4s)"
  })
}

test "stopping one scope's move leaves the others running" {
  timecue.session(() => {
    var theatre = Theatre.before_the_scene()
    _ = theatre.play_to(12.4s)
    theatre.stop(:revolve)
    expect Diary.take_log() == "brake side (12.4s), halt side (14.4s)"
    theatre.player.follow(14.4s)
    expect Diary.take_log()
      == "brake up (14.4s), halt up (15.4s), start half (15.4s), green (15.4s)"
  })
}

test "stopping a scope that isn't moving does nothing" {
  timecue.session(() => {
    var theatre = Theatre.before_the_scene()
    _ = theatre.play_to(10.4s)
    theatre.stop(each(Department.revolve, :lights))
    expect Diary.take_log() == "" and Diary.now() == 10.4s
    expect theatre.moving() == [:lift]
  })
}

test "stopping a scope that was added after the player was made does nothing" {
  timecue.session(() => {
    var show = Show.new()
    _ = show.add_moving_scope(() => usual_lift.move_to("down"))
    var player = Player.new(show)
    added = show.add_moving_scope(() => usual_revolve.move_to("front"))
    Diary.set_clock(0s)
    player.jump_to(0s)
    player.stop_move(added)
    expect Diary.take_log() == "start down (0s)"
  })
}

// Stopping the lift leaves 1.25 s, and stopping the revolve adds 2.5 s.
test "a stop by hand adds to what's left of the allowance, unless that has lapsed" {
  (pause, longest) = each((500ms, 4.25s), (501ms, 3s))
  extra = each(0s, 1us)
  timecue.session(() => {
    var theatre = Theatre.before_the_scene()
    _ = theatre.play_to(12.4s)
    theatre.stop(:lift)
    _ = Timer.sleep(pause)
    theatre.stop(:revolve)
    _ = Diary.take_log()

    // Only a jump starts the revolve again.
    theatre.player.follow(12.4s + longest + extra)
    expect Diary.take_log().contains("start side") == (extra > 0s)
  })
}

test "a stop that finds no move neither clears the allowance nor keeps it alive" {
  (pause, is_jump) = each((200ms, false), (201ms, true))
  timecue.session(() => {
    var theatre = Theatre.before_the_scene()
    _ = theatre.play_to(12.4s)
    theatre.player.stop_all_moves()
    _ = Timer.sleep(300ms)
    if each(true, false) { theatre.player.stop_all_moves() } else { theatre.stop(:lift) }

    _ = Timer.sleep(pause)
    _ = Diary.take_log()
    theatre.player.follow(14.4s)
    expect Diary.take_log().contains("start side") == is_jump
  })
}
