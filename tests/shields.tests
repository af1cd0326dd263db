// Checks what README.md says of how long a move's `tasks.uncanceled` lasts after a stop.

import runs
import tasks
import timecue
import ./support/importing { is_imported }
import ./support/stopwatch { running_time }

fn turn_shielded() { _ = tasks.uncanceled(forever, () => tasks.sleep(8s)) }

fn brake_in_a_task() {
  tasks.each_index(2, f: _ => if tasks.sleep(1m) is not :woke { turn_shielded() })
}

fn brake_in_new_tasks() {
  if tasks.sleep(1m) is not :woke { tasks.each_index(2, f: _ => turn_shielded()) }
}

fn brake_in_new_tasks_inside_a_shield() {
  if tasks.sleep(1m) is :woke { return }
  tasks.uncanceled(forever, () => tasks.each_index(2, f: _ => turn_shielded()))
}

// In the package's own tests, Stet's limit doesn't apply, and each of these shields lasts in full.

test "a shield that began before the stop is canceled 5 s after it" {
  expect timecue.session(() => running_time(turn_shielded)) == if is_imported { 5.4s } else { 8s }
}

test "a shield in a task that the move started is canceled 5 s after the stop" {
  expected = if is_imported { 5.4s } else { 8.4s }
  expect timecue.session(() => running_time(brake_in_a_task)) == expected
  expect timecue.session(() => running_time(brake_in_new_tasks)) == expected
}

test "a task's shield lasts in full inside one that the move began after the stop" {
  expect timecue.session(() => running_time(brake_in_new_tasks_inside_a_shield)) == 8.4s
}

test "under runs.scope, every shield lasts in full" {
  expect runs.scope(() => running_time(turn_shielded)) == 8s
  expect runs.scope(() => running_time(brake_in_a_task)) == 8.4s
  expect runs.scope(() => running_time(brake_in_new_tasks)) == 8.4s
}
