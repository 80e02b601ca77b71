// Its speed is no longer in doubt, and it has been on its last pipeful for this long.
fn on_last_pipeful_for(time: Millis) -> Doubt {
  var doubt = Doubt.new()
  doubt.add_wait(2000)
  doubt.note_write(is_full: true, is_backed_up: false)
  doubt.add_wait(time)
  doubt
}

test "a last pipeful is doubted beyond the finish time, until a stage with no output is overdue" {
  (time, is_output_open) = (each(0, 7500, 7501), each(false, true))
  doubted_time =
    on_last_pipeful_for(time).doubted_time(10_000, finish: 6000, is_output_open: is_output_open)
  expect doubted_time == if time == 7501 and not is_output_open { 0 } else { 4000 }
}

test "more input behind the pipe ends a last pipeful, and the next one is timed afresh" {
  var doubt = on_last_pipeful_for(5000)
  doubt.note_write(is_full: true, is_backed_up: false)
  expect doubt.time_on_last_pipeful == 5000

  doubt.note_write(is_full: true, is_backed_up: true)
  expect doubt.doubted_time(10_000, finish: 6000, is_output_open: true) == 0

  doubt.add_wait(10)
  doubt.note_write(is_full: true, is_backed_up: false)
  expect doubt.time_on_last_pipeful == 0
}
