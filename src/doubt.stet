// The rule for doubt: how much of a stage's backlog time it may not really need. The meter reports
// what it sees, and there are two grounds.
//
// Its speed is in doubt if it may only have paused. A *wait* is a time for which the stage has
// input and isn't seen to read. A slow stage has one between every two reads, so a wait counts as a
// pause only if it stands out from the recent ones.
//
// It's on its *last pipeful* if its pipe has filled and nothing is left waiting behind that. The
// pipe can't be counted then, so the stage looks stalled until it has read it all.
import ./budget { Millis }

// How much longer than the recent waits a pause is. The longest is a second, and time to see that
// the stage is reading again.
const shortest_pause = 100
const longest_pause = 1500

// The meter's speed comes from this many samples.
const sample_count = 2

pub type Doubt {
  samples_left: Size = sample_count,  // how many have to end before a pause is out of the measure
  wait: Millis = 0,
  longest_wait: Millis = 0,           // of those that have ended in the current sample
  previous_longest_wait: Millis = 0,  // the same for the sample before it
  pub readonly time_on_last_pipeful: Millis? = none,
}

pub fn Doubt.new() -> Doubt { Doubt {} }

// Whether the stage may be much faster than it has been measured to be.
pub fn Doubt.covers_speed(self) -> Bool { @samples_left > 0 }

// Returns how much of the stage's `backlog_time` is in doubt. `finish` is its finish time.
pub fn Doubt.doubted_time(
  self,
  backlog_time: Millis,
  finish: Millis,
  is_output_open: Bool,
) -> Millis {
  // Unless its speed is in doubt, that's only what a last pipeful takes beyond its finish time.
  claim if @covers_speed() { result == backlog_time }
  claim if not @covers_speed() and result > 0 {
    @time_on_last_pipeful is not none and backlog_time - result == finish
  }

  if @covers_speed() { return backlog_time }

  // A stage is expected to get through its last pipeful in its finish time, and perhaps a pause.
  // One with no output to relay is no longer expected to once that has gone by. That's the writer,
  // whose time comes first, and also a middle stage that has closed its output.
  time = @time_on_last_pipeful else return 0
  is_overdue = not is_output_open and time > finish + longest_pause
  if is_overdue { 0 } else { max(backlog_time - finish, 0) }
}

pub fn Doubt.add_wait(edit self, time: Millis) {
  if @time_on_last_pipeful is some(so_far) { @time_on_last_pipeful = so_far + time }

  @wait += time
  excess = @wait - max(@longest_wait, @previous_longest_wait)
  if excess > longest_pause {
    @samples_left = 0
  } else if excess >= shortest_pause {
    @samples_left = sample_count
  }
}

pub fn Doubt.end_wait(edit self) {
  @longest_wait = max(@longest_wait, @wait)
  @wait = 0
}

pub fn Doubt.end_sample(edit self) {
  @previous_longest_wait = replace(edit @longest_wait, 0)
  if @covers_speed() { @samples_left -= 1 }
}

// A write has left the stage's pipe like this. It's backed up if more is waiting behind it.
pub fn Doubt.note_write(edit self, is_full: Bool, is_backed_up: Bool) {
  is_on_last_pipeful = is_full and not is_backed_up
  @time_on_last_pipeful = if is_on_last_pipeful { @time_on_last_pipeful else 0 } else { none }
}

// The samples of a stage that has caught up may have a pause of any length in them.
pub fn Doubt.note_caught_up(edit self) { self = Doubt.new() }
