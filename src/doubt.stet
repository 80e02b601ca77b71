// Tells when a stage's measured speed is in doubt, because it may only have paused.
//
// A *wait* is a time for which the stage has input and isn't seen to read. A slow stage has one
// between every two reads, so a wait counts as a pause only if it stands out from the recent ones.
import ./budget { Millis }

// How much longer than the recent waits a pause is. The longest is a second, and time to see that
// the stage is reading again.
const shortest_pause = 100
pub const longest_pause = 1500

// The meter's speed comes from this many samples.
const sample_count = 2

pub type Doubt {
  samples_left: Size = sample_count,  // how many have to end before a pause is out of the measure
  wait: Millis = 0,
  longest_wait: Millis = 0,           // of those that have ended in the current sample
  previous_longest_wait: Millis = 0,  // the same for the sample before it
}

pub fn Doubt.new() -> Doubt { Doubt {} }

pub fn Doubt.remains(self) -> Bool { @samples_left > 0 }

pub fn Doubt.add_wait(edit self, time: Millis) {
  @wait += time
  excess = @wait - max(@longest_wait, @previous_longest_wait)
  if excess > longest_pause {
    @samples_left = 0
  } else if excess >= shortest_pause {
    @samples_left = sample_count
  }
}

pub fn Doubt.end_wait(edit self) {
  @longest_wait = max(@longest_wait, @wait)
  @wait = 0
}

pub fn Doubt.end_sample(edit self) {
  @previous_longest_wait = replace(edit @longest_wait, 0)
  if @remains() { @samples_left -= 1 }
}
