// Measures how fast a stage reads its input.
//
// We can see whether a pipe is empty, but not how full it is. So bytes count as read once the pipe
// is found empty, or once more has gone in behind them than the pipe can hold. Time counts only
// while input is waiting, so that a stage that's fed slowly isn't taken for a slow one.
import ./budget { Millis }

pub const pipe_capacity = 65_536

// The speed comes from the last two samples, which each cover at least this much time.
const sample_time = 1000

// A stage that hasn't been seen to read anything may still have read a little.
const least_bytes_read = 4096

data Sample { bytes: Size = 0, time: Millis = 0 }

pub type Meter {
  pub readonly in_pipe: Size = 0,  // the most that the pipe may still hold
  is_backed_up: Bool = false,      // the last write left some input waiting behind the pipe
  observed_at: Millis = 0,
  previous: Sample = Sample {},
  current: Sample = Sample {},
}

pub fn Meter.new() -> Meter { Meter {} }

// Call this before each write, so that a pipe that isn't empty has had input waiting all the time
// since the last call.
pub fn Meter.observe(edit self, now: Millis, is_pipe_empty: Bool) {
  // A stage that takes a pipeful at a time is always found with an empty pipe, however far behind
  // it is.
  if @is_backed_up or not is_pipe_empty { @current.time += now - @observed_at }
  @observed_at = now

  if is_pipe_empty {
    @current.bytes += replace(edit @in_pipe, 0)
    @end_sample_if_due()
  }
}

// The pipe took `count` bytes, and `left` more are still waiting.
pub fn Meter.record_write(edit self, count: Size, left: Size) {
  @is_backed_up = left > 0
  pushed_out = max(@in_pipe + count - pipe_capacity, 0)
  @current.bytes += pushed_out
  @in_pipe += count - pushed_out
  if @is_backed_up { @end_sample_if_due() }
}

// Call this only when the pipe is empty or full. Otherwise some bytes that were read in this sample
// haven't been counted yet, and would make the next one look fast.
fn Meter.end_sample_if_due(edit self) {
  if @current.time >= sample_time and @current.bytes >= least_bytes_read {
    @previous = replace(edit @current, Sample {})
  }
}

// Returns how long the stage should take to read its pipe and `queued` bytes more. It's half as
// long again as the measured speed suggests, since speeds vary.
pub fn Meter.time_to_read(self, queued: Size) -> Millis {
  bytes = max(@previous.bytes + @current.bytes, least_bytes_read)
  time = @previous.time + @current.time
  Int(i128(@in_pipe + queued) * time * 3 / (bytes * 2))
}
