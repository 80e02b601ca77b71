// Measures how fast a stage reads its input.
//
// Bytes count as read once the pipe is found empty, once more has gone in behind them than the pipe
// can hold, or once a count of the pipe finds them gone. Time counts only while input is waiting,
// so that a stage that's fed slowly isn't taken for a slow one.
import ./budget { Millis }
import ./doubt { Doubt }
import ./processes { pipe_capacity }

// A real pipe makes room a page at a time, so no less progress can be seen in a full one.
const page_size = 4096

// The speed comes from the last two samples. Each covers at least this much time and this many
// bytes, and a speed that's measured since the stage fell behind needs as many bytes.
const sample_time = 1000
const sample_bytes = page_size

// A count that finds less than this gone shows no progress.
const least_counted_progress = page_size

// A stage that hasn't been seen to read anything may still have read this, if it was given so much.
const assumed_bytes_read = page_size

// How often a partly full pipe is counted. A wait that's seen this late isn't taken for a pause.
const count_interval = 50

data Sample { bytes: Size = 0, time: Millis = 0 }

// Half as long again as `count` bytes take at this sample's speed.
fn Sample.time_for(self, count: Int) -> Millis {
  require @bytes > 0, count >= 0

  Int(i128(count) * @time * 3 / (@bytes * 2))
}

pub type Meter {
  pub readonly in_pipe: Size = 0,  // the most that the pipe may still hold
  is_backed_up: Bool = false,      // the last write left some input waiting behind the pipe
  observed_at: Millis = 0,
  counted_at: Millis = 0,
  previous: Sample = Sample {},
  current: Sample = Sample {},
  since_behind: Sample = Sample {},  // all that has been seen since the stage last fell behind
  pub readonly doubt: Doubt = Doubt.new(),
}
  // The doubt knows just when the stage is on its last pipeful.
  claim (@doubt.time_on_last_pipeful is not none)
    == (@in_pipe == pipe_capacity and not @is_backed_up)

// The meter doesn't flatter a stage that reads at most `speed` bytes in each millisecond, and
// really has `unread` bytes in its pipe. That includes what it has read and the meter has yet to
// count.
spec fn Meter.is_cautious(self, speed: Int, unread: Int) -> Bool {
  0 <= unread <= @in_pipe
    and @previous.bytes <= speed * @previous.time
    and @current.bytes + (@in_pipe - unread) <= speed * @current.time
}

pub fn Meter.new() -> Meter {
  claim every speed: Int { result.is_cautious(speed, 0) }

  Meter {}
}

// The bytes and the time were added to the sample that was current `before`. If that could end and
// was long enough, it has taken the place of the oldest.
spec fn Meter.has_added(self, before: Meter, bytes: Int, time: Int, can_end: Bool) -> Bool {
  total_bytes = before.current.bytes + bytes
  total_time = before.current.time + time
  if can_end and total_time >= 1000 and total_bytes >= 4096 {
    @previous.bytes == total_bytes and @previous.time == total_time and @current == Sample {}
  } else {
    @current.bytes == total_bytes and @current.time == total_time and @previous == before.previous
  }
}

// Call this before each write, so that a pipe that isn't empty has had input waiting all the time
// since the last call.
pub fn Meter.observe(edit self, now: Millis, is_pipe_empty: Bool) {
  // It stays cautious for as long as the stage is behind, or has had nothing to read.
  claim every speed: Int, before: Int, unread: Int {
    if (old self).is_cautious(speed, before)
        and 0 <= unread <= before
        and before - unread <= speed * (now - old @observed_at)
        and speed >= 0
        and now >= old @observed_at
        and is_pipe_empty == (unread == 0)
        and (old @is_backed_up or unread > 0 or before == 0) {
      @is_cautious(speed, unread)
    }
  }

  // Time counts just while input is waiting, so a stage that's fed slowly doesn't look slow.
  spec waited = if old @is_backed_up or not is_pipe_empty { now - old @observed_at } else { 0 }
  spec read_count = if is_pipe_empty { old @in_pipe } else { 0 }
  claim @has_added(old self, read_count, waited, can_end: is_pipe_empty)
  claim @in_pipe == old @in_pipe - read_count and @observed_at == now

  // A stage that takes a pipeful at a time is always found with an empty pipe, however far behind
  // it is.
  is_behind = @is_backed_up or not is_pipe_empty
  if is_behind {
    @current.time += now - @observed_at
    @since_behind.time += now - @observed_at
    @doubt.add_wait(now - @observed_at)
  }

  @observed_at = now
  if is_pipe_empty {
    @add_progress(@in_pipe)
    @end_sample_if_due()
    @in_pipe = 0
  }

  if not is_behind {
    @doubt.note_caught_up()
    @since_behind = Sample {}
  }
}

// A pipe that may have filled can't be counted, since it holds more if the stage has enlarged it.
pub fn Meter.is_count_due(self) -> Bool {
  least_counted_progress <= @in_pipe < pipe_capacity
    and @observed_at - @counted_at >= count_interval
}

// The pipe was found to hold `unread` bytes. As in a full pipe, under a page isn't progress, so a
// stage that only creeps along is still taken to have stalled.
pub fn Meter.record_count(edit self, unread: Size) {
  proved require @in_pipe < pipe_capacity

  claim every speed: Int {
    if (old self).is_cautious(speed, unread) { @is_cautious(speed, unread) }
  }

  spec has_moved = old @in_pipe - unread >= 4096
  claim @in_pipe == if has_moved { unread } else { old @in_pipe }
  claim @has_added(old self, old @in_pipe - @in_pipe, 0, can_end: has_moved)

  @counted_at = @observed_at
  if @in_pipe - unread < least_counted_progress { return }
  @add_progress(replace(edit @in_pipe, unread) - unread)
  @end_sample_if_due()
}

// The pipe took `count` bytes, and `left` more are still waiting.
pub fn Meter.record_write(edit self, count: Size, left: Size) {
  // A pipe that leaves some input waiting is full.
  claim every speed: Int, unread: Int {
    if (old self).is_cautious(speed, unread)
        and unread + count <= pipe_capacity
        and (left == 0 or unread + count == pipe_capacity) {
      @is_cautious(speed, unread + count)
    }
  }

  // Each byte is either counted as read or may still be in the pipe.
  claim @in_pipe == min(old @in_pipe + count, pipe_capacity) and @is_backed_up == (left > 0)
  claim @has_added(old self, old @in_pipe + count - @in_pipe, 0, can_end: left > 0)

  @is_backed_up = left > 0
  pushed_out = max(@in_pipe + count - pipe_capacity, 0)
  @in_pipe += count - pushed_out
  @doubt.note_write(@in_pipe == pipe_capacity, @is_backed_up)
  if pushed_out > 0 { @add_progress(pushed_out) }
  if @is_backed_up { @end_sample_if_due() }
}

fn Meter.add_progress(edit self, bytes: Size) {
  @current.bytes += bytes
  @since_behind.bytes += bytes
  @doubt.end_wait()
}

// Call this only when the pipe is empty, full or just counted. Otherwise some bytes that were read
// in this sample haven't been counted yet, and would make the next one look fast.
fn Meter.end_sample_if_due(edit self) {
  if @current.time >= sample_time and @current.bytes >= sample_bytes {
    @previous = replace(edit @current, Sample {})
    @doubt.end_sample()
  }
}

// Returns how long the stage should take to read its pipe and `queued` bytes more. It's half as
// long again as the measured speed suggests, since speeds vary.
pub fn Meter.time_to_read(self, queued: Size) -> Millis {
  spec seen = @previous.bytes + @current.bytes

  // A stage that has been seen to read 4 KiB gets half as long again as it needs at its top speed.
  claim every speed: Int, unread: Int {
    if @is_cautious(speed, unread) and seen >= 4096 {
      2 * (result + 1) * speed > 3 * (unread + queued)
    }
  }

  // However little has been seen, a stage can't have read faster than it was fed.
  claim if @in_pipe > 0 {
    2 * (result + 1) * (seen + @in_pipe)
      > 3 * (@in_pipe + queued) * (@previous.time + @current.time)
  }

  // It gets no more than that at the measured speed, since the rest is for the other stages. If the
  // samples reach back to before it fell behind, the speed since then is measured too.
  claim 2 * result * seen <= 3 * (@in_pipe + queued) * (@previous.time + @current.time)
    or (4096 <= @since_behind.bytes < seen
      and 2 * result * @since_behind.bytes <= 3 * (@in_pipe + queued) * @since_behind.time)

  counted = @previous.bytes + @current.bytes
  bytes = max(counted, (counted + @in_pipe).clamp(1, assumed_bytes_read))
  time = @previous.time + @current.time
  needed = Sample { bytes, time }.time_for(@in_pipe + queued)
  prove every speed: Int {
    if bytes <= speed * time { 2 * (needed + 1) * speed > 3 * (@in_pipe + queued) }
  } by {
    slower_takes_longer(@in_pipe + queued, bytes, time, speed, needed)
  }

  // What a stage read while it kept up took no time that could be seen, so it flatters the samples.
  is_flattered = sample_bytes <= @since_behind.bytes < counted
  if is_flattered { max(needed, @since_behind.time_for(@in_pipe + queued)) } else { needed }
}

proof fn slower_takes_longer(waiting: Int, bytes: Int, time: Int, speed: Int, needed: Int) {
  require bytes > 0, time >= 0, needed >= 0, 2 * (needed + 1) * bytes > 3 * waiting * time

  claim if bytes <= speed * time { 2 * (needed + 1) * speed > 3 * waiting }
}
