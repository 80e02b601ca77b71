// A simulated chain, whose pipes hold what real ones do. Time passes only in `wait`.
import ./budget { Millis }
import ./outcome { Ending, Exit }
import ./processes { Processes, pipe_capacity }

// What a stage does at SIGTERM. One that's `stuck` in a disk call survives SIGKILL too.
pub type Temper = obeys | ignores | stuck

// How much a stage writes for every ten bytes that it reads.
pub table Growth | tenths: Size {
  copies         | 10
  shrinks        | 1
  expands        | 50
}

// A stage reads nothing for `time`, once it has read `after` bytes and has more waiting.
pub data Pause { after: Size, time: Millis }

// A stage goes at this speed from then on.
pub data Surge { at: Millis, speed: Size }

// How a stage behaves. The source makes up the bytes that it reads.
pub data Behavior {
  speed: Size = 100,            // bytes in each millisecond
  finish: Millis = 0,           // how long it runs on once its input has ended
  supply: Size? = none,         // for a source, how many bytes it has
  awaits_signal: Bool = false,  // a source that has run out goes on until it's told to stop
  crashes_at: Millis? = none,
  forks_at: Millis? = none,  // its own process exits with 0 then, and a child does the rest
  temper: Temper = :obeys,
  leaves_strays: Bool = false,
  hoards_until: Millis = 0,  // it writes nothing before then, unless its input has ended
  header: Size = 0,          // how many of its first bytes it never hoards
  sort_time: Millis = 0,     // how long it goes on hoarding once its input has ended
  growth: Growth = :copies,
  pause: Pause? = none,
  surge: Surge? = none,
  read_size: Size? = none,  // it takes this much from its pipe at once, and then works through it
}

pub data FakeStage {
  behavior: Behavior,
  input: List<u8> = [],    // what's in its input pipe
  output: List<u8> = [],   // what's in its output pipe
  handled: List<u8> = [],  // all that it has read
  made: List<u8> = [],     // all the output that it has made of that
  unwritten: Size = 0,     // how many of the last of those it has yet to write
  read_ahead: Size = 0,    // how much of what it has read it has yet to work through
  paused_for: Millis = 0,
  first_input_at: Millis? = none,
  first_output_at: Millis? = none,
  input_closed_at: Millis? = none,
  awaited_at: List<Millis> = [],       // each time that drain was ready to take more of its output
  was_fed_after_signal: Bool = false,  // it got more input, or the end of it, after SIGTERM
  asked_at: List<Millis> = [],
  killed_at: Millis? = none,
  forked_at: Millis? = none,
  exit: Exit? = none,  // set once any child has gone too
}

// How much a stage has read, and how much more is in its pipe and its backlog.
pub data Progress { read_count: Size, waiting: Size }

pub shared type FakeProcesses {
  pub stages: List<FakeStage> = [],
  pub has_source: Bool = true,
  pub now: Millis = 0,
  pub writer_progress: List<Progress> = [],  // one for each wait, if there's a source
}

pub fn FakeProcesses.launch(edit self, behaviors: [Behavior], has_source: Bool = true) {
  @has_source = has_source
  @stages = behaviors.map(behavior => FakeStage { behavior })
}

// A source's bytes don't repeat soon, so one that's out of place is noticed.
const readings = List.filled_by(pipe_capacity + 251, at => u8(at % 251))

fn FakeStage.work(edit self, now: Millis, time: Millis, is_source: Bool, is_writer: Bool) {
  if @behavior.crashes_at is some(at) and now >= at {
    @exit = :exited(1)
    return
  }

  if @killed_at is not none { return }
  if @behavior.forks_at is some(at) and now >= at and @forked_at is none { @forked_at = now }

  room = (pipe_capacity - @output.size) * 10 / max(@behavior.growth.tenths, 10)
  speed = if @behavior.surge is some(surge) and now >= surge.at {
    surge.speed
  } else {
    @behavior.speed
  }

  most = min(speed * time, room)
  if is_source { @take_readings(now, most) }
  count = @read_for_work(@limit_by_pause(min(most, @read_ahead + @input.size), time))
  @handled.extend(@input[..count])
  @input.remove_range(0, count)
  if not is_writer { @make_output(count) }
  is_sorted = @input_closed_at is some(at) and now >= at + @behavior.sort_time
  @write_output(is_hoarding: now < @behavior.hoards_until and not is_sorted)

  if @unwritten + @read_ahead == 0
      and @input_closed_at is some(at)
      and now >= at + @behavior.finish {
    @exit = :exited(0)
  }
}

// Works through up to `most` bytes, and returns how many it has to read for that.
fn FakeStage.read_for_work(edit self, most: Size) -> Size {
  lacking = max(most - @read_ahead, 0)
  count = min(lacking.round_up(@behavior.read_size else 1), @input.size)
  @read_ahead = max(@read_ahead + count - most, 0)
  count
}

// Returns how many of `count` bytes it works through in this much time.
fn FakeStage.limit_by_pause(edit self, count: Size, time: Millis) -> Size {
  pause = @behavior.pause else return count
  if count == 0 or @paused_for >= pause.time { return count }
  if @handled.size < pause.after { return min(count, pause.after - @handled.size) }
  @paused_for += time
  0
}

// Repeats or cuts the last `count` bytes that it read.
fn FakeStage.make_output(edit self, count: Size) {
  var wanted = count * @behavior.growth.tenths / 10
  @unwritten += wanted
  while wanted > 0 {
    part = @handled.last_items(count).first_items(wanted)
    @made.extend(part)
    wanted -= part.size
  }
}

// How much has been read from its output pipe.
fn FakeStage.passed_on_count(self) -> Size { @made.size - @unwritten - @output.size }

fn FakeStage.write_output(edit self, is_hoarding: Bool) {
  kept = if is_hoarding { max(@made.size - @behavior.header, 0) } else { 0 }
  count = min(@unwritten - kept, pipe_capacity - @output.size)
  @output.extend(@made.last_items(@unwritten)[..count])
  @unwritten -= count
}

fn FakeStage.take_readings(edit self, now: Millis, most: Int) {
  if @input_closed_at is not none { return }
  count = if @behavior.supply is some(supply) { min(most, supply - @handled.size) } else { most }
  @input.extend(readings[@handled.size % 251..][..count])
  if @handled.size + count == @behavior.supply and not @behavior.awaits_signal {
    @input_closed_at = now
  }
}

pub FakeProcesses is Processes {
  fn read_output(edit self, stage: Size, edit into: List<u8>) -> Bool {
    output = replace(edit @stages[stage].output, [])
    into.extend(output)
    if not output.is_empty() and @stages[stage].first_output_at is none {
      @stages[stage].first_output_at = @now
    }

    not output.is_empty() or @stages[stage].exit is none
  }

  fn write_input(edit self, stage: Size, bytes: [u8]) -> Size {
    edit fake = @stages[stage]
    if fake.input_closed_at is not none { panic("the pipe is closed") }
    count = min(bytes.size, pipe_capacity - fake.input.size)
    fake.input.extend(bytes[..count])
    if count > 0 and fake.first_input_at is none { fake.first_input_at = @now }
    if not fake.asked_at.is_empty() { fake.was_fed_after_signal = true }
    count
  }

  fn is_input_empty(self, stage: Size) -> Bool { @stages[stage].input.is_empty() }

  fn close_input(edit self, stage: Size) {
    edit fake = @stages[stage]
    fake.input_closed_at = @now
    if not fake.asked_at.is_empty() { fake.was_fed_after_signal = true }
  }

  fn borrow_input(edit self, stage: Size) -> List<u8> {
    edit fake = @stages[stage]
    if fake.input.size >= pipe_capacity { panic("the pipe may hold more than one read can take") }
    replace(edit fake.input, [])
  }

  fn take_back_input(edit self, stage: Size) -> List<u8> {
    edit fake = @stages[stage]
    if fake.exit is none and fake.killed_at is none { panic("the stage could still read its pipe") }
    replace(edit fake.input, [])
  }

  // A source takes the signal as the end of its input.
  fn ask_to_stop(edit self, stage: Size) {
    edit fake = @stages[stage]
    fake.asked_at.push(@now)
    if fake.behavior.temper is not :obeys { return }
    if stage == 0 and @has_source and fake.input_closed_at is none {
      fake.input_closed_at = @now
    } else {
      fake.exit = :killed(15)
    }
  }

  fn kill(edit self, stage: Size) {
    edit fake = @stages[stage]
    fake.killed_at = @now
    if fake.behavior.temper is not :stuck { fake.exit = :killed(9) }
  }

  fn has_exited(self, stage: Size) -> Bool {
    @stages[stage].forked_at is not none or @stages[stage].exit is not none
  }

  fn reap(self, stage: Size) -> Processes.reap {
    exit = @stages[stage].exit else return :running
    :ended(Ending { exit, left_strays: @stages[stage].behavior.leaves_strays })
  }

  fn wait(edit self, outputs: [Size], _inputs: [Size], time: Duration) -> Processes.wait {
    for stage in outputs { @stages[stage].awaited_at.push(@now) }

    last = @stages.size - 1
    if @has_source {
      read_count = @stages[last].handled.size
      waiting = @stages[last - 1].passed_on_count() - read_count
      @writer_progress.push(Progress { read_count, waiting })
    }

    @now += time.ms()
    for position in 0..=last {
      is_source = position == 0 and @has_source
      edit fake = @stages[position]
      if fake.exit is none { fake.work(@now, time.ms(), is_source, position == last) }
    }

    :woke
  }
}
