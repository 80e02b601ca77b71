// Relays every pipe of a running chain.
import ./budget { Millis }
import ./chain { Chain, Stage }
import ./link { Link }
import ./processes { Ending, Processes }

// The longest that the supervisor goes without looking at the stages and the clock.
pub const tick = 10

// More than any pipe holds. See `collect_last_output`.
const max_last_output = 16 << 20

type Member {
  stage: Stage,
  input: Link?,  // none for the source
  is_output_open: Bool,
  end: End? = none,
}

data End { at: Millis, ending: Ending }

pub type Supervisor { members: List<Member>, backlog_limit: Size }

// What became of one stage.
pub data Outcome {
  name: Text,
  ended_at: Millis,
  ending: Ending,
  received: Int,          // how many bytes the stage above wrote for it
  undelivered: List<u8>,  // the last of those, which it never read
  was_input_open: Bool,   // it ended before its input did
  was_output_open: Bool,  // something still held its output open when it was gone
}

pub fn Supervisor.new(plan: Chain) -> Supervisor {
  var members = List<Member>()
  for position, stage in plan.stages {
    input = if position > 0 { Link.into(position) } else { none }
    members.push(Member { stage, input, is_output_open: position < plan.stages.size - 1 })
  }

  Supervisor { members, backlog_limit: plan.backlog_limit }
}

fn Member.is_running(self) -> Bool { @end is none }

pub fn Supervisor.is_done(self) -> Bool { not @members.any(member => member.is_running()) }

// Does all that can be done without waiting.
pub fn Supervisor.step(edit self, now: Millis) {
  for position in 0..@members.size {
    if not @members[position].is_running() { continue }
    if Processes.reap(position) is :ended(ending) {
      @finish(position, End { at: now, ending })
      continue
    }

    if position > 0 {
      can_receive_more = @members[position - 1].is_running()
      @link_into(position).deliver(now, can_receive_more)
    }

    if @wants_output(position) { _ = @collect_output(position) }
  }
}

// Waits until there may be more to do, or for one tick.
pub fn Supervisor.wait(self) {
  var outputs = List<Size>(), inputs = List<Size>()
  for position, member in @members {
    if not member.is_running() { continue }
    if @wants_output(position) { outputs.push(position) }
    if member.input is some(input) and not input.queued().is_empty() { inputs.push(position) }
  }

  _ = Processes.wait(outputs, inputs, Duration.from_ms(tick))
}

// Call this once the supervisor is done.
pub fn Supervisor.into_outcomes(take self) -> List<Outcome> {
  var outcomes = List<Outcome>()
  for member in take @members {
    Member { stage, input, is_output_open, end } = take member
    End { at, ending } = end else panic("every stage has ended")
    outcomes.push(Outcome {
      name: stage.name,
      ended_at: at,
      ending,
      received: input?.received else 0,
      was_input_open: input is some(link) and not link.is_closed,
      undelivered: if take input is some(link) { link.take_undelivered() } else { [] },
      was_output_open: is_output_open,
    })
  }

  outcomes
}

fn Supervisor.link_into(self, position: Size) -> edit Link {
  @members[position].input else panic("only the source has no input")
}

// A stage is held back while the next one's backlog is full, as it would be by an ordinary pipe.
fn Supervisor.wants_output(self, position: Size) -> Bool {
  @members[position].is_output_open and @link_into(position + 1).queued().size < @backlog_limit
}

// Moves some of a stage's output to the next stage's backlog, and returns how many bytes.
fn Supervisor.collect_output(edit self, position: Size) -> Size {
  var bytes = List<u8>()
  @members[position].is_output_open = Processes.read_output(position, edit bytes)
  @link_into(position + 1).receive(bytes)
  bytes.size
}

// Takes what an ended stage left in its output pipe. A process outside the chain may have been
// handed that pipe, so this neither waits for it to close nor reads from it forever.
fn Supervisor.collect_last_output(edit self, position: Size) {
  var total = 0
  while @members[position].is_output_open and total < max_last_output {
    count = @collect_output(position)
    if count == 0 { return }
    total += count
  }
}

fn Supervisor.finish(edit self, position: Size, end: End) {
  @collect_last_output(position)
  @members[position].end = end
}
