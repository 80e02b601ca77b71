// Relays every pipe of a running chain, and stops its stages when the countdown says so.
import ./budget { Cutoff, Demand, Millis }
import ./chain { Chain, Stage }
import ./countdown { Cause, Countdown, Force }
import ./link { Link }
import ./processes { Ending, Processes }

// The longest that the supervisor goes without looking at the stages and the clock.
pub const tick = 10

// More than any pipe holds. See `collect_last_output`.
const max_last_output = 16 << 20

type Member {
  stage: Stage,
  input: Link?,  // none for the source
  is_output_open: Bool,
  force: Force = :unforced,
  end: End? = none,
}

// `ending` is none for a stage that was still there after it was killed.
data End { at: Millis, ending: Ending? }

pub type Supervisor {
  members: List<Member>,
  backlog_limit: Size,
  time_to_stop: Millis,
  pub readonly countdown: Countdown? = none,
}
  // A stage that has been given up on isn't waited for.
  claim every member in @members { not (member.is_running() and member.force is :abandoned) }

  // Each stage but the source has a link of its own, which is closed only if the one above has
  // ended.
  claim every position, member in @members {
    if member.input is some(link) {
      position > 0
        and link.stage == position
        and not (link.is_closed and @members[position - 1].is_running())
    } else {
      position == 0
    }
  }

// What became of one stage.
pub data Outcome {
  name: Text,
  ended_at: Millis,
  ending: Ending?,  // none if it was still there after it was killed
  force: Force,
  received: Int,          // how many bytes the stage above wrote for it
  undelivered: List<u8>,  // the last of those, which it never read
  was_input_open: Bool,   // it ended before its input did
  was_output_open: Bool,  // something still held its output open when it was gone
}

pub fn Supervisor.new(plan: Chain) -> Supervisor {
  var members = List<Member>()
  for position, stage in plan.stages {
    input = if position > 0 { Link.into(position) } else { none }
    members.push(Member { stage, input, is_output_open: position < plan.stages.size - 1 })
  }

  time_to_stop = plan.deadline - plan.save_time
  Supervisor { members, backlog_limit: plan.backlog_limit, time_to_stop }
}

fn Member.is_running(self) -> Bool { @end is none }

// A stage that has overrun gets no more input. Nor is its pipe closed, since it would then take a
// part of its input for the whole.
fn Member.is_fed(self) -> Bool { @input is not none and @force is :unforced }

pub fn Supervisor.is_done(self) -> Bool { not @members.any(member => member.is_running()) }

fn Member.demand(self) -> Demand {
  Demand { allowance: @stage.allowance, backlog_time: @input?.backlog_time() else 0 }
}

// Tells the source to stop. Only the first call counts, since the battery doesn't start over.
pub fn Supervisor.start_countdown(edit self, take cause: Cause, now: Millis) {
  if @countdown is not none { return }
  @countdown = Countdown.start(cause, now, @time_to_stop)
  if @members[0].is_running() { Processes.ask_to_stop(0) }
}

spec fn Supervisor.may_feed(self, stage: Size) -> Bool {
  stage < @members.size
    and @members[stage].is_running()
    and @members[stage].force is :unforced
    and Processes.ask_to_stop(stage) never called
    and Processes.kill(stage) never called
}

// Does all that can be done without waiting.
pub fn Supervisor.step(edit self, now: Millis) {
  // A stage's input is closed only once the stage above it has ended.
  claim before Processes.close_input(stage) {
    0 < stage < (old @members).size
      and (not (old @members)[stage - 1].is_running()
        or Processes.reap(stage - 1) returned :ended(_))
  }

  // A stage that has been asked to stop gets no more input, and no end of input.
  claim before Processes.write_input(stage, _) { (old self).may_feed(stage) }
  claim before Processes.close_input(stage) { (old self).may_feed(stage) }

  @relay(now)
  @enforce_cutoffs(now)
}

fn Supervisor.relay(edit self, now: Millis) {
  for position in 0..@members.size {
    invariant @members.size == (old @members).size
    invariant every at, member in @members {
      before = (old @members)[at]
      member.force == before.force
        and (member.end == before.end
          or (before.is_running() and at < position and Processes.reap(at) returned :ended(_)))
    }

    invariant every stage: Size { stage == 0 or Processes.ask_to_stop(stage) never called }
    invariant Processes.kill never called

    if not @members[position].is_running() { continue }
    if Processes.reap(position) is :ended(ending) {
      @finish(position, End { at: now, ending })
      continue
    }

    if @members[position].is_fed() {
      can_receive_more = @members[position - 1].is_running()
      @link_into(position).deliver(now, can_receive_more)
    }

    if @wants_output(position) { _ = @collect_output(position) }
  }
}

fn Supervisor.enforce_cutoffs(edit self, now: Millis) {
  running = @running()
  first = running.first() else return
  holders = @holders_below(first)
  edit clock = @countdown else return
  demands = running.map(position => @members[position].demand())
  cutoffs = clock.cutoffs(now, first, demands, holders)
  for at, position in running {
    invariant @members.size == (old @members).size and @countdown is not none
    invariant every later in at..running.size { @members[running[later]].is_running() }

    @enforce(position, cutoffs[at], now)
  }
}

// Returns the positions of the stages that are still running, from the source down.
fn Supervisor.running(self) -> List<Size> {
  claim every position: Size {
    result.has(position) == (position < @members.size and @members[position].is_running())
  }

  claim every at in 0..result.size, later in at + 1..result.size { result[at] < result[later] }

  var running = List<Size>()
  for position, member in @members {
    invariant every at: Size {
      running.has(at) == (at < position and @members[at].is_running())
    }

    invariant every at in 0..running.size, later in at + 1..running.size {
      running[at] < running[later]
    }

    if member.is_running() { running.push(position) }
  }

  running
}

// Returns the holding stages between this one and the writer, or none once the writer has ended.
fn Supervisor.holders_below(self, position: Size) -> List<Size> {
  writer = @members.size - 1
  if not @members[writer].is_running() { return [] }

  var holders = List<Size>()
  for between in position + 1..writer {
    if @is_holding(between) { holders.push(between) }
  }

  holders
}

// A stage is holding if it's running, has been sent input, and has written nothing.
fn Supervisor.is_holding(self, position: Size) -> Bool {
  @members[position].is_running()
    and @link_into(position).received > 0
    and @link_into(position + 1).received == 0
}

// The countdown is as it was, and no other stage has been forced or has ended.
spec fn Supervisor.changes_only(self, before: Supervisor, position: Size) -> Bool {
  @members.size == before.members.size
    and identical(@countdown, before.countdown)
    and every at, member in @members {
      at == position
        or (member.force == before.members[at].force and member.end == before.members[at].end)
    }
}

// This takes several steps at once if the supervisor was held up, as by being suspended.
fn Supervisor.enforce(edit self, position: Size, cutoff: Cutoff, now: Millis) {
  proved require position < @members.size and @members[position].is_running()
  proved require @countdown is not none

  claim @changes_only(old self, position)

  grace = @members[position].stage.allowance.grace
  while @members[position].force.next(now, cutoff, grace) is some(force) {
    invariant @changes_only(old self, position)
    invariant @members[position].is_running() or @members[position].force is :abandoned

    match force {
      :asked(_) => Processes.ask_to_stop(position)
      :killed(_) => Processes.kill(position)
      :abandoned => @finish(position, End { at: now, ending: none })
      :unforced => panic("force is never taken back")
    }

    @members[position].force = force
  }
}

// Waits until there may be more to do, or for one tick.
pub fn Supervisor.wait(self) {
  var outputs = List<Size>(), inputs = List<Size>()
  for position, member in @members {
    if not member.is_running() { continue }
    if @wants_output(position) { outputs.push(position) }
    if member.is_fed() and not @link_into(position).queued().is_empty() { inputs.push(position) }
  }

  _ = Processes.wait(outputs, inputs, Duration.from_ms(tick))
}

// Call this once the supervisor is done.
pub fn Supervisor.into_outcomes(take self) -> List<Outcome> {
  var outcomes = List<Outcome>()
  for member in take @members {
    Member { stage, input, is_output_open, force, end } = take member
    End { at, ending } = end else panic("every stage has ended")
    outcomes.push(Outcome {
      name: stage.name,
      ended_at: at,
      ending,
      force,
      received: input?.received else 0,
      was_input_open: input is some(link) and not link.is_closed,
      undelivered: if take input is some(link) { link.take_undelivered() } else { [] },
      was_output_open: is_output_open,
    })
  }

  outcomes
}

fn Supervisor.link_into(self, position: Size) -> edit Link {
  @members[position].input else panic("only the source has no input")
}

// A stage is held back while the next one's backlog is full, as it would be by an ordinary pipe.
// The countdown doubles the limit, so that a stage that was being held back can flush and exit.
fn Supervisor.wants_output(self, position: Size) -> Bool {
  limit = if @countdown is none { @backlog_limit } else { 2 * @backlog_limit }
  @members[position].is_output_open and @link_into(position + 1).queued().size < limit
}

// Moves some of a stage's output to the next stage's backlog, and returns how many bytes.
fn Supervisor.collect_output(edit self, position: Size) -> Size {
  proved require position < @members.size and @members[position].is_running()

  // What's read goes to the end of the next stage's backlog, and nowhere else.
  claim Processes.read_output.calls.size == 1
  claim before Processes.read_output(stage, into) { stage == position and into.is_empty() }
  claim every Processes.read_output(_, bytes) returned is_open {
    @link_into(position + 1).history() == (old self).link_into(position + 1).history() + bytes
      and @members[position].is_output_open == is_open
      and result == bytes.size
  }

  var bytes = List<u8>()
  @members[position].is_output_open = Processes.read_output(position, edit bytes)
  @link_into(position + 1).receive(bytes)
  bytes.size
}

// Takes what an ended stage left in its output pipe. A process outside the chain may have been
// handed that pipe, so this neither waits for it to close nor reads from it forever.
fn Supervisor.collect_last_output(edit self, position: Size) {
  proved require position < @members.size and @members[position].is_running()

  var total = 0
  while @members[position].is_output_open and total < max_last_output {
    count = @collect_output(position)
    if count == 0 { return }
    total += count
  }
}

fn Supervisor.finish(edit self, position: Size, end: End) {
  proved require position < @members.size and @members[position].is_running()

  @collect_last_output(position)
  @members[position].end = end

  // The stages above this one now have nowhere to send their output.
  if @members[..position].any(member => member.is_running()) {
    @start_countdown(:stage_ended(@members[position].stage.name), end.at)
  }
}
