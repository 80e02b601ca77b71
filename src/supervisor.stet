// Relays every pipe of a running chain, and stops its stages when the countdown says so.
part supervisor_terms

import ./budget { Cutoff, Demand, Millis }
import ./chain { Chain, SavedInput, Stage }
import ./countdown { Cause, Countdown, Force }
import ./link { Link }
import ./outcome { Ending, Outcome }
import ./processes { Processes }
import ./unhandled { Unhandled }
import ./verdict

// The longest that the supervisor goes without looking at the stages and the clock.
pub const tick = 10

// More than any pipe holds. See `collect_last_output`.
const max_last_output = 16 << 20

type Member {
  stage: Stage,
  input: Link?,  // none for the source
  is_output_open: Bool,
  force: Force = :unforced,
  end: End? = none,
}

// `ending` is none for a stage that was still there after it was killed.
data End { at: Millis, ending: Ending? }

pub type Supervisor {
  members: List<Member>,
  backlog_limit: Size,
  time_to_stop: Millis,
  pub readonly countdown: Countdown? = none,
}
  // A stage that has been given up on isn't waited for.
  claim every member in @members { not (member.is_running() and member.force is :abandoned) }

  // Each stage but the source has a link of its own, which is closed only if the one above has
  // ended.
  claim every position, member in @members {
    if member.input is some(link) {
      link.stage == position
        and not (link.is_closed and position > 0 and @members[position - 1].is_running())
    } else {
      position == 0
    }
  }

pub fn Supervisor.new(plan: Chain, take saved: SavedInput = Map()) -> Supervisor {
  claim result.time_to_stop == plan.deadline - plan.save_time and result.countdown is none
  claim result.members.size == plan.stages.size
  claim every position, member in result.members {
    member.stage == plan.stages[position]
      and member.is_running()
      and member.force is :unforced
      and member.is_output_open == (position < plan.stages.size - 1)
      and if member.input is some(link) {
        not link.is_closed
          and link.saved_size == link.received
          and link.unhandled?.is_writer
            == if member.stage.is_line_for_line {
              some(position == plan.stages.size - 1)
            } else {
              none
            }
      }
  }

  claim every position, member in result.members {
    (member.input is none) == (position == 0 and plan.has_source)
  }

  // Each stage starts with its own saved input, exactly, and with no other.
  claim every position, member in result.members {
    if member.input is some(link)
        and not plan.stages[..position].any(above => above.name == member.stage.name) {
      link.history() == ((old saved).get(member.stage.name) else [])
    }
  }

  var members = List<Member>()
  for position, stage in plan.stages {
    invariant members.size == position
    invariant every name: Text {
      plan.stages[..position].any(above => above.name == name)
        or saved.get(name) == (old saved).get(name)
    }

    is_writer = position == plan.stages.size - 1
    unhandled = if stage.is_line_for_line { Unhandled.new(is_writer) } else { none }
    input = if position > 0 or not plan.has_source {
      Link.into(position, unhandled, saved.swap_remove(stage.name) else [])
    } else {
      none
    }

    members.push(Member { stage, input, is_output_open: not is_writer })
  }

  time_to_stop = plan.deadline - plan.save_time
  Supervisor { members, backlog_limit: plan.backlog_limit, time_to_stop }
}

fn Member.is_running(self) -> Bool { @end is none }

fn Member.is_running_source(self) -> Bool { @input is none and @is_running() }

// A stage that has overrun gets no more input. Nor is its pipe closed, since it would then take a
// part of its input for the whole.
fn Member.is_fed(self) -> Bool { @input is not none and @force is :unforced }

fn Member.is_input_open(self) -> Bool { @input is some(link) and not link.is_closed }

fn Member.exited_early(self) -> Bool { @input is some(link) and link.exited_early }

fn Member.keeps_too_much(self) -> Bool { @input?.keeps_too_much() else false }

pub fn Supervisor.is_done(self) -> Bool {
  claim result == every member in @members { member.end is not none }

  not @members.any(member => member.is_running())
}

fn Member.demand(self) -> Demand {
  allowance = @stage.allowance
  link = @input else return Demand { allowance, backlog_time: 0 }
  backlog_time = link.backlog_time()
  doubted_time = link.meter.doubt.doubted_time(backlog_time, allowance.finish, @is_output_open)
  Demand { allowance, backlog_time, doubted_time }
}

// Tells any source to stop. Only the first call counts, since the battery doesn't start over.
pub fn Supervisor.start_countdown(edit self, take cause: Cause, now: Millis) {
  claim before Processes.ask_to_stop(stage) { stage == 0 }
  claim if old @countdown is none {
    @countdown is some(clock)
      and clock.began == now
      and clock.stop_by == now + @time_to_stop
      and Processes.ask_to_stop(0).calls.size == if @members[0].is_running_source() { 1 } else { 0 }
  } else {
    identical(self, old self) and Processes.ask_to_stop never called
  }

  if @countdown is not none { return }
  @countdown = Countdown.start(cause, now, @time_to_stop)
  if @members[0].is_running_source() { Processes.ask_to_stop(0) }
}

// Does all that can be done without waiting.
pub fn Supervisor.step(edit self, now: Millis) {
  // A stage's input is closed only once the stage above it has ended.
  claim before Processes.close_input(stage) { (old self).has_seen_end_above(stage) }

  // A stage that has been asked to stop gets no more input, and no end of input.
  claim before Processes.write_input(stage, _) { (old self).may_feed(stage) }
  claim before Processes.close_input(stage) { (old self).may_feed(stage) }

  // No stage is killed without being asked to stop first, and each signal is remembered.
  claim before Processes.kill(stage) { (old self).has_asked(stage) }
  claim @remembers_signals(old self, now)

  // The deadline never moves.
  claim if old @countdown is some(before) {
    @countdown is some(clock) and clock.stop_by == before.stop_by
  }

  claim @is_on_time(now)
  claim Supervisor.enforce_cutoffs(_, now) called

  // What the report will say of each stage is what was seen.
  claim @remembers_stages(old self, now)

  // No byte that a stage has written is dropped or changed.
  claim @keeps_bytes(old self)

  @relay(now)

  @enforce_cutoffs(now)
}

fn Supervisor.relay(edit self, now: Millis) {
  claim before Processes.write_input(stage, _) { (old self).may_feed(stage) }
  claim before Processes.close_input(stage) {
    (old self).may_feed(stage) and (old self).has_seen_end_above(stage)
  }

  claim @members.size == (old @members).size
  claim every at, member in @members { member.force == (old @members)[at].force }
  claim old @countdown is none or identical(@countdown, old @countdown)
  claim every stage: Size {
    (old self).is_source(stage) or Processes.ask_to_stop(stage) never called
  }

  claim Processes.kill never called
  claim @remembers_stages(old self, now)
  claim @keeps_bytes(old self)

  for position in 0..@members.size {
    invariant every at, member in @members {
      before = (old @members)[at]
      member.force == before.force
        and (member.end == before.end
          or (before.is_running() and at < position and Processes.reap(at) returned :ended(_)))
    }

    invariant every stage: Size {
      (old self).is_source(stage) or Processes.ask_to_stop(stage) never called
    }

    invariant @remembers_stages(old self, now)
    invariant @keeps_bytes(old self)

    if @members[position].is_running() { @attend_to(position, now) }
  }
}

// Finds that a stage has ended, or else moves its input and its output along.
fn Supervisor.attend_to(edit self, position: Size, now: Millis) {
  proved require position < @members.size and @members[position].is_running()

  claim before Processes.write_input(stage, _) { stage == position and (old self).may_feed(stage) }
  claim before Processes.close_input(stage) {
    stage == position
      and (old self).may_feed(stage)
      and (stage == 0 or not (old @members)[stage - 1].is_running())
  }

  claim @members.size == (old @members).size
  claim every at, member in @members { member.force == (old @members)[at].force }
  claim every at, member in @members {
    member.end == (old @members)[at].end
      or (at == position and Processes.reap(at) returned :ended(_))
  }

  claim old @countdown is none or identical(@countdown, old @countdown)
  claim every stage: Size {
    (old self).is_source(stage) or Processes.ask_to_stop(stage) never called
  }

  claim Processes.kill never called
  claim @remembers_stages(old self, now)
  claim @keeps_bytes(old self)

  if Processes.reap(position) is :ended(ending) {
    @finish(position, End { at: now, ending })
    return
  }

  if @members[position].is_fed() { @feed(position, now) }
  @pass_output_on(position)
}

fn Supervisor.feed(edit self, position: Size, now: Millis) {
  proved require position < @members.size and @members[position].is_running()

  claim @changes_only(old self, @members.size)
  claim @remembers_stages(old self, now)
  claim @keeps_bytes(old self)

  can_receive_more = position > 0 and @members[position - 1].is_running()
  @link_into(position).deliver(now, can_receive_more)
  @link_into(position).count_unread()
}

fn Supervisor.pass_output_on(edit self, position: Size) {
  proved require position < @members.size and @members[position].is_running()

  claim @has_only_read(old self, position)
  claim @keeps_bytes(old self)

  if @wants_output(position) { _ = @collect_output(position) }
  if @members[position].keeps_too_much() { @make_ordinary(position) }
}

fn Supervisor.enforce_cutoffs(edit self, now: Millis) {
  claim before Processes.kill(stage) { (old self).has_asked(stage) }
  claim @remembers_signals(old self, now) and @remembers_stages(old self, now)
  claim @countdown?.stop_by == (old @countdown)?.stop_by
  claim @is_on_time(now)
  claim @keeps_bytes(old self)

  // The time is divided among the stages that are running, by their own allowances and backlogs.
  spec positions = (old self).running()
  claim before Countdown.divide_time(_, at, first, demands, hoarders, is_blocked) {
    at == now
      and positions.first() == first
      and is_blocked == (old self).fills_backlog_in_countdown(first)
      and demands.size == positions.size
      and every index, demand in demands { (old @members)[positions[index]].asks_for(demand) }
      and every stage: Size {
        hoarders.has(stage) == (stage > first and (old self).hoards_above_writer(stage))
      }
  }

  // Each is held to its own cutoff, and isn't touched before then.
  claim old @countdown is none or positions.is_empty() or Countdown.divide_time called
  claim old @countdown is not none or identical(self, old self)
  claim every Countdown.divide_time returned cutoffs {
    cutoffs.size == positions.size and every index, position in positions {
      @members[position].has_met(cutoffs[index], (old @members)[position], now)
    }
  }

  running = @running()
  first = running.first() else return
  hoarders = @hoarders_below(first)
  is_blocked = @is_blocked(first)
  edit clock = @countdown else return
  demands = running.map(position => @members[position].demand())
  cutoffs = clock.divide_time(now, first, demands, hoarders, is_blocked)
  for at, position in running {
    // The stages that are done have met their cutoffs, and the rest are as they were. Some of this
    // can be left out, but the proof then takes a long search.
    invariant @members.size == (old @members).size and @countdown is not none
    invariant @remembers_signals(old self, now)
    invariant @remembers_stages(old self, now)
    invariant @keeps_bytes(old self)
    invariant @countdown is some(current)
      and old @countdown is some(before)
      and current.stop_by == before.stop_by
    invariant every later in at..running.size {
      @members[running[later]].force == (old @members)[running[later]].force
    }

    invariant every done in 0..at {
      @members[running[done]].has_met(cutoffs[done], (old @members)[running[done]], now)
    }

    invariant every other, member in @members { member.stage == (old @members)[other].stage }
    invariant every done in 0..at {
      member = @members[running[done]]
      (now < cutoffs[done].kill_by or member.force is :killed(_) | :abandoned)
        and (if member.force is :killed(killed) { now < killed + 200 })
    }

    invariant every other, member in @members {
      if member.is_running() { (old @members)[other].is_running() }
    }

    invariant every later in at..running.size { @members[running[later]].is_running() }

    @enforce(position, cutoffs[at], now)
  }
}

// Returns the positions of the stages that are still running, from the source down.
fn Supervisor.running(self) -> List<Size> {
  claim every position: Size {
    result.has(position) == (position < @members.size and @members[position].is_running())
  }

  claim every at in 0..result.size, later in at + 1..result.size { result[at] < result[later] }

  var running = List<Size>()
  for position, member in @members {
    if member.is_running() { running.push(position) }
  }

  running
}

// Returns the hoarding stages between this one and the writer, or none once the writer has ended.
fn Supervisor.hoarders_below(self, position: Size) -> List<Size> {
  claim every stage: Size {
    result.has(stage) == (stage > position and @hoards_above_writer(stage))
  }

  writer = @members.size - 1
  if not @members[writer].is_running() { return [] }

  var hoarders = List<Size>()
  for between in position + 1..writer {
    if @is_hoarding(between) { hoarders.push(between) }
  }

  hoarders
}

// A stage is hoarding if it's running, has been sent input, and has written nothing.
fn Supervisor.is_hoarding(self, position: Size) -> Bool {
  next = @link_into(position + 1)
  @members[position].is_running()
    and @link_into(position).received > 0
    and next.received == next.saved_size
    and @link_into(position).unfinished_output().is_empty()
}

// This takes several steps at once if the supervisor was held up, as by being suspended.
fn Supervisor.enforce(edit self, position: Size, cutoff: Cutoff, now: Millis) {
  proved require position < @members.size and @members[position].is_running()
  proved require @countdown is not none

  claim @changes_only(old self, position)
  claim @keeps_bytes(old self)
  claim before Processes.kill(stage) { stage == position and (old self).has_asked(stage) }
  claim @remembers_signals(old self, now) and @remembers_stages(old self, now)
  claim @members[position].has_met(cutoff, (old @members)[position], now)

  grace = @members[position].stage.allowance.grace
  while @members[position].force.next(now, cutoff, grace) is some(force) {
    // It has done nothing yet, or all that's due, or has asked and may have to kill at once.
    invariant @members[position].force == (old @members)[position].force
      or @members[position].has_met(cutoff, (old @members)[position], now)
      or ((old @members)[position].force is :unforced
        and @members[position].force == :asked(now)
        and now >= min(cutoff.ask_at, cutoff.kill_by))
    invariant @members[position].is_running() or @members[position].force is :abandoned

    match force {
      :asked(_) => {
        if edit @members[position].input is some(link) { link.look_for_early_exit() }
        Processes.ask_to_stop(position)
      }
      :killed(_) => Processes.kill(position)
      :abandoned => @finish(position, End { at: now, ending: none })
      :unforced => panic("force is never taken back")
    }

    @members[position].force = force
  }
}

// Waits until there may be more to do, or for one tick.
pub fn Supervisor.wait(self) {
  claim Processes.wait.calls.size <= 1
  claim before Processes.wait(_, _, time) { time <= 10ms }

  var outputs = List<Size>(), inputs = List<Size>()
  for position, member in @members {
    if not member.is_running() { continue }
    if @wants_output(position) { outputs.push(position) }
    if member.is_fed() and not @link_into(position).queued().is_empty() { inputs.push(position) }
  }

  _ = Processes.wait(outputs, inputs, Duration.from_ms(tick))
}

// This closes each input that's still open, so it has to wait until every stage has ended.
pub fn Supervisor.into_outcomes(take self) -> List<Outcome> {
  proved require @is_done()

  claim result.size == (old @members).size
  claim every position, outcome in result { (old @members)[position].is_told_by(outcome) }

  var outcomes = List<Outcome>()
  for member in take @members { outcomes.push(member.into_outcome()) }

  outcomes
}

fn Member.into_outcome(take self) -> Outcome {
  claim (old self).is_told_by(result)

  outcome = @outcome_so_far(@end else panic("every stage has ended"))
  link = take @input else return outcome
  (undelivered, read_ahead) = link.take_undelivered()
  Outcome { ..outcome, undelivered, read_ahead }
}

// This lacks the undelivered input. It's enough for the verdict, since a stage can only leave some
// unread if its input is still open.
fn Member.outcome_so_far(self, end: End) -> Outcome {
  Outcome {
    name: @stage.name,
    ended_at: end.at,
    ending: end.ending,
    force: @force,
    received: @input?.received else 0,
    undelivered: [],
    was_input_open: @is_input_open(),
    exited_early: @exited_early(),
    was_output_open: @is_output_open,
  }
}

fn Supervisor.link_into(self, position: Size) -> edit Link {
  @members[position].input else panic("only the source has no input")
}

// A stage is blocked while the next one's backlog is full, as it would be by an ordinary pipe.
// The countdown doubles the limit, so that a stage that was blocked can flush and exit.
fn Supervisor.is_blocked(self, position: Size) -> Bool {
  limit = if @countdown is none { @backlog_limit } else { 2 * @backlog_limit }
  position < @members.size - 1 and @link_into(position + 1).queued().size >= limit
}

fn Supervisor.wants_output(self, position: Size) -> Bool {
  member = @members[position]

  // A stage that has already been asked to stop has to be able to flush.
  is_parked = member.force is :unforced and @countdown is some(clock) and clock.is_parked(position)
  member.is_output_open and not @is_blocked(position) and not is_parked
}

// Moves some of a stage's output to the next stage's backlog, and returns how many bytes.
fn Supervisor.collect_output(edit self, position: Size) -> Size {
  proved require position < @members.size and @members[position].is_running()

  // What's read goes to the end of the next stage's backlog, or waits until its line is whole.
  claim Processes.read_output.calls.size == 1
  claim before Processes.read_output(stage, into) { stage == position and into.is_empty() }
  claim every Processes.read_output(_, bytes) returned is_open {
    @output_of(position) == (old self).output_of(position) + bytes
      and @members[position].is_output_open == is_open
      and result == bytes.size
  }

  // The lines that count as handled are just those whose output was passed on.
  claim if (old self).unhandled_of(position) is some(before) {
    passed_on = @link_into(position + 1).history()[(old self).link_into(position + 1).received..]
    @unhandled_of(position) is some(after) and after.answers() == before.answers() + passed_on
  } else {
    @unhandled_of(position) is none
  }

  claim @has_only_read(old self, position)
  claim @keeps_bytes(old self)

  var bytes = List<u8>()
  @members[position].is_output_open = Processes.read_output(position, edit bytes)
  count = bytes.size
  if edit @members[position].input is some(link) { bytes = link.release_output(bytes) }
  @link_into(position + 1).receive(bytes)
  count
}

// Stops keeping a stage's lines, and passes on its unfinished one.
fn Supervisor.make_ordinary(edit self, position: Size) {
  proved require position < @members.size and @members[position].is_running()

  claim @unhandled_of(position) is none
  claim position == @members.size - 1 or @output_of(position) == (old self).output_of(position)
  claim @has_only_read(old self, position) and @keeps_bytes(old self)

  edit link = @members[position].input else return
  unfinished = link.make_ordinary()
  if not unfinished.is_empty() { @link_into(position + 1).receive(unfinished) }
}

// Takes what an ended stage left in its output pipe. A process outside the chain may have been
// handed that pipe, so this neither waits for it to close nor reads from it forever.
fn Supervisor.collect_last_output(edit self, position: Size) {
  proved require position < @members.size and @members[position].is_running()

  claim @has_only_read(old self, position)
  claim @keeps_bytes(old self)
  claim not @members[position].is_output_open
    or Supervisor.collect_output returned 0
    or @written_by(position) >= (old self).written_by(position) + (16 << 20)

  var total = 0
  while @members[position].is_output_open and total < max_last_output {
    invariant @has_only_read(old self, position)
    invariant @keeps_bytes(old self)
    invariant @written_by(position) == (old self).written_by(position) + total

    count = @collect_output(position)
    if count == 0 { return }
    total += count
  }
}

fn Supervisor.finish(edit self, position: Size, end: End) {
  proved require position < @members.size and @members[position].is_running()

  // Its last output is collected first, and a stage above it is never left running without a
  // deadline.
  claim Supervisor.collect_last_output(_, position) called
  claim @countdown is not none or every at in 0..position { not @members[at].is_running() }

  // The only stage that it can signal is the source.
  claim every stage: Size {
    (old self).is_source(stage) or Processes.ask_to_stop(stage) never called
  }

  // Its lines are let go just if it's clean, or if they're too much to keep.
  claim if verdict.concerns(@members[position].outcome_so_far(end)).is_empty() {
    @unhandled_of(position) is none
  } else {
    Supervisor.make_ordinary never called or Member.keeps_too_much returned true
  }

  @collect_last_output(position)

  // A clean stage has handled everything. Any other's unfinished line is made again by a resume.
  is_clean = verdict.concerns(@members[position].outcome_so_far(end)).is_empty()
  if is_clean or @members[position].keeps_too_much() { @make_ordinary(position) }

  @members[position].end = end

  // The stages above this one now have nowhere to send their output.
  if @members[..position].any(member => member.is_running()) {
    @start_countdown(:stage_ended(@members[position].stage.name), end.at)
  }
}
