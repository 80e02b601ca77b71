// Relays every pipe of a running chain, and stops its stages when the countdown says so.
part supervisor_outcomes, supervisor_relay, supervisor_stopping, supervisor_terms

import ./budget { Cutoff, Demand, Millis }
import ./chain { Chain, Stage }
import ./countdown { Cause, Countdown, Force }
import ./link { Link }
import ./outcome { Ending, Outcome }
import ./processes { Processes }
import ./saved_input { SavedInput }
import ./unhandled { Unhandled }
import ./verdict

// The longest that the supervisor goes without looking at the stages and the clock.
pub const tick = 10

type Member {
  stage: Stage,
  input: Link?,  // none for the source
  is_output_open: Bool,
  force: Force = :unforced,
  end: End? = none,
}

// `ending` is none for a stage that was still there after it was killed.
data End { at: Millis, ending: Ending? }

pub type Supervisor {
  members: List<Member>,
  backlog_limit: Size,
  time_to_stop: Millis,
  pub readonly countdown: Countdown? = none,
}
  // A stage that has been given up on isn't waited for.
  claim every member in @members { not (member.is_running() and member.force is :abandoned) }

  // Each stage but the source has a link of its own, which is closed only if the one above has
  // ended.
  claim every position, member in @members {
    if member.input is some(link) {
      link.stage == position
        and not (link.is_closed and position > 0 and @members[position - 1].is_running())
    } else {
      position == 0
    }
  }

pub fn Supervisor.new(plan: Chain, take saved: SavedInput = Map()) -> Supervisor {
  claim result.time_to_stop == plan.deadline - plan.save_time and result.countdown is none
  claim result.members.size == plan.stages.size
  claim every position, member in result.members {
    member.stage == plan.stages[position]
      and member.is_running()
      and member.force is :unforced
      and member.is_output_open == (position < plan.stages.size - 1)
      and if member.input is some(link) {
        not link.is_closed
          and link.saved_size == link.received
          and link.unhandled?.is_writer
            == if member.stage.is_line_for_line {
              some(position == plan.stages.size - 1)
            } else {
              none
            }
      }
  }

  claim every position, member in result.members {
    (member.input is none) == (position == 0 and plan.has_source)
  }

  // Each stage starts with its own saved input, exactly, and with no other.
  claim every position, member in result.members {
    if member.input is some(link)
        and not plan.stages[..position].any(above => above.name == member.stage.name) {
      link.history() == ((old saved).get(member.stage.name) else [])
    }
  }

  var members = List<Member>()
  for position, stage in plan.stages {
    invariant members.size == position
    invariant every name: Text {
      plan.stages[..position].any(above => above.name == name)
        or saved.get(name) == (old saved).get(name)
    }

    is_writer = position == plan.stages.size - 1
    unhandled = if stage.is_line_for_line { Unhandled.new(is_writer) } else { none }
    input = if plan.has_input(position) {
      Link.into(position, unhandled, saved.swap_remove(stage.name) else [])
    } else {
      none
    }

    members.push(Member { stage, input, is_output_open: not is_writer })
  }

  time_to_stop = plan.deadline - plan.save_time
  Supervisor { members, backlog_limit: plan.backlog_limit, time_to_stop }
}

fn Member.is_running(self) -> Bool { @end is none }

fn Member.is_running_source(self) -> Bool { @input is none and @is_running() }

fn Member.is_input_open(self) -> Bool { @input is some(link) and not link.is_closed }

fn Member.exited_early(self) -> Bool { @input is some(link) and link.exited_early }

pub fn Supervisor.is_done(self) -> Bool {
  claim result == every member in @members { member.end is not none }

  not @members.any(member => member.is_running())
}

// Tells any source to stop. Only the first call counts, since the battery doesn't start over.
pub fn Supervisor.start_countdown(edit self, take cause: Cause, now: Millis) {
  claim before Processes.ask_to_stop(stage) { stage == 0 }
  claim if old @countdown is none {
    @countdown is some(clock)
      and clock.began == now
      and clock.stop_by == now + @time_to_stop
      and Processes.ask_to_stop(0).calls.size == if @members[0].is_running_source() { 1 } else { 0 }
  } else {
    identical(self, old self) and Processes.ask_to_stop never called
  }

  if @countdown is not none { return }
  @countdown = Countdown.start(cause, now, @time_to_stop)
  if @members[0].is_running_source() { Processes.ask_to_stop(0) }
}

// Does all that can be done without waiting.
pub fn Supervisor.step(edit self, now: Millis) {
  // A stage that has been asked to stop gets no more input, and no end of input. Nor is a stage's
  // input closed until the stage above it has ended.
  claim before Processes.write_input(stage, _) { (old self).may_feed(stage) }
  claim before Processes.close_input(stage) { (old self).may_close(stage) }

  // No stage is killed without being asked to stop first, and each signal is remembered.
  claim before Processes.kill(stage) { (old self).has_asked(stage) }
  claim @remembers_signals(old self, now)

  // The deadline never moves.
  claim if old @countdown is some(before) {
    @countdown is some(clock) and clock.stop_by == before.stop_by
  }

  claim @is_on_time(now)
  claim Supervisor.enforce_cutoffs(_, now) called

  // What the report will say of each stage is what was seen.
  claim @remembers_stages(old self, now)

  // No byte that a stage has written is dropped or changed.
  claim @keeps_bytes(old self)

  @relay(now)
  @enforce_cutoffs(now)
}

// Waits until there may be more to do, or for one tick.
pub fn Supervisor.wait(self) {
  claim Processes.wait.calls.size <= 1
  claim before Processes.wait(_, _, time) { time <= 10ms }

  var outputs = List<Size>(), inputs = List<Size>()
  for position, member in @members {
    if not member.is_running() { continue }
    if @wants_output(position) { outputs.push(position) }
    if member.is_fed() and not @link_into(position).queued().is_empty() { inputs.push(position) }
  }

  _ = Processes.wait(outputs, inputs, Duration.from_ms(tick))
}

fn Supervisor.link_into(self, position: Size) -> edit Link {
  @members[position].input else panic("only the source has no input")
}
