// The terms that the supervisor's claims use. None of this is built into the program.
part of supervisor

// The stage is running, and has been sent no signal.
spec fn Supervisor.may_feed(self, stage: Size) -> Bool {
  stage < @members.size
    and @members[stage].is_running()
    and @members[stage].force is :unforced
    and Processes.ask_to_stop(stage) never called
    and Processes.kill(stage) never called
}

spec fn Supervisor.is_source(self, stage: Size) -> Bool {
  stage == 0 and @members.size > 0 and @members[0].input is none
}

// The stage may be fed, and any stage above it has ended, in an earlier step or in this one.
spec fn Supervisor.may_close(self, stage: Size) -> Bool {
  @may_feed(stage)
    and (stage == 0
      or not @members[stage - 1].is_running()
      or Processes.reap(stage - 1) returned :ended(_))
}

spec fn Supervisor.has_asked_only_source(self) -> Bool {
  every stage: Size {
    @is_source(stage) or Processes.ask_to_stop(stage) never called
  }
}

// Since `before`, no byte has been lost and nothing has been made up. A countdown may have started
// and told the source to stop, but no stage has been forced.
spec fn Supervisor.has_only_relayed(self, before: Supervisor, now: Millis) -> Bool {
  @members.size == before.members.size
    and every at, member in @members { member.force == before.members[at].force }
    and (before.countdown is none or identical(@countdown, before.countdown))
    and before.has_asked_only_source()
    and Processes.kill never called
    and @remembers_stages(before, now)
    and @keeps_bytes(before)
}

// The stage has been sent SIGTERM, in an earlier step or in this one.
spec fn Supervisor.has_asked(self, stage: Size) -> Bool {
  stage < @members.size
    and (@members[stage].force is not :unforced or Processes.ask_to_stop(stage) called)
}

// Each stage's `force` has moved on from what it was `before` just as far as the signals that were
// sent. The source's first SIGTERM doesn't count, since it's how its turn begins.
spec fn Supervisor.remembers_signals(self, before: Supervisor, now: Millis) -> Bool {
  @members.size == before.members.size and every position, member in @members {
    earlier = before.members[position].force
    was_asked = Processes.ask_to_stop(position) called
    was_killed = Processes.kill(position) called
    match member.force {
      :unforced =>
        earlier is :unforced and (before.is_source(position) or not was_asked) and not was_killed
      :asked(at) => not was_killed
        and (member.force == earlier or (earlier is :unforced and at == now and was_asked))
      :killed(at) =>
        member.force == earlier or (earlier is :unforced | :asked(_) and at == now and was_killed)
      :abandoned => earlier is :killed(_) | :abandoned
    }
  }
}

// Whatever has changed since `before` in a stage's end and its pipes was really seen or done.
spec fn Supervisor.remembers_stages(self, before: Supervisor, now: Millis) -> Bool {
  @members.size == before.members.size and every position, member in @members {
    earlier = before.members[position]
    is_end_true = if earlier.is_running() and member.end is some(end) {
      end.at == now
        and if end.ending is some(ending) {
          Processes.reap(position) returned :ended(ending)
        } else {
          member.force is :abandoned
        }
    } else {
      member.end == earlier.end
    }

    member.stage == earlier.stage
      and is_end_true
      and (member.is_output_open
        or not earlier.is_output_open
        or Processes.read_output(position) returned false)
      and (member.is_input_open()
        or not earlier.is_input_open()
        or Processes.close_input(position) called)
      and member.exited_early()
        == (earlier.exited_early() or Processes.has_exited(position) returned true)
  }
}

// With 250 ms to go, every stage has ended or been killed. None is waited for over 200 ms more.
spec fn Supervisor.is_on_time(self, now: Millis) -> Bool {
  if @countdown is some(clock) {
    every member in @members {
      if member.is_running() {
        if member.force is :killed(at) { now < at + 200 } else { now + 250 < clock.stop_by }
      }
    }
  } else {
    true
  }
}

// The stage is running, has been sent input and has written nothing, and the writer is running.
spec fn Supervisor.hoards_above_writer(self, position: Size) -> Bool {
  position < @members.size - 1
    and @members[@members.size - 1].is_running()
    and @members[position].is_running()
    and @members[position].input is some(input)
    and not input.history().is_empty()
    and @members[position + 1].input is some(output)
    and @output_of(position).size == output.saved_size
}

// The next stage's backlog is at the limit that it has during the countdown.
spec fn Supervisor.fills_backlog_in_countdown(self, position: Size) -> Bool {
  @members.get(position + 1) is some(next)
    and next.input is some(link)
    and link.queued().size >= 2 * @backlog_limit
}

// The demand has the stage's own allowance, its own backlog time and the doubt about that.
spec fn Member.asks_for(self, demand: Demand) -> Bool {
  demand.allowance == @stage.allowance
    and if @input is some(link) {
      doubt = link.meter.doubt
      demand.backlog_time == link.backlog_time()
        and demand.doubted_time
          == doubt.doubted_time(demand.backlog_time, @stage.allowance.finish, @is_output_open)
        and (not doubt.covers_speed() or demand.doubted_time == demand.backlog_time)
    } else {
      demand.backlog_time == 0 and demand.doubted_time == 0
    }
}

// All that the cutoff calls for by now has been done, and nothing sooner than it should be.
spec fn Member.has_met(self, cutoff: Cutoff, before: Member, now: Millis) -> Bool {
  grace = before.stage.allowance.grace
  is_overrun = now >= min(cutoff.ask_at, cutoff.kill_by)
  match before.force {
    :unforced if not is_overrun => @force is :unforced
    :unforced => @force
      == if grace == 0 or now >= cutoff.kill_by { :killed(now) } else { :asked(now) }
    :asked(at) => @force
      == if now >= min(at + grace, cutoff.kill_by) { :killed(now) } else { :asked(at) }
    :killed(at) => @force == if now >= at + 200 { :abandoned } else { :killed(at) }
    :abandoned => @force is :abandoned
  }
}

// The countdown is as it was, and no other stage has been forced or has ended.
spec fn Supervisor.changes_only(self, before: Supervisor, position: Size) -> Bool {
  @members.size == before.members.size
    and identical(@countdown, before.countdown)
    and every at, member in @members { member.stage == before.members[at].stage }
    and every at, member in @members {
      at == position
        or (member.force == before.members[at].force and member.end == before.members[at].end)
    }
}

// The outcome says what the supervisor knows of the stage, and has all of its unread input.
spec fn Member.is_told_by(self, outcome: Outcome) -> Bool {
  outcome.name == @stage.name
    and @end is some(end)
    and outcome.ended_at == end.at
    and outcome.ending == end.ending
    and outcome.force == @force
    and outcome.exited_early == @exited_early()
    and outcome.was_output_open == @is_output_open
    and if @input is some(link) {
      outcome.received == link.history().size
        and outcome.was_input_open == not link.is_closed
        and (link.unhandled is not none or outcome.read_ahead is none)
        and (outcome.read_ahead else 0) <= outcome.undelivered.size
        and any Link.take_undelivered returned taken {
          taken.0 == outcome.undelivered and taken.1 == outcome.read_ahead
        }
        and any Processes.take_back_input(stage) returned unread {
          stage == link.stage
            and outcome.undelivered[outcome.read_ahead else 0..] == unread + link.queued()
        }
    } else {
      outcome.received == 0 and not outcome.was_input_open and outcome.undelivered.is_empty()
    }
}

spec fn Supervisor.unhandled_of(self, position: Size) -> Unhandled? {
  if @members.get(position) is some(member) and member.input is some(link) {
    link.unhandled
  } else {
    none
  }
}

// The next stage's saved input, and then all that this one has written, passed on or not.
spec fn Supervisor.output_of(self, position: Size) -> [u8] {
  if @members.get(position + 1) is some(next) and next.input is some(link) {
    link.history()
      + if @unhandled_of(position) is some(unhandled) { unhandled.unfinished } else { [] }
  } else {
    []
  }
}

spec fn Supervisor.written_by(self, position: Size) -> Int { @output_of(position).size }

// No stage has ended or been forced, and no pipe has closed unless this stage's output was seen to.
spec fn Supervisor.has_only_read(self, before: Supervisor, position: Size) -> Bool {
  @changes_only(before, @members.size) and every at, member in @members {
    member.is_input_open() == before.members[at].is_input_open()
      and member.exited_early() == before.members[at].exited_early()
      and (member.is_output_open
        or not before.members[at].is_output_open
        or (at == position and Processes.read_output(position) returned false))
  }
}

// Each link has all that it had been sent `before`, in the same order.
spec fn Supervisor.keeps_bytes(self, before: Supervisor) -> Bool {
  @members.size == before.members.size and every position, member in @members {
    if before.members[position].input is some(earlier) {
      member.input is some(link) and earlier.history().is_prefix_of(link.history())
    } else {
      member.input is none
    }
  }
}
