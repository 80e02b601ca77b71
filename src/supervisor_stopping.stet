// Tells the countdown what each stage needs, and stops those whose time is up.
part of supervisor

fn Supervisor.enforce_cutoffs(edit self, now: Millis) {
  claim before Processes.kill(stage) { (old self).has_asked(stage) }
  claim @remembers_signals(old self, now) and @remembers_stages(old self, now)
  claim @countdown?.stop_by == (old @countdown)?.stop_by
  claim @is_on_time(now)
  claim @keeps_bytes(old self)

  // The time is divided among the stages that are running, by their own allowances and backlogs.
  spec positions = (old self).running()
  claim before Countdown.divide_time(_, at, first, demands, hoarders, is_blocked) {
    at == now
      and positions.first() == first
      and is_blocked == (old self).fills_backlog_in_countdown(first)
      and demands.size == positions.size
      and every index, demand in demands { (old @members)[positions[index]].asks_for(demand) }
      and every stage: Size {
        hoarders.has(stage) == (stage > first and (old self).hoards_above_writer(stage))
      }
  }

  // Each is held to its own cutoff, and isn't touched before then.
  claim old @countdown is none or positions.is_empty() or Countdown.divide_time called
  claim old @countdown is not none or identical(self, old self)
  claim every Countdown.divide_time returned cutoffs {
    cutoffs.size == positions.size and every index, position in positions {
      @members[position].has_met(cutoffs[index], (old @members)[position], now)
    }
  }

  running = @running()
  first = running.first() else return
  hoarders = @hoarders_below(first)
  is_blocked = @is_blocked(first)
  edit clock = @countdown else return
  demands = running.map(position => @members[position].demand())
  cutoffs = clock.divide_time(now, first, demands, hoarders, is_blocked)
  for at, position in running {
    // The stages that are done have met their cutoffs, and the rest are as they were. Some of this
    // can be left out, but the proof then takes a long search.
    invariant @members.size == (old @members).size and @countdown is not none
    invariant @remembers_signals(old self, now)
    invariant @remembers_stages(old self, now)
    invariant @keeps_bytes(old self)
    invariant @countdown is some(current)
      and old @countdown is some(before)
      and current.stop_by == before.stop_by
    invariant every later in at..running.size {
      @members[running[later]].force == (old @members)[running[later]].force
    }

    invariant every done in 0..at {
      @members[running[done]].has_met(cutoffs[done], (old @members)[running[done]], now)
    }

    invariant every other, member in @members { member.stage == (old @members)[other].stage }
    invariant every done in 0..at {
      member = @members[running[done]]
      (now < cutoffs[done].kill_by or member.force is :killed(_) | :abandoned)
        and (if member.force is :killed(killed) { now < killed + 200 })
    }

    invariant every other, member in @members {
      if member.is_running() { (old @members)[other].is_running() }
    }

    invariant every later in at..running.size { @members[running[later]].is_running() }

    @enforce(position, cutoffs[at], now)
  }
}

// Returns the positions of the stages that are still running, from the source down.
fn Supervisor.running(self) -> List<Size> {
  claim every position: Size {
    result.has(position) == (position < @members.size and @members[position].is_running())
  }

  claim every at in 0..result.size, later in at + 1..result.size { result[at] < result[later] }

  var running = List<Size>()
  for position, member in @members {
    if member.is_running() { running.push(position) }
  }

  running
}

fn Member.demand(self) -> Demand {
  allowance = @stage.allowance
  link = @input else return Demand { allowance, backlog_time: 0 }
  backlog_time = link.backlog_time()
  doubted_time = link.meter.doubt.doubted_time(backlog_time, allowance.finish, @is_output_open)
  Demand { allowance, backlog_time, doubted_time }
}

// Returns the hoarding stages between this one and the writer, or none once the writer has ended.
fn Supervisor.hoarders_below(self, position: Size) -> List<Size> {
  claim every stage: Size {
    result.has(stage) == (stage > position and @hoards_above_writer(stage))
  }

  writer = @members.size - 1
  if not @members[writer].is_running() { return [] }

  var hoarders = List<Size>()
  for between in position + 1..writer {
    if @is_hoarding(between) { hoarders.push(between) }
  }

  hoarders
}

// A stage is hoarding if it's running, has been sent input, and has written nothing.
fn Supervisor.is_hoarding(self, position: Size) -> Bool {
  next = @link_into(position + 1)
  @members[position].is_running()
    and @link_into(position).received > 0
    and next.received == next.saved_size
    and @link_into(position).unfinished_output().is_empty()
}

// This takes several steps at once if the supervisor was held up, as by being suspended.
fn Supervisor.enforce(edit self, position: Size, cutoff: Cutoff, now: Millis) {
  proved require position < @members.size and @members[position].is_running()
  proved require @countdown is not none

  claim @changes_only(old self, position)
  claim @keeps_bytes(old self)
  claim before Processes.kill(stage) { stage == position and (old self).has_asked(stage) }
  claim @remembers_signals(old self, now) and @remembers_stages(old self, now)
  claim @members[position].has_met(cutoff, (old @members)[position], now)

  grace = @members[position].stage.allowance.grace
  while @members[position].force.next(now, cutoff, grace) is some(force) {
    // It has done nothing yet, or all that's due, or has asked and may have to kill at once.
    invariant @members[position].force == (old @members)[position].force
      or @members[position].has_met(cutoff, (old @members)[position], now)
      or ((old @members)[position].force is :unforced
        and @members[position].force == :asked(now)
        and now >= min(cutoff.ask_at, cutoff.kill_by))
    invariant @members[position].is_running() or @members[position].force is :abandoned

    match force {
      :asked(_) => {
        if edit @members[position].input is some(link) { link.look_for_early_exit() }
        Processes.ask_to_stop(position)
      }
      :killed(_) => Processes.kill(position)
      :abandoned => @finish(position, End { at: now, ending: none })
      :unforced => panic("force is never taken back")
    }

    @members[position].force = force
  }
}
