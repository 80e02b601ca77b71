// The budgeting rule: how the time that's left is divided among the stages that are still running.

// A length of time, or a time since drain was started.
pub type Millis = Int where 0 <= it

// The time that's allowed for a killed stage and its descendants to disappear.
pub const kill_time = 250

// What a stage needs, however little input is waiting for it.
pub data Allowance {
  finish: Millis,  // to wrap up once its input has ended
  grace: Millis,   // between being asked to stop and being killed
}

pub fn Allowance.minimum(self) -> Millis { @finish + @grace + kill_time }

// What a running stage asks for. `backlog_time` is how long its waiting input should take it.
pub data Demand {
  allowance: Allowance,
  backlog_time: Millis,
  doubted_time: Millis = 0,  // how much of that it may not need, as when it has only paused
}

// Returns the demands without the backlog time that's in doubt.
pub fn sure_demands(demands: [Demand]) -> List<Demand> {
  claim result.size == demands.size
  claim every at, demand in demands {
    result[at]
      == Demand { ..demand, backlog_time: max(demand.backlog_time - demand.doubted_time, 0) }
  }

  demands.map(demand => {
    Demand { ..demand, backlog_time: max(demand.backlog_time - demand.doubted_time, 0) }
  })
}

// When a stage that's still running is asked to stop, and the latest that it's killed.
pub data Cutoff { ask_at: Int, kill_by: Int }

// Returns how much of the `spare` time, which is what's left beyond every stage's minimum, goes to
// the stage whose turn it is. `own` is its backlog time, and `between` is the total for the stages
// between it and the writer. `stage_count` includes it and the writer.
//
// The writer's backlog is served first and in full. The others share the rest by their backlogs,
// and if that's more than they need, all the stages share the surplus equally.
fn extra_time(
  spare: Millis,
  own: Millis,
  between: Millis,
  writer: Millis,
  stage_count: Int,
) -> Millis {
  require stage_count >= 2

  claim result <= max(spare - writer, 0)
  claim if own + between + writer <= spare { own <= result <= spare - between - writer }
  claim if own + between + writer >= spare { result >= spare - between - writer }

  rest = max(spare - writer, 0)
  wanted = own + between
  if wanted <= rest { return own + (rest - wanted) / stage_count }
  Int(i128(rest) * own / wanted)
}

// A stage that starts its turn with more time never gets less of it.
pub proof fn saved_time_passes_down(
  spare: Millis,
  more: Millis,
  own: Millis,
  between: Millis,
  writer: Millis,
  stage_count: Int,
) {
  require stage_count >= 2 and spare <= more

  claim extra_time(spare, own, between, writer, stage_count)
    <= extra_time(more, own, between, writer, stage_count)
}

// The least time that these stages need, one after another.
pub spec fn minimums(demands: [Demand]) -> Int {
  demands.sum(demand => demand.allowance.finish + demand.allowance.grace + kill_time)
}

// Returns the cutoff of a stage that takes all the time that it can. It leaves just their minimums
// to the `later` stages, which have to be gone by `stop_by`.
pub fn last_cutoff(own: Allowance, later: [Demand], stop_by: Millis) -> Cutoff {
  claim result.kill_by + kill_time + minimums(later) == stop_by
  claim result.ask_at + own.grace == result.kill_by

  kill_by = stop_by - later.sum(demand => demand.allowance.minimum()) - kill_time
  Cutoff { ask_at: kill_by - own.grace, kill_by }
}

// Returns the cutoff of the stage whose turn it has been since `turn_began`. The last of the
// `later` stages is the final writer.
pub fn turn_cutoff(own: Demand, later: [Demand], turn_began: Millis, stop_by: Millis) -> Cutoff {
  // However slow this stage is, the later ones keep their minimums, and it gets its grace period.
  claim result.kill_by + kill_time + minimums(later) == stop_by
  claim result.ask_at + own.allowance.grace <= result.kill_by

  // It gets more than its own minimum only if that leaves the writer time for its whole backlog.
  claim if later.last() is some(writer) and result.ask_at > turn_began + own.allowance.finish {
    result.ask_at + own.allowance.grace + kill_time + minimums(later) + writer.backlog_time
      <= stop_by
  }

  // If there's time for everything, it isn't cut short.
  claim if turn_began
        + minimums([own])
        + minimums(later)
        + own.backlog_time
        + later.sum(demand => demand.backlog_time)
      <= stop_by {
    result.ask_at >= turn_began + own.backlog_time + own.allowance.finish
  }

  // What the writer doesn't need goes to the others. If that's short, they share it in proportion
  // to their backlogs, to the millisecond. Otherwise all the stages share the surplus equally.
  claim if later.last() is some(writer) {
    extra = result.ask_at - turn_began - own.allowance.finish
    rest = stop_by - turn_began - minimums([own]) - minimums(later) - writer.backlog_time
    wanted = own.backlog_time + later[..later.size - 1].sum(demand => demand.backlog_time)
    if wanted <= rest {
      extra == own.backlog_time + (rest - wanted) / (later.size + 1)
    } else if rest >= 0 {
      extra * wanted <= rest * own.backlog_time < (extra + 1) * wanted
    } else {
      extra <= 0
    }
  }

  // If there's no surplus, it leaves the later stages no more than they need.
  spec later_need = minimums(later) + later.sum(demand => demand.backlog_time)
  claim if turn_began + minimums([own]) + own.backlog_time + later_need >= stop_by {
    result.ask_at + own.allowance.grace + kill_time + later_need >= stop_by
  }

  // Unless its turn began too late for the minimums, it gets the whole of its own finish time.
  claim if turn_began + minimums([own]) + minimums(later) <= stop_by {
    result.ask_at >= turn_began + own.allowance.finish
  }

  // The last stage gets all the time that's left.
  claim if later.is_empty() { result.ask_at + own.allowance.grace + kill_time == stop_by }

  latest = last_cutoff(own.allowance, later, stop_by)
  writer = later.last() else return latest
  earliest = turn_began + own.allowance.finish
  if earliest >= latest.ask_at { return latest }

  between = later[..later.size - 1].sum(demand => demand.backlog_time)
  spare = latest.ask_at - earliest
  extra = extra_time(spare, own.backlog_time, between, writer.backlog_time, later.size + 1)
  Cutoff { ..latest, ask_at: earliest + extra }
}

// Returns when a stage is asked to stop if its share of the time ends at `ask_at`, and drain has
// made it wait for `delay` in its turn.
pub fn extended_ask_at(
  ask_at: Int,
  delay: Millis,
  own: Allowance,
  later: [Demand],
  stop_by: Millis,
) -> Int {
  // What the later stages could still spare, even if this one had to be killed.
  spec unneeded = stop_by
    - (result + own.grace + kill_time)
    - minimums(later)
    - later.sum(demand => demand.backlog_time)

  claim ask_at <= result <= ask_at + delay

  // It's given no time that they need, and is refused none that they don't.
  claim result == ask_at or unneeded >= 0
  claim result == ask_at + delay or unneeded <= 0

  latest = last_cutoff(own, later, stop_by).ask_at - later.sum(demand => demand.backlog_time)
  max(ask_at, min(ask_at + delay, latest))
}

// A stage's share is never extended unless there's time for every minimum and every backlog.
pub proof fn only_a_surplus_is_added(
  own: Demand,
  later: [Demand],
  turn_began: Millis,
  delay: Millis,
  stop_by: Millis,
) {
  spec ask_at = turn_cutoff(own, later, turn_began, stop_by).ask_at
  spec backlog_times = own.backlog_time + later.sum(demand => demand.backlog_time)

  claim if turn_began + minimums([own]) + minimums(later) + backlog_times >= stop_by {
    extended_ask_at(ask_at, delay, own.allowance, later, stop_by) == ask_at
  }
}

// Returns the latest that a stage whose turn is capped is asked to stop. The `later` stages are
// those that were running as its turn began.
pub fn capped_ask_at(own: Allowance, later: [Demand], turn_began: Millis, stop_by: Millis) -> Int {
  spec spare = stop_by - turn_began - (own.finish + own.grace + kill_time) - minimums(later)

  claim if spare >= 0 { result == turn_began + own.finish + spare / 2 }

  // Even if it has to be killed, the later stages keep their minimums and half of the spare time.
  claim 2 * (stop_by - (result + own.grace + kill_time) - minimums(later)) >= max(spare, 0)

  earliest = turn_began + own.finish
  latest = last_cutoff(own, later, stop_by).ask_at
  if earliest >= latest { latest } else { earliest + (latest - earliest) / 2 }
}
