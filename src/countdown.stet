// Decides whose turn it is to finish, and when a stage that overruns is asked to stop or killed.
//
// A stage's output can wait for three reasons, and each has one name.
// - It's *blocked* while the next stage's backlog is at its limit.
// - It's *parked* while its turn would be over, but for a later backlog time that's in doubt.
// - It's *hoarding* while it has been sent input and has written nothing, as a `sort` does.
//
// The first two are drain's doing, so they lengthen its turn. The third is its own, and caps the
// turns above it.
import unix
import ./budget { Cutoff, Demand, Millis }

// How long a killed stage is waited for. That's a little under the time that's budgeted for it,
// since each step may be taken a tick late.
const patience = budget.kill_time - 50

pub type Cause = signal(unix.SignalKind) | stage_ended(name: Text)

// The turn belongs to the first stage that's still running. `backlog_time` runs from `began`, so it
// includes the work that the stage has done since.
//
// What a hoarding stage will write isn't in any backlog yet, so nobody knows how long the writer
// needs for it. A turn is therefore capped for as long as it has any `hoarders`.
data Turn {
  stage: Size,
  began: Millis,
  backlog_time: Millis = 0,
  hoarders: List<Size>,  // the stages above the writer that have been hoarding ever since `began`
  capped_ask_at: Int,
  delay: Millis = 0,           // how long the stage has been blocked or parked since `began`
  counted_to: Millis? = none,  // how far that has been counted, if it's still blocked or parked
  is_parked: Bool = false,     // its time is up, unless a later stage has only paused
}

// Returns when the turn's time is up, if the `later` stages need all that they ask for.
fn Turn.ask_at(self, own: Demand, later: [Demand], stop_by: Millis) -> Int {
  // Its delay extends its share. The cap applies just while the turn has hoarders, and only
  // ever brings its cutoff forward.
  spec share = budget.turn_cutoff(own, later, @began, stop_by).ask_at
  spec usual = budget.extended_ask_at(share, @delay, own.allowance, later, stop_by)
  claim result == if @hoarders.is_empty() { usual } else { min(usual, @capped_ask_at) }

  // It gets more than its own minimum only if that leaves the writer time for its whole backlog.
  claim if later.last() is some(writer) and result > @began + own.allowance.finish {
    result + own.allowance.grace + budget.kill_time + budget.minimums(later) + writer.backlog_time
      <= stop_by
  }

  var ask_at = budget.turn_cutoff(own, later, @began, stop_by).ask_at
  ask_at = budget.extended_ask_at(ask_at, @delay, own.allowance, later, stop_by)
  if @hoarders.is_empty() { ask_at } else { min(ask_at, @capped_ask_at) }
}

// Brings the turn up to `now`, when the stage's backlog still needs `time_needed`.
fn Turn.count_time(edit self, now: Millis, time_needed: Millis) {
  if time_needed > 0 { @backlog_time = now - @began + time_needed }
  if @counted_to is some(then) { @delay += now - then }
}

// Returns when the stage is to be asked to stop. Only the backlog times that are sure count toward
// that, and it's parked for any time that the others would have taken from it.
fn Turn.park_or_stop(
  edit self,
  now: Millis,
  demand: Demand,
  later: [Demand],
  stop_by: Millis,
) -> Int {
  own = Demand { ..demand, backlog_time: @backlog_time }
  park_at = @ask_at(own, later, stop_by)
  ask_at = max(park_at, @ask_at(own, budget.sure_demands(later), stop_by))
  @is_parked = park_at <= now < ask_at
  ask_at
}

pub type Countdown {
  pub readonly cause: Cause,
  pub readonly began: Millis,
  pub readonly stop_by: Millis,
  turn: Turn? = none,
}

pub fn Countdown.start(take cause: Cause, now: Millis, time_to_stop: Millis) -> Countdown {
  Countdown { cause, began: now, stop_by: now + time_to_stop }
}

// A parked stage isn't stopped, but its output isn't taken, so that it adds nothing to the backlogs
// below it until their times are known.
pub fn Countdown.is_parked(self, stage: Size) -> Bool {
  @turn is some(turn) and turn.stage == stage and turn.is_parked
}

// Returns a cutoff for each of the running stages, whose `demands` are in the chain's order.
// `first` is the position in the chain of the first of them. `hoarders` has the positions of the
// hoarding stages between it and the writer, and is empty if the writer has ended.
// `is_blocked` says whether it's blocked from now until the next call.
//
// The time is divided afresh at each call, so a cutoff moves as backlogs and speeds change.
pub fn Countdown.divide_time(
  edit self,
  now: Millis,
  first: Size,
  demands: [Demand],
  hoarders: [Size],
  is_blocked: Bool,
) -> List<Cutoff> {
  require not demands.is_empty()

  claim @began == old @began and @stop_by == old @stop_by
  claim result.size == demands.size
  claim every cutoff in result { cutoff.kill_by + budget.kill_time <= @stop_by }

  // A turn's cap is fixed as it begins. After that it can lose hoarders, but never gains one.
  claim @turn is some(turn)
    and turn.stage == first
    and if old @turn is some(before) and before.stage == first {
      turn.began == before.began
        and turn.capped_ask_at == before.capped_ask_at
        and every stage: Size {
          turn.hoarders.has(stage) == (before.hoarders.has(stage) and hoarders.has(stage))
        }
    } else {
      turn.began == now
        and turn.capped_ask_at
          == budget.capped_ask_at(demands[0].allowance, demands[1..], now, @stop_by)
        and turn.hoarders == hoarders
    }

  // The stage whose turn it is can be made to skip its grace period only to save a later one's
  // minimum.
  claim result[0].kill_by + budget.kill_time + budget.minimums(demands[1..]) == @stop_by

  // A stage whose turn hasn't come is left alone until the last moment.
  claim every at in 1..demands.size {
    result[at].ask_at + demands[at].allowance.grace == result[at].kill_by
      and result[at].kill_by + budget.kill_time + budget.minimums(demands[at + 1..]) == @stop_by
  }

  // The turn asks for the time that it has had, and what its backlog still needs. Once that's
  // nothing, it keeps what it last asked for.
  claim @turn is some(turn)
    and turn.backlog_time
      == if demands[0].backlog_time > 0 {
        now - turn.began + demands[0].backlog_time
      } else if old @turn is some(before) and before.stage == first {
        before.backlog_time
      } else {
        0
      }

  // A turn counts all the time for which it's blocked or parked, and none from before it began.
  claim @turn is some(turn)
    and turn.counted_to == (if is_blocked or turn.is_parked { some(now) } else { none })
    and turn.delay
      == if old @turn is some(before) and before.stage == first {
        before.delay + (now - (before.counted_to else now))
      } else {
        0
      }

  // It's stopped only for the backlog times that are sure, and is parked for any others.
  claim if @turn is some(turn) {
    demand = Demand { ..demands[0], backlog_time: turn.backlog_time }
    cautious = turn.ask_at(demand, demands[1..], @stop_by)
    sure = turn.ask_at(demand, budget.sure_demands(demands[1..]), @stop_by)
    result[0].ask_at == max(cautious, sure) and turn.is_parked == (cautious <= now < sure)
  }

  // Once it has had its own finish time, it runs freely only while the writer has time for its
  // whole backlog, whether or not that's in doubt.
  claim if @turn is some(turn)
      and demands.size > 1
      and turn.began + demands[0].allowance.finish <= now < result[0].ask_at
      and not @is_parked(first) {
    now + demands[0].allowance.grace + demands[demands.size - 1].backlog_time < result[0].kill_by
  }

  later = demands[1..]
  var turn = @turn_of(first, now, demands, hoarders)
  turn.count_time(now, demands[0].backlog_time)
  ask_at = turn.park_or_stop(now, demands[0], later, @stop_by)
  turn.counted_to = if is_blocked or turn.is_parked { now } else { none }
  @turn = turn

  cutoffs_for(demands, ask_at, @stop_by)
}

// Returns the turn that this stage is having, or else one that begins now.
fn Countdown.turn_of(self, stage: Size, now: Millis, demands: [Demand], hoarders: [Size]) -> Turn {
  if @turn is some(turn) and turn.stage == stage {
    return Turn { ..turn, hoarders: turn.hoarders.filter(hoarder => hoarders.has(hoarder)) }
  }

  capped_ask_at = budget.capped_ask_at(demands[0].allowance, demands[1..], now, @stop_by)
  Turn { stage, began: now, hoarders, capped_ask_at }
}

// The first stage is asked to stop at `ask_at`, and each of the others at the last moment.
fn cutoffs_for(demands: [Demand], ask_at: Int, stop_by: Millis) -> List<Cutoff> {
  kill_by = budget.last_cutoff(demands[0].allowance, demands[1..], stop_by).kill_by
  var cutoffs: List<Cutoff> = [Cutoff { ask_at, kill_by }]
  for at in 1..demands.size {
    cutoffs.push(budget.last_cutoff(demands[at].allowance, demands[at + 1..], stop_by))
  }

  cutoffs
}

// How far the supervisor has gone to stop a stage that overran.
pub type Force = unforced | asked(at: Millis) | killed(at: Millis) | abandoned

// Returns the next thing to do about a stage that's still running, if that's due.
pub fn Force.next(self, now: Millis, cutoff: Cutoff, grace: Millis) -> Force? {
  // A stage is left alone until its time is up, and is never killed without being asked first.
  claim if self is :unforced and now < cutoff.ask_at and now < cutoff.kill_by { result is none }
  claim if result is some(:killed(_)) {
    self is :asked(at) and (now >= at + grace or now >= cutoff.kill_by)
  }

  // Once it's time for the kill, nothing short of that will do.
  claim if now >= cutoff.kill_by and self is :unforced { result == :asked(now) }
  claim if now >= cutoff.kill_by and self is :asked(_) { result == :killed(now) }

  // It's asked as soon as its time is up, killed when its grace is, and given up on 200 ms later.
  claim if self is :unforced and now >= cutoff.ask_at { result == :asked(now) }
  claim if self is :asked(at) and now >= at + grace { result == :killed(now) }
  claim (result == :abandoned) == (self is :killed(at) and now >= at + 200)

  match self {
    :unforced if now >= min(cutoff.ask_at, cutoff.kill_by) => :asked(now)
    :asked(at) if now >= min(at + grace, cutoff.kill_by) => :killed(now)
    :killed(at) if now >= at + patience => :abandoned
    :unforced | :asked(_) | :killed(_) | :abandoned => none
  }
}
