// Runs the real supervisor over simulated stages, for the tests in supervisor*.tests.
import ./budget { Allowance, Millis }
import ./chain { Chain, Stage }
import ./fake_processes { Behavior, FakeProcesses }
import ./outcome { Outcome }
import ./processes { Processes }
import ./saved_input { SavedInput }
import ./supervisor { Supervisor }

with Processes = FakeProcesses {}

// Like `sort`, this writes nothing until its input has ended.
pub const sorter = Behavior { speed: 5000, hoards_until: Int.max_value() }

// Each stage has 500 ms to finish, and 250 ms of grace. All have to be gone after 10 s.
pub fn chain_of(count: Size) -> Chain {
  allowance = Allowance { finish: 500, grace: 250 }
  stages = List.filled_by(count, at => Stage { name: "s{at}", command: ["fake"], allowance })
  Chain { stages, deadline: 11_000, save_time: 1000, backlog_limit: 200_000 }
}

// A chain with the default allowances for a 30 s deadline.
pub fn usual_chain_of(count: Size) -> Chain {
  var plan = Chain { ..chain_of(count), deadline: 30_000, save_time: 2000, backlog_limit: 32 << 20 }
  for edit stage in plan.stages { stage.allowance = Allowance { finish: 2000, grace: 1000 } }
  plan.stages[count - 1].allowance.finish = 6000
  plan
}

// A chain in which every stage but the source is line-for-line. A fake source's lines have 251
// bytes, apart from the first, which has 11.
pub fn labeled_chain_of(count: Size) -> Chain {
  var plan = chain_of(count)
  for edit stage in plan.stages[1..] { stage.is_line_for_line = true }
  plan
}

pub fn run_chain(behaviors: [Behavior], signals_at: [Millis] = []) -> List<Outcome> {
  run_plan(chain_of(behaviors.size), behaviors, signals_at)
}

pub fn run_plan(
  plan: Chain,
  behaviors: [Behavior],
  signals_at: [Millis],
  saved: SavedInput = Map(),
) -> List<Outcome> {
  watch_plan(plan, behaviors, signals_at, saved, _ => {})
}

pub fn watch_plan(
  plan: Chain,
  behaviors: [Behavior],
  signals_at: [Millis],
  saved: SavedInput,
  after_step: fn(Supervisor),
) -> List<Outcome> {
  Processes.launch(behaviors, plan.has_source)
  var supervisor = Supervisor.new(plan, saved)
  loop {
    if signals_at.has(Processes.now) { supervisor.start_countdown(:signal(:pwr), Processes.now) }
    supervisor.step(Processes.now)
    after_step(supervisor)
    if supervisor.is_done() { return supervisor.into_outcomes() }
    supervisor.wait()
  }
}

pub fn finished_by_itself(outcome: Outcome) -> Bool {
  outcome.ending?.exit == :exited(0) and outcome.force is :unforced and not outcome.was_input_open
}

// The countdown starts at the signal, or when a stage ends before one that's above it.
pub fn countdown_start(outcomes: [Outcome], signal_at: Millis) -> Millis {
  var start = signal_at
  for position, outcome in outcomes {
    if outcomes[..position].any(above => above.ended_at > outcome.ended_at) {
      start = min(start, outcome.ended_at)
    }
  }

  start
}

// When a stage was asked to stop for overrunning. The source's first signal only starts its turn.
pub fn overran_at(position: Size) -> Millis? {
  Processes.stages[position].asked_at.get(if position == 0 { 1 } else { 0 })
}
