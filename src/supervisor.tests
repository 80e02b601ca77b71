import ./budget { Allowance }
import ./fake_processes { Behavior, FakeProcesses }

with Processes = FakeProcesses {}

// Each stage has 500 ms to finish, and 250 ms of grace. All have to be gone after 10 s.
fn chain_of(count: Size) -> Chain {
  allowance = Allowance { finish: 500, grace: 250 }
  stages = List.filled_by(count, at => Stage { name: "s{at}", command: ["fake"], allowance })
  Chain { stages, deadline: 11_000, save_time: 1000, backlog_limit: 200_000 }
}

fn run_chain(behaviors: [Behavior]) -> List<Outcome> {
  Processes.launch(behaviors)
  var supervisor = Supervisor.new(chain_of(behaviors.size))
  loop {
    supervisor.step(Processes.now)
    if supervisor.is_done() { return supervisor.into_outcomes() }
    supervisor.wait()
  }
}

test "a source that runs out ends the chain, however long that takes" {
  outcomes = run_chain([Behavior { supply: 300_000 }, Behavior { speed: 10 }, Behavior {}])
  expect Processes.stages[2].handled.size == 300_000
  expect Processes.stages[2].handled == Processes.stages[0].handled
  expect outcomes.all(outcome => outcome.ending.exit == :exited(0) and not outcome.was_input_open)
}

test "a full backlog holds the stage above it back" {
  outcomes = run_chain([Behavior { supply: 1_000_000, speed: 5000 }, Behavior {}])

  // The writer has to read all but the backlog and a few pipefuls before the source can end.
  expect outcomes[0].ended_at >= (1_000_000 - 200_000 - 3 * 65_536) / 100
  expect Processes.stages[1].handled.size == 1_000_000
}

test "what a crashed stage hadn't read is recovered, and what it wrote is still delivered" {
  crashing = Behavior { speed: 10, crashes_at: 2000 }
  outcomes = run_chain([Behavior { supply: 100_000 }, crashing, Behavior {}])
  expect outcomes[1].ending.exit == :exited(1) and outcomes[1].was_input_open
  expect Processes.stages[2].handled + outcomes[1].undelivered == Processes.stages[0].handled
}
