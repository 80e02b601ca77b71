// Passing the bytes on, and seeing how a stage ends.
import ./fake_processes { Behavior, FakeProcesses }
import ./simulation { finished_by_itself, run_chain }

with Processes = FakeProcesses {}

test "a source that runs out ends the chain, however long that takes" {
  outcomes = run_chain([Behavior { supply: 300_000 }, Behavior { speed: 10 }, Behavior {}])
  expect Processes.stages[2].handled.size == 300_000
  expect Processes.stages[2].handled == Processes.stages[0].handled
  expect outcomes.all(finished_by_itself)
}

test "what a crashed stage hadn't read is recovered, and what it wrote is still delivered" {
  crashing = Behavior { speed: 10, crashes_at: 2000 }
  outcomes = run_chain([Behavior { supply: 100_000 }, crashing, Behavior {}])
  expect outcomes[1].ending?.exit == :exited(1) and outcomes[1].was_input_open
  expect Processes.stages[2].handled + outcomes[1].undelivered == Processes.stages[0].handled
}

test "a crash starts the countdown if it leaves a stage with nowhere to write" {
  outcomes = run_chain([Behavior {}, Behavior { crashes_at: 2000 }, Behavior {}])
  expect Processes.stages[0].asked_at == [2000] and finished_by_itself(outcomes[0])
}

test "a stage that leaves its input to a child starts no countdown, and the child gets it all" {
  behaviors = [Behavior { supply: 2_000_000 }, Behavior { forks_at: 1000 }, Behavior {}]
  outcomes = run_chain(behaviors)
  expect Processes.stages[0].asked_at.is_empty() and Processes.stages[2].handled.size == 2_000_000
  expect verdict.concerns(outcomes[1]) == [:ended_before_input]
}

test "an early exit is still reported if the stage's child goes on to overrun" {
  child = each(Behavior { speed: 0 }, Behavior { finish: 100_000 })
  outcomes = run_chain([Behavior {}, Behavior { ..child, forks_at: 500 }], signals_at: [1000])
  expect verdict.concerns(outcomes[1]).first_items(2) == [:ended_before_input, :overran]
}

test "a stage that leaves its last work to a child once its input has ended is clean" {
  outcomes = run_chain([Behavior { supply: 1000 }, Behavior { forks_at: 500, finish: 1000 }])
  expect verdict.concerns(outcomes[1]).is_empty()
}
