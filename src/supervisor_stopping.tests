// When each stage is asked to stop, and when it's killed.
import ./fake_processes { Behavior, FakeProcesses }
import ./quirks { Middle, Quirks, Tenths, behaviors_of }
import ./simulation {
  chain_of, countdown_start, finished_by_itself, labeled_chain_of, overran_at, run_chain,
  watch_plan,
}

with Processes = FakeProcesses {}

test "a signal stops the source, and the stages finish one after another" {
  slow_to_finish = Behavior { finish: 300 }
  outcomes = run_chain([slow_to_finish, slow_to_finish, slow_to_finish], signals_at: [1000])
  expect Processes.stages.map(fake => fake.asked_at) == [[1000], [], []]
  expect outcomes.map(outcome => outcome.ended_at) == [1300, 1600, 1900]
  expect Processes.stages[2].handled == Processes.stages[0].handled
}

test "a stage that overruns is asked to stop, and killed after its grace period" {
  stubborn = Behavior { speed: 1, temper: :ignores }
  outcomes = run_chain([Behavior {}, stubborn, Behavior { finish: 500 }], signals_at: [1000])
  expect Processes.stages[1].asked_at == [9500] and Processes.stages[1].killed_at == 9750
  expect Processes.stages[1].input_closed_at is none
  expect finished_by_itself(outcomes[2])
  expect Processes.stages[2].handled + outcomes[1].undelivered == Processes.stages[0].handled
}

test "the writer can use the time that the others saved" {
  outcomes = run_chain([Behavior {}, Behavior {}, Behavior { finish: 9000 }], signals_at: [1000])
  expect outcomes.all(finished_by_itself)
}

test "a source that won't stop gets only its share of the time" {
  behaviors = [Behavior { temper: :ignores }, Behavior { finish: 2900 }, Behavior { finish: 2900 }]
  outcomes = run_chain(behaviors, signals_at: [0])
  expect Processes.stages[0].asked_at == [0, 2840] and outcomes[0].force is :killed(_)
  expect finished_by_itself(outcomes[1]) and finished_by_itself(outcomes[2])
}

test "a stage that survives the kill doesn't hold up the writer" {
  stuck = Behavior { speed: 0, temper: :stuck }
  outcomes = run_chain([Behavior {}, stuck, Behavior { finish: 500 }], signals_at: [1000])
  expect outcomes[1].ending is none and finished_by_itself(outcomes[2])
  expect outcomes.map(outcome => outcome.was_output_open) == [false, true, false]
}

test "a second signal doesn't put off the deadline" {
  outcomes = run_chain([Behavior {}, Behavior { speed: 0 }], signals_at: [1000, 6000])
  expect outcomes[1].ended_at <= 11_000 and Processes.stages[0].asked_at == [1000]
}

test "a supervisor that wakes too late stops everything at once" {
  stubborn = Behavior { temper: :ignores }
  Processes.launch([stubborn, stubborn, stubborn])
  var supervisor = Supervisor.new(chain_of(3))
  supervisor.start_countdown(:signal(:pwr), 0)
  supervisor.step(9800)
  expect Processes.stages.all(fake => not fake.asked_at.is_empty() and fake.killed_at is not none)
}

test "a stage overruns only after its own time, and then gets its grace period and no more input" (
  source: Quirks,
  middle: Middle,
  writer: Quirks,
  signal: Tenths,
) {
  set_time_limit(120s)
  outcomes = run_chain(behaviors_of(source, middle, writer.behavior()), signals_at: [signal * 100])

  start = countdown_start(outcomes, signal * 100)
  var began = start
  for position, fake in Processes.stages {
    expect not fake.was_fed_after_signal
    if overran_at(position) is some(asked) {
      expect asked >= began + 500
      if fake.killed_at is some(killed) { expect killed >= asked + 250 }

      // The writer gets all the time that the others left.
      if position == outcomes.size - 1 { expect asked == start + 10_000 - 500 }
    }

    began = max(began, outcomes[position].ended_at)
  }
}

test "a stage that has written only a part of a line isn't hoarding" {
  behaviors = [Behavior { supply: 5, awaits_signal: true }, Behavior {}, Behavior {}]
  _ = watch_plan(labeled_chain_of(3), behaviors, [1000], Map(), supervisor => {
    if Processes.now == 500 { expect not supervisor.is_hoarding(1) }
  })
}
