// What a line-for-line stage passes on, and what's saved for it.
import ./fake_processes { Behavior, FakeProcesses }
import ./processes { Processes }
import ./quirks { Hoarders, Quirks, Tenths }
import ./simulation { labeled_chain_of, run_plan, sorter }
import ./verdict

with Processes = FakeProcesses {}

test "what a line-for-line stage read and hoarded is saved, with what it never read" {
  crashing = Behavior { ..sorter, speed: 10, crashes_at: 2000 }
  behaviors = [Behavior { supply: 100_000 }, crashing, Behavior {}]
  outcomes = run_plan(labeled_chain_of(3), behaviors, signals_at: [])
  expect outcomes[1].undelivered == Processes.stages[0].made
  expect outcomes[1].read_ahead == Processes.stages[1].handled.size
}

test "an unfinished last line is passed on just if its stage is clean" {
  leaves_strays = each(false, true)
  behaviors = [Behavior { supply: 11 + 251 + 40 }, Behavior { leaves_strays }, Behavior {}]
  outcomes = run_plan(labeled_chain_of(3), behaviors, signals_at: [])
  expect outcomes[1].undelivered.size == if leaves_strays { 40 } else { 0 }
  expect Processes.stages[2].handled + outcomes[1].undelivered == Processes.stages[0].made
}

fn ends_a_line(bytes: [u8]) -> Bool { bytes.is_empty() or bytes.ends_with("\n") }

test "whatever line-for-line stages do, each line comes out whole or is saved whole" (
  source: Quirks,
  middle: Hoarders,
  writer: Quirks,
  signal: Tenths,
) {
  set_time_limit(120s)
  behaviors = [source.behavior()]
    + middle.map(hoarder => Behavior { ..hoarder.behavior(), growth: :copies })
    + [writer.behavior()]
  outcomes = run_plan(labeled_chain_of(behaviors.size), behaviors, signals_at: [signal * 100])

  fakes = Processes.stages
  var passed_on = fakes[0].made[..]
  for position in 1..fakes.size {
    outcome = outcomes[position]
    expect outcome.received == passed_on.size and passed_on.ends_with(outcome.undelivered)
    handled = passed_on[..passed_on.size - outcome.undelivered.size]
    expect handled.size + (outcome.read_ahead else 0) == fakes[position].handled.size

    if position == fakes.size - 1 {
      expect ends_a_line(handled) or not outcome.was_input_open
      expect not outcome.undelivered[..outcome.read_ahead else 0].has('\n')
    } else {
      expect ends_a_line(handled) or verdict.concerns(outcome).is_empty()
      passed_on = handled
    }
  }
}
