// What holds of a whole run, whatever its stages do. Each supervisor_*.tests has one subject.
import ./fake_processes { FakeProcesses, FakeStage }
import ./quirks { Middle, Quirks, Tenths, behaviors_of }
import ./simulation { countdown_start, finished_by_itself, overran_at, run_chain }

with Processes = FakeProcesses {}

// For the tests in other files, which can't see inside the supervisor.
pub fn backlog_times_of(supervisor: Supervisor) -> List<Millis> {
  supervisor.members.map(member => member.demand().backlog_time)
}

test "whatever the stages do, they're stopped in time and every byte is accounted for" (
  source: Quirks,
  middle: Middle,
  writer: Quirks,
  signal: Tenths,
) {
  set_time_limit(120s)
  behaviors = behaviors_of(source, middle, writer.behavior())
  outcomes = run_chain(behaviors, signals_at: [signal * 100])

  fakes = Processes.stages
  for position, fake in fakes {
    expect outcomes[position].ended_at <= countdown_start(outcomes, signal * 100) + 10_000
    expect fake.exit is not none or fake.killed_at is not none
    if fake.killed_at is some(at) { expect fake.asked_at.any(asked => asked < at) }
    if position == 0 { continue }

    written = fakes[position - 1].made
    expect fake.handled + outcomes[position].undelivered == written
    if fake.input_closed_at is not none { expect fake.handled == written }
  }

  // A writer that keeps up, and finishes in the time that it's allowed, is never cut short.
  keeps_up = writer.pace is :quick
    and behaviors[..behaviors.size - 1].all(above => above.growth is not :expands)
  if keeps_up and writer.finish <= 4 and writer.crashes_at is none {
    expect finished_by_itself(outcomes[outcomes.size - 1])
  }
}

// Its own process was still there when its input was closed.
fn saw_end_of_input(fake: FakeStage) -> Bool {
  fake.input_closed_at is some(closed) and not (fake.forked_at is some(at) and at <= closed)
}

test "a stage is called clean just if it really read everything and exited properly" (
  source: Quirks,
  middle: Middle,
  writer: Quirks,
  signal: Tenths,
) {
  set_time_limit(120s)
  outcomes = run_chain(behaviors_of(source, middle, writer.behavior()), signals_at: [signal * 100])

  fakes = Processes.stages
  for position, fake in fakes {
    sent = if position == 0 { 0 } else { fakes[position - 1].made.size }
    read_all = position == 0 or (saw_end_of_input(fake) and fake.handled.size == sent)
    exited_properly =
      fake.exit == :exited(0) and overran_at(position) is none and not fake.behavior.leaves_strays
    expect verdict.concerns(outcomes[position]).is_empty() == (read_all and exited_properly)
    expect outcomes[position].received == sent

    // A stage that has been given up on may still end later.
    if outcomes[position].ending is some(ending) {
      expect ending.exit == fake.exit
    } else {
      expect fake.behavior.temper is :stuck and fake.killed_at is not none
    }
  }
}
