import ./fake_processes { Behavior, FakeProcesses, FakeStage }
import ./quirks { Hoarder, Hoarders, Middle, Quirks, Tenths, behaviors_of }
import ./simulation {
  chain_of, countdown_start, finished_by_itself, overran_at, run_chain, run_plan, sorter,
  watch_plan,
}

with Processes = FakeProcesses {}

// For the tests in other files, which can't see inside the supervisor.
pub fn backlog_times_of(supervisor: Supervisor) -> List<Millis> {
  supervisor.members.map(member => member.demand().backlog_time)
}

test "a source that runs out ends the chain, however long that takes" {
  outcomes = run_chain([Behavior { supply: 300_000 }, Behavior { speed: 10 }, Behavior {}])
  expect Processes.stages[2].handled.size == 300_000
  expect Processes.stages[2].handled == Processes.stages[0].handled
  expect outcomes.all(finished_by_itself)
}

test "what a crashed stage hadn't read is recovered, and what it wrote is still delivered" {
  crashing = Behavior { speed: 10, crashes_at: 2000 }
  outcomes = run_chain([Behavior { supply: 100_000 }, crashing, Behavior {}])
  expect outcomes[1].ending?.exit == :exited(1) and outcomes[1].was_input_open
  expect Processes.stages[2].handled + outcomes[1].undelivered == Processes.stages[0].handled
}

test "a signal stops the source, and the stages finish one after another" {
  slow_to_finish = Behavior { finish: 300 }
  outcomes = run_chain([slow_to_finish, slow_to_finish, slow_to_finish], signals_at: [1000])
  expect Processes.stages.map(fake => fake.asked_at) == [[1000], [], []]
  expect outcomes.map(outcome => outcome.ended_at) == [1300, 1600, 1900]
  expect Processes.stages[2].handled == Processes.stages[0].handled
}

test "a stage that overruns is asked to stop, and killed after its grace period" {
  stubborn = Behavior { speed: 1, temper: :ignores }
  outcomes = run_chain([Behavior {}, stubborn, Behavior { finish: 500 }], signals_at: [1000])
  expect Processes.stages[1].asked_at == [9500] and Processes.stages[1].killed_at == 9750
  expect Processes.stages[1].input_closed_at is none
  expect finished_by_itself(outcomes[2])
  expect Processes.stages[2].handled + outcomes[1].undelivered == Processes.stages[0].handled
}

test "the writer can use the time that the others saved" {
  outcomes = run_chain([Behavior {}, Behavior {}, Behavior { finish: 9000 }], signals_at: [1000])
  expect outcomes.all(finished_by_itself)
}

test "a source that won't stop gets only its share of the time" {
  behaviors = [Behavior { temper: :ignores }, Behavior { finish: 2900 }, Behavior { finish: 2900 }]
  outcomes = run_chain(behaviors, signals_at: [0])
  expect Processes.stages[0].asked_at == [0, 2840] and outcomes[0].force is :killed(_)
  expect finished_by_itself(outcomes[1]) and finished_by_itself(outcomes[2])
}

test "a stage that survives the kill doesn't hold up the writer" {
  stuck = Behavior { speed: 0, temper: :stuck }
  outcomes = run_chain([Behavior {}, stuck, Behavior { finish: 500 }], signals_at: [1000])
  expect outcomes[1].ending is none and finished_by_itself(outcomes[2])
  expect outcomes.map(outcome => outcome.was_output_open) == [false, true, false]
}

test "a second signal doesn't put off the deadline" {
  outcomes = run_chain([Behavior {}, Behavior { speed: 0 }], signals_at: [1000, 6000])
  expect outcomes[1].ended_at <= 11_000 and Processes.stages[0].asked_at == [1000]
}

test "a crash starts the countdown if it leaves a stage with nowhere to write" {
  outcomes = run_chain([Behavior {}, Behavior { crashes_at: 2000 }, Behavior {}])
  expect Processes.stages[0].asked_at == [2000] and finished_by_itself(outcomes[0])
}

test "a stage that leaves its input to a child starts no countdown, and the child gets it all" {
  behaviors = [Behavior { supply: 2_000_000 }, Behavior { forks_at: 1000 }, Behavior {}]
  outcomes = run_chain(behaviors)
  expect Processes.stages[0].asked_at.is_empty() and Processes.stages[2].handled.size == 2_000_000
  expect verdict.concerns(outcomes[1]) == [:ended_before_input]
}

test "an early exit is still reported if the stage's child goes on to overrun" {
  child = each(Behavior { speed: 0 }, Behavior { finish: 100_000 })
  outcomes = run_chain([Behavior {}, Behavior { ..child, forks_at: 500 }], signals_at: [1000])
  expect verdict.concerns(outcomes[1]).first_items(2) == [:ended_before_input, :overran]
}

test "a stage that leaves its last work to a child once its input has ended is clean" {
  outcomes = run_chain([Behavior { supply: 1000 }, Behavior { forks_at: 500, finish: 1000 }])
  expect verdict.concerns(outcomes[1]).is_empty()
}

test "a supervisor that wakes too late stops everything at once" {
  stubborn = Behavior { temper: :ignores }
  Processes.launch([stubborn, stubborn, stubborn])
  var supervisor = Supervisor.new(chain_of(3))
  supervisor.start_countdown(:signal(:pwr), 0)
  supervisor.step(9800)
  expect Processes.stages.all(fake => not fake.asked_at.is_empty() and fake.killed_at is not none)
}

test "whatever the stages do, they're stopped in time and every byte is accounted for" (
  source: Quirks,
  middle: Middle,
  writer: Quirks,
  signal: Tenths,
) {
  set_time_limit(120s)
  behaviors = behaviors_of(source, middle, writer.behavior())
  outcomes = run_chain(behaviors, signals_at: [signal * 100])

  fakes = Processes.stages
  for position, fake in fakes {
    expect outcomes[position].ended_at <= countdown_start(outcomes, signal * 100) + 10_000
    expect fake.exit is not none or fake.killed_at is not none
    if fake.killed_at is some(at) { expect fake.asked_at.any(asked => asked < at) }
    if position == 0 { continue }

    written = fakes[position - 1].made
    expect fake.handled + outcomes[position].undelivered == written
    if fake.input_closed_at is not none { expect fake.handled == written }
  }

  // A writer that keeps up, and finishes in the time that it's allowed, is never cut short.
  keeps_up = writer.pace is :quick
    and behaviors[..behaviors.size - 1].all(above => above.growth is not :expands)
  if keeps_up and writer.finish <= 4 and writer.crashes_at is none {
    expect finished_by_itself(outcomes[outcomes.size - 1])
  }
}

test "a stage overruns only after its own time, and then gets its grace period and no more input" (
  source: Quirks,
  middle: Middle,
  writer: Quirks,
  signal: Tenths,
) {
  set_time_limit(120s)
  outcomes = run_chain(behaviors_of(source, middle, writer.behavior()), signals_at: [signal * 100])

  start = countdown_start(outcomes, signal * 100)
  var began = start
  for position, fake in Processes.stages {
    expect not fake.was_fed_after_signal
    if overran_at(position) is some(asked) {
      expect asked >= began + 500
      if fake.killed_at is some(killed) { expect killed >= asked + 250 }

      // The writer gets all the time that the others left.
      if position == outcomes.size - 1 { expect asked == start + 10_000 - 500 }
    }

    began = max(began, outcomes[position].ended_at)
  }
}

// Its own process was still there when its input was closed.
fn saw_end_of_input(fake: FakeStage) -> Bool {
  fake.input_closed_at is some(closed) and not (fake.forked_at is some(at) and at <= closed)
}

test "a stage is called clean just if it really read everything and exited properly" (
  source: Quirks,
  middle: Middle,
  writer: Quirks,
  signal: Tenths,
) {
  set_time_limit(120s)
  outcomes = run_chain(behaviors_of(source, middle, writer.behavior()), signals_at: [signal * 100])

  fakes = Processes.stages
  for position, fake in fakes {
    sent = if position == 0 { 0 } else { fakes[position - 1].made.size }
    read_all = position == 0 or (saw_end_of_input(fake) and fake.handled.size == sent)
    exited_properly =
      fake.exit == :exited(0) and overran_at(position) is none and not fake.behavior.leaves_strays
    expect verdict.concerns(outcomes[position]).is_empty() == (read_all and exited_properly)
    expect outcomes[position].received == sent

    // A stage that has been given up on may still end later.
    if outcomes[position].ending is some(ending) {
      expect ending.exit == fake.exit
    } else {
      expect fake.behavior.temper is :stuck and fake.killed_at is not none
    }
  }
}

// A chain in which every stage but the source is line-for-line. A fake source's lines have 251
// bytes, apart from the first, which has 11.
fn labeled_chain_of(count: Size) -> Chain {
  var plan = chain_of(count)
  for edit stage in plan.stages[1..] { stage.is_line_for_line = true }
  plan
}

test "what a line-for-line stage read and hoarded is saved, with what it never read" {
  crashing = Behavior { ..sorter, speed: 10, crashes_at: 2000 }
  behaviors = [Behavior { supply: 100_000 }, crashing, Behavior {}]
  outcomes = run_plan(labeled_chain_of(3), behaviors, signals_at: [])
  expect outcomes[1].undelivered == Processes.stages[0].made
  expect outcomes[1].read_ahead == Processes.stages[1].handled.size
}

test "an unfinished last line is passed on just if its stage is clean" {
  leaves_strays = each(false, true)
  behaviors = [Behavior { supply: 11 + 251 + 40 }, Behavior { leaves_strays }, Behavior {}]
  outcomes = run_plan(labeled_chain_of(3), behaviors, signals_at: [])
  expect outcomes[1].undelivered.size == if leaves_strays { 40 } else { 0 }
  expect Processes.stages[2].handled + outcomes[1].undelivered == Processes.stages[0].made
}

test "a stage that has written only a part of a line isn't hoarding" {
  behaviors = [Behavior { supply: 5, awaits_signal: true }, Behavior {}, Behavior {}]
  _ = watch_plan(labeled_chain_of(3), behaviors, [1000], Map(), supervisor => {
    if Processes.now == 500 { expect not supervisor.is_hoarding(1) }
  })
}

fn ends_a_line(bytes: [u8]) -> Bool { bytes.is_empty() or bytes.ends_with("\n") }

test "whatever line-for-line stages do, each line comes out whole or is saved whole" (
  source: Quirks,
  middle: Hoarders,
  writer: Quirks,
  signal: Tenths,
) {
  set_time_limit(120s)
  behaviors = [source.behavior()]
    + middle.map(hoarder => Behavior { ..hoarder.behavior(), growth: :copies })
    + [writer.behavior()]
  outcomes = run_plan(labeled_chain_of(behaviors.size), behaviors, signals_at: [signal * 100])

  fakes = Processes.stages
  var passed_on = fakes[0].made[..]
  for position in 1..fakes.size {
    outcome = outcomes[position]
    expect outcome.received == passed_on.size and passed_on.ends_with(outcome.undelivered)
    handled = passed_on[..passed_on.size - outcome.undelivered.size]
    expect handled.size + (outcome.read_ahead else 0) == fakes[position].handled.size

    if position == fakes.size - 1 {
      expect ends_a_line(handled) or not outcome.was_input_open
      expect not outcome.undelivered[..outcome.read_ahead else 0].has('\n')
    } else {
      expect ends_a_line(handled) or verdict.concerns(outcome).is_empty()
      passed_on = handled
    }
  }
}

fn resumed_chain_of(count: Size) -> Chain { Chain { ..chain_of(count), has_source: false } }

fn numbered_lines(from: Int, to: Int) -> List<u8> {
  var text = ""
  for number in from..to { text.add("{number}\n") }
  text.into_bytes()
}

test "a stage gets its own saved input, however large, and then what the stage above writes" {
  (above, below) = (numbered_lines(100_000, 200_000), numbered_lines(0, 100_000))
  saved: SavedInput = Map.of_pairs([("s0", above), ("s2", below)])
  outcomes = run_plan(resumed_chain_of(3), [Behavior {}, Behavior {}, Behavior {}], [], saved)
  expect outcomes.all(finished_by_itself)
  expect Processes.stages[2].handled == below + above
  expect outcomes.map(outcome => outcome.received)
    == [above.size, above.size, below.size + above.size]
}

test "with no source, the first stage gets no signal until its turn is over" {
  count = each(1, 2)
  saved: SavedInput = Map.of_pairs([("s0", numbered_lines(0, 100_000))])
  behaviors = [Behavior { speed: 10 }, Behavior {}]
  outcomes = run_plan(resumed_chain_of(count), behaviors[..count], [1000], saved)

  // Any later stage keeps its minimum of 1 s.
  expect Processes.stages[0].asked_at == [10_500 - 1000 * (count - 1)]
  expect outcomes[1..].all(finished_by_itself)
}

test "a stage is hoarding even if the next one has saved input" {
  lines = numbered_lines(0, 100_000)
  saved: SavedInput = Map.of_pairs([("s0", lines), ("s2", lines[..10])])
  _ = run_plan(resumed_chain_of(3), [Behavior { speed: 1 }, sorter, Behavior {}], [1000], saved)
  expect Processes.stages[0].asked_at == [1000 + 500 + 7000 / 2]
}

// What the three stages of a resume do, and when the power fails.
data Attempt { first: Hoarder, second: Hoarder, writer: Quirks, signal: Tenths }
type Attempts = List<Attempt> where it.size <= 3

test "however resumes go, each is stopped in time and the lines come out once each, in order" (
  attempts: Attempts,
) {
  set_time_limit(120s)
  var plan = resumed_chain_of(3)
  for edit stage in plan.stages { stage.is_line_for_line = true }

  lines = numbered_lines(0, 30_000)
  var saved: SavedInput = Map.of_pairs([("s0", lines)]), recorded = List<u8>()
  for attempt in attempts {
    middle = [attempt.first, attempt.second].map(hoarder => Behavior {
      ..hoarder.behavior(),
      growth: :copies,
    })

    Processes.now = 0
    outcomes = run_plan(plan, middle + [attempt.writer.behavior()], [attempt.signal * 100], saved)
    expect outcomes.all(outcome => outcome.ended_at <= attempt.signal * 100 + 10_000)

    // The writer records each line that it has read whole.
    was_read = Processes.stages[2].handled
    if was_read.find_last('\n') is some(at) { recorded.extend(was_read[..at + 1]) }
    for outcome in outcomes { saved[outcome.name] = outcome.undelivered }
    expect recorded + saved["s2"] + saved["s1"] + saved["s0"] == lines
  }
}
