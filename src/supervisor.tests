import ./budget { Allowance }
import ./fake_processes { Behavior, FakeProcesses, FakeStage, Pause, Surge, Temper }
import ./quirks { Hoarder, Hoarders, Middle, Pace, Quirks, Tenths, behaviors_of }
import ./samples
import ./simulation {
  chain_of, countdown_start, finished_by_itself, overran_at, run_chain, run_plan, sorter,
  usual_chain_of, watch_plan,
}

with Processes = FakeProcesses {}

test "a source that runs out ends the chain, however long that takes" {
  outcomes = run_chain([Behavior { supply: 300_000 }, Behavior { speed: 10 }, Behavior {}])
  expect Processes.stages[2].handled.size == 300_000
  expect Processes.stages[2].handled == Processes.stages[0].handled
  expect outcomes.all(finished_by_itself)
}

test "a full backlog blocks the stage above it" {
  outcomes = run_chain([Behavior { supply: 1_000_000, speed: 5000 }, Behavior {}])

  // The writer has to read all but the backlog and a few pipefuls before the source can end.
  expect outcomes[0].ended_at >= (1_000_000 - 200_000 - 3 * 65_536) / 100
  expect Processes.stages[1].handled.size == 1_000_000
}

test "what a crashed stage hadn't read is recovered, and what it wrote is still delivered" {
  crashing = Behavior { speed: 10, crashes_at: 2000 }
  outcomes = run_chain([Behavior { supply: 100_000 }, crashing, Behavior {}])
  expect outcomes[1].ending?.exit == :exited(1) and outcomes[1].was_input_open
  expect Processes.stages[2].handled + outcomes[1].undelivered == Processes.stages[0].handled
}

test "a signal stops the source, and the stages finish one after another" {
  slow_to_finish = Behavior { finish: 300 }
  outcomes = run_chain([slow_to_finish, slow_to_finish, slow_to_finish], signals_at: [1000])
  expect Processes.stages.map(fake => fake.asked_at) == [[1000], [], []]
  expect outcomes.map(outcome => outcome.ended_at) == [1300, 1600, 1900]
  expect Processes.stages[2].handled == Processes.stages[0].handled
}

test "a stage that overruns is asked to stop, and killed after its grace period" {
  stubborn = Behavior { speed: 1, temper: :ignores }
  outcomes = run_chain([Behavior {}, stubborn, Behavior { finish: 500 }], signals_at: [1000])
  expect Processes.stages[1].asked_at == [9500] and Processes.stages[1].killed_at == 9750
  expect Processes.stages[1].input_closed_at is none
  expect finished_by_itself(outcomes[2])
  expect Processes.stages[2].handled + outcomes[1].undelivered == Processes.stages[0].handled
}

test "a slow stage is stopped in time for the writer to get through its backlog" {
  // Given all the time that it could use, the middle stage would swamp the writer.
  behaviors = [
    Behavior { speed: 1000 },
    Behavior { speed: 40 },
    Behavior { speed: 20, finish: 500 },
  ]
  outcomes = run_chain(behaviors, signals_at: [3000])
  expect outcomes[1].force is :asked(_)
  expect finished_by_itself(outcomes[2]) and outcomes[2].undelivered.is_empty()
}

test "the writer can use the time that the others saved" {
  outcomes = run_chain([Behavior {}, Behavior {}, Behavior { finish: 9000 }], signals_at: [1000])
  expect outcomes.all(finished_by_itself)
}

test "a source that won't stop gets only its share of the time" {
  behaviors = [Behavior { temper: :ignores }, Behavior { finish: 2900 }, Behavior { finish: 2900 }]
  outcomes = run_chain(behaviors, signals_at: [0])
  expect Processes.stages[0].asked_at == [0, 2840] and outcomes[0].force is :killed(_)
  expect finished_by_itself(outcomes[1]) and finished_by_itself(outcomes[2])
}

test "a stage that survives the kill doesn't hold up the writer" {
  stuck = Behavior { speed: 0, temper: :stuck }
  outcomes = run_chain([Behavior {}, stuck, Behavior { finish: 500 }], signals_at: [1000])
  expect outcomes[1].ending is none and finished_by_itself(outcomes[2])
  expect outcomes.map(outcome => outcome.was_output_open) == [false, true, false]
}

test "a second signal doesn't put off the deadline" {
  outcomes = run_chain([Behavior {}, Behavior { speed: 0 }], signals_at: [1000, 6000])
  expect outcomes[1].ended_at <= 11_000 and Processes.stages[0].asked_at == [1000]
}

test "a crash starts the countdown if it leaves a stage with nowhere to write" {
  outcomes = run_chain([Behavior {}, Behavior { crashes_at: 2000 }, Behavior {}])
  expect Processes.stages[0].asked_at == [2000] and finished_by_itself(outcomes[0])
}

test "a stage that leaves its input to a child starts no countdown, and the child gets it all" {
  behaviors = [Behavior { supply: 2_000_000 }, Behavior { forks_at: 1000 }, Behavior {}]
  outcomes = run_chain(behaviors)
  expect Processes.stages[0].asked_at.is_empty() and Processes.stages[2].handled.size == 2_000_000
  expect verdict.concerns(outcomes[1]) == [:ended_before_input]
}

test "an early exit is still reported if the stage's child goes on to overrun" {
  child = each(Behavior { speed: 0 }, Behavior { finish: 100_000 })
  outcomes = run_chain([Behavior {}, Behavior { ..child, forks_at: 500 }], signals_at: [1000])
  expect verdict.concerns(outcomes[1]).first_items(2) == [:ended_before_input, :overran]
}

test "a stage that leaves its last work to a child once its input has ended is clean" {
  outcomes = run_chain([Behavior { supply: 1000 }, Behavior { forks_at: 500, finish: 1000 }])
  expect verdict.concerns(outcomes[1]).is_empty()
}

test "a supervisor that wakes too late stops everything at once" {
  stubborn = Behavior { temper: :ignores }
  Processes.launch([stubborn, stubborn, stubborn])
  var supervisor = Supervisor.new(chain_of(3))
  supervisor.start_countdown(:signal(:pwr), 0)
  supervisor.step(9800)
  expect Processes.stages.all(fake => not fake.asked_at.is_empty() and fake.killed_at is not none)
}

// Runs a sonar, a despiker, a third stage and a recorder. That leaves 14.25 s spare. The signal
// comes after 5 s.
fn run_survey(behaviors: [Behavior]) -> List<Outcome> {
  run_plan(usual_chain_of(4), behaviors, signals_at: [5000])
}

// A stage that handles this many 12-byte readings in each second.
fn at_rate(rate: Size) -> Behavior { Behavior { speed: rate * 12 / 1000 } }

test "a slow stage above a sort gets half of the spare time, and the writer finishes" {
  outcomes = run_survey([at_rate(20_000), at_rate(2000), sorter, at_rate(2500)])
  fakes = Processes.stages

  // The sonar takes 10 ms of the spare time to stop.
  expect outcomes[0].ended_at == 5010 and fakes[1].asked_at == [5010 + 2000 + 14_240 / 2]
  expect outcomes.map(finished_by_itself) == [true, false, true, true]
  expect fakes[3].handled + outcomes[1].undelivered == fakes[0].handled
  expect 20_400 <= outcomes[3].ended_at - 5000 <= 20_600
}

test "a stage above a sort that needs less than half of the spare time finishes" {
  outcomes = run_survey([at_rate(4000), at_rate(2000), sorter, at_rate(2500)])
  expect outcomes.all(finished_by_itself)
  expect 5000 <= outcomes[1].ended_at - 5000 <= 5100
}

test "with nothing hoarding, a slow stage may have all the spare time" {
  _ = run_survey([at_rate(20_000), at_rate(2000), Behavior {}, Behavior {}])
  expect Processes.stages[1].asked_at == [5000 + 16_250]
}

test "a stage isn't capped for hoarding its own output" {
  slow_sorter = Behavior { ..sorter, speed: at_rate(2000).speed }
  outcomes = run_survey([at_rate(7000), slow_sorter, Behavior { speed: 5000 }, Behavior {}])
  expect outcomes.all(finished_by_itself)
  expect 12_500 <= outcomes[1].ended_at - 5000 <= 12_700
}

// Returns when a slow stage above these is asked to stop. Its turn begins at 1010, and all have
// to be gone by 11,000. With three stages below it, 5,990 ms are spare.
fn slow_stage_asked_at(below: [Behavior]) -> Millis {
  above: List<Behavior> = [Behavior { speed: 1000 }, Behavior { speed: 1 }]
  _ = run_chain(above + below, signals_at: [1000])
  Processes.stages[1].asked_at[0]
}

const capped_ask = (1010 + 500 + 5990 / 2).round_up(tick)
const uncapped_ask = 1010 + 500 + 5990

test "the cap lifts once the hoarding stage has written something" {
  below = [Behavior {}, Behavior { hoards_until: 3000 }, Behavior {}]
  expect slow_stage_asked_at(below) == uncapped_ask
}

test "the cap lifts once the hoarding stage or the writer has ended" {
  below = each(
    [Behavior {}, Behavior { ..sorter, crashes_at: 3000 }, Behavior { finish: 9000 }],
    [sorter, Behavior {}, Behavior { crashes_at: 3000 }],
  )

  // The stage that ended no longer needs its minimum.
  expect slow_stage_asked_at(below) == uncapped_ask + 1000
}

test "a stage that starts hoarding during a turn doesn't keep the cap on" {
  below = [Behavior { hoards_until: 3000 }, sorter, Behavior {}]
  expect slow_stage_asked_at(below) == uncapped_ask
}

test "the cap stays where it began when another stage ends" {
  below = [sorter, Behavior { crashes_at: 3000 }, Behavior { finish: 9000 }]
  expect slow_stage_asked_at(below) == capped_ask
}

test "a turn that began uncapped stays uncapped" {
  late_starter = Behavior { speed: 1, hoards_until: 2000 }
  behaviors = [Behavior { speed: 1000 }, late_starter, sorter, Behavior {}, Behavior {}]
  _ = run_chain(behaviors, signals_at: [1000])
  expect Processes.stages[1].asked_at == [uncapped_ask]
}

test "a sort that's only waiting for its output to be taken isn't stopped with time to spare" {
  // This is slow/blocked_volume.sh, with about a 32nd of its bytes and of its writer's speed.
  var plan = Chain { ..chain_of(3), deadline: 65_000, save_time: 2000, backlog_limit: 1 << 20 }
  for edit stage in plan.stages { stage.allowance = Allowance { finish: 2000, grace: 1000 } }
  plan.stages[2].allowance.finish = 13_000
  source = Behavior { speed: 5000, supply: 3_871_528 }
  outcomes = run_plan(plan, [source, sorter, Behavior { speed: 120 }], signals_at: [1000])
  expect outcomes.map(finished_by_itself) == [true, true, true]
  expect Processes.stages[2].handled.size == 3_871_528
}

test "being blocked before its turn earns a stage nothing" {
  // The writer has caught up by the time that the source ends, when 22 s are spare.
  source = Behavior { speed: 5000, supply: 1_000_000, awaits_signal: true, finish: 6000 }
  behaviors = [source, Behavior { speed: 5000, finish: 100_000 }, Behavior { speed: 200 }]
  plan = Chain { ..chain_of(3), deadline: 31_000, backlog_limit: each(10_000, 32 << 20) }
  outcomes = run_plan(plan, behaviors, signals_at: [1000])
  expect outcomes[0].ended_at == 7000 and Processes.stages[1].asked_at == [7000 + 500 + 22_000 / 2]
}

test "whatever the stages do, they're stopped in time and every byte is accounted for" (
  source: Quirks,
  middle: Middle,
  writer: Quirks,
  signal: Tenths,
) {
  set_time_limit(120s)
  behaviors = behaviors_of(source, middle, writer.behavior())
  outcomes = run_chain(behaviors, signals_at: [signal * 100])

  fakes = Processes.stages
  for position, fake in fakes {
    expect outcomes[position].ended_at <= countdown_start(outcomes, signal * 100) + 10_000
    expect fake.exit is not none or fake.killed_at is not none
    if fake.killed_at is some(at) { expect fake.asked_at.any(asked => asked < at) }
    if position == 0 { continue }

    written = fakes[position - 1].made
    expect fake.handled + outcomes[position].undelivered == written
    if fake.input_closed_at is not none { expect fake.handled == written }
  }

  // A writer that keeps up, and finishes in the time that it's allowed, is never cut short.
  keeps_up = writer.pace is :quick
    and behaviors[..behaviors.size - 1].all(above => above.growth is not :expands)
  if keeps_up and writer.finish <= 4 and writer.crashes_at is none {
    expect finished_by_itself(outcomes[outcomes.size - 1])
  }
}

test "a stage overruns only after its own time, and then gets its grace period and no more input" (
  source: Quirks,
  middle: Middle,
  writer: Quirks,
  signal: Tenths,
) {
  set_time_limit(120s)
  outcomes = run_chain(behaviors_of(source, middle, writer.behavior()), signals_at: [signal * 100])

  start = countdown_start(outcomes, signal * 100)
  var began = start
  for position, fake in Processes.stages {
    expect not fake.was_fed_after_signal
    if overran_at(position) is some(asked) {
      expect asked >= began + 500
      if fake.killed_at is some(killed) { expect killed >= asked + 250 }

      // The writer gets all the time that the others left.
      if position == outcomes.size - 1 { expect asked == start + 10_000 - 500 }
    }

    began = max(began, outcomes[position].ended_at)
  }
}

// Its own process was still there when its input was closed.
fn saw_end_of_input(fake: FakeStage) -> Bool {
  fake.input_closed_at is some(closed) and not (fake.forked_at is some(at) and at <= closed)
}

test "a stage is called clean just if it really read everything and exited properly" (
  source: Quirks,
  middle: Middle,
  writer: Quirks,
  signal: Tenths,
) {
  set_time_limit(120s)
  outcomes = run_chain(behaviors_of(source, middle, writer.behavior()), signals_at: [signal * 100])

  fakes = Processes.stages
  for position, fake in fakes {
    sent = if position == 0 { 0 } else { fakes[position - 1].made.size }
    read_all = position == 0 or (saw_end_of_input(fake) and fake.handled.size == sent)
    exited_properly =
      fake.exit == :exited(0) and overran_at(position) is none and not fake.behavior.leaves_strays
    expect verdict.concerns(outcomes[position]).is_empty() == (read_all and exited_properly)
    expect outcomes[position].received == sent

    // A stage that has been given up on may still end later.
    if outcomes[position].ending is some(ending) {
      expect ending.exit == fake.exit
    } else {
      expect fake.behavior.temper is :stuck and fake.killed_at is not none
    }
  }
}

// The time that the writer really needed for what was on its way to it.
fn writer_needed(at: Millis) -> Millis {
  Processes.writer_progress[at / tick].waiting.ceil_div(
    Processes.stages[Processes.stages.size - 1].behavior.speed
  )
}

// A real pipe shows no progress until a whole page of it has been read.
fn can_measure_writer(at: Millis) -> Bool {
  Processes.writer_progress[at / tick].read_count >= 4096
}

type Speed = Int where 1 <= it <= 300

test "however slow the writer is, no stage goes on past its own time while the writer needs it" (
  source: Quirks,
  middle: Middle,
  writer_speed: Speed,
  signal: Tenths,
) {
  set_time_limit(120s)
  behaviors = behaviors_of(source, middle, Behavior { speed: writer_speed, finish: 400 })
  outcomes = run_chain(behaviors, signals_at: [signal * 100])

  writer = outcomes.size - 1
  var began = countdown_start(outcomes, signal * 100)
  stop_by = began + 10_000
  for position, outcome in outcomes[..writer] {
    if outcome.ended_at <= began { continue }

    // It may be parked in place of being stopped, but only until the writer has been seen to
    // read steadily.
    last_running = (overran_at(position) else outcome.ended_at) - tick
    last_free = Processes.stages[position].awaited_at.last_where(at => at <= last_running) else 0
    longest_parked = 1500 + 2 * max(1000, 4096 / writer_speed).round_up(tick)
    last_left_alone = max(last_free, last_running - longest_parked)
    if last_left_alone >= began + 500 and can_measure_writer(last_left_alone) {
      // It can take 500 ms to be stopped, and each later stage's minimum is 1 s.
      later_count = outcomes[position + 1..].count(later => later.ended_at > last_left_alone)
      expect last_left_alone + 500 + 1000 * later_count + writer_needed(last_left_alone) <= stop_by
    }

    began = if outcome.force is :abandoned { outcome.ended_at + tick } else { outcome.ended_at }
  }

  // The writer is cut short only if there wasn't time for what had reached it.
  expect finished_by_itself(outcomes[writer]) or began + writer_needed(began) + 1000 > stop_by
}

fn was_hoarding(outcomes: [Outcome], position: Size, at: Millis) -> Bool {
  fake = Processes.stages[position]
  was_sent_input = fake.first_input_at is some(sent) and sent <= at
  has_written = fake.first_output_at is some(wrote) and wrote <= at
  outcomes[position].ended_at > at and was_sent_input and not has_written
}

test "a turn that's spent above a hoarding stage leaves half of the spare time to those below" (
  pace: Pace,
  temper: Temper,
  below: Hoarders,
  signal: Tenths,
) {
  set_time_limit(120s)
  var behaviors: List<Behavior> = [Behavior {}, Behavior { speed: pace.speed, temper }]
  for hoarder in below { behaviors.push(hoarder.behavior()) }
  behaviors.push(Behavior {})
  outcomes = run_chain(behaviors, signals_at: [signal * 100])

  writer = outcomes.size - 1
  var began = Processes.stages[0].asked_at[0]
  stop_by = began + 10_000
  for position, outcome in outcomes[..writer] {
    ended = outcome.ended_at
    if ended <= began { continue }
    if outcomes[writer].ended_at <= ended { break }  // No time is kept for a writer that has ended.

    // Each stage's minimum is 1 s.
    later_minimums = 1000 * outcomes[position + 1..].count(later => later.ended_at > began)
    spare = stop_by - began - 1000 - later_minimums
    for between in position + 1..writer {
      if was_hoarding(outcomes, between, began) and was_hoarding(outcomes, between, ended) {
        expect 2 * (stop_by - ended - later_minimums) >= spare
      }
    }

    // The turn after an abandoned stage's begins at the next step.
    began = if outcome.force is :abandoned { ended + tick } else { ended }
  }
}

// What has all of its output still to write when its turn begins.
type Laggard = source | sort

type Relays = Int where 0 <= it <= 2
type SlowSpeed = Int where 20 <= it <= 60
type BacklogLimit = Int where 1 <= it <= 100_000
type Workload = Int where 20 <= it <= 70

test "a stage that only waits for drain is stopped just if the stages below it need the time" (
  laggard: Laggard,
  relays: Relays,
  writer_speed: SlowSpeed,
  backlog_limit: BacklogLimit,
  seconds: Workload,
) {
  set_time_limit(120s)

  // The writer needs so many seconds of the 60. By itself, no other stage would need even one.
  supply = writer_speed * seconds * 1000
  var behaviors: List<Behavior> = match laggard {
    :source => [Behavior { ..sorter, supply, awaits_signal: true }]
    :sort => [Behavior { speed: 5000, supply }, sorter]
  }

  behaviors.grow_by(relays, Behavior { speed: 5000 })
  behaviors.push(Behavior { speed: writer_speed })
  plan = Chain { ..chain_of(behaviors.size), deadline: 61_000, backlog_limit }
  var backlog_times = List<List<Millis>>()
  outcomes = watch_plan(plan, behaviors, [2000], Map(), supervisor => {
    backlog_times.push(supervisor.members.map(member => member.demand().backlog_time))
  })

  writer = outcomes.size - 1
  for position, fake in Processes.stages[..writer] {
    asked = overran_at(position) else continue

    // The stages below may have their minimums of 1 s. The writer may have twice what it really
    // needs for all that's on its way, and those between may have their measured backlog times.
    on_its_way =
      fake.made.size - fake.unwritten - Processes.writer_progress[asked / tick].read_count
    between = backlog_times[asked / tick][position + 1..writer].sum()
    needed = 1000 * (writer - position) + 2 * on_its_way / writer_speed + between
    expect asked + 500 + needed >= 2000 + 60_000
  }
}

// Runs a sort that starts to write 2 MB well after its finish time, with 15 s left for the stages
// `below` it. It passes on its `header` at once, 11 s before the signal.
fn run_late_sort(header: Size, below: [Behavior], backlog_limit: Size) -> List<Outcome> {
  source = Behavior { speed: 5000, supply: 2_000_000, awaits_signal: true }
  sort = Behavior { ..sorter, header, sort_time: 4000 }
  plan = Chain { ..chain_of(2 + below.size), deadline: 20_000 + 1000 * below.size, backlog_limit }
  run_plan(plan, [source, sort] + below, signals_at: [11_000])
}

type FastSpeed = Int where 400 <= it <= 5000
type ShortTime = Int where 0 <= it <= 1000
type Percent = Int where 0 <= it < 100

// The stage that pauses, and what else is below the sort.
type Pauser = writer | writer_below_relay | relay

fn Pauser.behaviors(self, speed: Size, pause: Pause) -> List<Behavior> {
  (steady, pausing) = (Behavior { speed: 5000 }, Behavior { speed, pause })
  match self {
    :writer => [pausing]
    :writer_below_relay => [steady, pausing]
    :relay => [pausing, steady]
  }
}

table Room | backlog_limit: Size {
  little   | 100_000
  half     | 500_000
  plenty   | 32 << 20
}

test "with time for everything, a pause of up to a second gets no stage stopped" (
  pauser: Pauser,
  speed: FastSpeed,
  progress: Percent?,
  time: ShortTime,
  room: Room,
) {
  set_time_limit(120s)
  pause = Pause { after: 20_000 * (progress else 0) + 7, time }
  outcomes = run_late_sort(0, pauser.behaviors(speed, pause), room.backlog_limit)
  expect outcomes.all(finished_by_itself)
}

type ModestSpeed = Int where 4 <= it <= 60
type Load = Int where 25 <= it <= 140

test "a short pause gets no steady stage stopped, however full that leaves the pipe" (
  speed: ModestSpeed,
  load: Load,
  progress: Percent,
  time: ShortTime,
) {
  set_time_limit(120s)

  // The source writes for 6 s of the 30, at `load` percent of the writer's speed.
  rate = speed * load / 100
  source = Behavior { speed: rate, supply: 6000 * rate, temper: :ignores }
  writer = Behavior { speed, pause: Pause { after: 60 * rate * progress, time } }
  plan = Chain { ..chain_of(2), deadline: 31_000, backlog_limit: 32 << 20 }
  outcomes = run_plan(plan, [source, writer], signals_at: [0])
  expect outcomes.all(finished_by_itself)
}

test "a writer that's a little behind, in a pipe that never fills, gets no stage stopped" {
  source = Behavior { speed: 5, supply: 30_000, temper: :ignores }
  plan = Chain { ..chain_of(2), deadline: 31_000 }
  outcomes = run_plan(plan, [source, Behavior { speed: 4 }], signals_at: [0])
  expect outcomes.all(finished_by_itself)
}

type LongTime = Int where 1000 <= it <= 10_000

test "with time for everything, a pause that's been caught up from gets no stage stopped" (
  pauser: Pauser,
  speed: FastSpeed,
  header: Percent,
  time: LongTime,
  room: Room,
) {
  set_time_limit(120s)
  below = pauser.behaviors(speed, Pause { after: 0, time })
  outcomes = run_late_sort(5 + 1000 * header, below, room.backlog_limit)
  expect outcomes.all(finished_by_itself)
}

test "a steadily slow writer finishes below an endless stage, even if it has just fallen behind" {
  set_time_limit(120s)
  speed = each(10, 30, 100, 300)
  endless = Behavior { speed: each(2, 3, 5) * speed, temper: :ignores }
  plan = Chain { ..chain_of(2), deadline: 21_000, backlog_limit: 32 << 20 }
  outcomes = run_plan(plan, [endless, Behavior { speed }], signals_at: [each(0, 2000)])
  expect outcomes[0].force is :killed(_) and finished_by_itself(outcomes[1])
}

// In its finish time of 6 s, the slowest of these can only just record 64 KiB.
type SampleSpeed = Int where 11 <= it <= 100
type Factor = Int where 2 <= it <= 10
type Second = Int where 0 <= it <= 24

// Runs a writer that reads as the sample does, below a stage that has more than it can get through.
// The signal comes after 5 s.
fn run_sample_writer(speed: Size, above: Behavior) -> Outcome {
  behaviors = [Behavior { speed: 1200 }, above, Behavior { speed, read_size: samples.read_size }]
  run_plan(usual_chain_of(3), behaviors, signals_at: [5000])[2]
}

test "a steady sample writer finishes, whenever the stage above goes faster than it" (
  speed: SampleSpeed,
  load: Percent,
  factor: Factor,
  second: Second,
) {
  set_time_limit(120s)

  // The stage above can't be stopped for 7 s, or for 2 s after the writer falls behind. Any more
  // than this would be a flood in that time.
  most = if second < 7 { 2 } else if speed < 22 { 3 } else { 10 }
  surge = Surge { at: second * 1000, speed: speed * min(factor, most) }
  above = Behavior { speed: speed * load / 100, surge }
  expect finished_by_itself(run_sample_writer(speed, above))
}

test "a sample writer that has kept up finishes when the stage above speeds up" {
  above = Behavior { speed: 3, surge: Surge { at: 12_000, speed: 220 } }
  expect finished_by_itself(run_sample_writer(22, above))
}

test "a sample writer that's on its last pipeful isn't taken to have stalled" {
  source = Behavior { speed: 5000, supply: 68_000, finish: 7000, temper: :ignores }
  writer = Behavior { speed: 11, read_size: samples.read_size }
  outcomes = run_plan(usual_chain_of(2), [source, writer], signals_at: [0])
  expect outcomes.all(finished_by_itself)
}

test "a writer that really stalls on its last pipeful is soon taken to have" {
  source = Behavior { speed: 5000, supply: 68_000, finish: 100_000, temper: :ignores }
  writer = Behavior { pause: Pause { after: 4096, time: 100_000 } }
  _ = run_plan(usual_chain_of(2), [source, writer], signals_at: [0])
  expect overran_at(0) is some(asked) and 6000 + 1500 <= asked <= 6000 + 1600
}

type Pages = Int where 1 <= it <= 24

test "a sample stage's short pause gets no stage stopped, whatever the size of its batch" (
  pauser: Pauser,
  speed: SampleSpeed,
  pages: Pages,
  time: ShortTime,
) {
  set_time_limit(120s)

  // The source writes its batch after its finish time, and works on for 3 s more.
  source = Behavior {
    ..sorter,
    supply: pages * 4000,
    sort_time: 2500,
    finish: 5500,
    temper: :ignores,
  }

  below = pauser.behaviors(speed, Pause { after: 0, time })
    .map(behavior => Behavior { ..behavior, read_size: samples.read_size })

  // With this deadline, its share covers that even if the batch takes 9 s.
  plan = Chain { ..usual_chain_of(1 + below.size), deadline: 45_000 }
  outcomes = run_plan(plan, [source] + below, signals_at: [0])
  expect outcomes.all(finished_by_itself)
}

// A chain in which every stage but the source is line-for-line. A fake source's lines have 251
// bytes, apart from the first, which has 11.
fn labeled_chain_of(count: Size) -> Chain {
  var plan = chain_of(count)
  for edit stage in plan.stages[1..] { stage.is_line_for_line = true }
  plan
}

test "what a line-for-line stage read and hoarded is saved, with what it never read" {
  crashing = Behavior { ..sorter, speed: 10, crashes_at: 2000 }
  behaviors = [Behavior { supply: 100_000 }, crashing, Behavior {}]
  outcomes = run_plan(labeled_chain_of(3), behaviors, signals_at: [])
  expect outcomes[1].undelivered == Processes.stages[0].made
  expect outcomes[1].read_ahead == Processes.stages[1].handled.size
}

test "an unfinished last line is passed on just if its stage is clean" {
  leaves_strays = each(false, true)
  behaviors = [Behavior { supply: 11 + 251 + 40 }, Behavior { leaves_strays }, Behavior {}]
  outcomes = run_plan(labeled_chain_of(3), behaviors, signals_at: [])
  expect outcomes[1].undelivered.size == if leaves_strays { 40 } else { 0 }
  expect Processes.stages[2].handled + outcomes[1].undelivered == Processes.stages[0].made
}

test "a stage that has written only a part of a line isn't hoarding" {
  behaviors = [Behavior { supply: 5, awaits_signal: true }, Behavior {}, Behavior {}]
  _ = watch_plan(labeled_chain_of(3), behaviors, [1000], Map(), supervisor => {
    if Processes.now == 500 { expect not supervisor.is_hoarding(1) }
  })
}

fn ends_a_line(bytes: [u8]) -> Bool { bytes.is_empty() or bytes.ends_with("\n") }

test "whatever line-for-line stages do, each line comes out whole or is saved whole" (
  source: Quirks,
  middle: Hoarders,
  writer: Quirks,
  signal: Tenths,
) {
  set_time_limit(120s)
  behaviors = [source.behavior()]
    + middle.map(hoarder => Behavior { ..hoarder.behavior(), growth: :copies })
    + [writer.behavior()]
  outcomes = run_plan(labeled_chain_of(behaviors.size), behaviors, signals_at: [signal * 100])

  fakes = Processes.stages
  var passed_on = fakes[0].made[..]
  for position in 1..fakes.size {
    outcome = outcomes[position]
    expect outcome.received == passed_on.size and passed_on.ends_with(outcome.undelivered)
    handled = passed_on[..passed_on.size - outcome.undelivered.size]
    expect handled.size + (outcome.read_ahead else 0) == fakes[position].handled.size

    if position == fakes.size - 1 {
      expect ends_a_line(handled) or not outcome.was_input_open
      expect not outcome.undelivered[..outcome.read_ahead else 0].has('\n')
    } else {
      expect ends_a_line(handled) or verdict.concerns(outcome).is_empty()
      passed_on = handled
    }
  }
}

fn resumed_chain_of(count: Size) -> Chain { Chain { ..chain_of(count), has_source: false } }

fn numbered_lines(from: Int, to: Int) -> List<u8> {
  var text = ""
  for number in from..to { text.add("{number}\n") }
  text.into_bytes()
}

test "a stage gets its own saved input, however large, and then what the stage above writes" {
  (above, below) = (numbered_lines(100_000, 200_000), numbered_lines(0, 100_000))
  saved: SavedInput = Map.of_pairs([("s0", above), ("s2", below)])
  outcomes = run_plan(resumed_chain_of(3), [Behavior {}, Behavior {}, Behavior {}], [], saved)
  expect outcomes.all(finished_by_itself)
  expect Processes.stages[2].handled == below + above
  expect outcomes.map(outcome => outcome.received)
    == [above.size, above.size, below.size + above.size]
}

test "with no source, the first stage gets no signal until its turn is over" {
  count = each(1, 2)
  saved: SavedInput = Map.of_pairs([("s0", numbered_lines(0, 100_000))])
  behaviors = [Behavior { speed: 10 }, Behavior {}]
  outcomes = run_plan(resumed_chain_of(count), behaviors[..count], [1000], saved)

  // Any later stage keeps its minimum of 1 s.
  expect Processes.stages[0].asked_at == [10_500 - 1000 * (count - 1)]
  expect outcomes[1..].all(finished_by_itself)
}

test "a stage is hoarding even if the next one has saved input" {
  lines = numbered_lines(0, 100_000)
  saved: SavedInput = Map.of_pairs([("s0", lines), ("s2", lines[..10])])
  _ = run_plan(resumed_chain_of(3), [Behavior { speed: 1 }, sorter, Behavior {}], [1000], saved)
  expect Processes.stages[0].asked_at == [1000 + 500 + 7000 / 2]
}

// What the three stages of a resume do, and when the power fails.
data Attempt { first: Hoarder, second: Hoarder, writer: Quirks, signal: Tenths }
type Attempts = List<Attempt> where it.size <= 3

test "however resumes go, each is stopped in time and the lines come out once each, in order" (
  attempts: Attempts,
) {
  set_time_limit(120s)
  var plan = resumed_chain_of(3)
  for edit stage in plan.stages { stage.is_line_for_line = true }

  lines = numbered_lines(0, 30_000)
  var saved: SavedInput = Map.of_pairs([("s0", lines)]), recorded = List<u8>()
  for attempt in attempts {
    middle = [attempt.first, attempt.second].map(hoarder => Behavior {
      ..hoarder.behavior(),
      growth: :copies,
    })

    Processes.now = 0
    outcomes = run_plan(plan, middle + [attempt.writer.behavior()], [attempt.signal * 100], saved)
    expect outcomes.all(outcome => outcome.ended_at <= attempt.signal * 100 + 10_000)

    // The writer records each line that it has read whole.
    was_read = Processes.stages[2].handled
    if was_read.find_last('\n') is some(at) { recorded.extend(was_read[..at + 1]) }
    for outcome in outcomes { saved[outcome.name] = outcome.undelivered }
    expect recorded + saved["s2"] + saved["s1"] + saved["s0"] == lines
  }
}
