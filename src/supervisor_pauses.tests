// A later stage that has only paused, or looks as if it has, gets no stage stopped.
import ./chain { Chain }
import ./fake_processes { Behavior, FakeProcesses, Pause }
import ./outcome { Outcome }
import ./processes { Processes }
import ./quirks { Percent, SampleSpeed }
import ./samples
import ./simulation { chain_of, finished_by_itself, overran_at, run_plan, sorter, usual_chain_of }

with Processes = FakeProcesses {}

// Runs a sort that starts to write 2 MB well after its finish time, with 15 s left for the stages
// `below` it. It passes on its `header` at once, 11 s before the signal.
fn run_late_sort(header: Size, below: [Behavior], backlog_limit: Size) -> List<Outcome> {
  source = Behavior { speed: 5000, supply: 2_000_000, awaits_signal: true }
  sort = Behavior { ..sorter, header, sort_time: 4000 }
  plan = Chain { ..chain_of(2 + below.size), deadline: 20_000 + 1000 * below.size, backlog_limit }
  run_plan(plan, [source, sort] + below, signals_at: [11_000])
}

type FastSpeed = Int where 400 <= it <= 5000
type ShortTime = Int where 0 <= it <= 1000

// The stage that pauses, and what else is below the sort.
type Pauser = writer | writer_below_relay | relay

fn Pauser.behaviors(self, speed: Size, pause: Pause) -> List<Behavior> {
  (steady, pausing) = (Behavior { speed: 5000 }, Behavior { speed, pause })
  match self {
    :writer => [pausing]
    :writer_below_relay => [steady, pausing]
    :relay => [pausing, steady]
  }
}

table Room | backlog_limit: Size {
  little   | 100_000
  half     | 500_000
  plenty   | 32 << 20
}

test "with time for everything, a pause of up to a second gets no stage stopped" (
  pauser: Pauser,
  speed: FastSpeed,
  progress: Percent?,
  time: ShortTime,
  room: Room,
) {
  set_time_limit(120s)
  pause = Pause { after: 20_000 * (progress else 0) + 7, time }
  outcomes = run_late_sort(0, pauser.behaviors(speed, pause), room.backlog_limit)
  expect outcomes.all(finished_by_itself)
}

type ModestSpeed = Int where 4 <= it <= 60
type Load = Int where 25 <= it <= 140

test "a short pause gets no steady stage stopped, however full that leaves the pipe" (
  speed: ModestSpeed,
  load: Load,
  progress: Percent,
  time: ShortTime,
) {
  set_time_limit(120s)

  // The source writes for 6 s of the 30, at `load` percent of the writer's speed.
  rate = speed * load / 100
  source = Behavior { speed: rate, supply: 6000 * rate, temper: :ignores }
  writer = Behavior { speed, pause: Pause { after: 60 * rate * progress, time } }
  plan = Chain { ..chain_of(2), deadline: 31_000, backlog_limit: 32 << 20 }
  outcomes = run_plan(plan, [source, writer], signals_at: [0])
  expect outcomes.all(finished_by_itself)
}

test "a writer that's a little behind, in a pipe that never fills, gets no stage stopped" {
  source = Behavior { speed: 5, supply: 30_000, temper: :ignores }
  plan = Chain { ..chain_of(2), deadline: 31_000 }
  outcomes = run_plan(plan, [source, Behavior { speed: 4 }], signals_at: [0])
  expect outcomes.all(finished_by_itself)
}

type LongTime = Int where 1000 <= it <= 10_000

test "with time for everything, a pause that's been caught up from gets no stage stopped" (
  pauser: Pauser,
  speed: FastSpeed,
  header: Percent,
  time: LongTime,
  room: Room,
) {
  set_time_limit(120s)
  below = pauser.behaviors(speed, Pause { after: 0, time })
  outcomes = run_late_sort(5 + 1000 * header, below, room.backlog_limit)
  expect outcomes.all(finished_by_itself)
}

test "a sample writer that's on its last pipeful isn't taken to have stalled" {
  source = Behavior { speed: 5000, supply: 68_000, finish: 7000, temper: :ignores }
  writer = Behavior { speed: 11, read_size: samples.read_size }
  outcomes = run_plan(usual_chain_of(2), [source, writer], signals_at: [0])
  expect outcomes.all(finished_by_itself)
}

test "a writer that really stalls on its last pipeful is soon taken to have" {
  source = Behavior { speed: 5000, supply: 68_000, finish: 100_000, temper: :ignores }
  writer = Behavior { pause: Pause { after: 4096, time: 100_000 } }
  _ = run_plan(usual_chain_of(2), [source, writer], signals_at: [0])
  expect overran_at(0) is some(asked) and 6000 + 1500 <= asked <= 6000 + 1600
}

type Pages = Int where 1 <= it <= 24

test "a sample stage's short pause gets no stage stopped, whatever the size of its batch" (
  pauser: Pauser,
  speed: SampleSpeed,
  pages: Pages,
  time: ShortTime,
) {
  set_time_limit(120s)

  // The source writes its batch after its finish time, and works on for 3 s more.
  source = Behavior {
    ..sorter,
    supply: pages * 4000,
    sort_time: 2500,
    finish: 5500,
    temper: :ignores,
  }

  below = pauser.behaviors(speed, Pause { after: 0, time })
    .map(behavior => Behavior { ..behavior, read_size: samples.read_size })

  // With this deadline, its share covers that even if the batch takes 9 s.
  plan = Chain { ..usual_chain_of(1 + below.size), deadline: 45_000 }
  outcomes = run_plan(plan, [source] + below, signals_at: [0])
  expect outcomes.all(finished_by_itself)
}
