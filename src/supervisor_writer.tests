// A slow early stage never eats the time that the writer needs.
import ./budget { Millis }
import ./chain { Chain }
import ./fake_processes { Behavior, FakeProcesses, Surge }
import ./outcome { Outcome }
import ./processes { Processes }
import ./quirks { Middle, Percent, Quirks, SampleSpeed, Tenths, behaviors_of }
import ./samples
import ./simulation {
  chain_of, countdown_start, finished_by_itself, overran_at, run_chain, run_plan, usual_chain_of,
}
import ./supervisor { tick }

with Processes = FakeProcesses {}

test "a slow stage is stopped in time for the writer to get through its backlog" {
  // Given all the time that it could use, the middle stage would swamp the writer.
  behaviors = [
    Behavior { speed: 1000 },
    Behavior { speed: 40 },
    Behavior { speed: 20, finish: 500 },
  ]
  outcomes = run_chain(behaviors, signals_at: [3000])
  expect outcomes[1].force is :asked(_)
  expect finished_by_itself(outcomes[2]) and outcomes[2].undelivered.is_empty()
}

// The time that the writer really needed for what was on its way to it.
fn writer_needed(at: Millis) -> Millis {
  Processes.writer_progress[at / tick].waiting.ceil_div(
    Processes.stages[Processes.stages.size - 1].behavior.speed
  )
}

// A real pipe shows no progress until a whole page of it has been read.
fn can_measure_writer(at: Millis) -> Bool {
  Processes.writer_progress[at / tick].read_count >= 4096
}

type Speed = Int where 1 <= it <= 300

test "however slow the writer is, no stage goes on past its own time while the writer needs it" (
  source: Quirks,
  middle: Middle,
  writer_speed: Speed,
  signal: Tenths,
) {
  set_time_limit(120s)
  behaviors = behaviors_of(source, middle, Behavior { speed: writer_speed, finish: 400 })
  outcomes = run_chain(behaviors, signals_at: [signal * 100])

  writer = outcomes.size - 1
  var began = countdown_start(outcomes, signal * 100)
  stop_by = began + 10_000
  for position, outcome in outcomes[..writer] {
    if outcome.ended_at <= began { continue }

    // It may be parked in place of being stopped, but only until the writer has been seen to
    // read steadily.
    last_running = (overran_at(position) else outcome.ended_at) - tick
    last_free = Processes.stages[position].awaited_at.last_where(at => at <= last_running) else 0
    longest_parked = 1500 + 2 * max(1000, 4096 / writer_speed).round_up(tick)
    last_left_alone = max(last_free, last_running - longest_parked)
    if last_left_alone >= began + 500 and can_measure_writer(last_left_alone) {
      // It can take 500 ms to be stopped, and each later stage's minimum is 1 s.
      later_count = outcomes[position + 1..].count(later => later.ended_at > last_left_alone)
      expect last_left_alone + 500 + 1000 * later_count + writer_needed(last_left_alone) <= stop_by
    }

    began = if outcome.force is :abandoned { outcome.ended_at + tick } else { outcome.ended_at }
  }

  // The writer is cut short only if there wasn't time for what had reached it.
  expect finished_by_itself(outcomes[writer]) or began + writer_needed(began) + 1000 > stop_by
}

test "a steadily slow writer finishes below an endless stage, even if it has just fallen behind" {
  set_time_limit(120s)
  speed = each(10, 30, 100, 300)
  endless = Behavior { speed: each(2, 3, 5) * speed, temper: :ignores }
  plan = Chain { ..chain_of(2), deadline: 21_000, backlog_limit: 32 << 20 }
  outcomes = run_plan(plan, [endless, Behavior { speed }], signals_at: [each(0, 2000)])
  expect outcomes[0].force is :killed(_) and finished_by_itself(outcomes[1])
}

type Factor = Int where 2 <= it <= 10
type Second = Int where 0 <= it <= 24

// Runs a writer that reads as the sample does, below a stage that has more than it can get through.
// The signal comes after 5 s.
fn run_sample_writer(speed: Size, above: Behavior) -> Outcome {
  behaviors = [Behavior { speed: 1200 }, above, Behavior { speed, read_size: samples.read_size }]
  run_plan(usual_chain_of(3), behaviors, signals_at: [5000])[2]
}

test "a steady sample writer finishes, whenever the stage above goes faster than it" (
  speed: SampleSpeed,
  load: Percent,
  factor: Factor,
  second: Second,
) {
  set_time_limit(120s)

  // The stage above can't be stopped for 7 s, or for 2 s after the writer falls behind. Any more
  // than this would be a flood in that time.
  most = if second < 7 { 2 } else if speed < 22 { 3 } else { 10 }
  surge = Surge { at: second * 1000, speed: speed * min(factor, most) }
  above = Behavior { speed: speed * load / 100, surge }
  expect finished_by_itself(run_sample_writer(speed, above))
}

test "a sample writer that has kept up finishes when the stage above speeds up" {
  above = Behavior { speed: 3, surge: Surge { at: 12_000, speed: 220 } }
  expect finished_by_itself(run_sample_writer(22, above))
}
