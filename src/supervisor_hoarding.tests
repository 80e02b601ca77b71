// The cap on a turn that's above a hoarding stage.
import ./budget { Millis }
import ./fake_processes { Behavior, FakeProcesses, Temper }
import ./outcome { Outcome }
import ./processes { Processes }
import ./quirks { Hoarders, Pace, Tenths }
import ./simulation { finished_by_itself, run_chain, run_plan, sorter, usual_chain_of }
import ./supervisor { tick }

with Processes = FakeProcesses {}

// Runs a sonar, a despiker, a third stage and a recorder. That leaves 14.25 s spare. The signal
// comes after 5 s.
fn run_survey(behaviors: [Behavior]) -> List<Outcome> {
  run_plan(usual_chain_of(4), behaviors, signals_at: [5000])
}

// A stage that handles this many 12-byte readings in each second.
fn at_rate(rate: Size) -> Behavior { Behavior { speed: rate * 12 / 1000 } }

test "a slow stage above a sort gets half of the spare time, and the writer finishes" {
  outcomes = run_survey([at_rate(20_000), at_rate(2000), sorter, at_rate(2500)])
  fakes = Processes.stages

  // The sonar takes 10 ms of the spare time to stop.
  expect outcomes[0].ended_at == 5010 and fakes[1].asked_at == [5010 + 2000 + 14_240 / 2]
  expect outcomes.map(finished_by_itself) == [true, false, true, true]
  expect fakes[3].handled + outcomes[1].undelivered == fakes[0].handled
  expect 20_400 <= outcomes[3].ended_at - 5000 <= 20_600
}

test "a stage above a sort that needs less than half of the spare time finishes" {
  outcomes = run_survey([at_rate(4000), at_rate(2000), sorter, at_rate(2500)])
  expect outcomes.all(finished_by_itself)
  expect 5000 <= outcomes[1].ended_at - 5000 <= 5100
}

test "with nothing hoarding, a slow stage may have all the spare time" {
  _ = run_survey([at_rate(20_000), at_rate(2000), Behavior {}, Behavior {}])
  expect Processes.stages[1].asked_at == [5000 + 16_250]
}

test "a stage isn't capped for hoarding its own output" {
  slow_sorter = Behavior { ..sorter, speed: at_rate(2000).speed }
  outcomes = run_survey([at_rate(7000), slow_sorter, Behavior { speed: 5000 }, Behavior {}])
  expect outcomes.all(finished_by_itself)
  expect 12_500 <= outcomes[1].ended_at - 5000 <= 12_700
}

// Returns when a slow stage above these is asked to stop. Its turn begins at 1010, and all have
// to be gone by 11,000. With three stages below it, 5,990 ms are spare.
fn slow_stage_asked_at(below: [Behavior]) -> Millis {
  above: List<Behavior> = [Behavior { speed: 1000 }, Behavior { speed: 1 }]
  _ = run_chain(above + below, signals_at: [1000])
  Processes.stages[1].asked_at[0]
}

const capped_ask = (1010 + 500 + 5990 / 2).round_up(tick)
const uncapped_ask = 1010 + 500 + 5990

test "the cap lifts once the hoarding stage has written something" {
  below = [Behavior {}, Behavior { hoards_until: 3000 }, Behavior {}]
  expect slow_stage_asked_at(below) == uncapped_ask
}

test "the cap lifts once the hoarding stage or the writer has ended" {
  below = each(
    [Behavior {}, Behavior { ..sorter, crashes_at: 3000 }, Behavior { finish: 9000 }],
    [sorter, Behavior {}, Behavior { crashes_at: 3000 }],
  )

  // The stage that ended no longer needs its minimum.
  expect slow_stage_asked_at(below) == uncapped_ask + 1000
}

test "a stage that starts hoarding during a turn doesn't keep the cap on" {
  below = [Behavior { hoards_until: 3000 }, sorter, Behavior {}]
  expect slow_stage_asked_at(below) == uncapped_ask
}

test "the cap stays where it began when another stage ends" {
  below = [sorter, Behavior { crashes_at: 3000 }, Behavior { finish: 9000 }]
  expect slow_stage_asked_at(below) == capped_ask
}

test "a turn that began uncapped stays uncapped" {
  late_starter = Behavior { speed: 1, hoards_until: 2000 }
  behaviors = [Behavior { speed: 1000 }, late_starter, sorter, Behavior {}, Behavior {}]
  _ = run_chain(behaviors, signals_at: [1000])
  expect Processes.stages[1].asked_at == [uncapped_ask]
}

fn was_hoarding(outcomes: [Outcome], position: Size, at: Millis) -> Bool {
  fake = Processes.stages[position]
  was_sent_input = fake.first_input_at is some(sent) and sent <= at
  has_written = fake.first_output_at is some(wrote) and wrote <= at
  outcomes[position].ended_at > at and was_sent_input and not has_written
}

test "a turn that's spent above a hoarding stage leaves half of the spare time to those below" (
  pace: Pace,
  temper: Temper,
  below: Hoarders,
  signal: Tenths,
) {
  set_time_limit(120s)
  var behaviors: List<Behavior> = [Behavior {}, Behavior { speed: pace.speed, temper }]
  for hoarder in below { behaviors.push(hoarder.behavior()) }
  behaviors.push(Behavior {})
  outcomes = run_chain(behaviors, signals_at: [signal * 100])

  writer = outcomes.size - 1
  var began = Processes.stages[0].asked_at[0]
  stop_by = began + 10_000
  for position, outcome in outcomes[..writer] {
    ended = outcome.ended_at
    if ended <= began { continue }
    if outcomes[writer].ended_at <= ended { break }  // No time is kept for a writer that has ended.

    // Each stage's minimum is 1 s.
    later_minimums = 1000 * outcomes[position + 1..].count(later => later.ended_at > began)
    spare = stop_by - began - 1000 - later_minimums
    for between in position + 1..writer {
      if was_hoarding(outcomes, between, began) and was_hoarding(outcomes, between, ended) {
        expect 2 * (stop_by - ended - later_minimums) >= spare
      }
    }

    // The turn after an abandoned stage's begins at the next step.
    began = if outcome.force is :abandoned { ended + tick } else { ended }
  }
}
