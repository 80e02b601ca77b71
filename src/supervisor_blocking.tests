// A stage that a full backlog blocks, and the time that it gets back.
import ./budget { Allowance, Millis }
import ./chain { Chain }
import ./fake_processes { Behavior, FakeProcesses }
import ./processes { Processes }
import ./simulation {
  chain_of, finished_by_itself, overran_at, run_chain, run_plan, sorter, watch_plan,
}
import ./supervisor { backlog_times_of, tick }

with Processes = FakeProcesses {}

test "a full backlog blocks the stage above it" {
  outcomes = run_chain([Behavior { supply: 1_000_000, speed: 5000 }, Behavior {}])

  // The writer has to read all but the backlog and a few pipefuls before the source can end.
  expect outcomes[0].ended_at >= (1_000_000 - 200_000 - 3 * 65_536) / 100
  expect Processes.stages[1].handled.size == 1_000_000
}

test "a sort that's only waiting for its output to be taken isn't stopped with time to spare" {
  // This is slow/blocked_volume.sh, with about a 32nd of its bytes and of its writer's speed.
  var plan = Chain { ..chain_of(3), deadline: 65_000, save_time: 2000, backlog_limit: 1 << 20 }
  for edit stage in plan.stages { stage.allowance = Allowance { finish: 2000, grace: 1000 } }
  plan.stages[2].allowance.finish = 13_000
  source = Behavior { speed: 5000, supply: 3_871_528 }
  outcomes = run_plan(plan, [source, sorter, Behavior { speed: 120 }], signals_at: [1000])
  expect outcomes.map(finished_by_itself) == [true, true, true]
  expect Processes.stages[2].handled.size == 3_871_528
}

test "being blocked before its turn earns a stage nothing" {
  // The writer has caught up by the time that the source ends, when 22 s are spare.
  source = Behavior { speed: 5000, supply: 1_000_000, awaits_signal: true, finish: 6000 }
  behaviors = [source, Behavior { speed: 5000, finish: 100_000 }, Behavior { speed: 200 }]
  plan = Chain { ..chain_of(3), deadline: 31_000, backlog_limit: each(10_000, 32 << 20) }
  outcomes = run_plan(plan, behaviors, signals_at: [1000])
  expect outcomes[0].ended_at == 7000 and Processes.stages[1].asked_at == [7000 + 500 + 22_000 / 2]
}

// What has all of its output still to write when its turn begins.
type Laggard = source | sort

type Relays = Int where 0 <= it <= 2
type SlowSpeed = Int where 20 <= it <= 60
type BacklogLimit = Int where 1 <= it <= 100_000
type Workload = Int where 20 <= it <= 70

test "a stage that only waits for drain is stopped just if the stages below it need the time" (
  laggard: Laggard,
  relays: Relays,
  writer_speed: SlowSpeed,
  backlog_limit: BacklogLimit,
  seconds: Workload,
) {
  set_time_limit(120s)

  // The writer needs so many seconds of the 60. By itself, no other stage would need even one.
  supply = writer_speed * seconds * 1000
  var behaviors: List<Behavior> = match laggard {
    :source => [Behavior { ..sorter, supply, awaits_signal: true }]
    :sort => [Behavior { speed: 5000, supply }, sorter]
  }

  behaviors.grow_by(relays, Behavior { speed: 5000 })
  behaviors.push(Behavior { speed: writer_speed })
  plan = Chain { ..chain_of(behaviors.size), deadline: 61_000, backlog_limit }
  var backlog_times = List<List<Millis>>()
  outcomes = watch_plan(plan, behaviors, [2000], Map(), supervisor => {
    backlog_times.push(backlog_times_of(supervisor))
  })

  writer = outcomes.size - 1
  for position, fake in Processes.stages[..writer] {
    asked = overran_at(position) else continue

    // The stages below may have their minimums of 1 s. The writer may have twice what it really
    // needs for all that's on its way, and those between may have their measured backlog times.
    on_its_way =
      fake.made.size - fake.unwritten - Processes.writer_progress[asked / tick].read_count
    between = backlog_times[asked / tick][position + 1..writer].sum()
    needed = 1000 * (writer - position) + 2 * on_its_way / writer_speed + between
    expect asked + 500 + needed >= 2000 + 60_000
  }
}
