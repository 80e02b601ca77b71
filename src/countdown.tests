import ./budget { Allowance }

// Four stages with a minimum of 2 s each, of which only the first has a backlog.
fn demands(backlog_time: Millis) -> List<Demand> {
  idle = Demand { allowance: Allowance { finish: 1000, grace: 750 }, backlog_time: 0 }
  [Demand { ..idle, backlog_time }, idle, idle, idle]
}

// This leaves those stages 20 s spare.
fn new_countdown() -> Countdown { Countdown.start(:signal(:pwr), 0, 28_000) }

// Returns when the first stage is asked to stop, as it's worked out `at` that time.
fn Countdown.ask_at(
  edit self,
  at: Millis,
  needs: [Demand],
  hoarders: [Size] = [],
  is_blocked: Bool = false,
) -> Int {
  @divide_time(at, 4 - needs.size, needs, hoarders, is_blocked)[0].ask_at
}

test "a turn is capped until the last of its hoarders has stopped hoarding" {
  var countdown = new_countdown()
  expect countdown.ask_at(0, demands(60_000), hoarders: [1, 2]) == 1000 + 10_000
  expect countdown.ask_at(10, demands(60_000), hoarders: [2]) == 1000 + 10_000
  expect countdown.ask_at(20, demands(60_000), hoarders: []) == 1000 + 20_000
}

test "a cap doesn't raise a share that's less than half" {
  var countdown = new_countdown()
  expect countdown.ask_at(0, demands(0), hoarders: [1]) == 1000 + 5000
}

test "each spell of being blocked is added to the turn" {
  var countdown = new_countdown()
  expect countdown.ask_at(0, demands(0), is_blocked: true) == 6000
  expect countdown.ask_at(700, demands(0)) == 6000 + 700
  expect countdown.ask_at(2000, demands(0), is_blocked: true) == 6000 + 700
  expect countdown.ask_at(2050, demands(0), is_blocked: true) == 6000 + 750
}

test "the next turn inherits no time for being blocked" {
  var countdown = new_countdown()
  for at in [0, 2000] { _ = countdown.ask_at(at, demands(0), is_blocked: true) }
  expect countdown.ask_at(4000, demands(0)[1..], is_blocked: true) == 4000 + 1000 + 6000
}

// Returns the cutoff of a stage that has been blocked for the first 19 s of its turn.
fn after_long_block(backlog_times: [Millis], hoarders: [Size] = []) -> Int {
  var countdown = new_countdown()
  needs = backlog_times.map(backlog_time => demands(backlog_time)[0])
  _ = countdown.ask_at(0, needs, hoarders, is_blocked: true)
  countdown.ask_at(19_000, needs, hoarders)
}

test "the added time leaves every later stage its backlog time" {
  expect after_long_block([0, 1000, 2000, 4000]) == 1000 + 20_000 - 7000
}

test "with no surplus, a turn that's blocked is neither longer nor shorter" {
  expect after_long_block([1000, 20_000, 0, 4000]) == 1000 + 16_000 / 2
  expect after_long_block([0, 0, 0, 30_000]) == 1000
}

test "the added time stops at the cap" {
  expect after_long_block([0, 0, 0, 0], hoarders: [2]) == 1000 + 10_000
}

test "a backlog time that's in doubt parks the stage, and a sure one ends it" {
  var countdown = new_countdown(), needs = demands(0)
  _ = countdown.ask_at(0, needs)
  needs[3] = Demand { ..needs[3], backlog_time: 30_000, doubted_time: 30_000 }
  expect countdown.ask_at(2000, needs) == 6000 and countdown.is_parked(0)

  // If the writer catches up, the time for which it was parked is added to the turn.
  backlog_time = each(0, 30_000)
  needs[3] = Demand { ..needs[3], backlog_time, doubted_time: 0 }
  expect countdown.ask_at(2500, needs) == if backlog_time == 0 { 6000 + 500 } else { 1000 }
  expect not countdown.is_parked(0)
}
