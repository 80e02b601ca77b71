import ./budget { Allowance }

// Four stages with a minimum of 2 s each, of which only the first has a backlog.
fn demands(backlog_time: Millis) -> List<Demand> {
  idle = Demand { allowance: Allowance { finish: 1000, grace: 750 }, backlog_time: 0 }
  [Demand { ..idle, backlog_time }, idle, idle, idle]
}

// This leaves those stages 20 s spare.
fn new_countdown() -> Countdown { Countdown.start(:signal(:pwr), 0, 28_000) }

test "a turn is capped until the last of its holders has stopped holding" {
  var countdown = new_countdown()
  expect countdown.cutoffs(0, 0, demands(60_000), holders: [1, 2])[0].ask_at == 1000 + 10_000
  expect countdown.cutoffs(10, 0, demands(60_000), holders: [2])[0].ask_at == 1000 + 10_000
  expect countdown.cutoffs(20, 0, demands(60_000), holders: [])[0].ask_at == 1000 + 20_000
}

test "a cap doesn't raise a share that's less than half" {
  var countdown = new_countdown()
  expect countdown.cutoffs(0, 0, demands(0), holders: [1])[0].ask_at == 1000 + 5000
}
