// Each stage here has a minimum of 2 s: 1 s to finish, and 1 s to be stopped.
fn demand(backlog_time: Millis) -> Demand {
  Demand { allowance: Allowance { finish: 1000, grace: 750 }, backlog_time }
}

// Returns when the first of these stages is asked to stop, if all have to be gone after 36 s.
fn first_ask(backlog_times: [Millis], turn_began: Millis = 0) -> Int {
  turn_cutoff(demand(backlog_times[0]), backlog_times[1..].map(demand), turn_began, 36_000).ask_at
}

test "idle stages share the 30 spare seconds equally" {
  expect first_ask([0, 0, 0]) == 1000 + 10_000
}

test "a stage gets its backlog time, and a share of the surplus" {
  expect first_ask([12_000, 6000, 3000]) == 1000 + 12_000 + 3000
}

test "when time is short, the writer is served in full and the others by their backlogs" {
  expect first_ask([90_000, 30_000, 10_000]) == 1000 + 15_000
}

test "a writer that needs all the spare time leaves the first stage just its minimum" {
  expect first_ask([1 << 50, 0, each(30_000, 1 << 50)]) == 1000
}

test "the writer gets whatever is left when its turn comes" {
  expect first_ask([0], turn_began: each(0, 20_000)) == 35_000
}

test "a turn that begins late doesn't run into the writer's minimum" {
  cutoff = turn_cutoff(demand(5000), [demand(0)], 35_000, 36_000)
  expect cutoff == Cutoff { ask_at: 33_000, kill_by: 33_750 }
}
