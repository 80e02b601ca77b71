fn file_with(deadline: Duration, names: [Text]) -> ChainFile {
  stages = names.map(name => StageEntry { name, command: ["cat"] })
  ChainFile { deadline_seconds: deadline, stages }
}

test "the writer gets a fifth of the deadline to finish, and the others 2 seconds" {
  chain = file_with(60s, ["a", "b", "c"]).chain()
  expect chain.stages.map(stage => stage.allowance.finish) == [2000, 2000, 12_000]
  expect chain.deadline == 60_000 and chain.save_time == 5000
}

test "the deadline has to cover every stage's minimum, and the time for saving" {
  var file = file_with(10.5s, ["a", "b"])
  file.stages[1].finish_seconds = 1s
  expect file.chain() succeeds

  file.deadline_seconds -= 1ms
  expect file.chain() fails :deadline_too_short(10_500)
}

expect file_with(60s, ["a"]).chain() fails :too_few_stages
expect file_with(60s, ["a", "b", "a"]).chain() fails :repeated_name("a")
expect is_name("beam_former-2") and not is_name("") and not is_name("../up")
