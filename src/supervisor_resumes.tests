// A chain that starts with saved input, and has no source.
import ./chain { Chain }
import ./fake_processes { Behavior, FakeProcesses }
import ./processes { Processes }
import ./quirks { Hoarder, Quirks, Tenths }
import ./saved_input { SavedInput }
import ./simulation { chain_of, finished_by_itself, run_plan, sorter }

with Processes = FakeProcesses {}

fn resumed_chain_of(count: Size) -> Chain { Chain { ..chain_of(count), has_source: false } }

fn numbered_lines(from: Int, to: Int) -> List<u8> {
  var text = ""
  for number in from..to { text.add("{number}\n") }
  text.into_bytes()
}

test "a stage gets its own saved input, however large, and then what the stage above writes" {
  (above, below) = (numbered_lines(100_000, 200_000), numbered_lines(0, 100_000))
  saved: SavedInput = Map.of_pairs([("s0", above), ("s2", below)])
  outcomes = run_plan(resumed_chain_of(3), [Behavior {}, Behavior {}, Behavior {}], [], saved)
  expect outcomes.all(finished_by_itself)
  expect Processes.stages[2].handled == below + above
  expect outcomes.map(outcome => outcome.received)
    == [above.size, above.size, below.size + above.size]
}

test "with no source, the first stage gets no signal until its turn is over" {
  count = each(1, 2)
  saved: SavedInput = Map.of_pairs([("s0", numbered_lines(0, 100_000))])
  behaviors = [Behavior { speed: 10 }, Behavior {}]
  outcomes = run_plan(resumed_chain_of(count), behaviors[..count], [1000], saved)

  // Any later stage keeps its minimum of 1 s.
  expect Processes.stages[0].asked_at == [10_500 - 1000 * (count - 1)]
  expect outcomes[1..].all(finished_by_itself)
}

test "a stage is hoarding even if the next one has saved input" {
  lines = numbered_lines(0, 100_000)
  saved: SavedInput = Map.of_pairs([("s0", lines), ("s2", lines[..10])])
  _ = run_plan(resumed_chain_of(3), [Behavior { speed: 1 }, sorter, Behavior {}], [1000], saved)
  expect Processes.stages[0].asked_at == [1000 + 500 + 7000 / 2]
}

// What the three stages of a resume do, and when the power fails.
data Attempt { first: Hoarder, second: Hoarder, writer: Quirks, signal: Tenths }
type Attempts = List<Attempt> where it.size <= 3

test "however resumes go, each is stopped in time and the lines come out once each, in order" (
  attempts: Attempts,
) {
  set_time_limit(120s)
  var plan = resumed_chain_of(3)
  for edit stage in plan.stages { stage.is_line_for_line = true }

  lines = numbered_lines(0, 30_000)
  var saved: SavedInput = Map.of_pairs([("s0", lines)]), recorded = List<u8>()
  for attempt in attempts {
    middle = [attempt.first, attempt.second].map(hoarder => Behavior {
      ..hoarder.behavior(),
      growth: :copies,
    })

    Processes.now = 0
    outcomes = run_plan(plan, middle + [attempt.writer.behavior()], [attempt.signal * 100], saved)
    expect outcomes.all(outcome => outcome.ended_at <= attempt.signal * 100 + 10_000)

    // The writer records each line that it has read whole.
    was_read = Processes.stages[2].handled
    if was_read.find_last('\n') is some(at) { recorded.extend(was_read[..at + 1]) }
    for outcome in outcomes { saved[outcome.name] = outcome.undelivered }
    expect recorded + saved["s2"] + saved["s1"] + saved["s0"] == lines
  }
}
