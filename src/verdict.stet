// Decides whether a stage was clean, and if not, where its data may be missing.
import ./outcome { Outcome }

pub type Concern =
  | overran
  | survived_kill
  | failed(code: Int)
  | ended_by_signal(number: Int)
  | ended_before_input
  | left_strays
  | output_held_open
  | left_input_unread

// A stage is clean if there are none.
pub fn concerns(outcome: Outcome) -> List<Concern> {
  claim result.is_empty()
    == (outcome.undelivered.is_empty()
      and not outcome.was_input_open
      and not outcome.exited_early
      and not outcome.was_output_open
      and outcome.force is :unforced
      and outcome.ending is some(ending)
      and ending.exit is :exited(0)
      and not ending.left_strays)

  // Input that was never read is always pointed out, whatever else went wrong.
  claim result.has(:left_input_unread) == (outcome.undelivered.size > 0)

  // So is an early exit, even if its descendants went on to overrun.
  claim if outcome.exited_early { result.has(:ended_before_input) }

  var found = List<Concern>()
  if outcome.exited_early or (outcome.was_input_open and outcome.force is :unforced) {
    found.push(:ended_before_input)
  }

  if outcome.force is not :unforced { found.push(:overran) }

  if outcome.ending is some(ending) {
    match ending.exit {
      :exited(0) => {}
      :exited(code) => found.push(:failed(code))
      :killed(number) => found.push(:ended_by_signal(number))
    }

    if ending.left_strays { found.push(:left_strays) }
  } else {
    found.push(:survived_kill)
  }

  if outcome.was_output_open { found.push(:output_held_open) }
  if not outcome.undelivered.is_empty() { found.push(:left_input_unread) }
  found
}
