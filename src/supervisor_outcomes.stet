// Turns what the supervisor knows of each stage into its outcome.
part of supervisor

// This closes each input that's still open, so it has to wait until every stage has ended.
pub fn Supervisor.into_outcomes(take self) -> List<Outcome> {
  proved require @is_done()

  claim result.size == (old @members).size
  claim every position, outcome in result { (old @members)[position].is_told_by(outcome) }

  var outcomes = List<Outcome>()
  for member in take @members { outcomes.push(member.into_outcome()) }

  outcomes
}

fn Member.into_outcome(take self) -> Outcome {
  claim (old self).is_told_by(result)

  outcome = @outcome_so_far(@end else panic("every stage has ended"))
  link = take @input else return outcome
  (undelivered, read_ahead) = link.take_undelivered()
  Outcome { ..outcome, undelivered, read_ahead }
}

// This lacks the undelivered input. It's enough for the verdict, since a stage can only leave some
// unread if its input is still open.
fn Member.outcome_so_far(self, end: End) -> Outcome {
  Outcome {
    name: @stage.name,
    ended_at: end.at,
    ending: end.ending,
    force: @force,
    received: @input?.received else 0,
    undelivered: [],
    was_input_open: @is_input_open(),
    exited_early: @exited_early(),
    was_output_open: @is_output_open,
  }
}
