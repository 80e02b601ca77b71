// A stage that read all of its input and exited with 0. A test changes just what it's about.
pub fn clean_outcome(name: Str, received: Int) -> Outcome {
  Outcome {
    name,
    ended_at: 4250,
    ending: Ending { exit: :exited(0) },
    force: :unforced,
    received,
    undelivered: [],
    was_input_open: false,
    was_output_open: false,
  }
}
