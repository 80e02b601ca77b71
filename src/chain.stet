// The chain file, which lists the stages and says how long the battery lasts.
import json { Json }
import system
import time
import ./budget { Allowance, Millis }
import ./saved_input { SavedInput }

const name_characters = ascii_set_where(c => c is 'a'..='z' | 'A'..='Z' | '0'..='9' | '-' | '_')

// A stage's name becomes a part of its files' names.
type Name = Text where is_name(it), "has to be 1 to 200 letters, digits, - or _"
type Words = List<Text> where it.size > 0, "has to name a program"
type Seconds = time.Seconds where it >= 0s, "can't be negative"
type ByteCount = Int where 1 <= it <= 1 << 56

fn is_name(text: Str) -> Bool {
  1 <= text.size <= 200 and text.bytes.all(c => name_characters.has(c))
}

pub data ChainFile is Json {
  deadline_seconds: Seconds,
  save_seconds: Seconds = 5s,
  backlog_bytes: ByteCount = 32 << 20,
  stages: List<StageEntry>,
  files: List<Path> = [],
}

pub data StageEntry {
  name: Name,
  command: Words,
  finish_seconds: Seconds? = none,
  grace_seconds: Seconds = 1s,
  line_for_line: Bool = false,
}

pub data Stage {
  name: Text,
  command: List<Text>,
  allowance: Allowance,
  is_line_for_line: Bool = false,  // it writes one line for each that it reads, in order
}

// The last stage is the final writer.
pub data Chain {
  stages: List<Stage>,
  deadline: Millis,         // from the start of the countdown
  save_time: Millis,        // the end of the countdown, which is kept for saving and reporting
  backlog_limit: Size,      // how much may wait for a stage before the one above it is blocked
  has_source: Bool = true,  // the first stage is the source, as it is in all but a resume
}

// Whether the stage at this position has an input pipe, as all but a source do.
pub fn Chain.has_input(self, position: Size) -> Bool { position > 0 or not @has_source }

pub type Problem =
  | too_few_stages
  | line_for_line_source
  | repeated_name(Text)
  | deadline_too_short(needed: Millis)
  | nothing_saved
  | saved_for_source(Text)
  | saved_for_unknown_stage(Text)

Problem is Shown {
  fn text(self) -> LogLine {
    match self {
      :too_few_stages => "a chain needs at least two stages: a source and a writer"
      :line_for_line_source => "the source can't be line_for_line, since it reads nothing"
      :repeated_name(name) => "two stages are named {name}"
      :deadline_too_short(needed) =>
        "the deadline is too short, since stopping and saving can take {Duration.from_ms(needed)}"
      :nothing_saved => "it saved no input, so there's nothing to resume"
      :saved_for_source(name) => "it saved input for {name}, which is this chain's source"
      :saved_for_unknown_stage(name) => "it saved input for {name}, which this chain doesn't have"
    }
  }
}

pub fn ChainFile.chain(self) -> Chain {
  // A chain that's accepted has time for every stage's minimum, and for saving.
  claim if succeeds {
    result.stages.sum(stage => stage.allowance.finish + stage.allowance.grace + budget.kill_time)
        + result.save_time
      <= result.deadline
  }

  // Its times and its stages are the ones that the file gives.
  claim if succeeds {
    result.deadline == @deadline_seconds.ms()
      and result.save_time == @save_seconds.ms()
      and result.stages.size == @stages.size
      and every at, stage in result.stages {
        entry = @stages[at]
        stage.command == entry.command
          and stage.is_line_for_line == entry.line_for_line
          and stage.allowance.grace == entry.grace_seconds.ms()
          and (if entry.finish_seconds is some(finish) { stage.allowance.finish == finish.ms() })
      }
  }

  if @stages.size < 2 { fail Problem.too_few_stages }
  if @stages[0].line_for_line { fail Problem.line_for_line_source }

  var stages = List<Stage>(), needed = @save_seconds.ms()
  for position, entry in @stages {
    if stages.any(stage => stage.name == entry.name) { fail Problem.repeated_name(entry.name) }

    // How long the writer takes to flush can't be measured beforehand, so its default is generous.
    usual_finish = if position == @stages.size - 1 { @deadline_seconds / 5 } else { 2s }
    finish = entry.finish_seconds else usual_finish
    allowance = Allowance { finish: finish.ms(), grace: entry.grace_seconds.ms() }
    is_line_for_line = entry.line_for_line
    stages.push(Stage { name: entry.name, command: entry.command, allowance, is_line_for_line })
    needed += allowance.minimum()
  }

  deadline = @deadline_seconds.ms()
  if needed > deadline { fail Problem.deadline_too_short(needed) }
  Chain { stages, deadline, save_time: @save_seconds.ms(), backlog_limit: @backlog_bytes }
}

// Returns the part of the chain that a resume starts: the first stage that has saved input, and all
// below it.
pub fn Chain.part_to_resume(self, saved: SavedInput) -> Chain {
  // No saved input is left out, the source never starts, and the rest of the chain is unchanged.
  claim if succeeds {
    first = @stages.size - result.stages.size
    0 < first < @stages.size
      and result == Chain { ..self, stages: @stages[first..], has_source: false }
      and saved.has(@stages[first].name)
      and every name, _ in saved { result.stages.any(stage => stage.name == name) }
  }

  claim fails
    == (saved.is_empty() or any name, _ in saved {
      not @stages.any(stage => stage.name == name) or name == @stages[0].name
    })

  for name, _ in saved {
    if not @stages.any(stage => stage.name == name) { fail Problem.saved_for_unknown_stage(name) }
  }

  first = @stages.find_where(stage => saved.has(stage.name)) else fail Problem.nothing_saved
  if first == 0 { fail Problem.saved_for_source(@stages[0].name) }
  Chain { ..self, stages: @stages[first..], has_source: false }
}
