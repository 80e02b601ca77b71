// Words the report: which stages were clean, where data may be missing and what reached the disk.
import unix
import ./budget { Millis }
import ./countdown { Countdown }
import ./outcome { Outcome }
import ./verdict { Concern }

// What's known of a file. `synced` holds its size.
pub type DiskState = synced(Int) | unconfirmed | folder | in_memory | failed(reason: Text)
pub data FileState { name: Text, state: DiskState }

// `saved` is the file for its undelivered input, if it had any.
pub data StageReport { outcome: Outcome, saved: FileState? }

pub data Report {
  resumes: u64? = none,  // the earlier run whose saved input this one was fed
  countdown: Countdown?,
  deadline: Millis,
  stages: List<StageReport>,
  files: List<FileState>,  // what the final writer wrote
  made_at: Millis,
}

// A report's last line is one of these. `says_all_is_well` has to know those of earlier versions
// too.
const all_well = "Every stage was clean, and every file is on disk."
const not_all_well = "Data may be missing at: "

pub fn Report.is_all_well(self) -> Bool {
  claim result
    == (@stages.all(stage => verdict.concerns(stage.outcome).is_empty())
      and @files.all(file => file.state is :synced(_)))

  @suspects().is_empty()
}

// The stages and files where data may be missing.
fn Report.suspects(self) -> List<Text> {
  var names = List<Text>()
  for stage in @stages {
    if not verdict.concerns(stage.outcome).is_empty() { names.push(stage.outcome.name) }
  }

  for file in @files {
    if file.state is not :synced(_) { names.push(file.name) }
  }

  names
}

// What a report has before anything else.
pub fn opening(resumes: u64?) -> Text {
  if resumes is some(number) { "This run resumes run {number}.\n" } else { "" }
}

pub fn Report.text(self) -> Text {
  var lines = @timing()
  lines.push("")
  for position, stage in @stages {
    lines.append(stage.lines(is_source: position == 0 and @resumes is none))
  }

  lines.append(["", "On disk:"])
  for file in @files { lines.push("  {file.name}: {file.state.text()}") }

  lines.push("")
  lines.push(if @is_all_well() { all_well } else { "{not_all_well}{@suspects().join(", ")}." })

  opening(@resumes) + lines.join("\n") + "\n"
}

// Whether a saved report has every stage clean and every file on disk. A file's name can have any
// text in it, so the ending alone doesn't show that.
pub fn says_all_is_well(text: [u8]) -> Bool {
  text.ends_with("\n{all_well}\n") and not text.contains("\n{not_all_well}")
}

fn Report.timing(self) -> List<Text> {
  clock = @countdown else return ["The chain ended by itself, with no countdown."]
  cause = match clock.cause {
    :signal(kind) => signal_name(kind.number)
    :stage_ended(name) => "The early end of {name}"
  }

  last_end = @stages.map(stage => stage.outcome.ended_at).max() else panic("a chain has stages")
  var lines: List<Text> = [
    "{cause} started a countdown of {seconds(@deadline)}.",
    "The last stage's turn ended after {seconds(last_end - clock.began)}.",
  ]

  late = @made_at - clock.began - @deadline
  if late > 0 {
    lines.push("This report was made {seconds(late)} after the deadline.")
  }

  lines
}

fn StageReport.lines(self, is_source: Bool) -> List<Text> {
  concerns = verdict.concerns(@outcome)
  var heading = "{@outcome.name}: {if concerns.is_empty() { "clean" } else { "NOT CLEAN" }}"
  if not is_source {
    read_count = @outcome.received - @outcome.undelivered.size + (@outcome.read_ahead else 0)
    heading.add(", read {read_count.with_commas()} of {byte_count(@outcome.received)}")
  }

  var lines: List<Text> = [heading]
  for concern in concerns { lines.push("  {@explain(concern)}") }
  lines
}

fn StageReport.explain(self, concern: Concern) -> Text {
  match concern {
    :overran => "It overran and was asked to stop, so what it was working on may be missing."
    :survived_kill => "It was still there after SIGKILL, and may not have stopped."
    :failed(code) => "It exited with code {code}, so its output may be incomplete."
    :ended_by_signal(number) =>
      "It was ended by {signal_name(number)}, so what it had buffered is lost."
    :ended_before_input =>
      "It ended before its input did, so it may have dropped some that it read."
    :left_strays =>
      "Processes that it started had to be stopped, and their output may be incomplete."
    :output_held_open => "Something still held its output open, and any later output is lost."
    :left_input_unread => @explain_unread()
  }
}

fn StageReport.explain_unread(self) -> Text {
  file = @saved else panic("undelivered input always has a file")
  fate = match file.state {
    :synced(_) => "saved in {file.name}"
    :unconfirmed | :folder | :in_memory | :failed(_) =>
      "NOT SAVED in {file.name}: {file.state.text()}"
  }

  state = if @outcome.read_ahead is none { "unread" } else { "unhandled" }
  "The last {byte_count(@outcome.undelivered.size)} of its input went {state}: {fate}"
}

fn DiskState.text(self) -> Text {
  match self {
    :synced(size) => "{byte_count(size)}, synced"
    :unconfirmed => "not confirmed"
    :folder => "is a folder, so its files are not confirmed"
    :in_memory => "is only in memory, and won't survive a power cut"
    :failed(reason) => reason
  }
}

pub fn signal_name(number: Int) -> Text {
  kind = unix.SignalKind.of_number(number) else return "signal {number}"
  "SIG{kind.name.upper_ascii()}"
}

pub fn seconds(time: Millis) -> Text { "{time / 1000}.{(time % 1000 / 10).zero_pad(2)} s" }

fn byte_count(count: Int) -> Text {
  "{count.with_commas()} {if count == 1 { "byte" } else { "bytes" }}"
}
