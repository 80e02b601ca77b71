// Each run has a folder of its own, for its report, its stages' logs and their undelivered input.
import io
import ./mounts
import ./names
import ./report { DiskState, FileState, StageReport }
import ./supervisor { Outcome }

// This stands in for the report until there is one, in case the battery dies first.
const unfinished_report =
  "This run hasn't finished. If it's no longer running, data may be missing at every stage.\n"

// A stage's undelivered input is saved under its name and this.
pub const saved_suffix = ".undelivered"

pub type RunFolder {
  pub readonly path: Path,
  pub readonly number: i128,
  pub readonly resumes: u64?,  // the earlier run whose saved input this one is fed
  lock: io.Lock,  // tells a resume that this run is still running, however it goes on to end
}

pub fn name_of(number: i128) -> Text { "{number}".pad_start(4, '0') }

// Returns none unless drain would give a run just this name.
pub fn number_of(name: Str) -> u64? {
  number = try name.to_u64()
  if number >= 1 and name_of(number) == name { number } else { none }
}

pub fn path_of(runs: Path, number: i128) -> Path { "{runs}/{name_of(number)}" }

// Processes take turns to add a run to the folder that holds them all.
pub type Turn { lock: io.Lock }

pub fn wait_for_turn(runs: Path) -> Turn { Turn { lock: io.lock("{runs}/") } }

// Makes the next numbered folder in `runs`, so that no run overwrites what an earlier one saved.
pub fn RunFolder.create_next(runs: Path, _turn: Turn, resumes: u64?) -> RunFolder {
  numbers = io.list_names(runs).filter_map(name => name.to_u64())
  number = i128(numbers.max() else 0) + 1
  path = path_of(runs, number)
  if io.exists(path) { fail io.error(path, :exists) }
  io.make_folders(path)
  folder = RunFolder { path, number, resumes, lock: io.lock("{path}/") }
  folder.save_report(report.opening(resumes) + unfinished_report)
  folder
}

pub fn RunFolder.create(runs: Path) -> RunFolder {
  io.make_folders(runs)
  RunFolder.create_next(runs, wait_for_turn(runs), resumes: none)
}

pub fn RunFolder.log_of(self, stage: Str) -> Path { "{@path}/{stage}.log" }

// The file for whatever the final writer prints.
pub fn RunFolder.output(self) -> Path { "{@path}/output" }

pub fn RunFolder.save_report(self, text: Str) {
  claim if succeeds { io.save(_, text.bytes, durable: true) returned _ }

  io.save(report_in(@path), text)
}

fn report_in(run: Path) -> Path { "{run}/report.txt" }

// Whether the run at `path` resumed run `earlier`, and reported every stage clean and every file on
// disk. If a resume's folder was removed, another run may have its number.
pub fn is_clean_resume(path: Path, earlier: u64) -> Bool {
  text = io.read(report_in(path)) catch io.Error { reason: :missing, .. } { return false }
  text.starts_with(report.opening(earlier)) and report.says_all_is_well(text)
}

// A failure goes in the result, so that it doesn't keep the other stages' input from being saved.
pub fn RunFolder.save_undelivered(self, take outcome: Outcome) -> StageReport {
  claim result.outcome == old outcome
  claim (result.saved is none) == result.outcome.undelivered.is_empty()
  claim if result.saved is some(file) and file.state is :synced(_) {
    any io.save(path, bytes, durable) returned _ {
      path.display() == file.name
        and bytes == result.outcome.undelivered
        and durable
        and mounts.is_in_memory(path) returned false
    }
  }

  claim result.outcome.undelivered.is_empty() or io.save called

  if outcome.undelivered.is_empty() { return StageReport { outcome, saved: none } }

  path: Path = "{@path}/{outcome.name}{saved_suffix}"
  name = "{path.display()}"
  io.save(path, outcome.undelivered) catch e {
    return StageReport { outcome, saved: FileState { name, state: :failed("{e.reason}") } }
  }

  state = state_after_sync(path, outcome.undelivered.size)
  StageReport { outcome, saved: FileState { name, state } }
}

// Forces a file that a stage wrote out to the disk, along with the names that lead to it.
pub fn confirm(path: Path) -> FileState {
  // Only a file is called synced, and only with a size that it had before a sync that succeeded.
  claim if result.state is :synced(size) {
    any io.File.stat(file) returned stat { file.name == path.display() and stat.kind is :file }
      and any io.File.size(file) returned count { file.name == path.display() and count == size }
      and after io.File.size(file) returned _ { io.File.sync(file) returned _ }
      and any names.sync_way_to(synced) returned _ { synced.display() == path.display() }
      and any mounts.is_in_memory(asked) returned false { asked.display() == path.display() }
  }

  name = "{path.display()}"
  size = sync(path) catch e {
    state: DiskState = match e {
      io.Error { reason: :is_folder, .. } => :folder
      io.Error(error) => :failed("{error.reason}")
      names.UnreadableFolder(_) => :failed("a folder on the way to it can't be read, or synced")
    }

    return FileState { name, state }
  }

  FileState { name, state: state_after_sync(path, size) }
}

fn state_after_sync(path: Path, size: Size) -> DiskState {
  is_in_memory = mounts.is_in_memory(path) catch e { return :failed("{e.reason}") }
  if is_in_memory { :in_memory } else { :synced(size) }
}

// The size is read first, so that it counts only bytes that the sync covers.
fn sync(path: Path) -> Size {
  // This goes by name, since we may not be allowed to open the folder.
  if io.stat(path)?.kind == :folder { fail io.error(path, :is_folder) }

  file = io.open(path)
  size = file.size()
  file.sync()

  // A sync can succeed on a device such as /dev/null, which keeps nothing.
  if file.stat().kind is not :file { fail file.error(:not_file) }
  names.sync_way_to(path)
  size
}
