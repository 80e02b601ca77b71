// A run that's to be resumed, and the input that it saved.
import io
import ./chain { SavedInput }
import ./run_folder

// The lock is shared, so that one resume doesn't make it seem to another to be running.
pub type EarlierRun { path: Path, lock: io.Lock }

pub type Refusal = no_such_run | still_running

Refusal is Shown {
  fn text(self) -> LogLine {
    match self {
      :no_such_run => "it doesn't exist"
      :still_running => "it's still running"
    }
  }
}

pub fn EarlierRun.open(runs: Path, number: u64) -> EarlierRun {
  path = run_folder.path_of(runs, number)
  if io.stat(path)?.kind != :folder { fail Refusal.no_such_run }
  lock = io.lock("{path}/", wait: 0s, shared: true) catch io.Error { reason: :busy, .. } {
    fail Refusal.still_running
  }

  EarlierRun { path, lock }
}

// All of it is read before any stage starts, since the supervisor can't wait for the disk.
pub fn EarlierRun.read_saved_input(self) -> SavedInput {
  var saved: SavedInput = Map()
  for name in io.list_names(@path) {
    stage = name.strip_suffix(run_folder.saved_suffix) else continue
    bytes = io.read("{@path}/{name}")
    if not bytes.is_empty() { saved[stage] = bytes }
  }

  saved
}
