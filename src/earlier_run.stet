// A run that's to be resumed, and the input that it saved.
import io
import ./chain { SavedInput }
import ./run_folder

pub type EarlierRun { path: Path }

pub type Refusal = no_such_run

Refusal is Shown {
  fn text(self) -> LogLine {
    match self {
      :no_such_run => "it doesn't exist"
    }
  }
}

pub fn EarlierRun.open(runs: Path, number: u64) -> EarlierRun {
  path = run_folder.path_of(runs, number)
  if io.stat(path)?.kind != :folder { fail Refusal.no_such_run }
  EarlierRun { path }
}

// All of it is read before any stage starts, since the supervisor can't wait for the disk.
pub fn EarlierRun.read_saved_input(self) -> SavedInput {
  var saved: SavedInput = Map()
  for name in io.list_names(@path) {
    stage = name.strip_suffix(run_folder.saved_suffix) else continue
    bytes = io.read("{@path}/{name}")
    if not bytes.is_empty() { saved[stage] = bytes }
  }

  saved
}
