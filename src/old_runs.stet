// Clears out the runs that are older than the newest few.
import io
import ./earlier_run
import ./run_folder { RunFolder }

// How many runs to keep.
pub type Count = Int where it >= 1, "has to be 1 or more"

// Why an old run has to stay.
table Reason   | text: Str {
  this_run     | "it's this run"
  just_resumed | "this run resumed it"
  running      | "it's still running, or another drain is clearing it out"
  in_use       | "another drain is resuming it, or clearing it out"
  saved_input  | "it has saved input, and no resume of it is known to have finished"
}

// Removes the runs in `runs` that are older than the newest `keep`, and tells what became of each.
pub fn clear_out(runs: Path, own: RunFolder, keep: Count, tell: fn(Str)) {
  for number in all_but_newest(run_numbers(runs), keep) {
    remove(runs, number, own) catch e {
      match e {
        Reason(reason) => tell("kept run {number}: {reason.text}")
        io.Error { reason: :missing, .. } => {}  // Someone else removed it first.
        io.Error(error) => tell("couldn't remove run {number}: {error}")
      }

      continue
    }

    tell("removed run {number}")
  }
}

// The numbers of the folders in `runs` that are named as drain names its runs. Links aren't.
fn run_numbers(runs: Path) -> List<u64> {
  io.list(runs).filter_map(entry => {
    if entry.stat.kind is :folder { run_folder.number_of(entry.name) } else { none }
  })
}

// Returns all but the `keep` highest numbers, lowest first.
fn all_but_newest(numbers: [u64], keep: Count) -> List<u64> {
  if numbers.size <= keep { return [] }

  in_order = numbers.sorted()
  oldest_kept = in_order[in_order.size - keep]
  in_order.filter(number => number < oldest_kept)
}

fn remove(runs: Path, number: u64, own: RunFolder) {
  if number == own.number { fail Reason.this_run }
  if own.resumes is some(resumed) and number == resumed { fail Reason.just_resumed }

  // A Folder follows no link, even one that has just taken the run's place.
  parent = io.Folder.open_to_edit(runs)
  name = run_folder.name_of(number)
  run = parent.subfolder(name)

  // Until we know that it can go, the lock is shared, so that a resume of it isn't refused.
  shared_lock = run.lock(wait: 0s, shared: true) catch io.Error { reason: :busy, .. } {
    fail Reason.running
  }

  saved = saved_input_names(run)
  if not saved.is_empty() and not earlier_run.has_finished_resume(runs, number) {
    fail Reason.saved_input
  }

  _ = take shared_lock
  _lock = run.lock(wait: 0s) catch io.Error { reason: :busy, .. } { fail Reason.in_use }

  // If saved input outlasted the marks of its resumes, it could be fed a second time.
  for file in saved { run.remove(file) }
  parent.remove_tree(name)
}

// An empty file isn't saved input, and removing a link loses none.
fn saved_input_names(run: io.Folder) -> List<Text> {
  run.list_names().filter(name => {
    name.ends_with(run_folder.saved_suffix)
      and run.stat(name) is some(stat)
      and stat.kind is :file
      and stat.size > 0
  })
}
