// Clears out the runs that are older than the newest few.
import io
import ./earlier_run
import ./run_folder { RunFolder }

// How many runs to keep.
pub type Count = Int where it >= 1, "has to be 1 or more"

// Why an old run has to stay.
table Reason   | text: Str {
  this_run     | "it's this run"
  just_resumed | "this run resumed it"
  running      | "it's still running, or another drain is clearing it out"
  in_use       | "another drain is resuming it, or clearing it out"
  saved_input  | "it has saved input, and no resume of it is known to have finished"
}

// Removes the runs in `runs` that are older than the newest `keep`, and tells what became of each.
pub fn clear_out(runs: Path, own: RunFolder, keep: Count, _listed: [Path], tell: fn(Str)) {
  // It never tries to remove one of the newest runs, and it tries all the others whatever fails.
  claim before remove(_, number, _) {
    any run_numbers returned numbers { numbers.has(number) and is_old(number, numbers, keep) }
  } except [tell]

  claim if succeeds {
    any run_numbers returned numbers {
      every number in numbers {
        not is_old(number, numbers, keep) or remove(_, number, _) called
      }
    }
  }

  claim fails == run_numbers failed _ except [tell]

  older = all_but_newest(run_numbers(runs), keep)
  for at, number in older {
    invariant every done in older[..at] { remove(_, done, _) called }

    remove(runs, number, own) catch e {
      match e {
        Reason(reason) => tell("kept run {number}: {reason.text}")
        io.Error { reason: :missing, .. } => {}  // Someone else removed it first.
        io.Error(error) => tell("couldn't remove run {number}: {error}")
      }

      continue
    }

    tell("removed run {number}")
  }
}

// The numbers of the folders in `runs` that are named as drain names its runs. Links aren't.
fn run_numbers(runs: Path) -> List<u64> {
  io.list(runs).filter_map(entry => {
    if entry.stat.kind is :folder { run_folder.number_of(entry.name) } else { none }
  })
}

spec fn is_old(number: u64, numbers: [u64], keep: Int) -> Bool {
  numbers.count(other => other > number) >= keep
}

// Returns all but the `keep` highest numbers, lowest first.
fn all_but_newest(numbers: [u64], keep: Count) -> List<u64> {
  claim every number in result { numbers.has(number) and is_old(number, numbers, keep) }
  claim every number in numbers { result.has(number) or not is_old(number, numbers, keep) }
  claim result.is_sorted()

  if numbers.size <= keep { return [] }

  in_order = numbers.sorted()
  oldest_kept = in_order[in_order.size - keep]
  in_order.filter(number => number < oldest_kept)
}

spec fn is_another_run(number: u64, own: RunFolder) -> Bool {
  number != own.number and own.resumes != number
}

fn remove(runs: Path, number: u64, own: RunFolder) {
  // It removes the run with this number, and only while no other drain has it open. Any saved input
  // goes first, durably, and only if a resume of it has finished.
  claim before io.Folder.remove_tree(_, tree, _) {
    tree == run_folder.name_of(number)
      and is_another_run(number, own)
      and last io.Folder.lock(shared: false) returned _
      and any saved_input_names returned files {
        every file in files { io.Folder.remove(_, file, durable: true) returned _ }
      }
  }

  claim before io.Folder.remove {
    is_another_run(number, own)
      and last io.Folder.lock(shared: false) returned _
      and earlier_run.has_finished_resume(_, number) returned true
  }

  claim if succeeds { io.Folder.remove_tree returned _ }

  if number == own.number { fail Reason.this_run }
  if own.resumes == number { fail Reason.just_resumed }

  // A Folder follows no link, even one that has just taken the run's place.
  parent = io.Folder.open_to_edit(runs)
  name = run_folder.name_of(number)
  run = parent.subfolder(name)

  // Until we know that it can go, the lock is shared, so that a resume of it isn't refused.
  shared_lock = run.lock(wait: 0s, shared: true) catch io.Error { reason: :busy, .. } {
    fail Reason.running
  }

  saved = saved_input_names(run)
  if not saved.is_empty() and not earlier_run.has_finished_resume(runs, number) {
    fail Reason.saved_input
  }

  _ = take shared_lock
  _lock = run.lock(wait: 0s) catch io.Error { reason: :busy, .. } { fail Reason.in_use }

  // If saved input outlasted the marks of its resumes, it could be fed a second time.
  for at, file in saved {
    invariant every done in saved[..at] { io.Folder.remove(_, done, durable: true) returned _ }

    run.remove(file)
  }

  parent.remove_tree(name)
}

// An empty file isn't saved input, and removing a link loses none.
fn saved_input_names(run: io.Folder) -> List<Text> {
  run.list_names().filter(name => {
    name.ends_with(run_folder.saved_suffix)
      and run.stat(name) is some(stat)
      and stat.kind is :file
      and stat.size > 0
  })
}
