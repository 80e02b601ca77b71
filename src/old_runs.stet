// Clears out the runs that are older than the newest few.
import file_details
import io
import unix { Metadata }
import ./earlier_run
import ./names
import ./out_folder
import ./run_folder { RunFolder }
import ./saved_input

// How many runs to keep.
pub type Count = Int where it >= 1, "has to be 1 or more"

// Why an old run has to stay.
table Reason   | text: Str {
  this_run     | "it's this run"
  just_resumed | "this run resumed it"
  running      | "it's still running, or another drain is clearing it out"
  in_use       | "another drain is resuming it, or clearing it out"
  listed_file  | "a file that this run listed is in it, or is reached through it"
  saved_input  | "it has saved input, and no resume of it is known to have been clean"
  nested_input | "a folder inside it has saved input"
}

// Removes the runs in `runs` that are older than the newest `keep`, and tells what became of each.
// `listed` has the chain's files.
pub fn clear_out(runs: Path, own: RunFolder, keep: Count, listed: [Path], tell: fn(Str)) {
  // It never tries to remove one of the newest runs, and it tries all the others whatever fails.
  claim before clear_out_run(_, number, _, _) {
    any out_folder.run_numbers returned numbers {
      numbers.has(number) and is_old(number, numbers, keep)
    }
  } except [tell]

  claim if succeeds {
    any out_folder.run_numbers returned numbers {
      every number in numbers {
        not is_old(number, numbers, keep) or clear_out_run(_, number, _, _) called
      }
    }
  }

  claim fails == (out_folder.run_numbers failed _ or needed_folders failed _) except [tell]

  // Nothing is removed without knowing the way to each listed file.
  claim before clear_out_run(_, _, _, spared) {
    any needed_folders(files, _) returned folders {
      identical(files, listed) and identical(folders, spared)
    }
  } except [tell]

  needed = needed_folders(listed, own)
  older = all_but_newest(out_folder.run_numbers(runs), keep)
  for at, number in older {
    invariant every done in older[..at] { clear_out_run(_, done, _, _) called }

    clear_out_run(runs, number, own, needed) catch e {
      match e {
        Reason(reason) => tell("kept run {number}: {reason.text}")
        io.Error { reason: :missing, .. } => {}  // Someone else removed it first.
        io.Error(error) => tell("couldn't remove run {number}: {error}")
      }

      continue
    }

    tell("removed run {number}")
  }
}

// The folders that these files and this run's own can't be reached without.
fn needed_folders(files: [Path], own: RunFolder) -> List<Metadata> {
  (files + [own.current_path()]).flat_map(path => names.folders_on_way_to(path))
}

spec fn is_old(number: u64, numbers: [u64], keep: Int) -> Bool {
  numbers.count(other => other > number) >= keep
}

// Returns all but the `keep` highest numbers, lowest first.
fn all_but_newest(numbers: [u64], keep: Count) -> List<u64> {
  claim every number in result { numbers.has(number) and is_old(number, numbers, keep) }
  claim every number in numbers { result.has(number) or not is_old(number, numbers, keep) }
  claim result.is_sorted()

  if numbers.size <= keep { return [] }

  in_order = numbers.sorted()
  oldest_kept = in_order[in_order.size - keep]
  in_order.filter(number => number < oldest_kept)
}

// This run may have been renamed, so its number says nothing.
spec fn is_another_run(number: u64, own: RunFolder) -> Bool {
  own.resumes != number
    and any RunFolder.is_same_as(asked, _) returned false { identical(asked, own) }
}

fn clear_out_run(runs: Path, number: u64, own: RunFolder, needed: [Metadata]) {
  // It removes the run with this number, and only while no other drain has it open. Any saved input
  // goes first, durably, and only if a resume of it was clean.
  claim before io.Folder.remove_tree(_, tree, _) {
    tree == out_folder.name_of(number)
      and is_another_run(number, own)
      and last io.Folder.lock(shared: false) returned _
      and any saved_input.names_at_stake returned files {
        every file in files { io.Folder.remove(_, file, durable: true) returned _ }
      }
  }

  claim before io.Folder.remove {
    is_another_run(number, own)
      and last io.Folder.lock(shared: false) returned _
      and earlier_run.has_clean_resume(_, number, _) returned true
  }

  // Nothing goes from a run that's on the way to a listed file.
  claim before io.Folder.remove {
    any is_among(_, folders) returned false { identical(folders, needed) }
  }

  claim before io.Folder.remove_tree {
    any is_among(_, folders) returned false { identical(folders, needed) }
  }

  claim if succeeds { io.Folder.remove_tree returned _ }

  approve_removal(runs, number, own, needed).carry_out()
}

// An old run that may go. No other drain can open it while this lasts.
type Removal { parent: io.Folder, name: Text, run: io.Folder, saved: List<Text>, lock: io.Lock }

// Decides whether a run may go, and fails with the reason if it has to stay.
fn approve_removal(runs: Path, number: u64, own: RunFolder, needed: [Metadata]) -> Removal {
  claim never uses io.Folder.remove
  claim never uses io.Folder.remove_tree

  if own.resumes == number { fail Reason.just_resumed }

  // A Folder follows no link, even one that has just taken the run's place.
  parent = io.Folder.open_to_edit(runs)
  name = out_folder.name_of(number)
  run = parent.subfolder(name)
  if own.is_same_as(run) { fail Reason.this_run }
  if is_among(run, needed) { fail Reason.listed_file }

  // Until we know that it can go, the lock is shared, so that a resume of it isn't refused.
  shared_lock = run.lock(wait: 0s, shared: true) catch io.Error { reason: :busy, .. } {
    fail Reason.running
  }

  // A resume of this run feeds nothing from the folders inside it.
  saved = saved_input.names_at_stake(run)
  if saved.any(file => file.contains("/")) { fail Reason.nested_input }
  if not saved.is_empty() and not earlier_run.has_clean_resume(runs, number, run) {
    fail Reason.saved_input
  }

  _ = take shared_lock
  lock = run.lock(wait: 0s) catch io.Error { reason: :busy, .. } { fail Reason.in_use }
  Removal { parent, name, run, saved, lock }
}

fn Removal.carry_out(self) {
  // If saved input outlasted the marks of its resumes, it could be fed a second time.
  for at, file in @saved {
    invariant every done in @saved[..at] { io.Folder.remove(_, done, durable: true) returned _ }

    @run.remove(file)
  }

  @parent.remove_tree(@name)
}

fn is_among(run: io.Folder, folders: [Metadata]) -> Bool {
  found = file_details.metadata_of(run)
  folders.any(folder => folder.is_same_file(found))
}
