// Clears out the runs that are older than the newest few.
import io
import ./run_folder

// How many runs to keep.
pub type Count = Int where it >= 1, "has to be 1 or more"

// The numbers of the folders in `runs` that are named as drain names its runs. Links aren't.
fn run_numbers(runs: io.Folder) -> List<i128> {
  runs.list().filter_map(entry => {
    if entry.stat.kind is :folder { run_folder.number_of(entry.name) } else { none }
  })
}

// Returns all but the `keep` highest numbers, lowest first.
fn all_but_newest(numbers: [i128], keep: Count) -> List<i128> {
  if numbers.size <= keep { return [] }

  in_order = numbers.sorted()
  oldest_kept = in_order[in_order.size - keep]
  in_order.filter(number => number < oldest_kept)
}
