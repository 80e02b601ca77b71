// The --out folder, `runs`, which has a numbered folder for each run.
import io

pub fn name_of(number: i128) -> Text { "{number}".pad_start(4, '0') }

// Returns none unless drain would give a run just this name.
fn number_of(name: Str) -> u64? {
  number = try name.to_u64()
  if number >= 1 and name_of(number) == name { number } else { none }
}

pub fn path_of(runs: Path, number: i128) -> Path { "{runs}/{name_of(number)}" }

// The numbers of the folders in `runs` that are named as drain names its runs. Links aren't.
pub fn run_numbers(runs: Path) -> List<u64> {
  io.list(runs).filter_map(entry => {
    if entry.stat.kind is :folder { number_of(entry.name) } else { none }
  })
}

// A process has this while it adds a run, so that no two take the same number.
pub type Lock { lock: io.Lock }

pub fn wait_for_lock(runs: Path) -> Lock { Lock { lock: io.lock("{runs}/") } }

// This is above any name that's a number, even one that isn't a run's.
pub fn next_number(runs: Path, _lock: Lock) -> i128 {
  numbers = io.list_names(runs).filter_map(name => name.to_u64())
  i128(numbers.max() else 0) + 1
}
