// A run that's to be resumed, the input that it saved, and what its resumes left behind.
import io
import system
import ./out_folder
import ./report
import ./run_folder { RunFolder }
import ./saved_input { SavedInput }

// Each resume leaves an empty file with this and its number as its name. That's in the folder of
// the run that it resumes, so it lasts as long as the saved input does, whichever others are
// cleared out.
const mark_prefix = "resumed-by-"

pub type EarlierRun {
  number: u64,
  path: Path,
  opened: io.Folder,  // its name may pass to another run meanwhile
  lock: io.Lock,  // shared, so that one resume doesn't make it seem to another to be running
  own_mark: i128? = none,  // the number on the mark that this process has made, or tried to
}

pub type Refusal = no_such_run | still_running | already_resumed(by: List<u64>)

Refusal is Shown {
  fn text(self) -> LogLine {
    match self {
      :no_such_run => "it doesn't exist"
      :still_running => "it's still running"
      :already_resumed(numbers) => {
        names = system.unquoted_line(numbers.map(number => "run {number}").join(" and "))
        "it was already resumed by {names}. To feed its saved input a second time, add --again"
      }
    }
  }
}

pub fn EarlierRun.open(runs: Path, number: u64) -> EarlierRun {
  path = out_folder.path_of(runs, number)
  if io.stat(path)?.kind != :folder { fail Refusal.no_such_run }
  opened = io.Folder.open_to_edit(path)
  lock = opened.lock(wait: 0s, shared: true) catch io.Error { reason: :busy, .. } {
    fail Refusal.still_running
  }

  EarlierRun { number, path, opened, lock }
}

// All of it is read before any stage starts, since the supervisor can't wait for the disk.
pub fn EarlierRun.read_saved_input(self) -> SavedInput {
  saved_input.read_to_resume(@opened, @path)
}

// Makes the new run in `runs`, and marks this one as resumed by it. A resume looks for marks and
// makes its own under one lock, so of two at once, the second is refused.
pub fn EarlierRun.begin_resume(edit self, runs: Path, again: Bool) -> RunFolder {
  claim if succeeds {
    any io.Folder.save(folder, name, _, _, durable) returned _ {
      identical(folder, @opened) and name == mark_of(result.number) and durable
    }
  }

  claim before EarlierRun.resumed_by { out_folder.wait_for_lock returned _ }
  claim before RunFolder.create_next {
    any EarlierRun.resumed_by returned numbers { again or numbers.is_empty() }
  }

  out_lock = out_folder.wait_for_lock(runs)
  resumed_by = @resumed_by()
  if not again and not resumed_by.is_empty() { fail Refusal.already_resumed(resumed_by) }

  folder = RunFolder.create_next(runs, out_lock, resumes: @number)

  // If an earlier resume's folder was removed, its number comes round again. Its mark has to stay.
  if not resumed_by.any(number => number == folder.number) { @own_mark = folder.number }
  @opened.save(mark_of(folder.number), "")
  folder
}

fn mark_of(resume: i128) -> Text { "{mark_prefix}{resume}" }

fn EarlierRun.resumed_by(self) -> List<u64> { marks_in(@opened) }

fn marks_in(run: io.Folder) -> List<u64> {
  run.list_names().filter_map(name => name.strip_prefix(mark_prefix)?.to_u64()).sorted()
}

// Whether all of this run's saved input has since reached the disk. A mark alone doesn't show that,
// since its resume may have failed or been killed.
pub fn has_clean_resume(runs: Path, number: u64, run: io.Folder) -> Bool {
  marks_in(run).any(resume => {
    is_clean_resume(out_folder.path_of(runs, resume), earlier: number)
  })
}

// Whether the run at `path` resumed run `earlier`, and reported every stage clean and every file on
// disk. If a resume's folder was removed, another run may have its number.
fn is_clean_resume(path: Path, earlier: u64) -> Bool {
  text = io.read("{path}/{run_folder.report_name}") catch io.Error { reason: :missing, .. } {
    return false
  }

  text.starts_with(report.opening(earlier)) and report.says_all_is_well(text)
}

// Takes back the mark of a resume that has fed nothing, and never will.
pub fn EarlierRun.withdraw_resume(self) {
  if @own_mark is some(number) { @opened.remove(mark_of(number)) }
}
