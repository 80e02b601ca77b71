// Each run has a folder of its own, for its report, its stages' logs and their undelivered input.
import exec
import file_details
import io
import net
import unix { FileControl }
import ./mounts
import ./names
import ./on_disk
import ./out_folder
import ./outcome { Outcome }
import ./report { FileState, StageReport }
import ./saved_input

// This stands in for the report until there is one, in case the battery dies first.
const unfinished_report =
  "This run hasn't finished. If it's no longer running, data may be missing at every stage.\n"

pub const report_name = "report.txt"

// The file for whatever the final writer prints.
const output_name = "output"

// The folder may be renamed while it's open, and another run may take its name. So what's in it
// is reached through `opened`.
pub type RunFolder {
  opened: io.Folder,
  pub readonly first_path: Path,  // where it was made, which is what the report calls it
  pub readonly number: i128,
  pub readonly resumes: u64?,  // the earlier run whose saved input this one is fed
  lock: io.Lock,  // tells a resume that this run is still running, however it goes on to end
}

// Makes the next numbered folder in `runs`, so that no run overwrites what an earlier one saved.
pub fn RunFolder.create_next(runs: Path, out_lock: out_folder.Lock, resumes: u64?) -> RunFolder {
  number = out_folder.next_number(runs, out_lock)
  path = out_folder.path_of(runs, number)
  if io.exists(path) { fail io.error(path, :exists) }
  io.make_folders(path)
  opened = io.Folder.open_to_edit(path)
  lock = opened.lock()
  folder = RunFolder { opened, first_path: path, number, resumes, lock }
  folder.save_report(report.opening(resumes) + unfinished_report)
  folder
}

pub fn RunFolder.create(runs: Path) -> RunFolder {
  io.make_folders(runs)
  RunFolder.create_next(runs, out_folder.wait_for_lock(runs), resumes: none)
}

pub fn RunFolder.is_same_as(self, other: io.Folder) -> Bool {
  file_details.metadata_of(@opened).is_same_file(file_details.metadata_of(other))
}

// Where it is now, as far as that can be found out.
pub fn RunFolder.current_path(self) -> Path {
  is_unmoved = @is_same_as(io.Folder.open_to_read(@first_path)) catch _ { false }
  if is_unmoved { @first_path } else { names.path_to(@opened) else @first_path }
}

// The writer is started first, before any stage can have moved the folder, so a path will do.
pub fn RunFolder.output(self) -> Path { "{@current_path()}/{output_name}" }

pub fn RunFolder.open_log(self, stage: Str) -> net.Conn {
  name = "{stage}.log"
  file = match FileControl.open_append(@opened.handle.entry(name), 0o600) {
    :ok(handle) => handle
    :failed(reason) => fail @opened.error(name, reason)
  }

  match Exec.from_file_at_end(file) {
    :ok(stream) => stream
    :failed(reason) => fail @opened.error(name, reason)
  }
}

pub fn RunFolder.save_report(self, text: Str) {
  claim if succeeds {
    any io.Folder.save(folder, name, bytes, _, durable) returned _ {
      identical(folder, @opened) and name == "report.txt" and bytes == text.bytes and durable
    }
  }

  @opened.save(report_name, text)
}

// A failure goes in the result, so that it doesn't keep the other stages' input from being saved.
pub fn RunFolder.save_undelivered(self, take outcome: Outcome) -> StageReport {
  claim result.outcome == old outcome
  claim (result.saved is none) == result.outcome.undelivered.is_empty()
  claim if result.saved is some(file) and file.state is :synced(_) {
    any io.Folder.save(folder, name, bytes, _, durable) returned _ {
      identical(folder, @opened)
        and @opened.name_of(name) == file.name
        and bytes == result.outcome.undelivered
        and durable
        and any mounts.is_in_memory(asked) returned false { identical(asked, @opened.handle) }
    }
  }

  claim result.outcome.undelivered.is_empty() or io.Folder.save called

  if outcome.undelivered.is_empty() { return StageReport { outcome, saved: none } }

  name = saved_input.file_name(outcome.name)
  state = {
    @opened.save(name, outcome.undelivered)
    on_disk.state_after_sync(@opened.handle, outcome.undelivered.size)
  } catch e {
    :failed("{e.reason}")
  }

  StageReport { outcome, saved: FileState { name: @opened.name_of(name), state } }
}

pub fn RunFolder.unconfirmed_output(self) -> FileState {
  FileState { name: @opened.name_of(output_name), state: :unconfirmed }
}

// Like `on_disk.confirm`, for what the final writer printed.
pub fn RunFolder.confirm_output(self) -> FileState {
  claim if result.state is :synced(size) {
    any io.Folder.open(folder, name) returned file {
      identical(folder, @opened) and name == "output" and on_disk.was_synced(file, size)
    }
      and any io.Folder.sync(folder, name) returned _ { identical(folder, @opened) and name == "" }
      and any RunFolder.current_path returned path { names.sync_way_to(path) returned _ }
  }

  state = on_disk.state_found_by(() => {
    file = @opened.open(output_name)
    size = on_disk.sync(file)
    @opened.sync()
    names.sync_way_to(@current_path())
    on_disk.state_after_sync(file.handle, size)
  })

  FileState { ..@unconfirmed_output(), state }
}
