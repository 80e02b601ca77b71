// Finds out whether a file has reached the disk, by forcing it there.
import io
import system
import ./mounts
import ./names
import ./report { DiskState, FileState }

// Forces a file that a stage wrote out to the disk, along with the names that lead to it.
pub fn confirm(path: Path) -> FileState {
  claim if result.state is :synced(size) {
    any io.open(opened) returned file {
      opened.display() == path.display() and was_synced(file, size)
    } and any names.sync_way_to(synced) returned _ { synced.display() == path.display() }
  }

  state = state_found_by(() => {
    // This goes by name, since we may not be allowed to open the folder.
    if io.stat(path)?.kind == :folder { fail io.error(path, :is_folder) }

    file = io.open(path)
    size = sync(file)
    names.sync_way_to(path)
    state_after_sync(file.handle, size)
  })

  FileState { name: "{path.display()}", state }
}

// Only a file is called synced, and only with a size that it had before a sync that succeeded.
pub spec fn was_synced(file: io.File, size: Int) -> Bool {
  any io.File.stat(asked) returned stat { identical(asked, file) and stat.kind is :file }
    and any io.File.size(asked) returned count { identical(asked, file) and count == size }
    and after io.File.size(asked) returned _ { io.File.sync(asked) returned _ }
    and any mounts.is_in_memory(asked) returned false { identical(asked, file.handle) }
}

// The size is read first, so that it counts only bytes that the sync covers.
pub fn sync(file: io.File) -> Size {
  size = file.size()
  file.sync()

  // A sync can succeed on a device such as /dev/null, which keeps nothing.
  if file.stat().kind is not :file { fail file.error(:not_file) }
  size
}

pub fn state_after_sync(file: system.OpenFile, size: Size) -> DiskState {
  if mounts.is_in_memory(file) { :in_memory } else { :synced(size) }
}

pub fn state_found_by(
  work: fn() -> DiskState fails io.Error | names.UnreadableFolder,
) -> DiskState {
  work() catch e {
    match e {
      io.Error { reason: :is_folder, .. } => :folder
      io.Error(error) => :failed("{error.reason}")
      names.UnreadableFolder(_) => :failed("a folder on the way to it can't be read, or synced")
    }
  }
}
