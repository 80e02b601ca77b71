// Syncing a file keeps its bytes, but not its name. To be found after a power cut, it needs every
// name on the way to it: those of new folders, of links, and of what the links lead to.
import file_details
import io
import system
import unix { FileInfo, Metadata }

const max_links = 40  // Linux follows no more than this in one path.

// A folder on the way may have a new name in it, and can't be synced.
pub data UnreadableFolder {}

// Syncs the folder that holds each name on the way to `path`. One that we may neither read nor
// write is passed over, since no stage can have added a name to it.
pub fn sync_way_to(path: Path) {
  claim if succeeds {
    any way_to(followed) returned way {
      followed.display() == path.display()
        and every name in way.names { io.sync_parent(name) returned _ }
    }
  }

  way = way_to(path)
  if way.has_write_only_folder { fail UnreadableFolder {} }
  for at, name in way.names {
    invariant every done in way.names[..at] { io.sync_parent(done) returned _ }

    io.sync_parent(name)
  }
}

// Returns the name that an open folder has now. That's none if it has been removed, or there's no
// /proc.
pub fn path_to(folder: io.Folder) -> Path? {
  if FileInfo.real_path_of(folder.handle) is :ok(path) { system.any_path(path) } else { none }
}

// Returns the folders that what's at `path` is in, or is reached through.
pub fn folders_on_way_to(path: Path) -> List<Metadata> {
  var folders = if path.display().starts_with("/") { [] } else { working_folder_and_above() }
  for name in way_to(path).names {
    if file_details.metadata(name, follow: false) is some(found) and found.kind is :folder {
      folders.push(found)
    }
  }

  folders
}

// This stops at a folder that we may not enter, since we can't remove anything through it either.
fn working_folder_and_above() -> List<Metadata> {
  var folders = List<Metadata>()
  loop {
    path = system.any_path("." + "/..".repeat(folders.size))
    found = file_details.metadata(path, follow: true) catch io.Error { reason: :denied, .. } {
      none
    }

    folder = found else return folders
    if folders.last() is some(below) and below.is_same_file(folder) { return folders }
    folders.push(folder)
  }
}

// `names` are the ones that Linux looks up as it follows a path, until it gets there or gives up.
data Way { names: List<Path> = [], has_write_only_folder: Bool = false }

// The paths come from the operator and the operator's own stages, and no file is opened through
// them.
fn way_to(path: Path) -> Way {
  var way = Way {}, walk = Walk {}, link_count = 0
  walk.follow(path.display())
  while walk.ahead.pop() is some(name) {
    entry = "{walk.folder}/{name}"
    at = system.any_path(entry)
    if name != ".." {
      if is_write_only(system.any_path("{walk.folder}/")) { way.has_write_only_folder = true }
      way.names.push(at)
    }

    if file_details.metadata(at, follow: false)?.kind == :link {
      link_count += 1
      if link_count > max_links { break }
      walk.follow(system.decode_file_name(file_details.link_target(at)))
    } else {
      walk.folder = entry
    }
  }

  way
}

fn is_write_only(folder: Path) -> Bool {
  FileInfo.check_access(folder, :read) is :failed(_)
    and FileInfo.check_access(folder, :write) is :done
}

// `ahead` has the names that are still to be looked up from `folder`, with the next one last.
type Walk { folder: Text = ".", ahead: List<Text> = [] }

fn Walk.follow(edit self, path: Str) {
  if path.starts_with("/") { @folder = "" }
  for name in reverse path.split('/').list() {
    if name != "" and name != "." { @ahead.push(name) }
  }
}
