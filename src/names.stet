// Syncing a file keeps its bytes, but not its name. To be found after a power cut, it needs every
// name on the way to it: those of new folders, of links, and of what the links lead to.
import file_details
import io
import system
import unix { FileInfo }

const max_links = 40  // Linux follows no more than this in one path.

// A folder on the way may have a new name in it, and can't be synced.
pub data UnreadableFolder {}

// Syncs the folder that holds each name on the way to `path`. One that we may neither read nor
// write is passed over, since no stage can have added a name to it.
pub fn sync_way_to(path: Path) {
  claim if succeeds {
    any way_to(followed) returned names {
      followed.display() == path.display()
        and every name in names { io.sync_parent(name) returned _ }
    }
  }

  way = way_to(path)
  for at, name in way {
    invariant every done in way[..at] { io.sync_parent(done) returned _ }

    io.sync_parent(name)
  }
}

// Returns the names that Linux looks up as it follows `path`. The paths come from the operator and
// the operator's own stages, and no file is opened through them.
fn way_to(path: Path) -> List<Path> {
  var names = List<Path>(), walk = Walk {}, link_count = 0
  walk.follow(path.display())
  while walk.ahead.pop() is some(name) {
    entry = "{walk.folder}/{name}"
    at = system.any_path(entry)
    if name != ".." {
      if is_write_only(system.any_path("{walk.folder}/")) { fail UnreadableFolder {} }
      names.push(at)
    }

    if file_details.metadata(at, follow: false)?.kind == :link {
      link_count += 1
      if link_count > max_links { fail io.error(path, :invalid) }
      walk.follow(system.decode_file_name(file_details.link_target(at)))
    } else {
      walk.folder = entry
    }
  }

  names
}

fn is_write_only(folder: Path) -> Bool {
  FileInfo.check_access(folder, :read) is :failed(_)
    and FileInfo.check_access(folder, :write) is :done
}

// `ahead` has the names that are still to be looked up from `folder`, with the next one last.
type Walk { folder: Text = ".", ahead: List<Text> = [] }

fn Walk.follow(edit self, path: Str) {
  if path.starts_with("/") { @folder = "" }
  for name in reverse path.split('/').list() {
    if name != "" and name != "." { @ahead.push(name) }
  }
}
