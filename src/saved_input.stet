// What counts as a run's saved input: a file named STAGE.undelivered that isn't empty. A resume and
// the clearing out ask different questions about it, so they differ in two ways.
//
// - A link. A resume feeds what it leads to. Clearing out ignores it, since removing a link loses
//   no input.
// - A folder inside the run. A resume feeds nothing from it, since that input is another run's.
//   Clearing out looks at any depth, since it would remove that too.
import file_trees
import io
import system

const suffix = ".undelivered"

// An earlier run's undelivered input, by the name of the stage that it's for.
pub type SavedInput = Map<Text, List<u8>>

pub fn file_name(stage: Str) -> Text { stage + suffix }

// Returns what a resume feeds. `path` is where `run` was opened.
pub fn read_to_resume(run: io.Folder, path: Path) -> SavedInput {
  var saved: SavedInput = Map()
  for name in run.list_names() {
    stage = name.strip_suffix(suffix) else continue

    // An open folder follows no link.
    bytes = run.read(name) catch io.Error { reason: :link, .. } { io.read("{path}/{name}") }
    if not bytes.is_empty() { saved[stage] = bytes }
  }

  saved
}

// Returns the files whose input would be lost with `run`, by their paths from it.
pub fn names_at_stake(run: io.Folder) -> List<Text> {
  var found = List<Text>()
  file_trees.walk_in(run, entry => {
    if entry.event is :failed(reason) { fail file_trees.error_at(entry, reason) }
    if entry.event is :found(:file)
        and entry.name.ends_with(suffix)
        and file_trees.metadata_of(entry) is some(file)
        and file.size > 0 {
      found.push(system.decode_file_name(entry.relative_path))
    }

    :enter
  })

  found
}
