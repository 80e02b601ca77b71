import file_details
import system { FakeDisk }

with Fs, Disk, FileInfo, FileControl = FakeDisk.new()

type Kind = file | folder | unreadable_folder | pipe | device | missing

// Makes an entry as a writer would, without syncing it, and returns its path.
fn make_entry(kind: Kind) -> Path {
  match kind {
    :file => io.save("entry", "1,2\n", durable: false)
    :folder => file_details.make_folder("entry", 0o700, durable: false)
    :unreadable_folder => file_details.make_folder("entry", 0o300, durable: false)
    :pipe => file_details.make_pipe("entry", 0o600)
    :device => return "/dev/null"
    :missing => {}
  }

  "entry"
}

test "only a file is called synced, and the bytes that were counted survive a power cut" {
  kind = each(Kind.all)
  var path = make_entry(kind)
  if each(false, true) {
    file_details.make_symlink(path, "link")
    path = "link"
  }

  state = confirm(path).state
  expect (state is :synced(_)) == (kind is :file)
  expect (state is :folder) == (kind is :folder | :unreadable_folder)

  Disk.restart(each(0..10))
  if state is :synced(size) { expect size == 4 and io.read_text(path) == "1,2\n" }
}

test "a file whose sync fails isn't called synced" {
  path = make_entry(:file)
  Disk.failing_syncs = 1
  expect confirm(path).state is :failed(_)
}

// The ways that a listed name can lead to a new file. Nothing on the way has been synced.
table Route      | listed: Str {
  new_folders    | "a/b/data"
  from_the_root  | "/here/a/b/data"
  up_and_down    | "c/../a/b/data"
  link           | "c/near"
  absolute_link  | "c/far"
  link_to_link   | "first"
  linked_folder  | "c/shelf/data"
  up_from_a_link | "c/shelf/../b/data"
}

fn make_routes() {
  for folder in ["a", "c"] {
    file_details.make_folder("./{folder}", 0o700, durable: false)
  }

  file_details.make_folder("a/b", 0o700, durable: false)
  io.save("a/b/data", "1,2\n", durable: false)
  file_details.make_symlink("../a/b/data", "c/near")
  file_details.make_symlink("/here/a/b/data", "c/far")
  file_details.make_symlink("c/near", "first")
  file_details.make_symlink("../a/b", "c/shelf")
}

test "a new file that's called synced is still there after a power cut, whatever leads to it" {
  make_routes()
  path = system.any_path(each(Route.all).listed)
  expect confirm(path).state == :synced(4)

  Disk.restart(each(0..10))
  expect io.read_text(path) == "1,2\n"
}

test "a file isn't called synced if a folder on the way to it couldn't be" {
  make_routes()

  // The file is synced first, and then the folders that hold c, near, a, b and data.
  working_syncs = each(0..=6)
  Disk.syncs_before_failure = working_syncs
  expect (confirm("c/near").state is :synced(_)) == (working_syncs == 6)
}

test "a new file in a folder that can be written but not read isn't called synced" {
  file_details.make_folder("drop", 0o700)
  io.save("drop/data", "1,2\n", durable: false)
  file_details.chmod("drop", 0o300)
  expect confirm("drop/data").state is :failed(_)
}

test "whichever folder on the way can't be read, a file that's called synced survives a power cut" {
  make_routes()
  folder = system.any_path(each(".", "a", "a/b", "c"))
  file_details.chmod(folder, 0o300)
  path = system.any_path(each(Route.all).listed)
  state = confirm(path).state

  Disk.restart(each(0..10))
  if state is :synced(_) { expect io.read_text(path) == "1,2\n" }
}

test "a file is still called synced below a folder that can only be entered" {
  io.make_folders("home/lab")
  io.save("home/lab/data", "1,2\n", durable: false)
  file_details.chmod("home", 0o100)
  expect confirm("home/lab/data").state == :synced(4)
}
