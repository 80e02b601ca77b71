import file_details
import system { FakeDisk }

with Fs, Disk, FileInfo, FileControl = FakeDisk.new()

type Kind = file | folder | unreadable_folder | pipe | device | missing

// Makes an entry as a writer would, without syncing it, and returns its path.
fn make_entry(kind: Kind) -> Path {
  match kind {
    :file => io.save("entry", "1,2\n", durable: false)
    :folder => file_details.make_folder("entry", 0o700, durable: false)
    :unreadable_folder => file_details.make_folder("entry", 0o300, durable: false)
    :pipe => file_details.make_pipe("entry", 0o600)
    :device => return "/dev/null"
    :missing => {}
  }

  "entry"
}

test "only a file is called synced, and the bytes that were counted survive a power cut" {
  kind = each(Kind.all)
  var path = make_entry(kind)
  if each(false, true) {
    file_details.make_symlink(path, "link")
    path = "link"
  }

  state = confirm(path).state
  expect (state is :synced(_)) == (kind is :file)
  expect (state is :folder) == (kind is :folder | :unreadable_folder)

  Disk.restart(each(0..10))
  if state is :synced(size) { expect size == 4 and io.read_text(path) == "1,2\n" }
}

test "a file whose sync fails isn't called synced" {
  path = make_entry(:file)
  Disk.failing_syncs = 1
  expect confirm(path).state is :failed(_)
}
