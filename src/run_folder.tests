import file_details
import system { FakeDisk }
import ./earlier_run { EarlierRun }
import ./outcome { Ending, clean_outcome }

with Fs, Disk, FileInfo, FileControl = FakeDisk.new()

type Kind = file | folder | unreadable_folder | pipe | device | missing

// Makes an entry as a writer would, without syncing it, and returns its path.
fn make_entry(kind: Kind) -> Path {
  match kind {
    :file => io.save("entry", "1,2\n", durable: false)
    :folder => file_details.make_folder("entry", 0o700, durable: false)
    :unreadable_folder => file_details.make_folder("entry", 0o300, durable: false)
    :pipe => file_details.make_pipe("entry", 0o600)
    :device => return "/dev/null"
    :missing => {}
  }

  "entry"
}

test "only a file is called synced, and the bytes that were counted survive a power cut" {
  kind = each(Kind.all)
  var path = make_entry(kind)
  if each(false, true) {
    file_details.make_symlink(path, "link")
    path = "link"
  }

  state = confirm(path).state
  expect (state is :synced(_)) == (kind is :file)
  expect (state is :folder) == (kind is :folder | :unreadable_folder)

  Disk.restart(each(0..10))
  if state is :synced(size) { expect size == 4 and io.read_text(path) == "1,2\n" }
}

test "a file whose sync fails isn't called synced" {
  path = make_entry(:file)
  Disk.failing_syncs = 1
  expect confirm(path).state is :failed(_)
}

// The ways that a listed name can lead to a new file. Nothing on the way has been synced.
table Route      | listed: Str {
  new_folders    | "a/b/data"
  from_the_root  | "/here/a/b/data"
  up_and_down    | "c/../a/b/data"
  link           | "c/near"
  absolute_link  | "c/far"
  link_to_link   | "first"
  linked_folder  | "c/shelf/data"
  up_from_a_link | "c/shelf/../b/data"
}

fn make_routes() {
  for folder in ["a", "c"] {
    file_details.make_folder("./{folder}", 0o700, durable: false)
  }

  file_details.make_folder("a/b", 0o700, durable: false)
  io.save("a/b/data", "1,2\n", durable: false)
  file_details.make_symlink("../a/b/data", "c/near")
  file_details.make_symlink("/here/a/b/data", "c/far")
  file_details.make_symlink("c/near", "first")
  file_details.make_symlink("../a/b", "c/shelf")
}

test "a new file that's called synced is still there after a power cut, whatever leads to it" {
  make_routes()
  path = system.any_path(each(Route.all).listed)
  expect confirm(path).state == :synced(4)

  Disk.restart(each(0..10))
  expect io.read_text(path) == "1,2\n"
}

test "a file isn't called synced if a folder on the way to it couldn't be" {
  make_routes()

  // The file is synced first, and then the folders that hold c, near, a, b and data.
  working_syncs = each(0..=6)
  Disk.syncs_before_failure = working_syncs
  expect (confirm("c/near").state is :synced(_)) == (working_syncs == 6)
}

test "a new file in a folder that can be written but not read isn't called synced" {
  file_details.make_folder("drop", 0o700)
  io.save("drop/data", "1,2\n", durable: false)
  file_details.chmod("drop", 0o300)
  expect confirm("drop/data").state is :failed(_)
}

test "whichever folder on the way can't be read, a file that's called synced survives a power cut" {
  make_routes()
  folder = system.any_path(each(".", "a", "a/b", "c"))
  file_details.chmod(folder, 0o300)
  path = system.any_path(each(Route.all).listed)
  state = confirm(path).state

  Disk.restart(each(0..10))
  if state is :synced(_) { expect io.read_text(path) == "1,2\n" }
}

test "a file is still called synced below a folder that can only be entered" {
  io.make_folders("home/lab")
  io.save("home/lab/data", "1,2\n", durable: false)
  file_details.chmod("home", 0o100)
  expect confirm("home/lab/data").state == :synced(4)
}

test "a run never takes over an earlier one's folder, even when the numbers have run out" {
  io.make_folders("runs/18446744073709551615")
  first = RunFolder.create("runs")
  first.save_report("precious")

  expect RunFolder.create("runs") fails io.Error { reason: :exists, .. }
  expect io.read_text("{first.first_path}/report.txt") == "precious"
}

// What can become of a run's folder while drain has it open.
table Move   | to: Str {
  renamed    | "runs/leg-1"
  renumbered | "runs/0007"
  filed_away | "runs/old/leg-1"
  removed    | ""
}

fn Move.apply_to_first_run(self) {
  if self is :removed { return io.remove_tree("runs/0001") }
  io.make_folders("runs/old")
  io.rename("runs/0001", system.any_path(@to), durable: false)
}

fn files_of(run: Str) -> List<(Text, Text)> {
  folder = io.Folder.open_to_read(system.any_path(run))
  folder.list_names().map(name => (name, folder.read_text(name)))
}

fn save_input(run: RunFolder, input: Str) -> FileState {
  outcome = Outcome {
    ..clean_outcome("record", received: input.size),
    ending: Ending { exit: :exited(1) },
    undelivered: input.bytes,
    was_input_open: true,
  }

  run.save_undelivered(outcome).saved else panic("undelivered input always has a file")
}

// Gives the first run's name to another, and returns what's in that one.
fn take_first_name() -> List<(Text, Text)> {
  io.make_folders("runs/0001")
  for name in ["output", "record.undelivered", "report.txt"] {
    io.save("runs/0001/{name}", "the other run's")
  }

  files_of("runs/0001")
}

test "whatever becomes of a run's folder, it saves there or fails, and changes no other" {
  run = RunFolder.create("runs")
  io.save(run.output(), "1,2\n", durable: false)
  move = each(Move.all)
  move.apply_to_first_run()
  other = if each(false, true) { some(take_first_name()) } else { none }

  (saved, output) = (save_input(run, "5\n"), run.confirm_output())
  expect saved.name == "runs/0001/record.undelivered" and output.name == "runs/0001/output"
  if move is :removed {
    expect saved.state == :failed("no such file or folder") and output.state == saved.state
    expect run.save_report("mine") fails io.Error { reason: :missing, .. }
  } else {
    expect saved.state == :synced(2) and output.state == :synced(4)
    run.save_report("mine")
    Disk.restart(each(0..10))
    expect files_of(move.to)
      == [("output", "1,2\n"), ("record.undelivered", "5\n"), ("report.txt", "mine")]
  }

  if other is some(files) { expect files_of("runs/0001") == files }
}

test "wherever the run that's being resumed is moved, its own input is read and marked" {
  _ = save_input(RunFolder.create("runs"), "5\n")
  var earlier = EarlierRun.open("runs", 1)
  move = each(Move.renamed, :renumbered, :filed_away)
  move.apply_to_first_run()
  other = take_first_name()

  expect earlier.read_saved_input()["record"] == "5\n".bytes
  resume = earlier.begin_resume("runs", again: false)
  mark = system.any_path("{move.to}/resumed-by-{resume.number}")
  expect io.exists(mark) and files_of("runs/0001") == other

  earlier.withdraw_resume()
  expect not io.exists(mark)
}
