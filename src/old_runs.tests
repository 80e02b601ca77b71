import file_details
import system { FakeDisk }
import ./earlier_run { EarlierRun }
import ./outcome { Ending, Outcome, clean_outcome }
import ./report { DiskState, FileState, Report, StageReport }

with Fs, Disk, FileInfo, FileControl = FakeDisk.new()

expect all_but_newest([10_000, 2, 9999, 7], 2) == [2, 7]
expect all_but_newest([10_000, 2, 9999, 7], 1) == [2, 7, 9999]
expect all_but_newest([1, 2], each(2, 3, Int.max_value())).is_empty()
expect all_but_newest([], 1).is_empty()

// Makes runs that have ended, and saved no input.
fn make_runs(count: Int) {
  for _ in 0..count { RunFolder.create("runs").save_report("All is well.\n") }
}

fn messages_of(own: RunFolder, keep: Count, listed: [Path] = []) -> List<Text> {
  var messages = List<Text>()
  clear_out("runs", own, keep, listed, message => messages.push(message))
  messages
}

// Makes one more run, which clears out the others.
fn run_keeping(keep: Count) -> List<Text> { messages_of(RunFolder.create("runs"), keep) }

test "the older runs go, oldest first, and gaps don't count" {
  for name in ["0002", "0007", "9999", "10000", "10005"] { io.make_folders("runs/{name}/a/b") }
  expect run_keeping(6).is_empty()
  expect run_keeping(3)
    == ["removed run 2", "removed run 7", "removed run 9999", "removed run 10000"]
  expect io.list_names("runs") == ["10005", "10006", "10007"]
}

test "a link in an old run is removed, and what it points to isn't" {
  make_runs(1)
  io.make_folders("runs/survey")
  io.save("runs/survey/depths", "precious")
  file_details.make_symlink("../survey", "runs/0001/folder")
  file_details.make_symlink("../survey/depths", "runs/0001/record.undelivered")
  expect run_keeping(1) == ["removed run 1"]
  expect io.list_names("runs") == ["0002", "survey"]
  expect io.read_text("runs/survey/depths") == "precious"
}

test "a run that newer ones have overtaken keeps itself, and the newest" {
  own = RunFolder.create("runs")
  make_runs(3)
  expect messages_of(own, 2) == ["kept run 1: it's this run", "removed run 2"]
  expect io.list_names("runs") == ["0001", "0003", "0004"]
}

test "a run that has been renumbered keeps itself, and not the run that has its old number" {
  own = RunFolder.create("runs")
  io.rename("runs/0001", "runs/0002")
  for name in ["0001", "0003"] { io.make_folders("runs/{name}") }
  expect messages_of(own, 1) == ["removed run 1", "kept run 2: it's this run"]
}

test "a run stays until it has ended" {
  running = RunFolder.create("runs")
  make_runs(1)
  expect run_keeping(1) == ["kept run 1: {Reason.running.text}", "removed run 2"]

  _ = take running
  expect run_keeping(1) == ["removed run 1", "removed run 3"]
}

test "a run stays while a resume has it open" {
  make_runs(1)
  _earlier = EarlierRun.open("runs", 1)
  expect run_keeping(1) == ["kept run 1: {Reason.in_use.text}"]
}

test "a run with saved input stays, but not for an empty file" {
  make_runs(2)
  io.save("runs/0001/record.undelivered", "5\n")
  io.save("runs/0002/record.undelivered", "")
  expect run_keeping(1) == ["kept run 1: {Reason.saved_input.text}", "removed run 2"]
  expect io.list_names("runs/0001") == ["record.undelivered", "report.txt"]
}

test "a run that can't be removed is named, and the rest still go" {
  make_runs(3)
  file_details.chmod("runs/0002", each(0o500, 0o300, 0))
  [first, second, third] = run_keeping(1) else panic("each old run has a message")
  expect first == "removed run 1" and third == "removed run 3"
  expect second.starts_with("couldn't remove run 2: ") and second.contains("denied")
  expect io.list_names("runs") == ["0002", "0004"]
}

// Makes run 1 with saved input, and run 2, which has begun to resume it.
fn begin_resume() -> RunFolder {
  make_runs(1)
  for stage in ["clip", "writer"] { io.save("runs/0001/{stage}.undelivered", "5\n") }
  var earlier = EarlierRun.open("runs", 1)
  earlier.begin_resume("runs", again: false)
}

const all_well = "\nEvery stage was clean, and every file is on disk.\n"
const clean_resume = "This run resumes run 1.\n" + all_well

test "a resume that saved input again stays, and so does the run that it resumed" {
  begin_resume().save_report("This run resumes run 1.\n\nData may be missing at: writer.\n")
  io.save("runs/0002/writer.undelivered", "5\n")
  expect run_keeping(1)
    == ["kept run 1: {Reason.saved_input.text}", "kept run 2: {Reason.saved_input.text}"]
}

test "a run that takes a killed resume's number isn't taken for that resume" {
  _ = begin_resume()
  io.remove_tree("runs/0002")
  RunFolder.create("runs").save_report(each(all_well, clean_resume.replace("1", "11")))
  expect run_keeping(2) == ["kept run 1: {Reason.saved_input.text}"]
}

fn could_be_fed_twice() -> Bool {
  ["clip", "writer"].any(stage => io.exists("runs/0001/{stage}.undelivered"))
    and not io.exists("runs/0001/resumed-by-2")
}

test "wherever a removal fails or loses power, saved input doesn't outlast its mark" {
  begin_resume().save_report(clean_resume)
  own = RunFolder.create("runs")
  change = each(0..12)
  if each(false, true) { Disk.power_loss_after = change } else { Fs.failing_changes = [change] }
  clear_out("runs", own, 2, [], _ => {}) catch _ {}  // With no power, even the listing fails.

  Fs.failing_changes = []
  Disk.restart(each(0..10))
  expect not could_be_fed_twice()
}

// The report of a resume of run 1, whose writer read all its input and then exited with `code`.
fn report_of_resume(code: Int, file: FileState) -> Text {
  outcome = Outcome {
    ..clean_outcome("writer", received: 2),
    ending: Ending { exit: :exited(code) },
  }

  stages: List<StageReport> = [StageReport { outcome, saved: none }]
  Report { resumes: 1, countdown: none, deadline: 9000, stages, files: [file], made_at: 0 }.text()
}

test "saved input goes just if a resume of it had every stage clean and every file on disk" {
  code = each(0, 1)
  state = each(DiskState.synced(2), :unconfirmed, :folder, :in_memory, :failed("the disk is full"))
  name = each("survey.csv", "a\n\nEvery stage was clean, and every file is on disk")
  begin_resume().save_report(report_of_resume(code, FileState { name, state }))
  _ = run_keeping(1)
  expect io.exists("runs/0001/writer.undelivered") == not (code == 0 and state is :synced(_))
}

test "saved input stays however deep in an old run it has been put" {
  make_runs(1)
  folder = system.any_path(each("runs/0001/0001", "runs/0001/old/leg-1"))
  io.make_folders(folder)
  io.save("{folder}/writer.undelivered", "5\n")
  expect run_keeping(1) == ["kept run 1: {Reason.nested_input.text}"]
  expect io.exists("{folder}/writer.undelivered")
}

// `up` leads back to the working folder.
table Place | folder: Str     | up: Str    | run: Str {
  outside   | "survey"        | ".."       | ""
  first     | "runs/0001"     | "../.."    | "0001"
  second    | "runs/0002"     | "../.."    | "0002"
  below     | "runs/0002/leg" | "../../.." | "0002"
}

// One more place that the way to a file passes through.
data Hop { place: Place, means: Means, is_absolute: Bool }
type Means = link_to_file | link_to_folder | in_and_out
type Hops = List<Hop> where it.size <= 3

// Returns a new way to what `path` leads to. Both start from the working folder.
fn Hop.lead_to(self, path: Str, link_name: Str) -> Text {
  link = "{@place.folder}/{link_name}"
  top = if @is_absolute { "/here" } else { @place.up }
  match @means {
    :link_to_file => {
      file_details.make_symlink(system.any_path("{top}/{path}"), system.any_path(link))
      link
    }
    :link_to_folder => {
      file_details.make_symlink(system.any_path(top), system.any_path(link))
      "{link}/{path}"
    }
    :in_and_out => "{@place.folder}/{@place.up}/{path}"
  }
}

test "whatever the way to a listed file, just the old runs on it stay" (home: Place, hops: Hops) {
  make_runs(3)
  for place in Place.all { io.make_folders(system.any_path(place.folder)) }
  var path = "{home.folder}/data"
  io.save(system.any_path(path), "precious")
  for at, hop in hops { path = hop.lead_to(path, "link{at}") }

  _ = messages_of(RunFolder.create("runs"), 1, ["missing.csv", system.any_path(path)])
  expect io.read_text(system.any_path(path)) == "precious"
  for run in ["0001", "0002", "0003"] {
    expect io.exists("runs/{run}") == (home.run == run or hops.any(hop => hop.place.run == run))
  }
}

test "a listed name that leads nowhere keeps no other run" {
  make_runs(1)
  file_details.make_symlink("loop", "loop")
  io.save("file", "")
  listed = system.any_path(each("loop", "file/data", "runs/0003/data", "runs"))
  expect messages_of(RunFolder.create("runs"), 1, [listed]) == ["removed run 1"]
}

test "nothing is removed if the way to a listed file can't be seen" {
  make_runs(1)
  file_details.make_folder("private", 0o700)
  file_details.make_symlink("../runs/0001/data", "private/link")
  file_details.chmod("private", 0)
  expect messages_of(RunFolder.create("runs"), 1, ["private/link"]) fails io.Error { .. }
  expect io.list_names("runs") == ["0001", "0002"]
}
