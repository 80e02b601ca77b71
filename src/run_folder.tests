import system { FakeDisk }
import ./earlier_run { EarlierRun }
import ./outcome { Ending, clean_outcome }

with Fs, Disk, FileInfo, FileControl = FakeDisk.new()

test "a run never takes over an earlier one's folder, even when the numbers have run out" {
  io.make_folders("runs/18446744073709551615")
  first = RunFolder.create("runs")
  first.save_report("precious")

  expect RunFolder.create("runs") fails io.Error { reason: :exists, .. }
  expect io.read_text("{first.first_path}/report.txt") == "precious"
}

// What can become of a run's folder while drain has it open.
table Move   | to: Str {
  renamed    | "runs/leg-1"
  renumbered | "runs/0007"
  filed_away | "runs/old/leg-1"
  removed    | ""
}

fn Move.apply_to_first_run(self) {
  if self is :removed { return io.remove_tree("runs/0001") }
  io.make_folders("runs/old")
  io.rename("runs/0001", system.any_path(@to), durable: false)
}

fn files_of(run: Str) -> List<(Text, Text)> {
  folder = io.Folder.open_to_read(system.any_path(run))
  folder.list_names().map(name => (name, folder.read_text(name)))
}

fn save_input(run: RunFolder, input: Str) -> FileState {
  outcome = Outcome {
    ..clean_outcome("record", received: input.size),
    ending: Ending { exit: :exited(1) },
    undelivered: input.bytes,
    was_input_open: true,
  }

  run.save_undelivered(outcome).saved else panic("undelivered input always has a file")
}

// Gives the first run's name to another, and returns what's in that one.
fn take_first_name() -> List<(Text, Text)> {
  io.make_folders("runs/0001")
  for name in ["output", "record.undelivered", "report.txt"] {
    io.save("runs/0001/{name}", "the other run's")
  }

  files_of("runs/0001")
}

test "whatever becomes of a run's folder, it saves there or fails, and changes no other" {
  run = RunFolder.create("runs")
  io.save(run.output(), "1,2\n", durable: false)
  move = each(Move.all)
  move.apply_to_first_run()
  other = if each(false, true) { some(take_first_name()) } else { none }

  (saved, output) = (save_input(run, "5\n"), run.confirm_output())
  expect saved.name == "runs/0001/record.undelivered" and output.name == "runs/0001/output"
  if move is :removed {
    expect saved.state == :failed("no such file or folder") and output.state == saved.state
    expect run.save_report("mine") fails io.Error { reason: :missing, .. }
  } else {
    expect saved.state == :synced(2) and output.state == :synced(4)
    run.save_report("mine")
    Disk.restart(each(0..10))
    expect files_of(move.to)
      == [("output", "1,2\n"), ("record.undelivered", "5\n"), ("report.txt", "mine")]
  }

  if other is some(files) { expect files_of("runs/0001") == files }
}

test "wherever the run that's being resumed is moved, its own input is read and marked" {
  _ = save_input(RunFolder.create("runs"), "5\n")
  var earlier = EarlierRun.open("runs", 1)
  move = each(Move.renamed, :renumbered, :filed_away)
  move.apply_to_first_run()
  other = take_first_name()

  expect earlier.read_saved_input()["record"] == "5\n".bytes
  resume = earlier.begin_resume("runs", again: false)
  mark = system.any_path("{move.to}/resumed-by-{resume.number}")
  expect io.exists(mark) and files_of("runs/0001") == other

  earlier.withdraw_resume()
  expect not io.exists(mark)
}
