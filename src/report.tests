import ./outcome { Ending, clean_outcome }

fn clean(name: Str) -> Outcome { clean_outcome(name, received: 5000) }

fn clean_report() -> Report {
  Report {
    countdown: Countdown.start(:signal(:pwr), 1000, 55_000),
    deadline: 60_000,
    stages: [
      StageReport { outcome: clean("sonar"), saved: none },
      StageReport { outcome: clean("record"), saved: none },
    ],
    files: [FileState { name: "survey.csv", state: :synced(5000) }],
    made_at: 4300,
  }
}

test "a clean run" {
  expect clean_report().text() == """
    SIGPWR started a countdown of 60.00 s.
    The last stage's turn ended after 3.25 s.

    sonar: clean
    record: clean, read 5,000 of 5,000 bytes

    On disk:
      survey.csv: 5,000 bytes, synced

    Every stage was clean, and every file is on disk.

    """
}

test "a writer that overran, on a disk that was too slow" {
  var report = clean_report()
  report.made_at = 62_500
  report.stages[1] = StageReport {
    outcome: Outcome {
      ..clean("record"),
      ending: Ending { exit: :killed(9) },
      force: :killed(4240),
      undelivered: List.filled(1200, u8(0)),
      was_input_open: true,
    },
    saved: FileState { name: "record.undelivered", state: :synced(1200) },
  }

  expect report.text() == """
    SIGPWR started a countdown of 60.00 s.
    The last stage's turn ended after 3.25 s.
    This report was made 1.50 s after the deadline.

    sonar: clean
    record: NOT CLEAN, read 3,800 of 5,000 bytes
      It overran and was asked to stop, so what it was working on may be missing.
      It was ended by SIGKILL, so what it had buffered is lost.
      The last 1,200 bytes of its input went unread: saved in record.undelivered

    On disk:
      survey.csv: 5,000 bytes, synced

    Data may be missing at: record.

    """
}

test "exiting with 0 isn't enough to be clean" {
  outcome = clean("record")
  var report = clean_report()
  report.stages[1].outcome = each(
    Outcome { ..outcome, undelivered: [7] },
    Outcome { ..outcome, force: :asked(4000) },
    Outcome { ..outcome, was_input_open: true },
    Outcome { ..outcome, exited_early: true },
    Outcome { ..outcome, was_output_open: true },
    Outcome { ..outcome, ending: Ending { exit: :exited(0), left_strays: true } },
  )
  report.stages[1].saved = FileState { name: "record.undelivered", state: :synced(1) }
  expect not report.is_all_well() and report.text().contains("record: NOT CLEAN")
}

test "clean stages don't vouch for a file that isn't known to be on disk" {
  var report = clean_report()
  report.files[0].state =
    each(DiskState.unconfirmed, DiskState.folder, DiskState.failed("the disk failed"))
  expect report.text().ends_with("Data may be missing at: survey.csv.\n")
}

fn each_disk_state() -> DiskState {
  each(DiskState.synced(1), :unconfirmed, :folder, :in_memory, :failed("the disk failed"))
}

test "a saved report shows whether all was well" {
  (has_undelivered, written) = (each(false, true), each_disk_state())
  var report = clean_report()
  if has_undelivered {
    report.stages[1].outcome.undelivered = [7]
    report.stages[1].saved = FileState { name: "record.undelivered", state: each_disk_state() }
  }

  report.files[0].state = written
  expect says_all_is_well(report.text()) == (not has_undelivered and written is :synced(_))
}
