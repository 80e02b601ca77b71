// `--keep`, on the simulated machine of main.tests.
import exec { Script }
import server/scenarios {
  power_loss, read_file, run_command, set_disk_fault, start_command, wait, write_file,
}
import ./main { run_chain, start_stalled_chain, two_stages, with_chain }
import ./main_resume { Fate, meet_fate, resume_run_7, with_saved_run }

with scenarios

// Runs 1 to 3 have ended, and saved no input.
fn with_old_runs(scene: fn()) {
  with_chain(two_stages, () => {
    for number in 1..=3 { write_file("runs/000{number}/report.txt", "All is well.\n") }
    scene()
  })
}

fn runs_left() -> List<Int> {
  numbers = List.filled_by(9, index => index + 1)
  numbers.filter(number => read_file("runs/000{number}/report.txt") is not none)
}

test "--keep removes the older runs, whether or not the chain was clean" {
  with_old_runs(() => {
    code = each(0, 1)
    Exec.register("sonar", Script { steps: [:stdout("ping\n")], code })
    without = run_command(run_chain)
    expect without.exit_code == code and runs_left() == [1, 2, 3, 4]

    result = run_command("{run_chain} --keep 3")
    expect result.exit_code == code and result.stdout == without.stdout.replace("0004", "0005")

    power_loss()
    expect runs_left() == [3, 4, 5]
  })
}

test "a --keep that isn't a whole number from 1 up starts nothing and makes no run" {
  with_saved_run(() => {
    count = each("0", "-1", "1.5", "two", "2x", "")
    result = run_command("{each(run_chain, resume_run_7)} --keep {count}")
    expect result.exit_code == 2 and result.stderr.contains("--keep") and result.stdout == ""
    expect Exec.calls.is_empty() and runs_left() == [7]
  })
}

test "a run that can't start removes nothing" {
  with_old_runs(() => {
    Exec.register("record", Script { runnable: false })
    expect run_command("{each(run_chain, resume_run_7)} --keep 1").exit_code == 2
    expect runs_left().first_items(3) == [1, 2, 3]
  })
}

test "nothing is removed while the chain runs, or if the report can't be saved" {
  with_old_runs(() => {
    Exec.register("sonar", Script { steps: [:sleep(1h)] })
    process = start_command("{run_chain} --keep 1")
    wait(1m)
    set_disk_fault(:full, checks_next_run: false)
    process.signal(:pwr)
    expect process.wait_for_exit(20s) == 3 and runs_left() == [1, 2, 3, 4]
  })
}

test "a resume clears out the older runs, but never the one that it resumes" {
  with_saved_run(() => {
    write_file("runs/0001/report.txt", "All is well.\n")
    result = run_command("{resume_run_7} --keep 1")
    expect result.exit_code == 0 and runs_left() == [7, 8]
    expect read_file("runs/0007/record.undelivered") == "5\n6\n"
  })
}

test "runs that clear out at the same time leave a running one to save its input" {
  with_old_runs(() => {
    stalled = start_stalled_chain()
    Exec.register("sonar", Script { steps: [:stdout("ping\n")] })
    Exec.register("record", Script { steps: [:read_to_end] })
    set_disk_fault(:slow(each(0ms, 100ms)), checks_next_run: false)
    others = List.filled_by(3, _ => start_command("{run_chain} --keep 3"))
    for process in others { expect process.wait_for_exit(1m) == 0 }
    expect runs_left() == [4, 5, 6, 7]

    stalled.signal(:pwr)
    expect stalled.wait_for_exit(1m) == 1 and read_file("runs/0004/record.undelivered") is not none
  })
}

test "a run with saved input is cleared out only once it has been resumed" {
  with_chain(two_stages, () => {
    write_file("runs/0001/report.txt", "Data may be missing at: record.\n")
    write_file("runs/0001/record.undelivered", "5\n6\n")
    expect run_command("{run_chain} --keep 1").exit_code == 0 and runs_left() == [1, 2]
    expect run_command(resume_run_7.replace("7", "1")).exit_code == 0
    expect run_command("{run_chain} --keep 1").exit_code == 0 and runs_left() == [4]
  })
}

test "saved input isn't cleared out if its resume never finishes" {
  with_saved_run(() => {
    Exec.register("record", Script { steps: [:sleep(1h)] })
    process = start_command(resume_run_7)
    wait(1s)
    meet_fate(process, each(Fate.all))

    // The first of these may remove the resume's own folder.
    Exec.register("record", Script { steps: [:read_to_end] })
    for _ in 0..2 { expect run_command("{run_chain} --keep 1").exit_code == 0 }
    expect run_command("{resume_run_7} --again").stdout.contains("record: clean, read 4 of 4 bytes")
  })
}
