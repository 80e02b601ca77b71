// `drain resume`, on the simulated machine of main.tests.
import exec { Script }
import server/scenarios {
  HostProcess, power_loss, read_file, run_command, set_disk_fault, start_command, wait, write_file,
}
import ./main { start_stalled_chain, two_stages, with_chain }

with scenarios

pub const resume_run_7 = "resume chain.json --run 7 --out runs"

// Run 7 has saved two lines for the writer, as any version of drain would have.
pub fn with_saved_run(scene: fn()) {
  with_chain(two_stages, () => {
    write_file("runs/0007/report.txt", "Data may be missing at: record.\n")
    write_file("runs/0007/record.undelivered", "5\n6\n")
    scene()
    expect read_file("runs/0007/report.txt") == "Data may be missing at: record.\n"
  })
}

test "a resume is a new run, of just the stages that the saved input has to pass" {
  with_saved_run(() => {
    write_file("chain.json", two_stages.replace(`["sonar"]`, `["unplugged"]`))
    result = run_command(resume_run_7.replace("7", each("7", "0007")))
    expect result.exit_code == 0 and result.stdout == read_file("runs/0008/report.txt")
    expect result.stdout == """
      This run resumes run 7.
      The chain ended by itself, with no countdown.

      record: clean, read 4 of 4 bytes

      On disk:
        runs/0008/output: 5 bytes, synced

      Every stage was clean, and every file is on disk.

      """
    expect Exec.calls.size == 1 and read_file("runs/0007/record.undelivered") == "5\n6\n"
  })
}

table Obstacle  | run: Int | file: Str                      | contents: Str | message: Str {
  no_run        | 6        | "runs/0007/output"             | ""            | "run 6: it doesn't exist"
  no_input      | 5        | "runs/0005/record.log"         | "hello"       | "nothing to resume"
  empty_input   | 7        | "runs/0007/record.undelivered" | ""            | "nothing to resume"
  unknown_stage | 7        | "runs/0007/clip.undelivered"   | "4"           | "clip, which this chain doesn't"
  source        | 7        | "runs/0007/sonar.undelivered"  | "4"           | "sonar, which is this chain's source"
}

test "a resume that's refused starts nothing and makes no run" {
  with_saved_run(() => {
    obstacle = each(Obstacle.all)
    write_file(obstacle.file, obstacle.contents)
    result = run_command("resume chain.json --run {obstacle.run} --out runs")
    expect result.exit_code == 2 and result.stderr.contains(obstacle.message)
    expect Exec.calls.is_empty() and read_file("runs/0008/report.txt") is none
  })
}

test "a run can't be resumed until it has ended" {
  with_chain(two_stages, () => {
    process = start_stalled_chain()
    resume_run_1 = resume_run_7.replace("7", "1")
    early = run_command(resume_run_1)
    expect early.exit_code == 2 and early.stderr.contains("still running")

    process.signal(:pwr)
    expect process.wait_for_exit(20s) == 1
    Exec.register("record", Script { steps: [:read_to_end] })
    expect run_command(resume_run_1).exit_code == 0
    expect (read_file("runs/0002/report.txt") else "").starts_with("This run resumes run 1.")
  })
}

test "a run that the battery cut short isn't taken to be running" {
  with_chain(two_stages, () => {
    _ = start_stalled_chain()
    power_loss()
    expect run_command(resume_run_7.replace("7", "1")).stderr.contains("nothing to resume")
  })
}

fn is_refused_for(resumes: Str) -> Bool {
  result = run_command(resume_run_7)
  result.exit_code == 2 and result.stderr.contains("already resumed by {resumes}.")
}

test "a run is resumed a second time only with --again" {
  with_saved_run(() => {
    expect run_command(resume_run_7).exit_code == 0
    expect is_refused_for("run 8") and Exec.calls.size == 1

    again = run_command("{resume_run_7} --again")
    expect again.exit_code == 0 and again.stdout.contains("record: clean, read 4 of 4 bytes")
    expect is_refused_for("run 8 and run 9")
    expect run_command("resume chain.json --run 8 --out runs --again").stderr.contains("nothing")
  })
}

pub type Fate = runs_on | is_killed | loses_power

pub fn meet_fate(process: HostProcess, fate: Fate) {
  match fate {
    :runs_on => {}
    :is_killed => process.signal(:kill)
    :loses_power => power_loss()
  }
}

test "a resume counts even if it never finishes" {
  with_saved_run(() => {
    Exec.register("record", Script { steps: [:sleep(1h)] })
    process = start_command(resume_run_7)
    wait(1s)
    meet_fate(process, each(Fate.all))

    expect is_refused_for("run 8")
    expect (read_file("runs/0008/report.txt") else "").starts_with("This run resumes run 7.\n")
  })
}

test "of several resumes at the same time, just one feeds the saved input" {
  with_saved_run(() => {
    set_disk_fault(:slow(each(0ms, 100ms)), checks_next_run: false)
    resumes = List.filled_by(3, _ => start_command(resume_run_7))
    expect resumes.map(process => process.wait_for_exit(1m) else -1).sorted() == [0, 2, 2]
    expect resumes.count(process => process.stderr().contains("already resumed by run 8")) == 2
    expect Exec.calls.size == 1 and read_file("runs/0009/report.txt") is none
  })
}

test "a resume whose stage can't be started doesn't count" {
  with_saved_run(() => {
    Exec.register("record", Script { runnable: false })
    expect run_command(resume_run_7).exit_code == 2

    Exec.register("record", Script { steps: [:read_to_end] })
    expect run_command(resume_run_7).exit_code == 0
  })
}

test "whenever a signal comes in a slow resume, it counts just if it didn't exit with 2" {
  with_saved_run(() => {
    Exec.register("record", Script { steps: [:read_to_end, :sleep(1h)] })
    set_disk_fault(:slow(1s), checks_next_run: false)
    process = start_command(resume_run_7)
    wait(200ms + 500ms * each(0..30))
    process.signal(:pwr)
    code = process.wait_for_exit(10m)

    set_disk_fault(:ok)
    power_loss()
    Exec.register("record", Script { steps: [:read_to_end] })
    expect if code == 2 {
      run_command(resume_run_7).exit_code == 0
    } else {
      is_refused_for("run 8")
    }
  })
}

test "wherever the power fails in a resume, no stage has started unless it counts" {
  with_saved_run(() => {
    set_disk_fault(:slow(1s), checks_next_run: false)
    _ = start_command(resume_run_7)
    wait(200ms + 500ms * each(0..30))
    power_loss()

    set_disk_fault(:ok)
    _ = run_command(resume_run_7)
    expect Exec.calls.size <= 1
  })
}
