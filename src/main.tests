// These tests run the real main on a simulated machine, whose stages play scripts. The simulated
// pipes aren't exact, so supervisor.tests has its own, and the scripts in test/ use real ones.
import exec { Script }
import server/scenarios {
  HostProcess, power_loss, read_file, run_command, set_disk_fault, start_command, wait, write_file,
}

const two_stages = `
  {"deadline_seconds": 20, "stages": [
    {"name": "sonar", "command": ["sonar"]},
    {"name": "record", "command": ["record"]}
  ]}
  `

const run_chain = "run chain.json --out runs"

with scenarios

fn with_chain(chain_file: Str, scene: fn()) {
  scenarios.run(main, autostart: false, files: [("chain.json", chain_file.bytes)], () => {
    Exec.only_scripts = true
    Exec.register("sonar", Script { steps: [:stdout("ping\n")] })
    Exec.register("record", Script { steps: [:read_to_end, :stdout("done\n")] })
    scene()
  })
}

fn saved_report() -> Text { read_file("runs/0001/report.txt") else "" }

// Starts a chain whose writer never reads, and ignores SIGTERM.
fn start_stalled_chain() -> HostProcess {
  Exec.register("sonar", Script { steps: [:stdout("ping\n".repeat(50_000)), :sleep(1h)] })
  Exec.register("record", Script { steps: [:sleep(1h)], ignores_signals: true })
  process = start_command(run_chain)
  wait(1s)
  process
}

test "a chain that ends by itself is reported, on the screen and on disk" {
  with_chain(two_stages, () => {
    result = run_command(run_chain)
    expect result.exit_code == 0 and result.stdout == saved_report()
    expect result.stdout == """
      The chain ended by itself, with no countdown.

      sonar: clean
      record: clean, read 5 of 5 bytes

      On disk:
        runs/0001/output: 5 bytes, synced

      Every stage was clean, and every file is on disk.

      """
  })
}

test "a signal ends a stalled chain in time, and what's saved survives the battery" {
  with_chain(two_stages, () => {
    process = start_stalled_chain()
    process.signal(each(:pwr, :term, :int, :hup))
    expect process.wait_for_exit(20s) == 1

    power_loss()
    expect saved_report().contains("unread: saved in runs/0001/record.undelivered")
    expect (read_file("runs/0001/record.undelivered") else "").ends_with("ping\n".repeat(20_000))
  })
}

test "if the battery dies first, the report doesn't call anything clean" {
  with_chain(two_stages, () => {
    _ = start_stalled_chain()
    power_loss()
    expect saved_report().contains("data may be missing at every stage")
  })
}

test "input that couldn't be saved isn't said to be" {
  with_chain(two_stages, () => {
    process = start_stalled_chain()
    set_disk_fault(each(:full, :error), checks_next_run: false)
    process.signal(:pwr)
    expect process.wait_for_exit(20s) == 3 and process.stdout().contains("NOT SAVED")
  })
}

test "on a slow disk, saving goes on past the deadline and the report says so" {
  with_chain(two_stages, () => {
    process = start_stalled_chain()
    set_disk_fault(:slow(3s), checks_next_run: false)
    process.signal(:pwr)
    wait(15s)
    expect Exec.signals.has(:kill)

    expect process.wait_for_exit(10m) == 1
    expect saved_report().contains("after the deadline")
    expect saved_report().contains("saved in runs/0001/record.undelivered")
  })
}

test "whenever a signal comes in a slow launch, no stage starts after it or runs on too long" {
  with_chain(two_stages, () => {
    for name in ["sonar", "record"] {
      Exec.register(name, Script { steps: [:sleep(1h)], ignores_signals: true })
    }

    set_disk_fault(:slow(1s), checks_next_run: false)
    process = start_command(run_chain)
    wait(500ms + 1s * each(0..10))
    started = Exec.calls.size
    process.signal(:pwr)
    wait(15s)
    expect Exec.signals.count(kind => kind is :kill) == started

    expect process.wait_for_exit(10m) == if started == 2 { 1 } else { 2 }
    expect Exec.calls.size == started
  })
}

test "Ctrl-Z starts no countdown, and doesn't hide a signal that does" {
  with_chain(two_stages, () => {
    process = start_stalled_chain()
    process.signal(:tstp)
    wait(1m)
    expect Exec.signals.is_empty()

    process.signal(:tstp)
    process.signal(:pwr)
    expect process.wait_for_exit(20s) == 1
    expect saved_report().starts_with("SIGPWR started a countdown")
  })
}

test "a file that the writer should have written is checked" {
  with_chain(two_stages.replace("20,", `20, "files": ["survey.csv"],`), () => {
    missing = run_command(run_chain)
    expect missing.exit_code == 1 and missing.stdout.contains("survey.csv: no such file")

    write_file("survey.csv", "1,2\n")
    present = run_command(run_chain)
    expect present.exit_code == 0 and present.stdout.contains("survey.csv: 4 bytes, synced")
  })
}

test "a folder isn't called synced" {
  with_chain(two_stages.replace("20,", `20, "files": ["lines"],`), () => {
    write_file("lines/partaa", "1,2\n")
    result = run_command(run_chain)
    expect result.stdout.contains("  lines: is a folder, so its files are not confirmed\n")
    expect result.exit_code == 1 and result.stdout.ends_with("Data may be missing at: lines.\n")
  })
}

test "runs at the same time get folders of their own, after the earlier ones" {
  with_chain(two_stages, () => {
    write_file("runs/0007/record.undelivered", "precious")
    runs = [start_command(run_chain), start_command(run_chain)]
    for process in runs { expect process.wait_for_exit(20s) == 0 }
    expect read_file("runs/0007/record.undelivered") == "precious"
    expect read_file("runs/0008/output") == "done\n" and read_file("runs/0009/output") == "done\n"
  })
}

table Mistake       | right: Str  | wrong: Str                         | message: Str {
  short_deadline    | "20"        | "3"                                | "the deadline is too short"
  negative_deadline | "20"        | "-20"                              | "can't be negative"
  unknown_field     | "20"        | `20, "save": 1`                    | "save"
  no_program        | `["sonar"]` | "[]"                               | "has to name a program"
  missing_program   | `["sonar"]` | `["radar"]`                        | "can't start the stage sonar"
  path_as_name      | `"sonar",`  | `"../sonar",`                      | "letters, digits"
  repeated_name     | `"sonar",`  | `"record",`                        | "two stages are named record"
  labeled_source    | `["sonar"]` | `["sonar"], "line_for_line": true` | "the source can't be"
}

test "a mistake in the chain file is explained" {
  with_chain("", () => {
    for mistake in Mistake.all {
      write_file("chain.json", two_stages.replace(mistake.right, mistake.wrong))
      result = run_command(run_chain)
      expect result.exit_code == 2 and result.stderr.contains(mistake.message)
      expect Exec.calls.is_empty()
    }
  })
}

test "the sample stages pass readings on, and mark their end" {
  with_chain("", () => {
    expect run_command("sample despike", input: "1,50\n2,9\n3,52\n").stdout == "1,50\n2,50\n3,52\n"
    expect run_command("sample despike", input: "fish\n").exit_code == 1

    for _ in 0..2 {
      expect run_command("sample record --out out --rate 5", input: "1,50\n").exit_code == 0
    }

    expect read_file("out") == "1,50\n# end of 1 readings\n".repeat(2)
  })
}

test "the sample despike takes lines however they end" {
  with_chain("", () => {
    result = run_command("sample despike", input: "1,100\r\n2,102\n3,25\n4,104\n5,106")
    expect result.exit_code == 0 and result.stdout == "1,100\n2,100\n3,102\n4,104\n5,106\n"
  })
}

test "the sample writer records each line with a plain newline, however it ended" {
  with_chain("", () => {
    input = "1,42000\n\n2,42010\r\n3,42020"
    expect run_command("sample record --out o.csv", input: input).exit_code == 0
    expect run_command("sample record --out o.csv --rate 5").exit_code == 0
    expect read_file("o.csv")
      == "1,42000\n\n2,42010\n3,42020\n# end of 4 readings\n# end of 0 readings\n"
  })
}

test "the sample writer records a line that's longer than any read" {
  with_chain("", () => {
    line = "a".repeat(300_000)
    expect run_command("sample record --out o.csv", input: line).exit_code == 0
    expect read_file("o.csv") == "{line}\n# end of 1 readings\n"
  })
}

test "however sample writers that share a file overlap, each reading is there whole and once" {
  with_chain("", () => {
    inputs = ["1,5\n2,5\n", "10,600\n20,600\n", "100,70000\n200,70000\n"]
    simulate(only: [], () => {
      writers =
        inputs.map(input => start_command("sample record --out out", piped_input: input.bytes))
      for writer in writers { expect writer.wait_for_exit(1m) == 0 }
    })

    expected = inputs.join("") + "# end of 2 readings\n".repeat(3)
    expect (read_file("out") else "").lines().sorted() == expected.lines().sorted()
  })
}

const resume_run_7 = "resume chain.json --run 7 --out runs"

// Run 7 has saved two lines for the writer, as any version of drain would have.
fn with_saved_run(scene: fn()) {
  with_chain(two_stages, () => {
    write_file("runs/0007/report.txt", "Data may be missing at: record.\n")
    write_file("runs/0007/record.undelivered", "5\n6\n")
    scene()
    expect read_file("runs/0007/report.txt") == "Data may be missing at: record.\n"
  })
}

test "a resume is a new run, of just the stages that the saved input has to pass" {
  with_saved_run(() => {
    write_file("chain.json", two_stages.replace(`["sonar"]`, `["unplugged"]`))
    result = run_command(resume_run_7.replace("7", each("7", "0007")))
    expect result.exit_code == 0 and result.stdout == read_file("runs/0008/report.txt")
    expect result.stdout == """
      This run resumes run 7.
      The chain ended by itself, with no countdown.

      record: clean, read 4 of 4 bytes

      On disk:
        runs/0008/output: 5 bytes, synced

      Every stage was clean, and every file is on disk.

      """
    expect Exec.calls.size == 1 and read_file("runs/0007/record.undelivered") == "5\n6\n"
  })
}

table Obstacle  | run: Int | file: Str                      | contents: Str | message: Str {
  no_run        | 6        | "runs/0007/output"             | ""            | "run 6: it doesn't exist"
  no_input      | 5        | "runs/0005/record.log"         | "hello"       | "nothing to resume"
  empty_input   | 7        | "runs/0007/record.undelivered" | ""            | "nothing to resume"
  unknown_stage | 7        | "runs/0007/clip.undelivered"   | "4"           | "clip, which this chain doesn't"
  source        | 7        | "runs/0007/sonar.undelivered"  | "4"           | "sonar, which is this chain's source"
}

test "a resume that's refused starts nothing and makes no run" {
  with_saved_run(() => {
    obstacle = each(Obstacle.all)
    write_file(obstacle.file, obstacle.contents)
    result = run_command("resume chain.json --run {obstacle.run} --out runs")
    expect result.exit_code == 2 and result.stderr.contains(obstacle.message)
    expect Exec.calls.is_empty() and read_file("runs/0008/report.txt") is none
  })
}

test "a run can't be resumed until it has ended" {
  with_chain(two_stages, () => {
    process = start_stalled_chain()
    resume_run_1 = resume_run_7.replace("7", "1")
    early = run_command(resume_run_1)
    expect early.exit_code == 2 and early.stderr.contains("still running")

    process.signal(:pwr)
    expect process.wait_for_exit(20s) == 1
    Exec.register("record", Script { steps: [:read_to_end] })
    expect run_command(resume_run_1).exit_code == 0
    expect (read_file("runs/0002/report.txt") else "").starts_with("This run resumes run 1.")
  })
}

test "a run that the battery cut short isn't taken to be running" {
  with_chain(two_stages, () => {
    _ = start_stalled_chain()
    power_loss()
    expect run_command(resume_run_7.replace("7", "1")).stderr.contains("nothing to resume")
  })
}

fn is_refused_for(resumes: Str) -> Bool {
  result = run_command(resume_run_7)
  result.exit_code == 2 and result.stderr.contains("already resumed by {resumes}.")
}

test "a run is resumed a second time only with --again" {
  with_saved_run(() => {
    expect run_command(resume_run_7).exit_code == 0
    expect is_refused_for("run 8") and Exec.calls.size == 1

    again = run_command("{resume_run_7} --again")
    expect again.exit_code == 0 and again.stdout.contains("record: clean, read 4 of 4 bytes")
    expect is_refused_for("run 8 and run 9")
    expect run_command("resume chain.json --run 8 --out runs --again").stderr.contains("nothing")
  })
}

type Fate = runs_on | is_killed | loses_power

fn meet_fate(process: HostProcess, fate: Fate) {
  match fate {
    :runs_on => {}
    :is_killed => process.signal(:kill)
    :loses_power => power_loss()
  }
}

test "a resume counts even if it never finishes" {
  with_saved_run(() => {
    Exec.register("record", Script { steps: [:sleep(1h)] })
    process = start_command(resume_run_7)
    wait(1s)
    meet_fate(process, each(Fate.all))

    expect is_refused_for("run 8")
    expect (read_file("runs/0008/report.txt") else "").starts_with("This run resumes run 7.\n")
  })
}

test "of several resumes at the same time, just one feeds the saved input" {
  with_saved_run(() => {
    set_disk_fault(:slow(each(0ms, 100ms)), checks_next_run: false)
    resumes = List.filled_by(3, _ => start_command(resume_run_7))
    expect resumes.map(process => process.wait_for_exit(1m) else -1).sorted() == [0, 2, 2]
    expect resumes.count(process => process.stderr().contains("already resumed by run 8")) == 2
    expect Exec.calls.size == 1 and read_file("runs/0009/report.txt") is none
  })
}

test "a resume whose stage can't be started doesn't count" {
  with_saved_run(() => {
    Exec.register("record", Script { runnable: false })
    expect run_command(resume_run_7).exit_code == 2

    Exec.register("record", Script { steps: [:read_to_end] })
    expect run_command(resume_run_7).exit_code == 0
  })
}

test "whenever a signal comes in a slow resume, it counts just if it didn't exit with 2" {
  with_saved_run(() => {
    Exec.register("record", Script { steps: [:read_to_end, :sleep(1h)] })
    set_disk_fault(:slow(1s), checks_next_run: false)
    process = start_command(resume_run_7)
    wait(200ms + 500ms * each(0..30))
    process.signal(:pwr)
    code = process.wait_for_exit(10m)

    set_disk_fault(:ok)
    power_loss()
    Exec.register("record", Script { steps: [:read_to_end] })
    expect if code == 2 {
      run_command(resume_run_7).exit_code == 0
    } else {
      is_refused_for("run 8")
    }
  })
}

test "wherever the power fails in a resume, no stage has started unless it counts" {
  with_saved_run(() => {
    set_disk_fault(:slow(1s), checks_next_run: false)
    _ = start_command(resume_run_7)
    wait(200ms + 500ms * each(0..30))
    power_loss()

    set_disk_fault(:ok)
    _ = run_command(resume_run_7)
    expect Exec.calls.size <= 1
  })
}

// Runs 1 to 3 have ended, and saved no input.
fn with_old_runs(scene: fn()) {
  with_chain(two_stages, () => {
    for number in 1..=3 { write_file("runs/000{number}/report.txt", "All is well.\n") }
    scene()
  })
}

fn runs_left() -> List<Int> {
  numbers = List.filled_by(9, index => index + 1)
  numbers.filter(number => read_file("runs/000{number}/report.txt") is not none)
}

test "--keep removes the older runs, whether or not the chain was clean" {
  with_old_runs(() => {
    code = each(0, 1)
    Exec.register("sonar", Script { steps: [:stdout("ping\n")], code })
    without = run_command(run_chain)
    expect without.exit_code == code and runs_left() == [1, 2, 3, 4]

    result = run_command("{run_chain} --keep 3")
    expect result.exit_code == code and result.stdout == without.stdout.replace("0004", "0005")

    power_loss()
    expect runs_left() == [3, 4, 5]
  })
}

test "a --keep that isn't a whole number from 1 up starts nothing and makes no run" {
  with_saved_run(() => {
    count = each("0", "-1", "1.5", "two", "2x", "")
    result = run_command("{each(run_chain, resume_run_7)} --keep {count}")
    expect result.exit_code == 2 and result.stderr.contains("--keep") and result.stdout == ""
    expect Exec.calls.is_empty() and runs_left() == [7]
  })
}

test "a run that can't start removes nothing" {
  with_old_runs(() => {
    Exec.register("record", Script { runnable: false })
    expect run_command("{each(run_chain, resume_run_7)} --keep 1").exit_code == 2
    expect runs_left().first_items(3) == [1, 2, 3]
  })
}

test "nothing is removed while the chain runs, or if the report can't be saved" {
  with_old_runs(() => {
    Exec.register("sonar", Script { steps: [:sleep(1h)] })
    process = start_command("{run_chain} --keep 1")
    wait(1m)
    set_disk_fault(:full, checks_next_run: false)
    process.signal(:pwr)
    expect process.wait_for_exit(20s) == 3 and runs_left() == [1, 2, 3, 4]
  })
}

test "a resume clears out the older runs, but never the one that it resumes" {
  with_saved_run(() => {
    write_file("runs/0001/report.txt", "All is well.\n")
    result = run_command("{resume_run_7} --keep 1")
    expect result.exit_code == 0 and runs_left() == [7, 8]
    expect read_file("runs/0007/record.undelivered") == "5\n6\n"
  })
}

test "runs that clear out at the same time leave a running one to save its input" {
  with_old_runs(() => {
    stalled = start_stalled_chain()
    Exec.register("sonar", Script { steps: [:stdout("ping\n")] })
    Exec.register("record", Script { steps: [:read_to_end] })
    set_disk_fault(:slow(each(0ms, 100ms)), checks_next_run: false)
    others = List.filled_by(3, _ => start_command("{run_chain} --keep 3"))
    for process in others { expect process.wait_for_exit(1m) == 0 }
    expect runs_left() == [4, 5, 6, 7]

    stalled.signal(:pwr)
    expect stalled.wait_for_exit(1m) == 1 and read_file("runs/0004/record.undelivered") is not none
  })
}

test "a run with saved input is cleared out only once it has been resumed" {
  with_chain(two_stages, () => {
    write_file("runs/0001/report.txt", "Data may be missing at: record.\n")
    write_file("runs/0001/record.undelivered", "5\n6\n")
    expect run_command("{run_chain} --keep 1").exit_code == 0 and runs_left() == [1, 2]
    expect run_command(resume_run_7.replace("7", "1")).exit_code == 0
    expect run_command("{run_chain} --keep 1").exit_code == 0 and runs_left() == [4]
  })
}

test "saved input isn't cleared out if its resume never finishes" {
  with_saved_run(() => {
    Exec.register("record", Script { steps: [:sleep(1h)] })
    process = start_command(resume_run_7)
    wait(1s)
    meet_fate(process, each(Fate.all))

    // The first of these may remove the resume's own folder.
    Exec.register("record", Script { steps: [:read_to_end] })
    for _ in 0..2 { expect run_command("{run_chain} --keep 1").exit_code == 0 }
    expect run_command("{resume_run_7} --again").stdout.contains("record: clean, read 4 of 4 bytes")
  })
}
