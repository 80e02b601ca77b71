// These tests run the real main on a simulated machine, whose stages play scripts. The simulated
// pipes aren't exact, so fake_processes.tests has its own, and the scripts in test/ use real ones.
import exec { Script }
import server/scenarios {
  HostProcess, power_loss, read_file, run_command, set_disk_fault, start_command, wait, write_file,
}

pub const two_stages = `
  {"deadline_seconds": 20, "stages": [
    {"name": "sonar", "command": ["sonar"]},
    {"name": "record", "command": ["record"]}
  ]}
  `

pub const run_chain = "run chain.json --out runs"

with scenarios

pub fn with_chain(chain_file: Str, scene: fn()) {
  scenarios.run(main, autostart: false, files: [("chain.json", chain_file.bytes)], () => {
    Exec.only_scripts = true
    Exec.register("sonar", Script { steps: [:stdout("ping\n")] })
    Exec.register("record", Script { steps: [:read_to_end, :stdout("done\n")] })
    scene()
  })
}

// For the sample stages, which read no chain file.
pub fn with_drain(scene: fn()) { with_chain("", scene) }

fn saved_report() -> Text { read_file("runs/0001/report.txt") else "" }

// Starts a chain whose writer never reads, and ignores SIGTERM.
pub fn start_stalled_chain() -> HostProcess {
  Exec.register("sonar", Script { steps: [:stdout("ping\n".repeat(50_000)), :sleep(1h)] })
  Exec.register("record", Script { steps: [:sleep(1h)], ignores_signals: true })
  process = start_command(run_chain)
  wait(1s)
  process
}

test "a chain that ends by itself is reported, on the screen and on disk" {
  with_chain(two_stages, () => {
    result = run_command(run_chain)
    expect result.exit_code == 0 and result.stdout == saved_report()
    expect result.stdout == """
      The chain ended by itself, with no countdown.

      sonar: clean
      record: clean, read 5 of 5 bytes

      On disk:
        runs/0001/output: 5 bytes, synced

      Every stage was clean, and every file is on disk.

      """
  })
}

test "a signal ends a stalled chain in time, and what's saved survives the battery" {
  with_chain(two_stages, () => {
    process = start_stalled_chain()
    process.signal(each(:pwr, :term, :int, :hup))
    expect process.wait_for_exit(20s) == 1

    power_loss()
    expect saved_report().contains("unread: saved in runs/0001/record.undelivered")
    expect (read_file("runs/0001/record.undelivered") else "").ends_with("ping\n".repeat(20_000))
  })
}

test "if the battery dies first, the report doesn't call anything clean" {
  with_chain(two_stages, () => {
    _ = start_stalled_chain()
    power_loss()
    expect saved_report().contains("data may be missing at every stage")
  })
}

test "input that couldn't be saved isn't said to be" {
  with_chain(two_stages, () => {
    process = start_stalled_chain()
    set_disk_fault(each(:full, :error), checks_next_run: false)
    process.signal(:pwr)
    expect process.wait_for_exit(20s) == 3 and process.stdout().contains("NOT SAVED")
  })
}

test "on a slow disk, saving goes on past the deadline and the report says so" {
  with_chain(two_stages, () => {
    process = start_stalled_chain()
    set_disk_fault(:slow(3s), checks_next_run: false)
    process.signal(:pwr)
    wait(15s)
    expect Exec.signals.has(:kill)

    expect process.wait_for_exit(10m) == 1
    expect saved_report().contains("after the deadline")
    expect saved_report().contains("saved in runs/0001/record.undelivered")
  })
}

test "whenever a signal comes in a slow launch, no stage starts after it or runs on too long" {
  with_chain(two_stages, () => {
    for name in ["sonar", "record"] {
      Exec.register(name, Script { steps: [:sleep(1h)], ignores_signals: true })
    }

    set_disk_fault(:slow(1s), checks_next_run: false)
    process = start_command(run_chain)
    wait(500ms + 1s * each(0..10))
    started = Exec.calls.size
    process.signal(:pwr)
    wait(15s)
    expect Exec.signals.count(kind => kind is :kill) == started

    expect process.wait_for_exit(10m) == if started == 2 { 1 } else { 2 }
    expect Exec.calls.size == started
  })
}

test "Ctrl-Z starts no countdown, and doesn't hide a signal that does" {
  with_chain(two_stages, () => {
    process = start_stalled_chain()
    process.signal(:tstp)
    wait(1m)
    expect Exec.signals.is_empty()

    process.signal(:tstp)
    process.signal(:pwr)
    expect process.wait_for_exit(20s) == 1
    expect saved_report().starts_with("SIGPWR started a countdown")
  })
}

test "a file that the writer should have written is checked" {
  with_chain(two_stages.replace("20,", `20, "files": ["survey.csv"],`), () => {
    missing = run_command(run_chain)
    expect missing.exit_code == 1 and missing.stdout.contains("survey.csv: no such file")

    write_file("survey.csv", "1,2\n")
    present = run_command(run_chain)
    expect present.exit_code == 0 and present.stdout.contains("survey.csv: 4 bytes, synced")
  })
}

test "a folder isn't called synced" {
  with_chain(two_stages.replace("20,", `20, "files": ["lines"],`), () => {
    write_file("lines/partaa", "1,2\n")
    result = run_command(run_chain)
    expect result.stdout.contains("  lines: is a folder, so its files are not confirmed\n")
    expect result.exit_code == 1 and result.stdout.ends_with("Data may be missing at: lines.\n")
  })
}

test "runs at the same time get folders of their own, after the earlier ones" {
  with_chain(two_stages, () => {
    write_file("runs/0007/record.undelivered", "precious")
    runs = [start_command(run_chain), start_command(run_chain)]
    for process in runs { expect process.wait_for_exit(20s) == 0 }
    expect read_file("runs/0007/record.undelivered") == "precious"
    expect read_file("runs/0008/output") == "done\n" and read_file("runs/0009/output") == "done\n"
  })
}

table Mistake       | right: Str  | wrong: Str                         | message: Str {
  short_deadline    | "20"        | "3"                                | "the deadline is too short"
  negative_deadline | "20"        | "-20"                              | "can't be negative"
  unknown_field     | "20"        | `20, "save": 1`                    | "save"
  no_program        | `["sonar"]` | "[]"                               | "has to name a program"
  missing_program   | `["sonar"]` | `["radar"]`                        | "can't start the stage sonar"
  path_as_name      | `"sonar",`  | `"../sonar",`                      | "letters, digits"
  repeated_name     | `"sonar",`  | `"record",`                        | "two stages are named record"
  labeled_source    | `["sonar"]` | `["sonar"], "line_for_line": true` | "the source can't be"
}

test "a mistake in the chain file is explained" {
  with_chain("", () => {
    for mistake in Mistake.all {
      write_file("chain.json", two_stages.replace(mistake.right, mistake.wrong))
      result = run_command(run_chain)
      expect result.exit_code == 2 and result.stderr.contains(mistake.message)
      expect Exec.calls.is_empty()
    }
  })
}
