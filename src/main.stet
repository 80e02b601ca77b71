// drain run CHAIN --out FOLDER [--keep K]
// drain resume CHAIN --run N --out FOLDER [--keep K]
// drain sample STAGE
//
// Supervises a chain of programs, and shuts it down stage by stage before a deadline.
import cli
import io
import settings
import sockets
import tasks
import ./chain { Chain, ChainFile }
import ./earlier_run { EarlierRun }
import ./link { Link }
import ./notices { Notices }
import ./old_runs
import ./processes { Processes }
import ./report { Report }
import ./run_folder { RunFolder }
import ./samples { Rate }
import ./saved_input { SavedInput }
import ./session { Session, caught_signals }
import ./supervisor { Supervisor }

// Shuts down a chain of programs, stage by stage, before the battery dies.
type Action =
  | run(chain: cli.File, RunOptions)        // launch a chain, and supervise it until it has stopped
  | resume(chain: cli.File, ResumeOptions)  // feed what an earlier run saved through a chain
  | sample(Sample)                          // be one of the sample stages

data RunOptions {
  out: cli.File,          // where to make a folder for this run's report and undelivered input
  keep: old_runs.Count?,  // afterward, remove all but the newest K runs
}

data ResumeOptions {
  run: u64,               // the number of the run whose saved input to feed
  out: cli.File,          // where that run's folder is, and this one's is made
  again: Bool,            // feed it even if that run was already resumed
  keep: old_runs.Count?,  // afterward, remove all but the newest K runs
}

type Sample =
  | sonar(SonarOptions)      // print made-up depth readings until SIGTERM
  | despike(DespikeOptions)  // take false echoes out of the readings
  | record(RecordOptions)    // add the readings to a file

data SonarOptions {
  rate: Rate = 1000,  // readings in each second
}

data DespikeOptions {
  rate: Rate?,  // act as a slow stage, which handles only N readings in each second
}

data RecordOptions {
  out: cli.File,  // the file to add to
  rate: Rate?,    // act as a slow stage, which handles only N readings in each second
}

Action is cli.Cli
RunOptions is cli.Cli { out as "--out FOLDER", keep as "--keep K" }
ResumeOptions is cli.Cli { run as "--run N", out as "--out FOLDER", keep as "--keep K" }

const all_well: u8 = 0
const data_may_be_missing: u8 = 1
const could_not_start: u8 = 2
const report_not_saved: u8 = 3

// The stages are reached only through the functions whose claims say how.
claim never uses Processes.write_input except [Link.deliver, Link.count_unread]
claim never uses Processes.borrow_input except [Link.count_unread]
claim never uses Processes.close_input except [Link.deliver]
claim never uses Link.deliver except [Supervisor.step]
claim never uses Link.count_unread except [Supervisor.step]
claim never uses Processes.kill except [Supervisor.step]
claim never uses Processes.ask_to_stop except [Supervisor.step, Supervisor.start_countdown]
claim never uses Processes.read_output except [Supervisor.collect_output]
claim never uses Link.receive except [Supervisor.collect_output, Supervisor.make_ordinary]
claim never uses Link.release_output except [Supervisor.collect_output]
claim never uses Link.make_ordinary except [Supervisor.make_ordinary]
claim never uses Processes.take_back_input except [Supervisor.into_outcomes]

// Likewise for ending a run, and for removing things.
claim never uses finish except [Job.carry_out]
claim never uses publish except [finish]
claim never uses old_runs.clear_out except [finish]
claim never uses io.Folder.remove_tree except [old_runs.clear_out]
claim never uses io.Folder.remove except [old_runs.clear_out, EarlierRun.withdraw_resume]
claim never uses io.remove_tree
claim never uses io.remove

// A run's folder can be renamed, and another run can take its name, so nothing is saved by name.
claim never uses io.save

// What a run and a resume both go by, from the command line and the chain file.
data Job {
  began: MonotonicTime,  // signals have been caught since then
  chain: Chain,
  files: List<Path>,  // what the final writer writes
  runs: Path,
  keep: old_runs.Count?,
}

fn Job.load(take runs: Path, keep: old_runs.Count?) -> Job {
  began = Clock.monotonic()
  file = load_chain_file()
  Job { began, chain: file.chain(), files: file.files, runs, keep }
}

fn load_chain_file() -> ChainFile {
  settings.load(() => {
    match cli.given<Action>() {
      :run(file, _) | :resume(file, _) => settings.read_json<ChainFile>(file.path())
      :sample(_) => panic("a sample stage reads no chain file")
    }
  })
}

fn run(options: RunOptions, signals: sockets.SignalQueue) -> u8 {
  claim (result == 0) == (publish returned 0)
  claim before finish(_, _, job) { job.keep == options.keep }

  {
    job = Job.load(options.out.path(), options.keep)
    processes.check_programs(job.chain.stages)
    folder = session.unless_interrupted(signals, () => RunFolder.create(job.runs))
    job.carry_out(job.chain, folder, signals)
  } catch e {
    io.report(could_not_start, "drain: {e}")
  }
}

fn resume(options: ResumeOptions, signals: sockets.SignalQueue) -> u8 {
  claim (result == 0) == (publish returned 0)
  claim before finish(_, _, job) { job.keep == options.keep }

  // No stage starts until the resume is on record, and it stays there if any was given input.
  claim before Session.run {
    any EarlierRun.begin_resume(_, _, again) returned _ { again == options.again }
  }

  claim before EarlierRun.withdraw_resume { not Session.run returned _ }
  claim result != 2 or not EarlierRun.begin_resume called or EarlierRun.withdraw_resume called

  job = Job.load(options.out.path(), options.keep) catch e {
    return io.report(could_not_start, "drain: {e}")
  }

  refusal: LogLine = "drain: can't resume run {options.run}"
  var earlier = session.unless_interrupted(
    signals,
    () => EarlierRun.open(job.runs, options.run),
  ) catch e {
    return io.report(could_not_start, "{refusal}: {e}")
  }

  {
    saved = session.unless_interrupted(signals, () => earlier.read_saved_input())
    plan = job.chain.part_to_resume(saved)
    processes.check_programs(plan.stages)
    folder =
      session.unless_interrupted(signals, () => earlier.begin_resume(job.runs, options.again))
    job.carry_out(plan, folder, signals, saved)
  } catch e {
    earlier.withdraw_resume() catch reason {
      _ = io.report(could_not_start, "drain: the next try may need --again: {reason}")
    }

    io.report(could_not_start, "{refusal}: {e}")
  }
}

// Runs `plan`, which is the job's chain or a part of it, and returns the exit code. It fails only
// if the stages couldn't be started.
fn Job.carry_out(
  self,
  take plan: Chain,
  folder: RunFolder,
  signals: sockets.SignalQueue,
  take saved: SavedInput = Map(),
) -> u8 {
  // Clearing out waits for the chain, and spares the same files that the report covers.
  claim before finish(_, _, job) {
    Session.run returned _
      and any Session.new(_, listed) returned _ { identical(listed, job.files[..]) }
  }

  summary = Session.new(plan, @files, folder, @began).run(signals, saved)
  finish(summary, folder, self)
}

fn finish(summary: Report, folder: RunFolder, job: Job) -> u8 {
  // Clearing out comes after the final report is saved, and leaves the exit code alone.
  claim publish returned result and publish.calls.size == 1
  claim before old_runs.clear_out(_, own, count, listed, _) {
    job.keep == count
      and own.number == folder.number
      and identical(listed, job.files[..])
      and publish returned 0 | 1
  }

  claim job.keep is none or result == 3 or old_runs.clear_out called

  exit_code = publish(summary, folder)
  if exit_code != report_not_saved and job.keep is some(count) {
    var notices = Notices.open()
    old_runs.clear_out(
      job.runs,
      folder,
      count,
      job.files,
      message => notices.show_patiently(message),
    ) catch e {
      notices.show_patiently("couldn't look for old runs: {e}")
    }
  }

  exit_code
}

fn publish(summary: Report, folder: RunFolder) -> u8 {
  // The exit code is 0 just if all is well and the report that says so was saved.
  claim (result == 0) == (summary.is_all_well() and RunFolder.save_report returned _)
  claim RunFolder.save_report(_, summary.text()) called
  claim if RunFolder.save_report returned _ { result is 0 | 1 } else { result == 3 }

  text = summary.text()
  folder.save_report(text) catch e {
    print_copy(text)
    return io.report(report_not_saved, "drain: the report wasn't saved: {e}")
  }

  print_copy(text)
  if summary.is_all_well() { all_well } else { data_may_be_missing }
}

// The terminal may be gone or paused by now, and that says nothing about the data.
fn print_copy(report_text: Str) {
  tasks.limit_waits(1s, () => io.write_stdout(report_text)) catch _ {}
}

fn run_sample(sample: Sample) {
  match sample {
    :sonar(options) => samples.sonar(options.rate)
    :despike(options) => samples.despike(options.rate)
    :record(options) => samples.record(options.out.path(), options.rate)
  }
}

fn main() -> u8 {
  action = cli.read<Action>("drain") catch e { return cli.report(e) }
  match action {
    :run(_, options) => sockets.receive_signals(caught_signals, signals => run(options, signals))
    :resume(_, options) =>
      sockets.receive_signals(caught_signals, signals => resume(options, signals))
    :sample(sample) => {
      run_sample(sample) catch e { return io.report(data_may_be_missing, "drain: {e}") }
      all_well
    }
  }
}
