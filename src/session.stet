// One run of a chain, from its launch to its report.
import sockets
import system
import tasks
import unix
import ./budget { Millis }
import ./chain { Chain }
import ./notices { Notices }
import ./on_disk
import ./processes { Processes }
import ./report { FileState, Report }
import ./run_folder { RunFolder }
import ./saved_input { SavedInput }
import ./supervisor { Supervisor }

// Each of these starts the countdown, apart from Ctrl-Z's SIGTSTP. That one is caught only so that
// it can't suspend the supervisor while the battery runs down.
pub const caught_signals: List<unix.SignalKind> = [:pwr, :term, :int, :hup, :tstp]

// How long a launch may go on after a signal, since the source may already be taking readings. No
// chain has less time than this to stop.
const launch_patience = 500ms

pub data Interrupted { signal: unix.SignalKind }

Interrupted is Shown {
  fn text(self) -> LogLine {
    "{system.unquoted_line(report.signal_name(@signal.number))} came before the chain had started"
  }
}

// Runs `work`, and fails if a signal comes before it has ended.
pub fn unless_interrupted<R: Owned, E>(signals: sockets.SignalQueue, work: fn() -> R fails E) -> R {
  (made, signal) = watch_launch(signals, work)
  if signal is some(kind) { fail Interrupted { signal: kind } }
  made
}

// Runs a part of the launch, which the disk may hold up for any time, and also returns any signal
// that came meanwhile. If it doesn't end soon after one, it's canceled and what it had made is
// dropped, which kills any stages that it had started.
fn watch_launch<R: Owned, E>(
  signals: sockets.SignalQueue,
  work: fn() -> R fails E,
) -> (R, unix.SignalKind?) {
  if next_signal(signals, wait: 0s) is some(kind) { fail Interrupted { signal: kind } }

  var failure: E? = none
  (outcome, signal) = tasks.race(
    () => some(work()) catch e {
      failure = e
      none
    },
    () => {
      caught = next_signal(signals, wait: forever)
      _ = tasks.sleep(launch_patience)
      caught
    },
  )

  if take outcome is some(made) { return (made, signal) }
  if signal is some(kind) { fail Interrupted { signal: kind } }
  fail (failure else panic("work that has no result has failed"))
}

// Returns the next signal that calls for a shutdown, passing over Ctrl-Z.
fn next_signal(signals: sockets.SignalQueue, wait: Duration) -> unix.SignalKind? {
  loop {
    kind = try signals.next(wait)
    if kind is not :tstp { return kind }
  }
}

pub type Session { plan: Chain, files: List<Path>, folder: read RunFolder, began: MonotonicTime }

// `files` are the ones that the final writer writes. Signals have been caught since `began`.
pub fn Session.new(
  take plan: Chain,
  files: [Path],
  folder: RunFolder,
  began: MonotonicTime,
) -> Session {
  claim identical(result.files[..], files)

  Session { plan, files, folder, began }
}

fn Session.now(self) -> Millis { (Clock.monotonic() - @began).ms() }

// Returns once every stage has stopped, and all that can be saved has been.
pub fn Session.run(self, signals: sockets.SignalQueue, take saved: SavedInput = Map()) -> Report {
  // It can fail only before any stage has been given input.
  claim if fails { Session.supervise never called }

  notices = Notices.open()
  notices.show("running as process {Process.pid()}, and saving in {@folder.first_path.display()}")

  (launched, signal) = watch_launch(signals, () => processes.launch(@plan, @folder))

  with Processes = launched { @save(@supervise(signals, signal, notices, saved)) }
}

// Nothing here touches the disk, so a slow one can't keep a stage running past the deadline.
fn Session.supervise(
  self,
  signals: sockets.SignalQueue,
  early_signal: unix.SignalKind?,
  notices: Notices,
  take saved: SavedInput,
) -> Supervisor {
  claim never uses files
  claim result.is_done()
  claim early_signal is none or Supervisor.start_countdown(_, _, 0) called

  // A standard stream may be a file too.
  claim never uses Console
  claim never uses Log
  claim never uses Stdout
  claim never uses Stderr
  claim never uses Net.write_some except [Notices.show, Processes.write_input]
  claim before Notices.show(shown_on, _) { not shown_on.may_block }

  // Between two waits it always looks for a signal, and takes a step at the clock's time.
  claim before Supervisor.wait {
    Supervisor.step.calls.size == Supervisor.wait.calls.size + 1
      and notice_signal.calls.size > Supervisor.wait.calls.size + 1
  }

  claim before Supervisor.step(_, at) { last Session.now returned at }
  claim before notice_signal(_, _, at) { at == 0 or last Session.now returned at }

  var supervisor = Supervisor.new(@plan, saved), has_announced = false

  // A slow disk can hold up the launch, and a signal may have been waiting for all of that time.
  if early_signal is some(kind) { supervisor.start_countdown(:signal(kind), 0) }
  notice_signal(signals, edit supervisor, 0)

  loop {
    invariant Supervisor.step.calls.size == Supervisor.wait.calls.size
    invariant notice_signal.calls.size == Supervisor.wait.calls.size + 1

    now = @now()
    notice_signal(signals, edit supervisor, now)
    supervisor.step(now)
    if not has_announced and supervisor.countdown is not none and not notices.may_block {
      notices.show("shutting down within {report.seconds(@plan.deadline)}")
      has_announced = true
    }

    if supervisor.is_done() { return supervisor }
    supervisor.wait()
  }
}

// Starts the countdown from `at`, if a signal is waiting.
fn notice_signal(signals: sockets.SignalQueue, edit supervisor: Supervisor, at: Millis) {
  claim sockets.SignalQueue.next called
  claim every sockets.SignalQueue.next returned signal {
    signal is none | some(:tstp) or supervisor.countdown is not none
  }

  claim before Supervisor.start_countdown(_, _, began) { began == at }

  if next_signal(signals, wait: 0s) is some(kind) { supervisor.start_countdown(:signal(kind), at) }
}

// The undelivered input goes first, since it's nowhere else. Syncing the writer's files may take
// longer than the battery lasts, so a first report is saved before that.
fn Session.save(self, take supervisor: Supervisor) -> Report {
  proved require supervisor.is_done()

  // The report has each stage's own outcome, and the state that each listed file was found in.
  claim any Supervisor.into_outcomes returned outcomes {
    result.stages.map(stage => stage.outcome) == outcomes
  }

  claim every stage in result.stages { RunFolder.save_undelivered returned stage }
  claim result.files.size == @files.size + 1
  claim every at, file in result.files {
    if at < @files.size {
      on_disk.confirm(@files[at]) returned file
    } else {
      RunFolder.confirm_output returned file
    }
  }

  countdown = supervisor.countdown
  var stages = List<report.StageReport>()
  for outcome in take supervisor.into_outcomes() { stages.push(@folder.save_undelivered(outcome)) }

  files = @files.map(path => FileState { name: "{path.display()}", state: :unconfirmed })
  var summary = Report {
    resumes: @folder.resumes,
    countdown,
    deadline: @plan.deadline,
    stages,
    files: files + [@folder.unconfirmed_output()],
    made_at: @now(),
  }

  // The final report replaces this one, and a failure to save that one is reported.
  @folder.save_report(summary.text()) catch _ {}

  listed = @files.map(on_disk.confirm)

  // Without this step, the proof takes a long search.
  prove every at, file in listed { on_disk.confirm(@files[at]) returned file }

  summary.files = listed + [@folder.confirm_output()]
  summary.made_at = @now()
  summary
}
