// The chain's processes, and the pipes that connect each of them to the supervisor.
import exec
import net
import tasks
import unix { Machine }
import ./chain { Chain, Stage }
import ./outcome { Ending }
import ./run_folder { RunFolder }

// What a pipe holds, unless a stage has enlarged it. Every read of a pipe asks for this much, and
// `borrow_input` relies on that.
pub const pipe_capacity = 65_536

// Stages are numbered from 0. A source has no input pipe, and the last has no output pipe.
pub port Processes {
  // Appends what the stage has written, up to a pipeful. Returns false once its output has ended.
  read_output(stage: Size, edit into: List<u8>) -> Bool

  // Returns how many of the bytes its input pipe had room for.
  write_input(stage: Size, bytes: [u8]) -> Size
    guarded claim result <= bytes.size

  is_input_empty(stage: Size) -> Bool
  close_input(stage: Size)

  // Empties an input pipe that holds under `pipe_capacity`. That takes one read, so a stage that's
  // running gets no bytes from the middle.
  borrow_input(stage: Size) -> List<u8>

  // Closes the input pipe of a stage that has ended, and returns what it left there.
  take_back_input(stage: Size) -> List<u8>
  ask_to_stop(stage: Size)
  kill(stage: Size)

  // Whether the stage's own process has exited, even if some of its descendants haven't.
  has_exited(stage: Size) -> Bool

  // Says how the stage ended, once it and all its descendants are gone. It says so only once.
  reap(stage: Size) within forever -> running | ended(Ending)

  // Waits until one of these outputs has bytes or one of these inputs has room, or for `time`.
  wait(outputs: [Size], inputs: [Size], time: Duration) within forever -> woke
}

// The supervisor keeps the end that the stage reads, too. That's how it sees whether the pipe has
// been emptied, and gets back what the stage didn't read.
type Pipe { read_end: net.Conn, write_end: net.Conn }

// `start_time` tells it from a later process that's given the same ID.
type Process { child: exec.Child, start_time: Int?, input: Pipe?, output: net.ConnId? }

// Dropping this kills whatever is still running.
pub type Launched { processes: List<Process> }

pub data LaunchError { stage: Text, reason: LogLine }

LaunchError is Shown {
  fn text(self) -> LogLine { "can't start the stage {@stage}: {@reason}" }
}

fn command_of(stage: Stage) -> Command { exec.any_program(stage.command[0], stage.command[1..]) }

// Finds a mistyped program before any stage has started, and perhaps replaced a file.
pub fn check_programs(stages: [Stage]) {
  for stage in stages {
    exec.check_exists(command_of(stage)) catch e {
      fail LaunchError { stage: stage.name, reason: "{stage.command[0]}: {e}" }
    }
  }
}

// Starts the source last, so that no reading is taken unless the whole chain is there to receive
// it. `folder` gets each stage's messages, and what the last stage prints.
pub fn launch(plan: Chain, folder: RunFolder) -> Launched {
  var processes = List<Process>()
  for position, stage in reverse plan.stages {
    input = if plan.has_input(position) { open_pipe(stage) } else { none }
    destination: exec.Stdio = if position < plan.stages.size - 1 {
      :pipe
    } else {
      :file(folder.output(), :append)
    }

    log = folder.open_log(stage.name) catch e {
      fail LaunchError { stage: stage.name, reason: "{e.reason}" }
    }

    processes.push(start(stage, input, destination, log))
  }

  processes.reverse()
  Launched { processes }
}

fn open_pipe(stage: Stage) -> Pipe {
  match Exec.pipe() {
    :ok(read_end, write_end) => Pipe { read_end, write_end }
    :failed(cause) => fail LaunchError { stage: stage.name, reason: "{cause}" }
  }
}

fn start(stage: Stage, take input: Pipe?, output: exec.Stdio, log: net.Conn) -> Process {
  grace = Duration.from_ms(stage.allowance.grace)
  options = exec.Start {
    input: if input is some(pipe) { :conn(pipe.read_end.id()) } else { :discard },
    output,
    error: :conn(log.id()),
    // A tree takes in every descendant, even one that starts a session of its own. Those that
    // outlive the stage get its grace period to exit, and then SIGTERM and that long again. The
    // supervisor's own signals reach them at once.
    group: :tree(grace),
    ends_group: :after(grace),
    input_permit: exec.any_input(),
  }

  match exec.start(command_of(stage), options) {
    :started(child) => {
      stream = Exec.stream(child, :output)
      start_time = if look_up(child) is :ok(info) { info.start_time } else { none }
      Process { child, start_time, input, output: stream }
    }
    :not_runnable => fail LaunchError { stage: stage.name, reason: "it isn't a program" }
    :failed(cause) => fail LaunchError { stage: stage.name, reason: "{cause}" }
  }
}

// A tree's ID is that of the stage's own process, until the stage is reaped.
fn look_up(child: exec.Child) -> Machine.process { Machine.process(Exec.pid(child)) }

fn Launched.input(self, stage: Size) -> read Pipe {
  @processes[stage].input else panic("the source has no input")
}

fn Launched.output(self, stage: Size) -> net.ConnId {
  @processes[stage].output else panic("the writer's output isn't relayed")
}

// Signaling fails only for a stage that's already gone or beyond our rights. Either way, `reap`
// tells the supervisor what became of it.
fn Launched.signal(self, stage: Size, kind: unix.SignalKind) {
  _ = Exec.signal(@processes[stage].child, kind, group: true)
}

pub Launched is Processes {
  fn read_output(self, stage: Size, edit into: List<u8>) -> Bool {
    into.reserve(pipe_capacity)
    match Net.read_some(@output(stage), edit into, pipe_capacity) {
      :ok(_) => true
      :closed | :broken => false
    }
  }

  fn write_input(self, stage: Size, bytes: [u8]) -> Size {
    match Net.write_some(@input(stage).write_end, bytes) {
      :sent(count) => count
      :closed | :secured => panic("a pipe can be written while we hold its other end")
    }
  }

  fn is_input_empty(self, stage: Size) -> Bool { Net.peek(@input(stage).read_end) is :quiet }

  fn close_input(self, stage: Size) { Net.close(@input(stage).write_end) }

  fn borrow_input(self, stage: Size) -> List<u8> {
    var unread = List<u8>()
    unread.reserve(pipe_capacity)
    _ = Net.read_some(@input(stage).read_end, edit unread, pipe_capacity)
    unread
  }

  fn take_back_input(self, stage: Size) -> List<u8> {
    pipe = @input(stage)
    Net.close(pipe.write_end)
    var unread = List<u8>()
    while Net.read_some(pipe.read_end, edit unread, pipe_capacity) is :ok(count) and count > 0 {}
    unread
  }

  // A stage that's suspended can't act on SIGTERM until it's continued.
  fn ask_to_stop(self, stage: Size) {
    @signal(stage, :term)
    @signal(stage, :cont)
  }

  fn kill(self, stage: Size) { @signal(stage, :kill) }

  fn has_exited(self, stage: Size) -> Bool {
    process = @processes[stage]
    match look_up(process.child) {
      :ok(info) => process.start_time is not none and info.start_time != process.start_time
      :failed(cause) => cause is :missing
    }
  }

  fn reap(self, stage: Size) -> Processes.reap {
    child = @processes[stage].child
    if not Exec.has_ended(child) { return :running }
    left_strays = Exec.killed_leftovers(child)
    match exec.wait_for_end(child) {
      :exited(code) => :ended(Ending { exit: :exited(code), left_strays })
      :killed(signal) => :ended(Ending { exit: :killed(signal), left_strays })
      :timed_out => :running
      :gone => panic("a stage is reaped only once")
    }
  }

  // This doesn't wait for the children themselves, since a suspended one would always be ready.
  fn wait(self, outputs: [Size], inputs: [Size], time: Duration) -> Processes.wait {
    var pipes = List<exec.Awaited>()
    for stage in outputs { pipes.push(:readable(@output(stage))) }
    for stage in inputs { pipes.push(:writable(@input(stage).write_end.id())) }

    if pipes.is_empty() or tasks.limit_waits(time, () => Exec.wait_for_any(pipes)) is :unknown {
      _ = tasks.sleep(time)
    }

    :woke
  }
}
