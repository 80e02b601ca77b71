// Made-up stages, for trying the supervisor out. A reading is a line of "ping,depth", in cm.
import io
import sockets
import streams
import system
import tasks
import unix { FileControl }

// Lines in each second.
pub type Rate = Int where 1 <= it

pub data BadReading { line: Text }

BadReading is Shown {
  fn text(self) -> LogLine { "expected a ping and a depth, but got {@line}" }
}

data Reading { ping: Int, depth: Int }

fn Reading.line(self) -> Text { "{@ping},{@depth}\n" }

fn Reading.parse(line: [u8]) -> Reading? {
  (ping, depth) = line.cut(',')
  Reading { ping: try ping.to_int(), depth: try (try depth).to_int() }
}

// Holds a stage to its rate, if it has one.
type Pace { rate: Rate?, due: MonotonicTime }

fn Pace.new(rate: Rate?) -> Pace { Pace { rate, due: Clock.monotonic() } }

fn Pace.wait_until_due(edit self) {
  rate = @rate else return
  now = Clock.monotonic()

  // A sleep that ran over is made up for, but time spent idle isn't.
  @due = max(@due, now - 20ms) + 1s / rate
  if @due > now { _ = tasks.sleep(@due - now) }
}

// drain goes by how fast a stage reads, so a stage should read little more than it's working on.
// `io.each_stdin_line` reads 64 KiB ahead, and Stet enlarges a pipe that's read in such pieces.
pub const read_size = 4096

const byte_order_mark = "\u{feff}"

// Gives `handle` the same lines as `io.each_stdin_line` would.
fn each_input_line<E>(handle: fn([u8]) fails E) {
  var lines = streams.LineReader.new(system.no_limit)
  while lines.next(read_page) {
    line = lines.line()
    handle(if lines.number == 1 { line.strip_prefix(byte_order_mark) else line } else { line })
  }
}

fn read_page() -> List<u8>? {
  match Stdin.read(read_size) {
    :ok(bytes) => bytes
    :closed => none
    :failed(reason) => fail io.Error { path: "standard input", reason }
    :timed_out | :canceled | :malformed => fail NoAnswer {}
  }
}

// The seabed rises and falls by 10 m, and every 37th ping echoes off a fish instead.
fn sounding(ping: Int) -> Reading {
  seabed = 42_000 + (ping % 2000 - 1000).abs()
  Reading { ping, depth: if ping % 37 == 0 { seabed / 4 } else { seabed } }
}

// Takes readings until SIGTERM, and then says how many it took.
pub fn sonar(rate: Rate) {
  sockets.receive_signals([:term], signals => {
    var pace = Pace.new(rate), count = 0
    while signals.next(wait: 0s) is none {
      count += 1
      io.write_stdout(sounding(count).line())
      pace.wait_until_due()
    }

    Log.line("took {count} readings")
  })
}

// Replaces each depth with the median of it and its two neighbors. So one reading is always
// pending, and is lost unless it sees the end of its input.
type Despiker { previous_depth: Int? = none, pending: Reading? = none }

// Returns the reading before `next`, now that both its neighbors are known.
fn Despiker.push(edit self, next: Reading) -> Reading? {
  current = try replace(edit @pending, next)
  previous = replace(edit @previous_depth, current.depth) else return current
  Reading { ..current, depth: [previous, current.depth, next.depth].sorted()[1] }
}

pub fn despike(rate: Rate?) {
  claim before Stdin.read(size) { size <= 4096 }
  claim never uses Stdin except [read_page]

  var pace = Pace.new(rate), despiker = Despiker {}
  each_input_line(line => {
    reading = Reading.parse(line) else fail BadReading { line: line.utf8_lossy() }
    if despiker.push(reading) is some(ready) { io.write_stdout(ready.line()) }
    pace.wait_until_due()
  })

  if despiker.pending is some(last) { io.write_stdout(last.line()) }
}

// Adds its input to a file, and then a line that shows that the input was complete.
pub fn record(path: Path, rate: Rate?) {
  claim before Stdin.read(size) { size <= 4096 }
  claim never uses Stdin except [read_page]

  file = open_to_append(path)
  var pace = Pace.new(rate), count = 0
  each_input_line(line => {
    append(file, concat([line, "\n"]))
    count += 1
    pace.wait_until_due()
  })

  append(file, "# end of {count} readings\n")
  file.sync()
}

fn open_to_append(path: Path) -> io.File {
  file = match FileControl.open_append(:path(path), 0o666) {
    :ok(handle) => io.File.of(handle, path.display())
    :failed(reason) => fail io.error(path, reason)
  }

  io.sync_parent(path)
  file
}

// Linux finds the end of the file and writes there in one step, so other writers can share it.
fn append(file: io.File, line: [u8]) {
  if FileControl.append(file.handle, line) is :failed(reason) { fail file.error(reason) }
}

test "a fish is taken out of the seabed" {
  var despiker = Despiker {}, depths = List<Int>()
  for ping in 36..=38 {
    if despiker.push(sounding(ping)) is some(ready) { depths.push(ready.depth) }
  }

  expect sounding(37).depth == 10_740 and depths == [42_964, 42_962]
  expect despiker.pending == sounding(38)
}

expect Reading.parse("7,42000") == Reading { ping: 7, depth: 42_000 }
expect Reading.parse(each("", "7", "7,", "x,1")) is none
