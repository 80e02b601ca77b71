// The input that a line-for-line stage has been sent, from its first unhandled line on. The stage
// may have read that and be stopped before it has handled it, so a copy is kept.
import ./backlog { Backlog }

// A stage that needs more than this kept for it is treated as an ordinary one.
const max_kept = 16 << 20

pub spec fn line_count(bytes: [u8]) -> Int { bytes.count(byte => byte == '\n') }

pub spec fn is_whole_lines(bytes: [u8]) -> Bool { bytes.size == 0 or bytes[bytes.size - 1] == '\n' }

// A middle stage's output shows which lines it has handled. The writer's are handled as they're
// read, and how far it has read is known only at the end. So all of its latest lines are kept.
pub type Unhandled {
  pub readonly is_writer: Bool,
  kept: Backlog = Backlog.new(),
  early_count: Size = 0,  // how many lines were handled before their newlines had been sent
  pub readonly unfinished: List<u8> = [],  // what the stage has written since its last newline
  forgotten: ProofOnly<List<u8>> = proof_only([]),  // all that was sent before what's kept
  released: ProofOnly<List<u8>> = proof_only([]),  // all that it wrote before what's unfinished
}
  claim is_whole_lines(@released) and not @unfinished.has('\n')
  claim if @early_count == 0 { is_whole_lines(@forgotten) } else { @kept.waiting().is_empty() }
  claim if @is_writer {
    @early_count == 0
  } else {
    line_count(@forgotten) + @early_count == line_count(@released)
  }

// All that the stage's pipe has taken.
pub spec fn Unhandled.sent(self) -> [u8] { @forgotten + @kept.waiting() }

// All the whole lines that the stage has written.
pub spec fn Unhandled.answers(self) -> [u8] { @released }

pub fn Unhandled.new(is_writer: Bool) -> Unhandled { Unhandled { is_writer } }

fn Unhandled.size(self) -> Size { @kept.waiting().size }

pub fn Unhandled.is_too_large(self) -> Bool {
  claim result == (@kept.waiting().size + @unfinished.size > 16 * 1024 * 1024)

  @size() + @unfinished.size > max_kept
}

// The stage's pipe has taken these bytes.
pub fn Unhandled.add(edit self, bytes: [u8]) {
  claim @sent() == (old self).sent() + bytes
  claim @answers() == (old self).answers() and @unfinished == old @unfinished
  claim @is_writer == old @is_writer

  @kept.add(bytes)
  (count, early_count) = if @is_writer {
    (size_of_old_lines(@kept.waiting()), 0)
  } else {
    size_of_lines(@kept.waiting(), @early_count)
  }

  @forgotten = proof_only(@forgotten + @kept.waiting()[..count])
  @kept.remove_first(count)
  @early_count = early_count
}

// Takes more of a middle stage's output, and returns the lines that it completes.
pub fn Unhandled.complete_lines(edit self, output: [u8]) -> List<u8> {
  require not @is_writer

  claim result + @unfinished == old @unfinished + output and is_whole_lines(result)
  claim @answers() == (old self).answers() + result
  claim @sent() == (old self).sent() and not @is_writer

  var lines = List<u8>(), whole_size = 0
  if output.find_last('\n') is some(at) {
    whole_size = at + 1
    lines = replace(edit @unfinished, [])
    lines.extend(output[..whole_size])
  }

  @unfinished.extend(output[whole_size..])
  @released = proof_only(@released + lines)

  handled_count = @early_count + lines.count(byte => byte == '\n')
  (count, early_count) = size_of_lines(@kept.waiting(), handled_count)
  @forgotten = proof_only(@forgotten + @kept.waiting()[..count])
  @kept.remove_first(count)
  @early_count = early_count
  lines
}

// Returns the size of the first `count` lines, or of all the bytes if they have fewer. It also
// returns how many fewer.
fn size_of_lines(bytes: [u8], count: Size) -> (Size, Size) {
  claim result.0 <= bytes.size and line_count(bytes[..result.0]) + result.1 == count
  claim if result.1 > 0 { result.0 == bytes.size } else { is_whole_lines(bytes[..result.0]) }

  var size = 0
  for done in 0..count {
    invariant line_count(bytes[..size]) == done and is_whole_lines(bytes[..size])

    at = bytes[size..].find('\n') else return (bytes.size, count - done)
    size += at + 1
  }

  (size, 0)
}

// Returns the size of the fewest lines that have to go for the rest to fit, or 0 if none would do.
fn size_of_old_lines(bytes: [u8]) -> Size {
  claim result <= bytes.size and is_whole_lines(bytes[..result])

  excess = bytes.size - max_kept
  if excess > 0 and bytes[excess - 1..].find('\n') is some(at) { excess + at } else { 0 }
}

// Returns what the stage read and didn't handle, if it left `unread_count` bytes in its pipe.
// That's none if it's no longer all kept.
pub fn Unhandled.read_ahead(self, unread_count: Size, has_input_ended: Bool = false) -> [u8]? {
  claim result is not none or (@is_writer and unread_count > @kept.waiting().size)
  claim if result is some(ahead) and unread_count <= @sent().size {
    @is_read_ahead(ahead, @sent().size - unread_count, has_input_ended)
  }

  was_read = @kept.waiting()[..max(@size() - unread_count, 0)]
  if not @is_writer {
    spec start = @sent().size - unread_count - was_read.size
    proof cutting_loses_lines(@forgotten, max(start, 0))
    return was_read
  }

  if unread_count > @size() { return none }

  // The end of its input ends the last line, as a newline would.
  if has_input_ended { return was_read[was_read.size..] }
  if was_read.find_last('\n') is some(at) { was_read[at + 1..] } else { was_read }
}

// `ahead` is the last of the `read_count` bytes that the stage read, and what comes before it is
// just the lines that it handled. One that wrote more lines than it read has handled all it read.
pub spec fn Unhandled.is_read_ahead(
  self,
  ahead: [u8],
  read_count: Int,
  has_input_ended: Bool,
) -> Bool {
  start = read_count - ahead.size
  0 <= start and read_count <= @sent().size and ahead == @sent()[start..read_count] and {
    handled = @sent()[..start]
    if @is_writer {
      if has_input_ended {
        ahead.size == 0
      } else {
        is_whole_lines(handled) and not ahead.has('\n')
      }
    } else if line_count(handled) == line_count(@answers()) {
      is_whole_lines(handled)
    } else {
      line_count(handled) < line_count(@answers()) and ahead.size == 0
    }
  }
}

proof fn cutting_loses_lines(bytes: [u8], size: Int) {
  require 0 <= size <= bytes.size

  claim line_count(bytes[..size]) <= line_count(bytes)
  claim if size < bytes.size and is_whole_lines(bytes) {
    line_count(bytes[..size]) < line_count(bytes)
  }
}
