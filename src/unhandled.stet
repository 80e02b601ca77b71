// The input that a line-for-line stage has been sent, from its first unhandled line on. The stage
// may have read that and be stopped before it has handled it, so a copy is kept.
import ./backlog { Backlog }

// A stage that needs more than this kept for it is treated as an ordinary one.
const max_kept = 16 << 20

// A middle stage's output shows which lines it has handled. The writer's are handled as they're
// read, and how far it has read is known only at the end. So all of its latest lines are kept.
pub type Unhandled {
  pub readonly is_writer: Bool,
  kept: Backlog = Backlog.new(),
  early_count: Size = 0,  // how many lines were handled before their newlines had been sent
  pub readonly unfinished: List<u8> = [],  // what the stage has written since its last newline
  forgotten: ProofOnly<List<u8>> = proof_only([]),  // all that was sent before what's kept
}

pub fn Unhandled.new(is_writer: Bool) -> Unhandled { Unhandled { is_writer } }

fn Unhandled.size(self) -> Size { @kept.waiting().size }

pub fn Unhandled.is_too_large(self) -> Bool { @size() + @unfinished.size > max_kept }

// The stage's pipe has taken these bytes.
pub fn Unhandled.add(edit self, bytes: [u8]) {
  @kept.add(bytes)
  @mark_handled(0)
  while @is_writer and @size() > max_kept and @kept.waiting().has('\n') { @mark_handled(1) }
}

// Takes more of the stage's output, and returns the lines that it completes.
pub fn Unhandled.complete_lines(edit self, output: [u8]) -> List<u8> {
  var lines = List<u8>(), whole_size = 0
  if output.find_last('\n') is some(at) {
    whole_size = at + 1
    lines = replace(edit @unfinished, [])
    lines.extend(output[..whole_size])
  }

  @unfinished.extend(output[whole_size..])
  @mark_handled(output.count(byte => byte == '\n'))
  lines
}

// The stage has handled `count` more lines.
fn Unhandled.mark_handled(edit self, count: Size) {
  var left = @early_count + count
  while left > 0 and @size() > 0 {
    var line_size = @size()
    if @kept.waiting().find('\n') is some(at) {
      line_size = at + 1
      left -= 1
    }

    @forgotten = proof_only(@forgotten + @kept.waiting()[..line_size])
    @kept.remove_first(line_size)
  }

  @early_count = left
}

// Returns what the stage read and didn't handle, if it left `unread_count` bytes in its pipe.
// That's none if it's no longer all kept.
pub fn Unhandled.read_ahead(self, unread_count: Size, has_input_ended: Bool = false) -> [u8]? {
  was_read = @kept.waiting()[..max(@size() - unread_count, 0)]
  if not @is_writer { return was_read }
  if unread_count > @size() { return none }

  // The end of its input ends the last line, as a newline would.
  if has_input_ended { return was_read[was_read.size..] }
  if was_read.find_last('\n') is some(at) { was_read[at + 1..] } else { was_read }
}
