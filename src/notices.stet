// Progress messages on standard error, which are dropped if nobody is reading them.
import exec
import io
import net
import tasks

pub type Notices {
  stream: net.ConnId?,
  // it may be a file, which takes every write but can keep us waiting for the disk
  pub readonly may_block: Bool,
}

pub fn Notices.open() -> Notices {
  stat = io.stat("/proc/self/fd/2") catch _ { none }
  Notices {
    stream: if Exec.standard_stream(:error) is :ok(stream) { stream } else { none },
    may_block: stat?.kind is not some(:pipe | :socket | :char_device),
  }
}

// Drops a message that doesn't fit at once, since waiting for a paused terminal or a stalled reader
// would hold up the countdown.
pub fn Notices.show(self, message: Str) {
  if @stream is some(stream) { _ = Net.write_some(stream, "drain: {message}\n") }
}

// For when the report has been saved. This waits for a slow reader, but only once for a stalled
// one.
pub fn Notices.show_patiently(edit self, message: Str) {
  stream = @stream else return
  outcome = tasks.limit_waits(1s, () => Net.write(stream, "drain: {message}\n"))
  if outcome is not :sent { @stream = none }
}
