// Progress messages on standard error. One that doesn't fit there at once is dropped, since waiting
// for a paused terminal or a stalled reader would hold up the countdown.
import exec
import io
import net

pub type Notices {
  stream: net.ConnId?,
  // it may be a file, which takes every write but can keep us waiting for the disk
  pub readonly may_block: Bool,
}

pub fn Notices.open() -> Notices {
  stat = io.stat("/proc/self/fd/2") catch _ { none }
  Notices {
    stream: if Exec.standard_stream(:error) is :ok(stream) { stream } else { none },
    may_block: stat?.kind is not some(:pipe | :socket | :char_device),
  }
}

pub fn Notices.show(self, message: Str) {
  if @stream is some(stream) { _ = Net.write_some(stream, "drain: {message}\n") }
}
