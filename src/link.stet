// The way into one stage: what's waiting for it, and how much it has been given.
import ./backlog { Backlog }
import ./budget { Millis }
import ./meter { Meter }
import ./processes { Processes }

pub type Link {
  stage: Size,
  backlog: Backlog = Backlog.new(),
  meter: Meter = Meter.new(),
  pub readonly received: Int = 0,  // all that the stage above has written
  pub readonly is_closed: Bool = false,
}

pub fn Link.into(stage: Size) -> Link { Link { stage } }

pub fn Link.queued(self) -> [u8] { @backlog.waiting() }

pub fn Link.backlog_time(self) -> Millis { @meter.time_to_read(@queued().size) }

pub fn Link.receive(edit self, bytes: [u8]) {
  claim @queued() == (old self).queued() + bytes

  @backlog.add(bytes)
  @received += bytes.size
}

// Gives the stage as much as its pipe has room for. Closes the pipe once the stage has read it all
// and no more can come.
pub fn Link.deliver(edit self, now: Millis, can_receive_more: Bool) {
  claim before Processes.close_input(closed) {
    not can_receive_more
      and (old self).queued().is_empty()
      and last Processes.is_input_empty(closed) returned true
  }

  if @is_closed { return }
  is_pipe_empty = Processes.is_input_empty(@stage)
  @meter.observe(now, is_pipe_empty)

  if not @queued().is_empty() {
    count = Processes.write_input(@stage, @queued())
    @backlog.remove_first(count)
    @meter.record_write(count, left: @queued().size)
  } else if is_pipe_empty and not can_receive_more {
    Processes.close_input(@stage)
    @is_closed = true
  }
}

// Returns all that the stage never read, in order. Call it only once the stage has ended, or the
// stage could take some bytes from the middle.
pub fn Link.take_undelivered(take self) -> List<u8> {
  var undelivered = Processes.take_back_input(@stage)
  undelivered.extend(@queued())
  undelivered
}
