// The way into one stage: what's waiting for it, and how much it has been given.
import ./backlog { Backlog }
import ./budget { Millis }
import ./meter { Meter }
import ./processes { Processes }

pub type Link {
  pub readonly stage: Size,
  backlog: Backlog = Backlog.new(),
  meter: Meter = Meter.new(),
  accepted: ProofOnly<List<u8>> = proof_only([]),  // all that the pipe has taken
  pub readonly received: Int = 0,                  // how much the stage above has written
  pub readonly is_closed: Bool = false,
}
  claim @received == @history().size

  // Nothing is left waiting behind a closed pipe.
  claim if @is_closed { @queued().is_empty() }

pub fn Link.into(stage: Size) -> Link { Link { stage } }

pub fn Link.queued(self) -> [u8] { @backlog.waiting() }

// All that the stage above has written, in order.
pub spec fn Link.history(self) -> [u8] { @accepted + @queued() }

pub fn Link.backlog_time(self) -> Millis {
  // The whole backlog is counted, and the time is the meter's.
  claim any Meter.time_to_read(_, count) returned time {
    count == @queued().size and time == result
  }

  @meter.time_to_read(@queued().size)
}

pub fn Link.receive(edit self, bytes: [u8]) {
  proved require not @is_closed

  claim @queued() == (old self).queued() + bytes
  claim @history() == (old self).history() + bytes

  @backlog.add(bytes)
  @received += bytes.size
}

// Gives the stage as much as its pipe has room for. Closes the pipe once the stage has read it all
// and no more can come.
pub fn Link.deliver(edit self, now: Millis, can_receive_more: Bool) {
  // The pipe is offered what's waiting, once, and the backlog loses just what it accepts.
  claim before Processes.write_input(stage, bytes) {
    stage == old @stage and bytes == (old self).queued()
  }

  claim Processes.write_input.calls.size == if (old self).queued().is_empty() { 0 } else { 1 }
  claim every Processes.write_input(_, bytes) returned count { @queued() == bytes[count..] }
  claim @history() == (old self).history()

  claim before Processes.close_input(closed) {
    closed == old @stage
      and not can_receive_more
      and (old self).queued().is_empty()
      and last Processes.is_input_empty(closed) returned true
  }

  // It's marked as closed just when it has been, and that isn't put off.
  claim @is_closed == (old @is_closed or Processes.close_input called)
  claim if not can_receive_more and (old self).queued().is_empty() {
    @is_closed or Processes.is_input_empty(@stage) returned false
  }

  // The meter is told what really happened.
  claim old @is_closed or Meter.observe.calls.size == 1
  claim before Meter.observe(_, at, is_empty) {
    at == now
      and Processes.is_input_empty(old @stage) returned is_empty
      and Processes.write_input never called
  }

  claim after Processes.write_input(_, bytes) returned count {
    Meter.record_write(_, count, bytes.size - count) called
  }

  if @is_closed { return }
  is_pipe_empty = Processes.is_input_empty(@stage)
  @meter.observe(now, is_pipe_empty)

  if not @queued().is_empty() {
    count = Processes.write_input(@stage, @backlog.waiting())
    @accepted = proof_only(@accepted + @backlog.waiting()[..count])
    @backlog.remove_first(count)
    @meter.record_write(count, left: @backlog.waiting().size)
  } else if is_pipe_empty and not can_receive_more {
    Processes.close_input(@stage)
    @is_closed = true
  }
}

// Returns all that the stage never read, in order. Call it only once the stage has ended, or the
// stage could take some bytes from the middle.
pub fn Link.take_undelivered(take self) -> List<u8> {
  claim Processes.take_back_input.calls.size == 1
  claim every Processes.take_back_input(stage) returned unread {
    stage == (old self).stage and result == unread + (old self).queued()
  }

  // So if the pipe gives back all that the stage didn't read, no byte is lost or repeated.
  claim every Processes.take_back_input returned unread {
    every was_read: List<u8> {
      if was_read + unread == (old self).accepted { was_read + result == (old self).history() }
    }
  }

  var undelivered = Processes.take_back_input(@stage)
  undelivered.extend(@queued())
  undelivered
}
