// The way into one stage: what's waiting for it, and how much it has been given.
import ./backlog { Backlog }
import ./budget { Millis }
import ./meter { Meter }
import ./processes { Processes }
import ./unhandled { Unhandled, is_whole_lines }

pub type Link {
  pub readonly stage: Size,
  backlog: Backlog,
  pub readonly meter: Meter = Meter.new(),
  pub readonly unhandled: Unhandled? = none,  // none for an ordinary stage
  accepted: ProofOnly<List<u8>> = proof_only([]),  // all that the pipe has taken
  pub readonly received: Int,  // its saved input, and what the stage above has passed on
  pub readonly saved_size: Size,  // how much of that was saved by an earlier run
  pub readonly is_closed: Bool = false,
  pub readonly exited_early: Bool = false,  // the stage's own process was seen gone before that
}
  claim @saved_size <= @received and @received == @history().size

  // What's kept of a stage's lines follows just what its pipe has taken.
  claim if @unhandled is some(unhandled) { unhandled.sent() == @accepted }

  // Nothing is left waiting behind a closed pipe.
  claim if @is_closed { @queued().is_empty() }

pub fn Link.into(
  stage: Size,
  take unhandled: Unhandled? = none,
  take saved: List<u8> = [],
) -> Link {
  proved require if unhandled is some(kept) { kept.sent().size == 0 }

  claim result.history() == old saved and result.saved_size == result.received
  claim result.stage == stage
    and not result.is_closed
    and not result.exited_early
    and identical(result.unhandled, old unhandled)

  size = saved.size
  Link { stage, backlog: Backlog.new(saved), unhandled, received: size, saved_size: size }
}

pub fn Link.queued(self) -> [u8] { @backlog.waiting() }

// Its saved input, and then all that the stage above has passed on.
pub spec fn Link.history(self) -> [u8] { @accepted + @queued() }

pub fn Link.backlog_time(self) -> Millis {
  // The whole backlog is counted, and the time is the meter's.
  claim any Meter.time_to_read(_, count) returned time {
    count == @queued().size and time == result
  }

  @meter.time_to_read(@queued().size)
}

pub fn Link.receive(edit self, bytes: [u8]) {
  proved require not @is_closed

  claim @queued() == (old self).queued() + bytes
  claim @history() == (old self).history() + bytes

  @backlog.add(bytes)
  @received += bytes.size
}

// What the stage has written and may not pass on yet.
pub fn Link.unfinished_output(self) -> [u8] {
  if @unhandled is some(unhandled) { unhandled.unfinished } else { [] }
}

pub fn Link.keeps_too_much(self) -> Bool { @unhandled?.is_too_large() else false }

// Takes more of what the stage has written, and returns what may now be passed on.
pub fn Link.release_output(edit self, take output: List<u8>) -> List<u8> {
  claim result + @unfinished_output() == (old self).unfinished_output() + old output
  claim if old @unhandled is some(before) {
    @unhandled is some(after)
      and after.answers() == before.answers() + result
      and is_whole_lines(result)
  } else {
    @unhandled is none and result == old output
  }

  claim identical(self, Link { ..old self, unhandled: @unhandled })

  if edit @unhandled is some(unhandled) { unhandled.complete_lines(output) } else { output }
}

// Stops keeping the stage's lines, and returns its unfinished one.
pub fn Link.make_ordinary(edit self) -> List<u8> {
  claim result == (old self).unfinished_output()
  claim identical(self, Link { ..old self, unhandled: none })

  if @unhandled.take() is some(unhandled) { unhandled.unfinished } else { [] }
}

// A stage isn't reaped until its descendants have gone too, which may be long after it has exited.
// So call this before closing its input or stopping it, which give it a reason to exit.
pub fn Link.look_for_early_exit(edit self) {
  claim Processes.has_exited(@stage).calls.size == if @is_closed { 0 } else { 1 }
  claim @exited_early == (old @exited_early or Processes.has_exited(@stage) returned true)
  claim identical(self, Link { ..old self, exited_early: @exited_early })

  if not @is_closed and Processes.has_exited(@stage) { @exited_early = true }
}

// Gives the stage as much as its pipe has room for. Closes the pipe once the stage has read it all
// and no more can come.
pub fn Link.deliver(edit self, now: Millis, can_receive_more: Bool) {
  // The pipe is offered what's waiting, once, and the backlog loses just what it accepts.
  claim before Processes.write_input(stage, bytes) {
    stage == old @stage and bytes == (old self).queued()
  }

  claim Processes.write_input.calls.size == if (old self).queued().is_empty() { 0 } else { 1 }
  claim every Processes.write_input(_, bytes) returned count { @queued() == bytes[count..] }
  claim @history() == (old self).history()
  claim @unfinished_output() == (old self).unfinished_output()
  claim (@unhandled is none) == (old @unhandled is none)

  claim before Processes.close_input(closed) {
    closed == old @stage
      and not can_receive_more
      and (old self).queued().is_empty()
      and last Processes.is_input_empty(closed) returned true
  }

  // Before the pipe is closed, it's always found out whether the stage is still there to see that.
  claim before Processes.close_input(closed) { Processes.has_exited(closed) called }
  claim @exited_early == (old @exited_early or Processes.has_exited(@stage) returned true)

  // It's marked as closed just when it has been, and that isn't put off.
  claim @is_closed == (old @is_closed or Processes.close_input called)
  claim if not can_receive_more and (old self).queued().is_empty() {
    @is_closed or Processes.is_input_empty(@stage) returned false
  }

  // The meter is told what really happened.
  claim old @is_closed or Meter.observe.calls.size == 1
  claim before Meter.observe(_, at, is_empty) {
    at == now
      and Processes.is_input_empty(old @stage) returned is_empty
      and Processes.write_input never called
  }

  claim after Processes.write_input(_, bytes) returned count {
    Meter.record_write(_, count, bytes.size - count) called
  }

  if @is_closed { return }
  is_pipe_empty = Processes.is_input_empty(@stage)
  @meter.observe(now, is_pipe_empty)

  if not @queued().is_empty() {
    count = Processes.write_input(@stage, @backlog.waiting())
    @accepted = proof_only(@accepted + @backlog.waiting()[..count])
    if edit @unhandled is some(unhandled) { unhandled.add(@backlog.waiting()[..count]) }
    @backlog.remove_first(count)
    @meter.record_write(count, left: @backlog.waiting().size)
  } else if is_pipe_empty and not can_receive_more {
    @look_for_early_exit()
    Processes.close_input(@stage)
    @is_closed = true
  }
}

// Tells the meter how much is in a pipe that's neither empty nor full, if that's due. There's no
// call that asks, so this takes the bytes out and puts them straight back.
pub fn Link.count_unread(edit self) {
  claim before Processes.borrow_input(stage) {
    stage == old @stage and not old @is_closed and old @meter.in_pipe < 65_536
  }

  // The pipe gets back all that it held, once, and nothing else.
  claim Processes.borrow_input.calls.size <= 1
  claim Processes.write_input.calls.size == Processes.borrow_input.calls.size
  claim before Processes.write_input(stage, bytes) {
    stage == old @stage and any Processes.borrow_input returned unread { bytes == unread }
  }

  claim after Processes.borrow_input returned unread {
    Meter.record_count(_, unread.size) called
      and any Processes.write_input returned count { count == unread.size }
  }

  claim identical(self, Link { ..old self, meter: @meter })

  if @is_closed or not @meter.is_count_due() { return }
  unread = Processes.borrow_input(@stage)
  count = Processes.write_input(@stage, unread)
  if count < unread.size { panic("a pipe has room for what it just held") }
  @meter.record_count(count)
}

// The pipe was closed while the stage's own process was still there.
pub fn Link.was_given_end(self) -> Bool { @is_closed and not @exited_early }

// Returns all that the stage never read or didn't handle, in order. If it's line-for-line, this
// also says how many of those bytes it did read. Call it only once the stage has ended, or the
// stage could take some bytes from the middle.
pub fn Link.take_undelivered(take self) -> (List<u8>, Size?) {
  claim Processes.take_back_input.calls.size == 1
  claim every Processes.take_back_input(stage) returned unread {
    stage == (old self).stage and result.0[result.1 else 0..] == unread + (old self).queued()
  }

  // So if the pipe gives back all that the stage didn't read, no byte is lost or repeated.
  claim every Processes.take_back_input returned unread {
    every was_read: List<u8> {
      if was_read + unread == (old self).accepted {
        was_read[..was_read.size - (result.1 else 0)] + result.0 == (old self).history()
      }
    }
  }

  // What it did read of that starts at its first unhandled line.
  claim every Processes.take_back_input returned unread {
    if (old self).unhandled is some(unhandled) {
      read_count = (old self).accepted.size - unread.size
      if result.1 is some(count) {
        read_count < 0
          or unhandled.is_read_ahead(result.0[..count], read_count, (old self).was_given_end())
      } else {
        unhandled.is_writer
      }
    } else {
      result.1 is none
    }
  }

  unread = Processes.take_back_input(@stage)
  read_ahead = @unhandled?.read_ahead(unread.size, has_input_ended: @was_given_end())
  (concat([read_ahead else [], unread, @queued()]), read_ahead?.size)
}
