// Moves the bytes from each stage to the next, and finds that a stage has ended.
part of supervisor

fn Supervisor.relay(edit self, now: Millis) {
  claim before Processes.write_input(stage, _) { (old self).may_feed(stage) }
  claim before Processes.close_input(stage) { (old self).may_close(stage) }
  claim @has_only_relayed(old self, now)

  for position in 0..@members.size {
    invariant @has_only_relayed(old self, now)
    invariant every at in 0..@members.size {
      @members[at].end == (old @members)[at].end
        or ((old @members)[at].is_running()
          and at < position
          and Processes.reap(at) returned :ended(_))
    }

    if @members[position].is_running() { @attend_to(position, now) }
  }
}

// Finds that a stage has ended, or else moves its input and its output along.
fn Supervisor.attend_to(edit self, position: Size, now: Millis) {
  proved require position < @members.size and @members[position].is_running()

  claim @has_only_relayed(old self, now)

  // It feeds or ends no other stage, and goes by an end above that was seen before.
  claim before Processes.write_input(stage, _) { stage == position and (old self).may_feed(stage) }
  claim before Processes.close_input(stage) {
    stage == position
      and (old self).may_feed(stage)
      and (stage == 0 or not (old @members)[stage - 1].is_running())
  }

  claim every at, member in @members {
    member.end == (old @members)[at].end
      or (at == position and Processes.reap(at) returned :ended(_))
  }

  if Processes.reap(position) is :ended(ending) {
    @finish(position, End { at: now, ending })
    return
  }

  if @members[position].is_fed() { @feed(position, now) }
  @pass_output_on(position)
}

// A stage that has overrun gets no more input. Nor is its pipe closed, since it would then take a
// part of its input for the whole.
fn Member.is_fed(self) -> Bool { @input is not none and @force is :unforced }

fn Supervisor.feed(edit self, position: Size, now: Millis) {
  proved require position < @members.size and @members[position].is_running()

  claim @changes_only(old self, @members.size)
  claim @remembers_stages(old self, now)
  claim @keeps_bytes(old self)

  can_receive_more = position > 0 and @members[position - 1].is_running()
  @link_into(position).deliver(now, can_receive_more)
  @link_into(position).count_unread()
}

fn Member.keeps_too_much(self) -> Bool { @input?.keeps_too_much() else false }

fn Supervisor.pass_output_on(edit self, position: Size) {
  proved require position < @members.size and @members[position].is_running()

  claim @has_only_read(old self, position)
  claim @keeps_bytes(old self)

  if @wants_output(position) { _ = @collect_output(position) }
  if @members[position].keeps_too_much() { @make_ordinary(position) }
}

// A stage is blocked while the next one's backlog is full, as it would be by an ordinary pipe.
// The countdown doubles the limit, so that a stage that was blocked can flush and exit.
fn Supervisor.is_blocked(self, position: Size) -> Bool {
  limit = if @countdown is none { @backlog_limit } else { 2 * @backlog_limit }
  position < @members.size - 1 and @link_into(position + 1).queued().size >= limit
}

fn Supervisor.wants_output(self, position: Size) -> Bool {
  member = @members[position]

  // A stage that has already been asked to stop has to be able to flush.
  is_parked = member.force is :unforced and @countdown is some(clock) and clock.is_parked(position)
  member.is_output_open and not @is_blocked(position) and not is_parked
}

// Moves some of a stage's output to the next stage's backlog, and returns how many bytes.
fn Supervisor.collect_output(edit self, position: Size) -> Size {
  proved require position < @members.size and @members[position].is_running()

  // What's read goes to the end of the next stage's backlog, or waits until its line is whole.
  claim Processes.read_output.calls.size == 1
  claim before Processes.read_output(stage, into) { stage == position and into.is_empty() }
  claim every Processes.read_output(_, bytes) returned is_open {
    @output_of(position) == (old self).output_of(position) + bytes
      and @members[position].is_output_open == is_open
      and result == bytes.size
  }

  // The lines that count as handled are just those whose output was passed on.
  claim if (old self).unhandled_of(position) is some(before) {
    passed_on = @link_into(position + 1).history()[(old self).link_into(position + 1).received..]
    @unhandled_of(position) is some(after) and after.answers() == before.answers() + passed_on
  } else {
    @unhandled_of(position) is none
  }

  claim @has_only_read(old self, position)
  claim @keeps_bytes(old self)

  var bytes = List<u8>()
  @members[position].is_output_open = Processes.read_output(position, edit bytes)
  count = bytes.size
  if edit @members[position].input is some(link) { bytes = link.release_output(bytes) }
  @link_into(position + 1).receive(bytes)
  count
}

// Stops keeping a stage's lines, and passes on its unfinished one.
fn Supervisor.make_ordinary(edit self, position: Size) {
  proved require position < @members.size and @members[position].is_running()

  claim @unhandled_of(position) is none
  claim position == @members.size - 1 or @output_of(position) == (old self).output_of(position)
  claim @has_only_read(old self, position) and @keeps_bytes(old self)

  edit link = @members[position].input else return
  unfinished = link.make_ordinary()
  if not unfinished.is_empty() { @link_into(position + 1).receive(unfinished) }
}

// More than any pipe holds.
const max_last_output = 16 << 20

// Takes what an ended stage left in its output pipe. A process outside the chain may have been
// handed that pipe, so this neither waits for it to close nor reads from it forever.
fn Supervisor.collect_last_output(edit self, position: Size) {
  proved require position < @members.size and @members[position].is_running()

  claim @has_only_read(old self, position)
  claim @keeps_bytes(old self)
  claim not @members[position].is_output_open
    or Supervisor.collect_output returned 0
    or @written_by(position) >= (old self).written_by(position) + (16 << 20)

  var total = 0
  while @members[position].is_output_open and total < max_last_output {
    invariant @has_only_read(old self, position)
    invariant @keeps_bytes(old self)
    invariant @written_by(position) == (old self).written_by(position) + total

    count = @collect_output(position)
    if count == 0 { return }
    total += count
  }
}

fn Supervisor.finish(edit self, position: Size, end: End) {
  proved require position < @members.size and @members[position].is_running()

  // Its last output is collected first, and a stage above it is never left running without a
  // deadline.
  claim Supervisor.collect_last_output(_, position) called
  claim @countdown is not none or every at in 0..position { not @members[at].is_running() }

  // The only stage that it can signal is the source.
  claim (old self).has_asked_only_source()

  // Its lines are let go just if it's clean, or if they're too much to keep.
  claim if verdict.concerns(@members[position].outcome_so_far(end)).is_empty() {
    @unhandled_of(position) is none
  } else {
    Supervisor.make_ordinary never called or Member.keeps_too_much returned true
  }

  @collect_last_output(position)

  // A clean stage has handled everything. Any other's unfinished line is made again by a resume.
  is_clean = verdict.concerns(@members[position].outcome_so_far(end)).is_empty()
  if is_clean or @members[position].keeps_too_much() { @make_ordinary(position) }

  @members[position].end = end

  // The stages above this one now have nowhere to send their output.
  if @members[..position].any(member => member.is_running()) {
    @start_countdown(:stage_ended(@members[position].stage.name), end.at)
  }
}
