import ./processes { Processes }

test "the pipe is closed only when it's empty, nothing is queued and no more can come" {
  var link = Link.into(1)
  link.receive("abc")

  Processes.is_input_empty.answer_next(true)
  Processes.write_input.answer_next(3)
  link.deliver(0, can_receive_more: false)

  Processes.is_input_empty.answer_next(false)
  link.deliver(10, can_receive_more: false)

  Processes.is_input_empty.answer_next(true)
  link.deliver(20, can_receive_more: true)
  expect not link.is_closed

  Processes.is_input_empty.answer_next(true)
  Processes.has_exited.answer_next(false)
  link.deliver(30, can_receive_more: false)
  expect link.is_closed and Processes.close_input.calls.size == 1
}

test "what was left in the pipe comes before what was still queued" {
  var link = Link.into(1)
  link.receive("abcdef")

  Processes.is_input_empty.answer_next(true)
  Processes.write_input.answer_next(4)
  link.deliver(0, can_receive_more: true)

  Processes.take_back_input.answer_next(copy "cd".bytes)
  expect link.take_undelivered() == (copy "cdef".bytes, none)
}

test "the backlog time covers the pipe and all that's queued behind it" {
  var link = Link.into(1)
  link.receive(List.filled(1_000_000, u8(0)))

  Processes.is_input_empty.answer_next(true)
  Processes.write_input.answer_next(65_536)
  link.deliver(0, can_receive_more: true)

  // The stage reads 100 bytes in each millisecond.
  Processes.is_input_empty.answer_next(false)
  Processes.write_input.answer_next(50_000)
  link.deliver(500, can_receive_more: true)
  expect link.backlog_time() == 950_000 / 100 * 3 / 2
}
