// Plays a stage that reads `speed` bytes in each millisecond, from a pipe that's kept full.
fn Meter.keep_full(edit self, time: Millis, speed: Size) {
  @record_write(pipe_capacity - @in_pipe, left: 1)
  for _ in 0..time / 10 {
    @observe(@observed_at + 10, is_pipe_empty: false)
    @record_write(speed * 10, left: 1)
  }
}

test "a backlog's time is its size over the speed, and half as much again" {
  var meter = Meter.new()
  meter.keep_full(900, speed: 100)
  expect meter.time_to_read(1_000_000 - pipe_capacity) == 15_000
}

test "time spent waiting for input doesn't make a stage look slow" {
  var meter = Meter.new()
  meter.observe(3_600_000, is_pipe_empty: true)
  meter.keep_full(900, speed: 100)
  expect meter.time_to_read(1_000_000 - pipe_capacity) == 15_000
}

test "a stage that slows down is soon measured at its new speed" {
  var meter = Meter.new()
  meter.keep_full(60_000, speed: 5000)
  meter.keep_full(3000, speed: 100)
  expect meter.time_to_read(1_000_000 - pipe_capacity) == 15_000
}

test "a stage that stops reading needs longer and longer" {
  var meter = Meter.new()
  meter.record_write(assumed_bytes_read, left: 0)
  meter.observe(1000, is_pipe_empty: false)
  expect meter.time_to_read(0) == 1500

  meter.observe(8000, is_pipe_empty: false)
  expect meter.time_to_read(0) == 12_000

  meter.observe(8010, is_pipe_empty: true)
  expect meter.time_to_read(0) == 0
}

test "a stage that empties its pipe between every two looks is still measured" {
  var meter = Meter.new()
  for look in 0..100 {
    meter.observe(look * 8, is_pipe_empty: true)
    meter.record_write(pipe_capacity, left: 1)
  }

  expect meter.time_to_read(999 * pipe_capacity) == 12_000
}

test "what a stage read while its pipe was filling doesn't make it look fast later" {
  // It's given 15 bytes in each millisecond and reads 3, so its pipe is full after 5.46 s.
  var meter = Meter.new()
  for look in 0..546 {
    meter.observe(look * 10, is_pipe_empty: look == 0)
    meter.record_write(150, left: 0)
  }

  expect meter.time_to_read(0) >= pipe_capacity / 3
}

test "a count shows a stage's progress in a pipe that's neither full nor empty" {
  var meter = Meter.new()
  meter.record_write(60_000, left: 0)
  meter.observe(400, is_pipe_empty: false)
  expect meter.is_count_due()

  meter.record_count(20_000)
  expect meter.time_to_read(0) == 300 and not meter.is_count_due()
}

test "a pipe that may have filled isn't counted until it has been emptied" {
  var meter = Meter.new()
  meter.record_write(each(pipe_capacity, 4 * pipe_capacity), left: 0)
  meter.observe(60_000, is_pipe_empty: false)
  expect not meter.is_count_due()
}

test "a stage that reads under 4 KiB in two seconds isn't taken to read more" {
  var meter = Meter.new()
  meter.keep_full(60_000, speed: 1)
  expect meter.time_to_read(100_000 - pipe_capacity) == 150_000
}

test "a stage that has kept up for an hour is measured once it's behind and has read a page" {
  var meter = Meter.new()
  for second in 0..3600 {
    meter.record_write(50_000, left: 0)
    meter.observe(second * 1000, is_pipe_empty: true)
  }

  meter.keep_full(each(50, 1000, 2000), speed: 100)
  expect meter.time_to_read(1_000_000 - pipe_capacity) == 15_000
}

// Plays a stage that reads nothing for `time`, and then a pipeful.
fn Meter.read_after(edit self, time: Millis) {
  @keep_full(time, speed: 0)
  @record_write(pipe_capacity, left: 1)
}

test "a stage's speed is in doubt for two seconds after it falls behind, or pauses" {
  var meter = Meter.new()
  meter.keep_full(1990, speed: 100)
  expect meter.doubt.covers_speed()
  meter.keep_full(10, speed: 100)
  expect not meter.doubt.covers_speed()

  // Its usual wait is 10 ms.
  meter.keep_full(10 + each(100, 1000), speed: 0)
  expect meter.doubt.covers_speed()
  meter.keep_full(2000, speed: 100)
  expect not meter.doubt.covers_speed()
  expect meter.time_to_read(1_000_000 - pipe_capacity) == 15_000
}

test "a stage that has stalled isn't taken to have paused" {
  var meter = Meter.new()
  meter.keep_full(each(0, 500, 5000), speed: 100)
  meter.keep_full(1520, speed: 0)
  expect not meter.doubt.covers_speed()
}

test "a slow stage that reads in bursts isn't taken to pause between them" {
  var meter = Meter.new()
  wait = each(200, 900, 1400, 3000)
  for _ in 0..10 { meter.read_after(wait) }
  meter.keep_full(wait, speed: 0)
  expect not meter.doubt.covers_speed()
}
