#!/bin/sh
# The overrun sample loses power, and resuming it puts every reading on the disk, whole and once.
set -e
. "$(dirname "$0")/helpers.sh"

use_samples

# The argument is a sed script that changes the sample.
overrun() {
  sed "$1" "$samples/overrun.json" > chain.json
  start_chain
  await test -s survey.csv
  sleep 5
  lose_power
  expect_exit 1
  expect_report "went unhandled: saved in runs/0001/despike.undelivered"
  expect_whole_lines
  cksum runs/0001/report.txt runs/0001/despike.undelivered > sums
}

expect_whole_lines() {
  if grep -Ev '^([0-9]+,[0-9]{5}|# end of [0-9]+ readings)$' survey.csv; then
    fail "a line is cut off"
  fi
}

expect_complete() {
  expect_whole_lines
  seq "$(cut -d ' ' -f 2 runs/0001/sonar.log)" > pings
  grep -v '^# end' survey.csv | cut -d, -f1 | cmp - pings
  cksum runs/0001/report.txt runs/0001/despike.undelivered | cmp - sums
}

# Starts to resume run 1, and waits until it has been working for a second.
resume_for_a_second() {
  size=$(wc -c < survey.csv)
  start_resume 1
  await sh -c "[ \$(wc -c < survey.csv) -gt $size ]"
  sleep 1
}

resumed() {
  overrun ''
  start_resume 1
  expect_exit 0
  expect_complete
}

loses_power_again() {
  overrun ''
  resume_for_a_second
  lose_power
  sleep 3
  size=$(wc -c < survey.csv)
  expect_exit 1
  expect_within_ms 15000
  [ "$(wc -c < survey.csv)" -gt "$((size + 1000))" ] || fail "despike was stopped at once"
  grep -q '^record: clean' out || fail "the writer isn't clean"

  expect_refusal 1 "already resumed by run 2"
  start_resume 2
  expect_exit 0
  expect_complete
}

stopped_mid_line() {
  overrun 's/"drain", "sample", "despike".*"1000"/"sh", "-c", "drain sample despike --rate 1000 | cut -d, -f1,2"/'
  grep -q cut chain.json
  start_resume 1
  expect_exit 0
  expect_complete
}

killed() {
  overrun ''
  resume_for_a_second
  kill -KILL "$supervisor"
  expect_exit 137
  expect_refusal 1 "already resumed by run 2"
  expect_refusal 2 "nothing to resume"

  start_resume 1 --again
  expect_exit 0
  size=$(wc -c < runs/0001/despike.undelivered)
  tr -d , < out | grep -q "^despike: clean read $size of $size bytes" || fail "not all was fed"
}

start_case resumed
start_case loses_power_again
start_case stopped_mid_line
start_case killed
expect_cases_to_pass
