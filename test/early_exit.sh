#!/bin/sh
# A stage whose own process exits before its input has ended isn't clean, whatever its children do.
set -e
. "$(dirname "$0")/helpers.sh"

sonar='seq 1000; sleep 1'

# The arguments are the writer, and the size of what it records.
writer() {
  write_pair "$sonar" "$1"
  set_grace 4
  run_chain 1
  expect_whole_report <<END
The chain ended by itself, with no countdown.

sonar: clean
record: NOT CLEAN, read 3,893 of 3,893 bytes
  It ended before its input did, so it may have dropped some that it read.

On disk:
  runs/0001/output: $2 bytes, synced

Data may be missing at: record.
END
}

child_lingers() { writer 'sleep 2 & exec head -n 1' 2; }

# The child is still given all the input, and its end.
child_reads_on() { writer 'exec 3<&0; cat <&3 &' 3,893; }

line_for_line() {
  echo "$sonar" > sonar.sh
  echo 'sleep 2 & exec head -n 1' > despike.sh
  echo cat > record.sh
  write_chain '"deadline_seconds": 30, "save_seconds": 1' sonar despike record
  set_grace 4
  label despike
  run_chain 1
  expect_whole_report <<'END'
The chain ended by itself, with no countdown.

sonar: clean
despike: NOT CLEAN, read 3,893 of 3,893 bytes
  It ended before its input did, so it may have dropped some that it read.
  The last 3,891 bytes of its input went unhandled: saved in runs/0001/despike.undelivered
record: clean, read 2 of 2 bytes

On disk:
  runs/0001/output: 2 bytes, synced

Data may be missing at: despike.
END
  seq 2 1000 | cmp - runs/0001/despike.undelivered
}

# The writer never saw its input end, so its last line isn't known to be whole.
unfinished_last_line() {
  write_pair 'printf "1\n2"; sleep 1' 'sleep 2 & exec head -n 1'
  set_grace 4
  label record
  run_chain 1
  printf 2 | cmp - runs/0001/record.undelivered
}

start_case child_lingers
start_case child_reads_on
start_case line_for_line
start_case unfinished_last_line
expect_cases_to_pass
