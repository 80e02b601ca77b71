#!/bin/sh
# A run that's refused changes nothing. A resume feeds just the input that's directly in its run, and
# --keep still spares what's nested there.
set -e
. "$(dirname "$0")/helpers.sh"

# The arguments are the deadline, the source's command, the writer's and the files.
write_commands() {
  cat > chain.json <<END
{"deadline_seconds": $1, "files": [$4],
 "stages": [{"name": "sonar", "command": [$2]}, {"name": "record", "command": [$3]}]}
END
}

expect_no_run() {
  grep -qF -- "$1" err || fail "the refusal doesn't say: $1"
  [ ! -s out ] && [ ! -e runs ] || fail "a refused chain made a run"
}

shortest_deadline() {
  write_commands 11.87 '"seq", "3"' '"cat"'
  run_chain 2
  expect_no_run deadline

  write_commands 11.875 '"seq", "3"' '"cat"' '"gone.csv", "/dev/null"'
  run_chain 1
  expect_whole_report <<'END'
The chain ended by itself, with no countdown.

sonar: clean
record: clean, read 6 of 6 bytes

On disk:
  gone.csv: no such file or folder
  /dev/null: it's a pipe, a socket or a device that can't be used here
  runs/0001/output: 6 bytes, synced

Data may be missing at: gone.csv, /dev/null.
END
}

missing_program() {
  echo 1,42000 > o.csv
  write_commands 30 '"no-such-sonar"' '"sh", "-c", "cat > o.csv"'
  run_chain 2
  expect_no_run no-such-sonar
  [ "$(cat o.csv)" = 1,42000 ] || fail "the writer was started"
}

nested_input() {
  write_commands 30 '"seq", "3"' '"cat"'
  mkdir -p runs/0001 runs/0002/leg-1
  echo "Data may be missing at: archive." > runs/0001/report.txt
  seq 3 > runs/0001/archive.undelivered
  echo "Data may be missing at: record." > runs/0002/report.txt
  seq 4 5 > runs/0002/record.undelivered
  : > runs/0002/sonar.undelivered
  echo 9 > runs/0002/leg-1/record.undelivered
  cksum runs/*/*.undelivered runs/*/*/*.undelivered > sums
  expect_refusal 1 archive

  start_resume 2
  expect_exit 0
  expect_whole_report 0003 <<'END'
This run resumes run 2.
The chain ended by itself, with no countdown.

record: clean, read 4 of 4 bytes

On disk:
  runs/0003/output: 4 bytes, synced

Every stage was clean, and every file is on disk.
END
  seq 4 5 | cmp - runs/0003/output

  run_chain 0 --keep 1
  expect_messages "kept run 1: it has saved input, and no resume of it is known to have been clean" \
    "kept run 2: a folder inside it has saved input" "removed run 3"
  expect_runs 0001 0002 0004
  cksum runs/*/*.undelivered runs/*/*/*.undelivered | cmp - sums
}

start_case shortest_deadline
start_case missing_program
start_case nested_input
expect_cases_to_pass
