#!/bin/sh
# A run that's renamed while it's running saves in its own folder, and in no other.
set -e
. "$(dirname "$0")/helpers.sh"

renamed_and_resumed() {
  write_pair 'mv runs/0001 runs/0007; seq 3' 'sleep 2; exit 1'
  run_chain 1
  expect_whole_report 0007 <<'END'
The chain ended by itself, with no countdown.

sonar: clean
record: NOT CLEAN, read 0 of 6 bytes
  It ended before its input did, so it may have dropped some that it read.
  It exited with code 1, so its output may be incomplete.
  The last 6 bytes of its input went unread: saved in runs/0001/record.undelivered

On disk:
  runs/0001/output: 0 bytes, synced

Data may be missing at: record.
END
  expect_runs 0007

  write_pair 'seq 3' cat
  start_resume 7
  expect_exit 0
  seq 3 | cmp - runs/0008/output
}

# The first run has this writer, and its folder meets this fate. A second run then takes its name,
# and has ended before the first does. The third argument is the first run's exit code.
take_name() {
  write_pair 'seq 1000; touch sent' "until [ -e go ]; do sleep 0.05; done; $1"
  start_chain
  await test -e sent
  $2

  mkdir second
  (
    cd second
    write_pair 'seq 7' 'sleep 1; exit 1'
    ln -s ../runs runs
    run_chain 1
  )
  touch go
  expect_exit "$3"
  cmp second/out runs/0001/report.txt || fail "the second run's report was replaced"
  seq 7 | cmp - runs/0001/record.undelivered
}

name_taken_from_failed_run() {
  take_name 'exit 1' 'mv runs/0001 runs/leg-1' 1
  cmp out runs/leg-1/report.txt
  seq 1000 | cmp - runs/leg-1/record.undelivered
}

name_taken_from_clean_run() {
  take_name cat 'mv runs/0001 runs/leg-1' 0
  cmp out runs/leg-1/report.txt
  grep -qx "  runs/0001/output: 3,893 bytes, synced" out || fail "the output was miscounted"
}

name_taken_from_removed_run() {
  take_name 'exit 1' 'rm -r runs/0001' 3
  grep -q "NOT SAVED in runs/0001/record.undelivered: no such file" out || fail "it's called saved"
  grep -qx "  runs/0001/output: no such file or folder" out || fail "another's output was counted"
}

# The writer is started first, so the other stages' logs are made after the rename.
renamed_during_launch() {
  write_pair 'seq 3; echo hello >&2' 'mv runs/0001 runs/leg-1; cat'
  for n in $(seq 30); do echo cat > "relay$n.sh"; done
  write_chain '"deadline_seconds": 90' sonar $(seq -f relay%g 30) record
  run_chain 0
  expect_runs leg-1
  [ "$(cat runs/leg-1/sonar.log)" = hello ] || fail "the source's log is missing"
  [ "$(stat -c %a runs/leg-1/sonar.log)" = 600 ] || fail "others can read the log"
}

# The run lands inside an old one, which --keep would otherwise remove.
moved_into_old_run() {
  mkdir -p runs/0001 runs/0002
  write_pair 'mv runs/0003 runs/0001; seq 3' cat
  run_chain 0 --keep 1
  seq 3 | cmp - runs/0001/0003/output
}

start_case renamed_and_resumed
start_case name_taken_from_failed_run
start_case name_taken_from_clean_run
start_case name_taken_from_removed_run
start_case renamed_during_launch
start_case moved_into_old_run
expect_cases_to_pass
