#!/bin/sh
# --keep never removes the only copy of any readings.
set -e
. "$(dirname "$0")/helpers.sh"

failed_resume() {
  write_pair 'seq 3' 'sleep 1; exit 1'
  run_chain 1

  write_pair 'seq 3' 'cat > /dev/null; exit 1'
  start_resume 1
  expect_exit 1
  expect_whole_report 0002 <<'END'
This run resumes run 1.
The chain ended by itself, with no countdown.

record: NOT CLEAN, read 6 of 6 bytes
  It exited with code 1, so its output may be incomplete.

On disk:
  runs/0002/output: 0 bytes, synced

Data may be missing at: record.
END

  write_pair 'seq 3' cat
  run_chain 0 --keep 2
  grep -q "^drain: kept run 1: it has saved input" err || fail "run 1 wasn't kept"

  start_resume 1 --again
  expect_exit 0
  seq 3 | cmp - runs/0004/output
  expect_runs 0001 0002 0003 0004

  run_chain 0 --keep 1
  expect_runs 0005
}

# Run 1's readings reach the disk through runs 2 and 3, so no resume of run 1 itself is clean.
several_resumes() {
  write_pair 'seq 3' 'sleep 1; exit 1'
  run_chain 1

  write_pair 'seq 3' 'read -r line; echo "$line"; exit 1'
  start_resume 1
  expect_exit 1

  write_pair 'seq 3' cat
  start_resume 2
  expect_exit 0
  expect_whole_report 0003 <<'END'
This run resumes run 2.
The chain ended by itself, with no countdown.

record: clean, read 4 of 4 bytes

On disk:
  runs/0003/output: 4 bytes, synced

Every stage was clean, and every file is on disk.
END

  run_chain 0 --keep 1
  expect_messages "kept run 1: it has saved input, and no resume of it is known to have been clean" \
    "removed run 2" "removed run 3"
  expect_runs 0001 0004
  seq 3 | cmp - runs/0001/record.undelivered
}

listed_file() {
  mkdir -p runs/2026 runs/2027
  echo 1 > runs/2026/output
  echo 0 > runs/2027/survey.csv
  write_pair 'seq 3' 'ln -s runs/2027/survey.csv today.csv; cat >> today.csv' '"today.csv"'
  run_chain 0 --keep 1
  expect_whole_report 2028 <<'END'
The chain ended by itself, with no countdown.

sonar: clean
record: clean, read 6 of 6 bytes

On disk:
  today.csv: 8 bytes, synced
  runs/2028/output: 0 bytes, synced

Every stage was clean, and every file is on disk.
END
  expect_messages "removed run 2026" \
    "kept run 2027: a file that this run listed is in it, or is reached through it"
  expect_runs 2027 2028
  seq 0 3 | cmp - runs/2027/survey.csv
}

# The listed name doesn't mention the old run, since drain was started inside it.
working_folder() {
  mkdir -p runs/0001/leg
  write_pair 'seq 3' 'cat > survey.csv' '"survey.csv"'
  mv sonar.sh record.sh runs/0001/leg
  top=$PWD
  (cd runs/0001/leg; "$PROGRAM" run "$top/chain.json" --out "$top/runs" --keep 1) > out 2> err ||
    fail "the run failed"
  seq 3 | cmp - runs/0001/leg/survey.csv
}

start_case failed_resume
start_case several_resumes
start_case listed_file
start_case working_folder
expect_cases_to_pass
