#!/bin/sh
# --keep removes the older runs and nothing else, and says what it did.
set -e
. "$(dirname "$0")/helpers.sh"

make_ended_runs() {
  for name in "$@"; do
    mkdir -p "runs/$name"
    echo "Every stage was clean, and every file is on disk." > "runs/$name/report.txt"
    seq 3 > "runs/$name/output"
  done
}

clean_run() {
  write_pair 'seq 3' cat
  make_ended_runs 0001 0002 0003
  run_chain 0 --keep 2
  expect_whole_report 0004 <<'END'
The chain ended by itself, with no countdown.

sonar: clean
record: clean, read 6 of 6 bytes

On disk:
  runs/0004/output: 6 bytes, synced

Every stage was clean, and every file is on disk.
END
  expect_messages "removed run 1" "removed run 2"
  expect_runs 0003 0004

  run_chain 0
  expect_runs 0003 0004 0005
}

gaps_and_other_names() {
  write_pair 'seq 3' cat
  make_ended_runs 0002 0007 9999 leg-1
  echo "calm sea" > runs/notes.txt
  echo 'seq 3; exit 1' > sonar.sh
  run_chain 1 --keep 3
  expect_whole_report 10000 <<'END'
The chain ended by itself, with no countdown.

sonar: NOT CLEAN
  It exited with code 1, so its output may be incomplete.
record: clean, read 6 of 6 bytes

On disk:
  runs/10000/output: 6 bytes, synced

Data may be missing at: sonar.
END
  expect_messages "removed run 2"
  expect_runs 0007 10000 9999 leg-1 notes.txt

  echo 'LC_ALL=C ls -A runs' > sonar.sh
  run_chain 0 --keep 2
  printf '%s\n' 0007 10000 10001 9999 leg-1 notes.txt | cmp - runs/10001/output
  expect_messages "removed run 7" "removed run 9999"
  expect_runs 10000 10001 leg-1 notes.txt
  expect_refusal 9999 "doesn't exist"
}

bad_count() {
  write_pair 'seq 3' cat
  make_ended_runs 0001
  for count in 0 -1 1.5 two ""; do
    run_chain 2 --keep "$count"
    grep -q keep err && [ ! -s out ] || fail "--keep $count wasn't explained"
    expect_runs 0001
  done
}

resumed_run() {
  write_pair 'seq 3' cat
  make_ended_runs 0001 0002
  seq 2 3 > runs/0002/record.undelivered
  start_resume 2 --keep 2
  expect_exit 0
  expect_whole_report 0003 <<'END'
This run resumes run 2.
The chain ended by itself, with no countdown.

record: clean, read 4 of 4 bytes

On disk:
  runs/0003/output: 4 bytes, synced

Every stage was clean, and every file is on disk.
END
  expect_messages "removed run 1"
  expect_runs 0002 0003
  expect_refusal 1 "doesn't exist"

  start_resume 2 --again --keep 1
  expect_exit 0
  expect_messages "kept run 2: this run resumed it" "removed run 3"
  expect_runs 0002 0004
}

links() {
  mkdir disk survey
  ln -s disk runs
  write_pair 'seq 3' cat
  make_ended_runs 0002
  echo precious > survey/depths
  ln -s ../survey runs/0001
  ln -s 0002 runs/0003
  ln -s "$PWD/survey" runs/0002/folder
  ln -s ../../survey/depths runs/0002/file
  run_chain 0 --keep 1
  expect_messages "removed run 2"
  expect_runs 0001 0003 0004
  [ "$(cat survey/depths)" = precious ] || fail "a link was followed"
}

# Standard error is a pipe that's full, a pipe whose reader has gone, or a full disk.
unread_messages() {
  write_pair 'seq 3' cat
  make_ended_runs $(seq -f %04g 30)
  mkfifo pipe
  exec 4<> pipe 5> pipe
  case $1 in
    clogged) head -c 65536 /dev/zero >&4 ;;
    closed) exec 4<&- ;;
    full) exec 5> /dev/full ;;
  esac
  timeout -s KILL 20 "$PROGRAM" run chain.json --out runs --keep 1 > out 2>&5 ||
    fail "the exit code was $?"
  expect_runs 0031
}

start_case clean_run
start_case gaps_and_other_names
start_case bad_count
start_case resumed_run
start_case links
for stream in clogged closed full; do start_case unread_messages "$stream"; done
expect_cases_to_pass
