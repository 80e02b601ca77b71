#!/bin/sh
# What a stage leaves running is asked to stop before it's killed, and its last output is passed on.
set -e
. "$(dirname "$0")/helpers.sh"

stopped="  Processes that it started had to be stopped, and their output may be incomplete."

# The first argument is the source's fields, the second the writer's, and the third the files.
run_pair() {
  cat > chain.json <<END
{"deadline_seconds": 20, "save_seconds": 1, "files": [$3],
 "stages": [{"name": "sonar", $1}, {"name": "record", $2}]}
END
  start_chain
}

# The argument is how many bytes the source and its strays wrote.
expect_source_left_strays() {
  expect_exit 1
  expect_whole_report <<END
The chain ended by itself, with no countdown.

sonar: NOT CLEAN
$stopped
record: clean, read $1 of $1 bytes

On disk:
  runs/0001/output: $1 bytes, synced

Data may be missing at: sonar.
END
}

closes_its_file() {
  cat > helper.sh <<'END'
trap 'echo closed > helper.txt; exit 0' TERM
while :; do sleep 0.1 & wait; done
END
  run_pair '"command": ["seq", "10"]' '"command": ["sh", "-c", "sh helper.sh > /dev/null & cat"]' \
    '"helper.txt"'
  expect_exit 1
  expect_whole_report <<END
The chain ended by itself, with no countdown.

sonar: clean
record: NOT CLEAN, read 21 of 21 bytes
$stopped

On disk:
  helper.txt: 7 bytes, synced
  runs/0001/output: 21 bytes, synced

Data may be missing at: record.
END
}

writes_from_its_own_session() {
  cat > helper.sh <<'END'
trap 'echo last; exit 0' TERM
while :; do sleep 0.1 & wait; done
END
  run_pair '"command": ["sh", "-c", "setsid sh helper.sh & echo a"]' '"command": ["cat"]'
  expect_source_left_strays 7
}

ignores_the_warning() {
  echo "trap '' TERM; sleep 3; echo b; sleep 4; echo late" > helper.sh
  run_pair '"command": ["sh", "-c", "sh helper.sh & echo a"], "grace_seconds": 2' '"command": ["cat"]'
  expect_source_left_strays 4
}

exits_by_itself() {
  echo "trap 'echo asked; exit 0' TERM; sleep 0.5; echo b" > helper.sh
  run_pair '"command": ["sh", "-c", "sh helper.sh & echo a"], "grace_seconds": 3' '"command": ["cat"]'
  expect_exit 0
  expect_whole_report <<END
The chain ended by itself, with no countdown.

sonar: clean
record: clean, read 4 of 4 bytes

On disk:
  runs/0001/output: 4 bytes, synced

Every stage was clean, and every file is on disk.
END
}

start_case closes_its_file
start_case writes_from_its_own_session
start_case ignores_the_warning
start_case exits_by_itself
expect_cases_to_pass
