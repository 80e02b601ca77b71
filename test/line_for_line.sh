#!/bin/sh
# With real pipes, a line-for-line stage's saved input starts at its first unhandled line.
set -e
. "$(dirname "$0")/helpers.sh"

cut_off_line() {
  echo 'seq 10' > sonar.sh
  echo 'cat > seen; head -c 7 seen; exit 1' > clip.sh
  echo 'cat >> o.csv' > record.sh
  write_chain '"deadline_seconds": 20, "save_seconds": 1, "files": ["o.csv"]' sonar clip record
  label clip
  start_chain
  expect_exit 1
  expect_whole_report <<'END'
The chain ended by itself, with no countdown.

sonar: clean
clip: NOT CLEAN, read 21 of 21 bytes
  It exited with code 1, so its output may be incomplete.
  The last 15 bytes of its input went unhandled: saved in runs/0001/clip.undelivered
record: clean, read 6 of 6 bytes

On disk:
  o.csv: 6 bytes, synced
  runs/0001/output: 0 bytes, synced

Data may be missing at: clip.
END
  seq 4 10 | cmp - runs/0001/clip.undelivered
}

clean_unfinished_line() {
  printf '%s\n' "printf 'a\\nbc'" > sonar.sh
  echo cat | tee clip.sh > record.sh
  write_chain '"deadline_seconds": 20, "save_seconds": 1, "files": []' sonar clip record
  label clip record
  start_chain
  expect_exit 0
  expect_whole_report <<'END'
The chain ended by itself, with no countdown.

sonar: clean
clip: clean, read 4 of 4 bytes
record: clean, read 4 of 4 bytes

On disk:
  runs/0001/output: 4 bytes, synced

Every stage was clean, and every file is on disk.
END
}

# A stage that writes more lines than it has read still loses none that it didn't read.
added_lines() {
  echo 'seq 10' > sonar.sh
  echo 'dd bs=1 count=3 > /dev/null; seq 5; exit 1' > clip.sh
  echo cat > record.sh
  write_chain '"deadline_seconds": 20' sonar clip record
  label clip
  start_chain
  expect_exit 1
  expect_report "clip: NOT CLEAN, read 3 of 21 bytes"
  seq 10 | tail -c +4 | cmp - runs/0001/clip.undelivered
}

# One that drops lines is still clean, and nothing is saved for it.
dropped_lines() {
  echo 'seq 10' > sonar.sh
  echo 'grep 1' > clip.sh
  echo cat > record.sh
  write_chain '"deadline_seconds": 20' sonar clip record
  label clip
  start_chain
  expect_exit 0
  [ ! -e runs/0001/clip.undelivered ] || fail "a clean stage has saved input"
}

# The stage reads so many bytes, and writes nothing. Only 16 MiB of them are kept.
hoarded_input() {
  echo "yes | head -c $1" > sonar.sh
  echo 'cat > /dev/null; exit 1' > clip.sh
  echo cat > record.sh
  write_chain '"deadline_seconds": 20' sonar clip record
  label clip
  start_chain
  expect_exit 1
  if [ "$2" = saved ]; then
    sh sonar.sh | cmp - runs/0001/clip.undelivered
  else
    [ ! -e runs/0001/clip.undelivered ] || fail "an ordinary stage's read input was saved"
  fi
}

# An unfinished line counts too. Once the stage is ordinary, it stays so and nothing is dropped.
long_output_line() {
  echo 'seq 10' > sonar.sh
  printf '%s\n' 'read line; head -c 17000000 /dev/zero; read line; printf "\ncut"; exit 1' > clip.sh
  echo cat > record.sh
  write_chain '"deadline_seconds": 20' sonar clip record
  label clip
  start_chain
  expect_exit 1
  expect_report "The last 17 bytes of its input went unread"
  (head -c 17000000 /dev/zero; printf '\ncut') | cmp - runs/0001/output
}

# The writer stops in the middle of a line, with far more than 16 MiB behind it.
half_read_line() {
  echo 'trap "" TERM; seq 1000000 4999999' > sonar.sh
  echo 'head -c 24000003 > got; exit 1' > record.sh
  write_chain '"deadline_seconds": 20' sonar record
  label record
  start_chain
  expect_exit 1
  expect_report "record: NOT CLEAN, read 24,000,003 of 32,000,000 bytes"
  expect_report "The last 8,000,000 bytes of its input went unhandled"
  seq 4000000 4999999 | cmp - runs/0001/record.undelivered
}

start_case cut_off_line
start_case clean_unfinished_line
start_case added_lines
start_case dropped_lines
start_case hoarded_input 16777216 saved
start_case hoarded_input 16777217 lost
start_case long_output_line
start_case half_read_line
expect_cases_to_pass
