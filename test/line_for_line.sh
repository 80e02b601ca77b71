#!/bin/sh
# With real pipes, a line-for-line stage's saved input starts at its first unhandled line, and
# a resume carries on from there.
set -e
. "$(dirname "$0")/helpers.sh"

cut_off_line() {
  echo 'seq 10' > sonar.sh
  echo 'cat > seen; head -c 7 seen; exit 1' > clip.sh
  echo 'cat >> o.csv' > record.sh
  write_chain '"deadline_seconds": 20, "save_seconds": 1, "files": ["o.csv"]' sonar clip record
  label clip
  start_chain
  expect_exit 1
  expect_whole_report <<'END'
The chain ended by itself, with no countdown.

sonar: clean
clip: NOT CLEAN, read 21 of 21 bytes
  It exited with code 1, so its output may be incomplete.
  The last 15 bytes of its input went unhandled: saved in runs/0001/clip.undelivered
record: clean, read 6 of 6 bytes

On disk:
  o.csv: 6 bytes, synced
  runs/0001/output: 0 bytes, synced

Data may be missing at: clip.
END
  seq 4 10 | cmp - runs/0001/clip.undelivered

  echo cat > clip.sh
  start_resume 1
  expect_exit 0
  expect_whole_report 0002 <<'END'
This run resumes run 1.
The chain ended by itself, with no countdown.

clip: clean, read 15 of 15 bytes
record: clean, read 15 of 15 bytes

On disk:
  o.csv: 21 bytes, synced
  runs/0002/output: 0 bytes, synced

Every stage was clean, and every file is on disk.
END
  seq 10 | cmp - o.csv
  expect_refusal 1 "already resumed by run 2"
}

two_stages_fail() {
  echo 'seq 101 110' > sonar.sh
  echo 'cat > seen; head -c 26 seen; exit 1' > clip.sh
  echo 'sleep 2; dd bs=10 count=1 of=got; head -n 2 got >> o.csv; exit 1' > record.sh
  write_chain '"deadline_seconds": 20, "save_seconds": 1, "files": ["o.csv"]' sonar clip record
  label clip record
  start_chain
  expect_exit 1
  expect_whole_report <<'END'
The chain ended by itself, with no countdown.

sonar: clean
clip: NOT CLEAN, read 40 of 40 bytes
  It exited with code 1, so its output may be incomplete.
  The last 16 bytes of its input went unhandled: saved in runs/0001/clip.undelivered
record: NOT CLEAN, read 10 of 24 bytes
  It ended before its input did, so it may have dropped some that it read.
  It exited with code 1, so its output may be incomplete.
  The last 16 bytes of its input went unhandled: saved in runs/0001/record.undelivered

On disk:
  o.csv: 8 bytes, synced
  runs/0001/output: 0 bytes, synced

Data may be missing at: clip, record.
END

  echo cat > clip.sh
  echo 'cat >> o.csv' > record.sh
  start_resume 1
  expect_exit 0
  expect_whole_report 0002 <<'END'
This run resumes run 1.
The chain ended by itself, with no countdown.

clip: clean, read 16 of 16 bytes
record: clean, read 32 of 32 bytes

On disk:
  o.csv: 40 bytes, synced
  runs/0002/output: 0 bytes, synced

Every stage was clean, and every file is on disk.
END
  seq 101 110 | cmp - o.csv
}

# The run was saved before there were resumes. The broken stage above the writer isn't started.
older_run() {
  mkdir -p runs/0007
  echo 'Data may be missing at: record.' > runs/0007/report.txt
  seq 5 6 > runs/0007/record.undelivered
  seq 4 > o.csv
  echo false | tee sonar.sh > clip.sh
  echo 'cat >> o.csv' > record.sh
  write_chain '"deadline_seconds": 20, "save_seconds": 1, "files": ["o.csv"]' sonar clip record
  start_resume 7
  expect_exit 0
  expect_whole_report 0008 <<'END'
This run resumes run 7.
The chain ended by itself, with no countdown.

record: clean, read 4 of 4 bytes

On disk:
  o.csv: 12 bytes, synced
  runs/0008/output: 0 bytes, synced

Every stage was clean, and every file is on disk.
END

  # The resume still counts once its folder has been cleared out, and its number used again.
  rm -r runs/0008
  expect_refusal 7 "already resumed by run 8"
  cp chain.json good.json
  echo 'not a program' > broken
  chmod +x broken
  sed -i 's|"sh", "record.sh"|"./broken"|' chain.json
  start_resume 7 --again
  expect_exit 2
  mv good.json chain.json
  expect_refusal 7 "already resumed by run 8"
}

clean_unfinished_line() {
  printf '%s\n' "printf 'a\\nbc'" > sonar.sh
  echo cat | tee clip.sh > record.sh
  write_chain '"deadline_seconds": 20, "save_seconds": 1, "files": []' sonar clip record
  label clip record
  start_chain
  expect_exit 0
  expect_whole_report <<'END'
The chain ended by itself, with no countdown.

sonar: clean
clip: clean, read 4 of 4 bytes
record: clean, read 4 of 4 bytes

On disk:
  runs/0001/output: 4 bytes, synced

Every stage was clean, and every file is on disk.
END
  expect_refusal 1 "nothing to resume"
}

# A stage that writes more lines than it has read still loses none that it didn't read.
added_lines() {
  echo 'seq 10' > sonar.sh
  echo 'dd bs=1 count=3 > /dev/null; seq 5; exit 1' > clip.sh
  echo cat > record.sh
  write_chain '"deadline_seconds": 20' sonar clip record
  label clip
  start_chain
  expect_exit 1
  expect_report "clip: NOT CLEAN, read 3 of 21 bytes"
  seq 10 | tail -c +4 | cmp - runs/0001/clip.undelivered
}

# One that drops lines is still clean, and nothing is saved for it.
dropped_lines() {
  echo 'seq 10' > sonar.sh
  echo 'grep 1' > clip.sh
  echo cat > record.sh
  write_chain '"deadline_seconds": 20' sonar clip record
  label clip
  start_chain
  expect_exit 0
  [ ! -e runs/0001/clip.undelivered ] || fail "a clean stage has saved input"
}

# The stage reads so many bytes, and writes nothing. Only 16 MiB of them are kept.
hoarded_input() {
  echo "yes | head -c $1" > sonar.sh
  echo 'cat > /dev/null; exit 1' > clip.sh
  echo cat > record.sh
  write_chain '"deadline_seconds": 20' sonar clip record
  label clip
  start_chain
  expect_exit 1
  if [ "$2" = saved ]; then
    sh sonar.sh | cmp - runs/0001/clip.undelivered
  else
    [ ! -e runs/0001/clip.undelivered ] || fail "an ordinary stage's read input was saved"
  fi
}

# An unfinished line counts too. Once the stage is ordinary, it stays so and nothing is dropped.
long_output_line() {
  echo 'seq 10' > sonar.sh
  printf '%s\n' 'read line; head -c 17000000 /dev/zero; read line; printf "\ncut"; exit 1' > clip.sh
  echo cat > record.sh
  write_chain '"deadline_seconds": 20' sonar clip record
  label clip
  start_chain
  expect_exit 1
  expect_report "The last 17 bytes of its input went unread"
  (head -c 17000000 /dev/zero; printf '\ncut') | cmp - runs/0001/output
}

# The writer stops in the middle of a line, with far more than 16 MiB behind it.
half_read_line() {
  echo 'trap "" TERM; seq 1000000 4999999' > sonar.sh
  echo 'head -c 24000003 > got; exit 1' > record.sh
  write_chain '"deadline_seconds": 20' sonar record
  label record
  start_chain
  expect_exit 1
  expect_report "record: NOT CLEAN, read 24,000,003 of 32,000,000 bytes"
  expect_report "The last 8,000,000 bytes of its input went unhandled"
  seq 4000000 4999999 | cmp - runs/0001/record.undelivered
}

start_case cut_off_line
start_case two_stages_fail
start_case older_run
start_case clean_unfinished_line
start_case added_lines
start_case dropped_lines
start_case hoarded_input 16777216 saved
start_case hoarded_input 16777217 lost
start_case long_output_line
start_case half_read_line
expect_cases_to_pass
